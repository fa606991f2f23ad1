// Whether a player can see their hand, measured in Chromium.
import test_tabs { BrowserTab, css }
import server/scenarios { wait }
import ./helpers { Crew, four_friends, lined_up, shown }
import ./lobby
import ./stacked_deck { play }

with scenarios, test_tabs

// Whether the weight, every card and every button of the hand are whole and apart, in a window of
// this size that hasn't been scrolled.
fn shows_hand(tab: BrowserTab, width: Int, height: Int) -> Bool {
  boxes = tab.bounding_boxes(css(".weight, .hand button, .moves button"))
  tab.bounding_box(css("html")).y == 0.0 and boxes.all(box => {
    0.0 <= box.x <= F64(width) - box.width
      and 0.0 <= box.y <= F64(height) - box.height
      and boxes.count(it => it.overlaps(box)) == 1
  })
}

// Scrolls from the top to past the hand, by less than a card at a time, and then back.
fn ever_covers_a_card(tab: BrowserTab) -> Bool {
  var is_covered = false
  for _ in 0..20 {
    cards = tab.bounding_boxes(css(".hand button"))
    buttons = tab.bounding_boxes(css("button:not(.hand button), a"))
    if cards.any(card => buttons.any(it => it.overlaps(card))) { is_covered = true }
    tab.scroll_by(css("html"), 0.0, 40.0)
  }

  tab.scroll_by(css("html"), 0.0, -2000.0)
  is_covered
}

test "a carrier sees the weight, five cards and four buttons, before and after a drink" {
  set_time_limit(2m)
  (width, height) = each((360, 640), (390, 664), (360, 740), (1280, 800))
  play(() => {
    crew = four_friends()
    cy = crew.tab(2)
    cy.resize(width, height)
    expect shown(cy, ".weight") == "14" and shown(cy, ".hand button") == "1 | 2 | 3 | 7 | 8"
    expect cy.count(css(".moves button")) == 4 and shows_hand(cy, width, height)

    crew.lift([2, 3, 8])
    wait(5s)
    cy.click("Drink")
    wait(1s)
    expect shown(cy, ".hand button") == "1 | 2 | 3 | 7 | 8"
    expect cy.count(css(".moves button")) == 4 and shows_hand(cy, width, height)
    expect cy.is_visible(css(".scene"))
  })
}

// Everything that can make the screen longer is at its longest.
fn twelve_cards_after_a_drink() -> Crew {
  crew = lined_up(["WWWWWWWWWWWWWWWW", "MWWWWWWWWWWWWWWW", "MMWWWWWWWWWWWWWW"])
  crew.players[0].send(Server.lobby.choose_venue(crew.code, :arena))
  crew.players[0].send(Server.lobby.choose_water(crew.code, 3))
  crew.deal()
  crew.lift([1, 1, 1])
  crew.players[0].send(crew.drinking())
  crew
}

test "twelve cards fit a small phone, and each can be picked by touch" {
  set_time_limit(2m)
  play(() => {
    tab = twelve_cards_after_a_drink().tab(0)
    tab.resize(360, 640)
    expect tab.count(css(".hand button")) == 12 and shows_hand(tab, 360, 640)
    for number in 1..=12 {
      card = css(".hand button:nth-child({number})")
      tab.tap(card)
      expect tab.attribute(card, "aria-pressed") == "true" and shows_hand(tab, 360, 640)
    }
  })
}

test "on a sideways phone, no button is over any of twelve cards, wherever it's scrolled to" {
  set_time_limit(2m)
  play(() => {
    tab = twelve_cards_after_a_drink().tab(0)
    tab.resize(640, 360)
    expect not ever_covers_a_card(tab)
  })
}
