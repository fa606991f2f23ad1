// Whether a player can see their hand, measured in Chromium.
import random
import test_tabs { BrowserTab, css, open_blank_tab }
import server/scenarios { wait }
import ../share/game { BottlesPerDrop, Venue }
import ./helpers { Crew, four_friends, lined_up, shown, shows_whole }
import ./lobby
import ./stacked_deck { play_stacked }

with scenarios, test_tabs

fn shows_hand(tab: BrowserTab, width: Int, height: Int) -> Bool {
  shows_whole(tab, ".weight, .hand button, .moves button", width, height)
}

// Scrolls from the top to past the hand, by less than a card at a time.
fn ever_covers_a_card(tab: BrowserTab) -> Bool {
  tab.scroll_by(css("html"), 0.0, -2000.0)
  for _ in 0..20 {
    cards = tab.bounding_boxes(css(".hand button"))
    buttons = tab.bounding_boxes(css("button:not(.hand button), a"))
    if cards.any(card => buttons.any(it => it.overlaps(card))) { return true }
    tab.scroll_by(css("html"), 0.0, 40.0)
  }

  false
}

fn check_cys_five_cards(cy: BrowserTab, width: Int, height: Int) {
  expect shown(cy, ".weight") == "14" and shown(cy, ".hand button") == "1 | 2 | 3 | 7 | 8"
  expect cy.count(css(".moves button")) == 4 and shows_hand(cy, width, height)
  expect shows_whole(cy, ".water, .hand button, .moves", width, height)
  expect cy.is_visible(css(".scene"))
}

test "a carrier sees the weight, the water, five cards and four buttons, before and after a drink" {
  set_time_limit(2m)
  (width, height) = each((360, 640), (390, 664), (360, 740), (360, 800), (390, 800), (1280, 800))
  bottles = each(2, 3)
  play_stacked(() => {
    crew = four_friends(bottles_per_drop: bottles)
    cy = crew.tab(2)
    cy.resize(width, height)
    check_cys_five_cards(cy, width, height)

    crew.lift([2, 3, 8])
    wait(5s)
    drink = cy.bounding_box("Drink")
    expect drink.width >= 44.0 and drink.height >= 44.0
    cy.click("Drink")
    wait(1s)
    check_cys_five_cards(cy, width, height)

    cy.click("Strength 8")
    check_cys_five_cards(cy, width, height)
    if width == 1280 { expect shows_whole(cy, "button", width, height) }
  })
}

fn dealt_to_wide_names(crew_size: Int, venue: Venue, bottles: BottlesPerDrop) -> Crew {
  names = ["WWWWWWWWWWWWWWWW", "MWWWWWWWWWWWWWWW", "MMWWWWWWWWWWWWWW", "MMMWWWWWWWWWWWWW"]
  crew = lined_up(names[..crew_size])
  crew.players[0].send(Server.lobby.choose_venue(crew.code, venue))
  crew.players[0].send(Server.lobby.choose_water(crew.code, bottles))
  crew.deal()
  crew
}

// Everything that can make the screen longer is at its longest.
fn twelve_cards_after_a_drink() -> Crew {
  crew = dealt_to_wide_names(3, :arena, 3)
  crew.lift([1, 1, 1])
  crew.players[0].send(crew.drinking())
  crew
}

test "twelve cards fit a small phone, and each can be picked by touch" {
  set_time_limit(2m)
  play_stacked(() => {
    crew = twelve_cards_after_a_drink()
    open_blank_tab(browser: "WWWWWWWWWWWWWWWW").add_touch_screen()  // which makes the text larger
    tab = crew.tab(0)
    tab.resize(360, 640)
    expect tab.count(css(".hand button")) == 12 and shows_hand(tab, 360, 640)
    for number in 1..=12 {
      card = css(".hand button:nth-child({number})")
      tab.tap(card)
      expect tab.attribute(card, "aria-pressed") == "true" and shows_hand(tab, 360, 640)
    }
  })
}

test "on a sideways phone, no button is over any of twelve cards, wherever it's scrolled to" {
  set_time_limit(2m)
  play_stacked(() => {
    tab = twelve_cards_after_a_drink().tab(0)
    tab.resize(640, 360)
    expect not ever_covers_a_card(tab)
  })
}

// ## Any screen, at any point in a game

// Upright phones from the smallest up, a window that's wide but as short, a tablet and a laptop.
const whole_windows: List<(Int, Int)> = [
  (360, 640), (390, 664), (360, 800), (430, 932), (600, 640), (768, 1024), (1280, 800),
]

type Players = Int where 3 <= it <= 4

test "a carrier sees their whole hand all through any game" (
  seed: Int,
  crew_size: Players,
  venue: Venue,
  bottles: BottlesPerDrop,
) {
  set_time_limit(5m)
  play_stacked(() => {
    var rng = random.new(seed)
    crew = dealt_to_wide_names(crew_size, venue, bottles)
    tab = crew.tab(0)
    for _ in 0..12 {
      :riding(_, sight, _) = crew.page(0) else return
      if sight.may_drink() { crew.players[0].send(crew.drinking()) }
      wait(1s)
      for (width, height) in whole_windows {
        if not sight.awaits(0) { break }
        tab.resize(width, height)
        expect shows_hand(tab, width, height) and tab.is_visible(css(".scene"))
      }

      seat = sight.awaited()[rng.below(sight.awaited().size)]
      hand = crew.sight(seat).hand
      crew.players[seat].send(crew.playing(hand[rng.below(hand.size)]))
    }
  })
}

test "no button of the page is over a card, in any window, even when a move has been refused" {
  set_time_limit(5m)
  (width, height) = each((320, 480), (360, 640), (568, 320), (844, 390), (1280, 500))
  play_stacked(() => {
    crew = twelve_cards_after_a_drink()
    tab = crew.tab(0)
    tab.resize(width, height)
    expect not ever_covers_a_card(tab)

    tab.set_network(:late_request(3s))
    tab.click("I'm fresh")
    crew.lift([2, 2, 2])
    wait(5s)
    expect tab.is_visible("Dismiss") and not ever_covers_a_card(tab)
  })
}

test "the lobby's toast doesn't stay over the hand" {
  play_stacked(() => {
    crew = lined_up(["Ann", "Bo", "Cy"])
    ann = crew.tab(0)
    ann.click("Copy link")
    expect ann.is_visible("The link is ready to paste.")
    ann.click("Deal the cards")
    expect ann.is_visible("Your hand") and not ann.is_visible("The link is ready to paste.")
  })
}

test "someone who had scrolled down the lobby sees their hand when it's dealt" {
  set_time_limit(2m)
  play_stacked(() => {
    crew = lined_up(["Ann", "Bo", "Cy"])
    bo = crew.tab(1)
    bo.resize(360, 640)
    bo.scroll_by(css("html"), 0.0, 500.0)
    crew.deal()
    wait(1s)
    expect shows_hand(bo, 360, 640)
  })
}
