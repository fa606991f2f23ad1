import test_tabs { BrowserTab, css }
import server/scenarios { wait }
import ./helpers { four_friends, joined, lined_up }
import ./hosting
import ./stacked_deck { play_stacked }
import ./lobby

with scenarios, test_tabs

fn check_fit(tab: BrowserTab, screen: Str, edit too_wide: List<Text>) {
  if tab.overflows_horizontally(css("html, main, .card")) { too_wide.push(screen) }
}

test "every screen fits a phone, with the widest nicknames" {
  set_time_limit(2m)
  play_stacked(() => {
    crew = lined_up(["WWWWWWWWWWWWWWWW", "MWWWWWWWWWWWWWWW", "MMWWWWWWWWWWWWWW"])
    (tab, stranger) = (crew.tab(0), joined("Mal").open_tab("/gigs/{crew.code}"))
    for phone in [tab, stranger] { phone.resize(360, 800) }
    var too_wide = List<Text>()
    check_fit(stranger, "invitation", edit too_wide)
    check_fit(tab, "lobby", edit too_wide)
    stranger.close()

    crew.deal()
    wait(65s)
    check_fit(tab, "ride, with stragglers", edit too_wide)

    crew.lift([1, 1, 1])
    for player in crew.players[..2] { player.send(crew.drinking()) }
    wait(5s)
    check_fit(tab, "ride, with drinks", edit too_wide)
    crew.lift([2, 2, 2])
    wait(5s)
    check_fit(tab, "ride, with earlier drinks", edit too_wide)

    for player in crew.players { player.send(crew.stepping_away()) }
    wait(1m)
    encore = crew.players[1].send(Server.hosting.encore(crew.code))
    wait(1s)
    check_fit(tab, "ending", edit too_wide)

    for _ in 0..11 { crew.players[1].send(Server.lobby.add_roadie(encore)) }
    wait(2s)
    expect tab.is_visible("The line is full.")
    check_fit(tab, "ending, with a closed encore", edit too_wide)

    for address in ["/", "/account"] {
      tab.visit(address)
      check_fit(tab, address, edit too_wide)
    }

    expect too_wide == []
  })
}

// Whether these are all within a window that's 800 high, with none over another.
fn show_whole(tab: BrowserTab, selector: Str) -> Bool {
  boxes = tab.bounding_boxes(css(selector))
  boxes.all(box => {
    box.y >= 0.0 and box.y + box.height <= 800.0 and boxes.count(it => it.overlaps(box)) == 1
  })
}

// The row of buttons has a background, so it hides any card that it's over.
fn check_hand_shows(tab: BrowserTab) {
  expect tab.count(css(".hand button")) == 5 and tab.count(css(".moves button")) == 4
  expect show_whole(tab, ".hand button, .moves") and show_whole(tab, ".water, .moves button")
}

test "a hand of five, the water and its buttons show whole, on a laptop and on a phone" {
  set_time_limit(2m)
  width = each(1280, 390, 360)
  play_stacked(() => {
    crew = four_friends(bottles_per_drop: 3)
    cy = crew.tab(2)
    cy.resize(width, 800)
    check_hand_shows(cy)

    crew.lift([2, 3, 8])
    wait(5s)
    drink = cy.bounding_box("Drink")
    expect drink.width >= 44.0 and drink.height >= 44.0
    cy.click("Drink")
    wait(1s)
    cy.click("Strength 8")
    check_hand_shows(cy)
    if width == 1280 { expect show_whole(cy, "button") }
  })
}

test "every button shows whole on a laptop, with a full line and three stragglers" {
  set_time_limit(2m)
  play_stacked(() => {
    crew = lined_up(["Annabel Lee", "Bartholomew", "Cyrus the Great", "Di"])
    for _ in 0..8 { crew.players[0].send(Server.lobby.add_roadie(crew.code)) }
    crew.deal()
    crew.lift([1, 1, 1])
    wait(65s)
    di = crew.tab(3)
    di.resize(1280, 800)
    expect di.count(css(".alert button")) == 3 and show_whole(di, "button")
  })
}

test "the rules open at their start on a short phone" {
  set_time_limit(2m)
  play_stacked(() => {
    ann = joined("Ann").open_tab("/")
    ann.resize(360, 600)
    ann.click("Rules")
    expect ann.bounding_box(css("dialog h2")).y > 0.0
  })
}
