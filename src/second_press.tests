// Pressing the same spot again. The figures come from the game in stacked_deck.tests.
import test_tabs { BrowserTab, css }
import server/scenarios { wait }
import ./helpers { Crew, four_friends, lined_up, shown }
import ./stacked_deck { play_stacked }
import ./covering

with scenarios, test_tabs

// Clicks a button, and leaves the pointer there. Measuring it makes the test run in Chromium.
fn press(tab: BrowserTab, target: Str) {
  wait(1s)  // The page ignores a click on a button that has only just moved.
  box = tab.bounding_box(target)
  tab.point_at(target, box.width / 2.0, box.height / 2.0)
  press_again(tab)
}

// Clicks whatever is under the pointer by now.
fn press_again(tab: BrowserTab) {
  tab.pointer_down()
  tab.pointer_up()
}

fn play_and_press_again(tab: BrowserTab, card: Int, is_slow: Bool) {
  press(tab, "Strength {card}")
  if is_slow { tab.set_network(:late_request(800ms)) }
  press(tab, "Play {card} face down")

  // By the last of these, the spot is live again.
  for pause in [200ms, 1s, 3s, 10s] {
    wait(pause)
    press_again(tab)
  }

  wait(1s)
}

fn Crew.nobody_has_spoken(self) -> Bool { @sight(0).figures.all(figure => figure.mood is none) }

const windows: List<(Int, Int)> = [(1280, 800), (360, 640), (390, 800)]

test "pressing Play again does nothing, and a word can still be said" {
  set_time_limit(2m)
  ((width, height), is_slow) = (each(windows), each(false, true))
  play_stacked(() => {
    crew = four_friends()
    ann = crew.tab(0)
    ann.resize(width, height)
    play_and_press_again(ann, 8, is_slow)
    expect crew.sight(0).face_down == 8 and shown(ann, ".hand button") == "1 | 2 | 2 | 5"
    expect crew.nobody_has_spoken() and not ann.is_visible("A roadie is covering for you")

    press(ann, "I'm fresh")
    wait(1s)
    expect crew.sight(1).figures[0].mood == :fresh
  })
}

test "pressing Play again after the third card does nothing in the next lift" {
  set_time_limit(2m)
  (width, height) = each(windows)
  (others, seat, card, left) =
    each(([(1, 3), (2, 3)], 0, 8, "1 | 2 | 2 | 5"), ([(0, 5), (2, 3)], 1, 6, "1 | 2 | 3 | 9"))
  play_stacked(() => {
    crew = four_friends()
    for (other, strength) in others { crew.players[other].send(crew.playing(strength)) }
    tab = crew.tab(seat)
    tab.resize(width, height)
    play_and_press_again(tab, card, false)
    expect shown(tab, ".weight") == "17" and shown(tab, ".hand button") == left
    expect crew.nobody_has_spoken() and crew.sight(seat).face_down is none
  })
}

// ## Any button, whatever happens between the two presses

table Button | selector: Str {
  fresh      | ".moves .fresh"
  tired      | ".moves .tired"
  drink      | ".moves .drink"
  play       | ".moves .primary"
}

type Meanwhile = nothing | held | dropped | roadie_sent

// Ann may use another device, so she's among those who play.
fn Crew.let_happen(self, meanwhile: Meanwhile) {
  awaited = @sight(0).awaited()
  match meanwhile {
    :nothing => {}
    :held | :dropped => for seat in awaited {
      hand = @sight(seat).hand
      @players[seat].send(@playing(hand[if meanwhile == :held { hand.size - 1 } else { 0 }]))
    }
    :roadie_sent => if awaited.has(0) { @players[3].send(Server.covering.send_roadie(@code, 0)) }
  }
}

// On the last life, Ann presses a button twice. She may have scrolled it to a
// `height` in the window, where the next screen could have a button of its own.
fn check_second_press(window: (Int, Int), button: Button, meanwhile: Meanwhile, height: F64?) {
  play_stacked(() => {
    crew = four_friends()
    for card in 1..=2 { crew.lift([card, card, card]) }
    wait(1m)
    (ann, target) = (crew.tab(0), css(button.selector))
    ann.resize(window.0, window.1)
    press(ann, "Strength 2")
    if height is some(y) {
      ann.scroll_by(css("html"), 0.0, ann.bounding_box(target).y - y)
    }

    press(ann, target)
    crew.let_happen(meanwhile)
    wait(2s)

    before = crew.page(0)
    press_again(ann)
    wait(1s)
    expect crew.page(0) == before
    expect ann.address() == "/gigs/{crew.code}"
  })
}

test "no second press makes a move, on any button and whatever has happened" {
  set_time_limit(5m)
  check_second_press(each((1280, 800), (360, 640)), each(Button.all), each(Meanwhile.all), none)
}

test "no second press lands on the ending's buttons or a roadie's, however the page is scrolled" {
  set_time_limit(5m)
  (button, meanwhile) = each(
    (Button.play, Meanwhile.dropped),
    (Button.fresh, Meanwhile.dropped),
    (Button.fresh, Meanwhile.roadie_sent),
  )
  check_second_press(each((360, 640), (640, 360)), button, meanwhile, F64(30 * each(1..=6)))
}

test "a second press on a card makes no move, though the news has shrunk and the buttons have risen" {
  set_time_limit(2m)
  play_stacked(() => {
    crew = lined_up(["Ann", "W".repeat(16), "M".repeat(16)])
    crew.deal()
    crew.lift([1, 1, 1])
    (ann, card) = (crew.tab(0), css(".hand button:last-child"))
    ann.resize(360, 640)
    ann.point_at(card, 10.0, 50.0)
    press_again(ann)
    for seat in 1..=2 { crew.players[seat].send(crew.playing(2)) }
    wait(2s)
    press_again(ann)
    wait(1s)
    expect crew.nobody_has_spoken() and crew.sight(0).awaits(0) and crew.sight(0).sips.is_empty()
  })
}

test "a word can be said for the next lift a few seconds later, or at once after another press" {
  set_time_limit(2m)
  picks_a_card = each(false, true)
  play_stacked(() => {
    crew = four_friends()
    di = crew.tab(3)
    press(di, "I'm tired")
    crew.lift([8, 3, 3])
    if picks_a_card { press(di, "Strength 9") } else { wait(5s) }
    press(di, "I'm tired")
    expect crew.sight(0).figures[3].mood == :tired
  })
}

test "the wait after a word or a drink counts from its answer, however slow that is" {
  set_time_limit(2m)
  button = each(Button.tired, Button.drink)
  play_stacked(() => {
    crew = four_friends()
    crew.lift([2, 3, 8])
    cy = crew.tab(2)
    cy.resize(1280, 800)
    cy.set_network(:late_request(2s))
    press(cy, css(button.selector))
    wait(3s)
    cy.set_network(:ok)
    crew.lift([8, 6, 1])
    before = crew.page(2)

    // The first of these is 4 seconds after the answer, and the second is 7.
    for makes_a_move in [false, true] {
      wait(3s)
      press_again(cy)
      expect (crew.page(2) != before) == makes_a_move
    }
  })
}

test "pressing Enter on Play again does nothing, whether or not the card was the third" {
  set_time_limit(2m)
  is_third = each(false, true)
  play_stacked(() => {
    crew = four_friends()
    if is_third { crew.players[0].send(crew.playing(5)) }
    crew.players[2].send(crew.playing(3))
    bo = crew.tab(1)
    press(bo, "Strength 6")
    bo.press_in("Play 6 face down", "enter")
    wait(1s)
    bo.press("enter")
    wait(1s)
    expect shown(bo, ".hand button") == "1 | 2 | 3 | 9" and crew.nobody_has_spoken()
    bo.press_in("I'm fresh", "enter")
    expect crew.sight(0).figures[1].mood == :fresh
  })
}

test "a second tap does nothing either, even after a slow answer has ended the game" {
  set_time_limit(2m)
  play_stacked(() => {
    crew = four_friends()
    for card in 1..=2 { crew.lift([card, card, card]) }
    for seat in 1..=2 { crew.players[seat].send(crew.playing(3)) }
    ann = crew.tab(0)
    ann.resize(360, 640)
    ann.tap("Strength 2")
    ann.scroll_by(css("html"), 0.0, ann.bounding_box("Play 2 face down").y - 150.0)
    button = ann.bounding_box("Play 2 face down")
    ann.set_network(:late_request(2s))
    ann.tap("Play 2 face down")
    wait(6s)  // which is 4 seconds after the answer

    // Each tap is on a part of the encore's button that's where Play was.
    encore = ann.bounding_box("Play an encore")
    (x, y) = (max(button.x - encore.x, 0.0) + 4.0, max(button.y - encore.y, 0.0) + 4.0)
    for hosts_encore in [false, true] {
      ann.finger_down("Play an encore", x, y)
      ann.finger_up()
      wait(5s)
      expect (ann.address() != "/gigs/{crew.code}") == hosts_encore
    }
  })
}
