// The figures here come from the game that's set out in stacked_deck.tests.
import test_tabs { BrowserTab, css }
import server/scenarios { wait }
import ./account { joined }
import ./helpers { four_friends, play_card, shown }
import ./stacked_deck { play }

with scenarios, test_tabs

// Where the four players and the surfer are drawn.
fn positions(tab: BrowserTab) -> List<Text> {
  List.filled_by(5, at => tab.attribute(css(".mover:nth-last-child({5 - at})"), "style") else "")
}

test "each player sees their own hand, the weights, and when they're up" {
  play(() => {
    crew = four_friends()
    (ann, di) = (crew.tab(0), crew.tab(3))
    expect shown(ann, ".hand button") == "1 | 2 | 2 | 5 | 8"
    expect shown(di, ".hand button") == "1 | 2 | 4 | 7 | 9"
    expect shown(di, ".sign") == "14 | 17 | 8 | 16" and shown(di, ".weight") == "14"
    expect shown(ann, ".yours b") == "14 | 8 | 16" and shown(di, ".yours b") == "17 | 8 | 16"
    expect shown(ann, ".news") == "Pixie is up! Waiting for you, Bo and Cy."
    expect ann.title() == "Your lift!" and di.title() == "Ann's gig"
    expect ann.is_visible("You're lifting! Save something for 8 and 16.")
    expect di.is_visible("You're up next.") and di.is_disabled("Strength 9")
  })
}

test "the others see that a card is down and what was said, but not the card" {
  play(() => {
    crew = four_friends()
    (ann, bo) = (crew.tab(0), crew.tab(1))
    bo.click("I'm fresh")
    play_card(bo, 9)
    wait(1s)
    expect shown(bo, ".carrier") == "Ann | 9 You fresh | Cy"
    expect bo.is_disabled("I'm tired") and bo.is_disabled("Strength 6")
    expect shown(ann, ".carrier") == "You | Played: Bo fresh | Cy"
    expect shown(ann, ".crew li") == "You 5 cards | Bo fresh 4 cards | Cy 5 cards | Di 5 cards"
    expect shown(ann, ".person:has(.face-down) text") == "fresh | Bo"
    expect shown(ann, ".news") == "Pixie is up! Waiting for you and Cy."
  })
}

test "a lift that holds moves the surfer, and a drop costs a life" {
  play(() => {
    crew = four_friends()
    bo = crew.tab(1)
    crew.lift([8, 3, 3])
    wait(1s)
    expect bo.is_visible("Lift 2 of 4") and bo.name_of(css(".lives")) == "3 lives left"
    expect shown(bo, ".news") == "It held! Waiting for you, Cy and Di."

    // Ann has run round to the fifth place, and the surfer, who is last, is centered on Cy.
    after_one_lift = [510, 210, 310, 410, 310].map(x => "translate: {x}px;")
    expect positions(bo) == after_one_lift
    expect shown(bo, ".person:has(.raised) .name") == "You | Cy | Di"
    expect shown(bo, ".next-place") == "You"
    expect shown(bo, ".weights .done b") == "14" and shown(bo, ".sign.done") == "14"

    crew.lift([6, 8, 2])
    wait(1s)
    expect bo.name_of(css(".lives")) == "2 lives left" and bo.count(css(".lives .spent")) == 1
    expect shown(bo, ".news").starts_with("Dropped!") and positions(bo) == after_one_lift
    expect shown(bo, ".sign.now") == "17" and shown(bo, ".weight") == "17"
    expect shown(bo, ".history li") == "Dropped 17 You played 6 | Held 14 You played 3"
    expect shown(bo, ".hand button") == "1 | 2 | 9"
    expect bo.is_visible("Yours are ringed. You have 2 lifts to go.")
  })
}

test "a card is spent once, whatever the network does" {
  play(() => {
    crew = four_friends()
    for seat in 1..=2 { crew.players[seat].send(crew.playing(1)) }
    ann = crew.tab(0)
    ann.click(css(".hand button:nth-child(2)"))
    ann.set_network(each(:lost_request(1), :lost_reply(1), :repeat(5s)))
    ann.click("Play 2 face down")
    wait(45s)
    expect shown(ann, ".hand button") == "1 | 2 | 5 | 8" and crew.sight(0).lives == 2
    expect ann.is_disabled("Pick a card")
  })
}

test "a card that arrives after the lift is over stays in the hand, and the player is told" {
  play(() => {
    crew = four_friends()
    bo = crew.tab(1)
    bo.set_network(:late_request(3s))
    play_card(bo, 9)
    crew.lift([5, 6, 7])
    wait(10s)
    expect bo.is_visible("That lift is already over. Take another look.")
    expect shown(bo, ".hand button") == "1 | 2 | 3 | 9"
  })
}

test "a hidden tab's title says when it's the player's lift" {
  play(() => {
    crew = four_friends()
    di = crew.tab(3)
    di.hide()
    crew.lift([5, 6, 7])
    wait(10s)
    expect di.title() == "Your lift!"
  })
}

test "one person plays a whole game with two roadies" {
  play(() => {
    ann = joined("Ann").open_tab("/")
    for button in [
      "Host a gig", "Add a roadie", "Add a roadie", "Basement 4 lifts", "Deal the cards",
    ] {
      ann.click(button)
      wait(1s)
    }

    for card in [5, 4, 7, 9] {
      wait(5s)
      expect shown(ann, ".news").ends_with("Waiting for you.")
      play_card(ann, card)
    }

    wait(5s)
    expect ann.is_visible("Pixie made the stage!")
  })
}
