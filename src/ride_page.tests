// The figures here come from the game that's set out in stacked_deck.tests.
import test_tabs { BrowserTab, css, open_tab }
import server/scenarios { wait }
import ./helpers { four_friends, joined, lined_up, play_card, shown, shows_water, sign_up_by_form }
import ./lobby
import ./main { play_shuffled }
import ./stacked_deck { play_stacked }

with scenarios, test_tabs

// Where the four players and the surfer are drawn.
fn positions(tab: BrowserTab) -> List<Text> {
  List.filled_by(5, at => tab.attribute(css(".mover:nth-last-child({5 - at})"), "style") else "")
}

test "each player sees their own hand, the weights, and when they're up" {
  play_stacked(() => {
    crew = four_friends()
    (ann, di) = (crew.tab(0), crew.tab(3))
    expect shown(ann, ".hand button") == "1 | 2 | 2 | 5 | 8"
    expect shown(di, ".hand button") == "1 | 2 | 4 | 7 | 9"
    expect shown(di, ".sign") == "14 | 17 | 8 | 16" and shown(di, ".weight") == "14"
    expect shown(ann, ".yours b") == "14 | 8 | 16" and shown(di, ".yours b") == "17 | 8 | 16"
    expect shown(ann, ".news") == "Pixie is up! Waiting for you, Bo and Cy."
    expect ann.title() == "Your lift!" and di.title() == "Ann's gig"
    expect ann.is_visible("You're lifting! Save something for 8 and 16.")
    expect di.is_visible("You're up next.") and di.is_disabled("Strength 9")
  })
}

test "the others see that a card is down and what was said, but not the card" {
  play_stacked(() => {
    crew = four_friends()
    (ann, bo) = (crew.tab(0), crew.tab(1))
    bo.click("I'm fresh")
    play_card(bo, 9)
    wait(1s)
    expect shown(bo, ".carrier") == "Ann | 9 You fresh | Cy"
    expect bo.is_disabled("I'm tired") and bo.is_disabled("Strength 6")
    expect bo.is_disabled("Card played") and crew.tab(3).is_disabled("Not your lift")
    expect shown(ann, ".carrier") == "You | Played: Bo fresh | Cy"
    expect shown(ann, ".crew li") == "You 5 cards | Bo fresh 4 cards | Cy 5 cards | Di 5 cards"
    expect shown(ann, ".person:has(.face-down) text") == "fresh | Bo"
    expect shown(ann, ".news") == "Pixie is up! Waiting for you and Cy."
  })
}

test "a lift that holds moves the surfer, and a drop costs a life" {
  play_stacked(() => {
    crew = four_friends()
    bo = crew.tab(1)
    crew.lift([8, 3, 3])
    wait(1s)
    expect bo.is_visible("Lift 2 of 4") and bo.name_of(css(".lives")) == "3 lives left"
    expect shown(bo, ".news") == "It held! Waiting for you, Cy and Di."

    // Ann has run round to the fifth place, and the surfer, who is last, is centered on Cy.
    after_one_lift = [510, 210, 310, 410, 310].map(x => "translate: {x}px;")
    expect positions(bo) == after_one_lift
    expect shown(bo, ".person:has(.raised) .name") == "You | Cy | Di"
    expect shown(bo, ".next-place") == "You"
    expect shown(bo, ".weights .done b") == "14" and shown(bo, ".sign.done") == "14"

    crew.lift([6, 8, 2])
    wait(1s)
    expect bo.name_of(css(".lives")) == "2 lives left" and bo.count(css(".lives .spent")) == 1
    expect shown(bo, ".news").starts_with("Dropped!") and positions(bo) == after_one_lift
    expect shown(bo, ".sign.now") == "17" and shown(bo, ".weight") == "17"
    expect shown(bo, ".history li") == "Dropped 17 You played 6 | Held 14 You played 3"
    expect shown(bo, ".hand button") == "1 | 2 | 9"
    expect bo.is_visible("Yours are ringed. You have 2 lifts to go.")
  })
}

test "near the stage, each player is told what's left for them to do" {
  play_stacked(() => {
    crew = four_friends()
    crew.lift([5, 6, 3])
    crew.lift([9, 7, 1])
    crew.lift([2, 4, 2])
    expect shown(crew.tab(0), ".advice") == "You're lifting! This is your last lift."
    expect shown(crew.tab(2), ".advice") == "Your lifting is done. Cheer them on!"

    di = crew.tab(3)
    play_card(di, 7)
    expect shown(di, ".advice") == "Your 7 is down. Only you can see it."
  })
}

test "the end of a longer line is told when it's up, and only the picture cuts a name short" {
  play_stacked(() => {
    crew = lined_up(["Ann", "Bo", "Cy", "Di", "Annabelle", "Bartholomew"])
    crew.players[0].send(Server.lobby.choose_venue(crew.code, :basement))
    crew.deal()
    (ann, last) = (crew.tab(0), crew.tab(5))
    expect shown(last, ".advice") == "You're up in 3 lifts."
      and last.count(css(".hand button")) == 3
    expect shown(ann, ".person .name") == "You | Bo | Cy | Di | Annabelle | Bartholo…"
    expect shown(ann, ".crew strong") == "You | Bo | Cy | Di | Annabelle | Bartholomew"
  })
}

test "a card is spent once, whatever the network does" {
  play_stacked(() => {
    crew = four_friends()
    for seat in 1..=2 { crew.players[seat].send(crew.playing(1)) }
    ann = crew.tab(0)
    ann.click(css(".hand button:nth-child(2)"))
    ann.set_network(each(:lost_request(1), :lost_reply(1), :repeat(5s)))
    ann.click("Play 2 face down")
    wait(45s)
    expect shown(ann, ".hand button") == "1 | 2 | 5 | 8" and crew.sight(0).lives == 2
    expect ann.is_disabled("Pick a card")
  })
}

test "a card that arrives after the lift is over stays in the hand, and the player is told" {
  play_stacked(() => {
    crew = four_friends()
    bo = crew.tab(1)
    bo.set_network(:late_request(3s))
    play_card(bo, 9)
    crew.lift([5, 6, 7])
    wait(10s)
    expect bo.is_visible("That lift is already over. Take another look.")
    expect shown(bo, ".hand button") == "1 | 2 | 3 | 9"
  })
}

test "a hidden tab's title says when it's the player's lift" {
  play_stacked(() => {
    crew = four_friends()
    di = crew.tab(3)
    di.hide()
    crew.lift([5, 6, 7])
    wait(10s)
    expect di.title() == "Your lift!"
  })
}

test "a newcomer gets to their first lift by the steps in README.md" {
  play_shuffled(() => {
    ann = open_tab("/")
    sign_up_by_form(ann, "Ann")
    for button in ["Host a gig", "Add a roadie", "Add a roadie", "Deal the cards"] {
      ann.click(button)
      wait(1s)
    }

    expect ann.is_visible("Lift 1 of 7") and shown(ann, ".crew strong") == "You | Amp | Fuzz"
    hand = ann.texts(css(".hand button"))
    expect hand.size == 9
    wait(2s)
    ann.click(css(".hand button:nth-child(5)"))
    ann.click("Play {hand[4]} face down")
    wait(3s)
    expect ["It held!", "Dropped!"].any(news => shown(ann, ".news").starts_with(news))
  })
}

test "one person plays a whole game with two roadies" {
  play_stacked(() => {
    ann = joined("Ann").open_tab("/")
    for button in [
      "Host a gig", "Add a roadie", "Add a roadie", "Basement 4 lifts", "Deal the cards",
    ] {
      ann.click(button)
      wait(1s)
    }

    for card in [5, 4, 7, 9] {
      wait(5s)
      expect shown(ann, ".news").ends_with("Waiting for you.")
      play_card(ann, card)
    }

    wait(5s)
    expect ann.is_visible("Pixie made the stage!")
  })
}

// ## Water

test "everyone sees the bottles arrive and who drinks, and only the drinker sees the card" {
  play_stacked(() => {
    crew = four_friends()
    (ann, cy, di) = (crew.tab(0), crew.tab(2), crew.tab(3))
    expect shown(cy, ".water") == "No water" and cy.is_disabled("Drink")
    crew.lift([2, 3, 8])
    wait(1s)
    expect shown(di, ".news")
      == "Dropped! The same three try again. The crowd threw you 2 bottles! Waiting for Ann, Bo and Cy."
    expect shown(di, ".water") == "2 bottles left" and di.count(css(".thrown")) == 2
    expect not di.is_visible("Drink")

    cy.click("Drink")
    wait(1s)
    expect shown(cy, ".hand button") == "1 | 2 | 3 | 7 | 8" and cy.is_disabled("Drink")
    expect shown(cy, ".advice") == "You drew 8. You're lifting! Save something for 17 and 8."
    expect shown(ann, ".advice") == "You're lifting! Save something for 8 and 16."
    expect shown(ann, ".water") == "1 bottle left" and ann.count(css(".thrown")) == 1
    expect shown(ann, ".carrier") == "You | Bo | Drank: Cy" and ann.is_enabled("Drink")
    expect shown(di, ".crew li") == "Ann 4 cards | Bo 4 cards | Cy drank 5 cards | You 5 cards"

    crew.lift([5, 1, 8])
    wait(1s)
    expect shown(di, ".carrier") == "Bo | Cy | You" and shown(di, ".water") == "1 bottle left"
    expect shown(di, ".news") == "It held! Waiting for Bo, Cy and you."
    di.click("Drink")
    crew.lift([6, 7, 4])
    wait(1s)
    expect shown(ann, ".history li")
      == "Held 17 Di drank | Held 14 Cy drank You played 5 | Dropped 14 You played 2"
    expect shown(ann, ".water") == "No water" and ann.is_disabled("Drink")
  })
}

test "a drink doesn't swap a card that was picked for another" {
  play_stacked(() => {
    crew = four_friends()
    crew.lift([2, 3, 8])
    bo = crew.tab(1)
    bo.click("Strength 9")
    wait(1s)
    bo.click("Drink")
    wait(1s)
    expect shown(bo, ".hand button") == "1 | 2 | 6 | 8 | 9" and bo.is_disabled("Pick a card")
  })
}

test "one press opens one bottle, whatever the network does" {
  play_stacked(() => {
    crew = four_friends()
    crew.lift([2, 3, 8])
    cy = crew.tab(2)
    cy.set_network(each(:lost_request(1), :lost_reply(1), :repeat(5s)))
    cy.click("Drink")
    wait(45s)
    expect shown(cy, ".hand button") == "1 | 2 | 3 | 7 | 8"
      and shown(cy, ".water") == "1 bottle left"
    expect not cy.screen().contains("already had a bottle")
  })
}

test "a game with no bottles for each drop shows nothing of water, and the rules explain it" {
  bottles = each(0, 1)
  play_stacked(() => {
    crew = four_friends(bottles_per_drop: bottles)
    ann = crew.tab(0)
    for card in 1..=3 {
      expect shows_water(ann) == (bottles > 0)
      crew.lift([min(card, 2), card, card])
      wait(1s)
    }

    expect ann.is_visible("Pixie hit the floor") and shows_water(ann) == (bottles > 0)
    ann.click("Rules")
    expect ann.has_text(css("dialog"), "a new secret card from 4 to 9")
  })
}
