// The figures here come from the game that's set out in stacked_deck.tests.
import test_tabs { css }
import server/scenarios { wait }
import ./deal { Deck }
import ./helpers { Crew, four_friends, play_card, refusal, shown }
import ./known_games { lose_after_a_perfect_lift, win_with_water, win_without_water }
import ./stacked_deck { first_bottle_holding, play_stacked }
import ./playing

with scenarios, test_tabs

test "the ending shows every card, and adds up the waste" {
  play_stacked(() => {
    crew = four_friends()
    win_without_water(crew)
    bo = crew.tab(1)
    expect bo.is_visible("Pixie made the stage!") and bo.count(css(".pose.won")) == 1
    expect bo.is_visible("You finished with 2 lives left. Here's what it cost.")
    expect shown(bo, ".stats dt + dd") == "20 | 10 | 10 | 55 | 2 bottles"
      and bo.is_visible("of 75 spent")
    expect bo.texts(css(".efforts")) == [
      "5 Ann tired 6 You 7 Cy",
      "3 You 3 Cy 4 Di",
      "9 You 8 Cy 1 Di",
      "2 Cy 7 Di 2 Ann",
      "9 Di 8 Ann 1 You",
    ]
    expect bo.texts(css(".result")) == [
      "Lift 1: 18 against 14 4 wasted",
      "Lift 2: 10 against 17 7 short, all 10 wasted",
      "Lift 2: 18 against 17 1 wasted",
      "Lift 3: 11 against 8 3 wasted",
      "Lift 4: 18 against 16 2 wasted",
    ]

    // The longest bar is 18, so the first one's parts are 14/18 and 4/18.
    expect ["needed", "striped", "mark"].map(
      part => bo.attribute(css(".review:first-child .{part}"), "style") else ""
    ) == ["width: 77%;", "width: 22%;", "left: 77%;"]

    // The weights that they faced add up to 38, 64, 56 and 58.
    expect bo.texts(css("tbody tr")) == [
      "Ann Show-off 5 2 8 1 2 15 +2",
      "You Passenger 6 3 9 1 2 19 -2",
      "Cy 7 3 8 2 1 20 +1",
      "Di Show-off 4 1 7 9 2 21 +2",
    ]
  })
}

test "four perfect lifts waste nothing, though the shares weren't even" {
  play_stacked(() => {
    crew = four_friends()
    crew.lift([5, 6, 3])
    crew.lift([9, 7, 1])
    crew.lift([2, 4, 2])
    crew.lift([7, 8, 1])
    ann = crew.tab(0)
    expect ann.is_visible("You finished with 3 lives left. Here's what it cost.")
    expect shown(ann, ".result strong") == "Perfect! | Perfect! | Perfect! | Perfect!"
    expect shown(ann, ".stats .waste") == "0" and ann.is_visible("of 55 spent")
    expect ann.texts(css("tbody tr")) == [
      "You Show-off 5 2 8 1 2 15 +2",
      "Bo 6 9 1 2 3 16 0",
      "Cy 3 7 2 1 8 12 -1",
      "Di Passenger 1 4 7 2 9 12 -2",
    ]
    expect crew.record(0) == [3, 3, 3, 15, 0]
  })
}

test "a third drop ends the game, and reveals it too" {
  play_stacked(() => {
    crew = four_friends()
    lose_after_a_perfect_lift(crew)
    ann = crew.tab(0)
    expect ann.is_visible("Pixie hit the floor") and ann.count(css(".pose.lost")) == 1
    expect ann.has_text(css("main"), "You were 3 lifts from the stage.")
    expect shown(ann, ".stats dt + dd") == "33 | 0 | 33 | 14 | 4 bottles"
    expect ann.texts(css(".result"))[0] == "Lift 1: 14 against 14 Perfect!"
    expect refusal(crew.players[1], Server.playing.play_card(crew.code, 4, 9))
      == "The game is over."
  })
}

test "nothing is revealed until the last card is down" {
  play_stacked(() => {
    crew = four_friends()
    (ann, di) = (crew.tab(0), crew.tab(3))
    crew.lift([1, 1, 1])
    crew.lift([2, 2, 2])
    for seat in 1..=2 { crew.players[seat].send(crew.playing(3)) }
    wait(1s)
    expect di.count(css(".review")) == 0 and not di.received_text().contains(`"efforts":`)
    play_card(ann, 5)
    wait(1s)
    expect di.count(css(".review")) == 3 and di.received_text().contains(`"efforts":`)
  })
}

// ## Water

test "the ending shows each drink with its attempt, and counts a drawn card like any other" {
  play_stacked(() => {
    crew = four_friends()
    win_with_water(crew)
    ann = crew.tab(0)
    expect ann.is_visible("Pixie made the stage!") and ann.is_visible("of 72 spent")
    expect shown(ann, ".stats dt + dd") == "17 | 4 | 13 | 55 | 0 bottles"
    expect [1, 2, 3, 4, 5].map(row => shown(ann, ".review:nth-child({row}) .drinks p"))
      == ["", "Cy drank and drew 8", "Cy drank and drew 4", "", ""]
    expect shown(ann, ".best") == "Their best was 25."
    expect shown(ann, "tbody tr:nth-child(3) .small-cards") == "8 8 7 1 | 2 3 4"
  })
}

test "a drop's best counts a card drawn in its attempt, but no later one and no unopened bottle" {
  play_stacked(() => {
    Deck.draw.answer_next(first_bottle_holding(9))
    crew = four_friends()
    crew.lift([1, 9, 8])
    crew.lift([6, 1, 9])
    crew.lift([2, 7, 7])
    expect crew.sight(0).bottles_left == 4
    crew.players[1].send(crew.drinking())
    crew.lift([9, 3, 4])
    bo = crew.tab(1)
    expect bo.is_visible("Pixie hit the floor") and bo.is_visible("of 66 spent")
    expect shown(bo, ".stats dt + dd") == "52 | 4 | 48 | 14 | 3 bottles"
    expect shown(bo, ".review:last-child .drinks p") == "You drank and drew 9"
    expect bo.texts(css(".best"))
      == ["Their best was 22.", "Their best was 17.", "Their best was 16. Hopeless"]
  })
}
