// The record on the home screen. Its figures are those of record.tests.
import test_tabs { BrowserTab, css }
import server/scenarios { wait }
import ./helpers { four_friends, joined, shown }
import ./hosting
import ./known_games {
  lose_after_a_wasteful_lift, lose_at_first_lift, lose_fifty_encores, win_with_water,
}
import ./lobby
import ./stacked_deck { play_stacked }

with scenarios, test_tabs

fn has_no_record(home: BrowserTab) -> Bool {
  home.is_visible("You haven't carried anyone yet.") and home.count(css(".stats")) == 0
}

test "a new player has no record, whether or not they host a gig" {
  play_stacked(() => {
    ann = joined("Ann")
    home = ann.open_tab("/")
    expect home.is_visible("Your record") and has_no_record(home)
    code = ann.send(Server.hosting.host())
    wait(1s)
    expect has_no_record(home)
    ann.send(Server.lobby.call_off(code))
    wait(1s)
    expect has_no_record(home)
  })
}

test "a record is above the past gigs, and keeps up without a reload" {
  play_stacked(() => {
    crew = four_friends()
    ann = crew.players[0].open_tab("/")
    win_with_water(crew)
    wait(1s)
    expect ann.texts(css("h2"))[2..] == ["On now", "Your record", "Past gigs"]
    expect ann.texts(css(".stats div"))
      == ["Attempts 4", "Held 3", "Perfect 1", "Strength spent 16", "Wasted with you under 17"]
    expect not ann.is_visible("You haven't carried anyone yet.")

    lose_after_a_wasteful_lift(crew.encore())
    wait(1s)
    expect shown(ann, ".stats dd") == "5 | 4 | 1 | 17 | 21"
    expect shown(crew.players[1].open_tab("/"), ".stats dd") == "8 | 4 | 2 | 32 | 62"
  })
}

test "someone who was never under the surfer has the past gig, and no record" {
  play_stacked(() => {
    crew = four_friends()
    lose_at_first_lift(crew)
    di = crew.players[3].open_tab("/")
    expect di.is_visible("Pixie at the Basement") and has_no_record(di)
    expect shown(crew.players[0].open_tab("/"), ".stats dd") == "3 | 0 | 0 | 5 | 17"
  })
}

test "during a game, a record says how many attempts its secret figures leave out" {
  play_stacked(() => {
    crew = four_friends()
    ann = crew.players[0].open_tab("/")
    crew.lift([5, 6, 3])
    wait(1s)
    expect shown(ann, ".stats dd") == "1 | 1 | 0 | 5 | 0"
    expect shown(ann, ".stats + p")
      == "Perfect lifts and waste stay secret until a game ends, so those two leave out 1 attempt for now."

    crew.lift([1, 1, 1])
    crew.lift([2, 7, 7])
    crew.lift([3, 2, 9])
    wait(1s)
    expect shown(ann, ".stats dd") == "1 | 1 | 1 | 5 | 0" and shown(ann, ".stats + p") == ""
  })
}
