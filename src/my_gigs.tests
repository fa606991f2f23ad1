import test_tabs { css }
import server/scenarios { wait }
import ./helpers { four_friends, joined, shown }
import ./hosting
import ./known_games { lose_after_a_perfect_lift, win_without_water }
import ./lobby
import ./stacked_deck { play_stacked }

with scenarios

test "each player's home lists their own gigs, newest first, and whose lift it is" with test_tabs {
  play_stacked(() => {
    crew = four_friends()
    wait(1m)
    _ = crew.players[0].send(Server.hosting.host())
    (ann, di) = (crew.players[0].open_tab("/"), crew.players[3].open_tab("/"))
    expect shown(ann, ".open-gigs li")
      == "Ann's gig Ann Lining up | Ann's gig Ann, Bo, Cy and Di Your lift"
    expect shown(di, ".open-gigs .badge") == "Under way"
    expect shown(joined("Mal").open_tab("/"), ".open-gigs li") == ""

    crew.lift([5, 6, 7])
    wait(1s)
    expect shown(di, ".open-gigs .badge") == "Your lift"
  })
}

test "there's no box under On now unless a gig is on" with test_tabs {
  play_stacked(() => {
    ann = joined("Ann")
    home = ann.open_tab("/")
    no_line = "You aren't in a line. Host a gig, or ask a friend for their code."
    expect home.is_visible(no_line) and home.count(css(".open-gigs")) == 0

    code = ann.send(Server.hosting.host())
    wait(1s)
    expect not home.is_visible(no_line) and shown(home, ".open-gigs") == "Ann's gig Ann Lining up"

    ann.send(Server.lobby.call_off(code))
    wait(1s)
    expect home.is_visible(no_line) and home.count(css(".open-gigs")) == 0
  })
}

test "a gig that has ended is listed with its result and its waste" with test_tabs {
  is_won = each(true, false)
  play_stacked(() => {
    crew = four_friends()
    if is_won { win_without_water(crew) } else { lose_after_a_perfect_lift(crew) }
    (ending, wasted, wins) = if is_won {
      ("Made the stage", 20, 1)
    } else {
      ("Hit the floor", 33, 0)
    }

    wait(2h)
    bo = crew.players[1].open_tab("/")
    expect shown(bo, ".open-gigs li") == ""
    expect shown(bo, "tbody tr")
      == "Pixie at the Basement Ann, Bo, Cy and Di {ending} 2 hours ago {wasted}"
    expect bo.is_visible("{wins} of 1 made the stage.")
    bo.click("Pixie at the Basement")
    expect bo.address() == "/gigs/{crew.code}"
  })
}

test "only the newest fifty are listed" {
  play_stacked(() => {
    ann = joined("Ann")
    codes = List.filled_by(51, _ => {
      wait(1s)
      ann.send(Server.hosting.host())
    })

    expect ann.send(Server.my_gigs.list()).map(it => it.code) == codes[1..].reversed()
  })
}
