import tasks
import test_tabs
import server/scenarios { TestClient, anonymous, checkpoint, kill, start, wait }
import ./helpers { Crew, four_friends, joined, lined_up, refusal, shown }
import ./known_games { lose_after_a_perfect_lift }
import ./stacked_deck { play_stacked }
import ./lobby
import ./my_gigs

with scenarios

fn ended_gig() -> Crew {
  crew = four_friends()
  lose_after_a_perfect_lift(crew)
  crew
}

test "anyone who's signed in can host a gig, and each has its own code" {
  play_stacked(() => {
    ann = joined("Ann")
    code = ann.send(Server.hosting.host())
    expect code.size == 6 and ann.send(Server.hosting.host()) != code
    expect anonymous().send(Server.hosting.host()) fails e and e.kind is :signed_out
  })
}

test "one player calls for an encore, and another follows them there" with test_tabs {
  play_stacked(() => {
    crew = ended_gig()
    (ann, cy) = (crew.tab(0), crew.tab(2))
    cy.click("Play an encore")
    wait(2s)
    ann.click("Join Cy's encore")
    expect ann.address() == cy.address() and ann.is_visible("Cy's gig")
    expect shown(ann, ".lineup strong") == "Cy | Ann"
    expect shown(ann, "[aria-pressed=true] strong") == "Basement | Pixie | 2 bottles"
  })
}

test "if everyone calls for an encore at once, they all end up in the same one" {
  play_stacked(() => {
    crew = ended_gig()
    simulate(only: [], () => {
      codes = tasks.map_index(4, seat => crew.players[seat].send(Server.hosting.encore(crew.code)))
      expect codes.all(code => code == codes[0])
      expect Crew { ..crew, code: codes[0] }.names().sorted() == ["Ann", "Bo", "Cy", "Di"]
    })
  })
}

test "an encore keeps the surfer, water and roadies, and can be replaced if it's called off" {
  play_stacked(() => {
    crew = lined_up(["Ann"])
    ann = crew.players[0]
    for _ in 0..2 { ann.send(Server.lobby.add_roadie(crew.code)) }
    ann.send(Server.lobby.choose_surfer(crew.code, :dex))
    ann.send(Server.lobby.choose_water(crew.code, 0))
    crew.deal()
    ann.send(crew.stepping_away())
    wait(1m)
    ann.send(Server.lobby.call_off(ann.send(Server.hosting.encore(crew.code))))
    next = Crew { ..crew, code: ann.send(Server.hosting.encore(crew.code)) }
    expect next.bill().line.map(member => member.presence) == [:here, :roadie, :roadie]
    expect next.bill().surfer == :dex and next.bill().bottles_per_drop == 0
    ann.send(Server.lobby.choose_water(next.code, 3))
    expect next.bill().bottles_per_drop == 3
  })
}

test "only the crew can call for an encore, and only at the end" {
  play_stacked(() => {
    crew = four_friends()
    calling = Server.hosting.encore(crew.code)
    expect refusal(crew.players[0], calling) == "This game hasn't ended yet."
    expect refusal(joined("Mal"), calling) == "You aren't in this gig's line."
  })
}

// ## A hundred gigs in a day

const too_many = "You've hosted 100 gigs in the last day. Try again later."

fn host_many(client: TestClient, count: Size) -> List<Text> {
  List.filled_by(count, _ => client.send(Server.hosting.host()))
}

fn wait_until(moment: Moment) { wait(Duration.from_ms(moment.ms() - checkpoint().at)) }

test "someone who hosts 100 gigs can't start another, until one is called off or a day old" {
  set_time_limit(2m)
  play_stacked(() => {
    (ed, anns) = (joined("Ed"), lined_up(["Ann"]))
    wait(3h)
    first = ed.send(Server.hosting.host())
    noon = copy ed.send(Server.my_gigs.list())[0].created
    wait(1h)
    codes = host_many(ed, 99)
    expect refusal(ed, Server.hosting.host()) == too_many
    ed.send(Server.lobby.join(anns.code))

    ed.send(Server.lobby.call_off(codes[0]))
    simulate(only: [], () => {
      told = tasks.map_index(2, _ => refusal(ed, Server.hosting.host()))
      expect told.count(it => it is none) == 1 and told.count(it => it == too_many) == 1
    })

    wait_until(noon + 24h - 1m)
    expect refusal(ed, Server.hosting.host()) == too_many
    wait_until(noon + 24h)
    expect refusal(ed, Server.hosting.host()) is none
    expect refusal(ed, Server.hosting.host()) == too_many
    ed.send(Server.lobby.add_roadie(first))  // It hasn't expired.
  })
}

test "someone who hosts 100 gigs can't call for an encore, but can join one" with test_tabs {
  play_stacked(() => {
    crew = ended_gig()
    _ = host_many(crew.players[1], 100)
    (ann, bo) = (crew.tab(0), crew.tab(1))
    bo.click("Play an encore")
    expect bo.is_visible(too_many)

    wait(2s)
    ann.click("Play an encore")
    wait(2s)
    bo.click("Join Ann's encore")
    expect shown(bo, ".lineup strong") == "Ann | Bo"
  })
}

test "an encore counts, as does a gig that has ended, even after a restart" {
  play_stacked(() => {
    crew = ended_gig()
    (ann, calling) = (crew.players[0], Server.hosting.encore(crew.code))
    _ = host_many(ann, 98)
    code = ann.send(calling)
    kill()
    start([])
    expect refusal(ann, Server.hosting.host()) == too_many
    expect ann.send(calling) == code
  })
}

// ## An encore that can't be joined

test "an ending says why its encore is closed, and offers it again if a place opens"
    with test_tabs {
  play_stacked(() => {
    crew = ended_gig()
    (ann, bo, cy) = (crew.players[0], crew.tab(1), crew.tab(2))
    next = Crew { ..crew, code: ann.send(Server.hosting.encore(crew.code)) }
    _ = crew.players[1].send(Server.hosting.encore(crew.code))
    for _ in 0..10 { ann.send(Server.lobby.add_roadie(next.code)) }
    wait(2s)
    expect cy.is_visible("The line is full.") and not cy.is_visible("Join Ann's encore")
    expect bo.is_visible("Join Ann's encore")

    ann.send(Server.lobby.remove(next.code, "roadie-Amp"))
    wait(2s)
    expect cy.is_visible("Join Ann's encore") and not cy.is_visible("The line is full.")

    next.deal()
    wait(2s)
    expect cy.is_visible("The cards have been dealt, so it's too late to join.")
    expect not cy.is_visible("Join Ann's encore")

    // His own gig is an ordinary one, which doesn't take the encore's place.
    cy.click("Host a new gig")
    expect shown(cy, ".lineup strong") == "Cy"
    expect shown(cy, "[aria-pressed=true] strong") == "Club | Pixie | 2 bottles"
    wait(2s)
    bo.click("Join Ann's encore")
    expect bo.address() == "/gigs/{next.code}"
  })
}

type Event = join | leave | remove | fill | make_room | deal | call_off
type Events = List<Event> where it.size <= 6

// It's Cy who joins, leaves or is removed. An event that's refused just changes nothing.
fn check_offer_after(events: [Event]) {
  crew = ended_gig()
  (ann, cy, tab) = (crew.players[0], crew.players[2], crew.tab(2))
  bill = crew.ending().bill
  code = ann.send(Server.hosting.encore(crew.code))
  for _ in 0..3 { ann.send(Server.lobby.add_roadie(code)) }
  for event in events {
    match event {
      :join => _ = refusal(cy, Server.lobby.join(code))
      :leave => _ = refusal(cy, Server.lobby.leave(code))
      :remove => _ = refusal(ann, Server.lobby.remove(code, bill.line[2].id))
      :fill => for _ in 0..9 { _ = refusal(ann, Server.lobby.add_roadie(code)) }
      :make_room => _ = refusal(ann, Server.lobby.remove(code, "roadie-Amp"))
      :deal => if ann.send(Server.my_gigs.list()).any(it => it.progress == :lining_up) {
        Crew { ..crew, code }.deal()
      }
      :call_off => _ = refusal(ann, Server.lobby.call_off(code))
    }
  }

  wait(2s)
  (offer, screen) = (shown(tab, "main > header button"), tab.screen())
  joined_code = cy.send(Server.hosting.encore(crew.code)) catch error {
    expect offer == "Host a new gig" and screen.contains(error.message)
    return
  }

  expect offer == if joined_code == code { "Join Ann's encore" } else { "Play an encore" }
}

test "an ending offers an encore exactly when that would work, or else says why" (events: Events)
    with test_tabs {
  set_time_limit(2m)
  play_stacked(() => check_offer_after(events))
}

test "an encore is closed to someone who was removed, but not to one who left or is in it"
    with test_tabs {
  play_stacked(() => check_offer_after([:join, each(:remove, :leave, :fill, :deal)]))
}
