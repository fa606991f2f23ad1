import tasks
import server/scenarios { stored_rows }
import ./gigs { Invitation }
import ./helpers { joined, lined_up, refusal }
import ./main { play_shuffled }

with scenarios

test "friends join once each, and the host puts them in order" {
  play_shuffled(() => {
    crew = lined_up(["Ann", "Bo", "Cy"])
    (ann, code) = (crew.players[0], crew.code)
    crew.players[1].send(Server.lobby.join(code))
    ann.send(Server.lobby.add_roadie(code))
    expect crew.names() == ["Ann", "Bo", "Cy", "Amp"]

    ids = crew.bill().line.map(member => member.id)
    ann.send(Server.lobby.move(code, ids[0], ids[2]))
    expect crew.names() == ["Bo", "Ann", "Cy", "Amp"]
    ann.send(Server.lobby.move(code, ids[1], none))
    expect crew.names() == ["Ann", "Cy", "Amp", "Bo"]

    crew.players[2].send(Server.lobby.leave(code))
    expect refusal(ann, Server.lobby.move(code, ids[1], ids[2]))
      == "Someone has just left the line. Take another look."
    expect crew.names() == ["Ann", "Amp", "Bo"]
  })
}

test "only the host sets a gig up, and the host can't leave it" {
  play_shuffled(() => {
    (crew, stranger) = (lined_up(["Ann", "Bo", "Cy"]), joined("Mal"))
    (code, cy_id) = (crew.code, crew.bill().line[2].id)
    for call in [
      Server.lobby.choose_venue(code, :arena),
      Server.lobby.choose_surfer(code, :dex),
      Server.lobby.choose_water(code, 0),
      Server.lobby.add_roadie(code),
      Server.lobby.move(code, cy_id, none),
      Server.lobby.remove(code, cy_id),
      Server.lobby.call_off(code),
    ] {
      expect refusal(crew.players[1], call) == "Only the host can do that."
      expect refusal(stranger, call) == "You aren't in this gig's line."
    }

    expect refusal(crew.players[0], Server.lobby.leave(code))
      == "The host can't leave, but can call the gig off."
  })
}

test "a new gig has 2 bottles for each drop, and its host may pick from 0 to 3" {
  bottles = each(-1..=4)
  play_shuffled(() => {
    crew = lined_up(["Ann"])
    expect crew.bill().bottles_per_drop == 2

    // The page's types wouldn't let it send every one of these.
    var call = crew.players[0].new_call(Server.lobby.choose_water(crew.code, 2))
    call.body = call.body.replace(`"bottles":2`, `"bottles":` + "{bottles}")
    is_allowed = 0 <= bottles <= 3
    expect call.send().status() == if is_allowed { 200 } else { 400 }
    expect crew.bill().bottles_per_drop == if is_allowed { bottles } else { 2 }
  })
}

test "someone who was removed sees only an invitation, and can't come back" {
  play_shuffled(() => {
    crew = lined_up(["Ann", "Bo"])
    crew.players[0].send(Server.lobby.remove(crew.code, crew.bill().line[1].id))
    told = "The host has taken you out of this line."
    expect refusal(crew.players[1], Server.lobby.join(crew.code)) == told
    expect crew.page(1) == :invitation(Invitation { host: "Ann", crew_size: 1, refusal: told })
  })
}

test "a removal that's repeated, names nobody real or isn't the host's changes nothing" {
  play_shuffled(() => {
    crew = lined_up(["Ann", "Bo", "Cy", "Di"])
    [ann, bo, cy, di] = crew.players else panic("there are four")
    (code, ids) = (crew.code, crew.bill().line.map(member => member.id))
    bo.send(Server.lobby.leave(code))
    ann.send(Server.lobby.remove(code, ids[1]))

    saved = stored_rows("gigs")
    for id in [ids[1], "nobody", "", "roadie-Amp"] { ann.send(Server.lobby.remove(code, id)) }
    expect refusal(ann, Server.lobby.remove(code, ids[0])) is not none
    expect refusal(cy, Server.lobby.remove(code, ids[3])) == "Only the host can do that."
    expect saved.size == 1 and stored_rows("gigs") == saved

    di.send(Server.lobby.leave(code))
    di.send(Server.lobby.join(code))
    expect crew.names() == ["Ann", "Cy", "Di"]
  })
}

test "a roadie that was removed can be added again" {
  play_shuffled(() => {
    crew = lined_up(["Ann"])
    for _ in 0..2 {
      crew.players[0].send(Server.lobby.add_roadie(crew.code))
      expect crew.names() == ["Ann", "Amp"]
      crew.players[0].send(Server.lobby.remove(crew.code, "roadie-Amp"))
    }
  })
}

test "however a removal races with leaving and rejoining, the person ends up barred" {
  play_shuffled(() => {
    crew = lined_up(["Ann", "Bo"])
    (bo, code, id) = (crew.players[1], crew.code, crew.bill().line[1].id)
    calls = [
      (bo, Server.lobby.leave(code)),
      (crew.players[0], Server.lobby.remove(code, id)),
      (bo, Server.lobby.join(code)),
    ]

    simulate(only: [], () => {
      expect tasks.map_index(3, at => refusal(calls[at].0, calls[at].1))[1] is none
    })

    expect crew.names() == ["Ann"]
    expect refusal(bo, Server.lobby.join(code)) == "The host has taken you out of this line."
  })
}

test "four people race for the last two places, and two get in" {
  play_shuffled(() => {
    crew = lined_up(["Ann"])
    for _ in 0..9 { crew.players[0].send(Server.lobby.add_roadie(crew.code)) }
    friends = ["Bo", "Cy", "Di", "Ed"].map(name => joined(name))
    simulate(only: [], () => {
      told = tasks.map_index(4, at => refusal(friends[at], Server.lobby.join(crew.code)))
      expect told.count(it => it == "The line is full.") == 2
    })

    expect crew.names().size == 12
    expect refusal(crew.players[0], Server.lobby.add_roadie(crew.code)) == "The line is full."
  })
}

test "someone who guesses at codes is slowed down" {
  play_shuffled(() => {
    mal = joined("Mal")
    statuses = List.filled_by(200, n => mal.post_call(Server.lobby.join("{n}")).status())
    expect statuses[0] == 404 and statuses.has(429)
  })
}
