// These tests break each rule on purpose. The mutations never do, so nothing else would notice if
// one were weakened.
import ../share/game { Seat }
import ./gig { Fan }
import ./ride { Move, dropped_ride, sample_ride }

fn anns_gig() -> Gig {
  var gig = Gig(Fan { id: "ann", name: "Ann" }, Moment.epoch())
  for id in ["bo", "cy", "di"] { gig.admit(Fan { id, name: id }) }
  gig
}

// Ann has played a 9.
fn ride_so_far() -> Ride { sample_ride().after(0, :play(9)) }

// Returns the first rule that a user breaks by making this edit to `before`.
fn broken_rule(
  before: State,
  user_id: Str,
  make_edit: fn(edit State),
  time: Moment = Moment.epoch(),
) -> Text? {
  var after = copy before, tx = saved_state.fake_tx(user_id, time)
  make_edit(edit after)
  saved_state.run_rules(before, after, edit tx)
  "{try tx.broken_rule}"
}

fn State.put_ride(edit self, code: Str, ride: Ride) { @rides.put(code, Private(code, ride)) }

// Has just this gig, under the code DEALT.
fn dealt(gig: Gig, ride: Ride) -> State {
  var db = State {}
  db.gigs.insert("DEALT", Gig { ..gig, is_dealt: true })
  db.put_ride("DEALT", ride)
  db
}

// Most edits start from two of Ann's gigs. One is in its LOBBY, and the other has been DEALT.
fn two_gigs() -> State {
  var db = dealt(Gig { ..anns_gig(), roadies_due: Moment.epoch() + 1s }, ride_so_far())
  db.gigs.insert("LOBBY", anns_gig())
  db
}

fn is_allowed(user_id: Str, make_edit: fn(edit State)) -> Bool {
  broken_rule(two_gigs(), user_id, make_edit) is none
}

fn may_edit(user_id: Str, code: Str, change: fn(edit Gig)) -> Bool {
  is_allowed(user_id, db => { _ = db.gigs.update(code, gig => change(edit gig)) })
}

fn may_save(user_id: Str, code: Str, ride: Ride) -> Bool {
  is_allowed(user_id, db => db.put_ride(code, ride))
}

fn may_move(user_id: Str, seat: Seat, move: Move) -> Bool {
  may_save(user_id, "DEALT", ride_so_far().after(seat, move))
}

test "nobody sets someone else's name" {
  expect is_allowed("ann", db => db.names.put("ann", "Ann"))
  expect not is_allowed("bo", db => db.names.put("ann", "Ann"))
}

test "only the host sets a gig up, and deals" {
  (user_id, is_host) = each(("ann", true), ("bo", false))
  new_gig = Gig(Fan { id: "ann", name: "Ann" }, Moment.epoch())
  expect is_allowed(user_id, db => db.gigs.put("NEW", new_gig)) == is_host
  expect is_allowed(user_id, db => db.gigs.remove("LOBBY")) == is_host
  expect may_edit(user_id, "LOBBY", gig => { gig.venue = :arena }) == is_host
  expect may_edit(user_id, "LOBBY", gig => { gig.bottles_per_drop = 3 }) == is_host
  expect may_edit(user_id, "LOBBY", gig => { gig.is_dealt = true }) == is_host
  expect not may_edit(user_id, "LOBBY", gig => { gig.host_id = "bo" })
}

test "only the host moves anyone else in the line" {
  expect may_edit("ann", "LOBBY", gig => gig.line.swap(2, 3))
  expect not may_edit("bo", "LOBBY", gig => gig.line.swap(2, 3))
  expect may_edit("di", "LOBBY", gig => gig.line.truncate(3))
  expect not may_edit("bo", "LOBBY", gig => gig.line.truncate(3))
}

test "nobody else puts a person in line, renames them or makes them a roadie" {
  ed = Fan { id: "ed", name: "Ed" }
  expect may_edit("ed", "LOBBY", gig => gig.line.push(ed))
  expect not may_edit("ann", "LOBBY", gig => gig.line.push(ed))
  expect may_edit("ann", "LOBBY", gig => gig.line.push(Fan { ..ed, presence: :roadie }))

  with_others = anns_gig()
  expect not is_allowed("ann", db => db.gigs.put("NEW", with_others))

  (user_id, code) = (each("ann", "cy"), each("LOBBY", "DEALT"))
  expect not may_edit(user_id, code, gig => { gig.line[1].name = "Bozo" })
  expect not may_edit(user_id, code, gig => { gig.line[1].presence = :roadie })
}

test "someone who was removed is never in that line again" {
  (was, ed) = (Gig { ..anns_gig(), barred_ids: ["ed"] }, Fan { id: "ed", name: "Ed" })
  (user_id, now, is_fair) = each(
    ("ann", Gig { ..was, barred_ids: ["ed", "flo"] }, true),
    ("ann", Gig { ..was, barred_ids: ["flo"] }, false),
    ("ed", Gig { ..was, line: was.line + [ed] }, false),
  )

  var before = State {}
  before.gigs.insert("LOBBY", was)
  expect (broken_rule(before, user_id, db => db.gigs.put("LOBBY", now)) is none) == is_fair
}

test "a gig stays as it was dealt" {
  expect not may_edit("ann", "DEALT", gig => gig.line.swap(2, 3))
  expect not may_edit("ann", "DEALT", gig => { gig.surfer = :dex })
  expect not may_edit("ann", "DEALT", gig => { gig.bottles_per_drop = 3 })
  expect not may_edit("ann", "DEALT", gig => { gig.is_dealt = false })
  expect not is_allowed("ann", db => db.gigs.remove("DEALT"))
}

test "nobody plays or speaks for another person" {
  move = each(Move.play(4), Move.announce(:tired))
  expect may_move("bo", 1, move)
  expect not may_move(each("ann", "mal", ""), 1, move)
}

// Returns the rule that's broken by saving the ride `now` over `was`. Cy is away.
fn rule_broken_by(user_id: Str, was: Ride, now: Ride) -> Text? {
  var gig = anns_gig()
  gig.line[2].presence = :away
  broken_rule(dealt(gig, was), user_id, db => db.put_ride("DEALT", now))
}

test "nobody drinks for another person, or undoes a drink" {
  (was, drunk) = (dropped_ride(2), dropped_ride(2).after(1, :drink))
  expect rule_broken_by("bo", was, drunk) is none
  expect rule_broken_by(each("ann", "mal", ""), was, drunk) is not none
  expect rule_broken_by("bo", was, drunk.after(0, :drink)) is not none
  expect rule_broken_by("bo", drunk, was)
    == "a spent card never returns, and the weights never change"
}

test "only a seat's roadie drinks and plays in one change" {
  (was, drunk) = (dropped_ride(2), dropped_ride(2).after(2, :drink))
  expect rule_broken_by("", was, drunk.after(2, :play(each(4, 9)))) is none
  expect rule_broken_by("cy", was, drunk.after(2, :play(4))) is not none
  expect rule_broken_by("", was, drunk.after(2, :announce(:fresh))) is not none
  expect rule_broken_by("", was, drunk.after(1, :play(4))) is not none
  expect rule_broken_by("", was, was.after(1, :drink).after(1, :play(4))) is not none
}

test "a game is dealt with its gig's number of bottles" {
  bottles = each(0..=3)
  expect (bottles == 2) == is_allowed("ann", db => {
    _ = db.gigs.update("LOBBY", gig => { gig.is_dealt = true })
    db.rides.insert("LOBBY", Private("LOBBY", sample_ride(bottles_per_drop: bottles)))
  })
}

test "a card isn't taken back, and there's no second deal" {
  expect not may_save("ann", each("DEALT", "LOBBY"), sample_ride())
  expect not is_allowed("ann", db => db.rides.remove("DEALT"))
}

// The rule about moves refuses these too, so this looks at which rule it was.
test "a spent card never returns, and the weights never change" {
  rule = "a spent card never returns, and the weights never change"
  ride = each(sample_ride(), sample_ride(last_weight: 14).after(0, :play(9)))
  expect broken_rule(two_gigs(), "ann", db => db.put_ride("DEALT", ride)) == rule
  expect broken_rule(
    two_gigs(),
    "ann",
    db => db.rides.put("DEALT", Private("LOBBY", ride_so_far())),
  ) == rule
  expect broken_rule(two_gigs(), "ann", db => db.rides.remove("DEALT")) == rule
}

test "nobody is covered for unasked until a lift has waited a minute" {
  expect may_edit("bo", "DEALT", gig => { gig.line[1].presence = :away })
  expect not may_edit("ann", "DEALT", gig => { gig.line[1].presence = :away })
  expect not may_edit("ann", "DEALT", gig => { gig.waiting_since -= 1m })
}

test "nobody puts off the roadies' turn" {
  (soon, later) = (Moment.epoch() + 1s, Moment.epoch() + 2s)
  (due, is_fair) = each<(Moment?, Bool)>(
    (some(Moment.epoch()), true),
    (some(soon), true),
    (some(later), false),
    (none, false),
  )
  expect may_edit("bo", "DEALT", gig => { gig.roadies_due = due }) == is_fair
  expect may_edit("", "DEALT", gig => { gig.roadies_due = due })
}

// Bo is away from a gig that was dealt a minute ago. Returns whether he may save `change`, along
// with `ride`.
fn away_bo_may(returned_seats: List<Seat>, ride: Ride, change: fn(edit Gig)) -> Bool {
  var gig = Gig { ..anns_gig(), returned_seats }
  gig.line[1].presence = :away
  rule = broken_rule(dealt(gig, waiting_for_bo()), "bo", db => {
    _ = db.gigs.update("DEALT", it => change(edit it))
    db.put_ride("DEALT", ride)
  }, time: Moment.epoch() + 1m)

  rule is none
}

fn waiting_for_bo() -> Ride { ride_so_far().after(2, :play(2)) }

test "nobody comes back twice in one attempt, or without it being counted" {
  (was, now, is_fair) = each<(List<Seat>, List<Seat>, Bool)>(
    ([], [1], true),
    ([3], [3, 1], true),
    ([1], [1], false),
    ([], [], false),
    ([3], [1], false),
    ([], [1, 3], false),
  )
  expect is_fair == away_bo_may(was, waiting_for_bo(), gig => {
    gig.line[1].presence = :here
    gig.returned_seats = now
  })
}

test "only a first return or a new attempt restarts the minute" {
  now = Moment.epoch() + 1m
  expect away_bo_may([], waiting_for_bo(), gig => {
    gig.line[1].presence = :here
    gig.returned_seats.push(1)
    gig.waiting_since = now
  })

  returned_seats: List<Seat> = each([], [1])
  (move, ends_attempt) = each((Move.play(4), true), (Move.announce(:tired), false))
  expect ends_attempt
    == away_bo_may(returned_seats, waiting_for_bo().after(1, move), gig => gig.begin_attempt(now))
  expect not away_bo_may(returned_seats, waiting_for_bo(), gig => { gig.waiting_since = now })
}

fn gig_of(host_id: Str, created: Moment) -> Gig { Gig(Fan { id: host_id, name: host_id }, created) }

test "no gig is backdated" {
  expect not is_allowed("ann", db => db.gigs.put("NEW", gig_of("ann", Moment.epoch() - 24h)))
  expect not may_edit("ann", each("LOBBY", "DEALT"), gig => { gig.created -= 24h })
}

// These ids sort next to each other, and each begins with the one before.
type Host = an | ann | anna

// A gig is from the future if the server's clock has been put back.
table Age    | time: Duration | is_recent: Bool {
  future     | -48h           | true
  brand_new  | 0s             | true
  just_under | 24h - 1ms      | true
  one_day    | 24h            | false
  just_over  | 24h + 1ms      | false
}

type FewGigs = List<(Host, Age)> where it.size <= 12

test "a gig may be started exactly when its host has under 100 from the last day" (
  others: FewGigs,
) {
  (now, at_least) = (Moment.epoch() + 1000h, each(98, 99, 100))
  gigs = List.filled(at_least, (Host.ann, Age.just_under)) + others
  var before = State {}
  for at, (host, age) in gigs {
    var gig = gig_of(host.name, now - age.time)
    gig.admit(Fan { id: "ann", name: "ann" })  // Being in its line doesn't count.
    before.gigs.insert("{at}", gig)
  }

  recent = gigs.count(((host, age)) => host == :ann and age.is_recent)
  expect before.hosted_in_last_day("ann", now) == recent

  rule = broken_rule(before, "ann", db => db.gigs.insert("NEW", gig_of("ann", now)), time: now)
  expect (rule is none) == (recent < 100)
}
