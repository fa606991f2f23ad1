// The rules that `State.rules` lists, in the same order. Each pub function is one rule. It compares
// a row as it `was` with how it is `now`, where none means that it doesn't exist.
import server/private_rows { Private }
import ./gig { Fan, Gig }
import ./ride { Ride }
import ./state { State }

pub fn only_own_name(named_id: Str, user_id: Str) -> Bool { named_id == user_id }

pub fn host_decides(was: Gig?, now: Gig?, user_id: Str) -> Bool {
  before = was else return now?.host_id == user_id
  after = now else return before.host_id == user_id
  after.host_id == before.host_id and (before.host_id == user_id or has_same_setup(before, after))
}

fn has_same_setup(a: Gig, b: Gig) -> Bool {
  a.venue == b.venue
    and a.surfer == b.surfer
    and a.bottles_per_drop == b.bottles_per_drop
    and a.barred_ids == b.barred_ids
    and a.is_dealt == b.is_dealt
}

pub fn within_limit(was: Gig?, now: Gig?, db_before: State, time: Moment) -> Bool {
  after = now else return true

  // Backdating a gig would take it out of the count.
  if was is some(before) { return after.created == before.created }
  after.created == time and db_before.hosted_in_last_day(after.host_id, time) < 100
}

pub fn keeps_order(was: Gig?, now: Gig?, user_id: Str) -> Bool {
  (some(before), some(after)) = (was, now) else return true
  before.host_id == user_id
    or ids(before).filter(id => id != user_id) == ids(after).filter(id => id != user_id)
}

fn ids(gig: Gig) -> List<Text> { gig.line.map(fan => fan.id) }

pub fn same_people(was: Gig?, now: Gig?, user_id: Str) -> Bool {
  after = now else return true
  before = was else return after.line.all(fan => fan.id == user_id or fan.presence == :roadie)
  after.line.all(fan => {
    is_new_roadie = fan.presence == :roadie and before.line.all(it => it.id != fan.id)
    fan.id == user_id or is_new_roadie or before.line.any(it => is_same_fan(it, fan))
  })
}

// A person who is turned into a roadie would have their hand played for them.
fn is_same_fan(a: Fan, b: Fan) -> Bool {
  a.id == b.id and a.name == b.name and (a.presence == :roadie) == (b.presence == :roadie)
}

// Nobody's bar is lifted, and nobody who is barred and out of the line gets into it.
pub fn stays_barred(was: Gig?, now: Gig?) -> Bool {
  (some(before), some(after)) = (was, now) else return true
  before.barred_ids.all(id => {
    after.barred_ids.has(id)
      and (after.line.all(fan => fan.id != id) or before.line.any(fan => fan.id == id))
  })
}

pub fn deal_is_final(was: Gig?, now: Gig?) -> Bool {
  before = was else return true
  if not before.is_dealt { return true }
  now is some(after) and has_same_setup(before, after) and ids(before) == ids(after)
}

pub fn waits_a_minute(was: Gig?, now: Gig?, user_id: Str, time: Moment) -> Bool {
  (some(before), some(after)) = (was, now) else return true

  // Backdating the timer would cut the minute short.
  if after.waiting_since != before.waiting_since and after.waiting_since != time { return false }
  (before.is_dealt and before.is_stalled(time)) or after.line.all(fan => {
    fan.presence != :away or fan.id == user_id or before.line.has(fan)
  })
}

// A change that ends an attempt may give everyone a new return, and a new minute.
pub fn returns_once(
  was: Gig?,
  now: Gig?,
  db_before: State,
  db_after: State,
  code: Str,
  user_id: Str,
) -> Bool {
  attempt_count(db_after, code) > attempt_count(db_before, code)
    or (counts_each_return(was, now) and restarts_minute_once(was, now, user_id))
}

// How many of a gig's attempts are finished. It has no ride until it's dealt.
fn attempt_count(db: State, code: Str) -> Int {
  stored = db.rides.get(code) else return 0
  ride = stored.read(private_rows.read_as(code)) else panic("a ride's owner is its code")
  ride.attempt_count()
}

// The list of returns has just those who have come back, and nobody who is on it comes back again.
fn counts_each_return(was: Gig?, now: Gig?) -> Bool {
  (some(before), some(after)) = (was, now) else return true
  not before.is_dealt or every seat in 0..before.line.size {
    (had_returned, returns) = (before.returned_seats.has(seat), comes_back(before, after, seat))
    not (had_returned and returns) and after.returned_seats.has(seat) == (had_returned or returns)
  }
}

// However the minute is restarted, that costs the user their return.
fn restarts_minute_once(was: Gig?, now: Gig?, user_id: Str) -> Bool {
  (some(before), some(after)) = (was, now) else return true
  if not before.is_dealt or after.waiting_since == before.waiting_since { return true }
  seat = before.seat_of(user_id) else return false
  after.returned_seats.has(seat) and not before.returned_seats.has(seat)
}

fn comes_back(before: Gig, after: Gig, seat: Int) -> Bool {
  before.line[seat].presence != :here and after.line.get(seat)?.presence == :here
}

// Only the server, which has no user, takes the roadies' turn and so may set their next one.
pub fn keeps_roadies_turn(was: Gig?, now: Gig?, user_id: Str) -> Bool {
  (some(before), some(after)) = (was, now) else return true
  due = before.roadies_due else return true
  user_id.is_empty() or (after.roadies_due is some(new_due) and new_due <= due)
}

pub fn stays_spent(was: Private<Ride>?, now: Private<Ride>?, code: Str) -> Bool {
  reader = private_rows.read_as(code)
  before = (was else return true).read(reader) else return false
  after = (now else return false).read(reader) else return false
  before.stays_spent_in(after) and after.route == before.route
}

pub fn is_fair_play(
  was: Private<Ride>?,
  now: Private<Ride>?,
  db_before: State,
  db_after: State,
  code: Str,
  user_id: Str,
) -> Bool {
  (gig, reader) = (db_after.gigs.get(code) else return false, private_rows.read_as(code))
  after = (now else return false).read(reader) else return false
  stored = was else return is_first_deal(db_before.gigs.get(code), gig, after)
  stored.read(reader) is some(before) and is_own_move(gig, before, after, user_id)
}

fn is_first_deal(was: Gig?, gig: Gig, ride: Ride) -> Bool {
  was?.is_dealt == false
    and gig.is_dealt
    and ride.attempt_count() == 0
    and ride.bottles_per_drop() == gig.bottles_per_drop
}

// The server makes the roadies' moves, for no user. A roadie's drink is saved along with its card.
fn is_own_move(gig: Gig, was: Ride, now: Ride, user_id: Str) -> Bool {
  if user_id.is_empty() {
    return gig.roadie_seats()
      .any(seat => was.leads_to(now, seat) or was.leads_by_drink_and_play_to(now, seat))
  }

  gig.seat_of(user_id) is some(seat) and was.leads_to(now, seat)
}
