// A gig is one game: who hosts it, and who stands in its line. Its crew may know all of this. The
// cards are in its Ride.
import calls
import ../share/game { BottlesPerDrop, Seat, Surfer, Venue, max_crew }

// A roadie plays for a person who is away.
pub type Presence = here | away | roadie

// A person or a roadie in a gig's line, as it's saved. A person's id is their account's.
pub data Fan { id: Text, name: Text, presence: Presence = :here }

pub data Gig {
  host_id: Text,
  created: Moment,
  line: List<Fan>,  // by seat
  venue: Venue = :club,
  surfer: Surfer = :pixie,
  barred_ids: List<Text> = [],  // The people whom the host has removed.
  is_dealt: Bool = false,
  waiting_since: Moment,        // When this attempt began, or someone last came back to play in it.
  roadies_due: Moment? = none,  // When the roadies will next look for a move.
  encore_code: Text? = none,
  returned_seats: List<Seat> = [],       // Those who have come back during this attempt.
  bottles_per_drop: BottlesPerDrop = 0,  // The default is for gigs from before there was water.
} where line.size <= max_crew

pub fn Gig.new(take host: Fan, now: Moment) -> Gig {
  Gig { host_id: host.id, created: now, line: [host], waiting_since: now, bottles_per_drop: 2 }
}

// The roadies stay on for an encore, but each person chooses for themselves.
pub fn Gig.encore(self, take host: Fan, now: Moment) -> Gig {
  var next = Gig {
    ..Gig(host, now),
    venue: @venue,
    surfer: @surfer,
    bottles_per_drop: @bottles_per_drop,
  }

  next.line.extend(@line.filter(fan => fan.presence == :roadie))
  next
}

pub fn Gig.seat_of(self, id: Str) -> Seat? {
  claim if result is some(seat) {
    @line[seat].id == id
  } else {
    every fan in @line { fan.id != id }
  }

  try @line.find_where(fan => fan.id == id)
}

pub fn Gig.host_name(self) -> Text {
  @line[@seat_of(@host_id) else panic("a host can't leave the line")].name
}

// Returns why someone can't get in line, or none if they can or are in it already.
pub fn Gig.why_closed_to(self, id: Str) -> Text? {
  if @seat_of(id) is not none { return none }
  if @barred_ids.has(id) { return "The host has taken you out of this line." }
  if @is_dealt {
    return "The cards have been dealt, so it's too late to join."
  }

  if @line.size == max_crew { return "The line is full." }
  none
}

pub fn Gig.admit(edit self, take fan: Fan) {
  if @seat_of(fan.id) is not none { return }
  if @why_closed_to(fan.id) is some(reason) { fail calls.invalid(reason) }
  @line.push(fan)
}

pub const roadie_names: List<Text> = [
  "Amp", "Fuzz", "Gaffer", "Reverb", "Snare", "Tweeter", "Wah", "Capo", "Jack", "Treble", "Riff",
]

pub fn Gig.add_roadie(edit self) {
  name = roadie_names.first_where(it => @seat_of("roadie-{it}") is none)
    else fail calls.invalid("The line is full.")
  @admit(Fan { id: "roadie-{name}", name, presence: :roadie })
}

pub fn Gig.remove(edit self, id: Str) {
  claim if succeeds {
    @line.map(fan => fan.id) == (old @line).map(fan => fan.id).filter(it => it != id)
  }

  if id == @host_id {
    fail calls.invalid("The host can't leave, but can call the gig off.")
  }

  @line.retain(fan => fan.id != id)
}

// Puts someone just behind `before_id`, or at the stage end if that's none.
pub fn Gig.move(edit self, id: Str, before_id: Str?) {
  if before_id == id { return }
  gone = calls.invalid("Someone has just left the line. Take another look.")
  fan = @line.remove(@seat_of(id) else fail gone)
  to = if before_id is some(next) { @seat_of(next) else fail gone } else { @line.size }
  @line.insert(to, fan)
}

// Roadies pause before each move, so that people can follow what they do.
const roadie_pause = 700ms

// A turn that's already set stands, or else a player could keep putting it off.
pub fn Gig.wake_roadies(edit self, now: Moment) {
  if @roadies_due is none and @line.any(fan => fan.presence != :here) {
    @roadies_due = now + roadie_pause
  }
}

pub fn Gig.roadie_seats(self) -> List<Seat> {
  @line.filter(fan => fan.presence != :here).filter_map(fan => @seat_of(fan.id))
}

pub fn Gig.begin_attempt(edit self, now: Moment) {
  @waiting_since = now
  @returned_seats.clear()
}

// With more than one return in an attempt, a player could stall it, or spell out a card.
pub fn Gig.may_return(self, seat: Seat) -> Bool { not @returned_seats.has(seat) }

// Whether the crew have waited long enough to send a roadie to someone who hasn't played.
pub fn Gig.is_stalled(self, now: Moment) -> Bool { now >= @waiting_since + 1m }

pub fn Gig.with_presence(self, seat: Seat, presence: Presence, now: Moment) -> Gig {
  var changed = copy self
  changed.line[seat].presence = presence
  changed.wake_roadies(now)
  changed
}
