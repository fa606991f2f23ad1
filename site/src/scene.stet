// The picture of the venue: the back wall, the crew, the surfer, the posted weights and the stage.
import ../../share/game { CrewSize, min_crew, seat_at }
import ../../share/sight { Sight }
import ../../src/gigs { Bill }
import ./people_art { Person, SurferArt, short_name }
import ./pieces { name_at }
import ./venue_art { BackWall, Crowd, Stage }

const place_width = 100
const wall_width = 60
const stage_width = 210

// The middle of a place, in the picture's units.
fn x_of(place: Int) -> Int { wall_width + place * place_width + place_width / 2 }

// Once the surfer has passed someone, they run to their next place, if there is one.
fn standing_place(seat: Int, crew_size: Int, surfer_place: Int, place_count: Int) -> Int {
  next = surfer_place + (seat - surfer_place).floor_mod(crew_size)
  if next < place_count { next } else { next - crew_size }
}

// There's no `sight` until the cards are dealt.
pub view Scene(bill: Bill, sight: read Sight? = none) {
  live lift_count = bill.venue.lift_count(bill.line.size)
  live place = sight?.place else 0
  live is_won = @place == @lift_count
  live is_lost = sight?.lives == 0
  live stage_x = x_of(@lift_count + 2) - 30
  live surfer_x = if @is_won { @stage_x + 70 } else { x_of(@place + 1) }
  live width = @stage_x + stage_width

  <div class="scene">
    <svg
      viewBox="0 0 {@width} 340"
      role="img"
      aria-label="{bill.surfer.label} has been carried {@place} of {@lift_count} places to the stage"
      style.--ratio="{@width} / 340"
      style.--focus="{100 * @surfer_x / @width}%"
    >
      <Crowd width={@stage_x}/>
      <g transform="translate({@stage_x})"><Stage/></g>
      <BackWall/>
      if sight is some(seen) {
        for at, lift in seen.route key at {
          <WeightSign weight={lift.weight} at={at} place={seen.place}/>
        }
      }
      if CrewSize.of(bill.line.size) is some(crew_size) {
        for at in (@place + crew_size)..(@lift_count + 2) {
          <NextPlace name={name_at(bill, seat_at(at, crew_size))} at={at}/>
        }
      }

      for seat, member in bill.line {
        at = standing_place(seat, bill.line.size, @place, @lift_count + 2)
        <g class="mover person" style.translate="{x_of(at)}px">
          <Person
            member={member}
            seat={seat}
            figure={sight.map(seen => seen.figures[seat])}
            reaction={if @is_won { :fresh } else if @is_lost { :tired } else { none }}
            has_arms_up={@is_won or (not @is_lost and @place <= at < @place + 3)}
          />
        </g>
      }

      <g class="mover surfer" style.translate="{@surfer_x}px">
        <g class="pose" class.won={@is_won} class.lost={@is_lost or bill.line.size < min_crew}>
          // The key starts the animation over at each drop.
          <g
            key={sight?.lives else 0}
            class.dropped={sight?.outcomes.last()?.held == false and not @is_lost}
          >
            <SurferArt surfer={bill.surfer}/>
          </g>
        </g>
      </g>
    </svg>
  </div>
}

// A lift's sign hangs over the middle one of its three places.
view WeightSign(weight: Int, at: Int, place: Int) {
  <g
    class="sign"
    class.done={at < place}
    class.now={at == place}
    transform="translate({x_of(at + 1)})"
  >
    <path d="M-14 0V22M14 0V22"/>
    <rect x="-28" y="20" width="56" height="40" rx="7"/>
    <text y="49">"{weight}"</text>
  </g>
}

// Marks where someone will stand once they've run round.
view NextPlace(name: Str, at: Int) {
  <g class="next-place" transform="translate({x_of(at)})">
    <ellipse cy="296" rx="30" ry="6"/>
    <text y="325">{short_name(name)}</text>
  </g>
}
