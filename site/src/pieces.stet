// Small things that several screens use.
import router
import ../../share/game { Mood }
import ../../src/gigs { Bill }

// A card fills up from the bottom with its strength.
pub view StrengthCard(strength: Int) {
  <span class="playing-card" style.--fill="{strength * 100 / 9}%">"{strength}"</span>
}

pub view MoodBadge(mood: Mood?) {
  if mood is some(said) { <span class="badge mood {said.name}">{said.name}</span> }
}

pub fn name_at(bill: Bill, seat: Int) -> Text {
  if bill.line[seat].is_you { "You" } else { bill.line[seat].name }
}

pub fn listed(names: [Text]) -> Text {
  last = names.last() else return "nobody"
  if names.size == 1 { last } else { "{names[..names.size - 1].join(", ")} and {last}" }
}

pub fn go_to_gig(code: Text) { router.push("/gigs/{code}") }
