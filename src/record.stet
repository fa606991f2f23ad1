// A player's record: what the attempts that they carried in add up to.
import ../share/sight { Sight }
import ./recap { wasted }
import ./ride { Reveal }

pub data Record {
  attempts: Int = 0,
  held: Int = 0,
  perfect: Int = 0,
  spent: Int = 0,
  wasted: Int = 0,
  unrevealed: Int = 0,  // Attempts in games under way, which `perfect` and `wasted` leave out.
}

// One game's part of a record. An attempt's total would tell a carrier what the other two cards add
// up to, so whatever depends on it waits for the ending.
pub fn Record.new(sight: Sight, revealed: Reveal?) -> Record {
  own = sight.outcomes.filter(it => it.own_card is not none)
  known = Record {
    attempts: own.size,
    held: own.count(it => it.held),
    spent: sight.outcomes.sum(it => it.own_card else 0),
  }

  attempts = revealed?.attempts else return Record { ..known, unrevealed: own.size }
  carried = attempts.filter(it => it.lift.has(sight.seat))
  Record {
    ..known,
    perfect: carried.count(it => it.total() == it.lift.weight),
    wasted: carried.sum(wasted),
  }
}

pub fn Record.total(parts: [Record]) -> Record {
  Record {
    attempts: parts.sum(it => it.attempts),
    held: parts.sum(it => it.held),
    perfect: parts.sum(it => it.perfect),
    spent: parts.sum(it => it.spent),
    wasted: parts.sum(it => it.wasted),
    unrevealed: parts.sum(it => it.unrevealed),
  }
}
