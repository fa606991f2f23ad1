// What each player did with their hand.
import fields
import extra/data_table
import ../../share/game { Strength }
import ../../src/gigs { Bill }
import ../../src/recap { Tally }
import ./pieces { StrengthCard, name_at }

data Score { seat: Int, name: Text, spent: Int, over_share: Int }

Score is fields.Fields

fn Score.new(bill: Bill, seat: Int, tally: Tally) -> Score {
  even_share = (tally.weight_faced + 1) / 3  // A third, to the nearest point.
  spent = tally.played.sum()
  Score { seat, name: name_at(bill, seat), spent, over_share: spent - even_share }
}

// The players who were furthest above and below an even share get a title, which a tie shares.
fn title_for(score: Score, everyone: [Score]) -> Text? {
  own = score.over_share
  if own > 0 and everyone.all(other => other.over_share <= own) { return "Show-off" }
  if own < 0 and everyone.all(other => other.over_share >= own) { return "Passenger" }
  none
}

pub view Scoreboard(bill: Bill, tallies: [Tally]) {
  live scores = List.filled_by(tallies.size, seat => Score(bill, seat, tallies[seat]))
  live columns = [
    data_table.column("name", "Player"),
    data_table.column("played", "Played", sortable: false, has_data: false),
    data_table.column("unplayed", "Never played", sortable: false, has_data: false),
    data_table.column("spent", "Spent", numeric: true),
    data_table.column("over_share", "Against an even share", numeric: true),
  ]
  live table = data_table.table(@scores, score => "{score.seat}", @columns)

  <h2>"Who did the lifting"</h2>
  <data_table.Table table={@table} label="Who did the lifting">
    view cell(score, field) {
      match field {
        "name" => {
          <strong>"{score.name} "</strong>
          if title_for(score, @scores) is some(title) { <span class="badge primary">{title}</span> }
        }
        "played" => <SmallCards cards={tallies[score.seat].played}/>
        "unplayed" => <SmallCards cards={tallies[score.seat].unplayed}/>
        "over_share" => if score.over_share > 0 {
          "+{score.over_share}"
        } else {
          "{score.over_share}"
        }
        else => "{score.spent}"
      }
    }
  </data_table.Table>
}

view SmallCards(cards: [Strength]) {
  <div class="small-cards">
    for at, card in cards key at { <StrengthCard strength={card}/> " " }
  </div>
}
