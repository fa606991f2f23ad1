// The home screen's record of how the player has done under the surfer.
import ../../src/record { Record }

pub view OwnRecord(record: Record) {
  <h2>"Your record"</h2>
  if record.attempts == 0 {
    <p class="empty">"You haven't carried anyone yet."</p>
    return
  }
  <dl class="stats">
    <div><dt>"Attempts"</dt><dd>{record.attempts.with_commas()}</dd></div>
    <div><dt>"Held"</dt><dd>{record.held.with_commas()}</dd></div>
    <div><dt>"Perfect"</dt><dd>{record.perfect.with_commas()}</dd></div>
    <div><dt>"Strength spent"</dt><dd>{record.spent.with_commas()}</dd></div>
    <div><dt>"Wasted with you under"</dt><dd>{record.wasted.with_commas()}</dd></div>
  </dl>
  if record.unrevealed > 0 {
    <p class="muted">
      "Perfect lifts and waste stay secret until a game ends, so those two leave out {record.unrevealed.with_noun("attempt", "attempts")} for now."
    </p>
  }
}
