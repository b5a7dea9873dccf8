// The saved data: every correction that has been published.
import server/saved_state
import server/store
import ./chart { Change, Name }
import ./rejection { Rejection }

pub type State {
  // By chart and number. Each chart's numbers count from 1, with no gaps.
  corrections: store.Table<(Name, Int), Change> = store.Table(),
}

pub State is store.Tables

pub const database = saved_state.Database<State>.new()

pub State is saved_state.Stored {
  fn rules(before: State, after: State, edit tx: saved_state.Tx) {
    is_log_intact = after.corrections.all_old_rows(before.corrections, _ => false)
    tx.guard_rule("a published correction is never changed or removed", is_log_intact)
  }
}

// Returns the number of a chart's latest correction, or 0 if it has none.
pub fn State.latest(self, chart_name: Name) -> Int { @corrections.count_under(chart_name) }

// Repeating a correction succeeds and does nothing, so an office that got no reply can try again.
pub fn State.publish(edit self, chart_name: Name, number: Int, change: Change) {
  if @corrections.get((chart_name, number)) is some(published) {
    if published != change { fail Rejection.conflict }
    return
  }

  if number != @latest(chart_name) + 1 { fail Rejection.gap }
  @corrections.insert((chart_name, number), change)
}
