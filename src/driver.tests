// Drives a feed as a ship's task would if it never had to wait for a turn.
import ./feed { Feed, Message }
import ./state { State }
import ./turns { Budget, Postponed }

// It first tries with nothing left to spend, so that being postponed is seen to lose nothing.
pub fn next(edit ship_feed: Feed, state: State) -> Message? {
  var budget = Budget(none)
  budget.spend(250)
  loop {
    return ship_feed.next(state, Clock.monotonic(), edit budget) catch Postponed { line } {
      budget = Budget(line)
      continue
    }
  }
}
