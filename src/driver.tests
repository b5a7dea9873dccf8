// Drives a feed as a ship's task would if it never had to wait for a turn.
import ./feed { Feed, NeedsAnswer }
import ./protocol { Message }
import ./rejection { Rejection }
import ./state { State }
import ./turns { Budget, FoldStopped, NeedsTurn }

// It first tries with nothing left to spend, so that being postponed is seen to lose nothing.
pub fn in_turns<R>(work: fn(edit Budget) -> R fails NeedsTurn | Rejection | FoldStopped) -> R {
  var budget = Budget(none)
  budget.spend(:sending, 250)
  loop {
    return work(edit budget) catch NeedsTurn { lane } {
      budget = Budget(lane)
      continue
    }
  }
}

pub fn next(edit ship_feed: Feed, state: State) -> Message? {
  in_turns((edit budget) => {
    ship_feed.next(state, Clock.monotonic(), :every_rank, edit budget) catch NeedsAnswer(_) {
      panic("every rank is sendable")
    }
  })
}
