// Shares the broker's time and memory among the folds that ships ask for.
import tasks
import server/slots
import ./update { Span }

// A fold of this many corrections takes under a millisecond, and under 1 MB.
const max_short_fold = 250

// The fold was canceled, as by a shutdown, or it ran out of memory.
pub data FoldStopped {}

pub fn run_fold<R: Copy + Owned>(span: Span, work: concurrent fn() -> R) -> R {
  // A ship that asks for short folds needs many, so each mustn't wait behind a long one.
  if is_short(span) {
    if not tasks.yield_now() { fail FoldStopped {} }
    return work()
  }

  // A long fold takes 30 MB. So only one runs at a time, on a heap that's freed when it ends.
  // It yields, since any caller can ask for one, and the others mustn't have to wait for it.
  in_turn("fold", () => {
    tasks.isolated_yielding(tasks.Limits {}, forever, work)
  }) catch tasks.StopReport(report) {
    Log.line("a fold was stopped: {report}")
    fail FoldStopped {}
  }
}

// Quotes take turns among themselves first, a fold at a time. So however many there are, only one
// of their long folds is ever ahead of a ship that's waiting for its updates.
pub fn run_for_quote<R>(span: Span, work: fn() -> R fails FoldStopped) -> R {
  in_turn(if is_short(span) { "short quote" } else { "long quote" }, work)
}

fn is_short(span: Span) -> Bool { span.last - span.first < max_short_fold }

fn in_turn<R, E>(line: Str, work: fn() -> R fails E) -> R {
  slots.run_when_free(line, () => 1, forever, work) else fail FoldStopped {}
}
