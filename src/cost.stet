// Measures what a fold's updates take on a ship's link, without sending any.
import ./airtime { fold_bytes, folded, lasting_bytes }
import ./chart { Name }
import ./fold { fold }
import ./protocol { Delivery, lasting_size }
import ./state { State }
import ./turns
import ./update { Form, Span }

// When a fold takes in a new correction, that feature's line may shrink or go. So may the line of
// canceled numbers, and every bookmark may get shorter. The rest of the other lines is sure to
// stay, and those are their lasting bytes.
pub data Cost {
  updates: Size = 0,
  bytes: Size = 0,
  lasting: Size = 0,  // The lasting bytes of all the lines.
  longest: Size = 0,  // The most lasting bytes that one line has.
}

pub fn Cost.plus(self, other: Cost) -> Cost {
  Cost {
    updates: @updates + other.updates,
    bytes: @bytes + other.bytes,
    lasting: @lasting + other.lasting,
    longest: max(@longest, other.longest),
  }
}

// Measures a fold's updates, apart from those that the ship has applied.
pub fn measure(state: State, chart_name: Name, span: Span, applied: Size, form: Form) -> Cost {
  spec log = state.log(chart_name)
  spec is_in_log = state.is_valid() and span.last <= log.size
  claim if succeeds and is_in_log {
    result.updates == folded(log, span).size - applied
      and result.bytes == fold_bytes(log, chart_name, span, applied, form)
  }

  claim if succeeds and is_in_log and applied == 0 {
    result.lasting == lasting_bytes(chart_name, folded(log, span), form)
      and every update in folded(log, span) {
        lasting_size(chart_name, update, form) <= result.longest
      }
  }

  seal = state.seal(chart_name, span.last)
  turns.run_fold(span, () => {
    all = fold(state.corrections_between(chart_name, span.first, span.last), span.first)
    prove if is_in_log { all == folded(log, span) and all.size > 0 }
    var bytes = 0, lasting = 0, longest = 0
    for at in applied..all.size {
      invariant if is_in_log {
        bytes + fold_bytes(log, chart_name, span, at, form)
          == fold_bytes(log, chart_name, span, applied, form)
      }

      invariant if applied == 0 { lasting == lasting_bytes(chart_name, all[..at], form) }
      invariant every done in applied..at { lasting_size(chart_name, all[done], form) <= longest }

      bookmark = span.bookmark_after(at + 1, all.size)
      proof if is_in_log {
        airtime.takes_a_line(log, chart_name, span, at, all[at], bookmark, form)
      }

      delivery = Delivery { chart: chart_name, bookmark, seal, update: all[at], form }
      (size, its_lasting) = protocol.line_sizes(delivery)
      bytes += size
      lasting += its_lasting
      longest = max(longest, its_lasting)
    }

    Cost { updates: all.size - applied, bytes, lasting, longest }
  })
}
