// Works out how many updates a chart takes, and how many bytes, without sending any.
import ./airtime { Total, fold_bytes, folded, lasting_bytes, total_from }
import ./chart { Name }
import ./fold { fold }
import ./protocol { Delivery, least_size }
import ./state { State }
import ./turns { Budget }
import ./update { Bookmark, FoldLimit, Form, Span }

pub data Cost { updates: Size = 0, bytes: Size = 0 }

// A quote that's being worked out, a fold at a time. The rest of a partly sent fold is counted in
// `rest_form`, and the folds after it in `form`.
pub data Quote {
  chart: Name,
  reached: Bookmark,
  rest_form: Form,
  limit: FoldLimit,
  form: Form,
  so_far: Cost = Cost {},
}

// What it will come to: the cost so far, and that of getting from there to the latest correction.
pub spec fn Quote.total(self, state: State) -> Total {
  rest = total_from(state.log(@chart), @chart, @reached, @rest_form, @limit, @form)
  Total { updates: @so_far.updates + rest.updates, bytes: @so_far.bytes + rest.bytes }
}

pub spec fn Quote.is_about(self, state: State) -> Bool {
  state.is_valid() and @reached.last_number() <= state.log(@chart).size
}

// If it's postponed, call it again with the same state.
pub fn Quote.finish(edit self, state: State, edit budget: Budget) -> Cost {
  spec wanted = (old self).total(state)
  claim if (old self).is_about(state) { @is_about(state) and @total(state) == wanted }
  claim if (old self).is_about(state) and succeeds {
    result.updates == wanted.updates and result.bytes == wanted.bytes
  }

  latest = state.latest(@chart)
  loop {
    // Each fold moves its cost from what's left to what's counted.
    invariant if (old self).is_about(state) { @is_about(state) and @total(state) == wanted }

    (span, applied, form) = match @reached {
      :partway(begun, count) => (begun, count, @rest_form)
      :complete(number) if number < latest => (Span.after(number, @limit, latest), 0, @form)
      :complete(_) => return @so_far
    }

    budget.spend(:quoting, span.size())
    cost = measure(state, @chart, span, applied, form)
    @so_far = Cost { updates: @so_far.updates + cost.updates, bytes: @so_far.bytes + cost.bytes }
    @reached = :complete(span.last)
  }
}

// A fold's cost. price.stet explains the other two.
pub data Measure { updates: Size = 0, bytes: Size = 0, lasting: Size = 0, longest: Size = 0 }

// Measures a fold's updates, apart from those that the ship has applied.
pub fn measure(state: State, chart_name: Name, span: Span, applied: Size, form: Form) -> Measure {
  spec log = state.log(chart_name)
  spec is_in_log = state.is_valid() and span.last <= log.size
  claim if succeeds and is_in_log {
    result.updates == folded(log, span).size - applied
      and result.bytes == fold_bytes(log, chart_name, span, applied, form)
  }

  claim if succeeds and is_in_log and applied == 0 {
    result.lasting == lasting_bytes(chart_name, folded(log, span), form)
      and every update in folded(log, span) {
        least_size(chart_name, update, form) <= result.longest
      }
  }

  seal = state.seal(chart_name, span.last)
  turns.run_fold(span, () => {
    all = fold(state.corrections_between(chart_name, span.first, span.last), span.first)
    prove if is_in_log { all == folded(log, span) and all.size > 0 }
    var bytes = 0, lasting = 0, longest = 0
    for at in applied..all.size {
      invariant if is_in_log {
        bytes + fold_bytes(log, chart_name, span, at, form)
          == fold_bytes(log, chart_name, span, applied, form)
      }

      invariant if applied == 0 { lasting == lasting_bytes(chart_name, all[..at], form) }
      invariant every done in applied..at { least_size(chart_name, all[done], form) <= longest }

      bookmark = span.bookmark_after(at + 1, all.size)
      proof if is_in_log {
        airtime.takes_a_line(log, chart_name, span, at, all[at], bookmark, form)
      }

      delivery = Delivery { chart: chart_name, bookmark, seal, update: all[at], form }
      (size, least) = protocol.line_sizes(delivery)
      bytes += size
      lasting += least
      longest = max(longest, least)
    }

    Measure { updates: all.size - applied, bytes, lasting, longest }
  })
}
