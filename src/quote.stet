// Works out how many updates a chart takes, and how many bytes, without sending any.
import ./airtime { fold_bytes, folded, has_portion, portion_bytes, total_after, total_from }
import ./chart { Name }
import ./feed { Delivery, FoldLimit }
import ./fold { fold }
import ./protocol
import ./state { State }
import ./turns
import ./update { Bookmark, Form, Portion, Span }

pub data Cost { updates: Size = 0, bytes: Size = 0 }

// Returns what it takes to get from this bookmark to the chart's latest correction. The rest of
// a partly sent fold is counted in `rest_form`, and the folds after it in `form`.
pub fn catching_up(
  state: State,
  chart_name: Name,
  from: Bookmark,
  rest_form: Form,
  limit: FoldLimit,
  form: Form,
) -> Cost {
  spec log = state.log(chart_name)
  spec wanted = total_from(log, chart_name, from, rest_form, limit, form)
  spec is_in_log = state.is_valid() and from.last_number() <= log.size
  claim if succeeds and is_in_log {
    result.updates == wanted.updates and result.bytes == wanted.bytes
  }

  var total = match from {
    :complete(_) => Cost {}
    :partway(span, applied) =>
      turns.run_for_quote(span, () => rest_of_fold(state, chart_name, span, applied, rest_form))
  }

  latest = state.latest(chart_name)
  var reached = from.last_number()
  while reached < latest {
    spec rest = total_after(log, chart_name, reached, limit, form)

    invariant if is_in_log {
      total.updates + rest.updates == wanted.updates and total.bytes + rest.bytes == wanted.bytes
    }

    span = Span.after(reached, limit, latest)
    cost = turns.run_for_quote(span, () => rest_of_fold(state, chart_name, span, 0, form))
    total = Cost { updates: total.updates + cost.updates, bytes: total.bytes + cost.bytes }
    reached = span.last
  }

  total
}

pub fn bytes_in(state: State, chart_name: Name, portion: Portion, form: Form) -> Size {
  spec log = state.log(chart_name)
  claim if succeeds and state.is_valid() and has_portion(log, portion) {
    result == portion_bytes(log, chart_name, portion, form)
  }

  match portion {
    :correction(number) => protocol.line_size(feed.unchanged(state, chart_name, number, form))
    :fold(span, applied) => rest_of_fold(state, chart_name, span, applied, form).bytes
  }
}

// Returns the cost of a fold's updates, apart from those that the ship has applied.
fn rest_of_fold(state: State, chart_name: Name, span: Span, applied: Size, form: Form) -> Cost {
  spec log = state.log(chart_name)
  spec is_in_log = state.is_valid() and span.last <= log.size
  claim if succeeds and is_in_log {
    result.updates == folded(log, span).size - applied
      and result.bytes == fold_bytes(log, chart_name, span, applied, form)
  }

  seal = state.seal(chart_name, span.last)
  turns.run_fold(span, () => {
    all = fold(state.corrections_between(chart_name, span.first, span.last), span.first)
    prove if is_in_log { all == folded(log, span) }
    var bytes = 0
    for at in applied..all.size {
      invariant if is_in_log {
        bytes + fold_bytes(log, chart_name, span, at, form)
          == fold_bytes(log, chart_name, span, applied, form)
      }

      bookmark = span.bookmark_after(at + 1, all.size)
      proof if is_in_log {
        airtime.takes_a_line(log, chart_name, span, at, all[at], bookmark, form)
      }

      delivery = Delivery { chart: chart_name, bookmark, seal, update: all[at], form }
      bytes += protocol.line_size(delivery)
    }

    Cost { updates: all.size - applied, bytes }
  })
}
