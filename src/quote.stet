// Works out how many updates a chart takes, and how many bytes, without sending any.
import ./chart { Name }
import ./feed { Delivery, FoldLimit }
import ./fold { fold }
import ./protocol
import ./state { State }
import ./turns
import ./update { Bookmark, Portion, Span }

pub data Cost { updates: Size = 0, bytes: Size = 0 }

// Returns what it takes to get from this bookmark to the chart's latest correction.
pub fn catching_up(state: State, chart_name: Name, from: Bookmark, limit: FoldLimit) -> Cost {
  var total = match from {
    :complete(_) => Cost {}
    :partway(span, applied) =>
      turns.run_for_quote(span, () => rest_of_fold(state, chart_name, span, applied))
  }

  latest = state.latest(chart_name)
  var reached = from.last_number()
  while reached < latest {
    span = Span.after(reached, limit, latest)
    cost = turns.run_for_quote(span, () => rest_of_fold(state, chart_name, span, 0))
    total = Cost { updates: total.updates + cost.updates, bytes: total.bytes + cost.bytes }
    reached = span.last
  }

  total
}

pub fn bytes_in(state: State, chart_name: Name, portion: Portion) -> Size {
  match portion {
    :correction(number) => protocol.line_size(feed.unchanged(state, chart_name, number))
    :fold(span, applied) => rest_of_fold(state, chart_name, span, applied).bytes
  }
}

// Returns the cost of a fold's updates, apart from those that the ship has applied.
fn rest_of_fold(state: State, chart_name: Name, span: Span, applied: Size) -> Cost {
  seal = state.seal(chart_name, span.last)
  turns.run_fold(span, () => {
    all = fold(state.corrections_between(chart_name, span.first, span.last), span.first)
    var bytes = 0
    for at in applied..all.size {
      bookmark = span.bookmark_after(at + 1, all.size)
      bytes += protocol.line_size(Delivery { chart: chart_name, bookmark, seal, update: all[at] })
    }

    Cost { updates: all.size - applied, bytes }
  })
}
