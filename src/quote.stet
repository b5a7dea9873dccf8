// Works out how many updates a chart takes, and how many bytes, without sending any.
import ./airtime { Total, total_from }
import ./chart { Name }
import ./cost { Cost, measure }
import ./state { State }
import ./turns { Budget }
import ./update { Bookmark, FoldLimit, Form, Span }

// A quote that's being worked out, a fold at a time. The rest of a partly sent fold is counted in
// `rest_form`, and the folds after it in `form`.
pub data Quote {
  chart: Name,
  reached: Bookmark,
  rest_form: Form,
  limit: FoldLimit,
  form: Form,
  so_far: Cost = Cost {},
}

// What it will come to: the cost so far, and that of getting from there to the latest correction.
pub spec fn Quote.total(self, state: State) -> Total {
  rest = total_from(state.log(@chart), @chart, @reached, @rest_form, @limit, @form)
  Total { updates: @so_far.updates + rest.updates, bytes: @so_far.bytes + rest.bytes }
}

pub spec fn Quote.is_about(self, state: State) -> Bool {
  state.is_valid() and @reached.last_number() <= state.log(@chart).size
}

// If it's postponed, call it again with the same state.
pub fn Quote.finish(edit self, state: State, edit budget: Budget) -> Cost {
  spec wanted = (old self).total(state)
  claim if (old self).is_about(state) { @is_about(state) and @total(state) == wanted }
  claim if (old self).is_about(state) and succeeds {
    result.updates == wanted.updates and result.bytes == wanted.bytes
  }

  latest = state.latest(@chart)
  loop {
    // Each fold moves its cost from what's left to what's counted.
    invariant if (old self).is_about(state) { @is_about(state) and @total(state) == wanted }

    (span, applied, form) = match @reached {
      :partway(begun, count) => (begun, count, @rest_form)
      :complete(number) if number < latest => (Span.after(number, @limit, latest), 0, @form)
      :complete(_) => return @so_far
    }

    budget.spend(:quoting, span.size())
    @so_far = @so_far.plus(measure(state, @chart, span, applied, form))
    @reached = :complete(span.last)
  }
}
