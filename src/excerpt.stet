// A slow ship takes hours over a large fold. So its feed keeps only an excerpt of the updates, and
// works the fold out again when they run out.
import ./airtime { folded }
import ./chart { Name }
import ./fold { fold }
import ./progress { folding_of }
import ./state { State }
import ./turns
import ./update { Span, Update }

pub const max_excerpt_size = 400

// Some of a fold's updates, beginning with the one at `start`.
pub type Excerpt {
  chart: Name,
  span: Span,
  start: Size,
  updates: List<Update>,
  pub readonly fold_size: Size,
}

// It's part of the fold of its span of this state's log.
pub spec fn Excerpt.is_from(self, state: State) -> Bool {
  log = state.log(@chart)
  @span.last <= log.size
    and @fold_size == folding_of(log, @span).size()
    and every at, update in @updates { folding_of(log, @span).has_update(@start + at, update) }
    and @fold_size == folded(log, @span).size
    and every at, update in @updates { folded(log, @span).get(@start + at) == update }
}

// The excerpt is empty if `start` is past the fold's end.
pub fn Excerpt.new(state: State, chart_name: Name, span: Span, start: Size) -> Excerpt {
  claim if succeeds and state.is_valid() and span.last <= state.log(chart_name).size {
    result.is_from(state)
  }

  claim if succeeds {
    result.chart == chart_name
      and result.span == span
      and result.start == start
      and result.has(chart_name, span, start) == (start < result.fold_size)
  }

  turns.run_fold(span, () => {
    all = fold(state.corrections_between(chart_name, span.first, span.last), span.first)
    updates = if start < all.size { all[start..].first_items(max_excerpt_size) } else { [] }
    Excerpt { chart: chart_name, span, start, updates, fold_size: all.size }
  })
}

pub fn Excerpt.has(self, chart_name: Name, span: Span, index: Size) -> Bool {
  @chart == chart_name and @span == span and @start <= index < @start + @updates.size
}

// The index counts from the start of the whole fold.
pub fn Excerpt.update(self, index: Size) -> Update { @updates[index - @start] }

pub proof fn outlasts_new_corrections(excerpt: Excerpt, earlier: State, later: State) {
  require excerpt.is_from(earlier), later.follows(earlier)
  claim excerpt.is_from(later)
}
