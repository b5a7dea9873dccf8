// Checks a bookmark that a ship gives in a SUBSCRIBE or a QUOTE against the chart's log.
import ./chart { Name }
import ./excerpt { Excerpt }
import ./progress { is_diverged, is_within }
import ./rejection { Rejection }
import ./seal { Seal }
import ./state { State }
import ./turns { Budget, Job }
import ./update { Bookmark, max_fold_size }

// A bookmark with no seal is believed. One that's partway takes a fold to check.
pub fn check(
  state: State,
  chart_name: Name,
  bookmark: Bookmark,
  given: Seal?,
  job: Job,
  edit budget: Budget,
) {
  if has_diverged(state, chart_name, bookmark, given) { fail Rejection.diverged }
  if not is_possible(state, chart_name, bookmark, job, edit budget) { fail Rejection.bookmark }
}

// It's false for a bookmark beyond the log, since the office may yet publish what was lost again.
fn has_diverged(state: State, chart_name: Name, bookmark: Bookmark, given: Seal?) -> Bool {
  claim if state.is_valid() {
    result == is_diverged(state.log(chart_name), bookmark, given)
  }

  last = bookmark.last_number()
  given is not none
    and state.is_published(chart_name, last)
    and given != state.seal(chart_name, last)
}

// Returns whether a ship could have been given this bookmark.
pub fn is_possible(
  state: State,
  chart_name: Name,
  bookmark: Bookmark,
  job: Job,
  edit budget: Budget,
) -> Bool {
  claim if succeeds and state.is_valid() { result == is_within(state.log(chart_name), bookmark) }

  match bookmark {
    :complete(number) => number <= state.latest(chart_name)
    :partway(span, applied) => {
      if span.last > state.latest(chart_name) or span.size() > max_fold_size { return false }
      budget.spend(job, span.size())
      applied < Excerpt(state, chart_name, span, applied).fold_size
    }
  }
}
