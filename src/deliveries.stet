// Gives an update its bookmark's seal, and defines what the feed claims of the result.
import ./airtime { line_bytes, total_from }
import ./chart { Name }
import ./progress { behind, is_next, is_next_unchanged, is_within, keeps_a_ship_right, starts_fold }
import ./protocol { Delivery }
import ./seal { seal_of }
import ./state { State }
import ./update { Bookmark, Form, Update }

pub fn sealed(
  state: State,
  chart_name: Name,
  bookmark: Bookmark,
  take update: Update,
  form: Form,
) -> Delivery {
  Delivery {
    chart: chart_name,
    bookmark,
    seal: state.seal(chart_name, bookmark.last_number()),
    update,
    form,
  }
}

// Returns a correction as it was published.
pub fn unchanged(state: State, chart_name: Name, number: Size, form: Form) -> Delivery {
  change = state.correction(chart_name, number).change
  sealed(state, chart_name, :complete(number), Update { numbers: [number], change }, form)
}

pub spec fn has_true_seal(sent: Delivery, state: State) -> Bool {
  sent.seal == seal_of(behind(state.log(sent.chart), sent.bookmark))
}

pub spec fn bytes_of(sent: Delivery, state: State) -> Int {
  line_bytes(state.log(sent.chart), sent.chart, sent.bookmark, sent.update, sent.form)
}

// It's the update after this bookmark, for a ship that gets folds of `limit`, or else none.
pub spec fn is_next_after(
  sent: Delivery,
  state: State,
  from: Bookmark,
  limit: Int?,
  later_form: Form,
) -> Bool {
  log = state.log(sent.chart)
  is_within(log, sent.bookmark)
    and has_true_seal(sent, state)
    and is_next(log, from, sent.update, sent.bookmark)
    and keeps_a_ship_right(log, from, sent.update, sent.bookmark)
    and (from is :partway(_, _)
      or if limit is some(count) {
        starts_fold(log, from, count, sent.update, sent.bookmark)
      } else {
        is_next_unchanged(log, from, sent.update, sent.bookmark)
      })
    and if limit is some(count) { counts_down(sent, state, from, count, later_form) } else { true }
}

// A quote from the ship's last bookmark is just this one line more than a quote from the new one.
// Any folds after its own are in `later_form`.
spec fn counts_down(
  sent: Delivery,
  state: State,
  from: Bookmark,
  limit: Int,
  later_form: Form,
) -> Bool {
  opaque
  log = state.log(sent.chart)
  earlier = total_from(log, sent.chart, from, sent.form, limit, later_form)
  later = total_from(log, sent.chart, sent.bookmark, sent.form, limit, later_form)
  earlier.is_one_line_more_than(later, bytes_of(sent, state))
}
