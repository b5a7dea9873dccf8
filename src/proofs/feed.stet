// How the list of subscriptions stands for each chart's bookmark, and what `Feed.next` asks of its
// helpers.
part of feed

spec fn has_no_repeats(subscriptions: [Subscription]) -> Bool {
  every j in 0..subscriptions.size {
    every i in 0..j { subscriptions[i].chart != subscriptions[j].chart }
  }
}

spec fn bookmark_in(subscriptions: [Subscription], chart_name: Name) -> Bookmark? {
  subscriptions.first_where(it => it.chart == chart_name)?.bookmark
}

// It's in step, except that it may just have paid for this chart's next portion.
spec fn Feed.may_send(self, state: State, chosen: Subscription) -> Bool {
  @is_about(state)
    and chosen.is_behind(state)
    and (@allowance is none or @paid_for(chosen.chart)?.bytes == @price(state, chosen.chart))
    and (chosen.bookmark is :partway(_, _) or @form_of(chosen.chart) == @asked_form)
    and every name: Name { name == chosen.chart or @is_paid_exactly(state, name) }
}

// It's the update after this bookmark, for a ship that gets folds of `limit`, or else none.
spec fn Delivery.is_next_after(
  self,
  state: State,
  from: Bookmark,
  limit: Int?,
  later_form: Form,
) -> Bool {
  log = state.log(@chart)
  is_within(log, @bookmark)
    and @is_sealed_by(state)
    and is_next(log, from, @update, @bookmark)
    and keeps_a_ship_right(log, from, @update, @bookmark)
    and (from is :partway(_, _)
      or if limit is some(count) {
        starts_fold(log, from, count, @update, @bookmark)
      } else {
        is_next_unchanged(log, from, @update, @bookmark)
      })
    and if limit is some(count) { @counts_down(state, from, count, later_form) } else { true }
}

proof fn paid_fold_may_go(feed: Feed, state: State, at: Size) {
  require at < feed.subscriptions.size, feed.is_in_step(state)
  require feed.paid_for(feed.subscriptions[at].chart) is not none
  claim feed.may_send(state, feed.subscriptions[at])
}
