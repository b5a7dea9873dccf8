// What `Feed.next` asks of its helpers.
part of feed

// It's in step, except that it may just have paid for this chart's next portion.
spec fn Feed.may_send(self, state: State, chosen: Name) -> Bool {
  @is_about(state)
    and @is_waiting_for(state, chosen)
    and (@allowance is none or @paid_for(chosen)?.bytes == @price(state, chosen))
    and (@bookmark(chosen) is some(:partway(_, _)) or @form_of(chosen) == @asked_form)
    and every name: Name { name == chosen or @is_paid_exactly(state, name) }
}

// It's the update after this bookmark, for a ship that gets folds of `limit`, or else none.
spec fn Delivery.is_next_after(
  self,
  state: State,
  from: Bookmark,
  limit: Int?,
  later_form: Form,
) -> Bool {
  log = state.log(@chart)
  is_within(log, @bookmark)
    and @is_sealed_by(state)
    and is_next(log, from, @update, @bookmark)
    and keeps_a_ship_right(log, from, @update, @bookmark)
    and (from is :partway(_, _)
      or if limit is some(count) {
        starts_fold(log, from, count, @update, @bookmark)
      } else {
        is_next_unchanged(log, from, @update, @bookmark)
      })
    and if limit is some(count) { @counts_down(state, from, count, later_form) } else { true }
}

proof fn paid_fold_may_go(feed: Feed, state: State, chart_name: Name) {
  require feed.is_in_step(state), feed.paid_for(chart_name) is not none
  claim feed.may_send(state, chart_name)
}
