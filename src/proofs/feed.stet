// What `Feed.next` asks of its helpers.
part of feed

// It's in step, except that it may just have paid for this chart's next portion.
spec fn Feed.may_send(self, state: State, chosen: Name) -> Bool {
  @is_about(state)
    and @is_waiting_for(state, chosen)
    and (@allowance is none or @paid_for(chosen)?.bytes == @price(state, chosen))
    and (@bookmark(chosen) is some(:partway(_, _)) or @form_of(chosen) == @asked_form)
    and every name: Name { name == chosen or @is_paid_exactly(state, name) }
}

proof fn paid_fold_may_go(feed: Feed, state: State, chart_name: Name) {
  require feed.is_in_step(state), feed.paid_for(chart_name) is not none
  claim feed.may_send(state, chart_name)
}
