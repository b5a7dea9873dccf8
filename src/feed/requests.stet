// Carries out what a ship asks for.
part of feed

pub fn Feed.subscribe(
  edit self,
  state: State,
  chart_name: Name,
  bookmark: Bookmark,
  given: Seal?,
  edit budget: Budget,
) {
  claim if (old self).is_in_step(state) { @is_in_step(state) }
  claim every name: Name {
    @bookmark(name)
      == if succeeds and name == chart_name { some(bookmark) } else { (old self).bookmark(name) }
  }

  // **Resuming.** A ship can resume from any bookmark that it was given, and from no impossible
  // one.
  claim if state.is_valid() and not fails FoldStopped(_) and not fails NeedsTurn(_) {
    succeeds
      == ((old self).bookmark(chart_name) is none
        and (old @agenda).size() < max_subscriptions
        and is_within(state.log(chart_name), bookmark)
        and not is_diverged(state.log(chart_name), bookmark, given))
  }

  // **Another history.** A ship is told that it has diverged exactly when it has, whatever its fold
  // would be, unless it couldn't have subscribed from anywhere.
  claim if state.is_valid() {
    (fails Rejection(:diverged))
      == ((old self).bookmark(chart_name) is none
        and (old @agenda).size() < max_subscriptions
        and is_diverged(state.log(chart_name), bookmark, given))
  }

  if @agenda.bookmark(chart_name) is not none { fail Rejection.subscribed }
  if @agenda.size() >= max_subscriptions { fail Rejection.many }
  bookmarks.check(state, chart_name, bookmark, given, :sending, edit budget)
  @agenda.move_to(state, chart_name, bookmark, :back)
}

pub fn Feed.unsubscribe(edit self, chart_name: Name) {
  claim every name: Name {
    @bookmark(name) == if name == chart_name { none } else { (old self).bookmark(name) }
  }

  // What was paid for this chart is free again, since the allowance as a whole stays the same.
  claim if succeeds {
    every name: Name {
      @paid_for(name) == if name == chart_name { none } else { (old self).paid_for(name) }
    }
  }

  claim every name: Name {
    @has_named(name) == ((old self).has_named(name) and (fails or name != chart_name))
  }

  if @agenda.bookmark(chart_name) is none { fail Rejection.unsubscribed }
  @agenda.remove(chart_name)
  if edit @allowance is some(account) {
    account.settle(chart_name)
    account.end_hold(chart_name)
  }
}

pub fn Feed.set_route(edit self, charts: [Name]) {
  claim identical(self, Feed { ..old self, agenda: @agenda })
  claim every name: Name { @bookmark(name) == (old self).bookmark(name) }
  claim if fails { identical(self, old self) }
  claim succeeds == (charts.size <= max_route_size)
  claim if succeeds {
    every name: Name { @rank(name) == (charts.find(name) else off_route) }
  }

  if charts.size > max_route_size { fail Rejection.many }
  @agenda.set_route(charts)
}

pub fn Feed.acknowledge(edit self, count: Size) {
  claim identical(self, Feed { ..old self, in_flight: @in_flight })
  claim if count <= old @in_flight.written_at.size {
    succeeds and @in_flight.written_at.items() == (old @in_flight.written_at).items()[count..]
  } else {
    fails and identical(self, old self)
  }

  @in_flight.acknowledge(count)
}

// With none, the ship's acknowledgments decide again.
pub fn Feed.ask_for_folds(edit self, limit: FoldLimit?) {
  claim identical(self, Feed { ..old self, asked_folds: limit })

  @asked_folds = limit
}

// The folds that are paid for are paid for again at once, in the order that they'll be sent, so
// that nothing new is begun with bytes that they need.
pub fn Feed.ask_for_form(edit self, state: State, form: Form, edit budget: Budget) {
  claim if fails NeedsTurn(_) {
    identical(self, old self)
  } else {
    identical(self, Feed { ..old self, asked_form: form, allowance: @allowance })
  }

  claim if (old self).is_in_step(state) { @is_in_step(state) }

  // No fold stops being paid for, and being in step means that each is still paid for to the byte.
  claim every name: Name {
    (@paid_for(name) is none) == ((old self).paid_for(name) is none)
  }

  claim every name: Name { @has_named(name) == (old self).has_named(name) }

  switching = @paid_charts().filter(name => @form_of(name) != form)
  budget.spend(:sending, switching.sum(name => @bookmark_of(name).span_size()))
  @asked_form = form
  for chart_name in switching { @pay_again(state, chart_name) }
}

// If the rest of a paid fold doesn't fit in the form that the ship asks for, it keeps the form that
// it has. Otherwise it would be left unfinished, or take more than was allowed.
fn Feed.pay_again(edit self, state: State, chosen: Name) {
  claim identical(self, Feed { ..old self, allowance: @allowance })
  claim @allowed() == (old self).allowed()
  claim every name: Name {
    @has_named(name) == (old self).has_named(name)
      and (@paid_for(name) is none) == ((old self).paid_for(name) is none)
      and (@paid_for(name) == (old self).paid_for(name)
        or (name == chosen and @form_of(name) == @asked_form))
  }

  spec was_in_step = (old self).is_in_step(state)
  claim if was_in_step { @is_in_step(state) }

  // It switches exactly when the difference fits what's left.
  claim if was_in_step
      and succeeds
      and old @allowance is some(earlier)
      and earlier.paid_for(chosen) is some(paid)
      and @bookmark(chosen) is some(bookmark)
      and unfinished_bytes(state.log(chosen), chosen, bookmark, @asked_form) is some(price) {
    (@form_of(chosen) == @asked_form) == (price - paid.bytes <= earlier.left)
  }

  some(:partway(span, applied)) = @agenda.bookmark(chosen) else return
  if @form_of(chosen) == @asked_form { return }
  bytes = cost.measure(state, chosen, span, applied, @asked_form).bytes
  edit account = @allowance else panic("only a paid fold has a form of its own")
  account.pay_again(chosen, Payment { bytes, form: @asked_form })
}

// With none, there's no cap.
pub fn Feed.allow(edit self, cap: Cap?) {
  claim identical(self, Feed { ..old self, allowance: @allowance, last_held: none })
  claim @allowed() == cap
  claim every name: Name { @paid_for(name) is none and not @has_named(name) }

  @allowance = cap.map(bytes => Allowance(bytes))
  @last_held = none
}

// ## Quotes

// What the ship would be quoted from this bookmark, for folds of `limit`.
spec fn Feed.total(self, state: State, chart_name: Name, from: Bookmark, limit: Int) -> Total {
  total_from(
    state.log(chart_name),
    chart_name,
    from,
    @rest_form(chart_name, from),
    limit,
    @asked_form,
  )
}

// The quote has yet to be worked out.
pub fn Feed.quote(
  self,
  state: State,
  chart_name: Name,
  bookmark: Bookmark,
  given: Seal?,
  edit budget: Budget,
) -> Quote {
  spec log = state.log(chart_name)
  claim if state.is_valid() and succeeds {
    result.is_about(state)
      and result.total(state) == @total(state, chart_name, bookmark, @asked_folds else longest_fold)
  }

  // It refuses just the bookmarks that `subscribe` does, and in the same words.
  claim if state.is_valid() and not fails FoldStopped(_) and not fails NeedsTurn(_) {
    succeeds == (is_within(log, bookmark) and not is_diverged(log, bookmark, given))
      and (fails Rejection(:diverged)) == is_diverged(log, bookmark, given)
  }

  bookmarks.check(state, chart_name, bookmark, given, :quoting, edit budget)
  Quote {
    chart: chart_name,
    reached: bookmark,
    rest_form: @rest_form(chart_name, bookmark),
    limit: @asked_folds else max_fold_size,
    form: @asked_form,
  }
}

// Returns the form that a quote counts the rest of this bookmark's fold in. For the fold that's
// being sent, that has to be the form that it's sent in, or the quote wouldn't be what the chart
// takes.
fn Feed.rest_form(self, chart_name: Name, bookmark: Bookmark) -> Form {
  is_being_sent = bookmark is :partway(span, _)
    and @agenda.bookmark(chart_name) is some(:partway(current, _))
    and current == span
  if is_being_sent { @form_of(chart_name) } else { @asked_form }
}
