// Under a cap, pays for a chart's next portion, or holds the chart if that doesn't fit.
part of feed

// The size of the fold, the rest of one or the correction that a chart would send next.
spec fn Feed.price(self, state: State, chart_name: Name) -> Int {
  from = @bookmark(chart_name) else return 0
  next_bytes(state.log(chart_name), chart_name, from, @fold_limit(), @form_of(chart_name))
}

// The ship has had a HELD line for this chart since it subscribed, since the chart's last update,
// and since its last ALLOW. The claims on `unsubscribe`, `next` and `allow` keep that true.
spec fn Feed.has_named(self, chart_name: Name) -> Bool {
  @allowance is some(account) and account.has_named(chart_name)
}

// What the chart would send next hasn't been paid for, and doesn't fit what's left.
spec fn Feed.is_held(self, state: State, chart_name: Name) -> Bool {
  @allowance is some(account)
    and @paid_for(chart_name) is none
    and @price(state, chart_name) > account.left
}

// The chart hasn't been paid for, and it's held or behind one that is. The ship has been told so.
spec fn Feed.is_stopped_by_hold(self, state: State, chart_name: Name) -> Bool {
  @paid_for(chart_name) is none
    and @last_held is some(held)
    and @is_held(state, held.chart)
    and @has_named(held.chart)
    and @rank(held.chart) <= @rank(chart_name)
}

// This is the code's test for `is_held`, which takes no fold. It's true if the ship has been told
// of the hold, and the chart's last price shows that it can't fit yet.
fn Feed.is_known_to_be_held(self, state: State, chart_name: Name) -> Bool {
  claim if result {
    @has_named(chart_name) and @paid_for(chart_name) is none and @last_held?.chart == chart_name
  }

  claim if result and @is_about(state) and @is_waiting_for(state, chart_name) {
    @is_held(state, chart_name)
  } by {
    if @last_held is some(held)
        and @allowance is some(account)
        and @growth(state, chart_name) is some(growth) {
      price.is_truly_over(held, state, @next_portion(state, chart_name), account.left, growth)
    }
  }

  @allowance is some(account)
    and account.has_named(chart_name)
    and not account.has_paid_for(chart_name)
    and @last_held is some(held)
    and @growth(state, chart_name) is some(growth)
    and held.is_over(account.left, growth)
}

// Returns how many corrections a chart's portion has taken in, if it's the last one that was held,
// and in the same form.
fn Feed.growth(self, state: State, chart_name: Name) -> Size? {
  held = try @last_held
  if held.chart != chart_name or held.form != @asked_form { return none }
  held.growth(@next_portion(state, chart_name))
}

// Returns none if the chart may go, and otherwise the price of the portion that doesn't fit.
fn Feed.pay_for(edit self, state: State, chosen: Name) -> Price? {
  claim identical(self, Feed { ..old self, allowance: @allowance })
  claim @allowed() == (old self).allowed()
  claim every name: Name {
    @has_named(name) == (old self).has_named(name)
      and @form_of(name) == (old self).form_of(name)
      and (name == chosen or @paid_for(name) == (old self).paid_for(name))
  }

  claim if succeeds and result is some(unpaid) {
    identical(self, old self)
      and unpaid.chart == chosen
      and @allowance is not none
      and @paid_for(chosen) is none
  }

  claim if succeeds and (old self).is_in_step(state) and (old self).is_waiting_for(state, chosen) {
    if result is some(unpaid) {
      unpaid.is_from(state)
        and (@has_named(chosen) or unpaid.cost.bytes == @price(state, chosen))
        and @is_held(state, chosen)
    } else {
      @may_send(state, chosen)
    }
  }

  if (try @allowance).has_paid_for(chosen) { return none }
  if @is_known_to_be_held(state, chosen) { return @last_held }
  found = match @last_held {
    some(held) if @growth(state, chosen) == 0 => held
    else => Price(state, chosen, @next_portion(state, chosen), @asked_form)
  }

  if edit @allowance is some(account) and account.fits(found.cost.bytes) {
    account.pay(chosen, Payment { bytes: found.cost.bytes, form: @asked_form })
    return none
  }

  found
}

// Returns whether the ship has yet to be told that this chart is held.
fn Feed.hold(edit self, state: State, held: Price) -> Bool {
  claim identical(self, Feed {
    ..old self,
    agenda: @agenda,
    allowance: @allowance,
    last_held: held,
  })

  claim result == not (old self).has_named(held.chart)
  claim @allowed() == (old self).allowed() and @allowance?.left == (old @allowance)?.left
  claim every name: Name {
    @bookmark(name) == (old self).bookmark(name)
      and @paid_for(name) == (old self).paid_for(name)
      and @has_named(name) == (name == held.chart or (old self).has_named(name))
  }

  claim every name: Name { @rank(name) == (old self).rank(name) }
  claim if (old self).is_in_step(state) and held.is_from(state) { @is_in_step(state) }

  // Off the route, it leads the rotation until it goes, even if an idle one gets a correction.
  if @rank(held.chart) == off_route {
    @agenda.move_to(state, held.chart, @bookmark_of(held.chart), :front)
  }

  @last_held = held
  edit account = @allowance else panic("only a cap holds a chart")
  account.name_as_held(held.chart)
}
