// Tells a ship's task what to wait for, once `Feed.next` has no more to give.
part of feed

pub fn Feed.is_ready(self, state: State) -> Bool {
  spec could_send = not @in_flight.is_full() and any name: Name { @is_waiting_for(state, name) }
  claim if @is_in_step(state) and @allowance is none { result == could_send }

  // With a cap, a ship is left waiting only if its window is full or a hold stops all its charts.
  claim if @is_in_step(state) and not result and not @in_flight.is_full() {
    every name: Name {
      if @is_waiting_for(state, name) { @is_stopped_by_hold(state, name) }
    }
  }

  if not @in_flight.has_room() { return false }
  if @has_news(state) { return true }
  first = @agenda.first() else return false

  // Only a fold that's paid for may pass a held chart.
  not @is_known_to_be_held(state, first)
    or (@allowance is some(account) and account.has_paid_for_any())
}

// Returns whether a chart has fallen behind since `next` was last called.
pub fn Feed.has_news(self, state: State) -> Bool { not @agenda.news(state).is_empty() }

// Returns how soon `next` has to be called again, for it to notice a ship that stays silent.
pub fn Feed.time_until_slow(self, now: MonotonicTime) -> Duration {
  if @is_slow { forever } else { max(@in_flight.time_left(now) else forever, 0s) }
}

// Returns the correction to each chart that could make the feed ready, if that has changed since
// the last call. It's none for a chart that the ship has dropped.
pub fn Feed.take_awaited(edit self, state: State) -> List<(Name, Awaited?)> {
  var changes = List<(Name, Awaited?)>()
  for name in @agenda.take_moved() {
    next = @agenda.bookmark(name).map(bookmark => bookmark.last_number() + 1)
    changes.push((name, next.map(number => Awaited { number, wakes: :by_rank(@rank(name)) })))
  }

  // The held chart's rank isn't a waking one, but a correction to it may still let it go.
  if @agenda.first() is some(name) and @number_to_fit(state, name) is some(number) {
    changes.push((name, Awaited { number, wakes: :always }))
  }

  changes
}

// Returns the first correction that could make a held chart fit, unless its fold would be full.
fn Feed.number_to_fit(self, state: State, chart_name: Name) -> Int? {
  if not @is_known_to_be_held(state, chart_name) { return none }
  held = try @last_held
  :fold(span, 0) = held.portion else return none
  growth = held.growth_to_fit((try @allowance).left)
  if span.size() + growth <= try @fold_limit() { span.last + growth } else { none }
}

// Once `next` has no more to give, only a correction to a chart of these ranks, or to a held one,
// can change that.
pub fn Feed.waking_ranks(self) -> Ranks {
  if not @in_flight.has_room() { return no_ranks }
  Ranks.ending_at(@agenda.first().map(name => @rank(name)))
}
