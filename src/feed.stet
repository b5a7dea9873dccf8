// Decides what one ship is sent next. Its queue for a chart is just the saved corrections after its
// bookmark, so a ship that falls behind never holds up the office, and can resume on any
// connection.
import ./chart { Name }
import ./excerpt { Excerpt }
import ./progress
import ./rejection { Rejection }
import ./state { State }
import ./update { Bookmark, Span, Update }

pub const max_subscriptions = 1_000

// This bounds the time and memory that one fold takes. A longer queue is sent as several.
const max_fold_size = 10_000

pub type Window = Int where 1 <= it <= 1_000

pub data Pace { window: Window, slow_after: Duration }

// An update, and the bookmark that the ship has reached once it has applied it.
pub data Delivery { chart: Name, bookmark: Bookmark, update: Update }

data Subscription { chart: Name, bookmark: Bookmark }

pub type Feed {
  pace: Pace,
  subscriptions: List<Subscription> = [],  // In the order of their turns.
  route: Map<Name, Size> = Map(),  // Each chart's place in the order that the ship needs them.
  unacknowledged: Deque<MonotonicTime> = Deque(),  // When each of those updates was sent.
  is_slow: Bool = false,
  excerpt: Excerpt? = none,
}

pub fn Feed.new(pace: Pace) -> Feed { Feed { pace } }

// ## What the ship asks for

pub fn Feed.subscribe(edit self, state: State, chart_name: Name, bookmark: Bookmark) {
  if @find(chart_name) is not none { fail Rejection.subscribed }
  if @subscriptions.size >= max_subscriptions { fail Rejection.many }
  if not is_possible(state, chart_name, bookmark) { fail Rejection.bookmark }
  @subscriptions.push(Subscription { chart: chart_name, bookmark })
}

pub fn Feed.unsubscribe(edit self, chart_name: Name) {
  _ = @subscriptions.remove(@find(chart_name) else fail Rejection.unsubscribed)
}

// The route may name a chart twice, or before the ship subscribes to it.
pub fn Feed.set_route(edit self, charts: [Name]) {
  claim succeeds == (charts.size <= max_subscriptions)
  claim if succeeds {
    every name: Name { @rank(name) == (charts.find(name) else max_subscriptions) }
  }

  if charts.size > max_subscriptions { fail Rejection.many }
  @route = Map()
  for place, chart_name in charts {
    invariant every name: Name { @route.get(name) == charts[..place].find(name) }

    if not @route.has(chart_name) { @route[chart_name] = place }
  }
}

pub fn Feed.acknowledge(edit self, count: Size, now: MonotonicTime) {
  if count > @unacknowledged.size { fail Rejection.unsent }
  @notice_delay(now)
  for _ in 0..count { _ = @unacknowledged.pop_front() }
}

fn Feed.find(self, chart_name: Name) -> Size? {
  @subscriptions.find_where(subscription => subscription.chart == chart_name)
}

// Returns whether a ship could have been given this bookmark.
fn is_possible(state: State, chart_name: Name, bookmark: Bookmark) -> Bool {
  match bookmark {
    :complete(number) => number <= state.latest(chart_name)
    :partway(span, applied) => {
      span.last <= state.latest(chart_name)
        and span.last - span.first < max_fold_size
        and applied < Excerpt(state, chart_name, span, applied).fold_size
    }
  }
}

// ## What the ship is sent

pub fn Feed.is_ready(self, state: State) -> Bool { @has_room() and @find_next(state) is not none }

// Returns none if the ship is up to date, or has to acknowledge something first.
pub fn Feed.next(edit self, state: State, now: MonotonicTime) -> Delivery? {
  // **The next needed chart.** Nothing is sent while a chart that's needed sooner has updates
  // waiting.
  claim if succeeds and result is some(sent) {
    every other in old @subscriptions {
      if other.is_behind(state) { (old self).rank(sent.chart) <= (old self).rank(other.chart) }
    }
  }

  // A ship with room in its window is never kept waiting, and one without is sent nothing.
  claim if succeeds {
    (result is not none)
      == (old @unacknowledged.size < @pace.window
        and any other in old @subscriptions { other.is_behind(state) })
  }

  at = @find_next(state) else {
    @is_slow = false
    return none
  }

  if not @has_room() { return none }
  @notice_delay(now)
  delivery = @next_for(state, @subscriptions.remove(at))
  @unacknowledged.push_back(now)

  // A chart's turn lasts until its fold is finished, unless the route interrupts it.
  subscription = Subscription { chart: delivery.chart, bookmark: delivery.bookmark }
  match delivery.bookmark {
    :complete(_) => @subscriptions.push(subscription)
    :partway(_, _) => @subscriptions.insert(0, subscription)
  }

  delivery
}

fn Feed.has_room(self) -> Bool { @unacknowledged.size < @pace.window }

fn Feed.notice_delay(edit self, now: MonotonicTime) {
  if @unacknowledged.first() is some(sent) and now - sent >= @pace.slow_after { @is_slow = true }
}

// Finds the chart that's needed soonest among those that are behind. Charts that aren't on the
// route come after all that are, and take turns.
fn Feed.find_next(self, state: State) -> Size? {
  claim @is_most_needed(state, result, @subscriptions.size)

  var best: Size? = none, best_rank = 0
  for at, subscription in @subscriptions {
    // `best` is the answer for the charts so far.
    invariant @is_most_needed(state, best, at)
    invariant if best is some(found) { best_rank == @rank(@subscriptions[found].chart) }

    rank = @rank(subscription.chart)
    if (best is none or rank < best_rank) and subscription.is_behind(state) {
      best = at
      best_rank = rank
    }
  }

  best
}

spec fn Feed.is_most_needed(self, state: State, best: Size?, count: Int) -> Bool {
  if not 0 <= count <= @subscriptions.size { return false }
  found = best else return every at in 0..count { not @subscriptions[at].is_behind(state) }
  found < count and @subscriptions[found].is_behind(state) and every at in 0..count {
    if @subscriptions[at].is_behind(state) {
      @rank(@subscriptions[found].chart) <= @rank(@subscriptions[at].chart)
    }
  }
}

fn Feed.rank(self, chart_name: Name) -> Size { @route.get(chart_name) else max_subscriptions }

fn Subscription.is_behind(self, state: State) -> Bool {
  match @bookmark {
    :complete(number) => state.is_published(@chart, number + 1)
    :partway(_, _) => true
  }
}

fn Feed.next_for(edit self, state: State, subscription: Subscription) -> Delivery {
  chart_name = subscription.chart
  match subscription.bookmark {
    :partway(span, applied) => @next_in_fold(state, chart_name, span, applied)
    :complete(number) if @is_slow => {
      last = min(state.latest(chart_name), number + max_fold_size)
      @next_in_fold(state, chart_name, Span { first: number + 1, last }, 0)
    }
    :complete(number) => Delivery {
      chart: chart_name,
      bookmark: :complete(number + 1),
      update: Update {
        numbers: [number + 1],
        change: state.correction(chart_name, number + 1).change,
      },
    }
  }
}

fn Feed.next_in_fold(
  edit self,
  state: State,
  chart_name: Name,
  span: Span,
  applied: Size,
) -> Delivery {
  current = match @excerpt.take() {
    some(kept) if kept.has(chart_name, span, applied) => kept
    else => Excerpt(state, chart_name, span, applied)
  }

  update = current.update(applied)
  if applied + 1 == current.fold_size {
    return Delivery { chart: chart_name, bookmark: :complete(span.last), update }
  }

  @excerpt = current
  Delivery { chart: chart_name, bookmark: :partway(span, applied + 1), update }
}
