// Decides what one ship is sent next. Its queue for a chart is just the saved corrections after its
// bookmark, so a ship that falls behind costs no memory and never holds up the office.
import ./chart { Name }
import ./rejection { Rejection }
import ./state { State }
import ./update { Update }

pub const max_subscriptions = 1_000

pub type Window = Int where 1 <= it <= 1_000

// An update, and the bookmark that the ship has reached once it has applied it.
pub data Delivery { chart: Name, bookmark: Int, update: Update }

data Subscription { chart: Name, bookmark: Int }

pub type Feed {
  window: Window,
  subscriptions: List<Subscription> = [],  // In the order of their turns.
  unacknowledged: Size = 0,
}

pub fn Feed.new(window: Window) -> Feed { Feed { window } }

// ## What the ship asks for

pub fn Feed.subscribe(edit self, state: State, chart_name: Name, bookmark: Int) {
  if @find(chart_name) is not none { fail Rejection.subscribed }
  if @subscriptions.size >= max_subscriptions { fail Rejection.many }
  if bookmark > state.latest(chart_name) { fail Rejection.bookmark }
  @subscriptions.push(Subscription { chart: chart_name, bookmark })
}

pub fn Feed.unsubscribe(edit self, chart_name: Name) {
  _ = @subscriptions.remove(@find(chart_name) else fail Rejection.unsubscribed)
}

pub fn Feed.acknowledge(edit self, count: Size) {
  if count > @unacknowledged { fail Rejection.unsent }
  @unacknowledged -= count
}

fn Feed.find(self, chart_name: Name) -> Size? {
  @subscriptions.find_where(subscription => subscription.chart == chart_name)
}

// ## What the ship is sent

pub fn Feed.is_ready(self, state: State) -> Bool { @has_room() and @find_next(state) is not none }

// Returns none if the ship is up to date, or has to acknowledge something first.
pub fn Feed.next(edit self, state: State) -> Delivery? {
  if not @has_room() { return none }
  Subscription { chart: chart_name, bookmark } = @subscriptions.remove(try @find_next(state))
  number = bookmark + 1
  @subscriptions.push(Subscription { chart: chart_name, bookmark: number })
  @unacknowledged += 1
  change = state.correction(chart_name, number).change
  Delivery { chart: chart_name, bookmark: number, update: Update { numbers: [number], change } }
}

fn Feed.has_room(self) -> Bool { @unacknowledged < @window }

fn Feed.find_next(self, state: State) -> Size? {
  @subscriptions.find_where(subscription => subscription.is_behind(state))
}

fn Subscription.is_behind(self, state: State) -> Bool { state.is_published(@chart, @bookmark + 1) }
