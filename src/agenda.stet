// A ship's charts, and the order in which those that are behind will be sent. Nothing here visits
// every chart for each update, so charts with nothing to send cost no time.
import sorted { SortedMap }
import ./chart { Name }
import ./progress { is_up_to_date, is_within }
import ./rank { Rank, off_route }
import ./state { State }
import ./update { Bookmark }

// Charts of the same rank go in rotation, and the one with the least `order` is next.
data Subscription { bookmark: Bookmark, order: Int }

// A chart's rank, its order and its name. The least goes first.
type SortKey = (Rank, Int, Name)

pub type Agenda {
  subscriptions: Map<Name, Subscription> = Map(),
  route: Map<Name, Rank> = Map(),
  waiting: SortedMap<SortKey, ()> = SortedMap.new(),  // The charts that are known to be behind.
  heard: Size = 0,  // How many of the state's corrections that takes in.
  move_count: Size = 0,  // As an order, this is behind all others, and its negative is ahead.
  moved: Set<Name> = Set(),  // For `take_moved`.
}
  claim @waiting.is_valid()
  claim every key: SortKey {
    if @waiting.has(key) { @sort_key(key.2) == key }
  }
  claim every method except [set_route] { identical(@route, old @route) }
  claim every method except [move_to, remove] { identical(@subscriptions, old @subscriptions) }
  claim every method except [take_in] { @heard == old @heard }

pub fn Agenda.new() -> Agenda {
  claim every state: State { result.is_about(state) == state.is_valid() }
  claim every name: Name {
    result.bookmark(name) is none and result.rank(name) == off_route
  }

  Agenda {}
}

pub fn Agenda.size(self) -> Size { @subscriptions.size }

// Where the ship will be on a chart once it has applied all that it was sent, if it subscribes.
pub fn Agenda.bookmark(self, chart_name: Name) -> Bookmark? {
  @subscriptions.get(chart_name)?.bookmark
}

pub fn Agenda.rank(self, chart_name: Name) -> Rank { @route.get(chart_name) else off_route }

fn Agenda.sort_key(self, chart_name: Name) -> SortKey? {
  (@rank(chart_name), (try @subscriptions.get(chart_name)).order, chart_name)
}

// The ship subscribes to the chart, and hasn't been sent all of it.
pub spec fn Agenda.is_waiting_for(self, state: State, chart_name: Name) -> Bool {
  @bookmark(chart_name) is some(bookmark) and not is_up_to_date(state.log(chart_name), bookmark)
}

fn Agenda.is_behind(self, state: State, chart_name: Name) -> Bool {
  claim if state.is_valid() and @is_within(state, chart_name) {
    result == @is_waiting_for(state, chart_name)
  }

  match @bookmark(chart_name) {
    some(:complete(number)) => state.is_published(chart_name, number + 1)
    some(:partway(_, _)) => true
    none => false
  }
}

pub spec fn Agenda.is_within(self, state: State, chart_name: Name) -> Bool {
  if @bookmark(chart_name) is some(bookmark) {
    is_within(state.log(chart_name), bookmark)
  } else {
    true
  }
}

pub fn Agenda.is_listed(self, chart_name: Name) -> Bool {
  @sort_key(chart_name) is some(key) and @waiting.has(key)
}

// Each bookmark is within its log. The charts that are listed are behind, and any other that's
// behind is in the news.
pub spec fn Agenda.is_about(self, state: State) -> Bool {
  state.is_valid() and @heard <= state.correction_count() and every name: Name {
    @is_within(state, name)
      and if @is_waiting_for(state, name) {
        @is_listed(name) or state.may_have_corrected(name, @heard)
      } else {
        not @is_listed(name)
      }
  }
}

pub proof fn outlasts_new_corrections(agenda: Agenda, earlier: State, later: State) {
  require agenda.is_about(earlier), later.is_valid(), later.follows(earlier)
  claim agenda.is_about(later)
}

// ## What's sent next

// Returns the chart that's needed soonest among those that are known to be behind.
pub fn Agenda.first(self) -> Name? {
  claim if result is some(name) { @is_listed(name) }
  claim every other: Name {
    if @is_listed(other) { result is some(name) and @rank(name) <= @rank(other) }
  }

  (try @waiting.first()).key.2
}

// Returns those of these charts that the ship subscribes to, in the order that they'd be sent.
pub fn Agenda.in_order(self, charts: [Name]) -> List<Name> {
  claim every name: Name {
    result.has(name) == (charts.has(name) and @bookmark(name) is not none)
  }

  claim every name in result { @rank(result[0]) <= @rank(name) }

  charts.filter_map(name => @sort_key(name)).sorted().map(key => copy key.2)
}

// Returns the charts that have fallen behind since `take_in` was last called.
pub fn Agenda.news(self, state: State) -> List<Name> {
  claim if @is_about(state) {
    every name: Name {
      result.has(name) == (@is_waiting_for(state, name) and not @is_listed(name))
    }
  }

  if state.correction_count() == @heard { return [] }
  var charts = state.corrected_since(@heard, at_most: @size()) else @subscriptions.keys()
  charts.retain(name => not @is_listed(name) and @is_behind(state, name))
  charts
}

pub fn Agenda.take_in(edit self, state: State) {
  claim if (old self).is_about(state) {
    @is_about(state) and every name: Name { @is_listed(name) == @is_waiting_for(state, name) }
  }

  @list_all(@news(state))
  @heard = state.correction_count()
}

// ## Changes

// Subscribes to the chart if need be, and puts it at one end of the rotation.
pub fn Agenda.move_to(edit self, state: State, chart_name: Name, bookmark: Bookmark, end: End) {
  claim every name: Name {
    @bookmark(name) == if name == chart_name { some(bookmark) } else { (old self).bookmark(name) }
  }

  claim if (old self).is_about(state) and is_within(state.log(chart_name), bookmark) {
    @is_about(state)
  }

  @unlist(chart_name)
  @move_count += 1
  order = if end is :front { -@move_count } else { @move_count }
  @subscriptions[chart_name] = Subscription { bookmark, order }
  if @is_behind(state, chart_name) { @list(chart_name) } else { @moved.add(chart_name) }
}

pub type End = front | back

pub fn Agenda.remove(edit self, chart_name: Name) {
  claim every name: Name {
    @bookmark(name) == if name == chart_name { none } else { (old self).bookmark(name) }
  }

  claim every state: State {
    if (old self).is_about(state) { @is_about(state) }
  }

  @unlist(chart_name)
  @subscriptions.swap_remove(chart_name)
  @moved.add(chart_name)
}

// The route may name a chart twice, or before the ship subscribes to it.
pub fn Agenda.set_route(edit self, charts: [Name]) {
  claim every name: Name { @rank(name) == (charts.find(name) else off_route) }
  claim every state: State {
    if (old self).is_about(state) { @is_about(state) }
  }

  behind = @subscriptions.keys().filter(name => @is_listed(name))
  @waiting = SortedMap.new()
  @route = ranks_of(charts)
  @list_all(behind)
  @moved.extend(@subscriptions.keys())
}

fn ranks_of(charts: [Name]) -> Map<Name, Rank> {
  claim every name: Name { result.get(name) == charts.find(name) }

  var ranks = Map<Name, Rank>()
  for rank, chart_name in charts {
    if not ranks.has(chart_name) { ranks[chart_name] = rank }
  }

  ranks
}

// Returns the charts that have caught up, been dropped or may have a new rank since the last call.
pub fn Agenda.take_moved(edit self) -> Set<Name> { replace(edit @moved, Set()) }

fn Agenda.list_all(edit self, charts: [Name]) {
  claim every name: Name {
    @is_listed(name)
      == ((old self).is_listed(name) or (charts.has(name) and @subscriptions.has(name)))
  }

  for at, chart_name in charts {
    invariant every name: Name {
      @is_listed(name)
        == ((old self).is_listed(name) or (charts[..at].has(name) and @subscriptions.has(name)))
    }

    @list(chart_name)
  }
}

fn Agenda.list(edit self, chart_name: Name) {
  claim every name: Name {
    @is_listed(name)
      == if name == chart_name { @subscriptions.has(name) } else { (old self).is_listed(name) }
  }

  if @sort_key(chart_name) is some(key) { _ = @waiting.put(key, ()) }
}

fn Agenda.unlist(edit self, chart_name: Name) {
  claim every name: Name {
    @is_listed(name) == (name != chart_name and (old self).is_listed(name))
  }

  if @sort_key(chart_name) is some(key) { _ = @waiting.remove(key) }
}
