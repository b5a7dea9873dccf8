// Decides what one ship is sent next. Its queue for a chart is just the saved corrections after its
// bookmark, so a ship that falls behind never holds up the office, and can resume on any
// connection.
part proofs/feed

import ./agenda { Agenda, max_subscriptions }
import ./airtime {
  Total, fold_bytes, folded, has_portion, next_bytes, portion_bytes, total_from, unfinished_bytes,
}
import ./alarm { Awaited }
import ./allowance { Allowance, Cap, Payment }
import ./bookmarks
import ./chart { Name }
import ./deliveries { bytes_of, has_true_seal, is_next_after }
import ./excerpt { Excerpt }
import ./pacing { InFlight, Pace }
import ./price { Price }
import ./progress {
  behind, is_diverged, is_next, is_next_in_fold, is_next_unchanged, is_up_to_date, is_within,
  keeps_a_ship_right, longest_fold, starts_fold,
}
import ./protocol { Delivery, Message }
import ./quote { Quote }
import ./rejection { Rejection }
import ./seal { Seal, seal_of }
import ./state { State }
import ./turns { Budget, FoldStopped, Job, Postponed }
import ./update { Bookmark, FoldLimit, Form, Portion, Span, max_fold_size }

pub type Feed {
  in_flight: InFlight,
  agenda: Agenda = Agenda(),
  is_slow: Bool = false,
  asked_folds: FoldLimit? = none,  // It's none while the ship's acknowledgments decide.
  asked_form: Form = :full,
  excerpt: Excerpt? = none,
  allowance: Allowance? = none,  // It's none while there's no cap.
  last_held: Price? = none,      // This saves folding a held chart again until it could fit.
}
  // No other method makes a ship slow or fast, or changes what it has to acknowledge.
  claim every pub method except [next] { @is_slow == old @is_slow }
  claim every pub method except [next, mark_written] {
    @in_flight.unwritten == old @in_flight.unwritten
  }
  claim every pub method except [acknowledge, mark_written] {
    @in_flight.written_at.items() == (old @in_flight.written_at).items()
  }
  claim every pub method except [set_route] {
    every name: Name { @rank(name) == (old self).rank(name) }
  }
  claim every pub method except [ask_for_folds] { @asked_folds == old @asked_folds }
  claim every pub method except [ask_for_form] { @asked_form == old @asked_form }
  claim every pub method except [allow, next] { @allowed() == (old self).allowed() }
  claim every pub method except [allow, ask_for_form, unsubscribe, next] {
    identical(@allowance, old @allowance)
  }
  // No chart's lines take on a form that the ship hasn't asked for.
  claim every pub method {
    every name: Name {
      @form_of(name) == @asked_form or @form_of(name) == (old self).form_of(name)
    }
  }
  claim every pub method except [subscribe, ask_for_form, next] {
    every state: State {
      if (old self).is_in_step(state) { @is_in_step(state) }
    }
  }
  claim every method { @in_flight.pace == old @in_flight.pace }

// Where the ship will be on a chart once it has applied all that it was sent, if it subscribes.
pub spec fn Feed.bookmark(self, chart_name: Name) -> Bookmark? { @agenda.bookmark(chart_name) }

// The state is valid, the feed's bookmarks and what it has worked out are about that state's logs,
// and what's paid for each chart is exactly the rest of its fold.
pub spec fn Feed.is_in_step(self, state: State) -> Bool {
  opaque
  @is_about(state) and every name: Name { @is_paid_exactly(state, name) }
}

spec fn Feed.is_about(self, state: State) -> Bool {
  state.is_valid()
    and @agenda.is_about(state)
    and @has_excerpt_from(state)
    and if @last_held is some(held) { held.is_from(state) } else { true }
}

spec fn Feed.is_paid_exactly(self, state: State, chart_name: Name) -> Bool {
  paid = @paid_for(chart_name) else return true
  @bookmark(chart_name) is some(bookmark)
    and paid.bytes == unfinished_bytes(state.log(chart_name), chart_name, bookmark, paid.form)
}

spec fn Feed.has_excerpt_from(self, state: State) -> Bool {
  if @excerpt is some(kept) { kept.is_from(state) } else { true }
}

// The ship subscribes to the chart, and hasn't been sent all of it.
spec fn Feed.is_waiting_for(self, state: State, chart_name: Name) -> Bool {
  @agenda.is_waiting_for(state, chart_name)
}

spec fn Feed.is_slow_at(self, time: MonotonicTime) -> Bool {
  @is_slow or @in_flight.is_late_at(time)
}

// How many more bytes of updates the ship may be sent, if it has a cap.
pub spec fn Feed.allowed(self) -> Int? { (try @allowance).unsent() }

// What has been paid for a chart's fold and not yet sent, if one was begun under this allowance.
spec fn Feed.paid_for(self, chart_name: Name) -> Payment? { (try @allowance).paid_for(chart_name) }

// The ship has had a HELD line for this chart since it subscribed, since the chart's last update,
// and since its last ALLOW. The claims on `unsubscribe`, `next` and `allow` keep that true.
spec fn Feed.has_named(self, chart_name: Name) -> Bool {
  @allowance is some(account) and account.has_named(chart_name)
}

// The size of the fold, the rest of one or the correction that a chart would send next.
spec fn Feed.price(self, state: State, chart_name: Name) -> Int {
  from = @bookmark(chart_name) else return 0
  next_bytes(state.log(chart_name), chart_name, from, @fold_limit(), @form_of(chart_name))
}

// What the ship would be quoted from this bookmark, for folds of `limit`.
spec fn Feed.total(self, state: State, chart_name: Name, from: Bookmark, limit: Int) -> Total {
  total_from(
    state.log(chart_name),
    chart_name,
    from,
    @rest_form(chart_name, from),
    limit,
    @asked_form,
  )
}

// That hasn't been paid for, and doesn't fit what's left.
spec fn Feed.is_held(self, state: State, chart_name: Name) -> Bool {
  @allowance is some(account)
    and @paid_for(chart_name) is none
    and @price(state, chart_name) > account.left
}

// The chart hasn't been paid for, and it's held or behind one that is. The ship has been told so.
spec fn Feed.is_held_up(self, state: State, chart_name: Name) -> Bool {
  @paid_for(chart_name) is none
    and @last_held is some(held)
    and @is_held(state, held.chart)
    and @has_named(held.chart)
    and @rank(held.chart) <= @rank(chart_name)
}

// A feed that is in step stays so, whatever the office publishes.
pub proof fn stays_in_step(feed: Feed, earlier: State, later: State) {
  require feed.is_in_step(earlier), later.is_valid(), later.follows(earlier)

  about feed.is_in_step(earlier), later.follows(earlier)
  claim feed.is_in_step(later)

  if feed.excerpt is some(kept) { excerpt.outlasts_new_corrections(kept, earlier, later) }
  agenda.outlasts_new_corrections(feed.agenda, earlier, later)

  prove every name: Name { feed.is_paid_exactly(later, name) } by {
    if feed.bookmark(name) is some(:partway(span, applied)) {
      // What was paid for a fold is still its price, since new corrections come after its span.
      airtime.outlasts_new_corrections(
        earlier.log(name),
        later.log(name),
        name,
        :fold(span, applied),
        feed.form_of(name),
      )
    }
  }
}

pub fn Feed.new(pace: Pace) -> Feed {
  claim every state: State { result.is_in_step(state) == state.is_valid() }
  claim every name: Name {
    result.bookmark(name) is none and result.rank(name) == max_subscriptions
  }

  claim result.in_flight.pace == pace and not result.is_slow and result.in_flight.count() == 0
  claim result.asked_folds is none and result.asked_form is :full and result.allowed() is none

  Feed { in_flight: InFlight(pace) }
}

// ## What the ship asks for

pub fn Feed.subscribe(
  edit self,
  state: State,
  chart_name: Name,
  bookmark: Bookmark,
  given: Seal?,
  edit budget: Budget,
) {
  claim if (old self).is_in_step(state) { @is_in_step(state) }
  claim every name: Name {
    @bookmark(name)
      == if succeeds and name == chart_name { some(bookmark) } else { (old self).bookmark(name) }
  }

  // **Resuming.** A ship can resume from any bookmark that it was given, and from no impossible
  // one.
  claim if state.is_valid() and not fails FoldStopped(_) and not fails Postponed(_) {
    succeeds
      == ((old self).bookmark(chart_name) is none
        and (old @agenda).size() < max_subscriptions
        and is_within(state.log(chart_name), bookmark)
        and not is_diverged(state.log(chart_name), bookmark, given))
  }

  // **Another history.** A ship is told that it has diverged exactly when it has, whatever its fold
  // would be, unless it couldn't have subscribed from anywhere.
  claim if state.is_valid() {
    (fails Rejection(:diverged))
      == ((old self).bookmark(chart_name) is none
        and (old @agenda).size() < max_subscriptions
        and is_diverged(state.log(chart_name), bookmark, given))
  }

  if @agenda.bookmark(chart_name) is not none { fail Rejection.subscribed }
  if @agenda.size() >= max_subscriptions { fail Rejection.many }
  bookmarks.check(state, chart_name, bookmark, given, :sending, edit budget)
  @agenda.move_to(state, chart_name, bookmark, :back)
}

pub fn Feed.unsubscribe(edit self, chart_name: Name) {
  claim every name: Name {
    @bookmark(name) == if name == chart_name { none } else { (old self).bookmark(name) }
  }

  // What was paid for this chart is free again, since the allowance as a whole stays the same.
  claim if succeeds {
    every name: Name {
      @paid_for(name) == if name == chart_name { none } else { (old self).paid_for(name) }
    }
  }

  claim every name: Name {
    @has_named(name) == ((old self).has_named(name) and (fails or name != chart_name))
  }

  if @agenda.bookmark(chart_name) is none { fail Rejection.unsubscribed }
  @agenda.remove(chart_name)
  if edit @allowance is some(account) {
    account.settle(chart_name)
    account.end_hold(chart_name)
  }
}

pub fn Feed.set_route(edit self, charts: [Name]) {
  claim identical(self, Feed { ..old self, agenda: @agenda })
  claim every name: Name { @bookmark(name) == (old self).bookmark(name) }
  claim if fails { identical(self, old self) }
  claim succeeds == (charts.size <= max_subscriptions)
  claim if succeeds {
    every name: Name { @rank(name) == (charts.find(name) else max_subscriptions) }
  }

  if charts.size > max_subscriptions { fail Rejection.many }
  @agenda.set_route(charts)
}

// With none, the ship's acknowledgments decide again.
pub fn Feed.ask_for_folds(edit self, limit: FoldLimit?) {
  claim identical(self, Feed { ..old self, asked_folds: limit })

  @asked_folds = limit
}

// The folds that are paid for are paid for again at once, in the order that they'll be sent, so
// that nothing new is begun with bytes that they need.
pub fn Feed.ask_for_form(edit self, state: State, form: Form, edit budget: Budget) {
  claim if fails Postponed(_) {
    identical(self, old self)
  } else {
    identical(self, Feed { ..old self, asked_form: form, allowance: @allowance })
  }

  claim if (old self).is_in_step(state) { @is_in_step(state) }

  // No fold stops being paid for, and being in step means that each is still paid for to the byte.
  claim every name: Name {
    (@paid_for(name) is none) == ((old self).paid_for(name) is none)
  }

  claim every name: Name { @has_named(name) == (old self).has_named(name) }

  switching = @paid_charts().filter(name => @form_of(name) != form)
  budget.spend(:sending, switching.sum(name => @bookmark_of(name).span_size()))
  @asked_form = form
  for chart_name in switching { @pay_again(state, chart_name) }
}

// If the rest of a paid fold doesn't fit in the form that the ship asks for, it keeps the form that
// it has. Otherwise it would be left unfinished, or take more than was allowed.
fn Feed.pay_again(edit self, state: State, chosen: Name) {
  claim identical(self, Feed { ..old self, allowance: @allowance })
  claim @allowed() == (old self).allowed()
  claim every name: Name {
    @has_named(name) == (old self).has_named(name)
      and (@paid_for(name) is none) == ((old self).paid_for(name) is none)
      and (@paid_for(name) == (old self).paid_for(name)
        or (name == chosen and @form_of(name) == @asked_form))
  }

  spec was_in_step = (old self).is_in_step(state)
  claim if was_in_step { @is_in_step(state) }

  // It switches exactly when the difference fits what's left.
  claim if was_in_step
      and succeeds
      and old @allowance is some(earlier)
      and earlier.paid_for(chosen) is some(paid)
      and @bookmark(chosen) is some(bookmark)
      and unfinished_bytes(state.log(chosen), chosen, bookmark, @asked_form) is some(price) {
    (@form_of(chosen) == @asked_form) == (price - paid.bytes <= earlier.left)
  }

  some(:partway(span, applied)) = @agenda.bookmark(chosen) else return
  if @form_of(chosen) == @asked_form { return }
  bytes = quote.measure(state, chosen, span, applied, @asked_form).bytes
  edit account = @allowance else panic("only a paid fold has a form of its own")
  account.pay_again(chosen, Payment { bytes, form: @asked_form })
}

// With none, there's no cap.
pub fn Feed.allow(edit self, cap: Cap?) {
  claim identical(self, Feed { ..old self, allowance: @allowance, last_held: none })
  claim @allowed() == cap
  claim every name: Name { @paid_for(name) is none and not @has_named(name) }

  @allowance = cap.map(bytes => Allowance(bytes))
  @last_held = none
}

// The quote has yet to be worked out.
pub fn Feed.quote(
  self,
  state: State,
  chart_name: Name,
  bookmark: Bookmark,
  given: Seal?,
  edit budget: Budget,
) -> Quote {
  spec log = state.log(chart_name)
  claim if state.is_valid() and succeeds {
    result.is_about(state)
      and result.total(state) == @total(state, chart_name, bookmark, @asked_folds else longest_fold)
  }

  // It refuses just the bookmarks that `subscribe` does, and in the same words.
  claim if state.is_valid() and not fails FoldStopped(_) and not fails Postponed(_) {
    succeeds == (is_within(log, bookmark) and not is_diverged(log, bookmark, given))
      and (fails Rejection(:diverged)) == is_diverged(log, bookmark, given)
  }

  bookmarks.check(state, chart_name, bookmark, given, :quoting, edit budget)
  Quote {
    chart: chart_name,
    reached: bookmark,
    rest_form: @rest_form(chart_name, bookmark),
    limit: @asked_folds else max_fold_size,
    form: @asked_form,
  }
}

// Returns the form that a quote counts the rest of this bookmark's fold in. For the fold that's
// being sent, that has to be the form that it's sent in, or the quote wouldn't be what the chart
// takes.
fn Feed.rest_form(self, chart_name: Name, bookmark: Bookmark) -> Form {
  is_being_sent = bookmark is :partway(span, _)
    and @agenda.bookmark(chart_name) is some(:partway(current, _))
    and current == span
  if is_being_sent { @form_of(chart_name) } else { @asked_form }
}

pub fn Feed.acknowledge(edit self, count: Size) {
  claim identical(self, Feed { ..old self, in_flight: @in_flight })
  claim if count <= old @in_flight.written_at.size {
    succeeds and @in_flight.written_at.items() == (old @in_flight.written_at).items()[count..]
  } else {
    fails and identical(self, old self)
  }

  @in_flight.acknowledge(count)
}

// ## What the ship is sent

pub fn Feed.is_ready(self, state: State) -> Bool {
  spec could_send = not @in_flight.is_full() and any name: Name { @is_waiting_for(state, name) }
  claim if @is_in_step(state) and @allowance is none { result == could_send }

  // With a cap, a ship is left waiting only if its window is full or its charts are held up.
  claim if @is_in_step(state) and not result and not @in_flight.is_full() {
    every name: Name {
      if @is_waiting_for(state, name) { @is_held_up(state, name) }
    }
  }

  @in_flight.has_room()
    and (@has_news(state)
      or (@agenda.first() is some(chart_name) and not @is_stuck_at(state, chart_name)))
}

// Returns whether a chart has fallen behind since `next` was last called.
pub fn Feed.has_news(self, state: State) -> Bool { not @agenda.news(state).is_empty() }

// The ship has been told that this chart is held, and nothing has changed that would let any go.
fn Feed.is_stuck_at(self, state: State, chart_name: Name) -> Bool {
  @is_still_held(state, chart_name)
    and @allowance is some(account)
    and not account.has_paid_for_any()
}

// The ship has been told that this chart is held, and it can't yet fit.
fn Feed.is_still_held(self, state: State, chart_name: Name) -> Bool {
  claim if result {
    @has_named(chart_name) and @paid_for(chart_name) is none and @last_held?.chart == chart_name
  }

  claim if result and @is_about(state) and @is_waiting_for(state, chart_name) {
    @is_held(state, chart_name)
  } by {
    if @last_held is some(held)
        and @allowance is some(account)
        and @growth(state, chart_name) is some(growth) {
      price.is_truly_over(held, state, @next_portion(state, chart_name), account.left, growth)
    }
  }

  @allowance is some(account)
    and account.has_named(chart_name)
    and not account.has_paid_for(chart_name)
    and @last_held is some(held)
    and @growth(state, chart_name) is some(growth)
    and held.is_over(account.left, growth)
}

// Returns how many corrections a chart's portion has taken in, if it's the last one that was held,
// and in the same form.
fn Feed.growth(self, state: State, chart_name: Name) -> Size? {
  held = try @last_held
  if held.chart != chart_name or held.form != @asked_form { return none }
  held.growth(@next_portion(state, chart_name))
}

// Returns the correction to each chart that could make the feed ready, if that has changed since
// the last call. It's none for a chart that the ship has dropped.
pub fn Feed.take_awaited(edit self, state: State) -> List<(Name, Awaited?)> {
  var changes = List<(Name, Awaited?)>()
  for name in @agenda.take_moved() {
    next = @agenda.bookmark(name).map(bookmark => bookmark.last_number() + 1)
    changes.push((name, next.map(number => Awaited { number, rank: @rank(name) })))
  }

  // The held chart is at the horizon, but a correction to it may still let it go.
  if @agenda.first() is some(name) and @number_to_fit(state, name) is some(number) {
    changes.push((name, Awaited { number, rank: -1 }))
  }

  changes
}

// Returns the first correction that could make a held chart fit, unless its fold would be full.
fn Feed.number_to_fit(self, state: State, chart_name: Name) -> Int? {
  if not @is_still_held(state, chart_name) { return none }
  held = try @last_held
  :fold(span, 0) = held.portion else return none
  growth = held.growth_to_fit((try @allowance).left)
  if span.size() + growth <= try @fold_limit() { span.last + growth } else { none }
}

// Once `next` has no more to give, a correction to a chart of this rank or later can't change that.
pub fn Feed.horizon(self) -> Int {
  if not @in_flight.has_room() { return 0 }
  @agenda.first().map(name => Int(@rank(name))) else (max_subscriptions + 1)
}

// Returns none if the ship is up to date, or has to acknowledge something or allow more first.
// Every ACK that arrived before `heard_until` has to have been passed on, or the ship is blamed for
// the delay. It's postponed at a chart whose rank is `horizon` or later, or that needs more folding
// than the budget has.
pub fn Feed.next(
  edit self,
  state: State,
  heard_until: MonotonicTime,
  horizon: Int,
  edit budget: Budget,
) -> Message? {
  spec was_in_step = (old self).is_in_step(state)
  claim if was_in_step and not fails FoldStopped(_) { @is_in_step(state) }

  // **Postponed.** Nothing is then lost. Unless it needs a turn, a chart is waiting at the horizon.
  claim if fails Postponed(_) {
    @in_flight.unwritten == old @in_flight.unwritten
      and @allowed() == (old self).allowed()
      and every name: Name {
        @bookmark(name) == (old self).bookmark(name)
          and @paid_for(name) == (old self).paid_for(name)
          and @has_named(name) == (old self).has_named(name)
      }
  }

  claim if was_in_step and fails Postponed { line: none } {
    any name: Name { @is_waiting_for(state, name) and @rank(name) >= horizon }
  }

  // **The next update.** It's the one that comes after the chart's bookmark.
  claim if was_in_step and succeeds and result is some(:update(sent)) {
    (old self).bookmark(sent.chart) is some(from)
      and is_next(state.log(sent.chart), from, sent.update, sent.bookmark)
  }

  // **Sealed.** Its seal is that of the corrections behind its bookmark.
  claim if was_in_step and succeeds and result is some(:update(sent)) { has_true_seal(sent, state) }

  // **The form.** It's the one that the ship asked for, or else the one that its fold was paid in.
  claim if succeeds and result is some(:update(sent)) {
    sent.form == ((old self).paid_for(sent.chart)?.form else @asked_form)
  }

  // **Rules 1 to 3.** Whatever the ship received before, on this connection or another, it's
  // still right once it has applied this.
  claim if was_in_step
      and succeeds
      and result is some(:update(sent))
      and (old self).bookmark(sent.chart) is some(from) {
    keeps_a_ship_right(state.log(sent.chart), from, sent.update, sent.bookmark)
  }

  // **Keeping up.** Between folds, a ship that asks for them gets one of the length that it asked
  // for. Any other gets a fold if it's slow, and otherwise the next correction unchanged.
  claim if was_in_step
      and succeeds
      and result is some(:update(sent))
      and (old self).bookmark(sent.chart) is some(from)
      and from is :complete(_) {
    if @asked_folds is some(count) {
      starts_fold(state.log(sent.chart), from, count, sent.update, sent.bookmark)
    } else if (old self).is_slow_at(heard_until) {
      starts_fold(state.log(sent.chart), from, longest_fold, sent.update, sent.bookmark)
    } else {
      is_next_unchanged(state.log(sent.chart), from, sent.update, sent.bookmark)
    }
  }

  // Each update waits for its acknowledgment. A ship is slow from when one is late, until none is
  // and nothing is waiting to be sent.
  claim if succeeds {
    @in_flight.unwritten
      == old @in_flight.unwritten + (if result is some(:update(_)) { 1 } else { 0 })
  }

  claim if was_in_step and not fails FoldStopped(_) {
    @is_slow
      == ((old @in_flight).is_late_at(heard_until)
        or (old @is_slow and any name: Name { (old self).is_waiting_for(state, name) }))
  }

  // The feed remembers the bookmark that it sent, and no other one moves.
  claim if succeeds {
    every name: Name {
      @bookmark(name)
        == if result is some(:update(sent)) and sent.chart == name {
          some(sent.bookmark)
        } else {
          (old self).bookmark(name)
        }
    }
  }

  // **The next needed chart.** Nothing is begun or named as held while a chart that's needed sooner
  // has updates waiting. Only a fold that's paid for may pass a chart, and only one that isn't.
  claim if was_in_step and succeeds and result is some(message) {
    every other: Name {
      if (old self).is_waiting_for(state, other) {
        (old self).rank(message.chart()) <= (old self).rank(other)
          or (message is :update(sent)
            and (old self).paid_for(sent.chart) is not none
            and (old self).paid_for(other) is none)
      }
    }
  }

  // A ship with no room in its window is sent nothing. One with room and no cap is never kept
  // waiting.
  spec could_send = not (old @in_flight).is_full()
    and any name: Name { (old self).is_waiting_for(state, name) }
  claim if was_in_step and succeeds and result is not none { could_send }
  claim if was_in_step and succeeds and old @allowance is none {
    (result is some(:update(_))) == could_send
  }

  // **No chart is overlooked.** This goes by the log itself, and not by the feed's own test. While
  // a chart is waiting, the ship is sent it or one that's needed as soon, unless its window is
  // full or that chart is held up. A fold that's paid for is never held up.
  claim if was_in_step and succeeds {
    every name: Name {
      if (old self).is_waiting_for(state, name) and not @is_held_up(state, name) {
        match result {
          some(message) => (old self).rank(message.chart()) <= (old self).rank(name)
          none => (old @in_flight).is_full()
        }
      }
    }
  }

  // **Held.** A chart is named only if it doesn't fit, with its true size, and only once.
  claim if was_in_step and succeeds and result is some(:held(name, bytes)) {
    @is_held(state, name)
      and bytes == @price(state, name)
      and @has_named(name)
      and not (old self).has_named(name)
  }

  // **Once for each hold.** A chart counts as named from its HELD until its next update.
  claim if succeeds {
    every name: Name {
      @has_named(name)
        == if result is some(message) and message.chart() == name {
          message is :held(_, _)
        } else {
          (old self).has_named(name)
        }
    }
  }

  // **Never more than allowed.** Each update's line comes off the allowance, which is never
  // below 0.
  claim if succeeds { (@allowed() is none) == ((old self).allowed() is none) }
  claim if succeeds and (old self).allowed() is some(earlier) {
    @allowed() == earlier - if result is some(:update(sent)) { protocol.line_size(sent) } else { 0 }
  }

  // **Paid for whole.** Under a cap, a fold is paid for from its first line until its last, and
  // what was paid always covers the next line.
  claim if succeeds and @allowance is not none {
    every name: Name {
      if result is some(:update(sent)) and sent.chart == name {
        (@paid_for(name) is not none) == (sent.bookmark is :partway(_, _))
          and (@paid_for(name)?.form else sent.form) == sent.form
      } else {
        @paid_for(name) == (old self).paid_for(name)
      }
    }
  }

  // **As quoted.** For a ship that asks for folds, each update takes one line, and that line's
  // bytes, off its chart's quote.
  claim if was_in_step
      and succeeds
      and @asked_folds is some(limit)
      and result is some(:update(sent))
      and (old self).bookmark(sent.chart) is some(from) {
    (old self).total(state, sent.chart, from, limit)
      .is_one_line_more_than(@total(state, sent.chart, sent.bookmark, limit), bytes_of(sent, state))
  }

  is_late = @in_flight.time_left(heard_until) is some(left) and left <= 0s
  var chart_name = @find_next(state) else {
    @is_slow = is_late
    return none
  }

  if is_late { @is_slow = true }
  prove if was_in_step { @is_in_step(state) and @is_waiting_for(state, chart_name) }
  if not @in_flight.has_room() { return none }
  work = @work_for(state, chart_name)
  @admit(state, chart_name, horizon, work, edit budget)
  if @pay_for(state, chart_name) is some(unpaid) {
    if @hold(state, unpaid) { return :held(unpaid.chart, unpaid.bytes) }
    chart_name = try @find_paid()
    proof if was_in_step { paid_fold_may_go(self, state, chart_name) }

    // One turn covers both, or a busy office could have every turn go on the held chart.
    more_work = if turns.is_long(work) { 0 } else { @work_for(state, chart_name) }
    @admit(state, chart_name, horizon, more_work, edit budget)
  }

  prove if was_in_step { @may_send(state, chart_name) }
  :update(@send_from(state, chart_name))
}

// Finds the chart that's needed soonest among those that are behind.
fn Feed.find_next(edit self, state: State) -> Name? {
  claim identical(self, Feed { ..old self, agenda: @agenda })
  claim every name: Name {
    @bookmark(name) == (old self).bookmark(name) and @rank(name) == (old self).rank(name)
  }

  claim if (old self).is_in_step(state) { @is_in_step(state) }
  claim if (old self).is_in_step(state) and result is some(name) { @is_waiting_for(state, name) }
  claim if (old self).is_in_step(state) {
    every other: Name {
      if @is_waiting_for(state, other) { result is some(name) and @rank(name) <= @rank(other) }
    }
  }

  @agenda.take_in(state)
  @agenda.first()
}

// Finds the one that's needed soonest among those whose folds are paid for.
fn Feed.find_paid(self) -> Name? {
  claim if result is some(name) { @paid_for(name) is not none }
  claim every other: Name {
    if @paid_for(other) is not none and @bookmark(other) is not none {
      result is some(name) and @rank(name) <= @rank(other)
    }
  }

  @paid_charts().first()
}

fn Feed.admit(self, state: State, chart_name: Name, horizon: Int, work: Size, edit budget: Budget) {
  claim (fails Postponed { line: none }) == (@rank(chart_name) >= horizon)

  if @rank(chart_name) >= horizon { fail Postponed { line: none } }
  budget.spend(@job_for(state, chart_name, horizon), work)
}

// A ship that can go on with a paid fold isn't kept waiting among those that are only held.
fn Feed.job_for(self, state: State, chart_name: Name, horizon: Int) -> Job {
  if @allowance is some(account)
      and account.has_named(chart_name)
      and @last_held is some(held)
      and @growth(state, chart_name) is some(growth)
      and growth > 0
      and not (@find_paid() is some(paid) and @rank(paid) < horizon) {
    return :recheck(held.is_near(account.left, growth))
  }

  :sending
}

// Returns how many corrections have to be folded before a chart can be sent or named as held.
fn Feed.work_for(self, state: State, chart_name: Name) -> Size {
  :fold(span, applied) = @next_portion(state, chart_name) else return 0
  if @is_still_held(state, chart_name) { return 0 }
  needs_price = @allowance is some(account) and not account.has_paid_for(chart_name)
  has_excerpt = @excerpt is some(kept) and kept.has(chart_name, span, applied)
  if has_excerpt and not needs_price { 0 } else { span.size() }
}

// Returns none if the chart may go, and otherwise the price of the portion that doesn't fit.
fn Feed.pay_for(edit self, state: State, chosen: Name) -> Price? {
  claim identical(self, Feed { ..old self, allowance: @allowance })
  claim @allowed() == (old self).allowed()
  claim every name: Name {
    @has_named(name) == (old self).has_named(name)
      and @form_of(name) == (old self).form_of(name)
      and (name == chosen or @paid_for(name) == (old self).paid_for(name))
  }

  claim if succeeds and result is some(unpaid) {
    identical(self, old self)
      and unpaid.chart == chosen
      and @allowance is not none
      and @paid_for(chosen) is none
  }

  claim if succeeds and (old self).is_in_step(state) and (old self).is_waiting_for(state, chosen) {
    if result is some(unpaid) {
      unpaid.is_from(state)
        and (@has_named(chosen) or unpaid.bytes == @price(state, chosen))
        and @is_held(state, chosen)
    } else {
      @may_send(state, chosen)
    }
  }

  if (try @allowance).has_paid_for(chosen) { return none }
  if @is_still_held(state, chosen) { return @last_held }
  found = match @last_held {
    some(held) if @growth(state, chosen) == 0 => held
    else => Price(state, chosen, @next_portion(state, chosen), @asked_form)
  }

  if edit @allowance is some(account) and account.fits(found.bytes) {
    account.pay(chosen, Payment { bytes: found.bytes, form: @asked_form })
    return none
  }

  found
}

// Returns whether the ship has yet to be told that this chart is held.
fn Feed.hold(edit self, state: State, held: Price) -> Bool {
  claim identical(self, Feed {
    ..old self,
    agenda: @agenda,
    allowance: @allowance,
    last_held: held,
  })

  claim result == not (old self).has_named(held.chart)
  claim @allowed() == (old self).allowed() and @allowance?.left == (old @allowance)?.left
  claim every name: Name {
    @bookmark(name) == (old self).bookmark(name)
      and @paid_for(name) == (old self).paid_for(name)
      and @has_named(name) == (name == held.chart or (old self).has_named(name))
  }

  claim every name: Name { @rank(name) == (old self).rank(name) }
  claim if (old self).is_in_step(state) and held.is_from(state) { @is_in_step(state) }

  // Off the route, it's this chart's turn until it goes, even if an idle one gets a correction.
  if @rank(held.chart) == max_subscriptions {
    @agenda.move_to(state, held.chart, @bookmark_of(held.chart), :front)
  }

  @last_held = held
  edit account = @allowance else panic("only a cap holds a chart")
  account.name_as_held(held.chart)
}

// Gives out a chart's next update. If there's a cap, it has to have been paid for.
fn Feed.send_from(edit self, state: State, chosen: Name) -> Delivery {
  spec was_ready = (old self).may_send(state, chosen)
  claim identical(self, Feed {
    ..old self,
    agenda: @agenda,
    in_flight: @in_flight,
    excerpt: @excerpt,
    allowance: @allowance,
  })

  claim if succeeds {
    every name: Name {
      @has_named(name) == ((old self).has_named(name) and name != chosen)
    }
  }

  claim if succeeds {
    result.chart == chosen
      and result.form == (old self).form_of(chosen)
      and @in_flight.unwritten == old @in_flight.unwritten + 1
  }

  claim identical(@in_flight.written_at, old @in_flight.written_at)

  claim every name: Name {
    @form_of(name) == @asked_form or @form_of(name) == (old self).form_of(name)
  }

  claim if succeeds {
    every name: Name {
      if name == chosen {
        @bookmark(name) == result.bookmark
          and (@paid_for(name) is not none)
            == (@allowance is not none and result.bookmark is :partway(_, _))
          and (@paid_for(name)?.form else result.form) == result.form
      } else {
        @bookmark(name) == (old self).bookmark(name)
          and @paid_for(name) == (old self).paid_for(name)
      }
    }
  }

  claim every name: Name { @rank(name) == (old self).rank(name) }
  claim (@allowance is none) == (old @allowance is none)
  claim if succeeds and (old self).allowed() is some(earlier) {
    @allowed() == earlier - protocol.line_size(result)
  }

  claim if succeeds and was_ready {
    @is_in_step(state)
      and (old self).bookmark(chosen) is some(from)
      and is_next_after(result, state, from, @fold_limit(), @asked_form)
      and @allowance?.left == (old @allowance)?.left
  }

  // A fold that was paid for never runs short.
  claim before Allowance.spend(account, name, bytes) {
    if was_ready { account.paid_for(name) is some(paid) and bytes <= paid.bytes }
  }

  delivery = @next_for(state, chosen)
  @in_flight.add()
  if edit @allowance is some(account) {
    bytes = protocol.line_size(delivery)
    spec rest = unfinished_bytes(state.log(chosen), chosen, delivery.bookmark, delivery.form)
    prove if was_ready { bytes == bytes_of(delivery, state) }
    prove if was_ready { account.paid_for(chosen)?.bytes == bytes + (rest else 0) }

    account.spend(delivery.chart, bytes)
    account.end_hold(delivery.chart)
    if delivery.bookmark is :complete(_) { account.settle(delivery.chart) }
  }

  prove if was_ready { @allowance?.left == (old @allowance)?.left }
  prove if was_ready and @allowance is not none {
    @paid_for(chosen)?.bytes
      == unfinished_bytes(state.log(chosen), chosen, delivery.bookmark, delivery.form)
  }

  // A chart's turn lasts until its fold is finished, unless the route interrupts it.
  end: agenda.End = if delivery.bookmark is :partway(_, _) { :front } else { :back }
  @agenda.move_to(state, chosen, delivery.bookmark, end)

  prove every name: Name {
    @bookmark(name)
      == if name == chosen { some(delivery.bookmark) } else { (old self).bookmark(name) }
  }

  prove if was_ready { @is_about(state) }
  prove if was_ready { @is_paid_exactly(state, chosen) }
  prove every name: Name {
    if was_ready and name != chosen { @is_paid_exactly(state, name) }
  } by {
    prove (old self).is_paid_exactly(state, name)
    prove @paid_for(name) == (old self).paid_for(name)
  }

  prove every name: Name {
    if was_ready { @is_paid_exactly(state, name) }
  } by {
    cases name == chosen
  }

  delivery
}

// Starts the ship's time to acknowledge what `next` has given out, which may have waited for a
// fold.
pub fn Feed.mark_written(edit self, now: MonotonicTime) {
  claim identical(self, Feed { ..old self, in_flight: @in_flight }) and @in_flight.unwritten == 0
  claim @in_flight.written_at.items()
    == (old @in_flight.written_at).items() + List.filled(old @in_flight.unwritten, now)

  @in_flight.mark_written(now)
}

// Returns how soon `next` has to be called again, for it to notice a ship that stays silent.
pub fn Feed.time_until_slow(self, now: MonotonicTime) -> Duration {
  if @is_slow { forever } else { max(@in_flight.time_left(now) else forever, 0s) }
}

// Returns how many corrections a new fold may cover, or none if the ship gets them unfolded.
fn Feed.fold_limit(self) -> FoldLimit? {
  @asked_folds else if @is_slow { max_fold_size } else { none }
}

// Returns the form of a chart's next line. A fold that's paid for is sent as it was paid for.
fn Feed.form_of(self, chart_name: Name) -> Form {
  account = @allowance else return @asked_form
  account.paid_for(chart_name)?.form else @asked_form
}

// Returns the charts whose folds are paid for, in the order that they'll be sent.
pub fn Feed.paid_charts(self) -> List<Name> {
  @agenda.in_order((@allowance else return []).paid_charts())
}

pub fn Feed.rank(self, chart_name: Name) -> Size { @agenda.rank(chart_name) }

fn Feed.bookmark_of(self, chart_name: Name) -> Bookmark {
  @agenda.bookmark(chart_name) else panic("only a subscribed chart is sent or held")
}

fn Feed.next_for(edit self, state: State, chart_name: Name) -> Delivery {
  spec log = state.log(chart_name)
  spec from = (old self).bookmark(chart_name) else :complete(0)
  claim identical(self, Feed { ..old self, excerpt: @excerpt })
  claim if succeeds {
    result.chart == chart_name and result.form == @form_of(chart_name)
  }

  claim if succeeds
      and state.is_valid()
      and (old self).has_excerpt_from(state)
      and is_within(log, from)
      and @is_waiting_for(state, chart_name)
      and (from is :partway(_, _) or @form_of(chart_name) == @asked_form) {
    @has_excerpt_from(state)
      and is_next_after(result, state, from, @fold_limit(), @asked_form)
      and next_bytes(log, result.chart, from, @fold_limit(), result.form)
        == bytes_of(result, state)
          + (unfinished_bytes(log, result.chart, result.bookmark, result.form) else 0)
  }

  form = @form_of(chart_name)
  delivery = match @next_portion(state, chart_name) {
    :correction(number) => deliveries.unchanged(state, chart_name, number, form)
    :fold(span, applied) => @next_in_fold(state, chart_name, span, applied, form)
  }

  proof if state.is_valid() and is_next(log, from, delivery.update, delivery.bookmark) {
    progress.next_is_right(log, from, delivery.update, delivery.bookmark)
  }

  delivery
}

// The chart has to be behind.
fn Feed.next_portion(self, state: State, chart_name: Name) -> Portion {
  match @bookmark_of(chart_name) {
    :partway(span, applied) => :fold(span, applied)
    :complete(number) if @fold_limit() is some(limit) => {
      :fold(Span.after(number, limit, state.latest(chart_name)), 0)
    }
    :complete(number) => :correction(number + 1)
  }
}

fn Feed.next_in_fold(
  edit self,
  state: State,
  chart_name: Name,
  span: Span,
  applied: Size,
  form: Form,
) -> Delivery {
  spec log = state.log(chart_name)
  claim identical(self, Feed { ..old self, excerpt: @excerpt })
  claim if succeeds { result.chart == chart_name and result.form == form }
  claim if succeeds
      and state.is_valid()
      and (old self).has_excerpt_from(state)
      and span.last <= log.size
      and span.last - span.first < max_fold_size {
    @has_excerpt_from(state)
      and has_true_seal(result, state)
      and is_next_in_fold(log, span, applied, result.update, result.bookmark)
      and folded(log, span).size == progress.folding_of(log, span).size()
      and fold_bytes(log, chart_name, span, applied, form)
        == bytes_of(result, state)
          + (unfinished_bytes(log, chart_name, result.bookmark, form) else 0)
  }

  current = match @excerpt.take() {
    some(kept) if kept.has(chart_name, span, applied) => kept
    else => Excerpt(state, chart_name, span, applied)
  }

  update = current.update(applied)
  bookmark = span.bookmark_after(applied + 1, current.fold_size)
  proof if state.is_valid() and current.is_from(state) {
    airtime.takes_a_line(log, chart_name, span, applied, update, bookmark, form)
  }

  if bookmark is :partway(_, _) { @excerpt = current }
  deliveries.sealed(state, chart_name, bookmark, update, form)
}
