// Decides what one ship is sent next. Its queue for a chart is just the saved corrections after its
// bookmark, so a ship that falls behind never holds up the office, and can resume on any
// connection.
//
// This file has the feed's state, and what's always true of it. Each part has one of its jobs.
part feed/requests, feed/next, feed/postponing, feed/holding, feed/sending, feed/waking, proofs/feed

import ./agenda { Agenda }
import ./airtime { Total, fold_bytes, folded, next_bytes, total_from, unfinished_bytes }
import ./alarm { Awaited }
import ./allowance { Allowance, Cap, Payment }
import ./bookmarks
import ./chart { Name }
import ./cost
import ./deliveries { bytes_of, has_true_seal, is_next_after }
import ./excerpt { Excerpt }
import ./pacing { InFlight, Pace }
import ./price { Price }
import ./progress {
  is_diverged, is_next, is_next_in_fold, is_next_unchanged, is_within, keeps_a_ship_right,
  longest_fold, starts_fold,
}
import ./protocol { Delivery, Message }
import ./quote { Quote }
import ./rank { Rank, Ranks, max_route_size, no_ranks, off_route }
import ./rejection { Rejection }
import ./seal { Seal }
import ./state { State }
import ./turns { Budget, FoldStopped, Job, NeedsTurn }
import ./update { Bookmark, FoldLimit, Form, Portion, Span, max_fold_size }

const max_subscriptions = 1_000

pub type Feed {
  in_flight: InFlight,
  agenda: Agenda = Agenda(),
  is_slow: Bool = false,
  asked_folds: FoldLimit? = none,  // It's none while the ship's acknowledgments decide.
  asked_form: Form = :full,
  excerpt: Excerpt? = none,
  allowance: Allowance? = none,  // It's none while there's no cap.
  last_held: Price? = none,      // This saves folding a held chart again until it could fit.
}
  // No other method makes a ship slow or fast, or changes what it has to acknowledge.
  claim every pub method except [next] { @is_slow == old @is_slow }
  claim every pub method except [next, mark_written] {
    @in_flight.unwritten == old @in_flight.unwritten
  }
  claim every pub method except [acknowledge, mark_written] {
    @in_flight.written_at.items() == (old @in_flight.written_at).items()
  }
  claim every pub method except [set_route] {
    every name: Name { @rank(name) == (old self).rank(name) }
  }
  claim every pub method except [ask_for_folds] { @asked_folds == old @asked_folds }
  claim every pub method except [ask_for_form] { @asked_form == old @asked_form }
  claim every pub method except [allow, next] { @allowed() == (old self).allowed() }
  claim every pub method except [allow, ask_for_form, unsubscribe, next] {
    identical(@allowance, old @allowance)
  }
  // No chart's lines take on a form that the ship hasn't asked for.
  claim every pub method {
    every name: Name {
      @form_of(name) == @asked_form or @form_of(name) == (old self).form_of(name)
    }
  }
  claim every pub method except [subscribe, ask_for_form, next] {
    every state: State {
      if (old self).is_in_step(state) { @is_in_step(state) }
    }
  }
  claim every method { @in_flight.pace == old @in_flight.pace }

// Where the ship will be on a chart once it has applied all that it was sent, if it subscribes.
pub spec fn Feed.bookmark(self, chart_name: Name) -> Bookmark? { @agenda.bookmark(chart_name) }

// The state is valid, the feed's bookmarks and what it has worked out are about that state's logs,
// and what's paid for each chart is exactly the rest of its fold.
pub spec fn Feed.is_in_step(self, state: State) -> Bool {
  opaque
  @is_about(state) and every name: Name { @is_paid_exactly(state, name) }
}

spec fn Feed.is_about(self, state: State) -> Bool {
  state.is_valid()
    and @agenda.is_about(state)
    and @has_excerpt_from(state)
    and if @last_held is some(held) { held.is_from(state) } else { true }
}

spec fn Feed.is_paid_exactly(self, state: State, chart_name: Name) -> Bool {
  paid = @paid_for(chart_name) else return true
  @bookmark(chart_name) is some(bookmark)
    and paid.bytes == unfinished_bytes(state.log(chart_name), chart_name, bookmark, paid.form)
}

spec fn Feed.has_excerpt_from(self, state: State) -> Bool {
  if @excerpt is some(kept) { kept.is_from(state) } else { true }
}

// The ship subscribes to the chart, and hasn't been sent all of it.
spec fn Feed.is_waiting_for(self, state: State, chart_name: Name) -> Bool {
  @agenda.is_waiting_for(state, chart_name)
}

spec fn Feed.is_slow_at(self, time: MonotonicTime) -> Bool {
  @is_slow or @in_flight.is_late_at(time)
}

// How many more bytes of updates the ship may be sent, if it has a cap.
pub spec fn Feed.allowed(self) -> Int? { (try @allowance).unsent() }

// What has been paid for a chart's fold and not yet sent, if one was begun under this allowance.
spec fn Feed.paid_for(self, chart_name: Name) -> Payment? { (try @allowance).paid_for(chart_name) }

// A feed that is in step stays so, whatever the office publishes.
pub proof fn stays_in_step(feed: Feed, earlier: State, later: State) {
  require feed.is_in_step(earlier), later.is_valid(), later.follows(earlier)

  about feed.is_in_step(earlier), later.follows(earlier)
  claim feed.is_in_step(later)

  if feed.excerpt is some(kept) { excerpt.outlasts_new_corrections(kept, earlier, later) }
  agenda.outlasts_new_corrections(feed.agenda, earlier, later)

  prove every name: Name { feed.is_paid_exactly(later, name) } by {
    if feed.bookmark(name) is some(:partway(span, applied)) {
      // What was paid for a fold is still its price, since new corrections come after its span.
      airtime.outlasts_new_corrections(
        earlier.log(name),
        later.log(name),
        name,
        :fold(span, applied),
        feed.form_of(name),
      )
    }
  }
}

pub fn Feed.new(pace: Pace) -> Feed {
  claim every state: State { result.is_in_step(state) == state.is_valid() }
  claim every name: Name {
    result.bookmark(name) is none and result.rank(name) == off_route
  }

  claim result.in_flight.pace == pace and not result.is_slow and result.in_flight.count() == 0
  claim result.asked_folds is none and result.asked_form is :full and result.allowed() is none

  Feed { in_flight: InFlight(pace) }
}

// ## What the parts share

// Returns how many corrections a new fold may cover, or none if the ship gets them unfolded.
fn Feed.fold_limit(self) -> FoldLimit? {
  @asked_folds else if @is_slow { max_fold_size } else { none }
}

// Returns the form of a chart's next line. A fold that's paid for is sent as it was paid for.
fn Feed.form_of(self, chart_name: Name) -> Form {
  account = @allowance else return @asked_form
  account.paid_for(chart_name)?.form else @asked_form
}

// Returns the charts whose folds are paid for, in the order that they'll be sent.
pub fn Feed.paid_charts(self) -> List<Name> {
  @agenda.in_order((@allowance else return []).paid_charts())
}

pub fn Feed.rank(self, chart_name: Name) -> Rank { @agenda.rank(chart_name) }

fn Feed.bookmark_of(self, chart_name: Name) -> Bookmark {
  @agenda.bookmark(chart_name) else panic("only a subscribed chart is sent or held")
}

// The chart has to be behind.
fn Feed.next_portion(self, state: State, chart_name: Name) -> Portion {
  match @bookmark_of(chart_name) {
    :partway(span, applied) => :fold(span, applied)
    :complete(number) if @fold_limit() is some(limit) => {
      :fold(Span.after(number, limit, state.latest(chart_name)), 0)
    }
    :complete(number) => :correction(number + 1)
  }
}
