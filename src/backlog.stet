// Answers a ship's requests, in order. One that takes a fold may have to wait its turn, and those
// after it then wait too. Meanwhile the ship can still be sent the charts that it needs sooner.
import ./chart { Name }
import ./feed { Feed }
import ./protocol { ShipRequest }
import ./quote { Quote }
import ./rank { Rank, Ranks }
import ./rejection { Rejection }
import ./state { State }
import ./turns { Budget, Lane, NeedsTurn }

// This has room for a SUBSCRIBE to each chart that a ship may have. Any more are left unread.
const max_size = 128 << 10

// The first request's quote so far, and the state that it's of.
data Quoting { quote: Quote, state: Frozen<State> }

pub type Answer =
  | reply(Text)
  | no_reply          // It was an ACK, and a reply would only take up the link.
  | needs_turn(Lane)  // The request is still first, and has to be tried again.

pub unique type Backlog {
  lines: Deque<List<u8>> = Deque(),
  size: Size = 0,
  quoting: Quoting? = none,
}

pub fn Backlog.new() -> Backlog { Backlog {} }

pub fn Backlog.is_empty(self) -> Bool { @lines.is_empty() }
pub fn Backlog.is_full(self) -> Bool { @size >= max_size }

// An ACK has no reply, so it needn't wait unless it's an error.
pub fn Backlog.add(edit self, edit ship_feed: Feed, take line: List<u8>) {
  claim every state: State {
    if (old ship_feed).is_in_step(state) { ship_feed.is_in_step(state) }
  }

  if not @is_empty() and parse(line) is some(:acknowledge(count)) {
    is_taken = {
      ship_feed.acknowledge(count)
      true
    } catch _ {
      false
    }

    if is_taken { return }
  }

  @size += line.size + 1
  @lines.push_back(line)
}

// Answers the first request. It fails if that's unknown, which ends the connection.
pub fn Backlog.answer(
  edit self,
  edit ship_feed: Feed,
  state: Frozen<State>,
  edit budget: Budget,
) -> Answer {
  claim if (old ship_feed).is_in_step(state) { ship_feed.is_in_step(state) }

  line = @lines.pop_front() else panic("there's no request to answer")
  reply: Text? = @respond(edit ship_feed, state, line, edit budget) catch e {
    match e {
      NeedsTurn { lane } => {
        @lines.push_front(line)
        return :needs_turn(lane)
      }
      Rejection(reason) if reason is not :unknown => some("ERR {reason.name}\n")
      else => fail e
    }
  }

  @size -= line.size + 1
  :reply(reply else return :no_reply)
}

// Returns the ranks of the charts that may be sent before these requests are answered.
pub fn Backlog.sendable_ranks(self, ship_feed: Feed) -> Ranks {
  ranks = @lines.filter_map(line => first_rank_affected(ship_feed, try parse(line)))
  Ranks.ending_at(ranks.min())
}

fn first_rank_affected(ship_feed: Feed, request: ShipRequest) -> Rank? {
  match request {
    :subscribe(chart_name, _, _) | :unsubscribe(chart_name) | :quote(chart_name, _, _) => {
      ship_feed.rank(chart_name)
    }
    :route(charts) => {
      var rank = 0
      while charts.get(rank) is some(name) and ship_feed.rank(name) == rank { rank += 1 }
      rank
    }
    :form(_) => ship_feed.rank(try ship_feed.paid_charts().first())
    :fold(_) => none

    // The ship may be asking for nothing more, and a mistaken ACK has to stay a mistake.
    :allow(_) | :acknowledge(_) => 0
  }
}

fn parse(line: [u8]) -> ShipRequest? {
  some(protocol.parse_ship_request(line)) catch _ { none }
}

fn Backlog.respond(
  edit self,
  edit ship_feed: Feed,
  state: Frozen<State>,
  line: [u8],
  edit budget: Budget,
) -> Text? {
  match protocol.parse_ship_request(line) {
    :subscribe(chart_name, bookmark, seal) => {
      ship_feed.subscribe(state, chart_name, bookmark, seal, edit budget)
      "OK {chart_name} {state.latest(chart_name)}\n"
    }
    :unsubscribe(chart_name) => {
      ship_feed.unsubscribe(chart_name)
      "OK\n"
    }
    :route(charts) => {
      ship_feed.set_route(charts)
      "OK\n"
    }
    :acknowledge(count) => {
      ship_feed.acknowledge(count)
      none
    }
    :fold(limit) => {
      ship_feed.ask_for_folds(limit)
      "OK\n"
    }
    :quote(chart_name, bookmark, seal) => {
      if @quoting is none {
        @quoting = Quoting {
          quote: ship_feed.quote(state, chart_name, bookmark, seal, edit budget),
          state,
        }
      }

      @finish_quote(chart_name, edit budget)
    }
    :allow(cap) => {
      ship_feed.allow(cap)
      "OK\n"
    }
    :form(form) => {
      ship_feed.ask_for_form(state, form, edit budget)
      "OK\n"
    }
  }
}

fn Backlog.finish_quote(edit self, chart_name: Name, edit budget: Budget) -> Text {
  edit begun = @quoting else panic("the quote has been begun")
  cost = begun.quote.finish(begun.state, edit budget)
  latest = begun.state.latest(chart_name)
  @quoting = none
  "OK {chart_name} {latest} {cost.updates} {cost.bytes}\n"
}
