// Serves a ship's connection: it sends what the feed has ready, and takes the ship's requests.
part proofs/ship

import tasks
import server/listener
import server/saved_state { Database }
import ./alarm { Alarm }
import ./backlog { Answer, Backlog }
import ./feed { Feed, NeedsAnswer }
import ./pacing { Pace }
import ./protocol
import ./rank { Ranks }
import ./rejection { Rejection }
import ./state { State, database }
import ./turns { Budget, FoldStopped, Lane, NeedsTurn, Place, Ticket }

const max_line_size = 64 << 10  // This has room for a ROUTE of all the charts that a ship may have.
const never_woken = tasks.Notify.new()

// After a recheck that comes to nothing, its lane rests this many times as long as it took.
const rest_per_recheck = 3

// What's assumed of the store: each state that it gives out is valid, and only adds to those that
// it gave out before. `State.rules` proves that of every change.
spec fn is_store_sound() -> Bool {
  (every Database<State>.state(_) returned state { state.is_valid() })
    and after Database<State>.state(_) returned earlier {
      every Database<State>.state(_) returned later { later.follows(earlier) }
    }
}

pub fn serve(edit connection: listener.Connection, pace: Pace) {
  // A ship may only listen for weeks. TCP keepalive drops a dead link.
  connection.idle_timeout = forever
  follow(edit connection, pace) catch e {
    match e {
      Rejection(reason) => connection.send("ERR {reason.name}\n")
      FoldStopped(_) => fail listener.EndReason.aborted
      listener.EndReason(reason) => fail reason
    }
  }
}

// Each round takes the ship's requests, sends what's ready, and waits. If the wait ends with a turn
// at folding, that's used at once.
fn follow(edit connection: listener.Connection, pace: Pace) {
  // The feed is asked about the latest state, and is in step with it, so its claims apply.
  claim before Session.drain(asked, state, _) {
    last Database<State>.state(_) returned latest
      and identical(latest.value, state)
      and if is_store_sound() { asked.feed.is_in_step(state) } else { true }
  }

  // The feed chooses only once all of the ship's requests so far have been read, or as many as the
  // backlog can take.
  claim before Session.drain(_, _, _) { last read_arrived_line returned none }

  // Whatever the feed gives out is sent before the ship's next line is read.
  claim never uses Feed.next except [Session.send_ready, Session.send_in_turn]

  // The ship isn't waited for until the feed has been asked again.
  claim before Waiter.wait(_, _, _, _, _) {
    after read_arrived_line(_, _) returned _ { Session.send_ready returned _ }
  }

  var session = Session(pace)
  loop {
    invariant keeps_up_with_store(session.feed)

    request_lane = session.take_requests(edit connection)
    prove keeps_up_with_store(session.feed)
    feed_lane = session.send_ready(edit connection)
    prove keeps_up_with_store(session.feed)
    is_for_feed = feed_lane is some(lane) and session.puts_feed_first(lane)
    turn = session.wait(edit connection, if is_for_feed { feed_lane } else { request_lane })
      else continue
    if is_for_feed {
      session.send_in_turn(edit connection, turn)
      prove keeps_up_with_store(session.feed)
    } else {
      session.answer_in_turn(edit connection, turn)
      prove keeps_up_with_store(session.feed)
    }
  }
}

unique type Session {
  feed: Feed,
  requests: Backlog = Backlog(),
  waiter: Waiter,
  heard_until: MonotonicTime,     // Every line that had arrived by then has been read.
  sendable: Ranks = :every_rank,  // What may be sent ahead of the requests that are waiting.
}

fn Session.new(pace: Pace) -> Session {
  claim every state: State { result.feed.is_in_step(state) == state.is_valid() }

  Session { feed: Feed(pace), heard_until: Clock.monotonic(), waiter: Waiter() }
}

// The feed's chart is needed sooner than any that a request is about, so it has the turn. But
// rechecks may go on for as long as the office publishes.
fn Session.puts_feed_first(self, feed_lane: Lane) -> Bool {
  @requests.is_empty() or feed_lane.job is :sending
}

fn Session.wait(edit self, edit connection: listener.Connection, needed: Lane?) -> Place? {
  if @requests.is_empty() { connection.mark_idle() }
  @waiter.wait(edit connection, @feed, @requests, needed)
}

// ## Requests

// Reads the requests that have arrived, and answers them until one needs a turn. Returns that lane.
fn Session.take_requests(edit self, edit connection: listener.Connection) -> Lane? {
  claim if succeeds { has_kept_in_step(old @feed, @feed) }

  var budget = Budget(none), needed: Lane? = none
  loop {
    invariant has_kept_in_step(old @feed, @feed)

    if @requests.is_empty() {
      connection.mark_idle()
    } else if needed is none {
      answer = @requests.answer(edit @feed, database.state(), edit budget)
      send_reply(edit connection, answer)
      if answer is :needs_turn(lane) { needed = lane }
      continue
    }

    // The clock is read first, so that if no line is left, nothing that arrived by then is unread.
    // Otherwise a busy broker would take a prompt ship for a slow one.
    now = Clock.monotonic()
    if read_arrived_line(edit connection, @requests) is some(line) {
      @requests.add(edit @feed, line)
      continue
    }

    if is_listening(connection, @requests) { @heard_until = now }
    @sendable = @requests.sendable_ranks(@feed)
    return needed
  }
}

// If the request needs another turn, the next round finds that out.
fn Session.answer_in_turn(edit self, edit connection: listener.Connection, take turn: Place) {
  claim if succeeds { has_kept_in_step(old @feed, @feed) }

  var budget = Budget(turn.lane)
  answer = @requests.answer(edit @feed, database.state(), edit budget)
  _ = take turn  // The write may block.
  send_reply(edit connection, answer)
}

// `send` holds a reply back while more requests have arrived. So it's called even if this one has
// none, to let the earlier replies go.
fn send_reply(edit connection: listener.Connection, answer: Answer) {
  connection.send(if answer is :reply(text) { text[..] } else { "" })
}

// While requests wait, it stops short of more than can be kept, and of a line that may be too long.
fn is_listening(connection: listener.Connection, requests: Backlog) -> Bool {
  next_size = connection.buffered().find('\n') else connection.buffered_size()
  requests.is_empty() or (not requests.is_full() and next_size <= max_line_size)
}

// Returns none, without waiting, if the ship's next line hasn't all arrived or can't be taken yet.
fn read_arrived_line(edit connection: listener.Connection, requests: Backlog) -> List<u8>? {
  while not connection.buffered().has('\n') and connection.buffered_size() <= max_line_size {
    // A ship that has finished sending still gets what's ready. The next wait ends its connection.
    found = connection.wait_for_more_input_or(never_woken, 0s, () => false) catch :closed {
      return none
    }

    if found is not :input { return none }
  }

  if not is_listening(connection, requests) { return none }
  connection.read_line(max_line_size)
}

// ## Updates

// The last thing to be sent was the lines that the feed was last drained of.
spec fn has_sent_the_drained_lines() -> Bool {
  last Session.drain returned (lines, _)
    and last listener.Connection.send(_, bytes) returned _
    and bytes == lines
}

// Sends what takes no turn, and returns the lane in which the feed needs one to go on.
fn Session.send_ready(edit self, edit connection: listener.Connection) -> Lane? {
  claim never uses Feed.next except [Session.drain]
  claim Session.drain.calls.size <= 1
  claim if succeeds { has_sent_the_drained_lines() }
  claim if succeeds { has_kept_in_step(old @feed, @feed) }

  state = database.state()
  (lines, needed) = @drain(state, Budget(none))
  @set_alarm(state)
  _ = take state  // The write may block.
  @write(edit connection, lines)
  needed
}

fn Session.send_in_turn(edit self, edit connection: listener.Connection, take turn: Place) {
  claim never uses Feed.next except [Session.drain]
  claim Session.drain.calls.size <= 1
  claim if succeeds { has_sent_the_drained_lines() }
  claim if succeeds { has_kept_in_step(old @feed, @feed) }

  state = database.state()
  start = Clock.monotonic()
  (lines, _) = @drain(state, Budget(turn.lane))

  // The turn is kept through the rest, so that the whole lane rests and other callers get the time.
  // This comes before the alarm is set again, or the chart's next correction would end the rest.
  if turn.lane.job is :recheck(_) and lines.is_empty() {
    @waiter.rest(edit connection, (Clock.monotonic() - start) * rest_per_recheck)
  }

  @set_alarm(state)

  // The write may block.
  _ = take state
  _ = take turn
  @write(edit connection, lines)
}

fn Session.set_alarm(edit self, state: State) {
  claim if (old @feed).is_in_step(state) { @feed.is_in_step(state) }

  @waiter.alarm.set(@feed.take_awaited(state), @feed.waking_ranks())
}

fn Session.write(edit self, edit connection: listener.Connection, lines: Str) {
  @feed.mark_written(Clock.monotonic())  // If the write blocks, that's the ship's delay.
  connection.send(lines)
}

// Returns a line for all that the feed has to give, and the lane in which it needs a turn for more.
fn Session.drain(edit self, state: State, take budget: Budget) -> (Text, Lane?) {
  claim before Feed.next(asked, given, _, _, _) {
    identical(given, state)
      and if (old @feed).is_in_step(state) { asked.is_in_step(given) } else { true }
  }

  claim if succeeds and (old @feed).is_in_step(state) { @feed.is_in_step(state) }

  // It has one line for each message that the feed gave out, in order. The feed has no more, or
  // was postponed.
  claim before protocol.format_message(message) {
    last Feed.next returned some(given) and given == message
  }

  claim if succeeds {
    (last Feed.next returned none
        or Feed.next failed NeedsTurn(_)
        or Feed.next failed NeedsAnswer(_))
      and Feed.next.calls.size == protocol.format_message.calls.size + 1
      and result.0 == protocol.format_message.calls.flat_map(call => (call.result else "") + "\n")
  }

  var lines = ""
  loop {
    next = @feed.next(state, @heard_until, @sendable, edit budget) catch e {
      match e {
        NeedsTurn { lane } => return (lines, lane)
        NeedsAnswer(_) => return (lines, none)
        else => fail e
      }
    }

    message = next else return (lines, none)
    lines.add("{protocol.format_message(message)}\n")
  }
}

// ## Waiting

unique type Waiter { alarm: Alarm, ticket: Ticket? = none }

fn Waiter.new() -> Waiter { Waiter { alarm: Alarm() } }

// Waits until the ship sends more or is late, or a new correction may give it something to be sent.
// If it needs a turn in a lane, and that comes first, the turn is returned.
fn Waiter.wait(
  edit self,
  edit connection: listener.Connection,
  ship_feed: Feed,
  requests: Backlog,
  needed: Lane?,
) -> Place? {
  connection.flush()
  timeout = ship_feed.time_until_slow(Clock.monotonic())
  lane = needed else {
    @ticket = none
    if ship_feed.is_ready(database.state()) { return none }
    _ = connection.wait_for_more_input_or(@alarm.key, timeout, () => @alarm.has_rung())
    return none
  }

  if ship_feed.has_news(database.state()) { return none }
  place = Place(lane, @ticket else turns.new_ticket(), @alarm.key)
  @ticket = place.ticket
  var found: listener.InputWaitResult? = none
  if is_listening(connection, requests) {
    found = some(
      connection.wait_for_more_input_or(@alarm.key, timeout, () => @is_due(place))
    ) catch :closed {
      none
    }
  }

  // A ship that has finished sending still gets its replies, and what's ready.
  if found is none {
    _ = connection.wait_for(@alarm.key, forever, () => @is_due(place))
  }

  if found == :input or not place.has_turn() { return none }
  if not tasks.yield_now() { fail FoldStopped {} }
  if ship_feed.has_news(database.state()) { return none }
  @ticket = none
  place
}

// The rest ends early if the ship sends more, or its alarm rings.
fn Waiter.rest(self, edit connection: listener.Connection, time: Duration) {
  _ = connection.wait_for_more_input_or(@alarm.key, time, () => @alarm.has_rung())
}

fn Waiter.is_due(self, place: Place) -> Bool { @alarm.has_rung() or place.has_turn() }
