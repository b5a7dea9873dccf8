// Serves a ship's connection: it sends what the feed has ready, and takes the ship's requests.
import tasks
import server/listener
import server/saved_state { Database }
import ./alarm { Alarm }
import ./backlog { Backlog }
import ./feed { Feed, NeedsAnswer }
import ./pacing { Pace }
import ./protocol
import ./rank { Ranks }
import ./rejection { Rejection }
import ./state { State, database }
import ./turns { Budget, FoldStopped, Lane, NeedsTurn, Place, Ticket }

const max_line_size = 64 << 10  // This has room for a ROUTE of all the charts that a ship may have.
const never_woken = tasks.Notify.new()

// After a recheck that comes to nothing, its lane rests this many times as long as it took.
const rest_per_recheck = 3

// What's assumed of the store: each state that it gives out is valid, and only adds to those that
// it gave out before. `State.rules` proves that of every change.
spec fn is_store_sound() -> Bool {
  (every Database<State>.state(_) returned state { state.is_valid() })
    and after Database<State>.state(_) returned earlier {
      every Database<State>.state(_) returned later { later.follows(earlier) }
    }
}

pub fn serve(edit connection: listener.Connection, pace: Pace) {
  // A ship may only listen for weeks. TCP keepalive drops a dead link.
  connection.idle_timeout = forever
  follow(edit connection, pace) catch e {
    match e {
      Rejection(reason) => connection.send("ERR {reason.name}\n")
      FoldStopped(_) => fail listener.EndReason.aborted
      listener.EndReason(reason) => fail reason
    }
  }
}

fn follow(edit connection: listener.Connection, pace: Pace) {
  // The feed is asked about the latest state, and is in step with it, so its claims apply.
  claim before drain(asked, state, _, _, _) {
    last Database<State>.state(_) returned latest
      and identical(latest.value, state)
      and if is_store_sound() { asked.is_in_step(state) } else { true }
  }

  // The feed chooses only once all of the ship's requests so far have been read, or as many as the
  // backlog can take.
  claim before drain(_, _, _, _, _) { last read_arrived_line returned none }

  // Whatever the feed gives out is sent before the ship's next line is read.
  claim never uses Feed.next except [send_ready]

  // The ship isn't waited for until the feed has been asked again.
  claim before Waiter.wait(_, _, _, _, _) {
    after read_arrived_line(_, _) returned _ { send_ready returned _ }
  }

  var ship_feed = Feed(pace), requests = Backlog(), heard_until = Clock.monotonic()
  var waiter = Waiter()
  loop {
    invariant if is_store_sound() {
      if Database<State>.state called {
        last Database<State>.state(_) returned state and ship_feed.is_in_step(state)
      } else {
        every state: State {
          if state.is_valid() { ship_feed.is_in_step(state) }
        }
      }
    }

    if requests.is_empty() { connection.mark_idle() }
    if requests.can_answer() {
      reply = requests.answer(edit ship_feed, database.state())
      connection.send(reply)
      continue
    }

    // The clock is read first, so that if no line is left, nothing that arrived by then is unread.
    // Otherwise a busy broker would take a prompt ship for a slow one.
    now = Clock.monotonic()
    if read_arrived_line(edit connection, requests) is some(line) {
      requests.add(edit ship_feed, line)
      continue
    }

    if is_listening(connection, requests) { heard_until = now }
    sendable = requests.sendable_ranks(ship_feed)
    needed = send_ready(edit connection, edit ship_feed, waiter.alarm, heard_until, sendable, none)
    if requests.is_empty() { connection.mark_idle() }

    // The feed's chart is needed sooner than any that a request is about, so it has the turn. But
    // rechecks may go on for as long as the office publishes.
    is_for_feed = needed is some(lane) and (requests.is_empty() or lane.job is :sending)
    lane = if is_for_feed { needed } else { requests.needed }
    match take waiter.wait(edit connection, ship_feed, requests, lane) {
      some(turn) if is_for_feed => {
        _ = send_ready(edit connection, edit ship_feed, waiter.alarm, heard_until, sendable, turn)
      }
      some(turn) => {
        reply = requests.answer_in_turn(edit ship_feed, database.state(), turn)
        connection.send(reply)
      }
      none => {}
    }

    requests.try_again()
  }
}

// While requests wait, it stops short of more than can be kept, and of a line that may be too long.
fn is_listening(connection: listener.Connection, requests: Backlog) -> Bool {
  next_size = connection.buffered().find('\n') else connection.buffered_size()
  requests.is_empty() or (not requests.is_full() and next_size <= max_line_size)
}

// Returns none, without waiting, if the ship's next line hasn't all arrived or can't be taken yet.
fn read_arrived_line(edit connection: listener.Connection, requests: Backlog) -> List<u8>? {
  while not connection.buffered().has('\n') and connection.buffered_size() <= max_line_size {
    // A ship that has finished sending still gets what's ready. The next wait ends its connection.
    found = connection.wait_for_more_input_or(never_woken, 0s, () => false) catch :closed {
      return none
    }

    if found is not :input { return none }
  }

  if not is_listening(connection, requests) { return none }
  connection.read_line(max_line_size)
}

// Returns the lane in which the feed needs a turn before it can go on.
fn send_ready(
  edit connection: listener.Connection,
  edit ship_feed: Feed,
  ship_alarm: Alarm,
  heard_until: MonotonicTime,
  sendable: Ranks,
  take turn: Place?,
) -> Lane? {
  claim never uses Feed.next except [drain]
  claim drain.calls.size <= 1
  claim if succeeds {
    last drain returned (lines, _)
      and last listener.Connection.send(_, bytes) returned _
      and bytes == lines
  }

  (lines, needed) =
    ready_lines(edit connection, edit ship_feed, ship_alarm, heard_until, sendable, turn)
  ship_feed.mark_written(Clock.monotonic())  // If the write blocks, that's the ship's delay.
  connection.send(lines)
  needed
}

// The state and the turn are let go of here, and not held while the ship is waited for.
fn ready_lines(
  edit connection: listener.Connection,
  edit ship_feed: Feed,
  ship_alarm: Alarm,
  heard_until: MonotonicTime,
  sendable: Ranks,
  take turn: Place?,
) -> (Text, Lane?) {
  (state, start) = (database.state(), Clock.monotonic())
  (lines, needed) = drain(edit ship_feed, state, heard_until, sendable, Budget(turn?.lane))

  // This comes before the alarm is set again, or the chart's next correction would end the rest.
  if turn?.lane.job is some(:recheck(_)) and lines.is_empty() {
    rest = (Clock.monotonic() - start) * rest_per_recheck
    _ = connection.wait_for_more_input_or(ship_alarm.key, rest, () => ship_alarm.has_rung())
  }

  ship_alarm.set(ship_feed.take_awaited(state), ship_feed.waking_ranks())
  (lines, needed)
}

fn drain(
  edit ship_feed: Feed,
  state: State,
  heard_until: MonotonicTime,
  sendable: Ranks,
  take budget: Budget,
) -> (Text, Lane?) {
  claim before Feed.next(asked, given, _, _, _) {
    identical(given, state)
      and if (old ship_feed).is_in_step(state) { asked.is_in_step(given) } else { true }
  }

  claim if succeeds and (old ship_feed).is_in_step(state) { ship_feed.is_in_step(state) }

  // It has one line for each message that the feed gave out, in order. The feed has no more, or
  // was postponed.
  claim before protocol.format_message(message) {
    last Feed.next returned some(given) and given == message
  }

  claim if succeeds {
    (last Feed.next returned none
        or Feed.next failed NeedsTurn(_)
        or Feed.next failed NeedsAnswer(_))
      and Feed.next.calls.size == protocol.format_message.calls.size + 1
      and result.0 == protocol.format_message.calls.flat_map(call => (call.result else "") + "\n")
  }

  var lines = ""
  loop {
    next = ship_feed.next(state, heard_until, sendable, edit budget) catch e {
      match e {
        NeedsTurn { lane } => return (lines, lane)
        NeedsAnswer(_) => return (lines, none)
        else => fail e
      }
    }

    message = next else return (lines, none)
    lines.add("{protocol.format_message(message)}\n")
  }
}

// ## Waiting

unique type Waiter { alarm: Alarm, ticket: Ticket? = none }

fn Waiter.new() -> Waiter { Waiter { alarm: Alarm() } }

// Waits until the ship sends more or is late, or a new correction may give it something to be sent.
// If it needs a turn in a lane, and that comes first, the turn is returned.
fn Waiter.wait(
  edit self,
  edit connection: listener.Connection,
  ship_feed: Feed,
  requests: Backlog,
  needed: Lane?,
) -> Place? {
  connection.flush()
  timeout = ship_feed.time_until_slow(Clock.monotonic())
  lane = needed else {
    @ticket = none
    if ship_feed.is_ready(database.state()) { return none }
    _ = connection.wait_for_more_input_or(@alarm.key, timeout, () => @alarm.has_rung())
    return none
  }

  if ship_feed.has_news(database.state()) { return none }
  place = Place(lane, @ticket else turns.new_ticket(), @alarm.key)
  @ticket = place.ticket
  var found: listener.InputWaitResult? = none
  if is_listening(connection, requests) {
    found = some(
      connection.wait_for_more_input_or(@alarm.key, timeout, () => @is_due(place))
    ) catch :closed {
      none
    }
  }

  // A ship that has finished sending still gets its replies, and what's ready.
  if found is none {
    _ = connection.wait_for(@alarm.key, forever, () => @is_due(place))
  }

  if found == :input or not place.has_turn() { return none }
  if not tasks.yield_now() { fail FoldStopped {} }
  if ship_feed.has_news(database.state()) { return none }
  @ticket = none
  place
}

fn Waiter.is_due(self, place: Place) -> Bool { @alarm.has_rung() or place.has_turn() }
