// Serves a ship's connection: it sends what the feed has ready, and takes the ship's requests.
import tasks
import server/listener
import server/saved_state { Database }
import ./alarm { Alarm }
import ./feed { Feed }
import ./protocol
import ./rejection { Rejection }
import ./state { State, database }
import ./turns { Budget, FoldStopped, Line, Place, Postponed, Ticket }

const max_line_size = 64 << 10  // This has room for a ROUTE of all the charts that a ship may have.
const never_woken = tasks.Notify.new()

// What's assumed of the store: each state that it gives out is valid, and only adds to those that
// it gave out before. `State.rules` proves that of every change.
spec fn is_store_sound() -> Bool {
  (every Database<State>.state(_) returned state { state.is_valid() })
    and after Database<State>.state(_) returned earlier {
      every Database<State>.state(_) returned later { later.follows(earlier) }
    }
}

pub fn serve(edit connection: listener.Connection, pace: feed.Pace) {
  // A ship may only listen for weeks. TCP keepalive drops a dead link.
  connection.idle_timeout = forever
  follow(edit connection, pace) catch FoldStopped(_) { fail listener.EndReason.aborted }
}

fn follow(edit connection: listener.Connection, pace: feed.Pace) {
  // The feed is asked about the latest state, and is in step with it, so its claims apply.
  claim before drain(asked, state, _, _) {
    last Database<State>.state(_) returned latest
      and identical(latest.value, state)
      and if is_store_sound() { asked.is_in_step(state) } else { true }
  }

  // The feed chooses only once all of the ship's requests so far have been read.
  claim before drain(_, _, _, _) { last read_arrived_line returned none }

  // Whatever the feed gives out is sent before the ship's next line is read.
  claim never uses Feed.next except [send_ready]

  var ship_feed = Feed(pace), ticket: Ticket? = none
  ship_alarm = Alarm()
  loop {
    invariant if is_store_sound() {
      if Database<State>.state called {
        last Database<State>.state(_) returned state and ship_feed.is_in_step(state)
      } else {
        every state: State {
          if state.is_valid() { ship_feed.is_in_step(state) }
        }
      }
    }

    connection.mark_idle()

    // The clock is read first, so that if no line is left, nothing that arrived by then is unread.
    // Otherwise a busy broker would take a prompt ship for a slow one.
    heard_until = Clock.monotonic()
    line = read_arrived_line(edit connection) else {
      needed = send_ready(edit connection, edit ship_feed, heard_until, none)
      ship_alarm.set(ship_feed.take_awaited(), ship_feed.horizon())
      if wait(edit connection, ship_feed, ship_alarm, needed, edit ticket) is some(turn) {
        _ = send_ready(edit connection, edit ship_feed, heard_until, turn)
      }

      continue
    }

    reply = respond(edit ship_feed, line) catch Rejection(reason) {
      if reason is :unknown { return connection.send("ERR unknown\n") }
      "ERR {reason.name}\n"
    }

    connection.send(reply)
  }
}

// Returns none, without waiting, if the ship's next line hasn't all arrived.
fn read_arrived_line(edit connection: listener.Connection) -> List<u8>? {
  while not connection.buffered().has('\n') and connection.buffered_size() <= max_line_size {
    // A ship that has finished sending still gets what's ready. The next wait ends its connection.
    found = connection.wait_for_more_input_or(never_woken, 0s, () => false) catch :closed {
      return none
    }

    if found is not :input { return none }
  }

  connection.read_line(max_line_size)
}

// Returns the line in which the feed needs a turn before it can go on.
fn send_ready(
  edit connection: listener.Connection,
  edit ship_feed: Feed,
  heard_until: MonotonicTime,
  take turn: Place?,
) -> Line? {
  claim drain.calls.size <= 1
  claim if succeeds {
    last drain returned (lines, _)
      and last listener.Connection.send(_, bytes) returned _
      and bytes == lines
  }

  (lines, needed) = ready_lines(edit ship_feed, heard_until, turn)
  ship_feed.mark_written(Clock.monotonic())  // If the write blocks, that's the ship's delay.
  connection.send(lines)
  connection.mark_idle()
  needed
}

// The state and the turn are let go of here, and not held while the ship is waited for.
fn ready_lines(
  edit ship_feed: Feed,
  heard_until: MonotonicTime,
  take turn: Place?,
) -> (Text, Line?) {
  drain(edit ship_feed, database.state(), heard_until, Budget(turn?.line))
}

fn drain(
  edit ship_feed: Feed,
  state: State,
  heard_until: MonotonicTime,
  take budget: Budget,
) -> (Text, Line?) {
  claim before Feed.next(asked, given, _, _) {
    identical(given, state)
      and if (old ship_feed).is_in_step(state) { asked.is_in_step(given) } else { true }
  }

  claim if succeeds and (old ship_feed).is_in_step(state) { ship_feed.is_in_step(state) }

  // It has one line for each message that the feed gave out, in order. The feed has no more, or
  // needs a turn.
  claim before protocol.format_message(message) {
    last Feed.next returned some(given) and given == message
  }

  claim if succeeds {
    (if result.1 is none { last Feed.next returned none } else { Feed.next failed Postponed(_) })
      and Feed.next.calls.size == protocol.format_message.calls.size + 1
      and result.0 == protocol.format_message.calls.flat_map(call => (call.result else "") + "\n")
  }

  var lines = ""
  loop {
    next = ship_feed.next(state, heard_until, edit budget) catch Postponed { line } {
      return (lines, line)
    }

    message = next else return (lines, none)
    lines.add("{protocol.format_message(message)}\n")
  }
}

// Waits until the ship sends more or is late, or a new correction may give it something to be sent.
// If the turn that it needs comes before any of those, that's returned.
fn wait(
  edit connection: listener.Connection,
  ship_feed: Feed,
  ship_alarm: Alarm,
  needed: Line?,
  edit ticket: Ticket?,
) -> Place? {
  connection.flush()
  timeout = ship_feed.time_until_slow(Clock.monotonic())
  line = needed else {
    ticket = none
    if ship_feed.is_ready(database.state()) { return none }
    _ = connection.wait_for_more_input_or(ship_alarm.key, timeout, () => ship_alarm.has_rung())
    return none
  }

  if ship_feed.has_news(database.state()) { return none }
  number = ticket else turns.new_ticket()
  ticket = number
  place = Place(line, number, ship_alarm.key)
  found = connection.wait_for_more_input_or(
    ship_alarm.key,
    timeout,
    () => ship_alarm.has_rung() or place.has_turn(),
  ) catch :closed {
    // A ship that has finished sending still gets what's ready.
    _ = connection.wait_for(
      ship_alarm.key,
      timeout,
      () => ship_alarm.has_rung() or place.has_turn(),
    )
    :condition_met
  }

  if found is :input or not place.has_turn() or ship_feed.has_news(database.state()) { return none }
  ticket = none
  place
}

fn respond(edit ship_feed: Feed, line: [u8]) -> Text {
  match protocol.parse_ship_request(line) {
    :subscribe(chart_name, bookmark, seal) => {
      state = database.state()
      ship_feed.subscribe(state, chart_name, bookmark, seal)
      "OK {chart_name} {state.latest(chart_name)}\n"
    }
    :unsubscribe(chart_name) => {
      ship_feed.unsubscribe(chart_name)
      "OK\n"
    }
    :route(charts) => {
      ship_feed.set_route(charts)
      "OK\n"
    }
    :acknowledge(count) => {
      ship_feed.acknowledge(count)
      ""  // A reply would only take up the link.
    }
    :fold(limit) => {
      ship_feed.ask_for_folds(limit)
      "OK\n"
    }
    :quote(chart_name, bookmark, seal) => {
      state = database.state()
      cost = ship_feed.quote(state, chart_name, bookmark, seal)
      "OK {chart_name} {state.latest(chart_name)} {cost.updates} {cost.bytes}\n"
    }
    :allow(cap) => {
      ship_feed.allow(cap)
      "OK\n"
    }
    :form(form) => {
      ship_feed.ask_for_form(database.state(), form)
      "OK\n"
    }
  }
}
