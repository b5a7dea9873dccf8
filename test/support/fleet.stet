// What the scripts that time the broker need: an office, and ships by the hundred.
import net
import server/listener
import ./broker { expect_line, next_line, token }

const batch_size = 500

// A connection that stays open for as long as it's kept.
pub unique type Link { pub connection: listener.Connection, socket: net.Conn }

// Sends these requests, and doesn't wait for their replies.
pub fn Link.new(requests: [Text]) -> Link {
  socket = net.connect("127.0.0.1", broker.port())
  var link = Link { connection: listener.wrap_outgoing(socket.id(), 10m), socket }
  link.connection.send(requests.join("\n") + "\n")
  link
}

pub fn office() -> Link { answered(["OFFICE {token}"]) }

// Returns a ship whose requests have all been accepted.
pub fn ship(requests: [Text]) -> Link { answered(["SHIP"] + requests) }

fn answered(requests: [Text]) -> Link {
  var link = Link(requests)
  for request in requests {
    reply = next_line(edit link.connection)
    if not reply.starts_with("OK") { panic("{request} got {reply}") }
  }

  link
}

// Publishes these changes, with numbers from `first` on, and waits until all are confirmed.
pub fn Link.publish(edit self, chart_name: Str, first: Int, changes: [Text]) {
  for start in 0..changes.size by batch_size {
    batch = List.filled_by(min(batch_size, changes.size - start), at => start + at)
    @connection.send(batch.map(at => "PUBLISH {chart_name} {first + at} {changes[at]}\n").join(""))
    for at in batch {
      expect_line(edit @connection, "OK {chart_name} {first + at}")
    }
  }
}

// Returns the next update, which it acknowledges at once.
pub fn Link.take_update(edit self) -> Text {
  line = next_line(edit @connection)
  if line.starts_with("HELD") or line.starts_with("ERR") { panic("expected an update, not {line}") }
  @connection.send("ACK 1\n")
  line
}

pub fn Link.expect_held(edit self, chart_name: Str) {
  line = next_line(edit @connection)
  if not line.starts_with("HELD {chart_name} ") { panic("expected a HELD, not {line}") }
}

pub fn chart_of(update: Str) -> Text { update.words().list()[1] }
pub fn buoy(index: Int) -> Text { "ADD f{index} 51 1 - buoy" }
pub fn buoys(count: Size) -> List<Text> { List.filled_by(count, buoy) }
pub fn names(prefix: Str, count: Size) -> List<Text> { List.filled_by(count, at => "{prefix}{at}") }
pub fn route(charts: [Text]) -> Text { "ROUTE {charts.join(" ")}" }
pub fn subscriptions(charts: [Text]) -> List<Text> { charts.map(name => "SUBSCRIBE {name} 0") }
