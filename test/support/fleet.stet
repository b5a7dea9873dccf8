// The office and the ships that the scripts connect to the broker, and the requests that they make.
import net
import server/listener
import ./broker { token }

const batch_size = 500

// A connection that stays open for as long as it's kept.
pub unique type Link { connection: listener.Connection, socket: net.Conn, replies_due: Int = 0 }

// Sends these requests, and doesn't wait for their replies.
pub fn Link.new(requests: [Text]) -> Link {
  socket = net.connect("127.0.0.1", broker.port())
  var link = Link { connection: listener.wrap_outgoing(socket.id(), 1m), socket }
  link.send(requests)
  link
}

pub fn office() -> Link {
  var link = Link(["OFFICE {token}"])
  link.expect_line("OK")
  link
}

// Returns a ship whose requests have all been accepted.
pub fn ship(requests: [Text]) -> Link {
  var link = Link(["SHIP"] + requests)
  link.expect_line("OK")
  for request in requests {
    reply = link.next_line()
    if not reply.starts_with("OK") { panic("{request} got {reply}") }
  }

  link
}

// Each of these has to be a request that gets a reply.
pub fn Link.send(edit self, requests: [Text]) {
  @replies_due += requests.size
  @connection.send(requests.join("\n") + "\n")
}

pub fn Link.acknowledge(edit self, count: Int) { @connection.send("ACK {count}\n") }

pub fn Link.next_line(edit self) -> Text {
  line = @connection.read_line(1 << 20).utf8_lossy()
  if line.starts_with("OK") or line.starts_with("ERR") { @replies_due -= 1 }
  line
}

pub fn Link.expect_line(edit self, wanted: Str) {
  line = @next_line()
  if line != wanted { panic("expected {wanted}, but got {line}") }
}

pub fn Link.expect_lines(edit self, wanted: [Text]) {
  for line in wanted { @expect_line(line) }
}

pub fn Link.expect_held(edit self, chart_name: Str) {
  line = @next_line()
  if not line.starts_with("HELD {chart_name} ") { panic("expected a HELD, not {line}") }
}

// Returns the next update, which it acknowledges at once. It skips any OKs that are still due.
pub fn Link.take_update(edit self) -> Text {
  loop {
    line = @next_line()
    if line.starts_with("OK") and @replies_due >= 0 { continue }
    if line.starts_with("OK") or line.starts_with("ERR") or line.starts_with("HELD") {
      panic("expected an update, not {line}")
    }

    @acknowledge(1)
    return line
  }
}

// Publishes these changes, with numbers from `first` on, and waits until all are confirmed.
pub fn Link.publish(edit self, chart_name: Str, first: Int, changes: [Text]) {
  for start in 0..changes.size by batch_size {
    batch = List.filled_by(min(batch_size, changes.size - start), at => start + at)
    @send(batch.map(at => "PUBLISH {chart_name} {first + at} {changes[at]}"))
    for at in batch { @expect_line("OK {chart_name} {first + at}") }
  }
}

pub fn chart_of(update: Str) -> Text { update.words().list()[1] }
pub fn buoy(index: Int) -> Text { "ADD f{index} 51 1 - buoy" }
pub fn buoys(count: Size) -> List<Text> { List.filled_by(count, buoy) }
pub fn names(prefix: Str, count: Size) -> List<Text> { List.filled_by(count, at => "{prefix}{at}") }
pub fn route(charts: [Text]) -> Text { "ROUTE {charts.join(" ")}" }
pub fn subscriptions(charts: [Text]) -> List<Text> { charts.map(name => "SUBSCRIBE {name} 0") }
