// A chart named "big", with the largest corrections, and more of them than one fold takes.
import net
import server/listener
import ./broker { expect_line, largest_addition, name, token }

const feature_count = 10_500
const batch_size = 500

// The last 500 features are removed again.
pub fn make_history() -> List<Text> {
  var changes = List.filled_by(feature_count, i => largest_addition(i))
  for i in reverse feature_count - 500..feature_count { changes.push("REMOVE {name(i)}") }
  changes
}

pub fn publish(port: net.Port, history: [Text]) {
  socket = net.connect("127.0.0.1", port)
  var office = listener.wrap_outgoing(socket.id(), 1m)
  office.send("OFFICE {token}\n")
  expect_line(edit office, "OK")
  for start in 0..history.size by batch_size {
    end = min(start + batch_size, history.size)
    for at in start..end { office.send("PUBLISH big {at + 1} {history[at]}\n") }
    for at in start..end { expect_line(edit office, "OK big {at + 1}") }
  }
}

// Makes 400 requests, one after another, and returns when the last was answered.
pub fn run_busy_office(port: net.Port, history: [Text]) -> MonotonicTime {
  socket = net.connect("127.0.0.1", port)
  var office = listener.wrap_outgoing(socket.id(), 1m)
  office.send("OFFICE {token}\n")
  expect_line(edit office, "OK")
  for _ in 0..400 {
    office.send("LATEST big\n")
    expect_line(edit office, "OK big {history.size}")
  }

  Clock.monotonic()
}
