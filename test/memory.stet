// Runs the built broker with little memory, which a scene can't do.
import net
import tasks
import server/listener
import ./support/broker { expect_line, largest_addition, next_line, token }

const window = 32

// Publishes until the broker is full, and returns how many corrections it took.
fn fill() -> Size {
  socket = net.connect("127.0.0.1", broker.port())
  var office = listener.wrap_outgoing(socket.id(), 1m)
  office.send("OFFICE {token}\n")
  expect_line(edit office, "OK")
  for at in 0..1_000_000 {
    office.send("PUBLISH big {at + 1} {largest_addition(at)}\n")
    reply = next_line(edit office)
    if reply == "ERR down" { return at }
    if reply != "OK big {at + 1}" { panic("correction {at + 1} got {reply}") }
  }

  panic("the broker never became full")
}

fn run_slow_ship(latest: Size) {
  socket = net.connect("127.0.0.1", broker.port())
  var ship = listener.wrap_outgoing(socket.id(), 1m)
  ship.send("SHIP\nSUBSCRIBE big 0\n")
  expect_line(edit ship, "OK")
  expect_line(edit ship, "OK big {latest}")
  for _ in 0..window { _ = next_line(edit ship) }
  _ = tasks.sleep(3s)
  ship.send("ACK {window}\n")
  expect_line(edit ship, "DELIVERED big 33-10032/1 33 {largest_addition(32)}")
}

fn main() {
  broker.with_broker("128M", "data", () => run_slow_ship(fill()))
}
