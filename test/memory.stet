// Runs the built broker with little memory, which a scene can't do.
import net
import tasks
import server/listener
import ./support/broker { expect_line, largest_addition, name, next_line, token }

const window = 32
const feature_count = 10_000

// These make the costliest folds, in which each correction is to a different large feature.
fn change(number: Int) -> Text {
  if number <= feature_count { return largest_addition(number - 1) }
  "ALTER {name((number - 1) % feature_count)} {number.zero_pad(200)}"
}

fn as_office<R, E>(f: fn(edit listener.Connection) -> R fails E) -> R {
  socket = net.connect("127.0.0.1", broker.port())
  var office = listener.wrap_outgoing(socket.id(), 1m)
  office.send("OFFICE {token}\n")
  expect_line(edit office, "OK")
  f(edit office)
}

// Returns false if the broker is full.
fn publish(edit office: listener.Connection, number: Int) -> Bool {
  office.send("PUBLISH big {number} {change(number)}\n")
  reply = next_line(edit office)
  if reply != "OK big {number}" and reply != "ERR down" { panic("{number} got {reply}") }
  reply != "ERR down"
}

// Stalls on its first window, and then takes folds until it has all of the log.
fn run_slow_ship(latest: Int) {
  seals = broker.seals(List.filled_by(latest, at => change(at + 1)))
  socket = net.connect("127.0.0.1", broker.port())
  var ship = listener.wrap_outgoing(socket.id(), 1m)
  ship.send("SHIP\nSUBSCRIBE big 0\n")
  expect_line(edit ship, "OK")
  expect_line(edit ship, "OK big {latest}")
  for _ in 0..window { _ = next_line(edit ship) }
  _ = tasks.sleep(3s)
  ship.send("ACK {window}\n")
  last = min(latest, 10_032)
  expect_line(edit ship, "DELIVERED big 33-{last}/1~{seals[last - 1]} 33 {change(33)}")
  loop {
    ship.send("ACK 1\n")
    if next_line(edit ship).words().get(2) == "{latest}~{seals[latest - 1]}" { return }
  }
}

// Whatever the broker has accepted, it can still serve, even after a restart.
fn check_full_broker(memory: Setting, folder: Literal, at_least: Int) {
  var latest = 0
  broker.with_broker(memory, folder, () => {
    as_office((edit office) => while publish(edit office, latest + 1) { latest += 1 })
    if latest < at_least { panic("the broker took only {latest} corrections") }
    if not as_office((edit office) => publish(edit office, latest)) {
      panic("a repeat was refused")
    }

    run_slow_ship(latest)
  })

  broker.with_broker(memory, folder, () => run_slow_ship(latest))
}

fn main() {
  check_full_broker("32M", "small", at_least: 3_000)
  check_full_broker("96M", "large", at_least: 2 * feature_count)
}
