// Runs the built broker over real sockets, with the largest corrections, more of them than one fold
// takes, and many slow ships at once.
import net
import tasks
import server/listener
import ./support/big_chart { make_history, publish, run_busy_office }
import ./support/broker { expect_line }

const window = 32
const slow_ship_count = 20
const resuming_ship_count = 300

fn subscribe(edit ship: listener.Connection, history: [Text]) {
  ship.send("SHIP\nSUBSCRIBE big 0\n")
  expect_line(edit ship, "OK")
  expect_line(edit ship, "OK big {history.size}")
}

fn run_fast_ship(port: net.Port, history: [Text], seals: [Text]) {
  socket = net.connect("127.0.0.1", port)
  var ship = listener.wrap_outgoing(socket.id(), 1m)
  subscribe(edit ship, history)
  for at, change in history {
    expect_line(edit ship, "DELIVERED big {at + 1}~{seals[at]} {at + 1} {change}")
    ship.send("ACK 1\n")
  }
}

// Stalls on its first window. It's then sent a fold of the next 10,000 corrections, and one of the
// rest. Those of them that add a feature cancel out against their removals.
fn run_slow_ship(port: net.Port, history: [Text], seals: [Text]) {
  socket = net.connect("127.0.0.1", port)
  var ship = listener.wrap_outgoing(socket.id(), 1m)
  subscribe(edit ship, history)
  for at in 0..window {
    expect_line(edit ship, "DELIVERED big {at + 1}~{seals[at]} {at + 1} {history[at]}")
  }

  _ = tasks.sleep(3s)
  ship.send("ACK {window}\n")
  for number in 33..=10_032 {
    bookmark = if number == 10_032 { "10032" } else { "33-10032/{number - 32}" }
    expect_line(
      edit ship,
      "DELIVERED big {bookmark}~{seals[10_031]} {number} {history[number - 1]}",
    )
    if number % 16 == 0 { ship.send("ACK 16\n") }
  }

  for done in 1..=32 {
    number = 10_968 + done
    bookmark = "10033-11000/{done}~{seals[10_999]}"
    expect_line(edit ship, "DELIVERED big {bookmark} {number} {history[number - 1]}")
    ship.send("ACK 1\n")
  }

  expect_line(edit ship, "CANCELED big 11000~{seals[10_999]} 10033-10968")
}

// Each ship resumes at the last update of a fold. So many do so at once that they wait seconds for
// the broker, but they're prompt themselves, and so get the later corrections unchanged.
fn run_resuming_ships(port: net.Port, history: [Text], seals: [Text]) {
  sockets = List.filled_by(resuming_ship_count, _ => net.connect("127.0.0.1", port))
  var ships = sockets.map(socket => listener.wrap_outgoing(socket.id(), 1m))
  for edit ship in ships {
    ship.send("SHIP\n")
    expect_line(edit ship, "OK")
  }

  tasks.each(edit ships, (_, ship) => {
    ship.send("SUBSCRIBE big 33-10032/9999~{seals[10_031]}\n")
    expect_line(edit ship, "OK big {history.size}")
    for number in 10_032..10_032 + 3 * window {
      bookmark = "{number}~{seals[number - 1]}"
      expect_line(edit ship, "DELIVERED big {bookmark} {number} {history[number - 1]}")
      ship.send("ACK 1\n")
    }
  })
}

// A partway bookmark takes a whole fold to check, and anyone may send one. If other callers had to
// wait out each fold, the office couldn't get more replies than the stranger in the same time.
fn run_stranger_beside_office(port: net.Port, history: [Text]) {
  socket = net.connect("127.0.0.1", port)
  (stranger_done, office_done) = tasks.all(
    () => {
      var stranger = listener.wrap_outgoing(socket.id(), 1m)
      stranger.send("SHIP\n" + "SUBSCRIBE big 1-10000/99999\n".repeat(300))
      expect_line(edit stranger, "OK")
      for _ in 0..300 { expect_line(edit stranger, "ERR bookmark") }
      Clock.monotonic()
    },
    () => run_busy_office(port, history),
  )

  if office_done > stranger_done { panic("the office had to wait for the stranger's folds") }
}

fn main() {
  port = broker.port()
  history = make_history()
  seals = broker.seals(history)
  broker.with_broker("2G", "data", () => {
    publish(port, history)
    run_stranger_beside_office(port, history)
    run_fast_ship(port, history, seals)
    _ = tasks.map_index(slow_ship_count, _ => run_slow_ship(port, history, seals))
    run_resuming_ships(port, history, seals)
  })
}
