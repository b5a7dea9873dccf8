// Runs the built broker over real sockets, with the largest corrections, more of them than one fold
// takes, and many slow ships at once.
import tasks
import ./support/big_chart { make_history, run_busy_office }
import ./support/broker
import ./support/fleet { Link }

const window = 32
const slow_ship_count = 20
const resuming_ship_count = 300

fn subscribed_ship(history: [Text]) -> Link {
  var ship = Link(["SHIP", "SUBSCRIBE big 0"])
  ship.expect_lines(["OK", "OK big {history.size}"])
  ship
}

fn run_fast_ship(history: [Text], seals: [Text]) {
  var ship = subscribed_ship(history)
  for at, change in history {
    ship.expect_line("DELIVERED big {at + 1}~{seals[at]} {at + 1} {change}")
    ship.acknowledge(1)
  }
}

// Stalls on its first window. It's then sent a fold of the next 10,000 corrections, and one of the
// rest. Those of them that add a feature cancel out against their removals.
fn run_slow_ship(history: [Text], seals: [Text]) {
  var ship = subscribed_ship(history)
  for at in 0..window {
    ship.expect_line("DELIVERED big {at + 1}~{seals[at]} {at + 1} {history[at]}")
  }

  _ = tasks.sleep(3s)
  ship.acknowledge(window)
  for number in 33..=10_032 {
    bookmark = if number == 10_032 { "10032" } else { "33-10032/{number - 32}" }
    ship.expect_line("DELIVERED big {bookmark}~{seals[10_031]} {number} {history[number - 1]}")
    if number % 16 == 0 { ship.acknowledge(16) }
  }

  for done in 1..=32 {
    number = 10_968 + done
    bookmark = "10033-11000/{done}~{seals[10_999]}"
    ship.expect_line("DELIVERED big {bookmark} {number} {history[number - 1]}")
    ship.acknowledge(1)
  }

  ship.expect_line("CANCELED big 11000~{seals[10_999]} 10033-10968")
}

// Each ship resumes at the last update of a fold. So many do so at once that they wait seconds for
// the broker, but they're prompt themselves, and so get the later corrections unchanged.
fn run_resuming_ships(history: [Text], seals: [Text]) {
  var ships = List.filled_by(resuming_ship_count, _ => fleet.ship([]))
  tasks.each(edit ships, (_, ship) => {
    ship.send(["SUBSCRIBE big 33-10032/9999~{seals[10_031]}"])
    ship.expect_line("OK big {history.size}")
    for number in 10_032..10_032 + 3 * window {
      bookmark = "{number}~{seals[number - 1]}"
      ship.expect_line("DELIVERED big {bookmark} {number} {history[number - 1]}")
      ship.acknowledge(1)
    }
  })
}

// A partway bookmark takes a whole fold to check, and anyone may send one. If other callers had to
// wait out each fold, the office couldn't get more replies than the stranger in the same time.
fn run_stranger_beside_office(history: [Text]) {
  (stranger_done, office_done) = tasks.all(
    () => {
      var stranger = Link(["SHIP"] + List.filled(300, "SUBSCRIBE big 1-10000/99999"))
      stranger.expect_line("OK")
      for _ in 0..300 { stranger.expect_line("ERR bookmark") }
      Clock.monotonic()
    },
    () => run_busy_office(history),
  )

  if office_done > stranger_done { panic("the office had to wait for the stranger's folds") }
}

fn main() {
  history = make_history()
  seals = broker.seals(history)
  broker.with_broker("2G", "data", () => {
    var office = fleet.office()
    office.publish("big", 1, history)
    run_stranger_beside_office(history)
    run_fast_ship(history, seals)
    _ = tasks.map_index(slow_ship_count, _ => run_slow_ship(history, seals))
    run_resuming_ships(history, seals)
  })
}
