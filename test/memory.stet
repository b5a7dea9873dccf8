// Runs the built broker with little memory, which a scene can't do.
import tasks
import ./support/broker { largest_addition, name }
import ./support/fleet { Link }

const window = 32
const feature_count = 10_000

// These make the costliest folds, in which each correction is to a different large feature.
fn change(number: Int) -> Text {
  if number <= feature_count { return largest_addition(number - 1) }
  "ALTER {name((number - 1) % feature_count)} {number.zero_pad(200)}"
}

// Returns false if the broker is full.
fn publish(edit office: Link, number: Int) -> Bool {
  office.send(["PUBLISH big {number} {change(number)}"])
  reply = office.next_line()
  if reply != "OK big {number}" and reply != "ERR down" { panic("{number} got {reply}") }
  reply != "ERR down"
}

// Stalls on its first window, and then takes folds until it has all of the log.
fn run_slow_ship(latest: Int) {
  seals = broker.seals(List.filled_by(latest, at => change(at + 1)))
  var ship = Link(["SHIP", "SUBSCRIBE big 0"])
  ship.expect_lines(["OK", "OK big {latest}"])
  for _ in 0..window { _ = ship.next_line() }
  _ = tasks.sleep(3s)
  ship.acknowledge(window)
  last = min(latest, 10_032)
  ship.expect_line("DELIVERED big 33-{last}/1~{seals[last - 1]} 33 {change(33)}")
  loop {
    ship.acknowledge(1)
    if ship.next_line().words().get(2) == "{latest}~{seals[latest - 1]}" { return }
  }
}

// Whatever the broker has accepted, it can still serve, even after a restart.
fn check_full_broker(memory: Setting, folder: Literal, at_least: Int) {
  var latest = 0
  broker.with_broker(memory, folder, () => {
    var office = fleet.office()
    while publish(edit office, latest + 1) { latest += 1 }
    if latest < at_least { panic("the broker took only {latest} corrections") }

    office = fleet.office()  // ERR down has closed the first connection.
    if not publish(edit office, latest) { panic("a repeat was refused") }
    _ = take office
    run_slow_ship(latest)
  })

  broker.with_broker(memory, folder, () => run_slow_ship(latest))
}

fn main() {
  check_full_broker("32M", "small", at_least: 3_000)
  check_full_broker("96M", "large", at_least: 2 * feature_count)
}
