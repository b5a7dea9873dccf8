// A fleet comes back after an outage to long charts, each of which folds to a line or two.
import tasks
import ./fleet { Link, chart_of, subscriptions }
import ./timing { expect_in_time }

pub const ship_count = 1_000
pub const wreck = "ADD w 51 1 - wreck"

// Gives each chart 10,000 corrections: these, and then moves of the buoy b.
pub fn publish_long_charts(charts: [Text], additions: [Text]) {
  changes = additions + List.filled_by(10_000 - additions.size, at => "MOVE b 51.{at} 1")
  _ = tasks.map(charts, name => {
    var office = fleet.office()
    office.publish(name, 1, changes)
  })
}

// When a ship had the wreck, and how many updates came before it.
data Arrival { time: MonotonicTime, after: Size }

// Takes the wreck, and at least `count` of the later charts, which have to come in order.
fn run_ship(next: Str, charts: [Text], count: Size) -> Arrival {
  var ship = Link(
    ["SHIP", "FOLD 10000", fleet.route([copy next] + charts)] + subscriptions([copy next] + charts)
  )
  var arrival: Arrival? = none, received = 0
  loop {
    if arrival is some(it) and received >= count { return it }
    line = ship.take_update()
    if line == "DELIVERED {next} 1~pvydbi 1 {wreck}" {
      arrival = Arrival { time: Clock.monotonic(), after: received }
    } else {
      if chart_of(line) != charts[received] { panic("{line} came out of order") }
      received += 1
    }
  }
}

// The office adds a wreck to the first chart on the route, that long after the ships connect.
pub fn check_wreck_during(next: Str, charts: [Text], delay: Duration, count: Size) {
  var office = fleet.office()
  (confirmed, arrivals) = tasks.all(
    () => {
      _ = tasks.sleep(delay)
      office.publish(next, 1, [wreck])
      Clock.monotonic()
    },
    () => tasks.map_index(ship_count, _ => run_ship(next, charts, count)),
  )

  expect_in_time("the wreck", confirmed, arrivals.map(it => it.time))
}

// That chart has its wreck already.
pub fn check_wreck_before(next: Str, charts: [Text], count: Size) {
  start = Clock.monotonic()
  arrivals = tasks.map_index(ship_count, _ => run_ship(next, charts, count))
  if arrivals.any(it => it.after > 0) { panic("the wreck wasn't first") }
  expect_in_time("the earlier wreck", start, arrivals.map(it => it.time))
}
