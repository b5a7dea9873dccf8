// Times the built broker with ships that have 1,000 charts each, against ships that have one.
import tasks
import ./support/broker
import ./support/fleet { Link, buoy, buoys, chart_of, expect_as_quick, names, subscriptions }

const chart_count = 1_000

// Adds a buoy to each of these charts in turn, and waits for each OK.
fn correct(charts: [Text]) {
  var office = fleet.office(), numbers = Map<Text, Int>()
  for at, name in charts {
    numbers.increment(name)
    office.publish(name, numbers[name], [buoy(at)])
  }
}

// Returns how long it takes to correct those charts, and for every ship to get the wanted updates.
fn time_publishing(take ships: List<Link>, corrected: [Text], wanted: [Text]) -> Duration {
  fleet.time(() => {
    _ = tasks.all(
      () => tasks.each(edit ships, (_, ship) => {
        sent = wanted.map(_ => chart_of(ship.take_update()))
        if sent.sorted() != wanted.sorted() { panic("a ship got the wrong updates") }
      }),
      () => correct(corrected) catch e { panic("the office failed: {e}") },
    )
  })
}

fn time_fleet(charts: [Text]) -> Duration {
  corrected = List.filled_by(chart_count, at => copy charts[at % charts.size])
  time_publishing(List.filled_by(300, _ => fleet.ship(subscriptions(charts))), corrected, corrected)
}

fn time_fetching(charts: [Text], route: [Text]) -> Duration {
  fleet.time(() => {
    var ship = Link(["SHIP", fleet.route(route)] + subscriptions(charts)), sent = List<Text>()
    while sent.size < charts.size * 200 {
      line = broker.next_line(edit ship.connection)
      if line.starts_with("OK") { continue }
      sent.push(chart_of(line))
      ship.connection.send("ACK 1\n")
    }

    sent.dedup()
    if not route.is_empty() and sent != route { panic("the charts came out of order") }
  })
}

fn check_fetching() {
  charts = names("c", chart_count)
  var office = fleet.office()
  for name in charts { office.publish(name, 1, buoys(200)) }
  expect_as_quick(
    "fetching by a route",
    _ => time_fetching(charts, []),
    _ => time_fetching(charts, charts),
  )
}

fn main() {
  broker.with_broker("2G", "fetching", check_fetching)
  broker.with_broker("2G", "publishing", () => {
    expect_as_quick(
      "publishing to many charts",
      attempt => time_fleet(names("one{attempt}-", 1)),
      attempt => time_fleet(names("many{attempt}-", chart_count)),
    )
  })
}
