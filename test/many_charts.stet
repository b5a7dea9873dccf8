// Times the built broker with ships that have 1,000 charts each, against ships that have one.
import tasks
import ./support/broker
import ./support/fleet { Link, buoy, buoys, chart_of, names, subscriptions }
import ./support/timing { expect_as_quick }

const chart_count = 1_000

// Adds a buoy to each of these charts in turn, and waits for each OK.
fn correct(charts: [Text]) {
  var office = fleet.office(), numbers = Map<Text, Int>()
  for at, name in charts {
    numbers.increment(name)
    office.publish(name, numbers[name], [buoy(at)])
  }
}

// Returns how long it takes to correct those charts, and for every ship to get the wanted updates.
fn time_publishing(take ships: List<Link>, corrected: [Text], wanted: [Text]) -> Duration {
  timing.time(() => {
    _ = tasks.all(
      () => tasks.each(edit ships, (_, ship) => {
        sent = wanted.map(_ => chart_of(ship.take_update()))
        if sent.sorted() != wanted.sorted() { panic("a ship got the wrong updates") }
      }),
      () => correct(corrected) catch e { panic("the office failed: {e}") },
    )
  })
}

fn time_fleet(charts: [Text]) -> Duration {
  corrected = List.filled_by(chart_count, at => copy charts[at % charts.size])
  time_publishing(List.filled_by(300, _ => fleet.ship(subscriptions(charts))), corrected, corrected)
}

fn time_fetching(charts: [Text], route: [Text]) -> Duration {
  timing.time(() => {
    var ship = Link(["SHIP", fleet.route(route)] + subscriptions(charts))
    var sent = List.filled_by(charts.size * 200, _ => chart_of(ship.take_update()))
    sent.dedup()
    if not route.is_empty() and sent != route { panic("the charts came out of order") }
  })
}

fn check_fetching() {
  charts = names("c", chart_count)
  _ = tasks.map(charts, max_tasks: 20, name => {
    var office = fleet.office()
    office.publish(name, 1, buoys(200))
  })

  expect_as_quick(
    "fetching by a route",
    _ => time_fetching(charts, []),
    _ => time_fetching(charts, charts),
  )
}

// Whether the office corrects one of the ships' charts, each in turn, or one that they don't have.
type Target = one | each | other

// Where the ships have a held chart, if they have one.
type Hold = nowhere | first | last

// That's enough for the office's corrections, and not for the long chart.
const capped: List<Text> = ["FOLD 10000", "ALLOW 30000"]

data Situation { has_route: Bool, hold: Hold, target: Target }

fn time_situation(situation: Situation, prefix: Str, size: Size) -> Duration {
  charts = names(prefix, size)
  corrected = List.filled_by(300, at => match situation.target {
    :one => copy charts[size / 2]
    :each => copy charts[at * 3 % size]
    :other => "{prefix}other"
  })

  all = match situation.hold {
    :nowhere => copy charts
    :first => ["long"] + charts
    :last => charts + ["long"]
  }

  var requests = subscriptions(charts)
  if situation.has_route { requests.insert(0, fleet.route(all)) }
  if situation.hold is not :nowhere { requests = capped + requests }
  ships = List.filled_by(30, _ => {
    var ship = fleet.ship(requests)
    if situation.hold is not :nowhere {
      ship.send(["SUBSCRIBE long 0"])
      ship.expect_line("OK long 1000")
      ship.expect_held("long")
    }

    ship
  })

  is_held_up = situation.hold is :first or (situation.hold is :last and not situation.has_route)
  is_sent = situation.target is not :other and not is_held_up
  time_publishing(ships, corrected, if is_sent { corrected[..] } else { [] })
}

// Whatever ships do with their charts, those that have nothing to send cost no time.
fn check_situations() {
  var office = fleet.office()
  office.publish("long", 1, buoys(1_000))
  for has_route in [true, false] {
    for hold in Hold.all {
      for target in Target.all {
        situation = Situation { has_route, hold, target }
        prefix = "{has_route}-{hold.name}-{target.name}"
        expect_as_quick(
          "{situation}",
          attempt => time_situation(situation, "{prefix}-a{attempt}-", 1),
          attempt => time_situation(situation, "{prefix}-b{attempt}-", chart_count - 1),
        )
      }
    }
  }
}

fn main() {
  broker.with_broker("2G", "situations", check_situations)
  broker.with_broker("2G", "fetching", check_fetching)
  broker.with_broker("2G", "publishing", () => {
    expect_as_quick(
      "publishing to many charts",
      attempt => time_fleet(names("one{attempt}-", 1)),
      attempt => time_fleet(names("many{attempt}-", chart_count)),
    )
  })
}
