// Checks that the chart which ships need next doesn't wait for their later charts' folds.
import tasks
import ./support/broker
import ./support/fleet { Link, buoys, chart_of, names, subscriptions }
import ./support/outage
import ./support/timing { expect_in_time }

// This is more than a window, so a ship's acknowledgments have to be read meanwhile.
const urgent_count = 40

// Each of the ways in which a ship can have later charts folded.
type Work = long_folds | short_folds | prices | resumes | quotes | switches

fn requests_for(work: Work, charts: [Text]) -> List<Text> {
  match work {
    :long_folds => ["FOLD 10000"] + subscriptions(charts)
    :short_folds => ["FOLD 250"] + subscriptions(charts)
    :prices | :switches => ["FOLD 10000", "ALLOW 1000000000"] + subscriptions(charts)
    :resumes => charts.map(name => "SUBSCRIBE {name} 1-10000/1")
    :quotes => charts.map(name => "QUOTE {name} 0")
  }
}

// A SHORT is about every paid fold, so one of the urgent chart's would rightly wait for it. That
// chart therefore comes in folds of one for as long as these are waiting.
fn switches() -> List<Text> {
  pair: List<Text> = ["SHORT ON", "SHORT OFF"]
  ["FOLD 1"] + List.filled(10, pair).flat_map(it => it) + ["FOLD 10000"]
}

// The urgent chart is first on the route, unless the ship only asks for it after a second.
fn run_ship(work: Work, urgent: Str, charts: [Text], asks_late: Bool) -> MonotonicTime {
  asking = [fleet.route([copy urgent] + charts), "SUBSCRIBE {urgent} 0"]
  opening = if asks_late { [fleet.route(charts)] } else { asking }
  var ship = Link(["SHIP"] + opening + requests_for(work, charts))
  if asks_late {
    _ = tasks.sleep(1s)
    ship.send(asking)
  }

  var received = 0
  while received < urgent_count {
    line = ship.take_update()
    if chart_of(line) == urgent {
      received += 1
    } else if work is :switches and line.contains("/1~") {
      ship.send(switches())
    }
  }

  Clock.monotonic()
}

fn check(work: Work, charts: [Text], asks_late: Bool) {
  urgent = "{work.name}-{asks_late}"
  var office = fleet.office()
  (confirmed, times) = tasks.all(
    () => {
      _ = tasks.sleep(if work is :switches { 3s } else { 1s })
      office.publish(urgent, 1, buoys(urgent_count))
      Clock.monotonic()
    },
    () => tasks.map_index(300, _ => run_ship(work, urgent, charts, asks_late)),
  )

  expect_in_time(urgent, confirmed, times)
}

fn main() {
  (charts, wide_charts) = (names("c", 8), names("wide", 6))
  broker.with_broker("4G", "data", () => {
    outage.publish_long_charts(charts, ["ADD b 51 1 - buoy"])
    outage.publish_long_charts(wide_charts, buoys(50) + ["ADD b 51 1 - buoy"])
  })

  // Each check has a broker of its own, since ships that have left may still have folds to come.
  for work in Work.all {
    broker.with_broker("4G", "data", () => check(work, wide_charts, asks_late: false))
  }

  broker.with_broker("4G", "data", () => check(:long_folds, charts, asks_late: true))
  broker.with_broker("4G", "data", () => outage.check_wreck_during("next", charts, 1s, count: 1))
  broker.with_broker("4G", "data", () => outage.check_wreck_before("next", charts, count: 0))
}
