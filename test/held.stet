// Checks that ships which are held on a long chart don't hold up the office or another ship.
import tasks
import ./support/broker
import ./support/fleet { Link, buoy, buoys }
import ./support/timing { expect_as_quick, expect_in_time }

const dover_size = 9_000

// Each ship subscribes to the chart with the requests that it's given, and is held.
fn held_ships(chart_name: Str, count: Size, requests: fn(Int) -> List<Text>) -> List<Link> {
  List.filled_by(count, at => {
    var ship = fleet.ship(["FOLD 10000"] + requests(at))
    ship.expect_held(chart_name)
    ship
  })
}

// If a ship had been sent anything, that would come before the reply.
fn expect_silence(take ships: List<Link>) {
  for edit ship in ships {
    ship.send(["ROUTE"])
    ship.expect_line("OK")
  }
}

// Another ship fetches calais, while the office publishes one of these to dover each second.
fn check_other_ship(what: Str, first: Int, changes: [Text]) {
  var office = fleet.office()
  _ = tasks.all(
    () => for at, change in changes {
      office.publish("dover", first + at, [change])
      _ = tasks.sleep(1s)
    },
    () => {
      _ = tasks.sleep(200ms)
      start = Clock.monotonic()
      var ship = fleet.ship(["FOLD 10000", "SUBSCRIBE calais 0"])
      for _ in 0..10_000 { _ = ship.take_update() }
      expect_in_time(what, start, [Clock.monotonic()])
    },
  )
}

// The last buoy is removed, and that's just enough for a ship that was one byte short.
fn check_chart_goes() {
  var ship = fleet.ship(["FOLD 10000"]), office = fleet.office()
  ship.send(["QUOTE dover 0", "ALLOW 554668", "SUBSCRIBE dover 0"])
  ship.expect_lines(["OK dover 9000 9000 554669", "OK", "OK dover 9000", "HELD dover 554669"])

  office.publish("dover", 9_001, ["REMOVE f8999"])
  start = Clock.monotonic()
  var bytes = 0
  for _ in 0..9_000 { bytes += ship.take_update().size + 1 }
  if bytes != 554_651 { panic("the chart took {bytes} bytes") }
  expect_in_time("a chart that fits", start, [Clock.monotonic()])
}

fn check_fleet() {
  var office = fleet.office()
  office.publish("dover", 1, buoys(dover_size))
  office.publish("calais", 1, buoys(10_000))

  // Half of them have the same bookmark, and half have different ones.
  ships = held_ships("dover", 1_000, at => ["ALLOW 50000", "SUBSCRIBE dover {at * (at % 2)}"])
  check_chart_goes()
  check_other_ship("calais", 9_002, List.filled_by(3, at => buoy(dover_size + at)))
  expect_silence(ships)
}

// What the office does to the held chart.
type Edit = add | move | remove | churn

fn change(edit_kind: Edit, size: Size, at: Size) -> Text {
  match edit_kind {
    :add => buoy(size + at)
    :move => "MOVE f{at} 52 2"
    :remove => if at % 2 == 0 { "REMOVE f{at}" } else { "ALTER f{at} {"d".repeat(200)}" }
    :churn => if at % 2 == 0 { buoy(size) } else { "REMOVE f{size}" }
  }
}

// The chart has `size` buoys, and the ships allow that percentage of it, less 100 bytes.
data Situation { size: Size, percent: Int, edit_kind: Edit }

// Returns how long 200 corrections in a row take, with that many ships held.
fn time_office(situation: Situation, ship_count: Size, chart_name: Str) -> Duration {
  Situation { size, percent, edit_kind } = situation
  var office = fleet.office(), asker = fleet.ship([])
  office.publish(chart_name, 1, buoys(size))
  asker.send(["QUOTE {chart_name} 0"])
  bytes = asker.next_line().cut_last(' ').1?.to_int() else panic("that's no quote")
  requests: List<Text> = ["ALLOW {bytes * percent / 100 - 100}", "SUBSCRIBE {chart_name} 0"]
  ships = held_ships(chart_name, ship_count, _ => requests)
  time = timing.time(
    () => for at in 0..200 {
      office.publish(chart_name, size + at + 1, [change(edit_kind, size, at)])
    }
  )

  expect_silence(ships)
  time
}

// However long the chart is, however nearly it fits, and however it's corrected.
fn check_office() {
  var situations: List<Situation> = [Situation { size: 10_001, percent: 99, edit_kind: :add }]
  for size in [200, 2_900] {
    for percent in [30, 100] {
      for edit_kind in Edit.all { situations.push(Situation { size, percent, edit_kind }) }
    }
  }

  for at, situation in situations {
    expect_as_quick(
      "{situation}",
      attempt => time_office(Situation { ..situation, size: 200 }, 0, "free{at}-{attempt}"),
      attempt => time_office(situation, 200, "held{at}-{attempt}"),
    )
  }
}

// These ships are so near to fitting that each correction has to be looked into.
fn check_near_fleet() {
  ships = held_ships("dover", 500, _ => ["ALLOW 554000", "SUBSCRIBE dover 0"])
  check_other_ship("calais, behind ships that nearly fit", 9_005, ["MOVE f1 52 2", "MOVE f2 52 2"])
  expect_silence(ships)
}

fn main() {
  broker.with_broker("4G", "office", check_office)
  broker.with_broker("4G", "fleet", () => {
    check_fleet()
    check_near_fleet()
  })
}
