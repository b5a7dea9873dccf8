// Has the built broker quote a long log, while the office and other ships go about their work.
import tasks
import ./support/big_chart { make_history, run_busy_office }
import ./support/broker
import ./support/fleet { Link, buoys }

const window = 32

// Takes the whole log in folds of that length, and returns how many updates and bytes that was.
fn run_folding_ship(history: [Text], seals: [Text], limit: Int, cap: Str) -> (Int, Int) {
  var ship = Link(["SHIP", "FOLD {limit}", "ALLOW {cap}", "SUBSCRIBE big 0"])
  ship.expect_lines(["OK", "OK", "OK", "OK big {history.size}"])
  var updates = 0, bytes = 0
  loop {
    line = ship.take_update()
    updates += 1
    bytes += line.size + 1
    if line.words().get(2) == "{history.size}~{seals[history.size - 1]}" { break }
  }

  (updates, bytes)
}

// Makes 400 requests while its chart is held, and returns when the last was answered.
fn run_held_ship(history: [Text]) -> MonotonicTime {
  var ship = Link(["SHIP", "FOLD 10000", "ALLOW 1000", "SUBSCRIBE big 0"])
  ship.expect_lines(["OK", "OK", "OK", "OK big {history.size}"])
  ship.expect_held("big")
  for _ in 0..400 {
    ship.send(["ROUTE big"])
    ship.expect_line("OK")
  }

  Clock.monotonic()
}

// If the others had to wait out each quote, or each of its folds, neither the office nor a ship
// that takes 11,000 folds could finish before a ship that asks for 200 quotes. Nor could a
// held ship, if its chart were folded again for each of its requests.
fn run_quotes_beside_others(history: [Text], seals: [Text], limit: Int) {
  (updates, bytes) = run_folding_ship(history, seals, limit, "ALL")
  if run_folding_ship(history, seals, limit, "{bytes}") != (updates, bytes) {
    panic("a ship that allowed just enough got something else")
  }

  quote = "OK big {history.size} {updates} {bytes}"
  (quotes_done, office_done, ship_done, held_done) = tasks.all(
    () => {
      var ship = Link(["SHIP", "FOLD {limit}"] + List.filled(200, "QUOTE big 0"))
      ship.expect_lines(["OK", "OK"])
      for _ in 0..200 { ship.expect_line(quote) }
      Clock.monotonic()
    },
    () => run_busy_office(history),
    () => {
      _ = run_folding_ship(history, seals, 1, "ALL")
      Clock.monotonic()
    },
    () => run_held_ship(history),
  )

  if office_done > quotes_done { panic("the office had to wait for the quotes") }
  if ship_done > quotes_done { panic("a ship had to wait for the quotes") }
  if held_done > quotes_done { panic("a held ship's requests were slow") }
}

// Takes the whole log in short lines, with just enough allowed. Sending SHORT OFF once the first
// fold is paid for can't cost it that fold, and those after it are held.
fn run_short_ship(history: [Text], seals: [Text]) {
  lines = List.filled_by(10_000, at => {
    bookmark = match at {
      0 => "1-10000/1~{seals[9_999]}"
      9_999 => "10000~{seals[9_999]}"
      else => "/{at + 1}"
    }

    "D big {bookmark} {at + 1} {history[at]}"
  })

  last_line = "C big 11000~{seals[10_999]} 10001-11000"
  bytes = lines.sum(line => line.size + 1) + last_line.size + 1
  var ship =
    Link(["SHIP", "SHORT ON", "FOLD 10000", "QUOTE big 0", "ALLOW {bytes}", "SUBSCRIBE big 0"])
  ship.expect_lines(["OK", "OK", "OK", "OK big 11000 10001 {bytes}", "OK", "OK big 11000"])

  ship.expect_lines(lines[..window])
  ship.send(["SHORT OFF"])
  ship.acknowledge(window)
  ship.expect_line("OK")
  for line in lines[window..] {
    ship.expect_line(line)
    ship.acknowledge(1)
  }

  ship.expect_line("HELD big {last_line.size + 1 + "ANCELED".size}")
  ship.send(["SHORT ON"])
  ship.expect_lines(["OK", last_line])
}

// The ship asks again and again while the office adds 1,000 buoys to 3,000. In folds of one, each
// quote takes many turns, and has to be of just the corrections up to the number in its reply.
fn run_quotes_while_publishing() {
  changes = buoys(4_000)
  seals = broker.seals(changes)
  sizes = List.filled_by(changes.size, at => {
    "DELIVERED c {at + 1}~{seals[at]} {at + 1} {changes[at]}\n".size
  })

  var office = fleet.office()
  office.publish("c", 1, changes[..3_000])
  _ = tasks.all(
    () => for at in 3_000..changes.size { office.publish("c", at + 1, [changes[at]]) },
    () => quote_until_complete(sizes),
  )
}

fn quote_until_complete(line_sizes: [Int]) {
  var ship = fleet.ship(["FOLD 1"]), latest = 0
  while latest < line_sizes.size {
    ship.send(["QUOTE c 0"])
    reply = ship.next_line()
    latest = reply.words().get(2)?.to_int() else panic("a quote got {reply}")
    if reply != "OK c {latest} {latest} {line_sizes[..latest].sum()}" { panic("{reply} is wrong") }
  }
}

fn main() {
  history = make_history()
  seals = broker.seals(history)
  broker.with_broker("2G", "data", () => {
    var office = fleet.office()
    office.publish("big", 1, history)
    for limit in [1, 10_000] { run_quotes_beside_others(history, seals, limit) }
    run_short_ship(history, seals)
    run_quotes_while_publishing()
  })
}
