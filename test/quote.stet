// Has the built broker quote a long log, while the office and other ships go about their work.
import net
import tasks
import server/listener
import ./support/big_chart { make_history, publish, run_busy_office }
import ./support/broker { expect_line, next_line }

const window = 32

// Takes the whole log in folds of that length, and returns how many updates and bytes that was.
fn run_folding_ship(
  port: net.Port,
  history: [Text],
  seals: [Text],
  limit: Int,
  cap: Str,
) -> (Int, Int) {
  socket = net.connect("127.0.0.1", port)
  var ship = listener.wrap_outgoing(socket.id(), 1m)
  ship.send("SHIP\nFOLD {limit}\nALLOW {cap}\nSUBSCRIBE big 0\n")
  for reply in ["OK", "OK", "OK", "OK big {history.size}"] { expect_line(edit ship, reply) }
  var updates = 0, bytes = 0
  loop {
    line = next_line(edit ship)
    if line.starts_with("HELD") { panic("a ship that allowed {cap} got {line}") }
    updates += 1
    bytes += line.size + 1
    if line.words().get(2) == "{history.size}~{seals[history.size - 1]}" { break }
    ship.send("ACK 1\n")
  }

  (updates, bytes)
}

// Makes 400 requests while its chart is held, and returns when the last was answered.
fn run_held_ship(port: net.Port, history: [Text]) -> MonotonicTime {
  socket = net.connect("127.0.0.1", port)
  var ship = listener.wrap_outgoing(socket.id(), 1m)
  ship.send("SHIP\nFOLD 10000\nALLOW 1000\nSUBSCRIBE big 0\n")
  for reply in ["OK", "OK", "OK", "OK big {history.size}"] { expect_line(edit ship, reply) }
  if not next_line(edit ship).starts_with("HELD big ") { panic("the chart wasn't held") }
  for _ in 0..400 {
    ship.send("ROUTE big\n")
    expect_line(edit ship, "OK")
  }

  Clock.monotonic()
}

// If the others had to wait out each quote, or each of its folds, neither the office nor a ship
// that takes 11,000 folds could finish before a ship that asks for 200 quotes. Nor could a
// held ship, if its chart were folded again for each of its requests.
fn run_quotes_beside_others(port: net.Port, history: [Text], seals: [Text], limit: Int) {
  (updates, bytes) = run_folding_ship(port, history, seals, limit, "ALL")
  if run_folding_ship(port, history, seals, limit, "{bytes}") != (updates, bytes) {
    panic("a ship that allowed just enough got something else")
  }

  quote = "OK big {history.size} {updates} {bytes}"
  socket = net.connect("127.0.0.1", port)
  (quotes_done, office_done, ship_done, held_done) = tasks.all(
    () => {
      var ship = listener.wrap_outgoing(socket.id(), 1m)
      ship.send("SHIP\nFOLD {limit}\n" + "QUOTE big 0\n".repeat(200))
      for _ in 0..2 { expect_line(edit ship, "OK") }
      for _ in 0..200 { expect_line(edit ship, quote) }
      Clock.monotonic()
    },
    () => run_busy_office(port, history),
    () => {
      _ = run_folding_ship(port, history, seals, 1, "ALL")
      Clock.monotonic()
    },
    () => run_held_ship(port, history),
  )

  if office_done > quotes_done { panic("the office had to wait for the quotes") }
  if ship_done > quotes_done { panic("a ship had to wait for the quotes") }
  if held_done > quotes_done { panic("a held ship's requests were slow") }
}

// Takes the whole log in short lines, with just enough allowed. Sending SHORT OFF once the first
// fold is paid for can't cost it that fold, and those after it are held.
fn run_short_ship(port: net.Port, history: [Text], seals: [Text]) {
  lines = List.filled_by(10_000, at => {
    bookmark = match at {
      0 => "1-10000/1~{seals[9_999]}"
      9_999 => "10000~{seals[9_999]}"
      else => "/{at + 1}"
    }

    "D big {bookmark} {at + 1} {history[at]}"
  })

  last_line = "C big 11000~{seals[10_999]} 10001-11000"
  bytes = lines.sum(line => line.size + 1) + last_line.size + 1
  socket = net.connect("127.0.0.1", port)
  var ship = listener.wrap_outgoing(socket.id(), 1m)
  ship.send("SHIP\nSHORT ON\nFOLD 10000\nQUOTE big 0\nALLOW {bytes}\nSUBSCRIBE big 0\n")
  for reply in ["OK", "OK", "OK", "OK big 11000 10001 {bytes}", "OK", "OK big 11000"] {
    expect_line(edit ship, reply)
  }

  for line in lines[..window] { expect_line(edit ship, line) }
  ship.send("SHORT OFF\nACK {window}\n")
  expect_line(edit ship, "OK")
  for line in lines[window..] {
    expect_line(edit ship, line)
    ship.send("ACK 1\n")
  }

  expect_line(edit ship, "HELD big {last_line.size + 1 + "ANCELED".size}")
  ship.send("SHORT ON\n")
  for line in ["OK", last_line] { expect_line(edit ship, line) }
}

fn main() {
  port = broker.port()
  history = make_history()
  seals = broker.seals(history)
  broker.with_broker("2G", "data", () => {
    publish(port, history)
    for limit in [1, 10_000] { run_quotes_beside_others(port, history, seals, limit) }
    run_short_ship(port, history, seals)
  })
}
