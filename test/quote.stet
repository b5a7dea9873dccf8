// Has the built broker quote a long log, while the office and another ship go about their work.
import net
import tasks
import server/listener
import ./support/big_chart { make_history, publish, run_busy_office }
import ./support/broker { expect_line, next_line }

// Takes the whole log in folds of that length, and returns the quote that it would have been right
// to give.
fn run_folding_ship(port: net.Port, history: [Text], seals: [Text], limit: Int) -> Text {
  socket = net.connect("127.0.0.1", port)
  var ship = listener.wrap_outgoing(socket.id(), 1m)
  ship.send("SHIP\nFOLD {limit}\nSUBSCRIBE big 0\n")
  for reply in ["OK", "OK", "OK big {history.size}"] { expect_line(edit ship, reply) }
  var updates = 0, bytes = 0
  loop {
    line = next_line(edit ship)
    updates += 1
    bytes += line.size + 1
    if line.words().get(2) == "{history.size}~{seals[history.size - 1]}" { break }
    ship.send("ACK 1\n")
  }

  "OK big {history.size} {updates} {bytes}"
}

// If the others had to wait out each quote, or each of its folds, neither the office nor a ship
// that takes 11,000 folds could finish before a ship that asks for 200 quotes.
fn run_quotes_beside_others(port: net.Port, history: [Text], seals: [Text], limit: Int) {
  quote = run_folding_ship(port, history, seals, limit)
  socket = net.connect("127.0.0.1", port)
  (quotes_done, office_done, ship_done) = tasks.all(
    () => {
      var ship = listener.wrap_outgoing(socket.id(), 1m)
      ship.send("SHIP\nFOLD {limit}\n" + "QUOTE big 0\n".repeat(200))
      for _ in 0..2 { expect_line(edit ship, "OK") }
      for _ in 0..200 { expect_line(edit ship, quote) }
      Clock.monotonic()
    },
    () => run_busy_office(port, history),
    () => {
      _ = run_folding_ship(port, history, seals, 1)
      Clock.monotonic()
    },
  )

  if office_done > quotes_done { panic("the office had to wait for the quotes") }
  if ship_done > quotes_done { panic("a ship had to wait for the quotes") }
}

fn main() {
  port = broker.port()
  history = make_history()
  seals = broker.seals(history)
  broker.with_broker("2G", "data", () => {
    publish(port, history)
    for limit in [1, 10_000] { run_quotes_beside_others(port, history, seals, limit) }
  })
}
