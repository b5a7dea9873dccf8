// What the ships in several scenes do with their updates.
import server/scenarios { wait }
import ../main { exchange, send }
import ../model { ShipChart }

pub fn bookmark_of(line: Str) -> Text { line.words().list()[2] }

// Returns the updates among these lines and all that follow, and acknowledges each promptly.
pub fn take_updates(connection: Str, first_lines: [Text]) -> List<Text> {
  var updates = List<Text>(), lines = copy first_lines
  loop {
    lines.retain(line => not line.starts_with("OK") and not line.starts_with("HELD"))
    if lines.is_empty() { return updates }
    updates.extend(lines)
    lines = send(connection, "ACK {lines.size}")
  }
}

// Subscribes from the ship's bookmark, and takes `delay` over each acknowledgment.
pub fn follow(edit ship: ShipChart, connection: Str, delay: Duration, rounds: Int) {
  var lines = send(connection, "SHIP\nSUBSCRIBE dover {ship.bookmark}")
  for _ in 0..rounds {
    updates = lines.filter(line => not line.starts_with("OK") and not line.starts_with("ERR"))
    for line in updates { ship.receive(line) }
    wait(delay)
    lines = exchange(connection, if updates.is_empty() { "" } else { "ACK {updates.size}\n" })
  }
}

// Returns the ship as it was after each update, from a blank chart until it had them all.
pub fn each_stage(connection: Str, latest: Int, delay: Duration) -> List<ShipChart> {
  var ship = ShipChart {}, stages = List<ShipChart>()
  var lines = send(connection, "SHIP\nSUBSCRIBE dover 0")[2..].map(line => copy line)
  wait(delay)
  while not lines.is_empty() {
    for line in lines {
      ship.receive(line)
      stages.push(ship)
    }

    lines = send(connection, "ACK {lines.size}")
  }

  expect ship.numbers.size == latest
  stages
}
