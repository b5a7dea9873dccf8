// Runs the real main on a simulated network, disk and clock, and talks to it. The tests that do so
// are in scenes/, by topic.
import server/scenarios { write_bytes }

pub const token = "0123456789abcdef0123456789abcdef"

// Starts the broker with a window of two updates, and signs in on the connection named "office".
pub fn with_broker(scenario: fn()) { with_options([], scenario) }

pub fn with_options(options: [Text], scenario: fn()) {
  var settings: List<Text> = [
    "--listen",
    "127.0.0.1:8090",
    "--window",
    "2",
    "OFFICE_TOKENS=shore:{token}",
  ]
  settings.extend(options)
  scenarios.run(main, settings: settings.map(it => it[..]), () => {
    sign_in("office")
    scenario()
  })
}

// Writes to the named connection, which stays open, and returns the lines that come back.
pub fn exchange(connection: Str, text: Str) -> List<Text> {
  write_bytes(connection, text, 200ms).bytes().utf8_lossy().lines().map(reply => copy reply)
}

pub fn send(connection: Str, line: Str) -> List<Text> { exchange(connection, "{line}\n") }
pub fn receive(connection: Str) -> List<Text> { exchange(connection, "") }

// Sends each line once the last one has been answered, and returns all that comes back.
pub fn send_in_turn(connection: Str, lines: [Str]) -> List<Text> {
  lines.flat_map(line => send(connection, line))
}

pub fn sign_in(connection: Str) { expect send(connection, "OFFICE {token}") == ["OK"] }

// Publishes changes in one burst, with numbers from `first` on.
pub fn publish(chart_name: Str, first: Int, changes: [Text]) {
  requests = List.filled_by(changes.size, i => "PUBLISH {chart_name} {first + i} {changes[i]}")
  expect send("office", requests.join("\n"))
    == List.filled_by(changes.size, i => "OK {chart_name} {first + i}")
}

// Publishes a chart's whole log, in bursts that are short enough for one exchange each.
pub fn publish_log(chart_name: Str, changes: [Text]) {
  for start in 0..changes.size by 20 {
    publish(chart_name, start + 1, changes[start..].first_items(20))
  }
}
