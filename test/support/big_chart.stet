// A chart named "big", with the largest corrections, and more of them than one fold takes.
import ./broker { largest_addition, name }
import ./fleet

const feature_count = 10_500

// The last 500 features are removed again.
pub fn make_history() -> List<Text> {
  var changes = List.filled_by(feature_count, i => largest_addition(i))
  for i in reverse feature_count - 500..feature_count { changes.push("REMOVE {name(i)}") }
  changes
}

// Makes 400 requests, one after another, and returns when the last was answered.
pub fn run_busy_office(history: [Text]) -> MonotonicTime {
  var office = fleet.office()
  for _ in 0..400 {
    office.send(["LATEST big"])
    office.expect_line("OK big {history.size}")
  }

  Clock.monotonic()
}
