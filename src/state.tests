// The rule is proved, but so would a weaker one be. So these break it on purpose.
import ./chart { Position }

const buoy: Feature = Feature {
  position: Position { latitude: 51, longitude: 1 },
  description: "buoy",
  references: [],
}

// Returns whether the rules allow this edit of a state that has one correction.
fn is_allowed(change: fn(edit State) fails Rejection) -> Bool {
  var before = State()
  before.publish("dover", 1, Change { feature: "b1", action: :add(buoy) })
  var after = copy before, tx = saved_state.fake_tx("", Moment.epoch())
  change(edit after)
  saved_state.run_rules(before, after, edit tx)
  tx.broken_rule is none
}

test "a correction may be added, but a published one is never changed or removed" {
  removal = Change { feature: "b1", action: :remove }
  expect is_allowed((edit state) => state.publish("dover", 2, removal))
  expect not is_allowed((edit state) => state.corrections.remove(("dover", 1)))
  expect not is_allowed((edit state) => {
    state.corrections.put(("dover", 1), Correction { change: removal, before: buoy })
  })
}

// The proof of this takes the store's word for how a walk goes.
test "a slice has just its own chart's corrections, in the order of their numbers" {
  var state = State()
  chart_names: List<Name> = ["dove", "dover", "dover2"]
  for chart_name in chart_names {
    for number in 1..=300 {
      state.publish(chart_name, number, Change {
        feature: "{chart_name}{number}",
        action: :add(buoy),
      })
    }
  }

  (first, last) = each((1, 1), (1, 300), (9, 11), (255, 257), (300, 300))
  expect state.corrections_between("dover", first, last).map(it => it.change.feature)
    == List.filled_by(last - first + 1, at => "dover{first + at}")
}
