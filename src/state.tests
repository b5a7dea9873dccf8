// The rule is proved, but so would a weaker one be. So these break it on purpose.
import ./chart { Position }
import ./model

const buoy: Feature = Feature {
  position: Position { latitude: 51, longitude: 1 },
  description: "buoy",
  references: [],
}

// Returns whether the rules allow this edit of a state that has one correction.
fn is_allowed(change: fn(edit State) fails Rejection) -> Bool {
  var before = State()
  before.publish("dover", 1, Change { feature: "b1", action: :add(buoy) })
  var after = copy before, tx = saved_state.fake_tx("", Moment.epoch())
  change(edit after)
  saved_state.run_rules(before, after, edit tx)
  tx.broken_rule is none
}

test "a correction may be added, but a published one is never changed or removed" {
  removal = Change { feature: "b1", action: :remove }
  expect is_allowed((edit state) => state.publish("dover", 2, removal))
  expect not is_allowed((edit state) => state.corrections.remove(("dover", 1)))
  expect not is_allowed((edit state) => {
    state.corrections.put(("dover", 1), Correction { change: removal, before: buoy })
  })
}

// The proof of this takes the store's word for how a walk goes.
test "a slice has just its own chart's corrections, in the order of their numbers" {
  var state = State()
  chart_names: List<Name> = ["dove", "dover", "dover2"]
  for chart_name in chart_names {
    for number in 1..=300 {
      state.publish(chart_name, number, Change {
        feature: "{chart_name}{number}",
        action: :add(buoy),
      })
    }
  }

  (first, last) = each((1, 1), (1, 300), (9, 11), (255, 257), (300, 300))
  expect state.corrections_between("dover", first, last).map(it => it.change.feature)
    == List.filled_by(last - first + 1, at => "dover{first + at}")
}

test "each chart has the model's seals, both as it's published and once it's loaded again" {
  var state = State()
  chart_names: List<Name> = ["dove", "dover", "dover2"]
  count = each(1, 8, 9, 255, 256, 257, 4_000)
  for number in 1..=count {
    for chart_name in chart_names {
      change = Change { feature: "{chart_name}{number}", action: :add(buoy) }

      // Neither a repeat nor a rejected correction leaves a mark.
      expect state.publish(chart_name, number, Change { ..change, action: :remove }) fails :missing
      for _ in 0..2 { state.publish(chart_name, number, change) }
    }
  }

  var loaded = State { ..copy state, seals: SealBook() }
  for batch in loaded.batches() { loaded.book_seals(batch) }
  for chart_name in chart_names {
    wanted = model.seals(List.filled_by(count, at => "ADD {chart_name}{at + 1} 51 1 - buoy"))
    expect List.filled_by(count, at => "{state.seal(chart_name, at + 1)}") == wanted
    expect List.filled_by(count, at => "{loaded.seal(chart_name, at + 1)}") == wanted

    // A seal that isn't in the book is just as right, but takes a walk through the log.
    for book in [copy state.seals, copy loaded.seals] {
      expect (book.find(chart_name, count) is none) == (count <= max_unbooked)
    }
  }
}
