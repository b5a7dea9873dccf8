import sim
import ./model { Model }
import ./protocol
import ./state { State }

// Returns false if the change is rejected.
fn publish(edit state: State, text: Str) -> Bool {
  change = protocol.parse_change(text)
  state.publish("dover", state.latest("dover") + 1, change) catch _ { return false }
  true
}

fn fold_after(state: State, seen: Int) -> List<Update> {
  fold(state.corrections_between("dover", seen + 1, state.latest("dover")), seen + 1)
}

// Folds `queue` for a ship that has applied `seen`.
fn folded(seen: [Str], queue: [Str]) -> List<Text> {
  var state = State()
  for text in seen + queue { expect publish(edit state, text) }
  fold_after(state, seen.size).map(update => {
    "{update.numbers} {update.change.map(change => protocol.format_change(change)) else "canceled"}"
  })
}

const buoy = "ADD b 0 0 - buoy"
const light = "ADD l 0 0 b light"

test "an empty queue stays empty" { expect folded([buoy], []) == [] }

test "amendments fold into one update, which says no more than it has to" {
  expect folded([], [buoy, "MOVE b 1 1", "ALTER b can"]) == ["[1, 2, 3] ADD b 1 1 - can"]
  expect folded([buoy], ["MOVE b 1 1", "MOVE b 2 2"]) == ["[2, 3] MOVE b 2 2"]
  expect folded([buoy], ["MOVE b 1 1", "ALTER b can", "MOVE b 0 0"]) == ["[2, 3, 4] ALTER b can"]
  expect folded([buoy], ["MOVE b 1 1", "ALTER b can"]) == ["[2, 3] REPLACE b 1 1 - can"]
  expect folded([buoy], ["MOVE b 1 1", "REMOVE b"]) == ["[2, 3] REMOVE b"]
  expect folded([buoy], ["REMOVE b", "ADD b 1 1 - buoy"]) == ["[2, 3] MOVE b 1 1"]
}

test "corrections that undo each other cancel out" {
  expect folded([], [buoy, light, "REMOVE l", "REMOVE b"]) == ["[1, 2, 3, 4] canceled"]
  expect folded([buoy], ["MOVE b 1 1", "MOVE b 0 0"]) == ["[2, 3] canceled"]
  expect folded([buoy], ["REMOVE b", buoy, light]) == ["[4] ADD l 0 0 b light", "[2, 3] canceled"]
}

test "a buoy comes before its light, however late it's amended or added again" {
  expect folded([], [buoy, light, "MOVE b 1 1"])
    == ["[1, 3] ADD b 1 1 - buoy", "[2] ADD l 0 0 b light"]
  expect folded([], ["ADD l 0 0 - light", "REMOVE l", buoy, light])
    == ["[3] ADD b 0 0 - buoy", "[1, 2, 4] ADD l 0 0 b light"]
}

test "a light is removed before its buoy, even if it came back for a while" {
  expect folded(
    [buoy, light],
    ["MOVE b 1 1", "REMOVE l", "REMOVE b", "ADD l 0 0 - light", "REMOVE l"],
  ) == ["[4, 6, 7] REMOVE l", "[3, 5] REMOVE b"]
}

test "a light shifts to its new buoy after that arrives, and before the old one goes" {
  expect folded([buoy, light], ["REMOVE l", "REMOVE b", "ADD c 0 0 - can", "ADD l 0 0 c light"])
    == ["[5] ADD c 0 0 - can", "[3, 6] REPLACE l 0 0 c light", "[4] REMOVE b"]
}

// No feature here refers to another, so any order would be safe. But a ship that saved "6-21/3"
// under an earlier release has applied exactly the first three of these. Don't edit them to pass.
test "the order that saved bookmarks count on never changes" {
  expect folded(
    [
      "ADD a 0 0 - buoy", "ADD b 0 0 - buoy", "ADD c 0 0 - buoy", "ADD d 0 0 - buoy",
      "ADD e 0 0 - buoy",
    ],
    [
      "ADD w 0 0 - wreck",
      "MOVE a 1 1",
      "REMOVE b",
      "MOVE c 1 1",
      "REMOVE e",
      "ADD z 0 0 - buoy",
      "ADD y 0 0 - buoy",
      "MOVE d 1 1",
      "REMOVE z",
      "ADD b 1 1 - buoy",
      "REMOVE a",
      "ADD e 0 0 - buoy",
      "ADD z 1 1 - buoy",
      "REMOVE e",
      "MOVE c 2 2",
      "REMOVE w",
    ],
  )
    == [
      "[9, 20] MOVE c 2 2",
      "[12] ADD y 0 0 - buoy",
      "[13] MOVE d 1 1",
      "[8, 15] MOVE b 1 1",
      "[11, 14, 18] ADD z 1 1 - buoy",
      "[10, 17, 19] REMOVE e",
      "[7, 16] REMOVE a",
      "[6, 21] canceled",
    ]
}

test "from any point in any history, a fold gives the model's chart and accounts for each number" {
  simulate(() => {
    var state = State(), charts: List<Model> = [Model {}], originals = List<Text>()
    for _ in 0..80 {
      text = model.random_change()
      var next = copy charts[charts.size - 1]
      fits = next.apply(text)
      expect publish(edit state, text) == fits
      if fits {
        charts.push(next)
        originals.push(text)
      }
    }

    for seen, start in charts {
      var ship = copy start
      updates = fold_after(state, seen)
      for update in updates {
        text = protocol.format_change(update.change else continue)
        expect ship.apply(text)
        expect not ship.has_circle()
        if update.numbers is [number] { expect text == originals[number - 1] }
      }

      unseen = originals.size - seen
      expect ship == charts[originals.size]
      expect updates.flat_map(update => update.numbers).sorted()
        == List.filled_by(unseen, i => seen + 1 + i)
      expect updates.size <= unseen
    }
  })
}
