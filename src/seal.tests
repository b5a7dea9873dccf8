// Returns the seal after each of these changes.
fn seals_after(changes: [Str]) -> List<Seal> {
  var digest = Digest(), seals = List<Seal>()
  for text in changes {
    digest = digest.followed_by(protocol.parse_change(text))
    seals.push(unpack(digest.packed_seal()))
  }

  seals
}

// These were worked out with another language's SHA-256. Ships have saved seals like them, so don't
// edit them to pass.
test "the seals that saved bookmarks count on never change" {
  expect seals_after([
    "ADD b1 51.1 1.3 - red buoy",
    "ADD w1 -90 180 - wreck",
    "ADD l1 0 -0.000001 w1,b1 bouée Fl.R.4s",
    "MOVE b1 51.123456 -1",
    "ALTER w1 wreck, dangerous",
    "REMOVE l1",
  ]) == ["agjxj4", "l7ld39", "6z06sw", "1ws7mz", "ozjhbe", "pxdot1"]
  expect seals_after(["ADD b1737 0 0 - buoy"]) == ["00q9vy"]
}

test "spellings of the same change have the same seal" {
  expect seals_after(["ADD  b1 51.100 -0.0 -  red \t buoy ", "MOVE b1 051 1.000000"])
    == seals_after(["ADD b1 51.1 0 - red buoy", "MOVE b1 51 1"])
}

test "every part of a correction counts, in its own seal and in those after it" {
  changes = [
    "ADD l1 1 2 a,b red light",
    "ADD L1 1 2 a,b red light",
    "ADD l1 1.000001 2 a,b red light",
    "ADD l1 1 2.000001 a,b red light",
    "ADD l1 -1 2 a,b red light",
    "ADD l1 2 1 a,b red light",
    "ADD l1 1 2 b,a red light",
    "ADD l1 1 2 a,b,b red light",
    "ADD l1 1 2 ab red light",
    "ADD l1 1 2 a b red light",
    "ADD l1 1 2 - a,b red light",
    "ADD l1 1 2 a,b red night",
    "ADD l1 1 2 a,b redlight",
    "MOVE l1 1 2",
    "MOVE l2 1 2",
    "MOVE l1 1.000001 2",
    "MOVE l1 1 2.000001",
    "ALTER l1 1 2",
    "ALTER l1 1 3",
    "ALTER l2 1 2",
    "REMOVE l1",
    "REMOVE l2",
  ]
  seals = changes.flat_map(change => seals_after([change, "REMOVE b1", "REMOVE b2"]))
  expect Set.of(seals).size == 3 * changes.size
}

test "the order of corrections counts" {
  expect seals_after(["REMOVE a", "REMOVE b"])[1] != seals_after(["REMOVE b", "REMOVE a"])[1]
}
