// A chart that doesn't fit a ship's allowance is held.
import server/scenarios { wait }
import ../main { publish, receive, send, send_in_turn }
import ../model
import ./examples {
  dover, interrupt_a_paid_fold, short_fold, short_wreck_line, two_moves, whole_fold, with_dover,
  wreck, wreck_line,
}
import ./ships { take_updates }

with scenarios

// ## Being held

test "a fold is held until all of it fits, and its chart is named once for each hold" {
  with_dover(32, () => {
    expect send("ship", "FOLD 10000\nALLOW 216\nSUBSCRIBE dover 0")
      == ["OK", "OK", "OK dover 6", "HELD dover 217"]
    expect send("ship", "ALLOW 217") == ["OK"] + whole_fold
    publish("dover", 7, ["MOVE b1 51.12 1.3"])
    expect receive("ship") == ["HELD dover 45"]
    publish("dover", 8, ["MOVE b1 51.13 1.3"])
    expect receive("ship") == []
    expect send("ship", "ALLOW ALL") == ["OK", two_moves]
  })
}

test "an unfolded correction has to fit too, and HELD takes no ACK" {
  with_dover(32, () => {
    expect send("ship", "ALLOW 120\nSUBSCRIBE dover 0")
      == ["OK", "OK dover 6"] + model.delivered("dover", dover)[..2] + ["HELD dover 61"]
    expect send("ship", "ACK 3") == ["ERR unsent"]
  })
}

test "without FOLD, allowing what was quoted gets only part of a chart" {
  with_dover(32, () => {
    expect send("ship", "QUOTE dover 0") == ["OK dover 6 4 217"]
    expect send("ship", "ALLOW 217\nSUBSCRIBE dover 0")
      == ["OK", "OK dover 6"] + model.delivered("dover", dover)[..3] + ["HELD dover 51"]
    expect send("ship", "ACK 3") == []
  })
}

// ## The charts behind it

test "nothing behind a held chart is begun, until the route changes" {
  with_dover(32, () => {
    publish("calais", 1, [wreck])
    expect send_in_turn("ship", [
      "FOLD 10000\nROUTE dover calais\nALLOW 100",
      "SUBSCRIBE dover 0\nSUBSCRIBE calais 0",
    ]) == ["OK", "OK", "OK", "OK dover 6", "OK calais 1", "HELD dover 217"]
    expect send("ship", "ROUTE calais dover") == ["OK", wreck_line]
  })
}

test "a new correction passes a held chart only while the route puts it first" {
  with_dover(32, () => {
    expect send(
      "ship",
      "FOLD 10000\nALLOW 100\nROUTE dover calais\nSUBSCRIBE dover 0\nSUBSCRIBE calais 0",
    ) == ["OK", "OK", "OK", "OK dover 6", "OK calais 0", "HELD dover 217"]
    expect send("ship", "ROUTE calais dover") == ["OK"]
    publish("calais", 1, ["ADD w 51 1 - wreck"])
    expect receive("ship") == ["DELIVERED calais 1~pvydbi 1 ADD w 51 1 - wreck"]

    expect send("ship", "ACK 1\nROUTE") == ["OK"]
    publish("calais", 2, ["REMOVE w"])
    expect receive("ship") == []
    expect send("ship", "ROUTE calais") == ["OK", "DELIVERED calais 2~zo5ew4 2 REMOVE w"]
  })
}

test "off the route, a held chart keeps its turn, whichever was subscribed to first" {
  with_dover(32, () => {
    (first, second) = each(("dover", "calais"), ("calais", "dover"))
    expect send("ship", "FOLD 10000\nALLOW 100\nSUBSCRIBE {first} 0\nSUBSCRIBE {second} 0").last()
      == "HELD dover 217"
    publish("calais", 1, [wreck])
    expect receive("ship") == []
    expect send("ship", "ALLOW 270") == ["OK"] + whole_fold + [wreck_line]
  })
}

test "a paid fold is finished behind a held chart, which goes once enough of it cancels out" {
  with_dover(1, () => {
    interrupt_a_paid_fold()
    expect send("ship", "ACK 1") == ["HELD calais 53", whole_fold[1]]
    expect send_in_turn("ship", ["ACK 1", "ACK 1", "ACK 1"]) == whole_fold[2..]
    publish("calais", 2, ["REMOVE r1"])
    expect receive("ship") == ["CANCELED calais 2~l9x2rr 1-2"]
  })
}

// ## Going

test "a held chart goes when a new FOLD makes it fit, and a quote ignores the allowance" {
  with_dover(32, () => {
    expect send("ship", "FOLD 10000\nALLOW 62\nSUBSCRIBE dover 0").last() == "HELD dover 217"
    expect send("ship", "QUOTE dover 0") == ["OK dover 6 4 217"]
    expect send("ship", each("FOLD 1", "FOLD OFF"))
      == ["OK", model.delivered("dover", dover)[0], "HELD dover 54"]
  })
}

test "a held fold that's full takes in no more corrections, until the ship asks for longer ones" {
  with_dover(32, () => {
    expect send("ship", "FOLD 6\nALLOW 200\nSUBSCRIBE dover 0")
      == ["OK", "OK", "OK dover 6", "HELD dover 217"]
    publish("dover", 7, ["REMOVE l1"])
    expect receive("ship") == []
    expect send("ship", "FOLD 7") == [
      "OK",
      "DELIVERED dover 1-7/1~2k7jar 1 ADD varne 51.02 1.4 - light vessel",
      "FOLDED dover 1-7/2~2k7jar 2,5 ADD b1 51.11 1.3 - red buoy",
      "CANCELED dover 7~2k7jar 3-4,6-7",
    ]
  })
}

test "a held correction goes when the ship turns slow, if its fold then fits" {
  with_dover(32, () => {
    publish("calais", 1, [wreck, "REMOVE r1"])
    expect send("ship", "ALLOW 70\nSUBSCRIBE dover 5\nSUBSCRIBE calais 0")[3..]
      == ["DELIVERED dover 6~i9t4so 6 REMOVE w1", "HELD calais 53"]
    wait(2s)
    expect receive("ship") == ["CANCELED calais 2~l9x2rr 1-2"]
  })
}

test "a held chart goes as soon as its short lines fit, and HELD gives their size" {
  with_dover(32, () => {
    expect send("ship", "FOLD 10000\nALLOW 169\nSUBSCRIBE dover 0")
      == ["OK", "OK", "OK dover 6", "HELD dover 217"]
    expect send("ship", "SHORT ON") == ["OK"] + short_fold
    expect send("other", "SHIP\nSHORT ON\nFOLD 10000\nALLOW 168\nSUBSCRIBE dover 0")
      == ["OK", "OK", "OK", "OK", "OK dover 6", "HELD dover 169"]

    // A switch doesn't have it named again.
    expect send_in_turn("other", ["SHORT OFF", "ALLOW 216"]) == ["OK", "OK", "HELD dover 217"]
  })
}

test "SHORT ON gives back what a paid fold no longer needs, so that a held chart goes" {
  with_dover(1, () => {
    interrupt_a_paid_fold()
    expect send("ship", "ACK 1") == ["HELD calais 53", whole_fold[1]]
    expect send("ship", "SHORT ON\nACK 1") == ["OK", short_wreck_line]
    expect send_in_turn("ship", ["ACK 1", "ACK 1", "ACK 1"]) == short_fold[2..]
  })
}

// ## Being named again

test "a chart that has gone is named again when it's next held" {
  with_dover(32, () => {
    expect send(
      "ship",
      "FOLD 10000\nALLOW 169\nROUTE dover calais\nSUBSCRIBE dover 0\nSUBSCRIBE calais 0",
    ) == ["OK", "OK", "OK", "OK dover 6", "OK calais 0", "HELD dover 217"]
    expect send("ship", "SHORT ON") == ["OK"] + short_fold
    expect send("ship", "ACK 4") == []
    publish("dover", 7, ["ADD w2 51.2 1.5 - wreck"])
    expect receive("ship") == ["HELD dover 43"]
    publish("calais", 1, ["ADD w 51 1 - wreck"])
    publish("dover", 8, ["ADD w3 51.3 1.6 - wreck"])
    expect receive("ship") == []
    expect send("ship", "ALLOW ALL") == [
      "OK",
      "D dover 7-8/1~1xq333 7 ADD w2 51.2 1.5 - wreck",
      "D dover 8~1xq333 8 ADD w3 51.3 1.6 - wreck",
      "D calais 1~pvydbi 1 ADD w 51 1 - wreck",
    ]
  })
}

test "a chart is named once for each hold, whether a FOLD or a correction ended the last one" {
  with_dover(32, () => {
    for name in ["first", "second"] {
      expect send(name, "SHIP\nFOLD 10000\nALLOW 200\nSUBSCRIBE dover 0").last() == "HELD dover 217"
    }

    expect send("first", "FOLD 1")
      == ["OK"] + model.delivered("dover", dover)[..3] + ["HELD dover 51"]
    expect send("first", "ACK 3") == []
    publish("dover", 7, ["REMOVE l1"])
    updates = take_updates("second", receive("second"))
    expect updates.size == 3 and updates.sum(line => line.size + 1) == 156
    expect updates.last() == "CANCELED dover 7~2k7jar 3-4,6-7"
    publish("dover", 8, ["ADD w2 51.2 1.5 - wreck"])
    expect receive("second") == ["HELD dover 51"]
    expect receive("first") == []
  })
}

test "a held chart is named again when it's subscribed to afresh, and not for other requests" {
  with_dover(32, () => {
    publish("calais", 1, ["ADD w 51 1 - wreck"])
    expect send(
      "ship",
      "FOLD 10000\nALLOW 100\nROUTE dover calais\nSUBSCRIBE dover 0\nSUBSCRIBE calais 0",
    ).last() == "HELD dover 217"
    expect send("ship", "ROUTE calais dover")
      == ["OK", "DELIVERED calais 1~pvydbi 1 ADD w 51 1 - wreck"]
    expect send_in_turn("ship", ["ACK 1", "SHORT ON", "SUBSCRIBE dover 0", "UNSUBSCRIBE dover"])
      == ["OK", "ERR subscribed", "OK"]
    expect send("ship", "SUBSCRIBE dover 0") == ["OK dover 6", "HELD dover 169"]
  })
}
