// These tests run the real main on a simulated network, disk and clock.
import net
import tasks
import server/scenarios { close, wait, write_bytes }
import ./model { ShipChart }
import ./scenes/examples {
  dover, interrupt_a_paid_fold, short_fold, short_wreck_line, two_moves, whole_fold, with_dover,
  wreck, wreck_line,
}
import ./scenes/ships { bookmark_of, take_updates }

with scenarios

pub const token = "0123456789abcdef0123456789abcdef"

// Starts the broker with a window of two updates, and signs in on the connection named "office".
pub fn with_broker(scenario: fn()) { with_options([], scenario) }

pub fn with_options(options: [Text], scenario: fn()) {
  var settings: List<Text> = [
    "--listen",
    "127.0.0.1:8090",
    "--window",
    "2",
    "OFFICE_TOKENS=shore:{token}",
  ]
  settings.extend(options)
  scenarios.run(main, settings: settings.map(it => it[..]), () => {
    sign_in("office")
    scenario()
  })
}

// Writes to the named connection, which stays open, and returns the lines that come back.
pub fn exchange(connection: Str, text: Str) -> List<Text> {
  write_bytes(connection, text, 200ms).bytes().utf8_lossy().lines().map(reply => copy reply)
}

pub fn send(connection: Str, line: Str) -> List<Text> { exchange(connection, "{line}\n") }
pub fn receive(connection: Str) -> List<Text> { exchange(connection, "") }

// Sends each line once the last one has been answered, and returns all that comes back.
pub fn send_in_turn(connection: Str, lines: [Str]) -> List<Text> {
  lines.flat_map(line => send(connection, line))
}

pub fn sign_in(connection: Str) { expect send(connection, "OFFICE {token}") == ["OK"] }

// Publishes changes in one burst, with numbers from `first` on.
pub fn publish(chart_name: Str, first: Int, changes: [Text]) {
  requests = List.filled_by(changes.size, i => "PUBLISH {chart_name} {first + i} {changes[i]}")
  expect send("office", requests.join("\n"))
    == List.filled_by(changes.size, i => "OK {chart_name} {first + i}")
}

// Publishes a chart's whole log, in bursts that are short enough for one exchange each.
pub fn publish_log(chart_name: Str, changes: [Text]) {
  for start in 0..changes.size by 20 {
    publish(chart_name, start + 1, changes[start..].first_items(20))
  }
}

// ## Allowances

test "a fold is held until all of it fits, and its chart is named once for each hold" {
  with_dover(32, () => {
    expect send("ship", "FOLD 10000\nALLOW 216\nSUBSCRIBE dover 0")
      == ["OK", "OK", "OK dover 6", "HELD dover 217"]
    expect send("ship", "ALLOW 217") == ["OK"] + whole_fold
    publish("dover", 7, ["MOVE b1 51.12 1.3"])
    expect receive("ship") == ["HELD dover 45"]
    publish("dover", 8, ["MOVE b1 51.13 1.3"])
    expect receive("ship") == []
    expect send("ship", "ALLOW ALL") == ["OK", two_moves]
  })
}

test "an unfolded correction has to fit too, and HELD takes no ACK" {
  with_dover(32, () => {
    expect send("ship", "ALLOW 120\nSUBSCRIBE dover 0")
      == ["OK", "OK dover 6"] + model.delivered("dover", dover)[..2] + ["HELD dover 61"]
    expect send("ship", "ACK 3") == ["ERR unsent"]
  })
}

test "nothing behind a held chart is begun, until the route changes" {
  with_dover(32, () => {
    publish("calais", 1, [wreck])
    expect send_in_turn("ship", [
      "FOLD 10000\nROUTE dover calais\nALLOW 100",
      "SUBSCRIBE dover 0\nSUBSCRIBE calais 0",
    ]) == ["OK", "OK", "OK", "OK dover 6", "OK calais 1", "HELD dover 217"]
    expect send("ship", "ROUTE calais dover") == ["OK", wreck_line]
  })
}

test "a paid fold is finished behind a held chart, which goes once enough of it cancels out" {
  with_dover(1, () => {
    interrupt_a_paid_fold()
    expect send("ship", "ACK 1") == ["HELD calais 53", whole_fold[1]]
    expect send_in_turn("ship", ["ACK 1", "ACK 1", "ACK 1"]) == whole_fold[2..]
    publish("calais", 2, ["REMOVE r1"])
    expect receive("ship") == ["CANCELED calais 2~l9x2rr 1-2"]
  })
}

test "UNSUBSCRIBE gives back just what was paid for and not sent" {
  with_dover(1, () => {
    interrupt_a_paid_fold()
    expect send_in_turn("ship", ["UNSUBSCRIBE dover", "ACK 1"]) == ["OK", wreck_line]

    // Of the 250 bytes, 131 are left.
    expect send("ship", "ACK 1\nSUBSCRIBE dover 1-6/1") == ["OK dover 6", "HELD dover 151"]
  })
}

test "after a new ALLOW, the rest of a fold has to fit again" {
  with_dover(1, () => {
    expect send("ship", "FOLD 10000\nALLOW {each("217", "ALL")}\nSUBSCRIBE dover 0").last()
      == whole_fold[0]
    expect send_in_turn("ship", ["ALLOW 150", "ACK 1"]) == ["OK", "HELD dover 151"]
    expect send("ship", "ALLOW 150") == ["OK", "HELD dover 151"]
    expect send("ship", "UNSUBSCRIBE dover\nSUBSCRIBE dover 1-6/1")
      == ["OK", "OK dover 6", "HELD dover 151"]
    expect take_updates("ship", send("ship", "ALLOW 151")) == whole_fold[1..]
  })
}

test "a held chart goes when a new FOLD makes it fit, and a quote ignores the allowance" {
  with_dover(32, () => {
    expect send("ship", "FOLD 10000\nALLOW 62\nSUBSCRIBE dover 0").last() == "HELD dover 217"
    expect send("ship", "QUOTE dover 0") == ["OK dover 6 4 217"]
    expect send("ship", each("FOLD 1", "FOLD OFF"))
      == ["OK", model.delivered("dover", dover)[0], "HELD dover 54"]
  })
}

test "a held correction goes when the ship turns slow, if its fold then fits" {
  with_dover(32, () => {
    publish("calais", 1, [wreck, "REMOVE r1"])
    expect send("ship", "ALLOW 70\nSUBSCRIBE dover 5\nSUBSCRIBE calais 0")[3..]
      == ["DELIVERED dover 6~i9t4so 6 REMOVE w1", "HELD calais 53"]
    wait(2s)
    expect receive("ship") == ["CANCELED calais 2~l9x2rr 1-2"]
  })
}

test "off the route, a held chart keeps its turn, whichever was subscribed to first" {
  with_dover(32, () => {
    (first, second) = each(("dover", "calais"), ("calais", "dover"))
    expect send("ship", "FOLD 10000\nALLOW 100\nSUBSCRIBE {first} 0\nSUBSCRIBE {second} 0").last()
      == "HELD dover 217"
    publish("calais", 1, [wreck])
    expect receive("ship") == []
    expect send("ship", "ALLOW 270") == ["OK"] + whole_fold + [wreck_line]
  })
}

test "a malformed ALLOW changes nothing" {
  with_dover(32, () => {
    expect send("ship", "ALLOW 1000000000\nALLOW 0\nSUBSCRIBE dover 0")
      == ["OK", "OK", "OK dover 6", "HELD dover 62"]
    for request in ["ALLOW", "ALLOW -1", "ALLOW 1000000001", "ALLOW all", "ALLOW 99 99"] {
      expect send("ship", request) == ["ERR bad"]
    }
  })
}

test "FOLD and ALLOW last only for the connection" {
  with_dover(32, () => {
    expect send("ship", "FOLD 6\nALLOW 0") == ["OK", "OK"]
    close("ship")
    expect send("ship", "SHIP\nSUBSCRIBE dover 0")
      == ["OK", "OK dover 6"] + model.delivered("dover", dover)
  })
}

// ## Short lines

test "a ship that asks for short lines is quoted them, and gets them" {
  with_dover(32, () => {
    expect send("ship", "SHORT ON\nFOLD 10000\nQUOTE dover 0\nSUBSCRIBE dover 0")
      == ["OK", "OK", "OK dover 6 4 169", "OK dover 6"] + short_fold

    lines = send("threes", "SHIP\nSHORT ON\nFOLD 3\nQUOTE dover 0\nSUBSCRIBE dover 0")
    expect lines[3] == "OK dover 6 5 213" and lines[5..].sum(line => line.size + 1) == 213
    expect lines[5..].map(line => bookmark_of(line))
      == ["1-3/1~s68yz0", "/2", "3~s68yz0", "4-6/1~i9t4so", "6~i9t4so"]
  })
}

test "unfolded corrections are short too, while a ship that's served at the same time gets full lines" {
  with_dover(32, () => {
    requests = [("ship", "SHORT ON\nSHORT ON"), ("other", "SHIP")]
    replies = simulate(only: [], () => {
      tasks.map(requests, ((name, request)) => send(name, "{request}\nSUBSCRIBE dover 0"))
    })

    full = model.delivered("dover", dover)
    expect replies[0] == ["OK", "OK", "OK dover 6"] + full.map(line => model.shortened(line))
    expect replies[0][3] == "D dover 1~gw4qm3 1 ADD varne 51.02 1.4 - light vessel"
    expect replies[0][8] == "D dover 6~i9t4so 6 REMOVE w1"
    expect replies[0][3..].sum(line => line.size + 1) == 262
    expect replies[1] == ["OK", "OK dover 6"] + full
  })
}

test "a switch takes effect with the next update, even partway through a fold" {
  with_dover(1, () => {
    expect send("ship", "FOLD 10000\nSUBSCRIBE dover 0").last() == whole_fold[0]
    expect send("ship", "SHORT ON\nACK 1") == ["OK", short_fold[1]]
    expect send("ship", "SHORT OFF\nACK 1") == ["OK", whole_fold[2]]
  })
}

test "a ship resumes from a bookmark that it worked out, and SHORT lasts only for the connection" {
  with_dover(2, () => {
    var ship = ShipChart {}
    for line in send("ship", "SHORT ON\nFOLD 10000\nSUBSCRIBE dover 0")[3..] { ship.receive(line) }
    expect ship.bookmark == "1-6/2~i9t4so"
    close("ship")
    expect send("ship", "SHIP\nSHORT ON\nSUBSCRIBE dover 1-6/2~i9t4so")
      == ["OK", "OK", "OK dover 6"] + short_fold[2..]
    close("ship")
    expect send("ship", "SHIP\nSUBSCRIBE dover 1-6/2~i9t4so")
      == ["OK", "OK dover 6"] + whole_fold[2..]
  })
}

test "a fold's bookmarks stay short when another chart interrupts it" {
  with_dover(1, () => {
    expect send(
      "ship",
      "SHORT ON\nFOLD 10000\nROUTE calais dover\nSUBSCRIBE calais 0\nSUBSCRIBE dover 0",
    ) == ["OK", "OK", "OK", "OK calais 0", "OK dover 6", short_fold[0]]
    publish("calais", 1, [wreck])
    expect send_in_turn("ship", ["ACK 1", "ACK 1"]) == [short_wreck_line, short_fold[1]]
  })
}

test "a held chart goes as soon as its short lines fit, and HELD gives their size" {
  with_dover(32, () => {
    expect send("ship", "FOLD 10000\nALLOW 169\nSUBSCRIBE dover 0")
      == ["OK", "OK", "OK dover 6", "HELD dover 217"]
    expect send("ship", "SHORT ON") == ["OK"] + short_fold
    expect send("other", "SHIP\nSHORT ON\nFOLD 10000\nALLOW 168\nSUBSCRIBE dover 0")
      == ["OK", "OK", "OK", "OK", "OK dover 6", "HELD dover 169"]

    // A switch doesn't have it named again.
    expect send_in_turn("other", ["SHORT OFF", "ALLOW 216"]) == ["OK", "OK", "HELD dover 217"]
  })
}

// Leaves "ship" one line into dover's fold. The rest is 111 bytes in short lines, and 151 in full.
fn begin_a_paid_fold(switch: Str, cap: Int) {
  lines = send("ship", "{switch}\nFOLD 10000\nALLOW {cap}\nSUBSCRIBE dover 0")
  expect lines[4..] == [if switch == "SHORT ON" { short_fold[0] } else { whole_fold[0] }]
}

fn finish_the_fold() -> List<Text> { send_in_turn("ship", ["ACK 1", "ACK 1", "ACK 1"]) }

test "SHORT ON gives back what a paid fold no longer needs, so that a held chart goes" {
  with_dover(1, () => {
    interrupt_a_paid_fold()
    expect send("ship", "ACK 1") == ["HELD calais 53", whole_fold[1]]
    expect send("ship", "SHORT ON\nACK 1") == ["OK", short_wreck_line]
    expect send_in_turn("ship", ["ACK 1", "ACK 1", "ACK 1"]) == short_fold[2..]
  })
}

test "SHORT OFF pays for the rest of a fold in full lines, before anything else is begun" {
  with_dover(1, () => {
    expect send("ship", "ROUTE calais dover\nSUBSCRIBE calais 0") == ["OK", "OK calais 0"]
    begin_a_paid_fold("SHORT ON", 58 + 151 + each(0, 52))
    publish("calais", 1, [wreck])
    expect send("ship", "SHORT OFF\nQUOTE dover 1-6/1") == ["OK", "OK dover 6 3 151"]
    expect finish_the_fold() == ["HELD calais 53"] + whole_fold[1..]
  })
}

test "a paid fold that doesn't fit in full lines is finished in short ones, and quoted so" {
  with_dover(1, () => {
    begin_a_paid_fold("SHORT ON", 58 + each(111, 150))
    expect send("ship", "SHORT OFF\nQUOTE dover 1-6/1") == ["OK", "OK dover 6 3 111"]
    expect send("ship", "QUOTE dover 0\nQUOTE dover 1-3/2")
      == ["OK dover 6 4 217", "OK dover 6 3 138"]

    publish("dover", 7, ["MOVE b1 51.12 1.3"])
    expect send("ship", "QUOTE dover 1-6/1") == ["OK dover 7 4 {111 + 45}"]
    expect finish_the_fold() == short_fold[1..]
    expect send("ship", "ACK 1") == ["HELD dover 45"]
  })
}

test "after a new ALLOW, a fold that had to stay short has to fit in full lines" {
  with_dover(1, () => {
    begin_a_paid_fold("SHORT ON", 169)
    expect send("ship", "SHORT OFF\nACK 1") == ["OK", short_fold[1]]
    expect send("ship", "ALLOW 92\nACK 1") == ["OK", "HELD dover 93"]
    expect take_updates("ship", send("ship", each("ALLOW 93", "ALLOW ALL"))) == whole_fold[2..]
  })
}

test "switching to and fro neither makes bytes nor loses any" {
  with_dover(1, () => {
    spare = each(44, 45)
    begin_a_paid_fold("SHORT OFF", 217 + spare)
    expect send("ship", "SHORT ON\nSHORT ON\nSHORT OFF\nSHORT OFF\nSHORT ON\nSHORT OFF").size == 6
    expect finish_the_fold() == whole_fold[1..]
    publish("dover", 7, ["MOVE b1 51.12 1.3"])
    expect send("ship", "ACK 1").map(line => line.starts_with("HELD")) == [spare < 45]
  })
}

test "if only one of two paid folds fits in full lines, it's the one that's needed sooner" {
  with_dover(1, () => {
    publish("calais", 1, dover)
    begin_a_paid_fold("SHORT ON", 169 + 173 + 40)
    expect send("ship", "ROUTE calais\nSUBSCRIBE calais 0\nACK 1").last()
      == short_fold[0].replace("dover", "calais")

    (first, second) = each(("dover", "calais"), ("calais", "dover"))
    expect send("ship", "ROUTE {first} {second}\nSHORT OFF") == ["OK", "OK"]
    expect finish_the_fold() == whole_fold[1..].map(line => line.replace("dover", first))
    expect finish_the_fold() == short_fold[1..].map(line => line.replace("dover", second))
  })
}

test "a malformed SHORT changes nothing, and a request still needs a whole bookmark" {
  with_dover(32, () => {
    (switch, lines) = each(("SHORT OFF", whole_fold), ("SHORT ON", short_fold))
    expect send("ship", "FOLD 10000\n{switch}") == ["OK", "OK"]
    for request in [
      "SHORT",
      "SHORT on",
      "SHORT 1",
      "SHORT ON OFF",
      "SHORT OFF ON",
      "SUBSCRIBE dover /2",
      "QUOTE dover /2",
      "SUBSCRIBE dover /2~i9t4so",
    ] {
      expect send("ship", request) == ["ERR bad"]
    }

    expect send("ship", "SUBSCRIBE dover 0") == ["OK dover 6"] + lines
    expect send("office", switch) == ["ERR unknown"]
  })
}

// ## A chart that's held again

test "a chart that has gone is named again when it's next held" {
  with_dover(32, () => {
    expect send(
      "ship",
      "FOLD 10000\nALLOW 169\nROUTE dover calais\nSUBSCRIBE dover 0\nSUBSCRIBE calais 0",
    ) == ["OK", "OK", "OK", "OK dover 6", "OK calais 0", "HELD dover 217"]
    expect send("ship", "SHORT ON") == ["OK"] + short_fold
    expect send("ship", "ACK 4") == []
    publish("dover", 7, ["ADD w2 51.2 1.5 - wreck"])
    expect receive("ship") == ["HELD dover 43"]
    publish("calais", 1, ["ADD w 51 1 - wreck"])
    publish("dover", 8, ["ADD w3 51.3 1.6 - wreck"])
    expect receive("ship") == []
    expect send("ship", "ALLOW ALL") == [
      "OK",
      "D dover 7-8/1~1xq333 7 ADD w2 51.2 1.5 - wreck",
      "D dover 8~1xq333 8 ADD w3 51.3 1.6 - wreck",
      "D calais 1~pvydbi 1 ADD w 51 1 - wreck",
    ]
  })
}

test "a chart is named once for each hold, whether a FOLD or a correction ended the last one" {
  with_dover(32, () => {
    for name in ["first", "second"] {
      expect send(name, "SHIP\nFOLD 10000\nALLOW 200\nSUBSCRIBE dover 0").last() == "HELD dover 217"
    }

    expect send("first", "FOLD 1")
      == ["OK"] + model.delivered("dover", dover)[..3] + ["HELD dover 51"]
    expect send("first", "ACK 3") == []
    publish("dover", 7, ["REMOVE l1"])
    updates = take_updates("second", receive("second"))
    expect updates.size == 3 and updates.sum(line => line.size + 1) == 156
    expect updates.last() == "CANCELED dover 7~2k7jar 3-4,6-7"
    publish("dover", 8, ["ADD w2 51.2 1.5 - wreck"])
    expect receive("second") == ["HELD dover 51"]
    expect receive("first") == []
  })
}

test "a held chart is named again when it's subscribed to afresh, and not for other requests" {
  with_dover(32, () => {
    publish("calais", 1, ["ADD w 51 1 - wreck"])
    expect send(
      "ship",
      "FOLD 10000\nALLOW 100\nROUTE dover calais\nSUBSCRIBE dover 0\nSUBSCRIBE calais 0",
    ).last() == "HELD dover 217"
    expect send("ship", "ROUTE calais dover")
      == ["OK", "DELIVERED calais 1~pvydbi 1 ADD w 51 1 - wreck"]
    expect send_in_turn("ship", ["ACK 1", "SHORT ON", "SUBSCRIBE dover 0", "UNSUBSCRIBE dover"])
      == ["OK", "ERR subscribed", "OK"]
    expect send("ship", "SUBSCRIBE dover 0") == ["OK dover 6", "HELD dover 169"]
  })
}

// ## Waiting for a long fold

const next_wreck = "DELIVERED next 1~pvydbi 1 ADD w 51 1 - wreck"

// These are too many to fold without a turn. They fold to two updates.
fn long_log() -> List<Text> {
  ["ADD a 51 1 - buoy", "ADD b 51 1 - buoy"] + List.filled_by(258, i => "MOVE b 52 {i % 100}")
}

fn long_fold(chart_name: Str) -> List<Text> {
  its_seal = model.seal_of(long_log())
  [
    "DELIVERED {chart_name} 1-260/1~{its_seal} 1 ADD a 51 1 - buoy",
    "FOLDED {chart_name} 260~{its_seal} 2-260 ADD b 52 57 - buoy",
  ]
}

fn long_quote() -> Text {
  "OK long 260 2 {long_fold("long").sum(line => line.size + 1)}"
}

// Starts a broker that has the chart "long", and a wreck on "next".
fn with_long_chart(window: Int, scenario: fn()) {
  with_options(["--window", "{window}"], () => {
    publish_log("long", long_log())
    publish("next", 1, ["ADD w 51 1 - wreck"])
    expect send("ship", "SHIP\nROUTE next long") == ["OK", "OK"]
    scenario()
  })
}

test "a chart that's needed sooner is sent before a request about a later one has its fold" {
  with_long_chart(32, () => {
    (request, rest): (Text, List<Text>) = each(
      ("SUBSCRIBE long 1-260/1", ["OK long 260", "OK"] + long_fold("long")[1..]),
      ("SUBSCRIBE long 1-260/2", ["ERR bookmark", "OK"]),
      ("QUOTE long 0", [long_quote(), "OK"]),
    )
    later = each("FOLD 10000", "SHORT OFF", "ROUTE next")
    expect send("ship", "SUBSCRIBE next 0\n{request}\n{later}") == ["OK next 1", next_wreck] + rest
  })
}

test "a chart isn't sent ahead of a request that has arrived and may hold it back" {
  with_long_chart(32, () => {
    (request, rest): (Text, List<Text>) = each(
      ("ALLOW 0", ["OK", "HELD next 45"]),
      ("UNSUBSCRIBE next", ["OK"]),
      ("ROUTE long next", ["OK", next_wreck]),
      ("ACK 1", ["ERR unsent", next_wreck]),
    )
    expect send("ship", "SUBSCRIBE next 0\nQUOTE long 0\n{request}")
      == ["OK next 1", long_quote()] + rest
  })
}

test "an ACK is taken while an earlier request waits" {
  with_long_chart(1, () => {
    publish("next", 2, ["REMOVE w"])
    expect send("ship", "SUBSCRIBE next 0") == ["OK next 2", next_wreck]
    expect send("ship", "QUOTE long 0\nACK 1").map(line => copy line.cut(' ').0)
      == ["DELIVERED", "OK"]
  })
}

test "a switch that waits for a paid fold doesn't hold up a chart that's needed sooner" {
  with_long_chart(1, () => {
    expect send("ship", "FOLD 10000\nALLOW 1000\nSUBSCRIBE long 0").last() == long_fold("long")[0]
    expect send_in_turn("ship", ["SUBSCRIBE next 0\nSHORT ON\nACK 1", "ACK 1"])
      == ["OK next 1", next_wreck, "OK", model.shortened(long_fold("long")[1])]
  })
}

test "requests behind one that waits are all answered in order, however many or long they are" {
  with_long_chart(32, () => {
    (count, last, error) = each((3_000, "HELLO", "unknown"), (1, "x".repeat(70_000), "long"))
    requests = "QUOTE long 0\n" + "UNSUBSCRIBE {"c".repeat(32)}\n".repeat(count) + "{last}\n"
    reply = write_bytes("ship", requests, 5s)
    expect reply.bytes() == "{long_quote()}\n{"ERR unsubscribed\n".repeat(count)}ERR {error}\n"
    expect reply.is_closed()
  })
}

test "a ship that has finished sending still gets its long folds" {
  with_long_chart(32, () => {
    socket = net.connect("127.0.0.1", 8090)
    expect Net.write(socket, "SHIP\nFOLD 10000\nQUOTE long 0\nSUBSCRIBE long 0\n") is :sent
    Net.shutdown(socket)
    var received = List<u8>()
    while Net.read(socket, edit received, 1_000) is :ok(_) {}
    expect received.utf8_lossy().lines().map(line => copy line)
      == ["OK", "OK", long_quote(), "OK long 260"] + long_fold("long")
  })
}

test "a ship whose write is blocked doesn't keep its turn from the others" {
  with_long_chart(1_000, () => {
    changes = List.filled_by(400, i => "ADD b{i} 51 1 - {"d".repeat(200)}")
    publish_log("big", changes)

    // That fold is more than a socket holds, and this ship never reads.
    socket = net.connect("127.0.0.1", 8090)
    expect Net.write(socket, "SHIP\nFOLD 10000\nSUBSCRIBE big 0\n") is :sent
    wait(1s)
    expect send("ship", "FOLD 10000\nSUBSCRIBE long 0") == ["OK", "OK long 260"] + long_fold("long")
    Net.close(socket)
  })
}

test "ships that need turns at the same time all get them, even if others leave the lane" {
  with_long_chart(32, () => {
    requests = "SHIP\nFOLD 10000\nQUOTE long 0\nSUBSCRIBE long 0"
    replies = simulate(only: [], () => tasks.map_index(4, at => {
      if at % 2 == 0 { return send("ship {at}", requests) }
      socket = net.connect("127.0.0.1", 8090)
      _ = Net.write(socket, "{requests}\n")
      []
    }))

    wanted = ["OK", "OK", long_quote(), "OK long 260"] + long_fold("long")
    expect replies[0] == wanted and replies[2] == wanted
  })
}

// ## Everyone at once

test "ships with their own folds and caps, served at the same time, each get what they allowed" {
  with_dover(32, () => {
    ships = [("a", 10_000, 217), ("b", 3, 262), ("c", 10_000, 216), ("d", 3, 261)]
    replies = simulate(only: [], () => {
      tasks.map(ships, ((name, limit, cap)) => {
        send(name, "SHIP\nFOLD {limit}\nALLOW {cap}\nQUOTE dover 0\nSUBSCRIBE dover 0")
      })
    })

    expect replies.map(lines => copy lines[3])
      == ["OK dover 6 4 217", "OK dover 6 5 262", "OK dover 6 4 217", "OK dover 6 5 262"]
    expect replies[0][5..] == whole_fold
    expect replies[1][5..].sum(line => line.size + 1) == 262
    expect replies[2][5..] == ["HELD dover 217"]
    expect replies[3][5..] == replies[1][5..8] + ["HELD dover 77"]
  })
}
