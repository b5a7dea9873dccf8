// These tests run the real main on a simulated network, disk and clock.
import net
import tasks
import server/scenarios { close, wait, write_bytes }
import ./model { ShipChart }
import ./scenes/examples { dover, short_fold, short_wreck_line, whole_fold, with_dover, wreck }
import ./scenes/ships { bookmark_of }

with scenarios

pub const token = "0123456789abcdef0123456789abcdef"

// Starts the broker with a window of two updates, and signs in on the connection named "office".
pub fn with_broker(scenario: fn()) { with_options([], scenario) }

pub fn with_options(options: [Text], scenario: fn()) {
  var settings: List<Text> = [
    "--listen",
    "127.0.0.1:8090",
    "--window",
    "2",
    "OFFICE_TOKENS=shore:{token}",
  ]
  settings.extend(options)
  scenarios.run(main, settings: settings.map(it => it[..]), () => {
    sign_in("office")
    scenario()
  })
}

// Writes to the named connection, which stays open, and returns the lines that come back.
pub fn exchange(connection: Str, text: Str) -> List<Text> {
  write_bytes(connection, text, 200ms).bytes().utf8_lossy().lines().map(reply => copy reply)
}

pub fn send(connection: Str, line: Str) -> List<Text> { exchange(connection, "{line}\n") }
pub fn receive(connection: Str) -> List<Text> { exchange(connection, "") }

// Sends each line once the last one has been answered, and returns all that comes back.
pub fn send_in_turn(connection: Str, lines: [Str]) -> List<Text> {
  lines.flat_map(line => send(connection, line))
}

pub fn sign_in(connection: Str) { expect send(connection, "OFFICE {token}") == ["OK"] }

// Publishes changes in one burst, with numbers from `first` on.
pub fn publish(chart_name: Str, first: Int, changes: [Text]) {
  requests = List.filled_by(changes.size, i => "PUBLISH {chart_name} {first + i} {changes[i]}")
  expect send("office", requests.join("\n"))
    == List.filled_by(changes.size, i => "OK {chart_name} {first + i}")
}

// Publishes a chart's whole log, in bursts that are short enough for one exchange each.
pub fn publish_log(chart_name: Str, changes: [Text]) {
  for start in 0..changes.size by 20 {
    publish(chart_name, start + 1, changes[start..].first_items(20))
  }
}

// ## Short lines

test "a ship that asks for short lines is quoted them, and gets them" {
  with_dover(32, () => {
    expect send("ship", "SHORT ON\nFOLD 10000\nQUOTE dover 0\nSUBSCRIBE dover 0")
      == ["OK", "OK", "OK dover 6 4 169", "OK dover 6"] + short_fold

    lines = send("threes", "SHIP\nSHORT ON\nFOLD 3\nQUOTE dover 0\nSUBSCRIBE dover 0")
    expect lines[3] == "OK dover 6 5 213" and lines[5..].sum(line => line.size + 1) == 213
    expect lines[5..].map(line => bookmark_of(line))
      == ["1-3/1~s68yz0", "/2", "3~s68yz0", "4-6/1~i9t4so", "6~i9t4so"]
  })
}

test "unfolded corrections are short too, while a ship that's served at the same time gets full lines" {
  with_dover(32, () => {
    requests = [("ship", "SHORT ON\nSHORT ON"), ("other", "SHIP")]
    replies = simulate(only: [], () => {
      tasks.map(requests, ((name, request)) => send(name, "{request}\nSUBSCRIBE dover 0"))
    })

    full = model.delivered("dover", dover)
    expect replies[0] == ["OK", "OK", "OK dover 6"] + full.map(line => model.shortened(line))
    expect replies[0][3] == "D dover 1~gw4qm3 1 ADD varne 51.02 1.4 - light vessel"
    expect replies[0][8] == "D dover 6~i9t4so 6 REMOVE w1"
    expect replies[0][3..].sum(line => line.size + 1) == 262
    expect replies[1] == ["OK", "OK dover 6"] + full
  })
}

test "a switch takes effect with the next update, even partway through a fold" {
  with_dover(1, () => {
    expect send("ship", "FOLD 10000\nSUBSCRIBE dover 0").last() == whole_fold[0]
    expect send("ship", "SHORT ON\nACK 1") == ["OK", short_fold[1]]
    expect send("ship", "SHORT OFF\nACK 1") == ["OK", whole_fold[2]]
  })
}

test "a ship resumes from a bookmark that it worked out, and SHORT lasts only for the connection" {
  with_dover(2, () => {
    var ship = ShipChart {}
    for line in send("ship", "SHORT ON\nFOLD 10000\nSUBSCRIBE dover 0")[3..] { ship.receive(line) }
    expect ship.bookmark == "1-6/2~i9t4so"
    close("ship")
    expect send("ship", "SHIP\nSHORT ON\nSUBSCRIBE dover 1-6/2~i9t4so")
      == ["OK", "OK", "OK dover 6"] + short_fold[2..]
    close("ship")
    expect send("ship", "SHIP\nSUBSCRIBE dover 1-6/2~i9t4so")
      == ["OK", "OK dover 6"] + whole_fold[2..]
  })
}

test "a fold's bookmarks stay short when another chart interrupts it" {
  with_dover(1, () => {
    expect send(
      "ship",
      "SHORT ON\nFOLD 10000\nROUTE calais dover\nSUBSCRIBE calais 0\nSUBSCRIBE dover 0",
    ) == ["OK", "OK", "OK", "OK calais 0", "OK dover 6", short_fold[0]]
    publish("calais", 1, [wreck])
    expect send_in_turn("ship", ["ACK 1", "ACK 1"]) == [short_wreck_line, short_fold[1]]
  })
}

test "a malformed SHORT changes nothing, and a request still needs a whole bookmark" {
  with_dover(32, () => {
    (switch, lines) = each(("SHORT OFF", whole_fold), ("SHORT ON", short_fold))
    expect send("ship", "FOLD 10000\n{switch}") == ["OK", "OK"]
    for request in [
      "SHORT",
      "SHORT on",
      "SHORT 1",
      "SHORT ON OFF",
      "SHORT OFF ON",
      "SUBSCRIBE dover /2",
      "QUOTE dover /2",
      "SUBSCRIBE dover /2~i9t4so",
    ] {
      expect send("ship", request) == ["ERR bad"]
    }

    expect send("ship", "SUBSCRIBE dover 0") == ["OK dover 6"] + lines
    expect send("office", switch) == ["ERR unknown"]
  })
}

// ## Waiting for a long fold

const next_wreck = "DELIVERED next 1~pvydbi 1 ADD w 51 1 - wreck"

// These are too many to fold without a turn. They fold to two updates.
fn long_log() -> List<Text> {
  ["ADD a 51 1 - buoy", "ADD b 51 1 - buoy"] + List.filled_by(258, i => "MOVE b 52 {i % 100}")
}

fn long_fold(chart_name: Str) -> List<Text> {
  its_seal = model.seal_of(long_log())
  [
    "DELIVERED {chart_name} 1-260/1~{its_seal} 1 ADD a 51 1 - buoy",
    "FOLDED {chart_name} 260~{its_seal} 2-260 ADD b 52 57 - buoy",
  ]
}

fn long_quote() -> Text {
  "OK long 260 2 {long_fold("long").sum(line => line.size + 1)}"
}

// Starts a broker that has the chart "long", and a wreck on "next".
fn with_long_chart(window: Int, scenario: fn()) {
  with_options(["--window", "{window}"], () => {
    publish_log("long", long_log())
    publish("next", 1, ["ADD w 51 1 - wreck"])
    expect send("ship", "SHIP\nROUTE next long") == ["OK", "OK"]
    scenario()
  })
}

test "a chart that's needed sooner is sent before a request about a later one has its fold" {
  with_long_chart(32, () => {
    (request, rest): (Text, List<Text>) = each(
      ("SUBSCRIBE long 1-260/1", ["OK long 260", "OK"] + long_fold("long")[1..]),
      ("SUBSCRIBE long 1-260/2", ["ERR bookmark", "OK"]),
      ("QUOTE long 0", [long_quote(), "OK"]),
    )
    later = each("FOLD 10000", "SHORT OFF", "ROUTE next")
    expect send("ship", "SUBSCRIBE next 0\n{request}\n{later}") == ["OK next 1", next_wreck] + rest
  })
}

test "a chart isn't sent ahead of a request that has arrived and may hold it back" {
  with_long_chart(32, () => {
    (request, rest): (Text, List<Text>) = each(
      ("ALLOW 0", ["OK", "HELD next 45"]),
      ("UNSUBSCRIBE next", ["OK"]),
      ("ROUTE long next", ["OK", next_wreck]),
      ("ACK 1", ["ERR unsent", next_wreck]),
    )
    expect send("ship", "SUBSCRIBE next 0\nQUOTE long 0\n{request}")
      == ["OK next 1", long_quote()] + rest
  })
}

test "an ACK is taken while an earlier request waits" {
  with_long_chart(1, () => {
    publish("next", 2, ["REMOVE w"])
    expect send("ship", "SUBSCRIBE next 0") == ["OK next 2", next_wreck]
    expect send("ship", "QUOTE long 0\nACK 1").map(line => copy line.cut(' ').0)
      == ["DELIVERED", "OK"]
  })
}

test "a switch that waits for a paid fold doesn't hold up a chart that's needed sooner" {
  with_long_chart(1, () => {
    expect send("ship", "FOLD 10000\nALLOW 1000\nSUBSCRIBE long 0").last() == long_fold("long")[0]
    expect send_in_turn("ship", ["SUBSCRIBE next 0\nSHORT ON\nACK 1", "ACK 1"])
      == ["OK next 1", next_wreck, "OK", model.shortened(long_fold("long")[1])]
  })
}

test "requests behind one that waits are all answered in order, however many or long they are" {
  with_long_chart(32, () => {
    (count, last, error) = each((3_000, "HELLO", "unknown"), (1, "x".repeat(70_000), "long"))
    requests = "QUOTE long 0\n" + "UNSUBSCRIBE {"c".repeat(32)}\n".repeat(count) + "{last}\n"
    reply = write_bytes("ship", requests, 5s)
    expect reply.bytes() == "{long_quote()}\n{"ERR unsubscribed\n".repeat(count)}ERR {error}\n"
    expect reply.is_closed()
  })
}

test "a ship that has finished sending still gets its long folds" {
  with_long_chart(32, () => {
    socket = net.connect("127.0.0.1", 8090)
    expect Net.write(socket, "SHIP\nFOLD 10000\nQUOTE long 0\nSUBSCRIBE long 0\n") is :sent
    Net.shutdown(socket)
    var received = List<u8>()
    while Net.read(socket, edit received, 1_000) is :ok(_) {}
    expect received.utf8_lossy().lines().map(line => copy line)
      == ["OK", "OK", long_quote(), "OK long 260"] + long_fold("long")
  })
}

test "a ship whose write is blocked doesn't keep its turn from the others" {
  with_long_chart(1_000, () => {
    changes = List.filled_by(400, i => "ADD b{i} 51 1 - {"d".repeat(200)}")
    publish_log("big", changes)

    // That fold is more than a socket holds, and this ship never reads.
    socket = net.connect("127.0.0.1", 8090)
    expect Net.write(socket, "SHIP\nFOLD 10000\nSUBSCRIBE big 0\n") is :sent
    wait(1s)
    expect send("ship", "FOLD 10000\nSUBSCRIBE long 0") == ["OK", "OK long 260"] + long_fold("long")
    Net.close(socket)
  })
}

test "ships that need turns at the same time all get them, even if others leave the lane" {
  with_long_chart(32, () => {
    requests = "SHIP\nFOLD 10000\nQUOTE long 0\nSUBSCRIBE long 0"
    replies = simulate(only: [], () => tasks.map_index(4, at => {
      if at % 2 == 0 { return send("ship {at}", requests) }
      socket = net.connect("127.0.0.1", 8090)
      _ = Net.write(socket, "{requests}\n")
      []
    }))

    wanted = ["OK", "OK", long_quote(), "OK long 260"] + long_fold("long")
    expect replies[0] == wanted and replies[2] == wanted
  })
}
