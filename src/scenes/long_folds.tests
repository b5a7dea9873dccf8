// A long fold has to wait its turn, and the ship is served meanwhile.
import net
import tasks
import server/scenarios { wait, write_bytes }
import ../main { publish, publish_log, send, send_in_turn, with_options }
import ../model

with scenarios

const next_wreck = "DELIVERED next 1~pvydbi 1 ADD w 51 1 - wreck"

// These are too many to fold without a turn. They fold to two updates.
fn long_log() -> List<Text> {
  ["ADD a 51 1 - buoy", "ADD b 51 1 - buoy"] + List.filled_by(258, i => "MOVE b 52 {i % 100}")
}

fn long_fold(chart_name: Str) -> List<Text> {
  its_seal = model.seal_of(long_log())
  [
    "DELIVERED {chart_name} 1-260/1~{its_seal} 1 ADD a 51 1 - buoy",
    "FOLDED {chart_name} 260~{its_seal} 2-260 ADD b 52 57 - buoy",
  ]
}

fn long_quote() -> Text {
  "OK long 260 2 {long_fold("long").sum(line => line.size + 1)}"
}

// Starts a broker that has the chart "long", and a wreck on "next".
fn with_long_chart(window: Int, scenario: fn()) {
  with_options(["--window", "{window}"], () => {
    publish_log("long", long_log())
    publish("next", 1, ["ADD w 51 1 - wreck"])
    expect send("ship", "SHIP\nROUTE next long") == ["OK", "OK"]
    scenario()
  })
}

test "a chart that's needed sooner is sent before a request about a later one has its fold" {
  with_long_chart(32, () => {
    (request, rest): (Text, List<Text>) = each(
      ("SUBSCRIBE long 1-260/1", ["OK long 260", "OK"] + long_fold("long")[1..]),
      ("SUBSCRIBE long 1-260/2", ["ERR bookmark", "OK"]),
      ("QUOTE long 0", [long_quote(), "OK"]),
    )
    later = each("FOLD 10000", "SHORT OFF", "ROUTE next")
    expect send("ship", "SUBSCRIBE next 0\n{request}\n{later}") == ["OK next 1", next_wreck] + rest
  })
}

test "a chart isn't sent ahead of a request that has arrived and may hold it back" {
  with_long_chart(32, () => {
    (request, rest): (Text, List<Text>) = each(
      ("ALLOW 0", ["OK", "HELD next 45"]),
      ("UNSUBSCRIBE next", ["OK"]),
      ("ROUTE long next", ["OK", next_wreck]),
      ("ACK 1", ["ERR unsent", next_wreck]),
    )
    expect send("ship", "SUBSCRIBE next 0\nQUOTE long 0\n{request}")
      == ["OK next 1", long_quote()] + rest
  })
}

test "the chart that's needed next waits for a request that came before its own SUBSCRIBE" {
  with_long_chart(32, () => {
    expect send("ship", "QUOTE long 0\nSUBSCRIBE next 0")
      == ["OK long 260 2 98", "OK next 1", next_wreck]
  })
}

test "an ACK is taken while an earlier request waits" {
  with_long_chart(1, () => {
    publish("next", 2, ["REMOVE w"])
    expect send("ship", "SUBSCRIBE next 0") == ["OK next 2", next_wreck]
    expect send("ship", "QUOTE long 0\nACK 1").map(line => copy line.cut(' ').0)
      == ["DELIVERED", "OK"]
  })
}

test "a switch that waits for a paid fold doesn't hold up a chart that's needed sooner" {
  with_long_chart(1, () => {
    expect send("ship", "FOLD 10000\nALLOW 1000\nSUBSCRIBE long 0").last() == long_fold("long")[0]
    expect send_in_turn("ship", ["SUBSCRIBE next 0\nSHORT ON\nACK 1", "ACK 1"])
      == ["OK next 1", next_wreck, "OK", model.shortened(long_fold("long")[1])]
  })
}

test "requests behind one that waits are all answered in order, however many or long they are" {
  with_long_chart(32, () => {
    (count, last, error) = each((3_000, "HELLO", "unknown"), (1, "x".repeat(70_000), "long"))
    requests = "QUOTE long 0\n" + "UNSUBSCRIBE {"c".repeat(32)}\n".repeat(count) + "{last}\n"
    reply = write_bytes("ship", requests, 5s)
    expect reply.bytes() == "{long_quote()}\n{"ERR unsubscribed\n".repeat(count)}ERR {error}\n"
    expect reply.is_closed()
  })
}

test "a ship that has finished sending still gets its long folds" {
  with_long_chart(32, () => {
    socket = net.connect("127.0.0.1", 8090)
    expect Net.write(socket, "SHIP\nFOLD 10000\nQUOTE long 0\nSUBSCRIBE long 0\n") is :sent
    Net.shutdown(socket)
    var received = List<u8>()
    while Net.read(socket, edit received, 1_000) is :ok(_) {}
    expect received.utf8_lossy().lines().map(line => copy line)
      == ["OK", "OK", long_quote(), "OK long 260"] + long_fold("long")
  })
}

test "a ship whose write is blocked doesn't keep its turn from the others" {
  with_long_chart(1_000, () => {
    changes = List.filled_by(400, i => "ADD b{i} 51 1 - {"d".repeat(200)}")
    publish_log("big", changes)

    // That fold is more than a socket holds, and this ship never reads.
    socket = net.connect("127.0.0.1", 8090)
    expect Net.write(socket, "SHIP\nFOLD 10000\nSUBSCRIBE big 0\n") is :sent
    wait(1s)
    expect send("ship", "FOLD 10000\nSUBSCRIBE long 0") == ["OK", "OK long 260"] + long_fold("long")
    Net.close(socket)
  })
}

test "ships that need turns at the same time all get them, even if others leave the lane" {
  with_long_chart(32, () => {
    requests = "SHIP\nFOLD 10000\nQUOTE long 0\nSUBSCRIBE long 0"
    replies = simulate(only: [], () => tasks.map_index(4, at => {
      if at % 2 == 0 { return send("ship {at}", requests) }
      socket = net.connect("127.0.0.1", 8090)
      _ = Net.write(socket, "{requests}\n")
      []
    }))

    wanted = ["OK", "OK", long_quote(), "OK long 260"] + long_fold("long")
    expect replies[0] == wanted and replies[2] == wanted
  })
}
