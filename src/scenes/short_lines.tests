// A ship asks for short lines. allowances.tests has what a switch costs under a cap.
import tasks
import server/scenarios { close }
import ../main { publish, send, send_in_turn }
import ../model { ShipChart }
import ./examples { dover, short_fold, short_wreck_line, whole_fold, with_dover, wreck }
import ./ships { bookmark_of }

with scenarios

test "a ship that asks for short lines is quoted them, and gets them" {
  with_dover(32, () => {
    expect send("ship", "SHORT ON\nFOLD 10000\nQUOTE dover 0\nSUBSCRIBE dover 0")
      == ["OK", "OK", "OK dover 6 4 169", "OK dover 6"] + short_fold

    lines = send("threes", "SHIP\nSHORT ON\nFOLD 3\nQUOTE dover 0\nSUBSCRIBE dover 0")
    expect lines[3] == "OK dover 6 5 213" and lines[5..].sum(line => line.size + 1) == 213
    expect lines[5..].map(line => bookmark_of(line))
      == ["1-3/1~s68yz0", "/2", "3~s68yz0", "4-6/1~i9t4so", "6~i9t4so"]
  })
}

test "unfolded corrections are short too, while a ship that's served at the same time gets full lines" {
  with_dover(32, () => {
    requests = [("ship", "SHORT ON\nSHORT ON"), ("other", "SHIP")]
    replies = simulate(only: [], () => {
      tasks.map(requests, ((name, request)) => send(name, "{request}\nSUBSCRIBE dover 0"))
    })

    full = model.delivered("dover", dover)
    expect replies[0] == ["OK", "OK", "OK dover 6"] + full.map(line => model.shortened(line))
    expect replies[0][3] == "D dover 1~gw4qm3 1 ADD varne 51.02 1.4 - light vessel"
    expect replies[0][8] == "D dover 6~i9t4so 6 REMOVE w1"
    expect replies[0][3..].sum(line => line.size + 1) == 262
    expect replies[1] == ["OK", "OK dover 6"] + full
  })
}

test "a switch takes effect with the next update, even partway through a fold" {
  with_dover(1, () => {
    expect send("ship", "FOLD 10000\nSUBSCRIBE dover 0").last() == whole_fold[0]
    expect send("ship", "SHORT ON\nACK 1") == ["OK", short_fold[1]]
    expect send("ship", "SHORT OFF\nACK 1") == ["OK", whole_fold[2]]
  })
}

test "a ship resumes from a bookmark that it worked out, and SHORT lasts only for the connection" {
  with_dover(2, () => {
    var ship = ShipChart {}
    for line in send("ship", "SHORT ON\nFOLD 10000\nSUBSCRIBE dover 0")[3..] { ship.receive(line) }
    expect ship.bookmark == "1-6/2~i9t4so"
    close("ship")
    expect send("ship", "SHIP\nSHORT ON\nSUBSCRIBE dover 1-6/2~i9t4so")
      == ["OK", "OK", "OK dover 6"] + short_fold[2..]
    close("ship")
    expect send("ship", "SHIP\nSUBSCRIBE dover 1-6/2~i9t4so")
      == ["OK", "OK dover 6"] + whole_fold[2..]
  })
}

test "a fold's bookmarks stay short when another chart interrupts it" {
  with_dover(1, () => {
    expect send(
      "ship",
      "SHORT ON\nFOLD 10000\nROUTE calais dover\nSUBSCRIBE calais 0\nSUBSCRIBE dover 0",
    ) == ["OK", "OK", "OK", "OK calais 0", "OK dover 6", short_fold[0]]
    publish("calais", 1, [wreck])
    expect send_in_turn("ship", ["ACK 1", "ACK 1"]) == [short_wreck_line, short_fold[1]]
  })
}

test "a malformed SHORT changes nothing, and a request still needs a whole bookmark" {
  with_dover(32, () => {
    (switch, lines) = each(("SHORT OFF", whole_fold), ("SHORT ON", short_fold))
    expect send("ship", "FOLD 10000\n{switch}") == ["OK", "OK"]
    for request in [
      "SHORT",
      "SHORT on",
      "SHORT 1",
      "SHORT ON OFF",
      "SHORT OFF ON",
      "SUBSCRIBE dover /2",
      "QUOTE dover /2",
      "SUBSCRIBE dover /2~i9t4so",
    ] {
      expect send("ship", request) == ["ERR bad"]
    }

    expect send("ship", "SUBSCRIBE dover 0") == ["OK dover 6"] + lines
    expect send("office", switch) == ["ERR unknown"]
  })
}
