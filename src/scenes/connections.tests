// How lines are read, and when a connection ends.
import net
import server/scenarios { checkpoint, send_sigterm, wait, write_bytes }
import ../main { exchange, publish, publish_log, receive, send, with_broker, with_options }
import ../model { ShipChart }
import ./examples { fall_behind, first_of_fold, second_of_fold }

with scenarios

// A ship on a socket of its own, which reads only when it's told to.
data PausingShip { socket: net.Conn, chart: ShipChart, unread: List<u8> = [] }

fn PausingShip.new(take chart: ShipChart) -> PausingShip {
  socket = net.connect("127.0.0.1", 8090)
  expect Net.write(socket, "SHIP\nSUBSCRIBE dover {chart.bookmark}\n") is :sent
  PausingShip { socket, chart }
}

// Applies each whole line until it has this many corrections. Returns false if it's cut off first.
fn PausingShip.read_up_to(edit self, count: Size) -> Bool {
  while @chart.numbers.size < count {
    if Net.read(@socket, edit @unread, 4_000) is not :ok(_) { return false }
    end = @unread.find_last('\n') else continue
    for line in @unread[..end].utf8_lossy().lines() {
      if not line.starts_with("OK") { @chart.receive(line) }
    }

    @unread.remove_range(0, end + 1)
  }

  true
}

// ## Lines

test "a line that isn't a command, or is too long, closes the connection" {
  with_broker(() => {
    (line, expected) = each(("HELLO", "ERR unknown\n"), ("x".repeat(70_000), "ERR long\n"))
    reply = write_bytes("office", "{line}\nPUBLISH dover 1 ADD b1 51 1 - buoy\n", 1s)
    expect reply.bytes() == expected and reply.is_closed()
  })
}

test "a ship's line may arrive in pieces, and may have up to 64 KB" {
  with_broker(() => {
    expect exchange("ship", "SHIP\nROUTE a\nSUBSCRIBE do") == ["OK", "OK"]
    expect exchange("ship", "ver 0\r") == []
    expect send("ship", "") == ["OK dover 0"]
    expect send("ship", "ROUTE".pad_end(64 << 10) + "\r") == ["OK"]
    reply = write_bytes("ship", "ROUTE".pad_end((64 << 10) + 1) + each("\n", "  "), 1s)
    expect reply.bytes() == "ERR long\n" and reply.is_closed()
  })
}

test "a ship that has finished sending gets what's ready, and then its connection is closed" {
  with_broker(() => {
    publish("dover", 1, ["ADD b1 51 1 - buoy"])
    socket = net.connect("127.0.0.1", 8090)
    expect Net.write(socket, "SHIP\nSUBSCRIBE dover 0\n") is :sent
    Net.shutdown(socket)
    var received = List<u8>()
    while Net.read(socket, edit received, 1_000) is :ok(_) {}
    expect received == "OK\nOK dover 1\nDELIVERED dover 1~zinsvk 1 ADD b1 51 1 - buoy\n"
  })
}

test "a shutdown doesn't wait for a ship" {
  with_broker(() => {
    _ = send("ship", "SHIP\nSUBSCRIBE dover 0")
    since = checkpoint()
    send_sigterm()
    expect since.exit_codes() == [0]
    expect checkpoint().at - since.at < 1000
  })
}

// ## Timeouts

test "a silent office is disconnected after five minutes" {
  with_broker(() => {
    wait(299s)
    expect not write_bytes("office", "", 200ms).is_closed()
    wait(1s)
    expect write_bytes("office", "", 200ms).is_closed()
  })
}

test "a ship is disconnected once a line of its own has stalled for ten minutes" {
  with_broker(() => {
    expect exchange("ship", "SHIP\nSUBSCRIBE dover 0\nROUTE dov") == ["OK", "OK dover 0"]
    publish("dover", 1, ["ADD b1 51 1 - buoy"])
    expect receive("ship") == ["DELIVERED dover 1~zinsvk 1 ADD b1 51 1 - buoy"]
    wait(598s)
    expect not write_bytes("ship", "", 200ms).is_closed()
    wait(2s)
    expect write_bytes("ship", "", 200ms).is_closed()
  })
}

test "a ship that acknowledges nothing for an hour stays connected" {
  with_broker(() => {
    fall_behind()
    wait(1h, jumps: 10)
    expect send("ship", "ACK 2") == [first_of_fold, second_of_fold]
  })
}

test "a ship is disconnected once a write to it has been blocked for ten minutes, and no sooner" {
  with_options(["--window", "1000"], () => {
    // These are one window, and several times what a socket holds.
    changes = List.filled_by(1_000, i => "ADD b{i} 51 1 - {"d".repeat(200)}")
    publish_log("dover", changes)

    var ship = PausingShip(ShipChart {})
    expect ship.read_up_to(1)
    pause = each(9m, 598s, 602s, 11m)
    wait(pause)
    expect ship.read_up_to(changes.size) == (pause < 10m)
    if pause > 10m {
      ship = PausingShip(ship.chart)
      expect ship.read_up_to(changes.size)
    }

    ship.chart.expect_corrected_by(changes)
  })
}
