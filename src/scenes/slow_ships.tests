// A ship that acknowledges late is slow, and gets folds.
import net
import sim
import tasks
import server/scenarios { close, power_loss, set_disk_fault, start, wait }
import ../main {
  exchange, publish, publish_log, receive, send, send_in_turn, token, with_broker, with_options,
}
import ../model { ShipChart }
import ./examples { churn, fall_behind, first_of_fold, last_of_fold, second_of_fold }
import ./ships { follow }

with scenarios

const history: List<Text> = [
  "ADD b1 0 0 - buoy",
  "ADD l1 0 0 b1 light",
  "ADD w1 1 1 - wreck",
  "REMOVE l1",
  "ADD b2 2 2 - buoy",
  "REMOVE b1",
  "ADD l1 2 2 b2 light",
  "REMOVE w1",
]

// Publishes the whole history, and stops at the first correction that isn't confirmed.
fn publish_history(connection: Str) {
  if send(connection, "OFFICE {token}") != ["OK"] { return }
  for at, change in history {
    if send(connection, "PUBLISH dover {at + 1} {change}") != ["OK dover {at + 1}"] { return }
  }
}

// ## Who is slow

test "a slow ship's queue is folded, while a fast ship gets all of it" {
  with_broker(() => {
    fall_behind()
    wait(2s)
    expect send("ship", "ACK 2") == [first_of_fold, second_of_fold]
    expect send("ship", "ACK 2") == [last_of_fold]

    lines = send_in_turn("fast", ["SHIP\nSUBSCRIBE dover 0", "ACK 2", "ACK 2", "ACK 2"])
    expect lines.count(line => line.starts_with("DELIVERED")) == 8
  })
}

test "a ship that acknowledges within two seconds isn't slow" {
  with_broker(() => {
    fall_behind()
    wait(1700ms)
    expect send("ship", "ACK 1") == ["DELIVERED dover 3~px74vy 3 ADD w1 50 1 - wreck"]
  })
}

test "a ship that acknowledges at once isn't slow because the broker is held up" {
  with_broker(() => {
    fall_behind()
    scenarios.main_host().pause(3s)
    expect send("ship", "ACK 2") == []
    wait(3s)
    expect receive("ship") == [
      "DELIVERED dover 3~px74vy 3 ADD w1 50 1 - wreck",
      "DELIVERED dover 4~1vrvai 4 MOVE b1 51.1 1",
    ]
  })
}

test "whenever the broker is held up, and for however long, a prompt ship gets every correction" {
  with_broker(() => {
    changes = churn(12)
    publish("dover", 1, changes)
    simulate(only: [], () => {
      var lines = send("ship", "SHIP\nSUBSCRIBE dover 0")[2..].map(line => copy line)
      var acknowledged = 0
      for _ in 0..500 {
        if lines.size == changes.size { break }
        wait(Sim.below(500) * 1ms)
        if Sim.below(if acknowledged < lines.size { 2 } else { 20 }) == 0 {
          scenarios.main_host().pause(Sim.below(5_000) * 1ms)
        }

        arrived = exchange("ship", "ACK 1\n".repeat(lines.size - acknowledged))
        acknowledged = lines.size
        lines.extend(arrived)
      }

      expect lines == model.delivered("dover", changes)
    })
  })
}

test "a ship that's late is slow, whatever else it sends in the meantime" {
  with_broker(() => {
    fall_behind()
    (piece, rest) = each(("", ""), ("ROUTE\n", ""), ("ROUTE ", "\n"))
    for _ in 0..10 {
      _ = exchange("ship", piece)
      wait(200ms)
    }

    expect send("ship", "{rest}ACK 2").filter(line => line != "OK")
      == [first_of_fold, second_of_fold]
  })
}

test "a ship that was late when nothing was waiting gets a fold of what came afterward" {
  with_broker(() => {
    publish("dover", 1, ["ADD b1 51 1 - buoy", "MOVE b1 0 0"])
    _ = send("ship", "SHIP\nSUBSCRIBE dover 0")
    wait(10s)
    publish("dover", 3, ["MOVE b1 1 1", "MOVE b1 2 2"])
    expect send("ship", "ACK 2") == ["FOLDED dover 4~lifqon 3-4 MOVE b1 2 2"]
  })
}

// The broker is then always waiting to write, and always has acknowledgments to read afterward.
test "a ship on a trickling link is slow, even if a window is more than its socket holds" {
  with_options(["--window", "1000"], () => {
    changes = churn(3_000)
    publish_log("dover", changes)

    socket = net.connect("127.0.0.1", 8090)
    expect Net.write(socket, "SHIP\nSUBSCRIBE dover 0\n") is :sent
    var received = List<u8>(), acknowledged = 2  // The two replies need no ACK.
    end = "dover 3000~{model.seal_of(changes)} "
    while not received.contains(end) {
      expect Net.read(socket, edit received, 4_000) is :ok(_)
      line_count = received.count(byte => byte == '\n')
      expect Net.write(socket, "ACK 1\n".repeat(line_count - acknowledged)) is :sent
      acknowledged = line_count
      wait(200ms)
    }

    expect received.contains("CANCELED {end}") and acknowledged < 1_500
  })
}

test "--slow-after sets how late a ship may be" {
  with_options(["--slow-after", "1m"], () => {
    fall_behind()
    wait(59s)
    expect send("ship", "ACK 1") == ["DELIVERED dover 3~px74vy 3 ADD w1 50 1 - wreck"]
    wait(1s)
    expect send("ship", "ACK 1") == ["FOLDED dover 4-8/1~tauigh 4,6 MOVE b1 51.2 1"]
  })
}

test "a ship is slow until it has caught up, and then gets every correction again" {
  with_broker(() => {
    fall_behind()
    wait(2s)
    _ = send("ship", "ACK 2")
    publish("dover", 9, ["MOVE b1 0 0", "MOVE b1 1 1"])
    expect send("ship", "ACK 2") == [last_of_fold, "FOLDED dover 10~misuse 9-10 MOVE b1 1 1"]

    publish("dover", 11, ["MOVE b1 0 0", "MOVE b1 1 1"])
    expect send("ship", "ACK 2")
      == ["DELIVERED dover 11~f3t90a 11 MOVE b1 0 0", "DELIVERED dover 12~iwpzul 12 MOVE b1 1 1"]
  })
}

// ## Failures

test "a ship resumes partway through a fold, even after a power failure and more corrections" {
  with_broker(() => {
    fall_behind()
    wait(2s)
    expect send("ship", "ACK 1") == [first_of_fold]
    close("ship")
    publish("dover", 9, ["REMOVE l1"])
    power_loss()
    start([])
    expect send_in_turn("ship", ["SHIP\nSUBSCRIBE dover 3-8/1", "ACK 2"])
      == ["OK", "OK dover 9", second_of_fold, last_of_fold, "DELIVERED dover 9~zfgbo1 9 REMOVE l1"]
  })
}

test "a bookmark that no ship can have been given is rejected" {
  with_broker(() => {
    fall_behind()
    _ = send("other", "SHIP")
    for bookmark in ["9", "3-9/1", "3-8/3", "8-8/1"] {
      expect send("other", "SUBSCRIBE dover {bookmark}") == ["ERR bookmark"]
    }

    for bookmark in ["3-8", "3/1", "3-8/0", "0-8/1", "8-3/1", "3-8/1/1", "/"] {
      expect send("other", "SUBSCRIBE dover {bookmark}") == ["ERR bad"]
    }
  })
}

test "ships are still served when the disk is full" {
  with_broker(() => {
    fall_behind()
    set_disk_fault(:full)
    expect send("office", "PUBLISH dover 9 REMOVE l1") == ["ERR down"]
    wait(2s)
    expect send("ship", "ACK 2") == [first_of_fold, second_of_fold]
  })
}

// ## Several ships at once

test "whatever fails while the office publishes to a fast and a slow ship, both end up right" {
  with_broker(() => {
    var ships = [ShipChart {}, ShipChart {}]
    simulate(() => {
      _ = tasks.all(
        () => tasks.each(edit ships, (at, ship) => match at {
          0 => follow(edit ship, "fast", 0s, 8)
          else => follow(edit ship, "slow", 2s, 2)
        }),
        () => publish_history("desk"),
      )
    })

    publish_history("desk again")
    for at in 0..ships.size {
      follow(edit ships[at], "resumed {at}", 0s, 5)
      ships[at].expect_corrected_by(history)
    }
  })
}

test "slow ships that fold different charts at the same time each get their own" {
  with_broker(() => {
    charts = ["a", "b", "c"]
    for name in charts {
      publish(name, 1, ["ADD x 0 0 - buoy", "REMOVE x", "ADD {name} 0 0 - buoy", "MOVE {name} 1 1"])
      expect send(name, "SHIP\nSUBSCRIBE {name} 0").size == 4
    }

    wait(2s)
    replies = simulate(only: [], () => tasks.map(charts, name => send(name, "ACK 2")))
    seals = ["dle0gx", "cvr3y6", "3zoynu"]
    for at, name in charts {
      expect replies[at] == ["FOLDED {name} 4~{seals[at]} 3-4 ADD {name} 1 1 - buoy"]
    }
  })
}
