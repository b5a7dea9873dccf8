// Ships subscribe to charts, and get them in the order of their routes.
import sim
import tasks
import server/scenarios { close, set_disk_fault, wait }
import ../main { publish, receive, send, send_in_turn, sign_in, with_broker }
import ../model
import ./examples { fall_behind, first_of_fold, second_of_fold }

with scenarios

// ## Subscribing

test "a ship gets what it missed and then what's new, for its own charts alone" {
  with_broker(() => {
    publish("dover", 1, ["ADD b1 51 1 - buoy", "MOVE b1 51.5 1"])
    expect send("ship", "SHIP\nSUBSCRIBE dover 1\nSUBSCRIBE calais 0")
      == ["OK", "OK dover 2", "OK calais 0", "DELIVERED dover 2~rtj7r8 2 MOVE b1 51.5 1"]
    expect send("ship", "ACK 1") == []

    wait(1h, jumps: 2)
    sign_in("later")
    _ = send("later", "PUBLISH ostend 1 ADD w1 51 3 - wreck\nPUBLISH calais 1 ADD w1 51 2 - wreck")
    expect receive("ship") == ["DELIVERED calais 1~yc8xzw 1 ADD w1 51 2 - wreck"]

    expect send("ship", "UNSUBSCRIBE dover") == ["OK"]
    expect send("later", "PUBLISH dover 3 REMOVE b1") == ["OK dover 3"]
    expect receive("ship") == []
  })
}

test "a prompt ship gets every correction, even those that undo each other" {
  with_broker(() => {
    expect send("ship", "SHIP\nSUBSCRIBE dover 0") == ["OK", "OK dover 0"]
    changes: List<Text> =
      List.filled_by(40, i => if i % 2 == 0 { "ADD b1 51 1 - buoy" } else { "REMOVE b1" })
    publish("dover", 1, changes)
    var lines = receive("ship")
    expect lines.size == 2
    for _ in 0..20 { lines.append(send("ship", "ACK 2")) }
    expect lines == model.delivered("dover", changes)
  })
}

test "a ship's mistakes are rejected, and it can carry on" {
  with_broker(() => {
    for (request, reply) in [
      ("SHIP", "OK"),
      ("SUBSCRIBE dover", "ERR bad"),
      ("SUBSCRIBE dover -1", "ERR bad"),
      ("SUBSCRIBE dover 9223372036854775807", "ERR bad"),
      ("SUBSCRIBE dover 1", "ERR bookmark"),
      ("UNSUBSCRIBE dover", "ERR unsubscribed"),
      ("SUBSCRIBE dover 0", "OK dover 0"),
      ("SUBSCRIBE dover 0", "ERR subscribed"),
      ("ACK 0", "ERR bad"),
      ("ACK 1", "ERR unsent"),
    ] {
      expect send("ship", request) == [reply]
    }
  })
}

test "a ship never gets a correction that wasn't saved" {
  with_broker(() => {
    _ = send("ship", "SHIP\nSUBSCRIBE dover 0")
    set_disk_fault(each(:full, :error))
    expect send("office", "PUBLISH dover 1 ADD b1 51 1 - buoy") == ["ERR down"]
    expect receive("ship") == []
  })
}

test "a ship may have 1,000 charts, all on its route" {
  with_broker(() => {
    names = List.filled_by(1_001, i => i.zero_pad(32))
    expect send("ship", "SHIP\nROUTE {names[1..].join(" ")}") == ["OK", "OK"]
    expect send("ship", "ROUTE {names.join(" ")}") == ["ERR many"]
    replies = send("ship", names.map(name => "SUBSCRIBE {name} 0").join("\n"))
    expect replies == names[..1_000].map(name => "OK {name} 0") + ["ERR many"]
  })
}

// The feed is proved to find a waiting chart, but only once the store has woken its task.
test "an idle ship is woken by a correction to any of its 1,000 charts" {
  with_broker(() => {
    names = List.filled_by(1_000, i => "c{i}")
    _ = send("ship", "SHIP\n{names.map(name => "SUBSCRIBE {name} 0").join("\n")}")
    for name in ["c999", "c0", "c500"] {
      publish(name, 1, ["ADD b1 51 1 - buoy"])
      expect receive("ship") == ["DELIVERED {name} 1~zinsvk 1 ADD b1 51 1 - buoy"]
      expect send("ship", "ACK 1") == []
    }
  })
}

test "ships that share a chart are each woken, as others come and go" {
  with_broker(() => {
    for name in ["a", "b", "c", "d"] { _ = send(name, "SHIP\nSUBSCRIBE dover 0") }
    close("a")
    expect send("b", "UNSUBSCRIBE dover") == ["OK"]
    expect send("c", "UNSUBSCRIBE dover\nSUBSCRIBE dover 0") == ["OK", "OK dover 0"]
    (_, newcomer) = simulate(
      only: [],
      () => tasks.all(
        () => publish("dover", 1, ["ADD b1 51 1 - buoy"]),
        () => send("e", "SHIP\nSUBSCRIBE dover 0") + receive("e"),
      ),
    )

    line = "DELIVERED dover 1~zinsvk 1 ADD b1 51 1 - buoy"
    expect ["b", "c", "d"].map(name => receive(name)) == [[], [line], [line]]
    expect newcomer[2..] == [line]
  })
}

// ## Routes

test "charts take turns" {
  with_broker(() => {
    for name in ["a", "b"] {
      publish(name, 1, ["ADD x 0 0 - buoy", "ALTER x can", "REMOVE x"])
    }

    _ = send_in_turn("ship", ["SHIP\nSUBSCRIBE b 0", "SUBSCRIBE a 0"])
    expect send("ship", "ACK 2")
      == ["DELIVERED b 3~vasu3h 3 REMOVE x", "DELIVERED a 1~c6c7aa 1 ADD x 0 0 - buoy"]
    publish("b", 4, ["ADD y 0 0 - wreck", "REMOVE y"])
    expect send("ship", "ACK 2")
      == ["DELIVERED b 4~6ltjpz 4 ADD y 0 0 - wreck", "DELIVERED a 2~cpi7a0 2 ALTER x can"]
  })
}

test "charts are sent in the order of the route, and then those that aren't on it" {
  with_broker(() => {
    for name in ["a", "b", "c", "d"] { publish(name, 1, ["ADD x 0 0 - buoy", "REMOVE x"]) }
    lines = send_in_turn("ship", [
      "SHIP\nROUTE c b elsewhere c\nSUBSCRIBE d 0\nSUBSCRIBE a 0\nSUBSCRIBE b 0\nSUBSCRIBE c 0",
      "ACK 2",
      "ACK 2",
      "ACK 2",
    ])
    expect lines[6..].map(line => line.words().list()[1])
      == ["c", "c", "b", "b", "d", "a", "d", "a"]
  })
}

test "a ship that subscribes in another order than its route gets the route's first chart first" {
  with_broker(() => {
    for name in ["calais", "dover"] { publish(name, 1, ["ADD x 0 0 - buoy", "REMOVE x"]) }
    lines = send("ship", "SHIP\nROUTE dover calais\nSUBSCRIBE calais 0\nSUBSCRIBE dover 0")
    expect lines.filter(line => not line.starts_with("OK"))
      == ["DELIVERED dover 1~c6c7aa 1 ADD x 0 0 - buoy", "DELIVERED dover 2~gnkqt6 2 REMOVE x"]
  })
}

test "whatever requests arrive together, the first updates are of the chart then needed first" {
  with_broker(() => {
    charts: List<Text> = ["a", "b", "c"]
    for name in charts { publish(name, 1, ["ADD x 0 0 - buoy", "REMOVE x"]) }
    simulate(only: [], () => {
      var requests: List<Text> = ["SHIP"], route = List<Text>(), subscribed = Set<Text>()
      for _ in 0..12 {
        name = charts[Sim.below(3)]
        if Sim.below(3) == 0 {
          route = List.filled_by(Sim.below(4), _ => charts[Sim.below(3)])
          requests.push("ROUTE {route.join(" ")}")
        } else if subscribed.add(name) {
          requests.push("SUBSCRIBE {name} 0")
        } else {
          subscribed.swap_remove(name)
          requests.push("UNSUBSCRIBE {name}")
        }
      }

      updates = send("ship", requests.join("\n")).filter(line => not line.starts_with("OK"))
      sent = updates.map(line => copy line.words().list()[1])
      expect sent.size == if subscribed.is_empty() { 0 } else { 2 }
      expect sent.all(name => subscribed.has(name))
      if route.first_where(name => subscribed.has(name)) is some(needed) {
        expect sent == [needed, needed]
      }
    })
  })
}

test "a change of route interrupts a fold, which goes on afterward" {
  with_broker(() => {
    fall_behind()
    publish("calais", 1, ["ADD a 0 0 - buoy", "ADD b 0 0 - buoy", "MOVE a 1 1"])
    expect send("ship", "SUBSCRIBE calais 0") == ["OK calais 3"]
    wait(2s)
    expect send("ship", "ACK 1") == [first_of_fold]
    expect send("ship", "ROUTE calais dover\nACK 1")
      == ["OK", "FOLDED calais 1-3/1~kubvs3 1,3 ADD a 1 1 - buoy"]
    expect send("ship", "ACK 2") == ["DELIVERED calais 3~kubvs3 2 ADD b 0 0 - buoy", second_of_fold]
  })
}
