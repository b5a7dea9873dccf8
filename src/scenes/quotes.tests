// A ship asks for folds, and for what a chart will cost in them.
import sim
import server/scenarios { wait }
import ../main { publish, send, send_in_turn, with_options }
import ../model { ShipChart }
import ./examples { History, dover, two_moves, whole_fold, with_dover }
import ./ships { bookmark_of, each_stage, take_updates }

with scenarios

// ## Asking for folds

test "a prompt ship gets folds of the length that it asks for, until it turns them off" {
  with_dover(32, () => {
    expect send("ship", "FOLD 10000\nSUBSCRIBE dover 0") == ["OK", "OK dover 6"] + whole_fold

    lines = send("short", "SHIP\nFOLD 3\nSUBSCRIBE dover 0")[3..]
    expect lines.map(line => bookmark_of(line))
      == ["1-3/1~s68yz0", "1-3/2~s68yz0", "3~s68yz0", "4-6/1~i9t4so", "6~i9t4so"]
    expect lines.sum(line => line.size + 1) == 262

    expect send("off", "SHIP\nFOLD 3\nFOLD OFF\nSUBSCRIBE dover 0")
      == ["OK", "OK", "OK", "OK dover 6"] + model.delivered("dover", dover)
  })
}

test "a ship that asks for folds still gets them once it has caught up" {
  with_dover(1, () => {
    expect send("ship", "FOLD 10000\nSUBSCRIBE dover 5~m1egrz")
      == ["OK", "OK dover 6", "DELIVERED dover 6~i9t4so 6 REMOVE w1"]
    publish("dover", 7, ["MOVE b1 51.12 1.3", "MOVE b1 51.13 1.3"])
    expect send("ship", "ACK 1") == [two_moves]
  })
}

test "a partly sent fold is finished as it stands, whatever the ship asks for next" {
  with_dover(1, () => {
    expect send("ship", "FOLD 10000\nSUBSCRIBE dover 0").last() == whole_fold[0]
    publish("dover", 7, ["MOVE b1 51.12 1.3", "MOVE b1 51.13 1.3"])
    expect send("ship", each("FOLD 1", "FOLD OFF")) == ["OK"]
    expect send_in_turn("ship", ["ACK 1", "ACK 1", "ACK 1"]) == whole_fold[1..]
    expect send("ship", "ACK 1").map(line => bookmark_of(line).cut('~').0 == "7") == [true]
  })
}

test "a slow ship's folds are as short as it asks, and after FOLD OFF it's still slow" {
  with_dover(1, () => {
    _ = send("ship", "FOLD 1\nSUBSCRIBE dover 0")
    wait(2s)
    expect send("ship", "ACK 1") == model.delivered("dover", dover)[1..2]
    expect send("ship", "FOLD OFF\nACK 1")
      == ["OK", "DELIVERED dover 3-6/1~i9t4so 3 ADD l1 51.11 1.3 b1 light Fl.R.4s"]
  })
}

test "a correction that changes nothing cancels out in a fold of one, and is otherwise delivered" {
  with_options(["--window", "32"], () => {
    publish("d", 1, ["ADD b 51 1 - buoy", "MOVE b 51 1"])
    expect send("ship", "SHIP\nFOLD 1\nSUBSCRIBE d 0")
      == ["OK", "OK", "OK d 2", "DELIVERED d 1~nqns28 1 ADD b 51 1 - buoy", "CANCELED d 2~q3qw0r 2"]
    expect send("ship", "ACK 2\nFOLD OFF\nUNSUBSCRIBE d\nSUBSCRIBE d 1")
      == ["OK", "OK", "OK d 2", "DELIVERED d 2~q3qw0r 2 MOVE b 51 1"]
  })
}

test "a malformed FOLD changes nothing" {
  with_dover(32, () => {
    expect send("ship", "FOLD 6") == ["OK"]
    for request in [
      "FOLD", "FOLD 0", "FOLD 10001", "FOLD -1", "FOLD off", "FOLD 1 1", "FOLD OFF 1",
    ] {
      expect send("ship", request) == ["ERR bad"]
    }

    expect send("ship", "SUBSCRIBE dover 0") == ["OK dover 6"] + whole_fold
  })
}

// ## Quotes

test "a quote counts a chart's updates and bytes, whether or not the ship subscribes to it" {
  with_dover(32, () => {
    expect send("ship", "QUOTE dover 0") == ["OK dover 6 4 217"]
    expect send("ship", "FOLD 10000\nSUBSCRIBE dover 0") == ["OK", "OK dover 6"] + whole_fold
    expect send("ship", "QUOTE dover 0") == ["OK dover 6 4 217"]
    expect send("ship", "QUOTE dover 6~i9t4so") == ["OK dover 6 0 0"]
    expect send("ship", "QUOTE calais 0") == ["OK calais 0 0 0"]
  })
}

test "a quote is of the rest of a partly sent fold, and then of folds of the length asked for" {
  with_dover(32, () => {
    expect send("ship", "FOLD 3\nQUOTE dover 0") == ["OK", "OK dover 6 5 262"]
    expect send("ship", "QUOTE dover 1-6/2~i9t4so") == ["OK dover 6 2 93"]
    publish("dover", 7, ["MOVE b1 51.12 1.3", "MOVE b1 51.13 1.3"])
    expect send("ship", "QUOTE dover 1-6/2") == ["OK dover 8 3 {93 + two_moves.size + 1}"]
  })
}

test "a quote's bookmark is refused as a subscription's is, and the ship can carry on" {
  with_dover(32, () => {
    for (request, reply) in [
      ("QUOTE dover", "ERR bad"),
      ("QUOTE dover 0 0", "ERR bad"),
      ("QUOTE dover 2~abc", "ERR bad"),
      ("QUOTE dover 0~abc123", "ERR bad"),
      ("QUOTE dover 7", "ERR bookmark"),
      ("QUOTE dover 1-6/4~i9t4so", "ERR bookmark"),
      ("QUOTE dover 2~abc123", "ERR diverged"),
      ("QUOTE dover 1-6/4~abc123", "ERR diverged"),
      ("UNSUBSCRIBE dover", "ERR unsubscribed"),
    ] {
      expect send("ship", request) == [reply]
    }
  })
}

test "from any bookmark, a ship that asks for folds gets exactly what it was quoted" {
  with_options(["--window", "5"], () => {
    simulate(only: [], () => {
      var log = History {}
      for _ in 0..=Sim.below(15) { log.extend(model.random_change()) }
      stages = [ShipChart {}] + each_stage("before", log.changes.size, 3s)
      var ship = copy stages[Sim.below(stages.size)]
      for _ in 0..Sim.below(15) { log.extend("ALTER f0 bouée") }

      from = "dover {ship.bookmark}"
      settings = "FOLD {1 + Sim.below(12)}\nSHORT {["OFF", "ON"][Sim.below(2)]}"
      lines = send("ship", "SHIP\n{settings}\nQUOTE {from}\nSUBSCRIBE {from}")
      updates = take_updates("ship", lines)
      expect lines[3]
        == "OK dover {log.changes.size} {updates.size} {updates.sum(line => line.size + 1)}"
      for line in updates { ship.receive(line) }
      ship.expect_corrected_by(log.changes)
    })
  })
}
