// Seals tell a ship whether its corrections still stand, as after a backup has been restored.
import sim
import tasks
import server/scenarios { close, send_sigterm, set_disk_fault, start, wait }
import ../main {
  publish, publish_log, receive, send, send_in_turn, sign_in, with_broker, with_options,
}
import ../model { ShipChart }
import ./examples { History, churn, dover }
import ./ships { each_stage, follow }

with scenarios

// The last release without seals wrote these files, for the first history of the partway test.
const data_before_seals = embed "../../test/support/data-before-seals/"

// Each of a data folder's files, by its path.
type Backup = Map<Text, List<u8>>

fn take_backup() -> Backup {
  send_sigterm()
  backup = scenarios.main_host().edit_disk(disk => copy disk.files)
  restart()
  backup
}

fn restore(backup: Backup) {
  send_sigterm()
  scenarios.main_host().edit_disk(disk => { disk.files = backup })
  restart()
}

fn restart() {
  start([])
  close("office")
  sign_in("office")
}

// Publishes the two corrections that both histories of dover begin with, and takes a backup there.
fn begin_dover() -> Backup {
  publish("dover", 1, ["ADD b1 51.1 1.3 - red buoy", "ADD w1 51.2 1.5 - wreck"])
  take_backup()
}

// ## A restored backup

test "a ship that has a correction which the broker lost and replaced is refused" {
  with_broker(() => {
    backup = begin_dover()
    publish("dover", 3, ["REMOVE w1"])
    var ship = ShipChart {}
    follow(edit ship, "before", 0s, 2)
    expect ship.numbers == [1, 2, 3]

    restore(backup)
    publish("dover", 3, ["ADD r1 51.3 1.6 - rock", "MOVE b1 51.11 1.3"])
    expect send("after", "SHIP\nSUBSCRIBE dover {ship.bookmark}") == ["OK", "ERR diverged"]
  })
}

test "a ship is told to wait while the log is short, and to start again once it has diverged" {
  with_broker(() => {
    backup = begin_dover()
    publish("dover", 3, ["REMOVE w1"])
    expect send_in_turn("before", ["SHIP\nSUBSCRIBE dover 0", "ACK 2"]).last()
      == "DELIVERED dover 3~dwtn18 3 REMOVE w1"

    restore(backup)
    expect send("ship", "SHIP\nSUBSCRIBE dover 3~dwtn18") == ["OK", "ERR bookmark"]
    publish("dover", 3, ["ADD r1 51.3 1.6 - rock", "MOVE b1 51.11 1.3"])
    expect send("ship", "SUBSCRIBE dover 3~dwtn18") == ["ERR diverged"]
    lines: List<Text> = [
      "DELIVERED dover 1~agjxj4 1 ADD b1 51.1 1.3 - red buoy",
      "DELIVERED dover 2~zuy6av 2 ADD w1 51.2 1.5 - wreck",
      "DELIVERED dover 3~ujvdsd 3 ADD r1 51.3 1.6 - rock",
      "DELIVERED dover 4~zq9wa0 4 MOVE b1 51.11 1.3",
    ]
    expect send_in_turn("ship", ["SUBSCRIBE dover 0", "ACK 2"]) == ["OK dover 4"] + lines

    // A ship that stopped before the loss carries on, and one with no seal is believed.
    expect send("earlier", "SHIP\nSUBSCRIBE dover 2~zuy6av") == ["OK", "OK dover 4"] + lines[2..]
    expect send("unsealed", "SHIP\nSUBSCRIBE dover 3") == ["OK", "OK dover 4", lines[3]]
  })
}

test "a ship that's refused one chart is sent nothing of it, and its other charts carry on" {
  with_broker(() => {
    _ = begin_dover()
    expect send("ship", "SHIP\nSUBSCRIBE calais 0\nSUBSCRIBE dover 2~agjxj4")
      == ["OK", "OK calais 0", "ERR diverged"]
    publish("dover", 3, ["REMOVE w1"])
    publish("calais", 1, ["ADD b1 51.1 1.3 - red buoy"])
    expect receive("ship") == ["DELIVERED calais 1~agjxj4 1 ADD b1 51.1 1.3 - red buoy"]
    expect send("ship", "UNSUBSCRIBE dover") == ["ERR unsubscribed"]
    expect send("ship", "SUBSCRIBE calais 1~zuy6av") == ["ERR subscribed"]
  })
}

test "a lost correction that's published again has its old seal, however it's spelled" {
  with_broker(() => {
    backup = begin_dover()
    publish("dover", 3, ["MOVE b1 51.11 1.3"])
    expect send("before", "SHIP\nSUBSCRIBE dover 2").last()
      == "DELIVERED dover 3~8qgscj 3 MOVE b1 51.11 1.3"

    restore(backup)
    publish("dover", 3, ["MOVE b1 51.110 1.30"])
    expect send("after", "SHIP\nSUBSCRIBE dover 3~8qgscj") == ["OK", "OK dover 3"]
    restart()
    expect send("later", "SHIP\nSUBSCRIBE dover 3~8qgscj") == ["OK", "OK dover 3"]
  })
}

test "the least difference in an earlier correction is noticed" {
  with_broker(() => {
    backup = begin_dover()
    publish("dover", 3, ["ADD l1 51.1 1.3 b1 light", "MOVE b1 51.11 1.3"])
    expect send("before", "SHIP\nSUBSCRIBE dover 3").last()
      == "DELIVERED dover 4~ljln9b 4 MOVE b1 51.11 1.3"

    restore(backup)
    other = each(
      "ADD l1 51.1 1.3 w1 light",
      "ADD l2 51.1 1.3 b1 light",
      "ADD l1 51.100001 1.3 b1 light",
      "ADD l1 51.1 1.299999 b1 light",
      "ADD l1 51.1 1.3 b1 night",
    )
    publish("dover", 3, [other, "MOVE b1 51.11 1.3"])
    expect send("after", "SHIP\nSUBSCRIBE dover 4~ljln9b") == ["OK", "ERR diverged"]
  })
}

test "a partway bookmark has the seal of its whole fold, which is checked before its count" {
  with_options(["--window", "1"], () => {
    backup = begin_dover()
    publish("dover", 3, ["ADD r1 51.3 1.6 - rock", "ADD r2 51.4 1.7 - rock"])
    _ = send("ship", "SHIP\nSUBSCRIBE dover 0")
    wait(2s)
    expect send_in_turn("ship", ["ACK 1", "ACK 1"]) == [
      "DELIVERED dover 2-4/1~ky6m5v 2 ADD w1 51.2 1.5 - wreck",
      "DELIVERED dover 2-4/2~ky6m5v 3 ADD r1 51.3 1.6 - rock",
    ]
    expect send("other", "SHIP\nSUBSCRIBE dover 2-4/3~ky6m5v") == ["OK", "ERR bookmark"]

    restore(backup)
    expect send("after", "SHIP\nSUBSCRIBE dover 2-4/1~ky6m5v") == ["OK", "ERR bookmark"]
    publish("dover", 3, ["REMOVE w1", "ADD r2 51.4 1.7 - rock"])
    for bookmark in ["2-4/1", "2-4/2"] {
      expect send("after", "SUBSCRIBE dover {bookmark}~ky6m5v") == ["ERR diverged"]
    }
  })
}

test "a partway bookmark with no seal is believed, even if it's from another history" {
  with_options(["--window", "32"], () => {
    publish("dover", 1, dover[..4] + ["MOVE b1 51.12 1.3"] + dover[5..])
    expect send("ship", "SHIP\nSHORT ON\nSUBSCRIBE dover 1-6/2~i9t4so")
      == ["OK", "OK", "ERR diverged"]
    expect send("ship", "SUBSCRIBE dover 1-6/2")
      == ["OK dover 6", "D dover /3 3 ADD l1 51.11 1.3 b1 light Fl.R.4s", "C dover 6~7jewys 4,6"]
  })
}

test "whatever a restore loses, a ship is let resume exactly when its corrections still stand" {
  with_broker(() => {
    simulate(only: [], () => {
      var first = History {}
      for _ in 0..Sim.below(10) { first.extend(model.random_change()) }
      var second = copy first
      backup = take_backup()
      for _ in 0..=Sim.below(6) { first.extend(model.random_change()) }
      ships = each_stage("before", first.changes.size, [0s, 3s][Sim.below(2)])

      // The office mostly publishes what was lost again, but may stop short, or go further.
      restore(backup)
      for _ in 0..Sim.below(9) {
        lost = first.changes.get(second.changes.size) else model.random_change()
        second.extend(if Sim.below(4) == 0 { model.random_change() } else { lost })
      }

      if Sim.below(2) == 0 { restart() }
      for at, saved in ships {
        last = saved.last_number()
        request = "SHIP\nSUBSCRIBE dover {saved.bookmark}"
        if last > second.changes.size {
          expect send("ship {at}", request) == ["OK", "ERR bookmark"]
        } else if first.changes[..last] != second.changes[..last] {
          expect send("ship {at}", request) == ["OK", "ERR diverged"]
        } else {
          var ship = copy saved
          follow(edit ship, "ship {at}", 0s, 10)
          ship.expect_corrected_by(second.changes)
        }
      }
    })
  })
}

// ## Reading seals and working them out

test "a malformed seal is rejected, and so is a seal on 0" {
  with_broker(() => {
    _ = begin_dover()
    _ = send("ship", "SHIP")
    for bookmark in [
      "2~", "2~abc12", "2~abc1234", "2~ABC123", "0~abc123", "00~abc123", "~abc123", "2~~bc123",
      "2~abc123~abc123", "2~abc1é", "1-2~abc123/1", "1-2/1~", "9~abc",
    ] {
      expect send("ship", "SUBSCRIBE dover {bookmark}") == ["ERR bad"]
    }

    expect send("ship", "SUBSCRIBE dover 2~zuy6av") == ["OK dover 2"]
  })
}

test "data and bookmarks from before there were seals still work" {
  with_broker(() => {
    restore(Map.of(data_before_seals, ((name, bytes)) => ("data/{name}", copy bytes)))
    expect send("ship", "SHIP\nSUBSCRIBE dover 2-4/2")
      == ["OK", "OK dover 4", "DELIVERED dover 4~ky6m5v 4 ADD r2 51.4 1.7 - rock"]
  })
}

test "a long log has the same seals after a start, even on a full disk" {
  with_broker(() => {
    changes = churn(300)
    publish_log("dover", changes)

    send_sigterm()
    set_disk_fault(:full, optional: true)
    start([])
    expect send("ship", "SHIP\nSUBSCRIBE dover 255~{model.seal_of(changes[..255])}")
      == ["OK", "OK dover 300"] + model.delivered("dover", changes)[255..257]
  })
}

// The proofs assume that the seal book is rolled back along with a correction that isn't saved.
test "whatever fails while two desks race for a number, the seals are those of what was saved" {
  with_broker(() => {
    var changes = churn(10)
    publish("dover", 1, changes)
    for desk in ["a", "b"] { sign_in(desk) }
    _ = simulate(() => {
      tasks.map(["a", "b"], desk => send(desk, "PUBLISH dover 11 ADD {desk} 51 1 - buoy"))
    })

    // One of the three has the number by now, and repeating that one is harmless.
    sign_in("after")
    for name in ["c", "a", "b"] {
      change = "ADD {name} 51 1 - buoy"
      if send("after", "PUBLISH dover 11 {change}") == ["OK dover 11"] { changes.push(change) }
    }

    expect send("after", "PUBLISH dover 12 ADD d 51 1 - buoy") == ["OK dover 12"]
    changes.push("ADD d 51 1 - buoy")
    expect send("ship", "SHIP\nSUBSCRIBE dover 10")
      == ["OK", "OK dover 12"] + model.delivered("dover", changes)[10..]
  })
}

test "a correction that couldn't be saved leaves no mark on the seals" {
  with_broker(() => {
    changes = churn(each(8, 10))
    publish("dover", 1, changes)
    number = changes.size + 1
    set_disk_fault(:full)
    expect send("office", "PUBLISH dover {number} ADD lost 51 1 - buoy") == ["ERR down"]
    set_disk_fault(:ok)
    sign_in("office")
    publish("dover", number, ["ADD kept 51 1 - buoy"])
    expect send("ship", "SHIP\nSUBSCRIBE dover {changes.size}").last()
      == model.delivered("dover", changes + ["ADD kept 51 1 - buoy"]).last()
  })
}
