// These tests run the real main on a simulated network, disk and clock.
import net
import sim
import tasks
import server/scenarios { close, send_sigterm, set_disk_fault, start, wait, write_bytes }
import ./model { ShipChart }
import ./scenes/examples {
  History, churn, dover, interrupt_a_paid_fold, short_fold, short_wreck_line, two_moves, whole_fold,
  with_dover, wreck, wreck_line,
}
import ./scenes/ships { bookmark_of, each_stage, follow, take_updates }

with scenarios

pub const token = "0123456789abcdef0123456789abcdef"

// Starts the broker with a window of two updates, and signs in on the connection named "office".
pub fn with_broker(scenario: fn()) { with_options([], scenario) }

pub fn with_options(options: [Text], scenario: fn()) {
  var settings: List<Text> = [
    "--listen",
    "127.0.0.1:8090",
    "--window",
    "2",
    "OFFICE_TOKENS=shore:{token}",
  ]
  settings.extend(options)
  scenarios.run(main, settings: settings.map(it => it[..]), () => {
    sign_in("office")
    scenario()
  })
}

// Writes to the named connection, which stays open, and returns the lines that come back.
pub fn exchange(connection: Str, text: Str) -> List<Text> {
  write_bytes(connection, text, 200ms).bytes().utf8_lossy().lines().map(reply => copy reply)
}

pub fn send(connection: Str, line: Str) -> List<Text> { exchange(connection, "{line}\n") }
pub fn receive(connection: Str) -> List<Text> { exchange(connection, "") }

// Sends each line once the last one has been answered, and returns all that comes back.
pub fn send_in_turn(connection: Str, lines: [Str]) -> List<Text> {
  lines.flat_map(line => send(connection, line))
}

pub fn sign_in(connection: Str) { expect send(connection, "OFFICE {token}") == ["OK"] }

// Publishes changes in one burst, with numbers from `first` on.
pub fn publish(chart_name: Str, first: Int, changes: [Text]) {
  requests = List.filled_by(changes.size, i => "PUBLISH {chart_name} {first + i} {changes[i]}")
  expect send("office", requests.join("\n"))
    == List.filled_by(changes.size, i => "OK {chart_name} {first + i}")
}

// Publishes a chart's whole log, in bursts that are short enough for one exchange each.
pub fn publish_log(chart_name: Str, changes: [Text]) {
  for start in 0..changes.size by 20 {
    publish(chart_name, start + 1, changes[start..].first_items(20))
  }
}

// ## A restored backup

// Each of a data folder's files, by its path.
type Backup = Map<Text, List<u8>>

fn take_backup() -> Backup {
  send_sigterm()
  backup = scenarios.main_host().edit_disk(disk => copy disk.files)
  restart()
  backup
}

fn restore(backup: Backup) {
  send_sigterm()
  scenarios.main_host().edit_disk(disk => { disk.files = backup })
  restart()
}

fn restart() {
  start([])
  close("office")
  sign_in("office")
}

// Publishes the two corrections that both histories of dover begin with, and takes a backup there.
fn begin_dover() -> Backup {
  publish("dover", 1, ["ADD b1 51.1 1.3 - red buoy", "ADD w1 51.2 1.5 - wreck"])
  take_backup()
}

test "a ship that has a correction which the broker lost and replaced is refused" {
  with_broker(() => {
    backup = begin_dover()
    publish("dover", 3, ["REMOVE w1"])
    var ship = ShipChart {}
    follow(edit ship, "before", 0s, 2)
    expect ship.numbers == [1, 2, 3]

    restore(backup)
    publish("dover", 3, ["ADD r1 51.3 1.6 - rock", "MOVE b1 51.11 1.3"])
    expect send("after", "SHIP\nSUBSCRIBE dover {ship.bookmark}") == ["OK", "ERR diverged"]
  })
}

test "a ship is told to wait while the log is short, and to start again once it has diverged" {
  with_broker(() => {
    backup = begin_dover()
    publish("dover", 3, ["REMOVE w1"])
    expect send_in_turn("before", ["SHIP\nSUBSCRIBE dover 0", "ACK 2"]).last()
      == "DELIVERED dover 3~dwtn18 3 REMOVE w1"

    restore(backup)
    expect send("ship", "SHIP\nSUBSCRIBE dover 3~dwtn18") == ["OK", "ERR bookmark"]
    publish("dover", 3, ["ADD r1 51.3 1.6 - rock", "MOVE b1 51.11 1.3"])
    expect send("ship", "SUBSCRIBE dover 3~dwtn18") == ["ERR diverged"]
    lines: List<Text> = [
      "DELIVERED dover 1~agjxj4 1 ADD b1 51.1 1.3 - red buoy",
      "DELIVERED dover 2~zuy6av 2 ADD w1 51.2 1.5 - wreck",
      "DELIVERED dover 3~ujvdsd 3 ADD r1 51.3 1.6 - rock",
      "DELIVERED dover 4~zq9wa0 4 MOVE b1 51.11 1.3",
    ]
    expect send_in_turn("ship", ["SUBSCRIBE dover 0", "ACK 2"]) == ["OK dover 4"] + lines

    // A ship that stopped before the loss carries on, and one with no seal is believed.
    expect send("earlier", "SHIP\nSUBSCRIBE dover 2~zuy6av") == ["OK", "OK dover 4"] + lines[2..]
    expect send("unsealed", "SHIP\nSUBSCRIBE dover 3") == ["OK", "OK dover 4", lines[3]]
  })
}

test "a ship that's refused one chart is sent nothing of it, and its other charts carry on" {
  with_broker(() => {
    _ = begin_dover()
    expect send("ship", "SHIP\nSUBSCRIBE calais 0\nSUBSCRIBE dover 2~agjxj4")
      == ["OK", "OK calais 0", "ERR diverged"]
    publish("dover", 3, ["REMOVE w1"])
    publish("calais", 1, ["ADD b1 51.1 1.3 - red buoy"])
    expect receive("ship") == ["DELIVERED calais 1~agjxj4 1 ADD b1 51.1 1.3 - red buoy"]
    expect send("ship", "UNSUBSCRIBE dover") == ["ERR unsubscribed"]
    expect send("ship", "SUBSCRIBE calais 1~zuy6av") == ["ERR subscribed"]
  })
}

test "a lost correction that's published again has its old seal, however it's spelled" {
  with_broker(() => {
    backup = begin_dover()
    publish("dover", 3, ["MOVE b1 51.11 1.3"])
    expect send("before", "SHIP\nSUBSCRIBE dover 2").last()
      == "DELIVERED dover 3~8qgscj 3 MOVE b1 51.11 1.3"

    restore(backup)
    publish("dover", 3, ["MOVE b1 51.110 1.30"])
    expect send("after", "SHIP\nSUBSCRIBE dover 3~8qgscj") == ["OK", "OK dover 3"]
    restart()
    expect send("later", "SHIP\nSUBSCRIBE dover 3~8qgscj") == ["OK", "OK dover 3"]
  })
}

test "the least difference in an earlier correction is noticed" {
  with_broker(() => {
    backup = begin_dover()
    publish("dover", 3, ["ADD l1 51.1 1.3 b1 light", "MOVE b1 51.11 1.3"])
    expect send("before", "SHIP\nSUBSCRIBE dover 3").last()
      == "DELIVERED dover 4~ljln9b 4 MOVE b1 51.11 1.3"

    restore(backup)
    other = each(
      "ADD l1 51.1 1.3 w1 light",
      "ADD l2 51.1 1.3 b1 light",
      "ADD l1 51.100001 1.3 b1 light",
      "ADD l1 51.1 1.299999 b1 light",
      "ADD l1 51.1 1.3 b1 night",
    )
    publish("dover", 3, [other, "MOVE b1 51.11 1.3"])
    expect send("after", "SHIP\nSUBSCRIBE dover 4~ljln9b") == ["OK", "ERR diverged"]
  })
}

test "a partway bookmark has the seal of its whole fold, which is checked before its count" {
  with_options(["--window", "1"], () => {
    backup = begin_dover()
    publish("dover", 3, ["ADD r1 51.3 1.6 - rock", "ADD r2 51.4 1.7 - rock"])
    _ = send("ship", "SHIP\nSUBSCRIBE dover 0")
    wait(2s)
    expect send_in_turn("ship", ["ACK 1", "ACK 1"]) == [
      "DELIVERED dover 2-4/1~ky6m5v 2 ADD w1 51.2 1.5 - wreck",
      "DELIVERED dover 2-4/2~ky6m5v 3 ADD r1 51.3 1.6 - rock",
    ]
    expect send("other", "SHIP\nSUBSCRIBE dover 2-4/3~ky6m5v") == ["OK", "ERR bookmark"]

    restore(backup)
    expect send("after", "SHIP\nSUBSCRIBE dover 2-4/1~ky6m5v") == ["OK", "ERR bookmark"]
    publish("dover", 3, ["REMOVE w1", "ADD r2 51.4 1.7 - rock"])
    for bookmark in ["2-4/1", "2-4/2"] {
      expect send("after", "SUBSCRIBE dover {bookmark}~ky6m5v") == ["ERR diverged"]
    }
  })
}

test "a malformed seal is rejected, and so is a seal on 0" {
  with_broker(() => {
    _ = begin_dover()
    _ = send("ship", "SHIP")
    for bookmark in [
      "2~", "2~abc12", "2~abc1234", "2~ABC123", "0~abc123", "00~abc123", "~abc123", "2~~bc123",
      "2~abc123~abc123", "2~abc1é", "1-2~abc123/1", "1-2/1~", "9~abc",
    ] {
      expect send("ship", "SUBSCRIBE dover {bookmark}") == ["ERR bad"]
    }

    expect send("ship", "SUBSCRIBE dover 2~zuy6av") == ["OK dover 2"]
  })
}

// The last release without seals wrote these files, for the first history of the partway test.
const data_before_seals = embed "../test/support/data-before-seals/"

test "data and bookmarks from before there were seals still work" {
  with_broker(() => {
    restore(Map.of(data_before_seals, ((name, bytes)) => ("data/{name}", copy bytes)))
    expect send("ship", "SHIP\nSUBSCRIBE dover 2-4/2")
      == ["OK", "OK dover 4", "DELIVERED dover 4~ky6m5v 4 ADD r2 51.4 1.7 - rock"]
  })
}

test "a long log has the same seals after a start, even on a full disk" {
  with_broker(() => {
    changes = churn(300)
    publish_log("dover", changes)

    send_sigterm()
    set_disk_fault(:full, optional: true)
    start([])
    expect send("ship", "SHIP\nSUBSCRIBE dover 255~{model.seal_of(changes[..255])}")
      == ["OK", "OK dover 300"] + model.delivered("dover", changes)[255..257]
  })
}

// The proofs assume that the seal book is rolled back along with a correction that isn't saved.
test "whatever fails while two desks race for a number, the seals are those of what was saved" {
  with_broker(() => {
    var changes = churn(10)
    publish("dover", 1, changes)
    for desk in ["a", "b"] { sign_in(desk) }
    _ = simulate(() => {
      tasks.map(["a", "b"], desk => send(desk, "PUBLISH dover 11 ADD {desk} 51 1 - buoy"))
    })

    // One of the three has the number by now, and repeating that one is harmless.
    sign_in("after")
    for name in ["c", "a", "b"] {
      change = "ADD {name} 51 1 - buoy"
      if send("after", "PUBLISH dover 11 {change}") == ["OK dover 11"] { changes.push(change) }
    }

    expect send("after", "PUBLISH dover 12 ADD d 51 1 - buoy") == ["OK dover 12"]
    changes.push("ADD d 51 1 - buoy")
    expect send("ship", "SHIP\nSUBSCRIBE dover 10")
      == ["OK", "OK dover 12"] + model.delivered("dover", changes)[10..]
  })
}

test "a correction that couldn't be saved leaves no mark on the seals" {
  with_broker(() => {
    changes = churn(each(8, 10))
    publish("dover", 1, changes)
    number = changes.size + 1
    set_disk_fault(:full)
    expect send("office", "PUBLISH dover {number} ADD lost 51 1 - buoy") == ["ERR down"]
    set_disk_fault(:ok)
    sign_in("office")
    publish("dover", number, ["ADD kept 51 1 - buoy"])
    expect send("ship", "SHIP\nSUBSCRIBE dover {changes.size}").last()
      == model.delivered("dover", changes + ["ADD kept 51 1 - buoy"]).last()
  })
}

test "whatever a restore loses, a ship is let resume exactly when its corrections still stand" {
  with_broker(() => {
    simulate(only: [], () => {
      var first = History {}
      for _ in 0..Sim.below(10) { first.extend(model.random_change()) }
      var second = copy first
      backup = take_backup()
      for _ in 0..=Sim.below(6) { first.extend(model.random_change()) }
      ships = each_stage("before", first.changes.size, [0s, 3s][Sim.below(2)])

      // The office mostly publishes what was lost again, but may stop short, or go further.
      restore(backup)
      for _ in 0..Sim.below(9) {
        lost = first.changes.get(second.changes.size) else model.random_change()
        second.extend(if Sim.below(4) == 0 { model.random_change() } else { lost })
      }

      if Sim.below(2) == 0 { restart() }
      for at, saved in ships {
        last = saved.last_number()
        request = "SHIP\nSUBSCRIBE dover {saved.bookmark}"
        if last > second.changes.size {
          expect send("ship {at}", request) == ["OK", "ERR bookmark"]
        } else if first.changes[..last] != second.changes[..last] {
          expect send("ship {at}", request) == ["OK", "ERR diverged"]
        } else {
          var ship = copy saved
          follow(edit ship, "ship {at}", 0s, 10)
          ship.expect_corrected_by(second.changes)
        }
      }
    })
  })
}

// ## Asking for folds

test "a prompt ship gets folds of the length that it asks for, until it turns them off" {
  with_dover(32, () => {
    expect send("ship", "FOLD 10000\nSUBSCRIBE dover 0") == ["OK", "OK dover 6"] + whole_fold

    lines = send("short", "SHIP\nFOLD 3\nSUBSCRIBE dover 0")[3..]
    expect lines.map(line => bookmark_of(line))
      == ["1-3/1~s68yz0", "1-3/2~s68yz0", "3~s68yz0", "4-6/1~i9t4so", "6~i9t4so"]
    expect lines.sum(line => line.size + 1) == 262

    expect send("off", "SHIP\nFOLD 3\nFOLD OFF\nSUBSCRIBE dover 0")
      == ["OK", "OK", "OK", "OK dover 6"] + model.delivered("dover", dover)
  })
}

test "a ship that asks for folds still gets them once it has caught up" {
  with_dover(1, () => {
    expect send("ship", "FOLD 10000\nSUBSCRIBE dover 5~m1egrz")
      == ["OK", "OK dover 6", "DELIVERED dover 6~i9t4so 6 REMOVE w1"]
    publish("dover", 7, ["MOVE b1 51.12 1.3", "MOVE b1 51.13 1.3"])
    expect send("ship", "ACK 1") == [two_moves]
  })
}

test "a partly sent fold is finished as it stands, whatever the ship asks for next" {
  with_dover(1, () => {
    expect send("ship", "FOLD 10000\nSUBSCRIBE dover 0").last() == whole_fold[0]
    publish("dover", 7, ["MOVE b1 51.12 1.3", "MOVE b1 51.13 1.3"])
    expect send("ship", each("FOLD 1", "FOLD OFF")) == ["OK"]
    expect send_in_turn("ship", ["ACK 1", "ACK 1", "ACK 1"]) == whole_fold[1..]
    expect send("ship", "ACK 1").map(line => bookmark_of(line).cut('~').0 == "7") == [true]
  })
}

test "a slow ship's folds are as short as it asks, and after FOLD OFF it's still slow" {
  with_dover(1, () => {
    _ = send("ship", "FOLD 1\nSUBSCRIBE dover 0")
    wait(2s)
    expect send("ship", "ACK 1") == model.delivered("dover", dover)[1..2]
    expect send("ship", "FOLD OFF\nACK 1")
      == ["OK", "DELIVERED dover 3-6/1~i9t4so 3 ADD l1 51.11 1.3 b1 light Fl.R.4s"]
  })
}

test "a malformed FOLD changes nothing" {
  with_dover(32, () => {
    expect send("ship", "FOLD 6") == ["OK"]
    for request in [
      "FOLD", "FOLD 0", "FOLD 10001", "FOLD -1", "FOLD off", "FOLD 1 1", "FOLD OFF 1",
    ] {
      expect send("ship", request) == ["ERR bad"]
    }

    expect send("ship", "SUBSCRIBE dover 0") == ["OK dover 6"] + whole_fold
  })
}

// ## Quotes

test "a quote counts a chart's updates and bytes, whether or not the ship subscribes to it" {
  with_dover(32, () => {
    expect send("ship", "QUOTE dover 0") == ["OK dover 6 4 217"]
    expect send("ship", "FOLD 10000\nSUBSCRIBE dover 0") == ["OK", "OK dover 6"] + whole_fold
    expect send("ship", "QUOTE dover 0") == ["OK dover 6 4 217"]
    expect send("ship", "QUOTE dover 6~i9t4so") == ["OK dover 6 0 0"]
    expect send("ship", "QUOTE calais 0") == ["OK calais 0 0 0"]
  })
}

test "a quote is of the rest of a partly sent fold, and then of folds of the length asked for" {
  with_dover(32, () => {
    expect send("ship", "FOLD 3\nQUOTE dover 0") == ["OK", "OK dover 6 5 262"]
    expect send("ship", "QUOTE dover 1-6/2~i9t4so") == ["OK dover 6 2 93"]
    publish("dover", 7, ["MOVE b1 51.12 1.3", "MOVE b1 51.13 1.3"])
    expect send("ship", "QUOTE dover 1-6/2") == ["OK dover 8 3 {93 + two_moves.size + 1}"]
  })
}

test "a quote's bookmark is refused as a subscription's is, and the ship can carry on" {
  with_dover(32, () => {
    for (request, reply) in [
      ("QUOTE dover", "ERR bad"),
      ("QUOTE dover 0 0", "ERR bad"),
      ("QUOTE dover 2~abc", "ERR bad"),
      ("QUOTE dover 0~abc123", "ERR bad"),
      ("QUOTE dover 7", "ERR bookmark"),
      ("QUOTE dover 1-6/4~i9t4so", "ERR bookmark"),
      ("QUOTE dover 2~abc123", "ERR diverged"),
      ("QUOTE dover 1-6/4~abc123", "ERR diverged"),
      ("UNSUBSCRIBE dover", "ERR unsubscribed"),
    ] {
      expect send("ship", request) == [reply]
    }
  })
}

test "from any bookmark, a ship that asks for folds gets exactly what it was quoted" {
  with_options(["--window", "5"], () => {
    simulate(only: [], () => {
      var log = History {}
      for _ in 0..=Sim.below(15) { log.extend(model.random_change()) }
      stages = [ShipChart {}] + each_stage("before", log.changes.size, 3s)
      var ship = copy stages[Sim.below(stages.size)]
      for _ in 0..Sim.below(15) { log.extend("ALTER f0 bouée") }

      from = "dover {ship.bookmark}"
      settings = "FOLD {1 + Sim.below(12)}\nSHORT {["OFF", "ON"][Sim.below(2)]}"
      lines = send("ship", "SHIP\n{settings}\nQUOTE {from}\nSUBSCRIBE {from}")
      updates = take_updates("ship", lines)
      expect lines[3]
        == "OK dover {log.changes.size} {updates.size} {updates.sum(line => line.size + 1)}"
      for line in updates { ship.receive(line) }
      ship.expect_corrected_by(log.changes)
    })
  })
}

// ## Allowances

test "a fold is held until all of it fits, and its chart is named once for each hold" {
  with_dover(32, () => {
    expect send("ship", "FOLD 10000\nALLOW 216\nSUBSCRIBE dover 0")
      == ["OK", "OK", "OK dover 6", "HELD dover 217"]
    expect send("ship", "ALLOW 217") == ["OK"] + whole_fold
    publish("dover", 7, ["MOVE b1 51.12 1.3"])
    expect receive("ship") == ["HELD dover 45"]
    publish("dover", 8, ["MOVE b1 51.13 1.3"])
    expect receive("ship") == []
    expect send("ship", "ALLOW ALL") == ["OK", two_moves]
  })
}

test "an unfolded correction has to fit too, and HELD takes no ACK" {
  with_dover(32, () => {
    expect send("ship", "ALLOW 120\nSUBSCRIBE dover 0")
      == ["OK", "OK dover 6"] + model.delivered("dover", dover)[..2] + ["HELD dover 61"]
    expect send("ship", "ACK 3") == ["ERR unsent"]
  })
}

test "nothing behind a held chart is begun, until the route changes" {
  with_dover(32, () => {
    publish("calais", 1, [wreck])
    expect send_in_turn("ship", [
      "FOLD 10000\nROUTE dover calais\nALLOW 100",
      "SUBSCRIBE dover 0\nSUBSCRIBE calais 0",
    ]) == ["OK", "OK", "OK", "OK dover 6", "OK calais 1", "HELD dover 217"]
    expect send("ship", "ROUTE calais dover") == ["OK", wreck_line]
  })
}

test "a paid fold is finished behind a held chart, which goes once enough of it cancels out" {
  with_dover(1, () => {
    interrupt_a_paid_fold()
    expect send("ship", "ACK 1") == ["HELD calais 53", whole_fold[1]]
    expect send_in_turn("ship", ["ACK 1", "ACK 1", "ACK 1"]) == whole_fold[2..]
    publish("calais", 2, ["REMOVE r1"])
    expect receive("ship") == ["CANCELED calais 2~l9x2rr 1-2"]
  })
}

test "UNSUBSCRIBE gives back just what was paid for and not sent" {
  with_dover(1, () => {
    interrupt_a_paid_fold()
    expect send_in_turn("ship", ["UNSUBSCRIBE dover", "ACK 1"]) == ["OK", wreck_line]

    // Of the 250 bytes, 131 are left.
    expect send("ship", "ACK 1\nSUBSCRIBE dover 1-6/1") == ["OK dover 6", "HELD dover 151"]
  })
}

test "after a new ALLOW, the rest of a fold has to fit again" {
  with_dover(1, () => {
    expect send("ship", "FOLD 10000\nALLOW {each("217", "ALL")}\nSUBSCRIBE dover 0").last()
      == whole_fold[0]
    expect send_in_turn("ship", ["ALLOW 150", "ACK 1"]) == ["OK", "HELD dover 151"]
    expect send("ship", "ALLOW 150") == ["OK", "HELD dover 151"]
    expect send("ship", "UNSUBSCRIBE dover\nSUBSCRIBE dover 1-6/1")
      == ["OK", "OK dover 6", "HELD dover 151"]
    expect take_updates("ship", send("ship", "ALLOW 151")) == whole_fold[1..]
  })
}

test "a held chart goes when a new FOLD makes it fit, and a quote ignores the allowance" {
  with_dover(32, () => {
    expect send("ship", "FOLD 10000\nALLOW 62\nSUBSCRIBE dover 0").last() == "HELD dover 217"
    expect send("ship", "QUOTE dover 0") == ["OK dover 6 4 217"]
    expect send("ship", each("FOLD 1", "FOLD OFF"))
      == ["OK", model.delivered("dover", dover)[0], "HELD dover 54"]
  })
}

test "a held correction goes when the ship turns slow, if its fold then fits" {
  with_dover(32, () => {
    publish("calais", 1, [wreck, "REMOVE r1"])
    expect send("ship", "ALLOW 70\nSUBSCRIBE dover 5\nSUBSCRIBE calais 0")[3..]
      == ["DELIVERED dover 6~i9t4so 6 REMOVE w1", "HELD calais 53"]
    wait(2s)
    expect receive("ship") == ["CANCELED calais 2~l9x2rr 1-2"]
  })
}

test "off the route, a held chart keeps its turn, whichever was subscribed to first" {
  with_dover(32, () => {
    (first, second) = each(("dover", "calais"), ("calais", "dover"))
    expect send("ship", "FOLD 10000\nALLOW 100\nSUBSCRIBE {first} 0\nSUBSCRIBE {second} 0").last()
      == "HELD dover 217"
    publish("calais", 1, [wreck])
    expect receive("ship") == []
    expect send("ship", "ALLOW 270") == ["OK"] + whole_fold + [wreck_line]
  })
}

test "a malformed ALLOW changes nothing" {
  with_dover(32, () => {
    expect send("ship", "ALLOW 1000000000\nALLOW 0\nSUBSCRIBE dover 0")
      == ["OK", "OK", "OK dover 6", "HELD dover 62"]
    for request in ["ALLOW", "ALLOW -1", "ALLOW 1000000001", "ALLOW all", "ALLOW 99 99"] {
      expect send("ship", request) == ["ERR bad"]
    }
  })
}

test "FOLD and ALLOW last only for the connection" {
  with_dover(32, () => {
    expect send("ship", "FOLD 6\nALLOW 0") == ["OK", "OK"]
    close("ship")
    expect send("ship", "SHIP\nSUBSCRIBE dover 0")
      == ["OK", "OK dover 6"] + model.delivered("dover", dover)
  })
}

// ## Short lines

test "a ship that asks for short lines is quoted them, and gets them" {
  with_dover(32, () => {
    expect send("ship", "SHORT ON\nFOLD 10000\nQUOTE dover 0\nSUBSCRIBE dover 0")
      == ["OK", "OK", "OK dover 6 4 169", "OK dover 6"] + short_fold

    lines = send("threes", "SHIP\nSHORT ON\nFOLD 3\nQUOTE dover 0\nSUBSCRIBE dover 0")
    expect lines[3] == "OK dover 6 5 213" and lines[5..].sum(line => line.size + 1) == 213
    expect lines[5..].map(line => bookmark_of(line))
      == ["1-3/1~s68yz0", "/2", "3~s68yz0", "4-6/1~i9t4so", "6~i9t4so"]
  })
}

test "unfolded corrections are short too, while a ship that's served at the same time gets full lines" {
  with_dover(32, () => {
    requests = [("ship", "SHORT ON\nSHORT ON"), ("other", "SHIP")]
    replies = simulate(only: [], () => {
      tasks.map(requests, ((name, request)) => send(name, "{request}\nSUBSCRIBE dover 0"))
    })

    full = model.delivered("dover", dover)
    expect replies[0] == ["OK", "OK", "OK dover 6"] + full.map(line => model.shortened(line))
    expect replies[0][3] == "D dover 1~gw4qm3 1 ADD varne 51.02 1.4 - light vessel"
    expect replies[0][8] == "D dover 6~i9t4so 6 REMOVE w1"
    expect replies[0][3..].sum(line => line.size + 1) == 262
    expect replies[1] == ["OK", "OK dover 6"] + full
  })
}

test "a switch takes effect with the next update, even partway through a fold" {
  with_dover(1, () => {
    expect send("ship", "FOLD 10000\nSUBSCRIBE dover 0").last() == whole_fold[0]
    expect send("ship", "SHORT ON\nACK 1") == ["OK", short_fold[1]]
    expect send("ship", "SHORT OFF\nACK 1") == ["OK", whole_fold[2]]
  })
}

test "a ship resumes from a bookmark that it worked out, and SHORT lasts only for the connection" {
  with_dover(2, () => {
    var ship = ShipChart {}
    for line in send("ship", "SHORT ON\nFOLD 10000\nSUBSCRIBE dover 0")[3..] { ship.receive(line) }
    expect ship.bookmark == "1-6/2~i9t4so"
    close("ship")
    expect send("ship", "SHIP\nSHORT ON\nSUBSCRIBE dover 1-6/2~i9t4so")
      == ["OK", "OK", "OK dover 6"] + short_fold[2..]
    close("ship")
    expect send("ship", "SHIP\nSUBSCRIBE dover 1-6/2~i9t4so")
      == ["OK", "OK dover 6"] + whole_fold[2..]
  })
}

test "a fold's bookmarks stay short when another chart interrupts it" {
  with_dover(1, () => {
    expect send(
      "ship",
      "SHORT ON\nFOLD 10000\nROUTE calais dover\nSUBSCRIBE calais 0\nSUBSCRIBE dover 0",
    ) == ["OK", "OK", "OK", "OK calais 0", "OK dover 6", short_fold[0]]
    publish("calais", 1, [wreck])
    expect send_in_turn("ship", ["ACK 1", "ACK 1"]) == [short_wreck_line, short_fold[1]]
  })
}

test "a held chart goes as soon as its short lines fit, and HELD gives their size" {
  with_dover(32, () => {
    expect send("ship", "FOLD 10000\nALLOW 169\nSUBSCRIBE dover 0")
      == ["OK", "OK", "OK dover 6", "HELD dover 217"]
    expect send("ship", "SHORT ON") == ["OK"] + short_fold
    expect send("other", "SHIP\nSHORT ON\nFOLD 10000\nALLOW 168\nSUBSCRIBE dover 0")
      == ["OK", "OK", "OK", "OK", "OK dover 6", "HELD dover 169"]

    // A switch doesn't have it named again.
    expect send_in_turn("other", ["SHORT OFF", "ALLOW 216"]) == ["OK", "OK", "HELD dover 217"]
  })
}

// Leaves "ship" one line into dover's fold. The rest is 111 bytes in short lines, and 151 in full.
fn begin_a_paid_fold(switch: Str, cap: Int) {
  lines = send("ship", "{switch}\nFOLD 10000\nALLOW {cap}\nSUBSCRIBE dover 0")
  expect lines[4..] == [if switch == "SHORT ON" { short_fold[0] } else { whole_fold[0] }]
}

fn finish_the_fold() -> List<Text> { send_in_turn("ship", ["ACK 1", "ACK 1", "ACK 1"]) }

test "SHORT ON gives back what a paid fold no longer needs, so that a held chart goes" {
  with_dover(1, () => {
    interrupt_a_paid_fold()
    expect send("ship", "ACK 1") == ["HELD calais 53", whole_fold[1]]
    expect send("ship", "SHORT ON\nACK 1") == ["OK", short_wreck_line]
    expect send_in_turn("ship", ["ACK 1", "ACK 1", "ACK 1"]) == short_fold[2..]
  })
}

test "SHORT OFF pays for the rest of a fold in full lines, before anything else is begun" {
  with_dover(1, () => {
    expect send("ship", "ROUTE calais dover\nSUBSCRIBE calais 0") == ["OK", "OK calais 0"]
    begin_a_paid_fold("SHORT ON", 58 + 151 + each(0, 52))
    publish("calais", 1, [wreck])
    expect send("ship", "SHORT OFF\nQUOTE dover 1-6/1") == ["OK", "OK dover 6 3 151"]
    expect finish_the_fold() == ["HELD calais 53"] + whole_fold[1..]
  })
}

test "a paid fold that doesn't fit in full lines is finished in short ones, and quoted so" {
  with_dover(1, () => {
    begin_a_paid_fold("SHORT ON", 58 + each(111, 150))
    expect send("ship", "SHORT OFF\nQUOTE dover 1-6/1") == ["OK", "OK dover 6 3 111"]
    expect send("ship", "QUOTE dover 0\nQUOTE dover 1-3/2")
      == ["OK dover 6 4 217", "OK dover 6 3 138"]

    publish("dover", 7, ["MOVE b1 51.12 1.3"])
    expect send("ship", "QUOTE dover 1-6/1") == ["OK dover 7 4 {111 + 45}"]
    expect finish_the_fold() == short_fold[1..]
    expect send("ship", "ACK 1") == ["HELD dover 45"]
  })
}

test "after a new ALLOW, a fold that had to stay short has to fit in full lines" {
  with_dover(1, () => {
    begin_a_paid_fold("SHORT ON", 169)
    expect send("ship", "SHORT OFF\nACK 1") == ["OK", short_fold[1]]
    expect send("ship", "ALLOW 92\nACK 1") == ["OK", "HELD dover 93"]
    expect take_updates("ship", send("ship", each("ALLOW 93", "ALLOW ALL"))) == whole_fold[2..]
  })
}

test "switching to and fro neither makes bytes nor loses any" {
  with_dover(1, () => {
    spare = each(44, 45)
    begin_a_paid_fold("SHORT OFF", 217 + spare)
    expect send("ship", "SHORT ON\nSHORT ON\nSHORT OFF\nSHORT OFF\nSHORT ON\nSHORT OFF").size == 6
    expect finish_the_fold() == whole_fold[1..]
    publish("dover", 7, ["MOVE b1 51.12 1.3"])
    expect send("ship", "ACK 1").map(line => line.starts_with("HELD")) == [spare < 45]
  })
}

test "if only one of two paid folds fits in full lines, it's the one that's needed sooner" {
  with_dover(1, () => {
    publish("calais", 1, dover)
    begin_a_paid_fold("SHORT ON", 169 + 173 + 40)
    expect send("ship", "ROUTE calais\nSUBSCRIBE calais 0\nACK 1").last()
      == short_fold[0].replace("dover", "calais")

    (first, second) = each(("dover", "calais"), ("calais", "dover"))
    expect send("ship", "ROUTE {first} {second}\nSHORT OFF") == ["OK", "OK"]
    expect finish_the_fold() == whole_fold[1..].map(line => line.replace("dover", first))
    expect finish_the_fold() == short_fold[1..].map(line => line.replace("dover", second))
  })
}

test "a malformed SHORT changes nothing, and a request still needs a whole bookmark" {
  with_dover(32, () => {
    (switch, lines) = each(("SHORT OFF", whole_fold), ("SHORT ON", short_fold))
    expect send("ship", "FOLD 10000\n{switch}") == ["OK", "OK"]
    for request in [
      "SHORT",
      "SHORT on",
      "SHORT 1",
      "SHORT ON OFF",
      "SHORT OFF ON",
      "SUBSCRIBE dover /2",
      "QUOTE dover /2",
      "SUBSCRIBE dover /2~i9t4so",
    ] {
      expect send("ship", request) == ["ERR bad"]
    }

    expect send("ship", "SUBSCRIBE dover 0") == ["OK dover 6"] + lines
    expect send("office", switch) == ["ERR unknown"]
  })
}

// ## A chart that's held again

test "a chart that has gone is named again when it's next held" {
  with_dover(32, () => {
    expect send(
      "ship",
      "FOLD 10000\nALLOW 169\nROUTE dover calais\nSUBSCRIBE dover 0\nSUBSCRIBE calais 0",
    ) == ["OK", "OK", "OK", "OK dover 6", "OK calais 0", "HELD dover 217"]
    expect send("ship", "SHORT ON") == ["OK"] + short_fold
    expect send("ship", "ACK 4") == []
    publish("dover", 7, ["ADD w2 51.2 1.5 - wreck"])
    expect receive("ship") == ["HELD dover 43"]
    publish("calais", 1, ["ADD w 51 1 - wreck"])
    publish("dover", 8, ["ADD w3 51.3 1.6 - wreck"])
    expect receive("ship") == []
    expect send("ship", "ALLOW ALL") == [
      "OK",
      "D dover 7-8/1~1xq333 7 ADD w2 51.2 1.5 - wreck",
      "D dover 8~1xq333 8 ADD w3 51.3 1.6 - wreck",
      "D calais 1~pvydbi 1 ADD w 51 1 - wreck",
    ]
  })
}

test "a chart is named once for each hold, whether a FOLD or a correction ended the last one" {
  with_dover(32, () => {
    for name in ["first", "second"] {
      expect send(name, "SHIP\nFOLD 10000\nALLOW 200\nSUBSCRIBE dover 0").last() == "HELD dover 217"
    }

    expect send("first", "FOLD 1")
      == ["OK"] + model.delivered("dover", dover)[..3] + ["HELD dover 51"]
    expect send("first", "ACK 3") == []
    publish("dover", 7, ["REMOVE l1"])
    updates = take_updates("second", receive("second"))
    expect updates.size == 3 and updates.sum(line => line.size + 1) == 156
    expect updates.last() == "CANCELED dover 7~2k7jar 3-4,6-7"
    publish("dover", 8, ["ADD w2 51.2 1.5 - wreck"])
    expect receive("second") == ["HELD dover 51"]
    expect receive("first") == []
  })
}

test "a held chart is named again when it's subscribed to afresh, and not for other requests" {
  with_dover(32, () => {
    publish("calais", 1, ["ADD w 51 1 - wreck"])
    expect send(
      "ship",
      "FOLD 10000\nALLOW 100\nROUTE dover calais\nSUBSCRIBE dover 0\nSUBSCRIBE calais 0",
    ).last() == "HELD dover 217"
    expect send("ship", "ROUTE calais dover")
      == ["OK", "DELIVERED calais 1~pvydbi 1 ADD w 51 1 - wreck"]
    expect send_in_turn("ship", ["ACK 1", "SHORT ON", "SUBSCRIBE dover 0", "UNSUBSCRIBE dover"])
      == ["OK", "ERR subscribed", "OK"]
    expect send("ship", "SUBSCRIBE dover 0") == ["OK dover 6", "HELD dover 169"]
  })
}

// ## Waiting for a long fold

const next_wreck = "DELIVERED next 1~pvydbi 1 ADD w 51 1 - wreck"

// These are too many to fold without a turn. They fold to two updates.
fn long_log() -> List<Text> {
  ["ADD a 51 1 - buoy", "ADD b 51 1 - buoy"] + List.filled_by(258, i => "MOVE b 52 {i % 100}")
}

fn long_fold(chart_name: Str) -> List<Text> {
  its_seal = model.seal_of(long_log())
  [
    "DELIVERED {chart_name} 1-260/1~{its_seal} 1 ADD a 51 1 - buoy",
    "FOLDED {chart_name} 260~{its_seal} 2-260 ADD b 52 57 - buoy",
  ]
}

fn long_quote() -> Text {
  "OK long 260 2 {long_fold("long").sum(line => line.size + 1)}"
}

// Starts a broker that has the chart "long", and a wreck on "next".
fn with_long_chart(window: Int, scenario: fn()) {
  with_options(["--window", "{window}"], () => {
    publish_log("long", long_log())
    publish("next", 1, ["ADD w 51 1 - wreck"])
    expect send("ship", "SHIP\nROUTE next long") == ["OK", "OK"]
    scenario()
  })
}

test "a chart that's needed sooner is sent before a request about a later one has its fold" {
  with_long_chart(32, () => {
    (request, rest): (Text, List<Text>) = each(
      ("SUBSCRIBE long 1-260/1", ["OK long 260", "OK"] + long_fold("long")[1..]),
      ("SUBSCRIBE long 1-260/2", ["ERR bookmark", "OK"]),
      ("QUOTE long 0", [long_quote(), "OK"]),
    )
    later = each("FOLD 10000", "SHORT OFF", "ROUTE next")
    expect send("ship", "SUBSCRIBE next 0\n{request}\n{later}") == ["OK next 1", next_wreck] + rest
  })
}

test "a chart isn't sent ahead of a request that has arrived and may hold it back" {
  with_long_chart(32, () => {
    (request, rest): (Text, List<Text>) = each(
      ("ALLOW 0", ["OK", "HELD next 45"]),
      ("UNSUBSCRIBE next", ["OK"]),
      ("ROUTE long next", ["OK", next_wreck]),
      ("ACK 1", ["ERR unsent", next_wreck]),
    )
    expect send("ship", "SUBSCRIBE next 0\nQUOTE long 0\n{request}")
      == ["OK next 1", long_quote()] + rest
  })
}

test "an ACK is taken while an earlier request waits" {
  with_long_chart(1, () => {
    publish("next", 2, ["REMOVE w"])
    expect send("ship", "SUBSCRIBE next 0") == ["OK next 2", next_wreck]
    expect send("ship", "QUOTE long 0\nACK 1").map(line => copy line.cut(' ').0)
      == ["DELIVERED", "OK"]
  })
}

test "a switch that waits for a paid fold doesn't hold up a chart that's needed sooner" {
  with_long_chart(1, () => {
    expect send("ship", "FOLD 10000\nALLOW 1000\nSUBSCRIBE long 0").last() == long_fold("long")[0]
    expect send_in_turn("ship", ["SUBSCRIBE next 0\nSHORT ON\nACK 1", "ACK 1"])
      == ["OK next 1", next_wreck, "OK", model.shortened(long_fold("long")[1])]
  })
}

test "requests behind one that waits are all answered in order, however many or long they are" {
  with_long_chart(32, () => {
    (count, last, error) = each((3_000, "HELLO", "unknown"), (1, "x".repeat(70_000), "long"))
    requests = "QUOTE long 0\n" + "UNSUBSCRIBE {"c".repeat(32)}\n".repeat(count) + "{last}\n"
    reply = write_bytes("ship", requests, 5s)
    expect reply.bytes() == "{long_quote()}\n{"ERR unsubscribed\n".repeat(count)}ERR {error}\n"
    expect reply.is_closed()
  })
}

test "a ship that has finished sending still gets its long folds" {
  with_long_chart(32, () => {
    socket = net.connect("127.0.0.1", 8090)
    expect Net.write(socket, "SHIP\nFOLD 10000\nQUOTE long 0\nSUBSCRIBE long 0\n") is :sent
    Net.shutdown(socket)
    var received = List<u8>()
    while Net.read(socket, edit received, 1_000) is :ok(_) {}
    expect received.utf8_lossy().lines().map(line => copy line)
      == ["OK", "OK", long_quote(), "OK long 260"] + long_fold("long")
  })
}

test "a ship whose write is blocked doesn't keep its turn from the others" {
  with_long_chart(1_000, () => {
    changes = List.filled_by(400, i => "ADD b{i} 51 1 - {"d".repeat(200)}")
    publish_log("big", changes)

    // That fold is more than a socket holds, and this ship never reads.
    socket = net.connect("127.0.0.1", 8090)
    expect Net.write(socket, "SHIP\nFOLD 10000\nSUBSCRIBE big 0\n") is :sent
    wait(1s)
    expect send("ship", "FOLD 10000\nSUBSCRIBE long 0") == ["OK", "OK long 260"] + long_fold("long")
    Net.close(socket)
  })
}

test "ships that need turns at the same time all get them, even if others leave the lane" {
  with_long_chart(32, () => {
    requests = "SHIP\nFOLD 10000\nQUOTE long 0\nSUBSCRIBE long 0"
    replies = simulate(only: [], () => tasks.map_index(4, at => {
      if at % 2 == 0 { return send("ship {at}", requests) }
      socket = net.connect("127.0.0.1", 8090)
      _ = Net.write(socket, "{requests}\n")
      []
    }))

    wanted = ["OK", "OK", long_quote(), "OK long 260"] + long_fold("long")
    expect replies[0] == wanted and replies[2] == wanted
  })
}

// ## Everyone at once

test "ships with their own folds and caps, served at the same time, each get what they allowed" {
  with_dover(32, () => {
    ships = [("a", 10_000, 217), ("b", 3, 262), ("c", 10_000, 216), ("d", 3, 261)]
    replies = simulate(only: [], () => {
      tasks.map(ships, ((name, limit, cap)) => {
        send(name, "SHIP\nFOLD {limit}\nALLOW {cap}\nQUOTE dover 0\nSUBSCRIBE dover 0")
      })
    })

    expect replies.map(lines => copy lines[3])
      == ["OK dover 6 4 217", "OK dover 6 5 262", "OK dover 6 4 217", "OK dover 6 5 262"]
    expect replies[0][5..] == whole_fold
    expect replies[1][5..].sum(line => line.size + 1) == 262
    expect replies[2][5..] == ["HELD dover 217"]
    expect replies[3][5..] == replies[1][5..8] + ["HELD dover 77"]
  })
}
