// A ship caps its bytes, and each fold is paid for whole. held_charts.tests has what doesn't fit.
import tasks
import server/scenarios { close }
import ../main { publish, send, send_in_turn }
import ../model
import ./examples {
  dover, interrupt_a_paid_fold, short_fold, whole_fold, with_dover, wreck, wreck_line,
}
import ./ships { take_updates }

with scenarios

// Leaves "ship" one line into dover's fold. The rest is 111 bytes in short lines, and 151 in full.
fn begin_a_paid_fold(switch: Str, cap: Int) {
  lines = send("ship", "{switch}\nFOLD 10000\nALLOW {cap}\nSUBSCRIBE dover 0")
  expect lines[4..] == [if switch == "SHORT ON" { short_fold[0] } else { whole_fold[0] }]
}

fn finish_the_fold() -> List<Text> { send_in_turn("ship", ["ACK 1", "ACK 1", "ACK 1"]) }

// ## Allowing and paying

test "a malformed ALLOW changes nothing" {
  with_dover(32, () => {
    expect send("ship", "ALLOW 1000000000\nALLOW 0\nSUBSCRIBE dover 0")
      == ["OK", "OK", "OK dover 6", "HELD dover 62"]
    for request in ["ALLOW", "ALLOW -1", "ALLOW 1000000001", "ALLOW all", "ALLOW 99 99"] {
      expect send("ship", request) == ["ERR bad"]
    }
  })
}

test "FOLD and ALLOW last only for the connection" {
  with_dover(32, () => {
    expect send("ship", "FOLD 6\nALLOW 0") == ["OK", "OK"]
    close("ship")
    expect send("ship", "SHIP\nSUBSCRIBE dover 0")
      == ["OK", "OK dover 6"] + model.delivered("dover", dover)
  })
}

test "UNSUBSCRIBE gives back just what was paid for and not sent" {
  with_dover(1, () => {
    interrupt_a_paid_fold()
    expect send_in_turn("ship", ["UNSUBSCRIBE dover", "ACK 1"]) == ["OK", wreck_line]

    // Of the 250 bytes, 131 are left.
    expect send("ship", "ACK 1\nSUBSCRIBE dover 1-6/1") == ["OK dover 6", "HELD dover 151"]
  })
}

test "after a new ALLOW, the rest of a fold has to fit again" {
  with_dover(1, () => {
    expect send("ship", "FOLD 10000\nALLOW {each("217", "ALL")}\nSUBSCRIBE dover 0").last()
      == whole_fold[0]
    expect send_in_turn("ship", ["ALLOW 150", "ACK 1"]) == ["OK", "HELD dover 151"]
    expect send("ship", "ALLOW 150") == ["OK", "HELD dover 151"]
    expect send("ship", "UNSUBSCRIBE dover\nSUBSCRIBE dover 1-6/1")
      == ["OK", "OK dover 6", "HELD dover 151"]
    expect take_updates("ship", send("ship", "ALLOW 151")) == whole_fold[1..]
  })
}

test "ships with their own folds and caps, served at the same time, each get what they allowed" {
  with_dover(32, () => {
    ships = [("a", 10_000, 217), ("b", 3, 262), ("c", 10_000, 216), ("d", 3, 261)]
    replies = simulate(only: [], () => {
      tasks.map(ships, ((name, limit, cap)) => {
        send(name, "SHIP\nFOLD {limit}\nALLOW {cap}\nQUOTE dover 0\nSUBSCRIBE dover 0")
      })
    })

    expect replies.map(lines => copy lines[3])
      == ["OK dover 6 4 217", "OK dover 6 5 262", "OK dover 6 4 217", "OK dover 6 5 262"]
    expect replies[0][5..] == whole_fold
    expect replies[1][5..].sum(line => line.size + 1) == 262
    expect replies[2][5..] == ["HELD dover 217"]
    expect replies[3][5..] == replies[1][5..8] + ["HELD dover 77"]
  })
}

// ## Switching partway through a paid fold

test "SHORT OFF pays for the rest of a fold in full lines, before anything else is begun" {
  with_dover(1, () => {
    expect send("ship", "ROUTE calais dover\nSUBSCRIBE calais 0") == ["OK", "OK calais 0"]
    begin_a_paid_fold("SHORT ON", 58 + 151 + each(0, 52))
    publish("calais", 1, [wreck])
    expect send("ship", "SHORT OFF\nQUOTE dover 1-6/1") == ["OK", "OK dover 6 3 151"]
    expect finish_the_fold() == ["HELD calais 53"] + whole_fold[1..]
  })
}

test "a paid fold that doesn't fit in full lines is finished in short ones, and quoted so" {
  with_dover(1, () => {
    begin_a_paid_fold("SHORT ON", 58 + each(111, 150))
    expect send("ship", "SHORT OFF\nQUOTE dover 1-6/1") == ["OK", "OK dover 6 3 111"]
    expect send("ship", "QUOTE dover 0\nQUOTE dover 1-3/2")
      == ["OK dover 6 4 217", "OK dover 6 3 138"]

    publish("dover", 7, ["MOVE b1 51.12 1.3"])
    expect send("ship", "QUOTE dover 1-6/1") == ["OK dover 7 4 {111 + 45}"]
    expect finish_the_fold() == short_fold[1..]
    expect send("ship", "ACK 1") == ["HELD dover 45"]
  })
}

test "after a new ALLOW, a fold that had to stay short has to fit in full lines" {
  with_dover(1, () => {
    begin_a_paid_fold("SHORT ON", 169)
    expect send("ship", "SHORT OFF\nACK 1") == ["OK", short_fold[1]]
    expect send("ship", "ALLOW 92\nACK 1") == ["OK", "HELD dover 93"]
    expect take_updates("ship", send("ship", each("ALLOW 93", "ALLOW ALL"))) == whole_fold[2..]
  })
}

test "switching to and fro neither makes bytes nor loses any" {
  with_dover(1, () => {
    spare = each(44, 45)
    begin_a_paid_fold("SHORT OFF", 217 + spare)
    expect send("ship", "SHORT ON\nSHORT ON\nSHORT OFF\nSHORT OFF\nSHORT ON\nSHORT OFF").size == 6
    expect finish_the_fold() == whole_fold[1..]
    publish("dover", 7, ["MOVE b1 51.12 1.3"])
    expect send("ship", "ACK 1").map(line => line.starts_with("HELD")) == [spare < 45]
  })
}

test "if only one of two paid folds fits in full lines, it's the one that's needed sooner" {
  with_dover(1, () => {
    publish("calais", 1, dover)
    begin_a_paid_fold("SHORT ON", 169 + 173 + 40)
    expect send("ship", "ROUTE calais\nSUBSCRIBE calais 0\nACK 1").last()
      == short_fold[0].replace("dover", "calais")

    (first, second) = each(("dover", "calais"), ("calais", "dover"))
    expect send("ship", "ROUTE {first} {second}\nSHORT OFF") == ["OK", "OK"]
    expect finish_the_fold() == whole_fold[1..].map(line => line.replace("dover", first))
    expect finish_the_fold() == short_fold[1..].map(line => line.replace("dover", second))
  })
}
