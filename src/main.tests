// These tests run the real main on a simulated network, disk and clock.
import tasks
import server/scenarios { power_loss, set_disk_fault, start, write_bytes }

with scenarios

const token = "0123456789abcdef0123456789abcdef"

// Starts the broker, and signs in on the connection named "office".
fn with_broker(scenario: fn()) {
  settings = ["--listen", "127.0.0.1:8090", "OFFICE_TOKENS=shore:{token}"]
  scenarios.run(main, settings: settings.map(it => it[..]), () => {
    sign_in("office")
    scenario()
  })
}

// Sends a line on the named connection, which stays open, and returns the lines that come back.
fn send(connection: Str, line: Str) -> List<Text> {
  write_bytes(connection, "{line}\n", 500ms).bytes().utf8_lossy().lines().map(reply => copy reply)
}

fn sign_in(connection: Str) { expect send(connection, "OFFICE {token}") == ["OK"] }

// ## The office

test "nobody can publish without the office's token" {
  with_broker(() => {
    (greeting, expected) =
      each(("", "ERR unknown\n"), ("OFFICE\n", "ERR unknown\n"), ("OFFICE guess\n", "ERR denied\n"))
    reply = write_bytes("stranger", "{greeting}PUBLISH dover 1 ADD b1 51 1 - buoy\n", 1s)
    expect reply.bytes() == expected and reply.is_closed()
    expect send("office", "LATEST dover") == ["OK dover 0"]
  })
}

test "each chart's corrections are numbered from 1, and repeating one is harmless" {
  with_broker(() => {
    expect send("office", "PUBLISH dover 1 ADD b1 51 1 - buoy") == ["OK dover 1"]
    expect send("office", "PUBLISH dover 3 REMOVE b1") == ["ERR gap"]
    expect send("office", "PUBLISH dover 1 REMOVE b1") == ["ERR conflict"]
    expect send("office", "PUBLISH dover 2 REMOVE") == ["ERR bad"]
    expect send("office", "PUBLISH dover 2 REMOVE b1") == ["OK dover 2"]
    expect send("office", "PUBLISH dover 1 ADD b1 51 1 - buoy") == ["OK dover 1"]
    expect send("office", "PUBLISH dover2 1 ADD b1 51 1 - wreck") == ["OK dover2 1"]
    expect send("office", "PUBLISH dover 3 ADD b1 51 1 - buoy") == ["OK dover 3"]
  })
}

test "a correction has to fit its chart, and one that doesn't uses up no number" {
  with_broker(() => {
    for (request, reply) in [
      ("PUBLISH calais 1 ADD b1 51 2 - buoy", "OK calais 1"),
      ("PUBLISH dover 1 MOVE b1 51 1", "ERR missing"),
      ("PUBLISH dover 1 ALTER b1 buoy", "ERR missing"),
      ("PUBLISH dover 1 REMOVE b1", "ERR missing"),
      ("PUBLISH dover 1 ADD l1 51 1 b1 light", "ERR dangling"),
      ("PUBLISH dover 1 ADD l1 51 1 l1 light", "ERR dangling"),
      ("LATEST dover", "OK dover 0"),
      ("PUBLISH dover 1 ADD b1 51 1 - buoy", "OK dover 1"),
      ("PUBLISH dover 2 ADD b1 51 1 - buoy", "ERR exists"),
      ("PUBLISH dover 2 ADD l1 51 1 b1,b2 light", "ERR dangling"),
      ("PUBLISH dover 2 ADD l1 51 1 b1,b1 light", "OK dover 2"),
      ("PUBLISH dover 3 MOVE l1 52 1", "OK dover 3"),
      ("PUBLISH dover 4 REMOVE b1", "ERR referred"),
      ("PUBLISH calais 2 REMOVE b1", "OK calais 2"),
      ("PUBLISH dover 4 REMOVE l1", "OK dover 4"),
      ("PUBLISH dover 5 REMOVE b1", "OK dover 5"),
      ("LATEST dover", "OK dover 5"),
    ] {
      expect send("office", request) == [reply]
    }
  })
}

test "a line that isn't a command, or is too long, closes the connection" {
  with_broker(() => {
    (line, expected) = each(("HELLO", "ERR unknown\n"), ("x".repeat(70_000), "ERR long\n"))
    reply = write_bytes("office", "{line}\nPUBLISH dover 1 ADD b1 51 1 - buoy\n", 1s)
    expect reply.bytes() == expected and reply.is_closed()
  })
}

test "when two desks use the same number at once, only one succeeds" {
  with_broker(() => {
    for desk in ["a", "b"] { sign_in(desk) }
    replies = simulate(only: [], () => {
      tasks.map(["a", "b"], desk => send(desk, "PUBLISH dover 1 ADD {desk} 51 1 - buoy"))
    })

    expect replies.sorted() == [["ERR conflict"], ["OK dover 1"]]
  })
}

test "a correction that can't be saved isn't confirmed" {
  with_broker(() => {
    set_disk_fault(:full)
    expect send("office", "PUBLISH dover 1 ADD b1 51 1 - buoy") == ["ERR down"]
    set_disk_fault(:ok)
    sign_in("again")
    expect send("again", "PUBLISH dover 1 ADD b2 51 1 - buoy") == ["OK dover 1"]
  })
}

test "whatever fails, a confirmed correction is kept" {
  with_broker(() => {
    reply = simulate(() => send("office", "PUBLISH dover 1 ADD b1 51 1 - buoy"))
    power_loss()
    start([])
    sign_in("after")
    if reply == ["OK dover 1"] {
      expect send("after", "PUBLISH dover 1 ADD b2 51 1 - wreck") == ["ERR conflict"]
    }

    expect send("after", "PUBLISH dover 1 ADD b1 51 1 - buoy") == ["OK dover 1"]
    expect send("after", "PUBLISH dover 2 REMOVE b1") == ["OK dover 2"]
  })
}
