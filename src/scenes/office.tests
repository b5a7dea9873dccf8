// The office signs in and publishes, and what it was told is saved stays saved.
import tasks
import server/scenarios { close, power_loss, send_sigterm, set_disk_fault, start, write_bytes }
import ../main { publish, send, sign_in, token, with_broker }
import ../model

with scenarios

// ## Signing in

test "nobody can publish without the office's token" {
  with_broker(() => {
    (greeting, expected) = each(
      ("", "ERR unknown\n"),
      ("SHIP\n", "OK\nERR unknown\n"),
      ("OFFICE\n", "ERR unknown\n"),
      ("OFFICE guess\n", "ERR denied\n"),
    )
    reply = write_bytes("stranger", "{greeting}PUBLISH dover 1 ADD b1 51 1 - buoy\n", 1s)
    expect reply.bytes() == expected and reply.is_closed()
    expect send("office", "LATEST dover") == ["OK dover 0"]
  })
}

test "a wrong token gets the same reply however near it is, and whatever the real one is" {
  with_broker(() => {
    if each(false, true) {
      send_sigterm()
      start(["OFFICE_TOKENS=other:ffffffffffffffffffffffffffffffff"])
      expect send("revoked", "OFFICE {token}") == ["ERR denied"]
    }

    for at, guess in [
      "shore",
      "shore:{token}",
      "{token[..31]}",
      "{token[..31]}0",
      "{token}0",
      token.upper_ascii(),
    ] {
      expect send("stranger {at}", "OFFICE {guess}") == ["ERR denied"]
    }
  })
}

// Only public addresses get ERR later, and a scene's clients are local.
test "wrong tokens don't lock the office out" {
  with_broker(() => {
    replies = List.filled_by(100, i => send("stranger {i}", "OFFICE guess{i}"))
    expect replies.all(reply => reply == ["ERR denied"])
    sign_in("again")
  })
}

test "the office can't ask for folds, a quote or an allowance" {
  with_broker(() => {
    expect send("office", each("FOLD 3", "QUOTE dover 0", "ALLOW 100")) == ["ERR unknown"]
  })
}

// ## Publishing

test "each chart's corrections are numbered from 1, and repeating one is harmless" {
  with_broker(() => {
    expect send("office", "PUBLISH dover 1 ADD b1 51 1 - buoy") == ["OK dover 1"]
    expect send("office", "PUBLISH dover 3 REMOVE b1") == ["ERR gap"]
    expect send("office", "PUBLISH dover 1 REMOVE b1") == ["ERR conflict"]
    expect send("office", "PUBLISH dover 2 REMOVE") == ["ERR bad"]
    expect send("office", "PUBLISH dover 2 REMOVE b1") == ["OK dover 2"]
    expect send("office", "PUBLISH dover 1 ADD b1 51 1 - buoy") == ["OK dover 1"]
    expect send("office", "PUBLISH dover2 1 ADD b1 51 1 - wreck") == ["OK dover2 1"]
    expect send("office", "PUBLISH dover 3 ADD b1 51 1 - buoy") == ["OK dover 3"]
  })
}

test "a correction has to fit its chart, and one that doesn't uses up no number" {
  with_broker(() => {
    for (request, reply) in [
      ("PUBLISH calais 1 ADD b1 51 2 - buoy", "OK calais 1"),
      ("PUBLISH dover 1 MOVE b1 51 1", "ERR missing"),
      ("PUBLISH dover 1 ALTER b1 buoy", "ERR missing"),
      ("PUBLISH dover 1 REMOVE b1", "ERR missing"),
      ("PUBLISH dover 1 ADD l1 51 1 b1 light", "ERR dangling"),
      ("PUBLISH dover 1 ADD l1 51 1 l1 light", "ERR dangling"),
      ("LATEST dover", "OK dover 0"),
      ("PUBLISH dover 1 ADD b1 51 1 - buoy", "OK dover 1"),
      ("PUBLISH dover 2 ADD b1 51 1 - buoy", "ERR exists"),
      ("PUBLISH dover 2 ADD l1 51 1 b1,b2 light", "ERR dangling"),
      ("PUBLISH dover 2 ADD l1 51 1 b1,b1 light", "OK dover 2"),
      ("PUBLISH dover 3 MOVE l1 52 1", "OK dover 3"),
      ("PUBLISH dover 4 REMOVE b1", "ERR referred"),
      ("PUBLISH calais 2 REMOVE b1", "OK calais 2"),
      ("PUBLISH dover 4 REMOVE l1", "OK dover 4"),
      ("PUBLISH dover 5 REMOVE b1", "OK dover 5"),
      ("LATEST dover", "OK dover 5"),
    ] {
      expect send("office", request) == [reply]
    }
  })
}

test "degrees with an exponent are refused, even in a repeat, and other spellings are read" {
  with_broker(() => {
    for word in ["1E2", "1e1", "1e+1", "15e-1", "1.5E0"] {
      for position in ["51.1 {word}", "{word} 1"] {
        expect send("office", "PUBLISH d 1 ADD b1 {position} - buoy") == ["ERR bad"]
      }
    }

    expect send("office", "LATEST d") == ["OK d 0"]
    publish("d", 1, ["ADD b1 +51.10 100. - buoy 1E2"])
    expect send("ship", "SHIP\nSUBSCRIBE d 0")
      == ["OK", "OK d 1"] + model.delivered("d", ["ADD b1 51.1 100 - buoy 1E2"])
    expect send("office", "PUBLISH d 1 ADD b1 51.1 1E2 - buoy 1E2") == ["ERR bad"]
    expect send("office", "PUBLISH d 2 MOVE b1 5e1 1") == ["ERR bad"]
    publish("d", 2, ["MOVE b1 .5 01.5"])
  })
}

test "when two desks use the same number at once, only one succeeds" {
  with_broker(() => {
    for desk in ["a", "b"] { sign_in(desk) }
    replies = simulate(only: [], () => {
      tasks.map(["a", "b"], desk => send(desk, "PUBLISH dover 1 ADD {desk} 51 1 - buoy"))
    })

    expect replies.sorted() == [["ERR conflict"], ["OK dover 1"]]
  })
}

// ## Saving

test "a correction that can't be saved isn't confirmed" {
  with_broker(() => {
    set_disk_fault(:full)
    expect send("office", "PUBLISH dover 1 ADD b1 51 1 - buoy") == ["ERR down"]
    set_disk_fault(:ok)
    sign_in("again")
    expect send("again", "PUBLISH dover 1 ADD b2 51 1 - buoy") == ["OK dover 1"]
  })
}

test "whatever fails, a confirmed correction is kept" {
  with_broker(() => {
    reply = simulate(() => send("office", "PUBLISH dover 1 ADD b1 51 1 - buoy"))
    power_loss()
    start([])
    sign_in("after")
    if reply == ["OK dover 1"] {
      expect send("after", "PUBLISH dover 1 ADD b2 51 1 - wreck") == ["ERR conflict"]
    }

    expect send("after", "PUBLISH dover 1 ADD b1 51 1 - buoy") == ["OK dover 1"]
    expect send("after", "PUBLISH dover 2 REMOVE b1") == ["OK dover 2"]
  })
}

test "a repeat isn't confirmed on the strength of a save that then fails" {
  with_broker(() => {
    for desk in ["a", "b"] { sign_in(desk) }
    replies = simulate(() => {
      tasks.map(["a", "b"], desk => send(desk, "PUBLISH dover 1 ADD b1 51 1 - buoy"))
    })

    power_loss()
    start([])
    sign_in("after")
    if replies.any(reply => reply == ["OK dover 1"]) {
      expect send("after", "LATEST dover") == ["OK dover 1"]
    }
  })
}

// The proofs assume that the store gives back what was saved, and rebuilds its index.
test "after a power failure, the charts and their references are as they were" {
  with_broker(() => {
    publish("dover", 1, [
      "ADD b1 51 1 - buoy",
      "ADD l1 51 1 b1 light",
      "ADD w1 50 1 - wreck",
      "REMOVE w1",
    ])
    power_loss()
    start([])
    close("office")
    sign_in("office")
    expect send("office", "PUBLISH dover 5 REMOVE b1") == ["ERR referred"]
    expect send("office", "PUBLISH dover 5 ADD l1 0 0 - light") == ["ERR exists"]
    expect send("office", "PUBLISH dover 5 MOVE w1 0 0") == ["ERR missing"]
    publish("dover", 5, ["REMOVE l1", "REMOVE b1", "ADD b1 51 1 - buoy", "ADD l1 52 1 b1 light"])
    expect send("ship", "SHIP\nSUBSCRIBE dover 5-8/1")
      == ["OK", "OK dover 8", "CANCELED dover 8~1w1ibo 6-7"]
  })
}
