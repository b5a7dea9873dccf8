// Crowds the built broker with callers that have no token. It has room for 32 connections, since
// each counts as 1 MB of half its memory.
import net
import tasks
import ./support/broker { token }
import ./support/fleet { Link }

const crowd_size = 50

// Opens a connection, and writes this on it. It needn't be a whole line, and the broker may refuse
// it.
fn call(opening: Str) -> net.Conn {
  socket = net.connect("127.0.0.1", broker.port())
  _ = Net.write(socket, opening)
  socket
}

fn addition(number: Int) -> Text { "ADD b{number} 51 1 - buoy" }

// Whatever the crowd has sent, the office can publish, and a ship that was there first is served.
fn check_office_gets_in(number: Int, opening: Str) {
  var ship = Link(["SHIP", "SUBSCRIBE dover {number - 1}"])
  ship.expect_lines(["OK", "OK dover {number - 1}"])
  crowd = List.filled_by(crowd_size, _ => call(opening))

  // The listener allows a new caller five seconds for its first line.
  _ = tasks.sleep(6s)
  change = addition(number)
  var office = Link(["OFFICE {token}", "PUBLISH dover {number} {change}"])
  office.expect_lines(["OK", "OK dover {number}"])
  seal = broker.seals(List.filled_by(number, at => addition(at + 1)))[number - 1]
  ship.expect_line("DELIVERED dover {number}~{seal} {number} {change}")
  for socket in crowd { Net.close(socket) }
}

// The crowds have left, and their places are free again.
fn check_room_for_ships() {
  var ships = List.filled_by(28, _ => Link(["SHIP"]))
  for edit ship in ships { ship.expect_line("OK") }
  var one_more = Link(["SHIP"])
  one_more.expect_line("ERR full")
}

fn main() {
  broker.with_broker("64M", "data", () => {
    for at, opening in ["", "OFFICE gue", "SHIP\n", "SHIP\nSUBSCRIBE dover 0\nROUTE dov"] {
      check_office_gets_in(at + 1, opening)
      _ = tasks.sleep(1s)
    }

    check_room_for_ships()
  })
}
