// Fills all of the built broker's connections. It has 32, since each counts as 1 MB of half its
// memory.
import net
import server/listener
import ./support/broker { expect_line, next_line, token }

fn main() {
  broker.with_broker("64M", "data", () => {
    var ships = List<net.Conn>()
    loop {
      socket = net.connect("127.0.0.1", broker.port())
      var ship = listener.wrap_outgoing(socket.id(), 1m)
      ship.send("SHIP\n")
      if next_line(edit ship) == "ERR full" { break }
      ships.push(socket)
    }

    socket = net.connect("127.0.0.1", broker.port())
    var office = listener.wrap_outgoing(socket.id(), 1m)
    office.send("OFFICE {token}\nPUBLISH dover 1 ADD b1 51 1 - buoy\n")
    expect_line(edit office, "OK")
    expect_line(edit office, "OK dover 1")
  })
}
