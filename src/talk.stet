// The start and the end of every connection. Its first line says who is calling.
import net
import server/auth_throttle
import server/config
import server/listener
import server/slots
import ./office
import ./pacing { Pace }
import ./protocol
import ./ship
import ./state

const max_greeting_size = 1_024

// Anyone may be a ship, and for good, so ships can't have the last of the listener's connections.
const connections_kept_for_office = 4

pub const options: listener.Options = listener.Options {
  idle_timeout: 5m,
  // A poor link may carry nothing for minutes, and then recover.
  read_timeout: 10m,
  write_timeout: 10m,
  shutdown_timeout: 4s,
  // Folds are the only heavy work, and have their own line. The office mustn't wait behind them.
  queues_new_callers: false,
  files_per_connection: 0,
  memory_per_connection: 1 << 20,  // Most of this is a slow ship's excerpt of a fold.
}

pub fn handle_connection(
  edit connection: listener.Connection,
  office_tokens: config.Tokens,
  pace: Pace,
) {
  // **Only the office publishes.** Nothing is published on a connection until its token is
  // accepted.
  claim before state.State.publish(_, _, _, _) {
    auth_throttle.verify_token_text(tokens: office_tokens) returned :valid(_)
  }

  claim before office.serve(_) {
    auth_throttle.verify_token_text(tokens: office_tokens) returned :valid(_)
  }

  // `office_tokens` holds only hashes, and nothing here can read the tokens themselves.
  claim never uses settings

  connection.mark_idle()
  line = connection.read_line(max_greeting_size)
  greeting = protocol.parse_greeting(line) catch _ { return connection.send("ERR unknown\n") }
  match greeting {
    :office(token) => {
      match auth_throttle.verify_token_text(connection.socket, token, office_tokens) {
        :valid(_) => connection.send("OK\n")
        :invalid => return connection.send("ERR denied\n")
        :try_later => return connection.send("ERR later\n")
      }

      office.serve(edit connection)
    }
    :ship => {
      served = slots.try_run(ship_limit(), "", () => {
        connection.send("OK\n")
        ship.serve(edit connection, pace)
      })

      if served is none { fail listener.EndReason.full }
    }
  }
}

fn ship_limit() -> slots.Limit {
  max_ships = options.effective_max_connections() - connections_kept_for_office
  slots.Limit { name: "ships", max_per_key: max(max_ships, 1) }
}

pub fn send_goodbye(socket: net.Conn, reason: listener.EndReason) {
  match reason {
    :full => _ = Net.write(socket, "ERR full\n")
    :too_long => _ = Net.write(socket, "ERR long\n")
    :draining | :idle | :stopped(_) | :closed | :aborted => {}
  }
}
