// Serves the shore office's connection. A correction is confirmed only once it's safely on disk.
import error
import server/config
import server/listener
import server/rules
import server/saved_state { Database }
import ./chart { Change, Name }
import ./protocol
import ./rejection { Rejection }
import ./state { State, database }
import ./update { max_fold_size }

const max_line_size = 1_024

pub fn serve(edit connection: listener.Connection) {
  loop {
    connection.mark_idle()
    line = connection.read_line(max_line_size)
    reply = respond(line) catch e {
      match e {
        // The client may be speaking another protocol, so its later lines mustn't run as commands.
        Rejection(:unknown) => return connection.send("ERR unknown\n")
        Rejection(reason) => "ERR {reason.name}"
        error.Error(failure) => {
          Log.line("can't save a correction: {failure}")
          return connection.send("ERR down\n")
        }
      }
    }

    connection.send("{reply}\n")
  }
}

fn respond(line: [u8]) -> Text {
  // A PUBLISH gets its OK only once that very correction has been published.
  claim if succeeds { protocol.parse_office_request(line) returned _ }
  claim if succeeds {
    after protocol.parse_office_request(_) returned :publish(chart_name, number, change) {
      publish(chart_name, number, change) returned _
    }
  }

  match protocol.parse_office_request(line) {
    :publish(chart_name, number, change) => {
      publish(chart_name, number, change)
      "OK {chart_name} {number}"
    }
    :latest(chart_name) => "OK {chart_name} {database.state().latest(chart_name)}"
  }
}

fn publish(chart_name: Name, number: Int, change: Change) {
  // It succeeds only if the state accepted the correction, in a change that the store has synced.
  claim if succeeds {
    Database<State>.change<Rejection?>(_, _, _) returned none
      and State.publish(_, chart_name, number, change) returned _
  }

  if not has_room_for(chart_name, number) { fail error.new(507, "memory is full") }
  rejection = database.change(rules.no_caller(), (state, tx) => {
    state.publish(chart_name, number, change) catch reason {
      tx.rollback()
      return some(reason)
    }

    none
  })

  if rejection is some(reason) { fail reason }
}

// The store by itself would go on until there was no memory left to fold for a slow ship.
fn has_room_for(chart_name: Name, number: Int) -> Bool {
  state = database.state()
  state.is_published(chart_name, number) or config.has_memory_for_growth(fold_memory(state))
}

// Returns the most memory that a fold of this state can take. The costliest was measured at 3.1 KB
// for each correction.
fn fold_memory(state: State) -> Int { min(state.correction_count(), max_fold_size) * 4_096 }
