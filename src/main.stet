// A broker for chart corrections. README.md describes its protocol.
import cli
import net
import system
import tasks
import server/config
import server/listener
import server/rules
import server/saved_state
import ./alarm
import ./office
import ./pacing { Pace, Window }
import ./state { database }
import ./talk

// The office's requests are the only way to change what's saved. talk.stet says who may make them.
// `book_seals` is let off here because its own claim says that it changes nothing that's saved.
claim never uses saved_state.Database.change except [office.serve, book_seals]
claim never uses state.State.publish except [office.serve]
claim never uses office.serve except [talk.handle_connection]

data Options is cli.Cli {
  listen: net.Address,        // where the office and the ships connect
  data: cli.File?,            // the folder that holds the corrections (data by default)
  window: Window = 32,        // how many updates a ship may have unacknowledged
  slow_after: Duration = 2s,  // how long one may go unacknowledged before the ship is slow
}

// This writes nothing to the disk.
fn book_seals() {
  // **Starting alters no correction or feature.** The store passes every change to the rules.
  claim before state.State.rules(before, after, _) { after.has_saved_data_of(before) }

  for batch in database.state().batches() {
    database.change(rules.no_caller(), (loaded, tx) => {
      tx.allow_when_full()
      loaded.book_seals(batch)
    })
  }
}

fn run_listener(address: net.Address, office_tokens: config.Tokens, pace: Pace) {
  has_listened = listener.serve(
    address.host,
    address.port,
    talk.options,
    port => Console.line("listening on {address.line_with_port(port)}"),
    connection => talk.handle_connection(edit connection, office_tokens, pace),
    talk.send_goodbye,
    background: alarm.ring_until_canceled,
  )
  if not has_listened { tasks.quit(1) }
}

// The exit code is 2 for a bad setting, 3 if the data is in use, 4 if it's damaged, and 1 for any
// other failure.
fn main() {
  system.private_file_modes()
  options = cli.read<Options>("broker")
  office_tokens = config.tokens_from_env("OFFICE_TOKENS")
  pace = Pace { window: options.window, slow_after: options.slow_after }
  data: Path = options.data?.path() else "data"
  with saved_state.Store = database.open_in(data, saved_state.Options {}) {
    book_seals()
    database.upkeep().run(() => run_listener(options.listen, office_tokens, pace))
  }
}
