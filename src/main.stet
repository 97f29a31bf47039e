// DESK_TOKENS=name:token,… schedule-button --desk HOST:PORT [--data DIR]
//
// Keeps a massage cooperative's schedule, which the front desk edits over TCP.
import cli
import net
import system
import tasks
import server/config
import server/listener
import server/saved_state
import ./desk
import ./state { database }

data Options is cli.Cli {
  desk: net.Address,  // where the front desk connects, over TCP
  data: cli.File?,    // the folder that holds the schedule (data by default)
}

fn serve(options: Options, tokens: config.Tokens) {
  has_listened = listener.serve(
    options.desk.host,
    options.desk.port,
    desk.options,
    port => Console.line("listening on {options.desk.line_with_port(port)}"),
    connection => desk.handle_connection(edit connection, tokens),
    desk.send_goodbye,
  )
  if not has_listened { tasks.quit(1) }
}

// The exit code is 2 for a bad setting, 3 if the data is in use, 4 if it's damaged, and 1 for any
// other failure.
fn main() {
  system.private_file_modes()  // so that this machine's other users can't read what it saves
  options = cli.read<Options>("schedule-button")
  tokens = config.tokens_from_env("DESK_TOKENS")
  folder: Path = options.data?.path() else "data"
  with saved_state.Store = database.open_in(folder, saved_state.Options {}) {
    database.upkeep().run(() => serve(options, tokens))
  }
}
