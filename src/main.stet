// DESK_TOKENS=name:token,… schedule-button --listen HOST:PORT --desk HOST:PORT [--data DIR]
//
// Answers the buttons of therapists' pocket speakers over UDP, from a schedule that the front desk
// edits over TCP.
import cli
import net
import system
import tasks
import server/config
import server/listener
import server/saved_state
import ./desk
import ./presses
import ./state { database }

// Only the desk can change what's saved, and only by a command. A press can't.
claim never uses saved_state.Database.change except [desk.save]
claim never uses desk.save except [desk.run]
claim never uses desk.run except [desk.handle_connection]

data Options is cli.Cli {
  listen: net.Address,  // where speakers send their presses, over UDP
  desk: net.Address,    // where the front desk connects, over TCP
  data: cli.File?,      // the folder that holds the schedule (data by default)
}

// A server that could no longer hear the speakers mustn't look healthy, so it exits.
fn serve_speakers(socket: net.Socket) {
  presses.serve(socket)
  if tasks.is_canceled() { return }
  Log.line("the speakers' socket failed")
  tasks.quit(1)
}

fn serve(options: Options, tokens: config.Tokens) {
  socket = net.listen_udp(options.listen.host, options.listen.port)
  has_listened = listener.serve(
    options.desk.host,
    options.desk.port,
    desk.options,
    port => Console.line("listening on {options.desk.line_with_port(port)}"),
    connection => desk.handle_connection(edit connection, tokens),
    desk.send_goodbye,
    background: () => serve_speakers(socket),
  )
  if not has_listened { tasks.quit(1) }
}

// The exit code is 2 for a bad setting, 3 if the data is in use, 4 if it's damaged, and 1 for any
// other failure.
pub fn main() {
  system.private_file_modes()  // so that this machine's other users can't read what it saves
  options = cli.read<Options>("schedule-button")
  tokens = config.tokens_from_env("DESK_TOKENS")
  folder: Path = options.data?.path() else "data"
  with saved_state.Store = database.open_in(folder, saved_state.Options {}) {
    database.upkeep().run(() => serve(options, tokens))
  }
}
