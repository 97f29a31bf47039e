// Handles one connection from the front desk. A change gets its reply only once it's on disk.
import error
import net
import server/auth_throttle
import server/config
import server/listener
import server/rules
import server/saved_state
import ./applying { apply_once }
import ./changes { Change, Outcome }
import ./commands { Command }
import ./desk_text
import ./local_time { Minute }
import ./receipts { Reference }
import ./refusal { Refusal }
import ./replies
import ./state { database }

const max_line_size = 4096

pub const options: listener.Options = listener.Options {
  idle_timeout: 10m,
  request_read_timeout: 30s,
  shutdown_timeout: 4s,
}

pub fn handle_connection(edit connection: listener.Connection, tokens: config.Tokens) {
  // Nothing is run for a client whose token wasn't accepted.
  claim before run(_) { auth_throttle.verify_token_text returned :valid(_) }

  // What's run is what the latest line asks for.
  claim before run(command) {
    last listener.Connection.read_line(_, _) returned line
      and commands.parse(line) returns asked
      and identical(asked, command)
  }

  // After signing in, a reply begins with OK only if the latest line's command was carried out.
  claim before listener.Connection.send(_, reply) {
    if sign_in returned true and reply.starts_with("OK") {
      last listener.Connection.read_line(_, _) returned line
        and commands.parse(line) returns asked
        and last run(command) returned _
        and identical(asked, command)
    }
  }

  if not sign_in(edit connection, tokens) { return }
  loop {
    connection.mark_idle()  // A shutdown doesn't wait for a connection that is between requests.
    line = connection.read_line(max_line_size)
    connection.flush()  // Earlier replies mustn't wait for this line's change to reach the disk.
    reply = run(commands.parse(line)) catch e {
      match e {
        // The client may be speaking another protocol, so its later lines mustn't run as commands.
        Refusal(:unknown) => return connection.send("ERR unknown\n")
        Refusal(reason) => "ERR {reason.name}"
        error.Error(failure) => {
          Log.line("can't save a change: {failure}")
          return connection.send("ERR down\n")
        }
      }
    }

    connection.send("{reply}\n")
  }
}

// The first line has to be `SIGNIN token`.
fn sign_in(edit connection: listener.Connection, tokens: config.Tokens) -> Bool {
  connection.mark_idle()
  line = connection.read_line(max_line_size).utf8_lossy()
  outcome = match line.words().list() {
    ["SIGNIN", token] => auth_throttle.verify_token_text(connection.socket, token, tokens)
    else => :invalid
  }

  connection.send(match outcome {
    :valid(_) => "OK\n"
    :invalid => "ERR denied\n"
    :try_later => "ERR later\n"
  })

  outcome is :valid(_)
}

// The protocol has no message for the end of a connection.
pub fn send_goodbye(_socket: net.Conn, _reason: listener.EndReason) {}

fn run(command: Command) -> Text {
  claim before save(saved, reference) {
    command is :change(asked, given) and identical(saved, asked) and reference == given
  }

  // A change's reply is made from its line, and from what was saved.
  claim if succeeds and command is :change(change, _) {
    last save returned saved
      and last desk_text.confirmation(asked, outcome) returned reply
      and identical(asked, change)
      and outcome == saved
      and result == reply
  }

  match command {
    :change(change, reference) => desk_text.confirmation(change, save(change, reference))
    :list(therapist, midnight) =>
      desk_text.listing(database.state().schedule.list_day(therapist, midnight))
    :hear(therapist, :sentence(question)) => {
      desk_text.preview(replies.speech_for(database.state(), therapist, question, this_minute()))
    }
    :hear(therapist, :part(marker)) => {
      parts = replies.rest_of_reading(database.state(), therapist, marker, this_minute())
      desk_text.preview_reading(parts)
    }
  }
}

fn this_minute() -> Minute { local_time.minute_of(Clock.now()) }

// Returns once the change is on disk. Nothing is kept of one that's refused.
fn save(change: Change, reference: Reference?) -> Outcome {
  claim before apply_once(_, applied, given, _) {
    identical(applied, change) and given == reference
  }

  claim if succeeds { (result is :day_off(_)) == (change is :off(_, _)) }
  claim if succeeds {
    saved_state.Database.change returned _
      and any apply_once(_, _, _, _) returned outcome { identical(result, outcome) }
  }

  database.change(
    rules.no_caller(),
    (state, tx) => apply_once(edit state, change, reference, local_time.minute_of(tx.now)),
  )
}
