// Answers button presses over UDP. A press changes nothing, so a speaker can safely repeat one.
import net
import tasks
import server/saved_state
import ./datagrams { Press }
import ./local_time
import ./state { database }

data Received { sender: net.Peer, press: Press }

// Runs until it's canceled, or the socket fails.
pub fn serve(socket: net.Socket) {
  claim never uses saved_state.Store except [saved_state.Database.state]

  tasks.workers<Received>(
    limits: tasks.request_limits,
    () => next_press(socket),
    received => answer(socket, received),
  )
}

// Anything but a press is dropped without a reply.
fn next_press(socket: net.Socket) -> tasks.Next<Received> {
  var bytes = List<u8>()
  match Udp.receive(socket, edit bytes, datagrams.press_size) {
    :ok(_, sender) => {
      press = datagrams.parse_press(bytes) else return :not_yet
      :ok(Received { sender, press })
    }
    :refused | :timed_out => :not_yet
    :closed | :canceled | :malformed => :done
  }
}

// No reply is cached, since an appointment may have been canceled since the last press.
fn answer(socket: net.Socket, received: Received) {
  Received { sender, press } = received
  now = local_time.minute_of(Clock.now())
  reply = database.state().reply(press.therapist, press.button, now)

  // If this is lost, the speaker asks again.
  _ = Udp.reply(socket, sender, datagrams.encode_reply(press, reply))
}
