// Answers button presses over UDP. A press changes nothing, so a speaker can safely repeat one.
import net
import tasks
import server/saved_state
import ./datagrams { Press }
import ./local_time
import ./replies
import ./state { database, State }

data Received { sender: net.Peer, press: Press }

// Runs until it's canceled, or the socket fails.
pub fn serve(socket: net.Socket) {
  claim never uses saved_state.Store except [saved_state.Database.state]

  tasks.workers<Received>(
    limits: tasks.request_limits,
    () => next_press(socket),
    received => send_reply(socket, received),
  )
}

// Anything but a press is dropped without a reply. It mustn't give `:not_yet`, since the pool
// pauses after each of those while presses wait.
fn next_press(socket: net.Socket) -> tasks.Next<Received> {
  claim if result is :ok(received) {
    last Udp.receive returned :ok(_, sender)
      and identical(sender, received.sender)
      and last datagrams.parse_press returned some(press)
      and press == received.press
  }

  loop {
    var bytes = List<u8>()
    match Udp.receive(socket, edit bytes, datagrams.max_press_size) {
      :ok(_, sender) => {
        if datagrams.parse_press(bytes) is some(press) { return :ok(Received { sender, press }) }
      }
      :refused | :timed_out => return :not_yet
      :closed | :canceled | :malformed => return :done
    }
  }
}

// No reply is cached, since an appointment may have been canceled since the last press.
fn send_reply(socket: net.Socket, received: Received) {
  // The sender is told what its own press is due, by the saved schedule and the clock as they are
  // now.
  claim before Udp.reply(_, to, bytes) {
    asked = received.press
    identical(to, received.sender)
      and last Clock.now returned moment
      and last saved_state.Database<State>.state(_) returned saved
      and bytes == datagrams.encode_reply(
        asked,
        replies.reply_to(saved, asked.therapist, asked.request, local_time.minute_of(moment)),
      )
  }

  claim Udp.reply.calls.size == 1

  Received { sender, press } = received
  now = local_time.minute_of(Clock.now())
  reply = replies.reply_to(database.state(), press.therapist, press.request, now)

  // If this is lost, the speaker asks again.
  _ = Udp.reply(socket, sender, datagrams.encode_reply(press, reply))
}
