// Which datagrams are answered, and that the rest don't get in the way.
import tasks
import server/scenarios { checkpoint, udp_connect_to, write_bytes }
import ./clients { exchange, from_desk, hear, hear_part, with_server }
import ./fixtures { at_half_past_four, book_evening, book_whole_day, three_left }

with scenarios

test "a speaker that's unknown, or can't say the answer, gets a status and no clips" {
  with_server(() => {
    expect exchange(['P', 1, 0, 7, 0, 9]) == ['R', 1, 0, 7, 0, 9, 2]
    expect from_desk("SPEAKER 7 30 0-40") == "OK partial"
    expect exchange(['P', 1, 0, 7, 0, 9]) == ['R', 1, 0, 7, 0, 9, 1]
  })
}

test "only button 4 has a marker, and it always has one" {
  with_server(() => {
    book_whole_day()
    for (button, size) in [(4, 6), (4, 13), (4, 15), (1, 14), (2, 14), (3, 14), (5, 14)] {
      var press: List<u8> = ['P', u8(button), 0, 7, 1, 2]
      press.grow_to(size, 0)
      expect exchange(press).is_empty()
    }

    expect hear_part(0).0 == three_left
  })
}

test "a datagram that isn't a press gets no reply, and doesn't hold up the next" {
  with_server(() => {
    book_evening()
    for bytes in [
      "P", "P\x01\0\x07\0", "P\x01\0\x07\0\0\0", "R\x01\0\x07\0\0", "P\x04\0\x07\0\0",
      "P\x01\0\0\0\0",
    ] {
      expect exchange(bytes).is_empty()
    }

    expect hear(7, 1) == at_half_past_four
  })
}

// Sends the datagrams all at once, each from a port of its own.
fn send_burst(datagrams: [List<u8>]) {
  for at, _ in datagrams { udp_connect_to("stray-{at}", 7000) }
  _ = tasks.map_index(datagrams.size, at => write_bytes("stray-{at}", datagrams[at], 0s).bytes())
}

// Presses a button after `book_evening`, and returns the milliseconds that its answer took.
fn time_a_press() -> Int {
  since = checkpoint()
  expect hear(7, 1) == at_half_past_four
  checkpoint().at - since.at
}

test "a burst of junk doesn't delay the press behind it" {
  with_server(() => {
    book_evening()
    when_quiet = time_a_press()
    send_burst(List.filled(200, copy "junk".bytes))
    expect time_a_press() == when_quiet
  })
}

// A press, or something like one that has another letter, button, owner or size.
data Stray {
  is_reply: Bool,
  button: u8 where it <= 4,
  owner: u8 where it <= 8,
  size: Int where 1 <= it <= 16,
}

fn Stray.bytes(self) -> List<u8> {
  var bytes: List<u8> = [if @is_reply { 'R' } else { 'P' }, @button, 0, @owner, 3, 4, 5, 6]
  bytes.grow_to(16, 7)
  bytes[..@size]
}

test "a press is answered as soon as ever, whatever else has arrived" (one: Stray, other: Stray) {
  with_server(() => {
    book_evening()
    when_quiet = time_a_press()

    // The simulated socket holds 256 datagrams.
    send_burst(List.filled_by(200, at => if at % 2 == 0 { one.bytes() } else { other.bytes() }))
    expect time_a_press() == when_quiet
  })
}
