// A desk's connection: signing in, what counts as a line, and batches of lines.
import tasks
import server/scenarios {
  close, kill, power_loss, send_sigterm, set_disk_fault, start, wait, write_bytes,
  write_bytes_until,
}
import ./clients { from_desk, send, token, with_server }

with scenarios

test "nothing is run for a client that hasn't signed in" {
  with_server(() => {
    booking = "BOOK 7 2027-03-01 17:00 60 3"
    first_line = each(booking, "SIGNIN", "SIGNIN lan", "SIGNIN {token}0")
    reply = write_bytes("stranger", "{first_line}\n{booking}\n", 1s)
    expect reply.bytes() == "ERR denied\n"
    expect reply.is_closed()
    expect from_desk(booking) == "OK"
  })
}

test "a line that isn't a command closes the connection, and the lines after it aren't run" {
  with_server(() => {
    expect send("lost", "SIGNIN {token}") == "OK"
    reply = write_bytes("lost", "HELLO\nBOOK 7 2027-03-01 17:00 60 3\n", 1s)
    expect reply.bytes() == "ERR unknown\n"
    expect reply.is_closed()
    expect from_desk("BOOK 7 2027-03-01 17:00 60 3") == "OK"
  })
}

// Lines that book therapist 7 for a minute each, from 17:00 on.
fn batch_of(count: Int) -> Text {
  List.filled_by(count, at => "BOOK 7 2027-03-01 17:{at.zero_pad(2)} 1 3\n").join("")
}

test "a saved change is confirmed without waiting for the lines that were sent after it" {
  with_server(() => {
    expect send("desk", "SIGNIN {token}") == "OK"
    set_disk_fault(:slow(1s))
    expect write_bytes("desk", batch_of(30), 10s).bytes() == "OK\n"
  })
}

type BatchSize = Int where 1 <= it <= 20
type Seconds = Int where 0 <= it <= 10
type Stop = shutdown | crash | power_failure

test "however a batch is cut short, at most one saved change goes unconfirmed" (
  count: BatchSize,
  seconds: Seconds,
  stop: Stop,
) {
  with_server(() => {
    expect send("desk", "SIGNIN {token}") == "OK"
    set_disk_fault(:slow(1s))

    // The desk reads all along, since a reset would discard the replies that it hadn't read.
    (replies, _) = tasks.all(
      () => write_bytes_until("desk", batch_of(count), 30s, _ => false).bytes(),
      () => {
        wait(1s * seconds + 500ms)
        match stop {
          :shutdown => send_sigterm()
          :crash => kill()
          :power_failure => power_loss()
        }
      },
    )
    set_disk_fault(:ok)
    start([])
    confirmed = replies.utf8_lossy().count("OK\n")
    saved = from_desk("LIST 7 2027-03-01", "later").count("booked")
    expect confirmed <= saved <= confirmed + 1
  })
}

test "any spaces and tabs may part a line's words, and it may end in CR LF" {
  with_server(() => {
    expect send("desk", "SIGNIN {token}") == "OK"
    expect write_bytes("desk", "BOOK\t8  2027-03-02 09:00 60 3 \r\n", 1s).bytes() == "OK\n"
    expect write_bytes("desk", "LIST 8 2027-03-02\r\n", 1s).bytes() == "OK 1\n09:00 60 3 booked\n"
  })
}

test "a line isn't run if it has over 4,096 bytes, or no end" {
  with_server(() => {
    expect send("long", "SIGNIN {token}") == "OK"
    expect send("long", "BOOK 8 2027-03-02 13:00 60 3".pad_end(4096)) == "OK"
    reply = write_bytes("long", "{"BOOK 8 2027-03-02 15:00 60 3".pad_end(4097)}\n", 1s)
    expect reply.bytes().is_empty() and reply.is_closed()

    // test/run.py also closes just the sending side, which a scene can't do.
    expect send("cut", "SIGNIN {token}") == "OK"
    expect write_bytes("cut", "BOOK 8 2027-03-02 11:00 60 25", 1s).bytes().is_empty()
    close("cut")
    wait(1s)
    expect from_desk("LIST 8 2027-03-02") == "OK 1\n13:00 60 3 booked"
  })
}

test "a command in lower case, a second SIGNIN and a value that isn't UTF-8 are unknown" {
  with_server(() => {
    line = each(
      concat(["list 8 2027-03-02\n"]),
      concat(["SIGNIN {token}\n"]),
      concat(["LIST 9", [u8(0xff)], " 2027-03-02\n"]),
      concat(["REF a OFF 9", [u8(0xff)], " 2027-03-02 00:00\n"]),
    )
    expect send("desk", "SIGNIN {token}") == "OK"
    reply = write_bytes("desk", line, 1s)
    expect reply.bytes() == "ERR unknown\n"
    expect reply.is_closed()
  })
}

test "a connection lasts until it has been idle for ten minutes" {
  with_server(() => {
    expect send("desk", "SIGNIN {token}") == "OK"
    for _ in 0..2 {
      wait(9m)
      expect send("desk", "LIST 8 2027-03-02") == "OK 0"
    }

    wait(11m)
    expect write_bytes("desk", "", 1s).is_closed()
  })
}
