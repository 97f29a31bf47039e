// These tests run the real main on a simulated network, disk and clock. Each starts on 2027-03-01,
// just after 16:00 in Vietnam.
import tasks
import server/scenarios { close, power_loss, set_disk_fault, start, write_bytes }

with scenarios

const token = "0123456789abcdef0123456789abcdef"

fn with_server(scenario: fn()) {
  scenarios.run(main, settings: ["DESK_TOKENS=lan:{token}", "--desk", "127.0.0.1:8090"], scenario)
}

// Sends a line on the named connection, which stays open. Returns the reply, which is empty if
// there wasn't one.
fn send(connection: Str, line: Str) -> Text {
  write_bytes(connection, "{line}\n", 10s).bytes().utf8_lossy().trim_end()
}

// Signs in on a new connection for one command.
fn from_desk(line: Str, connection: Str = "desk") -> Text {
  signed_in = send(connection, "SIGNIN {token}")
  reply = if signed_in == "OK" { send(connection, line) } else { signed_in }
  close(connection)
  reply
}

test "nothing is run for a client that hasn't signed in" {
  with_server(() => {
    booking = "BOOK 7 2027-03-01 17:00 60 3"
    first_line = each(booking, "SIGNIN", "SIGNIN lan", "SIGNIN {token}0")
    reply = write_bytes("stranger", "{first_line}\n{booking}\n", 1s)
    expect reply.bytes() == "ERR denied\n"
    expect reply.is_closed()
    expect from_desk(booking) == "OK"
  })
}

test "a booking survives a power failure" {
  with_server(() => {
    expect from_desk("BOOK 7 2027-03-01 15:00 60 3") == "ERR past"
    expect from_desk("BOOK 7 2027-03-01 17:00 60 3") == "OK"
    power_loss()
    start([])
    expect from_desk("BOOK 7 2027-03-01 17:30 60 4") == "ERR overlap"
  })
}

test "a booking that can't be saved isn't confirmed" {
  with_server(() => {
    set_disk_fault(:full)
    expect from_desk("BOOK 7 2027-03-01 17:00 60 3") == "ERR down"
    set_disk_fault(:ok)
    expect from_desk("BOOK 7 2027-03-01 17:00 60 3") == "OK"
  })
}

test "when desks book the same therapist at once, only one succeeds" {
  with_server(() => {
    replies = simulate(only: [], () => {
      tasks.map_index(3, i => from_desk("BOOK 7 2027-03-01 17:0{i} 60 3", "desk-{i}"))
    })

    expect replies.sorted() == ["ERR overlap", "ERR overlap", "OK"]
  })
}

test "a line that isn't a command closes the connection, and the lines after it aren't run" {
  with_server(() => {
    expect send("lost", "SIGNIN {token}") == "OK"
    reply = write_bytes("lost", "HELLO\nBOOK 7 2027-03-01 17:00 60 3\n", 1s)
    expect reply.bytes() == "ERR unknown\n"
    expect reply.is_closed()
    expect from_desk("BOOK 7 2027-03-01 17:00 60 3") == "OK"
  })
}

test "the desk cancels and moves appointments, and a refused move changes nothing" {
  with_server(() => {
    for clock in ["17:00", "18:00", "19:00"] {
      expect from_desk("BOOK 7 2027-03-01 {clock} 60 3") == "OK"
    }

    expect from_desk("CANCEL 7 2027-03-01 17:00") == "OK"
    expect from_desk("MOVE 7 2027-03-01 17:00 8 2027-03-01 17:00 60 3") == "ERR canceled"
    expect from_desk("MOVE 7 2027-03-01 18:00 7 2027-03-01 18:30 60 3") == "ERR overlap"
    expect from_desk("MOVE 7 2027-03-01 19:00 7 2027-03-01 19:00 90 4") == "OK"
    expect from_desk("LIST 7 2027-03-01")
      == "OK 3\n17:00 60 3 canceled\n18:00 60 3 booked\n19:00 90 4 booked"
  })
}

// This runs many times, with a crash, a power loss or a bad disk at each write in turn.
test "whatever fails, a move happens whole or not at all, and a confirmed one is kept" {
  with_server(() => {
    expect from_desk("BOOK 7 2027-03-01 17:00 60 3") == "OK"
    reply = simulate(() => from_desk("MOVE 7 2027-03-01 17:00 7 2027-03-01 17:30 60 4"))

    day = from_desk("LIST 7 2027-03-01")
    was_saved = day == "OK 2\n17:00 60 3 canceled\n17:30 60 4 booked"
    was_dropped = day == "OK 1\n17:00 60 3 booked"
    expect was_saved or (was_dropped and reply != "OK")
  })
}

test "the desk registers a speaker, and reads what it would say" {
  with_server(() => {
    expect from_desk("BOOK 7 2027-03-01 16:25 60 3") == "OK"
    expect from_desk("HEAR 7 3") == "ERR no_speaker"
    expect from_desk("SPEAKER 7 21 0-41") == "OK"
    expect from_desk("HEAR 7 2")
      == "OK mời bạn đến phòng ba lúc bốn giờ hai mươi lăm phút chiều nay"
    expect from_desk("SPEAKER 7 13 0-41") == "OK partial"
    expect from_desk("HEAR 7 3") == "OK còn hai lăm phút nữa hẹn bốn giờ hai lăm chiều phòng ba"
    expect from_desk("SPEAKER 7 21 0-15,17-41") == "OK partial"
    expect from_desk("HEAR 7 3") == "ERR cannot_say"
  })
}
