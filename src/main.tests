// These tests run the real main on a simulated network, disk and clock. Each starts on 2027-03-01,
// just after 16:00 in Vietnam.
import tasks
import server/scenarios { power_loss, set_disk_fault, start, write_bytes }

with scenarios

fn with_server(scenario: fn()) {
  scenarios.run(main, settings: ["--desk", "127.0.0.1:8090"], scenario)
}

// Sends a line on the named connection, which stays open. Returns the reply, which is empty if
// there wasn't one.
fn send(connection: Str, line: Str) -> Text {
  write_bytes(connection, "{line}\n", 10s).bytes().utf8_lossy().trim_end()
}

test "a booking survives a power failure" {
  with_server(() => {
    expect send("before", "BOOK 7 2027-03-01 15:00 60 3") == "ERR past"
    expect send("before", "BOOK 7 2027-03-01 17:00 60 3") == "OK"
    power_loss()
    start([])
    expect send("after", "BOOK 7 2027-03-01 17:30 60 4") == "ERR overlap"
  })
}

test "a booking that can't be saved isn't confirmed" {
  with_server(() => {
    set_disk_fault(:full)
    expect send("first", "BOOK 7 2027-03-01 17:00 60 3") == "ERR down"
    set_disk_fault(:ok)
    expect send("second", "BOOK 7 2027-03-01 17:00 60 3") == "OK"
  })
}

test "when desks book the same therapist at once, only one succeeds" {
  with_server(() => {
    replies = simulate(only: [], () => {
      tasks.map_index(3, i => send("desk-{i}", "BOOK 7 2027-03-01 17:0{i} 60 3"))
    })

    expect replies.sorted() == ["ERR overlap", "ERR overlap", "OK"]
  })
}

test "a line that isn't a command closes the connection, and the lines after it aren't run" {
  with_server(() => {
    reply = write_bytes("stranger", "HELLO\nBOOK 7 2027-03-01 17:00 60 3\n", 1s)
    expect reply.bytes() == "ERR unknown\n"
    expect reply.is_closed()
    expect send("desk", "BOOK 7 2027-03-01 17:00 60 3") == "OK"
  })
}
