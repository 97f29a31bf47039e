// Starting and stopping. The scenes of every other subject are in scenes/.
import io
import server/scenarios { checkpoint, main_host, run_command, send_sigterm, start }
import ./scenes/clients { from_desk, lines_of, send, token, with_server }
import ./scenes/fixtures { book_three_tomorrow, move_and_cancel, move_to_nine, three_tomorrow }

with scenarios

test "with DATA_THERE=1, the server starts only on the folder that an earlier start wrote" {
  with_server(() => {
    book_three_tomorrow()
    send_sigterm()
    main_host().run_function(() => io.make_folders("empty"))

    // A refused start mustn't leave anything that the next one takes for a schedule.
    for folder in ["missing", "missing", "empty", "empty"] {
      refused =
        run_command("DATA_THERE=1 --listen 127.0.0.1:7000 --desk 127.0.0.1:8090 --data {folder}")
      expect refused.exit_code == 2 and refused.stdout == ""
      expect refused.stderr.contains("DATA_THERE")
    }

    start(["DATA_THERE=1"])
    expect from_desk("LIST 7 2027-03-02") == lines_of(booked: three_tomorrow)
  })
}

test "a copy of the data folder is a backup, with its references" {
  with_server(() => {
    move_and_cancel()
    main_host().run_function(() => {
      io.make_folders("backup")
      for name in io.list_names("data") { io.save("backup/{name}", io.read("data/{name}")) }
    })

    expect from_desk("BOOK 9 2027-03-02 20:00 60 3") == "OK"
    send_sigterm()
    start([
      "DATA_THERE=1", "--listen", "127.0.0.1:7000", "--desk", "127.0.0.1:8090", "--data", "backup",
    ])
    expect from_desk("LIST 9 2027-03-02") == "OK 1\n09:00 60 3 canceled"
    expect from_desk(move_to_nine) == "OK"
  })
}

test "a shutdown doesn't wait for an idle desk" {
  with_server(() => {
    expect send("desk", "SIGNIN {token}") == "OK"
    since = checkpoint()
    send_sigterm()
    expect since.exit_codes() == [0] and checkpoint().at - since.at < 1000
  })
}
