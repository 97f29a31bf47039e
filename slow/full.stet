// PROGRAM=tmp/main PORT=7000 stet run slow/full.stet
//
// Runs the built server on a schedule that has its full million appointments. The desk can't book
// the past, so this writes the data folder itself, which takes about a minute.
import exec
import io
import net
import settings
import tasks
import time
import server/rules
import server/saved_state
import /src/local_time { Minute, minutes_per_day }
import /src/schedule { Appointment, Therapist }
import /src/state { database }

const token: Literal = "0123456789abcdef0123456789abcdef"

// Therapists 8 and 9 have the two earliest, at `earliest`. The rest are those of therapists 10 to
// 65,535, from an hour later.
fn fill_schedule(folder: Path, earliest: Minute) {
  with saved_state.Store = database.open_in(folder) {
    // Changes that are made at once share a write to the disk.
    _ = tasks.map_index(200, task => {
      for at in 5000 * task..5000 * (task + 1) {
        therapist = if at < 2 { 8 + at } else { 10 + at % 65_526 }
        book_hour(therapist, if at < 2 { earliest } else { earliest + 60 * (1 + at / 65_526) })
      }
    })
  }
}

// Books it as if the desk had done so in time.
fn book_hour(therapist: Therapist, start: Minute) {
  database.change(rules.no_caller(), (state, tx) => {
    then = min(start, local_time.minute_of(tx.now))
    state.schedule.book(therapist, Appointment { start, length: 60, room: 1 }, then)
  })
}

fn date_of(minute: Minute) -> Text { time.format(Moment.from_seconds(60 * minute))[..10] }

fn check(desk: net.Conn, line: Str, expected: Str) {
  desk.add("{line}\n".bytes)
  var reply = ""
  while reply.count("\n") <= expected.count("\n") and "{expected}\n".starts_with(reply) {
    reply.add((desk.next() else panic("{line} got no reply")).utf8_lossy())
  }

  if reply != "{expected}\n" { panic("{line} got {reply}") }
}

fn check_full_schedule(folder: Path) {
  now = local_time.minute_of(Clock.now())
  earliest = now - 90 * minutes_per_day - 1
  fill_schedule(folder, earliest)

  program = Env.get("PROGRAM") else panic("PROGRAM isn't set")
  port = settings.port("PORT") else panic("PORT isn't set")
  address = "127.0.0.1:{port}"
  command =
    exec.any_program(program, ["--listen", address, "--desk", address, "--data", "{folder}"])
  start = exec.Start {
    output: :pipe,
    settings: [exec.EnvVar { name: "DESK_TOKENS", value: "desk:{token}" }],
  }

  :started(server) = exec.start(command, start) else panic("the server didn't start")
  if Exec.stream(server, :output)?.next() is none { panic("the server didn't start") }

  desk = net.connect("127.0.0.1", port)
  check(desk, "SIGNIN {token}", "OK")
  then = date_of(earliest)
  soon = date_of(now + 2 * minutes_per_day)

  check(desk, "BOOK 5 {soon} 09:00 60 1", "OK")
  check(desk, "LIST 8 {then}", "OK 0")
  check(desk, "LIST 9 {then}", "OK 1\n{local_time.clock_text(earliest)} 60 1 booked")
  check(desk, "MOVE 5 {soon} 09:00 5 {soon} 10:00 60 1", "OK")
  check(desk, "LIST 9 {then}", "OK 0")

  began = Clock.monotonic()
  for _ in 0..500 { check(desk, "BOOK 5 {soon} 11:00 60 1", "ERR full") }
  elapsed = Clock.monotonic() - began
  if elapsed > 5s { panic("500 searches for the earliest took {elapsed}") }

  check(desk, "MOVE 5 {soon} 10:00 5 {soon} 11:00 60 1", "ERR full")
  check(desk, "LIST 5 {soon}", "OK 2\n09:00 60 1 canceled\n10:00 60 1 booked")
  if exec.stop(server, :term, 10s) is not :exited(0) { panic("the server didn't stop cleanly") }
  Console.print("500 searches for the earliest took {elapsed}")
}

fn main() { io.with_temp_folder(folder => check_full_schedule(folder)) }
