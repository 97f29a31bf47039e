// What's kept through crashes, power failures and bad disks, and what the desk is told meanwhile.
import tasks
import server/scenarios { power_loss, set_disk_fault, start, wait }
import ./clients { from_desk, hear, lines_of, with_server }
import ./fixtures {
  at_half_past_four, at_six, book_evening, book_sick_day, book_three_tomorrow, new_customer,
  sick_day, three_tomorrow,
}

with scenarios

test "a booking survives a power failure" {
  with_server(() => {
    expect from_desk("BOOK 7 2027-03-01 15:00 60 3") == "ERR past"
    expect from_desk("BOOK 7 2027-03-01 17:00 60 3") == "OK"
    power_loss()
    start([])
    expect from_desk("BOOK 7 2027-03-01 17:30 60 4") == "ERR overlap"
  })
}

test "a booking that can't be saved isn't confirmed" {
  with_server(() => {
    set_disk_fault(:full)
    expect from_desk("BOOK 7 2027-03-01 17:00 60 3") == "ERR down"
    set_disk_fault(:ok)
    expect from_desk("BOOK 7 2027-03-01 17:00 60 3") == "OK"
  })
}

test "a repeated press doesn't announce what's been canceled, even after a power failure" {
  with_server(() => {
    book_evening()
    expect hear(7, 1) == at_half_past_four
    expect from_desk("CANCEL 7 2027-03-01 16:30") == "OK"
    expect hear(7, 1) == at_six
    power_loss()
    start([])
    expect hear(7, 1) == at_six
  })
}

test "a speaker isn't kept waiting by a slow disk, and hears only what's saved" {
  with_server(() => {
    book_evening()
    set_disk_fault(:slow(3s))
    (reply, heard) = tasks.all(
      () => from_desk("CANCEL 7 2027-03-01 16:30"),
      () => {
        wait(1s)
        hear(7, 1)
      },
    )
    expect reply == "OK" and heard == at_half_past_four
    expect hear(7, 1) == at_six
  })
}

// This runs many times, with a crash, a power loss or a bad disk at each write in turn.
test "whatever fails, a move happens whole or not at all, and a confirmed one is kept" {
  with_server(() => {
    expect from_desk("BOOK 7 2027-03-01 17:00 60 3") == "OK"
    reply = simulate(() => from_desk("MOVE 7 2027-03-01 17:00 7 2027-03-01 17:30 60 4"))

    day = from_desk("LIST 7 2027-03-01")
    was_saved = day == "OK 2\n17:00 60 3 canceled\n17:30 60 4 booked"
    was_dropped = day == "OK 1\n17:00 60 3 booked"
    expect was_saved or (was_dropped and reply != "OK")
  })
}

// This runs many times, with a crash, a power loss or a bad disk at each write in turn.
test "whatever fails, OFF cancels all or nothing, and a confirmed one is kept" {
  with_server(() => {
    book_sick_day()
    reply = simulate(() => from_desk("OFF 7 2027-03-01 00:00"))

    day = from_desk("LIST 7 2027-03-01")
    was_saved = day == lines_of(canceled: sick_day)
    was_dropped = day == lines_of(booked: sick_day)
    expect if reply.starts_with("OK") {
      was_saved and reply == day
    } else {
      was_saved or was_dropped
    }
  })
}

// This runs many times, with a crash, a power loss or a bad disk at each write in turn.
test "whatever fails, a change and its reference are saved together" {
  with_server(() => {
    book_three_tomorrow()
    off = "REF sick OFF 7 2027-03-02 00:00"
    to_phone = lines_of(canceled: three_tomorrow)
    reply = simulate(() => from_desk(off))
    if reply.starts_with("OK") {
      expect reply == to_phone
    } else {
      expect from_desk(off) == to_phone
    }

    expect from_desk(new_customer) == "OK"
    power_loss()
    start([])
    expect from_desk(off) == to_phone
    expect from_desk("LIST 7 2027-03-02").ends_with("\n14:00 30 9 booked")
  })
}

// Sends the line twice while the disk is bad, in each of three ways, and again once it's well.
// That last try gets `as_new` if the disk lost the first, and `as_repeat` if it was only slow.
// Therapist 7's LIST of `date` has to go from what it is now to `listed`.
fn expect_repeat_settles(line: Str, as_new: Str, as_repeat: Str, date: Str, listed: Str) {
  list = "LIST 7 {date}"
  unchanged = from_desk(list)
  cases: List<(scenarios.DiskFault, Text, Text)> = [
    (:slow(60s), "", as_repeat),
    (:error, "ERR down", as_new),
    (:full, "ERR down", as_new),
  ]
  (fault, unconfirmed, settled) = each(cases)
  set_disk_fault(fault)
  expect from_desk(line) == unconfirmed
  expect from_desk(list) == unchanged
  expect from_desk(line) == unconfirmed  // It mustn't get `as_repeat` while the first may be lost.

  set_disk_fault(:ok)
  wait(1m)
  expect from_desk(line) == settled
  power_loss()
  start([])
  expect from_desk(list) == listed
}

test "a change that wasn't confirmed is settled by sending it again, and not by LIST alone" {
  with_server(() => {
    expect from_desk("BOOK 7 2027-03-01 17:00 60 3") == "OK"
    expect from_desk("LIST 7 2027-03-01") == "OK 1\n17:00 60 3 booked"
    expect_repeat_settles(
      "MOVE 7 2027-03-01 17:00 7 2027-03-01 17:30 60 4",
      as_new: "OK",
      as_repeat: "ERR canceled",
      date: "2027-03-01",
      listed: "OK 2\n17:00 60 3 canceled\n17:30 60 4 booked",
    )
  })
}

test "without a reference, the repeat of an unconfirmed OFF may list nobody to phone" {
  with_server(() => {
    book_sick_day()
    expect from_desk("LIST 7 2027-03-01") == lines_of(booked: sick_day)
    all_four = lines_of(canceled: sick_day)
    expect_repeat_settles(
      "OFF 7 2027-03-01 00:00",
      as_new: all_four,
      as_repeat: "OK 0",
      date: "2027-03-01",
      listed: all_four,
    )
  })
}

test "a repeat isn't confirmed while its first try may still be lost" {
  with_server(() => {
    book_three_tomorrow()
    all_three = lines_of(canceled: three_tomorrow)
    expect_repeat_settles(
      "REF sick OFF 7 2027-03-02 00:00",
      as_new: all_three,
      as_repeat: all_three,
      date: "2027-03-02",
      listed: all_three,
    )
  })
}
