// Lines that begin with REF, and their repeats.
import tasks
import server/scenarios { power_loss, start, write_bytes }
import ./clients { expect_words, from_desk, lines_of, send, set_clock, token, with_server }
import ./fixtures {
  book_three_tomorrow, move_and_cancel, move_to_nine, new_customer, three_tomorrow,
}

with scenarios

test "a repeated CANCEL leaves the customer that another desk has booked since" {
  with_server(() => {
    book_three_tomorrow()
    cancel = "CANCEL 7 2027-03-02 14:00"
    expect from_desk("REF a-1 {cancel}") == "OK"
    expect from_desk(new_customer, "other") == "OK"
    expect from_desk("REF a-1 {cancel}") == "OK"
    expect from_desk("LIST 7 2027-03-02") == lines_of(["09:00 60 3", "12:00 60 4", "14:00 30 9"])

    // A bare line can't show that it's a repeat.
    expect from_desk(cancel) == "OK"
    expect from_desk("LIST 7 2027-03-02") == lines_of(three_tomorrow[..2], ["14:00 30 9"])
  })
}

test "a repeated OFF lists the same customers to phone, and cancels no more" {
  with_server(() => {
    book_three_tomorrow()
    expect from_desk("CANCEL 7 2027-03-02 09:00") == "OK"
    off = "REF sick OFF 7 2027-03-02 00:00"
    to_phone = "OK 2\n12:00 60 4 canceled\n14:00 60 25 canceled"
    expect from_desk(off) == to_phone
    expect from_desk(new_customer) == "OK"
    power_loss()
    start([])
    expect from_desk(off) == to_phone
    set_clock("14:00:00", "2027-03-05")
    expect from_desk(off) == to_phone
    expect from_desk("LIST 7 2027-03-02")
      == "OK 3\n09:00 60 3 canceled\n12:00 60 4 canceled\n14:00 30 9 booked"
  })
}

test "a repeated BOOK doesn't book an absent therapist again, unless it was refused" {
  with_server(() => {
    book_three_tomorrow()
    book = "BOOK 7 2027-03-02 16:00 60 3"
    for _ in 0..2 { expect from_desk("REF b {book}") == "OK" }
    expect from_desk("REF B {book}") == "ERR overlap"

    all_four = lines_of(canceled: ["09:00 60 3", "12:00 60 4", "14:00 60 25", "16:00 60 3"])
    expect from_desk("OFF 7 2027-03-02 00:00") == all_four
    expect from_desk("REF b {book}") == "OK"
    expect from_desk("LIST 7 2027-03-02") == all_four
    expect from_desk("REF B {book}") == "OK"
    expect from_desk("LIST 7 2027-03-02").ends_with("\n16:00 60 3 booked")
  })
}

test "a repeated MOVE doesn't book again what has been canceled since" {
  with_server(() => {
    move_and_cancel()
    expect from_desk(move_to_nine) == "OK"
    for who in 8..=9 {
      expect from_desk("LIST {who} 2027-03-02") == "OK 1\n09:00 60 3 canceled"
    }
  })
}

test "a reference is good for just its own command and values" {
  with_server(() => {
    book_three_tomorrow()
    expect from_desk("REF c SPEAKER 7 12 0-41") == "OK partial"
    expect from_desk("SPEAKER 7 30 0-41") == "OK"

    // These share one connection, which stays open.
    expect send("open", "SIGNIN {token}") == "OK"
    cancel = "CANCEL 7 2027-03-02 09:00"
    expect send("open", "REF c SPEAKER 7 12 0-41") == "OK partial"
    expect send("open", "REF c SPEAKER 7 13 0-41") == "ERR reused"
    expect send("open", "REF c SPEAKER 7 12 0-40") == "ERR reused"
    expect send("open", "REF c {cancel}") == "ERR reused"
    expect send("open", "REF c CANCEL 0 2027-03-02 09:00") == "ERR invalid"
    expect send("open", "REF c_1 {cancel}") == "ERR invalid"
    expect send("open", "REF {"c".repeat(65)} {cancel}") == "ERR invalid"
    expect send("open", "REF  c SPEAKER 07 12 21-41,0-20") == "OK partial"

    reply = write_bytes("open", each("REF d LIST 7 2027-03-02\n", "REF d\n", "REF c\n"), 1s)
    expect reply.bytes() == "ERR unknown\n"
    expect reply.is_closed()
    expect from_desk("LIST 7 2027-03-02") == lines_of(booked: three_tomorrow)
    expect_words(1, "lịch hẹn tiếp theo của bạn là lúc chín giờ sáng mai ở phòng ba")
  })
}

test "an OFF that cancels nothing still saves its reference" {
  with_server(() => {
    off = "REF sick OFF 7 2027-03-02 00:00"
    expect from_desk(off) == "OK 0"
    expect from_desk(new_customer) == "OK"
    expect from_desk(off) == "OK 0"
    expect from_desk("LIST 7 2027-03-02") == "OK 1\n14:00 30 9 booked"
  })
}

test "when desks use one reference at once, just one change is made" {
  with_server(() => {
    book_three_tomorrow()
    lines = ["OFF 7 2027-03-02 12:00", "OFF 7 2027-03-02 12:00", "CANCEL 7 2027-03-02 14:00"]
    replies = simulate(only: [], () => {
      tasks.map_index(3, i => from_desk("REF same {lines[i]}", "desk-{i}"))
    })

    day = from_desk("LIST 7 2027-03-02")
    if replies[2] == "OK" {
      expect replies == ["ERR reused", "ERR reused", "OK"]
      expect day == lines_of(three_tomorrow[..2], three_tomorrow[2..])
    } else {
      to_phone = lines_of(canceled: three_tomorrow[1..])
      expect replies == [to_phone, to_phone, "ERR reused"]
      expect day == lines_of(three_tomorrow[..1], three_tomorrow[1..])
    }
  })
}

test "a reference is kept until 10,000 more are saved, whatever the clock says" {
  with_server(() => {
    book_three_tomorrow()
    first = "REF first CANCEL 7 2027-03-02 09:00"
    expect from_desk(first) == "OK"
    expect send("busy", "SIGNIN {token}") == "OK"
    for batch in 0..99 {
      lines = List.filled_by(101, at => "REF n{101 * batch + at} OFF 8 2027-03-02 00:00\n")
      expect write_bytes("busy", lines.join(""), 10s).bytes() == "OK 0\n".repeat(101)
    }

    // None of these saves a reference, or renews one.
    set_clock("14:00:00", "2028-03-01")
    expect from_desk("OFF 8 2027-03-02 00:00") == "OK 0"
    expect from_desk("REF refused CANCEL 8 2027-03-02 09:00") == "ERR missing"
    expect from_desk("REF n1 OFF 8 2027-03-02 00:00") == "OK 0"
    expect from_desk(first) == "OK"

    power_loss()
    start([])
    expect from_desk(first) == "OK"
    expect from_desk("REF last OFF 8 2027-03-02 00:00") == "OK 0"
    expect from_desk(first) == "ERR canceled"
    expect from_desk("REF n0 OFF 9 2027-03-02 00:00") == "ERR reused"
  })
}
