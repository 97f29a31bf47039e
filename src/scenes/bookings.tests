// BOOK, CANCEL, MOVE and LIST.
import tasks
import server/scenarios
import ./clients { expect_words, from_desk, lines_of, set_clock, with_server }
import ./fixtures { book_three_tomorrow, three_tomorrow }

with scenarios

test "the desk cancels and moves appointments, and a refused move changes nothing" {
  with_server(() => {
    for clock in ["17:00", "18:00", "19:00"] {
      expect from_desk("BOOK 7 2027-03-01 {clock} 60 3") == "OK"
    }

    expect from_desk("CANCEL 7 2027-03-01 17:00") == "OK"
    expect from_desk("MOVE 7 2027-03-01 17:00 8 2027-03-01 17:00 60 3") == "ERR canceled"
    expect from_desk("MOVE 7 2027-03-01 18:00 7 2027-03-01 18:30 60 3") == "ERR overlap"
    expect from_desk("MOVE 7 2027-03-01 19:00 7 2027-03-01 19:00 90 4") == "OK"
    expect from_desk("LIST 7 2027-03-01")
      == "OK 3\n17:00 60 3 canceled\n18:00 60 3 booked\n19:00 90 4 booked"
  })
}

test "yesterday's appointment can't be canceled or moved, but today's no-show can" {
  with_server(() => {
    set_clock("08:00:00")
    for date in ["2027-03-01", "2027-03-02"] {
      expect from_desk("BOOK 8 {date} 09:00 60 3") == "OK"
    }

    set_clock("08:00:00", "2027-03-02")
    expect from_desk("CANCEL 8 2027-03-01 09:00") == "ERR past"
    for clock in ["09:30", "11:00"] {  // The first would overlap, and the second is free.
      expect from_desk("MOVE 8 2027-03-01 09:00 8 2027-03-02 {clock} 60 3") == "ERR past"
    }

    for date in ["2027-03-01", "2027-03-02"] {
      expect from_desk("LIST 8 {date}") == "OK 1\n09:00 60 3 booked"
    }

    expect from_desk("CANCEL 8 2027-03-01 10:00") == "ERR missing"
    set_clock("23:59:00", "2027-03-02")
    expect from_desk("CANCEL 8 2027-03-02 09:00") == "OK"
    set_clock("08:00:00", "2027-03-03")
    expect from_desk("CANCEL 8 2027-03-02 09:00") == "ERR canceled"
    expect from_desk("MOVE 8 2027-03-02 09:00 8 2027-03-03 09:00 60 3") == "ERR canceled"
  })
}

test "an appointment that ends at midnight is yesterday's, and one that ends after it is today's" {
  with_server(() => {
    expect from_desk("BOOK 9 2027-03-01 23:00 60 3") == "OK"
    for who in 10..=11 { expect from_desk("BOOK {who} 2027-03-01 23:00 61 3") == "OK" }
    set_clock("00:00:00", "2027-03-02")
    expect from_desk("CANCEL 9 2027-03-01 23:00") == "ERR past"
    set_clock("12:00:00", "2027-03-02")
    expect from_desk("CANCEL 10 2027-03-01 23:00") == "OK"
    expect from_desk("MOVE 11 2027-03-01 23:00 11 2027-03-02 13:00 60 3") == "OK"
  })
}

test "an appointment may run on from a leap day, which only a leap year has" {
  with_server(() => {
    expect from_desk("BOOK 8 2028-02-29 23:30 60 3") == "OK"
    expect from_desk("BOOK 8 2028-03-01 00:15 30 3") == "ERR overlap"
    expect from_desk("BOOK 8 2028-03-01 00:30 30 3") == "OK"
    expect from_desk("LIST 8 2028-03-01") == "OK 1\n00:30 30 3 booked"
    expect from_desk("BOOK 8 2029-02-29 09:00 60 3") == "ERR invalid"
  })
}

test "a booking made while the clock is a year ahead erases nothing" {
  with_server(() => {
    book_three_tomorrow()
    set_clock("14:05:00", "2028-03-01")
    expect from_desk("BOOK 7 2028-03-02 11:00 60 3") == "OK"
    set_clock("14:10:00")
    expect from_desk("LIST 7 2027-03-02") == lines_of(booked: three_tomorrow)
    expect_words(1, "lịch hẹn tiếp theo của bạn là lúc chín giờ sáng mai ở phòng ba")
  })
}

test "when desks book the same therapist at once, only one succeeds" {
  with_server(() => {
    replies = simulate(only: [], () => {
      tasks.map_index(3, i => from_desk("BOOK 7 2027-03-01 17:0{i} 60 3", "desk-{i}"))
    })

    expect replies.sorted() == ["ERR overlap", "ERR overlap", "OK"]
  })
}
