// OFF, which cancels the rest of a therapist's day.
import tasks
import server/scenarios { power_loss, start, write_bytes }
import ./clients {
  expect_reading, expect_words, from_desk, hear_part, lines_of, send, set_clock, token, with_server,
}
import ./fixtures { book_sick_day, one_tomorrow, sick_day }

with scenarios

test "OFF cancels a therapist's whole day, lists it, and touches nobody else's" {
  with_server(() => {
    book_sick_day()
    all_four = """
      OK 4
      09:00 60 3 canceled
      14:30 60 25 canceled
      17:00 90 4 canceled
      23:30 60 6 canceled
      """
    expect from_desk("OFF 7 2027-03-01 00:00") == all_four
    expect from_desk("LIST 7 2027-03-01") == all_four
    power_loss()
    start([])
    expect from_desk("LIST 7 2027-03-01") == all_four
    expect from_desk("LIST 8 2027-03-01") == "OK 1\n14:30 60 25 booked"
    expect_words(1, "lịch hẹn tiếp theo của bạn là lúc tám giờ sáng mai ở phòng mười một")
  })
}

test "OFF cancels what starts at its time or after, and keeps what began earlier" {
  with_server(() => {
    book_sick_day()
    (clock, kept) = each(("14:30", 1), ("14:31", 2))
    expect from_desk("OFF 7 2027-03-01 {clock}") == lines_of(canceled: sick_day[kept..])
    expect from_desk("LIST 7 2027-03-01") == lines_of(sick_day[..kept], sick_day[kept..])
  })
}

test "OFF lists only what it canceled itself, and needs no speaker" {
  with_server(() => {
    book_sick_day()
    expect from_desk("CANCEL 7 2027-03-01 17:00") == "OK"
    expect from_desk("OFF 7 2027-03-01 12:00") == "OK 2\n14:30 60 25 canceled\n23:30 60 6 canceled"
    expect from_desk("OFF 7 2027-03-01 12:00") == "OK 0"
    expect from_desk("OFF 9 2027-03-01 00:00") == "OK 0"
    expect from_desk("OFF 8 2027-03-01 00:00") == "OK 1\n14:30 60 25 canceled"
  })
}

test "a late OFF cancels what's over or under way, unless it began before the time given" {
  with_server(() => {
    book_sick_day()
    set_clock("15:00:00")
    (clock, kept, words) = each(
      ("09:00", 0, "mời bạn đến phòng mười một lúc tám giờ sáng mai"),
      ("15:00", 2, "bạn đang có hẹn ở phòng hai mươi lăm đến ba giờ ba mươi phút chiều nay"),
    )
    expect from_desk("OFF 7 2027-03-01 {clock}") == lines_of(canceled: sick_day[kept..])
    expect_words(2, words)
  })
}

test "OFF keeps an appointment that runs into its date, and doesn't block the day" {
  with_server(() => {
    book_sick_day()
    expect from_desk("OFF 7 2027-03-02 00:00") == "OK 1\n08:00 60 11 canceled"
    expect from_desk("LIST 7 2027-03-01") == lines_of(booked: sick_day)
    expect from_desk("BOOK 7 2027-03-02 08:00 30 2") == "OK"
  })
}

test "an OFF that's mistyped, or from a stranger, cancels nothing" {
  with_server(() => {
    book_sick_day()
    for details in ["0 2027-03-01 09:00", "7 2027-04-31 09:00", "7 2027-03-01 24:00"] {
      expect from_desk("OFF {details}") == "ERR invalid"
    }

    expect send("lost", "SIGNIN {token}") == "OK"
    reply = write_bytes("lost", "OFF 7 2027-03-01\n", 1s)
    expect reply.bytes() == "ERR unknown\n"
    expect reply.is_closed()
    expect send("stranger", "OFF 7 2027-03-01 00:00") == "ERR denied"
    expect from_desk("LIST 7 2027-03-01") == lines_of(booked: sick_day)
  })
}

test "OFF is refused whole if it would cancel an appointment that ended before today" {
  with_server(() => {
    book_sick_day()
    set_clock("00:00:00", "2027-03-02")
    for clock in ["00:00", "17:00"] { expect from_desk("OFF 7 2027-03-01 {clock}") == "ERR past" }
    expect from_desk("LIST 7 2027-03-01") == lines_of(booked: sick_day)

    // An earlier date is no reason by itself.
    expect from_desk("OFF 7 2027-03-01 17:01") == "OK 1\n23:30 60 6 canceled"
    expect from_desk("OFF 7 2027-02-28 00:00") == "OK 0"
  })
}

test "a reading ends in silence after OFF, and the next one has what's left" {
  with_server(() => {
    book_sick_day()
    (words, marker) = hear_part(hear_part(0).1)
    expect words == "hẹn lúc chín giờ sáng nay ở phòng ba đến mười giờ sáng nay"
    expect from_desk("OFF 7 2027-03-01 12:00") == lines_of(canceled: sick_day[1..])
    expect hear_part(marker) == ("", 0)
    expect_reading(["bạn còn một hẹn đến mười giờ sáng nay", words])
  })
}

test "when desks act at once, each cancellation is reported to just one of them" {
  with_server(() => {
    book_sick_day()
    lines = ["OFF 7 2027-03-01 00:00", "OFF 7 2027-03-01 12:00", "CANCEL 7 2027-03-01 17:00"]
    replies = simulate(only: [], () => tasks.map_index(3, i => from_desk(lines[i], "desk-{i}")))

    var reported = replies[..2].flat_map(reply => reply.lines()[1..].map(line => Text(line)))
    if replies[2] == "OK" {
      reported.push("17:00 90 4 canceled")
    } else {
      expect replies[2] == "ERR canceled"
    }

    expect reported.sorted() == sick_day.map(it => "{it} canceled")
    expect from_desk("LIST 7 2027-03-01") == lines_of(canceled: sick_day)
  })
}

test "speakers that ask during an OFF hear the whole day or none of it" {
  with_server(() => {
    book_sick_day()
    four_left = "bạn còn bốn hẹn đến không giờ ba mươi phút sáng mai"
    expect hear_part(0).0 == four_left
    (reply, heard) = simulate(
      only: [],
      () => tasks.all(
        () => from_desk("OFF 7 2027-03-01 00:00"),
        () => tasks.map_index(2, i => List.filled_by(3, _ => hear_part(0, 7, "speaker-{i}").0)),
      ),
    )
    expect reply == lines_of(canceled: sick_day)
    expect heard.flatten().all(words => words == four_left or words == one_tomorrow)
    expect hear_part(0).0 == one_tomorrow
  })
}
