// Button 4, which reads the day in parts.
import tasks
import server/scenarios { power_loss, start }
import ./clients {
  exchange, expect_reading, from_desk, hear_part, hear_parts, set_clock, with_server,
}
import ./fixtures { book_whole_day, five_on, nine_to_ten, one_tomorrow, three_left, two_thirty_on }

with scenarios

const until_ten = "bạn đang có hẹn ở phòng ba đến mười giờ sáng nay"
const eleven_on = "hẹn lúc mười một giờ trưa phòng hai đến mười hai giờ trưa"

// Hears the summary and the part for 09:00 after `book_whole_day`, and returns the next marker.
fn hear_until_nine() -> u64 {
  (words, marker) = hear_part(hear_part(0).1)
  expect words == nine_to_ten
  marker
}

test "button 4 reads a summary, and then each of the day's appointments" {
  with_server(() => {
    book_whole_day(space: 30)
    expect_reading([
      "bạn còn ba hẹn đến sáu giờ ba mươi phút tối nay",
      "hẹn lúc chín giờ sáng nay ở phòng ba đến mười giờ sáng nay",
      "hẹn lúc hai giờ ba mươi phút chiều nay ở phòng hai mươi lăm đến ba giờ ba mươi phút chiều nay",
      "hẹn lúc năm giờ chiều nay ở phòng bốn đến sáu giờ ba mươi phút tối nay",
    ])
  })
}

test "an appointment under way is read first, and alone for its first 15 minutes" {
  with_server(() => {
    book_whole_day()
    set_clock("08:59:00")
    (_, marker) = hear_part(0)
    for clock in ["09:00:00", "09:14:59"] {
      set_clock(clock)
      expect hear_part(marker) == (until_ten, 0)
      expect_reading([until_ten])
    }

    set_clock("09:15:00")
    expect_reading([
      until_ten,
      "bạn còn hai hẹn đến sáu giờ ba mươi phút tối nay",
      two_thirty_on,
      five_on,
    ])
  })
}

test "once today is done, button 4 reads tomorrow, and then says that there's no more" {
  with_server(() => {
    book_whole_day()
    set_clock("18:30:00")
    expect_reading([one_tomorrow, "hẹn tám giờ sáng mai phòng mười một đến chín giờ sáng mai"])
    set_clock("10:00:00", "2027-03-02")
    expect_reading(["hôm nay và ngày mai không còn lịch hẹn nào nữa"])
  })
}

test "an end isn't said if it's at the midnight that ends tomorrow" {
  with_server(() => {
    book_whole_day()
    expect from_desk("SPEAKER 8 30 0-41") == "OK"
    expect from_desk("BOOK 8 2027-03-02 23:00 60 5") == "OK"
    expect_reading(
      ["mai bạn còn một hẹn", "hẹn lúc mười một giờ đêm mai ở phòng năm"],
      therapist: 8,
    )
  })
}

test "a therapist with no speaker has no reading" {
  with_server(() => {
    book_whole_day()
    expect from_desk("HEAR 9 4") == "ERR no_speaker"
    press = concat(["P\x04\0\x09\x01\x02", each(0, hear_part(0).1).be_bytes()])
    expect exchange(press) == ['R', 4, 0, 9, 1, 2, 2, 0, 0, 0, 0, 0, 0, 0, 0]
  })
}

test "a reading of tomorrow goes on after midnight, as today's" {
  with_server(() => {
    book_whole_day()
    set_clock("23:59:00")
    (summary, marker) = hear_part(0)
    expect summary == one_tomorrow
    set_clock("00:00:00", "2027-03-02")
    expect hear_parts(marker) == ["hẹn lúc tám giờ sáng phòng mười một đến chín giờ sáng"]
  })
}

test "a booking in mid-reading is told only if it starts after the last one told" {
  with_server(() => {
    book_whole_day()
    marker = hear_until_nine()
    expect from_desk("CANCEL 7 2027-03-01 14:30") == "OK"
    expect from_desk("BOOK 7 2027-03-01 08:30 20 1") == "OK"
    expect from_desk("BOOK 7 2027-03-01 11:00 60 2") == "OK"
    expect hear_parts(marker) == [eleven_on, five_on]
  })
}

test "a reading ends in silence if the rest of its day is canceled" {
  with_server(() => {
    book_whole_day()
    marker = hear_until_nine()
    for clock in ["14:30", "17:00"] { expect from_desk("CANCEL 7 2027-03-01 {clock}") == "OK" }
    expect hear_part(marker) == ("", 0)
  })
}

test "a repeated marker gets the same part, also after a restart" {
  with_server(() => {
    book_whole_day()
    (_, marker) = hear_part(0)
    first = hear_part(marker)
    expect first.0 == nine_to_ten
    expect hear_part(marker) == first
    power_loss()
    start([])
    expect hear_part(marker) == first
  })
}

test "a made-up marker gets a true part or nothing" (made_up: u64, nudge: i16) {
  with_server(() => {
    book_whole_day()
    true_parts: List<Text> = [
      "",
      three_left,
      nine_to_ten,
      two_thirty_on,
      five_on,
      one_tomorrow,
      "hẹn tám giờ sáng mai phòng mười một đến chín giờ sáng mai",
    ]

    // Few random markers name today or tomorrow, as those near a real one do.
    for marker in [made_up, u64(Int(hear_part(0).1) + nudge / 4)] {
      expect hear_parts(marker).all(words => true_parts.has(words))
    }
  })
}

test "speakers that read the day during a move hear the old time or the new, once" {
  with_server(() => {
    book_whole_day()
    marker = hear_until_nine()
    (reply, heard) = simulate(
      only: [],
      () => tasks.all(
        () => from_desk("MOVE 7 2027-03-01 14:30 7 2027-03-01 11:00 60 2"),
        () => tasks.map_index(2, i => hear_parts(marker, speaker: "speaker-{i}")),
      ),
    )
    expect reply == "OK"
    expect heard.all(parts => parts == [two_thirty_on, five_on] or parts == [eleven_on, five_on])
    expect hear_parts(marker) == [eleven_on, five_on]
  })
}
