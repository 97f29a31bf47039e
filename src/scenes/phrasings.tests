// What a speaker plays when it's short of space or clips.
import server/scenarios
import ./clients {
  exchange, expect_beep, expect_reading, expect_words, from_desk, hear, set_clock, with_server,
}
import ./fixtures {
  at_four, book_half_past_two, book_whole_day, five_on, nine_to_ten, three_left, two_thirty_on,
}

with scenarios

// It's 10:00, and therapist 7's only appointment is at 14:30 tomorrow.
fn book_tomorrow() {
  set_clock("10:00:00")
  expect from_desk("BOOK 7 2027-03-02 14:30 60 25") == "OK"
}

test "the desk registers a speaker, and reads what it would say" {
  with_server(() => {
    expect from_desk("BOOK 7 2027-03-01 16:25 60 3") == "OK"
    expect from_desk("HEAR 7 3") == "ERR no_speaker"
    expect from_desk("SPEAKER 7 21 0-41") == "OK"
    expect from_desk("HEAR 7 2")
      == "OK mời bạn đến phòng ba lúc bốn giờ hai mươi lăm phút chiều nay"
    expect from_desk("SPEAKER 7 13 0-41") == "OK partial"
    expect from_desk("HEAR 7 3") == "OK còn hai lăm phút nữa hẹn bốn giờ hai lăm chiều phòng ba"
    expect from_desk("SPEAKER 7 21 0-15,17-41") == "OK partial"
    expect from_desk("HEAR 7 3") == "ERR cannot_say"
  })
}

test "a late therapist with little space hears a briefer sentence, or none" {
  with_server(() => {
    book_half_past_two()
    set_clock("14:32:00")
    expect from_desk("SPEAKER 7 8 0-41") == "OK partial"
    expect hear(7, 1) == "đang có hẹn phòng ba đến ba giờ rưỡi chiều"
    expect from_desk("SPEAKER 7 7 0-41") == "OK partial"
    expect exchange(['P', 1, 0, 7, 0, 9]) == ['R', 1, 0, 7, 0, 9, 1]
  })
}

test "the break button says what button 1 says if the break's length doesn't fit" {
  with_server(() => {
    book_tomorrow()
    expect from_desk("SPEAKER 7 15 0-41") == "OK partial"
    expect_words(3, "còn hai tám tiếng rưỡi nữa hẹn hai giờ rưỡi chiều mai phòng hai lăm")
    expect from_desk("SPEAKER 7 12 0-41") == "OK partial"
    expect_words(3, "lịch hẹn tiếp theo lúc hai giờ rưỡi chiều mai phòng hai mươi lăm")
    expect from_desk("SPEAKER 7 9 0-41") == "OK partial"
    expect_words(3, "hẹn hai giờ rưỡi chiều mai phòng hai lăm")
    expect from_desk("SPEAKER 7 8 0-41") == "OK partial"
    for button in u8(1)..=3 { expect_beep(button) }
  })
}

test "the break button says what button 1 says if the break's length needs a missing clip" {
  with_server(() => {
    book_tomorrow()
    expect from_desk("SPEAKER 7 30 0-17,19-41") == "OK partial"  // It has no "tiếng".
    expect_words(
      3,
      "lịch hẹn tiếp theo của bạn là lúc hai giờ ba mươi phút chiều mai ở phòng hai mươi lăm",
    )
  })
}

test "during an appointment, the break button beeps rather than sound like a break" {
  with_server(() => {
    book_half_past_two()
    expect from_desk("BOOK 7 2027-03-01 16:00 45 15") == "OK"
    expect from_desk("SPEAKER 7 30 0-39,41") == "OK partial"  // It has no "đang có hẹn".
    for clock in ["14:30:00", "14:31:00", "14:44:00", "14:45:00", "15:29:00"] {
      set_clock(clock)
      expect_beep(3)
    }

    expect_words(1, at_four)
  })
}

test "a speaker without rưỡi says ba mươi, and isn't partial for that alone" {
  with_server(() => {
    book_tomorrow()
    expect from_desk("SPEAKER 7 12 0-19,21-41") == "OK partial"
    for button in [u8(1), 3] {
      expect_words(button, "lịch hẹn tiếp theo lúc hai giờ ba mươi chiều mai phòng hai mươi lăm")
    }

    expect_words(2, "đến phòng hai mươi lăm lúc hai giờ ba mươi chiều mai")

    expect from_desk("SPEAKER 7 20 0-19,21-41") == "OK partial"
    expect from_desk("SPEAKER 7 21 0-19,21-41") == "OK"
    expect_words(
      3,
      "còn hai tám tiếng ba mươi phút nữa hẹn hai giờ ba mươi chiều mai phòng hai lăm",
    )
  })
}

test "with less space, a part is briefer, then loses its end, and then is beeped for" {
  with_server(() => {
    book_whole_day()
    expect_reading([three_left, nine_to_ten, two_thirty_on, five_on])
    expect from_desk("SPEAKER 7 12 0-41") == "OK partial"
    expect_reading([
      three_left,
      nine_to_ten,
      "hẹn lúc hai giờ rưỡi chiều phòng hai mươi lăm",
      five_on,
    ])
    expect from_desk("SPEAKER 7 6 0-41") == "OK partial"
    expect_reading([
      "bạn còn ba hẹn",
      "hẹn chín giờ sáng phòng ba",
      "beep",
      "hẹn năm giờ chiều phòng bốn",
    ])
  })
}

test "a speaker without rưỡi says ba mươi sooner than leave out an end" {
  with_server(() => {
    book_whole_day()
    expect from_desk("SPEAKER 7 12 0-19,21-41") == "OK partial"
    expect_reading([
      three_left,
      nine_to_ten,
      "hẹn lúc hai giờ ba mươi chiều phòng hai mươi lăm",
      "hẹn năm giờ chiều phòng bốn đến sáu giờ ba mươi tối",
    ])
  })
}

test "the appointment under way is beeped for sooner than told with no time" {
  with_server(() => {
    book_whole_day(space: 6)
    set_clock("09:14:00")
    expect_reading(["beep"])
    set_clock("09:15:00")
    expect_reading(["beep", "bạn còn hai hẹn", "beep", "hẹn năm giờ chiều phòng bốn"])
  })
}
