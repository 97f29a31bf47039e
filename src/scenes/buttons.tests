// Which appointment buttons 1 to 3 tell of.
import tasks
import server/scenarios { move_clock }
import ./clients { from_desk, hear, set_clock, with_server }
import ./fixtures { at_four, at_half_past_four, at_six, book_evening, book_half_past_two }

with scenarios

const in_room_three = "bạn đang có hẹn ở phòng ba đến ba giờ ba mươi phút chiều nay"

test "each button is answered as the afternoon goes by" {
  with_server(() => {
    book_evening()
    expect hear(7, 1) == at_half_past_four
    expect hear(7, 2) == "đến phòng ba lúc bốn giờ rưỡi chiều"
    expect hear(7, 3) == "còn được nghỉ ba mươi phút nữa {at_half_past_four}"

    move_clock(40m)
    until_half_past_five = "đang có hẹn ở phòng ba đến năm giờ rưỡi chiều"
    expect hear(7, 1) == until_half_past_five
    expect hear(7, 2) == until_half_past_five

    move_clock(5m)
    expect hear(7, 1) == at_six
    expect hear(7, 2) == until_half_past_five

    move_clock(3h)
    expect hear(7, 3) == "hôm nay và ngày mai không còn lịch hẹn nào nữa"
  })
}

test "the next button tells of the last appointment until it's over" {
  with_server(() => {
    book_half_past_two()
    set_clock("14:30:00")
    expect hear(7, 1)
      == "lịch hẹn tiếp theo của bạn là lúc hai giờ ba mươi phút chiều nay ở phòng ba"

    for clock in ["14:32:00", "15:29:00"] {
      set_clock(clock)
      expect hear(7, 1) == in_room_three
      expect from_desk("HEAR 7 1") == "OK {in_room_three}"
    }

    set_clock("15:30:00")
    expect hear(7, 1) == "hôm nay và ngày mai không còn lịch hẹn nào nữa"
  })
}

test "the next button moves on 15 minutes into an appointment, or once it's canceled" {
  with_server(() => {
    book_half_past_two()
    expect from_desk("BOOK 7 2027-03-01 16:00 45 15") == "OK"
    for clock in ["14:31:00", "14:44:59"] {
      set_clock(clock)
      expect hear(7, 1) == in_room_three
    }

    set_clock("14:45:00")
    expect hear(7, 1) == at_four

    expect from_desk("CANCEL 7 2027-03-01 14:30") == "OK"
    set_clock("14:32:00")
    expect hear(7, 1) == at_four
  })
}

test "an appointment's first 15 minutes may run past midnight" {
  with_server(() => {
    expect from_desk("SPEAKER 7 30 0-41") == "OK"
    expect from_desk("BOOK 7 2027-03-01 23:55 60 3") == "OK"
    expect from_desk("BOOK 7 2027-03-02 09:00 60 4") == "OK"
    set_clock("00:09:00", "2027-03-02")
    expect hear(7, 1) == "bạn đang có hẹn ở phòng ba đến không giờ năm mươi lăm phút sáng nay"
    set_clock("00:10:00", "2027-03-02")
    expect hear(7, 1) == "lịch hẹn tiếp theo của bạn là lúc chín giờ sáng nay ở phòng bốn"
  })
}

test "a break may run into the new year" {
  with_server(() => {
    set_clock("23:50:50", "2027-12-31")
    expect from_desk("SPEAKER 7 30 0-41") == "OK"
    expect from_desk("BOOK 7 2028-01-01 00:05 60 104") == "OK"
    expect hear(7, 3)
      == "bạn còn được nghỉ mười lăm phút nữa lịch hẹn tiếp theo của bạn là lúc không giờ năm phút "
        + "sáng mai ở phòng một trăm linh bốn"

    set_clock("00:00:00", "2028-01-01")
    expect hear(7, 2) == "mời bạn đến phòng một trăm linh bốn lúc không giờ năm phút sáng nay"
  })
}

test "a walk-in that's booked after its start is announced" {
  with_server(() => {
    set_clock("14:32:00")
    expect from_desk("SPEAKER 7 30 0-41") == "OK"
    expect from_desk("BOOK 7 2027-03-01 16:00 45 15") == "OK"
    expect hear(7, 1) == at_four
    expect from_desk("BOOK 7 2027-03-01 14:30 60 3") == "OK"
    expect hear(7, 1) == in_room_three
  })
}

test "speakers that ask during a move hear the old time or the new, and never a gap" {
  with_server(() => {
    book_evening()
    at_five = "lịch hẹn tiếp theo lúc năm giờ chiều phòng bốn"
    (reply, heard) = simulate(
      only: [],
      () => tasks.all(
        () => from_desk("MOVE 7 2027-03-01 16:30 7 2027-03-01 17:00 60 4"),
        () => tasks.map_index(2, i => List.filled_by(3, _ => hear(7, 1, "speaker-{i}"))),
      ),
    )
    expect reply == "OK"
    expect heard.flatten().all(words => words == at_half_past_four or words == at_five)
    expect hear(7, 1) == at_five
  })
}
