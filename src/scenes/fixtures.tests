// Schedules that scenes in several files start from, and the words that a speaker plays for them.
import ./clients { from_desk, set_clock }

// Therapist 7's speaker has no clip for "nay", so it uses the short style for today.
pub fn book_evening() {
  expect from_desk("SPEAKER 7 30 0-25,27-41") == "OK"
  expect from_desk("BOOK 7 2027-03-01 16:30 60 3") == "OK"
  expect from_desk("BOOK 7 2027-03-01 18:00 45 15") == "OK"
}

pub const at_half_past_four = "lịch hẹn tiếp theo lúc bốn giờ rưỡi chiều phòng ba"
pub const at_six = "lịch hẹn tiếp theo lúc sáu giờ tối phòng mười lăm"

pub fn book_half_past_two() {
  set_clock("14:00:00")
  expect from_desk("SPEAKER 7 30 0-41") == "OK"
  expect from_desk("BOOK 7 2027-03-01 14:30 60 3") == "OK"
}

pub const at_four = "lịch hẹn tiếp theo của bạn là lúc bốn giờ chiều nay ở phòng mười lăm"

// It's 08:00, and therapist 7 has three appointments today and one tomorrow.
pub fn book_whole_day(space: Int = 13) {
  set_clock("08:00:00")
  expect from_desk("SPEAKER 7 {space} 0-41") == if space < 21 { "OK partial" } else { "OK" }
  for details in ["01 09:00 60 3", "01 14:30 60 25", "01 17:00 90 4", "02 08:00 60 11"] {
    expect from_desk("BOOK 7 2027-03-{details}") == "OK"
  }
}

pub const three_left = "bạn còn ba hẹn đến sáu giờ ba mươi phút tối nay"
pub const nine_to_ten = "hẹn lúc chín giờ sáng phòng ba đến mười giờ sáng"
pub const two_thirty_on = "hẹn hai giờ rưỡi chiều phòng hai lăm đến ba giờ rưỡi chiều"
pub const five_on = "hẹn lúc năm giờ chiều phòng bốn đến sáu giờ rưỡi tối"
pub const one_tomorrow = "mai bạn còn một hẹn đến chín giờ sáng mai"

// It's 08:00. Therapist 7 has four appointments today, the last of which runs past midnight, and
// one tomorrow. Therapist 8 has one today, and no speaker.
pub fn book_sick_day() {
  book_whole_day(space: 30)
  expect from_desk("BOOK 7 2027-03-01 23:30 60 6") == "OK"
  expect from_desk("BOOK 8 2027-03-01 14:30 60 25") == "OK"
}

pub const sick_day = ["09:00 60 3", "14:30 60 25", "17:00 90 4", "23:30 60 6"]

// It's 14:00, and therapist 7 has three appointments tomorrow.
pub fn book_three_tomorrow() {
  set_clock("14:00:00")
  expect from_desk("SPEAKER 7 30 0-41") == "OK"
  for details in three_tomorrow { expect from_desk("BOOK 7 2027-03-02 {details}") == "OK" }
}

pub const three_tomorrow = ["09:00 60 3", "12:00 60 4", "14:00 60 25"]
pub const new_customer = "BOOK 7 2027-03-02 14:00 30 9"

// It's 14:00. Tomorrow's appointment has been moved from therapist 8 to 9, and then canceled.
pub fn move_and_cancel() {
  set_clock("14:00:00")
  expect from_desk("BOOK 8 2027-03-02 09:00 60 3") == "OK"
  expect from_desk(move_to_nine) == "OK"
  expect from_desk("CANCEL 9 2027-03-02 09:00") == "OK"
}

pub const move_to_nine = "REF m MOVE 8 2027-03-02 09:00 9 2027-03-02 09:00 60 3"
