import ./clips { transcript }

fn time_words(hour: Int, minute: Int, style: Style = :short, has_half: Bool = true) -> Text {
  transcript(say_time(hour * 60 + minute, Diction { style, has_half }))
}

fn wait_words(wait: Wait, style: Style, has_half: Bool = true) -> Text {
  transcript(say_wait(wait, Diction { style, has_half }))
}

expect time_words(14, 45, :full) == "hai giờ bốn mươi lăm phút chiều nay"
expect time_words(14, 45, :short) == "hai giờ bốn mươi lăm chiều"
expect time_words(14, 45, :briefest) == "hai giờ bốn lăm chiều"
expect time_words(9, 30, :full) == "chín giờ ba mươi phút sáng nay"
expect time_words(9, 30, :briefest) == "chín giờ rưỡi sáng"
expect time_words(9, 5, :briefest) == "chín giờ năm phút sáng"

// The edges of each part of the day.
expect time_words(10, 59) == "mười giờ năm mươi chín sáng"
expect time_words(11, 0) == "mười một giờ trưa"
expect time_words(12, 59) == "mười hai giờ năm mươi chín trưa"
expect time_words(13, 0) == "một giờ chiều"
expect time_words(17, 59) == "năm giờ năm mươi chín chiều"
expect time_words(18, 0) == "sáu giờ tối"
expect time_words(21, 59) == "chín giờ năm mươi chín tối"
expect time_words(22, 0) == "mười giờ đêm"
expect time_words(23, 59) == "mười một giờ năm mươi chín đêm"
expect time_words(24, 0) == "không giờ sáng mai"
expect time_words(24, 30) == "không giờ ba mươi sáng mai"

expect wait_words(1, :briefest) == "một phút"
expect wait_words(30, :briefest) == "ba mươi phút"
expect wait_words(60, :full) == "một tiếng"
expect wait_words(90, :full) == "một tiếng ba mươi phút"
expect wait_words(90, :short) == "một tiếng rưỡi"
expect wait_words(21 * 60 + 24, :briefest) == "hai mốt tiếng hai tư phút"

// Without "rưỡi", thirty minutes are said as any others are.
expect time_words(14, 30, :full, has_half: false) == "hai giờ ba mươi phút chiều nay"
expect time_words(14, 30, each(:short, :briefest), has_half: false) == "hai giờ ba mươi chiều"
expect wait_words(90, each(Style.all), has_half: false) == "một tiếng ba mươi phút"
