import ./clips { transcript }

const quarter_to_three = 14 * 60 + 45

fn in_each_style(answer: Answer) -> List<Text> {
  Style.all.map(style => transcript(say(answer, style, has_half: true)))
}

expect in_each_style(:next(quarter_to_three, 21)) == [
  "lịch hẹn tiếp theo của bạn là lúc hai giờ bốn mươi lăm phút chiều nay ở phòng hai mươi mốt",
  "lịch hẹn tiếp theo lúc hai giờ bốn mươi lăm chiều phòng hai mươi mốt",
  "hẹn hai giờ bốn lăm chiều phòng hai mốt",
]

expect in_each_style(:go_to(1440 + 8 * 60 + 30, 105)) == [
  "mời bạn đến phòng một trăm linh năm lúc tám giờ ba mươi phút sáng mai",
  "đến phòng một trăm linh năm lúc tám giờ rưỡi sáng mai",
  "phòng một trăm linh năm lúc tám giờ rưỡi sáng mai",
]

expect in_each_style(:rest(25, 19 * 60, 3)) == [
  "bạn còn được nghỉ hai mươi lăm phút nữa lịch hẹn tiếp theo của bạn là lúc bảy giờ tối nay ở phòng ba",
  "còn được nghỉ hai mươi lăm phút nữa lịch hẹn tiếp theo lúc bảy giờ tối phòng ba",
  "còn hai lăm phút nữa hẹn bảy giờ tối phòng ba",
]

expect in_each_style(:busy(11 * 60 + 15, 4)) == [
  "bạn đang có hẹn ở phòng bốn đến mười một giờ mười lăm phút trưa nay",
  "đang có hẹn ở phòng bốn đến mười một giờ mười lăm trưa",
  "đang có hẹn phòng bốn đến mười một giờ mười lăm trưa",
]

expect in_each_style(:summary(21, false, 18 * 60 + 30)) == [
  "bạn còn hai mươi mốt hẹn đến sáu giờ ba mươi phút tối nay",
  "còn hai mươi mốt hẹn đến sáu giờ rưỡi tối",
  "còn hai mốt hẹn đến sáu giờ rưỡi tối",
]

expect in_each_style(:summary(105, true, none)) == [
  "mai bạn còn một trăm linh năm hẹn",
  "mai còn một trăm linh năm hẹn",
  "mai còn một trăm linh năm hẹn",
]

expect in_each_style(:upcoming(quarter_to_three, 25, 1440 + 30)) == [
  "hẹn lúc hai giờ bốn mươi lăm phút chiều nay ở phòng hai mươi lăm đến không giờ ba mươi phút sáng mai",
  "hẹn lúc hai giờ bốn mươi lăm chiều phòng hai mươi lăm đến không giờ ba mươi sáng mai",
  "hẹn hai giờ bốn lăm chiều phòng hai lăm đến không giờ ba mươi sáng mai",
]

expect in_each_style(:upcoming(9 * 60, 3, none)) == [
  "hẹn lúc chín giờ sáng nay ở phòng ba",
  "hẹn lúc chín giờ sáng phòng ba",
  "hẹn chín giờ sáng phòng ba",
]

expect transcript(say(:free, each(Style.all), each(true, false)))
  == "hôm nay và ngày mai không còn lịch hẹn nào nữa"

test "a briefer style never takes more clips" (answer: Answer, has_half: Bool) {
  expect say(answer, :briefest, has_half).size
    <= say(answer, :short, has_half).size
    <= say(answer, :full, has_half).size
}
