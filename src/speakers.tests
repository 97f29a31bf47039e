import ./clips { transcript }

fn speaker(space: Space, without: [Clip] = []) -> Speaker {
  installed = Clip.all.filter(clip => not without.has(clip)).map(clip => clip.number)
  Speaker { space, installed: Set.of(installed) }
}

fn Speaker.words(self, answer: Answer) -> Text? { transcript(try @phrase(answer)) }

const visit: Answer = :next(14 * 60 + 30, 25)
const full = "lịch hẹn tiếp theo của bạn là lúc hai giờ ba mươi phút chiều nay ở phòng hai mươi lăm"
const short = "lịch hẹn tiếp theo lúc hai giờ rưỡi chiều phòng hai mươi lăm"
const briefest = "hẹn hai giờ rưỡi chiều phòng hai lăm"

// Less space gets a briefer sentence, and never part of one.
expect speaker(15).words(visit) == full
expect speaker(each(14, 10)).words(visit) == short
expect speaker(each(9, 8)).words(visit) == briefest
expect speaker(7).words(visit) is none

// A missing clip rules out just the styles that need it.
expect speaker(99, without: [:half]).words(visit) == full
expect speaker(99, without: [:today]).words(visit) == short
expect speaker(99, without: [:at_time]).words(visit) == briefest
expect speaker(99, without: [:final_five]).words(visit) is none

test "a speaker without rưỡi gets the fullest phrasing that fits with ba mươi" {
  expect speaker(each(14, 11), without: [:half]).words(visit)
    == "lịch hẹn tiếp theo lúc hai giờ ba mươi chiều phòng hai mươi lăm"
  expect speaker(each(10, 9), without: [:half]).words(visit)
    == "hẹn hai giờ ba mươi chiều phòng hai lăm"
  expect speaker(8, without: [:half]).words(visit) is none
  expect speaker(9, without: [:half]).words(:busy(15 * 60 + 30, 3))
    == "đang có hẹn phòng ba đến ba giờ ba mươi chiều"
}

test "a complete speaker has just enough for the longest answer" {
  longest: Answer = :rest(47 * 60 + 59, 47 * 60 + 59, 999)
  least = speaker(21, without: Clip.all.filter(clip => not clip.is_essential()))
  expect least.is_complete() and least.phrase(longest)?.size == 21
  expect not least.has(:half) and least.phrase(:rest(46 * 60 + 30, 47 * 60 + 30, 999))?.size == 21
  expect least.phrase(:upcoming(47 * 60 + 58, 999, 47 * 60 + 59))?.size == 21
  expect not speaker(20).is_complete() and speaker(20).phrase(longest) is none
  expect not speaker(99, without: [:final_five]).is_complete()
}
