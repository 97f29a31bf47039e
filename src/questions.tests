import ./schedule { schedule_of, today }

// The answers of the next, room and break buttons.
fn answers(schedule: Schedule, minute: Int, therapist: Therapist = 7) -> List<Answer> {
  Question.all.map(question => answer(schedule, therapist, question, today + minute))
}

test "the buttons follow a therapist through the day" {
  schedule = schedule_of([(720, 30, 4), (600, 60, 3)])
  expect answers(schedule, 599) == [:next(600, 3), :go_to(600, 3), :rest(1, 600, 3)]
  expect answers(schedule, 600) == [:next(600, 3), :busy(660, 3), :busy(660, 3)]
  expect answers(schedule, each(601, 614)) == [:busy(660, 3), :busy(660, 3), :busy(660, 3)]
  expect answers(schedule, each(615, 659)) == [:next(720, 4), :busy(660, 3), :busy(660, 3)]
  expect answers(schedule, 660) == [:next(720, 4), :go_to(720, 4), :rest(60, 720, 4)]
  expect answers(schedule, 749) == [:busy(750, 4), :busy(750, 4), :busy(750, 4)]
  expect answers(schedule, 750) == [:free, :free, :free]
}

test "an appointment that ends within 15 minutes gives way to the one after it" {
  schedule = schedule_of([(600, 5, 3), (605, 5, 4), (720, 30, 5)])
  expect answers(schedule, 604)[0] == :busy(605, 3)
  expect answers(schedule, 605)[0] == :next(605, 4)
  expect answers(schedule, 606)[0] == :busy(610, 4)
  expect answers(schedule, 610)[0] == :next(720, 5)
}

test "the next button moves on only to an appointment that starts by the end of tomorrow" {
  expect answers(schedule_of([(600, 60, 3), (2879, 60, 4)]), 615)[0] == :next(2879, 4)
  expect answers(schedule_of([(600, 60, 3), (2880, 60, 4)]), 615)[0] == :busy(660, 3)
}

test "a canceled appointment is passed over, even once it has begun" {
  var schedule = schedule_of([(600, 60, 3), (720, 30, 4)])
  schedule.cancel(7, today + 600, today)
  now = each(590, 600, 610)
  expect answers(schedule, now) == [:next(720, 4), :go_to(720, 4), :rest(720 - now, 720, 4)]
}

test "nobody hears of another therapist's appointment" {
  expect answers(schedule_of([(600, 60, 3)]), 500, each(6, 8)) == [:free, :free, :free]
}

test "an appointment may run past midnight" {
  expect answers(schedule_of([(-30, 60, 3)]), 10)[1] == :busy(30, 3)
  expect answers(schedule_of([(1439, 1440, 3)]), 1439)[1] == :busy(2879, 3)
}

test "the buttons look as far as the end of tomorrow" {
  expect answers(schedule_of([(2879, 60, 3)]), 0)[2] == :rest(2879, 2879, 3)
  expect answers(schedule_of([(2880, 60, 3)]), 1439) == [:free, :free, :free]
  expect answers(schedule_of([(2880, 60, 3)]), 1440)[0] == :next(1440, 3)
}
