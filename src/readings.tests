import ./schedule { schedule_of, today }

fn press(schedule: Schedule, minute: Int, marker: Marker = 0) -> Part {
  part(schedule, 7, marker, today + minute)
}

// The parts from this marker to the end, while nothing changes.
fn reading(schedule: Schedule, minute: Int, marker: Marker = 0) -> List<Answer> {
  Part { answer, next } = press(schedule, minute, marker)
  first: List<Answer> = [answer else return []]
  if next == 0 { first } else { first + reading(schedule, minute, next) }
}

test "a reading follows a therapist through the day" {
  schedule = schedule_of([(720, 30, 4), (600, 60, 3), (1440 + 480, 60, 5)])
  expect reading(schedule, 599)
    == [:summary(2, false, 750), :upcoming(600, 3, 660), :upcoming(720, 4, 750)]
  expect reading(schedule, each(600, 614)) == [:busy(660, 3)]
  expect reading(schedule, each(615, 659))
    == [:busy(660, 3), :summary(1, false, 750), :upcoming(720, 4, 750)]
  expect reading(schedule, 660) == [:summary(1, false, 750), :upcoming(720, 4, 750)]
  expect reading(schedule, 735)
    == [:busy(750, 4), :summary(1, true, 1980), :upcoming(1920, 5, 1980)]
  expect reading(schedule, 750) == [:summary(1, true, 1980), :upcoming(1920, 5, 1980)]
  expect reading(schedule, 1935) == [:busy(540, 5)]
  expect reading(schedule, 1980) == [:free]
}

test "a day runs from midnight to midnight, and a reading looks as far as the end of tomorrow" {
  schedule = schedule_of([(1439, 1, 3), (1440, 1, 4), (2879, 1, 5), (2880, 1, 6)])
  expect reading(schedule, 0) == [:summary(1, false, 1440), :upcoming(1439, 3, 1440)]
  expect reading(schedule_of([(1440, 1, 4), (2879, 1, 5), (2880, 1, 6)]), 0)
    == [:summary(2, true, none), :upcoming(1440, 4, 1441), :upcoming(2879, 5, none)]
  expect reading(schedule_of([(2878, 1, 5)]), 0)
    == [:summary(1, true, 2879), :upcoming(2878, 5, 2879)]
  expect reading(schedule_of([(2880, 1, 6)]), 1439) == [:free]
}

test "an appointment that ends within 15 minutes stops cutting a reading short" {
  schedule = schedule_of([(600, 5, 3), (720, 30, 4)])
  marker = press(schedule, 599).next
  expect reading(schedule, 604, marker) == [:busy(605, 3)]
  expect reading(schedule, 605, marker) == [:upcoming(720, 4, 750)]
}

test "a reading passes over an appointment that has started since" {
  schedule = schedule_of([(600, 60, 3), (720, 30, 4)])
  expect reading(schedule, 615, press(schedule, 599).next) == [:upcoming(720, 4, 750)]
}

test "a reading keeps to the day that it had at its first press" {
  var schedule = schedule_of([(1380, 50, 3), (1435, 2, 4), (1440 + 480, 60, 5)])
  of_today = press(schedule, 1400).next
  expect press(schedule, 1440, of_today) == Part { answer: none }

  schedule.cancel(7, today + 1435, today)
  expect press(schedule, 1400, of_today) == Part { answer: none }
  of_tomorrow = press(schedule, 1400).next
  schedule.book(7, Appointment { start: today + 1435, length: 2, room: 4 }, today)
  expect reading(schedule, 1400, of_tomorrow) == [:summary(1, true, 1980), :upcoming(1920, 5, 1980)]
  expect reading(schedule, 1440, of_tomorrow) == [:summary(1, false, 540), :upcoming(480, 5, 540)]
}

test "there's no summary of over 999 appointments" {
  schedule = schedule_of(List.filled_by(1000, at => (400 + at, 1, 3)) + [(0, 60, 2)])
  expect press(schedule, 60).answer == :upcoming(400, 3, 401)
  expect press(schedule, 30, press(schedule, 30).next).answer == :upcoming(400, 3, 401)

  var fewer = schedule
  fewer.cancel(7, today + 400, today)
  expect press(fewer, 60).answer == :summary(999, false, 1400)
}

test "a marker whose day isn't today or tomorrow has nothing to tell" {
  schedule = schedule_of([(600, 60, 3), (720, 30, 4), (1440 + 600, 60, 5)])
  marker = each(1, 2, u64.max_value(), press(schedule, 0).next)
  expect press(schedule, each(-1441, 1440), marker) == Part { answer: none }
}

test "a reading works before 1970" {
  var schedule = Schedule()
  for start in [-840, -720] {
    schedule.book(7, Appointment { start, length: 60, room: 3 }, -1440)
  }

  expect reading(schedule, -today - 1440)
    == [:summary(2, false, 780), :upcoming(600, 3, 660), :upcoming(720, 3, 780)]
}
