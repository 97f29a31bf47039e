// The tests of the buttons and of readings use these two.
pub const today = 20_000 * 1440

// Therapist 7's schedule, from each appointment's start today, length and room.
pub fn schedule_of(appointments: [(Int, Int, Int)]) -> Schedule {
  var schedule = Schedule()
  for (start, length, room) in appointments {
    schedule.book(7, Appointment { start: today + start, length, room }, today - 1440)
  }

  schedule
}

fn hour_at(start: Minute) -> Appointment { Appointment { start, length: 60, room: 3 } }

test "appointments may touch, but not overlap" {
  var schedule = Schedule()
  schedule.book(7, hour_at(600), 0)
  expect schedule.book(7, hour_at(each(541, 600, 659)), 0) fails :overlap
  schedule.book(7, hour_at(540), 0)
  schedule.book(7, hour_at(660), 0)
  schedule.book(8, hour_at(600), 0)
  expect schedule.during(7, 600, 661) == [hour_at(600), hour_at(660)]
}

test "the longest appointment holds its last minute" {
  var schedule = Schedule()
  schedule.book(7, Appointment { start: 0, length: 1440, room: 3 }, 0)
  expect schedule.book(7, hour_at(1439), 0) fails :overlap
  schedule.book(7, hour_at(1440), 0)
}

test "an appointment can be booked until it's over" {
  var schedule = Schedule()
  expect schedule.book(7, hour_at(600), 660) fails :past
  schedule.book(7, hour_at(600), 659)
}

test "a canceled appointment is still listed, but frees its time" {
  var schedule = Schedule()
  schedule.book(7, hour_at(600), 0)
  expect schedule.cancel(7, 601, 0) fails :missing
  expect schedule.cancel(8, 600, 0) fails :missing
  schedule.cancel(7, 600, 0)
  expect schedule.cancel(7, 600, 0) fails :canceled
  expect schedule.list_day(7, 0) == [Listed { appointment: hour_at(600), is_canceled: true }]

  again = hour_at(each(570, 600))
  schedule.book(7, again, 0)
  expect schedule.during(7, 0, 1440) == [again]
}

test "an appointment can be canceled until the end of the day that it ends on" {
  // Each appointment's start and length, and the first minute that's too late.
  (start, length, too_late) =
    each((600, 60, 1440), (1380, 60, 1440), (1380, 61, 2880), (1440, 1440, 2880), (-120, 60, 0))
  appointment = Appointment { start, length, room: 3 }
  var schedule = Schedule()
  schedule.book(7, appointment, start)
  expect schedule.cancel(7, start, too_late + each(0, 1439, 400 * 1440)) fails :past
  expect schedule.during(7, start, start + 1) == [appointment]
  schedule.cancel(7, start, too_late - 1)
  expect schedule.cancel(7, start, too_late) fails :canceled
}

test "the rest of a day runs from the given minute to midnight, and goes by starts alone" {
  var schedule = Schedule()
  for start in [1410, 1470, 1600, 2879, 2939] {
    for therapist in [6, 7, 8] { schedule.book(therapist, hour_at(start), 0) }
  }

  cases: List<(Minute, List<Minute>)> = [
    (1439, []),
    (1440, [1470, 1600, 2879]),
    (1600, [1600, 2879]),
    (1601, [2879]),
    (2879, [2879]),
    (2880, [2939]),
  ]
  (from, starts) = each(cases)
  before = schedule.during(7, 0, 4320)
  expect schedule.cancel_rest_of_day(7, from, 0) == starts.map(hour_at)
  expect schedule.during(7, 0, 4320) == before.filter(it => not starts.has(it.start))
  expect schedule.during(each(6, 8), 0, 4320) == before
  expect schedule.cancel_rest_of_day(7, from, 0).is_empty()
}

test "the rest of a day leaves out an appointment that starts at the next midnight" {
  var schedule = Schedule()
  schedule.book(7, hour_at(1440), 0)
  expect schedule.cancel_rest_of_day(7, each(0, 1439), 0).is_empty()
  expect schedule.cancel_rest_of_day(7, 1440, 0) == [hour_at(1440)]
}

test "the rest of a day is refused only if an appointment in it ended before today" {
  var schedule = Schedule()
  for start in [600, 1410] { schedule.book(7, hour_at(start), 0) }
  expect schedule.cancel_rest_of_day(7, each(0, 600), 1440) fails :past
  expect schedule.during(7, 0, 1440) == [hour_at(600), hour_at(1410)]
  expect schedule.cancel_rest_of_day(7, 601, 2879) == [hour_at(1410)]
  expect schedule.cancel_rest_of_day(7, 601, 2880).is_empty()
}

test "a day's list runs from midnight to midnight" {
  var schedule = Schedule()
  for start in [2880, 2879, 1440, 1439] {
    schedule.book(7, Appointment { start, length: 1, room: 3 }, 0)
  }

  expect schedule.list_day(7, 1440).map(listed => listed.appointment.start) == [1440, 2879]
}

fn Schedule.keys(self) -> List<(Int, Int)> { @bookings.all().keys() }

const ninety_days = 90 * 1440

test "a full schedule forgets its earliest appointment, once that's over 90 days old" {
  var schedule = Schedule { bookings: store.Table(max_rows: 3) }
  for (therapist, start) in [(9, 540), (8, 540), (7, 1440)] {
    schedule.book(therapist, hour_at(start), 0)
  }

  if each(false, true) { schedule.cancel(8, 540, 0) }
  later = 1440 + ninety_days
  expect schedule.book(5, hour_at(later + 540), 540 + ninety_days) fails :full

  now = 541 + ninety_days
  schedule.book(5, hour_at(later + 540), now)
  expect schedule.keys() == [(5, later + 540), (7, 1440), (9, 540)]
  schedule.book(5, hour_at(later + 600), now)
  expect schedule.book(5, hour_at(later + 660), now) fails :full
  expect schedule.keys() == [(5, later + 540), (5, later + 600), (7, 1440)]
}

test "nothing is forgotten for a booking that needs no room, or is refused for another reason" {
  var schedule = Schedule { bookings: store.Table(max_rows: 2) }
  now = 1440 + ninety_days
  schedule.book(7, hour_at(600), 0)
  schedule.book(7, hour_at(now), now)
  expect schedule.book(7, hour_at(now + 1), now) fails :overlap
  expect schedule.book(7, hour_at(now - 60), now) fails :past
  schedule.cancel(7, now, now)
  schedule.book(7, hour_at(now), now)
  expect schedule.keys() == [(7, 600), (7, now)]
}

test "a full schedule takes no new appointment, but one can still change its room" {
  var schedule = Schedule { bookings: store.Table(max_rows: 1) }
  schedule.book(7, hour_at(600), 0)
  expect schedule.book(7, hour_at(660), 0) fails :full
  schedule.cancel(7, 600, 0)
  schedule.book(7, Appointment { ..hour_at(600), room: 4 }, 0)
}
