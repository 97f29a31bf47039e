// What each button tells a therapist.
must only panic explicitly

import ./local_time { Minute, minutes_per_day }
import ./schedule { Appointment, Schedule, Therapist }
import ./sentences { Answer }

pub table Button | number: u8 {
  next           | 1
  room           | 2
  rest           | 3
}

pub fn Button.from_number(number: Int) -> Button? {
  Button.all.first_where(button => button.number == number)
}

pub spec fn start_of_day(now: Int) -> Int { now - now.floor_mod(24 * 60) }

// Looks as far as the end of tomorrow.
pub fn answer(schedule: Schedule, therapist: Therapist, button: Button, now: Minute) -> Answer {
  claim match result {
    :next(_, _) => button is :next
    :go_to(_, _) => button is :room
    :rest(_, _, _) => button is :rest
    :busy(_, _) => button is not :next
    :free => true
  }

  // What's announced is this therapist's, isn't canceled, and is the first that's still to start.
  claim if result is :next(start, room) | :go_to(start, room) | :rest(_, start, room) {
    any it: Appointment {
      schedule.stands(therapist, it)
        and now <= it.start
        and it.start == start_of_day(now) + start
        and it.room == room
    }
  }

  claim if result is :next(start, _) | :go_to(start, _) | :rest(_, start, _) {
    every it: Appointment {
      if schedule.stands(therapist, it) { not now <= it.start < start_of_day(now) + start }
    }
  }

  claim if result is :rest(wait, start, _) { now + wait == start_of_day(now) + start }
  claim if result is :busy(end, room) {
    any it: Appointment {
      schedule.stands(therapist, it)
        and it.overlaps(now, now + 1)
        and it.start + it.length == start_of_day(now) + end
        and it.room == room
    }
  }

  // Nobody is sent home with a customer to come, or sent to rest while one is waiting.
  claim every it: Appointment {
    if result is :free and schedule.stands(therapist, it) {
      not now <= it.start < start_of_day(now) + 48 * 60
    }
  }

  claim every it: Appointment {
    if button is not :next and schedule.stands(therapist, it) and it.overlaps(now, now + 1) {
      result is :busy(_, _)
    }
  }

  midnight = now - now.floor_mod(minutes_per_day)
  appointments = schedule.during(therapist, now, midnight + 2 * minutes_per_day)
  if button is not :next and appointments.first_where(it => it.start <= now) is some(current) {
    return :busy(current.end() - midnight, current.room)
  }

  next = appointments.filter(it => it.start >= now).min_by(it => it.start) else return :free
  start = next.start - midnight
  match button {
    :next => :next(start, next.room)
    :room => :go_to(start, next.room)
    :rest => :rest(next.start - now, start, next.room)
  }
}
