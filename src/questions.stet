// What buttons 1 to 3 tell a therapist. Each asks one question, whose answer is one sentence.
must only panic explicitly

import ./local_time { midnight_of, Minute, minutes_per_day, start_of_day }
import ./schedule { Appointment, Schedule, Therapist }
import ./sentences { Answer }

// A press can't show whether a therapist has reached the room. For this many minutes after an
// appointment starts, they may still be on their way.
pub const late_minutes = 15

// The next appointment, the room to go to, or what's left of a break.
pub type Question = next | room | rest

// Looks as far as the end of tomorrow.
pub fn answer(schedule: Schedule, therapist: Therapist, question: Question, now: Minute) -> Answer {
  claim match result {
    :next(_, _) => question is :next
    :go_to(_, _) => question is :room
    :rest(_, _, _) => question is :rest
    :busy(_, _) | :free => true
    :summary(_, _, _) | :upcoming(_, _, _) => false
  }

  // What's announced is this therapist's, isn't canceled, and is the first that's still to start.
  claim if result is :next(start, room) | :go_to(start, room) | :rest(_, start, room) {
    any it: Appointment {
      schedule.stands(therapist, it)
        and now <= it.start
        and it.start == start_of_day(now) + start
        and it.room == room
    }
  }

  claim if result is :next(start, _) | :go_to(start, _) | :rest(_, start, _) {
    every it: Appointment {
      if schedule.stands(therapist, it) { not now <= it.start < start_of_day(now) + start }
    }
  }

  claim if result is :rest(wait, start, _) { now + wait == start_of_day(now) + start }
  claim if result is :busy(end, room) {
    any it: Appointment {
      schedule.stands(therapist, it)
        and it.overlaps(now, now + 1)
        and it.start + it.length == start_of_day(now) + end
        and it.room == room
    }
  }

  // Nobody is sent home with a customer to come, or sent to rest while one is waiting.
  claim every it: Appointment {
    if result is :free and schedule.stands(therapist, it) {
      not now <= it.start < start_of_day(now) + 48 * 60
    }
  }

  claim every it: Appointment {
    if question is not :next and schedule.stands(therapist, it) and it.overlaps(now, now + 1) {
      result is :busy(_, _)
    }
  }

  // During an appointment, the next button gives its room and end in minutes 1 to 14, or if there's
  // none to start by the end of tomorrow. In its first minute, it's itself the one to start.
  claim every it: Appointment {
    if question is :next and schedule.is_busy_with(therapist, it, now) {
      has_next = any next: Appointment {
        schedule.stands(therapist, next) and now <= next.start < start_of_day(now) + 48 * 60
      }

      if 1 <= now - it.start <= 14 or not has_next {
        result is :busy(_, _)
      } else {
        result is :next(_, _)
      }
    }
  }

  midnight = midnight_of(now)
  appointments = schedule.during(therapist, now, midnight + 2 * minutes_per_day)
  if appointments.first_where(it => it.start <= now) is some(current) {
    // In its very first minute, button 1 still announces it as the next one.
    is_just_past_start = current.start < now < current.start + late_minutes
    has_none_to_start = appointments.all(it => it.start < now)
    if question is not :next or is_just_past_start or has_none_to_start {
      return :busy(current.end() - midnight, current.room)
    }
  }

  next = appointments.filter(it => it.start >= now).min_by(it => it.start) else return :free
  start = next.start - midnight
  match question {
    :next => :next(start, next.room)
    :room => :go_to(start, next.room)
    :rest => :rest(next.start - now, start, next.room)
  }
}
