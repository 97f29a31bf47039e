// What each button tells a therapist.
import ./local_time { Minute, minutes_per_day }
import ./schedule { Schedule, Therapist }
import ./sentences { Answer }

pub table Button | number: u8 {
  next           | 1
  room           | 2
  rest           | 3
}

pub fn Button.from_number(number: Int) -> Button? {
  Button.all.first_where(button => button.number == number)
}

// Looks as far as the end of tomorrow.
pub fn answer(schedule: Schedule, therapist: Therapist, button: Button, now: Minute) -> Answer {
  midnight = now - now.floor_mod(minutes_per_day)
  appointments = schedule.during(therapist, now, midnight + 2 * minutes_per_day)
  if button is not :next and appointments.first_where(it => it.start <= now) is some(current) {
    return :busy(current.end() - midnight, current.room)
  }

  next = appointments.filter(it => it.start >= now).min_by(it => it.start) else return :free
  start = next.start - midnight
  match button {
    :next => :next(start, next.room)
    :room => :go_to(start, next.room)
    :rest => :rest(next.start - now, start, next.room)
  }
}
