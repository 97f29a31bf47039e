// What button 4 tells a therapist: their day, in one part for each press. The server remembers
// nothing of a reading. Its place is in the marker, which the speaker sends back.
must only panic explicitly

import ./buttons { late_minutes }
import ./local_time { midnight_of, Minute, minutes_per_day }
import ./numbers { Sayable }
import ./schedule { Appointment, Schedule, Therapist }
import ./sentences { Answer }
import ./times { Time }

pub const button_number = 4

// Zero begins a reading, and follows its last part.
pub type Marker = u64

// `answer` is none if nothing of the day is left to tell.
pub data Part { answer: Answer?, next: Marker = 0 }

// This is added to a minute, so that one before 1970 has a marker too.
const bias = 1 << 40

// What's left of a reading: the appointments that start from the minute `from` to the end of its
// day, after that day's summary if `has_summary`. It names a time and not a position in a list, so
// a booking or a cancellation can't shift it.
pub data Place { from: Int where -bias <= it <= Int.max_value() - bias, has_summary: Bool = false }

fn Place.marker(self) -> Marker {
  2 * u64(@from + bias) + if @has_summary { 1 } else { 0 }
}

// Any marker is some place, so a made-up one needs no rules of its own.
pub fn place_of(marker: Marker) -> Place {
  Place { from: Int(marker / 2) - bias, has_summary: marker % 2 == 1 }
}

// The part that a press with this marker gets.
pub fn part(schedule: Schedule, therapist: Therapist, marker: Marker, now: Minute) -> Part {
  appointments = schedule.during(therapist, now, midnight_of(now) + 2 * minutes_per_day)
  current = appointments.first_where(it => it.start <= now)
  if current is some(it) and now < it.start + late_minutes {
    return Part { answer: buttons.answer(schedule, therapist, :room, now) }
  }

  coming = appointments.filter(it => it.start > now)
  if marker != 0 { return part_at(place_of(marker), coming, now) }

  first = coming.first()
    else return Part { answer: buttons.answer(schedule, therapist, :room, now) }
  whole_day = Place { from: midnight_of(first.start), has_summary: true }
  if current is none { return part_at(whole_day, coming, now) }
  Part { answer: buttons.answer(schedule, therapist, :room, now), next: whole_day.marker() }
}

// `coming` has the appointments that are still to start today or tomorrow, in order.
fn part_at(place: Place, coming: [Appointment], now: Minute) -> Part {
  today = midnight_of(now)
  day = midnight_of(place.from)
  of_day = coming.filter(it => day <= it.start < day + minutes_per_day)
  if place.has_summary and of_day.last() is some(last) and Sayable.of(of_day.size) is some(count) {
    return Part {
      answer: :summary(count, is_tomorrow: day > today, end: Time.of(last.end() - today)),
      next: Place { from: day }.marker(),
    }
  }

  told = of_day.first_where(it => it.start >= place.from) else return Part { answer: none }
  is_last = of_day.all(it => it.start <= told.start)
  Part {
    answer: :upcoming(told.start - today, told.room, end: Time.of(told.end() - today)),
    next: if is_last { 0 } else { Place { from: told.start + 1 }.marker() },
  }
}
