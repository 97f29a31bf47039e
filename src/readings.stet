// What button 4 tells a therapist: their day, in one part for each press. The server remembers
// nothing of a reading. Its place is in the marker, which the speaker sends back.
must only panic explicitly

import ./local_time { midnight_of, Minute, minutes_per_day, start_of_day }
import ./numbers { Sayable }
import ./questions { late_minutes }
import ./schedule { Appointment, is_in_order, Schedule, Therapist }
import ./sentences { Answer }
import ./times { Time }

// Zero begins a reading, and follows its last part.
pub type Marker = u64

// `answer` is none if nothing of the day is left to tell.
pub data Part { answer: Answer?, next: Marker = 0 }

// This is added to a minute, so that one before 1970 has a marker too.
const bias = 1 << 40

// What's left of a reading: the appointments that start from the minute `from` to the end of its
// day, after that day's summary if `has_summary`. It names a time and not a position in a list, so
// a booking or a cancellation can't shift it.
pub data Place { from: Int where -bias <= it <= Int.max_value() - bias, has_summary: Bool = false }

fn Place.marker(self) -> Marker {
  2 * u64(@from + bias) + if @has_summary { 1 } else { 0 }
}

// Any marker is some place, so a made-up one needs no rules of its own.
pub fn place_of(marker: Marker) -> Place {
  Place { from: Int(marker / 2) - bias, has_summary: marker % 2 == 1 }
}

// The part that a press with this marker gets.
pub fn part(schedule: Schedule, therapist: Therapist, marker: Marker, now: Minute) -> Part {
  spec button_two = questions.answer(schedule, therapist, :room, now)
  spec is_cut_short = is_in_first_15_minutes(schedule, therapist, now)
  claim if is_cut_short { result == Part { answer: button_two } }
  claim if not is_cut_short and marker != 0 {
    is_part_at(result, place_of(marker), schedule, therapist, now)
  }

  // A reading is of today if any is still to start today, and otherwise of tomorrow. It begins with
  // the appointment under way, if there is one.
  spec today = start_of_day(now)
  spec has_today = any it: Appointment { is_to_come(schedule, therapist, it, today, now) }
  spec has_tomorrow = any it: Appointment { is_to_come(schedule, therapist, it, today + 1440, now) }
  spec is_busy = any it: Appointment {
    schedule.stands(therapist, it) and it.overlaps(now, now + 1)
  }

  claim if not is_cut_short and marker == 0 {
    whole_day = Place { from: if has_today { today } else { today + 1440 }, has_summary: true }
    if not has_today and not has_tomorrow {
      result == Part { answer: button_two }
    } else if is_busy {
      result.answer == button_two and result.next != 0 and place_of(result.next) == whole_day
    } else {
      is_part_at(result, whole_day, schedule, therapist, now)
    }
  }

  appointments = schedule.during(therapist, now, midnight_of(now) + 2 * minutes_per_day)
  place = place_to_read(appointments, marker, now)
  begins_while_busy = marker == 0 and appointments.any(it => it.start <= now)
  if place is some(here) and not begins_while_busy {
    return part_at(here, schedule, therapist, now)
  }

  Part { answer: questions.answer(schedule, therapist, :room, now), next: place?.marker() else 0 }
}

// Where the reading has got to, given the appointments from now to the end of tomorrow. It's none
// in an appointment's first 15 minutes, or if a new reading has no day to read.
fn place_to_read(appointments: [Appointment], marker: Marker, now: Minute) -> Place? {
  if appointments.any(it => it.start <= now < it.start + late_minutes) { return none }
  if marker != 0 { return place_of(marker) }
  first = try appointments.first_where(it => it.start > now)
  Place { from: midnight_of(first.start), has_summary: true }
}

fn part_at(place: Place, schedule: Schedule, therapist: Therapist, now: Minute) -> Part {
  claim is_part_at(result, place, schedule, therapist, now)

  today = midnight_of(now)
  day = midnight_of(place.from)
  of_day = still_to_start(schedule, therapist, day, now)
  if place.has_summary and of_day.last() is some(last) and Sayable.of(of_day.size) is some(count) {
    return Part {
      answer: :summary(count, is_tomorrow: day > today, end: Time.of(last.end() - today)),
      next: Place { from: day }.marker(),
    }
  }

  told = of_day.first_where(it => it.start >= place.from) else return Part { answer: none }
  is_last = of_day.all(it => it.start <= told.start)
  Part {
    answer: :upcoming(told.start - today, told.room, end: Time.of(told.end() - today)),
    next: if is_last { 0 } else { Place { from: told.start + 1 }.marker() },
  }
}

fn still_to_start(
  schedule: Schedule,
  therapist: Therapist,
  day: Int,
  now: Minute,
) -> List<Appointment> {
  claim lists_day(result, schedule, therapist, day, now)

  today = midnight_of(now)
  if not today <= day <= today + minutes_per_day { return [] }
  from = max(day, now + 1)
  schedule.during(therapist, from, day + minutes_per_day).filter(it => it.start >= from)
}

// Whether one of the therapist's appointments is under way, and in its first 15 minutes.
pub spec fn is_in_first_15_minutes(schedule: Schedule, who: Therapist, now: Int) -> Bool {
  any it: Appointment {
    schedule.stands(who, it) and it.overlaps(now, now + 1) and now - it.start <= 14
  }
}

// Whether this appointment is still to start on the day that begins at `day`, which is today or
// tomorrow.
pub spec fn is_to_come(
  schedule: Schedule,
  who: Therapist,
  it: Appointment,
  day: Int,
  now: Int,
) -> Bool {
  schedule.stands(who, it)
    and now < it.start
    and day <= it.start < day + 24 * 60
    and start_of_day(now) <= day <= start_of_day(now) + 24 * 60
}

// Whether the list has just that day's appointments that are still to start, each once, in order.
pub spec fn lists_day(
  list: [Appointment],
  schedule: Schedule,
  who: Therapist,
  day: Int,
  now: Int,
) -> Bool {
  is_in_order(list)
    and every it: Appointment { list.has(it) == is_to_come(schedule, who, it, day, now) }
}

// Whether `end` is the appointment's, or none for one at or after the midnight that ends tomorrow.
spec fn is_end_of(end: Int?, it: Appointment, now: Int) -> Bool {
  exact = it.start + it.length - start_of_day(now)
  if exact < 48 * 60 { end == exact } else { end is none }
}

// Whether this is the part that's due at this place in a reading.
pub spec fn is_part_at(
  part: Part,
  place: Place,
  schedule: Schedule,
  who: Therapist,
  now: Int,
) -> Bool {
  day = start_of_day(place.from)
  any list: List<Appointment> {
    lists_day(list, schedule, who, day, now)
      and if place.has_summary and 1 <= list.size <= 999 {
        part.answer is some(:summary(count, is_tomorrow, end))
          and count == list.size
          and is_tomorrow == (day != start_of_day(now))
          and is_end_of(end, list[list.size - 1], now)
          and part.next != 0
          and place_of(part.next).from == day
          and not place_of(part.next).has_summary
      } else if list.first_where(it => it.start >= place.from) is some(told) {
        part.answer is some(:upcoming(start, room, end))
          and start_of_day(now) + start == told.start
          and room == told.room
          and is_end_of(end, told, now)
          and (part.next == 0) == (told == list[list.size - 1])
          and (part.next == 0 or place_of(part.next) == Place { from: told.start + 1 })
      } else {
        part.answer is none and part.next == 0
      }
  }
}
