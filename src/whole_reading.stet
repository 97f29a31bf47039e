// Proves that a reading which is heard to its end misses nothing and repeats nothing, whatever the
// desk does between its presses. Nothing here runs.
import ./local_time { Minute, start_of_day }
import ./readings { is_in_first_15_minutes, is_to_come, Marker, Part, place_of }
import ./schedule { Appointment, Schedule, Therapist }

// One press of button 4, with the schedule and the clock as they were then, and what it got.
pub spec data Step { schedule: Schedule, now: Minute, marker: Marker, part: Part }

spec fn Step.is_served(self, who: Therapist) -> Bool {
  readings.part(@schedule, who, @marker, @now) returns _
    and readings.part(@schedule, who, @marker, @now) == @part
}

// The start of the appointment that this step tells of, unless it's another kind of part.
spec fn Step.start_told(self) -> Int? {
  :upcoming(start, _, _) = try @part.answer else return none
  start_of_day(@now) + start
}

// Whether each press sends the marker that the one before it got, from zeros to zeros.
spec fn is_whole(steps: [Step], who: Therapist) -> Bool {
  steps.size > 0
    and steps[0].marker == 0
    and steps[steps.size - 1].part.next == 0
    and (every step in steps { step.is_served(who) })
    and every at in 1..steps.size {
      steps[at].marker != 0 and steps[at].marker == steps[at - 1].part.next
    }
}

// Appointments are told earliest first, so none is told twice.
pub proof fn tells_in_order(steps: [Step], who: Therapist, earlier: Size, later: Size) {
  require is_whole(steps, who) and earlier < later < steps.size
  claim if steps[earlier].start_told() is some(first) {
    is_behind(first, steps[later].marker)
      and if steps[later].start_told() is some(second) { first < second } else { true }
  }

  if earlier < later - 1 { tells_in_order(steps, who, earlier, later - 1) }
  never_goes_back(steps[later - 1], who)
  never_goes_back(steps[later], who)  // What's told isn't behind the marker that asked for it.
}

// Whether a reading that has got to this marker is past its summary, and past this minute.
spec fn is_behind(minute: Int, marker: Marker) -> Bool {
  not place_of(marker).has_summary and minute < place_of(marker).from
}

proof fn never_goes_back(step: Step, who: Therapist) {
  require step.is_served(who)
  claim if step.start_told() is some(start) {
    (step.marker == 0 or place_of(step.marker).from <= start)
      and (step.part.next == 0 or is_behind(start, step.part.next))
  } else if step.marker != 0 and not place_of(step.marker).has_summary {
    step.part.next == 0
  }
}

// Each appointment of the day being read is told, if it stood throughout and hasn't started. Only
// an appointment's first 15 minutes cut that short.
pub proof fn misses_none(steps: [Step], who: Therapist, it: Appointment) {
  require is_whole(steps, who) and is_owed(it, steps, who)
  claim any step in steps { step.start_told() == it.start }

  is_told_or_ahead(steps, who, it, steps.size - 1)
}

// This supposes that the clock isn't set back to before the first press.
spec fn is_owed(it: Appointment, steps: [Step], who: Therapist) -> Bool {
  steps.size > 0 and is_on_day_read(it, steps[0], who) and every step in steps {
    step.schedule.stands(who, it)
      and steps[0].now <= step.now < it.start
      and not is_in_first_15_minutes(step.schedule, who, step.now)
  }
}

// The day being read is today if any is still to start today, and otherwise tomorrow.
spec fn is_on_day_read(it: Appointment, first: Step, who: Therapist) -> Bool {
  today = start_of_day(first.now)
  has_today = any other: Appointment { is_to_come(first.schedule, who, other, today, first.now) }
  start_of_day(it.start) == if has_today { today } else { today + 24 * 60 }
}

// Whether a reading that has got to this marker has yet to reach the appointment.
spec fn is_ahead(it: Appointment, marker: Marker) -> Bool {
  marker != 0 and start_of_day(it.start) <= place_of(marker).from <= it.start
}

proof fn is_told_or_ahead(steps: [Step], who: Therapist, it: Appointment, at: Size) {
  require is_whole(steps, who) and is_owed(it, steps, who) and at < steps.size
  claim is_ahead(it, steps[at].part.next) or any step in steps { step.start_told() == it.start }

  if at > 0 { is_told_or_ahead(steps, who, it, at - 1) }
  if at == 0 or is_ahead(it, steps[at].marker) { never_skips(steps[at], who, it) }
}

proof fn never_skips(step: Step, who: Therapist, it: Appointment) {
  require step.is_served(who) and not is_in_first_15_minutes(step.schedule, who, step.now)
  require is_to_come(step.schedule, who, it, start_of_day(it.start), step.now)
  require is_ahead(it, step.marker) or (step.marker == 0 and is_on_day_read(it, step, who))
  claim step.start_told() == it.start or is_ahead(it, step.part.next)
}
