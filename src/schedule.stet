// Every therapist's appointments. One is known by its therapist and the minute that it starts.
import server/store
import ./local_time { midnight_of, Minute, minutes_per_day, start_of_day }
import ./refusal { Refusal }

const max_bookings = 1_000_000
const max_length = minutes_per_day
const history_minutes = 90 * minutes_per_day

pub type Therapist = Int where 1 <= it <= 65_535
pub type Room = Int where 1 <= it <= 999
pub type Length = Int where 1 <= it <= max_length  // in minutes

pub data Appointment { start: Minute, length: Length, room: Room }

// The first minute that's free again.
pub fn Appointment.end(self) -> Int { @start + @length }

// A canceled booking is kept, so that the desk can still see it, until another takes its start.
data Booking { length: Length, room: Room, is_canceled: Bool = false }

fn Booking.at(self, start: Minute) -> Appointment {
  Appointment { start, length: @length, room: @room }
}

data BookingIndexes { start_and_therapist: store.Index<(Int, Int)> }

BookingIndexes is store.Indexes<(Int, Int), Booking> {
  fn add_keys(edit self, key: (Int, Int), _booking: Booking) {
    (therapist, start) = key
    @start_and_therapist.add((start, therapist))
  }
}

pub type Schedule {
  bookings: store.Table<(Int, Int), Booking, store.InMemory, BookingIndexes> =
    store.Table(max_rows: max_bookings),
}

pub Schedule is store.Tables

pub fn Schedule.new() -> Schedule { Schedule {} }

// Whether the therapist has this appointment, and it isn't canceled.
pub spec fn Schedule.stands(self, therapist: Therapist, appointment: Appointment) -> Bool {
  @bookings.row((therapist, appointment.start)) is some(booking)
    and not booking.is_canceled
    and booking.length == appointment.length
    and booking.room == appointment.room
}

pub spec fn Appointment.overlaps(self, from: Int, to: Int) -> Bool {
  @start < to and from < @start + @length
}

// Whether it ended by the midnight that began today.
pub spec fn Appointment.ended_before_today(self, now: Int) -> Bool {
  @start + @length <= start_of_day(now)
}

// Whether the therapist has an appointment that starts then, and it isn't canceled.
pub spec fn Schedule.has_one_at(self, therapist: Therapist, start: Minute) -> Bool {
  @bookings.row((therapist, start)) is some(booking) and not booking.is_canceled
}

// Whether the desk can still see an appointment that starts then, canceled or not.
pub spec fn Schedule.remembers(self, therapist: Int, start: Int) -> Bool {
  @bookings.row((therapist, start)) is not none
}

// Like `has_one_at`, but that appointment ended before today.
pub spec fn Schedule.has_a_past_one_at(
  self,
  therapist: Therapist,
  start: Minute,
  now: Int,
) -> Bool {
  any it: Appointment {
    @stands(therapist, it) and it.start == start and it.ended_before_today(now)
  }
}

pub spec fn Schedule.is_full(self) -> Bool { @bookings.size() >= @bookings.max_rows }

// Whether it remembers any that started more than 90 days ago.
pub spec fn Schedule.has_an_old_one(self, now: Int) -> Bool {
  any who: Int {
    any start: Int { @remembers(who, start) and start < now - 90 * 24 * 60 }
  }
}

// Whether a booking may forget this one: the schedule is full, it started more than 90 days ago,
// and no other starts earlier, or as early for a therapist with a lower number.
pub spec fn Schedule.may_forget(self, therapist: Int, start: Int, now: Int) -> Bool {
  @is_full() and start < now - 90 * 24 * 60 and every who: Int {
    every at: Int {
      if @remembers(who, at) { start < at or (start == at and therapist <= who) }
    }
  }
}

// Whether nobody is booked for two appointments at once. `State.rules` has every change keep this.
pub spec fn Schedule.has_no_overlaps(self) -> Bool {
  every who: Therapist {
    every one: Appointment {
      every other: Appointment {
        if @stands(who, one) and @stands(who, other) and one != other {
          one.start + one.length <= other.start or other.start + other.length <= one.start
        }
      }
    }
  }
}

// Whether this appointment is under way at `now`, and is the therapist's only one that is.
pub spec fn Schedule.is_busy_with(
  self,
  therapist: Therapist,
  appointment: Appointment,
  now: Int,
) -> Bool {
  @stands(therapist, appointment)
    and appointment.overlaps(now, now + 1)
    and every other: Appointment {
      if @stands(therapist, other) and other.overlaps(now, now + 1) { other == appointment }
    }
}

// So on a saved schedule, a claim that supposes `is_busy_with` covers every appointment under way.
pub proof fn only_one_is_under_way(schedule: Schedule, who: Therapist, it: Appointment, now: Int) {
  require schedule.has_no_overlaps()
  require schedule.stands(who, it) and it.overlaps(now, now + 1)
  claim schedule.is_busy_with(who, it, now)
}

// Whether each starts after all those before it, so that none is there twice.
pub spec fn is_in_order(appointments: [Appointment]) -> Bool {
  every later in 0..appointments.size {
    every earlier in 0..later { appointments[earlier].start < appointments[later].start }
  }
}

// Returns the therapist's appointments that take up any minute in `from..to`, apart from
// canceled ones. The earliest comes first.
pub fn Schedule.during(self, therapist: Therapist, from: Int, to: Int) -> List<Appointment> {
  claim every it in result { @stands(therapist, it) and it.overlaps(from, to) }
  claim every it: Appointment {
    if @stands(therapist, it) and it.overlaps(from, to) { result.has(it) }
  }

  claim is_in_order(result)

  rows = @bookings.all().after((therapist, from - max_length)).before((therapist, to)).to_list()
  prove every row in rows { @bookings.row(row.0) == some(row.1) }
  prove every row in rows { row.0.0 == therapist }
  prove every row in rows { row.0.1 < to }
  prove every start: Int {
    if from - max_length < start < to and @bookings.row((therapist, start)) is some(booking) {
      rows.has(((therapist, start), booking))
    }
  }

  prove every later in 0..rows.size {
    every earlier in 0..later { rows[earlier].0.1 < rows[later].0.1 }
  }

  rows.filter_map((((_, start), booking)) => {
    if not booking.is_canceled and start + booking.length > from { booking.at(start) } else { none }
  })
}

pub data Listed { appointment: Appointment, is_canceled: Bool }

// Returns all that start on the day that begins at `midnight`, in order.
pub fn Schedule.list_day(self, therapist: Therapist, midnight: Minute) -> List<Listed> {
  rows = @bookings.all().from((therapist, midnight)).before((therapist, midnight + minutes_per_day))
  rows.to_list().map((((_, start), booking)) => {
    Listed { appointment: booking.at(start), is_canceled: booking.is_canceled }
  })
}

pub fn Schedule.book(edit self, therapist: Therapist, appointment: Appointment, now: Minute) {
  claim if succeeds { @stands(therapist, appointment) }
  claim if (old self).has_no_overlaps() { @has_no_overlaps() }

  // A booking is refused only for the reason that's given.
  claim if fails Refusal(reason) {
    match reason {
      :past => appointment.start + appointment.length <= now
      :overlap => any other: Appointment {
        (old self).stands(therapist, other)
          and other.overlaps(appointment.start, appointment.start + appointment.length)
      }
      :full => (old self).is_full() and not (old self).has_an_old_one(now)
      else => false
    }
  }

  // The therapist had nothing else at that time.
  claim every other: Appointment {
    if succeeds and (old self).stands(therapist, other) {
      not other.overlaps(appointment.start, appointment.start + appointment.length)
    }
  }

  // No other appointment changes, unless it's forgotten to make room for this one.
  claim every key: (Int, Int) {
    is_forgotten = succeeds
      and not (old self).remembers(therapist, appointment.start)
      and (old self).may_forget(key.0, key.1, now)
    if fails or key != (therapist, appointment.start) {
      @bookings.row(key) == if is_forgotten { none } else { (old @bookings).row(key) }
    }
  }

  Appointment { start, length, room } = appointment
  if appointment.end() <= now { fail Refusal.past }
  if not @during(therapist, start, appointment.end()).is_empty() { fail Refusal.overlap }
  key = (therapist, start)
  if @bookings.size() >= @bookings.max_rows and not @bookings.has(key) { @forget_earliest(now) }
  @bookings.put(key, Booking { length, room })
}

// Makes room in a full schedule, which would otherwise stay full for good.
fn Schedule.forget_earliest(edit self, now: Minute) {
  in_order = @bookings.all_by(it => it.start_and_therapist)
  [(therapist, start)] = in_order.limit(1).keys() else fail Refusal.full
  if start >= now - history_minutes { fail Refusal.full }
  @bookings.remove((therapist, start))
}

// One that ended today can still be canceled, so that the desk can mark a no-show.
pub fn Schedule.cancel(edit self, therapist: Therapist, start: Minute, now: Minute) {
  claim if not (old self).has_one_at(therapist, start) {
    fails Refusal(:missing | :canceled)
  } else if (old self).has_a_past_one_at(therapist, start, now) {
    fails Refusal(:past)
  } else {
    succeeds
  }

  claim if (old self).has_no_overlaps() { @has_no_overlaps() }

  // Just that appointment is canceled.
  claim every who: Therapist {
    every it: Appointment {
      is_canceled = succeeds and (who, it.start) == (therapist, start)
      @stands(who, it) == ((old self).stands(who, it) and not is_canceled)
    }
  }

  booking = @bookings.get((therapist, start)) else fail Refusal.missing
  if booking.is_canceled { fail Refusal.canceled }
  midnight = midnight_of(now)
  if booking.at(start).end() <= midnight { fail Refusal.past }
  @bookings.put((therapist, start), Booking { ..booking, is_canceled: true })
}

// Whether `start` is at or after `from`, and on the same date.
pub spec fn is_in_rest_of_day(start: Int, from: Int) -> Bool {
  from <= start and start_of_day(start) == start_of_day(from)
}

// Cancels the therapist's appointments that start at `from` or later that day, and returns them,
// earliest first. It's refused if one of them ended before today.
pub fn Schedule.cancel_rest_of_day(
  edit self,
  therapist: Therapist,
  from: Minute,
  now: Minute,
) -> List<Appointment> {
  claim if succeeds {
    is_in_order(result) and every it: Appointment {
      result.has(it) == ((old self).stands(therapist, it) and is_in_rest_of_day(it.start, from))
    }
  }

  // Just those are canceled.
  claim every who: Therapist {
    every it: Appointment {
      if succeeds {
        is_canceled = who == therapist and result.has(it)
        @stands(who, it) == ((old self).stands(who, it) and not is_canceled)
      }
    }
  }

  spec reaches_past = any it: Appointment {
    (old self).stands(therapist, it)
      and is_in_rest_of_day(it.start, from)
      and it.ended_before_today(now)
  }

  claim if reaches_past { fails Refusal(:past) } else { succeeds }
  claim if (old self).has_no_overlaps() { @has_no_overlaps() }

  // A refusal comes before any cancellation, since the earliest to start is the earliest to end.
  claim every who: Therapist {
    every it: Appointment {
      if fails and (old self).has_no_overlaps() { @stands(who, it) == (old self).stands(who, it) }
    }
  }

  day_end = midnight_of(from) + minutes_per_day
  due = @during(therapist, from, day_end).filter(it => it.start >= from)
  for at, appointment in due {
    invariant every who: Therapist {
      every it: Appointment {
        is_canceled = who == therapist and due[..at].has(it)
        @stands(who, it) == ((old self).stands(who, it) and not is_canceled)
      }
    }

    invariant every it in due[..at] { not it.ended_before_today(now) }

    @cancel(therapist, appointment.start, now)
  }

  due
}
