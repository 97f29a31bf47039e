// Applies the desk's changes to the saved state. What the claims name is defined at the end.
import ./changes { Change, Outcome }
import ./local_time { Minute, start_of_day }
import ./receipts { Reference }
import ./refusal { Refusal }
import ./schedule { Appointment, is_in_order, Schedule, Therapist }
import ./state { State }

// A refused move has made its cancellation. It's the store that discards a change that fails.
fn apply(edit state: State, change: Change, now: Minute) -> Outcome {
  spec before = old state.schedule
  claim if succeeds { does_what_it_says(change, before, state.schedule, now) }
  claim sets_just_its_speaker(change, old state, state)
  claim if succeeds { (result is :day_off(_)) == (change is :off(_, _)) }
  claim if succeeds and change is :off(absent, from) and result is :day_off(canceled) {
    cancels_just(canceled, absent, from, before, state.schedule)
      and leaves_nobody_waiting(absent, from, state.schedule)
  }

  // A refused OFF has canceled nothing, even before the store discards it.
  claim if fails and change is :off(_, _) and before.has_no_overlaps() {
    same_ones_stand(before, state.schedule)
  }

  claim if fails Refusal(reason) { is_cause_to_refuse(reason, change, before, now) }
  claim if cancels_a_past_one(change, before, now) { fails Refusal(:past) }
  claim if names_none(change, before) { fails Refusal(:missing | :canceled) }

  match change {
    :book(therapist, appointment) => state.schedule.book(therapist, appointment, now)
    :cancel(therapist, start) => state.schedule.cancel(therapist, start, now)
    :off(therapist, from) =>
      return :day_off(state.schedule.cancel_rest_of_day(therapist, from, now))
    :move(from, start, to, appointment) => {
      state.schedule.cancel(from, start, now)
      state.schedule.book(to, appointment, now)
    }
    :set_speaker(therapist, speaker) => state.speakers.put(therapist, speaker)
  }

  :done
}

// Like `apply`, but a repeat changes nothing, and returns what its first try did.
pub fn apply_once(
  edit state: State,
  change: Change,
  reference: Reference?,
  now: Minute,
) -> Outcome {
  spec kept = if reference is some(given) { (old state.receipts).row(given) } else { none }

  claim if succeeds { (result is :day_off(_)) == (change is :off(_, _)) }

  // A line whose reference is kept can't undo anybody's work, or renew that reference.
  claim if kept is not none { identical(state, old state) }
  claim if kept is some(receipt) {
    if receipt.change == change {
      succeeds and result == receipt.outcome()
    } else {
      fails Refusal(:reused)
    }
  }

  // Any other line does just what `apply` does, so the claims of that hold here too.
  claim before apply(found, applied, at) {
    identical(found, old state) and identical(applied, change) and at == now
  }

  claim if succeeds and kept is none {
    any apply(left, _, _) returned outcome {
      result == outcome
        and identical(state.schedule, left.schedule)
        and identical(state.speakers, left.speakers)
    }
  }

  claim if fails Refusal(reason) and kept is none {
    any apply(_, _, _) failed given { given == reason }
  }

  // A new reference is saved, with all that a repeat needs, exactly when its change is accepted.
  claim if succeeds and kept is none and reference is some(given) {
    state.receipts.total == old state.receipts.total + 1
      and state.receipts.row(given) is some(receipt)
      and receipt.number == old state.receipts.total
      and identical(receipt.change, change)
      and receipt.outcome() == result
  } else {
    identical(state.receipts, old state.receipts)
  }

  name = reference else return apply(edit state, change, now)
  if state.receipts.get(name) is some(first) {
    if first.change != change { fail Refusal.reused }
    return first.outcome()
  }

  outcome = apply(edit state, change, now)
  state.receipts.add(name, change, outcome)
  outcome
}

// What the change names is booked or canceled, and the rest stays as it was, apart from one that a
// full schedule may forget.
spec fn does_what_it_says(change: Change, before: Schedule, after: Schedule, now: Int) -> Bool {
  every who: Therapist {
    every it: Appointment {
      is_kept = before.stands(who, it) and not change.cancels(who, it.start)
      if not before.may_forget(who, it.start, now) {
        after.stands(who, it) == (is_kept or change.books(who, it))
      }
    }
  }
}

spec fn sets_just_its_speaker(change: Change, before: State, after: State) -> Bool {
  every who: Therapist {
    if change is :set_speaker(owner, speaker) and owner == who {
      identical(after.speakers.row(who), some(speaker))
    } else {
      identical(after.speakers.row(who), before.speakers.row(who))
    }
  }
}

// The desk phones just the customers whose appointments an OFF canceled, each once, earliest first.
// However old they are, it books none, and cancels none of another therapist, an earlier start or
// another date. This doesn't rest on `Change.cancels`.
spec fn cancels_just(
  listed: [Appointment],
  absent: Therapist,
  from: Minute,
  before: Schedule,
  after: Schedule,
) -> Bool {
  is_in_order(listed) and every who: Therapist {
    every it: Appointment {
      if who == absent and listed.has(it) {
        before.stands(who, it)
          and not after.stands(who, it)
          and from <= it.start < start_of_day(from) + 24 * 60
      } else {
        after.stands(who, it) == before.stands(who, it)
      }
    }
  }
}

// After an OFF, no customer is left waiting for that therapist for the rest of that date.
spec fn leaves_nobody_waiting(absent: Therapist, from: Minute, after: Schedule) -> Bool {
  every it: Appointment {
    if after.stands(absent, it) { not from <= it.start < start_of_day(from) + 24 * 60 }
  }
}

spec fn same_ones_stand(before: Schedule, after: Schedule) -> Bool {
  every who: Therapist {
    every it: Appointment { after.stands(who, it) == before.stands(who, it) }
  }
}

// Whether the change would cancel one that ended before today, whatever a move's new time is.
spec fn cancels_a_past_one(change: Change, schedule: Schedule, now: Int) -> Bool {
  any who: Therapist {
    any it: Appointment {
      schedule.stands(who, it) and change.cancels(who, it.start) and it.ended_before_today(now)
    }
  }
}

// Whether it's a CANCEL or a MOVE, and no appointment stands at the time that it names. The desk
// mustn't be told OK for a mistyped time, while the appointment that it meant still stands.
spec fn names_none(change: Change, schedule: Schedule) -> Bool {
  change is :cancel(who, start) | :move(who, start, _, _) and not schedule.has_one_at(who, start)
}

// A change is refused only for cause. A move isn't in its own way.
spec fn is_cause_to_refuse(reason: Refusal, change: Change, schedule: Schedule, now: Int) -> Bool {
  match (reason, change) {
    (:missing | :canceled, _) => names_none(change, schedule)
    (:past, :book(_, it) | :move(_, _, _, it)) if it.start + it.length <= now => true
    (:past, _) => cancels_a_past_one(change, schedule, now)
    (:overlap, :book(who, it) | :move(_, _, who, it)) => any other: Appointment {
      schedule.stands(who, other)
        and not change.cancels(who, other.start)
        and other.overlaps(it.start, it.start + it.length)
    }
    (:full, :book(_, _) | :move(_, _, _, _)) => {
      schedule.is_full() and not schedule.has_an_old_one(now)
    }
    else => false
  }
}
