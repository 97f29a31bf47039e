// What the server keeps on disk.
import server/saved_state
import server/store
import ./changes { Change }
import ./local_time { Minute, start_of_day }
import ./receipts { Receipts, Reference }
import ./refusal { Refusal }
import ./schedule { Appointment, is_in_order, Schedule, Therapist }
import ./speakers { Speaker }

pub type State {
  pub schedule: Schedule = Schedule(),
  pub speakers: store.Table<Int, Speaker> = store.Table(),  // by their owners' numbers
  pub receipts: Receipts = Receipts(),
}

pub State is store.Tables

pub State is saved_state.Stored {
  // These are proved of every change, including any that's added later. They never run.
  fn rules(before: State, after: State, edit tx: saved_state.Tx) {
    proved require if before.schedule.has_no_overlaps() { after.schedule.has_no_overlaps() }

    // Nothing is forgotten while the schedule has room. The clock has no say in this.
    proved require every who: Int {
      every start: Int {
        if before.schedule.remembers(who, start) and not before.schedule.is_full() {
          after.schedule.remembers(who, start)
        }
      }
    }

    // A full schedule forgets only its earliest, and only if that started more than 90 days ago.
    proved require every who: Int {
      every start: Int {
        if before.schedule.remembers(who, start) and not after.schedule.remembers(who, start) {
          before.schedule.may_forget(who, start, local_time.minute_of(tx.now))
        }
      }
    }

    // An appointment that ended before today stays as it is, until a full schedule forgets it.
    proved require every who: Therapist {
      every it: Appointment {
        now = local_time.minute_of(tx.now)
        has_ended = before.schedule.stands(who, it) and it.ended_before_today(now)
        if has_ended and not before.schedule.may_forget(who, it.start, now) {
          after.schedule.stands(who, it)
        }
      }
    }

    // A receipt stays as it is while it's among the last 10,000, and no longer.
    proved require every reference: Text {
      if before.receipts.row(reference) is some(receipt) and after.receipts.is_recent(receipt) {
        identical(after.receipts.row(reference), some(receipt))
      }
    }

    proved require if before.receipts.are_all_recent() { after.receipts.are_all_recent() }
  }
}

pub proof fn new_state_has_no_overlaps() { claim State {}.schedule.has_no_overlaps() }
pub proof fn new_state_has_no_old_receipts() { claim State {}.receipts.are_all_recent() }

pub const database = saved_state.Database<State>.new()

// Returns what an OFF canceled, and nothing for any other change.
// A refused move has made its cancellation. It's the store that discards a change that fails.
pub fn State.apply(edit self, change: Change, now: Minute) -> List<Appointment> {
  // What the change names is booked or canceled, and the rest stays as it was, apart from one that
  // a full schedule may forget.
  claim every who: Therapist {
    every it: Appointment {
      is_kept = (old @schedule).stands(who, it) and not change.cancels(who, it.start)
      if succeeds and not (old @schedule).may_forget(who, it.start, now) {
        @schedule.stands(who, it) == (is_kept or change.books(who, it))
      }
    }
  }

  // The desk phones just the customers whose appointments an OFF canceled, each once, earliest
  // first. However old they are, it books none, and cancels none of another therapist, an earlier
  // start or another date. This doesn't rest on `cancels`.
  claim if succeeds and change is :off(absent, from) {
    is_in_order(result) and every who: Therapist {
      every it: Appointment {
        if who == absent and result.has(it) {
          (old @schedule).stands(who, it)
            and not @schedule.stands(who, it)
            and from <= it.start < start_of_day(from) + 24 * 60
        } else {
          @schedule.stands(who, it) == (old @schedule).stands(who, it)
        }
      }
    }
  }

  // After an OFF, no customer is left waiting for that therapist for the rest of that date.
  claim if succeeds and change is :off(absent, from) {
    every it: Appointment {
      if @schedule.stands(absent, it) { not from <= it.start < start_of_day(from) + 24 * 60 }
    }
  }

  // A refused OFF has canceled nothing, even before the store discards it.
  claim if fails and change is :off(_, _) and (old @schedule).has_no_overlaps() {
    every who: Therapist {
      every it: Appointment { @schedule.stands(who, it) == (old @schedule).stands(who, it) }
    }
  }

  // The desk isn't told OK for a mistyped time, while the appointment that it meant still stands.
  claim if succeeds and change is :cancel(who, start) | :move(who, start, _, _) {
    (old @schedule).has_one_at(who, start)
  }

  // Naming an appointment that ended before today gets `past`, whatever a move's new time is.
  claim every who: Therapist {
    every it: Appointment {
      has_ended = (old @schedule).stands(who, it) and it.ended_before_today(now)
      if has_ended and change.cancels(who, it.start) { fails Refusal(:past) }
    }
  }

  // Naming none that stands gets `missing` or `canceled`, and never `past`.
  claim if change is :cancel(who, start) | :move(who, start, _, _) {
    if not (old @schedule).has_one_at(who, start) { fails Refusal(:missing | :canceled) }
  }

  claim every who: Therapist {
    if change is :set_speaker(owner, speaker) and owner == who {
      identical(@speakers.row(who), some(speaker))
    } else {
      identical(@speakers.row(who), (old @speakers).row(who))
    }
  }

  // A change is refused only for cause. A move isn't in its own way.
  claim if fails Refusal(reason) {
    match (reason, change) {
      (:missing | :canceled, :cancel(who, start) | :move(who, start, _, _)) => {
        not (old @schedule).has_one_at(who, start)
      }
      (:past, :book(_, it)) => it.start + it.length <= now
      (:past, :cancel(who, start)) => (old @schedule).has_a_past_one_at(who, start, now)
      (:past, :off(who, _)) => any it: Appointment {
        (old @schedule).stands(who, it)
          and change.cancels(who, it.start)
          and it.ended_before_today(now)
      }
      (:past, :move(who, start, _, it)) => {
        (old @schedule).has_a_past_one_at(who, start, now) or it.start + it.length <= now
      }
      (:overlap, :book(who, it) | :move(_, _, who, it)) => any other: Appointment {
        (old @schedule).stands(who, other)
          and not change.cancels(who, other.start)
          and other.overlaps(it.start, it.start + it.length)
      }
      (:full, :book(_, _) | :move(_, _, _, _)) => {
        (old @schedule).is_full() and not (old @schedule).has_an_old_one(now)
      }
      else => false
    }
  }

  match change {
    :book(therapist, appointment) => @schedule.book(therapist, appointment, now)
    :cancel(therapist, start) => @schedule.cancel(therapist, start, now)
    :off(therapist, from) => return @schedule.cancel_rest_of_day(therapist, from, now)
    :move(from, start, to, appointment) => {
      @schedule.cancel(from, start, now)
      @schedule.book(to, appointment, now)
    }
    :set_speaker(therapist, speaker) => @speakers.put(therapist, speaker)
  }

  []
}

// Like `apply`, but a repeat changes nothing, and returns what its first try did.
pub fn State.apply_once(
  edit self,
  change: Change,
  reference: Reference?,
  now: Minute,
) -> List<Appointment> {
  spec kept = if reference is some(given) { (old @receipts).row(given) } else { none }

  // A line whose reference is kept can't undo anybody's work, or renew that reference.
  claim if kept is not none { identical(self, old self) }
  claim if kept is some(receipt) {
    if receipt.change == change {
      succeeds and result == receipt.canceled
    } else {
      fails Refusal(:reused)
    }
  }

  // Any other line does just what `apply` does, so the claims of that hold here too.
  claim before State.apply(found, applied, at) {
    identical(found, old self) and identical(applied, change) and at == now
  }

  claim if succeeds and kept is none {
    any State.apply(left, _, _) returned listed {
      result == listed
        and identical(@schedule, left.schedule)
        and identical(@speakers, left.speakers)
    }
  }

  claim if fails Refusal(reason) and kept is none {
    any State.apply(_, _, _) failed given { given == reason }
  }

  // A new reference is saved, with all that a repeat needs, exactly when its change is accepted.
  claim if succeeds and kept is none and reference is some(given) {
    @receipts.total == old @receipts.total + 1
      and @receipts.row(given) is some(receipt)
      and receipt.number == old @receipts.total
      and identical(receipt.change, change)
      and receipt.canceled == result
  } else {
    identical(@receipts, old @receipts)
  }

  name = reference else return @apply(change, now)
  if @receipts.get(name) is some(first) {
    if first.change != change { fail Refusal.reused }
    return first.canceled
  }

  canceled = @apply(change, now)
  @receipts.add(name, change, canceled)
  canceled
}
