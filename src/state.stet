// What the server keeps on disk, and the rules that every change to it has to keep.
import server/saved_state
import server/store
import ./local_time
import ./receipts { Receipts }
import ./schedule { Appointment, Schedule, Therapist }
import ./speakers { Speaker }

pub type State {
  pub schedule: Schedule = Schedule(),
  pub speakers: store.Table<Int, Speaker> = store.Table(),  // by their owners' numbers
  pub receipts: Receipts = Receipts(),
}

pub State is store.Tables

pub State is saved_state.Stored {
  // These are proved of every change, including any that's added later. They never run.
  fn rules(before: State, after: State, edit tx: saved_state.Tx) {
    proved require if before.schedule.has_no_overlaps() { after.schedule.has_no_overlaps() }

    // Nothing is forgotten while the schedule has room. The clock has no say in this.
    proved require every who: Int {
      every start: Int {
        if before.schedule.remembers(who, start) and not before.schedule.is_full() {
          after.schedule.remembers(who, start)
        }
      }
    }

    // A full schedule forgets only its earliest, and only if that started more than 90 days ago.
    proved require every who: Int {
      every start: Int {
        if before.schedule.remembers(who, start) and not after.schedule.remembers(who, start) {
          before.schedule.may_forget(who, start, local_time.minute_of(tx.now))
        }
      }
    }

    // An appointment that ended before today stays as it is, until a full schedule forgets it.
    proved require every who: Therapist {
      every it: Appointment {
        now = local_time.minute_of(tx.now)
        has_ended = before.schedule.stands(who, it) and it.ended_before_today(now)
        if has_ended and not before.schedule.may_forget(who, it.start, now) {
          after.schedule.stands(who, it)
        }
      }
    }

    // A receipt stays as it is while it's among the last 10,000, and no longer.
    proved require every reference: Text {
      if before.receipts.row(reference) is some(receipt) and after.receipts.is_recent(receipt) {
        identical(after.receipts.row(reference), some(receipt))
      }
    }

    proved require if before.receipts.are_all_recent() { after.receipts.are_all_recent() }
  }
}

pub proof fn new_state_has_no_overlaps() { claim State {}.schedule.has_no_overlaps() }
pub proof fn new_state_has_no_old_receipts() { claim State {}.receipts.are_all_recent() }

pub const database = saved_state.Database<State>.new()
