// What the server keeps on disk.
import server/saved_state
import server/store
import ./buttons { Button }
import ./changes { Change }
import ./clips { Clip }
import ./hearing { hear, Heard }
import ./local_time { Minute, start_of_day }
import ./readings { lists_day, Marker, may_be_late }
import ./receipts { Receipts, Reference }
import ./refusal { Refusal }
import ./schedule { Appointment, is_in_order, Schedule, Therapist }
import ./sentences { Answer, meaning }
import ./speakers { Speaker }
import ./style { Style }

pub type State {
  pub schedule: Schedule = Schedule(),
  pub speakers: store.Table<Int, Speaker> = store.Table(),  // by their owners' numbers
  pub receipts: Receipts = Receipts(),
}

pub State is store.Tables

pub State is saved_state.Stored {
  // These are proved of every change, including any that's added later. They never run.
  fn rules(before: State, after: State, edit tx: saved_state.Tx) {
    proved require if before.schedule.has_no_overlaps() { after.schedule.has_no_overlaps() }

    // Nothing is forgotten while the schedule has room. The clock has no say in this.
    proved require every who: Int {
      every start: Int {
        if before.schedule.remembers(who, start) and not before.schedule.is_full() {
          after.schedule.remembers(who, start)
        }
      }
    }

    // A full schedule forgets only its earliest, and only if that started more than 90 days ago.
    proved require every who: Int {
      every start: Int {
        if before.schedule.remembers(who, start) and not after.schedule.remembers(who, start) {
          before.schedule.may_forget(who, start, local_time.minute_of(tx.now))
        }
      }
    }

    // An appointment that ended before today stays as it is, until a full schedule forgets it.
    proved require every who: Therapist {
      every it: Appointment {
        now = local_time.minute_of(tx.now)
        has_ended = before.schedule.stands(who, it) and it.start + it.length <= start_of_day(now)
        if has_ended and not before.schedule.may_forget(who, it.start, now) {
          after.schedule.stands(who, it)
        }
      }
    }

    // A receipt stays as it is while it's among the last 10,000, and no longer.
    proved require every reference: Text {
      if before.receipts.row(reference) is some(receipt) and after.receipts.is_recent(receipt) {
        identical(after.receipts.row(reference), some(receipt))
      }
    }

    proved require if before.receipts.are_all_recent() { after.receipts.are_all_recent() }
  }
}

pub proof fn new_state_has_no_overlaps() { claim State {}.schedule.has_no_overlaps() }
pub proof fn new_state_has_no_old_receipts() { claim State {}.receipts.are_all_recent() }

pub const database = saved_state.Database<State>.new()

// Returns what an OFF canceled, and nothing for any other change.
// A refused move has made its cancellation. It's the store that discards a change that fails.
pub fn State.apply(edit self, change: Change, now: Minute) -> List<Appointment> {
  // What the change names is booked or canceled, and the rest stays as it was, apart from one that
  // a full schedule may forget.
  claim every who: Therapist {
    every it: Appointment {
      is_kept = (old @schedule).stands(who, it) and not change.cancels(who, it.start)
      if succeeds and not (old @schedule).may_forget(who, it.start, now) {
        @schedule.stands(who, it) == (is_kept or change.books(who, it))
      }
    }
  }

  // The desk phones just the customers whose appointments an OFF canceled, each once, earliest
  // first. However old they are, it books none, and cancels none of another therapist, an earlier
  // start or another date. This doesn't rest on `cancels`.
  claim if succeeds and change is :off(absent, from) {
    is_in_order(result) and every who: Therapist {
      every it: Appointment {
        if who == absent and result.has(it) {
          (old @schedule).stands(who, it)
            and not @schedule.stands(who, it)
            and from <= it.start < start_of_day(from) + 24 * 60
        } else {
          @schedule.stands(who, it) == (old @schedule).stands(who, it)
        }
      }
    }
  }

  // After an OFF, no customer is left waiting for that therapist for the rest of that date.
  claim if succeeds and change is :off(absent, from) {
    every it: Appointment {
      if @schedule.stands(absent, it) { not from <= it.start < start_of_day(from) + 24 * 60 }
    }
  }

  // A refused OFF has canceled nothing, even before the store discards it.
  claim if fails and change is :off(_, _) and (old @schedule).has_no_overlaps() {
    every who: Therapist {
      every it: Appointment { @schedule.stands(who, it) == (old @schedule).stands(who, it) }
    }
  }

  // The desk isn't told OK for a mistyped time, while the appointment that it meant still stands.
  claim if succeeds and change is :cancel(who, start) | :move(who, start, _, _) {
    (old @schedule).has_one_at(who, start)
  }

  // Naming an appointment that ended before today gets `past`, whatever a move's new time is.
  claim every who: Therapist {
    every it: Appointment {
      has_ended = (old @schedule).stands(who, it) and it.start + it.length <= start_of_day(now)
      if has_ended and change.cancels(who, it.start) { fails Refusal(:past) }
    }
  }

  // Naming none that stands gets `missing` or `canceled`, and never `past`.
  claim if change is :cancel(who, start) | :move(who, start, _, _) {
    if not (old @schedule).has_one_at(who, start) { fails Refusal(:missing | :canceled) }
  }

  claim every who: Therapist {
    if change is :set_speaker(owner, speaker) and owner == who {
      identical(@speakers.row(who), some(speaker))
    } else {
      identical(@speakers.row(who), (old @speakers).row(who))
    }
  }

  // A change is refused only for cause. A move isn't in its own way.
  claim if fails Refusal(reason) {
    match (reason, change) {
      (:missing | :canceled, :cancel(who, start) | :move(who, start, _, _)) => {
        not (old @schedule).has_one_at(who, start)
      }
      (:past, :book(_, it)) => it.start + it.length <= now
      (:past, :cancel(who, start)) => (old @schedule).ended_before_today(who, start, now)
      (:past, :off(who, _)) => any it: Appointment {
        (old @schedule).stands(who, it)
          and change.cancels(who, it.start)
          and it.start + it.length <= start_of_day(now)
      }
      (:past, :move(who, start, _, it)) => {
        (old @schedule).ended_before_today(who, start, now) or it.start + it.length <= now
      }
      (:overlap, :book(who, it) | :move(_, _, who, it)) => any other: Appointment {
        (old @schedule).stands(who, other)
          and not change.cancels(who, other.start)
          and other.overlaps(it.start, it.start + it.length)
      }
      (:full, :book(_, _) | :move(_, _, _, _)) => {
        (old @schedule).is_full() and not (old @schedule).has_an_old_one(now)
      }
      else => false
    }
  }

  match change {
    :book(therapist, appointment) => @schedule.book(therapist, appointment, now)
    :cancel(therapist, start) => @schedule.cancel(therapist, start, now)
    :off(therapist, from) => return @schedule.cancel_rest_of_day(therapist, from, now)
    :move(from, start, to, appointment) => {
      @schedule.cancel(from, start, now)
      @schedule.book(to, appointment, now)
    }
    :set_speaker(therapist, speaker) => @speakers.put(therapist, speaker)
  }

  []
}

// Like `apply`, but a repeat changes nothing, and returns what its first try did.
pub fn State.apply_once(
  edit self,
  change: Change,
  reference: Reference?,
  now: Minute,
) -> List<Appointment> {
  spec kept = if reference is some(given) { (old @receipts).row(given) } else { none }

  // A line whose reference is kept can't undo anybody's work, or renew that reference.
  claim if kept is not none { identical(self, old self) }
  claim if kept is some(receipt) {
    if receipt.change == change {
      succeeds and result == receipt.canceled
    } else {
      fails Refusal(:reused)
    }
  }

  // Any other line does just what `apply` does, so the claims of that hold here too.
  claim before State.apply(found, applied, at) {
    identical(found, old self) and identical(applied, change) and at == now
  }

  claim if succeeds and kept is none {
    any State.apply(left, _, _) returned listed {
      result == listed
        and identical(@schedule, left.schedule)
        and identical(@speakers, left.speakers)
    }
  }

  claim if fails Refusal(reason) and kept is none {
    any State.apply(_, _, _) failed given { given == reason }
  }

  // A new reference is saved, with all that a repeat needs, exactly when its change is accepted.
  claim if succeeds and kept is none and reference is some(given) {
    @receipts.total == old @receipts.total + 1
      and @receipts.row(given) is some(receipt)
      and receipt.number == old @receipts.total
      and identical(receipt.change, change)
      and receipt.canceled == result
  } else {
    identical(@receipts, old @receipts)
  }

  name = reference else return @apply(change, now)
  if @receipts.get(name) is some(first) {
    if first.change != change { fail Refusal.reused }
    return first.canceled
  }

  canceled = @apply(change, now)
  @receipts.add(name, change, canceled)
  canceled
}

pub type Reply = say(List<Clip>) | cannot_say | no_speaker

// Whether a listener learns the appointment's room and its start or its end, and nothing else.
spec fn is_about(heard: Heard, appointment: Appointment, now: Int) -> Bool {
  start = appointment.start - start_of_day(now)
  heard == Heard { start, room: appointment.room }
    or heard == Heard { end: start + appointment.length, room: appointment.room, is_busy: true }
}

// Like `is_about`, but the wait for it may be heard too. A start is heard only if it's still to
// come, and an end only if the appointment is under way.
spec fn is_true_of(heard: Heard, appointment: Appointment, now: Int) -> Bool {
  is_about(Heard { ..heard, wait: none }, appointment, now)
    and (heard.wait is none or heard.wait == appointment.start - now)
    and if heard.is_busy { appointment.overlaps(now, now + 1) } else { now <= appointment.start }
}

pub fn State.reply(self, therapist: Therapist, button: Button, now: Minute) -> Reply {
  claim if result is :say(sentence) {
    @speakers.row(therapist) is some(owned)
      and sentence.size <= owned.space
      and every clip in sentence { owned.installed.has(clip.number) }
  }

  // All that can be left out is the length of a break.
  claim if result is :say(sentence) {
    due = meaning(buttons.answer(@schedule, therapist, button, now))
    hear(sentence) == due or hear(sentence) == Heard { ..due, wait: none }
  }

  // Unless I'm told that I'm free, I hear the time and the room of an appointment that's mine and
  // isn't canceled. This doesn't rest on `meaning`, which could be wrong along with a sentence.
  claim if result is :say(sentence) and hear(sentence) != Heard { is_free: true } {
    any it: Appointment {
      @schedule.stands(therapist, it) and is_true_of(hear(sentence), it, now)
    }
  }

  // I'm never told that I'm free, or of a later start, when one is still to come today or tomorrow.
  claim every it: Appointment {
    start = it.start - start_of_day(now)
    if result is :say(sentence)
        and @schedule.stands(therapist, it)
        and now <= it.start
        and start < 48 * 60 {
      not hear(sentence).is_free and (hear(sentence).start else start) <= start
    }
  }

  // No button tells me that I have no more appointments while one of mine is under way.
  claim every it: Appointment {
    if result is :say(sentence) and @schedule.stands(therapist, it) and it.overlaps(now, now + 1) {
      not hear(sentence).is_free
    }
  }

  // Less than 15 minutes into an appointment, every sentence that I hear is about that appointment.
  claim every it: Appointment {
    if result is :say(sentence)
        and @schedule.is_busy_with(therapist, it, now)
        and now < it.start + 15 {
      is_about(hear(sentence), it, now)
    }
  }

  claim if @speakers.row(therapist) is some(owned) and owned.is_complete() { result is :say(_) }
  claim (result is :no_speaker) == (@speakers.row(therapist) is none)

  // It's the speaker's phrasing of the answer. Only if a break has none is it button 1's.
  claim if @speakers.row(therapist) is some(owned) {
    due = buttons.answer(@schedule, therapist, button, now)
    next = buttons.answer(@schedule, therapist, :next, now)
    if owned.phrase(due) is some(sentence) {
      result == :say(sentence)
    } else if due is :rest(_, _, _) and owned.phrase(next) is some(sentence) {
      result == :say(sentence)
    } else {
      result is :cannot_say
    }
  }

  claim if result is :cannot_say and @speakers.row(therapist) is some(owned) {
    due = buttons.answer(@schedule, therapist, button, now)
    every style: Style {
      not owned.suits(sentences.say(due, style, owned.installed.has(Clip.half.number)))
    }
  }

  speaker = @speakers.get(therapist) else return :no_speaker
  reply_with(buttons.answer(@schedule, therapist, button, now), speaker)
}

fn reply_with(answer: Answer, speaker: Speaker) -> Reply {
  // Something is left out only if no phrasing with it suits, and only these things ever are.
  spec briefer = match answer {
    :rest(_, start, room) => Answer.next(start, room)
    :summary(count, is_tomorrow, _) => :summary(count, is_tomorrow, none)
    :upcoming(start, room, _) => :upcoming(start, room, none)
    else => answer
  }

  claim if (speaker.phrase(answer) else speaker.phrase(briefer)) is some(sentence) {
    result == :say(sentence)
  } else {
    result is :cannot_say
  }

  if speaker.phrase(answer) is some(sentence) { return :say(sentence) }
  abridged = answer.abridged() else return :cannot_say
  :say(speaker.phrase(abridged) else return :cannot_say)
}

// During a break, my speaker never beeps at the break button when it could tell me of my next
// appointment. Either I hear the break's length, or the reply is just what button 1's would be.
pub proof fn break_button_says_no_less(state: State, therapist: Therapist, now: Minute) {
  require every it: Appointment {
    not (state.schedule.stands(therapist, it) and it.overlaps(now, now + 1))
  }

  claim if state.reply(therapist, :rest, now) returns at_break
      and state.reply(therapist, :next, now) returns at_next {
    at_break == at_next or (at_break is :say(sentence) and hear(sentence).wait is not none)
  }
}

// The reply to one press of button 4, and the marker that asks for the part after it.
pub data Turn { reply: Reply, next: Marker = 0 }

// Whether a listener hears the appointment's exact end, or no end.
spec fn has_no_wrong_end(heard: Heard, appointment: Appointment, now: Int) -> Bool {
  heard.end is none or heard.end == appointment.start + appointment.length - start_of_day(now)
}

// Whether what a listener hears in a reading is so.
spec fn is_true_part(heard: Heard, schedule: Schedule, who: Therapist, now: Int) -> Bool {
  today = start_of_day(now)
  if heard == Heard { is_free: true } {
    every it: Appointment {
      if schedule.stands(who, it) { not it.overlaps(now, today + 48 * 60) }
    }
  } else if heard.count is some(count) {
    heard == Heard { count, is_tomorrow: heard.is_tomorrow, end: heard.end }
      and any list: List<Appointment> {
        lists_day(list, schedule, who, if heard.is_tomorrow { today + 24 * 60 } else { today }, now)
          and 1 <= count == list.size
          and has_no_wrong_end(heard, list[count - 1], now)
      }
  } else {
    any it: Appointment {
      schedule.stands(who, it)
        and has_no_wrong_end(heard, it, now)
        and is_true_of(if heard.is_busy { heard } else { Heard { ..heard, end: none } }, it, now)
    }
  }
}

pub fn State.turn(self, therapist: Therapist, marker: Marker, now: Minute) -> Turn {
  claim if result.reply is :say(sentence) {
    @speakers.row(therapist) is some(owned) and owned.suits(sentence)
  }

  // Whatever the marker is, all that I hear is true. This doesn't rest on `meaning`, or on which
  // part is due.
  claim if result.reply is :say(sentence) and not sentence.is_empty() {
    is_true_part(hear(sentence), @schedule, therapist, now)
  }

  // In an appointment's first 15 minutes, I get what button 2 gets, and the reading ends.
  claim if may_be_late(@schedule, therapist, now) {
    result == Turn { reply: @reply(therapist, :room, now) }
  }

  claim if @speakers.row(therapist) is some(owned) and owned.is_complete() {
    result.reply is :say(_)
  }

  // It's the part that's due, and a beep doesn't change where the reading goes on.
  claim if @speakers.row(therapist) is some(owned) {
    due = readings.part(@schedule, therapist, marker, now)
    result.next == due.next
      and result.reply
        == if due.answer is some(answer) { reply_with(answer, owned) } else { :say([]) }
  } else {
    result == Turn { reply: :no_speaker, next: 0 }
  }

  speaker = @speakers.get(therapist) else return Turn { reply: :no_speaker }
  part = readings.part(@schedule, therapist, marker, now)
  answer = part.answer else return Turn { reply: :say([]) }
  Turn { reply: reply_with(answer, speaker), next: part.next }
}

// The replies that a speaker would get if it went through a whole reading in this minute.
pub fn State.reading(self, therapist: Therapist, now: Minute) -> List<Reply> {
  var replies = List<Reply>(), marker: Marker = 0
  loop {
    turn = @turn(therapist, marker, now)
    replies.push(turn.reply)
    marker = turn.next
    if marker == 0 { return replies }
  }
}
