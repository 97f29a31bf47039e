// Chooses the reply to a press, from the saved schedule and the therapist's speaker.
//
// Four types lead from the schedule to the datagram:
// - An `Answer` is the facts to tell, such as a start and a room. It has no words yet.
// - A `Part` is one Answer of a reading, if any is left, with the marker of the part after it.
// - `Speech` is an Answer in the clips that one speaker can play, or the reason why it has to beep.
// - A `Reply` is all that a press gets back: its Speech, and for button 4 the Part's marker.
import ./clips { Clip }
import ./hearing { hear, Heard }
import ./local_time { Minute, start_of_day }
import ./questions { Question }
import ./readings { is_in_first_15_minutes, lists_day, Marker }
import ./requests { Request }
import ./schedule { Appointment, Schedule, Therapist }
import ./sentences { Answer, meaning }
import ./speakers { Speaker }
import ./state { State }

pub type Speech = say(List<Clip>) | cannot_say | no_speaker

pub data Reply { speech: Speech, next: Marker? = none }

pub fn reply_to(state: State, therapist: Therapist, request: Request, now: Minute) -> Reply {
  claim (result.next is not none) == (request is :part(_))
  claim match request {
    :sentence(question) => result.speech == speech_for(state, therapist, question, now)
    :part(marker) => result == reply_in_reading(state, therapist, marker, now)
  }

  match request {
    :sentence(question) => Reply { speech: speech_for(state, therapist, question, now) }
    :part(marker) => reply_in_reading(state, therapist, marker, now)
  }
}

// What the speaker plays for button 1, 2 or 3.
pub fn speech_for(state: State, therapist: Therapist, question: Question, now: Minute) -> Speech {
  claim if result is :say(sentence) {
    state.speakers.row(therapist) is some(owned) and owned.suits(sentence)
  }

  // All that can be left out is the length of a break.
  claim if result is :say(sentence) {
    due = meaning(questions.answer(state.schedule, therapist, question, now))
    hear(sentence) == due or hear(sentence) == Heard { ..due, wait: none }
  }

  // Unless I'm told that I'm free, I hear the time and the room of an appointment that's mine and
  // isn't canceled. This doesn't rest on `meaning`, which could be wrong along with a sentence.
  claim if result is :say(sentence) and hear(sentence) != Heard { is_free: true } {
    any it: Appointment {
      state.schedule.stands(therapist, it) and is_true_of(hear(sentence), it, now)
    }
  }

  // I'm never told that I'm free, or of a later start, when one is still to come today or tomorrow.
  claim every it: Appointment {
    start = it.start - start_of_day(now)
    if result is :say(sentence)
        and state.schedule.stands(therapist, it)
        and now <= it.start
        and start < 48 * 60 {
      not hear(sentence).is_free and (hear(sentence).start else start) <= start
    }
  }

  // No button tells me that I have no more appointments while one of mine is under way.
  claim every it: Appointment {
    if result is :say(sentence)
        and state.schedule.stands(therapist, it)
        and it.overlaps(now, now + 1) {
      not hear(sentence).is_free
    }
  }

  // Less than 15 minutes into an appointment, every sentence that I hear is about that appointment.
  claim every it: Appointment {
    if result is :say(sentence)
        and state.schedule.is_busy_with(therapist, it, now)
        and now < it.start + 15 {
      is_about(hear(sentence), it, now)
    }
  }

  claim if state.speakers.row(therapist) is some(owned) and owned.is_complete() {
    result is :say(_)
  }

  claim (result is :no_speaker) == (state.speakers.row(therapist) is none)

  // It's the speaker's phrasing of the answer. Only if a break has none is it button 1's.
  claim if state.speakers.row(therapist) is some(owned) {
    due = questions.answer(state.schedule, therapist, question, now)
    next = questions.answer(state.schedule, therapist, :next, now)
    if owned.phrase(due) is some(sentence) {
      result == :say(sentence)
    } else if due is :rest(_, _, _) and owned.phrase(next) is some(sentence) {
      result == :say(sentence)
    } else {
      result is :cannot_say
    }
  }

  speaker = state.speakers.get(therapist) else return :no_speaker
  speech_of(questions.answer(state.schedule, therapist, question, now), speaker)
}

// During a break, my speaker never beeps at the break button when it could tell me of my next
// appointment. Either I hear the break's length, or the reply is just what button 1's would be.
pub proof fn break_button_says_no_less(state: State, therapist: Therapist, now: Minute) {
  require every it: Appointment {
    not (state.schedule.stands(therapist, it) and it.overlaps(now, now + 1))
  }

  claim if speech_for(state, therapist, :rest, now) returns at_break
      and speech_for(state, therapist, :next, now) returns at_next {
    at_break == at_next or (at_break is :say(sentence) and hear(sentence).wait is not none)
  }
}

// The reply to one press of button 4.
fn reply_in_reading(state: State, therapist: Therapist, marker: Marker, now: Minute) -> Reply {
  claim if result.speech is :say(sentence) {
    state.speakers.row(therapist) is some(owned) and owned.suits(sentence)
  }

  // Whatever the marker is, all that I hear is true. This doesn't rest on `meaning`, or on which
  // part is due.
  claim if result.speech is :say(sentence) and not sentence.is_empty() {
    is_true_part(hear(sentence), state.schedule, therapist, now)
  }

  // In an appointment's first 15 minutes, I get what button 2 gets, and the reading ends.
  claim if is_in_first_15_minutes(state.schedule, therapist, now) {
    result == Reply { speech: speech_for(state, therapist, :room, now), next: 0 }
  }

  claim if state.speakers.row(therapist) is some(owned) and owned.is_complete() {
    result.speech is :say(_)
  }

  // It's the part that's due, and a beep doesn't change where the reading goes on.
  claim if state.speakers.row(therapist) is some(owned) {
    due = readings.part(state.schedule, therapist, marker, now)
    result.next == due.next
      and result.speech
        == if due.answer is some(answer) { speech_of(answer, owned) } else { :say([]) }
  } else {
    result == Reply { speech: :no_speaker, next: 0 }
  }

  speaker = state.speakers.get(therapist) else return Reply { speech: :no_speaker, next: 0 }
  part = readings.part(state.schedule, therapist, marker, now)
  answer = part.answer else return Reply { speech: :say([]), next: 0 }
  prove is_true_part(meaning(answer), state.schedule, therapist, now)
  prove if answer.abridged() is some(abridged) {
    is_true_part(meaning(abridged), state.schedule, therapist, now)
  }

  Reply { speech: speech_of(answer, speaker), next: part.next }
}

// All that a speaker would play if it followed a reading from this marker to its end, in this
// minute.
pub fn rest_of_reading(
  state: State,
  therapist: Therapist,
  from: Marker,
  now: Minute,
) -> List<Speech> {
  var played = List<Speech>(), marker = from
  loop {
    reply = reply_in_reading(state, therapist, marker, now)
    played.push(reply.speech)
    marker = reply.next else panic("a reading's reply has a marker")
    if marker == 0 { return played }
  }
}

fn speech_of(answer: Answer, speaker: Speaker) -> Speech {
  // Something is left out only if no phrasing with it suits, and only these things ever are.
  spec briefer = match answer {
    :rest(_, start, room) => Answer.next(start, room)
    :summary(count, is_tomorrow, _) => :summary(count, is_tomorrow, none)
    :upcoming(start, room, _) => :upcoming(start, room, none)
    else => answer
  }

  claim if (speaker.phrase(answer) else speaker.phrase(briefer)) is some(sentence) {
    result == :say(sentence)
  } else {
    result is :cannot_say
  }

  if speaker.phrase(answer) is some(sentence) { return :say(sentence) }
  abridged = answer.abridged() else return :cannot_say
  :say(speaker.phrase(abridged) else return :cannot_say)
}

// Whether a listener learns the appointment's room and its start or its end, and nothing else.
spec fn is_about(heard: Heard, appointment: Appointment, now: Int) -> Bool {
  start = appointment.start - start_of_day(now)
  heard == Heard { start, room: appointment.room }
    or heard == Heard { end: start + appointment.length, room: appointment.room, is_busy: true }
}

// Like `is_about`, but the wait for it may be heard too. A start is heard only if it's still to
// come, and an end only if the appointment is under way.
spec fn is_true_of(heard: Heard, appointment: Appointment, now: Int) -> Bool {
  is_about(Heard { ..heard, wait: none }, appointment, now)
    and (heard.wait is none or heard.wait == appointment.start - now)
    and if heard.is_busy { appointment.overlaps(now, now + 1) } else { now <= appointment.start }
}

// Whether a listener hears the appointment's exact end, or no end.
spec fn has_no_wrong_end(heard: Heard, appointment: Appointment, now: Int) -> Bool {
  heard.end is none or heard.end == appointment.start + appointment.length - start_of_day(now)
}

// Whether what a listener hears in a reading is so.
spec fn is_true_part(heard: Heard, schedule: Schedule, who: Therapist, now: Int) -> Bool {
  today = start_of_day(now)
  if heard == Heard { is_free: true } {
    every it: Appointment {
      if schedule.stands(who, it) { not it.overlaps(now, today + 48 * 60) }
    }
  } else if heard.count is some(count) {
    heard == Heard { count, is_tomorrow: heard.is_tomorrow, end: heard.end }
      and any list: List<Appointment> {
        lists_day(list, schedule, who, if heard.is_tomorrow { today + 24 * 60 } else { today }, now)
          and 1 <= count == list.size
          and has_no_wrong_end(heard, list[count - 1], now)
      }
  } else {
    any it: Appointment {
      schedule.stands(who, it)
        and has_no_wrong_end(heard, it, now)
        and is_true_of(if heard.is_busy { heard } else { Heard { ..heard, end: none } }, it, now)
    }
  }
}
