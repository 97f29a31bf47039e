// Words the replies to the desk's commands, once they have been carried out.
import ./changes { Change, Outcome }
import ./clips
import ./local_time
import ./replies { Speech }
import ./schedule { Appointment, Listed }

// The reply to an accepted change. It depends on nothing else, so a repeat gets the same one.
pub fn confirmation(change: Change, outcome: Outcome) -> Text {
  // The reply to OFF lists what it canceled, and nothing else.
  claim if outcome is :day_off(canceled) {
    last listing(shown) returned reply
      and result == reply
      and shown.size == canceled.size
      and every at in 0..shown.size {
        shown[at].appointment == canceled[at] and shown[at].is_canceled
      }
  } else {
    is_partial = change is :set_speaker(_, speaker) and not speaker.is_complete()
    result == if is_partial { "OK partial" } else { "OK" }
  }

  match outcome {
    :day_off(canceled) => listing(canceled.map(it => Listed { appointment: it, is_canceled: true }))
    :done if change is :set_speaker(_, speaker) and not speaker.is_complete() => "OK partial"
    :done => "OK"
  }
}

// The reply to HEAR, for buttons 1 to 3.
pub fn preview(speech: Speech) -> Text {
  match speech {
    :say(sentence) => "OK {clips.transcript(sentence)}"
    :cannot_say => "ERR cannot_say"
    :no_speaker => "ERR no_speaker"
  }
}

// The reply to HEAR, for button 4.
pub fn preview_reading(parts: [Speech]) -> Text {
  var lines = "OK {parts.size}"
  for speech in parts {
    match speech {
      :say(sentence) => lines.add("\n{clips.transcript(sentence)}")
      :cannot_say => lines.add("\nbeep")
      :no_speaker => return preview(speech)
    }
  }

  lines
}

// The reply to LIST, or to OFF.
pub fn listing(day: [Listed]) -> Text {
  var reply = "OK {day.size}"
  for listed in day {
    Appointment { start, length, room } = listed.appointment
    status = if listed.is_canceled { "canceled" } else { "booked" }
    reply.add("\n{local_time.clock_text(start)} {length} {room} {status}")
  }

  reply
}
