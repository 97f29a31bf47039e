// The complete sentences that a speaker can say, each in three styles.
must only panic explicitly

import ./clips { Clip, only_essential }
import ./hearing { Ear, hear, Heard, listen, understand }
import ./numbers { Sayable }
import ./schedule { Room }
import ./style { Diction, Style }
import ./times { Time, Wait }

// The facts that a therapist is to be told. replies.stet sets this beside Part, Speech and Reply.
pub type Answer =
  | next(start: Time, room: Room)
  | go_to(start: Time, room: Room)
  | rest(wait: Wait, start: Time, room: Room)
  | busy(end: Time, room: Room)
  | free
  | summary(count: Sayable, is_tomorrow: Bool, end: Time?)
  | upcoming(start: Time, room: Room, end: Time?)

// The answer without a break's length or a reading's end. It's none if there's no such thing to
// leave out. The end of an appointment under way has to stay, since it's the only time that's said.
pub fn Answer.abridged(self) -> Answer? {
  match self {
    :rest(_, start, room) => :next(start, room)
    :summary(count, is_tomorrow, some(_)) => :summary(count, is_tomorrow, none)
    :upcoming(start, room, some(_)) => :upcoming(start, room, none)
    else => none
  }
}

// What a listener has to learn from any phrasing of the answer.
pub spec fn meaning(answer: Answer) -> Heard {
  match answer {
    :next(start, room) | :go_to(start, room) => Heard { start, room }
    :rest(wait, start, room) => Heard { start, room, wait }
    :busy(end, room) => Heard { end, room, is_busy: true }
    :free => Heard { is_free: true }
    :summary(count, is_tomorrow, end) => Heard { count, is_tomorrow, end }
    :upcoming(start, room, end) => Heard { start, room, end }
  }
}

// Without `has_half`, thirty minutes are said as any other minutes are, and never as "rưỡi".
pub fn say(answer: Answer, style: Style, has_half: Bool) -> List<Clip> {
  claim hear(result) == meaning(answer)
  claim if style is :briefest { result.size <= 21 and only_essential(result, has_half) }

  // Each piece is called in just one place. A second call of one would make this function too large
  // for the prover to look inside, which `differ_only_by_half` needs.
  diction = Diction { style, has_half }
  var clips = match answer {
    :next(start, room) | :rest(_, start, room) => say_next(start, room, diction)
    :go_to(start, room) => say_go_to(start, room, diction)
    :busy(end, room) => say_busy(end, room, diction)
    :free => [Clip.no_appointment]
    :summary(count, is_tomorrow, _) => say_count(count, is_tomorrow, style)
    :upcoming(start, room, _) => say_upcoming(start, room, diction)
  }

  if answer is :rest(wait, _, _) { return say_rest(wait, diction) + clips }
  if answer is :summary(_, _, end) | :upcoming(_, _, end) { clips += say_end(end, diction) }
  clips
}

// Whether the answer has a time or a wait that the shorter styles can say with "rưỡi".
pub spec fn Answer.is_at_half(self) -> Bool {
  match self {
    :next(time, _) | :go_to(time, _) | :busy(time, _) => times.is_half_past(time)
    :rest(wait, time, _) => times.is_half_past(time) or times.is_hours_and_a_half(wait)
    :free => false
    :summary(_, _, end) => end is some(time) and times.is_half_past(time)
    :upcoming(start, _, end) =>
      times.is_half_past(start) or (end is some(time) and times.is_half_past(time))
  }
}

// Having "rưỡi" changes just the sentences that then use it.
pub proof fn differ_only_by_half(answer: Answer, style: Style) {
  claim if say(answer, style, has_half: true) returns with_half
      and say(answer, style, has_half: false) returns without {
    if style is not :full and answer.is_at_half() {
      with_half.has(:half)
    } else {
      with_half == without
    }
  }

  if answer is :rest(wait, _, _) { times.wait_differs_only_by_half(wait, style) }
  if answer is :next(time, _) | :go_to(time, _) | :rest(_, time, _) | :busy(time, _) {
    times.time_differs_only_by_half(time, style)
  }

  if answer is :upcoming(start, _, _) { times.time_differs_only_by_half(start, style) }
  if answer is :summary(_, _, some(end)) | :upcoming(_, _, some(end)) {
    times.time_differs_only_by_half(end, style)
  }
}

fn say_next(start: Time, room: Room, diction: Diction) -> List<Clip> {
  claim every ear: Ear {
    heard = understand(ear)
    if heard.start is none and heard.room is none {
      understand(listen(ear, result)) == Heard { ..heard, start, room }
    }
  }

  claim if diction.style is :briefest {
    result.size <= 13 and only_essential(result, diction.has_half)
  }

  var clips: List<Clip> = match diction.style {
    :full => [:next_appointment, :yours_is, :at_time]
    :short => [:next_appointment, :at_time]
    :briefest => [:appointment]
  }

  prove every ear: Ear {
    listen(ear, clips) == Ear { heard: understand(ear), lead: clips.last() }
  }

  clips += times.say_time(start, diction)
  prove every ear: Ear {
    heard = understand(ear)
    if heard.start is none { understand(listen(ear, clips)) == Heard { ..heard, start } }
  }

  if diction.style is :full { clips.push(:in_place) }
  prove every ear: Ear {
    heard = understand(ear)
    if heard.start is none { understand(listen(ear, clips)) == Heard { ..heard, start } }
  }

  clips + say_room(room, diction.style)
}

fn say_go_to(start: Time, room: Room, diction: Diction) -> List<Clip> {
  claim hear(result) == Heard { start, room }
  claim if diction.style is :briefest {
    result.size <= 13 and only_essential(result, diction.has_half)
  }

  var clips: List<Clip> = match diction.style {
    :full => [:please, :you, :to]
    :short => [:to]
    :briefest => []
  }

  prove hear(clips) == Heard {}
  clips += say_room(room, diction.style)
  clips.push(:at_time)  // Without a word between them, the room and the hour would run together.
  prove listen(Ear {}, clips) == Ear { heard: Heard { room }, lead: :at_time }
  time = times.say_time(start, diction)

  // Without this step, the proof takes about a minute.
  prove listen(Ear {}, clips + time) == Ear { heard: Heard { room }, lead: :at_time, details: time }
  clips + time
}

fn say_rest(wait: Wait, diction: Diction) -> List<Clip> {
  claim hear(result) == Heard { wait }
  claim if diction.style is :briefest {
    result.size <= 8 and only_essential(result, diction.has_half)
  }

  var clips: List<Clip> = match diction.style {
    :full => [:you, :remaining, :resting]
    :short => [:remaining, :resting]
    :briefest => [:remaining]
  }

  prove listen(Ear {}, clips) == Ear { lead: clips.last() }
  clips += times.say_wait(wait, diction)
  clips.push(:more)
  clips
}

fn say_busy(end: Time, room: Room, diction: Diction) -> List<Clip> {
  claim hear(result) == Heard { end, room, is_busy: true }
  claim if diction.style is :briefest {
    result.size <= 14 and only_essential(result, diction.has_half)
  }

  var clips: List<Clip> = match diction.style {
    :full => [:you, :busy, :in_place]
    :short => [:busy, :in_place]
    :briefest => [:busy]
  }

  prove hear(clips) == Heard { is_busy: true }
  clips += say_room(room, diction.style)
  clips.push(:to)

  // After "đến", the time is heard as an end.
  prove listen(Ear {}, clips) == Ear { heard: Heard { room, is_busy: true }, lead: :to }
  time = times.say_time(end, diction)

  // Without this step, the proof can take most of a minute.
  prove listen(Ear {}, clips + time)
    == Ear { heard: Heard { room, is_busy: true }, lead: :to, details: time }
  clips + time
}

fn say_count(count: Sayable, is_tomorrow: Bool, style: Style) -> List<Clip> {
  claim hear(result) == Heard { count, is_tomorrow }
  claim if style is :briefest { result.size <= 7 and only_essential(result, has_half: false) }

  var clips = List<Clip>()
  if is_tomorrow { clips.push(:tomorrow) }
  if style is :full { clips.push(:you) }
  clips.push(:remaining)
  prove listen(Ear {}, clips) == Ear { heard: Heard { is_tomorrow }, lead: :remaining }
  number = numbers.say(count, style.numbers)
  prove hearing.only_details(number) and number.last() != :more and not number.is_empty()
  clips += number
  prove listen(Ear {}, clips)
    == Ear { heard: Heard { is_tomorrow }, lead: :remaining, details: number }
  prove hear(clips) == Heard { count, is_tomorrow }
  clips.push(:appointment)
  clips
}

fn say_upcoming(start: Time, room: Room, diction: Diction) -> List<Clip> {
  claim hear(result) == Heard { start, room }
  claim if diction.style is :briefest {
    result.size <= 13 and only_essential(result, diction.has_half)
  }

  var clips: List<Clip> = [:appointment]
  if diction.style is not :briefest { clips.push(:at_time) }
  prove listen(Ear {}, clips) == Ear { lead: clips.last() }
  clips += times.say_time(start, diction)
  prove hear(clips) == Heard { start }
  if diction.style is :full { clips.push(:in_place) }
  prove hear(clips) == Heard { start }
  clips + say_room(room, diction.style)
}

fn say_end(end: Time?, diction: Diction) -> List<Clip> {
  claim every ear: Ear {
    heard = understand(ear)
    if heard.end is none { understand(listen(ear, result)) == Heard { ..heard, end } }
  }

  claim if diction.style is :briefest {
    result.size <= 8 and only_essential(result, diction.has_half)
  }

  time = end else return []
  [Clip.to] + times.say_time(time, diction)
}

fn say_room(room: Room, style: Style) -> List<Clip> {
  claim every ear: Ear {
    heard = understand(ear)
    if heard.room is none { understand(listen(ear, result)) == Heard { ..heard, room } }
  }

  number = numbers.say(room, style.numbers)

  // Without these steps, the proof needs the longer search.
  prove hearing.only_details(number) and not number.is_empty()
  prove every ear: Ear {
    listen(ear, [Clip.room] + number)
      == Ear { heard: understand(ear), lead: :room, details: number }
  }

  [Clip.room] + number
}
