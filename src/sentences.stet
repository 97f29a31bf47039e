// The complete sentences that a speaker can say, each in three styles.
must only panic explicitly

import ./clips { Clip, only_essential }
import ./hearing { Ear, hear, Heard, listen, understand }
import ./numbers
import ./schedule { Room }
import ./style { Style }
import ./times { Time, Wait }

// What a therapist is to be told.
pub type Answer =
  | next(start: Time, room: Room)
  | go_to(start: Time, room: Room)
  | rest(wait: Wait, start: Time, room: Room)
  | busy(end: Time, room: Room)
  | free

// What a listener has to learn from any phrasing of the answer.
pub spec fn meaning(answer: Answer) -> Heard {
  match answer {
    :next(start, room) | :go_to(start, room) => Heard { start, room }
    :rest(wait, start, room) => Heard { start, room, wait }
    :busy(end, room) => Heard { end, room, is_busy: true }
    :free => Heard { is_free: true }
  }
}

pub fn say(answer: Answer, style: Style) -> List<Clip> {
  claim hear(result) == meaning(answer)
  claim if style is :briefest { result.size <= 21 and only_essential(result) }

  match answer {
    :next(start, room) => say_next(start, room, style)
    :go_to(start, room) => say_go_to(start, room, style)
    :rest(wait, start, room) => say_rest(wait, style) + say_next(start, room, style)
    :busy(end, room) => say_busy(end, room, style)
    :free => [:no_appointment]
  }
}

fn say_next(start: Time, room: Room, style: Style) -> List<Clip> {
  claim every ear: Ear {
    heard = understand(ear)
    if heard.start is none and heard.room is none {
      understand(listen(ear, result)) == Heard { ..heard, start, room }
    }
  }

  claim if style is :briefest { result.size <= 13 and only_essential(result) }

  var clips: List<Clip> = match style {
    :full => [:next_appointment, :yours_is, :at_time]
    :short => [:next_appointment, :at_time]
    :briefest => [:appointment]
  }

  prove every ear: Ear {
    listen(ear, clips) == Ear { heard: understand(ear), lead: clips.last() }
  }

  clips += times.say_time(start, style)
  prove every ear: Ear {
    heard = understand(ear)
    if heard.start is none { understand(listen(ear, clips)) == Heard { ..heard, start } }
  }

  if style is :full { clips.push(:in_place) }
  prove every ear: Ear {
    heard = understand(ear)
    if heard.start is none { understand(listen(ear, clips)) == Heard { ..heard, start } }
  }

  clips + say_room(room, style)
}

fn say_go_to(start: Time, room: Room, style: Style) -> List<Clip> {
  claim hear(result) == Heard { start, room }
  claim if style is :briefest { result.size <= 13 and only_essential(result) }

  var clips: List<Clip> = match style {
    :full => [:please, :you, :to]
    :short => [:to]
    :briefest => []
  }

  prove hear(clips) == Heard {}
  clips += say_room(room, style)
  clips.push(:at_time)  // Without a word between them, the room and the hour would run together.
  prove listen(Ear {}, clips) == Ear { heard: Heard { room }, lead: :at_time }
  clips + times.say_time(start, style)
}

fn say_rest(wait: Wait, style: Style) -> List<Clip> {
  claim hear(result) == Heard { wait }
  claim if style is :briefest { result.size <= 8 and only_essential(result) }

  var clips: List<Clip> = match style {
    :full => [:you, :remaining, :resting]
    :short => [:remaining, :resting]
    :briefest => [:remaining]
  }

  prove listen(Ear {}, clips) == Ear { lead: clips.last() }
  clips += times.say_wait(wait, style)
  clips.push(:more)
  clips
}

fn say_busy(end: Time, room: Room, style: Style) -> List<Clip> {
  claim hear(result) == Heard { end, room, is_busy: true }
  claim if style is :briefest { result.size <= 14 and only_essential(result) }

  var clips: List<Clip> = match style {
    :full => [:you, :busy, :in_place]
    :short => [:busy, :in_place]
    :briefest => [:busy]
  }

  prove hear(clips) == Heard { is_busy: true }
  clips += say_room(room, style)
  clips.push(:to)
  prove listen(Ear {}, clips) == Ear { heard: Heard { room, is_busy: true }, lead: :to }
  clips + times.say_time(end, style)
}

fn say_room(room: Room, style: Style) -> List<Clip> {
  claim every ear: Ear {
    heard = understand(ear)
    if heard.room is none { understand(listen(ear, result)) == Heard { ..heard, room } }
  }

  [Clip.room] + numbers.say(room, style.numbers)
}
