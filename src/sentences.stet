// The complete sentences that a speaker can say, each in three styles.
import ./clips { Clip }
import ./numbers
import ./schedule { Room }
import ./style { Style }
import ./times { Time, Wait }

// What a therapist is to be told.
pub type Answer =
  | next(start: Time, room: Room)
  | go_to(start: Time, room: Room)
  | rest(wait: Wait, start: Time, room: Room)
  | busy(end: Time, room: Room)
  | free

pub fn say(answer: Answer, style: Style) -> List<Clip> {
  match answer {
    :next(start, room) => say_next(start, room, style)
    :go_to(start, room) => say_go_to(start, room, style)
    :rest(wait, start, room) => say_rest(wait, style) + say_next(start, room, style)
    :busy(end, room) => say_busy(end, room, style)
    :free => [:no_appointment]
  }
}

fn say_next(start: Time, room: Room, style: Style) -> List<Clip> {
  var clips: List<Clip> = match style {
    :full => [:next_appointment, :yours_is, :at_time]
    :short => [:next_appointment, :at_time]
    :briefest => [:appointment]
  }

  clips += times.say_time(start, style)
  if style is :full { clips.push(:in_place) }
  clips + say_room(room, style)
}

fn say_go_to(start: Time, room: Room, style: Style) -> List<Clip> {
  var clips: List<Clip> = match style {
    :full => [:please, :you, :to]
    :short => [:to]
    :briefest => []
  }

  clips += say_room(room, style)
  clips.push(:at_time)  // Without a word between them, the room and the hour would run together.
  clips + times.say_time(start, style)
}

fn say_rest(wait: Wait, style: Style) -> List<Clip> {
  var clips: List<Clip> = match style {
    :full => [:you, :remaining, :resting]
    :short => [:remaining, :resting]
    :briefest => [:remaining]
  }

  clips += times.say_wait(wait, style)
  clips.push(:more)
  clips
}

fn say_busy(end: Time, room: Room, style: Style) -> List<Clip> {
  var clips: List<Clip> = match style {
    :full => [:you, :busy, :in_place]
    :short => [:busy, :in_place]
    :briefest => [:busy]
  }

  clips += say_room(room, style)
  clips.push(:to)
  clips + times.say_time(end, style)
}

fn say_room(room: Room, style: Style) -> List<Clip> {
  [Clip.room] + numbers.say(room, style.numbers)
}
