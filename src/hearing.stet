// What a listener understands from a list of clips. Only claims use this. It's written from what
// the words mean, and has to stay apart from the code that chooses them.
import ./clips { Clip }

// `time` is in minutes since today began, and `wait` is in minutes from now.
pub spec data Heard {
  time: Int? = none,
  room: Int? = none,
  wait: Int? = none,
  is_busy: Bool = false,
  is_free: Bool = false,
}

// A listener partway through a sentence.
pub spec data Ear {
  heard: Heard = Heard {},
  number: Int = 0,        // the number that's being said
  hours: Int = 0,         // the number before the latest "giờ" or "tiếng"
  is_room: Bool = false,  // whether `number` follows "phòng"
}

pub spec fn hear(sentence: [Clip]) -> Heard { listen(Ear {}, sentence).heard }

pub spec fn listen(ear: Ear, clips: [Clip]) -> Ear {
  last = clips.last() else return ear
  next_word(listen(ear, clips[..clips.size - 1]), last)
}

pub spec fn next_word(ear: Ear, clip: Clip) -> Ear {
  heard = ear.heard
  match clip {
    :zero => with_digit(ear, 0)
    :one | :final_one => with_digit(ear, 1)
    :two => with_digit(ear, 2)
    :three => with_digit(ear, 3)
    :four | :final_four => with_digit(ear, 4)
    :five | :final_five => with_digit(ear, 5)
    :six => with_digit(ear, 6)
    :seven => with_digit(ear, 7)
    :eight => with_digit(ear, 8)
    :nine => with_digit(ear, 9)
    :ten => with_number(ear, ear.number + 10)
    :tens => with_number(ear, ear.number + 9 * ear.number.floor_mod(10))
    :hundred => with_number(ear, ear.number * 100)
    :no_tens | :minutes => ear
    :half => with_number(ear, 30)
    :oclock | :hours => Ear { heard, hours: ear.number }
    :morning | :midday => with_time(ear, ear.hours)
    :afternoon | :evening | :night => with_time(ear, ear.hours + 12)
    :tomorrow => Ear { heard: Heard { ..heard, time: a_day_later(heard.time) } }
    :more => Ear { heard: Heard { ..heard, wait: 60 * ear.hours + ear.number } }
    :room => Ear { heard, is_room: true }
    :busy => Ear { heard: Heard { ..heard, is_busy: true } }
    :no_appointment => Ear { heard: Heard { ..heard, is_free: true } }
    :today | :at_time | :in_place | :to | :appointment | :next_appointment | :yours_is | :you
      | :please | :remaining | :resting => Ear { heard }
  }
}

// Straight after another digit, as in "hai lăm", a digit makes that one the tens.
spec fn with_digit(ear: Ear, digit: Int) -> Ear {
  with_number(ear, ear.number + 9 * ear.number.floor_mod(10) + digit)
}

pub spec fn with_number(ear: Ear, number: Int) -> Ear {
  Ear {
    ..ear,
    number,
    heard: if ear.is_room { Heard { ..ear.heard, room: number } } else { ear.heard },
  }
}

spec fn with_time(ear: Ear, hour: Int) -> Ear {
  Ear { heard: Heard { ..ear.heard, time: 60 * hour + ear.number } }
}

spec fn a_day_later(time: Int?) -> Int? { (try time) + 24 * 60 }

pub proof fn listens_in_order(ear: Ear, first: [Clip], second: [Clip]) {
  about listen
  claim listen(ear, first + second) == listen(listen(ear, first), second)

  if not second.is_empty() { listens_in_order(ear, first, second[..second.size - 1]) }
}
