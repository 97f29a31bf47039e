// What a listener understands from a list of clips. Only claims use this. It's written from what
// the words mean, and has to stay apart from the code that chooses them.
import ./clips { Clip }

// The number that these words make. It's none if they break the cooperative's rules, or aren't all
// part of one number.
pub spec fn number_in(words: [Clip]) -> Int? {
  match words {
    [:zero] => 0
    [hundreds, :hundred, ..] => 100 * (try digit_in(hundreds)) + (try after_hundreds(words[2..]))
    [ones] if ones is not :ten => digit_in(ones)
    else => from_ten(words)
  }
}

// It's "linh" that tells 102, "một trăm linh hai", from 120, "một trăm hai".
spec fn after_hundreds(words: [Clip]) -> Int? {
  match words {
    [] => 0
    [:no_tens, ones] => digit_in(ones)
    [first] if first is not :ten => tens_in(first)
    else => from_ten(words)
  }
}

// A number from 10 to 99. "Mươi" may be left out before a last word, as in "hai lăm".
spec fn from_ten(words: [Clip]) -> Int? {
  match words {
    [:ten] => 10
    [:ten, ones] => 10 + (try after_ten(ones))
    [first, :tens] => tens_in(first)
    [first, :tens, ones] | [first, ones] => (try tens_in(first)) + (try after_tens(ones))
    else => none
  }
}

spec fn tens_in(word: Clip) -> Int? {
  if word is :one { none } else { 10 * (try digit_in(word)) }
}

// After "mười", five is "lăm".
spec fn after_ten(word: Clip) -> Int? {
  match word {
    :final_five => 5
    :five => none
    else => digit_in(word)
  }
}

// From twenty on, one is "mốt" and four is "tư" as well.
spec fn after_tens(word: Clip) -> Int? {
  match word {
    :final_one => 1
    :final_four => 4
    :one | :four => none
    else => after_ten(word)
  }
}

spec fn digit_in(word: Clip) -> Int? {
  match word {
    :one => 1
    :two => 2
    :three => 3
    :four => 4
    :five => 5
    :six => 6
    :seven => 7
    :eight => 8
    :nine => 9
    else => none
  }
}

pub spec fn is_number_word(word: Clip) -> Bool {
  digit_in(word) is not none
    or word is :zero | :ten | :tens | :hundred | :no_tens | :final_one | :final_four | :final_five
}

// A listener who let these pass would let a wrong sentence be proved right.
pub proof fn tells_numbers_apart() {
  claim number_in([:one, :hundred, :no_tens, :two]) == 102
  claim number_in([:one, :hundred, :two]) == 120
  claim number_in([:two, :final_five]) == 25
  claim number_in([:two, :tens, :five]) is none
  claim number_in([:ten, :final_one]) is none
  claim number_in([:final_five]) is none
}

// The time that these words give, in minutes since today began. Without "mai", it's today.
pub spec fn time_in(words: [Clip]) -> Int? {
  match try words.last() {
    :tomorrow => 24 * 60 + (try time_of_day_in(all_but_last(words)))
    :today => time_of_day_in(all_but_last(words))
    else => time_of_day_in(words)
  }
}

// The hour, "giờ", any minutes, and the part of the day.
pub spec fn time_of_day_in(words: [Clip]) -> Int? {
  part = try words.last()
  (dial, minutes) = try around(all_but_last(words), :oclock)
  60 * (try hour_of(try number_in(dial), part)) + (try minutes_past_in(minutes))
}

// Each part of the day has its own hours. "Mười một giờ chiều" is no time at all.
pub spec fn hour_of(dial: Int, part: Clip) -> Int? {
  match (part, dial) {
    (:morning, 0..=10) | (:midday, 11..=12) => dial
    (:afternoon, 1..=5) | (:evening, 6..=9) | (:night, 10..=11) => dial + 12
    else => none
  }
}

// After "giờ", "phút" may be left out.
pub spec fn minutes_past_in(words: [Clip]) -> Int? {
  match words {
    [] => 0
    [:half] => 30
    else => below_sixty(if words.last() == :minutes { all_but_last(words) } else { words })
  }
}

// The length of time that these words give, in minutes. They end with "nữa".
pub spec fn wait_in(words: [Clip]) -> Int? {
  if words.last() != :more { return none }
  (count, rest) = around(all_but_last(words), :hours) else return minutes_in(all_but_last(words))
  hours = try number_in(count)
  match rest {
    [] => 60 * hours
    [:half] => 60 * hours + 30
    else => 60 * hours + (try minutes_in(rest))
  }
}

spec fn minutes_in(words: [Clip]) -> Int? {
  if words.last() == :minutes { below_sixty(all_but_last(words)) } else { none }
}

spec fn below_sixty(words: [Clip]) -> Int? {
  number = try number_in(words)
  if number < 60 { number } else { none }
}

// The words before the first `unit`, and those after it.
pub spec fn around(words: [Clip], unit: Clip) -> ([Clip], [Clip])? {
  at = try words.find(unit)
  (words[..at], words[at + 1..])
}

spec fn all_but_last(words: [Clip]) -> [Clip] { words[..max(words.size - 1, 0)] }

pub proof fn tells_times_apart() {
  claim time_in([:ten, :one, :oclock, :midday]) == 11 * 60
  claim time_in([:ten, :one, :oclock, :night, :tomorrow]) == 47 * 60
  claim time_in([:ten, :one, :oclock, :morning]) is none
  claim time_in([:seven, :oclock, :afternoon]) is none
  claim time_in([:seven, :hours, :evening]) is none
  claim wait_in([:one, :hours, :half, :more]) == 90
  claim wait_in([:two, :more]) is none
}

// `time` is in minutes since today began, and `wait` is in minutes from now.
pub spec data Heard {
  time: Int? = none,
  room: Int? = none,
  wait: Int? = none,
  is_busy: Bool = false,
  is_free: Bool = false,
}

// A listener partway through a sentence.
pub spec data Ear {
  heard: Heard = Heard {},
  number: Int = 0,        // the number that's being said
  hours: Int = 0,         // the number before the latest "giờ" or "tiếng"
  is_room: Bool = false,  // whether `number` follows "phòng"
}

pub spec fn hear(sentence: [Clip]) -> Heard { listen(Ear {}, sentence).heard }

pub spec fn listen(ear: Ear, clips: [Clip]) -> Ear {
  last = clips.last() else return ear
  next_word(listen(ear, clips[..clips.size - 1]), last)
}

pub spec fn next_word(ear: Ear, clip: Clip) -> Ear {
  heard = ear.heard
  match clip {
    :zero => with_digit(ear, 0)
    :one | :final_one => with_digit(ear, 1)
    :two => with_digit(ear, 2)
    :three => with_digit(ear, 3)
    :four | :final_four => with_digit(ear, 4)
    :five | :final_five => with_digit(ear, 5)
    :six => with_digit(ear, 6)
    :seven => with_digit(ear, 7)
    :eight => with_digit(ear, 8)
    :nine => with_digit(ear, 9)
    :ten => with_number(ear, ear.number + 10)
    :tens => with_number(ear, ear.number + 9 * ear.number.floor_mod(10))
    :hundred => with_number(ear, ear.number * 100)
    :no_tens | :minutes => ear
    :half => with_number(ear, 30)
    :oclock | :hours => Ear { heard, hours: ear.number }
    :morning | :midday => with_time(ear, ear.hours)
    :afternoon | :evening | :night => with_time(ear, ear.hours + 12)
    :tomorrow => Ear { heard: Heard { ..heard, time: a_day_later(heard.time) } }
    :more => Ear { heard: Heard { ..heard, wait: 60 * ear.hours + ear.number } }
    :room => Ear { heard, is_room: true }
    :busy => Ear { heard: Heard { ..heard, is_busy: true } }
    :no_appointment => Ear { heard: Heard { ..heard, is_free: true } }
    :today | :at_time | :in_place | :to | :appointment | :next_appointment | :yours_is | :you
      | :please | :remaining | :resting => Ear { heard }
  }
}

// Straight after another digit, as in "hai lăm", a digit makes that one the tens.
spec fn with_digit(ear: Ear, digit: Int) -> Ear {
  with_number(ear, ear.number + 9 * ear.number.floor_mod(10) + digit)
}

pub spec fn with_number(ear: Ear, number: Int) -> Ear {
  Ear {
    ..ear,
    number,
    heard: if ear.is_room { Heard { ..ear.heard, room: number } } else { ear.heard },
  }
}

spec fn with_time(ear: Ear, hour: Int) -> Ear {
  Ear { heard: Heard { ..ear.heard, time: 60 * hour + ear.number } }
}

spec fn a_day_later(time: Int?) -> Int? { (try time) + 24 * 60 }

pub proof fn listens_in_order(ear: Ear, first: [Clip], second: [Clip]) {
  about listen
  claim listen(ear, first + second) == listen(listen(ear, first), second)

  if not second.is_empty() { listens_in_order(ear, first, second[..second.size - 1]) }
}
