// What a listener understands from a list of clips. Only claims use this. It's written from what
// the words mean, and has to stay apart from the code that chooses them.
import ./clips { Clip }

// `start` and `end` are in minutes since today began, and `wait` is in minutes from now.
// `count` is how many appointments are still to start today, or tomorrow if `is_tomorrow`.
pub spec data Heard {
  start: Int? = none,
  end: Int? = none,
  room: Int? = none,
  wait: Int? = none,
  count: Int? = none,
  is_tomorrow: Bool = false,
  is_busy: Bool = false,
  is_free: Bool = false,
  is_muddled: Bool = false,  // Some words made no sense, or something was told twice.
}

// A sentence is a run of phrases. Each has a lead, such as "lúc" or "phòng", which says what the
// details after it are about. This is a listener who has `heard` those before the latest one.
pub spec data Ear { heard: Heard = Heard {}, lead: Clip? = none, details: List<Clip> = [] }

pub spec fn hear(sentence: [Clip]) -> Heard { understand(listen(Ear {}, sentence)) }

pub spec fn listen(ear: Ear, clips: [Clip]) -> Ear {
  last = clips.last() else return ear
  before = listen(ear, clips[..clips.size - 1])
  if is_detail(last) {
    Ear { ..before, details: before.details + [last] }
  } else {
    Ear { heard: understand(before), lead: last }
  }
}

spec fn is_detail(word: Clip) -> Bool {
  is_number_word(word)
    or word is :oclock | :hours | :minutes | :half | :more | :today | :tomorrow
    or word is :morning | :midday | :afternoon | :evening | :night
}

pub spec fn only_details(words: [Clip]) -> Bool {
  every word in words { is_detail(word) }
}

// What the listener knows if the latest phrase ends here.
pub spec fn understand(ear: Ear) -> Heard {
  with_phrase(ear.heard, ear.lead, ear.details) else Heard { ..ear.heard, is_muddled: true }
}

spec fn with_phrase(heard: Heard, lead: Clip?, details: [Clip]) -> Heard? {
  if details.is_empty() {
    return match lead {
      some(:busy) => Heard { ..heard, is_busy: true }
      some(:no_appointment) => Heard { ..heard, is_free: true }
      some(:at_time | :room) => none
      else => heard
    }
  }

  // A sentence that begins with "mai" is about tomorrow.
  if lead is none and details is [:tomorrow] { return Heard { ..heard, is_tomorrow: true } }

  // Before a time, "lúc" is "at" and "đến" is "until". Without "nữa", "còn" gives a count.
  match try lead {
    :at_time | :appointment if heard.start is none => Heard { ..heard, start: try time_in(details) }
    :to if heard.end is none => Heard { ..heard, end: try time_in(details) }
    :room if heard.room is none => Heard { ..heard, room: try number_in(details) }
    :remaining if details.last() != :more and heard.count is none => Heard {
      ..heard,
      count: try number_in(details),
    }
    :remaining | :resting if heard.wait is none => Heard { ..heard, wait: try wait_in(details) }
    else => none
  }
}

pub proof fn listens_in_order(ear: Ear, first: [Clip], second: [Clip]) {
  about listen
  claim listen(ear, first + second) == listen(listen(ear, first), second)

  if not second.is_empty() { listens_in_order(ear, first, second[..second.size - 1]) }
}

pub proof fn gathers_details(ear: Ear, words: [Clip]) {
  about listen(ear, words), only_details(words)
  claim if only_details(words) {
    listen(ear, words) == Ear { ..ear, details: ear.details + words }
  }

  if not words.is_empty() { gathers_details(ear, words[..words.size - 1]) }
}

// A listener who let these pass would let a wrong sentence be proved right.
pub proof fn tells_a_start_from_an_end() {
  claim hear([:at_time, :three, :oclock, :afternoon]) == Heard { start: 15 * 60 }
  claim hear([:to, :three, :oclock, :afternoon]) == Heard { end: 15 * 60 }
  claim hear([:busy, :three, :oclock, :afternoon]).is_muddled
  claim hear([:room, :two, :three, :oclock, :afternoon]).is_muddled
  claim hear([:room, :two, :room, :three]).is_muddled
}

pub proof fn tells_a_count_from_a_wait() {
  claim hear([:remaining, :three, :appointment]) == Heard { count: 3 }
  claim hear([:tomorrow, :remaining, :three, :appointment]) == Heard { count: 3, is_tomorrow: true }
  claim hear([:remaining, :three, :minutes, :more]) == Heard { wait: 3 }
  claim hear([:remaining, :three, :minutes]).is_muddled
}

// The number that these words make. It's none if they break the cooperative's rules, or aren't all
// part of one number.
pub spec fn number_in(words: [Clip]) -> Int? {
  opaque
  match words {
    [:zero] => 0
    [hundreds, :hundred, ..] => 100 * (try digit_in(hundreds)) + (try after_hundreds(words[2..]))
    [ones] if ones is not :ten => digit_in(ones)
    else => from_ten(words)
  }
}

// It's "linh" that tells 102, "một trăm linh hai", from 120, "một trăm hai".
spec fn after_hundreds(words: [Clip]) -> Int? {
  match words {
    [] => 0
    [:no_tens, ones] => digit_in(ones)
    [first] if first is not :ten => tens_in(first)
    else => from_ten(words)
  }
}

// A number from 10 to 99. "Mươi" may be left out before a last word, as in "hai lăm".
spec fn from_ten(words: [Clip]) -> Int? {
  match words {
    [:ten] => 10
    [:ten, ones] => 10 + (try after_ten(ones))
    [first, :tens] => tens_in(first)
    [first, :tens, ones] | [first, ones] => (try tens_in(first)) + (try after_tens(ones))
    else => none
  }
}

spec fn tens_in(word: Clip) -> Int? {
  if word is :one { none } else { 10 * (try digit_in(word)) }
}

// After "mười", five is "lăm".
spec fn after_ten(word: Clip) -> Int? {
  match word {
    :final_five => 5
    :five => none
    else => digit_in(word)
  }
}

// From twenty on, one is "mốt" and four is "tư" as well.
spec fn after_tens(word: Clip) -> Int? {
  match word {
    :final_one => 1
    :final_four => 4
    :one | :four => none
    else => after_ten(word)
  }
}

spec fn digit_in(word: Clip) -> Int? {
  match word {
    :one => 1
    :two => 2
    :three => 3
    :four => 4
    :five => 5
    :six => 6
    :seven => 7
    :eight => 8
    :nine => 9
    else => none
  }
}

pub spec fn is_number_word(word: Clip) -> Bool {
  digit_in(word) is not none
    or word is :zero | :ten | :tens | :hundred | :no_tens | :final_one | :final_four | :final_five
}

pub proof fn tells_numbers_apart() {
  claim number_in([:one, :hundred, :no_tens, :two]) == 102
  claim number_in([:one, :hundred, :two]) == 120
  claim number_in([:two, :final_five]) == 25
  claim number_in([:two, :tens, :five]) is none
  claim number_in([:ten, :final_one]) is none
  claim number_in([:final_five]) is none
}

// The time that these words give, in minutes since today began. Without "mai", it's today.
pub spec fn time_in(words: [Clip]) -> Int? {
  opaque
  match try words.last() {
    :tomorrow => 24 * 60 + (try time_of_day_in(all_but_last(words)))
    :today => time_of_day_in(all_but_last(words))
    else => time_of_day_in(words)
  }
}

// The hour, "giờ", any minutes, and the part of the day.
spec fn time_of_day_in(words: [Clip]) -> Int? {
  part = try words.last()
  (dial, minutes) = try around(all_but_last(words), :oclock)
  60 * (try hour_of(try number_in(dial), part)) + (try minutes_past_in(minutes))
}

// Each part of the day has its own hours. "Mười một giờ chiều" is no time at all.
spec fn hour_of(dial: Int, part: Clip) -> Int? {
  match (part, dial) {
    (:morning, 0..=10) | (:midday, 11..=12) => dial
    (:afternoon, 1..=5) | (:evening, 6..=9) | (:night, 10..=11) => dial + 12
    else => none
  }
}

// After "giờ", "phút" may be left out.
pub spec fn minutes_past_in(words: [Clip]) -> Int? {
  match words {
    [] => 0
    [:half] => 30
    else => below_sixty(if words.last() == :minutes { all_but_last(words) } else { words })
  }
}

// The length of time that these words give, in minutes. They end with "nữa".
pub spec fn wait_in(words: [Clip]) -> Int? {
  opaque
  if words.last() != :more { return none }
  (count, rest) = around(all_but_last(words), :hours) else return minutes_in(all_but_last(words))
  hours = try number_in(count)
  match rest {
    [] => 60 * hours
    [:half] => 60 * hours + 30
    else => 60 * hours + (try minutes_in(rest))
  }
}

spec fn minutes_in(words: [Clip]) -> Int? {
  if words.last() == :minutes { below_sixty(all_but_last(words)) } else { none }
}

spec fn below_sixty(words: [Clip]) -> Int? {
  number = try number_in(words)
  if number < 60 { number } else { none }
}

// The words before the first `unit`, and those after it.
spec fn around(words: [Clip], unit: Clip) -> ([Clip], [Clip])? {
  at = try words.find(unit)
  (words[..at], words[at + 1..])
}

spec fn all_but_last(words: [Clip]) -> [Clip] { words[..max(words.size - 1, 0)] }

pub proof fn tells_times_apart() {
  claim time_in([:ten, :one, :oclock, :midday]) == 11 * 60
  claim time_in([:ten, :one, :oclock, :night, :tomorrow]) == 47 * 60
  claim time_in([:ten, :one, :oclock, :morning]) is none
  claim time_in([:seven, :oclock, :afternoon]) is none
  claim time_in([:seven, :hours, :evening]) is none
  claim wait_in([:one, :hours, :half, :more]) == 90
  claim wait_in([:two, :more]) is none
}
