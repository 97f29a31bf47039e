// Parses the lines that the front desk sends. README.md lists them.
import ./changes { Change }
import ./clips { Clip }
import ./local_time { Minute, minute_named }
import ./receipts { Reference }
import ./refusal { Refusal }
import ./requests { Request }
import ./schedule { Appointment, Length, Room, Therapist }
import ./speakers { Space, Speaker }

pub type Command =
  | change(Change, Reference?)
  | list(Therapist, midnight: Minute)
  | hear(Therapist, Request)

// Whether these words ask for this change.
pub spec fn asks_for(words: [[u8]], change: Change) -> Bool {
  match change {
    :book(who, it) => words.size == 6 and words[0] == "BOOK" and describes(words[1..], who, it)
    :cancel(who, start) =>
      words.size == 4 and words[0] == "CANCEL" and names(words[1..], who, start)
    :off(who, from) => words.size == 4 and words[0] == "OFF" and names(words[1..], who, from)
    :move(from, start, to, it) => words.size == 9
      and words[0] == "MOVE"
      and names(words[1..4], from, start)
      and describes(words[4..], to, it)
    :set_speaker(who, speaker) => words is ["SPEAKER", owner, space, ranges]
      and parsed_int(owner) == who
      and parsed_int(space) == speaker.space
      and lists(ranges, speaker.installed)
  }
}

// Whether these words ask for this change, under this reference.
spec fn asks_once_for(words: [[u8]], change: Change, reference: Reference) -> Bool {
  words is ["REF", word, ..] and word == reference.bytes and asks_for(words[2..], change)
}

spec fn names(words: [[u8]], therapist: Therapist, start: Minute) -> Bool {
  words is [who, date, clock]
    and parsed_int(who) == therapist
    and minute_named(date, clock) == start
}

spec fn describes(words: [[u8]], therapist: Therapist, appointment: Appointment) -> Bool {
  words is [_, _, _, length, room]
    and names(words[..3], therapist, appointment.start)
    and parsed_int(length) == appointment.length
    and parsed_int(room) == appointment.room
}

spec fn lists(ranges: [u8], installed: Set<u8>) -> Bool {
  every number: u8 {
    installed.has(number) == ranges.parts(',').any(range => covers(range, number))
  }
}

// A range is one number, or two with a dash between them.
spec fn covers(range: [u8], number: u8) -> Bool {
  (low, high) = range.cut('-')
  parsed_int(low) is some(first)
    and parsed_int(high else low) is some(last)
    and first <= number <= last
}

pub fn parse(line: [u8]) -> Command fails Refusal {
  claim if succeeds and result is :change(change, none) { asks_for(line.word_list(), change) }
  claim if succeeds and result is :change(change, some(reference)) {
    asks_once_for(line.word_list(), change, reference)
  }

  // A well-formed BOOK, CANCEL, OFF or MOVE is always understood.
  claim every change: Change {
    if line.utf8() is not none
        and change is not :set_speaker(_, _)
        and asks_for(line.word_list(), change) {
      succeeds and result == :change(change, none)
    }
  }

  // So is one with a reference.
  claim every change: Change {
    every reference: Reference {
      if line.word_list().all(word => word.utf8() is not none)
          and change is not :set_speaker(_, _)
          and asks_once_for(line.word_list(), change, reference) {
        succeeds and result == :change(change, reference)
      }
    }
  }

  words = line.words().list()
  if words is ["REF", reference, ..] {
    change = parse_change(as_text(words[2..]))  // Its `unknown` comes before a bad reference.
    return :change(change, parse_reference(reference))
  }

  match as_text(words) {
    ["LIST", who, date] =>
      :list(parse_therapist(who), local_time.parse_date(date) else fail :invalid)
    ["HEAR", who, button] =>
      :hear(parse_therapist(who), Request.from_button(parse_number(button)) else fail :invalid)
    others => :change(parse_change(others), none)
  }
}

// A line is split while it's still bytes, since a reference that isn't UTF-8 is only `invalid`.
fn as_text(words: [[u8]]) -> List<Str> fails Refusal {
  words.map(word => word.utf8() else fail Refusal.unknown)
}

fn parse_reference(word: [u8]) -> Reference fails Refusal {
  Reference.of(word.utf8() else fail :invalid) else fail :invalid
}

fn parse_change(words: [Str]) -> Change fails Refusal {
  match words {
    ["BOOK", who, date, clock, length, room] => {
      :book(parse_therapist(who), parse_appointment(date, clock, length, room))
    }
    ["CANCEL", who, date, clock] => :cancel(parse_therapist(who), parse_start(date, clock))
    ["OFF", who, date, clock] => :off(parse_therapist(who), parse_start(date, clock))
    ["MOVE", old_who, old_date, old_clock, who, date, clock, length, room] => :move(
      parse_therapist(old_who),
      parse_start(old_date, old_clock),
      parse_therapist(who),
      parse_appointment(date, clock, length, room),
    )
    ["SPEAKER", who, space, installed] => {
      :set_speaker(parse_therapist(who), parse_speaker(space, installed))
    }
    else => fail :unknown
  }
}

fn parse_number(word: Str) -> Int fails Refusal { word.to_int() else fail :invalid }

fn parse_therapist(word: Str) -> Therapist fails Refusal {
  Therapist.of(parse_number(word)) else fail :invalid
}

fn parse_start(date: Str, clock: Str) -> Minute fails Refusal {
  local_time.parse(date, clock) else fail :invalid
}

fn parse_appointment(date: Str, clock: Str, length: Str, room: Str) -> Appointment fails Refusal {
  Appointment {
    start: parse_start(date, clock),
    length: Length.of(parse_number(length)) else fail :invalid,
    room: Room.of(parse_number(room)) else fail :invalid,
  }
}

// `ranges` lists clips' numbers, as in 0-19,21,30-41.
fn parse_speaker(space: Str, ranges: Str) -> Speaker fails Refusal {
  claim if succeeds {
    parsed_int(space) == result.space and lists(ranges, result.installed)
  }

  var installed = Set<u8>()
  for range in ranges.split(',') {
    invariant every number: u8 {
      ranges.bytes.parts(',').any(part => covers(part, number))
        == (installed.has(number) or _rest.remaining().any(part => covers(part, number)))
    }

    (low, high) = range.cut('-')
    first = parse_clip_number(low)
    last = parse_clip_number(high else low)
    if first > last { fail :invalid }
    spec earlier = installed
    for number in Int(first)..Int(last) + 1 {
      invariant every n: u8 { installed.has(n) == (earlier.has(n) or first <= n < number) }

      installed.add(u8(number))
    }
  }

  Speaker { space: Space.of(parse_number(space)) else fail :invalid, installed }
}

fn parse_clip_number(word: Str) -> u8 fails Refusal {
  claim if succeeds { parsed_int(word) == result }

  number = parse_number(word)
  Clip.all.first_where(clip => clip.number == number)?.number else fail :invalid
}

expect parse("SPEAKER 7 12 0-2,9,1")
  == :change(:set_speaker(7, Speaker { space: 12, installed: Set.of([u8(0), 1, 2, 9]) }), none)

expect parse("SPEAKER 7 12 {each("3-2", "0-42", "1,", "-1", "1-2-3", "all")}") fails :invalid
expect parse("SPEAKER 7 {each(0, 256)} 0-41") fails :invalid
expect parse("HEAR 7 {each(0, 5)}") fails :invalid
expect parse("HEAR 7 4") == :hear(7, :part(0))

expect parse("BOOK 7 1970-01-01 10:00 60 204")
  == :change(:book(7, Appointment { start: 600, length: 60, room: 204 }), none)

expect parse("BOOK {each(0, 65_536)} 2027-03-01 10:00 60 204") fails :invalid

expect parse(
  "BOOK 7 2027-03-01 10:00 {each("0 1", "1441 1", "60 0", "60 1000", "60 A")}"
) fails :invalid

expect parse(each("", "BOOK 7", "POST / HTTP/1.1")) fails :unknown

expect parse("REF a-1 CANCEL 7 1970-01-01 10:00") == :change(:cancel(7, 600), "a-1")
expect parse("REF REF OFF 7 1970-01-01 10:00") == :change(:off(7, 600), "REF")
expect parse(concat(["REF a", [each(u8('_'), 0, 0xff)], " OFF 7 2027-03-01 10:00"])) fails :invalid
expect parse(each("REF", "REF CANCEL 7 2027-03-01 10:00")) fails :unknown

test "REF without a change is unknown, even if its reference is bad too" {
  rest = each("", "HEAR 7 1", "LIST 0 2027-03-01", "OFF 7", "REF b OFF 7 2027-03-01 10:00")
  expect parse("REF {each("a", "a_")} {rest}") fails :unknown
}
