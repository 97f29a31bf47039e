// Parses the lines that the front desk sends. README.md lists them.
import ./buttons { Button }
import ./changes { Change }
import ./clips { Clip }
import ./local_time { Minute }
import ./refusal { Refusal }
import ./schedule { Appointment, Length, Room, Therapist }
import ./speakers { Space, Speaker }

pub type Command = change(Change) | list(Therapist, midnight: Minute) | hear(Therapist, Button)

pub fn parse(line: [u8]) -> Command fails Refusal {
  text = line.utf8() else fail :unknown
  words = text.words().list()
  match words {
    ["LIST", who, date] =>
      :list(parse_therapist(who), local_time.parse_date(date) else fail :invalid)
    ["HEAR", who, button] => {
      :hear(parse_therapist(who), Button.from_number(parse_number(button)) else fail :invalid)
    }
    else => :change(parse_change(words))
  }
}

fn parse_change(words: [Str]) -> Change fails Refusal {
  match words {
    ["BOOK", who, date, clock, length, room] => {
      :book(parse_therapist(who), parse_appointment(date, clock, length, room))
    }
    ["CANCEL", who, date, clock] => :cancel(parse_therapist(who), parse_start(date, clock))
    ["MOVE", old_who, old_date, old_clock, who, date, clock, length, room] => :move(
      parse_therapist(old_who),
      parse_start(old_date, old_clock),
      parse_therapist(who),
      parse_appointment(date, clock, length, room),
    )
    ["SPEAKER", who, space, installed] => {
      :set_speaker(parse_therapist(who), parse_speaker(space, installed))
    }
    else => fail :unknown
  }
}

fn parse_number(word: Str) -> Int fails Refusal { word.to_int() else fail :invalid }

fn parse_therapist(word: Str) -> Therapist fails Refusal {
  Therapist.of(parse_number(word)) else fail :invalid
}

fn parse_start(date: Str, clock: Str) -> Minute fails Refusal {
  local_time.parse(date, clock) else fail :invalid
}

fn parse_appointment(date: Str, clock: Str, length: Str, room: Str) -> Appointment fails Refusal {
  Appointment {
    start: parse_start(date, clock),
    length: Length.of(parse_number(length)) else fail :invalid,
    room: Room.of(parse_number(room)) else fail :invalid,
  }
}

// `ranges` lists clips' numbers, as in 0-19,21,30-41.
fn parse_speaker(space: Str, ranges: Str) -> Speaker fails Refusal {
  var installed = Set<u8>()
  for range in ranges.split(',') {
    (low, high) = range.cut('-')
    first = parse_clip_number(low)
    last = parse_clip_number(high else low)
    if first > last { fail :invalid }
    for number in first..=last { installed.add(number) }
  }

  Speaker { space: Space.of(parse_number(space)) else fail :invalid, installed }
}

fn parse_clip_number(word: Str) -> u8 fails Refusal {
  number = parse_number(word)
  Clip.all.first_where(clip => clip.number == number)?.number else fail :invalid
}

expect parse("SPEAKER 7 12 0-2,9,1")
  == :change(:set_speaker(7, Speaker { space: 12, installed: Set.of([u8(0), 1, 2, 9]) }))

expect parse("SPEAKER 7 12 {each("3-2", "0-42", "1,", "-1", "1-2-3", "all")}") fails :invalid
expect parse("SPEAKER 7 {each(0, 256)} 0-41") fails :invalid
expect parse("HEAR 7 {each(0, 4)}") fails :invalid

expect parse("BOOK 7 1970-01-01 10:00 60 204")
  == :change(:book(7, Appointment { start: 600, length: 60, room: 204 }))

expect parse("BOOK {each(0, 65_536)} 2027-03-01 10:00 60 204") fails :invalid

expect parse(
  "BOOK 7 2027-03-01 10:00 {each("0 1", "1441 1", "60 0", "60 1000", "60 A")}"
) fails :invalid

expect parse(each("", "BOOK 7", "POST / HTTP/1.1")) fails :unknown
