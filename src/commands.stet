// Parses the lines that the front desk sends. README.md lists them.
import ./local_time { Minute }
import ./refusal { Refusal }
import ./schedule { Appointment, Length, Room, Therapist }

pub type Command =
  | book(Therapist, Appointment)
  | cancel(Therapist, start: Minute)
  | move(from: Therapist, start: Minute, to: Therapist, Appointment)
  | list(Therapist, midnight: Minute)

pub fn parse(line: [u8]) -> Command fails Refusal {
  text = line.utf8() else fail :unknown
  match text.words().list() {
    ["BOOK", who, date, clock, length, room] => {
      :book(parse_therapist(who), parse_appointment(date, clock, length, room))
    }
    ["CANCEL", who, date, clock] => :cancel(parse_therapist(who), parse_start(date, clock))
    ["MOVE", old_who, old_date, old_clock, who, date, clock, length, room] => :move(
      parse_therapist(old_who),
      parse_start(old_date, old_clock),
      parse_therapist(who),
      parse_appointment(date, clock, length, room),
    )
    ["LIST", who, date] =>
      :list(parse_therapist(who), local_time.parse_date(date) else fail :invalid)
    else => fail :unknown
  }
}

fn parse_number(word: Str) -> Int fails Refusal { word.to_int() else fail :invalid }

fn parse_therapist(word: Str) -> Therapist fails Refusal {
  Therapist.of(parse_number(word)) else fail :invalid
}

fn parse_start(date: Str, clock: Str) -> Minute fails Refusal {
  local_time.parse(date, clock) else fail :invalid
}

fn parse_appointment(date: Str, clock: Str, length: Str, room: Str) -> Appointment fails Refusal {
  Appointment {
    start: parse_start(date, clock),
    length: Length.of(parse_number(length)) else fail :invalid,
    room: Room.of(parse_number(room)) else fail :invalid,
  }
}

expect parse("BOOK 7 1970-01-01 10:00 60 204")
  == :book(7, Appointment { start: 600, length: 60, room: 204 })

expect parse("BOOK {each(0, 65_536)} 2027-03-01 10:00 60 204") fails :invalid

expect parse(
  "BOOK 7 2027-03-01 10:00 {each("0 1", "1441 1", "60 0", "60 1000", "60 A")}"
) fails :invalid

expect parse(each("", "BOOK 7", "POST / HTTP/1.1")) fails :unknown
