// Time as the cooperative's wall clock shows it. Vietnam is seven hours ahead of UTC all year.
import time

pub const minutes_per_day = 1440
const minutes_ahead_of_utc = 7 * 60

// Minutes since 1970-01-01 00:00 in Vietnam. The range has room for any Moment.
pub type Minute = Int where -10_000_000_000 <= it <= 10_000_000_000

// Drops the seconds, as a clock does.
pub fn minute_of(moment: Moment) -> Minute {
  claim 60_000 * result <= moment.ms() + 7 * 3_600_000 < 60_000 * (result + 1)

  moment.ms().floor_div(60_000) + minutes_ahead_of_utc
}

// The first minute of the day that this one is in.
pub fn midnight_of(minute: Int) -> Int { minute - minute.floor_mod(minutes_per_day) }

// The claims' own twin of `midnight_of`. It has to stay apart, or one slip would change both the
// code and what it's checked against.
pub spec fn start_of_day(now: Int) -> Int { now - now.floor_mod(24 * 60) }

// The minute that a date and a time name, if they're written as 2027-03-01 and 14:30 are.
pub spec fn minute_named(date: [u8], clock: [u8]) -> Int? {
  [h1, h2, ':', m1, m2] = clock else return none
  hour = try two_digits(h1, h2)
  minute = try two_digits(m1, m2)
  if hour > 23 or minute > 59 { return none }
  (time.epoch_day(try time.parsed_date(date)) * 24 + hour) * 60 + minute
}

spec fn two_digits(first: u8, second: u8) -> Int? {
  if first.is_digit() and second.is_digit() { 10 * (first - '0') + (second - '0') } else { none }
}

// Reads a date such as 2027-03-01, and returns its first minute.
pub fn parse_date(text: Str) -> Minute? {
  (try time.Date.parse(text)).day_number() * minutes_per_day
}

// Reads a date and a time such as 14:30.
pub fn parse(date: Str, clock: Str) -> Minute? {
  claim result == minute_named(date, clock)

  if clock.size != 5 or clock[2] != ':' { return none }
  hour = try clock.bytes[..2].parse_digits(10)
  minute = try clock.bytes[3..].parse_digits(10)
  if hour >= 24 or minute >= 60 { return none }
  (try parse_date(date)) + Int(hour) * 60 + Int(minute)
}

// Writes the time of day, as in 14:30.
pub fn clock_text(minute: Minute) -> Text {
  of_day = minute.floor_mod(minutes_per_day)
  "{(of_day / 60).zero_pad(2)}:{(of_day % 60).zero_pad(2)}"
}

expect clock_text(1440 + 9 * 60 + 5) == "09:05"
expect parse("1970-01-02", "00:01") == 1441
expect parse("2027-03-01", each("24:00", "12:60", "9:30", "09:30:00", "+9:30", "09.30", "")) is none
expect parse("2027-02-29", "09:30") is none

test "Vietnam's day begins at 17:00 UTC" {
  before = time.parse("2027-03-01T16:59:59Z") else panic("that's a time")
  expect minute_of(before) == parse("2027-03-01", "23:59")
  expect minute_of(before + 1s) == parse("2027-03-02", "00:00")
}
