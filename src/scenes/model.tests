// A plain list of appointments that does what README.md says, for generated.tests to compare the
// server with. It has to stay apart from the server's code, or one slip could change both.
// Its times are in minutes since 2027-03-01 began.
import ../sentences { Answer }

pub type Who = Int where 7 <= it <= 8

pub data Visit { who: Who, start: Int, length: Int, room: Int, is_canceled: Bool = false }

pub fn date_of(minute: Int) -> Text { "2027-03-{(1 + minute / 1440).zero_pad(2)}" }

pub fn clock_of(minute: Int) -> Text {
  "{(minute / 60 % 24).zero_pad(2)}:{(minute % 60).zero_pad(2)}"
}

pub fn Visit.name(self) -> Text { "{@who} {date_of(@start)} {clock_of(@start)}" }

pub fn Visit.details(self) -> Text { "{@name()} {@length} {@room}" }

// `is_mute` is whether therapist 7's speaker lacks the clips to say anything.
pub data Model { now: Int, visits: List<Visit> = [], is_mute: Bool = false }

fn Model.standing(self, who: Who) -> List<Visit> {
  @visits.filter(it => it.who == who and not it.is_canceled).sorted_by(it => it.start)
}

pub fn Model.book(edit self, visit: Visit) -> Text {
  end = visit.start + visit.length
  if end <= @now { return "ERR past" }
  if @standing(visit.who).any(it => it.start < end and visit.start < it.start + it.length) {
    return "ERR overlap"
  }

  @visits.retain(it => it.name() != visit.name())
  @visits.push(visit)
  "OK"
}

pub fn Model.cancel(edit self, name: Str) -> Text {
  edit visit = @visits.first_where(it => it.name() == name) else return "ERR missing"
  if visit.is_canceled { return "ERR canceled" }
  if visit.start + visit.length <= @now / 1440 * 1440 { return "ERR past" }
  visit.is_canceled = true
  "OK"
}

pub fn Model.off(edit self, who: Who, from: Int) -> Text {
  due = @standing(who).filter(it => it.start / 1440 == from / 1440 and it.start >= from)
  if due.any(it => it.start + it.length <= @now / 1440 * 1440) { return "ERR past" }
  for edit visit in @visits {
    if due.has(visit) { visit.is_canceled = true }
  }

  lines = due.map(it => "\n{clock_of(it.start)} {it.length} {it.room} canceled")
  "OK {due.size}{lines.join("")}"
}

pub fn Model.move(edit self, name: Str, visit: Visit) -> Text {
  var draft = copy self
  canceled = draft.cancel(name)
  reply = if canceled == "OK" { draft.book(visit) } else { canceled }
  if reply == "OK" { self = draft }
  reply
}

pub fn Model.set_speaker(edit self, is_mute: Bool) -> Text {
  @is_mute = is_mute
  if is_mute { "OK partial" } else { "OK" }
}

pub fn Model.listing(self, who: Who, day: Int) -> Text {
  visits = @visits.filter(it => it.who == who and it.start / 1440 == day).sorted_by(it => it.start)
  var listing = "OK {visits.size}"
  for it in visits {
    status = if it.is_canceled { "canceled" } else { "booked" }
    listing.add("\n{clock_of(it.start)} {it.length} {it.room} {status}")
  }

  listing
}

pub fn Model.answer(self, who: Who, button: u8) -> Answer {
  midnight = @now / 1440 * 1440
  visits = @standing(who)
  coming = visits.first_where(it => it.start >= @now)
  if visits.first_where(it => it.start <= @now < it.start + it.length) is some(current) {
    if button != 1 or 1 <= @now - current.start <= 14 or coming is none {
      return :busy(current.start + current.length - midnight, current.room)
    }
  }

  next = coming else return :free
  match button {
    1 => :next(next.start - midnight, next.room)
    2 => :go_to(next.start - midnight, next.room)
    else => :rest(next.start - @now, next.start - midnight, next.room)
  }
}

// A reading in progress. `day` counts from 2027-03-01, and `told` is the last start that was told.
pub data Reading { day: Int, is_summary_due: Bool = true, told: Int = -1 }

// The part that a press of button 4 gets, and what's then left of the reading.
pub fn Model.part(self, who: Who, reading: Reading?) -> (Answer?, Reading?) {
  visits = @standing(who)
  current = visits.first_where(it => it.start <= @now < it.start + it.length)
  if current is some(it) and @now - it.start <= 14 { return (@answer(who, 2), none) }
  if reading is some(begun) { return @part_of(who, begun) }

  today = @now / 1440
  for day in today..=today + 1 {
    if visits.any(it => it.start >= @now and it.start / 1440 == day) {
      if current is none { return @part_of(who, Reading { day }) }
      return (@answer(who, 2), Reading { day })
    }
  }

  (@answer(who, 2), none)
}

fn Model.part_of(self, who: Who, reading: Reading) -> (Answer?, Reading?) {
  midnight = @now / 1440 * 1440
  left = @standing(who).filter(it => {
    it.start >= @now and it.start / 1440 == reading.day and it.start > reading.told
  })

  first = left.first() else return (none, none)
  if reading.is_summary_due {
    end = left.map(it => it.start + it.length).max() else panic("one is left")
    summary: Answer = :summary(left.size, reading.day > @now / 1440, end - midnight)
    return (summary, Reading { ..reading, is_summary_due: false })
  }

  upcoming: Answer =
    :upcoming(first.start - midnight, first.room, first.start + first.length - midnight)
  (upcoming, if left.size > 1 { Reading { ..reading, told: first.start } } else { none })
}
