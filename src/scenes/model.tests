// Compares the server with a plain list of appointments, on generated steps.
import server/scenarios { move_clock, power_loss, start }
import ../clips { Clip, transcript }
import ../sentences { Answer }
import ../style { Style }
import ./clients {
  expect_beep, expect_reading, expect_words, from_desk, hear, hear_part, set_clock, with_server,
}
import ./fixtures { book_three_tomorrow }

with scenarios

// The model's times are in minutes since 2027-03-01 began. It has two therapists, and starts on
// either side of midnight, so that steps often meet.
type Who = Int where 7 <= it <= 8

type Slot = Int where 0 <= it <= 5
type Minutes = Int where 1 <= it <= 45
type Row = Int where 0 <= it <= 3  // which of the model's visits to name, if it has so many

data Visit { who: Who, start: Int, length: Int, room: Int, is_canceled: Bool = false }

type Step =
  | book(Who, Slot, Minutes)
  | cancel(Row)
  | off(Who, Slot)
  | move(Row, Who, Slot, Minutes)
  | pass(Minutes)
  | lose_power

type Steps = List<Step> where it.size <= 12

fn date_of(minute: Int) -> Text { "2027-03-0{1 + minute / 1440}" }

fn clock_of(minute: Int) -> Text {
  "{(minute / 60 % 24).zero_pad(2)}:{(minute % 60).zero_pad(2)}"
}

fn Visit.name(self) -> Text { "{@who} {date_of(@start)} {clock_of(@start)}" }

fn Visit.details(self) -> Text { "{@name()} {@length} {@room}" }

type Model {
  now: Int = 23 * 60 + 20,
  visits: List<Visit> = [],
  markers: List<(Who, u64, Reading?)> = [],
}

fn Model.standing(self, who: Who) -> List<Visit> {
  @visits.filter(it => it.who == who and not it.is_canceled).sorted_by(it => it.start)
}

fn Model.book(edit self, visit: Visit) -> Text {
  end = visit.start + visit.length
  if end <= @now { return "ERR past" }
  if @standing(visit.who).any(it => it.start < end and visit.start < it.start + it.length) {
    return "ERR overlap"
  }

  @visits.retain(it => it.name() != visit.name())
  @visits.push(visit)
  "OK"
}

fn Model.cancel(edit self, name: Str) -> Text {
  edit visit = @visits.first_where(it => it.name() == name) else return "ERR missing"
  if visit.is_canceled { return "ERR canceled" }
  if visit.start + visit.length <= @now / 1440 * 1440 { return "ERR past" }
  visit.is_canceled = true
  "OK"
}

fn Model.off(edit self, who: Who, from: Int) -> Text {
  due = @standing(who).filter(it => it.start / 1440 == from / 1440 and it.start >= from)
  if due.any(it => it.start + it.length <= @now / 1440 * 1440) { return "ERR past" }
  for edit visit in @visits {
    if due.has(visit) { visit.is_canceled = true }
  }

  lines = due.map(it => "\n{clock_of(it.start)} {it.length} {it.room} canceled")
  "OK {due.size}{lines.join("")}"
}

fn Model.move(edit self, name: Str, visit: Visit) -> Text {
  var draft = copy self
  canceled = draft.cancel(name)
  reply = if canceled == "OK" { draft.book(visit) } else { canceled }
  if reply == "OK" { self = draft }
  reply
}

fn Model.listing(self, who: Who, day: Int) -> Text {
  visits = @visits.filter(it => it.who == who and it.start / 1440 == day).sorted_by(it => it.start)
  var listing = "OK {visits.size}"
  for it in visits {
    status = if it.is_canceled { "canceled" } else { "booked" }
    listing.add("\n{clock_of(it.start)} {it.length} {it.room} {status}")
  }

  listing
}

fn Model.answer(self, who: Who, button: u8) -> Answer {
  midnight = @now / 1440 * 1440
  visits = @standing(who)
  coming = visits.first_where(it => it.start >= @now)
  if visits.first_where(it => it.start <= @now < it.start + it.length) is some(current) {
    if button != 1 or 1 <= @now - current.start <= 14 or coming is none {
      return :busy(current.start + current.length - midnight, current.room)
    }
  }

  next = coming else return :free
  match button {
    1 => :next(next.start - midnight, next.room)
    2 => :go_to(next.start - midnight, next.room)
    else => :rest(next.start - @now, next.start - midnight, next.room)
  }
}

// A reading in progress. `day` counts from 2027-03-01, and `told` is the last start that was told.
data Reading { day: Int, is_summary_due: Bool = true, told: Int = -1 }

// The part that a press of button 4 gets, and what's then left of the reading.
fn Model.part(self, who: Who, reading: Reading?) -> (Answer?, Reading?) {
  visits = @standing(who)
  current = visits.first_where(it => it.start <= @now < it.start + it.length)
  if current is some(it) and @now - it.start <= 14 { return (@answer(who, 2), none) }
  if reading is some(begun) { return @part_of(who, begun) }

  today = @now / 1440
  for day in today..=today + 1 {
    if visits.any(it => it.start >= @now and it.start / 1440 == day) {
      if current is none { return @part_of(who, Reading { day }) }
      return (@answer(who, 2), Reading { day })
    }
  }

  (@answer(who, 2), none)
}

fn Model.part_of(self, who: Who, reading: Reading) -> (Answer?, Reading?) {
  midnight = @now / 1440 * 1440
  left = @standing(who).filter(it => {
    it.start >= @now and it.start / 1440 == reading.day and it.start > reading.told
  })

  first = left.first() else return (none, none)
  if reading.is_summary_due {
    end = left.map(it => it.start + it.length).max() else panic("one is left")
    summary: Answer = :summary(left.size, reading.day > @now / 1440, end - midnight)
    return (summary, Reading { ..reading, is_summary_due: false })
  }

  upcoming: Answer =
    :upcoming(first.start - midnight, first.room, first.start + first.length - midnight)
  (upcoming, if left.size > 1 { Reading { ..reading, told: first.start } } else { none })
}

fn full_words(answer: Answer?) -> Text {
  transcript(sentences.say(answer else return "", :full, has_half: true))
}

fn Model.parts(self, who: Who, reading: Reading? = none) -> List<Text> {
  (answer, left) = @part(who, reading)
  if left is none { [full_words(answer)] } else { [full_words(answer)] + @parts(who, left) }
}

// Sends again every marker that the server has given, however stale, and begins a new reading.
fn Model.expect_same_parts(edit self, who: Who) {
  for (owner, marker, reading) in copy @markers + [(who, 0, none)] {
    if owner != who { continue }
    (answer, left) = @part(who, reading)
    (words, next) = hear_part(marker, u8(who))
    expect words == full_words(answer) and (next == 0) == (left is none)
    if next != 0 { @markers.push_unique((who, next, left)) }
  }
}

fn Model.name_at(self, row: Row) -> Text { @visits.get(row)?.name() else "7 2027-03-01 09:00" }

// Takes the step in the model and on the server, which have to reply alike.
fn Model.take_step(edit self, step: Step, room: Int) {
  match step {
    :book(who, slot, length) => {
      visit = Visit { who, start: 23 * 60 + 30 + 10 * slot, length, room }
      expect from_desk("BOOK {visit.details()}") == @book(visit)
    }
    :cancel(row) => {
      name = @name_at(row)
      expect from_desk("CANCEL {name}") == @cancel(name)
    }
    :off(who, slot) => {
      from = 23 * 60 + 30 + 10 * slot
      expect from_desk("OFF {who} {date_of(from)} {clock_of(from)}") == @off(who, from)
    }
    :move(row, who, slot, length) => {
      name = @name_at(row)
      visit = Visit { who, start: 23 * 60 + 30 + 10 * slot, length, room }
      expect from_desk("MOVE {name} {visit.details()}") == @move(name, visit)
    }
    :pass(minutes) => @now += minutes
    :lose_power => {
      power_loss()
      start([])
    }
  }
}

fn Model.expect_same_as_server(edit self) {
  set_clock("{clock_of(@now)}:00", date_of(@now))
  for who in 7..=8 {
    for day in 0..2 {
      expect from_desk("LIST {who} {date_of(1440 * day)}") == @listing(who, day)
    }

    for button in u8(1)..=3 {
      words = full_words(@answer(who, button))
      expect hear(u8(who), button) == words
      expect from_desk("HEAR {who} {button}") == "OK {words}"
    }

    expect_reading(@parts(who), u8(who))
    @expect_same_parts(who)
  }
}

test "the desk and the buttons agree with a plain list of visits" (steps: Steps) {
  with_server(() => {
    var model = Model {}
    for who in 7..=8 { expect from_desk("SPEAKER {who} 255 0-41") == "OK" }
    model.expect_same_as_server()
    for at, step in steps {
      model.take_step(step, room: 101 + at)
      model.expect_same_as_server()
    }

    // Steps alone seldom land inside an appointment that has another after it.
    while model.visits.any(it => model.now < it.start + it.length) {
      model.now += 7
      model.expect_same_as_server()
    }

    // Nor do they often name a visit that's over, which by now is yesterday's or today's.
    model.now = max(model.now, 1440)
    model.expect_same_as_server()
    for row in 0..=3 { model.take_step(:cancel(row), room: 1) }
    model.expect_same_as_server()
    for who in 7..=8 {
      for slot in 0..=5 { model.take_step(:off(who, slot), room: 1) }
    }

    model.expect_same_as_server()
  })
}

// A change to therapist 7's day after `book_three_tomorrow`. There are few, so that they often
// meet.
type Errand = book(Start) | cancel(Start) | off(Start) | move(Start, Start) | speaker(is_mute: Bool)

table Start | hour: Int {
  nine      | 9
  noon      | 12
  two       | 14
}

fn Start.visit(self, length: Int = 30, room: Int = 9) -> Visit {
  Visit { who: 7, start: 1440 + 60 * @hour, length, room }
}

fn Errand.line(self) -> Text {
  match self {
    :book(at) => "BOOK {at.visit().details()}"
    :cancel(at) => "CANCEL {at.visit().name()}"
    :off(from) => "OFF {from.visit().name()}"
    :move(from, to) => "MOVE {from.visit().name()} {to.visit().details()}"
    :speaker(is_mute) => "SPEAKER 7 30 {if is_mute { "0" } else { "0-41" }}"
  }
}

type Label = a | b | c | d
type Happening = bare(Errand) | labeled(Label, Errand) | next_day | lose_power
type Happenings = List<Happening> where it.size <= 12
type Office { model: Model, is_mute: Bool = false, accepted: Map<Label, (Errand, Text)> = Map() }

fn Office.run(edit self, errand: Errand) -> Text {
  match errand {
    :book(at) => @model.book(at.visit())
    :cancel(at) => @model.cancel(at.visit().name())
    :off(from) => @model.off(7, from.visit().start)
    :move(from, to) => @model.move(from.visit().name(), to.visit())
    :speaker(is_mute) => {
      @is_mute = is_mute
      if is_mute { "OK partial" } else { "OK" }
    }
  }
}

fn Office.run_labeled(edit self, label: Label, errand: Errand) -> Text {
  if @accepted.get(label) is some((first, reply)) {
    return if first == errand { reply } else { "ERR reused" }
  }

  reply = @run(errand)
  if reply.starts_with("OK") { @accepted[label] = (errand, reply) }
  reply
}

test "whatever has happened since, a repeat gets its first reply and changes nothing" (
  happenings: Happenings,
) {
  with_server(() => {
    book_three_tomorrow()
    visits: List<Visit> = [
      Start.nine.visit(60, 3),
      Start.noon.visit(60, 4),
      Start.two.visit(60, 25),
    ]
    var office = Office { model: Model { now: 14 * 60, visits } }
    for happening in happenings {
      match happening {
        :bare(errand) => expect from_desk(errand.line()) == office.run(errand)
        :labeled(label, errand) => {
          expect from_desk("REF {label.name} {errand.line()}") == office.run_labeled(label, errand)
        }
        :next_day => {
          move_clock(24h)
          office.model.now += 1440
        }
        :lose_power => {
          power_loss()
          start([])
        }
      }

      for label, (errand, reply) in office.accepted {
        expect from_desk("REF {label.name} {errand.line()}") == reply
      }

      expect from_desk("LIST 7 2027-03-02") == office.model.listing(7, 1)
      expect (from_desk("HEAR 7 1") == "ERR cannot_say") == office.is_mute
    }
  })
}

type SmallSpace = Int where 6 <= it <= 22
type Quarters = Int where 1 <= it <= 150

test "on a break, any speaker plays the first phrasing that it can" (
  space: SmallSpace,
  has_half: Bool,
  quarters: Quarters,
) {
  with_server(() => {
    visit = Visit { who: 7, start: 600 + 15 * quarters, length: 60, room: 25 }
    set_clock("10:00:00")
    expect from_desk("BOOK {visit.details()}") == "OK"
    expect from_desk("SPEAKER 7 {space} {if has_half { "0-41" } else { "0-19,21-41" }}")
      == if space < 21 { "OK partial" } else { "OK" }

    model = Model { now: 600, visits: [visit] }
    for button in u8(1)..=3 {
      var answers: List<Answer> = [model.answer(7, button)]
      if button == 3 { answers.push(model.answer(7, 1)) }
      phrasings = answers.flat_map(it => Style.all.map(style => sentences.say(it, style, has_half)))
      if phrasings.first_where(it => it.size <= space) is some(sentence) {
        expect_words(button, transcript(sentence))
      } else {
        expect_beep(button)
      }
    }
  })
}

type ClipNumber = Int where 1 <= it <= 40

test "in a reading, any speaker plays the first phrasing that it can, with the end if it can" (
  space: SmallSpace,
  missing: ClipNumber,
  has_half: Bool,
  quarters: Quarters,
  length: Quarters,
) {
  with_server(() => {
    visit = Visit { who: 7, start: 600 + 15 * quarters, length: 5 * length, room: 25 }
    set_clock("10:00:00")
    expect from_desk("BOOK {visit.details()}") == "OK"
    installed = Clip.all.filter(it => it.number != missing and (has_half or it is not :half))
    numbers = installed.map(it => "{it.number}").join(",")
    registered = from_desk("SPEAKER 7 {space} {numbers}")

    end = visit.start + visit.length
    ends: List<Int?> = if end < 2880 { [end, none] } else { [none] }
    parts = [
      ends.map(it => Answer.summary(1, visit.start >= 1440, it)),
      ends.map(it => Answer.upcoming(visit.start, 25, it)),
    ].map(answers => {
      phrasings = answers.flat_map(it => {
        Style.all.map(style => sentences.say(it, style, installed.has(:half)))
      })

      fits = phrasings.first_where(it => it.size <= space and it.all(clip => installed.has(clip)))
      if fits is some(sentence) { transcript(sentence) } else { Text("beep") }
    })

    expect_reading(parts)
    expect registered == "OK partial" or (registered == "OK" and not parts.has("beep"))
  })
}
