// Compares the server with the model of model.tests, on generated commands and speakers.
import server/scenarios { power_loss, start }
import ../clips { Clip, transcript }
import ../sentences { Answer }
import ../style { Style }
import ./clients {
  expect_beep, expect_reading, expect_words, from_desk, hear, hear_part, set_clock, with_server,
}
import ./model { clock_of, date_of, Model, Reading, Visit, Who }

with scenarios

// There are two therapists, four references, and six starts on either side of midnight, so that
// steps often meet.
type Slot = Int where 0 <= it <= 5
type Minutes = Int where 1 <= it <= 45
type Row = Int where 0 <= it <= 3  // which of the model's visits to name, if it has so many
type Label = a | b | c | d

type Step =
  | book(Who, Slot, Minutes)
  | cancel(Row)
  | off(Who, Slot)
  | move(Row, Who, Slot, Minutes)
  | speaker(is_mute: Bool)
  | pass(Minutes)
  | next_day
  | lose_power

fn start_of(slot: Slot) -> Int { 23 * 60 + 30 + 10 * slot }

// The model, and what the server's clients have kept: each accepted line and its reply, by its
// reference, and each marker with the reading that it stands for.
type Trial {
  model: Model = Model { now: 23 * 60 + 20 },
  accepted: Map<Label, (Text, Text)> = Map(),
  markers: List<(Who, u64, Reading?)> = [],
}

// Starts the server's clock at the model's, and gives both therapists a speaker with every clip.
fn Trial.new() -> Trial {
  var trial = Trial {}
  trial.pass(0)
  for who in 7..=8 { expect from_desk("SPEAKER {who} 255 0-41") == "OK" }
  trial
}

fn Trial.pass(edit self, minutes: Int) {
  @model.now += minutes
  set_clock("{clock_of(@model.now)}:00", date_of(@model.now))
}

fn Trial.name_at(self, row: Row) -> Text {
  @model.visits.get(row)?.name() else "7 2027-03-01 09:00"
}

// Takes the step in the model and on the server, which have to reply alike.
fn Trial.take_step(edit self, step: Step, room: Int = 9, label: Label? = none) {
  var changed = copy @model
  (line, reply) = match step {
    :book(who, slot, length) => {
      visit = Visit { who, start: start_of(slot), length, room }
      ("BOOK {visit.details()}", changed.book(visit))
    }
    :cancel(row) => ("CANCEL {@name_at(row)}", changed.cancel(@name_at(row)))
    :off(who, slot) => {
      from = start_of(slot)
      ("OFF {who} {date_of(from)} {clock_of(from)}", changed.off(who, from))
    }
    :move(row, who, slot, length) => {
      visit = Visit { who, start: start_of(slot), length, room }
      ("MOVE {@name_at(row)} {visit.details()}", changed.move(@name_at(row), visit))
    }
    :speaker(is_mute) => {
      ("SPEAKER 7 255 {if is_mute { "0" } else { "0-41" }}", changed.set_speaker(is_mute))
    }
    :pass(minutes) => return @pass(minutes)
    :next_day => return @pass(1440)
    :lose_power => {
      power_loss()
      return start([])
    }
  }

  answered = from_desk(if label is some(it) { "REF {it.name} {line}" } else { line })
  if label is some(it) and @accepted.get(it) is some((first_line, first_reply)) {
    expect answered == if line == first_line { first_reply } else { "ERR reused" }
  } else {
    expect answered == reply
    @model = changed
    if label is some(it) and reply.starts_with("OK") { @accepted[it] = (line, reply) }
  }
}

fn Trial.expect_same_lists(self) {
  for who in 7..=8 {
    for day in 0..2 {
      expect from_desk("LIST {who} {date_of(1440 * day)}") == @model.listing(who, day)
    }
  }
}

fn full_words(answer: Answer?) -> Text {
  transcript(sentences.say(answer else return "", :full, has_half: true))
}

fn Model.parts(self, who: Who, reading: Reading? = none) -> List<Text> {
  (answer, left) = @part(who, reading)
  if left is none { [full_words(answer)] } else { [full_words(answer)] + @parts(who, left) }
}

// Sends again every marker that the server has given, however stale, and begins a new reading.
fn Trial.expect_same_parts(edit self, who: Who) {
  for (owner, marker, reading) in copy @markers + [(who, 0, none)] {
    if owner != who { continue }
    (answer, left) = @model.part(who, reading)
    (words, next) = hear_part(marker, u8(who))
    expect words == full_words(answer) and (next == 0) == (left is none)
    if next != 0 { @markers.push_unique((who, next, left)) }
  }
}

fn Trial.expect_same_lists_and_words(edit self) {
  @expect_same_lists()
  for who in 7..=8 {
    for button in u8(1)..=3 {
      words = full_words(@model.answer(who, button))
      expect hear(u8(who), button) == words
      expect from_desk("HEAR {who} {button}") == "OK {words}"
    }

    expect_reading(@model.parts(who), u8(who))
    @expect_same_parts(who)
  }
}

type Steps = List<Step> where it.size <= 12

test "the desk and the buttons agree with a plain list of visits" (steps: Steps) {
  with_server(() => {
    var trial = Trial()
    trial.expect_same_lists_and_words()
    for at, step in steps {
      // A mute speaker or a skipped day would leave the buttons nothing to tell.
      taken: Step = if step is :speaker(_) | :next_day { :book(7, (2 + at) % 6, 10) } else { step }
      trial.take_step(taken, room: 101 + at)
      trial.expect_same_lists_and_words()
    }

    // Steps alone seldom land inside an appointment that has another after it.
    while trial.model.visits.any(it => trial.model.now < it.start + it.length) {
      trial.pass(7)
      trial.expect_same_lists_and_words()
    }

    // Nor do they often name a visit that's over, which by now is yesterday's or today's.
    trial.pass(max(1440 - trial.model.now, 0))
    trial.expect_same_lists_and_words()
    for row in 0..=3 { trial.take_step(:cancel(row)) }
    trial.expect_same_lists_and_words()
    for who in 7..=8 {
      for slot in 0..=5 { trial.take_step(:off(who, slot)) }
    }

    trial.expect_same_lists_and_words()
  })
}

// A repeat can do harm only if a later step met its appointment. So this keeps a step to therapist
// 7, and to three starts that don't overlap.
fn Step.crowded(self) -> Step {
  match self {
    :book(_, slot, _) => :book(7, slot | 1, 10)
    :off(_, slot) => :off(7, slot | 1)
    :move(row, _, slot, _) => :move(row, 7, slot | 1, 10)
    else => self
  }
}

type LabeledSteps = List<(Step, Label?)> where it.size <= 12

test "whatever has happened since, a repeat gets its first reply and changes nothing" (
  steps: LabeledSteps,
) {
  with_server(() => {
    var trial = Trial()
    for slot in [1, 3, 5] { trial.take_step(:book(7, slot, 10), room: slot) }

    // It ends by canceling each start and booking it again, so every accepted line meets both.
    ending: List<Step> = [:off(7, 1), :off(7, 3), :book(7, 1, 10), :book(7, 3, 10), :book(7, 5, 10)]
    for (step, label) in steps + ending.map(it => (it, none)) {
      trial.take_step(step.crowded(), label: label)
      for kept, (line, reply) in trial.accepted {
        expect from_desk("REF {kept.name} {line}") == reply
      }

      trial.expect_same_lists()
      expect (from_desk("HEAR 7 1") == "ERR cannot_say") == trial.model.is_mute
    }
  })
}

type SmallSpace = Int where 6 <= it <= 22
type Quarters = Int where 1 <= it <= 150

test "on a break, any speaker plays the first phrasing that it can" (
  space: SmallSpace,
  has_half: Bool,
  quarters: Quarters,
) {
  with_server(() => {
    visit = Visit { who: 7, start: 600 + 15 * quarters, length: 60, room: 25 }
    set_clock("10:00:00")
    expect from_desk("BOOK {visit.details()}") == "OK"
    expect from_desk("SPEAKER 7 {space} {if has_half { "0-41" } else { "0-19,21-41" }}")
      == if space < 21 { "OK partial" } else { "OK" }

    model = Model { now: 600, visits: [visit] }
    for button in u8(1)..=3 {
      var answers: List<Answer> = [model.answer(7, button)]
      if button == 3 { answers.push(model.answer(7, 1)) }
      phrasings = answers.flat_map(it => Style.all.map(style => sentences.say(it, style, has_half)))
      if phrasings.first_where(it => it.size <= space) is some(sentence) {
        expect_words(button, transcript(sentence))
      } else {
        expect_beep(button)
      }
    }
  })
}

type ClipNumber = Int where 1 <= it <= 40

test "in a reading, any speaker plays the first phrasing that it can, with the end if it can" (
  space: SmallSpace,
  missing: ClipNumber,
  has_half: Bool,
  quarters: Quarters,
  length: Quarters,
) {
  with_server(() => {
    visit = Visit { who: 7, start: 600 + 15 * quarters, length: 5 * length, room: 25 }
    set_clock("10:00:00")
    expect from_desk("BOOK {visit.details()}") == "OK"
    installed = Clip.all.filter(it => it.number != missing and (has_half or it is not :half))
    numbers = installed.map(it => "{it.number}").join(",")
    registered = from_desk("SPEAKER 7 {space} {numbers}")

    end = visit.start + visit.length
    ends: List<Int?> = if end < 2880 { [end, none] } else { [none] }
    parts = [
      ends.map(it => Answer.summary(1, visit.start >= 1440, it)),
      ends.map(it => Answer.upcoming(visit.start, 25, it)),
    ].map(answers => {
      phrasings = answers.flat_map(it => {
        Style.all.map(style => sentences.say(it, style, installed.has(:half)))
      })

      fits = phrasings.first_where(it => it.size <= space and it.all(clip => installed.has(clip)))
      if fits is some(sentence) { transcript(sentence) } else { Text("beep") }
    })

    expect_reading(parts)
    expect registered == "OK partial" or (registered == "OK" and not parts.has("beep"))
  })
}
