// Times of day and lengths of time, in Vietnamese.
must only panic explicitly

import ./clips { Clip, only_essential }
import ./hearing { minutes_past_in, only_details, time_in, wait_in }
import ./local_time { minutes_per_day }
import ./numbers
import ./style { Diction, Style }

// Minutes since today began, up to the end of tomorrow.
pub type Time = Int where 0 <= it < 2 * minutes_per_day

// A number of minutes from now until a Time.
pub type Wait = Int where 1 <= it < 2 * minutes_per_day

type Hour = Int where 0 <= it < 24
type Minutes = Int where 0 <= it < 60

// The hour after midnight is "không giờ sáng", since "mười hai giờ đêm mai" could be either end of
// tomorrow.
table part_of_day(hour: Hour) -> Clip {
  0..=10  => :morning
  11..=12 => :midday
  13..=17 => :afternoon
  18..=21 => :evening
  22..=23 => :night
}

// Every style says the part of the day, and "mai" for tomorrow, or the time would be ambiguous.
pub fn say_time(time: Time, diction: Diction) -> List<Clip> {
  claim time_in(result) == time and only_details(result)
  claim if diction.style is :briefest {
    result.size <= 7 and only_essential(result, diction.has_half)
  }

  hour = time % minutes_per_day / 60
  on_dial = if hour > 12 { hour - 12 } else { hour }
  var clips = numbers.say(on_dial, diction.style.numbers)
  clips.push(:oclock)
  clips += say_minutes_past(hour, time % 60, diction)
  clips.push(part_of_day(hour))
  if time >= minutes_per_day {
    clips.push(:tomorrow)
  } else if diction.style is :full {
    clips.push(:today)
  }

  clips
}

fn say_minutes_past(hour: Hour, minutes: Minutes, diction: Diction) -> List<Clip> {
  claim minutes_past_in(result) == minutes and only_details(result)

  if minutes == 0 { return [] }
  if minutes == 30 and hour != 0 and diction.uses_half() { return [:half] }
  var clips = numbers.say(minutes, diction.style.numbers)

  // A single digit is easy to miss without "phút".
  if diction.style is :full or minutes < 10 { clips.push(:minutes) }
  clips
}

pub fn say_wait(wait: Wait, diction: Diction) -> List<Clip> {
  claim wait_in(result + [:more]) == wait and only_details(result)
  claim if diction.style is :briefest {
    result.size <= 6 and only_essential(result, diction.has_half)
  }

  hours = wait / 60
  minutes = wait % 60
  var clips = List<Clip>()
  if hours > 0 {
    clips += numbers.say(hours, diction.style.numbers)
    clips.push(:hours)
  }

  if hours > 0 and minutes == 30 and diction.uses_half() {
    clips.push(:half)
  } else if minutes > 0 {
    clips += numbers.say(minutes, diction.style.numbers)
    clips.push(:minutes)
  }

  clips
}

pub spec fn is_half_past(time: Int) -> Bool { time % 60 == 30 and time % (24 * 60) >= 60 }
pub spec fn is_hours_and_a_half(wait: Int) -> Bool { wait % 60 == 30 and wait > 60 }

pub proof fn time_differs_only_by_half(time: Time, style: Style) {
  claim if style is not :full and is_half_past(time) {
    say_time(time, Diction { style, has_half: true }).has(:half)
  } else {
    say_time(time, Diction { style, has_half: true })
      == say_time(time, Diction { style, has_half: false })
  }
}

pub proof fn wait_differs_only_by_half(wait: Wait, style: Style) {
  claim if style is not :full and is_hours_and_a_half(wait) {
    say_wait(wait, Diction { style, has_half: true }).has(:half)
  } else {
    say_wait(wait, Diction { style, has_half: true })
      == say_wait(wait, Diction { style, has_half: false })
  }
}
