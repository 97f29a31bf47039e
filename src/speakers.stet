// What one pocket speaker can play, and which phrasing it gets.
must only panic explicitly

import ./clips { Clip }
import ./hearing { hear }
import ./sentences { Answer, meaning }
import ./style { Style }

// How many clips a speaker can queue for one sentence.
pub type Space = Int where 1 <= it <= 255

// The size of the longest sentence in the briefest style.
const ample_space = 21

// `installed` has the clips' numbers.
pub data Speaker { space: Space, installed: Set<u8> }

fn Speaker.has(self, clip: Clip) -> Bool { @installed.has(clip.number) }

fn Speaker.can_play(self, sentence: [Clip]) -> Bool {
  sentence.size <= @space and sentence.all(clip => @has(clip))
}

// Whether this speaker has the space and the clips for the sentence. It's the claims' own twin of
// `can_play`, and has to stay apart from it.
pub spec fn Speaker.suits(self, sentence: [Clip]) -> Bool {
  sentence.size <= @space and every clip in sentence { @installed.has(clip.number) }
}

// Returns the fullest phrasing that this speaker can play. If there's none, it says nothing, since
// part of a sentence could be heard as another time or room.
pub fn Speaker.phrase(self, answer: Answer) -> List<Clip>? {
  claim if result is some(sentence) { @suits(sentence) and hear(sentence) == meaning(answer) }
  claim if @is_complete() { result is not none }

  // A briefer phrasing is used only if no fuller one suits, and none only if none does.
  spec has_half = @installed.has(Clip.half.number)
  claim result
    == if @suits(sentences.say(answer, :full, has_half)) {
      sentences.say(answer, :full, has_half)
    } else if @suits(sentences.say(answer, :short, has_half)) {
      sentences.say(answer, :short, has_half)
    } else if @suits(sentences.say(answer, :briefest, has_half)) {
      sentences.say(answer, :briefest, has_half)
    } else {
      none
    }

  for style in Style.all {
    sentence = sentences.say(answer, style, @has(:half))
    if @can_play(sentence) { return sentence }
  }

  none
}

// "Ba mươi" only ever replaces a beep. The fullest phrasing that suits, as it's said where there's
// "rưỡi", is the one that's played on any speaker.
pub proof fn half_is_replaced_only_at_need(speaker: Speaker, answer: Answer) {
  claim if speaker.phrase(answer) returns played
      and sentences.say(answer, :full, has_half: true) returns full
      and sentences.say(answer, :short, has_half: true) returns short
      and sentences.say(answer, :briefest, has_half: true) returns briefest {
    if speaker.suits(full) {
      played == full
    } else if speaker.suits(short) {
      played == short
    } else if speaker.suits(briefest) {
      played == briefest
    }
  }

  // Each style either stays the same or needs "rưỡi", and the shorter two need it alike.
  sentences.differ_only_by_half(answer, :full)
  sentences.differ_only_by_half(answer, :short)
  sentences.differ_only_by_half(answer, :briefest)  // The prover can do without this one.
}

// Returns true if this speaker is sure to have a phrasing for every answer.
pub fn Speaker.is_complete(self) -> Bool {
  @space >= ample_space and Clip.all.all(clip => not clip.is_essential() or @has(clip))
}
