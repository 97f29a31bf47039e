// What the server keeps on disk.
import server/saved_state
import server/store
import ./buttons { Button }
import ./clips { Clip }
import ./hearing { hear }
import ./local_time { Minute }
import ./schedule { Schedule, Therapist }
import ./sentences { meaning }
import ./speakers { Speaker }

pub type State {
  pub schedule: Schedule = Schedule(),
  pub speakers: store.Table<Int, Speaker> = store.Table(),  // by their owners' numbers
}

pub State is store.Tables

pub State is saved_state.Stored {
  // A Schedule's table is private, and its methods keep its rules.
  fn rules(_before: State, _after: State, edit _tx: saved_state.Tx) {}
}

pub const database = saved_state.Database<State>.new()

pub type Reply = say(List<Clip>) | cannot_say | no_speaker

pub fn State.reply(self, therapist: Therapist, button: Button, now: Minute) -> Reply {
  claim if result is :say(sentence) {
    @speakers.row(therapist) is some(owned)
      and sentence.size <= owned.space
      and every clip in sentence { owned.installed.has(clip.number) }
  }

  claim if result is :say(sentence) {
    hear(sentence) == meaning(buttons.answer(@schedule, therapist, button, now))
  }

  claim if @speakers.row(therapist) is some(owned) and owned.is_complete() { result is :say(_) }

  speaker = @speakers.get(therapist) else return :no_speaker
  answer = buttons.answer(@schedule, therapist, button, now)
  :say(speaker.phrase(answer) else return :cannot_say)
}
