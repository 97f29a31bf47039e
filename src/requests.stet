// The four buttons, and what each asks for. A press and the desk's HEAR both go by this.
import ./questions { Question }
import ./readings { Marker }

// Buttons 1 to 3 ask for one sentence, and button 4 for the part of a reading at its marker.
pub type Request = sentence(Question) | part(Marker)

// Until it's given a marker, button 4 asks for a reading's first part.
pub table Request.from_button(button: Int) -> Request? {
  1    => :sentence(:next)
  2    => :sentence(:room)
  3    => :sentence(:rest)
  4    => :part(0)
  else => none
}

pub table Request.button(self) -> u8 {
  :sentence(:next) => 1
  :sentence(:room) => 2
  :sentence(:rest) => 3
  :part(_)         => 4
}
