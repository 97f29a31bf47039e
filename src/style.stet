// How many words to spend, from the most to the fewest.
import ./numbers { Form }

pub table Style | numbers: Form {
  full          | :whole
  short         | :whole
  briefest      | :clipped
}

// How one sentence is worded. `has_half` is whether the speaker has the clip "rưỡi".
pub data Diction { style: Style, has_half: Bool }

// Whether thirty minutes may be "rưỡi". Otherwise they're said as any other minutes are.
pub fn Diction.uses_half(self) -> Bool { @has_half and @style is not :full }
