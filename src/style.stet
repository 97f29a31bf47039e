// How many words to spend, from the most to the fewest.
import ./numbers { Form }

pub table Style | numbers: Form {
  full          | :whole
  short         | :whole
  briefest      | :clipped
}
