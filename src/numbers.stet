// Vietnamese number words, some of which change with their neighbors.
must only panic explicitly

import ./clips { Clip, only_essential }
import ./hearing { is_number_word, number_in }

type Digit = Int where 0 <= it <= 9
pub type Sayable = Int where 0 <= it <= 999

// Everyday speech clips "hai mươi lăm" to "hai lăm".
pub type Form = whole | clipped

table digit(n: Digit) -> Clip {
  0 => :zero
  1 => :one
  2 => :two
  3 => :three
  4 => :four
  5 => :five
  6 => :six
  7 => :seven
  8 => :eight
  9 => :nine
}

// The cooperative's rules for a number's last word, which depends on the tens before it.
table last_word(tens: Digit, ones: Digit) -> Clip {
  2..=9 | 1 => :final_one
  2..=9 | 4 => :final_four
  1..=9 | 5 => :final_five
  _     | _ => digit(ones)
}

pub fn say(n: Sayable, form: Form) -> List<Clip> {
  claim number_in(result) == n
  claim every word in result { is_number_word(word) }
  claim only_essential(result, has_half: false)
  claim if form is :clipped {
    result.size <= if n < 100 { 2 } else { 4 }
  }

  if n < 100 { return say_below_hundred(n, form) }
  rest = n % 100
  if rest == 0 { return [digit(n / 100), :hundred] }

  // Without "linh", "một trăm hai" would be heard as 120.
  if rest < 10 { return [digit(n / 100), :hundred, :no_tens, digit(rest)] }
  hundreds: List<Clip> = [digit(n / 100), :hundred]
  hundreds + say_below_hundred(rest, form)
}

fn say_below_hundred(n: Int, form: Form) -> List<Clip> {
  require 0 <= n < 100

  tens = n / 10
  ones = n % 10
  match (tens, ones, form) {
    (0, _, _) => [digit(ones)]
    (1, 0, _) => [:ten]
    (1, _, _) => [:ten, last_word(tens, ones)]
    (_, 0, _) => [digit(tens), :tens]
    (_, _, :whole) => [digit(tens), :tens, last_word(tens, ones)]
    (_, _, :clipped) => [digit(tens), last_word(tens, ones)]
  }
}
