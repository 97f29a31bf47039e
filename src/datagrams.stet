// The bytes that a speaker sends and receives. README.md lays them out.
must only panic explicitly

import ./buttons { Button }
import ./schedule { Therapist }
import ./state { Reply }

pub const press_size = 6

// A speaker gives each press a new `tag`, so that it can tell a late reply to an earlier one.
pub data Press { button: Button, therapist: Therapist, tag: u16 }

// Whether these bytes are this press, as README.md lays it out.
pub spec fn spells(bytes: [u8], press: Press) -> Bool {
  bytes is ['P', button, who_high, who_low, tag_high, tag_low]
    and button == match press.button {
      :next => 1
      :room => 2
      :rest => 3
    }
    and 256 * who_high + who_low == press.therapist
    and 256 * tag_high + tag_low == press.tag
}

// A reply doesn't parse as a press, so two servers can't be set to answer each other forever.
pub fn parse_press(bytes: [u8]) -> Press? {
  claim every press: Press { (result == press) == spells(bytes, press) }

  if bytes.size != press_size or bytes[0] != 'P' { return none }
  Press {
    button: try Button.from_number(bytes[1]),
    therapist: try Therapist.of(try bytes.be16(2)),
    tag: try bytes.be16(4),
  }
}

pub fn encode_reply(press: Press, reply: Reply) -> List<u8> {
  // The header repeats the press, and then has the status.
  claim result.size >= 7 and result[0] == 'R'
  claim every request: List<u8> {
    if spells(request, press) { result[1..6] == request[1..] }
  }

  claim result[6] == match reply {
    :say(_) => 0
    :cannot_say => 1
    :no_speaker => 2
  }

  // After the header come the sentence's clips, and nothing else.
  claim if reply is :say(sentence) {
    result[7..] == sentence.map(clip => clip.number)
  } else {
    result.size == 7
  }

  var bytes: List<u8> = ['R', press.button.number]
  bytes.put_be16(u16(press.therapist))
  bytes.put_be16(press.tag)
  match reply {
    :say(sentence) => {
      bytes.push(0)
      bytes += sentence.map(clip => clip.number)
    }
    :cannot_say => bytes.push(1)
    :no_speaker => bytes.push(2)
  }

  bytes
}

const sample = Press { button: :room, therapist: 258, tag: 0xABCD }

expect parse_press(['P', 2, 1, 2, 0xAB, 0xCD]) == sample
expect encode_reply(sample, :say([:room, :three])) == ['R', 2, 1, 2, 0xAB, 0xCD, 0, 28, 3]
expect encode_reply(sample, :cannot_say) == ['R', 2, 1, 2, 0xAB, 0xCD, 1]
expect encode_reply(sample, :no_speaker) == ['R', 2, 1, 2, 0xAB, 0xCD, 2]

test "a reply begins by repeating its press, and isn't one itself" (press: Press, reply: Reply) {
  bytes = encode_reply(press, reply)
  expect parse_press(bytes) is none
  expect parse_press(concat(["P", bytes[1..press_size]])) == press
}
