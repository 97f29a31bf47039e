// The bytes that a speaker sends and receives. README.md lays them out.
must only panic explicitly

import ./replies { Reply }
import ./requests { Request }
import ./schedule { Therapist }

const header_size = 6
pub const max_press_size = header_size + 8

// A speaker gives each press a new `tag`, so that it can tell a late reply to an earlier one.
pub data Press { request: Request, therapist: Therapist, tag: u16 }

// Whether these bytes are this press, as README.md lays it out.
pub spec fn spells(bytes: [u8], press: Press) -> Bool {
  bytes is ['P', button, who_high, who_low, tag_high, tag_low, ..]
    and match press.request {
      :sentence(:next) => button == 1 and bytes.size == 6
      :sentence(:room) => button == 2 and bytes.size == 6
      :sentence(:rest) => button == 3 and bytes.size == 6
      :part(marker) => button == 4 and bytes.size == 14 and bytes.be64(6) == marker
    }
    and 256 * who_high + who_low == press.therapist
    and 256 * tag_high + tag_low == press.tag
}

// A reply doesn't parse as a press, so two servers can't be set to answer each other forever.
pub fn parse_press(bytes: [u8]) -> Press? {
  claim every press: Press { (result == press) == spells(bytes, press) }

  ['P', button, ..] = bytes else return none
  request: Request = match try Request.from_button(button) {
    :sentence(question) if bytes.size == header_size => :sentence(question)
    :part(_) if bytes.size == max_press_size => :part(try bytes.be64(header_size))
    else => return none
  }

  Press { request, therapist: try Therapist.of(try bytes.be16(2)), tag: try bytes.be16(4) }
}

pub fn encode_reply(press: Press, reply: Reply) -> List<u8> {
  // The header repeats the press, and then has the status.
  claim result.size >= 7 and result[0] == 'R'
  claim every request: List<u8> {
    if spells(request, press) { result[1..6] == request[1..6] }
  }

  claim result[6] == match reply.speech {
    :say(_) => 0
    :cannot_say => 1
    :no_speaker => 2
  }

  // After the header come a reading's next marker, the sentence's clips, and nothing else.
  claim if reply.next is some(next) { result.be64(7) == next }
  spec clips_at = if reply.next is none { 7 } else { 15 }
  claim if reply.speech is :say(sentence) {
    result[clips_at..] == sentence.map(clip => clip.number)
  } else {
    result.size == clips_at
  }

  var bytes: List<u8> = ['R', press.request.button()]
  bytes.put_be16(u16(press.therapist))
  bytes.put_be16(press.tag)
  bytes.push(match reply.speech {
    :say(_) => 0
    :cannot_say => 1
    :no_speaker => 2
  })

  if reply.next is some(next) { bytes.put_be64(next) }
  if reply.speech is :say(sentence) { bytes += sentence.map(clip => clip.number) }
  bytes
}

const sample = Press { request: :sentence(:room), therapist: 258, tag: 0xABCD }

expect parse_press(['P', 2, 1, 2, 0xAB, 0xCD]) == sample

expect encode_reply(sample, Reply { speech: :say([:room, :three]) })
  == ['R', 2, 1, 2, 0xAB, 0xCD, 0, 28, 3]

expect encode_reply(sample, Reply { speech: :cannot_say }) == ['R', 2, 1, 2, 0xAB, 0xCD, 1]
expect encode_reply(sample, Reply { speech: :no_speaker }) == ['R', 2, 1, 2, 0xAB, 0xCD, 2]

const marked = Press { ..sample, request: :part(0x0102_0304_0506_0708) }

expect parse_press(['P', 4, 1, 2, 0xAB, 0xCD, 1, 2, 3, 4, 5, 6, 7, 8]) == marked

expect encode_reply(marked, Reply { speech: :say([:room, :three]), next: 0x0109 })
  == ['R', 4, 1, 2, 0xAB, 0xCD, 0, 0, 0, 0, 0, 0, 0, 1, 9, 28, 3]

expect encode_reply(marked, Reply { speech: :cannot_say, next: 0x0109 })
  == ['R', 4, 1, 2, 0xAB, 0xCD, 1, 0, 0, 0, 0, 0, 0, 1, 9]

test "a reply begins by repeating its press, and isn't one itself" (press: Press, reply: Reply) {
  bytes = encode_reply(press, reply)
  expect parse_press(bytes) is none
  var repeated = concat(["P", bytes[1..header_size]])
  if press.request is :part(marker) { repeated.put_be64(marker) }
  expect parse_press(repeated) == press
}
