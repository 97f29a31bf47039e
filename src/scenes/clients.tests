// Runs the real main on a simulated network, disk and clock, and plays its desks and speakers. Each
// scene starts on 2027-03-01, just after 16:00 in Vietnam.
import time
import server/scenarios { close, move_clock, udp_connect_to, write_bytes }
import ../clips { Clip, transcript }
import ../main

pub const token = "0123456789abcdef0123456789abcdef"

pub fn with_server(scenario: fn()) {
  scenarios.run(
    main.main,
    settings: ["DESK_TOKENS=lan:{token}", "--listen", "127.0.0.1:7000", "--desk", "127.0.0.1:8090"],
    scenario,
  )
}

// Sets the server's clock to a time in Vietnam, such as 14:30:00.
pub fn set_clock(clock: Str, date: Str = "2027-03-01") {
  moment = time.parse("{date}T{clock}+07:00") else panic("that's a time")
  move_clock(Duration.from_ms(moment.ms() - Clock.now().ms()))  // It moves by whole milliseconds.
  expect Clock.now().ms() == moment.ms()
}

// Sends a line on the named connection, which stays open. Returns the reply, which is empty if
// there wasn't one.
pub fn send(connection: Str, line: Str) -> Text {
  write_bytes(connection, "{line}\n", 10s).bytes().utf8_lossy().trim_end()
}

// Signs in on a new connection for one command.
pub fn from_desk(line: Str, connection: Str = "desk") -> Text {
  signed_in = send(connection, "SIGNIN {token}")
  reply = if signed_in == "OK" { send(connection, line) } else { signed_in }
  close(connection)
  reply
}

pub fn lines_of(booked: [Str] = [], canceled: [Str] = []) -> Text {
  lines = booked.map(it => "\n{it} booked") + canceled.map(it => "\n{it} canceled")
  "OK {lines.size}{lines.join("")}"
}

// Sends a datagram from the named speaker, and returns the one that comes back, if any.
pub fn exchange(bytes: [u8], speaker: Str = "speaker") -> List<u8> {
  udp_connect_to(speaker, 7000)
  write_bytes(speaker, bytes, 1s).bytes()
}

// Presses a button, and returns the words that the speaker plays.
pub fn hear(therapist: u8, button: u8, speaker: Str = "speaker") -> Text {
  reply = exchange(['P', button, 0, therapist, 1, 2], speaker)
  expect reply.starts_with(['R', button, 0, therapist, 1, 2, 0])
  transcript(reply[7..].map(number => Clip.all[number]))
}

// Checks both what therapist 7's button plays and what HEAR shows.
pub fn expect_words(button: u8, words: Str) {
  expect hear(7, button) == words
  expect from_desk("HEAR 7 {button}") == "OK {words}"
}

pub fn expect_beep(button: u8) {
  expect exchange(['P', button, 0, 7, 0, 9]) == ['R', button, 0, 7, 0, 9, 1]
  expect from_desk("HEAR 7 {button}") == "ERR cannot_say"
}

// Presses button 4. Returns the words that the speaker plays, or "beep", and the next marker.
pub fn hear_part(marker: u64, therapist: u8 = 7, speaker: Str = "speaker") -> (Text, u64) {
  var press: List<u8> = ['P', 4, 0, therapist, 1, 2]
  press.put_be64(marker)
  reply = exchange(press, speaker)
  expect reply.starts_with(['R', 4, 0, therapist, 1, 2])
  next = reply.be64(7) else panic("the reply has no marker")
  if reply[6] == 1 and reply.size == 15 { return ("beep", next) }
  expect reply[6] == 0
  (transcript(reply[15..].map(number => Clip.all[number])), next)
}

// The parts from this marker on, until one comes with a marker of zeros.
pub fn hear_parts(marker: u64, therapist: u8 = 7, speaker: Str = "speaker") -> List<Text> {
  (words, next) = hear_part(marker, therapist, speaker)
  if next == 0 { [words] } else { [words] + hear_parts(next, therapist, speaker) }
}

// Checks both what button 4 plays and what HEAR shows.
pub fn expect_reading(parts: List<Text>, therapist: u8 = 7) {
  expect hear_parts(0, therapist) == parts
  expect from_desk("HEAR {therapist} 4") == "OK {parts.size}\n{parts.join("\n")}"
}
