// Scenes, which run the real main. Their helpers are in scenes/.
import io
import tasks
import server/scenarios {
  checkpoint, main_host, move_clock, power_loss, run_command, send_sigterm, set_disk_fault, start,
  udp_connect_to, wait, write_bytes,
}
import ./clips { Clip, transcript }
import ./sentences { Answer }
import ./style { Style }
import ./scenes/clients {
  exchange, expect_beep, expect_reading, expect_words, from_desk, hear, hear_part, hear_parts,
  lines_of, send, set_clock, token, with_server,
}
import ./scenes/fixtures {
  at_four, at_half_past_four, at_six, book_evening, book_half_past_two, book_sick_day,
  book_three_tomorrow, book_whole_day, five_on, new_customer, nine_to_ten, one_tomorrow, sick_day,
  three_left, three_tomorrow, two_thirty_on,
}

with scenarios

test "a booking survives a power failure" {
  with_server(() => {
    expect from_desk("BOOK 7 2027-03-01 15:00 60 3") == "ERR past"
    expect from_desk("BOOK 7 2027-03-01 17:00 60 3") == "OK"
    power_loss()
    start([])
    expect from_desk("BOOK 7 2027-03-01 17:30 60 4") == "ERR overlap"
  })
}

test "a booking that can't be saved isn't confirmed" {
  with_server(() => {
    set_disk_fault(:full)
    expect from_desk("BOOK 7 2027-03-01 17:00 60 3") == "ERR down"
    set_disk_fault(:ok)
    expect from_desk("BOOK 7 2027-03-01 17:00 60 3") == "OK"
  })
}

// This runs many times, with a crash, a power loss or a bad disk at each write in turn.
test "whatever fails, a move happens whole or not at all, and a confirmed one is kept" {
  with_server(() => {
    expect from_desk("BOOK 7 2027-03-01 17:00 60 3") == "OK"
    reply = simulate(() => from_desk("MOVE 7 2027-03-01 17:00 7 2027-03-01 17:30 60 4"))

    day = from_desk("LIST 7 2027-03-01")
    was_saved = day == "OK 2\n17:00 60 3 canceled\n17:30 60 4 booked"
    was_dropped = day == "OK 1\n17:00 60 3 booked"
    expect was_saved or (was_dropped and reply != "OK")
  })
}

test "a change that wasn't confirmed is settled by sending it again, and not by LIST alone" {
  with_server(() => {
    expect from_desk("BOOK 7 2027-03-01 17:00 60 3") == "OK"
    move = "MOVE 7 2027-03-01 17:00 7 2027-03-01 17:30 60 4"

    // The first reply, and the reply to a repeat once the disk is well again.
    cases: List<(scenarios.DiskFault, Text, Text)> = [
      (:slow(60s), "", "ERR canceled"),
      (:error, "ERR down", "OK"),
      (:full, "ERR down", "OK"),
    ]
    (fault, first, settled) = each(cases)
    set_disk_fault(fault)
    expect from_desk(move) == first
    expect from_desk("LIST 7 2027-03-01") == "OK 1\n17:00 60 3 booked"
    expect from_desk(move) == first

    set_disk_fault(:ok)
    wait(1m)
    expect from_desk(move) == settled
    power_loss()
    start([])
    expect from_desk("LIST 7 2027-03-01") == "OK 2\n17:00 60 3 canceled\n17:30 60 4 booked"
  })
}

test "the desk registers a speaker, and reads what it would say" {
  with_server(() => {
    expect from_desk("BOOK 7 2027-03-01 16:25 60 3") == "OK"
    expect from_desk("HEAR 7 3") == "ERR no_speaker"
    expect from_desk("SPEAKER 7 21 0-41") == "OK"
    expect from_desk("HEAR 7 2")
      == "OK mời bạn đến phòng ba lúc bốn giờ hai mươi lăm phút chiều nay"
    expect from_desk("SPEAKER 7 13 0-41") == "OK partial"
    expect from_desk("HEAR 7 3") == "OK còn hai lăm phút nữa hẹn bốn giờ hai lăm chiều phòng ba"
    expect from_desk("SPEAKER 7 21 0-15,17-41") == "OK partial"
    expect from_desk("HEAR 7 3") == "ERR cannot_say"
  })
}

test "each button is answered as the afternoon goes by" {
  with_server(() => {
    book_evening()
    expect hear(7, 1) == at_half_past_four
    expect hear(7, 2) == "đến phòng ba lúc bốn giờ rưỡi chiều"
    expect hear(7, 3) == "còn được nghỉ ba mươi phút nữa {at_half_past_four}"

    move_clock(40m)
    until_half_past_five = "đang có hẹn ở phòng ba đến năm giờ rưỡi chiều"
    expect hear(7, 1) == until_half_past_five
    expect hear(7, 2) == until_half_past_five

    move_clock(5m)
    expect hear(7, 1) == at_six
    expect hear(7, 2) == until_half_past_five

    move_clock(3h)
    expect hear(7, 3) == "hôm nay và ngày mai không còn lịch hẹn nào nữa"
  })
}

const in_room_three = "bạn đang có hẹn ở phòng ba đến ba giờ ba mươi phút chiều nay"

test "the next button tells of the last appointment until it's over" {
  with_server(() => {
    book_half_past_two()
    set_clock("14:30:00")
    expect hear(7, 1)
      == "lịch hẹn tiếp theo của bạn là lúc hai giờ ba mươi phút chiều nay ở phòng ba"

    for clock in ["14:32:00", "15:29:00"] {
      set_clock(clock)
      expect hear(7, 1) == in_room_three
      expect from_desk("HEAR 7 1") == "OK {in_room_three}"
    }

    set_clock("15:30:00")
    expect hear(7, 1) == "hôm nay và ngày mai không còn lịch hẹn nào nữa"
  })
}

test "a late therapist with little space hears a briefer sentence, or none" {
  with_server(() => {
    book_half_past_two()
    set_clock("14:32:00")
    expect from_desk("SPEAKER 7 8 0-41") == "OK partial"
    expect hear(7, 1) == "đang có hẹn phòng ba đến ba giờ rưỡi chiều"
    expect from_desk("SPEAKER 7 7 0-41") == "OK partial"
    expect exchange(['P', 1, 0, 7, 0, 9]) == ['R', 1, 0, 7, 0, 9, 1]
  })
}

test "the next button moves on 15 minutes into an appointment, or once it's canceled" {
  with_server(() => {
    book_half_past_two()
    expect from_desk("BOOK 7 2027-03-01 16:00 45 15") == "OK"
    for clock in ["14:31:00", "14:44:59"] {
      set_clock(clock)
      expect hear(7, 1) == in_room_three
    }

    set_clock("14:45:00")
    expect hear(7, 1) == at_four

    expect from_desk("CANCEL 7 2027-03-01 14:30") == "OK"
    set_clock("14:32:00")
    expect hear(7, 1) == at_four
  })
}

test "an appointment's first 15 minutes may run past midnight" {
  with_server(() => {
    expect from_desk("SPEAKER 7 30 0-41") == "OK"
    expect from_desk("BOOK 7 2027-03-01 23:55 60 3") == "OK"
    expect from_desk("BOOK 7 2027-03-02 09:00 60 4") == "OK"
    set_clock("00:09:00", "2027-03-02")
    expect hear(7, 1) == "bạn đang có hẹn ở phòng ba đến không giờ năm mươi lăm phút sáng nay"
    set_clock("00:10:00", "2027-03-02")
    expect hear(7, 1) == "lịch hẹn tiếp theo của bạn là lúc chín giờ sáng nay ở phòng bốn"
  })
}

test "a walk-in that's booked after its start is announced" {
  with_server(() => {
    set_clock("14:32:00")
    expect from_desk("SPEAKER 7 30 0-41") == "OK"
    expect from_desk("BOOK 7 2027-03-01 16:00 45 15") == "OK"
    expect hear(7, 1) == at_four
    expect from_desk("BOOK 7 2027-03-01 14:30 60 3") == "OK"
    expect hear(7, 1) == in_room_three
  })
}

// It's 10:00, and therapist 7's only appointment is at 14:30 tomorrow.
fn book_tomorrow() {
  set_clock("10:00:00")
  expect from_desk("BOOK 7 2027-03-02 14:30 60 25") == "OK"
}

test "the break button says what button 1 says if the break's length doesn't fit" {
  with_server(() => {
    book_tomorrow()
    expect from_desk("SPEAKER 7 15 0-41") == "OK partial"
    expect_words(3, "còn hai tám tiếng rưỡi nữa hẹn hai giờ rưỡi chiều mai phòng hai lăm")
    expect from_desk("SPEAKER 7 12 0-41") == "OK partial"
    expect_words(3, "lịch hẹn tiếp theo lúc hai giờ rưỡi chiều mai phòng hai mươi lăm")
    expect from_desk("SPEAKER 7 9 0-41") == "OK partial"
    expect_words(3, "hẹn hai giờ rưỡi chiều mai phòng hai lăm")
    expect from_desk("SPEAKER 7 8 0-41") == "OK partial"
    for button in u8(1)..=3 { expect_beep(button) }
  })
}

test "the break button says what button 1 says if the break's length needs a missing clip" {
  with_server(() => {
    book_tomorrow()
    expect from_desk("SPEAKER 7 30 0-17,19-41") == "OK partial"  // It has no "tiếng".
    expect_words(
      3,
      "lịch hẹn tiếp theo của bạn là lúc hai giờ ba mươi phút chiều mai ở phòng hai mươi lăm",
    )
  })
}

test "during an appointment, the break button beeps rather than sound like a break" {
  with_server(() => {
    book_half_past_two()
    expect from_desk("BOOK 7 2027-03-01 16:00 45 15") == "OK"
    expect from_desk("SPEAKER 7 30 0-39,41") == "OK partial"  // It has no "đang có hẹn".
    for clock in ["14:30:00", "14:31:00", "14:44:00", "14:45:00", "15:29:00"] {
      set_clock(clock)
      expect_beep(3)
    }

    expect_words(1, at_four)
  })
}

test "a speaker without rưỡi says ba mươi, and isn't partial for that alone" {
  with_server(() => {
    book_tomorrow()
    expect from_desk("SPEAKER 7 12 0-19,21-41") == "OK partial"
    for button in [u8(1), 3] {
      expect_words(button, "lịch hẹn tiếp theo lúc hai giờ ba mươi chiều mai phòng hai mươi lăm")
    }

    expect_words(2, "đến phòng hai mươi lăm lúc hai giờ ba mươi chiều mai")

    expect from_desk("SPEAKER 7 20 0-19,21-41") == "OK partial"
    expect from_desk("SPEAKER 7 21 0-19,21-41") == "OK"
    expect_words(
      3,
      "còn hai tám tiếng ba mươi phút nữa hẹn hai giờ ba mươi chiều mai phòng hai lăm",
    )
  })
}

test "button 4 reads a summary, and then each of the day's appointments" {
  with_server(() => {
    book_whole_day(space: 30)
    expect_reading([
      "bạn còn ba hẹn đến sáu giờ ba mươi phút tối nay",
      "hẹn lúc chín giờ sáng nay ở phòng ba đến mười giờ sáng nay",
      "hẹn lúc hai giờ ba mươi phút chiều nay ở phòng hai mươi lăm đến ba giờ ba mươi phút chiều nay",
      "hẹn lúc năm giờ chiều nay ở phòng bốn đến sáu giờ ba mươi phút tối nay",
    ])
  })
}

test "with less space, a part is briefer, then loses its end, and then is beeped for" {
  with_server(() => {
    book_whole_day()
    expect_reading([three_left, nine_to_ten, two_thirty_on, five_on])
    expect from_desk("SPEAKER 7 12 0-41") == "OK partial"
    expect_reading([
      three_left,
      nine_to_ten,
      "hẹn lúc hai giờ rưỡi chiều phòng hai mươi lăm",
      five_on,
    ])
    expect from_desk("SPEAKER 7 6 0-41") == "OK partial"
    expect_reading([
      "bạn còn ba hẹn",
      "hẹn chín giờ sáng phòng ba",
      "beep",
      "hẹn năm giờ chiều phòng bốn",
    ])
  })
}

test "a speaker without rưỡi says ba mươi sooner than leave out an end" {
  with_server(() => {
    book_whole_day()
    expect from_desk("SPEAKER 7 12 0-19,21-41") == "OK partial"
    expect_reading([
      three_left,
      nine_to_ten,
      "hẹn lúc hai giờ ba mươi chiều phòng hai mươi lăm",
      "hẹn năm giờ chiều phòng bốn đến sáu giờ ba mươi tối",
    ])
  })
}

const until_ten = "bạn đang có hẹn ở phòng ba đến mười giờ sáng nay"

test "an appointment under way is read first, and alone for its first 15 minutes" {
  with_server(() => {
    book_whole_day()
    set_clock("08:59:00")
    (_, marker) = hear_part(0)
    for clock in ["09:00:00", "09:14:59"] {
      set_clock(clock)
      expect hear_part(marker) == (until_ten, 0)
      expect_reading([until_ten])
    }

    set_clock("09:15:00")
    expect_reading([
      until_ten,
      "bạn còn hai hẹn đến sáu giờ ba mươi phút tối nay",
      two_thirty_on,
      five_on,
    ])
  })
}

test "the appointment under way is beeped for sooner than told with no time" {
  with_server(() => {
    book_whole_day(space: 6)
    set_clock("09:14:00")
    expect_reading(["beep"])
    set_clock("09:15:00")
    expect_reading(["beep", "bạn còn hai hẹn", "beep", "hẹn năm giờ chiều phòng bốn"])
  })
}

test "once today is done, button 4 reads tomorrow, and then says that there's no more" {
  with_server(() => {
    book_whole_day()
    set_clock("18:30:00")
    expect_reading([one_tomorrow, "hẹn tám giờ sáng mai phòng mười một đến chín giờ sáng mai"])
    set_clock("10:00:00", "2027-03-02")
    expect_reading(["hôm nay và ngày mai không còn lịch hẹn nào nữa"])
  })
}

test "an end isn't said if it's at the midnight that ends tomorrow" {
  with_server(() => {
    book_whole_day()
    expect from_desk("SPEAKER 8 30 0-41") == "OK"
    expect from_desk("BOOK 8 2027-03-02 23:00 60 5") == "OK"
    expect_reading(
      ["mai bạn còn một hẹn", "hẹn lúc mười một giờ đêm mai ở phòng năm"],
      therapist: 8,
    )
  })
}

test "a therapist with no speaker has no reading" {
  with_server(() => {
    book_whole_day()
    expect from_desk("HEAR 9 4") == "ERR no_speaker"
    press = concat(["P\x04\0\x09\x01\x02", each(0, hear_part(0).1).be_bytes()])
    expect exchange(press) == ['R', 4, 0, 9, 1, 2, 2, 0, 0, 0, 0, 0, 0, 0, 0]
  })
}

test "only button 4 has a marker, and it always has one" {
  with_server(() => {
    book_whole_day()
    for (button, size) in [(4, 6), (4, 13), (4, 15), (1, 14), (2, 14), (3, 14), (5, 14)] {
      var press: List<u8> = ['P', u8(button), 0, 7, 1, 2]
      press.grow_to(size, 0)
      expect exchange(press).is_empty()
    }

    expect hear_part(0).0 == three_left
  })
}

test "a reading of tomorrow goes on after midnight, as today's" {
  with_server(() => {
    book_whole_day()
    set_clock("23:59:00")
    (summary, marker) = hear_part(0)
    expect summary == one_tomorrow
    set_clock("00:00:00", "2027-03-02")
    expect hear_parts(marker) == ["hẹn lúc tám giờ sáng phòng mười một đến chín giờ sáng"]
  })
}

// Hears the summary and the part for 09:00 after `book_whole_day`, and returns the next marker.
fn hear_until_nine() -> u64 {
  (words, marker) = hear_part(hear_part(0).1)
  expect words == nine_to_ten
  marker
}

const eleven_on = "hẹn lúc mười một giờ trưa phòng hai đến mười hai giờ trưa"

test "a booking in mid-reading is told only if it starts after the last one told" {
  with_server(() => {
    book_whole_day()
    marker = hear_until_nine()
    expect from_desk("CANCEL 7 2027-03-01 14:30") == "OK"
    expect from_desk("BOOK 7 2027-03-01 08:30 20 1") == "OK"
    expect from_desk("BOOK 7 2027-03-01 11:00 60 2") == "OK"
    expect hear_parts(marker) == [eleven_on, five_on]
  })
}

test "a reading ends in silence if the rest of its day is canceled" {
  with_server(() => {
    book_whole_day()
    marker = hear_until_nine()
    for clock in ["14:30", "17:00"] { expect from_desk("CANCEL 7 2027-03-01 {clock}") == "OK" }
    expect hear_part(marker) == ("", 0)
  })
}

test "a repeated marker gets the same part, also after a restart" {
  with_server(() => {
    book_whole_day()
    (_, marker) = hear_part(0)
    first = hear_part(marker)
    expect first.0 == nine_to_ten
    expect hear_part(marker) == first
    power_loss()
    start([])
    expect hear_part(marker) == first
  })
}

test "a repeated press doesn't announce what's been canceled, even after a power failure" {
  with_server(() => {
    book_evening()
    expect hear(7, 1) == at_half_past_four
    expect from_desk("CANCEL 7 2027-03-01 16:30") == "OK"
    expect hear(7, 1) == at_six
    power_loss()
    start([])
    expect hear(7, 1) == at_six
  })
}

test "speakers that ask during a move hear the old time or the new, and never a gap" {
  with_server(() => {
    book_evening()
    at_five = "lịch hẹn tiếp theo lúc năm giờ chiều phòng bốn"
    (reply, heard) = simulate(
      only: [],
      () => tasks.all(
        () => from_desk("MOVE 7 2027-03-01 16:30 7 2027-03-01 17:00 60 4"),
        () => tasks.map_index(2, i => List.filled_by(3, _ => hear(7, 1, "speaker-{i}"))),
      ),
    )
    expect reply == "OK"
    expect heard.flatten().all(words => words == at_half_past_four or words == at_five)
    expect hear(7, 1) == at_five
  })
}

test "speakers that read the day during a move hear the old time or the new, once" {
  with_server(() => {
    book_whole_day()
    marker = hear_until_nine()
    (reply, heard) = simulate(
      only: [],
      () => tasks.all(
        () => from_desk("MOVE 7 2027-03-01 14:30 7 2027-03-01 11:00 60 2"),
        () => tasks.map_index(2, i => hear_parts(marker, speaker: "speaker-{i}")),
      ),
    )
    expect reply == "OK"
    expect heard.all(parts => parts == [two_thirty_on, five_on] or parts == [eleven_on, five_on])
    expect hear_parts(marker) == [eleven_on, five_on]
  })
}

// This runs many times, with a crash, a power loss or a bad disk at each write in turn.
test "whatever fails, OFF cancels all or nothing, and a confirmed one is kept" {
  with_server(() => {
    book_sick_day()
    reply = simulate(() => from_desk("OFF 7 2027-03-01 00:00"))

    day = from_desk("LIST 7 2027-03-01")
    was_saved = day == lines_of(canceled: sick_day)
    was_dropped = day == lines_of(booked: sick_day)
    expect if reply.starts_with("OK") {
      was_saved and reply == day
    } else {
      was_saved or was_dropped
    }
  })
}

test "an OFF that wasn't confirmed is settled by sending it again, and LIST then shows it" {
  with_server(() => {
    book_sick_day()
    off = "OFF 7 2027-03-01 00:00"
    all_four = lines_of(canceled: sick_day)

    // The first reply, and the reply to a repeat once the disk is well again.
    cases: List<(scenarios.DiskFault, Text, Text)> = [
      (:slow(60s), "", "OK 0"),
      (:error, "ERR down", all_four),
      (:full, "ERR down", all_four),
    ]
    (fault, first, settled) = each(cases)
    set_disk_fault(fault)
    expect from_desk(off) == first
    expect from_desk("LIST 7 2027-03-01") == lines_of(booked: sick_day)
    expect from_desk(off) == first  // It mustn't get `OK 0` while the first may still be lost.

    set_disk_fault(:ok)
    wait(1m)
    expect from_desk(off) == settled
    power_loss()
    start([])
    expect from_desk("LIST 7 2027-03-01") == all_four
  })
}

// This runs many times, with a crash, a power loss or a bad disk at each write in turn.
test "whatever fails, a change and its reference are saved together" {
  with_server(() => {
    book_three_tomorrow()
    off = "REF sick OFF 7 2027-03-02 00:00"
    to_phone = lines_of(canceled: three_tomorrow)
    reply = simulate(() => from_desk(off))
    if reply.starts_with("OK") {
      expect reply == to_phone
    } else {
      expect from_desk(off) == to_phone
    }

    expect from_desk(new_customer) == "OK"
    power_loss()
    start([])
    expect from_desk(off) == to_phone
    expect from_desk("LIST 7 2027-03-02").ends_with("\n14:00 30 9 booked")
  })
}

test "a repeat isn't confirmed while its first try may still be lost" {
  with_server(() => {
    book_three_tomorrow()
    off = "REF sick OFF 7 2027-03-02 00:00"
    cases: List<(scenarios.DiskFault, Text)> = [
      (:slow(60s), ""),
      (:error, "ERR down"),
      (:full, "ERR down"),
    ]
    (fault, unconfirmed) = each(cases)
    set_disk_fault(fault)
    for _ in 0..2 { expect from_desk(off) == unconfirmed }

    set_disk_fault(:ok)
    wait(1m)
    expect from_desk(off) == lines_of(canceled: three_tomorrow)
    power_loss()
    start([])
    expect from_desk("LIST 7 2027-03-02") == lines_of(canceled: three_tomorrow)
  })
}

test "a made-up marker gets a true part or nothing" (made_up: u64, nudge: i16) {
  with_server(() => {
    book_whole_day()
    true_parts: List<Text> = [
      "",
      three_left,
      nine_to_ten,
      two_thirty_on,
      five_on,
      one_tomorrow,
      "hẹn tám giờ sáng mai phòng mười một đến chín giờ sáng mai",
    ]

    // Few random markers name today or tomorrow, as those near a real one do.
    for marker in [made_up, u64(Int(hear_part(0).1) + nudge / 4)] {
      expect hear_parts(marker).all(words => true_parts.has(words))
    }
  })
}

test "a speaker isn't kept waiting by a slow disk, and hears only what's saved" {
  with_server(() => {
    book_evening()
    set_disk_fault(:slow(3s))
    (reply, heard) = tasks.all(
      () => from_desk("CANCEL 7 2027-03-01 16:30"),
      () => {
        wait(1s)
        hear(7, 1)
      },
    )
    expect reply == "OK" and heard == at_half_past_four
    expect hear(7, 1) == at_six
  })
}

test "a speaker that's unknown, or can't say the answer, gets a status and no clips" {
  with_server(() => {
    expect exchange(['P', 1, 0, 7, 0, 9]) == ['R', 1, 0, 7, 0, 9, 2]
    expect from_desk("SPEAKER 7 30 0-40") == "OK partial"
    expect exchange(['P', 1, 0, 7, 0, 9]) == ['R', 1, 0, 7, 0, 9, 1]
  })
}

test "a datagram that isn't a press gets no reply, and doesn't hold up the next" {
  with_server(() => {
    book_evening()
    for bytes in [
      "P", "P\x01\0\x07\0", "P\x01\0\x07\0\0\0", "R\x01\0\x07\0\0", "P\x04\0\x07\0\0",
      "P\x01\0\0\0\0",
    ] {
      expect exchange(bytes).is_empty()
    }

    expect hear(7, 1) == at_half_past_four
  })
}

// Sends the datagrams all at once, each from a port of its own.
fn send_burst(datagrams: [List<u8>]) {
  for at, _ in datagrams { udp_connect_to("stray-{at}", 7000) }
  _ = tasks.map_index(datagrams.size, at => write_bytes("stray-{at}", datagrams[at], 0s).bytes())
}

// Presses a button after `book_evening`, and returns the milliseconds that its answer took.
fn time_a_press() -> Int {
  since = checkpoint()
  expect hear(7, 1) == at_half_past_four
  checkpoint().at - since.at
}

test "a burst of junk doesn't delay the press behind it" {
  with_server(() => {
    book_evening()
    when_quiet = time_a_press()
    send_burst(List.filled(200, copy "junk".bytes))
    expect time_a_press() == when_quiet
  })
}

// A press, or something like one that has another letter, button, owner or size.
data Stray {
  is_reply: Bool,
  button: u8 where it <= 4,
  owner: u8 where it <= 8,
  size: Int where 1 <= it <= 16,
}

fn Stray.bytes(self) -> List<u8> {
  var bytes: List<u8> = [if @is_reply { 'R' } else { 'P' }, @button, 0, @owner, 3, 4, 5, 6]
  bytes.grow_to(16, 7)
  bytes[..@size]
}

test "a press is answered as soon as ever, whatever else has arrived" (one: Stray, other: Stray) {
  with_server(() => {
    book_evening()
    when_quiet = time_a_press()

    // The simulated socket holds 256 datagrams.
    send_burst(List.filled_by(200, at => if at % 2 == 0 { one.bytes() } else { other.bytes() }))
    expect time_a_press() == when_quiet
  })
}

test "with DATA_THERE=1, the server starts only on the folder that an earlier start wrote" {
  with_server(() => {
    book_three_tomorrow()
    send_sigterm()
    main_host().run_function(() => io.make_folders("empty"))

    // A refused start mustn't leave anything that the next one takes for a schedule.
    for folder in ["missing", "missing", "empty", "empty"] {
      refused =
        run_command("DATA_THERE=1 --listen 127.0.0.1:7000 --desk 127.0.0.1:8090 --data {folder}")
      expect refused.exit_code == 2 and refused.stdout == ""
      expect refused.stderr.contains("DATA_THERE")
    }

    start(["DATA_THERE=1"])
    expect from_desk("LIST 7 2027-03-02") == lines_of(booked: three_tomorrow)
  })
}

test "a shutdown doesn't wait for an idle desk" {
  with_server(() => {
    expect send("desk", "SIGNIN {token}") == "OK"
    since = checkpoint()
    send_sigterm()
    expect since.exit_codes() == [0] and checkpoint().at - since.at < 1000
  })
}

// The model's times are in minutes since 2027-03-01 began. It has two therapists, and starts on
// either side of midnight, so that steps often meet.
type Who = Int where 7 <= it <= 8

type Slot = Int where 0 <= it <= 5
type Minutes = Int where 1 <= it <= 45
type Row = Int where 0 <= it <= 3  // which of the model's visits to name, if it has so many

data Visit { who: Who, start: Int, length: Int, room: Int, is_canceled: Bool = false }

type Step =
  | book(Who, Slot, Minutes)
  | cancel(Row)
  | off(Who, Slot)
  | move(Row, Who, Slot, Minutes)
  | pass(Minutes)
  | lose_power

type Steps = List<Step> where it.size <= 12

fn date_of(minute: Int) -> Text { "2027-03-0{1 + minute / 1440}" }

fn clock_of(minute: Int) -> Text {
  "{(minute / 60 % 24).zero_pad(2)}:{(minute % 60).zero_pad(2)}"
}

fn Visit.name(self) -> Text { "{@who} {date_of(@start)} {clock_of(@start)}" }

fn Visit.details(self) -> Text { "{@name()} {@length} {@room}" }

type Model {
  now: Int = 23 * 60 + 20,
  visits: List<Visit> = [],
  markers: List<(Who, u64, Reading?)> = [],
}

fn Model.standing(self, who: Who) -> List<Visit> {
  @visits.filter(it => it.who == who and not it.is_canceled).sorted_by(it => it.start)
}

fn Model.book(edit self, visit: Visit) -> Text {
  end = visit.start + visit.length
  if end <= @now { return "ERR past" }
  if @standing(visit.who).any(it => it.start < end and visit.start < it.start + it.length) {
    return "ERR overlap"
  }

  @visits.retain(it => it.name() != visit.name())
  @visits.push(visit)
  "OK"
}

fn Model.cancel(edit self, name: Str) -> Text {
  edit visit = @visits.first_where(it => it.name() == name) else return "ERR missing"
  if visit.is_canceled { return "ERR canceled" }
  if visit.start + visit.length <= @now / 1440 * 1440 { return "ERR past" }
  visit.is_canceled = true
  "OK"
}

fn Model.off(edit self, who: Who, from: Int) -> Text {
  due = @standing(who).filter(it => it.start / 1440 == from / 1440 and it.start >= from)
  if due.any(it => it.start + it.length <= @now / 1440 * 1440) { return "ERR past" }
  for edit visit in @visits {
    if due.has(visit) { visit.is_canceled = true }
  }

  lines = due.map(it => "\n{clock_of(it.start)} {it.length} {it.room} canceled")
  "OK {due.size}{lines.join("")}"
}

fn Model.move(edit self, name: Str, visit: Visit) -> Text {
  var draft = copy self
  canceled = draft.cancel(name)
  reply = if canceled == "OK" { draft.book(visit) } else { canceled }
  if reply == "OK" { self = draft }
  reply
}

fn Model.listing(self, who: Who, day: Int) -> Text {
  visits = @visits.filter(it => it.who == who and it.start / 1440 == day).sorted_by(it => it.start)
  var listing = "OK {visits.size}"
  for it in visits {
    status = if it.is_canceled { "canceled" } else { "booked" }
    listing.add("\n{clock_of(it.start)} {it.length} {it.room} {status}")
  }

  listing
}

fn Model.answer(self, who: Who, button: u8) -> Answer {
  midnight = @now / 1440 * 1440
  visits = @standing(who)
  coming = visits.first_where(it => it.start >= @now)
  if visits.first_where(it => it.start <= @now < it.start + it.length) is some(current) {
    if button != 1 or 1 <= @now - current.start <= 14 or coming is none {
      return :busy(current.start + current.length - midnight, current.room)
    }
  }

  next = coming else return :free
  match button {
    1 => :next(next.start - midnight, next.room)
    2 => :go_to(next.start - midnight, next.room)
    else => :rest(next.start - @now, next.start - midnight, next.room)
  }
}

// A reading in progress. `day` counts from 2027-03-01, and `told` is the last start that was told.
data Reading { day: Int, is_summary_due: Bool = true, told: Int = -1 }

// The part that a press of button 4 gets, and what's then left of the reading.
fn Model.part(self, who: Who, reading: Reading?) -> (Answer?, Reading?) {
  visits = @standing(who)
  current = visits.first_where(it => it.start <= @now < it.start + it.length)
  if current is some(it) and @now - it.start <= 14 { return (@answer(who, 2), none) }
  if reading is some(begun) { return @part_of(who, begun) }

  today = @now / 1440
  for day in today..=today + 1 {
    if visits.any(it => it.start >= @now and it.start / 1440 == day) {
      if current is none { return @part_of(who, Reading { day }) }
      return (@answer(who, 2), Reading { day })
    }
  }

  (@answer(who, 2), none)
}

fn Model.part_of(self, who: Who, reading: Reading) -> (Answer?, Reading?) {
  midnight = @now / 1440 * 1440
  left = @standing(who).filter(it => {
    it.start >= @now and it.start / 1440 == reading.day and it.start > reading.told
  })

  first = left.first() else return (none, none)
  if reading.is_summary_due {
    end = left.map(it => it.start + it.length).max() else panic("one is left")
    summary: Answer = :summary(left.size, reading.day > @now / 1440, end - midnight)
    return (summary, Reading { ..reading, is_summary_due: false })
  }

  upcoming: Answer =
    :upcoming(first.start - midnight, first.room, first.start + first.length - midnight)
  (upcoming, if left.size > 1 { Reading { ..reading, told: first.start } } else { none })
}

fn full_words(answer: Answer?) -> Text {
  transcript(sentences.say(answer else return "", :full, has_half: true))
}

fn Model.parts(self, who: Who, reading: Reading? = none) -> List<Text> {
  (answer, left) = @part(who, reading)
  if left is none { [full_words(answer)] } else { [full_words(answer)] + @parts(who, left) }
}

// Sends again every marker that the server has given, however stale, and begins a new reading.
fn Model.expect_same_parts(edit self, who: Who) {
  for (owner, marker, reading) in copy @markers + [(who, 0, none)] {
    if owner != who { continue }
    (answer, left) = @part(who, reading)
    (words, next) = hear_part(marker, u8(who))
    expect words == full_words(answer) and (next == 0) == (left is none)
    if next != 0 { @markers.push_unique((who, next, left)) }
  }
}

fn Model.name_at(self, row: Row) -> Text { @visits.get(row)?.name() else "7 2027-03-01 09:00" }

// Takes the step in the model and on the server, which have to reply alike.
fn Model.take_step(edit self, step: Step, room: Int) {
  match step {
    :book(who, slot, length) => {
      visit = Visit { who, start: 23 * 60 + 30 + 10 * slot, length, room }
      expect from_desk("BOOK {visit.details()}") == @book(visit)
    }
    :cancel(row) => {
      name = @name_at(row)
      expect from_desk("CANCEL {name}") == @cancel(name)
    }
    :off(who, slot) => {
      from = 23 * 60 + 30 + 10 * slot
      expect from_desk("OFF {who} {date_of(from)} {clock_of(from)}") == @off(who, from)
    }
    :move(row, who, slot, length) => {
      name = @name_at(row)
      visit = Visit { who, start: 23 * 60 + 30 + 10 * slot, length, room }
      expect from_desk("MOVE {name} {visit.details()}") == @move(name, visit)
    }
    :pass(minutes) => @now += minutes
    :lose_power => {
      power_loss()
      start([])
    }
  }
}

fn Model.expect_same_as_server(edit self) {
  set_clock("{clock_of(@now)}:00", date_of(@now))
  for who in 7..=8 {
    for day in 0..2 {
      expect from_desk("LIST {who} {date_of(1440 * day)}") == @listing(who, day)
    }

    for button in u8(1)..=3 {
      words = full_words(@answer(who, button))
      expect hear(u8(who), button) == words
      expect from_desk("HEAR {who} {button}") == "OK {words}"
    }

    expect_reading(@parts(who), u8(who))
    @expect_same_parts(who)
  }
}

test "the desk and the buttons agree with a plain list of visits" (steps: Steps) {
  with_server(() => {
    var model = Model {}
    for who in 7..=8 { expect from_desk("SPEAKER {who} 255 0-41") == "OK" }
    model.expect_same_as_server()
    for at, step in steps {
      model.take_step(step, room: 101 + at)
      model.expect_same_as_server()
    }

    // Steps alone seldom land inside an appointment that has another after it.
    while model.visits.any(it => model.now < it.start + it.length) {
      model.now += 7
      model.expect_same_as_server()
    }

    // Nor do they often name a visit that's over, which by now is yesterday's or today's.
    model.now = max(model.now, 1440)
    model.expect_same_as_server()
    for row in 0..=3 { model.take_step(:cancel(row), room: 1) }
    model.expect_same_as_server()
    for who in 7..=8 {
      for slot in 0..=5 { model.take_step(:off(who, slot), room: 1) }
    }

    model.expect_same_as_server()
  })
}

// A change to therapist 7's day after `book_three_tomorrow`. There are few, so that they often
// meet.
type Errand = book(Start) | cancel(Start) | off(Start) | move(Start, Start) | speaker(is_mute: Bool)

table Start | hour: Int {
  nine      | 9
  noon      | 12
  two       | 14
}

fn Start.visit(self, length: Int = 30, room: Int = 9) -> Visit {
  Visit { who: 7, start: 1440 + 60 * @hour, length, room }
}

fn Errand.line(self) -> Text {
  match self {
    :book(at) => "BOOK {at.visit().details()}"
    :cancel(at) => "CANCEL {at.visit().name()}"
    :off(from) => "OFF {from.visit().name()}"
    :move(from, to) => "MOVE {from.visit().name()} {to.visit().details()}"
    :speaker(is_mute) => "SPEAKER 7 30 {if is_mute { "0" } else { "0-41" }}"
  }
}

type Label = a | b | c | d
type Happening = bare(Errand) | labeled(Label, Errand) | next_day | lose_power
type Happenings = List<Happening> where it.size <= 12
type Office { model: Model, is_mute: Bool = false, accepted: Map<Label, (Errand, Text)> = Map() }

fn Office.run(edit self, errand: Errand) -> Text {
  match errand {
    :book(at) => @model.book(at.visit())
    :cancel(at) => @model.cancel(at.visit().name())
    :off(from) => @model.off(7, from.visit().start)
    :move(from, to) => @model.move(from.visit().name(), to.visit())
    :speaker(is_mute) => {
      @is_mute = is_mute
      if is_mute { "OK partial" } else { "OK" }
    }
  }
}

fn Office.run_labeled(edit self, label: Label, errand: Errand) -> Text {
  if @accepted.get(label) is some((first, reply)) {
    return if first == errand { reply } else { "ERR reused" }
  }

  reply = @run(errand)
  if reply.starts_with("OK") { @accepted[label] = (errand, reply) }
  reply
}

test "whatever has happened since, a repeat gets its first reply and changes nothing" (
  happenings: Happenings,
) {
  with_server(() => {
    book_three_tomorrow()
    visits: List<Visit> = [
      Start.nine.visit(60, 3),
      Start.noon.visit(60, 4),
      Start.two.visit(60, 25),
    ]
    var office = Office { model: Model { now: 14 * 60, visits } }
    for happening in happenings {
      match happening {
        :bare(errand) => expect from_desk(errand.line()) == office.run(errand)
        :labeled(label, errand) => {
          expect from_desk("REF {label.name} {errand.line()}") == office.run_labeled(label, errand)
        }
        :next_day => {
          move_clock(24h)
          office.model.now += 1440
        }
        :lose_power => {
          power_loss()
          start([])
        }
      }

      for label, (errand, reply) in office.accepted {
        expect from_desk("REF {label.name} {errand.line()}") == reply
      }

      expect from_desk("LIST 7 2027-03-02") == office.model.listing(7, 1)
      expect (from_desk("HEAR 7 1") == "ERR cannot_say") == office.is_mute
    }
  })
}

type SmallSpace = Int where 6 <= it <= 22
type Quarters = Int where 1 <= it <= 150

test "on a break, any speaker plays the first phrasing that it can" (
  space: SmallSpace,
  has_half: Bool,
  quarters: Quarters,
) {
  with_server(() => {
    visit = Visit { who: 7, start: 600 + 15 * quarters, length: 60, room: 25 }
    set_clock("10:00:00")
    expect from_desk("BOOK {visit.details()}") == "OK"
    expect from_desk("SPEAKER 7 {space} {if has_half { "0-41" } else { "0-19,21-41" }}")
      == if space < 21 { "OK partial" } else { "OK" }

    model = Model { now: 600, visits: [visit] }
    for button in u8(1)..=3 {
      var answers: List<Answer> = [model.answer(7, button)]
      if button == 3 { answers.push(model.answer(7, 1)) }
      phrasings = answers.flat_map(it => Style.all.map(style => sentences.say(it, style, has_half)))
      if phrasings.first_where(it => it.size <= space) is some(sentence) {
        expect_words(button, transcript(sentence))
      } else {
        expect_beep(button)
      }
    }
  })
}

type ClipNumber = Int where 1 <= it <= 40

test "in a reading, any speaker plays the first phrasing that it can, with the end if it can" (
  space: SmallSpace,
  missing: ClipNumber,
  has_half: Bool,
  quarters: Quarters,
  length: Quarters,
) {
  with_server(() => {
    visit = Visit { who: 7, start: 600 + 15 * quarters, length: 5 * length, room: 25 }
    set_clock("10:00:00")
    expect from_desk("BOOK {visit.details()}") == "OK"
    installed = Clip.all.filter(it => it.number != missing and (has_half or it is not :half))
    numbers = installed.map(it => "{it.number}").join(",")
    registered = from_desk("SPEAKER 7 {space} {numbers}")

    end = visit.start + visit.length
    ends: List<Int?> = if end < 2880 { [end, none] } else { [none] }
    parts = [
      ends.map(it => Answer.summary(1, visit.start >= 1440, it)),
      ends.map(it => Answer.upcoming(visit.start, 25, it)),
    ].map(answers => {
      phrasings = answers.flat_map(it => {
        Style.all.map(style => sentences.say(it, style, installed.has(:half)))
      })

      fits = phrasings.first_where(it => it.size <= space and it.all(clip => installed.has(clip)))
      if fits is some(sentence) { transcript(sentence) } else { Text("beep") }
    })

    expect_reading(parts)
    expect registered == "OK partial" or (registered == "OK" and not parts.has("beep"))
  })
}
