# Talking Schedule Button

Blind therapists at a massage cooperative press a button on a pocket speaker, and hear their next appointment, their room, what's left of their break or their whole day, in Vietnamese. This server answers each press over UDP with the numbers of the recorded clips to play. The front desk keeps the schedule over TCP.

A speaker gets the fullest of three phrasings that it has the clips and the space for:

    lịch hẹn tiếp theo của bạn là lúc hai giờ ba mươi phút chiều nay ở phòng hai mươi lăm
    lịch hẹn tiếp theo lúc hai giờ rưỡi chiều phòng hai mươi lăm
    hẹn hai giờ rưỡi chiều phòng hai lăm

A speaker without *rưỡi* says thirty minutes as it says any others: *hai giờ ba mươi chiều*, *một tiếng ba mươi phút*.

## Running it
Build it with `stet build`. The first start creates the data folder. In bash:

    token=$(od -An -N16 -tx1 /dev/urandom | tr -d ' ')
    DESK_TOKENS=desk:$token tmp/main --listen 127.0.0.1:7000 --desk 127.0.0.1:7001 --data data &

Once it prints `listening`, register therapist 7's speaker, and book them for 14:30 tomorrow in room 25:

    tomorrow=$(TZ=UTC-7 date -d tomorrow +%F)
    exec 3<> /dev/tcp/127.0.0.1/7001
    printf '%s\n' "SIGNIN $token" 'SPEAKER 7 12 0-41' "BOOK 7 $tomorrow 14:30 60 25" 'HEAR 7 1' >&3
    head -4 <&3  # The last line is: OK lịch hẹn tiếp theo lúc hai giờ rưỡi chiều mai phòng hai mươi lăm

Then press their first button:

    exec 4<> /dev/udp/127.0.0.1/7000
    printf 'P\x01\x00\x07\x00\x01' >&4
    dd bs=512 count=1 status=none <&4 | od -An -tu1  # 82 1 0 7 0 1 0 33 29 2 17 20 23 27 28 2 11 16

For every start after the first, add `DATA_THERE=1`:

    DATA_THERE=1 DESK_TOKENS=desk:$token tmp/main --listen 127.0.0.1:7000 --desk 127.0.0.1:7001 --data data &

If the folder is missing or empty, as when its disk isn't mounted, the server then exits with code 2, and never prints `listening`.

Leaving that out has a limit, since the server can't tell a missing folder from its first start. It starts with an empty schedule, and only its log says so. OFF and LIST then say `OK 0` for a therapist who has customers, their times can be booked again, and speakers beep.

Nothing is encrypted and presses aren't signed, so keep both ports on the cooperative's own network. All times are Vietnam's, by the server's clock.

That clock is trusted, since the server can't tell a wrong one from a quiet week. The machine has to keep or fetch the right time through a power failure, or therapists may hear wrongly that they have no more appointments.

## The speaker's protocol
A press of buttons 1 to 3 is six bytes, and one of button 4 is 14. Any other datagram is ignored. Numbers are big-endian.

| Bytes | Press | Reply |
|-|-|-|
| 0 | `P` | `R` |
| 1 | the button: 1 next appointment, 2 room, 3 break, 4 whole day | the same |
| 2–3 | the owner's number, from 1 | the same |
| 4–5 | a tag, which is new for each press | the same |
| 6 | | 0 play the clips, 1 no phrasing suits this speaker, 2 no such speaker |
| 7 on | | one byte for each clip, only after status 0 |

Button 4 adds an eight-byte marker. It's bytes 6–13 of the press, and all zeros to begin. The reply has the next marker in bytes 7–14, and then any clips.

src/clips.stet lists the 42 clips to record. A speaker should play only the reply to its latest tag, and press again with a new tag if none comes in a second, so that it never plays a stale one. After status 1 or 2, or several tries, it should beep, which means "ask the desk".

During a break, button 3 gives its length and the next appointment. If no phrasing with the length suits the speaker, it says just what button 1 would, and gets status 1 only if button 1 would too.

An appointment is under way from its start until it ends or is canceled. During one, buttons 2 and 3 give its room and when it ends, or get status 1 if the speaker can't say that. Button 1 goes by the minutes on the clock since its start:

| Minutes | Button 1 |
|-|-|
| 0 | announces it as the next one |
| 1–14 | says what button 2 says |
| 15 or more | tells of the next one to start, or says what button 2 says if none starts by the end of tomorrow |

This rule has a limit, since a press can't show whether the therapist has reached the room. One who is 15 or more minutes late, and has a later appointment today or tomorrow, hears only of the later one from button 1, though a customer may still be waiting. The same goes for a walk-in that's booked with a start 15 or more minutes ago. Buttons 2 and 3 still tell of the one under way.

### Reading the whole day
Button 4 reads the day in parts, one for each reply. The speaker plays a part, or beeps after status 1, and sends the reply's marker back under a new tag. The marker is zeros after the last part, and with status 2. The parts are:
1. If an appointment is under way, what button 2 says.
2. How many are still to start on the day being read, and when the last ends, unless there are over 999: *bạn còn ba hẹn đến sáu giờ ba mươi phút tối nay*. Tomorrow's summary begins with *mai*.
3. Each of those, earliest first: *hẹn lúc chín giờ sáng nay ở phòng ba đến mười giờ sáng nay*.

The day being read is today if any is still to start today, and otherwise tomorrow. If none starts by the end of tomorrow, the only part is what button 2 says. In an appointment's first 15 minutes (0 to 14), every press of button 4 gets what button 2 says, and ends the reading.

A summary or an appointment leaves out *đến* and the end if no phrasing with them suits the speaker, or if the end is at or after the midnight that ends tomorrow. If it still doesn't suit, it gets status 1, and the reading goes on.

The marker holds the reading's day and place, so a press can be repeated, even after a restart. Each part comes from the schedule and the clock as they are at its press, and a reading keeps to its day across midnight. If nothing of that day is left to tell, the reply is status 0, with no clips and a marker of zeros.

A reading has a limit, since it never goes back. An appointment that's booked or moved in mid-reading is told only if it starts on the day being read, after the last one told. Otherwise it waits for the next reading.

## The desk's protocol
A command is one line, and the reply is `OK` or `ERR` and a word. Dates and times are written `2027-03-01 14:30`. Several lines may be sent at once, and each is answered as soon as it's done. Stay connected until the last reply, since once a reply can't be delivered, the lines after it aren't run.

| Command | What it does |
|-|-|
| `SIGNIN token` | Comes first. DESK_TOKENS has `name:token` pairs, with commas between them. |
| `BOOK who date time minutes room` | Books a therapist (1–65535) for 1–1440 minutes in a room (1–999). |
| `CANCEL who date time` | Cancels the appointment that starts then. |
| `OFF who date time` | Cancels all of that therapist's appointments that start on that date, at or after that time (`00:00` for the whole day). Replies `OK n`, and then those n, earliest first, as in `14:30 60 25 canceled`. |
| `MOVE who date time who date time minutes room` | Cancels the first and books the second, or does neither. |
| `LIST who date` | Replies `OK n`, and then n lines such as `14:30 60 25 booked`. |
| `SPEAKER who space clips` | Sets how many clips their speaker can queue (1–255), and which it has, as in `0-19,21-41`. `OK partial` warns that it may be unable to say some answers: it has space for fewer than 21, or lacks a clip that the briefest phrasing needs. *Rưỡi* isn't one. |
| `HEAR who button` | Shows the words that a press would play now, or `ERR cannot_say` or `ERR no_speaker`. For button 4, it replies `OK n`, and then n lines: each part's words, or `beep`. |

CANCEL and MOVE get `ERR past`, and change nothing, if the appointment that they name ended at or before the midnight that began today. One that ended later can still be canceled or moved, so the desk can mark today's no-shows. `ERR missing` and `ERR canceled` come before that, and an overlap at a move's new time comes after it.

OFF is for a therapist who is sick or goes home early, and its reply is the list of customers to phone. Only the start counts, so it also cancels appointments that are under way or over, and keeps one that began before its time. One that was canceled already isn't listed, so a repeat without a reference gets `OK 0`. The day isn't blocked, and can be booked again at once. If any that it would cancel ended before today, OFF gets `ERR past` and cancels none. To reach one that runs on from yesterday, give its own start.

src/refusal.stet explains the usual errors. The connection closes after `ERR unknown`, after a failed sign-in (`denied` or `later`), after `ERR down`, after a line of over 4,096 bytes, and after ten idle minutes.

The schedule holds a million appointments, and forgets none while it has room. Once it's full, a BOOK or MOVE that needs room forgets the one with the earliest start, canceled or not, whoever's it is. The lowest therapist number breaks a tie. If that one didn't start more than 90 days ago, the reply is `ERR full`.

This rule has a limit, since the 90 days go by the server's clock. If the schedule is full and the clock is fast, each BOOK or MOVE may forget one appointment too soon. That's always the earliest, but with a clock that's over 90 days fast, it can be one that's still to come. Putting the clock right doesn't bring it back.

### Sending a line again
After `ERR down` or no reply, a change may have been saved, or may still be on its way to a slow disk, where LIST doesn't show it yet. So give each change a new reference, and send the same line again until it gets another reply:

    REF front-20270301-17 CANCEL 7 2027-03-02 14:00

A BOOK, CANCEL, OFF, MOVE or SPEAKER line may begin with `REF` and a reference of 1 to 64 ASCII letters, digits or hyphens. Case matters. All desks share the references, so use a random one, or one with the desk's name, the date and a count.
- An accepted change saves its reference with it, even an OFF that gets `OK 0`. A refused one doesn't, so its repeat is judged afresh.
- A later line with that reference, the same command and the same values changes nothing, and gets the first reply again in full. That holds whatever has happened since, on any connection, and after a power failure. LIST shows how things stand now.
- With another command or other values, it gets `ERR reused` and changes nothing. The connection stays open.
- The last 10,000 references to be saved are kept, whatever the clock says. A repeat doesn't renew one, and an older one counts as new.
- `REF` without a reference and one of those five commands gets `ERR unknown`. Otherwise a bad reference or value gets `ERR invalid`. Both come before the reference is looked up.

Repeating a line without a reference has a limit, since the server can't tell it from a new one. If another desk has acted in between, a repeated CANCEL or OFF cancels its new customer, and a repeated BOOK books again what it canceled. MOVE and SPEAKER can undo its work too. Otherwise, the repeat of a saved change may get `ERR overlap` or `ERR canceled`, and that of an OFF gets `OK 0`. LIST can't stand in for OFF's lost reply, since it shows earlier cancellations and moves too, and hides a canceled customer whose time has been booked again.

## What's proved
These hold for every schedule and minute, given that the library's store and its check of a token work as they say.

**What a therapist hears.** src/hearing.stet says what a listener understands. It hears "một trăm hai" as 120, takes each part of the day only with its own hours, and tells a start ("lúc") from an end ("đến"). It passes over words that carry no fact, such as "mời bạn".
- In every phrasing, a listener hears the exact time, day and room, and whether that time is a start or an end. A break's length is exact too, if it's said, and so are a summary's count and day. Every number follows the rules for *linh*, *mốt*, *tư* and *lăm*.
- What's announced is that therapist's own appointment, and isn't canceled. The one that buttons 1 to 3 announce as next is the earliest that's still to start.
- Nobody is told that they're free while an appointment is under way, or is still to start today or tomorrow. During an appointment, the room and break buttons tell of it.
- Less than 15 minutes into an appointment, every sentence gives its room, and its start or its end. Button 1 follows the table above. Both rely on a therapist never having two appointments at once, which is proved too.

**A reading.**
- Whatever marker is sent, every count, start, end and room that's heard is exact at that press, and is of the therapist's own appointments that aren't canceled.
- Each press gets the part that's described above for its marker. In an appointment's first 15 minutes, that's button 2's reply, with a marker of zeros. The reply depends only on the marker, the schedule, the speaker and the minute.
- A reading that's heard to its end tells or beeps for each of that day's appointments exactly once, in order. That leaves out any that starts, or is booked, moved or canceled, during the reading. It supposes that no press comes in an appointment's first 15 minutes, and that the clock isn't set back.

**What a speaker is sent.**
- A reply has only clips that the desk registered for that speaker, and no more than its space. It has the fullest phrasing that fits. In a reading, that's the fullest with the end, and only failing that the fullest without it.
- During a break, button 3 gives the break's length if any phrasing with it fits. Otherwise its reply is the same as button 1's, so it beeps only if button 1 would. That isn't so during an appointment.
- A speaker says *ba mươi* for *rưỡi*, or leaves out a break's length, only where it would otherwise beep. The exception is a reading, where it also says *ba mươi* sooner than leave out an end.
- A speaker with space for 21 clips, and the clips that src/clips.stet calls essential, has a phrasing for every answer and every part of a reading.
- A datagram is taken as a press exactly when it's laid out as above. A press that's answered gets one reply, addressed to its sender, from the saved schedule and the clock as they are then.
- The reply repeats the press's button, owner and tag. Its status is 2 exactly when the owner has no speaker, and 1 exactly when no phrasing fits. For button 4, it carries the next marker.

**What the desk changes.** These rules are about appointments that aren't canceled, and lines with a new reference or none. They don't promise that a canceled one stays in LIST, and a new booking for the same therapist and minute replaces it there.
- No change to the saved schedule gives a therapist two appointments at once, and a new schedule has none. A command that's added later has to prove that too. Nothing checks a folder of data that some other program wrote.
- A BOOK, CANCEL, OFF, MOVE or SPEAKER that's accepted does what its line says. It changes no other speaker, and no other appointment, apart from the one that a full schedule may forget. A CANCEL or MOVE is refused if no appointment starts at the time that it names.
- A CANCEL or MOVE of an appointment that ended before today is refused as `past`. No command changes or removes such an appointment, unless a full schedule forgets it.
- An OFF that's accepted leaves that therapist nothing that starts on that date at or after that time, and touches no other appointment, however old. Its reply is made from just those that it canceled, each once, earliest first. If one of them ended before today, it's refused as `past`, and a refused OFF has canceled nothing.
- A well-formed BOOK, CANCEL, OFF or MOVE is understood, and the schedule refuses it only for one of these reasons: the new appointment is over already or overlaps, the one named is missing or canceled, one that it would cancel ended before today, or the schedule is full and has nothing that started more than 90 days ago.
- A change is made only on a connection whose token was accepted, and never by a press. It gets `OK` only after the store has said that it's saved.

**A repeated line.**
- A line whose reference is kept changes nothing at all. With the same command and values, it succeeds, and its reply is made from just what the first one was. Otherwise it's refused as `reused`.
- A new reference is saved exactly when its change is accepted, and it's the one that's written in the line.
- A reference stays as it was saved until 10,000 more have been, and is then dropped. The clock, repeats, refusals and lines without a reference don't count toward that.

**What's forgotten.** These rules cover canceled appointments too, apart from one that a new booking replaces.
- No change forgets an appointment while the schedule has room, whatever the clock says.
- From a full schedule, a change can forget only the earliest, with the lowest therapist number in a tie, and only if it started more than 90 days ago. A command that's added later has to prove both rules too.

## What's only tested
- That the store keeps what it has confirmed through a crash or a power failure, saves all of an OFF or none, saves a change and its reference together, and discards all of a refused move, even with speakers and other desks at work.
- The rest of the wording, such as how thirty minutes are said without *rưỡi* and the *hẹn* after a count, and which words go with which clip. No native speaker has checked those, or the listener.
- That each datagram's bytes get from the socket to the code that reads and answers it, and that junk doesn't hold up a press. A flood that's faster than the server can read still loses presses.
- That the desk's replies aren't held back, that repeating an unconfirmed change settles it, and that a repeat isn't confirmed while its first try may still be lost.
- Which references are well-formed, and whether a bad `REF` line gets `ERR unknown` or `ERR invalid`.
- That each change is made to the saved schedule itself, with nothing else, and is given the right time, by which it judges what's past or over 90 days old. The proofs cover what the change does once it's given those.
- That the token that's checked is the one in the SIGNIN line, and that a refusal reaches the desk with the right `ERR` word.
- That `DATA_THERE=1` refuses a missing or empty folder.
- LIST and HEAR, how the lines of OFF's reply are written and sent, that a right token and a well-formed SPEAKER are accepted, and when `OK partial` is sent.

src/main.tests also compares the whole server with a plain list of appointments, on generated commands, presses, repeats, stale markers and power failures. slow/full.stet runs the built server on a full schedule. It takes a minute, so run it by hand, as its first line shows.

## The code
A press goes from presses.stet (the socket) and datagrams.stet to state.stet. There questions.stet, or readings.stet for button 4, finds the answer in schedule.stet, and speakers.stet chooses among the phrasings of sentences.stet, which are built from times.stet and numbers.stet. The desk's lines go through desk.stet and commands.stet, and state.stet applies the changes of changes.stet, unless receipts.stet already has their reference. whole_reading.stet has only proofs.
