# Talking Schedule Button

Blind therapists at a massage cooperative press a button on a pocket speaker, and hear their next appointment, their room, what's left of their break or their whole day, in Vietnamese. This server keeps the schedule, which the front desk edits over TCP. It answers each press over UDP with the numbers of the recorded clips to play.

## Trying it
Run these in one bash session, from the project's folder. Build the server, make a token for the desk, and start it. This first start creates the data folder.

    stet build
    token=$(od -An -N16 -tx1 /dev/urandom | tr -d ' ')
    DESK_TOKENS=desk:$token tmp/main --listen 127.0.0.1:7000 --desk 127.0.0.1:7001 --data data &
    server=$!; sleep 1

It prints `listening`, and warns that it has no data yet and knows of no backup. [Looking after the server](#looking-after-the-server) explains both warnings. Now act as the desk: register therapist 7's speaker, book them for 14:30 tomorrow in room 25, and ask what their first button would say.

    tomorrow=$(TZ=UTC-7 date -d tomorrow +%F)
    exec 3<> /dev/tcp/127.0.0.1/7001
    printf '%s\n' "SIGNIN $token" 'SPEAKER 7 12 0-41' "BOOK 7 $tomorrow 14:30 60 25" 'HEAR 7 1' >&3
    head -4 <&3

The four replies are below. The second says `partial` because this speaker has space for only 12 clips.

```
OK
OK partial
OK
OK lịch hẹn tiếp theo lúc hai giờ rưỡi chiều mai phòng hai mươi lăm
```

Then act as the speaker, and press that button:

    exec 4<> /dev/udp/127.0.0.1/7000
    printf 'P\x01\x00\x07\x00\x01' >&4
    dd bs=512 count=1 status=none <&4 | od -An -tu1 -w512 | tr -s ' '

The reply has a header of seven bytes, and then the clips of the same sentence:

```
 82 1 0 7 0 1 0 33 29 2 17 20 23 27 28 2 11 16
```

Stop the server before you start it again. Every start after the first should have `DATA_THERE=1`.

    stop() { kill $server; wait $server; }
    start() {
      DATA_THERE=1 DESK_TOKENS=desk:$token tmp/main --listen 127.0.0.1:7000 --desk 127.0.0.1:7001 --data data &
      server=$!; sleep 1
    }
    stop; start

Run `stop` when you've finished.

## At the front desk
A command is one line, and its reply begins with `OK` or `ERR`. Dates and times are Vietnam's, and are written `2027-03-01 14:30`.

| Command | What it does |
|-|-|
| `SIGNIN token` | Signs in. It has to be the first line on a connection. |
| `BOOK who date time minutes room` | Books a therapist (1–65535) for 1–1440 minutes in a room (1–999). |
| `CANCEL who date time` | Cancels the appointment that starts then. |
| `MOVE who date time who date time minutes room` | Cancels the first and books the second, or does neither. |
| `OFF who date time` | Cancels all of that therapist's appointments that start on that date, at or after that time (`00:00` for the whole day). It replies `OK n`, and then those n, earliest first, as in `14:30 60 25 canceled`. |
| `LIST who date` | Replies `OK n`, and then n lines such as `14:30 60 25 booked`. A canceled appointment stays there until another is booked for the same therapist and minute. |
| `SPEAKER who space clips` | Sets how many clips their speaker can queue (1–255), and which it has, as in `0-19,21-41`. A therapist has one speaker, so send this again whenever it's replaced or its clips change. |
| `HEAR who button` | Shows the words that a press would play now. For button 4, it replies `OK n`, and then n lines: each part's words, or `beep`. |

OFF is for a therapist who is sick or goes home early, and its reply is the list of customers to phone. The day isn't blocked, and can be booked again at once.

`OK partial` warns that a speaker may be unable to say some answers. It has space for fewer than 21 clips, or lacks one that the briefest phrasing needs. *Rưỡi* isn't one of those.

| After `ERR` | What it means |
|-|-|
| `invalid` | A number, a date, a time, a list of clips or a reference is misspelled or out of range. |
| `overlap` | The therapist has another appointment then. |
| `missing` | That therapist has no appointment that starts then. |
| `canceled` | The appointment has been canceled already. |
| `past` | The new appointment would be over already, or one to be canceled or moved ended before today. |
| `full` | The schedule has a million appointments, and none of them started more than 90 days ago. |
| `reused` | The reference was used before, with another command or other values. |
| `no_speaker` | HEAR found no speaker for that therapist. |
| `cannot_say` | HEAR found that the speaker lacks the space or the clips for the answer, so it would beep. |
| `unknown` | The line isn't a command in capitals with the right number of values, with or without `REF`. A second SIGNIN gets this too. |
| `denied` | The first line wasn't SIGNIN with a right token. |
| `later` | The token can't be checked just now, as when too many wrong ones have come from your public address. Wait, and sign in again. |
| `down` | The server couldn't confirm that the change was saved. It may have been, so send the line again as described below. |

The connection closes after the last four of those, after a line of over 4,096 bytes, and after ten idle minutes. Several lines may be sent at once, and each is answered as soon as it's done. Stay connected until the last reply, since once a reply can't be delivered, the lines after it aren't run.

### Sending a line again
After `ERR down` or no reply, a change may have been saved, or may still be on its way to a slow disk, where LIST doesn't show it yet. So give each change a new reference, and send the same line again until it gets another reply:

```
REF front-20270301-17 CANCEL 7 2027-03-02 14:00
```

A BOOK, CANCEL, OFF, MOVE or SPEAKER line may begin with `REF` and a reference of 1 to 64 ASCII letters, digits or hyphens. Case matters. All desks share the references, so use a random one, or one with the desk's name, the date and a count.
- An accepted change saves its reference with it, even an OFF that gets `OK 0`. A refused one doesn't, so its repeat is judged afresh.
- A later line with that reference, the same command and the same values changes nothing, and gets the first reply again in full. That holds whatever has happened since, on any connection, and after a power failure. LIST shows how things stand now.
- The last 10,000 references to be saved are kept, whatever the clock says. A repeat doesn't renew one, and an older one counts as new.

## What a therapist hears
| Button | What it tells them |
|-|-|
| 1 | It gives the time and the room of their next appointment. |
| 2 | It says which room to go to, and when. |
| 3 | It says how long their break is, and then gives the next appointment. |
| 4 | It reads their whole day. |

The buttons look as far as the end of tomorrow. A beep means "ask the desk". A speaker plays the fullest of three phrasings that it has the clips and the space for:

```
lịch hẹn tiếp theo của bạn là lúc hai giờ ba mươi phút chiều nay ở phòng hai mươi lăm
lịch hẹn tiếp theo lúc hai giờ rưỡi chiều phòng hai mươi lăm
hẹn hai giờ rưỡi chiều phòng hai lăm
```

A speaker without *rưỡi* says thirty minutes as it says any others: *hai giờ ba mươi chiều*, *một tiếng ba mươi phút*. If no phrasing with a break's length suits the speaker, button 3 says just what button 1 would.

An appointment is under way from its start until it ends or is canceled. During one, buttons 2 and 3 give its room and when it ends, or beep if the speaker can't say that. Button 1 goes by the minutes on the clock since its start:

| Minutes | Button 1 |
|-|-|
| 0 | It announces it as the next one. |
| 1–14 | It says what button 2 says. |
| 15 or more | It tells of the next one to start, or says what button 2 says if none starts by the end of tomorrow. |

Button 4 reads today if any appointment is still to start today, and otherwise tomorrow. A reading has these parts:
1. If an appointment is under way, it says what button 2 says.
2. It says how many are still to start that day, and when the last ends, unless there are over 999: *bạn còn ba hẹn đến sáu giờ ba mươi phút tối nay*. Tomorrow's summary begins with *mai*.
3. It tells each of those, earliest first: *hẹn lúc chín giờ sáng nay ở phòng ba đến mười giờ sáng nay*.

If none starts by the end of tomorrow, the only part is what button 2 says. In an appointment's first 15 minutes (0 to 14), every press of button 4 gets what button 2 says, and ends the reading.

A summary or an appointment leaves out *đến* and the end if no phrasing with them suits the speaker, or if the end is at or after the midnight that ends tomorrow. If it still doesn't suit, the speaker beeps, and the reading goes on.

## Looking after the server
**Keep both ports on the cooperative's own network.** Nothing is encrypted and presses aren't signed, so anyone who can reach the UDP port can hear any therapist's times and rooms.

**Make each token long and random,** as the example does with 16 random bytes. Wrong tokens aren't slowed on the cooperative's own network, so a short one can be guessed in under a second. DESK_TOKENS has a `name:token` pair for each desk, with commas between them.

**Keep the clock right,** even through a power failure. The server can't tell a wrong clock from a quiet week, so therapists may hear wrongly that they have no more appointments.

**Set `DATA_THERE=1` after the first start.** If the data folder is then missing or empty, as when its disk isn't mounted, the server exits with code 2, and never prints `listening`. Without that setting, it starts with an empty schedule, and only its log says so. OFF and LIST then say `OK 0` for a therapist who has customers, their times can be booked again, and speakers beep.

**Back up before an upgrade, if you may want to go back.** A release from before `REF` refuses data that has references, and exits with code 2.

### Backups
A backup is a copy of the whole data folder. Stop the server while you copy it, and then keep the copy on another machine too. These steps go on from the example above:

    backup=~/schedule-$(date +%F-%H%M%S)
    stop
    cp -a data "$backup"
    start

To restore it, stop the server, set its folder aside, and put a copy of the backup in its place:

    stop
    mv data "$backup-replaced"
    cp -a "$backup" data
    start

The schedule, the speakers and the references are then as they were at the backup. The desk has to enter every later change again.

At each start, the log says that "the server doesn't know of any backup outside this machine". Nothing is wrong with the data. It's a reminder that the server makes no backups itself, and it can't see a copy that you've made by hand. Once you make those regularly, you can start it with `BACKUP_SENT=none`, which only turns the warning off.

A data file that was cut short, as by a bad copy, can be served as if it were whole, without its latest changes. The server takes it for a write that a crash tore, and only the log says so, in a line that begins with `journal:`. That was seen with a copy of a running server's folder. In a copy that was made after a clean stop, the same damage was refused with exit code 4. So after a restore, read the log, and check the latest bookings with LIST.

## Edges and limits
**A late therapist may miss a customer.** A press can't show whether they have reached the room. One who is 15 or more minutes late, and has a later appointment today or tomorrow, hears only of the later one from button 1. The same goes for a walk-in that's booked with a start 15 or more minutes ago. Buttons 2 and 3 still tell of the one under way.

**A reading never goes back.** An appointment that's booked or moved in mid-reading is told only if it starts on the day being read, after the last one told. Otherwise it waits for the next reading. One that's moved later after it was told can be told at both times, with no sign that the first is gone.

**Yesterday can't be changed.** CANCEL and MOVE get `ERR past` if the appointment that they name ended at or before the midnight that began today. One that ended later can still be canceled or moved, so the desk can mark today's no-shows. `ERR missing` and `ERR canceled` come before `ERR past`, and an overlap at a move's new time comes after it.

**OFF goes by starts alone.** It also cancels appointments that are under way or over, and keeps one that began before its time. To reach one that runs on from yesterday, give its own start. One that was canceled already isn't listed. If any that it would cancel ended before today, OFF gets `ERR past` and cancels none.

**A line without a reference isn't safe to repeat.** If another desk has acted in between, a repeated CANCEL or OFF cancels its new customer, and a repeated BOOK books again what it canceled. MOVE and SPEAKER can undo its work too. Otherwise, the repeat of a saved change may get `ERR overlap` or `ERR canceled`, and that of an OFF gets `OK 0`. LIST can't stand in for OFF's lost reply, since it shows earlier cancellations and moves too, and hides a canceled customer whose time has been booked again.

**A bad `REF` line is refused before its reference is looked up.** Without a reference and one of the five changes, it gets `ERR unknown`. Otherwise a bad reference or value gets `ERR invalid`.

**The schedule holds a million appointments,** and forgets none while it has room. Once it's full, a BOOK or MOVE that needs room forgets the one with the earliest start, canceled or not, whoever's it is. The lowest therapist number breaks a tie. If that one didn't start more than 90 days ago, the reply is `ERR full`. The 90 days go by the server's clock, so with a fast clock each BOOK or MOVE may forget one too soon, even one that's still to come. Putting the clock right doesn't bring it back.

## The speaker's protocol
This section is for whoever programs the speakers. A press of buttons 1 to 3 is six bytes, and one of button 4 is 14. Any other datagram is ignored. Numbers are big-endian.

| Bytes | Press | Reply |
|-|-|-|
| 0 | `P` | `R` |
| 1 | the button, from 1 to 4 | the same |
| 2–3 | the owner's number, from 1 | the same |
| 4–5 | a tag, which is new for each press | the same |
| 6 | | 0 play the clips, 1 no phrasing suits this speaker, 2 no such speaker |
| 7 on | | one byte for each clip, only after status 0 |

src/clips.stet lists the 42 clips to record. A speaker should play only the reply to its latest tag, and press again with a new tag if none comes in a second, so that it never plays a stale one. After status 1 or 2, or several tries, it should beep.

Button 4 gets one part of a reading in each reply, and adds an eight-byte marker. It's bytes 6–13 of the press, and all zeros to begin. The reply has the next marker in bytes 7–14, and then any clips. The speaker plays the part, or beeps after status 1, and sends that marker back under a new tag. The marker is zeros after the last part, and with status 2.

The marker holds the reading's day and place, so a press can be repeated, even after a restart. Each part comes from the schedule and the clock as they are at its press, and a reading keeps to its day across midnight. If nothing of that day is left to tell, the reply is status 0, with no clips and a marker of zeros.

## What's proved
`stet prove` shows that these hold for every schedule and minute. They suppose that the library's store and its check of a token work as they say, and that no other program wrote the data folder.

**What a therapist hears.** These suppose that a listener understands the words as src/hearing.stet says.
- Every time, day, room, count and break's length that's heard is exact at that press, whatever the phrasing or the marker. Every number follows the rules for *linh*, *mốt*, *tư* and *lăm*.
- What's told is that therapist's own, and isn't canceled. The one that buttons 1 to 3 announce as next is the earliest that's still to start.
- Nobody is told that they're free while an appointment is under way, or is still to start today or tomorrow.
- During an appointment, the buttons do as described above. In its first 15 minutes, every sentence gives its room, and its start or its end.
- Each press of button 4 gets the part that's described above, which depends only on the marker, the schedule, the speaker and the minute.
- A reading that's heard to its end tells or beeps for each of that day's appointments exactly once, in order. That leaves out any that starts, or is booked, moved or canceled, during the reading. It supposes that no press comes in an appointment's first 15 minutes, and that the clock isn't set back.

**What a speaker is sent.**
- A reply has only clips that the desk registered for that speaker, and no more than its space. It has the fullest phrasing that fits, and leaves out a break's length or a reading's end only if no phrasing with it fits.
- A speaker says *ba mươi* for *rưỡi* only where it would otherwise beep, or leave out an end in a reading. During a break, button 3 beeps only if button 1 would. A speaker with space for 21 clips, and those that src/clips.stet calls essential, never beeps.
- Presses and replies are laid out as above. A press that's answered gets one reply, addressed to its sender, from the saved schedule and the clock as they are then.

**What the desk changes.** These are about appointments that aren't canceled, and lines with a new reference or none.
- No change gives a therapist two appointments at once, and none alters an appointment that ended before today, unless a full schedule forgets it.
- An accepted change does what its line says and nothing else, apart from the one appointment that a full schedule may forget. OFF's reply is made from just those that it canceled, each once, earliest first, and a refused OFF has canceled nothing.
- A well-formed BOOK, CANCEL, OFF or MOVE is understood. The schedule refuses it only as `overlap`, `missing`, `canceled`, `past` or `full`, and only for the reason that's given above. One that names no appointment to cancel, or would cancel one that ended before today, is always refused.
- A change is made only on a connection whose token was accepted, and never by a press. It gets `OK` only after the store has said that it's saved.

**What's kept.**
- A line whose reference is kept changes nothing. With the same command and values, its reply is made from just what the first one was, and otherwise it's refused as `reused`.
- A new reference is saved exactly when its change is accepted, and stays as it is until 10,000 more have been.
- No appointment is forgotten while the schedule has room, whatever the clock says. A full one forgets only its earliest, and only if that started more than 90 days ago. This covers canceled ones too, apart from one that a new booking replaces.

## What's only tested
- The store keeps what it has confirmed through a crash or a power failure. It saves all of an OFF or none, saves a change and its reference together, and discards all of a refused move, even with speakers and other desks at work. A copy of its folder opens, and `DATA_THERE=1` refuses a missing or empty one.
- The rest of the wording is right, such as how thirty minutes are said without *rưỡi*, and which words go with which clip. No native speaker has checked those, or the listener.
- Each datagram gets from the socket to the code that answers it, and junk doesn't hold up a press. A flood that's faster than the server can read still loses presses.
- The desk's replies aren't held back, repeating an unconfirmed change settles it, and a repeat isn't confirmed while its first try may still be lost.
- Each change is made to the saved schedule itself, with nothing else, and is given the right time. The proofs cover what it does once it's given those.
- The token that's checked is the one in the SIGNIN line, and a right one is accepted. A refusal reaches the desk with the right `ERR` word, and a connection closes when it should.
- LIST and HEAR show the right things, the lines of OFF's reply are written and sent correctly, a well-formed SPEAKER or reference is accepted, and `OK partial` goes to the right speakers.

`stet test --scripts` runs the tests. One of them compares the whole server with a plain list of appointments, on generated commands, presses, stale markers and power failures. slow/full.stet runs the built server on a full schedule. It takes a minute, so run it by hand, as its first line shows.

## The code
The files are in src/, and NOTES.md has the rules that any change has to keep.

- **A press** comes in by presses.stet, and datagrams.stet reads it as a request of requests.stet. replies.stet chooses the reply, and its first lines explain the types along the way. The facts come from questions.stet, or from readings.stet for button 4. speakers.stet then chooses among the phrasings of sentences.stet, which are built from times.stet and numbers.stet.
- **A desk's line** comes in by desk.stet, and commands.stet parses it. applying.stet makes the change, unless receipts.stet already has its reference, and desk_text.stet words the reply.
- **What's saved** is in state.stet, with the rules that are proved of every change, including any that's added later. schedule.stet has the appointments.
- **Only proofs** are in hearing.stet and whole_reading.stet.
- **A module's tests** are beside it. Those of the whole server are in scenes/, with a file for each subject. Their helpers are in clients.tests and fixtures.tests, and the plain list is in model.tests.
