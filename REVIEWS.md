# Reviews

## 2027-01-07, at 9a968ef: no bug found

### What was tried
- **Words.** Button 1's full sentence for every minute of a day and every room, against a separate model. All four buttons at an appointment's edges and its 15th minute, and around midnight. Made-up markers.
- **Odd input.** Years 0000 to 9999, leap days, signs, tabs, CR LF, lines of 4,096 and 4,097 bytes, a BOOK that's cut off or stalls in mid-line, datagrams of the wrong size, and IPv6.
- **Other callers.** 900 silent strangers, floods of junk and of presses, batches of up to 300,000 lines, and 30 races of OFF, CANCEL and MOVE on one day. Each appointment was reported to just one desk.
- **Restarts.** 20 kills around an OFF of 360 appointments, each of which left all or none canceled. A second server on the same folder or port, a folder reached by a link or replaced while in use, and each data file deleted, cut short or corrupted.
- **Size.** With the full million appointments, a command took about 1 ms, a restart 0.75 s, and memory 26 MB. HEAR of a day with 1,440 appointments took 0.2 s, and a batch of those held up a press for 0.3 s at most.

Cases that needed a set clock ran the real `main` in a scenario test. The rest ran the built program.

### For the owner to decide
None of these breaks a stated rule, but each was seen, and could hurt someone. The worst come first.

1. **A repeated OFF cancels what was booked in between.** Send `OFF 7 2027-03-02 00:00`, then `BOOK 7 2027-03-02 14:00 30 9`, then the same OFF. It cancels the new booking, and lists it. README.md tells a desk that got no reply to repeat its line, and the ticket says that sending it twice does no harm. That holds only if no other desk has booked that therapist meanwhile.
2. **LIST can't stand in for a lost OFF reply.** README.md says to take the customers to phone from LIST. After the OFF and BOOK above, LIST no longer showed the 14:00 that OFF had canceled, so that customer wouldn't be phoned. It did show as `canceled` a 12:00 that had only been moved, and a 09:00 that had been canceled earlier. Should the server remember what an OFF canceled?
3. **A late therapist is told of a later appointment.** With 14:30 for 60 minutes in room 3, and 21:00 in room 4, button 1 at 14:45 tells only of 21:00, though the first customer may still be waiting. README.md gives this limit.
4. **A reading can miss an appointment that stands all day.** With 10:00, 12:00 and 14:00, move 12:00 to 09:00 just after 10:00 is told. The reading tells of 14:00 and ends, with no sign that the first appointment is now an hour earlier. README.md gives this limit.
5. **A fast clock can erase appointments for good.** With the clock a year ahead, button 1 said that there were no more appointments. One BOOK at that wrong date then erased the therapist's real ones, as over 90 days old, and they stayed lost once the clock was put right. README.md warns only of the wrong answer.
6. **Just after midnight, OFF can't clear the evening before.** With 21:00 and 23:30 for 60 minutes each, `OFF 7 2027-03-01 20:00` at 00:05 gets `ERR past`, and the 23:30 under way stays booked until the desk names its own start. This is the open question in NOTES.md.
7. **A data file that was cut short is served as if whole.** With the journal cut to half, as by a bad copy, the server started with 2 of 24 confirmed bookings, and without a confirmed OFF. The only sign was a line in its log. The store takes such a file for a write that a crash tore. A corrupted or missing journal is refused.
8. **Anyone who can reach the UDP port hears any therapist's times and rooms.** NOTES.md has this as decided.

## 2027-01-07, at 006761d: no bug found
This review looked where the one above didn't. The code is the same, so those eight limits still stand.

### What was tried
- **Every phrasing.** A separate model of all three phrasings, on speakers with random space and missing clips. It agreed with 870,000 presses of all four buttons, with HEAR, LIST and `OK partial`, and with 250,000 random BOOK, CANCEL, MOVE and OFF lines. The schedules varied, but the clock only ran from 01:42 to 01:45.
- **Repeats during a failure.** Three desks sending the same OFF or CANCEL through crashes and disk faults. A kill before a change was synced, then a repeat, then a power failure. No desk got `OK 0` or `ERR canceled` for a cancellation that was then lost.
- **Time.** 430 days of daily use with power failures, which took in a leap day and the forgetting after 90 days. Faults during nine quiet hours, in which the store is due to rewrite its files. A clock that was wrong by up to ten years and then put right, after which booking worked at once. The ten idle minutes.
- **Connections.** A desk that stops reading, half-closes, hangs up after a batch, or sends junk in the middle of one. More strangers than the server has files for, speakers that vanish before their reply, and a log that nobody reads. None held up a press or another desk.
- **Disk and size.** Writes that really fail and then recover, and 20 plain copies of the folder while it was being written, each of which opened with all that had been confirmed. All 65,535 speakers (107 MB, and 0.25 s to restart), and each kind of change on a full schedule.
- **Setting up.** README.md's example as written, and twelve odd values of DESK_TOKENS.

Cases that needed a set clock or a simulated fault ran the real `main` in a scenario test. The rest ran the built program.

### For the owner to decide
None of these breaks a stated rule, but each was seen, and could hurt someone. The worst come first, and the numbers go on from those above.

9. **A repeated CANCEL or BOOK can undo another desk's work, with a plain `OK`.** This is limit 1 for the other commands, since README.md tells a desk that got no reply to repeat its line. After `CANCEL 7 2027-01-09 14:00`, another desk books a new customer at 14:00. The repeat cancels that one, and unlike OFF, it doesn't show what it canceled. Likewise, a BOOK that's repeated after another desk's OFF books the absent therapist again.
10. **A desk can take another desk's booking for its own.** README.md says that the repeat of a saved change may get `ERR overlap`, and then to look with LIST. If the first try was lost, and another desk booked the same time, length and room, the reply and LIST are just the same. Two customers are then promised one appointment. Should a booking carry a reference?
11. **A missing data folder starts an empty schedule.** With the folder gone, as when a disk isn't mounted, the server starts with only a warning in its log. Speakers beep, but the desk gets `OK 0` from OFF for a therapist who had a booking, and `OK` for a second booking at that time. With `DATA_THERE=1` it refuses to start. README.md mentions neither that setting nor backups.
12. **A reading can tell of one appointment twice.** With 17:00 in room 3 and 19:00 in room 4, move 17:00 to 21:00 just after it's told. The therapist hears "two appointments", and then 17:00, 19:00 and 21:00, with no sign that the first is gone. Each part was true when it was sent, as README.md promises.
13. **Wrong tokens aren't slowed on the cooperative's own network.** The library limits only public addresses. A four-digit token was guessed from the same machine in 0.35 s, and the log showed none of the 4,821 wrong tries, though it warns of a short token at startup. README.md's example makes a safe token, but doesn't say that it has to be long and random.
