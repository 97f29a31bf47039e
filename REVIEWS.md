# Reviews

## 2027-01-07, at 9a968ef: no bug found

### What was tried
- **Words.** Button 1's full sentence for every minute of a day and every room, against a separate model. All four buttons at an appointment's edges and its 15th minute, and around midnight. Made-up markers.
- **Odd input.** Years 0000 to 9999, leap days, signs, tabs, CR LF, lines of 4,096 and 4,097 bytes, a BOOK that's cut off or stalls in mid-line, datagrams of the wrong size, and IPv6.
- **Other callers.** 900 silent strangers, floods of junk and of presses, batches of up to 300,000 lines, and 30 races of OFF, CANCEL and MOVE on one day. Each appointment was reported to just one desk.
- **Restarts.** 20 kills around an OFF of 360 appointments, each of which left all or none canceled. A second server on the same folder or port, a folder reached by a link or replaced while in use, and each data file deleted, cut short or corrupted.
- **Size.** With the full million appointments, a command took about 1 ms, a restart 0.75 s, and memory 26 MB. HEAR of a day with 1,440 appointments took 0.2 s, and a batch of those held up a press for 0.3 s at most.

Cases that needed a set clock ran the real `main` in a scenario test. The rest ran the built program.

### For the owner to decide
None of these breaks a stated rule, but each was seen, and could hurt someone. The worst come first.

1. **A repeated OFF cancels what was booked in between.** Send `OFF 7 2027-03-02 00:00`, then `BOOK 7 2027-03-02 14:00 30 9`, then the same OFF. It cancels the new booking, and lists it. README.md tells a desk that got no reply to repeat its line, and the ticket says that sending it twice does no harm. That holds only if no other desk has booked that therapist meanwhile.
2. **LIST can't stand in for a lost OFF reply.** README.md says to take the customers to phone from LIST. After the OFF and BOOK above, LIST no longer showed the 14:00 that OFF had canceled, so that customer wouldn't be phoned. It did show as `canceled` a 12:00 that had only been moved, and a 09:00 that had been canceled earlier. Should the server remember what an OFF canceled?
3. **A late therapist is told of a later appointment.** With 14:30 for 60 minutes in room 3, and 21:00 in room 4, button 1 at 14:45 tells only of 21:00, though the first customer may still be waiting. README.md gives this limit.
4. **A reading can miss an appointment that stands all day.** With 10:00, 12:00 and 14:00, move 12:00 to 09:00 just after 10:00 is told. The reading tells of 14:00 and ends, with no sign that the first appointment is now an hour earlier. README.md gives this limit.
5. **A fast clock can erase appointments for good.** With the clock a year ahead, button 1 said that there were no more appointments. One BOOK at that wrong date then erased the therapist's real ones, as over 90 days old, and they stayed lost once the clock was put right. README.md warns only of the wrong answer.
6. **Just after midnight, OFF can't clear the evening before.** With 21:00 and 23:30 for 60 minutes each, `OFF 7 2027-03-01 20:00` at 00:05 gets `ERR past`, and the 23:30 under way stays booked until the desk names its own start. This is the open question in NOTES.md.
7. **A data file that was cut short is served as if whole.** With the journal cut to half, as by a bad copy, the server started with 2 of 24 confirmed bookings, and without a confirmed OFF. The only sign was a line in its log. The store takes such a file for a write that a crash tore. A corrupted or missing journal is refused.
8. **Anyone who can reach the UDP port hears any therapist's times and rooms.** NOTES.md has this as decided.
