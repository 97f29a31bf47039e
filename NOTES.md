# Notes

## Open questions about the spec
None.

## Rules that must always hold
1. My speaker is never asked to play a clip that it doesn't have, or more clips than it can hold.
2. The time that I hear is the time in the schedule, to the minute, and the room is the room. Every count, start, end and room is exact when it's sent, even for a stale or made-up marker.
3. However short the sentence, I still hear the time and the room. A reading's summary names no room, and keeps just its count if its end is left out.
4. I'm never told of a canceled appointment, or of somebody else's.
5. I'm never told that I'm free, or told of a later appointment, when an earlier one is waiting. One that's under way counts as waiting for its first 15 minutes. A reading tells of later appointments after the earlier ones, and one that's booked behind its place waits for the next reading.
6. I'm never booked for two appointments at once.
7. Once the desk has been told OK, the change isn't lost, and only the desk can make one.
8. No button tells me that I have no more appointments while one of mine is under way.
9. Less than 15 minutes into an appointment, every sentence that I hear is about that appointment.
10. During a break, my speaker never beeps at the break button when it could tell me of my next appointment. During an appointment, it doesn't fall back on button 1.
11. Saying *ba mươi* for *rưỡi*, or leaving out a break's length, only ever replaces a beep. A press that would play a sentence without them plays that same sentence, except that in a reading, *ba mươi* may also save an end from being left out.
12. An appointment that ended before today is never canceled or moved. One that ended at midnight exactly counts as yesterday's.
13. In a reading heard to its end, each of that day's appointments that stood throughout and hasn't started is told exactly once, in order, or beeped for. Only an appointment's first 15 minutes cut that short.
14. A repeated press of button 4 gets the same part, also after a restart, while the schedule, speaker and minute are unchanged.
15. A speaker that isn't partial never beeps.
16. OFF is all or nothing, even through a power failure, and a refused one changes nothing.
17. OFF's reply lists exactly what it canceled. It touches no other therapist, and no appointment that starts earlier or on another date.
18. No appointment is forgotten while the schedule has room, whatever the clock says.
19. While its reference is kept, a change is made at most once, and every repeat gets its first reply, even through a power failure.

## Other rules
- Decided: the cooperative's number words are the standard ones: *mười lăm*, *hai mươi mốt*, *hai mươi tư*, *hai mươi lăm*, *một trăm linh năm*.
- Decided: "space" is how many clips a speaker can queue for one sentence, and not seconds of sound.
- Decided: the desk enters the schedule and each speaker's clips, so whoever changes a speaker's clips has to tell the desk.
- Decided: presses stay unsigned, on the cooperative's own network. Anyone who can reach the UDP port can hear any therapist's times and rooms.
- Decided: "next" looks to the end of tomorrow.
- Decided: the server's clock is trusted, since the server can't tell a wrong one from a quiet week.
- Decided: a desk has to stay connected for its replies.
- Decided: the part of a reading that says what button 2 says never leaves out its end, which is its only time (rule 3). It beeps if button 2 would.
- Decided: a reading's day is chosen at its first press, even if that tells only of the appointment under way.
- Decided: a marker whose day is neither today nor tomorrow has nothing left to tell, so it gets status 0, no clips and zeros.
- Decided: a repeat's values are compared by what they mean, so `07` is `7`, and the clips `21-41,0-20` are `0-41`.
- Decided: a command with too few or too many values gets `ERR unknown` after `REF`, as it does by itself.
- Two therapists may be booked into one room at once, since a room may have several beds.
- A canceled appointment stays in the desk's list until another is booked for the same therapist and minute. That booking takes its place, so it needs no room, and doesn't count as forgetting it (rule 18).
- A break is counted as a clock shows it, so at 14:05:50 there are 25 minutes until 14:30. It may run into tomorrow.
- Times are said on a 12-hour clock, with *sáng* from 00:00, *trưa* from 11:00, *chiều* from 13:00, *tối* from 18:00 and *đêm* from 22:00. The hour after midnight is *không giờ*.
- A therapist has one speaker, and registering another replaces it.
