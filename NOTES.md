# Notes

## Open questions about the spec
None.

## Rules that must always hold
1. My speaker is never asked to play a clip that it doesn't have, or more clips than it can hold.
2. Every count, start, end and room that I hear is exact when it's sent, to the minute, even for a stale or made-up marker. I'm never told of a canceled appointment, or of somebody else's.
3. However short the sentence, I still hear the time and the room. A reading's summary names no room, and keeps just its count if its end is left out.
4. No button tells me that I'm free while an appointment of mine is under way, or is still to start today or tomorrow. None tells me of a later one in place of an earlier one that's still to start. Less than 15 minutes into an appointment, every sentence that I hear is about that appointment.
5. In a reading heard to its end, each of that day's appointments that stood throughout and hasn't started is told exactly once, in order, or beeped for. Only an appointment's first 15 minutes cut that short, and one that's booked behind the reading's place waits for the next reading. A repeated press gets the same part, also after a restart, while the schedule, speaker and minute are unchanged.
6. A speaker that isn't partial never beeps. During a break, and only then, the break button says what button 1 would sooner than beep.
7. Saying *ba mươi* for *rưỡi*, or leaving out a break's length, only ever replaces a beep. A press that would play a sentence without them plays that same sentence, except that in a reading, *ba mươi* may also save an end from being left out.
8. I'm never booked for two appointments at once.
9. Only the desk can make a change. Even through a power failure, a change is made whole or not at all, a refused one changes nothing, and one that got OK isn't lost. While its reference is kept, it's made at most once, and every repeat gets its first reply.
10. An appointment that ended before today is never canceled or moved. One that ended at midnight exactly counts as yesterday's.
11. OFF's reply lists exactly what it canceled. It touches no other therapist, and no appointment that starts earlier or on another date.
12. No appointment is forgotten while the schedule has room, whatever the clock says.

## Other rules
- The cooperative's number words are the standard ones: *mười lăm*, *hai mươi mốt*, *hai mươi tư*, *hai mươi lăm*, *một trăm linh năm*.
- Times are said on a 12-hour clock, with *sáng* from 00:00, *trưa* from 11:00, *chiều* from 13:00, *tối* from 18:00 and *đêm* from 22:00. The hour after midnight is *không giờ*.
- A break is counted as a clock shows it, so at 14:05:50 there are 25 minutes until 14:30. It may run into tomorrow.
- The part of a reading that says what button 2 says never leaves out its end, which is its only time (rule 3). It beeps if button 2 would.
- A reading's day is chosen at its first press, even if that tells only of the appointment under way.
- A marker whose day is neither today nor tomorrow has nothing left to tell, so it gets status 0, no clips and zeros.
- Two therapists may be booked into one room at once, since a room may have several beds.
- A booking that takes the place of a canceled one, for the same therapist and minute, needs no room in the schedule, and doesn't count as forgetting it (rule 12).
- A repeat's values are compared by what they mean, so `07` is `7`, and the clips `21-41,0-20` are `0-41`.
