# Notes

## Open questions about the spec
- **Should a small or incomplete speaker get more phrasings?** There are three, and it beeps if none suits. With space for 12 clips, button 3 beeps for a far-off appointment, though the time and the room would fit without the length of the break. If it also lacks *rưỡi*, every button beeps for 14:30 tomorrow, though *ba mươi* would do. The desk is warned by `OK partial`.
- **Should the desk be able to cancel or move an appointment that's over?** It can, which lets it mark a no-show. But if a regular customer comes at the same time each day, a CANCEL with yesterday's date gets `OK`, and today's appointment is still announced. The alternative is `ERR past`.
- **Can the server's clock be trusted after a power failure?** It's taken as right. If the machine starts with an old date, every therapist hears that they have no more appointments. The alternative is to beep while the clock is well behind the latest saved change.

## Rules that must always hold
1. My speaker is never asked to play a clip that it doesn't have, or more clips than it can hold.
2. The time that I hear is the time in the schedule, to the minute, and the room is the room.
3. However short the sentence, I still hear the time and the room.
4. I'm never told of a canceled appointment, or of somebody else's.
5. I'm never told that I'm free, or told of a later appointment, when an earlier one is waiting. One that's under way counts as waiting for its first 15 minutes.
6. I'm never booked for two appointments at once.
7. Once the desk has been told OK, the change isn't lost, and only the desk can make one.
8. No button tells me that I have no more appointments while one of mine is under way.
9. Less than 15 minutes into an appointment, every sentence that I hear is about that appointment.

## Other rules
- Decided: the cooperative's number words are the standard ones: *mười lăm*, *hai mươi mốt*, *hai mươi tư*, *hai mươi lăm*, *một trăm linh năm*.
- Decided: "space" is how many clips a speaker can queue for one sentence, and not seconds of sound.
- Decided: the desk enters the schedule and each speaker's clips, so whoever changes a speaker's clips has to tell the desk.
- Decided: presses stay unsigned, on the cooperative's own network. Anyone who can reach the UDP port can hear any therapist's times and rooms.
- Decided: "next" looks to the end of tomorrow.
- Two therapists may be booked into one room at once, since a room may have several beds.
- A canceled appointment stays in the desk's list until another is booked for the same therapist and minute.
- Booking a therapist forgets their appointments that started more than 90 days ago.
- A break is counted as a clock shows it, so at 14:05:50 there are 25 minutes until 14:30. It may run into tomorrow.
- Times are said on a 12-hour clock, with *sáng* from 00:00, *trưa* from 11:00, *chiều* from 13:00, *tối* from 18:00 and *đêm* from 22:00. The hour after midnight is *không giờ*.
- A therapist has one speaker, and registering another replaces it.
