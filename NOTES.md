# Notes

## Open questions
- **What does an evening that has passed, but hasn't been recorded, do to the forecast?** The brief doesn't say. Here it keeps its share of the lines, from the first unread one, and is marked as waiting for its record. Skipping it would tell everyone on Friday morning that their turn is a week later than it is, and they'd come unprepared. If it didn't take place, the leader calls it off.
- **Has a passage "been read" once reading has stopped in the middle of it?** Here it has, as far as swaps go. Its holder can still give back the rest, and someone else can reserve that.
- **How recent is "the recent pace"?** Here it's the last four recorded evenings of the text.

## Rules that must always hold
Who may see and do what:
- A visitor, or someone who has joined and is waiting to be let in, sees nothing of the circle and changes nothing in it.
- A member sees the text, the evenings, who holds each passage and who will be away. They reserve and give back their own passages, mark their own absences, and offer and answer their own swaps.
- A leader is a member too. Only a leader adds or divides a text, lists or calls off evenings, records where reading stopped, frees someone else's passage, lets people in, and sees email addresses.
- Nobody sees a swap but the two members in it. Nobody sees my notes but me, not even a leader.

Passages:
- Every line of a text is in exactly one passage.
- A passage has one holder at most, and its lines don't change while it's held.
- Nobody is given a passage without asking for it or agreeing to it.
- Once a passage has been read to its end, nobody can reserve it or give it back.

Evenings:
- Nobody but me says whether I'll be away.
- An evening can't be recorded before its day, and one that has been recorded can't be called off.
- The first unread line is the one after all the lines that have been recorded.

Forecasts:
- A forecast begins at the first unread line, and follows the order of the text. It skips no line and repeats none.
- I'm warned whenever any unread part of my passage is forecast for a coming evening that I'll miss.
- A suggested swap never puts either of us on an evening that we'll miss.

Swaps:
- A swap needs both members' agreement: one offers it, and the other accepts.
- It fails if either passage has since been read or has changed hands, even if it has come back to the same member.
- Both passages change hands, or neither does.
