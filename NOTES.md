# Notes

README.md has the limits of these rules, and says which of them are proved.

## Rules that must always hold
Who may see and do what:
- A visitor, or someone who has joined and is waiting to be let in, sees nothing of the circle and changes nothing in it.
- A member sees the text, the evenings, who holds each passage and who will be away. They reserve and give back their own passages, and offer and answer their own swaps. Nobody else says whether they'll be away, or turns their reminders on or off.
- A leader is a member too. Only a leader adds or divides a text, lists, moves or calls off evenings, records where reading stopped, frees someone else's passage, lets people in, and sees email addresses.
- Nobody sees an offer of a swap but the two members in it. Nobody sees my notes but me, not even a leader, whether they're saved or not.
- My unsaved note is kept in my browser for at least a day, until I save it, discard it or sign out.

Passages:
- Every line of a text is in exactly one passage.
- A passage has one holder at most, and its lines don't change while it's held.
- Nobody is given a passage without asking for it or agreeing to it.
- Once a passage has been read to its end, nobody can reserve it or give it back.
- Someone who has left holds no lines to read, in any text and however old the data. Their passage is freed whenever any of it is unread, even if it takes a correction or an undo to make it so. One that's been read to its end stays under their name.

Evenings and their records:
- An evening can't be recorded before its day, or while an earlier listed one isn't. One that has been recorded can't be moved or called off.
- A moved evening is on one date, never both or neither. The move changes no holder, offer, tick or record.
- A change of text never calls off an evening that's recorded, or whose day isn't over.
- An evening counts towards one text, and an undo never hands it to another.
- A text's records follow one another from its first line, with no gap and no overlap, and its first unread line is the one after them.
- A line's reader is settled when the line is recorded, and stays until a correction or an undo drops that line. It's whoever held the line then, or if they had ticked that evening as missed, their stand-in. A line that was free, or whose holder was away with no stand-in, has none.

Forecasts:
- A forecast begins at the first unread line, and follows the order of the text. It skips no line and repeats none.
- I'm warned whenever any unread part of my passage is forecast for a coming evening that I'll miss.
- A suggested swap never puts either of us on an evening that we'll miss.

Swaps:
- A swap needs both members' agreement: one offers it, and the other accepts. Both passages then change hands, or neither does.
- It fails if either passage has since been read or has changed hands, even if it has come back to the same member.
- Nobody makes more than 20 offers in a day, even from two screens at once or across a restart.

Stand-ins:
- A stand-in volunteered, hasn't ticked that evening, and is the only one for that passage and evening.
- Standing in never changes a holder, a forecast, a warning or a swap.

Reminders:
- An evening that's listed in time gets its reminders. A newly listed one is a new evening, of which nobody has been reminded, whatever was on its date before.
- Nobody is reminded twice of one evening, even across a restart or a move.

## Other rules
A day begins and ends in Helsinki.

Texts:
- The circle reads one text at a time. Adding another sets the first aside, with its reservations, until a leader takes it up again.
- An unrecorded evening counts towards the text in hand, so the screen for changing text asks the leader to record any that's due first.
- If the text in hand has been read to its end, then adding a text, or taking up one with lines left, calls off every unrecorded evening before today. The screen names them beforehand, and a leader can list one again and record it.
- Blank lines, even with a zero-width space in them, and digits at the end of a line, are dropped from a paste. A leader can correct a line, even one that's blank in older data, but can't make it blank, or add or remove one.
- A text is first divided at its blank lines, and at the ends of sentences near the length that the leader asks for.
- My unsaved note is back in its field when I open its passage again, even if my session has expired. If a new division has joined that passage to the one before, the note gets a field of its own there, such as "Your notes from line 11".

Forecasts:
- The recent pace is that of the text's last four recorded evenings. Until its first is recorded, it's the leader's guess.
- An evening that has passed keeps its share of the forecast, and is marked as waiting for its record, until it's recorded, moved or called off.
- A passage that an evening ends in the middle of is forecast for both evenings. One beyond the last listed evening has no date, and so no warning.
- A member is also told if the best of the last four evenings' paces would bring their turn sooner.

Listing and moving evenings:
- A series of evenings begins within about a year of today, and after the last one that was recorded.
- A leader can move any unrecorded evening, even one that has passed, to a date from today until about a year ahead that isn't listed. It may be before or after other unrecorded evenings, and it keeps its remark.
- If several refusals of a move fit, the first of these is given: no longer listed, recorded, before today, too far ahead, already in the list.
- Calling off a date that isn't listed is refused. That, and whatever else is refused on an evening that's no longer listed, gets "There's no evening on Thursday 11 March. It may have been moved or called off."
- An absence can't be changed once its day is over. It stays with its date when the evening is moved or called off, and comes back if an evening is listed there or moved there.

Records:
- A recorded evening has at least one line. One on which nothing was read is called off.
- Only the latest record can be corrected or undone, and it can only be undone while its text is in hand. Otherwise, unless it would be refused anyway, an undo gets "Aeneid I has been set aside. Correct this record, or take that text up first."
- "Already read" shows an evening's date and then any readers, as in "read by Cy, Ann". Each is named once, in the order of the text, by their present name. The name beside a passage in the text is its holder's, whoever read it.
- Evenings that were recorded before the app saved readers get theirs once, from the holders at the server's next start.

Swaps:
- A passage has been read only once the leader records it. If its evening has passed before that, it can be swapped but isn't suggested, and an offer shows it as "Was due".
- A passage that reading has stopped in the middle of counts as read for swaps. Its holder can still give back the rest, and someone else can reserve that.
- The suggested swap is one that also saves the other member from an absence, or else one with a date, and then the nearest in the text. A member can ask anyone else instead, and can have several offers out.
- An open offer of mine hides my card's advice only if none of the passage that I'd get is forecast for a coming evening that I'll miss.
- Every offer that was taken counts towards its maker's 20 for the day, in any text and whatever became of it, and a refused one doesn't. One more is refused with "You've made 20 offers today. Please try again tomorrow.", unless it would be refused anyway.
- A swap that was declined can't be asked for again by the same member, even once a passage has been given back and reserved again, but the other can offer it.
- An offer that failed because of a record is good again if that record is corrected or undone, with no mail. While neither passage has changed hands, its entry under "Earlier swaps" has a Withdraw button for the member who made it. Once withdrawn, it stays so.
- Of my swaps that have ended in the text in hand, "Earlier swaps" has the latest five to be offered, and any older one that I can still withdraw.

Standing in:
- Where a running order, today's or later, has a passage whose holder has ticked that evening, any member who hasn't can stand in, even for a begun passage. That covers whichever of its lines are read that evening. Anyone else who comes second is refused with "Cy is already standing in."
- The running order then has "Cy for Bo" in place of "Away". Until the day is over or the evening is recorded, Bo sees "Cy will stand in on Thursday 4 March."
- Cy's first screen has a card for it, and doesn't then say that no lines are coming up. While none of the passage is forecast for that evening, the card says "Not likely to come up that evening." It goes once the evening is recorded or the passage has been read to its end, and returns if a correction or an undo reverses that.
- Standing in ends for good when the stand-in steps down, ticks that evening or leaves; a leader removes them; the holder unticks that evening; the passage changes hands or is freed; the evening is moved or called off; or the text is set aside. Stepping down and removing still work while a past evening waits for its record.

Mail about the circle:
- Someone who has left, is waiting to be let in or hasn't accepted an invitation gets none.
- A member is mailed when a change to the forecast moves their turn onto an absence, when they're offered a swap, and when theirs is answered. If an accepted offer gives the one who asked a passage on an absence, they're mailed that too. A warning names each evening that they'll miss.
- If someone else ends their standing in, the stand-in gets one mail for each passage and evening, unless the day is over or the card had already gone. One that's held up is dropped once the day is over, or if they're standing in there again.
- Each move sends every other member one mail, with both dates, the remark, a link and "Tick it if you'll be away.", whatever they've ticked or turned off.
- A move's mail that's held up is tried for three days, and then given up. It has the remark of whichever evening is on the new date when it goes. If none is, it has the remark from the time of the move, and says that the evening has left that date.

Reminders:
- At 09:00, three days before an evening's present date, each member who hasn't ticked it gets one mail, unless they've turned reminders off. That setting is on at first, is only for reminders, and shows once they've been let in.
- An evening that's listed or moved after that time gets none, even if it had been listed on that date before. One that's moved in time reminds those who haven't had its reminder.
- It has the evening's remark, the text's title, a link, and whichever of four lists aren't empty, in the order of the text. "Your lines", "Standing in" and "No reader yet" have the lines as the running order does. "May come up" has my other passages, whole, that my first screen says could come on that evening. If all four are empty, I get no mail, then or later.
- It tells what's true when it's sent, and names the earliest evening that has passed and is waiting for its record.
- If the server or the relay was down at 09:00, reminders go when it's back, but never on or after the evening's day. One that the relay is known not to have taken is tried again, and one that it may have taken counts as sent.
- In older data, an evening that was listed before the app had reminders counts as listed in time. If its time came before the app could move evenings, everyone who may have had its reminder counts as reminded, which is everyone if it was listed late. One that an older release listed keeps whoever was saved as reminded on its date, since it can't be told from one that was moved.
