# Notes

## Open questions
- Should a change of text warn of an evening that's waiting for its record? A leader who takes up a text, undoes its last record and goes back to the other text without recording it again leaves that evening to the other text. That's as for any unrecorded evening when a text with lines left is set aside, so it's left as it is.

## Rules that must always hold
Who may see and do what:
- A visitor, or someone who has joined and is waiting to be let in, sees nothing of the circle and changes nothing in it.
- A member sees the text, the evenings, who holds each passage and who will be away. They reserve and give back their own passages, mark their own absences, and offer and answer their own swaps.
- A leader is a member too. Only a leader adds or divides a text, lists, moves or calls off evenings, records where reading stopped, frees someone else's passage, lets people in, and sees email addresses.
- Nobody sees an offer of a swap but the two members in it. Nobody sees my notes but me, not even a leader.
- My unsaved note is kept in my browser for at least a day, until I save it, discard it or sign out, and nobody else sees it. README.md has the limits.

Passages:
- Every line of a text is in exactly one passage.
- A passage has one holder at most, and its lines don't change while it's held.
- Nobody is given a passage without asking for it or agreeing to it.
- Once a passage has been read to its end, nobody can reserve it or give it back.
- Someone who has left holds no lines to read, however old the data.

Evenings:
- Nobody but me says whether I'll be away.
- An evening can't be recorded before its day, and one that has been recorded can't be moved or called off.
- A moved evening is on one date, never both or neither.
- A move changes no holder, offer, tick or record.
- An evening that has been recorded, or whose day isn't over, is never called off by a change of text.
- An undo never hands one text's evening to another.
- A text's records follow one another from its first line, with no gap and no overlap, and its first unread line is the one after them.
- No evening is recorded while an earlier listed one isn't.
- Who read on a past evening changes only when a leader corrects or undoes its record.
- Nobody is named for lines unless, when those were recorded, they held them or were standing in for them on that evening.

Forecasts:
- A forecast begins at the first unread line, and follows the order of the text. It skips no line and repeats none.
- I'm warned whenever any unread part of my passage is forecast for a coming evening that I'll miss.
- A suggested swap never puts either of us on an evening that we'll miss.

Swaps:
- A swap needs both members' agreement: one offers it, and the other accepts.
- It fails if either passage has since been read or has changed hands, even if it has come back to the same member.
- Both passages change hands, or neither does.
- Nobody makes more than 20 offers in a day, even from two screens at once or across a restart.

Stand-ins:
- A stand-in volunteered, hasn't ticked that evening, and is the only one for that passage and evening.
- Standing in never changes a holder, a forecast or a swap.

Reminders:
- An evening that's listed in time gets its reminders, whatever was on its date before.
- Nobody is reminded twice of one evening, even across a restart or a move.
- Only I can turn my reminders on or off.

## Other rules
- A day begins and ends in Helsinki.
- The circle reads one text at a time. Adding another sets the first aside, with its reservations, until a leader takes it up again. An evening counts towards one text.
- A text has up to 3,000 lines, of up to 1,500 characters each and about 2 MB in all. Blank lines, even with a zero-width space in them, and digits at the end of a line, are dropped. A leader can correct a line, even one that's blank in older data, but can't make it blank, or add or remove one.
- A text is first divided at its blank lines, and at the ends of sentences near the length that the leader asks for.
- The recent pace is that of the text's last four recorded evenings. Until its first is recorded, it's the leader's guess.
- An evening that has passed, but hasn't been recorded, keeps its share of the forecast, and is marked as waiting for its record. If it didn't take place, the leader moves it or calls it off, unless a change of text does, as README.md says.
- A passage that an evening ends in the middle of is forecast for both evenings. One beyond the last listed evening has no date, and so no warning.
- A member is also told if the best of the last four evenings' paces would bring their turn sooner.
- A recorded evening has at least one line. One on which nothing was read is called off. Only the latest record can be corrected or undone.
- A record whose text isn't in hand can be corrected, but not undone. Unless it would be refused anyway, an undo gets "Aeneid I has been set aside. Correct this record, or take that text up first."
- A line's reader is whoever held it when it was recorded, or its stand-in for that evening if the holder had ticked it as missed. If it was free, or its holder was away with no stand-in, it has no reader.
- "Already read" shows an evening's date and then "read by Cy, Ann": its lines' readers, each once, in the order of the text, by their present names. With no readers it shows the date alone.
- The name beside a passage in the text is its holder's, even once it has been read. Only "Already read" says who read.
- When a record is corrected, the lines that stay in it keep their readers, those that it drops lose theirs, and those that it gains get theirs at the time of the correction. Undoing a record forgets its readers.
- Evenings that were recorded before the app saved readers get theirs once, by the same rule, from the holders at the server's next start.
- A series of evenings begins within about a year of today, and after the last one that was recorded.
- An absence can't be changed once its day is over. It stays with its date when the evening is moved or called off, and comes back if an evening is listed there or moved there.
- Calling off a date that isn't listed is refused. That, and whatever else is refused on an evening that's no longer listed, gets "There's no evening on Thursday 11 March. It may have been moved or called off."
- A passage that reading has stopped in the middle of counts as read for swaps. Its holder can still give back the rest, and someone else can reserve that.
- A passage has been read only once the leader records it, so until then two members can still swap it. Once its evening has passed it isn't suggested, and an offer shows it as "Was due".
- The suggested swap is one that also saves the other member from an absence, or else one with a date, and then the nearest in the text. A member can ask anyone else instead, and can have several offers out.
- An open offer of mine hides my card's advice only if none of the passage that I'd get is forecast for a coming evening that I'll miss. Otherwise the card has the advice that it would have without that offer.
- Every offer that was taken counts towards its maker's 20 for the day, in any text and whatever became of it, and a refused one doesn't. One more is refused with "You've made 20 offers today. Please try again tomorrow.", unless it would be refused anyway, and saves and mails nothing. Accepting, declining and withdrawing are never limited, and suggestions and the choice of partners take no notice of the limit.
- A swap that was declined can't be asked for again by the same member, even once a passage has been given back and reserved again, but the other can offer it.
- An offer that failed because of a record is good again if that record is corrected or undone, with no mail. While neither passage has changed hands, its entry under "Earlier swaps" has a Withdraw button for the member who made it. Once withdrawn, it stays so.
- "Earlier swaps" has the latest five that have ended in the text in hand, and any older one that I can still withdraw.
- A member gets mail when a change to the forecast moves their turn onto an absence, when they're offered a swap, and when theirs is answered. If an accepted offer gives the one who asked a passage on an absence, they're mailed that too. A warning names each evening that they'll miss.
- When a member leaves, their unread passages are freed. What they've read stays under their name, but a passage of theirs is freed too if a correction or an undo makes any of it unread. So they lose their name on an evening that's undone and recorded again.
- When the server starts, any unread passage that older data has with someone who has left is freed, in every text. Past evenings keep their readers.

Moving an evening:
- A leader can move any unrecorded evening, even one that has passed, to a date from today until about a year ahead that isn't listed. It may be before or after other unrecorded evenings, and it keeps its remark.
- If several refusals fit, the first of these is given: no longer listed, recorded, before today, too far ahead, already in the list.
- Each move sends every other member one mail, with both dates, the remark, a link and "Tick it if you'll be away.", whatever they've ticked or turned off. Someone who has left, is waiting or hasn't accepted an invitation gets none.
- A mail that's held up still goes, with the remark as it is by then. If the evening has left its new date, the mail says so too.

Standing in:
- Where a running order, today's or later, has a passage whose holder has ticked that evening, any member who hasn't can stand in, even for a begun passage. That covers whichever of its lines are read that evening. Anyone else who comes second is refused with "Cy is already standing in."
- The running order then has "Cy for Bo" in place of "Away". Bo keeps his warning and suggestion, and until the day is over or the evening is recorded, also sees "Cy will stand in on Thursday 4 March."
- Cy's first screen has a card for it, and doesn't then say that no lines are coming up. While none of the passage is forecast for that evening, the card says "Not likely to come up that evening." It goes once the evening is recorded or the passage has been read to its end, and returns if a correction or an undo reverses that.
- Standing in ends for good when the stand-in steps down, ticks that evening or leaves; a leader removes them; the holder unticks that evening; the passage changes hands or is freed; the evening is moved or called off; or the text is set aside. Stepping down and removing still work while a past evening waits for its record.
- If someone else ends it, the stand-in gets one mail for each passage and evening, unless they've left, the day is over or the card had already gone. A mail that's held up is dropped once the day is over, or if they're standing in there again. Standing in sends no other mail.

The reminder:
- At 09:00, three days before an evening, each member who hasn't ticked it gets one mail, unless they've turned reminders off. That setting is on at first, affects no other mail, and shows once they've been let in. Someone who has been invited gets none until they've accepted.
- It has the evening's remark, the text's title, a link, and whichever of four lists aren't empty, in the order of the text. "Your lines", "Standing in" and "No reader yet" have the lines as the running order does. "May come up" has my other passages, whole, that my first screen says could come on that evening. If all four are empty, I get no mail, then or later.
- It tells what's true when it's sent, and names the earliest evening that has passed and is waiting for its record.
- If the server or the relay was down at 09:00, reminders go when it's back, but never on or after the evening's day. An evening that's listed or moved after its reminder's time gets none, even if it had been listed on that date before. One that was listed before the app had reminders counts as listed in time.
- If the server dies, or the relay hangs up, just as a reminder is handed over, it counts as sent, and may be lost. One that the relay is known not to have taken is tried again.
- A newly listed evening is a new one, of which nobody has been reminded, even if one has just been called off on that date. If an older release listed it, it keeps whoever was saved as reminded there, since it can't be told from one that was moved.
- A moved evening's reminder is timed from its new date, and goes to those who haven't had one of it. If its time came before the app could move evenings, everyone who may have had one counts as reminded, which is everyone if it was listed late.
