# Reviews

## 9 January 2027, at 0742544
I read the server, the page and the claims, and tried these:
- The built server, with a mail relay of my own: a visitor, a newcomer and a member on calls that aren't theirs; extreme dates and line numbers; odd pastes, remarks and addresses; one move sent three times at once; two leaders demoting each other; one address refused among good ones; and a kill during a run of moves. Nothing went wrong.
- Size: 3,000 passages, all reserved, with 80 evenings and a member who'll miss half of them. Her first screen took 1.9 s, and the other screens and a move 0.02 s. In passages of eight lines it took 0.05 s.
- Scenes, some in Chromium: moves together with reminders, calling off and relay outages; dialogs left open during another leader's change; half-typed notes; a screen open over midnight; a phone's width; and random clicks.

I didn't try backups or an older release's data.

### Bugs
All were seen in scenes. The first two start from `circle_with_evenings()`: 60 lines in passages of five, ten lines an evening, on 4, 11, 18 and 25 March 2027.

**1. An evening that's listed in good time gets no reminders, if a called-off evening was once moved to its date.**
- Input: Ann holds 31–35, and 4 March is recorded at line 10. On 8 March all four members get the reminder of 11 March. The leader moves that evening to 1 April, and then calls it off. 18 March is recorded at line 20, and that night the leader lists a new series of six from 1 April. 25 March is recorded at line 30, so 1 April has 31–40.
- Right answer: at 09:00 on 29 March everyone is reminded, and Ann's mail has "Your lines: 31–35". NOTES.md gives a reminder to each member who hasn't ticked the evening. This one was listed two weeks ahead and never moved, and nobody has been reminded of 1 April.
- What it did: nobody got a reminder of 1 April, and nothing said so. The reminders of 8 April went as usual, and so did those of a series that began on 2 April.

**2. A move's mail that's held up can give another evening's time and place, and not say that it's out of date.**
- Input: 11 March has the remark "Kaisa House", and 18 March has "Oodi". While the relay is down, the leader moves 11 March to 9 March, 9 March to 10 March, and 18 March to 9 March. The relay comes back.
- Right answer: the mail about the first move has "Kaisa House" and "It has since been moved again or called off." NOTES.md says that it has the evening's remark, and says so if the evening has left its new date.
- What it did: Ann got "Thursday 11 March has moved to Tuesday 9 March. Oodi. Tick it if you'll be away.", and no more. That evening is on 10 March, at Kaisa House.

**3. An evening that's moved after its reminder's time can still get one.** This needs two moves while the relay is answering, and does little harm.
- Input: as in `play_at_relay`, at 09:00 on 8 March the relay has the whole of the leader's reminder of 11 March, and hasn't answered. The leader lists 18 March with the remark "Oodi", moves 11 March to 16 March, and moves 18 March to 11 March. The relay answers 451.
- Right answer: no reminder of the evening that's now on 11 March. NOTES.md says that one which is moved after its reminder's time gets none.
- What it did: at 09:05 it sent "Your lines on Thursday 11 March", with "Oodi".

### For the owner to decide
I saw each of these. They may be what you want, but could hurt someone.
- **A moved evening doesn't remind those who had its earlier reminder, even when its lines are all different** (the first open question in NOTES.md). After the reminders of 8 March, 11 March was moved to 1 April, and so had 31–40 in place of 11–20. Ann held 31–35, and was never reminded of them. Only Bo, who had ticked 11 March, got a reminder. The mail about the move names no lines.
- **Calling off an evening that has just been moved does nothing, and says nothing** (the second open question). A leader pressed "Call it off" for 11 March on a screen that was offline while it moved to 9 March. There was no message, and the evening stayed on 9 March.
- **An open "Move…" dialog can move a different evening.** One was open for 11 March (Kaisa House) while that moved to 9 March, and 18 March (Oodi) moved to 11 March. Saving 10 March then moved the Oodi evening, with no warning.
- **A move's mail is given up if the relay is down for days,** though NOTES.md says that a held-up mail still goes. 25 March was moved to 23 March on 1 March. Ann was mailed after an outage of two days, but not after one of four, and no screen tells the leader.
- **"Earlier swaps" can leave out the swap that was just made.** Ann offered 1–5 to Bo, and then for five of Cy's passages. Bo accepted. She was shown five offers that "failed", and not the one that he accepted, since the five are the latest to be offered and not the latest to end.
