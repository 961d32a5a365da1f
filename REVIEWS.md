# Reviews

Each review is left as it was written. Since then, the first one's bugs 1 and 3 and the second's 1 and 2 have been mended, and so have calling off an evening that has moved and the offer that hid a swap. The owner has kept the rule that a moved evening reminds nobody twice.

## 9 January 2027, at 0742544
I read the server, the page and the claims, and tried these:
- The built server, with a mail relay of my own: a visitor, a newcomer and a member on calls that aren't theirs; extreme dates and line numbers; odd pastes, remarks and addresses; one move sent three times at once; two leaders demoting each other; one address refused among good ones; and a kill during a run of moves. Nothing went wrong.
- Size: 3,000 passages, all reserved, with 80 evenings and a member who'll miss half of them. Her first screen took 1.9 s, and the other screens and a move 0.02 s. In passages of eight lines it took 0.05 s.
- Scenes, some in Chromium: moves together with reminders, calling off and relay outages; dialogs left open during another leader's change; half-typed notes; a screen open over midnight; a phone's width; and random clicks.

I didn't try backups or an older release's data.

### Bugs
All were seen in scenes. The first two start from `circle_with_evenings()`: 60 lines in passages of five, ten lines an evening, on 4, 11, 18 and 25 March 2027.

**1. An evening that's listed in good time gets no reminders, if a called-off evening was once moved to its date.**
- Input: Ann holds 31–35, and 4 March is recorded at line 10. On 8 March all four members get the reminder of 11 March. The leader moves that evening to 1 April, and then calls it off. 18 March is recorded at line 20, and that night the leader lists a new series of six from 1 April. 25 March is recorded at line 30, so 1 April has 31–40.
- Right answer: at 09:00 on 29 March everyone is reminded, and Ann's mail has "Your lines: 31–35". NOTES.md gives a reminder to each member who hasn't ticked the evening. This one was listed two weeks ahead and never moved, and nobody has been reminded of 1 April.
- What it did: nobody got a reminder of 1 April, and nothing said so. The reminders of 8 April went as usual, and so did those of a series that began on 2 April.

**2. A move's mail that's held up can give another evening's time and place, and not say that it's out of date.**
- Input: 11 March has the remark "Kaisa House", and 18 March has "Oodi". While the relay is down, the leader moves 11 March to 9 March, 9 March to 10 March, and 18 March to 9 March. The relay comes back.
- Right answer: the mail about the first move has "Kaisa House" and "It has since been moved again or called off." NOTES.md says that it has the evening's remark, and says so if the evening has left its new date.
- What it did: Ann got "Thursday 11 March has moved to Tuesday 9 March. Oodi. Tick it if you'll be away.", and no more. That evening is on 10 March, at Kaisa House.

**3. An evening that's moved after its reminder's time can still get one.** This needs two moves while the relay is answering, and does little harm.
- Input: as in `play_at_relay`, at 09:00 on 8 March the relay has the whole of the leader's reminder of 11 March, and hasn't answered. The leader lists 18 March with the remark "Oodi", moves 11 March to 16 March, and moves 18 March to 11 March. The relay answers 451.
- Right answer: no reminder of the evening that's now on 11 March. NOTES.md says that one which is moved after its reminder's time gets none.
- What it did: at 09:05 it sent "Your lines on Thursday 11 March", with "Oodi".

### For the owner to decide
I saw each of these. They may be what you want, but could hurt someone.
- **A moved evening doesn't remind those who had its earlier reminder, even when its lines are all different** (the first open question in NOTES.md). After the reminders of 8 March, 11 March was moved to 1 April, and so had 31–40 in place of 11–20. Ann held 31–35, and was never reminded of them. Only Bo, who had ticked 11 March, got a reminder. The mail about the move names no lines.
- **Calling off an evening that has just been moved does nothing, and says nothing** (the second open question). A leader pressed "Call it off" for 11 March on a screen that was offline while it moved to 9 March. There was no message, and the evening stayed on 9 March.
- **An open "Move…" dialog can move a different evening.** One was open for 11 March (Kaisa House) while that moved to 9 March, and 18 March (Oodi) moved to 11 March. Saving 10 March then moved the Oodi evening, with no warning.
- **A move's mail is given up if the relay is down for days,** though NOTES.md says that a held-up mail still goes. 25 March was moved to 23 March on 1 March. Ann was mailed after an outage of two days, but not after one of four, and no screen tells the leader.
- **"Earlier swaps" can leave out the swap that was just made.** Ann offered 1–5 to Bo, and then for five of Cy's passages. Bo accepted. She was shown five offers that "failed", and not the one that he accepted, since the five are the latest to be offered and not the latest to end.

## 9 January 2027, a second review, at c4b7c37
The code is as it was for the review above, so its bugs still stand. I looked where that one didn't, and found nothing wrong with these:
- Older data. I built three earlier releases (bccd216, ed1775b and 64d8ffa), gave each eight runs of 200 random calls, stopped or killed it, and started this release on its data. Every member's screens had the same contents as before.
- Running it: a journal cut short, a missing data folder, two servers on one folder and an older release on newer data were each refused with a reason. I also tried a full disk, a first leader who has been demoted or has left, one mailbox that keeps deferring, and reminders after relay outages of 3 to 55 hours.
- Accounts: inviting someone twice or who already has an account, an expired code, and another member signing in over a half-typed note.
- Saved notes and records, with lost replies, two devices, two leaders and odd numbers.
- A text of 3,000 passages in Chromium. The slowest screen took 2 s.

Backups are still untried, since `stet deploy` needs a tool that this copy of Stet lacks.

### Bugs
The inputs start from `circle_with_evenings()`, as above.

**1. A half-typed note is lost, with no notice, if the member looks at another screen and then closes the tab.** Seen in scenes, and in Chromium with the built server.
- Input: Ann opens /text/1/11 and types in "Your notes". She presses "On to lines 16–20", or "Evenings", and closes the tab. She opens /text/1/11 again at once.
- Right answer: the note is back, or at least quoted. NOTES.md says that it survives a closed tab for a day, and is quoted after a look at another passage.
- What it did: the field was empty, and nothing quoted the note or warned her as she left. Without the look at another screen, it was put back.
- A milder case: she presses "Reserve" on that screen, types, and reloads. NOTES.md has the note survive that, but the field was empty, and the note was only quoted under "This page has changed".

**2. Undoing a finished text's last record, once the next text has been added, gives that evening to the next text without saying so.** Seen in scenes.
- Input: 4 March is recorded at line 40, and 11 March at line 60, which ends Aeneid I. On 12 March the leader adds "Second", also 60 lines in passages of five, at ten an evening. Ann reserves its 1–5 and Bo its 11–15, and both tick 18 March, so only Ann is warned. The leader sees that they really stopped at line 55. She presses "Undo" beside "Aeneid I, lines 41–60", and agrees to "Lines 41–60 will count as unread again."
- Right answer: an evening that was spent on Aeneid I doesn't take Second's first lines, or she's told first that it will, as "Add a text" tells her. Ann stays warned, since her lines will come up on 18 March. An earlier ticket had this same harm mended for idle evenings.
- What it did: Ann's warning went, and her card said "Was due on Thursday 11 March", the day before Second was added. Bo was mailed that his lines had moved to 18 March, when he's away. The leader was asked "Where did you stop on Thursday 11 March? Reading began at line 1.", with no title. Entering 55 saved "Second, lines 1–55", "read by Ann, Bo", and made the pace 55.

**3. Minor: long names and links run off a phone's screen.** Seen in Chromium, 360 pixels wide.
- Input: the remark has a Zoom link of about 90 characters, and the suggested partner is called Marja-Liisa Kirvesniemi-Hämäläinen. Separately, Marja-Liisa Hämäläinen stands in for Juha-Pekka Väisänen.
- Right answer: they wrap, as the link does on the Evenings screen.
- What it did: the link and the "Ask … to swap" button ran off the right of the first screen, which became 525 pixels wide. The stand-in's badge began 16 pixels off the left edge, where it can't be scrolled to.

### For the owner to decide
I saw each of these. They may be what you want, but could hurt someone.
- **Calling off an evening mails nobody, even after its reminder has gone.** Ann got "Your lines on Thursday 11 March", the leader called it off, and she got nothing more. A move does send mail.
- **An offer that wouldn't help hides a swap that would.** Ann had offered 11–15 for Bo's 16–20, and then ticked 11 March, which has both. The server suggested Cy's 21–25, but her first screen shows no suggestion while she has an offer out for that passage.
- **"Take up" acts on one click, and ends every stand-in for good.** Nothing asks first or mentions them, and NOTES.md has them stay ended if the leader goes straight back.
- **Someone who has left stays in "Away:"** on the coming evenings that they had ticked, and nobody can untick them.
