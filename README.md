# My Lines on Thursday

A Helsinki Latin circle's sign-up for turns at translating. The leader pastes a text, divides it into passages, lists the evenings, and records where each one stopped. Members reserve passages, keep private notes on them, and tick the evenings that they'll miss. The app forecasts each passage's evening from the recent pace, warns a member whose turn has drifted onto an absence, on screen and by mail, and suggests someone to swap with. Another member can stand in for a holder who'll be away, and everyone who is coming gets a reminder by mail three days before. When the room is taken, a leader moves the evening to another day, and the others are mailed.

"Already read" names each evening's readers. The app can't know who really spoke, so it goes by reservations and absences: a line's reader is whoever held it when it was recorded, or if they had ticked that evening as missed, their stand-in.

Nor can it know what happened on an evening between two texts. When the text in hand has been read to its end, and a leader adds a text or takes up one with lines left, every unrecorded evening before today is called off in the same change. The screen names those evenings beforehand, and today's stays. They're called off just as if by hand, so a leader can list one again and record it. The circle's first text calls nothing off, and nor does setting aside a text with lines left.

    ADMIN_EMAIL=you@example.com ADMIN_PASSWORD=… stet run --watch    # then open http://127.0.0.1:8081
    stet test       # needs Node 22.15 or later, and Chromium
    stet prove
    slow/planted_slips.py    # plants each slip in slow/slips.txt, and sees that it's caught
    stet accept     # records the stored types, after they change
    stet release    # writes a release of the server, with the page in it, to out/

Those two settings add the first leader, whose first screen says what to do next. test/aeneid.txt is a text to try it with. Others are invited, or join with a mailed code and wait to be let in. `stet run` prints the mail. Leaders can make more leaders, and can demote or disable each other.

NOTES.md has the rules. In the code, start with src/state.stet (the data), src/rules.stet (what a change may do), src/valid.stet (what's always true of the data), src/access.stet (who may see what) and src/forecast.stet. The screens are in site/src/.

## What's proved and what's tested
The proofs are about the server, and about calls that return. They take the store's word for its tables, and sign-in's for who is calling. Turning the time into a date and an hour in Helsinki is only tested.

Proved for every mutation, including any that's added later:
- A passage goes straight from one member to another only by a swap that one offered and the other accepted. Both passages then change hands, and neither has changed hands since the offer or has a line recorded as read.
- Otherwise a member gets a passage only by reserving a free one, and loses it only by giving it back, to a leader or by leaving the circle. One that's been read to its end doesn't change hands, unless its record is corrected or undone.
- Nobody makes more than 20 offers in a day, as an index of the saved offers counts them. That the index has each offer under its maker and its day is only tested.
- A held passage keeps its first and last lines, and no line has two holders.
- A text's records follow one another from its first line to its first unread one, with no gap and no overlap. A recorded evening stays listed, and every listed evening before it is recorded too.
- A change of text never calls off an evening that's recorded, or whose day isn't over. A change from a finished text to one with lines left leaves no unrecorded evening before today.
- Only a leader changes the texts, the evenings and their records. Nobody changes another's absences or notes, or turns their reminders on or off.
- A stand-in volunteered, and is the only one for that passage and evening. After any change, they haven't left or ticked that evening, the holder is the same and has ticked it, the evening is listed and the text is in hand. While all that's true, only they or a leader can end it.
- A date's list of members to remind is only made between 09:00 three days before it and its day, and never by a signed-in caller. It's never thrown away, and an evening that's listed or moved there in that time gets an empty one.
- A signed-in caller can only change who counts as reminded of an evening in the change that lists it on that date or takes it off.
- A line's saved reader changes only when a leader records the line, or drops it by correcting or undoing the record. A line that's dropped loses its reader. A line that's recorded gets its stand-in for that evening as its reader, or else its holder unless they had ticked that evening as missed, and otherwise gets none.
- The one exception is the change that gives older evenings their readers. It goes by the same rule, leaves out no line, and can't happen twice. Turning an evening's readers into its list of names is only tested.

A new release checks the saved turns, records and evenings before it starts, and that check is proved to be enough for the proofs here. Who changed what before then can't be checked.

Proved of today's mutations, so that a server which refused everything wouldn't pass:
- Reserving, giving back, offering, accepting, declining, withdrawing, ticking an absence and recording an evening each succeed just when NOTES.md allows it, and make the change that was asked for. For giving back and offering, that covers turns that exist, and for accepting, offers that are open.
- Reserving, giving back and accepting change no passage's holder but those that were asked for, and recording changes none.
- Standing in, stepping down and removing a stand-in each succeed just when NOTES.md allows it, for turns and stand-ins that exist. They change that one stand-in and nothing else. The Text screen, with its holders, forecast and warnings, and the choice of partners are sent the same whoever is standing in.
- Moving an evening succeeds just when NOTES.md allows it. It's then on the new date and not the old, with its remark and those who had been reminded of it. No other evening changes, and no holder, offer, tick or record. Which refusal is given, and the mail about the move, are only tested.
- Adding or taking up a text calls off just the evenings that the rule above gives, and the screen is sent just those.
- A correction, an undo or a member's leaving frees every unread passage of those who have left, and changes no other turn. When the server starts, the same function frees any that older data has. That it's called then is only tested.
- These stop at the mutation's own code. That the store then saves the change is only tested, and so is that a leader's other changes go through.

Proved from the saved rows to what the first screen lists as my turns, and to the passages of the Text screen:
- The Text screen's passages cover each line once, in order. The first screen has each of my turns that has lines left, and no others.
- The pace is the rounded average of this text's last four records, or the leader's guess until there's one.
- The forecast begins at the first unread line, and follows the text at that pace over the unrecorded evenings in order, with no line or evening skipped or repeated. A passage shows just the evenings that its lines are forecast for, and is marked as read, begun or unread by the first unread line. Its Latin and its holder's name are only tested.
- I'm warned just when a line of my passage is forecast for a coming evening that I've ticked.
- A swap is suggested just when I'm warned and some swap would do. It puts neither of us on an evening that's passed or that we'll miss, and the server would take an offer of it, unless I've made my 20 for the day. Which of several comes first is only tested, and so is what the page says when there's none.
- The other screens use the same forecast, but what they make of it is only tested. That includes the running orders, the pace card, the choice of other partners, and "it could come sooner".

Proved of what's private:
- Only one function can open a saved note, and only for the owner.
- The first screen, the Text screen, the evenings and the choice of partners are sent the same whatever anyone's notes are. The Text screen, the evenings, a passage's screen and the notebook are sent the same whatever anyone's offers are.
- The functions that list my notes and my offers give nobody else's. That the screens which use them, and the mutations, give nothing away is only tested, as is keeping email addresses from members.

Proved of a reminder:
- It's only written before the evening's day, while that's listed, for a member who hasn't ticked it or turned reminders off, and whose reminder isn't saved as sent, on this date or one that the evening was moved from. Working that out for an older release's reminders is only tested.
- The relay is only told to take it once this try has saved it as sent, and that's only undone if the mail library says that the relay hasn't taken it. The daily job never makes a date's list again. That these add up to nobody being reminded twice is tested, with moves, crashes, power cuts and a relay that fails.
- That a reminder goes at all, and what it says, are only tested.

Checked on every change, and tested: only a leader sets someone else's name, someone who has left gets no lines to read, no record is saved before its evening's day, and each text's count of lines read equals its records' total.

Proved of a pasted text: none of its lines is blank. Correcting a line changes only that line, never leaves it blank or over 1,500 characters, and can't panic, whatever was saved there. That the correction is taken is only tested, and so is the rest of how a text is read and divided.

Only tested: everything on the page, the stand-ins' cards, the rest of the mail, changes of role, that visitors and newcomers see nothing, and what happens in races, on stale screens, and after lost replies and crashes. Calls that race on reservations, swaps and a record are compared with a plain model, for every pair of 24 calls and for drawn sets from four callers. The warnings in the mail are compared with those on the first screen, over drawn changes. The stand-ins' cards, mail and readers are compared with a plain model, over drawn changes. So are moves, with their ticks, mail and reminders, and a move is raced against another, a record and a listing. The failed offers that can be withdrawn are compared with those that an undo brings back.

## Stet's parts
It uses the starter's look, dialog, toasts, menus, avatar, icons, relative_time and extra/data_table. It leaves widgets/tabs, since the text's four buttons filter one list and don't switch between panels. The evenings and their running orders are lists and not data tables, since their order is the text's and shouldn't be sorted.

## Putting it online
Stet's pages are experimental, and `stet doc KNOWN.pages` lists their known bugs.

For a hosting service, run `stet release --verify --target x86_64-linux-gnu` and then `stet deploy docker`, which adds a Dockerfile and out/backup. Ship everything in out/, and give it these settings. `stet doc DEPLOY BACKUPS` has the rest.
- HOST=0.0.0.0 serves other machines, and PORT is 8080 by default. HOSTS lists the names that people call it by, separated by commas, such as notes.example.com or a router's nas.lan or nas.fritz.box. The server refuses any other, apart from an address or a local name such as localhost.
- STET_BEHIND_PROXY=https says that a proxy in front of it handles TLS. With no proxy, as on a local network, set it to `none`. Passwords and cookies then travel unencrypted.
- DATA is the folder that it saves in, which has to be on a disk that lasts. After the first start, set DATA_THERE=1, so that it won't start empty if that disk is missing. Back it up with `out/backup --from FOLDER --to NEW_FOLDER`, and never with cp.
- ADMIN_EMAIL and ADMIN_PASSWORD add a leader. Use an address that's yours, since its mail can reset the password. If no leader can sign in, a new address adds another.
- SMTP is the mail relay's HOST:PORT, and SMTP_LOGIN is user:password@HOST if it needs a login. MAIL_FROM is the sender's address, and SITE_URL is where a mail's links lead.
