# My Lines on Thursday

A Helsinki Latin circle's sign-up for turns at translating. The leader pastes a text, divides it into passages, lists the evenings, and records where each one stopped. Members reserve passages, keep private notes on them, and tick the evenings that they'll miss. The app forecasts each passage's evening from the recent pace, warns a member whose turn has drifted onto an absence, on screen and by mail, and suggests someone to swap with. Another member can stand in for a holder who'll be away, and everyone who is coming gets a reminder by mail three days before. When the room is taken, a leader moves the evening to another day, and the others are mailed.

"Already read" names each evening's readers. The app can't know who really spoke, so it goes by reservations and absences: a line's reader is whoever held it when it was recorded, or if they had ticked that evening as missed, their stand-in.

Nor can it know what happened on an evening between two texts. When the text in hand has been read to its end, and a leader adds a text or takes up one with lines left, every unrecorded evening before today is called off in the same change. The screen names those evenings beforehand, and today's stays. They're called off just as if by hand, so a leader can list one again and record it. The circle's first text calls nothing off, and nor does setting aside a text with lines left.

A half-typed note is kept in the browser, and is back in its field when its author opens that passage again, until they save it, discard it or sign out. It outlasts a session that merely expires. If a new division has joined its passage to the one before, it gets a field of its own there, such as "Your notes from line 11". The limits are these:
- While another open tab has the words in its field, this one only quotes them, with "Continue here".
- They don't reach another browser, and go if this one's data is cleared, as when a private window is closed, or if nobody opens them for six months.
- Signing out doesn't erase a note whose Save hasn't been answered. It waits for its author's next sign-in.
- No screen shows the words to anyone else, but they aren't encrypted on the device. So on a shared computer, sign out.

    ADMIN_EMAIL=you@example.com ADMIN_PASSWORD=… stet run --watch    # then open http://127.0.0.1:8081
    stet test       # needs Node 22.15 or later, and Chromium
    stet prove
    slow/planted_slips.py    # plants each slip in slow/slips.txt, and sees that it's caught
    stet accept     # records the stored types, after they change
    stet release    # writes a release of the server, with the page in it, to out/

Those two settings add the first leader, whose first screen says what to do next. test/aeneid.txt is a text to try it with. Others are invited, or join with a mailed code and wait to be let in. `stet run` prints the mail. Leaders can make more leaders, and can demote or disable each other.

NOTES.md has the rules. In the code, start with src/state.stet (the data), src/rules.stet (what a change may do), src/valid.stet (what's always true of the data), src/access.stet (who may see what) and src/forecast.stet. The screens are in site/src/.

## What's proved and what's tested
The proofs are about the server, and about calls that return. They trust Stet's store to keep its tables, and sign-in to say who is calling. Turning the time into a date and an hour in Helsinki is only tested.

Proved for every change to the data, including any kind that's added later:
- A passage goes straight from one member to another only by a swap that one offered and the other accepted. Both passages then change hands. Neither has changed hands since the offer, or has a line recorded as read.
- Otherwise a member gets a passage only by reserving a free one. They lose it only if they give it back, a leader frees it or they leave the circle. One that's been read to its end doesn't change hands, unless its record is corrected or undone.
- Nobody makes more than 20 offers in a day. That each offer is counted under the right member and day is only tested.
- A held passage keeps its first and last lines, and no line has two holders.
- A text's records follow one another from its first line to its first unread one, with no gap and no overlap. A recorded evening stays listed, and every listed evening before it is recorded too.
- A change of text never calls off an evening that's recorded, or whose day isn't over. A change from a finished text to one with lines left leaves no unrecorded evening before today.
- A record is only undone if its text is in hand, and no correction moves it to another text.
- Only a leader changes the texts, the evenings and their records. Nobody changes another's absences or notes, or turns their reminders on or off.
- A stand-in volunteered, and is the only one for that passage and evening. Standing in ends if they leave or tick that evening, the holder changes or unticks it, the evening is no longer listed or the text is set aside. Otherwise only they or a leader can end it.
- A line's reader is set when a leader records the line. It's the stand-in for that evening, or else the holder, unless they had ticked the evening as missed. It then stays the same until a correction or an undo drops the line, which leaves it with none.
- Evenings that were recorded before the app saved readers get theirs by the same rule, and only once.

A new release checks the saved turns, records and evenings before it starts, and that check is proved to be enough for the proofs here. Who changed what before then can't be checked.

Proved of what members and leaders can do today, so that a server which refused everything wouldn't pass:
- Reserving, giving back, offering, accepting, declining, withdrawing, ticking an absence and recording an evening each succeed just when NOTES.md allows it, and make the change that was asked for.
- Reserving, giving back and accepting change no passage's holder but those that were asked for, and recording changes none.
- Standing in, stepping down and removing a stand-in each succeed just when NOTES.md allows it, and change that one stand-in and nothing else. Who is standing in makes no difference to the Text screen's holders, forecast and warnings, or to the choice of partners for a swap.
- Moving an evening succeeds just when NOTES.md allows it. It's then on the new date and not the old, and keeps its remark. No other evening changes, and no holder, offer, tick or record.
- Calling off an evening succeeds just when it's listed and unrecorded. It's then off the list, and no other evening changes.
- Adding or taking up a text calls off just the evenings that the rule at the top of this page gives, and the screen is told of just those.
- A correction, an undo or a member's leaving frees every unread passage of those who have left, and changes no other turn.

That list leaves these to tests:
- that the store then saves the change, and what a refusal says;
- a call about a turn or a stand-in that has gone, or accepting an offer that has ended;
- that a leader's other changes, such as listing an evening or correcting a record, go through and do what was asked;
- that starting the server gives older evenings their readers, and frees the unread passages of those who have left.

Proved of what the server sends for my turns on the first screen, and for the Text screen's passages:
- The Text screen's passages cover each line once, in order. The first screen has each of my turns in the text in hand that has lines left, and no others.
- The pace is the rounded average of this text's last four records, or the leader's guess until there's one.
- The forecast begins at the first unread line, and follows the text at that pace over the unrecorded evenings in order. No line or evening is skipped or repeated.
- A passage has just the evenings that its lines are forecast for, and is rightly marked as read, begun or unread.
- I'm warned on screen just when a line of my passage is forecast for a coming evening that I've ticked.
- A swap is suggested just when I'm warned and some swap would do. It puts neither of us on an evening that's passed or that we'll miss. The server would take an offer of it, unless I've made my 20 for the day.

The rest of what's shown is only tested. That includes the Latin, everyone's names (as holders, partners and readers), which of several swaps is suggested, the running orders, the stand-ins' cards, the pace card, the choice of other partners, and "it could come sooner".

Proved of what's private:
- Only one function can open a saved note, and only for its owner.
- Nobody's notes make any difference to the first screen, the Text screen, the evenings or the choice of partners. Nobody's offers make any difference to the Text screen, the evenings, a passage's screen or the notebook.
- The functions that list my notes and my offers give nobody else's.

It's only tested that the other screens, the replies to changes and the mail give nothing away, and that email addresses are kept from members.

Of reminders, only some steps are proved:
- An evening's reminders can only begin from 09:00 three days before it until its day, and the daily job never begins a date's again.
- A reminder is only written before the day of a listed evening, for a member who hasn't ticked it, hasn't turned reminders off and isn't saved as reminded of it.
- An evening that's listed on a date, or moved to it, has nobody saved as reminded, unless it brings them from a date that it has just left. So it gets none from an evening that was called off there.
- Who is saved as reminded goes with an evening when it's moved. Nothing else that a member or a leader does can change that, but for listing the evening or calling it off.
- The relay is only told to take a reminder after the step that saves it as sent. That step is only undone if the mail library says that the relay hasn't taken it. It's then only tried again on that date if they're still saved as reminded of the evening that's there.

That nobody is reminded twice is only tested, with moves, crashes, power cuts and a relay that fails. It's also only tested that a reminder goes at all, to the right member and with the right words, and that an evening which is listed or moved too late gets none.

Proved of the Latin: a paste is split into lines of which none is blank. Correcting a line changes only that line, never leaves it blank or over 1,500 characters, and can't panic, whatever was saved there. The rest of how a text is read, divided and saved is only tested.

Not proved, but checked on every change and tested: only a leader sets someone else's name, someone who has left gets no lines to read, no record is saved before its evening's day, and each text's count of lines read equals its records' total.

Only tested: everything on the page, all the other mail, changes of role, that visitors and newcomers see nothing, and what happens in races, on stale screens, and after lost replies and crashes. Some of those tests compare two answers:
- Calls that race on reservations, swaps and a record are compared with a plain model, for every pair of 24 calls and for random sets from four callers. A move is raced against another, a record and a listing.
- The stand-ins' cards, mail and readers are compared with a plain model, over random changes. So are moves and new listings, with their ticks, mail and reminders.
- The warnings in the mail are compared with those on the first screen, over random changes.
- The words in a note's field are compared with a plain model, over random links, reloads, closed tabs, divisions and ended sessions.
- The advice on a warned member's card is compared with what it was before their own offers, over random paces, ticks and offers.
- The failed offers that can be withdrawn are compared with those that an undo brings back.

## Stet's parts
It uses the starter's look, dialog, toasts, drafts, menus, avatar, icons, relative_time and extra/data_table. It leaves widgets/tabs, since the text's four buttons filter one list and don't switch between panels. The evenings and their running orders are lists and not data tables, since their order is the text's and shouldn't be sorted.

## Putting it online
Stet's pages are experimental, and `stet doc KNOWN.pages` lists their known bugs.

For a hosting service, run `stet release --verify --target x86_64-linux-gnu` and then `stet deploy docker`, which adds a Dockerfile and out/backup. Ship everything in out/, and give it these settings. `stet doc DEPLOY BACKUPS` has the rest.
- HOST=0.0.0.0 serves other machines, and PORT is 8080 by default. HOSTS lists the names that people call it by, separated by commas, such as notes.example.com or a router's nas.lan or nas.fritz.box. The server refuses any other, apart from an address or a local name such as localhost.
- STET_BEHIND_PROXY=https says that a proxy in front of it handles TLS. With no proxy, as on a local network, set it to `none`. Passwords and cookies then travel unencrypted.
- DATA is the folder that it saves in, which has to be on a disk that lasts. After the first start, set DATA_THERE=1, so that it won't start empty if that disk is missing. Back it up with `out/backup --from FOLDER --to NEW_FOLDER`, and never with cp.
- ADMIN_EMAIL and ADMIN_PASSWORD add a leader. Use an address that's yours, since its mail can reset the password. If no leader can sign in, a new address adds another.
- SMTP is the mail relay's HOST:PORT, and SMTP_LOGIN is user:password@HOST if it needs a login. MAIL_FROM is the sender's address, and SITE_URL is where a mail's links lead.
