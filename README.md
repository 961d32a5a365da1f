# My Lines on Thursday

This is a web app for a Latin circle in Helsinki, whose members take turns at translating aloud. The leader divides a text into passages, lists the evenings, and records where each one stopped. Members reserve passages, and tick the evenings that they'll miss.

From the recent pace, the app forecasts the evening on which each passage will come up. If a member's turn drifts onto an absence, it warns them and suggests someone to swap with. Members can also stand in for each other and keep private notes, and they get a reminder by mail three days before each evening.

## Try it
Start the server from this folder. The two settings add the first leader.

    ADMIN_EMAIL=you@example.com ADMIN_PASSWORD=a-long-password stet run

1. Open http://127.0.0.1:8080, and sign in with that address and password.
2. Follow "Paste a text". Call it Aeneid I, and paste in all of test/aeneid.txt. Set "Lines in a passage" to 5 and "Likely lines an evening" to 10, and press "Start reading this text".
3. Go to "Evenings", press "Add evenings", and then press "Add". That lists the next six Thursdays.
4. Go to "Text", and press "Reserve" beside lines 12–18.
5. Go back to "Evenings", and tick "I'll be away" on the second Thursday.
6. Go to "My lines". Your passage has its evening and a warning, with your own date in place of this one:

       Your lines 12–18
       Likely on Thursday 11 March
       You'll be away on Thursday 11 March.

A swap needs a second member, whom you can invite under "People". People can also join by themselves, and wait to be let in. The server prints each mail instead of sending it, so you'll find the invitation's link there. It saves the circle in the folder data/.

## Limits
- A text has up to 3,000 lines, of up to 1,500 characters each and about 2 MB in all.
- The app can't know who really spoke, so it names an evening's readers from the reservations, absences and stand-ins.
- An unsaved note stays in one browser. It goes if that browser's data is cleared, as when a private window is closed, or if nobody opens it for six months. While another open tab has it in its field, this one only quotes it, with "Continue here".
- No screen shows an unsaved note to anyone else, but it isn't encrypted on the device. So on a shared computer, choose "Sign out", which erases it. A note whose Save hasn't been answered isn't erased, and waits for its author's next sign-in.
- A reminder may be lost if the server dies, or the mail relay hangs up, just as it's handed over.
- A move's mail is given up after three days without a relay. If it's held up while another evening takes the date, it has that evening's remark.
- An open "Move…" dialog moves whichever evening has its date by then.
- Long names and links can run off a phone's screen.

## What's proved and what's tested
The proofs are about the server, and about calls that return. They trust Stet's store to keep its tables, and sign-in to say who is calling.

These are proved of every change to the data, including any kind that's added later:
- A member gets a passage only by reserving a free one, or by a swap that both agreed to, of passages that are unread and haven't changed hands since the offer. No line has two holders.
- A text's records follow one another with no gap or overlap, and evenings are recorded in order.
- Only a leader changes the texts, the evenings and their records. Nobody changes another's absences or notes, or turns their reminders on or off.
- A stand-in volunteered, and hasn't ticked that evening. A line's reader is the one that NOTES.md gives, and stays so until the line leaves its record.

These are proved of what the server does today:
- Reserving, giving back, swapping, standing in, ticking an absence, and recording, moving or calling off an evening each succeed just when NOTES.md allows it, and make the change that was asked for. A call about a turn or a stand-in that has gone, or to accept an offer that has ended, is only tested.
- The forecast on the first screen and the Text screen begins at the first unread line, and follows the text at the recent pace. I'm warned just when it puts a line of mine on a coming evening that I've ticked.
- A swap is suggested just when I'm warned and some swap would do. It puts neither of us on an evening that we'll miss.
- A saved note can only be opened for its owner, and the list of my offers has nobody else's.

These are checked on every change, but aren't proved: only a leader sets someone else's name, someone who has left gets no lines to read, and no evening is recorded before its day.

The code has further claims, such as those about the limit on offers and the steps of sending a reminder. What has no claim is only tested, and that includes:
- the page, and all the mail, including that reminders go and that nobody gets two;
- turning the time into a date and an hour in Helsinki;
- the running orders, the names that are shown, and which of several swaps is suggested;
- that visitors and newcomers see nothing, and that no screen or mail gives away a note, an offer or an email address;
- that the store saves a change, and what a refusal says;
- changes of role, repairing older data, races, stale screens, lost replies and crashes.

## Working on it
    stet run --watch         # takes each edit as you make it, at http://127.0.0.1:8081
    stet test                # needs Node 22.15 or later, and Chromium
    stet prove
    slow/planted_slips.py    # plants each slip in slow/slips.txt, and sees that it's caught
    stet accept              # records the stored types, after they change
    stet release             # writes a release of the server, with the page in it, to out/

NOTES.md has the rules. In the code, start with src/state.stet (the data), src/rules.stet (what a change may do), src/valid.stet (what's always true of the data), src/access.stet (who may see what) and src/forecast.stet. The screens are in site/src/.

## Stet's parts
It uses the starter's look, dialog, toasts, drafts, menus, avatar, icons, relative_time and extra/data_table. It leaves widgets/tabs, since the text's four buttons filter one list and don't switch between panels. The evenings and their running orders are lists and not data tables, since their order is the text's and shouldn't be sorted.

## Putting it online
Stet's pages are experimental, and `stet doc KNOWN.pages` lists their known bugs.

For a hosting service, run `stet release --verify --target x86_64-linux-gnu` and then `stet deploy docker`, which adds a Dockerfile and out/backup. Ship everything in out/, and give it these settings. `stet doc DEPLOY BACKUPS` has the rest.
- HOST=0.0.0.0 serves other machines, and PORT is 8080 by default. HOSTS lists the names that people call it by, separated by commas, such as notes.example.com or a router's nas.lan or nas.fritz.box. The server refuses any other, apart from an address or a local name such as localhost.
- STET_BEHIND_PROXY=https says that a proxy in front of it handles TLS. With no proxy, as on a local network, set it to `none`. Passwords and cookies then travel unencrypted.
- DATA is the folder that it saves in, which has to be on a disk that lasts. After the first start, set DATA_THERE=1, so that it won't start empty if that disk is missing. Back it up with `out/backup --from FOLDER --to NEW_FOLDER`, and never with cp.
- ADMIN_EMAIL and ADMIN_PASSWORD add a leader. Use an address that's yours, since its mail can reset the password. If no leader can sign in, a new address adds another.
- SMTP is the mail relay's HOST:PORT, and SMTP_LOGIN is user:password@HOST if it needs a login. MAIL_FROM is the sender's address, and SITE_URL is where a mail's links lead.
