# My Lines on Thursday

A Helsinki Latin circle's sign-up for turns at translating. The leader pastes a text, divides it into passages, lists the evenings, and records where each one stopped. Members reserve passages, keep private notes on them, and tick the evenings that they'll miss. The app forecasts each passage's evening from the recent pace, warns a member whose turn has drifted onto an absence, on screen and by mail, and suggests someone to swap with.

"Already read" names each evening's readers. The app can't know who really spoke, so it goes by reservations and absences: a line's reader is whoever held it when it was recorded, unless they had ticked that evening as missed.

    ADMIN_EMAIL=you@example.com ADMIN_PASSWORD=… stet run --watch    # then open http://127.0.0.1:8081
    stet test       # needs Node 22.15 or later, and Chromium
    stet prove
    stet accept     # records the stored types, after they change
    stet release    # writes a release of the server, with the page in it, to out/

Those two settings add the first leader, whose first screen says what to do next. test/aeneid.txt is a text to try it with. Others are invited, or join with a mailed code and wait to be let in. `stet run` prints the mail. Leaders can make more leaders, and can demote or disable each other.

NOTES.md has the rules. In the code, start with src/state.stet (the data), src/rules.stet (what a change may do), src/access.stet (who may see what) and src/forecast.stet. The screens are in site/src/.

## What's proved and what's tested
Proved for every mutation, including any that's added later:
- A passage goes straight from one member to another only by a swap that one offered and the other accepted. Both passages then change hands, and neither had changed hands since the offer or had a line recorded as read.
- Otherwise a member gets a passage only by reserving a free one, and loses it only by giving it back or to a leader. One that's been read to its end doesn't change hands.
- Only a leader changes the texts, the evenings and their records. Nobody changes another's absences or notes.
- A line's saved reader changes only when a leader records the line, or drops it by correcting or undoing the record. A line that's dropped loses its reader. The one exception is the change that gives older evenings their readers, which can't happen twice. That it leaves none of them out is only tested.
- A line that's recorded gets the holder who was found for it as its reader, unless they had ticked that evening as missed, and otherwise gets none. Whoever is found did hold the line then. That a holder is always found, and turning an evening's readers into its list of names, are only tested.

Proved of the functions that work things out. Reading their inputs from the store, and drawing their answers, are only tested:
- A text's passages cover each line once, in order.
- A forecast begins at the first unread line and follows the text at the pace, with no line skipped or repeated. The pace is the rounded average of the last four evenings that it's given.
- A passage gets a warning just when a line of it is forecast for a coming evening that its holder will miss.
- A suggested swap puts neither member on an evening that's passed or that they'll miss, and if any of the passages that could be asked for would do, one is suggested. Finding those, and which of them comes first, are only tested.
- An open offer is found to have failed only if a passage has been begun or changed hands, or its text has been set aside. That accepting any other then works is only tested.
- Only one function can open a saved note, and only for the owner.

Checked on every change, and tested: a held passage keeps its lines, an evening isn't recorded before its day or called off afterwards, and the first unread line agrees with the records.

Only tested: everything on the page, the mail, who may read what, and what happens in races, on stale screens, and after lost replies and crashes.

## Stet's parts
It uses the starter's look, dialog, toasts, menus, avatar, icons, relative_time and extra/data_table. It leaves widgets/tabs, since the text's four buttons filter one list and don't switch between panels. The evenings and their running orders are lists and not data tables, since their order is the text's and shouldn't be sorted.

## Putting it online
Stet's pages are experimental, and `stet doc KNOWN.pages` lists their known bugs.

For a hosting service, run `stet release --verify --target x86_64-linux-gnu` and then `stet deploy docker`, which adds a Dockerfile and out/backup. Ship everything in out/, and give it these settings. `stet doc DEPLOY BACKUPS` has the rest.
- HOST=0.0.0.0 serves other machines, and PORT is 8080 by default. HOSTS lists the names that people call it by, separated by commas, such as notes.example.com or a router's nas.lan or nas.fritz.box. The server refuses any other, apart from an address or a local name such as localhost.
- STET_BEHIND_PROXY=https says that a proxy in front of it handles TLS. With no proxy, as on a local network, set it to `none`. Passwords and cookies then travel unencrypted.
- DATA is the folder that it saves in, which has to be on a disk that lasts. After the first start, set DATA_THERE=1, so that it won't start empty if that disk is missing. Back it up with `out/backup --from FOLDER --to NEW_FOLDER`, and never with cp.
- ADMIN_EMAIL and ADMIN_PASSWORD add a leader. Use an address that's yours, since its mail can reset the password. If no leader can sign in, a new address adds another.
- SMTP is the mail relay's HOST:PORT, and SMTP_LOGIN is user:password@HOST if it needs a login. MAIL_FROM is the sender's address, and SITE_URL is where a mail's links lead.
