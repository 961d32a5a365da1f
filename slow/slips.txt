Page: someone else's offer hides my suggestion
site/src/turn_card.stet
- helpful.any(it => it.is_mine)
+ not helpful.is_empty()
stet test src/partners.tests

Server: the best pace is the best of all evenings, and not of the last four
src/circle.stet
- forecast.recent(sizes).max()
+ sizes.max()
stet test src/programme.tests

Page: a passage that has been read can be given back
site/src/passage_parts.stet
- if passage.progress is :read { return }
+ if passage.lines.first == 0 { return }
stet test src/programme.tests

Page: a holder's absence shows only to those who are away too
site/src/passage_parts.stet
- if holder.is_away {
+ if not passage.my_clashes.is_empty() {
stet test src/programme.tests

Page: tonight's passages are overdue
site/src/passage_parts.stet
- if last < today {
+ if last <= today {
stet test src/programme.tests

Proof: the pace comes from every text's records
src/calendar.stet
- record.reading.work_id == work_id
+ record.reading.work_id <= work_id
stet prove src/circle.stet Outlook.new

Proof: the forecast uses an evening that has been recorded
src/calendar.stet
- .filter(((date, _)) => not db.readings.has(date))
+ .filter(((date, _)) => db.last_recorded() == date or not db.readings.has(date))
stet prove src/calendar.stet

Proof: a passage has its holder's warnings in place of mine
src/circle.stet
- my_clashes: @clashes(lines, viewer_id),
+ my_clashes: @clashes(lines, @turns.get(lines.first)?.holder else Text(viewer_id)),
stet prove src/circle.stet Circle.passage

Proof: a turn that has been begun is left off my first screen
src/circle.stet
- @work.progress(turn.lines) is not :read)
+ @work.progress(turn.lines) is :unread)
stet prove src/circle.stet Circle.turns_to_come

Proof: a passage that has been begun is suggested
src/partners.stet
- and shared.work.progress(theirs.lines) is :unread
+ and shared.work.progress(theirs.lines) is not :read
stet prove src/partners.stet askable

Proof: the rest of a passage can't be reserved
src/turns.stet
- if work.progress(lines) is :read {
+ if work.progress(lines) is not :unread {
stet prove src/turns.stet reserve

Proof: an offer that was withdrawn can't be made again
src/swaps.stet
- :declined if has_same_terms =>
+ :declined | :withdrawn if has_same_terms =>
stet prove src/swaps.stet earlier_offer

Proof: a leader can't accept a swap
src/access.stet
- if swap.wanted.holder != caller.id {
+ if swap.wanted.holder != caller.id or caller.is_leader {
stet prove src/swaps.stet accept

Proof: a passage's first line has no holder
src/state.stet
- .through((work_id, line))
+ .before((work_id, line))
stet prove src/state.stet State.turn_with

Proof: a break can be taken from the end of a held passage
src/texts.stet
- turn.lines.has(line - 1) or turn.lines.has(line)
+ turn.lines.has(line)
stet prove

Proof: an earlier record can be corrected
src/readings.stet
- if db.last_recorded() != date {
+ if db.last_recorded() is none {
stet prove

Proof: the text is withheld once Ann has a note
src/reader.stet
- text_for(db, access.member(user), now)
+ if db.notes.has(("ann", 1, 1)) { none } else { text_for(db, access.member(user), now) }
stet prove

Proof: a refusal says that Ann has a note
src/access.stet
- calendar.load(db, now)
+ if db.notes.has(("ann", 1, 1)) { fail calls.invalid("Ann has a note.") }; calendar.load(db, now)
stet prove src/privacy.stet note_changes_no_reply

Leak: a passage's screen is refused if anyone else has a note
src/study.stet
- var latin = List<Line>(), notes
+ if db.notes.size() > written.size { fail calls.invalid("Someone has a note.") }; var latin = List<Line>(), notes
stet test src/notes.tests --only nobody

Leak: a passage that's on offer can't be asked for
src/partners.stet
- and swaps.earlier_offer(db, earlier, mine, theirs) is none
+ and swaps.earlier_offer(db, earlier, mine, theirs) is none and db.swaps.all().values().all(it => it.offered != theirs)
stet test src/offers.tests --only anything

Race: two are told that they've reserved one passage
src/turns.stet
- if turn.holder == member.id { return }
+ if turn.holder == member.id or turn.number == db.last_turn { return }
stet test src/races.tests

Server: the running order doesn't mark my own absence
src/programme.stet
- meeting.away.has(turn.holder),
+ meeting.away.has(turn.holder) and turn.holder != member.id,
stet test src/programme.tests

Server: tonight's evening can't be recorded from the screen
src/programme.stet
- stint.date > shared.calendar.today
+ stint.date >= shared.calendar.today
stet test src/home.tests

Server: tonight isn't the next evening
src/home.stet
- meeting.date >= today
+ meeting.date > today
stet test src/home.tests

Server: a sooner date may have passed
src/circle.stet
- .first_where(date => date >= @calendar.today)
+ .first()
stet test src/home.tests

Server: a text's offers show once it has been set aside
src/offers.stet
- if swap.offered.work_id != shared.work_id { continue }
+ if swap.offered.work_id > shared.work_id { continue }
stet test src/offers.tests --only aside

Server: a suggestion always says that it helps them too
src/partners.stet
- helps_them: not shared.clashes(theirs.lines, theirs.holder).is_empty(),
+ helps_them: true,
stet test src/partners.tests

Mail: none when an earlier text is taken up
src/notices.stet
- before.current_work != after.current_work
+ before.current_work < after.current_work
stet test src/notice_mail.tests

Mail: none for a second clash of the same turn
src/notices.stet
- .any(date => not known.has(date))
+ .any(_ => known.is_empty())
stet test src/notice_mail.tests

Mail: it goes to someone who has left
src/notice_mail.stet
- if access.recipient(member) is none { return }
+ if access.recipient(member) is none and not member.disabled { return }
stet test src/notice_mail.tests

Mail: an offer that has failed is still sent
src/notice_mail.stet
- or swaps.obstacle(db, swap) is not none {
+ or swaps.obstacle(db, swap) == "" {
stet test src/notice_mail.tests

Page: my turn tonight is overdue
site/src/turn_card.stet
- if date < today { return "Was due on
+ if date <= today { return "Was due on
stet test src/home.tests

Page: I can't tick tonight as missed
site/src/evening_card.stet
- if agenda.date >= today { <AwayBox
+ if agenda.date > today { <AwayBox
stet test src/programme.tests

Page: a passage that has been begun offers a swap
site/src/turn_card.stet
- if @passage.progress is :unread {
+ if @passage.progress is not :read {
stet test src/home.tests

Page: every record offers a correction
site/src/past_evenings.stet
- if is_leader and i == 0 {
+ if is_leader and i >= 0 {
stet test src/programme.tests

Server: a series may begin on the day that was last recorded
src/evenings.stet
- date <= recorded
+ date < recorded
stet test src/readings.tests

Server: a series may begin years ago
src/evenings.stet
- date).abs() > 360
+ date) > 360
stet test src/evenings.tests

Server: listing an evening again replaces its remark
src/evenings.stet
- if db.evenings.has(date) { continue }
+ if db.evenings.has(date) { db.evenings.put(date, Evening { remark: series.remark }); continue }
stet test src/programme.tests

Server: a correction from a stale screen is dropped without a word
src/readings.stet
- last_line = change.over(was)
+ last_line = change.over(was) catch _ { was }
stet test src/readings.tests

Server: the nearest turn is the earliest
src/partners.stet
- (theirs.lines.first - mine.lines.first).abs(),
+ theirs.lines.first - mine.lines.first,
stet test src/partners.tests

Server: I can list whom someone else could ask
src/partners.stet
- it.number == number and it.holder == member.id
+ it.number == number
stet test src/partners.tests

Server: the pace card has other texts' evenings
src/programme.stet
- records = shared.calendar.records_of(shared.work_id)
+ records = copy shared.calendar.records
stet test src/programme.tests

Server: a past evening has the title of the text in hand
src/programme.stet
- access.work(db, member, work_id) else
+ access.work(db, member, db.current_work) else
stet test src/programme.tests

Server: the latest outcomes are dropped, and not the oldest
src/offers.stet
- offers.ended.truncate(max_ended)
+ while offers.ended.size > max_ended { _ = offers.ended.remove(0) }
stet test src/offers.tests --only latest

Server: a note is shown with the same line of another text
src/study.stet
- place = (work_id, Int(number))
+ place = (shared.work_id, Int(number))
stet test src/notes.tests --only outlast

Mail: taking up a text trusts the warnings of the other
src/notices.stet
- earlier is some(it) and it.work_id == shared.work_id
+ earlier is some(it)
stet test src/notice_mail.tests

Mail: a change of the leader's guess sends no mail
src/notices.stet
- after.works.all_changes(before.works, (_, _, _) => false)
+ after.readings.all_changes(before.readings, (_, _, _) => false)
stet test src/notice_mail.tests

Server: the last line can't be a passage of its own
src/texts.stet
- if not (lines.first < line <= lines.last) {
+ if not (lines.first < line < lines.last) {
stet test src/turns.tests

Proof: an undo leaves a passage with someone who has left
src/readings.stet
- db.works.put(reading.work_id, Work { ..work, first_unread: reading.lines.first })
+ db.works.put(reading.work_id, Work { ..work, first_unread: reading.lines.first }); if reading.work_id > 1 { return }
stet prove src/readings.stet undo

Proof: giving a passage back frees the next one too
src/turns.stet
- check_not_read(access.work_in_hand(db, turn.work_id), turn.lines)
+ check_not_read(access.work_in_hand(db, turn.work_id), turn.lines); db.turns.remove((turn.work_id, turn.lines.last + 1))
stet prove src/turns.stet give_back

Mail: the one who accepts a swap is mailed a warning that was on the offer
src/notices.stet
- turn.holder == caller_id or before
+ before
stet test src/notice_mail.tests --thorough --only doing

Page: I'm pointed to an offer of an evening that I'll miss
site/src/turn_card.stet
- helpful.first_where(it => not it.is_mine)
+ offers.first()
stet test src/partners.tests --only whoever

Proof: a change of text calls off tonight's evening
src/texts.stet
- date < today and
+ date <= today and
stet prove src/texts.stet idle

Proof: taking up a finished text calls evenings off
src/texts.stet
- if not work.is_finished() { call_off_idle
+ if work.lines_read() >= 0 { call_off_idle
stet prove src/texts.stet take_up

Server: an offer counts towards its day in UTC
src/state.stet
- helsinki.date_at(swap.offered_at)
+ time.date(swap.offered_at)
stet test src/daily_limit.tests

Server: an offer counts against the member who was asked
src/state.stet
- @asker_and_day.add((swap.offered.holder,
+ @asker_and_day.add((swap.wanted.holder,
stet test src/daily_limit.tests

Server: an offer can be withdrawn once the other's passage has changed hands
src/offers.stet
- and db.turns.get(swap.wanted.place()) == swap.wanted
+ and db.turns.has(swap.wanted.place())
stet test src/offers.tests --thorough --only undo

Server: a start frees a leaver's passage before its readers are filled in
src/older_data.stet
- (db, _) => who_read.fill_in_once(edit db))
+ (db, tx) => turns.free_from_leavers(edit db, tx)); database.change(rules.no_caller(), (db, _) => who_read.fill_in_once(edit db))
stet test src/older_data.tests --only start

Proof: a corrected line can be one character too long
src/texts.stet
- latin.char_count() > pasted.max_line_length
+ latin.char_count() > pasted.max_line_length + 1
stet prove src/texts.stet correct_line

Proof: nobody can stand in on the evening's own day
src/stand_ins.stet
- date < shared.calendar.today
+ date <= shared.calendar.today
stet prove src/stand_ins.stet volunteer

Proof: a stand-in outlasts a swap
src/stand_ins.stet
- db.turns.get((work_id, first)) != stand_in.turn
+ not db.turns.has((work_id, first))
stet prove src/stand_ins.stet end_lapsed

Server: a stand-in who accepts the swap that ends it is mailed
src/notices.stet
- or was.member == tx.user_id
+ or was.member == ""
stet test --thorough src/stand_in_model.tests

Server: a stand-in's card stays once the evening is recorded
src/state.stet
- not @readings.has(date)
+ @evenings.has(date)
stet test --thorough src/stand_in_model.tests

Server: a reminder that the relay deferred is lost
src/reminder_mail.stet
- if is_marked and verdict is
+ if not is_marked and verdict is
stet test src/reminder_mail.tests

Server: a reminder isn't saved as sent
src/reminder_mail.stet
- == letter and mark_sent(reminder)
+ == letter or mark_sent(reminder)
stet test src/reminder_mail.tests

Server: tonight's evening counts as waiting for its record
src/reminder_mail.stet
- it.date < today
+ it.date <= today
stet test src/reminders.tests

Server: an evening that's listed late is reminded of the next morning
src/reminders.stet
- if is_time_to_remind(date, now) { db
+ if is_time_to_remind(date, now - 24h) { db
stet test src/reminders.tests

Server: a reminder is sent as it was before the relay was slow
src/reminder_mail.stet
- present_letter(reminder) == letter and
+ present_letter(reminder) is not none and
stet test src/reminder_mail.tests

Proof: an evening can't be moved to today
src/evenings.stet
- if new_date < today {
+ if new_date <= today {
stet prove src/evenings.stet move

Proof: a moved evening loses its remark
src/evenings.stet
- db.evenings.insert(new_date, evening)
+ db.evenings.insert(new_date, Evening { remark: "" })
stet prove src/evenings.stet move

Server: a moved evening forgets who has had its reminder
src/reminders.stet
- db.reminded.put(new_date, db.reminded.get(date) else Reminded {})
+ db.reminded.put(new_date, db.reminded.get(new_date) else Reminded {})
stet test --thorough src/moving_model.tests

Server: a reminder that's deferred as its evening moves counts as sent
src/reminders.stet
- reminded.members.get(reminder.member_id) != reminder.date
+ reminded.members.is_empty() or date != reminder.date
stet test src/reminder_mail.tests

Server: an older release's reminders are forgotten
src/reminders.stet
- id => not round.unsent.has(id)
+ id => round.unsent.has(id)
stet test src/older_data.tests

Server: the leader is mailed their own move
src/notices.stet
- if id != tx.user_id {
+ if id != "" {
stet test src/moving.tests

Page: an unsaved note is only found at the address where it was typed
site/src/study_screen.stet
- "/notes/{work_id}/{line}"
+ "notes/{work_id}/{line}"
stet test src/unsaved_notes.tests

Page: signing out leaves an unsaved note on the device
site/src/layout.stet
- for draft in copy drafts.all {
+ for draft in drafts.on_other_screens() {
stet test src/unsaved_notes.tests

Page: an offer that wouldn't help hides my suggestion
site/src/turn_card.stet
- helpful.any(it => it.is_mine)
+ offers.any(it => it.is_mine and it.get.my_clashes.size < it.get.dates.size)
stet test --thorough src/partners.tests --only advice

Proof: a later text's record can be undone once an earlier one is taken up
src/readings.stet
- if reading.work_id != db.current_work {
+ if reading.work_id < db.current_work {
stet prove

Proof: a new evening takes over another's list of those reminded
src/reminders.stet
- skip_if_late(edit db, date, now)
+ skip_if_late(edit db, date, now); db.reminded.put(date, db.reminded.get(helsinki.date_at(now)) else Reminded {})
stet prove
