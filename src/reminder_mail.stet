// Writes each member's reminder from what their screens show, and sends it once at most.
import time { Date }
import server/jobs { Queue }
import server/mail
import server/rules
import ../share/dates
import ./access { Member }
import ./calendar { Meeting }
import ./circle { Circle }
import ./helsinki
import ./letters { Letter }
import ./mail_settings { Mailer }
import ./programme
import ./reminders { Reminder, Reminders }
import ./state { database, State }

// Runs until the server stops. account_mail.stet logs what's wrong with the settings.
pub fn send_all() {
  (mailer, site_url) = mail_settings.mailer_and_site_url() catch _ { return }
  Reminders {}.run_calls(database, :one_peer, job => send(mailer, site_url, job.value))
}

// If this fails or is cut short, it's called again later. So the reminder is saved as sent just
// before the relay can take it, and that's only undone if the relay certainly hasn't.
fn send(mailer: Mailer, site_url: Href, reminder: Reminder) {
  claim mail.try_send_smtp_if.calls.size <= 1
  claim before mark_unsent(_) {
    mark_sent(reminder) returned true
      and any mail.try_send_smtp_if returned it { it is :retry(_) | :busy(_) }
  }

  account = database.members().get(reminder.member_id) else return
  letter = present_letter(reminder) else return
  var is_marked = false
  verdict = mail.try_send_smtp_if(
    mailer.relay,
    "",
    letters.mail_for(mailer, site_url, account.name, letter),
    confirm: () => {
      claim if succeeds and result { mark_sent(reminder) returned true }

      // The relay may have been slow.
      is_marked = present_letter(reminder) == letter and mark_sent(reminder)
      is_marked
    },
  )

  if is_marked and verdict is :retry(_) | :busy(_) { mark_unsent(reminder) }
  jobs.require_sent(verdict)
}

fn present_letter(reminder: Reminder) -> Letter? {
  member = try access.recipient(database.members().get(reminder.member_id))
  compose(database.state(), member, reminder.date, Clock.now())
}

fn mark_sent(reminder: Reminder) -> Bool {
  database.change(rules.no_caller(), (db, _) => reminders.save_as_sent(edit db, reminder))
}

fn mark_unsent(reminder: Reminder) {
  database.change(rules.no_caller(), (db, _) => reminders.save_as_unsent(edit db, reminder))
}

// This is none if they aren't to be reminded, or there's nothing to tell them.
fn compose(db: State, member: Member, date: Date, now: Moment) -> Letter? {
  claim if result is not none {
    reminders.is_unsent(db, date, member.id)
      and db.opt_outs.row(member.id) is none
      and db.absences.row((date, member.id)) is none
      and helsinki.date_at(now) < date
  }

  if not reminders.is_owed(db, date, member.id) or db.opt_outs.has(member.id) { return none }
  shared = try access.shared_circle(db, member, now)
  (today, meetings) = (shared.calendar.today, shared.calendar.meetings)
  meeting = try meetings.first_where(it => it.date == date)
  if date <= today or meeting.away.has(member.id) { return none }
  sections = sections_for(db, member, shared, meeting)
  if sections.is_empty() { return none }

  var heading: Text = "{shared.work.title}, {dates.long(date)}"
  if not meeting.remark.is_empty() { heading.add("\n{meeting.remark}") }
  var paragraphs: List<Text> = [heading, sections.join("\n")]
  if meetings.first_where(it => it.date < today) is some(waiting) {
    paragraphs.push("{dates.long(waiting.date)} hasn't been recorded yet, so this may change.")
  }

  Letter { subject: "Your lines on {dates.long(date)}", text: paragraphs.join("\n\n") }
}

// Each is a line such as "Your lines: 11–15, 21–22".
fn sections_for(db: State, member: Member, shared: Circle, meeting: Meeting) -> List<Text> {
  var mine = List<Text>(), standing_in = List<Text>(), uncovered = List<Text>()
  for slot in programme.agenda(db, member, shared, meeting).slots {
    lines = slot.lines.numbers()
    match (slot.passage.holder, slot.stand_in) {
      (none, _) => uncovered.push(lines)
      (some(holder), some(it)) => if it.is_me { standing_in.push("{lines} for {holder.name}") }
      (some(holder), none) if holder.is_me => mine.push(lines)
      (some(_), none) => if slot.is_holder_away { uncovered.push(lines) }
    }
  }

  // A passage only has this date if it's before any that it's forecast for.
  possible = shared.turns_to_come(member.id)
    .filter(turn => shared.passage(turn.lines, member.id).as_early_as == meeting.date)
    .map(turn => turn.lines.numbers())
  [
    section("Your lines", mine),
    section("Standing in", standing_in),
    section("May come up", possible),
    section("No reader yet", uncovered),
  ].filter(it => not it.is_empty())
}

fn section(title: Str, entries: [Text]) -> Text {
  if entries.is_empty() { "" } else { "{title}: {entries.join(", ")}" }
}
