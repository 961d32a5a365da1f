// Writes and sends the mail for each notice, which is about a turn, a swap, standing in or a move.
import time { Date }
import server/jobs { Queue }
import server/mail
import ../share/dates
import ../share/span { Span }
import ./access
import ./account
import ./circle
import ./helsinki
import ./letters { Letter }
import ./mail_settings { Mailer }
import ./notices { Notice, Notices }
import ./state { database, State }
import ./swaps

// Runs until the server stops. account_mail.stet logs what's wrong with the settings.
pub fn send_all() {
  (mailer, site_url) = mail_settings.mailer_and_site_url() catch _ { return }
  Notices {}.run_calls(database, :one_peer, job => send(mailer, site_url, job))
}

// If this fails, it's called again later.
fn send(mailer: Mailer, site_url: Href, job: jobs.Job<Notice>) {
  member = database.members().get(job.value.member_id) else return
  if access.recipient(member) is none { return }
  letter = compose(database.state(), job.value, Clock.now()) else return
  message = letters.mail_for(mailer, site_url, member.name, letter)
  with mail.Transport = mailer.relay { jobs.require_sent(mail.try_send("", message)) }
}

// This is none if the notice has been overtaken by events.
fn compose(db: State, notice: Notice, now: Moment) -> Letter? {
  match notice.news {
    :drifted(turn) => drift_letter(db, turn, now)
    :offered(id) => offer_letter(db, id)
    :answered(id) => answer_letter(db, id)
    :stood_down(date, work_id, first, last, holder) => {
      is_back = db.stand_ins.get((date, work_id, first))?.member == notice.member_id
      if is_back or date < helsinki.date_at(now) { return none }
      stand_down_letter(db, date, work_id, Span { first, last }, holder)
    }
    :moved(date, new_date, remark) => move_letter(db, date, new_date, remark)
  }
}

fn drift_letter(db: State, number: Int, now: Moment) -> Letter? {
  shared = try circle.load(db, now)
  turn = try shared.turns.values().first_where(it => it.number == number)
  missed = shared.clashes(turn.lines, turn.holder).map(date => dates.long(date))
  if missed.is_empty() { return none }
  Letter {
    subject: "Your turn has moved to an evening that you'll miss",
    text: "The circle is now likely to read your {turn.lines.words()} of {shared.work.title} on {missed.join(" and ")}, when you'll be away. You can ask for a swap here:",
  }
}

fn offer_letter(db: State, id: Str) -> Letter? {
  swap = try db.swaps.get(id)
  if swap.status is not :open or swaps.obstacle(db, swap) is not none { return none }
  name = account.name_of(db, swap.offered.holder)
  Letter {
    subject: "Would you swap your {swap.wanted.lines.words()}?",
    text: "{name} offers you {swap.offered.lines.words()} for your {swap.wanted.lines.words()}. You can see both evenings, and answer, here:",
  }
}

fn answer_letter(db: State, id: Str) -> Letter? {
  swap = try db.swaps.get(id)
  (name, status) = (account.name_of(db, swap.wanted.holder), swap.status.name)
  Letter {
    subject: "Your swap has been {status}",
    text: "{name} has {status} your offer of {swap.offered.lines.words()} for {swap.wanted.lines.words()}. Your turns are here:",
  }
}

fn stand_down_letter(db: State, date: Date, work_id: Int, lines: Span, holder: Str) -> Letter {
  work = db.works.get(work_id) else panic("works are never removed")
  (day, name) = (dates.long(date), account.name_of(db, holder))
  Letter {
    subject: "You're no longer standing in for {lines.words()} on {day}",
    text: "You're no longer standing in for {name} on {day}, in {lines.words()} of {work.title}. You can see how things stand here:",
  }
}

// Every move gets its mail, and those that were held up can arrive in any order.
fn move_letter(db: State, date: Date, new_date: Date, remark_then: Str) -> Letter {
  subject: Text = "{dates.long(date)} has moved to {dates.long(new_date)}"
  evening = db.evenings.get(new_date)
  remark = evening?.remark else Text(remark_then)
  var text: Text = "{subject}."
  if not remark.is_empty() { text.add("\n{remark}") }
  text.add("\n\nTick it if you'll be away.")
  if evening is none { text.add("\n\nIt has since been moved again or called off.") }
  Letter { subject, text }
}
