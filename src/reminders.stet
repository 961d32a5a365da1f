// Decides when members are reminded of an evening. reminder_mail.stet writes and sends the mail.
import json { Json }
import time { Date }
import server/backend { Tx }
import server/jobs
import ./access
import ./helsinki
import ./roles { Role }
import ./state { database, OptOut, Reminded, Round, State }

const days_ahead = 3
const hour = 9

export mutation set_wanted(edit db: State, edit tx: Tx, is_wanted: Bool) {
  claim succeeds == (tx.role >= Role.member.rank())
  claim if succeeds { (db.opt_outs.row(tx.user_id) is none) == is_wanted }

  member = access.acting_member(tx)
  if is_wanted { db.opt_outs.remove(member.id) } else { db.opt_outs.put(member.id, OptOut {}) }
}

pub data Reminder { member_id: Text, date: Date }

pub Reminder is Json { is_saved = true }

pub data Reminders {}

pub Reminders is jobs.Queue {
  name = "reminders"
  Value = Reminder
}

fn is_time_to_remind(date: Date, now: Moment) -> Bool {
  days = time.days_between(helsinki.date_at(now), date)
  0 < days < days_ahead or (days == days_ahead and helsinki.hour_at(now) >= hour)
}

// Runs until the server stops.
pub fn queue_daily() {
  jobs.daily(database, "reminders", helsinki.zone, queue_due, hour: hour)
}

// main calls this too, for the evenings whose time came while it wasn't running.
pub fn queue_due(edit db: State, edit tx: Tx) {
  claim every date: Date {
    if (old db).reminders.row(date) is not none {
      identical(db.reminders.row(date), (old db).reminders.row(date))
    }
  }

  for date in db.evenings.all().keys() {
    if not is_time_to_remind(date, tx.now) or db.reminders.has(date) { continue }
    ids = access.recipients(db, tx)
    db.reminders.insert(date, Round { unsent: Set.of(ids) })
    for id in ids {
      Reminders {}.add(edit tx, id, Reminder { member_id: id, date })
    }
  }
}

// For an evening that has just been listed. Its date may have a row from one that was called off.
pub fn start_afresh(edit db: State, date: Date, now: Moment) {
  db.reminded.remove(date)
  skip_if_late(edit db, date, now)
}

// For an evening that has just been listed on this date, or moved to it.
fn skip_if_late(edit db: State, date: Date, now: Moment) {
  if is_time_to_remind(date, now) { db.reminders.put(date, Round {}) }
}

// It's still the same evening, so those who have had its reminder mustn't get another. The new date
// may have a row from a different evening, which was called off.
pub fn follow_move(edit db: State, date: Date, new_date: Date, now: Moment) {
  db.reminded.put(new_date, db.reminded.get(date) else Reminded {})
  db.reminded.remove(date)
  skip_if_late(edit db, new_date, now)
}

// Older data only says who certainly wasn't reminded. main calls this before it serves anyone.
pub fn fill_in_once(edit db: State) {
  if db.has_reminded { return }
  for (date, round) in db.reminders.all().to_list() {
    ids = db.names.all().keys().filter(id => not round.unsent.has(id))
    db.reminded.put(date, Reminded { members: Map.of(ids, id => (id, date)) })
  }

  db.has_reminded = true
}
