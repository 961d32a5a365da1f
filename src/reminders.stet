// Decides who is owed a reminder of an evening, and when. reminder_mail.stet writes and sends it.
//
// Two tables keep track of that, and only this file writes them.
// - `State.reminders` has a Round for each date whose time for reminders has come. It stays with
//   the date, so that a date's reminders begin only once.
// - `State.reminded` has those who may have had each evening's reminder. It moves with the evening,
//   so that nobody gets a second.
//
// A member is owed a reminder while they're in the date's round, and not among the reminded of the
// evening that's on that date. Sending it takes them from the one to the other. A moved evening's
// new round begins with everyone, so after a move they can be in both.
import json { Json }
import time { Date }
import server/backend { Tx }
import server/jobs
import ./access
import ./helsinki
import ./roles { Role }
import ./state { database, OptOut, Reminded, Round, State }

const days_ahead = 3
const hour = 9

export mutation set_wanted(edit db: State, edit tx: Tx, is_wanted: Bool) {
  claim succeeds == (tx.role >= Role.member.rank())
  claim if succeeds { (db.opt_outs.row(tx.user_id) is none) == is_wanted }

  member = access.acting_member(tx)
  if is_wanted { db.opt_outs.remove(member.id) } else { db.opt_outs.put(member.id, OptOut {}) }
}

pub data Reminder { member_id: Text, date: Date }

pub Reminder is Json { is_saved = true }

pub data Reminders {}

pub Reminders is jobs.Queue {
  name = "reminders"
  Value = Reminder
}

// ## Beginning a round

fn is_time_to_remind(date: Date, now: Moment) -> Bool {
  days = time.days_between(helsinki.date_at(now), date)
  0 < days < days_ahead or (days == days_ahead and helsinki.hour_at(now) >= hour)
}

// Runs until the server stops.
pub fn queue_daily() {
  jobs.daily(database, "reminders", helsinki.zone, queue_due, hour: hour)
}

// main calls this too, for the evenings whose time came while it wasn't running.
pub fn queue_due(edit db: State, edit tx: Tx) {
  claim every date: Date {
    if (old db).reminders.row(date) is not none {
      identical(db.reminders.row(date), (old db).reminders.row(date))
    }
  }

  for date in db.evenings.all().keys() {
    if not is_time_to_remind(date, tx.now) or db.reminders.has(date) { continue }
    ids = access.recipients(db, tx)
    db.reminders.insert(date, Round { unsent: Set.of(ids) })
    for id in ids {
      Reminders {}.add(edit tx, id, Reminder { member_id: id, date })
    }
  }
}

// ## Sending one

pub fn is_owed(db: State, date: Date, member_id: Text) -> Bool {
  claim result == is_unsent(db, date, member_id)

  round = db.reminders.get(date) else return false
  round.unsent.has(member_id) and db.evenings.has(date) and not db.is_reminded(date, member_id)
}

// They haven't had this evening's reminder, on this date or on any that it has been moved from.
pub spec fn is_unsent(db: State, date: Date, member_id: Text) -> Bool {
  db.evenings.row(date) is not none
    and not db.is_reminded(date, member_id)
    and db.reminders.row(date) is some(round)
    and round.unsent.has(member_id)
}

// Returns false if it's no longer owed, as when the evening has moved since the letter was written.
pub fn save_as_sent(edit db: State, reminder: Reminder) -> Bool {
  claim result == is_unsent(old db, reminder.date, reminder.member_id)
  claim every date: Date {
    every id: Text {
      is_unsent(db, date, id)
        == (is_unsent(old db, date, id) and (date, id) != (reminder.date, reminder.member_id))
    }
  }

  claim if result { db.is_reminded(reminder.date, reminder.member_id) }
  claim every date: Date {
    every id: Text {
      if (old db).is_reminded(date, id) { db.is_reminded(date, id) }
    }
  }

  if not is_owed(db, reminder.date, reminder.member_id) { return false }
  _ = db.reminders.update(reminder.date, round => _ = round.unsent.swap_remove(reminder.member_id))
  var reminded = db.reminded.get(reminder.date) else Reminded {}
  reminded.members[reminder.member_id] = reminder.date
  db.reminded.put(reminder.date, reminded)
  true
}

// Undoes `save_as_sent`, once the relay has said that it didn't take the mail. While it was
// answering, the evening may have moved, and another may have taken its date.
pub fn save_as_unsent(edit db: State, reminder: Reminder) {
  return_to_round(edit db, reminder)
  remove_from_reminded(edit db, reminder)
}

// If the evening has moved, they're no longer among the reminded on this date. They then wait for
// its new date's round, since this one would remind them of whatever evening came here next.
fn return_to_round(edit db: State, reminder: Reminder) {
  if not db.is_reminded(reminder.date, reminder.member_id) { return }
  _ = db.reminders.update(reminder.date, round => round.unsent.add(reminder.member_id))
}

// Nothing says where an evening has moved to, so this looks at every evening's row. The right one
// has the member with the date that this reminder gave.
fn remove_from_reminded(edit db: State, reminder: Reminder) {
  for (date, reminded) in db.reminded.all().to_list() {
    if reminded.members.get(reminder.member_id) != reminder.date { continue }
    _ = db.reminded.update(date, it => _ = it.members.swap_remove(reminder.member_id))
  }
}

// ## When an evening is listed or moved

// For an evening that has just been listed. Its date may have a row from one that was called off.
pub fn start_afresh(edit db: State, date: Date, now: Moment) {
  db.reminded.remove(date)
  skip_if_late(edit db, date, now)
}

// It's still the same evening, so those who have had its reminder mustn't get another. The new date
// may have a row from a different evening, which was called off.
pub fn follow_move(edit db: State, date: Date, new_date: Date, now: Moment) {
  db.reminded.put(new_date, db.reminded.get(date) else Reminded {})
  db.reminded.remove(date)
  skip_if_late(edit db, new_date, now)
}

// An empty round keeps `queue_due` from beginning one, and ends any that the date already had.
fn skip_if_late(edit db: State, date: Date, now: Moment) {
  if is_time_to_remind(date, now) { db.reminders.put(date, Round {}) }
}

// ## Older data

// Older data only says who certainly wasn't reminded.
pub fn fill_in_once(edit db: State) {
  if db.has_reminded { return }
  for (date, round) in db.reminders.all().to_list() {
    ids = db.names.all().keys().filter(id => not round.unsent.has(id))
    db.reminded.put(date, Reminded { members: Map.of(ids, id => (id, date)) })
  }

  db.has_reminded = true
}
