// What a leader does to the list of evenings.
import calls { Edit }
import time { Date }
import server/backend { Staff, Tx }
import ../share/dates
import ./access
import ./helsinki
import ./notices
import ./reminders
import ./state { Evening, Remark, State }
import ./valid

pub type EveningCount = Int where 1 <= it <= 40, "Enter a number of evenings from 1 to 40."
pub type WeeksApart = Int where 1 <= it <= 4

pub data Series {
  first: Date,
  count: EveningCount,
  weeks_apart: WeeksApart = 1,
  remark: Remark = "",
}

// Returns how many are new. One that's already listed stays as it is.
export mutation add(_: Staff, edit db: State, edit tx: Tx, series: Series) -> Int {
  check_is_near(series.first, helsinki.date_at(tx.now), field: "first")
  check_follows_records(db, series.first, field: "first")
  var added = 0
  for i in 0..series.count {
    invariant if valid.has_valid_evenings(old db) { valid.has_valid_evenings(db) }
    invariant every it: Date {
      if (old db).evenings.row(it) is none and db.evenings.row(it) is not none {
        db.reminded.row(it) is none
      } else {
        db.evenings.row(it) == (old db).evenings.row(it)
          and identical(db.reminded.row(it), (old db).reminded.row(it))
      }
    }

    date = series.first.plus_days(i * 7 * series.weeks_apart) else panic("it's near today")
    if db.evenings.has(date) { continue }
    db.evenings.insert(date, Evening { remark: series.remark })
    reminders.start_afresh(edit db, date, tx.now)
    added += 1
  }

  if added == 0 {
    fail calls.invalid("That's already in the list.", field: "first")
  }

  added
}

// A mistyped year would otherwise move everyone's forecast.
fn check_is_near(date: Date, today: Date, field: Str) {
  if time.days_between(today, date).abs() > 360 {
    fail calls.invalid("Choose a date within a year of today.", field: field)
  }
}

fn check_follows_records(db: State, date: Date, field: Str) {
  if db.last_recorded() is some(recorded) and date <= recorded {
    message: Text = "Choose a date after {dates.long(recorded)}, which has been recorded."
    fail calls.invalid(message, field: field)
  }
}

// Absences are about dates, so they stay. Its stand-ins lapse, since their date is no longer
// listed.
export mutation move(_: Staff, edit db: State, edit tx: Tx, date: Date, new_date: Date) {
  // The rules would all hold if everything were refused, so this says exactly when it's moved.
  claim succeeds == may_move(old db, date, new_date, helsinki.date_at(tx.now))
  claim if succeeds {
    db.evenings.row(date) is none
      and db.evenings.row(new_date) == (old db).evenings.row(date)
      and every id: Text {
        db.is_reminded(new_date, id) == (old db).is_reminded(date, id)
      }
  }

  claim every other: Date {
    if other != date and other != new_date {
      db.evenings.row(other) == (old db).evenings.row(other)
        and identical(db.reminded.row(other), (old db).reminded.row(other))
    }
  }

  claim identical(db, State {
    ..old db,
    evenings: db.evenings,
    reminders: db.reminders,
    reminded: db.reminded,
  })

  evening = access.evening(db, date)
  if db.readings.has(date) {
    fail calls.invalid("{dates.long(date)} has been recorded, so it can't be moved.")
  }

  today = helsinki.date_at(tx.now)
  if new_date < today {
    fail calls.invalid("Choose today or a later date.", field: "new_date")
  }

  check_is_near(new_date, today, field: "new_date")
  if db.evenings.has(new_date) {
    fail calls.invalid("That's already in the list.", field: "new_date")
  }

  // This only fails if the server's clock has been put back since the record.
  check_follows_records(db, new_date, field: "new_date")

  db.evenings.remove(date)
  db.evenings.insert(new_date, evening)
  reminders.follow_move(edit db, date, new_date, tx.now)
  notices.tell_of_move(db, edit tx, date, new_date, evening.remark)
}

// It's listed and unrecorded. The new date is free, not past, near enough and after every record.
spec fn may_move(db: State, date: Date, new_date: Date, today: Date) -> Bool {
  db.evenings.row(date) is not none
    and db.readings.row(date) is none
    and db.evenings.row(new_date) is none
    and today <= new_date
    and time.days_between(today, new_date).abs() <= 360
    and every recorded: Date {
      if db.readings.row(recorded) is not none { recorded < new_date }
    }
}

export mutation set_remark(_: Staff, edit db: State, date: Date, change: Edit<Remark>) -> Remark {
  remark = change.over(access.evening(db, date).remark)
  db.evenings.put(date, Evening { remark })
  remark
}

// Its absences stay, since they'd still be true if the evening were put back.
export mutation call_off(_: Staff, edit db: State, date: Date) {
  // A leader who isn't refused has called off one evening, and it's the one that they named.
  claim succeeds == ((old db).evenings.row(date) is not none and db.readings.row(date) is none)
  claim if succeeds { db.evenings.row(date) is none }
  claim db.evenings.differs_only_at((old db).evenings, date)
  claim identical(db, State { ..old db, evenings: db.evenings })

  _ = access.evening(db, date)
  if db.readings.has(date) {
    fail calls.invalid("{dates.long(date)} has been recorded, so it can't be called off.")
  }

  db.evenings.remove(date)
}
