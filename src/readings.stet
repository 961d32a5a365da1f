// Recording where reading stopped. Each evening begins where the one before it ended, so they're
// recorded in order, and only the latest record can be corrected or undone.
import calls { Edit, Seen }
import time { Date }
import server/backend { Staff, Tx }
import ../share/dates
import ../share/span { LineNumber, Span }
import ./access
import ./helsinki
import ./state { Reading, State, Work }
import ./turns
import ./valid
import ./who_read

// `last_line` is the last one that was read.
export mutation record(
  _: Staff,
  edit db: State,
  edit tx: Tx,
  work_id: Int,
  date: Date,
  last_line: LineNumber,
) {
  // The rules would all hold if everything were refused, so this says exactly when it's saved.
  claim succeeds
    == (work_id == (old db).current_work
      and is_due(old db, date, helsinki.date_at(tx.now))
      and (old db).works.row(work_id) is some(text)
      and text.first_unread <= last_line <= text.division.lines.last)
  claim if succeeds {
    valid.recorded(db, work_id, date)?.last == last_line
      and db.works.row(work_id)?.first_unread == last_line + 1
  }

  claim identical(db.turns, (old db).turns)

  _ = access.evening(db, date)
  work = access.work_in_hand(db, work_id)
  check_is_due(db, date, helsinki.date_at(tx.now))
  if work.is_finished() {
    fail calls.invalid("{work.title} has already been read to its end.")
  }

  save(edit db, date, work_id, work, lines_read(work, work.first_unread, last_line))
  who_read.update(edit db, date, work.first_unread, last_line)
}

export mutation correct(
  _: Staff,
  edit db: State,
  edit tx: Tx,
  date: Date,
  change: Edit<LineNumber>,
) -> LineNumber {
  claim if succeeds { turns.are_freed_from_leavers(old db, db, tx) }

  (reading, work) = latest(db, date)
  was = reading.lines.last
  last_line = change.over(was)
  save(edit db, date, reading.work_id, work, lines_read(work, reading.lines.first, last_line))
  who_read.update(edit db, date, min(was, last_line) + 1, max(was, last_line))
  turns.free_from_leavers(edit db, tx)
  last_line
}

export mutation undo(_: Staff, edit db: State, edit tx: Tx, date: Date, seen: Seen<Span>) {
  claim if succeeds { turns.are_freed_from_leavers(old db, db, tx) }
  claim if succeeds and valid.has_valid_records(old db) { valid.has_valid_records(db) }

  (reading, work) = latest(db, date)
  seen.check_unchanged(reading.lines)

  // With no record, the evening would count towards the text in hand.
  if reading.work_id != db.current_work {
    fail calls.invalid(
      "{work.title} has been set aside. Correct this record, or take that text up first."
    )
  }

  db.readings.remove(date)
  who_read.update(edit db, date, reading.lines.first, reading.lines.last)
  db.works.put(reading.work_id, Work { ..work, first_unread: reading.lines.first })
  turns.free_from_leavers(edit db, tx)
}

fn save(edit db: State, date: Date, work_id: Int, work: Work, lines: Span) {
  // The rules' proofs need to know this much.
  claim if valid.has_valid_records(old db) and is_next(old db, date, work_id, work, lines) {
    valid.has_valid_records(db)
  }

  db.readings.put(date, Reading { work_id, lines })
  db.works.put(work_id, Work { ..work, first_unread: lines.last + 1 })

  prove every line in lines.first..=lines.last { valid.is_recorded(db, work_id, line) }
  prove every id: Int {
    every line: Int {
      is_replaced = valid.recorded(old db, id, date) is some(was) and was.has(line)
      if valid.is_recorded(old db, id, line) and not is_replaced { valid.is_recorded(db, id, line) }
    }
  }

  prove if valid.has_valid_records(old db) and is_next(old db, date, work_id, work, lines) {
    valid.are_in_sequence(db, work_id, work.division.lines.first, lines.last + 1)
  }
}

// No later evening is recorded, and the lines begin where this one began or has to begin.
spec fn is_next(db: State, date: Date, work_id: Int, work: Work, lines: Span) -> Bool {
  identical(db.works.row(work_id), some(work))
    and (every later: Date {
      if later > date { db.readings.row(later) is none }
    })
    and match db.readings.row(date) {
      none => lines.first == work.first_unread
      some(was) => was.work_id == work_id and lines.first == was.lines.first
    }
}

fn check_is_due(db: State, date: Date, today: Date) {
  require db.evenings.has(date)
  claim succeeds == is_due(db, date, today)

  if db.readings.has(date) {
    fail calls.invalid("{dates.long(date)} has already been recorded.")
  }

  if date > today { fail calls.invalid("{dates.long(date)} hasn't come yet.") }
  if db.evenings.all().keys().first_where(it => it < date and not db.readings.has(it))
      is some(missed) {
    fail calls.invalid("First record {dates.long(missed)}, or call it off.")
  }
}

// It's the first listed evening that has no record, and its day has come.
spec fn is_due(db: State, date: Date, today: Date) -> Bool {
  db.evenings.row(date) is not none
    and db.readings.row(date) is none
    and date <= today
    and every earlier: Date {
      if earlier < date and db.evenings.row(earlier) is not none {
        db.readings.row(earlier) is not none
      }
    }
}

fn lines_read(work: Work, first: Int, last: LineNumber) -> Span {
  end = work.division.lines.last
  if last > end { fail calls.invalid("The text ends at line {end}.") }
  if last < first {
    fail calls.invalid("That evening began at line {first}. If nothing was read, call it off.")
  }

  Span { first, last }
}

fn latest(db: State, date: Date) -> (Reading, Work) {
  _ = access.evening(db, date)
  reading = db.readings.get(date) else fail calls.invalid("That record has been undone.")
  if db.last_recorded() != date {
    fail calls.invalid("A later evening has been recorded since. Undo that one first.")
  }

  (reading, db.works.get(reading.work_id) else panic("works are never removed"))
}
