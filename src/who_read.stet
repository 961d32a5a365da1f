// Who read each line. It's saved when the line is recorded, since a passage that has only been
// begun can still change hands.
import time { Date }
import ./rules
import ./state { State, Turn }
import ./valid

// Gives the evenings that were recorded before readers were saved theirs, from the present holders.
pub fn fill_in_once(edit db: State) {
  claim db.has_readers
  claim if not (old db).has_readers {
    every date: Date { is_filled_in(old db, db, date) }
  }

  if db.has_readers { return }
  records = db.readings.all().to_list()
  for done, (date, reading) in records {
    invariant every i in 0..done { is_filled_in(old db, db, records[i].0) }
    invariant identical(db, State { ..old db, readers: db.readers })
    invariant every key: (Date, Int) {
      db.readers.row(key) == (old db).readers.row(key)
        or db.readers.row(key) == rules.rightful_reader(old db, old db, key.0, key.1)
    }

    update(edit db, date, reading.lines.first, reading.lines.last)
  }

  db.has_readers = true
}

spec fn is_filled_in(before: State, after: State, date: Date) -> Bool {
  reading = before.readings.row(date) else return true
  are_named(before, after, date, reading.lines.first, reading.lines.last)
}

// Whoever was to read one of these lines of the evening's record is its reader.
spec fn are_named(before: State, after: State, date: Date, first: Int, last: Int) -> Bool {
  every line in first..=last {
    every member: Text {
      if valid.has_valid_turns(before)
          and before.readings.row(date) is some(reading)
          and reading.lines.first <= line <= reading.lines.last
          and valid.is_to_read(before, member, date, reading.work_id, line) {
        after.readers.row((date, line)) == member
      }
    }
  }
}

// For the lines from `first` to `last`, which have just joined or left the evening's record. There
// may be none.
pub fn update(edit db: State, date: Date, first: Int, last: Int) {
  claim identical(db, State { ..old db, readers: db.readers })
  claim are_updated(old db, db, date, first, last)
  claim are_named(old db, db, date, first, last)

  for line in first..=last {
    invariant identical(db, State { ..old db, readers: db.readers })
    invariant are_updated(old db, db, date, first, line - 1)
    invariant are_named(old db, db, date, first, line - 1)

    if db.readings.get(date) is some(reading)
        and reading.lines.has(line)
        and db.turn_with(reading.work_id, line) is some(turn)
        and reader_of(db, date, turn) is some(reader) {
      db.readers.put((date, line), reader)
    } else {
      db.readers.remove((date, line))
    }
  }
}

fn reader_of(db: State, date: Date, turn: Turn) -> Text? {
  match db.stand_ins.get(turn.post_on(date)) {
    some(stand_in) => stand_in.member
    none if db.absences.has((date, turn.holder)) => none
    none => turn.holder
  }
}

// The rules' proofs need to know this much about that loop.
spec fn are_updated(before: State, after: State, date: Date, first: Int, last: Int) -> Bool {
  every key: (Date, Int) {
    if key.0 == date and first <= key.1 <= last {
      after.readers.row(key) == rules.rightful_reader(before, before, date, key.1)
    } else {
      after.readers.row(key) == before.readers.row(key)
    }
  }
}
