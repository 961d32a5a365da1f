// Who read each line. It's saved when the line is recorded, since a passage that has only been
// begun can still change hands.
import time { Date }
import ./state { State }

// For the lines from `first` to `last`, which have just been recorded. There may be none.
pub fn save(edit db: State, date: Date, work_id: Int, first: Int, last: Int) {
  for line in first..=last {
    holder = db.holder_of(work_id, line) else continue
    if not db.absences.has((date, holder)) { db.readers.put((date, line), holder) }
  }
}

// For lines that are no longer in the evening's record.
pub fn forget(edit db: State, date: Date, first: Int, last: Int) {
  for line in first..=last { db.readers.remove((date, line)) }
}
