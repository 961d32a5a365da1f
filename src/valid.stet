// What's always true of the saved rows. `State.invariants` proves that every change keeps it true,
// and that a release only starts on rows of which it's true. So other proofs can rest on it.
import time { Date }
import ../share/span { Span }
import ./state { Place, State }

pub spec fn is_valid(db: State) -> Bool {
  has_valid_turns(db) and has_counted_turns(db) and has_valid_evenings(db) and has_valid_records(db)
}

pub proof fn new_state_is_valid() { claim is_valid(State {}) }

// Each turn is saved under its first line, and is for one whole passage.
pub spec fn has_valid_turns(db: State) -> Bool {
  every place: Place {
    if db.turns.row(place) is some(turn) {
      place == (turn.work_id, turn.lines.first)
        and db.works.row(turn.work_id) is some(work)
        and work.division.is_passage(turn.lines)
    }
  }
}

pub spec fn has_counted_turns(db: State) -> Bool {
  every place: Place {
    if db.turns.row(place) is some(turn) { turn.number <= db.last_turn }
  }
}

pub spec fn holds(db: State, holder: Str, work_id: Int, line: Int) -> Bool {
  any first: Int {
    db.turns.row((work_id, first)) is some(turn)
      and turn.lines.first <= line <= turn.lines.last
      and turn.holder == holder
  }
}

// They're the line's stand-in on that evening, or it has none, and they hold it and aren't away.
pub spec fn is_to_read(db: State, member: Str, date: Date, work_id: Int, line: Int) -> Bool {
  any first: Int {
    db.turns.row((work_id, first)) is some(turn)
      and turn.lines.first <= line <= turn.lines.last
      and match db.stand_ins.row((date, work_id, first)) {
        some(stand_in) => stand_in.member == member
        none => turn.holder == member and db.absences.row((date, turn.holder)) is none
      }
  }
}

pub proof fn no_line_has_two_holders(db: State, one: Text, other: Text, work_id: Int, line: Int) {
  require has_valid_turns(db), holds(db, one, work_id, line), holds(db, other, work_id, line)
  claim one == other
}

// A recorded evening is listed, and every listed evening before it is recorded too.
pub spec fn has_valid_evenings(db: State) -> Bool {
  every date: Date {
    if db.readings.row(date) is not none {
      db.evenings.row(date) is not none and every earlier: Date {
        if earlier < date and db.evenings.row(earlier) is not none {
          db.readings.row(earlier) is not none
        }
      }
    }
  }
}

pub spec fn has_valid_records(db: State) -> Bool {
  (every date: Date {
    if db.readings.row(date) is some(reading) { db.works.row(reading.work_id) is not none }
  })
    and every id: Int {
      if db.works.row(id) is some(work) {
        are_in_sequence(db, id, work.division.lines.first, work.first_unread)
      }
    }
}

// A text's records follow one another from its first line to its first unread one. None is outside
// those lines, a later evening has later lines, and no line is left out.
pub spec fn are_in_sequence(db: State, work_id: Int, first: Int, first_unread: Int) -> Bool {
  (every date: Date {
    if recorded(db, work_id, date) is some(lines) {
      first <= lines.first and lines.last < first_unread
    }
  })
    and (every date: Date {
      every later: Date {
        if date < later
            and recorded(db, work_id, date) is some(lines)
            and recorded(db, work_id, later) is some(next) {
          lines.last < next.first
        }
      }
    })
    and every line in first..first_unread { is_recorded(db, work_id, line) }
}

pub spec fn is_recorded(db: State, work_id: Int, line: Int) -> Bool {
  any date: Date {
    recorded(db, work_id, date) is some(lines) and lines.first <= line <= lines.last
  }
}

pub spec fn recorded(db: State, work_id: Int, date: Date) -> Span? {
  reading = try db.readings.row(date)
  if reading.work_id == work_id { reading.lines } else { none }
}

// The same, of a list.
pub spec fn are_tiles(spans: [Span], first: Int, end: Int) -> Bool {
  (every lines in spans { first <= lines.first and lines.last < end })
    and (every i in 0..spans.size {
      every j in 0..i { spans[j].last < spans[i].first }
    })
    and every line in first..end {
      any lines in spans { lines.first <= line <= lines.last }
    }
}

pub proof fn listed_in_sequence(
  db: State,
  work_id: Int,
  first: Int,
  end: Int,
  dates: [Date],
  spans: [Span],
) {
  require dates.size == spans.size
  require every i in 0..dates.size {
    every j in 0..i { dates[j] < dates[i] }
  }

  require every i in 0..dates.size { recorded(db, work_id, dates[i]) == spans[i] }
  require every date: Date {
    if recorded(db, work_id, date) is not none { dates.has(date) }
  }

  claim if are_tiles(spans, first, end) { are_in_sequence(db, work_id, first, end) }
  claim if are_in_sequence(db, work_id, first, end) { are_tiles(spans, first, end) }
}
