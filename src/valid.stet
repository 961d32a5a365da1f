// What's always true of the saved rows. `State.invariants` proves that every change keeps it true,
// and that a release only starts on rows of which it's true. So other proofs can rest on it.
import ./state { Place, State, Turn }

pub spec fn is_valid(db: State) -> Bool { has_valid_turns(db) }

pub proof fn new_state_is_valid() { claim is_valid(State {}) }

// Each turn is saved under its first line, and is for one whole passage.
pub spec fn has_valid_turns(db: State) -> Bool {
  every place: Place {
    if db.turns.row(place) is some(turn) {
      place == (turn.work_id, turn.lines.first)
        and db.works.row(turn.work_id) is some(work)
        and work.division.is_passage(turn.lines)
    }
  }
}

pub spec fn holds(db: State, holder: Str, work_id: Int, line: Int) -> Bool {
  any first: Int {
    db.turns.row((work_id, first)) is some(turn)
      and turn.lines.first <= line <= turn.lines.last
      and turn.holder == holder
  }
}

pub proof fn no_line_has_two_holders(db: State, one: Text, other: Text, work_id: Int, line: Int) {
  require has_valid_turns(db), holds(db, one, work_id, line), holds(db, other, work_id, line)
  claim one == other
}
