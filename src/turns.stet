// Reserving a passage, and giving it back.
import calls
import server/backend { Tx }
import ../share/span { Span }
import ./access
import ./account
import ./state { Place, State, Turn }

// It takes both ends of the passage, so that nobody gets more or fewer lines than they were shown.
export mutation reserve(edit db: State, edit tx: Tx, work_id: Int, lines: Span) {
  member = access.acting_member(tx)
  work = access.work_in_hand(db, work_id)
  if not work.division.has_passage(lines) {
    fail calls.invalid("The leader has divided those lines differently. Please choose again.")
  }

  if db.turns.get((work_id, lines.first)) is some(turn) {
    if turn.holder == member.id { return }
    fail calls.invalid("{account.name_of(db, turn.holder)} has just reserved {lines.words()}.")
  }

  db.last_turn += 1
  turn = Turn { number: db.last_turn, work_id, lines, holder: member.id }
  db.turns.insert(turn.place(), turn)
}

// A leader can do this for anyone.
export mutation give_back(edit db: State, edit tx: Tx, number: Int) {
  (place, _) = access.turn_to_give_back(db, access.acting_member(tx), number)
  db.turns.remove(place)
}

// For a member who has left.
pub fn free_all(edit db: State, holder: Str) {
  claim identical(db, State { ..old db, turns: db.turns })
  claim every place: Place {
    db.turns.row(place) is none or db.turns.row(place) == (old db).turns.row(place)
  }

  spec before = db.turns
  for place in db.turns.all().keys() {
    invariant every other: Place {
      db.turns.row(other) is none or db.turns.row(other) == before.row(other)
    }

    if db.turns.get(place)?.holder == holder { db.turns.remove(place) }
  }
}
