// Reserving a passage, and giving it back.
import calls
import server/backend { Tx }
import ../share/span { Span }
import ./access
import ./account
import ./state { Place, State, Turn, Work }

// It takes both ends of the passage, so that nobody gets more or fewer lines than they were shown.
export mutation reserve(edit db: State, edit tx: Tx, work_id: Int, lines: Span) {
  member = access.acting_member(tx)
  work = access.work_in_hand(db, work_id)
  if not work.division.has_passage(lines) {
    fail calls.invalid("The leader has divided those lines differently. Please choose again.")
  }

  check_not_read(work, lines)
  if db.turns.get((work_id, lines.first)) is some(turn) {
    if turn.holder == member.id { return }
    fail calls.invalid("{account.name_of(db, turn.holder)} has just reserved {lines.words()}.")
  }

  db.last_turn += 1
  turn = Turn { number: db.last_turn, work_id, lines, holder: member.id }
  db.turns.insert(turn.place(), turn)
}

// A leader can do this for anyone.
export mutation give_back(edit db: State, edit tx: Tx, number: Int) {
  (place, turn) = access.turn_to_give_back(db, access.acting_member(tx), number)
  check_not_read(access.work_in_hand(db, turn.work_id), turn.lines)
  db.turns.remove(place)
}

fn check_not_read(work: Work, lines: Span) {
  if work.progress(lines) is :read { fail calls.invalid("That passage has already been read.") }
}

// For a member who has left. A passage that has been read to its end stays theirs.
pub fn free_all(edit db: State, holder: Str) {
  claim identical(db, State { ..old db, turns: db.turns })
  claim only_unread_are_freed(old db, db)

  for place in db.turns.all().keys() {
    turn = db.turns.get(place) else continue
    work = db.works.get(turn.work_id) else continue
    if turn.holder == holder and work.progress(turn.lines) is not :read { db.turns.remove(place) }
  }
}

// The rules' proofs need to know this much about that loop.
spec fn only_unread_are_freed(before: State, after: State) -> Bool {
  every place: Place {
    after.turns.row(place) == before.turns.row(place)
      or (after.turns.row(place) is none
        and before.turns.row(place) is some(turn)
        and before.works.row(turn.work_id) is some(work)
        and work.first_unread <= turn.lines.last)
  }
}
