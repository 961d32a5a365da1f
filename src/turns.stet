// Reserving a passage, and giving it back.
import calls
import server/backend { Tx }
import ../share/span { Span }
import ./access
import ./account
import ./roles { Role }
import ./state { Place, State, Turn, Work }

// It takes both ends of the passage, so that nobody gets more or fewer lines than they were shown.
export mutation reserve(edit db: State, edit tx: Tx, work_id: Int, lines: Span) {
  // The rules would all hold if everything were refused, so this says exactly when it's granted.
  claim succeeds == may_reserve(old db, old tx, work_id, lines)
  claim if succeeds {
    db.turns.row((work_id, lines.first)) is some(turn) and turn.holder == tx.user_id
  }

  claim db.turns.differs_only_at((old db).turns, (work_id, lines.first))

  member = access.acting_member(tx)
  work = access.work_in_hand(db, work_id)
  if not work.division.has_passage(lines) {
    fail calls.invalid("The leader has divided those lines differently. Please choose again.")
  }

  check_not_read(work, lines)
  if db.turns.get((work_id, lines.first)) is some(turn) {
    if turn.holder == member.id { return }
    fail calls.invalid("{account.name_of(db, turn.holder)} has just reserved {lines.words()}.")
  }

  db.last_turn += 1
  turn = Turn { number: db.last_turn, work_id, lines, holder: member.id }
  db.turns.insert(turn.place(), turn)
}

// A member asks for a passage of the text in hand that has lines left, and is nobody else's.
spec fn may_reserve(db: State, tx: Tx, work_id: Int, lines: Span) -> Bool {
  holder = db.turns.row((work_id, lines.first))?.holder
  tx.role >= Role.member.rank()
    and work_id == db.current_work
    and db.works.row(work_id) is some(work)
    and work.division.is_passage(lines)
    and work.first_unread <= lines.last
    and (holder is none or holder == tx.user_id)
}

// A leader can do this for anyone.
export mutation give_back(edit db: State, edit tx: Tx, number: Int) {
  claim every place: Place {
    if (old db).turns.row(place) is some(turn) and turn.number == number {
      succeeds == may_give_back(old db, old tx, turn) and (fails or db.turns.row(place) is none)
    }
  }

  // The rules would let it free any of the caller's passages, or as a leader, anyone's.
  claim every place: Place {
    db.turns.row(place) == (old db).turns.row(place) or (old db).turns.row(place)?.number == number
  }

  (place, turn) = access.turn_to_give_back(db, access.acting_member(tx), number)
  check_not_read(access.work_in_hand(db, turn.work_id), turn.lines)
  db.turns.remove(place)
}

spec fn may_give_back(db: State, tx: Tx, turn: Turn) -> Bool {
  tx.role >= Role.member.rank()
    and (turn.holder == tx.user_id or tx.role >= Role.leader.rank())
    and turn.work_id == db.current_work
    and db.works.row(turn.work_id) is some(work)
    and work.first_unread <= turn.lines.last
}

fn check_not_read(work: Work, lines: Span) {
  if work.progress(lines) is :read { fail calls.invalid("That passage has already been read.") }
}

// For when a member has left, a record has dropped some lines, or the server starts. A passage that
// has been read to its end stays its holder's.
pub fn free_from_leavers(edit db: State, tx: Tx) {
  claim identical(db, State { ..old db, turns: db.turns })
  claim are_freed_from_leavers(old db, db, tx)

  for place in db.turns.all().keys() {
    turn = db.turns.get(place) else continue
    if tx.members.get(turn.holder)?.disabled != true { continue }
    work = db.works.get(turn.work_id) else continue
    if work.progress(turn.lines) is not :read { db.turns.remove(place) }
  }
}

// Those who have left hold no passage with lines to read, and every other turn is as it was.
pub spec fn are_freed_from_leavers(before: State, after: State, tx: Tx) -> Bool {
  every place: Place {
    is_freed = before.turns.row(place) is some(turn)
      and tx.members.get(turn.holder)?.disabled == true
      and after.works.row(turn.work_id) is some(work)
      and work.first_unread <= turn.lines.last
    after.turns.row(place) == if is_freed { none } else { before.turns.row(place) }
  }
}
