// Reading someone's lines on an evening that they'll miss, while they keep the passage.
import calls
import time { Date }
import server/backend { Tx }
import ../share/dates
import ./access
import ./account
import ./circle
import ./helsinki
import ./roles { Role }
import ./rules
import ./state { Place, Post, StandIn, State, Turn }

// The passage is given by its turn's number, so that nobody stands in for someone they didn't see.
export mutation volunteer(edit db: State, edit tx: Tx, date: Date, number: Int) {
  // The rules would all hold if everything were refused, so this says exactly when it's granted.
  claim every place: Place {
    if (old db).turns.row(place) is some(turn) and turn.number == number {
      post = (date, place.0, place.1)
      succeeds == may_stand_in(old db, old tx, post, turn)
        and (fails or db.stand_ins.row(post)?.member == tx.user_id)
        and db.stand_ins.differs_only_at((old db).stand_ins, post)
    }
  }

  claim identical(db, State { ..old db, stand_ins: db.stand_ins })

  member = access.acting_member(tx)
  _ = access.evening(db, date)
  (place, turn) = access.turn(db, member, number)
  post = (date, place.0, place.1)
  if db.stand_ins.get(post) is some(first) {
    if first.member == member.id { return }
    fail calls.invalid("{account.name_of(db, first.member)} is already standing in.")
  }

  _ = access.work_in_hand(db, place.0)
  shared = access.shared_circle(db, member, tx.now) else panic("there's a text")
  day = dates.long(date)
  if date < shared.calendar.today { fail calls.invalid("{day} has already passed.") }
  if not shared.is_forecast_for(turn.lines, date) {
    fail calls.invalid("That passage isn't in the running order for {day} now.")
  }

  if db.absences.has((date, member.id)) { fail calls.invalid("You'll be away on {day}.") }
  if not db.absences.has((date, turn.holder)) {
    fail calls.invalid("{shared.name_of(turn.holder)} will be there on {day}.")
  }

  db.stand_ins.insert(post, StandIn { id: tx.new_id(), member: member.id, turn })
}

// They're its stand-in already, or it has none, and they'll be there when it's due without its
// holder.
spec fn may_stand_in(db: State, tx: Tx, post: Post, turn: Turn) -> Bool {
  if tx.role < Role.member.rank() or db.evenings.row(post.0) is none { return false }
  if db.stand_ins.row(post) is some(first) { return first.member == tx.user_id }
  date = post.0
  post.1 == db.current_work
    and date >= helsinki.date_at(tx.now)
    and circle.load(db, tx.now) is some(shared)
    and shared.comes_up(turn.lines, date)
    and db.absences.row((date, turn.holder)) is not none
    and db.absences.row((date, tx.user_id)) is none
}

// A stand-in steps down, or a leader removes them. `date` is the evening that the screen shows, and
// only words a refusal, since a stand-in who has ended leaves no row.
export mutation end(edit db: State, edit tx: Tx, id: Text, date: Date? = none) {
  claim every post: Post {
    if (old db).stand_ins.row(post) is some(it) and it.id == id {
      is_own = tx.role >= Role.member.rank() and it.member == tx.user_id
      succeeds == (is_own or tx.role >= Role.leader.rank())
        and (fails or db.stand_ins.row(post) is none)
    } else {
      db.stand_ins.row(post) == (old db).stand_ins.row(post)
    }
  }

  claim identical(db, State { ..old db, stand_ins: db.stand_ins })

  db.stand_ins.remove(access.post_to_end(db, access.acting_member(tx), id, date))
}

// This runs for every change, so that no mutation can forget it. A recorded evening keeps its
// stand-ins, in case the record is corrected or undone.
pub fn end_lapsed(edit db: State, tx: Tx) {
  claim identical(db, State { ..old db, stand_ins: db.stand_ins })
  claim every post: Post {
    is_kept = (old db).stand_ins.row(post) is some(it)
      and rules.is_in_force(old db, post, it)
      and tx.members.get(it.member)?.disabled != true
    db.stand_ins.row(post) == if is_kept { (old db).stand_ins.row(post) } else { none }
  }

  for (post, stand_in) in db.stand_ins.all().to_list() {
    (date, work_id, first) = post
    if tx.members.get(stand_in.member)?.disabled == true
        or db.absences.has((date, stand_in.member))
        or not db.absences.has((date, stand_in.turn.holder))
        or db.turns.get((work_id, first)) != stand_in.turn
        or not db.evenings.has(date)
        or work_id != db.current_work {
      db.stand_ins.remove(post)
    }
  }
}
