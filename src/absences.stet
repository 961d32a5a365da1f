// Saying which evenings one will miss.
import calls
import time { Date }
import server/backend { Tx }
import ../share/dates
import ./access
import ./helsinki
import ./roles { Role }
import ./state { Absence, State }

export mutation set_away(edit db: State, edit tx: Tx, date: Date, is_away: Bool) {
  claim succeeds
    == (tx.role >= Role.member.rank()
      and db.evenings.row(date) is not none
      and date >= helsinki.date_at(tx.now))
  claim if succeeds { (db.absences.row((date, tx.user_id)) is not none) == is_away }
  claim db.absences.differs_only_at((old db).absences, (date, tx.user_id))

  member = access.acting_member(tx)
  _ = access.evening(db, date)
  if date < helsinki.date_at(tx.now) {
    fail calls.invalid("{dates.long(date)} has already passed.")
  }

  key = (date, copy member.id)
  if is_away { db.absences.put(key, Absence {}) } else { db.absences.remove(key) }
}
