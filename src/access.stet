// Who may see and do what. Queries and mutations get their rows from these functions, and don't
// test the user themselves. An export that's only for leaders takes `Staff`.
import calls
import server/backend { User }
import ../share/span { Span }
import ./roles { Role }
import ./state { State, Work }

// A caller who has been let in. Only this module can make one, so a query can't skip the check.
pub check Member { pub readonly id: Text, pub readonly is_leader: Bool }

pub fn member(user: User) -> Member {
  if user.role < Role.member.rank() {
    fail calls.forbidden("The circle's leader hasn't let you in yet.").with_code("waiting")
  }

  Member { id: user.id, is_leader: user.role >= Role.leader.rank() }
}

pub fn current_work(db: State, _member: Member) -> Work? { db.works.get(db.current_work) }

pub fn latin(db: State, _member: Member, work_id: Int, lines: Span) -> List<Text> {
  db.latin.all().from((work_id, lines.first)).through((work_id, lines.last)).values()
}

// Returns the work that a change is about. A screen may still be showing one that has been set
// aside.
pub fn work_in_hand(db: State, work_id: Int) -> Work {
  if work_id == db.current_work and db.works.get(work_id) is some(work) { return work }
  fail calls.invalid("The circle isn't reading that text now.")
}
