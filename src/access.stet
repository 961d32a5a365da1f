// Who may see and do what. Queries and mutations get their rows from these functions, and don't
// test the user themselves. An export that's only for leaders takes `Staff`.
import server/backend { User }
import ./state { State, Work }

pub fn current_work(db: State, _user: User) -> Work? { db.works.get(db.current_work) }

pub fn latin(db: State, _user: User, work_id: Int) -> List<Text> {
  db.latin.all().under(work_id).values()
}
