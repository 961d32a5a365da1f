// The text, as members read it.
import server/backend { User }
import ./access
import ./state { State }

pub data Line { key number: Int, latin: Text }
pub data WholeText { title: Text, lines: List<Line> }

// This is none until a leader has added a text.
export query whole_text(user: User, db: State) -> WholeText? {
  member = access.member(user)
  work = try access.current_work(db, member)
  var lines = List<Line>()
  for i, latin in access.latin(db, member, db.current_work) {
    lines.push(Line { number: work.lines.first + i, latin })
  }

  WholeText { title: work.title, lines }
}
