// The text, as members read it.
import server/backend { User }
import ../share/span { LineNumber, Span }
import ./access { Member }
import ./state { State }

pub data Line { key number: LineNumber, latin: Text }
pub data FullPassage { lines: Span, latin: List<Line> }
pub data WholeText { work_id: Int, title: Text, passages: List<FullPassage> }

// This is none until a leader has added a text.
export query whole_text(user: User, db: State) -> WholeText? { text_for(db, access.member(user)) }

pub fn text_for(db: State, member: Member) -> WholeText? {
  work = try access.current_work(db, member)
  passages = work.division.passages()
    .map(lines => FullPassage { lines, latin: numbered(db, member, db.current_work, lines) })

  WholeText { work_id: db.current_work, title: work.title, passages }
}

fn numbered(db: State, member: Member, work_id: Int, lines: Span) -> List<Line> {
  var found = List<Line>()
  for i, latin in access.latin(db, member, work_id, lines) {
    found.push(Line { number: lines.first + i, latin })
  }

  found
}
