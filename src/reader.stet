// The text, as members read it.
import server/backend { User }
import ./access { Member }
import ./circle { Line, Passage }
import ./state { State }

pub data FullPassage { passage: Passage, latin: List<Line> }
pub data WholeText { work_id: Int, title: Text, passages: List<FullPassage> }

// This is none until a leader has added a text.
export query whole_text(user: User, db: State) -> WholeText? { text_for(db, access.member(user)) }

pub fn text_for(db: State, member: Member) -> WholeText? {
  shared = try access.circle(db, member)
  passages = shared.passages(member.id)
    .map(passage => FullPassage { passage, latin: shared.latin_of(passage.lines) })
  WholeText { work_id: shared.work_id, title: shared.work.title, passages }
}

// This is "" if the text has no such line.
export query line(user: User, db: State, work_id: Int, number: Int) -> Text {
  access.line(db, access.member(user), (work_id, number)) else ""
}
