// The text, as members read it.
import time { Date }
import server/backend { Now, User }
import ../share/span { Span }
import ./access { Member }
import ./circle { Line, Passage }
import ./forecast { Stint }
import ./roles { Role }
import ./state { State }

pub data FullPassage { passage: Passage, latin: List<Line> }

pub data WholeText {
  work_id: Int,
  title: Text,
  lines: Span,
  lines_read: Int,
  passages: List<FullPassage>,
  forecast: List<Stint>,
  today: Date,
}

// This is none until a leader has added a text.
export query whole_text(user: User, now: Now, db: State) -> WholeText? {
  claim succeeds == (user.role >= Role.member.rank())
  claim if succeeds and circle.load(db, now) is some(it) {
    result is some(text)
      and text.forecast == it.outlook.likely
      and text.passages.map(full => full.passage.lines) == it.work.division.passages()
      and every full in text.passages { it.shows(full.passage, user.id) }
  }

  text_for(db, access.member(user), now)
}

pub fn text_for(db: State, member: Member, now: Moment) -> WholeText? {
  shared = try access.shared_circle(db, member, now)
  WholeText {
    work_id: shared.work_id,
    title: shared.work.title,
    lines: shared.work.division.lines,
    lines_read: shared.work.lines_read(),
    passages: shared.passages(member.id)
      .map(passage => FullPassage { passage, latin: shared.latin_of(passage.lines) }),
    forecast: shared.outlook.likely,
    today: shared.calendar.today,
  }
}

// This is "" if the text has no such line.
export query line(user: User, db: State, work_id: Int, number: Int) -> Text {
  access.line(db, access.member(user), (work_id, number)) else ""
}
