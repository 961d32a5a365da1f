// One passage, for a member to prepare.
import calls
import time { Date }
import server/backend { Now, User }
import ../share/span { Span }
import ./access
import ./circle { Line, Passage }
import ./state { NoteText, State }

pub data LineNote { key line: Int, text: NoteText }

pub data Study {
  title: Text,
  today: Date,
  lines: Span,
  latin: List<Line>,
  passage: Passage?,  // none in a text that has been set aside
  previous: Span?,
  next: Span?,

  // There's one on the first line, which may be blank. Any others are from passages that the
  // leader has since joined to this one.
  notes: List<LineNote>,
}

// Any of the passage's lines finds it, so a link still works after a new division.
export query passage(user: User, now: Now, db: State, work_id: Int, line: Int) -> Study {
  member = access.member(user)
  work = access.work(db, member, work_id) else fail calls.not_found("There's no such text.")
  lines = work.division.passage_with(line) else fail calls.not_found("There's no such line.")
  shared = access.shared_circle(db, member, now) else panic("there's a text")

  written = access.own_notes(db, member)
  var latin = List<Line>(), notes = List<LineNote>()
  for number in lines.first..=lines.last {
    place = (work_id, Int(number))
    latin.push(Line {
      number,
      latin: access.line(db, member, place) else panic("it's in the text"),
    })

    if number == lines.first or written.has(place) {
      notes.push(LineNote { line: number, text: written.get(place) else "" })
    }
  }

  Study {
    title: work.title,
    today: shared.calendar.today,
    lines,
    latin,
    passage: if work_id == shared.work_id { shared.passage(lines, member.id) } else { none },
    previous: work.division.passage_with(lines.first - 1),
    next: work.division.passage_with(lines.last + 1),
    notes,
  }
}
