// What a leader does to the circle's texts.
import calls
import server/backend { Staff }
import ../share/pasted
import ../share/span { LineNumber, Span }
import ./state { State, Title, Work }

pub data NewText { title: Title, latin: Text, first_line: LineNumber = 1 }

// The new text becomes the one that the circle is reading.
export mutation add(_: Staff, edit db: State, text: NewText) {
  latin = pasted.lines_of(text.latin)
  if pasted.problem_with(latin) is some(problem) { fail calls.invalid(problem, field: "latin") }
  last = LineNumber.of(text.first_line + latin.size - 1)
    else fail calls.invalid("The last line's number would be over 99,999.", field: "first_line")

  id = db.works.size() + 1
  db.works.insert(id, Work { title: text.title, lines: Span { first: text.first_line, last } })
  for i, line in latin { db.latin.insert((id, text.first_line + i), line) }
  db.current_work = id
}
