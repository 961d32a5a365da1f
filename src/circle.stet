// All that the members share about the text in hand, read from the store in one go. The screens'
// queries are plain functions of this.
import ../share/span { LineNumber, Span }
import ./state { Progress, Turn, Work }

pub data Circle {
  work_id: Int,
  work: Work,
  latin: List<Text>,
  turns: Map<Int, Turn>,   // by first line, in the order of the text
  names: Map<Text, Text>,  // of those who hold them, by user id
}

pub data Line { key number: LineNumber, latin: Text }

pub data Holder { turn: Int, name: Text, is_me: Bool }

// A passage as one member sees it. `opening` is its first line of Latin.
pub data Passage { work_id: Int, lines: Span, opening: Text, progress: Progress, holder: Holder? }

pub fn Circle.name_of(self, user_id: Str) -> Text { @names.get(user_id) else "" }

pub fn Circle.latin_of(self, lines: Span) -> List<Line> {
  var found = List<Line>()
  for number in lines.first..=lines.last { found.push(Line { number, latin: @line(number) }) }
  found
}

fn Circle.line(self, number: Int) -> Text { @latin[number - @work.division.lines.first] }

pub fn Circle.passage(self, lines: Span, viewer_id: Str) -> Passage {
  holder = @turns.get(lines.first).map(turn => Holder {
    turn: turn.number,
    name: @name_of(turn.holder),
    is_me: turn.holder == viewer_id,
  })

  Passage {
    work_id: @work_id,
    lines,
    opening: @line(lines.first),
    progress: @work.progress(lines),
    holder,
  }
}

pub fn Circle.passages(self, viewer_id: Str) -> List<Passage> {
  @work.division.passages().map(lines => @passage(lines, viewer_id))
}
