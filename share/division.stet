// How a text is divided into passages.
import ./span { Span }

// `breaks` has the lines that begin a new passage. Saving only those, and not the passages, leaves
// no way to write down a gap or an overlap.
pub data Division { lines: Span, breaks: Set<Int> = Set() }

pub fn Division.passages(self) -> List<Span> {
  // Every line is in exactly one passage, and they're in the order of the text.
  claim result.size > 0 and result[0].first == @lines.first
  claim every i in 1..result.size { result[i].first == result[i - 1].last + 1 }
  claim result[result.size - 1].last == @lines.last
  claim every passage in result { @is_passage(passage) }

  var passages = List<Span>(), first = @lines.first
  for line in @lines.first..@lines.last {
    if @breaks.has(line + 1) {
      passages.push(Span { first, last: line })
      first = line + 1
    }
  }

  passages.push(Span { first, last: @lines.last })
  passages
}

pub fn Division.passage_with(self, line: Int) -> Span? {
  @passages().first_where(passage => passage.has(line))
}

// It has a break or an end of the text on each side, and no break inside.
pub spec fn Division.is_passage(self, lines: Span) -> Bool {
  @lines.first <= lines.first
    and lines.last <= @lines.last
    and (lines.first == @lines.first or @breaks.has(lines.first))
    and (lines.last == @lines.last or @breaks.has(lines.last + 1))
    and every line in lines.first + 1..=lines.last { not @breaks.has(line) }
}

pub fn Division.has_passage(self, lines: Span) -> Bool {
  claim result == @is_passage(lines)

  if not @lines.has(lines.first) or not @lines.has(lines.last) { return false }
  for line in lines.first..lines.last {
    if @breaks.has(line + 1) { return false }
  }

  (lines.first == @lines.first or @breaks.has(lines.first))
    and (lines.last == @lines.last or @breaks.has(lines.last + 1))
}

test "a break begins a passage, unless it's outside the text" {
  division = Division { lines: Span { first: 5, last: 12 }, breaks: Set.of([12, 8, 5, 2, 13]) }
  expect division.passages().map(passage => passage.numbers()) == ["5–7", "8–11", "12"]
  expect division.passage_with(11) == Span { first: 8, last: 11 }
  expect division.passage_with(each(4, 13)) is none
  expect division.has_passage(Span { first: 8, last: 11 })
  expect not division.has_passage(Span { first: 8, last: each(10, 12) })
}

test "has_passage knows just the passages that are listed" {
  division = Division { lines: Span { first: 2, last: 7 }, breaks: Set.of([each(1..9), 5]) }
  (one, other) = (each(1..9), each(1..9))
  lines = Span { first: min(one, other), last: max(one, other) }
  expect division.has_passage(lines) == division.passages().has(lines)
}
