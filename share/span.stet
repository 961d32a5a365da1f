// Line numbers, and runs of lines.

pub type LineNumber = Int where 1 <= it <= 99_999, "Enter a line number from 1 to 99,999."

// The lines from `first` to `last`, including both.
pub data Span { first: LineNumber, last: LineNumber } where first <= last

pub fn Span.size(self) -> Int { @last - @first + 1 }

pub fn Span.has(self, line: Int) -> Bool { @first <= line <= @last }

pub fn Span.overlaps(self, other: Span) -> Bool { @first <= other.last and other.first <= @last }

pub fn Span.shared_with(self, other: Span) -> Span? {
  if not @overlaps(other) { return none }
  Span { first: max(@first, other.first), last: min(@last, other.last) }
}

pub fn Span.numbers(self) -> Text {
  if @first == @last { "{@first}" } else { "{@first}–{@last}" }
}

// For the middle of a sentence, as in "lines 8–11".
pub fn Span.words(self) -> Text {
  if @first == @last { "line {@first}" } else { "lines {@numbers()}" }
}

// For the start of a sentence, or a heading.
pub fn Span.title(self) -> Text {
  if @first == @last { "Line {@first}" } else { "Lines {@numbers()}" }
}

expect Span { first: 8, last: 11 }.size() == 4
expect Span { first: 8, last: 11 }.words() == "lines 8–11"
expect Span { first: 8, last: 8 }.title() == "Line 8"
