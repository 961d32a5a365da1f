// Reads the Latin that a leader has pasted, and proposes where its passages begin.

// The whole text is drawn on one screen, so a long work is added a book at a time.
pub const max_lines = 3_000

// Prose may have a whole sentence on a line.
pub const max_line_length = 1_500

// Blank lines aren't numbered, so they're left out.
pub fn lines_of(pasted: Str) -> List<Text> {
  claim every line in result { not line.is_blank() }

  pasted.lines().map(line => cleaned(line)).filter(line => not line.is_blank())
}

// Editions print a number beside every fifth line. Latin has no such digits of its own.
fn cleaned(line: Str) -> Text { Text(trimmed(trimmed(line).trim_end_chars(digits))) }

const digits = ascii_set("0123456789")

// unicode.trim would leave a zero-width space, which text from a web page may have.
fn trimmed(line: Str) -> Str {
  var rest = line
  while not rest.is_empty() and rest.first_chars(1).is_blank() { _ = rest.next_char() }
  var shorter = rest
  while shorter.next_back() is some(last) and "{last}".is_blank() { rest = shorter }
  rest
}

// Returns why these lines can't be a text, or none if they can.
pub fn problem_with(lines: [Text]) -> Text? {
  if lines.is_empty() {
    return "Paste the Latin, with each line on a line of its own."
  }

  if lines.size > max_lines {
    return "That's over {max_lines.with_commas()} lines. Add one book at a time."
  }

  if lines.any(line => line.char_count() > max_line_length) {
    return "One line is too long. For prose, put each sentence on a line of its own."
  }

  none
}

pub type PassageLength = Int where 1 <= it <= 100, "Enter a number of lines from 1 to 100."

// Returns the positions in `lines_of(pasted)` at which a new passage should begin. A blank line
// always ends one. Otherwise it ends with a sentence, once it's near the length that was asked for.
pub fn breaks_in(pasted: Str, length: PassageLength) -> List<Int> {
  var breaks = List<Int>(), position = 0, size = 0, is_over = false
  for raw_line in pasted.lines() {
    line = cleaned(raw_line)
    if line.is_empty() {
      // A line that has only its number isn't a gap in the text.
      if size > 0 and raw_line.is_blank() { is_over = true }
      continue
    }

    if is_over {
      breaks.push(position)
      size = 0
    }

    position += 1
    size += 1
    is_over = size * 2 >= length * 3 or (size * 3 >= length * 2 and ends_sentence(line))
  }

  breaks
}

fn ends_sentence(line: Str) -> Bool {
  closers: [Str] = ["", "'", "\"", "’", "”", "»", ")"]
  stops: [Str] = [".", "?", "!"]
  stops.any(stop => closers.any(closer => line.ends_with("{stop}{closer}")))
}

expect breaks_in("\na\n\n\nb\n5\nc\n\n", 10) == [1]
expect breaks_in("a.\nb?”\nc\nd\ne!\nf", 3) == [2, 5]
expect breaks_in("a\nb\nc\nd\ne\nf\ng", 2) == [3, 6]

expect lines_of("  Arma virumque \r\n\r\nmulta quoque\u{a0}\u{a0} 5\n10\n")
  == ["Arma virumque", "multa quoque"]

test "nothing that's blank makes a difference at either end of a line" {
  plain = "a.\nb 5\n\nc?”\n10\nd\ne"
  for code in 0..0x1_0000 {
    blank = Char.of(u32(code)) else continue
    if not "{blank}".is_blank() or blank is '\n' | '\r' { continue }
    padded = plain.lines().map(line => "{blank} {line} {blank}").join("\n")
    expect lines_of(padded) == lines_of(plain)
    for length in 1..=4 { expect breaks_in(padded, length) == breaks_in(plain, length) }
  }
}

expect problem_with([]) is not none and problem_with(["Arma"]) is none
expect problem_with(List.filled(3_000, Text("a"))) is none
expect problem_with(List.filled(3_001, Text("a"))) is not none
expect problem_with(["a".repeat(1_501)]) is not none
