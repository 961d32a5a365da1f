// Works out which lines are likely to come up on which evening.
import time { Date }
import ../share/span { LineNumber, Span }

// Lines in an evening.
pub type Pace = Int where 1 <= it <= 99_999, "Enter a number of lines, from 1 up."

// How many evenings count as recent.
pub const recent_count = 4

// The average of the recent evenings, to the nearest line. `evenings` has how many lines were read
// on each, oldest first, and `expected` stands in until there's one.
pub fn recent_pace(evenings: [Pace], expected: Pace) -> Pace {
  spec latest = evenings[max(0, evenings.size - 4)..]
  claim if latest.is_empty() { result == expected }
  claim 2 * (result * latest.size - latest.sum()).abs() <= latest.size

  counted = recent(evenings)
  if counted.is_empty() { return expected }
  total = counted.sum(lines => Int(lines))
  (2 * total + counted.size) / (2 * counted.size)
}

pub fn recent(evenings: [Pace]) -> [Pace] { evenings[max(0, evenings.size - recent_count)..] }

// One evening's share of the text.
pub data Stint { date: Date, lines: Span }

// Deals the unread lines out to `dates`, which are in order, until one or the other runs out.
pub fn stints(first_unread: Int, last_line: LineNumber, pace: Pace, dates: [Date]) -> List<Stint> {
  require 1 <= first_unread <= last_line + 1

  // It begins at the first unread line, and goes on with no line skipped or repeated.
  claim if not result.is_empty() { result[0].lines.first == first_unread }
  claim every i in 1..result.size { result[i].lines.first == result[i - 1].lines.last + 1 }

  // No line comes up before an earlier one.
  claim every i in 0..result.size {
    every j in 0..i { result[j].lines.last < result[i].lines.first }
  }

  // Each evening is used in turn, and reads at the pace unless the text ends first.
  claim result.size <= dates.size and every i in 0..result.size { result[i].date == dates[i] }
  claim every stint in result {
    stint.lines.last == min(stint.lines.first + pace - 1, last_line)
  }

  claim result.size == dates.size or next_line(result, first_unread) == last_line + 1

  var dealt = List<Stint>(), first = first_unread
  for date in dates {
    if first > last_line { break }
    last = min(first + pace - 1, last_line)
    dealt.push(Stint { date, lines: Span { first, last } })
    first = last + 1
  }

  dealt
}

spec fn next_line(dealt: [Stint], first_unread: Int) -> Int {
  if dealt.is_empty() { first_unread } else { dealt[dealt.size - 1].lines.last + 1 }
}

// The evenings on which any of a passage comes up. There are two if one ends in the middle of it.
pub fn dates_for(forecast: [Stint], passage: Span) -> List<Date> {
  forecast.filter(stint => stint.lines.overlaps(passage)).map(stint => stint.date)
}

// Those of them that are still to come, and that someone will miss.
pub fn clashes(forecast: [Stint], passage: Span, missed: [Date], today: Date) -> List<Date> {
  // Nobody's line comes up on an evening that they'll miss without a warning.
  claim every stint in forecast {
    every line in passage.first..=passage.last {
      if stint.lines.first <= line <= stint.lines.last
          and missed.has(stint.date)
          and stint.date >= today {
        result.has(stint.date)
      }
    }
  }

  // And there are no false alarms.
  claim every date in result {
    missed.has(date) and date >= today and any stint in forecast {
      stint.date == date
        and max(stint.lines.first, passage.first) <= min(stint.lines.last, passage.last)
    }
  }

  dates_for(forecast, passage).filter(date => date >= today and missed.has(date))
}
