// All that the members share about the text in hand, read from the store in one go. The screens'
// queries are plain functions of this.
import time { Date }
import ../share/span { LineNumber, Span }
import ./account
import ./calendar { Calendar }
import ./forecast { Pace, Stint }
import ./state { Progress, State, Turn, Work }

pub data Circle {
  work_id: Int,
  work: Work,
  latin: List<Text>,
  turns: Map<Int, Turn>,   // by first line, in the order of the text
  names: Map<Text, Text>,  // of those who hold them, by user id
  calendar: Calendar,
  outlook: Outlook,
}

// A query gets this through access.stet. It's none until there's a text.
pub fn load(db: State, now: Moment) -> Circle? {
  work_id = db.current_work
  work = try db.works.get(work_id)
  (turns, evenings) = (db.turns.all().under(work_id).values(), calendar.load(db, now))
  Circle {
    work_id,
    work,
    latin: db.latin.all().under(work_id).values(),
    turns: Map.of(turns, turn => (turn.lines.first, turn)),
    names: Map.of(turns, turn => (turn.holder, account.name_of(db, turn.holder))),
    calendar: evenings,
    outlook: Outlook(work_id, work, evenings),
  }
}

// `fastest` is what would happen if every evening went as well as the best of the recent ones.
pub data Outlook { pace: Pace, likely: List<Stint>, fastest: List<Stint> }

// Nothing stores a forecast. It's worked out here for each reply, so it can't fall behind.
pub fn Outlook.new(work_id: Int, work: Work, calendar: Calendar) -> Outlook {
  claim if not result.likely.is_empty() { result.likely[0].lines.first == work.first_unread }
  claim result.likely.is_empty() == (calendar.meetings.is_empty() or work.is_finished())

  sizes: List<Pace> = calendar.records_of(work_id).map(record => record.reading.lines.size())
  pace = forecast.recent_pace(sizes, work.expected_pace)
  best = forecast.recent(sizes).max() else pace
  dates = calendar.meetings.map(meeting => meeting.date)
  last_line = work.division.lines.last
  Outlook {
    pace,
    likely: forecast.stints(work.first_unread, last_line, pace, dates),
    fastest: forecast.stints(work.first_unread, last_line, best, dates),
  }
}

pub data Line { key number: LineNumber, latin: Text }

pub data Holder { turn: Int, name: Text, is_me: Bool, is_away: Bool }

// A passage as one member sees it.
pub data Passage {
  work_id: Int,
  lines: Span,
  opening: Text,  // its first line of Latin
  progress: Progress,
  holder: Holder?,
  dates: List<Date>,       // when it's likely to come up
  my_clashes: List<Date>,  // those of them that this member will miss
  as_early_as: Date?,      // if a good run of evenings would bring it sooner
}

pub fn Circle.name_of(self, user_id: Str) -> Text { @names.get(user_id) else "" }

pub fn Circle.latin_of(self, lines: Span) -> List<Line> {
  var found = List<Line>()
  for number in lines.first..=lines.last { found.push(Line { number, latin: @line(number) }) }
  found
}

pub fn Circle.line(self, number: Int) -> Text { @latin[number - @work.division.lines.first] }

pub fn Circle.turns_to_come(self, user_id: Str) -> List<Turn> {
  @turns.values().filter(turn => turn.holder == user_id and @work.progress(turn.lines) is not :read)
}

// The coming evenings on which these lines are likely to be read without this member.
pub fn Circle.clashes(self, lines: Span, user_id: Str) -> List<Date> {
  forecast.clashes(@outlook.likely, lines, @calendar.missed_by(user_id), @calendar.today)
}

pub fn Circle.passage(self, lines: Span, viewer_id: Str) -> Passage {
  holder = @turns.get(lines.first).map(turn => Holder {
    turn: turn.number,
    name: @name_of(turn.holder),
    is_me: turn.holder == viewer_id,
    is_away: not @clashes(lines, turn.holder).is_empty(),
  })

  dates = forecast.dates_for(@outlook.likely, lines)
  Passage {
    work_id: @work_id,
    lines,
    opening: @line(lines.first),
    progress: @work.progress(lines),
    holder,
    dates,
    my_clashes: @clashes(lines, viewer_id),
    as_early_as: @sooner_date(lines, dates.first()),
  }
}

fn Circle.sooner_date(self, lines: Span, likely: Date?) -> Date? {
  soonest =
    try forecast.dates_for(@outlook.fastest, lines).first_where(date => date >= @calendar.today)
  if likely is some(date) and date <= soonest { none } else { soonest }
}

pub fn Circle.passages(self, viewer_id: Str) -> List<Passage> {
  @work.division.passages().map(lines => @passage(lines, viewer_id))
}
