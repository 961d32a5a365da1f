// All that the members share about the text in hand, read from the store in one go. The screens'
// queries are plain functions of this.
import time { Date }
import ../share/span { LineNumber, Span }
import ./account
import ./calendar { Calendar }
import ./forecast { Pace, Stint }
import ./state { Progress, State, Turn, Work }

pub data Circle {
  work_id: Int,
  work: Work,
  latin: List<Text>,
  turns: Map<Int, Turn>,   // by first line, in the order of the text
  names: Map<Text, Text>,  // of those who hold them, by user id
  calendar: Calendar,
  outlook: Outlook,
}

// A query gets this through access.stet. It's none until there's a text.
pub fn load(db: State, now: Moment) -> Circle? {
  claim (result is none) == (db.works.row(db.current_work) is none)
  claim if result is some(shared) { shared.is_from(db, now) }

  work_id = db.current_work
  work = try db.works.get(work_id)
  (turns, evenings) = (db.turns.all().under(work_id).values(), calendar.load(db, now))
  Circle {
    work_id,
    work,
    latin: db.latin.all().under(work_id).values(),
    turns: by_first_line(db, work_id),
    names: Map.of(turns, turn => (turn.holder, account.name_of(db, turn.holder))),
    calendar: evenings,
    outlook: Outlook(work_id, work, evenings),
  }
}

fn by_first_line(db: State, work_id: Int) -> Map<Int, Turn> {
  claim every first: Int { result.get(first) == db.turns.row((work_id, first)) }

  rows = db.turns.all().under(work_id).to_list()
  prove every (place, turn) in rows {
    place.0 == work_id and db.turns.row((work_id, place.1)) == turn
  }

  prove every first: Int {
    if db.turns.row((work_id, first)) is not none {
      any row in rows { row.0.1 == first }
    }
  }

  Map.of(rows, ((place, turn)) => (place.1, turn))
}

// It has the turns of the text in hand, and a forecast from the saved records and evenings.
pub spec fn Circle.is_from(self, db: State, now: Moment) -> Bool {
  @work_id == db.current_work
    and db.works.row(@work_id) is some(work)
    and identical(@work, work)
    and (every first: Int { @turns.get(first) == db.turns.row((@work_id, first)) })
    and @calendar.is_from(db, now)
    and @outlook.is_for(@work_id, @work, @calendar)
}

// `fastest` is what would happen if every evening went as well as the best of the recent ones.
pub data Outlook { pace: Pace, likely: List<Stint>, fastest: List<Stint> }

// Nothing stores a forecast. It's worked out here for each reply, so it can't fall behind.
pub fn Outlook.new(work_id: Int, work: Work, calendar: Calendar) -> Outlook {
  claim result.is_for(work_id, work, calendar)

  sizes: List<Pace> = calendar.records_of(work_id).map(record => record.reading.lines.size())
  pace = forecast.recent_pace(sizes, work.expected_pace)
  best = forecast.recent(sizes).max() else pace
  dates = calendar.meetings.map(meeting => meeting.date)
  last_line = work.division.lines.last
  Outlook {
    pace,
    likely: forecast.stints(work.first_unread, last_line, pace, dates),
    fastest: forecast.stints(work.first_unread, last_line, best, dates),
  }
}

// The pace is the rounded average of this text's last four records, or else the leader's guess.
spec fn Outlook.is_for(self, work_id: Int, work: Work, calendar: Calendar) -> Bool {
  own = calendar.records.filter(record => record.reading.work_id == work_id)
  latest = own[max(0, own.size - 4)..].map(
    record => record.reading.lines.last - record.reading.lines.first + 1
  )
  is_average = 2 * (@pace * latest.size - latest.sum()).abs() <= latest.size
  (if latest.is_empty() { @pace == work.expected_pace } else { is_average })
    and follows_text(@likely, work, @pace, calendar)
    and follows_text(@fastest, work, latest.max() else work.expected_pace, calendar)
}

// Each unrecorded evening in turn takes up where the one before it stopped, and reads at the pace,
// until the evenings or the lines run out.
spec fn follows_text(stints: [Stint], work: Work, pace: Int, calendar: Calendar) -> Bool {
  end = work.division.lines.last
  next = if stints.is_empty() { work.first_unread } else { stints[stints.size - 1].lines.last + 1 }
  stints.size <= calendar.meetings.size
    and (stints.size == calendar.meetings.size or next == end + 1)
    and every i in 0..stints.size {
      first = if i == 0 { work.first_unread } else { stints[i - 1].lines.last + 1 }
      stints[i].date == calendar.meetings[i].date
        and stints[i].lines.first == first
        and stints[i].lines.last == min(first + pace - 1, end)
    }
}

pub data Line { key number: LineNumber, latin: Text }

pub data Holder { turn: Int, name: Text, is_me: Bool, is_away: Bool }

// A passage as one member sees it.
pub data Passage {
  work_id: Int,
  lines: Span,
  opening: Text,  // its first line of Latin
  progress: Progress,
  holder: Holder?,
  dates: List<Date>,       // when it's likely to come up
  my_clashes: List<Date>,  // those of them that this member will miss
  as_early_as: Date?,      // if a good run of evenings would bring it sooner
}

pub fn Circle.name_of(self, user_id: Str) -> Text { @names.get(user_id) else "" }

pub fn Circle.latin_of(self, lines: Span) -> List<Line> {
  var found = List<Line>()
  for number in lines.first..=lines.last { found.push(Line { number, latin: @line(number) }) }
  found
}

pub fn Circle.line(self, number: Int) -> Text { @latin[number - @work.division.lines.first] }

pub spec fn Circle.has_turn(self, turn: Turn) -> Bool { @turns.values().has(turn) }

pub fn Circle.turns_to_come(self, user_id: Str) -> List<Turn> {
  claim result == @turns.values()
    .filter(turn => turn.holder == user_id and turn.lines.last >= @work.first_unread)

  @turns.values().filter(turn => turn.holder == user_id and @work.progress(turn.lines) is not :read)
}

// The coming evenings on which these lines are likely to be read without this member.
pub fn Circle.clashes(self, lines: Span, user_id: Str) -> List<Date> {
  claim @are_clashes(result, lines, user_id)
  claim if not result.is_empty() { @is_clash(lines, user_id, result[0]) }  // for `is_away`

  forecast.clashes(@outlook.likely, lines, @calendar.missed_by(user_id), @calendar.today)
}

spec fn Circle.are_clashes(self, dates: [Date], lines: Span, user_id: Str) -> Bool {
  every date: Date { dates.has(date) == @is_clash(lines, user_id, date) }
}

pub spec fn Circle.is_clash(self, lines: Span, user_id: Str, date: Date) -> Bool {
  date >= @calendar.today
    and @comes_up(lines, date)
    and any meeting in @calendar.meetings { meeting.date == date and meeting.away.has(user_id) }
}

pub fn Circle.is_forecast_for(self, lines: Span, date: Date) -> Bool {
  claim result == @comes_up(lines, date)

  @outlook.likely.any(stint => stint.date == date and stint.lines.overlaps(lines))
}

pub spec fn Circle.comes_up(self, lines: Span, date: Date) -> Bool {
  any stint in @outlook.likely {
    stint.date == date and max(stint.lines.first, lines.first) <= min(stint.lines.last, lines.last)
  }
}

pub fn Circle.passage(self, lines: Span, viewer_id: Str) -> Passage {
  claim result.lines == lines and @shows(result, viewer_id)

  holder = @turns.get(lines.first).map(turn => Holder {
    turn: turn.number,
    name: @name_of(turn.holder),
    is_me: turn.holder == viewer_id,
    is_away: not @clashes(lines, turn.holder).is_empty(),
  })

  dates = forecast.dates_for(@outlook.likely, lines)
  Passage {
    work_id: @work_id,
    lines,
    opening: @line(lines.first),
    progress: @work.progress(lines),
    holder,
    dates,
    my_clashes: @clashes(lines, viewer_id),
    as_early_as: @sooner_date(lines, dates.first()),
  }
}

// It has just the evenings that its lines are forecast for, in order, and just the right warnings.
// The page shows no evenings for one that's marked as read.
pub spec fn Circle.shows(self, passage: Passage, viewer_id: Str) -> Bool {
  lines = passage.lines
  own = @outlook.likely.filter(
    it => max(it.lines.first, lines.first) <= min(it.lines.last, lines.last)
  )
  passage.dates == own.map(stint => stint.date)
    and (passage.progress is :read) == (lines.last < @work.first_unread)
    and (passage.progress is :unread) == (@work.first_unread <= lines.first)
    and @are_clashes(passage.my_clashes, lines, viewer_id)
    and match (@turns.get(lines.first), passage.holder) {
      (none, none) => true
      (some(turn), some(holder)) => holder.turn == turn.number
        and holder.is_me == (turn.holder == viewer_id)
        and holder.is_away == (any date: Date { @is_clash(lines, turn.holder, date) })
      else => false
    }
}

fn Circle.sooner_date(self, lines: Span, likely: Date?) -> Date? {
  soonest =
    try forecast.dates_for(@outlook.fastest, lines).first_where(date => date >= @calendar.today)
  if likely is some(date) and date <= soonest { none } else { soonest }
}

pub fn Circle.passages(self, viewer_id: Str) -> List<Passage> {
  claim result.map(passage => passage.lines) == @work.division.passages()
  claim every passage in result { @shows(passage, viewer_id) }

  @work.division.passages().map(lines => @passage(lines, viewer_id))
}

// Whatever is saved, nobody is told to expect a line that has been read, or on an evening that has
// been recorded or called off, or before a line that comes earlier in the text.
pub proof fn forecast_keeps_order(db: State, now: Moment, shared: Circle) {
  require shared.is_from(db, now)

  spec likely = shared.outlook.likely
  claim every stint in likely {
    stint.lines.first >= shared.work.first_unread
      and db.evenings.row(stint.date) is not none
      and db.readings.row(stint.date) is none
  }

  claim every i in 0..likely.size {
    every j in 0..i {
      likely[j].lines.last < likely[i].lines.first and likely[j].date < likely[i].date
    }
  }
}
