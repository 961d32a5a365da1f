// What a leader does to the circle's texts.
import calls { Edit }
import time { Date }
import server/backend { Now, Staff, Tx, User }
import ../share/division { Division }
import ../share/pasted { PassageLength }
import ../share/span { LineNumber, Span }
import ./access
import ./account
import ./forecast { Pace }
import ./helsinki
import ./reader { WholeText }
import ./state { State, Title, Work }
import ./valid

pub data NewText {
  title: Title,
  latin: Text,
  first_line: LineNumber = 1,
  passage_length: PassageLength = 8,
  expected_pace: Pace = 30,
}

// The new text becomes the one that the circle is reading.
export mutation add(_: Staff, edit db: State, edit tx: Tx, text: NewText) {
  claim if succeeds { are_idle_called_off(old db, db, tx.now) }

  latin = pasted.lines_of(text.latin)
  if pasted.problem_with(latin) is some(problem) { fail calls.invalid(problem, field: "latin") }
  last = LineNumber.of(text.first_line + latin.size - 1)
    else fail calls.invalid("The last line's number would be over 99,999.", field: "first_line")

  breaks = pasted.breaks_in(text.latin, text.passage_length).map(i => text.first_line + i)
  division = Division { lines: Span { first: text.first_line, last }, breaks: Set.of(breaks) }
  call_off_idle(edit db, tx.now)
  id = db.works.size() + 1
  db.works.insert(id, Work {
    title: text.title,
    division,
    first_unread: text.first_line,
    expected_pace: text.expected_pace,
  })

  for i, line in latin { db.latin.insert((id, text.first_line + i), line) }
  db.current_work = id
}

pub data Shelved { key id: Int, title: Text, lines: Span, lines_read: Int, is_current: Bool }

// Every text that the circle has had, newest first.
export query shelf(_: Staff, db: State) -> List<Shelved> {
  db.works.all().reversed().to_list().map(((id, work)) => Shelved {
    id,
    title: work.title,
    lines: work.division.lines,
    lines_read: work.lines_read(),
    is_current: id == db.current_work,
  })
}

// Goes back to a text that was set aside, with its reservations and where reading stopped.
export mutation take_up(_: Staff, edit db: State, edit tx: Tx, work_id: Int) {
  claim if db.works.row(work_id) is some(it) and it.first_unread <= it.division.lines.last {
    are_idle_called_off(old db, db, tx.now)
  } else {
    identical(db.evenings, (old db).evenings)
  }

  work = db.works.get(work_id) else fail calls.not_found("There's no such text.")
  if not work.is_finished() { call_off_idle(edit db, tx.now) }
  db.current_work = work_id
}

// Those that adding a text would call off, as would taking up one with lines left.
export query idle_evenings(_: Staff, now: Now, db: State) -> List<Date> {
  claim succeeds and every date: Date { result.has(date) == is_idle(db, date, now) }

  idle(db, now)
}

fn idle(db: State, now: Moment) -> List<Date> {
  claim every date: Date { result.has(date) == is_idle(db, date, now) }

  work = db.works.get(db.current_work) else return []
  if not work.is_finished() { return [] }
  today = helsinki.date_at(now)
  db.evenings.all().keys().filter(date => date < today and not db.readings.has(date))
}

// They would otherwise take the next text's first lines.
fn call_off_idle(edit db: State, now: Moment) {
  claim identical(db, State { ..old db, evenings: db.evenings })
  claim are_idle_called_off(old db, db, now)

  dates = idle(db, now)
  for done, date in dates {
    invariant identical(db, State { ..old db, evenings: db.evenings })
    invariant every it: Date {
      db.evenings.row(it) == if dates[..done].has(it) { none } else { (old db).evenings.row(it) }
    }

    db.evenings.remove(date)
  }
}

// The text in hand has been read to its end, and this evening's day is over with no record.
spec fn is_idle(db: State, date: Date, now: Moment) -> Bool {
  db.works.row(db.current_work) is some(work)
    and work.first_unread > work.division.lines.last
    and db.evenings.row(date) is not none
    and db.readings.row(date) is none
    and date < helsinki.date_at(now)
}

spec fn are_idle_called_off(before: State, after: State, now: Moment) -> Bool {
  every date: Date {
    after.evenings.row(date)
      == if is_idle(before, date, now) { none } else { before.evenings.row(date) }
  }
}

// For a misprint. The lines keep their numbers, so nobody's passage moves.
export mutation correct_line(
  _: Staff,
  edit db: State,
  work_id: Int,
  number: Int,
  change: Edit<Text>,
) -> Text {
  // A saved line may be any text at all, since older releases let more through.
  claim never panics
  claim if succeeds {
    db.latin.row((work_id, number)) == result
      and not result.is_blank()
      and result.char_count() <= 1_500
  }

  claim db.latin.differs_only_at((old db).latin, (work_id, number))
  claim identical(db, State { ..old db, latin: db.latin })

  saved = db.latin.get((work_id, number)) else fail calls.not_found("There's no such line.")
  latin = change.over(saved)
  if latin.is_blank() or latin.char_count() > pasted.max_line_length {
    fail calls.invalid("Enter the line's Latin.")
  }

  db.latin.put((work_id, number), latin)
  latin
}

// The forecast goes by this until an evening has been recorded.
export mutation set_expected_pace(
  _: Staff,
  edit db: State,
  work_id: Int,
  change: Edit<Pace>,
) -> Pace {
  work = access.work_in_hand(db, work_id)
  expected_pace = change.over(work.expected_pace)
  db.works.put(work_id, Work { ..work, expected_pace })
  expected_pace
}

export query to_divide(staff: Staff, now: Now, db: State) -> WholeText {
  reader.text_for(db, access.member(User.of_staff(staff)), now)
    else fail calls.not_found("The circle has no text yet.")
}

// Begins a new passage at `line`, or joins the one that begins there to the one before.
export mutation set_break(
  _: Staff,
  edit db: State,
  work_id: Int,
  line: LineNumber,
  is_break: Bool,
) {
  claim if valid.has_valid_turns(old db) { valid.has_valid_turns(db) }

  var work = access.work_in_hand(db, work_id)
  lines = work.division.lines
  if not (lines.first < line <= lines.last) {
    fail calls.invalid("A break has to come between two lines of the text.")
  }

  if work.division.breaks.has(line) == is_break { return }
  check_not_held(db, work_id, line)
  if is_break { work.division.breaks.add(line) } else { _ = work.division.breaks.swap_remove(line) }
  db.works.put(work_id, work)
}

// A break changes the passages on both sides of it.
fn check_not_held(db: State, work_id: Int, line: LineNumber) {
  for turn in db.turns.all().under(work_id).values() {
    if turn.lines.has(line - 1) or turn.lines.has(line) {
      name = account.name_of(db, turn.holder)
      fail calls.invalid(
        "{name} has reserved {turn.lines.words()}, so that passage has to be freed first."
      )
    }
  }
}
