// The list of evenings, with what each of them has in store.
import time { Date }
import server/backend { Now, User }
import ../share/span { Span }
import ./access { Member }
import ./account
import ./calendar { Meeting, Record }
import ./circle { Circle, Passage }
import ./forecast { Pace }
import ./state { Remark, State }

pub data Volunteer { id: Text, name: Text, is_me: Bool }

// The part of a passage that falls on one evening.
pub data Slot {
  passage: Passage,
  lines: Span,
  opening: Text,
  is_holder_away: Bool,
  stand_in: Volunteer?,
}

pub data Agenda {
  key date: Date,
  remark: Remark,
  away: List<Text>,  // names
  am_away: Bool,
  lines: Span?,  // none if there's no text left by then
  slots: List<Slot>,
}

pub data PastEvening { key date: Date, work_id: Int, title: Text, lines: Span, readers: List<Text> }

// The evening that a leader should record next.
pub data Due { date: Date, work_id: Int, first_line: Int }

pub data PaceBar { key date: Date, lines: Int, is_recent: Bool }

pub data PaceReport {
  work_id: Int,
  pace: Pace,
  bars: List<PaceBar>,
  finishes_on: Date?,
  evenings_lacking: Int,
}

pub data Programme {
  today: Date,
  is_leader: Bool,
  due: Due?,
  coming: List<Agenda>,
  past: List<PastEvening>,
  pace: PaceReport?,
}

export query all(user: User, now: Now, db: State) -> Programme {
  member = access.member(user)
  (calendar, found) =
    (access.shared_calendar(db, member, now), access.shared_circle(db, member, now))
  Programme {
    today: calendar.today,
    is_leader: member.is_leader,
    due: if found is some(shared) { due(shared, member) } else { none },
    coming: calendar.meetings.map(meeting => agenda(db, member, found, meeting)),
    past: calendar.records.reversed().map(record => past_evening(db, member, record)),
    pace: found.map(shared => pace_report(shared)),
  }
}

pub fn agenda(db: State, member: Member, found: read Circle?, meeting: Meeting) -> Agenda {
  var result = Agenda {
    date: meeting.date,
    remark: meeting.remark,
    away: meeting.away.map(id => account.name_of(db, id)).sorted(),
    am_away: meeting.away.has(member.id),
    lines: none,
    slots: [],
  }

  shared = found else return result
  stint = shared.outlook.likely.first_where(it => it.date == meeting.date) else return result
  result.lines = stint.lines
  for whole in shared.work.division.passages() {
    lines = whole.shared_with(stint.lines) else continue
    stand_in = access.stand_in_at(db, member, (meeting.date, shared.work_id, Int(whole.first)))
    result.slots.push(Slot {
      passage: shared.passage(whole, member.id),
      lines,
      opening: shared.line(lines.first),
      is_holder_away: shared.turns.get(whole.first) is some(turn) and meeting.away.has(turn.holder),
      stand_in: stand_in.map(it => Volunteer {
        id: it.id,
        name: account.name_of(db, it.member),
        is_me: it.member == member.id,
      }),
    })
  }

  result
}

pub fn due(shared: Circle, member: Member) -> Due? {
  stint = try shared.outlook.likely.first()
  if not member.is_leader or stint.date > shared.calendar.today { return none }
  Due { date: stint.date, work_id: shared.work_id, first_line: stint.lines.first }
}

fn past_evening(db: State, member: Member, record: Record) -> PastEvening {
  (work_id, lines) = (record.reading.work_id, record.reading.lines)
  var readers = List<Text>()
  for id in access.readers(db, member, record.date) { readers.push(account.name_of(db, id)) }
  work = access.work(db, member, work_id) else panic("works are never removed")
  PastEvening { date: record.date, work_id, title: work.title, lines, readers }
}

const max_bars = 6

pub fn pace_report(shared: Circle) -> PaceReport {
  records = shared.calendar.records_of(shared.work_id)
  var bars = List<PaceBar>()
  for i in max(0, records.size - max_bars)..records.size {
    is_recent = i >= records.size - forecast.recent_count
    bars.push(PaceBar { date: records[i].date, lines: records[i].reading.lines.size(), is_recent })
  }

  (pace, final) = (shared.outlook.pace, shared.outlook.likely.last())
  lines_left =
    shared.work.division.lines.last - (final?.lines.last else (shared.work.first_unread - 1))
  PaceReport {
    work_id: shared.work_id,
    pace,
    bars,
    finishes_on: if lines_left == 0 { final?.date } else { none },
    evenings_lacking: lines_left.ceil_div(pace),
  }
}
