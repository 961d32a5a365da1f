// The list of evenings, with what each of them has in store.
import time { Date }
import server/backend { Now, User }
import ../share/span { Span }
import ./access { Member }
import ./account
import ./calendar { Calendar, Meeting, Record }
import ./state { Remark, State }

// `away` has the names of those who'll miss it.
pub data Agenda { key date: Date, remark: Remark, away: List<Text>, am_away: Bool }

pub data PastEvening { key date: Date, work_id: Int, title: Text, lines: Span, readers: List<Text> }

// The evening that a leader should record next.
pub data Due { date: Date, work_id: Int, first_line: Int }

pub data Programme {
  today: Date,
  is_leader: Bool,
  due: Due?,
  coming: List<Agenda>,
  past: List<PastEvening>,
}

export query all(user: User, now: Now, db: State) -> Programme {
  member = access.member(user)
  calendar = access.calendar(db, member, now)
  Programme {
    today: calendar.today,
    is_leader: member.is_leader,
    due: due(db, member, calendar),
    coming: calendar.meetings.map(meeting => agenda(db, member, meeting)),
    past: calendar.records.reversed().map(record => past_evening(db, member, record)),
  }
}

fn agenda(db: State, member: Member, meeting: Meeting) -> Agenda {
  Agenda {
    date: meeting.date,
    remark: meeting.remark,
    away: meeting.away.map(id => account.name_of(db, id)).sorted(),
    am_away: meeting.away.has(member.id),
  }
}

pub fn due(db: State, member: Member, calendar: Calendar) -> Due? {
  work = try access.work(db, member, db.current_work)
  date = try calendar.meetings.first()?.date
  if not member.is_leader or date > calendar.today or work.is_finished() { return none }
  Due { date, work_id: db.current_work, first_line: work.first_unread }
}

fn past_evening(db: State, member: Member, record: Record) -> PastEvening {
  (work_id, lines) = (record.reading.work_id, record.reading.lines)
  turns = access.turns_in(db, member, work_id).filter(turn => turn.lines.overlaps(lines))
  var readers = List<Text>()
  for holder in Set.of(turns.map(turn => turn.holder)) { readers.push(account.name_of(db, holder)) }
  work = access.work(db, member, work_id) else panic("works are never removed")
  PastEvening { date: record.date, work_id, title: work.title, lines, readers }
}
