// One member's own turns, and what needs their attention.
import time { Date }
import server/backend { Now, User }
import ../share/span { Span }
import ./access { Member }
import ./circle { Circle, Passage }
import ./offers { Offers }
import ./partners { Partner }
import ./programme { Agenda, Due, PaceReport }
import ./state { State }

pub data MyTurn { key number: Int, passage: Passage, suggestion: Partner? }

pub data Overview {
  title: Text,
  today: Date,
  lines: Span,
  lines_read: Int,
  passages: List<Passage>,
  mine: List<MyTurn>,  // those that haven't been read yet
  offers: Offers,
  next_evening: Agenda?,
  due: Due?,
  pace: PaceReport,
}

// This is none until a leader has added a text.
export query overview(user: User, now: Now, db: State) -> Overview? {
  member = access.member(user)
  shared = try access.shared_circle(db, member, now)
  today = shared.calendar.today
  next = shared.calendar.meetings.first_where(meeting => meeting.date >= today)
  Overview {
    title: shared.work.title,
    today,
    lines: shared.work.division.lines,
    lines_read: shared.work.lines_read(),
    passages: shared.passages(member.id),
    mine: my_turns(db, member, shared),
    offers: offers.for_member(db, member, shared),
    next_evening: next.map(meeting => programme.agenda(db, member, shared, meeting)),
    due: programme.due(shared, member),
    pace: programme.pace_report(shared),
  }
}

fn my_turns(db: State, member: Member, shared: Circle) -> List<MyTurn> {
  shared.turns_to_come(member.id).map(turn => MyTurn {
    number: turn.number,
    passage: shared.passage(turn.lines, member.id),
    suggestion: partners.suggestion(db, member, shared, turn),
  })
}
