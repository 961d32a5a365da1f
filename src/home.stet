// One member's own turns, and what needs their attention.
import time { Date }
import server/backend { Now, User }
import ../share/span { Span }
import ./access
import ./circle { Passage }
import ./offers { Offers }
import ./programme { Agenda, Due, PaceReport }
import ./state { State }

pub data Overview {
  title: Text,
  today: Date,
  lines: Span,
  lines_read: Int,
  passages: List<Passage>,
  mine: List<Passage>,  // those that haven't been read yet
  offers: Offers,
  next_evening: Agenda?,
  due: Due?,
  pace: PaceReport,
}

// This is none until a leader has added a text.
export query overview(user: User, now: Now, db: State) -> Overview? {
  member = access.member(user)
  shared = try access.circle(db, member, now)
  (passages, today) = (shared.passages(member.id), shared.calendar.today)
  next = shared.calendar.meetings.first_where(meeting => meeting.date >= today)
  Overview {
    title: shared.work.title,
    today,
    lines: shared.work.division.lines,
    lines_read: shared.work.lines_read(),
    passages,
    mine: passages.filter(it => it.holder?.is_me == true and it.progress is not :read),
    offers: offers.for_member(db, member, shared),
    next_evening: next.map(meeting => programme.agenda(db, member, shared, meeting)),
    due: programme.due(shared, member),
    pace: programme.pace_report(shared),
  }
}
