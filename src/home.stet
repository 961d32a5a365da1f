// One member's own turns, and what needs their attention.
import time { Date }
import server/backend { Now, User }
import ../share/span { Span }
import ./access { Member }
import ./account
import ./circle { Circle, Passage }
import ./offers { Offers }
import ./partners { Partner }
import ./programme { Agenda, Due, PaceReport }
import ./roles { Role }
import ./state { State }

// Someone who will stand in for me.
pub data Cover { key date: Date, name: Text }

pub data MyTurn { key number: Int, passage: Passage, suggestion: Partner?, covers: List<Cover> }

// Someone else's passage that I'm standing in for.
pub data StandingIn { key id: Text, date: Date, passage: Passage, holder: Text }

pub data Overview {
  title: Text,
  today: Date,
  lines: Span,
  lines_read: Int,
  passages: List<Passage>,
  mine: List<MyTurn>,  // those that haven't been read yet
  standing_in: List<StandingIn>,
  offers: Offers,
  next_evening: Agenda?,
  due: Due?,
  pace: PaceReport,
}

// This is none until a leader has added a text.
export query overview(user: User, now: Now, db: State) -> Overview? {
  claim succeeds == (user.role >= Role.member.rank())
  claim if succeeds and circle.load(db, now) is some(it) {
    result is some(shown)
      and are_mine(shown.mine, db, it, user.id)
      and every passage in shown.passages { it.shows(passage, user.id) }
  }

  member = access.member(user)
  shared = try access.shared_circle(db, member, now)
  today = shared.calendar.today
  next = shared.calendar.meetings.first_where(meeting => meeting.date >= today)
  Overview {
    title: shared.work.title,
    today,
    lines: shared.work.division.lines,
    lines_read: shared.work.lines_read(),
    passages: shared.passages(member.id),
    mine: my_turns(db, member, shared),
    standing_in: standing_in(db, member, shared),
    offers: offers.for_member(db, member, shared),
    next_evening: next.map(meeting => programme.agenda(db, member, shared, meeting)),
    due: programme.due(shared, member),
    pace: programme.pace_report(shared),
  }
}

// Each of my turns that has lines left is there, with its forecast, its warnings and its
// suggestion.
spec fn are_mine(shown: [MyTurn], db: State, shared: Circle, user_id: Str) -> Bool {
  to_come = shared.turns.values()
    .filter(turn => turn.holder == user_id and turn.lines.last >= shared.work.first_unread)
  shown.size == to_come.size and every i in 0..shown.size {
    shown[i].number == to_come[i].number
      and shown[i].passage.lines == to_come[i].lines
      and shared.shows(shown[i].passage, user_id)
      and partners.is_right(shown[i].suggestion, db, shared, to_come[i])
  }
}

fn my_turns(db: State, member: Member, shared: Circle) -> List<MyTurn> {
  claim are_mine(result, db, shared, member.id)

  coming =
    access.outstanding_stand_ins(db, member).filter(((date, _)) => date >= shared.calendar.today)
  shared.turns_to_come(member.id).map(turn => MyTurn {
    number: turn.number,
    passage: shared.passage(turn.lines, member.id),
    suggestion: partners.suggestion(db, member, shared, turn),
    covers: coming
      .filter(((_, it)) => it.turn.number == turn.number)
      .map(((date, it)) => Cover { date, name: account.name_of(db, it.member) }),
  })
}

fn standing_in(db: State, member: Member, shared: Circle) -> List<StandingIn> {
  mine = access.outstanding_stand_ins(db, member).filter(((_, it)) => it.member == member.id)
  mine.map(((date, it)) => StandingIn {
    id: it.id,
    date,
    passage: shared.passage(it.turn.lines, member.id),
    holder: shared.name_of(it.turn.holder),
  })
}
