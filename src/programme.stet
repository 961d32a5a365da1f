// The list of evenings, with what each of them has in store.
import time { Date }
import server/backend { Now, User }
import ./access { Member }
import ./account
import ./calendar { Meeting }
import ./state { Remark, State }

// `away` has the names of those who'll miss it.
pub data Agenda { key date: Date, remark: Remark, away: List<Text>, am_away: Bool }

pub data Programme { today: Date, is_leader: Bool, coming: List<Agenda> }

export query all(user: User, now: Now, db: State) -> Programme {
  member = access.member(user)
  calendar = access.calendar(db, member, now)
  Programme {
    today: calendar.today,
    is_leader: member.is_leader,
    coming: calendar.meetings.map(meeting => agenda(db, member, meeting)),
  }
}

fn agenda(db: State, member: Member, meeting: Meeting) -> Agenda {
  Agenda {
    date: meeting.date,
    remark: meeting.remark,
    away: meeting.away.map(id => account.name_of(db, id)).sorted(),
    am_away: meeting.away.has(member.id),
  }
}
