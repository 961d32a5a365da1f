// Whom a member could swap with, and whom to suggest.
import server/backend { Now, User }
import ../share/span { Span }
import ./access { Member }
import ./circle { Circle, Passage }
import ./forecast
import ./state { State, Turn }
import ./swaps

pub data Partner {
  key turn: Int,
  name: Text,
  passage: Passage,
  suits_them: Bool,  // They'll be there for my lines.
  helps_them: Bool,  // They'd miss their own.
}

// Everyone whom I could still ask for this turn, in the order of the text.
export query for_turn(user: User, now: Now, db: State, number: Int) -> List<Partner> {
  member = access.member(user)
  shared = access.shared_circle(db, member, now) else return []
  mine = shared.turns.values().first_where(it => it.number == number and it.holder == member.id)
    else return []
  askable(db, member, shared, mine).map(theirs => partner(shared, mine, theirs))
}

// This is none if my turn needs no swap, or if there's none that would suit us both.
pub fn suggestion(db: State, member: Member, shared: Circle, mine: Turn) -> Partner? {
  if shared.clashes(mine.lines, mine.holder).is_empty() { return none }
  best(shared, mine, askable(db, member, shared, mine)).map(theirs => partner(shared, mine, theirs))
}

fn partner(shared: Circle, mine: Turn, theirs: Turn) -> Partner {
  Partner {
    turn: theirs.number,
    name: shared.name_of(theirs.holder),
    passage: shared.passage(theirs.lines, mine.holder),
    suits_them: shared.clashes(mine.lines, theirs.holder).is_empty(),
    helps_them: not shared.clashes(theirs.lines, theirs.holder).is_empty(),
  }
}

// The turns for which the server would take an offer of mine.
fn askable(db: State, member: Member, shared: Circle, mine: Turn) -> List<Turn> {
  if shared.work.progress(mine.lines) is not :unread { return [] }
  earlier = swaps.earlier_swaps(db, member)
  shared.turns.values().filter(theirs => {
    theirs.holder != mine.holder
      and shared.work.progress(theirs.lines) is :unread
      and swaps.earlier_offer(db, earlier, mine, theirs) is none
  })
}

// First a swap that gets the other member out of trouble too, then one whose evening is known, and
// then the nearest in the text, since that's the least change to what either has prepared.
fn best(shared: Circle, mine: Turn, others: [Turn]) -> Turn? {
  // Neither of us is sent to an evening that we'll miss, or that has passed.
  claim if result is some(theirs) {
    others.has(theirs)
      and will_attend(shared, mine.holder, theirs.lines)
      and will_attend(shared, theirs.holder, mine.lines)
  }

  // And if there's such a swap, one is suggested.
  claim if result is none {
    every theirs in others {
      not (will_attend(shared, mine.holder, theirs.lines)
        and will_attend(shared, theirs.holder, mine.lines))
    }
  }

  suitable = others.filter(theirs => {
    can_read(shared, mine.holder, theirs.lines) and can_read(shared, theirs.holder, mine.lines)
  })

  suitable.min_by(
    theirs => (
      shared.clashes(theirs.lines, theirs.holder).is_empty(),
      forecast.dates_for(shared.outlook.likely, theirs.lines).is_empty(),
      (theirs.lines.first - mine.lines.first).abs(),
    )
  )
}

fn can_read(shared: Circle, user_id: Str, lines: Span) -> Bool {
  claim result == will_attend(shared, user_id, lines)

  missed = shared.calendar.missed_by(user_id)
  forecast.dates_for(shared.outlook.likely, lines)
    .all(date => date >= shared.calendar.today and not missed.has(date))
}

spec fn will_attend(shared: Circle, user_id: Str, lines: Span) -> Bool {
  every stint in shared.outlook.likely {
    if max(stint.lines.first, lines.first) <= min(stint.lines.last, lines.last) {
      stint.date >= shared.calendar.today and every meeting in shared.calendar.meetings {
        meeting.date != stint.date or not meeting.away.has(user_id)
      }
    }
  }
}
