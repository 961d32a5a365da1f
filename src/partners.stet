// Whom a member could swap with, and whom to suggest.
import time { Date }
import server/backend { Now, User }
import ../share/span { Span }
import ./access { Member }
import ./circle { Circle, Passage }
import ./forecast
import ./state { State, Turn }
import ./swaps
import ./valid

pub data Partner {
  key turn: Int,
  name: Text,
  passage: Passage,
  suits_them: Bool,  // They'll be there for my lines.
  helps_them: Bool,  // They'd miss their own.
}

// Everyone whom I could still ask for this turn, in the order of the text.
export query for_turn(user: User, now: Now, db: State, number: Int) -> List<Partner> {
  member = access.member(user)
  shared = access.shared_circle(db, member, now) else return []
  mine = shared.turns.values().first_where(it => it.number == number and it.holder == member.id)
    else return []
  askable(db, member, shared, mine).map(theirs => partner(shared, mine, theirs))
}

// This is none if my turn needs no swap, or if there's none that would suit us both.
pub fn suggestion(db: State, member: Member, shared: Circle, mine: Turn) -> Partner? {
  claim if member.id == mine.holder { is_right(result, db, shared, mine) }

  if shared.clashes(mine.lines, mine.holder).is_empty() { return none }
  best(shared, mine, askable(db, member, shared, mine)).map(theirs => partner(shared, mine, theirs))
}

// I get a suggestion just when I have a warning and some swap would do. It's one of those, and it
// shows the other passage's own forecast.
pub spec fn is_right(suggested: Partner?, db: State, shared: Circle, mine: Turn) -> Bool {
  is_needed = any date: Date { shared.is_clash(mine.lines, mine.holder, date) }
  match suggested {
    none => not is_needed
      or every theirs in shared.turns.values() { not would_do(db, shared, mine, theirs) }
    some(it) => is_needed and any theirs in shared.turns.values() {
      would_do(db, shared, mine, theirs) and is_about(it, shared, mine, theirs)
    }
  }
}

spec fn would_do(db: State, shared: Circle, mine: Turn, theirs: Turn) -> Bool {
  may_ask(db, shared, mine, theirs)
    and will_attend(shared, mine.holder, theirs.lines)
    and will_attend(shared, theirs.holder, mine.lines)
}

spec fn may_ask(db: State, shared: Circle, mine: Turn, theirs: Turn) -> Bool {
  theirs.holder != mine.holder
    and shared.work.first_unread <= min(mine.lines.first, theirs.lines.first)
    and swaps.is_new(db, mine, theirs)
}

spec fn is_about(it: Partner, shared: Circle, mine: Turn, theirs: Turn) -> Bool {
  it.turn == theirs.number
    and it.passage.lines == theirs.lines
    and shared.shows(it.passage, mine.holder)
}

fn partner(shared: Circle, mine: Turn, theirs: Turn) -> Partner {
  claim is_about(result, shared, mine, theirs)

  Partner {
    turn: theirs.number,
    name: shared.name_of(theirs.holder),
    passage: shared.passage(theirs.lines, mine.holder),
    suits_them: shared.clashes(mine.lines, theirs.holder).is_empty(),
    helps_them: not shared.clashes(theirs.lines, theirs.holder).is_empty(),
  }
}

// The turns for which the server would take an offer of mine.
fn askable(db: State, member: Member, shared: Circle, mine: Turn) -> List<Turn> {
  claim if member.id == mine.holder {
    every theirs: Turn {
      result.has(theirs) == (shared.has_turn(theirs) and may_ask(db, shared, mine, theirs))
    }
  }

  if shared.work.progress(mine.lines) is not :unread { return [] }
  earlier = swaps.earlier_swaps(db, member)
  shared.turns.values().filter(theirs => {
    theirs.holder != mine.holder
      and shared.work.progress(theirs.lines) is :unread
      and swaps.earlier_offer(db, earlier, mine, theirs) is none
  })
}

// First a swap that gets the other member out of trouble too, then one whose evening is known, and
// then the nearest in the text, since that's the least change to what either has prepared.
fn best(shared: Circle, mine: Turn, others: [Turn]) -> Turn? {
  // Neither of us is sent to an evening that we'll miss, or that has passed.
  claim if result is some(theirs) {
    others.has(theirs)
      and will_attend(shared, mine.holder, theirs.lines)
      and will_attend(shared, theirs.holder, mine.lines)
  }

  // And if there's such a swap, one is suggested.
  claim if result is none {
    every theirs in others {
      not (will_attend(shared, mine.holder, theirs.lines)
        and will_attend(shared, theirs.holder, mine.lines))
    }
  }

  suitable = others.filter(theirs => {
    can_read(shared, mine.holder, theirs.lines) and can_read(shared, theirs.holder, mine.lines)
  })

  suitable.min_by(
    theirs => (
      shared.clashes(theirs.lines, theirs.holder).is_empty(),
      forecast.dates_for(shared.outlook.likely, theirs.lines).is_empty(),
      (theirs.lines.first - mine.lines.first).abs(),
    )
  )
}

fn can_read(shared: Circle, user_id: Str, lines: Span) -> Bool {
  claim result == will_attend(shared, user_id, lines)

  missed = shared.calendar.missed_by(user_id)
  forecast.dates_for(shared.outlook.likely, lines)
    .all(date => date >= shared.calendar.today and not missed.has(date))
}

spec fn will_attend(shared: Circle, user_id: Str, lines: Span) -> Bool {
  every stint in shared.outlook.likely {
    if max(stint.lines.first, lines.first) <= min(stint.lines.last, lines.last) {
      stint.date >= shared.calendar.today and every meeting in shared.calendar.meetings {
        meeting.date != stint.date or not meeting.away.has(user_id)
      }
    }
  }
}

// Going by the saved rows, the server would take an offer of a suggested swap, and neither member
// has ticked an evening on which their new lines are forecast.
pub proof fn suggestion_does_no_harm(
  db: State,
  now: Moment,
  shared: Circle,
  mine: Turn,
  theirs: Turn,
) {
  require valid.is_valid(db), shared.is_from(db, now)
  require shared.has_turn(mine), shared.has_turn(theirs), would_do(db, shared, mine, theirs)
  claim swaps.may_offer(db, mine, theirs)
  claim every stint in shared.outlook.likely {
    (not stint.lines.overlaps(theirs.lines) or db.absences.row((stint.date, mine.holder)) is none)
      and (not stint.lines.overlaps(mine.lines)
        or db.absences.row((stint.date, theirs.holder)) is none)
  }
}
