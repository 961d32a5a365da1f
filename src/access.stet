// Who may see and do what. Queries and mutations get their rows from these functions, and don't
// test the user themselves. An export that's only for leaders takes `Staff`.
import calls
import time { Date }
import server/backend { Tx, User }
import server/members
import server/private_rows { Private }
import ../share/dates
import ./account
import ./calendar { Calendar }
import ./circle { Circle }
import ./roles { Role }
import ./state { Evening, Note, NoteText, Place, Post, StandIn, State, Swap, Turn, Work }

// A caller who has been let in. Only this module can make one, so a query can't skip the check.
pub check Member { pub readonly id: Text, pub readonly is_leader: Bool }

pub fn member(user: User) -> Member { admit(user.id, user.role) }

// For a mutation. `State.rules` goes by the Tx, so its proofs need the caller to come from there.
pub fn acting_member(tx: Tx) -> Member { admit(tx.user_id, tx.role) }

// Who may get mail about the circle. An invitee hasn't shown that the address is theirs.
pub fn recipient(found: members.Member?) -> Member? {
  claim (result is not none)
    == (found is some(it) and it.role >= Role.member.rank() and not it.disabled and not it.invited)

  person = try found
  if person.disabled or person.invited { return none }
  admit(person.id, person.role) catch _ { return none }
}

// The user ids of those who get mail that's for the whole circle.
pub fn recipients(db: State, tx: Tx) -> List<Text> {
  db.names.all().keys().filter(id => recipient(tx.members.get(id)) is not none)
}

fn admit(id: Str, rank: Int) -> Member {
  if rank < Role.member.rank() {
    fail calls.forbidden("The circle's leader hasn't let you in yet.").with_code("waiting")
  }

  Member { id, is_leader: rank >= Role.leader.rank() }
}

pub fn shared_calendar(db: State, _member: Member, now: Moment) -> Calendar {
  calendar.load(db, now)
}

pub fn evening(db: State, date: Date) -> Evening {
  db.evenings.get(date) else fail calls.invalid(
    "There's no evening on {dates.long(date)}. It may have been moved or called off."
  )
}

// Every member sees all of this. It's none until there's a text.
pub fn shared_circle(db: State, _member: Member, now: Moment) -> Circle? { circle.load(db, now) }

pub fn work(db: State, _member: Member, work_id: Int) -> Work? { db.works.get(work_id) }

pub fn line(db: State, _member: Member, place: Place) -> Text? { db.latin.get(place) }

// The user ids of those who read on an evening, in the order of the text.
pub fn readers(db: State, _member: Member, date: Date) -> Set<Text> {
  Set.of(db.readers.all().under(date).values())
}

// Returns the work that a change is about. A screen may still be showing one that has been set
// aside.
pub fn work_in_hand(db: State, work_id: Int) -> Work {
  if work_id == db.current_work and db.works.get(work_id) is some(work) { return work }
  fail calls.invalid("The circle isn't reading that text now.")
}

pub fn turn(db: State, _member: Member, number: Int) -> (Place, Turn) {
  claim if succeeds {
    db.turns.row(result.0) == result.1 and result.1.number == number
  }

  claim every place: Place {
    if db.turns.row(place) is some(it) and it.number == number { succeeds and result.1 == it }
  }

  db.turns.find(it => it.number, number)
    else fail calls.invalid("That passage has changed hands since you saw it.")
}

pub fn turn_to_give_back(db: State, caller: Member, number: Int) -> (Place, Turn) {
  (place, found) = turn(db, caller, number)
  if found.holder != caller.id and not caller.is_leader {
    fail calls.forbidden("That isn't your passage.")
  }

  (place, found)
}

// Returns the turn that's offered, and the one that's wanted for it.
pub fn turns_to_swap(db: State, caller: Member, mine: Int, theirs: Int) -> (Turn, Turn) {
  ((_, offered), (_, wanted)) = (turn(db, caller, mine), turn(db, caller, theirs))
  if offered.holder != caller.id { fail calls.forbidden("That isn't your passage.") }
  if wanted.holder == caller.id { fail calls.invalid("Both of those passages are yours.") }
  (offered, wanted)
}

pub fn stand_in_at(db: State, _member: Member, post: Post) -> StandIn? { db.stand_ins.get(post) }

// With their evenings, in order.
pub fn outstanding_stand_ins(db: State, _member: Member) -> List<(Date, StandIn)> {
  db.stand_ins.all()
    .to_list()
    .filter(((post, stand_in)) => db.is_outstanding(post.0, stand_in))
    .map(((post, stand_in)) => (post.0, stand_in))
}

pub fn post_to_end(db: State, caller: Member, id: Str, shown: Date?) -> Post {
  (post, found) = db.stand_ins.find(it => it.id, id) else {
    if shown is some(date) { _ = evening(db, date) }
    fail calls.invalid("They're no longer standing in.")
  }

  if found.member != caller.id and not caller.is_leader {
    fail calls.forbidden("Only a leader can remove someone else.")
  }

  post
}

// A swap is only for the two members in it. These are by id, oldest first.
pub fn swaps_of(db: State, caller: Member) -> Map<Text, Swap> {
  claim every id: Text {
    if db.swaps.row(id) is some(swap)
        and (swap.offered.holder == caller.id or swap.wanted.holder == caller.id) {
      identical(result.get(id), some(swap))
    } else {
      result.get(id) is none
    }
  }

  db.swaps.all_with_key(it => it.party, caller.id).to_map()
}

fn own_swap(db: State, caller: Member, id: Str) -> Swap {
  if db.swaps.get(id) is some(swap)
      and (swap.offered.holder == caller.id or swap.wanted.holder == caller.id) {
    return swap
  }

  fail calls.not_found("There's no such offer.")
}

pub fn swap_to_answer(db: State, caller: Member, id: Str) -> Swap {
  swap = own_swap(db, caller, id)
  if swap.wanted.holder != caller.id {
    fail calls.forbidden("Only the member you asked can answer.")
  }

  swap
}

pub fn swap_to_withdraw(db: State, caller: Member, id: Str) -> Swap {
  swap = own_swap(db, caller, id)
  if swap.offered.holder != caller.id {
    fail calls.forbidden("Only the member who asked can withdraw.")
  }

  swap
}

pub fn wants_reminders(db: State, user: User) -> Bool? {
  if user.role < Role.member.rank() { none } else { not db.opt_outs.has(user.id) }
}

pub fn own_notes(db: State, caller: Member) -> Map<Place, NoteText> {
  claim every place, _ in result {
    db.notes.row((caller.id, place.0, place.1))?.owner == caller.id
  }

  var found = Map<Place, NoteText>()
  for ((_, work_id, number), stored) in db.notes.all().under(caller.id).to_list() {
    if open_note(caller, stored) is some(note) { found[(work_id, number)] = note.text }
  }

  found
}

// This is the only function that can look inside a note, as main.stet claims.
pub fn open_note(caller: Member, stored: Private<Note>) -> read Note? {
  from stored
  claim if result is not none { stored.owner == caller.id }

  stored.read(private_rows.read_as(caller.id))
}
