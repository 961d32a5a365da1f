// Exchanging two passages. One member offers, and nothing changes hands until the other accepts.
import calls
import time { Date }
import server/backend { Tx }
import ./access { Member }
import ./account
import ./helsinki
import ./notices
import ./roles { Role }
import ./state { max_daily_offers, Place, Remark, State, Swap, Turn }

// Both passages are given by their turns' numbers. Returns the swap's id.
export mutation offer(
  edit db: State,
  edit tx: Tx,
  mine: Int,
  theirs: Int,
  message: Remark = "",
) -> Text {
  // The rules would all hold if everything were refused, so this says exactly when it's taken.
  claim every here: Place {
    every there: Place {
      if (old db).turns.row(here) is some(offered)
          and (old db).turns.row(there) is some(wanted)
          and offered.number == mine
          and wanted.number == theirs {
        succeeds
          == (is_caller(old tx, offered.holder)
            and may_offer(old db, offered, wanted)
            and offers_made(old db, offered.holder, helsinki.date_at(tx.now)) < 20)
      }
    }
  }

  claim if succeeds {
    db.swaps.row(result) is some(swap)
      and swap.offered.number == mine
      and swap.wanted.number == theirs
      and swap.status is :open
  }

  member = access.acting_member(tx)
  (offered, wanted) = access.turns_to_swap(db, member, mine, theirs)
  swap = Swap { offered, wanted, message, offered_at: tx.now }
  if obstacle(db, swap) is some(reason) { fail calls.invalid(reason) }
  earlier = earlier_swaps(db, member)
  if earlier_offer(db, earlier, offered, wanted) is some(reason) { fail calls.invalid(reason) }
  today = helsinki.date_at(tx.now)
  if db.swaps.count_by(it => it.asker_and_day, (member.id, today)) >= max_daily_offers {
    fail calls.invalid("You've made {max_daily_offers} offers today. Please try again tomorrow.")
  }

  id = tx.new_id()
  db.swaps.insert(id, swap)
  notices.tell_of_offer(edit tx, id, swap)
  id
}

// It counts them whatever has become of them.
spec fn offers_made(db: State, member_id: Text, day: Date) -> Int {
  db.swaps.rows_with(it => it.asker_and_day, (member_id, day)).size()
}

// This leaves the daily limit aside, as the suggestions and the choice of partners do.
pub spec fn may_offer(db: State, offered: Turn, wanted: Turn) -> Bool {
  offered.holder != wanted.holder
    and is_as_offered(db, offered)
    and is_as_offered(db, wanted)
    and is_new(db, offered, wanted)
}

pub spec fn is_new(db: State, offered: Turn, wanted: Turn) -> Bool {
  every id: Text {
    if db.swaps.row(id) is some(other) { not stands_in_the_way(other, offered, wanted) }
  }
}

// The same offer or its reverse is open, or this member has already refused to give the asker these
// lines for those.
spec fn stands_in_the_way(other: Swap, offered: Turn, wanted: Turn) -> Bool {
  match other.status {
    :open => (other.offered == offered and other.wanted == wanted)
      or (other.offered == wanted and other.wanted == offered)
    :declined => (other.offered.holder, other.wanted.holder) == (offered.holder, wanted.holder)
      and (other.offered.work_id, other.offered.lines) == (offered.work_id, offered.lines)
      and (other.wanted.work_id, other.wanted.lines) == (wanted.work_id, wanted.lines)
    :accepted | :withdrawn => false
  }
}

export mutation accept(edit db: State, edit tx: Tx, id: Text) {
  // An open offer that the right member accepts fails only if a passage isn't as it was.
  claim if (old db).swaps.row(id) is some(swap) and swap.status is :open {
    succeeds
      == (is_caller(old tx, swap.wanted.holder)
        and is_as_offered(old db, swap.offered)
        and is_as_offered(old db, swap.wanted))
  }

  claim if succeeds and (old db).swaps.row(id) is some(swap) and swap.status is :open {
    db.turns.row(swap.offered.place())?.holder == swap.wanted.holder
      and db.turns.row(swap.wanted.place())?.holder == swap.offered.holder
      and db.swaps.row(id)?.status == :accepted
  }

  claim every place: Place {
    db.turns.row(place) == (old db).turns.row(place)
      or ((old db).swaps.row(id) is some(swap)
        and (place == swap.offered.place() or place == swap.wanted.place()))
  }

  swap = access.swap_to_answer(db, access.acting_member(tx), id)
  if swap.status is :accepted { return }
  check_is_open(swap)
  if obstacle(db, swap) is some(reason) { fail calls.invalid("The swap has failed. {reason}") }

  hand_over(edit db, swap.offered, swap.wanted.holder, id)
  hand_over(edit db, swap.wanted, swap.offered.holder, id)
  db.swaps.put(id, Swap { ..swap, status: :accepted })
  notices.tell_of_answer(edit tx, id, swap)
}

export mutation decline(edit db: State, edit tx: Tx, id: Text) {
  claim succeeds
    == ((old db).swaps.row(id) is some(swap)
      and swap.status is :open
      and is_caller(old tx, swap.wanted.holder))
  claim if succeeds { db.swaps.row(id)?.status == :declined }

  swap = access.swap_to_answer(db, access.acting_member(tx), id)
  check_is_open(swap)
  db.swaps.put(id, Swap { ..swap, status: :declined })
  notices.tell_of_answer(edit tx, id, swap)
}

export mutation withdraw(edit db: State, edit tx: Tx, id: Text) {
  claim succeeds
    == ((old db).swaps.row(id) is some(swap)
      and swap.status is :open
      and is_caller(old tx, swap.offered.holder))
  claim if succeeds { db.swaps.row(id)?.status == :withdrawn }

  swap = access.swap_to_withdraw(db, access.acting_member(tx), id)
  check_is_open(swap)
  db.swaps.put(id, Swap { ..swap, status: :withdrawn })
}

spec fn is_caller(tx: Tx, member_id: Str) -> Bool {
  tx.role >= Role.member.rank() and tx.user_id == member_id
}

fn hand_over(edit db: State, turn: Turn, holder: Str, swap_id: Str) {
  db.last_turn += 1
  db.turns.put(turn.place(), Turn { ..turn, number: db.last_turn, holder, swap_id: Text(swap_id) })
}

fn check_is_open(swap: Swap) {
  if swap.status is not :open {
    fail calls.invalid("That offer has already been {swap.status.name}.")
  }
}

// Returns why the swap can't be made now, or none if it can. Nothing saves that a swap has failed,
// so an offer is good again if the record that stopped it turns out to be a slip.
pub fn obstacle(db: State, swap: Swap) -> Text? {
  // The rules would all hold if every swap failed, so this says exactly when one does.
  claim (result is none) == (is_as_offered(db, swap.offered) and is_as_offered(db, swap.wanted))

  if obstacle_for(db, swap.offered) is some(reason) { return reason }
  obstacle_for(db, swap.wanted)
}

spec fn is_as_offered(db: State, turn: Turn) -> Bool {
  turn.work_id == db.current_work
    and db.turns.row((turn.work_id, turn.lines.first)) == turn
    and db.works.row(turn.work_id) is some(work)
    and work.first_unread <= turn.lines.first
}

fn obstacle_for(db: State, turn: Turn) -> Text? {
  subject: Text = "{turn.lines.title()} {if turn.lines.size() == 1 { "has" } else { "have" }}"
  if db.turns.get(turn.place()) != turn { return "{subject} changed hands." }
  if turn.work_id != db.current_work { return "The circle isn't reading that text now." }
  work = db.works.get(turn.work_id) else panic("works are never removed")
  match work.progress(turn.lines) {
    :unread => none
    :begun => "{subject} been partly read."
    :read => "{subject} been read."
  }
}

pub fn earlier_swaps(db: State, member: Member) -> List<Swap> {
  claim are_swaps_of(result, db, member.id)

  access.swaps_of(db, member).values()
}

pub spec fn are_swaps_of(found: [Swap], db: State, member_id: Str) -> Bool {
  (every swap in found {
    any id: Text { identical(db.swaps.row(id), some(swap)) }
  })
    and every id: Text {
      if db.swaps.row(id) is some(swap)
          and (swap.offered.holder == member_id or swap.wanted.holder == member_id) {
        any it in found { identical(it, swap) }
      }
    }
}

// Returns why this offer would only repeat one of the asker's `earlier` ones, or none if it's new.
pub fn earlier_offer(db: State, earlier: [Swap], offered: Turn, wanted: Turn) -> Text? {
  claim if are_swaps_of(earlier, db, offered.holder) {
    (result is none) == is_new(db, offered, wanted)
  }

  name = account.name_of(db, wanted.holder)
  for other in earlier {
    is_same = other.offered == offered and other.wanted == wanted
    is_reverse = other.offered == wanted and other.wanted == offered
    has_same_terms = is_alike(other.offered, offered) and is_alike(other.wanted, wanted)
    match other.status {
      :open if is_same => return "You've already asked {name} for this swap."
      :open if is_reverse => return "{name} has already offered you this swap. Just accept it."
      :declined if has_same_terms => return "{name} has declined this swap."
      else => continue
    }
  }

  none
}

// The same member has the same lines, even if they've given them back and reserved them in between.
fn is_alike(one: Turn, other: Turn) -> Bool {
  one.holder == other.holder and one.work_id == other.work_id and one.lines == other.lines
}
