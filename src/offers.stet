// A member's swaps, as they're shown to that member.
import ../share/span { Span }
import ./access { Member }
import ./account
import ./circle { Circle, Passage }
import ./state { State, Swap }
import ./swaps

// One that can still be accepted. `give` and `get` are from this member's side.
pub data Offer {
  key id: Text,
  other: Text,
  is_mine: Bool,
  give: Passage,
  get: Passage,
  message: Text,
}

pub data Outcome { key id: Text, summary: Text, offered_at: Moment, get: Span, may_withdraw: Bool }

// `ended` has the latest few, and any older one that can still be withdrawn, newest first.
pub data Offers { open: List<Offer> = [], ended: List<Outcome> = [] }

const max_ended = 5

pub fn for_member(db: State, member: Member, shared: Circle) -> Offers {
  var offers = Offers {}
  for id, swap in access.swaps_of(db, member) {
    if swap.offered.work_id != shared.work_id { continue }
    is_mine = swap.offered.holder == member.id
    (give, get) = if is_mine { (swap.offered, swap.wanted) } else { (swap.wanted, swap.offered) }
    other = account.name_of(db, get.holder)
    if ending(db, swap, is_mine, other) is some(how) {
      summary: Text = "Your {give.lines.words()} for {other}'s {get.lines.numbers()}: {how}"
      offers.ended.push(Outcome {
        id,
        summary,
        offered_at: swap.offered_at,
        get: get.lines,
        may_withdraw: is_mine and may_come_back(db, swap),
      })
    } else {
      offers.open.push(Offer {
        id,
        other,
        is_mine,
        give: shared.passage(give.lines, member.id),
        get: shared.passage(get.lines, member.id),
        message: swap.message,
      })
    }
  }

  offers.ended.reverse()
  older = offers.ended[min(max_ended, offers.ended.size)..].filter(it => it.may_withdraw)
  offers.ended.truncate(max_ended)
  offers.ended += older
  offers
}

// A record can be corrected or undone, but a passage that has changed hands ends an offer for good.
fn may_come_back(db: State, swap: Swap) -> Bool {
  swap.status is :open
    and db.turns.get(swap.offered.place()) == swap.offered
    and db.turns.get(swap.wanted.place()) == swap.wanted
}

// Says how the swap ended, or returns none if it hasn't.
fn ending(db: State, swap: Swap, is_mine: Bool, other: Str) -> Text? {
  (asker, asked): (Str, Str) = if is_mine { ("you", other) } else { (other, "you") }
  match swap.status {
    :open => "failed. {try swaps.obstacle(db, swap)}"
    :accepted => "{asked} accepted."
    :declined => "{asked} declined."
    :withdrawn => "{asker} withdrew the offer."
  }
}
