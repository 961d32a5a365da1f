// Proves that the screens which the circle shares don't depend on anyone's notes or offers, even in
// a count or a refusal. Nothing calls this code.
//
// It leaves out the queries that walk the caller's own notes or offers, since a proof can't compare
// two walks of a table that has changed. access.stet claims that those give nobody else's.
import server/backend { Now, User }
import server/private_rows { Private }
import ./home
import ./notes
import ./partners
import ./programme
import ./reader
import ./state { Note, Post, StandIn, State, Swap }
import ./study

type Outcome<T, E> = replied(T) | refused(E)

fn outcome<T, E>(f: fn() -> T fails E) -> Outcome<T, E> {
  :replied(f() catch failure { return :refused(failure) })
}

pub fn note_changes_no_reply(
  edit db: State,
  user: User,
  now: Now,
  turn: Int,
  key: (Text, Int, Int),
  note: Private<Note>,
) -> ProofOnly<Bool> fails nothing {
  claim result

  original = copy db
  db.notes.put(key, note)
  text = outcome(() => reader.whole_text(user, now, original))
  other_text = outcome(() => reader.whole_text(user, now, db))
  evenings = outcome(() => programme.all(user, now, original))
  other_evenings = outcome(() => programme.all(user, now, db))
  mine = outcome(() => home.overview(user, now, original))
  other_mine = outcome(() => home.overview(user, now, db))
  choices = outcome(() => partners.for_turn(user, now, original, turn))
  other_choices = outcome(() => partners.for_turn(user, now, db, turn))
  proof_only(
    identical(text, other_text)
      and identical(evenings, other_evenings)
      and identical(mine, other_mine)
      and identical(choices, other_choices)
  )
}

pub fn offer_changes_no_reply(
  edit db: State,
  user: User,
  now: Now,
  work_id: Int,
  line: Int,
  id: Text,
  swap: Swap,
) -> ProofOnly<Bool> fails nothing {
  claim result

  original = copy db
  db.swaps.put(id, swap)
  text = outcome(() => reader.whole_text(user, now, original))
  other_text = outcome(() => reader.whole_text(user, now, db))
  evenings = outcome(() => programme.all(user, now, original))
  other_evenings = outcome(() => programme.all(user, now, db))
  passage = outcome(() => study.passage(user, now, original, work_id, line))
  other_passage = outcome(() => study.passage(user, now, db, work_id, line))
  written = outcome(() => notes.mine(user, original))
  other_written = outcome(() => notes.mine(user, db))
  proof_only(
    identical(text, other_text)
      and identical(evenings, other_evenings)
      and identical(passage, other_passage)
      and identical(written, other_written)
  )
}

// Nor does the Text screen, with its holders, forecast and warnings, or the choice of partners,
// depend on who is standing in.
pub fn stand_in_changes_no_forecast(
  edit db: State,
  user: User,
  now: Now,
  turn: Int,
  post: Post,
  stand_in: StandIn,
) -> ProofOnly<Bool> fails nothing {
  claim result

  original = copy db
  db.stand_ins.put(post, stand_in)
  text = outcome(() => reader.whole_text(user, now, original))
  other_text = outcome(() => reader.whole_text(user, now, db))
  choices = outcome(() => partners.for_turn(user, now, original, turn))
  other_choices = outcome(() => partners.for_turn(user, now, db, turn))
  proof_only(identical(text, other_text) and identical(choices, other_choices))
}
