// What a change may do to the saved data, by subject. Each subject begins with a `check_` function,
// which `State.rules` calls, and which names its rules. The functions for those follow in the same
// order, and compare the State before a change with the State after it. Turns and evenings end with
// their invariants, which `State.invariants` names and calls.
//
// The mutations don't call any of these, but make checks of their own, so that one slip can't get
// past both.
import time { Date }
import server/saved_state { Tx }
import ../share/span { Span }
import ./helsinki
import ./roles { Role }
import ./state { Post, Reading, Reminded, StandIn, State, Swap, Turn }
import ./valid

// Who is making the change.
pub data Caller { id: Text, role: Int }

fn caller_of(tx: Tx) -> Caller { Caller { id: tx.user_id, role: tx.role } }
fn Caller.is_member(self) -> Bool { @role >= Role.member.rank() }
fn Caller.is_leader(self) -> Bool { @role >= Role.leader.rank() }

fn is_leaver(tx: Tx, id: Str) -> Bool { tx.members.get(id)?.disabled == true }

// ## Names and notes

pub fn check_names_and_notes(before: State, after: State, edit tx: Tx) {
  tx.guard_rule(
    "only a leader sets someone else's name",
    names_are_own(before, after, caller_of(tx)),
  )

  kept_notes =
    tx.keeps_rule("nobody but me changes my notes", notes_are_own(before, after, caller_of(tx)))
  proved require kept_notes
}

fn names_are_own(before: State, after: State, caller: Caller) -> Bool {
  caller.is_leader() or after.names.all_changes(before.names, (id, _, _) => id == caller.id)
}

fn notes_are_own(before: State, after: State, caller: Caller) -> Bool {
  after.notes.all_changes(before.notes, (key, _, note) => {
    key.0 == caller.id and (note is none or note?.owner == caller.id)
  })
}

// ## Texts

pub fn check_texts(before: State, after: State, edit tx: Tx) {
  kept_texts =
    tx.keeps_rule("only a leader changes a text", leader_keeps_texts(before, after, caller_of(tx)))
  proved require kept_texts
}

fn leader_keeps_texts(before: State, after: State, caller: Caller) -> Bool {
  caller.is_leader()
    or (after.current_work == before.current_work
      and after.works.all_changes(before.works, (_, _, _) => false)
      and after.latin.all_changes(before.latin, (_, _, _) => false))
}

// ## Turns

pub fn check_turns(before: State, after: State, edit tx: Tx) {
  kept_turns = tx.keeps_rule(
    "nobody is given a passage unasked, or loses one but to a leader or by leaving",
    turns_are_agreed(before, after, caller_of(tx), id => is_leaver(tx, id)),
  )
  proved require kept_turns

  kept_numbers = tx.keeps_rule(
    "a passage that changes hands gets a new number",
    turn_numbers_are_new(before, after),
  )
  proved require kept_numbers

  kept_holders = tx.keeps_rule(
    "a passage that has been read stays its holder's",
    read_passages_are_settled(before, after),
  )
  proved require kept_holders

  tx.guard_rule(
    "someone who has left gets no lines to read",
    leavers_get_no_lines(before, after, id => is_leaver(tx, id)),
    message: "That would give a passage to someone who has left the circle.",
  )
}

pub fn turns_are_agreed(
  before: State,
  after: State,
  caller: Caller,
  has_left: fn(Str) -> Bool,
) -> Bool {
  after.turns.all_changes(before.turns, (_, old_turn, new_turn) => match (old_turn, new_turn) {
    (none, some(reserved)) => caller.is_member() and reserved.holder == caller.id
    (some(freed), none) => caller.is_leader() or freed.holder == caller.id or has_left(freed.holder)
    (some(lost), some(gained)) => is_half_of_a_swap(before, after, caller, lost, gained)
    (none, none) => true
  })
}

// The only way for a passage to go straight from one member to another.
fn is_half_of_a_swap(
  before: State,
  after: State,
  caller: Caller,
  lost: Turn,
  gained: Turn,
) -> Bool {
  id = gained.swap_id else return false
  swap = before.swaps.get(id) else return false
  swap.status is :open
    and after.swaps.get(id)?.status == :accepted
    and caller.id == swap.wanted.holder
    and (lost == swap.offered or lost == swap.wanted)
    and is_carried_out(before, after, swap)
}

fn turn_numbers_are_new(before: State, after: State) -> Bool {
  before.last_turn <= after.last_turn
    and after.turns.all_changes(before.turns, (_, _, new_turn) => {
      turn = new_turn else return true
      before.last_turn < turn.number <= after.last_turn
    })
}

// A passage can be freed by the change that makes it unread again.
fn read_passages_are_settled(before: State, after: State) -> Bool {
  after.turns.all_changes(before.turns, (_, old_turn, new_turn) => {
    if new_turn is none and has_lines_left(after, old_turn) { return true }
    has_lines_left(before, old_turn) and has_lines_left(before, new_turn)
  })
}

fn has_lines_left(db: State, found: Turn?) -> Bool {
  turn = found else return true
  db.works.get(turn.work_id) is some(work) and work.first_unread <= turn.lines.last
}

// A member gets lines to read by being given a passage, or by a record dropping one that they hold.
pub fn leavers_get_no_lines(before: State, after: State, has_left: fn(Str) -> Bool) -> Bool {
  after.turns.all_changes(before.turns, (_, _, new_turn) => {
    turn = new_turn else return true
    not has_left(turn.holder)
  })
    and after.works.all_changes(before.works, (id, _, _) => {
      turns = after.turns.all().under(id).values()
      turns.all(turn => not has_left(turn.holder) or not has_lines_left(after, turn))
    })
}

// ### Invariants of turns

// This could be broken by saving a turn, or by dividing its text again.
pub fn turns_fit_passages(before: State, after: State) -> Bool {
  claim if valid.has_valid_turns(after) { result }

  after.turns.all_changes(before.turns, (place, _, new_turn) => {
    turn = new_turn else return true
    turn.place() == place and all_fit(after, turn.work_id, [turn])
  })
    and after.works.all_changes(before.works, (id, _, _) => {
      all_fit(after, id, after.turns.all().under(id).values())
    })
}

fn all_fit(db: State, work_id: Int, turns: [Turn]) -> Bool {
  claim result == every turn in turns {
    db.works.row(work_id) is some(work) and work.division.is_passage(turn.lines)
  }

  work = db.works.get(work_id) else return turns.is_empty()
  turns.all(turn => work.division.has_passage(turn.lines))
}

// `turn_numbers_are_new` only makes a number new if no saved turn is ahead of the count.
pub fn turns_are_counted(before: State, after: State) -> Bool {
  claim if valid.has_counted_turns(after) and before.last_turn <= after.last_turn { result }

  before.last_turn <= after.last_turn
    and after.turns.all_new_values(before.turns, turn => turn.number, it => it <= after.last_turn)
}

// ## Swaps

pub fn check_swaps(before: State, after: State, edit tx: Tx) {
  kept_swaps = tx.keeps_rule(
    "a swap is offered by one holder and answered by the other",
    swaps_are_agreed(before, after, caller_of(tx)),
  )
  proved require kept_swaps

  kept_offers = tx.keeps_rule(
    "an offer is of two unread passages, as they're held then",
    offers_are_of_present_turns(before, after),
  )
  proved require kept_offers

  kept_limit = tx.keeps_rule(
    "nobody makes more than 20 offers in a day",
    offers_are_within_limit(before, after, tx.now),
  )
  proved require kept_limit
}

// An offer's terms never change, and it's answered once.
fn swaps_are_agreed(before: State, after: State, caller: Caller) -> Bool {
  after.swaps.all_changes(before.swaps, (_, old_swap, new_swap) => {
    swap = new_swap else return false
    previous = old_swap else return swap.status is :open and swap.offered.holder == caller.id
    previous == Swap { ..swap, status: :open } and match swap.status {
      :open | :withdrawn => caller.id == swap.offered.holder
      :declined => caller.id == swap.wanted.holder
      :accepted => caller.id == swap.wanted.holder and is_carried_out(before, after, swap)
    }
  })
}

fn is_carried_out(before: State, after: State, swap: Swap) -> Bool {
  is_handed_over(before, after, swap.offered, swap.wanted.holder)
    and is_handed_over(before, after, swap.wanted, swap.offered.holder)
}

// Until now the passage had neither changed hands nor been read, and now it's `holder`'s.
fn is_handed_over(before: State, after: State, turn: Turn, holder: Str) -> Bool {
  is_held_and_unread(before, turn)
    and after.turns.get(turn.place()) is some(handed)
    and handed.holder == holder
    and handed.lines == turn.lines
}

fn is_held_and_unread(db: State, turn: Turn) -> Bool {
  db.turns.get(turn.place()) == turn
    and db.works.get(turn.work_id) is some(work)
    and work.first_unread <= turn.lines.first
}

// Otherwise an offer could name a turn that someone only gets later, and be accepted then.
fn offers_are_of_present_turns(before: State, after: State) -> Bool {
  after.swaps.all_changes(before.swaps, (_, old_swap, new_swap) => {
    swap = new_swap else return true
    old_swap is not none
      or (is_held_and_unread(before, swap.offered) and is_held_and_unread(before, swap.wanted))
  })
}

// Older data may have a day with more, so this only looks at new offers. Each has to bear the
// present time, or it could be counted towards another day.
fn offers_are_within_limit(before: State, after: State, now: Moment) -> Bool {
  after.swaps.all_changes(before.swaps, (_, old_swap, new_swap) => {
    swap = new_swap else return true
    if old_swap is not none { return true }
    key = (copy swap.offered.holder, helsinki.date_at(now))
    swap.offered_at == now
      and after.swaps.count_by(it => it.asker_and_day, key) <= state.max_daily_offers
  })
}

// ## Evenings, with their absences and records

pub fn check_evenings(before: State, after: State, edit tx: Tx) {
  kept_evenings = tx.keeps_rule(
    "only a leader lists and records the evenings",
    leader_keeps_evenings(before, after, caller_of(tx)),
  )
  proved require kept_evenings

  kept_absences = tx.keeps_rule(
    "nobody but me says whether I'll be away",
    absences_are_own(before, after, caller_of(tx)),
  )
  proved require kept_absences

  tx.guard_rule(
    "an evening isn't recorded before its day",
    records_have_happened(before, after, tx.now),
  )

  kept_next_text = tx.keeps_rule(
    "a text that follows a finished one gets no evening that has passed",
    next_text_gets_no_past_evening(before, after, tx.now),
  )
  proved require kept_next_text

  kept_coming = tx.keeps_rule(
    "a change of text calls off no evening that's recorded, or whose day isn't over",
    change_of_text_spares_evenings(before, after, tx.now),
  )
  proved require kept_coming

  kept_own_text = tx.keeps_rule(
    "changing or undoing a record never hands its evening to another text",
    recorded_evenings_keep_their_text(before, after),
  )
  proved require kept_own_text
}

fn leader_keeps_evenings(before: State, after: State, caller: Caller) -> Bool {
  caller.is_leader()
    or (after.evenings.all_changes(before.evenings, (_, _, _) => false)
      and after.readings.all_changes(before.readings, (_, _, _) => false))
}

fn absences_are_own(before: State, after: State, caller: Caller) -> Bool {
  after.absences.all_changes(
    before.absences,
    (key, _, _) => caller.is_member() and key.1 == caller.id,
  )
}

fn records_have_happened(before: State, after: State, now: Moment) -> Bool {
  after.readings.all_changes(before.readings, (date, _, reading) => {
    reading is none or date <= helsinki.date_at(now)
  })
}

// Such an evening would take the text's first lines, and their holder wouldn't be warned of an
// absence on the evening when they really come up.
fn next_text_gets_no_past_evening(before: State, after: State, now: Moment) -> Bool {
  if after.current_work == before.current_work { return true }
  previous = before.works.get(before.current_work) else return true
  next = after.works.get(after.current_work) else return true
  today = helsinki.date_at(now)
  not previous.is_finished()
    or next.is_finished()
    or after.evenings.all().keys().all(date => date >= today or after.readings.has(date))
}

fn change_of_text_spares_evenings(before: State, after: State, now: Moment) -> Bool {
  after.current_work == before.current_work
    or after.evenings.all_changes(before.evenings, (date, _, evening) => {
      evening is not none or (date < helsinki.date_at(now) and not before.readings.has(date))
    })
}

// An evening with no record counts towards the text in hand.
fn recorded_evenings_keep_their_text(before: State, after: State) -> Bool {
  after.readings.all_changes(before.readings, (_, old_reading, new_reading) => {
    was = old_reading else return true
    was.work_id == (new_reading?.work_id else after.current_work)
  })
}

// ### Invariants of evenings

pub fn records_have_evenings(before: State, after: State) -> Bool {
  claim if valid.has_valid_evenings(after) { result }

  after.readings.all_changes(before.readings, (date, _, _) => is_listed_if_recorded(after, date))
    and after.evenings.all_changes(
      before.evenings,
      (date, _, _) => is_listed_if_recorded(after, date),
    )
}

fn is_listed_if_recorded(db: State, date: Date) -> Bool {
  db.evenings.has(date) or not db.readings.has(date)
}

pub fn records_add_up(before: State, after: State) -> Bool {
  after.readings.totals_match(
    before.readings,
    key: reading => reading.work_id,
    amount: reading => reading.lines.size(),
    totals: after.works,
    totals_before: before.works,
    total: work => work.lines_read(),
  )
}

// Totals that add up could still hide a gap and an overlap of the same size.
pub fn records_follow_on(before: State, after: State) -> Bool {
  claim if valid.has_valid_records(after) { result }

  is_untouched = after.works.all_changes(before.works, (_, _, _) => false)
    and after.readings.all_changes(before.readings, (_, _, _) => false)
  is_untouched or all_follow_on(after)
}

fn all_follow_on(db: State) -> Bool {
  claim result == valid.has_valid_records(db)

  db.readings.all().to_list().all(((_, reading)) => db.works.has(reading.work_id))
    and db.works.all().to_list().all(((id, work)) => {
      follow_on(db, id, work.division.lines.first, work.first_unread)
    })
}

fn follow_on(db: State, work_id: Int, first: Int, first_unread: Int) -> Bool {
  require first <= first_unread
  claim result == valid.are_in_sequence(db, work_id, first, first_unread)

  records = db.readings.all().to_list().filter(((_, reading)) => reading.work_id == work_id)
  spans = records.map(((_, reading)) => reading.lines)
  prove every i in 0..records.size {
    every j in 0..i { records[j].0 < records[i].0 }
  }

  prove every i in 0..records.size { valid.recorded(db, work_id, records[i].0) == spans[i] }
  prove every date: Date {
    if valid.recorded(db, work_id, date) is not none {
      any i in 0..records.size { records[i].0 == date }
    }
  }

  proof valid.listed_in_sequence(db, work_id, first, first_unread, records.map(it => it.0), spans)
  are_end_to_end(spans, first, first_unread)
}

fn are_end_to_end(spans: [Span], first: Int, end: Int) -> Bool {
  require first <= end
  claim result == valid.are_tiles(spans, first, end)

  var next = first
  for done, lines in spans {
    invariant first <= next and valid.are_tiles(spans[..done], first, next)
    invariant next == if done == 0 { first } else { spans[done - 1].last + 1 }

    if lines.first != next {
      prove if valid.are_tiles(spans, first, end) { lines.first > next }
      prove if valid.are_tiles(spans, first, end) {
        every it in spans { not it.has(next) }
      }

      return false
    }

    next = lines.last + 1
  }

  prove every it in spans { not it.has(next) }
  next == end
}

pub fn evenings_are_recorded_in_order(before: State, after: State) -> Bool {
  claim if valid.has_valid_evenings(after) { result }

  is_untouched = after.evenings.all_changes(before.evenings, (_, _, _) => false)
    and after.readings.all_changes(before.readings, (_, _, _) => false)
  is_untouched or has_no_evening_passed_over(after)
}

fn has_no_evening_passed_over(db: State) -> Bool {
  claim result == every date: Date {
    every earlier: Date {
      if db.readings.row(date) is not none
          and earlier < date
          and db.evenings.row(earlier) is not none {
        db.readings.row(earlier) is not none
      }
    }
  }

  latest = db.last_recorded() else return true
  db.evenings.all().keys().all(date => date > latest or db.readings.has(date))
}

// ## Reminders

pub fn check_reminders(before: State, after: State, edit tx: Tx) {
  kept_opt_outs = tx.keeps_rule(
    "nobody but me turns my reminders on or off",
    opt_outs_are_own(before, after, caller_of(tx)),
  )
  proved require kept_opt_outs

  kept_rounds = tx.keeps_rule(
    "an evening's reminders begin once, from 09:00 three days before it until its day",
    reminders_begin_once(before, after, caller_of(tx), tx.now),
  )
  proved require kept_rounds

  kept_retries = tx.keeps_rule(
    "a reminder is only tried again for the evening that it was about",
    retries_are_of_the_same_evening(before, after),
  )
  proved require kept_retries

  kept_late = tx.keeps_rule(
    "an evening that's listed after its reminders' time gets none",
    late_evenings_get_no_reminders(before, after, tx.now),
  )
  proved require kept_late

  kept_reminded = tx.keeps_rule(
    "who has been reminded of an evening changes only by its mail, or as it's listed, moved or called off",
    reminded_stay_with_evenings(before, after, caller_of(tx)),
  )
  proved require kept_reminded

  kept_new = tx.keeps_rule(
    "nobody has been reminded of a newly listed evening",
    new_evenings_are_unreminded(before, after),
  )
  proved require kept_new
}

fn opt_outs_are_own(before: State, after: State, caller: Caller) -> Bool {
  after.opt_outs.all_changes(before.opt_outs, (id, _, _) => caller.is_member() and id == caller.id)
}

// Only the job that sends the mail, which has no caller, can have someone's tried again.
fn reminders_begin_once(before: State, after: State, caller: Caller, now: Moment) -> Bool {
  after.reminders.all_changes(before.reminders, (date, old_round, new_round) => {
    round = new_round else return false
    round.unsent.is_empty()
      or (caller.id == "" and (old_round is not none or is_reminder_time(date, now)))
  })
}

fn is_reminder_time(date: Date, now: Moment) -> Bool {
  match time.days_between(helsinki.date_at(now), date) {
    1 | 2 => true
    3 => helsinki.hour_at(now) >= 9
    else => false
  }
}

// Someone is only put back once they've been saved as reminded of the evening that's on that date.
fn retries_are_of_the_same_evening(before: State, after: State) -> Bool {
  after.reminders.all_changes(before.reminders, (date, old_round, new_round) => {
    (some(was), some(round)) = (old_round, new_round) else return true
    round.unsent.all(id => was.unsent.has(id) or before.is_reminded(date, id))
  })
}

fn late_evenings_get_no_reminders(before: State, after: State, now: Moment) -> Bool {
  after.evenings.all_changes(before.evenings, (date, old_evening, _) => {
    old_evening is not none
      or not is_reminder_time(date, now)
      or (after.reminders.get(date) is some(round) and round.unsent.is_empty())
  })
}

// The job that sends the mail has no caller, and nor has the change that fills in older data.
fn reminded_stay_with_evenings(before: State, after: State, caller: Caller) -> Bool {
  (after.has_reminded or not before.has_reminded)
    and after.reminded.all_changes(before.reminded, (date, _, _) => {
      caller.id == "" or before.evenings.has(date) != after.evenings.has(date)
    })
}

// An evening that comes to a date has either been moved there in this change, or is new.
fn new_evenings_are_unreminded(before: State, after: State) -> Bool {
  after.evenings.all_changes(before.evenings, (date, old_evening, _) => {
    reminded = after.reminded.get(date) else return true
    old_evening is not none
      or reminded.members.is_empty()
      or has_come_from_another_date(before, after, reminded)
  })
}

fn has_come_from_another_date(before: State, after: State, reminded: Reminded) -> Bool {
  not after.evenings.all_changes(before.evenings, (date, _, evening) => {
    evening is not none or before.reminded.get(date) != reminded
  })
}

// ## Stand-ins

pub fn check_stand_ins(before: State, after: State, edit tx: Tx) {
  kept_volunteers = tx.keeps_rule(
    "a stand-in volunteers, and only they or a leader can end that while it's needed",
    stand_ins_are_willing(before, after, caller_of(tx), id => is_leaver(tx, id)),
  )
  proved require kept_volunteers

  kept_stand_ins = tx.keeps_rule(
    "a stand-in will be there, and the holder whom they stand in for won't",
    stand_ins_are_in_force(after, id => is_leaver(tx, id)),
  )
  proved require kept_stand_ins
}

// Nobody takes another's place, or is put back unasked.
fn stand_ins_are_willing(
  before: State,
  after: State,
  caller: Caller,
  has_left: fn(Str) -> Bool,
) -> Bool {
  after.stand_ins.all_changes(
    before.stand_ins,
    (post, old_one, new_one) => match (old_one, new_one) {
      (none, some(begun)) => caller.is_member() and begun.member == caller.id
      (some(ended), none) => caller.is_leader()
        or ended.member == caller.id
        or has_left(ended.member)
        or not is_in_force(after, post, ended)
      (some(_), some(_)) => false
      (none, none) => true
    },
  )
}

// A change to almost any table could break this, so it looks at them all.
pub fn stand_ins_are_in_force(db: State, has_left: fn(Str) -> Bool) -> Bool {
  db.stand_ins.all().to_list().all(((post, stand_in)) => {
    is_in_force(db, post, stand_in) and not has_left(stand_in.member)
  })
}

pub fn is_in_force(db: State, post: Post, stand_in: StandIn) -> Bool {
  (date, work_id, first) = post
  work_id == db.current_work
    and db.evenings.has(date)
    and db.turns.get((work_id, first)) == stand_in.turn
    and db.absences.has((date, stand_in.turn.holder))
    and not db.absences.has((date, stand_in.member))
}

// ## Readers

pub fn check_readers(before: State, after: State, edit tx: Tx) {
  kept_readers = tx.keeps_rule(
    "a line's reader changes only when the line joins or leaves a record",
    readers_are_settled(before, after),
  )
  proved require kept_readers

  kept_rightful = tx.keeps_rule(
    "a line's reader was its stand-in, or held it when it was recorded and wasn't away",
    readers_had_their_turn(before, after),
  )
  proved require kept_rightful

  kept_records = tx.keeps_rule(
    "a record's lines get their readers, and those that it drops lose them",
    readers_follow_records(before, after),
  )
  proved require kept_records
}

// Only a leader can change a record, as `leader_keeps_evenings` says.
fn readers_are_settled(before: State, after: State) -> Bool {
  // One change may fill in the readers of older data, and nothing can ask for that again.
  if before.has_readers != after.has_readers { return after.has_readers }

  after.readers.all_changes(before.readers, (key, _, _) => {
    is_recorded(before, key.0, key.1) != is_recorded(after, key.0, key.1)
  })
}

fn readers_had_their_turn(before: State, after: State) -> Bool {
  after.readers.all_changes(before.readers, (key, _, reader) => {
    reader is none or reader == rightful_reader(before, after, key.0, key.1)
  })
}

// The two rules above would hold if nobody were ever named, or ever forgotten.
fn readers_follow_records(before: State, after: State) -> Bool {
  after.readings.all_changes(before.readings, (date, old_reading, new_reading) => {
    lines_follow(before, after, date, old_reading)
      and lines_follow(before, after, date, new_reading)
  })
}

fn lines_follow(before: State, after: State, date: Date, found: Reading?) -> Bool {
  reading = found else return true
  for line in reading.lines.first..=reading.lines.last {
    if is_recorded(before, date, line) != is_recorded(after, date, line)
        and after.readers.get((date, line)) != rightful_reader(before, after, date, line) {
      return false
    }
  }

  true
}

fn is_recorded(db: State, date: Date, line: Int) -> Bool {
  db.readings.get(date) is some(reading) and reading.lines.has(line)
}

// The reader that this change has to give a line, if it settles that line's reader.
pub fn rightful_reader(before: State, after: State, date: Date, line: Int) -> Text? {
  // The rules and the code both rest on `turn_with`, so this says who it is without that.
  claim if valid.has_valid_turns(before) {
    every member: Text {
      (result == member)
        == (after.readings.row(date) is some(record)
          and record.lines.first <= line <= record.lines.last
          and valid.is_to_read(before, member, date, record.work_id, line))
    }
  }

  reading = try after.readings.get(date)
  if not reading.lines.has(line) { return none }
  turn = try before.turn_with(reading.work_id, line)
  if before.stand_ins.get(turn.post_on(date)) is some(stand_in) { return stand_in.member }
  if before.absences.has((date, turn.holder)) { none } else { turn.holder }
}
