// These tests break each rule on purpose. The mutations never do, so nothing else would notice if a
// rule were weakened or removed.
import ./fixtures { march }
import ./reminders

// Lea leads the circle, which is reading 30 lines. It read the first five on 4 March,
// and today is the 11th. Ann holds lines 1 to 5 and 11 to 15.
fn sample_state() -> State {
  var sample = State { current_work: 1 }
  division = Division { lines: Span { first: 1, last: 30 }, breaks: Set.of([6, 11, 16, 21]) }
  sample.works.insert(1, Work { title: "Aeneid I", division, first_unread: 1, expected_pace: 10 })
  for day in [4, 11, 18] { sample.evenings.insert(march(day), Evening { remark: "" }) }
  give(edit sample, "ann", 1)
  read_through(edit sample, 4, 5)
  give(edit sample, "ann", 11)
  sample
}

fn read_through(edit db: State, day: Int, last: Int) {
  work = db.works.get(1) else never
  db.readings.put(march(day), Reading {
    work_id: 1,
    lines: Span { first: work.first_unread, last },
  })

  db.works.put(1, Work { ..work, first_unread: last + 1 })
}

// Gives someone the five lines from `first`, with no checks.
fn give(edit db: State, holder: Str, first: Int) {
  db.last_turn += 1
  lines = Span { first, last: first + 4 }
  db.turns.put((1, first), Turn { number: db.last_turn, work_id: 1, lines, holder })
}

// Returns the name of the rule that `user_id` breaks with this edit, or "" if it's allowed.
fn broken_by(user_id: Str, make_edit: fn(edit State)) -> Text {
  broken_from(sample_state(), user_id, make_edit)
}

fn broken_from(before: State, user_id: Str, make_edit: fn(edit State)) -> Text {
  role: Role = match user_id {
    "lea" => :leader
    "newcomer" => :waiting
    else => :member
  }

  var after = copy before, tx = saved_state.fake_tx(user_id, march(11).start_of_day(), role.rank())
  make_edit(edit after)
  saved_state.run_rules(before, after, edit tx)
  if tx.broken_rule is some(rule) { "{rule.text()}" } else { "" }
}

fn unread_from(edit db: State, line: Int) {
  _ = db.works.update(1, work => { work.first_unread = line })
}

// ## Names and notes

test "only a leader sets someone else's name" {
  expect broken_by(each("ann", "lea"), db => db.names.put("ann", "Ann")) == ""
  expect broken_by("bo", db => db.names.put("ann", "Ann")).contains("someone else's name")
}

test "nobody but me changes my notes" {
  hers = Private("ann", Note { text: "Arms and the man" })
  expect broken_by("ann", db => db.notes.put(("ann", 1, 1), hers)) == ""
  expect broken_by("lea", db => db.notes.put((each("ann", "lea"), 1, 1), hers)).contains("my notes")

  var before = sample_state()
  before.notes.put(("ann", 1, 1), hers)
  expect broken_from(before, "lea", db => db.notes.remove(("ann", 1, 1))).contains("my notes")
}

// ## Texts

test "only a leader changes a text" {
  rule = "only a leader changes a text"
  expect broken_by("lea", db => db.latin.put((1, 1), "Arma")) == ""
  expect broken_by("ann", db => db.latin.put((1, 1), "Arma")).contains(rule)
  expect broken_by("ann", db => db.works.remove(1)).contains(rule)
  expect broken_by("ann", db => { db.current_work = 2 }).contains(rule)
}

// ## Turns

test "nobody is given a passage unasked, or loses one but to a leader or by leaving" {
  rule = "nobody is given a passage unasked"
  expect broken_by("bo", db => give(edit db, "bo", 16)) == ""
  expect broken_by("newcomer", db => give(edit db, "newcomer", 16)).contains(rule)
  expect broken_by(each("ann", "lea"), db => give(edit db, "bo", 16)).contains(rule)
  expect broken_by(each("ann", "bo", "lea"), db => give(edit db, "bo", 11)).contains(rule)
  expect broken_by(each("ann", "lea"), db => db.turns.remove((1, 11))) == ""
  expect broken_by(each("bo", ""), db => db.turns.remove((1, 11))).contains(rule)

  // A fake Tx has no members, so this calls the rule itself, as a start would.
  var after = sample_state()
  after.turns.remove((1, 11))
  (nobody, leaver) = (rules.Caller { id: "", role: 0 }, each("ann", "bo"))
  expect rules.turns_are_agreed(sample_state(), after, nobody, id => id == leaver)
    == (leaver == "ann")
}

test "a passage that changes hands gets a new number" {
  expect broken_by("ann", db => { db.last_turn = 0 }).contains("a new number")
  expect broken_by("ann", db => {
    old_turn = db.turns.get((1, 11)) else never
    db.turns.remove((1, 11))
    db.turns.put((1, 16), Turn { ..old_turn, lines: Span { first: 16, last: 20 } })
  }).contains("a new number")
}

test "a passage that has been read stays its holder's" {
  expect broken_by(each("ann", "lea"), db => db.turns.remove((1, 1))).contains("stays its holder's")
  expect broken_by("lea", db => {
    read_through(edit db, 11, 9)
    db.turns.remove((1, 1))
  }).contains("stays its holder's")

  // It can be freed as its record is undone.
  expect broken_by("lea", db => {
    db.readings.remove(march(4))
    unread_from(edit db, 1)
    db.turns.remove((1, 1))
  }) == ""
}

// A fake Tx has no members, so this calls the rule itself.
fn is_allowed_without(leaver: Str, make_edit: fn(edit State)) -> Bool {
  var after = sample_state()
  make_edit(edit after)
  rules.leavers_get_no_lines(sample_state(), after, id => id == leaver)
}

test "someone who has left gets no lines to read" {
  expect is_allowed_without("bo", db => give(edit db, "ann", 16))
  expect not is_allowed_without("bo", db => give(edit db, "bo", each(11, 16)))
  expect is_allowed_without("bo", db => unread_from(edit db, 1))
  expect not is_allowed_without("ann", db => unread_from(edit db, each(1, 5)))
  expect not is_allowed_without("ann", db => read_through(edit db, 11, 9))
}

test "a turn is for one whole passage" {
  expect broken_by("bo", db => give(edit db, "bo", each(12, 21))).contains("one whole passage")
  expect broken_by("lea", db => _ = db.works.update(1, work => work.division.breaks.add(13)))
    .contains("one whole passage")
}

// No change can do this, so it's tried as a release's start would meet it.
test "no turn's number is ahead of the count" {
  var stored = sample_state()
  expect rules.turns_are_counted(State {}, stored)
  stored.last_turn -= 1
  expect not rules.turns_are_counted(State {}, stored)
}

// ## Swaps

// Bo has offered lines 16 to 20 for Ann's 11 to 15.
fn with_offer() -> State {
  var sample = sample_state()
  give(edit sample, "bo", 16)
  (offered, wanted) = (sample.turns.get((1, 16)) else never, sample.turns.get((1, 11)) else never)
  offered_at = march(11).start_of_day()
  sample.swaps.insert("offer", Swap { offered, wanted, message: "", offered_at })
  sample
}

fn set_status(edit db: State, status: SwapStatus) {
  _ = db.swaps.update("offer", swap => { swap.status = status })
}

fn hand(edit db: State, holder: Str, first: Int) {
  give(edit db, holder, first)
  _ = db.turns.update((1, first), turn => { turn.swap_id = "offer" })
}

fn carry_out(edit db: State) {
  hand(edit db, "bo", 11)
  hand(edit db, "ann", 16)
  set_status(edit db, :accepted)
}

test "a swap is carried out by the one who was asked, whole, and with no other passage" {
  expect broken_from(with_offer(), "ann", db => carry_out(edit db)) == ""
  expect broken_from(with_offer(), each("bo", "cy", "lea"), db => carry_out(edit db)) != ""
  expect broken_from(with_offer(), "ann", db => set_status(edit db, :accepted)) != ""
  expect broken_from(with_offer(), "ann", db => {
    hand(edit db, "ann", 16)
    set_status(edit db, :accepted)
  }) != ""

  var before = with_offer()
  give(edit before, "cy", 6)
  expect broken_from(before, "ann", db => {
    carry_out(edit db)
    hand(edit db, "ann", 6)
  }) != ""
}

test "a swap isn't carried out once it's been withdrawn, or a passage was read or changed hands" {
  var before = with_offer()
  match each("withdrawn", "read", "hers again", "his again") {
    "withdrawn" => set_status(edit before, :withdrawn)
    "read" => read_through(edit before, 11, 11)
    "hers again" => give(edit before, "ann", 11)
    else => give(edit before, "bo", 16)
  }

  expect broken_from(before, "ann", db => carry_out(edit db)) != ""
}

test "a swap is offered by one holder and answered by the other" {
  (before, rule) = (with_offer(), "offered by one holder")
  swap = before.swaps.get("offer") else never
  expect broken_from(before, "bo", db => db.swaps.put("again", swap)) == ""
  expect broken_from(before, each("ann", "lea"), db => db.swaps.put("forged", swap)).contains(rule)
  expect broken_from(before, "ann", db => set_status(edit db, :withdrawn)).contains(rule)
  expect broken_from(before, "bo", db => set_status(edit db, :declined)).contains(rule)
  other_terms = Swap { ..swap, wanted: before.turns.get((1, 1)) else never }
  expect broken_from(before, "bo", db => db.swaps.put("offer", other_terms)).contains(rule)
}

test "an offer is of two unread passages, as they're held then" {
  var before = with_offer()
  var swap = before.swaps.get("offer") else never
  match each("read", "not yet hers", "not yet his") {
    "read" => read_through(edit before, 11, 11)
    "not yet hers" => swap.wanted.number = 9
    else => swap.offered.number = 9
  }

  expect broken_from(before, "bo", db => db.swaps.put("again", swap)).contains("two unread")
}

test "nobody makes more than 20 offers in a day" {
  (first, rule) = (with_offer().swaps.get("offer") else never, "more than 20 offers")
  var before = with_offer()
  for i in 2..=19 {
    before.swaps.insert("{i}", Swap { ..first, status: :withdrawn })
  }

  yesterdays = Swap { ..first, offered_at: first.offered_at - 24h }
  before.swaps.insert("yesterday's", yesterdays)
  expect broken_from(before, "bo", db => db.swaps.put("20", first)) == ""

  before.swaps.insert("20", first)
  expect broken_from(before, "bo", db => db.swaps.put("21", each(first, yesterdays))).contains(rule)

  // Older data may have more, and those can still be answered.
  before.swaps.insert("21", first)
  expect broken_from(before, "ann", db => carry_out(edit db)) == ""
}

// ## Evenings, with their absences and records

test "only a leader lists and records the evenings" {
  expect broken_by("ann", db => db.readings.remove(march(4))).contains("only a leader lists")
  expect broken_by("lea", db => db.evenings.put(march(25), Evening { remark: "" })) == ""
  expect broken_by("ann", db => db.evenings.put(march(25), Evening { remark: "" }))
    .contains("only a leader lists")
}

test "nobody but me says whether I'll be away" {
  expect broken_by("ann", db => db.absences.put((march(4), "ann"), Absence {})) == ""
  expect broken_by(each("bo", "lea"), db => db.absences.put((march(4), "ann"), Absence {}))
    .contains("nobody but me")
  expect broken_by("newcomer", db => db.absences.put((march(4), "newcomer"), Absence {}))
    .contains("nobody but me")
}

test "an evening isn't recorded before its day" {
  expect broken_by("lea", db => read_through(edit db, 11, 9)) == ""
  expect broken_by("lea", db => read_through(edit db, 18, 9)).contains("before its day")
}

// There's a second text on the shelf, and 10 March has passed with no record.
fn with_second_text() -> State {
  var sample = sample_state()
  sample.works.insert(2, Work { ..sample.works.get(1) else never, first_unread: 1 })
  sample.evenings.insert(march(10), Evening { remark: "" })
  sample
}

fn change_text(edit db: State, called_off: [Int]) {
  db.current_work = 2
  for day in called_off { db.evenings.remove(march(day)) }
}

test "a text that follows a finished one gets no evening that has passed" {
  var before = with_second_text()
  expect broken_from(before, "lea", db => change_text(edit db, [])) == ""

  before.evenings.insert(march(7), Evening { remark: "" })
  read_through(edit before, 7, 30)
  expect broken_from(before, "lea", db => change_text(edit db, [10])) == ""
  expect broken_from(before, "lea", db => change_text(edit db, []))
    .contains("no evening that has passed")
}

test "a change of text calls off no evening that's recorded, or whose day isn't over" {
  expect broken_from(with_second_text(), "lea", db => change_text(edit db, [each(4, 11, 18)]))
    .contains("calls off no evening")
}

fn undo_first_record(edit db: State) {
  db.readings.remove(march(4))
  unread_from(edit db, 1)
}

test "changing or undoing a record never hands its evening to another text" {
  rule = "to another text"
  var before = with_second_text()
  expect broken_from(before, "lea", db => undo_first_record(edit db)) == ""
  expect broken_from(before, "lea", db => {
    undo_first_record(edit db)
    change_text(edit db, [])
  }).contains(rule)

  expect broken_from(before, "lea", db => {
    _ = db.readings.update(march(4), reading => { reading.work_id = 2 })
  }).contains(rule)

  before.current_work = 2
  expect broken_from(before, "lea", db => undo_first_record(edit db)).contains(rule)
}

test "a recorded evening stays listed" {
  expect broken_by("lea", db => db.evenings.remove(march(4))).contains("stays listed")
  expect broken_by("lea", db => read_through(edit db, 10, 9)).contains("stays listed")
}

test "the first unread line follows the records" {
  expect broken_by("lea", db => db.readings.remove(march(4))).contains("follows the records")
  expect broken_by("lea", db => _ = db.works.update(1, work => { work.first_unread = 9 }))
    .contains("follows the records")
}

// Each of these leaves the totals right.
test "a text's records follow one another" {
  (fourth, eleventh) = each(
    ((1, 5), (5, 8)),   // an overlap
    ((1, 5), (7, 10)),  // a gap
    ((2, 6), (7, 10)),  // a late start
    ((5, 9), (1, 4)),   // the wrong order
  )
  expect broken_by_records((1, 4), (5, 9)) == ""
  expect broken_by_records(fourth, eleventh).contains("follow one another")
}

// Nine lines have been read on two evenings. Nobody holds a passage, so no line needs a reader.
fn broken_by_records(fourth: (Int, Int), eleventh: (Int, Int)) -> Text {
  var before = sample_state()
  read_through(edit before, 11, 9)
  for first in [1, 11] { before.turns.remove((1, first)) }
  broken_from(before, "lea", db => {
    for (day, (first, last)) in [(4, fourth), (11, eleventh)] {
      db.readings.put(march(day), Reading { work_id: 1, lines: Span { first, last } })
    }
  })
}

test "evenings are recorded in order" {
  rule = "recorded in order"
  expect broken_by("lea", db => db.evenings.put(march(3), Evening { remark: "" })).contains(rule)

  var before = sample_state()
  before.evenings.put(march(10), Evening { remark: "" })
  expect broken_from(before, "lea", db => read_through(edit db, 10, 9)) == ""
  expect broken_from(before, "lea", db => read_through(edit db, 11, 9)).contains(rule)
}

// ## Reminders

test "nobody but me turns my reminders on or off" {
  expect broken_by("ann", db => db.opt_outs.put("ann", OptOut {})) == ""
  expect broken_by(each("bo", "lea", ""), db => db.opt_outs.put("ann", OptOut {}))
    .contains("my reminders")

  var before = sample_state()
  before.opt_outs.put("ann", OptOut {})
  expect broken_from(before, "lea", db => db.opt_outs.remove("ann")).contains("my reminders")
}

// It's 02:00 in Helsinki on the 11th.
test "an evening's reminders begin once, from 09:00 three days before it until its day" {
  (rule, round) = ("reminders begin once", Round { unsent: Set.of([Text("ann")]) })
  expect broken_by("", db => db.reminders.put(march(each(12, 13)), round)) == ""
  expect broken_by("", db => db.reminders.put(march(each(11, 14, 15)), round)).contains(rule)

  var before = sample_state()
  before.reminders.put(march(13), Round {})
  expect broken_from(before, each("", "lea"), db => db.reminders.remove(march(13))).contains(rule)
  expect broken_from(before, "lea", db => db.reminders.put(march(13), round)).contains(rule)
}

test "a reminder is only tried again for the evening that it was about" {
  round = Round { unsent: Set.of([Text("ann")]) }
  var before = sample_state(), reminded = Reminded {}
  before.reminders.put(march(13), Round {})
  expect broken_from(before, "", db => db.reminders.put(march(13), round)).contains("tried again")

  reminded.members["ann"] = march(13)
  before.reminded.put(march(13), reminded)
  expect broken_from(before, "", db => db.reminders.put(march(13), round)) == ""
}

test "an evening that's listed after its reminders' time gets none" {
  evening = Evening { remark: "" }
  expect broken_by("lea", db => db.evenings.put(march(14), evening)) == ""
  expect broken_by("lea", db => db.evenings.put(march(13), evening)).contains("gets none")
  expect broken_by("lea", db => {
    db.evenings.put(march(13), evening)
    db.reminders.put(march(13), Round {})
  }) == ""
}

test "who has been reminded of an evening changes only by its mail, or as it's listed, moved or called off" {
  rule = "who has been reminded"
  var reminded = Reminded {}
  reminded.members["ann"] = march(18)
  expect broken_by("", db => db.reminded.put(march(18), reminded)) == ""
  expect broken_by("lea", db => db.reminded.put(march(18), reminded)).contains(rule)

  var before = sample_state()
  before.has_reminded = true
  before.reminded.put(march(18), reminded)
  expect broken_from(before, each("ann", "lea"), db => db.reminded.remove(march(18))).contains(rule)
  expect broken_from(before, "", db => { db.has_reminded = false }).contains(rule)
  expect broken_from(before, "lea", db => {
    db.evenings.put(march(19), db.evenings.get(march(18)) else never)
    db.evenings.remove(march(18))
    reminders.follow_move(edit db, march(18), march(19), march(11).start_of_day())
  }) == ""
}

test "nobody has been reminded of a newly listed evening" {
  (rule, evening) = ("a newly listed evening", Evening { remark: "" })
  var before = sample_state(), reminded = Reminded {}
  reminded.members["ann"] = march(4)
  before.reminded.put(march(25), reminded)
  expect broken_from(before, "lea", db => db.evenings.put(march(25), evening)).contains(rule)
  expect broken_from(before, "lea", db => {
    db.evenings.put(march(25), evening)
    db.reminded.remove(march(25))
  }) == ""

  // Nor does one that's moved there take over another's.
  expect broken_from(before, "lea", db => {
    db.evenings.put(march(25), evening)
    db.evenings.remove(march(18))
  }).contains(rule)
}

// ## Stand-ins

// Ann will miss 18 March, when Cy stands in for her lines 11 to 15.
fn with_stand_in() -> State {
  var sample = sample_state()
  sample.absences.put((march(18), "ann"), Absence {})
  stand_in(edit sample, "cy", 18)
  sample
}

fn stand_in(edit db: State, member: Str, day: Int) {
  turn = db.turns.get((1, 11)) else never
  db.stand_ins.put((march(day), 1, 11), StandIn { id: "{member} {day}", member, turn })
}

test "a stand-in volunteers, and only they or a leader can end that while it's needed" {
  rule = "a stand-in volunteers"
  post: Post = (march(18), 1, 11)
  var before = with_stand_in()
  expect broken_from(before, "bo", db => stand_in(edit db, "bo", 18)).contains(rule)
  expect broken_from(before, each("cy", "lea"), db => db.stand_ins.remove(post)) == ""
  expect broken_from(before, each("ann", "bo"), db => db.stand_ins.remove(post)).contains(rule)

  before.stand_ins.remove(post)
  expect broken_from(before, "cy", db => stand_in(edit db, "cy", 18)) == ""
  expect broken_from(before, each("ann", "lea"), db => stand_in(edit db, "cy", 18)).contains(rule)
  expect broken_from(before, "newcomer", db => stand_in(edit db, "newcomer", 18)).contains(rule)
}

// Every change ends those who would break this, so it calls the rule itself.
test "a stand-in will be there, and the holder whom they stand in for won't" {
  var db = with_stand_in()
  expect rules.stand_ins_are_in_force(db, _ => false)
  expect not rules.stand_ins_are_in_force(db, id => id == "cy")
  match each("he ticks", "she unticks", "hers again", "called off", "set aside") {
    "he ticks" => db.absences.put((march(18), "cy"), Absence {})
    "she unticks" => db.absences.remove((march(18), "ann"))
    "hers again" => give(edit db, "ann", 11)
    "called off" => db.evenings.remove(march(18))
    else => db.current_work = 2
  }

  expect not rules.stand_ins_are_in_force(db, _ => false)
}

// ## Readers

// Ann read lines 1 to 5. Reading has since stopped at line 11, and she's that line's reader too.
fn with_readers() -> State {
  var sample = sample_state()
  for line in 1..=5 { sample.readers.put((march(4), line), "ann") }
  record_with(edit sample, [(11, "ann")])
  sample
}

// Records lines 6 to 11 for 11 March.
fn record_with(edit db: State, readers: [(Int, Str)]) {
  read_through(edit db, 11, 11)
  for (line, reader) in readers { db.readers.put((march(11), line), reader) }
}

test "a line's reader changes only when the line joins or leaves a record" {
  (user, rule) = (each("ann", "lea"), "changes only when")
  var before = with_readers()
  expect broken_from(before, user, db => db.readers.remove((march(4), 5))).contains(rule)
  expect broken_from(before, user, db => db.readers.put((march(4), 5), "bo")).contains(rule)
  expect broken_from(before, user, db => db.readers.put((march(11), 12), "ann")).contains(rule)

  // Not even for the present holder, and not even while the record is being corrected.
  give(edit before, "bo", 11)
  expect broken_from(before, "lea", db => {
    db.readings.put(march(11), Reading { work_id: 1, lines: Span { first: 6, last: 12 } })
    _ = db.works.update(1, work => { work.first_unread = 13 })
    for line in 11..=12 { db.readers.put((march(11), line), "bo") }
  }).contains(rule)
}

fn fill_in(edit db: State, reader: Str) {
  db.has_readers = true
  db.readers.put((march(4), 1), reader)
}

test "older data gets its readers in one change, by the same rule, and never again" {
  expect broken_by("", db => fill_in(edit db, "ann")) == ""
  expect broken_by("", db => fill_in(edit db, "bo")).contains("held it when it was recorded")

  var before = with_readers()
  before.has_readers = true
  expect broken_from(before, "lea", db => { db.has_readers = false }).contains("changes only when")
}

test "a line's reader was its stand-in, or held it when it was recorded and wasn't away" {
  rule = "held it when it was recorded"
  expect broken_by("lea", db => record_with(edit db, [(11, "ann")])) == ""
  expect broken_by("lea", db => record_with(edit db, [(11, "bo")])).contains(rule)
  expect broken_by("lea", db => record_with(edit db, [(each(6, 10), "ann"), (11, "ann")]))
    .contains(rule)

  var before = sample_state()
  before.absences.put((march(11), "ann"), Absence {})
  expect broken_from(before, "lea", db => record_with(edit db, [])) == ""
  expect broken_from(before, "lea", db => record_with(edit db, [(11, "ann")])).contains(rule)

  before.absences.put((march(18), "ann"), Absence {})
  stand_in(edit before, "bo", 18)
  stand_in(edit before, "cy", 11)
  expect broken_from(before, "lea", db => record_with(edit db, [(11, "cy")])) == ""
  expect broken_from(before, "lea", db => record_with(edit db, [(11, each("ann", "bo"))]))
    .contains(rule)
  expect broken_from(before, "lea", db => record_with(edit db, [])).contains("get their readers")
}

test "a record's lines get their readers, and those that it drops lose them" {
  rule = "get their readers"
  expect broken_by("lea", db => record_with(edit db, [])).contains(rule)
  expect broken_from(with_readers(), "lea", db => {
    db.readings.remove(march(11))
    _ = db.works.update(1, work => { work.first_unread = 6 })
  }).contains(rule)
}
