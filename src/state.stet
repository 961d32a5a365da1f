// What the server saves. Rows are held in memory, and each change is synced to a log on disk before
// the reply is sent. rules.stet has what every change has to follow.
import time { Date }
import server/members
import server/private_rows { Private }
import server/saved_state
import server/store
import ../share/division { Division }
import ../share/span { Span }
import ./forecast { Pace }
import ./helsinki
import ./notices
import ./roles { Role }
import ./rules
import ./stand_ins
import ./valid

// A form shows the message that follows each `where`.
pub type UserName = Text
  where not it.is_blank() and it.char_count() <= 100, "Enter a name of up to 100 characters."

pub type Title = Text
  where not it.is_blank() and it.char_count() <= 80, "Enter a title of up to 80 characters."

pub type Remark = Text where it.char_count() <= 200, "Keep this to 200 characters."

pub type NoteText = Text where it.char_count() <= 10_000, "Keep a note to 10,000 characters."

// A Latin text. It's called a work here, since Text is Stet's name for a string.
pub data Work { title: Title, division: Division, first_unread: Int, expected_pace: Pace }
  where division.lines.first <= first_unread <= division.lines.last + 1

pub fn Work.lines_read(self) -> Int { @first_unread - @division.lines.first }
pub fn Work.is_finished(self) -> Bool { @first_unread > @division.lines.last }

// A passage is `begun` if an evening has stopped in the middle of it.
pub type Progress = unread | begun | read

pub fn Work.progress(self, passage: Span) -> Progress {
  if passage.last < @first_unread { return :read }
  if passage.first < @first_unread { :begun } else { :unread }
}

// A work's id, and the number of one of its lines.
pub type Place = (Int, Int)

// One member's hold on a passage. A passage gets a new `number` whenever it changes hands, so
// that identifies the hold, even if the same member has the passage again later. `swap_id` is the
// swap that brought it, if one did.
pub data Turn { number: Int, work_id: Int, lines: Span, holder: Text, swap_id: Text? = none }

pub fn Turn.place(self) -> Place { (@work_id, @lines.first) }
pub fn Turn.post_on(self, date: Date) -> Post { (date, @work_id, @lines.first) }

pub data TurnIndexes { number: store.Index<Int> }

pub TurnIndexes is store.Indexes<Place, Turn> {
  fn add_keys(edit self, _place: Place, turn: Turn) { @number.add_unique(turn.number) }
}

pub type SwapStatus = open | accepted | declined | withdrawn

// It keeps both turns as they were when the offer was made. The holder of `offered` is asking.
pub data Swap {
  offered: Turn,
  wanted: Turn,
  message: Remark,
  offered_at: Moment,
  status: SwapStatus = :open,
} where offered.holder != wanted.holder

pub const max_daily_offers = 20

// `asker_and_day` has who made the offer, and on which day in Helsinki.
pub data SwapIndexes { party: store.Index<Text>, asker_and_day: store.Index<(Text, Date)> }

pub SwapIndexes is store.Indexes<Text, Swap> {
  fn add_keys(edit self, _id: Text, swap: Swap) {
    @party.add(swap.offered.holder)
    @party.add(swap.wanted.holder)
    @asker_and_day.add((swap.offered.holder, helsinki.date_at(swap.offered_at)))
  }
}

// The remark says when and where it is.
pub data Evening { remark: Remark }

pub data Absence {}

// An evening, and a passage's work and first line.
pub type Post = (Date, Int, Int)

// A member who reads `turn` on an evening that its holder will miss.
pub data StandIn { id: Text, member: Text, turn: Turn }

pub data StandInIndexes { id: store.Index<Text> }

pub StandInIndexes is store.Indexes<Post, StandIn> {
  fn add_keys(edit self, _post: Post, stand_in: StandIn) { @id.add_unique(stand_in.id) }
}

// What was read on one evening.
pub data Reading { work_id: Int, lines: Span }

pub data OptOut {}

// The reminders for one date, once their time has come. `unsent` has the user ids of those who were
// members then, and haven't been sent one for this date. If the evening was moved here, some of
// them may have had its reminder on an earlier date, as its `Reminded` says.
pub data Round { unsent: Set<Text> = Set() }

// Those who may have had one evening's reminder, by user id, with the date that theirs gave.
pub data Reminded { members: Map<Text, Date> = Map() }

pub data Note { text: NoteText }

pub type State {
  // By user id. Show these to others, and not email addresses.
  pub names: store.Table<Text, UserName> = store.Table(),

  pub works: store.Table<Int, Work> = store.Table(),  // by id, from 1
  pub latin: store.Table<Place, Text> = store.Table(),
  pub current_work: Int = 0,  // The id of the one that's being read, or 0 before there is one.

  // By the passage's first line, so it can't have two.
  pub turns: store.Table<Place, Turn, store.InMemory, TurnIndexes> = store.Table(),
  pub last_turn: Int = 0,  // The highest number that a turn has had.
  pub swaps: store.Table<Text, Swap, store.InMemory, SwapIndexes> = store.Table(),  // by id

  pub evenings: store.Table<Date, Evening> = store.Table(),
  pub absences: store.Table<(Date, Text), Absence> = store.Table(),  // by evening and user id
  pub readings: store.Table<Date, Reading> = store.Table(),

  // By evening and passage, so those can't have two.
  pub stand_ins: store.Table<Post, StandIn, store.InMemory, StandInIndexes> = store.Table(),

  // The user id of each recorded line's reader, if it had one. By evening and line.
  pub readers: store.Table<(Date, Int), Text> = store.Table(),
  pub has_readers: Bool = false,  // False in data from before readers were saved.

  pub opt_outs: store.Table<Text, OptOut> = store.Table(),  // Who has turned reminders off.

  // reminders.stet says how these two fit together.
  pub reminders: store.Table<Date, Round> = store.Table(),  // A row stays with its date.
  pub reminded: store.Table<Date, Reminded> = store.Table(),  // A row moves with its evening.
  pub has_reminded: Bool = false,  // False in data from before those were saved.

  // By user id, work and line.
  pub notes: store.Table<(Text, Int, Int), Private<Note>> = store.Table(),
}

pub State is store.Tables

pub fn State.last_recorded(self) -> Date? {
  claim if result is some(last) { @readings.row(last) is not none }
  claim every date: Date {
    if @readings.row(date) is not none { result is some(last) and date <= last }
  }

  @readings.all().reversed().limit(1).keys().first()
}

// Turns don't overlap, so only the last one that begins by this line can have it.
pub fn State.turn_with(self, work_id: Int, line: Int) -> Turn? {
  claim if result is some(turn) {
    turn.lines.has(line) and any first: Int { @turns.row((work_id, first)) == turn }
  }

  claim if valid.has_valid_turns(self) {
    every first: Int {
      if @turns.row((work_id, first)) is some(it) and it.lines.first <= line <= it.lines.last {
        result == it
      }
    }
  }

  nearest = @turns.all().under(work_id).through((work_id, line)).reversed().limit(1).to_list()
  (place, turn) = try nearest.first()
  prove @turns.row((work_id, place.1)) == turn
  if turn.lines.has(line) { turn } else { none }
}

// Whether a stand-in has a card on their first screen.
pub fn State.is_outstanding(self, date: Date, stand_in: StandIn) -> Bool {
  not @readings.has(date)
    and @works.get(stand_in.turn.work_id) is some(work)
    and work.progress(stand_in.turn.lines) is not :read
}

pub fn State.is_reminded(self, date: Date, member_id: Str) -> Bool {
  @reminded.get(date) is some(reminded) and reminded.members.has(member_id)
}

pub const database = saved_state.Database<State>.new()

// Users sign in with an email address that they've shown is theirs. Their session is in a cookie.
pub const store_options: saved_state.Options = saved_state.Options {
  members: members.Options {
    token_transport: :cookie,
    names: :confirmed_emails,
    // So that a leader who leaves can be removed by another.
    top_role: Role.leader.rank(),
  },
}

pub State is saved_state.Stored {
  keeps_members = true
  keeps_jobs = true
  staff_role = Role.leader.rank()  // The lowest rank for an export that takes `Staff`.

  fn add_to_change(before: State, edit after: State, edit tx: saved_state.Tx) {
    stand_ins.end_lapsed(edit after, tx)
    notices.tell_of_stand_downs(before, after, edit tx)
    notices.tell_of_drift(before, after, edit tx)
  }

  // This runs after every change, whichever mutation, job or sign-up made it. If a rule is broken,
  // nothing is saved.
  fn rules(before: State, after: State, edit tx: saved_state.Tx) {
    // A new table won't compile until it's listed here. Give it a rule in rules.stet.
    State {
      names: _,
      works: _,
      latin: _,
      current_work: _,
      turns: _,
      last_turn: _,
      swaps: _,
      evenings: _,
      absences: _,
      readings: _,
      stand_ins: _,
      readers: _,
      has_readers: _,
      opt_outs: _,
      reminders: _,
      reminded: _,
      has_reminded: _,
      notes: _,
    } = after

    rules.check_names_and_notes(before, after, edit tx)
    rules.check_texts(before, after, edit tx)
    rules.check_turns(before, after, edit tx)
    rules.check_swaps(before, after, edit tx)
    rules.check_evenings(before, after, edit tx)
    rules.check_reminders(before, after, edit tx)
    rules.check_stand_ins(before, after, edit tx)
    rules.check_readers(before, after, edit tx)

    // Each mutation keeps the rows valid by itself, with no help from the guards below.
    if not tx.skips_proof {
      proved require if valid.is_valid(before) { valid.is_valid(after) }
    }
  }

  // This runs after every change too, and on all the rows when a new release starts.
  fn invariants(before: State, after: State, edit checks: saved_state.Checks) {
    turns_fit = rules.turns_fit_passages(before, after)
    checks.guard_rule("a turn is for one whole passage", turns_fit)
    are_counted = rules.turns_are_counted(before, after)
    checks.guard_rule("no turn's number is ahead of the count", are_counted)
    are_listed = rules.records_have_evenings(before, after)
    checks.guard_rule("a recorded evening stays listed", are_listed)
    checks.guard_rule(
      "the first unread line follows the records",
      rules.records_add_up(before, after),
    )

    follow_on = rules.records_follow_on(before, after)
    checks.guard_rule("a text's records follow one another", follow_on)
    are_in_order = rules.evenings_are_recorded_in_order(before, after)
    checks.guard_rule("evenings are recorded in order", are_in_order)

    // So a release only starts on valid rows. The proof needs each guard's answer named here.
    all_hold = turns_fit and are_counted and are_listed and follow_on and are_in_order
    proved require if valid.is_valid(before) and checks.have_passed() and all_hold {
      valid.is_valid(after)
    }
  }
}
