// The circle that most scenes start from, and the steps and questions that they share.
import calls { Edit, Seen }
import time { Date }
import server/scenarios { Reply, TestClient, move_clock }
import ../share/span { Span }
import ./account { signed_in }
import ./circle { Passage }
import ./home { Overview }
import ./people { invited }
import ./reader
import ./texts { NewText }
import ./turns
import ./evenings { Series }
import ./readings
import ./absences
import ./notes
import ./programme { Slot }
import ./stand_ins
import ./study
import ./swaps

pub const aeneid: Str = embed "../test/aeneid.txt"

pub data Cast { leader: TestClient, ann: TestClient, bo: TestClient, cy: TestClient }

// That's 60 lines, in twelve passages of five, at ten lines an evening.
pub fn aeneid_text() -> NewText {
  latin = aeneid.lines().chunks(5).map(passage => passage.join("\n")).join("\n\n")
  NewText { title: "Aeneid I", latin, passage_length: 100, expected_pace: 10 }
}

pub fn add_aeneid(leader: TestClient) { leader.send(Server.texts.add(aeneid_text())) }

pub fn circle_with_text() -> Cast {
  leader = signed_in("leader")
  add_aeneid(leader)
  Cast { leader, ann: invited("Ann").0, bo: invited("Bo").0, cy: invited("Cy").0 }
}

// Scenes start on Monday 1 March 2027, so the Thursdays are the 4th, 11th, 18th and 25th.
pub fn march(day: Int) -> Date { Date { year: 2027, month: 3, day } }

pub fn circle_with_evenings() -> Cast {
  cast = circle_with_text()
  _ = cast.leader.send(Server.evenings.add(Series { first: march(4), count: 4 }))
  cast
}

// Takes a time in UTC. Helsinki is two hours ahead until 28 March, so "03-08T07:00" is when
// reminders go on the 8th, and "03-08T22:00" is when that day ends.
pub fn skip_to(moment: Str) {
  move_clock((time.parse("2027-{moment}:00Z") else panic("that's no time")) - Clock.now())
}

// To the late morning of a day in March that's been drawn or worked out.
pub fn skip_to_day(day: Int) { skip_to("03-{day.zero_pad(2)}T09:00") }

// ## What people do

pub fn record(leader: TestClient, day: Int, last_line: Int) {
  leader.send(Server.readings.record(1, march(day), last_line))
}

pub fn undo(leader: TestClient, day: Int, first: Int, last: Int) {
  leader.send(Server.readings.undo(march(day), Seen.of(Span { first, last })))
}

pub fn move(leader: TestClient, day: Int, new_day: Int) {
  leader.send(Server.evenings.move(march(day), march(new_day)))
}

pub fn away(member: TestClient, day: Int) {
  member.send(Server.absences.set_away(march(day), true))
}

pub fn five_from(first: Int) -> Span { Span { first, last: first + 4 } }

// Returns the turn's number.
pub fn reserve(member: TestClient, first: Int) -> Int {
  member.send(Server.turns.reserve(1, five_from(first)))
  turn_at(member, first)
}

// Returns the stand-in's id.
pub fn stand_in(member: TestClient, day: Int, first: Int) -> Text {
  member.send(Server.stand_ins.volunteer(march(day), turn_at(member, first)))
  slot_at(member, day, first).stand_in?.id else panic("nobody is standing in")
}

// ## What people see

pub fn overview_of(member: TestClient) -> Overview {
  member.send(Server.home.overview()) else panic("there's a text")
}

pub fn slot_at(member: TestClient, day: Int, first: Int) -> Slot {
  coming = member.send(Server.programme.all()).coming
  agenda = coming.first_where(it => it.date == march(day)) else panic("it isn't listed")
  copy agenda.slots.first_where(it => it.passage.lines.first == first) else panic("it isn't due")
}

pub fn turn_at(member: TestClient, first: Int) -> Int {
  passage_at(member, first).holder?.turn else panic("that passage is free")
}

pub fn passage_at(member: TestClient, first: Int) -> Passage {
  text = member.send(Server.reader.whole_text()) else panic("there's no text")
  found = text.passages.first_where(it => it.passage.lines.first == first)
  copy (found else panic("no passage begins there")).passage
}

// Returns "" for a passage that's free.
pub fn holder_at(member: TestClient, first: Int) -> Text {
  passage_at(member, first).holder?.name else ""
}

// ## For drawn steps, races and secrets

// The members who aren't leaders. `Int(who)` is their place in `[ann, bo, cy]`.
pub table Who | title: Str {
  ann         | "Ann"
  bo          | "Bo"
  cy          | "Cy"
}

// Many drawn steps aren't allowed, but none may break the server.
pub fn is_done(reply: Reply) -> Bool {
  expect reply.status() < 500
  reply.status() < 300
}

// How many milliseconds one caller in a race gives the others.
pub type HeadStart = Int where 0 <= it <= 3

// For `two_worlds`, which can't make these calls work by itself. Many are refused. It's 4 March,
// turns 1 to 4 may be held, one by someone who'll be away for it, and the secret is about the
// passage that begins at `first`.
//
// It leaves the turns, the offers and the records as it finds them, since the outsiders only try
// the queries afterwards, and a passage that had been freed would have nothing to give away.
pub fn pry(outsider: TestClient, first: Int) {
  for line in first..first + 5 {
    _ = outsider.post_call(Server.reader.line(1, line))
    _ = outsider.post_call(Server.study.passage(1, line))
  }

  for mine in 1..=4 {
    for theirs in 1..=4 {
      id = outsider.send(Server.swaps.offer(mine, theirs, "")) catch _ { continue }
      outsider.send(Server.swaps.withdraw(id))
    }
  }

  pry_as_stand_in(outsider)
  latin = aeneid.lines()[first - 1]
  _ = outsider.post_call(Server.notes.save(1, first + 1, Edit.of("", "A guess")))
  _ = outsider.post_call(Server.texts.set_expected_pace(1, Edit.of(10, 12)))
  _ = outsider.post_call(Server.texts.correct_line(1, first, Edit.of(Text(latin), "Arma")))
  _ = outsider.post_call(Server.absences.set_away(march(18), true))
  _ = outsider.post_call(Server.evenings.set_remark(march(18), Edit.of("", "At six")))
  for (day, new_day) in [(25, 26), (26, 25)] {
    _ = outsider.post_call(Server.evenings.move(march(day), march(new_day)))
  }

  _ = outsider.post_call(Server.readings.record(1, march(4), first))
  _ = outsider.post_call(Server.readings.correct(march(4), Edit.of(first, first + 4)))
  _ = outsider.post_call(
    Server.readings.undo(march(4), Seen.of(Span { first: 1, last: first + 4 }))
  )
  for is_break in [true, false] {
    _ = outsider.post_call(Server.texts.set_break(1, 53, is_break))
  }

  spare = reserve(outsider, 51) catch _ { 0 }
  _ = outsider.post_call(Server.turns.give_back(spare))
}

fn pry_as_stand_in(outsider: TestClient) {
  for turn in 1..=4 {
    for day in [4, 11] {
      _ = outsider.post_call(Server.stand_ins.volunteer(march(day), turn))
    }
  }

  shown = outsider.send(Server.programme.all()) catch _ { return }
  for id in shown.coming.flat_map(agenda => agenda.slots.filter_map(slot => slot.stand_in?.id)) {
    _ = outsider.post_call(Server.stand_ins.end(id))
  }
}
