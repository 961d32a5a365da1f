// The circle that most scenes start from.
import time { Date }
import server/scenarios { TestClient }
import ../share/span { Span }
import ./account { signed_in }
import ./circle { Passage }
import ./people { invited }
import ./reader
import ./texts { NewText }
import ./turns
import ./evenings { Series }
import ./readings
import ./absences

pub const aeneid: Str = embed "../test/aeneid.txt"

pub data Cast { leader: TestClient, ann: TestClient, bo: TestClient, cy: TestClient }

// That's 60 lines, in twelve passages of five, at ten lines an evening.
pub fn add_aeneid(leader: TestClient) {
  latin = aeneid.lines().chunks(5).map(passage => passage.join("\n")).join("\n\n")
  leader.send(Server.texts.add(NewText {
    title: "Aeneid I",
    latin,
    passage_length: 100,
    expected_pace: 10,
  }))
}

pub fn circle_with_text() -> Cast {
  leader = signed_in("leader")
  add_aeneid(leader)
  Cast { leader, ann: invited("Ann").0, bo: invited("Bo").0, cy: invited("Cy").0 }
}

// Scenes start on Monday 1 March 2027, so the Thursdays are the 4th, 11th, 18th and 25th.
pub fn march(day: Int) -> Date { Date { year: 2027, month: 3, day } }

pub fn circle_with_evenings() -> Cast {
  cast = circle_with_text()
  _ = cast.leader.send(Server.evenings.add(Series { first: march(4), count: 4 }))
  cast
}

pub fn record(leader: TestClient, day: Int, last_line: Int) {
  leader.send(Server.readings.record(1, march(day), last_line))
}

pub fn away(member: TestClient, day: Int) {
  member.send(Server.absences.set_away(march(day), true))
}

pub fn five_from(first: Int) -> Span { Span { first, last: first + 4 } }

// Returns the turn's number.
pub fn reserve(member: TestClient, first: Int) -> Int {
  member.send(Server.turns.reserve(1, five_from(first)))
  turn_at(member, first)
}

pub fn turn_at(member: TestClient, first: Int) -> Int {
  passage_at(member, first).holder?.turn else panic("that passage is free")
}

pub fn passage_at(member: TestClient, first: Int) -> Passage {
  text = member.send(Server.reader.whole_text()) else panic("there's no text")
  found = text.passages.first_where(it => it.passage.lines.first == first)
  copy (found else panic("no passage begins there")).passage
}

// Returns "" for a passage that's free.
pub fn holder_at(member: TestClient, first: Int) -> Text {
  passage_at(member, first).holder?.name else ""
}

// How many milliseconds one caller in a race gives the others.
pub type HeadStart = Int where 0 <= it <= 3
