// Starts the server on data that older releases saved.
import error
import settings
import test_tabs { role }
import time { Date }
import server/members
import server/rules
import server/saved_state { Tx }
import server/scenarios { TestClient, kill, start }
import server/store
import ../share/division { Division }
import ../share/span { Span }
import ./account { signed_in }
import ./evenings { Series }
import ./fixtures { Who, five_from, holder_at, march, move, reserve, skip_to, turn_at }
import ./mailbox { reminders_sent }
import ./main
import ./programme
import ./reader
import ./roles { Role }
import ./state {
  Absence, Evening, Place, Reading, Reminded, Round, Turn, TurnIndexes, UserName, Work,
}
import ./texts
import ./turns

// Runs `older_release` on an empty disk, and then the scene, which starts today's server itself.
fn play_after(older_release: concurrent fn() fails error.Error | settings.Invalid, scene: fn()) {
  scenarios.run(
    main.main,
    autostart: false,
    settings: main.test_settings().map(it => it[..]),
    other_programs: _ => {
      older_release() catch e { panic("{e}") }
      0
    },
    () => {
      expect scenarios.run_command("", program: "older").exit_code == 0
      scene()
    },
  )
}

// ## From an early release, which had no table of readers

// The tables that this test needs, as they were then.
type EarlyState {
  names: store.Table<Text, UserName> = store.Table(),
  works: store.Table<Int, Work> = store.Table(),
  latin: store.Table<Place, Text> = store.Table(),
  current_work: Int = 0,
  turns: store.Table<Place, Turn, store.InMemory, TurnIndexes> = store.Table(),
  last_turn: Int = 0,
  evenings: store.Table<Date, Evening> = store.Table(),
  absences: store.Table<(Date, Text), Absence> = store.Table(),
  readings: store.Table<Date, Reading> = store.Table(),
}

EarlyState is store.Tables

EarlyState is saved_state.Stored {
  fn rules(_before: EarlyState, _after: EarlyState, edit _tx: saved_state.Tx) {}
}

const early_database = saved_state.Database<EarlyState>.new()

// The second text has been set aside, and Bo missed 4 March.
fn fill_early(edit db: EarlyState) {
  division = Division { lines: Span { first: 1, last: 20 }, breaks: Set.of([6, 11, 16]) }
  for (id, first_unread) in [(1, 18), (2, 4)] {
    db.works.insert(id, Work { title: "Aeneid {id}", division, first_unread, expected_pace: 10 })
    for line in 1..=20 { db.latin.insert((id, line), "Arma") }
  }

  db.current_work = 1
  for (work_id, first, holder) in [(1, 1, "Cy"), (1, 6, "Bo"), (1, 16, "Ann"), (2, 1, "Ann")] {
    db.names.put(holder, holder)
    db.last_turn += 1
    turn = Turn { number: db.last_turn, work_id, lines: five_from(first), holder }
    db.turns.insert(turn.place(), turn)
  }

  db.absences.insert((march(4), "Bo"), Absence {})
  for (day, work_id, first, last) in [(2, 2, 1, 3), (4, 1, 1, 8), (11, 1, 9, 17)] {
    db.evenings.insert(march(day), Evening { remark: "" })
    db.readings.insert(march(day), Reading { work_id, lines: Span { first, last } })
  }
}

fn save_early_data() {
  with saved_state.Store = early_database.open(saved_state.Options {}) {
    early_database.change(rules.no_caller(), (db, _) => fill_early(edit db))
  }
}

fn readers(member: TestClient) -> List<Text> {
  member.send(Server.programme.all()).past.reversed().map(evening => evening.readers.join(", "))
}

test "evenings that were already saved get their readers once, from the present holders"
    with scenarios {
  play_after(save_early_data, () => {
    start([])
    leader = signed_in("leader")
    expect readers(leader) == ["Ann", "Cy", "Bo, Ann"]

    leader.send(Server.turns.give_back(turn_at(leader, 16)))
    _ = reserve(leader, 16)
    kill()
    start([])
    expect readers(leader) == ["Ann", "Cy", "Bo, Ann"]
  })
}

// ## From releases that had fewer rules

// The tables that these tests need.
type OlderState {
  names: store.Table<Text, UserName> = store.Table(),
  works: store.Table<Int, Work> = store.Table(),
  latin: store.Table<Place, Text> = store.Table(),
  current_work: Int = 0,
  turns: store.Table<Place, Turn, store.InMemory, TurnIndexes> = store.Table(),
  last_turn: Int = 0,
  evenings: store.Table<Date, Evening> = store.Table(),
  readings: store.Table<Date, Reading> = store.Table(),
  readers: store.Table<(Date, Int), Text> = store.Table(),
  has_readers: Bool = false,
  reminders: store.Table<Date, Round> = store.Table(),
  reminded: store.Table<Date, Reminded> = store.Table(),
  has_reminded: Bool = false,
}

OlderState is store.Tables

OlderState is saved_state.Stored {
  keeps_members = true

  fn rules(_before: OlderState, _after: OlderState, edit _tx: Tx) {}
}

const older_database = saved_state.Database<OlderState>.new()

type Stop = Int where 1 <= it <= 25

// A text of five passages, which was read on one evening.
data OlderText { holders: [Who?; 5], stop: Stop }

// The first text is the one in hand. It was read on 4 March, and any second on the 3rd.
data OlderData {
  texts: List<OlderText>,
  leavers: List<Who> = [],
  has_readers: Bool = true,
  second_line: Text = "Arma",
  coming: List<Date> = [],
  unreminded: List<Who>? = none,  // of the coming evenings, if their reminders have gone
  called_off: Date? = none,       // Everyone was reminded of 11 March, which was then moved here.
}

fn fill_older(edit db: OlderState, edit tx: Tx, saved: OlderData, password: members.PasswordHash) {
  var ids = List<Text>()
  for who in Who.all {
    (address, by): (Text, members.Permission) = ("{who.name}@example.com", members.allowed_by_app())
    id = copy members.add_account(edit tx, address, password, older_database).id
    members.confirm_address(edit tx, id, address, by, older_database)
    members.set_role(edit tx, id, Role.member.rank(), by, older_database)
    if saved.leavers.has(who) { members.disable(edit tx, id, by, older_database) }
    db.names.put(id, who.title)
    ids.push(id)
  }

  db.current_work = 1
  for date in saved.coming { db.evenings.insert(date, Evening { remark: "" }) }
  if saved.unreminded is some(unsent) {
    round = Round { unsent: Set.of(unsent.map(who => copy ids[Int(who)])) }
    for date in saved.coming { db.reminders.insert(date, round) }
  }

  if saved.called_off is some(date) {
    db.reminded.insert(date, Reminded { members: Map.of(ids, id => (id, march(11))) })
    db.has_reminded = true
  }

  db.has_readers = saved.has_readers
  division = Division { lines: Span { first: 1, last: 25 }, breaks: Set.of([6, 11, 16, 21]) }
  for i, text in saved.texts {
    (work_id, date, first_unread) = (i + 1, march(4 - i), text.stop + 1)
    db.works.insert(work_id, Work { title: "Aeneid", division, first_unread, expected_pace: 10 })
    for line in 1..=25 { db.latin.insert((work_id, line), "Arma") }
    db.latin.put((work_id, 2), saved.second_line)
    db.evenings.insert(date, Evening { remark: "" })
    db.readings.insert(date, Reading { work_id, lines: Span { first: 1, last: text.stop } })
    for passage, found in text.holders {
      who = found else continue
      (holder, lines) = (copy ids[Int(who)], five_from(1 + 5 * passage))
      db.last_turn += 1
      db.turns.insert((work_id, lines.first), Turn { number: db.last_turn, work_id, lines, holder })
      if not saved.has_readers { continue }
      for line in lines.first..=min(lines.last, text.stop) {
        db.readers.insert((date, line), holder)
      }
    }
  }
}

fn save_older_data(saved: OlderData) {
  with saved_state.Store = older_database.open(state.store_options) {
    password = members.hash_password("a-password", older_database)
    older_database.change(
      rules.no_caller(),
      (db, tx) => fill_older(edit db, edit tx, saved, password),
    )
  }
}

fn play_from(saved: OlderData, scene: fn()) { play_after(() => save_older_data(saved), scene) }

test "an unread passage of someone who has left is free once the server has started"
    with scenarios, test_tabs {
  set_time_limit(2m)

  // Ann left after line 10, and the record was then corrected.
  text = OlderText { holders: [:cy, :ann, none, none, :bo], stop: 8 }
  play_from(OlderData { texts: [text], leavers: [:ann] }, () => {
    start([])
    bo = signed_in("bo")
    expect [1, 6, 21].map(first => holder_at(bo, first)) == ["Cy", "", "Bo"]
    _ = reserve(bo, 6)
    expect bo.open_tab("/evenings").screen().contains("read by Cy, Ann")
  })
}

test "however old the data, a start frees just what leavers had left to read, and keeps the readers" (
  both: [OlderText; 2],
) with scenarios {
  set_time_limit(2m)
  leavers: List<Who> = each([Who.ann], [:bo, :cy])
  has_readers = each(true, false)
  play_from(OlderData { texts: both, leavers, has_readers }, () => {
    start([])
    leader = signed_in("leader")
    for i, text in both {
      leader.send(Server.texts.take_up(i + 1))
      var names = List<Text>()
      for passage, found in text.holders {
        lines = five_from(1 + 5 * passage)
        name: Text = found?.title else ""
        is_freed = found is some(who) and leavers.has(who) and lines.last > text.stop
        expect holder_at(leader, lines.first) == if is_freed { "" } else { name }
        if name != "" and lines.first <= text.stop and not names.has(name) { names.push(name) }
      }

      expect leader.send(Server.programme.all()).past[i].readers == names
    }
  })
}

fn with_second_line(latin: Str) -> OlderData {
  OlderData {
    texts: [OlderText { holders: [:cy, :ann, none, none, :bo], stop: 1 }],
    second_line: latin,
  }
}

test "a leader corrects a line that has only a zero-width space, and nothing else changes"
    with scenarios, test_tabs {
  set_time_limit(2m)
  play_from(with_second_line("\u{200b}"), () => {
    start([])
    leader = signed_in("leader")
    var expected = leader.send(Server.reader.whole_text()) else panic("there's a text")
    tab = leader.open_tab("/text/divide")
    tab.click("Correct line 2")
    expect tab.value(role(:field, "Latin")) == ""
    tab.type(role(:field, "Latin"), "virumque")
    tab.click("Save")
    expected.passages[0].latin[1].latin = "virumque"
    expect leader.send(Server.reader.whole_text()) == expected and not tab.is_visible("Save")
  })
}

test "an evening that was listed before there were reminders gets them" with scenarios {
  text = OlderText { holders: [none, :ann, :bo, none, none], stop: 5 }
  play_from(OlderData { texts: [text], coming: [march(11)] }, () => {
    since = scenarios.checkpoint()
    is_running = each(true, false)
    if is_running { start([]) }
    skip_to("03-08T07:00")
    if not is_running { start([]) }
    expect reminders_sent(since) == ["ann Your lines: 6–10"]
  })
}

test "someone whom an older release reminded isn't reminded again after a move" with scenarios {
  text = OlderText { holders: [none, :ann, :bo, none, none], stop: 7 }
  play_from(OlderData { texts: [text], coming: [march(11)], unreminded: [:bo] }, () => {
    skip_to("03-09T10:00")
    start([])
    move(signed_in("leader"), 11, 16)
    since = scenarios.checkpoint()
    skip_to("03-13T07:00")
    expect reminders_sent(since) == ["bo Your lines: 11–14"]
  })
}

test "a new evening is reminded of, though an older release called one off on its date"
    with scenarios {
  text = OlderText { holders: [none, :ann, :bo, none, none], stop: 7 }
  play_from(OlderData { texts: [text], called_off: march(25) }, () => {
    skip_to("03-18T18:00")
    start([])
    _ = signed_in("leader").send(Server.evenings.add(Series { first: march(25), count: 1 }))
    since = scenarios.checkpoint()
    skip_to("03-22T07:00")
    expect reminders_sent(since) == ["ann Your lines: 8–10", "bo Your lines: 11–14"]
  })
}
