// Starts the server on data that was saved before it kept readers.
import time { Date }
import server/rules
import server/saved_state
import server/scenarios { TestClient, kill, start }
import server/store
import ../share/division { Division }
import ../share/span { Span }
import ./account { signed_in }
import ./fixtures { five_from, march, reserve, turn_at }
import ./main
import ./programme
import ./state { Absence, Evening, Place, Reading, Turn, TurnIndexes, UserName, Work }
import ./turns

// The tables that this test needs, as they were then.
type OlderState {
  names: store.Table<Text, UserName> = store.Table(),
  works: store.Table<Int, Work> = store.Table(),
  latin: store.Table<Place, Text> = store.Table(),
  current_work: Int = 0,
  turns: store.Table<Place, Turn, store.InMemory, TurnIndexes> = store.Table(),
  last_turn: Int = 0,
  evenings: store.Table<Date, Evening> = store.Table(),
  absences: store.Table<(Date, Text), Absence> = store.Table(),
  readings: store.Table<Date, Reading> = store.Table(),
}

OlderState is store.Tables

OlderState is saved_state.Stored {
  fn rules(_before: OlderState, _after: OlderState, edit _tx: saved_state.Tx) {}
}

const older_database = saved_state.Database<OlderState>.new()

// The second text has been set aside, and Bo missed 4 March.
fn fill(edit db: OlderState) {
  division = Division { lines: Span { first: 1, last: 20 }, breaks: Set.of([6, 11, 16]) }
  for (id, first_unread) in [(1, 18), (2, 4)] {
    db.works.insert(id, Work { title: "Aeneid {id}", division, first_unread, expected_pace: 10 })
    for line in 1..=20 { db.latin.insert((id, line), "Arma") }
  }

  db.current_work = 1
  for (work_id, first, holder) in [(1, 1, "Cy"), (1, 6, "Bo"), (1, 16, "Ann"), (2, 1, "Ann")] {
    db.names.put(holder, holder)
    db.last_turn += 1
    turn = Turn { number: db.last_turn, work_id, lines: five_from(first), holder }
    db.turns.insert(turn.place(), turn)
  }

  db.absences.insert((march(4), "Bo"), Absence {})
  for (day, work_id, first, last) in [(2, 2, 1, 3), (4, 1, 1, 8), (11, 1, 9, 17)] {
    db.evenings.insert(march(day), Evening { remark: "" })
    db.readings.insert(march(day), Reading { work_id, lines: Span { first, last } })
  }
}

fn save_older_data() {
  with saved_state.Store = older_database.open(saved_state.Options {}) {
    older_database.change(rules.no_caller(), (db, _) => fill(edit db))
  }
}

fn older_build(_program: Str) -> u8 {
  save_older_data() catch e { panic("{e}") }
  0
}

fn readers(member: TestClient) -> List<Text> {
  member.send(Server.programme.all()).past.reversed().map(evening => evening.readers.join(", "))
}

test "evenings that were already saved get their readers once, from the present holders"
    with scenarios {
  settings: [Str] = ["ADMIN_EMAIL=leader@example.com", "ADMIN_PASSWORD=a-password"]
  scenarios.run(
    main.main,
    autostart: false,
    settings: settings,
    other_programs: older_build,
    () => {
      expect scenarios.run_command("", program: "older").exit_code == 0
      start([])
      leader = signed_in("leader")
      expect readers(leader) == ["Ann", "Cy", "Bo, Ann"]

      leader.send(Server.turns.give_back(turn_at(leader, 16)))
      _ = reserve(leader, 16)
      kill()
      start([])
      expect readers(leader) == ["Ann", "Cy", "Bo, Ann"]
    },
  )
}
