import calls { Edit, Seen }
import test_tabs { css }
import server/scenarios { TestClient, kill, move_clock, start }
import ../share/span { Span }
import ./account
import ./fixtures { Cast, away, circle_with_evenings, holder_at, march, record, reserve, turn_at }
import ./main { play }
import ./people { id_of, invited }
import ./readings
import ./texts
import ./turns

// It's 4 March, which Bo has ticked as missed. Cy holds lines 1 to 5.
fn first_evening() -> Cast {
  cast = circle_with_evenings()
  _ = reserve(cast.cy, 1)
  away(cast.bo, 4)
  move_clock(72h)
  cast
}

// Ann holds lines 6 to 10 too, and the leader has recorded line 8.
fn stopped_in_anns_passage() -> Cast {
  cast = first_evening()
  _ = reserve(cast.ann, 6)
  record(cast.leader, 4, 8)
  cast
}

fn give_back(member: TestClient, first: Int) {
  member.send(Server.turns.give_back(turn_at(member, first)))
}

fn correct(leader: TestClient, day: Int, from: Int, to: Int) {
  _ = leader.send(Server.readings.correct(march(day), Edit.of(from, to)))
}

// What's under each evening in "Already read", newest first.
fn shown(member: TestClient) -> List<Text> {
  member.open_tab("/evenings").texts(css(".past li small"))
}

test "an evening keeps its readers when the rest of a passage changes hands"
    with scenarios, test_tabs {
  play(() => {
    Cast { leader, ann, bo, cy } = stopped_in_anns_passage()
    give_back(ann, 6)
    _ = reserve(bo, 6)
    expect shown(cy) == ["Thu 4 Mar 2027 · read by Cy, Ann"]
    move_clock(168h)
    record(leader, 11, 15)
    expect shown(cy) == ["Thu 11 Mar 2027 · read by Bo", "Thu 4 Mar 2027 · read by Cy, Ann"]
  })
}

test "a member who leaves in the middle of a passage stays its reader" with scenarios, test_tabs {
  play(() => {
    Cast { leader, cy, .. } = stopped_in_anns_passage()
    leader.send(Server.people.set_disabled(id_of(leader, "ann"), true))
    expect holder_at(cy, 6) == ""
    expect shown(cy) == ["Thu 4 Mar 2027 · read by Cy, Ann"]
  })
}

test "lines that were free when they were recorded have no reader" with scenarios, test_tabs {
  play(() => {
    Cast { leader, ann, cy, .. } = first_evening()
    record(leader, 4, 8)
    _ = reserve(ann, 6)
    expect shown(cy) == ["Thu 4 Mar 2027 · read by Cy"]
  })
}

test "a correction keeps the readers of the lines that stay, and forgets the others"
    with scenarios, test_tabs {
  play(() => {
    Cast { leader, ann, cy, .. } = stopped_in_anns_passage()
    give_back(ann, 6)
    correct(leader, 4, 8, 7)
    expect shown(cy) == ["Thu 4 Mar 2027 · read by Cy, Ann"]
    correct(leader, 4, 7, 5)
    expect shown(cy) == ["Thu 4 Mar 2027 · read by Cy"]
    correct(leader, 4, 5, 8)
    expect shown(cy) == ["Thu 4 Mar 2027 · read by Cy"]
  })
}

test "lines that a correction gains get their readers, who are each named once"
    with scenarios, test_tabs {
  play(() => {
    Cast { leader, cy, .. } = stopped_in_anns_passage()
    _ = (reserve(cy, 11), reserve(invited("Dan").0, 16))
    correct(leader, 4, 8, 16)
    expect shown(cy) == ["Thu 4 Mar 2027 · read by Cy, Ann, Dan"]
  })
}

test "a reader outlasts a new division and a restart, and goes by her present name"
    with scenarios, test_tabs {
  play(() => {
    Cast { leader, ann, cy, .. } = stopped_in_anns_passage()
    give_back(ann, 6)
    leader.send(Server.texts.set_break(1, 9, true))
    _ = ann.send(Server.account.rename(Edit.of("Ann", "Anna")))
    kill()
    start([])
    expect shown(cy) == ["Thu 4 Mar 2027 · read by Cy, Anna"]
  })
}

test "undoing a record forgets its readers" with scenarios, test_tabs {
  play(() => {
    Cast { leader, ann, cy, .. } = stopped_in_anns_passage()
    give_back(ann, 6)
    leader.send(Server.readings.undo(march(4), Seen.of(Span { first: 1, last: 8 })))
    record(leader, 4, 8)
    expect shown(cy) == ["Thu 4 Mar 2027 · read by Cy"]
  })
}
