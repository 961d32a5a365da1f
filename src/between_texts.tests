// What becomes of the evenings that have passed when the circle changes its text.
import test_tabs { becomes_true, css }
import server/scenarios { TestClient, checkpoint, wait }
import ./account { signed_in }
import ./evenings { Series }
import ./fixtures {
  Cast, add_aeneid, aeneid, aeneid_text, away, circle_with_evenings, five_from, march, passage_at,
  record, reserve, skip_to, skip_to_day, undo,
}
import ./mailbox { mail_to }
import ./main { play }
import ./programme
import ./reader
import ./readings
import ./texts { NewText }
import ./turns

// The days of the evenings that are listed and not recorded.
fn listed(member: TestClient) -> List<Int> {
  member.send(Server.programme.all()).coming.map(agenda => Int(agenda.date.day))
}

// The day of the forecast's first evening, and its lines.
fn first_stint(member: TestClient) -> (Int, Text) {
  text = member.send(Server.reader.whole_text()) else panic("there's a text")
  (text.forecast[0].date.day, text.forecast[0].lines.numbers())
}

// 4 March is recorded, Ann has ticked the 18th, and it's now the morning of `today`.
fn circle_on(today: Int, last_line: Int) -> Cast {
  cast = circle_with_evenings()
  away(cast.ann, 18)
  skip_to_day(today)
  record(cast.leader, 4, last_line)
  cast
}

test "an evening that passed with nothing to read doesn't take the next text's first lines"
    with scenarios, test_tabs {
  set_time_limit(2m)
  play(() => {
    Cast { leader, ann, .. } = circle_on(12, 60)
    tab = leader.open_tab("/text/new")
    expect tab.has_text(css(".idle"), "Thursday 11 March will be called off")
    tab.type("Title", "Aeneid I, again")
    tab.type("Latin", aeneid.lines().chunks(5).map(passage => passage.join("\n")).join("\n\n"))
    tab.type("Likely lines an evening", "10")
    tab.click("Start reading this text")
    expect listed(ann) == [18, 25]
    ann.send(Server.turns.reserve(2, five_from(1)))
    hers = ann.open_tab("/")
    expect hers.texts(css(".turn h2")) == ["Likely on Thursday 18 March"]
    expect hers.texts(css(".clash")) == ["You'll be away on Thursday 18 March."]

    // If the circle did begin the new text that evening, the leader can still say so.
    expect leader.send(Server.evenings.add(Series { first: march(11), count: 1 })) == 1
    leader.send(Server.readings.record(2, march(11), 10))
    expect first_stint(ann) == (18, "11–20")
  })
}

test "today's evening stays, and so does one that passed while the text had lines left"
    with scenarios, test_tabs {
  (today, last_line) = each((11, 60), (12, 50))
  play(() => {
    leader = circle_on(today, last_line).leader
    expect not leader.open_tab("/text/new").screen().contains("called off")
    add_aeneid(leader)
    expect listed(leader) == [11, 18, 25]
    expect first_stint(leader) == (11, "1–10")
  })
}

test "taking up a text calls off the idle evenings, and warns those whom that puts on an absence"
    with scenarios, test_tabs {
  set_time_limit(2m)
  play(() => {
    Cast { leader, bo, .. } = circle_with_evenings()
    _ = reserve(bo, 1)
    away(bo, 25)
    add_aeneid(leader)
    skip_to("03-19T09:00")
    leader.send(Server.readings.record(2, march(4), 60))
    (tab, since) = (leader.open_tab("/text/new"), checkpoint())
    expect tab.has_text(css(".idle"), "Thursday 11 March and Thursday 18 March will be called off")
    tab.click("Take up Aeneid I")
    expect listed(bo) == [25] and passage_at(bo, 1).dates == [march(25)]
    expect bo.open_tab("/").texts(css(".clash")) == ["You'll be away on Thursday 25 March."]
    expect mail_to("bo", since).map(it => it.contains("lines 1–5 of Aeneid I on Thursday 25 March"))
      == [true]
  })
}

test "an evening is idle from midnight in Helsinki, and an open screen then names it"
    with scenarios, test_tabs {
  play(() => {
    leader = circle_on(11, 60).leader
    skip_to("03-11T21:55")  // 23:55 in Helsinki
    tab = leader.open_tab("/text/new")
    expect tab.count(css(".idle")) == 0
    wait(6m)
    expect tab.has_text(css(".idle"), "Thursday 11 March will be called off")
  })
}

test "the first text calls nothing off, and nor does taking up one that's finished" with scenarios {
  play(() => {
    leader = signed_in("leader")
    _ = leader.send(Server.evenings.add(Series { first: march(4), count: 4 }))
    skip_to("03-19T09:00")
    for _ in 0..2 { add_aeneid(leader) }
    expect listed(leader) == [4, 11, 18, 25]

    leader.send(Server.readings.record(2, march(4), 60))
    leader.send(Server.texts.take_up(2))
    expect listed(leader) == [11, 18, 25]
  })
}

// ## Undoing a record

// 11 March ended Aeneid I, and it's now the 12th.
fn finished_circle() -> Cast {
  cast = circle_on(12, 40)
  record(cast.leader, 11, 60)
  cast
}

// Ann holds its lines 1 to 5 and Bo its 11 to 15, and both have ticked 18 March.
fn begin_second(cast: Cast) {
  cast.leader.send(Server.texts.add(NewText { ..aeneid_text(), title: "Second" }))
  cast.ann.send(Server.turns.reserve(2, five_from(1)))
  cast.bo.send(Server.turns.reserve(2, five_from(11)))
  away(cast.bo, 18)
}

fn check_second_is_on_course(cast: Cast) {
  expect cast.ann.open_tab("/").texts(css(".clash")) == ["You'll be away on Thursday 18 March."]
  expect passage_at(cast.ann, 1).dates == [march(18)]
  expect passage_at(cast.bo, 11).dates == [march(25)]
}

const set_aside = "Aeneid I has been set aside. Correct this record, or take that text up first."

test "the record of a text that has been set aside can be corrected, but not undone"
    with scenarios, test_tabs {
  set_time_limit(2m)
  play(() => {
    (cast, is_stale) = (finished_circle(), each(false, true))
    tab = cast.leader.open_tab("/evenings")
    if is_stale { tab.set_network(:offline) }
    begin_second(cast)
    wait(20s)
    since = checkpoint()
    tab.click("Undo")
    tab.click("Undo it")
    tab.set_network(:ok)
    expect becomes_true(30s, () => tab.is_visible(set_aside))
    check_second_is_on_course(cast)

    tab.click("Correct")
    tab.type("Reading stopped after line", "55")
    tab.click("Save")
    expect tab.texts(css(".past li span")) == ["Aeneid I, lines 41–55", "Aeneid I, lines 1–40"]
    check_second_is_on_course(cast)
    wait(20s)
    expect since.outgoing_calls("MAIL").is_empty()
  })
}

test "an undo's other refusals come first" with scenarios {
  play(() => {
    cast = finished_circle()
    begin_second(cast)
    expect undo(cast.leader, 4, 1, 40) fails e and e.message.starts_with("A later evening")
    expect undo(cast.leader, 11, 41, 59) fails e and e.code == "changed_elsewhere"
    expect undo(cast.leader, 18, 1, 10) fails e and e.message == "That record has been undone."
  })
}

test "once its text is taken up, the record can be undone and made again"
    with scenarios, test_tabs {
  play(() => {
    cast = finished_circle()
    begin_second(cast)
    cast.leader.send(Server.texts.take_up(1))
    undo(cast.leader, 11, 41, 60)
    record(cast.leader, 11, 55)
    cast.leader.send(Server.texts.take_up(2))
    check_second_is_on_course(cast)
  })
}
