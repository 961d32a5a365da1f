import calls { Seen }
import test_tabs { BrowserTab, becomes_true, css, role }
import server/scenarios { checkpoint, wait }
import ../share/span { Span }
import ./absences
import ./fixtures {
  Cast, add_aeneid, away, circle_with_evenings, circle_with_text, march, move, record, reserve,
  skip_to, skip_to_day, turn_at,
}
import ./mailbox { mail_to }
import ./main { play }
import ./people { invited }
import ./programme
import ./readings
import ./situations { cy_for_bo }
import ./stand_ins
import ./turns

test "a leader lists a series, calls one evening off, and moves another's room"
    with scenarios, test_tabs {
  play(() => {
    Cast { leader, ann, .. } = circle_with_text()
    tab = leader.open_tab("/evenings")
    expect tab.is_visible("No coming evenings have been listed.")
    tab.click("Add evenings")
    expect tab.value("First date") == "2027-03-04"
    tab.type("How many", "3")
    tab.type("How often", "Every 2 weeks")
    tab.type("Time and place", "18:00, Kaisa")
    tab.click("Add")
    tab.click("Change Thursday 18 March")
    tab.click("Call off…")
    tab.click("Call it off")
    tab.click("Change Thursday 1 April")
    tab.click("Time and place…")
    tab.type(role(:field, "Time and place"), "19:00, Oodi")
    tab.click("Save")

    hers = ann.open_tab("/evenings")
    expect hers.texts(css(".evening h3")) == ["Thursday 4 March", "Thursday 1 April"]
    expect hers.texts(css(".evening .heading small"))
      == ["a.d. IV Non. Mart. · in 3 days · 18:00, Kaisa", "Kal. Apr. · in 4 weeks · 19:00, Oodi"]
    expect not hers.is_visible("Add evenings") and not hers.is_visible("Change Thursday 4 March")
  })
}

test "on the night that the last evening is recorded, the form suggests next week"
    with scenarios, test_tabs {
  play(() => {
    leader = circle_with_text().leader
    _ = leader.send(Server.evenings.add(Series { first: march(4), count: 1 }))
    skip_to("03-04T19:00")
    record(leader, 4, 10)
    tab = leader.open_tab("/evenings")
    tab.click("Add evenings")
    expect tab.value("First date") == "2027-03-11"
  })
}

test "the suggested series is all new and still to come, before, on or after the last evening"
    with scenarios, test_tabs {
  set_time_limit(2m)
  (today, is_recorded) = each((3, false), (4, false), (4, true), (5, false), (5, true), (11, true))
  play(() => {
    leader = circle_with_text().leader
    _ = leader.send(Server.evenings.add(Series { first: march(4), count: 1 }))
    skip_to_day(today)
    if is_recorded { record(leader, 4, 10) }
    tab = leader.open_tab("/evenings")
    tab.click("Add evenings")
    tab.click("Add")
    coming = leader.send(Server.programme.all()).coming
    expect coming.count(it => it.date != march(4) and it.date >= march(today)) == 6
  })
}

test "a series that fills the gaps in another brings a turn forward, and its holder is warned"
    with scenarios, test_tabs {
  play(() => {
    Cast { leader, ann, .. } = circle_with_text()
    _ = leader.send(Server.evenings.add(Series { first: march(4), count: 3, weeks_apart: 2 }))
    _ = reserve(ann, 21)
    away(ann, 18)
    expect ann.open_tab("/").texts(css(".turn h2")) == ["Likely on Thursday 1 April"]

    (tab, since) = (leader.open_tab("/evenings"), checkpoint())
    tab.click("Add evenings")
    tab.type("First date", "2027-03-04")
    tab.type("How many", "4")
    tab.click("Add")
    expect tab.is_visible("Added 2 evenings.")
    hers = ann.open_tab("/")
    expect hers.texts(css(".turn h2")) == ["Likely on Thursday 18 March"]
    expect hers.texts(css(".clash")) == ["You'll be away on Thursday 18 March."]
    expect mail_to("ann", since).map(it => it.contains("18 March, when you'll be away")) == [true]
  })
}

test "a date isn't listed twice, or in the wrong year" with scenarios {
  play(() => {
    leader = circle_with_evenings().leader
    expect leader.send(Server.evenings.add(Series { first: march(25), count: 2 })) == 1
    expect leader.send(Server.evenings.add(Series { first: march(4), count: 1 })) fails e
      and e.message == "That's already in the list."
    mistyped = Date { ..march(4), year: each(2026, 2028, 9999) }
    expect leader.send(Server.evenings.add(Series { first: mistyped, count: 1 })) fails e
      and e.message.contains("within a year")
  })
}

test "members mark and unmark absences" with scenarios, test_tabs {
  play(() => {
    Cast { ann, bo, .. } = circle_with_evenings()
    bo.send(Server.absences.set_away(march(11), true))
    tab = ann.open_tab("/evenings")
    tab.click("I'll be away on Thursday 11 March")
    expect tab.texts(css(".away")) == ["Away: Ann, Bo"]
    expect not tab.is_checked("I'll be away on Thursday 4 March")
    tab.click("I'll be away on Thursday 11 March")
    expect tab.texts(css(".away")) == ["Away: Bo"]
  })
}

test "an absence can be marked until midnight in Helsinki, and only for an evening" with scenarios {
  play(() => {
    ann = circle_with_evenings().ann
    expect ann.send(Server.absences.set_away(march(5), true)) fails e
      and e.message == "There's no evening on Friday 5 March. It may have been moved or called off."
    skip_to("03-04T21:00")  // 23:00 in Helsinki
    ann.send(Server.absences.set_away(march(4), true))
    skip_to("03-04T22:00")
    expect ann.send(Server.absences.set_away(march(4), false)) fails e
      and e.message == "Thursday 4 March has already passed."
  })
}

const gone = "There's no evening on Thursday 4 March. It may have been moved or called off."

test "whatever is refused on an evening that has gone says so, though more has changed since"
    with scenarios {
  play(() => {
    (Cast { leader, ann, bo, cy }, id) = cy_for_bo()
    turn = turn_at(bo, 1)
    if each(true, false) {
      leader.send(Server.evenings.call_off(march(4)))
    } else {
      move(leader, 4, 5)
    }

    bo.send(Server.turns.give_back(turn))
    add_aeneid(leader)
    replies = [
      ann.post_call(Server.absences.set_away(march(4), true)),
      ann.post_call(Server.stand_ins.volunteer(march(4), turn)),
      cy.post_call(Server.stand_ins.end(id, march(4))),
      leader.post_call(Server.evenings.set_remark(march(4), Edit.of("", "At six"))),
      leader.post_call(Server.evenings.move(march(4), march(11))),
      leader.post_call(Server.evenings.call_off(march(4))),
      leader.post_call(Server.readings.record(1, march(4), 10)),
      leader.post_call(Server.readings.correct(march(4), Edit.of(10, 12))),
      leader.post_call(Server.readings.undo(march(4), Seen.of(Span { first: 1, last: 10 }))),
    ]
    for reply in replies { expect reply.status() == 400 and reply.contains(gone) }
    expect cy.send(Server.stand_ins.end(id, march(11))) fails e
      and e.message == "They're no longer standing in."
  })
}

test "stepping down or removing a stand-in on a stale screen says so too"
    with scenarios, test_tabs {
  play(() => {
    Cast { leader, cy, .. } = cy_for_bo().0
    is_leader = each(true, false)
    stale = if is_leader { leader.open_tab("/") } else { cy.open_tab("/") }
    stale.set_network(:offline)
    leader.send(Server.evenings.call_off(march(4)))
    if is_leader {
      stale.click("Remove the stand-in for lines 1–5 on Thursday 4 March")
      stale.click("Remove")
    } else {
      stale.click("Step down from lines 1–5 on Thursday 4 March")
    }

    stale.set_network(:ok)
    expect becomes_true(30s, () => stale.is_visible(gone))
  })
}

// ## Calling off

fn begin_call_off(tab: BrowserTab, evening: Str) {
  tab.click("Change {evening}")
  tab.click("Call off…")
}

fn days_in(tab: BrowserTab) -> List<Text> { tab.texts(css(".evening .tile b")) }

test "calling off an evening that has moved is refused, however the screen came to be behind"
    with scenarios, test_tabs {
  set_time_limit(2m)
  play(() => {
    leader = circle_with_evenings().leader
    tab = leader.open_tab("/evenings")
    begin_call_off(tab, "Thursday 11 March")
    tab.set_network(each(:offline, :ok))
    move(leader, 11, 12)
    wait(20s)
    tab.click("Call it off")
    tab.set_network(:ok)
    refusal = "There's no evening on Thursday 11 March. It may have been moved or called off."
    expect becomes_true(30s, () => tab.is_visible(refusal))
    expect becomes_true(30s, () => days_in(tab) == ["4", "12", "18", "25"])
  })
}

test "of two leaders who call off one evening, the second is refused" with scenarios, test_tabs {
  set_time_limit(2m)
  play(() => {
    first = circle_with_evenings().leader.open_tab("/evenings")
    second = invited("Lea", :leader).0.open_tab("/evenings")
    for tab in [first, second] { begin_call_off(tab, "Thursday 18 March") }
    for tab in [first, second] { tab.click("Call it off") }
    refusal = "There's no evening on Thursday 18 March. It may have been moved or called off."
    expect second.is_visible(refusal) and not first.is_visible(refusal)
  })
}

test "calling off an evening once isn't refused, whatever the network does"
    with scenarios, test_tabs {
  set_time_limit(2m)
  play(() => {
    tab = circle_with_evenings().leader.open_tab("/evenings")
    begin_call_off(tab, "Thursday 25 March")
    tab.set_network(each(:lost_request(1), :lost_reply(1), :repeat(5s)), only: "call_off")
    tab.click("Call it off")
    expect not becomes_true(45s, () => tab.screen().contains("There's no evening"))
    expect days_in(tab) == ["4", "11", "18"]
  })
}
