// Moving an evening to another day.
import calls { Edit }
import test_tabs { BrowserTab, becomes_true, css }
import time { Date }
import server/scenarios { Checkpoint, TestClient, checkpoint, kill, set_peer, start, wait }
import ./account { joined }
import ./evenings { Series }
import ./fixtures {
  Cast, away, circle_with_evenings, holder_at, march, move, overview_of, record, reserve, skip_to,
  stand_in,
}
import ./mailbox { mail_to }
import ./main { play }
import ./people { invited }
import ./programme
import ./readings
import ./reminders
import ./swaps

// It's 2 March.
fn circle_on_tuesday() -> Cast {
  cast = circle_with_evenings()
  skip_to("03-02T10:00")
  cast
}

// Each unrecorded evening's day and lines.
fn forecast_of(member: TestClient) -> List<Text> {
  member.send(Server.programme.all()).coming
    .map(it => Text("{it.date.day}: {it.lines.map(lines => lines.numbers()) else "none"}"))
}

fn clashes_of(member: TestClient) -> List<Date> {
  overview_of(member).mine.flat_map(turn => turn.passage.my_clashes)
}

// Waits for any mail that's on its way, and returns the subjects of this member's.
fn subjects_for(name: Str, since: Checkpoint) -> List<Text> {
  wait(20s)
  since.outgoing_calls("MAIL {name}@").map(call => call.header("subject")).sorted()
}

const drifted = "Your turn has moved to an evening that you'll miss"

test "a moved evening keeps its remark and loses its ticks, even after a restart" with scenarios {
  play(() => {
    Cast { leader, bo, .. } = circle_on_tuesday()
    _ = leader.send(Server.evenings.set_remark(march(11), Edit.of("", "At six, in the library")))
    away(bo, 11)
    move(leader, 11, 9)
    kill()
    start([])
    expect forecast_of(bo) == ["4: 1–10", "9: 11–20", "18: 21–30", "25: 31–40"]
    moved = copy bo.send(Server.programme.all()).coming[1]
    expect moved.remark == "At six, in the library" and moved.away.is_empty()
  })
}

test "the forecast and its warnings follow the new order, and an offer stays good"
    with scenarios, test_tabs {
  play(() => {
    Cast { leader, ann, bo, cy } = circle_on_tuesday()
    (_, bos, cys) = (reserve(ann, 11), reserve(bo, 21), reserve(cy, 31))
    for member in [copy ann, copy bo] { away(member, 18) }
    offer = bo.send(Server.swaps.offer(bos, cys, ""))
    expect clashes_of(ann).is_empty() and clashes_of(bo) == [march(18)]
    since = checkpoint()
    move(leader, 11, 23)
    expect forecast_of(cy) == ["4: 1–10", "18: 11–20", "23: 21–30", "25: 31–40"]
    expect clashes_of(ann) == [march(18)] and clashes_of(bo).is_empty()
    expect ann.open_tab("/").texts(css(".remedy button")) == ["Ask Cy to swap"]
    expect mail_to("ann", since).count(it => it.contains("18 March, when you'll be away")) == 1
    expect subjects_for("ann", since)
      == ["Thursday 11 March has moved to Tuesday 23 March", drifted]
    cy.send(Server.swaps.accept(offer))
    expect [11, 21, 31].map(first => holder_at(cy, first)) == ["Ann", "Cy", "Bo"]
  })
}

test "moving it back brings back a tick and its warning, but not a stand-in" with scenarios {
  play(() => {
    Cast { leader, bo, cy, .. } = circle_on_tuesday()
    _ = reserve(bo, 11)
    away(bo, 11)
    _ = stand_in(cy, 11, 11)
    since = checkpoint()
    move(leader, 11, 12)
    expect clashes_of(bo).is_empty() and overview_of(cy).standing_in.is_empty()
    there = "Thursday 11 March has moved to Friday 12 March"
    stood_down = "You're no longer standing in for lines 11–15 on Thursday 11 March"
    expect subjects_for("cy", since) == [there, stood_down]

    move(leader, 12, 11)
    expect clashes_of(bo) == [march(11)] and overview_of(cy).standing_in.is_empty()
    expect mail_to("bo", since).count(it => it.contains("11 March, when you'll be away")) == 1
    back = "Friday 12 March has moved to Thursday 11 March"
    expect subjects_for("ann", since) == [back, there]
    expect subjects_for("bo", since) == [back, there, drifted]
    expect subjects_for("cy", since) == [back, there, stood_down]
  })
}

test "an evening that has passed is moved ahead, and then to today and recorded"
    with scenarios, test_tabs {
  play(() => {
    Cast { leader, ann, .. } = circle_with_evenings()
    _ = reserve(ann, 1)
    skip_to("03-05T10:00")
    expect overview_of(leader).due?.date == march(4)
    move(leader, 4, 9)
    expect overview_of(leader).due is none and overview_of(ann).mine[0].passage.dates == [march(9)]
    expect leader.send(Server.readings.record(1, march(9), 10)) fails e
      and e.message == "Tuesday 9 March hasn't come yet."

    move(leader, 9, 5)
    record(leader, 5, 10)
    expect ann.open_tab("/evenings").texts(css(".past small")) == ["Fri 5 Mar 2027 · read by Ann"]
  })
}

fn refusal(leader: TestClient, day: Int, new_date: Date) -> Text {
  leader.send(Server.evenings.move(march(day), new_date)) catch e { return e.message }
  ""
}

test "a move that's refused says why, and changes and sends nothing" with scenarios {
  play(() => {
    Cast { leader, ann, .. } = circle_with_evenings()
    skip_to("03-05T10:00")
    record(leader, 4, 10)
    (shown, since) = (leader.send(Server.programme.all()), checkpoint())
    expect refusal(leader, 4, march(9))
      == "Thursday 4 March has been recorded, so it can't be moved."
    expect refusal(leader, 11, march(3)) == "Choose today or a later date."
    expect refusal(leader, 11, Date { year: 2028, month: 4, day: 1 })
      == "Choose a date within a year of today."
    for day in [18, 11] {
      expect refusal(leader, 11, march(day)) == "That's already in the list."
    }

    expect ann.send(Server.evenings.move(march(11), march(9))) fails e and e.kind is :forbidden
    wait(20s)
    expect leader.send(Server.programme.all()) == shown and since.outgoing_calls("MAIL").is_empty()
  })
}

test "an evening moves as far ahead as a series can begin, and no further" with scenarios {
  play(() => {
    leader = circle_on_tuesday().leader
    days = each(360, 361)
    date = march(2).plus_days(days) else never
    is_moved = refusal(leader, 11, date) == ""
    if is_moved { leader.send(Server.evenings.call_off(date)) }
    listing = leader.post_call(Server.evenings.add(Series { first: date, count: 1 }))
    expect is_moved == (days == 360) and is_moved == (listing.status() == 200)
  })
}

test "it can be moved to today until midnight in Helsinki" with scenarios {
  play(() => {
    leader = circle_with_evenings().leader
    (moment, answer) = each(("03-02T21:59", ""), ("03-02T22:00", "Choose today or a later date."))
    skip_to(moment)
    expect refusal(leader, 11, march(2)) == answer
  })
}

// ## The mail

test "every other member gets one mail, whatever they've ticked or turned off" with scenarios {
  play(() => {
    Cast { leader, ann, bo, .. } = circle_on_tuesday()
    _ = leader.send(Server.evenings.set_remark(march(11), Edit.of("", "At six, in the library")))
    away(bo, 11)
    ann.send(Server.reminders.set_wanted(false))
    _ = (invited("Lea", :leader), joined("mal"))
    leader.send(Server.people.set_disabled(invited("Dan").1, true))
    leader.send(Server.people.invite("Eve", "eve@example.com"))
    wait(20s)
    since = checkpoint()
    move(leader, 11, 9)
    for name in ["ann", "bo", "cy", "lea"] {
      expect subjects_for(name, since) == ["Thursday 11 March has moved to Tuesday 9 March"]
    }

    sent = since.outgoing_calls("MAIL")
    expect sent.size == 4
      and sent.all(
        call => call.body.trim().lines() == [
          "Thursday 11 March has moved to Tuesday 9 March.",
          "At six, in the library",
          "",
          "Tick it if you'll be away.",
          "",
          "https://app.example",
        ]
      )
  })
}

test "mail that's held up still goes for each move, and says how things stand" with scenarios {
  play(() => {
    leader = circle_on_tuesday().leader
    _ = leader.send(Server.evenings.set_remark(march(11), Edit.of("", "Kaisa")))
    set_peer("smtp", :down)
    move(leader, 11, 9)
    move(leader, 9, 10)
    _ = leader.send(Server.evenings.set_remark(march(10), Edit.of("Kaisa", "Oodi")))
    kill()
    since = checkpoint()
    set_peer("smtp", :ok)
    start([])
    wait(2m)
    expect mail_to("ann", since).sorted() == [
      "Thursday 11 March has moved to Tuesday 9 March. Kaisa Tick it if you'll be away. It has since been moved again or called off. https://app.example",
      "Tuesday 9 March has moved to Wednesday 10 March. Oodi Tick it if you'll be away. https://app.example",
    ]
  })
}

test "mail that's held up doesn't go to someone who has left since" with scenarios {
  play(() => {
    (leader, (_, dan_id)) = (circle_with_evenings().leader, invited("Dan"))
    set_peer("smtp", :down)
    move(leader, 11, 12)
    leader.send(Server.people.set_disabled(dan_id, true))
    since = checkpoint()
    set_peer("smtp", :ok)
    wait(2m)
    expect subjects_for("ann", since) == ["Thursday 11 March has moved to Friday 12 March"]
    expect subjects_for("dan", since).is_empty() and subjects_for("leader", since).is_empty()
  })
}

// ## The page

fn begin_move(tab: BrowserTab, evening: Str, new_date: Str) {
  tab.click("Change {evening}")
  tab.click("Move…")
  tab.type("New date", new_date)
}

fn headings_in(tab: BrowserTab) -> List<Text> { tab.texts(css(".evening h3")) }

const after_move: List<Text> = [
  "Thursday 4 March", "Tuesday 9 March", "Thursday 18 March", "Thursday 25 March",
]

test "a leader moves an evening from its menu, which Ann hasn't got" with scenarios, test_tabs {
  play(() => {
    Cast { leader, ann, .. } = circle_on_tuesday()
    _ = leader.send(Server.evenings.set_remark(march(11), Edit.of("", "At six")))
    tab = leader.open_tab("/evenings")
    begin_move(tab, "Thursday 11 March", "2027-03-01")
    tab.click("Move")
    expect tab.is_visible("Choose today or a later date.")
    tab.type("New date", "2027-03-09")
    tab.click("Move")
    expect tab.is_visible("Moved to Tuesday 9 March.") and not tab.is_visible("New date")
    expect headings_in(tab) == after_move

    hers = ann.open_tab("/evenings")
    expect headings_in(hers) == after_move
    expect hers.texts(css(".evening .heading small"))[1]
      == "a.d. VII Id. Mart. · in 7 days · At six"
    expect hers.count(css(".evening .controls button")) == 0 and not hers.is_visible("Move…")
  })
}

test "a form for an evening that has since been recorded is refused" with scenarios, test_tabs {
  play(() => {
    leader = circle_with_evenings().leader
    skip_to("03-05T10:00")
    tab = leader.open_tab("/evenings")
    begin_move(tab, "Thursday 4 March", "2027-03-09")
    record(leader, 4, 10)
    wait(20s)
    tab.click("Move")
    expect tab.is_visible("Thursday 4 March has been recorded, so it can't be moved.")
  })
}

test "a stale screen can't move an evening again, or tick its old date" with scenarios, test_tabs {
  play(() => {
    Cast { leader, ann, .. } = circle_on_tuesday()
    (tab, stale, hers) =
      (leader.open_tab("/evenings"), leader.open_tab("/evenings"), ann.open_tab("/evenings"))
    for it in [copy stale, copy hers] { it.set_network(:offline) }
    begin_move(tab, "Thursday 11 March", "2027-03-09")
    tab.click("Move")
    begin_move(stale, "Thursday 11 March", "2027-03-10")
    stale.click("Move")
    hers.click("I'll be away on Thursday 11 March")
    gone = "There's no evening on Thursday 11 March. It may have been moved or called off."
    for it in [stale, hers] {
      it.set_network(:ok)
      expect becomes_true(30s, () => it.is_visible(gone))
    }

    kill()
    start([])
    expect headings_in(ann.open_tab("/evenings")) == after_move
  })
}

test "a move is made and mailed once, whatever the network does" with scenarios, test_tabs {
  play(() => {
    tab = circle_on_tuesday().leader.open_tab("/evenings")
    since = checkpoint()
    begin_move(tab, "Thursday 11 March", "2027-03-09")
    tab.set_network(each(:lost_request(1), :lost_reply(1), :repeat(5s)))
    tab.click("Move")
    wait(45s)
    expect headings_in(tab) == after_move and not tab.is_visible("New date")
    expect subjects_for("ann", since).size == 1
  })
}
