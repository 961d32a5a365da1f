import calls { Edit }
import test_tabs
import time
import server/scenarios { checkpoint, kill, start, wait }
import ./account { joined }
import ./evenings { Series }
import ./fixtures {
  Cast, away, circle_with_evenings, march, move, record, reserve, skip_to, stand_in, turn_at,
}
import ./mailbox { mail_to, reminders_sent }
import ./main { play }
import ./people { invited }
import ./reminders
import ./situations { before_second_evening, second_evenings }
import ./swaps

const setting = "Remind me before each evening"

test "reminders are on at first, and Ann turns off only her own" with scenarios, test_tabs {
  play(() => {
    Cast { ann, bo, .. } = circle_with_evenings()
    tab = ann.open_tab("/account")
    for is_wanted in [false, true] {
      expect tab.is_checked(setting) != is_wanted
      tab.click(setting)
      tab.reload()
      expect tab.is_checked(setting) == is_wanted
      expect bo.send(Server.account.me()).wants_reminders == true
    }

    expect not joined("mal").open_tab("/account").is_visible(setting)
  })
}

test "each member who'll be there is reminded once, at 09:00 three days before" with scenarios {
  play(() => {
    since = checkpoint()
    leader = before_second_evening().leader
    _ = leader.send(Server.evenings.set_remark(march(11), Edit.of("", "At six, in the library")))
    leader.send(Server.people.set_disabled(invited("Dan").1, true))
    leader.send(Server.people.invite("Eve", "eve@example.com"))
    _ = joined("mal")
    skip_to("03-08T06:59")
    expect reminders_sent(since).is_empty()
    wait(40s)
    expect reminders_sent(since) == second_evenings

    anns = since.outgoing_calls("MAIL ann@").last() else never
    expect anns.header("subject") == "Your lines on Thursday 11 March"
    expect anns.body.trim().lines() == [
      "Aeneid I, Thursday 11 March",
      "At six, in the library",
      "",
      "Your lines: 11–15",
      "No reader yet: 16–20",
      "",
      "https://app.example",
    ]

    skip_to("03-08T07:30")
    kill()
    start([])
    leader.send(Server.evenings.call_off(march(11)))
    _ = leader.send(Server.evenings.add(Series { first: march(11), count: 1 }))
    skip_to("03-09T07:00")
    expect reminders_sent(since) == second_evenings
  })
}

test "a stand-in is reminded, and Ann has turned off no other mail" with scenarios {
  play(() => {
    Cast { ann, bo, cy, .. } = before_second_evening()
    _ = stand_in(cy, 11, 16)
    ann.send(Server.reminders.set_wanted(false))
    since = checkpoint()
    skip_to("03-08T07:00")
    expect reminders_sent(since) == ["cy Standing in: 16–20 for Bo"]
    _ = bo.send(Server.swaps.offer(turn_at(bo, 16), turn_at(bo, 11), ""))
    expect mail_to("ann", since).map(it => it.starts_with("Bo offers you")) == [true]
  })
}

test "a passage that could come sooner may come up" with scenarios {
  play(() => {
    Cast { leader, ann, cy, .. } = circle_with_evenings()
    _ = (reserve(ann, 21), reserve(cy, 31), reserve(cy, 36))
    skip_to("03-11T18:00")
    record(leader, 4, 6)
    record(leader, 11, 20)
    since = checkpoint()
    skip_to("03-15T07:00")
    expect reminders_sent(since) == [
      "ann Your lines: 21–25; No reader yet: 26–30",
      "bo No reader yet: 26–30",
      "cy May come up: 31–35; No reader yet: 26–30",
      "leader No reader yet: 26–30",
    ]
  })
}

test "the lists have just that evening's part of a passage, in the order of the text"
    with scenarios {
  play(() => {
    Cast { leader, ann, bo, cy } = circle_with_evenings()
    _ = (reserve(ann, 26), reserve(ann, 11), reserve(bo, 16))
    for member in [copy bo, copy leader, cy] { away(member, 11) }
    _ = stand_in(ann, 11, 16)
    skip_to("03-04T18:00")
    record(leader, 4, 13)
    since = checkpoint()
    skip_to("03-08T07:00")
    expect reminders_sent(since)
      == ["ann Your lines: 14–15, 26; Standing in: 16–20 for Bo; No reader yet: 21–25"]
  })
}

test "in summer time they go at 06:00 UTC" with scenarios {
  play(() => {
    leader = circle_with_evenings().leader
    _ = leader.send(Server.evenings.add(Series {
      first: march(25).plus_days(7) else never,
      count: 1,
    }))

    since = checkpoint()
    skip_to("03-29T05:59")
    expect reminders_sent(since).is_empty()
    wait(40s)
    expect reminders_sent(since).size == 4
    expect mail_to("ann", since) == [
      "Aeneid I, Thursday 1 April No reader yet: 41–45, 46–50 Thursday 4 March hasn't been recorded yet, so this may change. https://app.example",
    ]
  })
}

test "they go when the server starts again, but not on the evening's day" with scenarios {
  play(() => {
    _ = reserve(circle_with_evenings().ann, 11)
    since = checkpoint()
    skip_to("03-07T12:00")
    kill()
    (back, is_in_time) = each(("03-09T10:00", true), ("03-10T21:58", true), ("03-10T22:00", false))
    skip_to(back)
    start([])
    expect reminders_sent(since).size == if is_in_time { 4 } else { 0 }
    expect not is_in_time
      or mail_to("ann", since) == [
        "Aeneid I, Thursday 11 March Your lines: 11–15 No reader yet: 16–20 Thursday 4 March hasn't been recorded yet, so this may change. https://app.example",
      ]
  })
}

test "an evening gets reminders only if it's listed before their time" with scenarios {
  play(() => {
    leader = before_second_evening().leader
    leader.send(Server.evenings.call_off(march(11)))
    since = checkpoint()
    listed = each("03-08T06:59", "03-08T07:00", "03-09T06:00")
    skip_to(listed)
    _ = leader.send(Server.evenings.add(Series { first: march(11), count: 1 }))
    skip_to("03-09T07:00")
    expect reminders_sent(since) == if listed == "03-08T06:59" { second_evenings } else { [] }
  })
}

test "an earlier evening isn't waiting for its record until its day is over" with scenarios {
  play(() => {
    leader = before_second_evening().leader
    _ = leader.send(Server.evenings.add(Series { first: march(8), count: 1 }))
    since = checkpoint()
    skip_to("03-08T07:00")
    expect mail_to("cy", since)
      == ["Aeneid I, Thursday 11 March No reader yet: 21–25, 26–30 https://app.example"]
  })
}

test "evenings on two days running each have their own reminders" with scenarios {
  play(() => {
    Cast { leader, ann, bo, .. } = circle_with_evenings()
    _ = leader.send(Server.evenings.add(Series { first: march(12), count: 1 }))
    _ = (reserve(ann, 11), reserve(bo, 21))
    skip_to("03-04T18:00")
    record(leader, 4, 10)
    monday = checkpoint()
    skip_to("03-08T07:00")
    expect reminders_sent(monday) == [
      "ann Your lines: 11–15; No reader yet: 16–20",
      "bo No reader yet: 16–20",
      "cy No reader yet: 16–20",
      "leader No reader yet: 16–20",
    ]

    tuesday = checkpoint()
    skip_to("03-09T07:00")
    expect reminders_sent(tuesday) == [
      "ann No reader yet: 26–30",
      "bo Your lines: 21–25; No reader yet: 26–30",
      "cy No reader yet: 26–30",
      "leader No reader yet: 26–30",
    ]
  })
}

// ## Of an evening that has been moved

test "its reminder is timed from the new date, and there's none if that time has passed"
    with scenarios {
  play(() => {
    Cast { leader, ann, .. } = circle_with_evenings()
    _ = reserve(ann, 11)
    skip_to("03-05T10:00")
    record(leader, 4, 10)
    (since, new_day) = (checkpoint(), each(15, 7))
    move(leader, 11, new_day)
    for morning in ["03-06T07:00", "03-08T07:00", "03-12T06:59"] {
      skip_to(morning)
      expect reminders_sent(since).is_empty()
    }

    wait(40s)
    if new_day == 7 {
      expect reminders_sent(since).is_empty()
    } else {
      expect reminders_sent(since)[0] == "ann Your lines: 11–15; No reader yet: 16–20"
      expect since.outgoing_calls("MAIL ann@").last()?.header("subject")
        == "Your lines on Monday 15 March"
    }
  })
}

// Bo had ticked the 11th, so he's the only one who hasn't had that evening's reminder.
fn after_second_reminders() -> Cast {
  cast = before_second_evening()
  since = checkpoint()
  skip_to("03-08T07:00")
  expect reminders_sent(since) == second_evenings
  cast
}

test "only those who haven't had its reminder get one, however it came to its new date"
    with scenarios {
  play(() => {
    leader = after_second_reminders().leader
    route: List<Int> = each([11, 16], [11, 8, 16], [11, 9, 11, 16], [11, 30, 16])
    for i in 1..route.size { move(leader, route[i - 1], route[i]) }
    kill()
    start([])
    since = checkpoint()
    skip_to("03-13T07:00")
    expect reminders_sent(since) == ["bo Your lines: 16–20"]
  })
}

test "someone who turns reminders on, or joins, too late for its reminder gets one after a move"
    with scenarios {
  play(() => {
    Cast { leader, ann, .. } = circle_with_evenings()
    _ = reserve(ann, 11)
    ann.send(Server.reminders.set_wanted(false))
    skip_to("03-04T18:00")
    record(leader, 4, 10)
    since = checkpoint()
    skip_to("03-08T07:00")
    others = reminders_sent(since)
    expect others.map(it => Text(it.cut(' ').0)) == ["bo", "cy", "leader"]

    skip_to("03-08T08:00")
    ann.send(Server.reminders.set_wanted(true))
    _ = invited("Dan")
    skip_to("03-09T07:00")
    expect reminders_sent(since) == others

    move(leader, 11, 16)
    later = checkpoint()
    skip_to("03-13T07:00")
    expect reminders_sent(later)
      == ["ann Your lines: 11–15; No reader yet: 16–20", "dan No reader yet: 16–20"]
  })
}

test "another evening's reminders don't count, though it was on the same date" with scenarios {
  play(() => {
    leader = after_second_reminders().leader
    if each(true, false) {
      leader.send(Server.evenings.call_off(march(11)))
    } else {
      move(leader, 11, 30)
    }

    move(leader, 18, 11)
    move(leader, 11, 16)
    since = checkpoint()
    skip_to("03-13T07:00")
    expect reminders_sent(since) == ["ann Your lines: 11–15", "bo Your lines: 16–20"]
  })
}

// ## Of an evening that's listed where another has been

const first_of_april = time.Date { year: 2027, month: 4, day: 1 }

test "a new series is reminded of, though a called-off evening was once moved to its date"
    with scenarios {
  play(() => {
    Cast { leader, ann, .. } = circle_with_evenings()
    _ = reserve(ann, 31)
    skip_to("03-04T18:00")
    record(leader, 4, 10)
    since = checkpoint()
    skip_to("03-08T07:00")
    expect reminders_sent(since).size == 4
    leader.send(Server.evenings.move(march(11), first_of_april))
    leader.send(Server.evenings.call_off(first_of_april))

    skip_to("03-18T18:00")
    record(leader, 18, 20)
    _ = leader.send(Server.evenings.add(Series { first: first_of_april, count: 6 }))
    skip_to("03-25T18:00")
    record(leader, 25, 30)
    later = checkpoint()
    skip_to("03-29T06:00")
    expect reminders_sent(later) == [
      "ann Your lines: 31–35; No reader yet: 36–40",
      "bo No reader yet: 36–40",
      "cy No reader yet: 36–40",
      "leader No reader yet: 36–40",
    ]
  })
}

test "once everyone has been reminded, neither a move nor a late listing brings more"
    with scenarios {
  play(() => {
    leader = circle_with_evenings().leader
    skip_to("03-04T18:00")
    record(leader, 4, 10)
    since = checkpoint()
    skip_to("03-08T07:00")
    expect reminders_sent(since).size == 4
    if each(true, false) {
      move(leader, 11, 16)
    } else {
      leader.send(Server.evenings.call_off(march(11)))
      _ = leader.send(Server.evenings.add(Series { first: march(11), count: 1 }))
    }

    for day in 9..=14 {
      skip_to("03-{day.zero_pad(2)}T07:00")
      expect reminders_sent(since).size == 4
    }
  })
}

test "one that's called off and listed again is new, so a move then brings everyone's reminder"
    with scenarios {
  play(() => {
    leader = after_second_reminders().leader
    leader.send(Server.evenings.call_off(march(11)))
    _ = leader.send(Server.evenings.add(Series { first: march(11), count: 1 }))
    move(leader, 11, 16)
    since = checkpoint()
    skip_to("03-13T07:00")
    expect reminders_sent(since) == ["ann Your lines: 11–15", "bo Your lines: 16–20"]
  })
}
