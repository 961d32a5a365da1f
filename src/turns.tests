import tasks
import test_tabs { css }
import server/scenarios { becomes_true, kill, start, wait }
import ./fixtures { Cast, HeadStart, circle_with_text, five_from, holder_at, reserve }
import ./main { play }
import ./people { id_of }
import ./texts

test "a member reserves a passage, the others see it, and she gives it back"
    with scenarios, test_tabs {
  play(() => {
    Cast { ann, bo, .. } = circle_with_text()
    (hers, his) = (ann.open_tab("/text"), bo.open_tab("/text"))
    hers.click("Reserve lines 6–10")
    expect hers.texts(css(".holder-name"))[..3] == ["Free", "You", "Free"]
    expect becomes_true(15s, () => his.texts(css(".holder-name"))[..3] == ["Free", "Ann", "Free"])
    expect not his.is_visible("Give back lines 6–10") and not his.is_visible("Free lines 6–10")
    hers.click("Give back lines 6–10")
    hers.click("Give it back")
    expect holder_at(bo, 6) == ""
  })
}

test "of two who both see a passage as free, the slower is told who has it"
    with scenarios, test_tabs {
  play(() => {
    Cast { ann, bo, .. } = circle_with_text()
    tab = bo.open_tab("/text")
    tab.set_network(:late_request(2s))
    tab.click("Reserve lines 1–5")
    _ = reserve(ann, 1)
    expect becomes_true(10s, () => tab.is_visible("Ann has just reserved lines 1–5."))
    expect holder_at(bo, 1) == "Ann"
  })
}

test "four race for one passage, and one gets it" (head_starts: [HeadStart; 4]) with scenarios {
  set_time_limit(5m)
  play(() => {
    Cast { leader, ann, bo, cy } = circle_with_text()
    (members, names) = ([leader, ann, bo, cy], ["Leader", "Ann", "Bo", "Cy"])
    simulate(only: [], () => {
      replies = tasks.map_index(4, i => {
        wait(1ms * head_starts[i])
        members[i].post_call(Server.turns.reserve(1, five_from(1)))
      })

      expect replies.map(reply => reply.status()).sorted() == [200, 400, 400, 400]
      winner = replies.find_where(reply => reply.status() == 200) else never
      expect holder_at(members[0], 1) == names[winner]
    })
  })
}

test "only its holder or a leader can give a passage back" with scenarios, test_tabs {
  play(() => {
    Cast { leader, ann, bo, .. } = circle_with_text()
    turn = reserve(ann, 1)
    expect bo.send(Server.turns.give_back(turn)) fails e and e.kind is :forbidden
    tab = leader.open_tab("/text")
    tab.click("Free lines 1–5")
    tab.click("Free it")
    expect holder_at(bo, 1) == ""

    // A screen that's behind can't take the passage from whoever has it now.
    _ = reserve(bo, 1)
    expect leader.send(Server.turns.give_back(turn)) fails e and e.message.contains("changed hands")
    expect holder_at(bo, 1) == "Bo"
  })
}

test "a held passage keeps its lines, and an out-of-date one can't be reserved" with scenarios {
  play(() => {
    Cast { leader, ann, .. } = circle_with_text()
    _ = reserve(ann, 6)
    line = each(6, 7, 10, 11)
    expect leader.send(Server.texts.set_break(1, line, line == 7 or line == 10)) fails e
      and e.message == "Ann has reserved lines 6–10, so that passage has to be freed first."
    leader.send(Server.texts.set_break(1, 12, true))
    expect ann.send(Server.turns.reserve(1, five_from(11))) fails e
      and e.message.contains("divided those lines differently")
  })
}

test "the first line and the last can each be a passage of their own" with scenarios {
  play(() => {
    Cast { leader, ann, .. } = circle_with_text()
    (break_at, line) = each((2, 1), (60, 60))
    leader.send(Server.texts.set_break(1, break_at, true))
    ann.send(Server.turns.reserve(1, Span { first: line, last: line }))
    expect holder_at(ann, line) == "Ann"
  })
}

test "a reservation outlasts a crash, but not its holder's leaving" with scenarios {
  play(() => {
    Cast { leader, ann, bo, .. } = circle_with_text()
    _ = (reserve(ann, 1), reserve(bo, 6))
    kill()
    start([])
    expect holder_at(bo, 1) == "Ann"
    leader.send(Server.people.set_disabled(id_of(leader, "ann"), true))
    expect holder_at(bo, 1) == "" and holder_at(bo, 6) == "Bo"
  })
}
