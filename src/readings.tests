import test_tabs { css }
import server/scenarios { TestClient, wait }
import ./evenings { Series }
import ./fixtures {
  Cast, add_aeneid, away, circle_with_evenings, five_from, holder_at, march, record, reserve,
  skip_to,
}
import ./main { play }
import ./people { id_of, invited }
import ./programme
import ./turns
import ./swaps
import ./home
import ./texts

fn lines_recorded(member: TestClient) -> List<Text> {
  member.send(Server.programme.all()).past.map(evening => evening.lines.numbers())
}

test "a leader records where reading stopped, corrects it, and undoes it"
    with scenarios, test_tabs {
  play(() => {
    Cast { leader, ann, bo, cy } = circle_with_evenings()
    _ = (reserve(ann, 1), reserve(bo, 11), reserve(cy, 16))
    skip_to("03-05T09:00")
    tab = leader.open_tab("/evenings")
    expect tab.is_visible("Where did you stop on Thursday 4 March?")
    tab.type("Last line read", "11")
    expect tab.is_visible("impulerit. Tantaene animis caelestibus irae?")
    tab.click("Record")
    expect tab.texts(css(".past li span")) == ["Aeneid I, lines 1–11"]
    expect tab.texts(css(".past li small")) == ["Thu 4 Mar 2027 · read by Ann, Bo"]
    expect not tab.is_visible("Record") and not ann.open_tab("/evenings").is_visible("Correct")

    tab.click("Correct")
    tab.type("Reading stopped after line", "10")
    tab.click("Save")
    expect tab.texts(css(".past li small")) == ["Thu 4 Mar 2027 · read by Ann"]
    tab.click("Undo")
    tab.click("Undo it")
    expect tab.is_visible("Reading began at line 1.") and lines_recorded(ann).is_empty()
  })
}

test "an evening is recorded once, in order, from its day on, and within the text" with scenarios {
  play(() => {
    leader = circle_with_evenings().leader
    expect record(leader, 4, 10) fails e and e.message == "Thursday 4 March hasn't come yet."
    skip_to("03-11T09:00")
    expect record(leader, 11, 10) fails e and e.message.starts_with("First record Thursday 4 March")
    expect record(leader, 4, 61) fails e and e.message == "The text ends at line 60."
    record(leader, 4, 10)
    expect record(leader, 4, 12) fails e and e.message.contains("already been recorded")
    expect record(leader, 11, 10) fails e and e.message.contains("began at line 11")
    record(leader, 11, 60)
    expect lines_recorded(leader) == ["11–60", "1–10"]
    skip_to("03-18T09:00")
    expect record(leader, 18, 60) fails e and e.message.contains("read to its end")
  })
}

test "what's been recorded can't be undermined" with scenarios {
  play(() => {
    leader = circle_with_evenings().leader
    skip_to("03-11T09:00")
    record(leader, 4, 5)
    record(leader, 11, 20)
    expect leader.send(Server.readings.correct(march(4), Edit.of(5, 12))) fails e
      and e.message.starts_with("A later evening")
    expect leader.send(Server.readings.correct(march(11), Edit.of(19, 12))) fails e
      and e.code == "changed_elsewhere"
    expect leader.send(Server.readings.undo(march(11), Seen.of(five_from(6)))) fails e
      and e.code == "changed_elsewhere"
    expect leader.send(Server.evenings.call_off(march(11))) fails e
      and e.message.contains("has been recorded")
    expect leader.send(Server.evenings.add(Series { first: march(each(9, 11)), count: 2 })) fails e
      and e.message.contains("Choose a date after Thursday 11 March")
  })
}

test "a passage that has been read stays its holder's, but the rest of one can change hands"
    with scenarios {
  play(() => {
    Cast { leader, ann, bo, .. } = circle_with_evenings()
    (finished, begun) = (reserve(ann, 6), reserve(ann, 11))
    skip_to("03-05T09:00")
    record(leader, 4, 14)
    expect bo.send(Server.turns.reserve(1, five_from(1))) fails e
      and e.message == "That passage has already been read."
    expect ann.send(Server.turns.give_back(finished)) fails e
      and e.message == "That passage has already been read."
    ann.send(Server.turns.give_back(begun))
    _ = reserve(bo, 11)
    leader.send(Server.people.set_disabled(id_of(leader, "ann"), true))
    expect holder_at(bo, 6) == "Ann"
  })
}

test "a passage that's unread again is free if its holder has left, and her offer stays failed"
    with scenarios {
  play(() => {
    Cast { leader, ann, bo, cy } = circle_with_evenings()
    (anns, bos) = (reserve(ann, 11), reserve(bo, 21))
    _ = (reserve(ann, 1), reserve(ann, 16), reserve(cy, 36))
    id = ann.send(Server.swaps.offer(anns, bos, ""))
    skip_to("03-05T09:00")
    record(leader, 4, 20)
    leader.send(Server.people.set_disabled(id_of(leader, "ann"), true))
    is_undone = each(false, true)
    if is_undone {
      leader.send(Server.readings.undo(march(4), Seen.of(Span { first: 1, last: 20 })))
    } else {
      _ = leader.send(Server.readings.correct(march(4), Edit.of(20, 10)))
    }

    away(bo, 18)
    expect bo.send(Server.home.overview())?.mine[0].suggestion?.name == "Cy"
    expect bo.send(Server.swaps.accept(id)) fails e and e.message.contains("changed hands")
    expect [1, 11, 16, 21, 36].map(first => holder_at(bo, first))
      == [if is_undone { "" } else { "Ann" }, "", "", "Bo", "Cy"]
  })
}

test "a line that I typed for one text isn't recorded for another" with scenarios, test_tabs {
  play(() => {
    leader = circle_with_evenings().leader
    skip_to("03-04T19:00")
    tab = leader.open_tab("/")
    tab.type("Last line read", "12")
    add_aeneid(invited("Dan", :leader).0)
    wait(20s)
    tab.click("Record")
    expect lines_recorded(leader).is_empty()
  })
}

type Meanwhile = add_text | take_up | call_off | list_earlier | record | reserve | change_guess

test "the line that I've typed stays just as long as it's for the same evening and text"
    with scenarios, test_tabs {
  set_time_limit(2m)
  (screen, meanwhile) = (each("/", "/evenings"), Meanwhile.all[each(0..Meanwhile.all.size)])
  play(() => {
    Cast { leader, ann, .. } = circle_with_evenings()
    add_aeneid(leader)
    leader.send(Server.texts.take_up(1))
    skip_to("03-11T09:00")
    tab = leader.open_tab(screen)
    tab.type("Last line read", "12")
    match meanwhile {
      :add_text => add_aeneid(leader)
      :take_up => leader.send(Server.texts.take_up(2))
      :call_off => leader.send(Server.evenings.call_off(march(4)))
      :list_earlier => _ = leader.send(Server.evenings.add(Series { first: march(2), count: 1 }))
      :record => record(leader, 4, 8)
      :reserve => _ = reserve(ann, 1)
      :change_guess => _ = leader.send(Server.texts.set_expected_pace(1, Edit.of(10, 5)))
    }

    wait(20s)
    expect tab.value("Last line read")
      == if meanwhile is :reserve | :change_guess { "12" } else { "" }
  })
}

test "a stop is recorded once, whatever the network does" with scenarios, test_tabs {
  play(() => {
    leader = circle_with_evenings().leader
    skip_to("03-11T09:00")
    tab = leader.open_tab("/evenings")
    tab.type("Last line read", "12")
    tab.set_network(each(:lost_request(1), :lost_reply(1), :repeat(5s)))
    tab.click("Record")
    wait(45s)
    expect lines_recorded(leader) == ["1–12"]
    expect tab.is_visible("Reading began at line 13.") and tab.value("Last line read") == ""
  })
}
