import calls { CallError }
import test_tabs { css }
import server/scenarios { TestClient, anonymous, becomes_true, wait }
import server/two_worlds
import ../share/span { Span }
import ./fixtures {
  Cast, Who, add_aeneid, away, circle_with_evenings, holder_at, march, overview_of, pry, record,
  reserve, skip_to, turn_at,
}
import ./home
import ./main { play }
import ./readings
import ./situations { Offered, ann_asks_bo }
import ./swaps
import ./texts
import ./turns

test "each side sees the terms, and the outcome once Bo accepts" with scenarios, test_tabs {
  play(() => {
    Offered { cast: Cast { ann, bo, .. }, .. } = ann_asks_bo()
    away(bo, 18)
    (hers, his) = (ann.open_tab("/"), bo.open_tab("/"))
    expect hers.is_visible("You've asked Bo to swap") and not hers.is_visible("Accept")
    expect hers.texts(css(".term strong")) == ["Lines 21–25, Thu 18 Mar", "Lines 11–15, Thu 11 Mar"]
    expect his.is_visible("Ann asks you to swap") and his.is_visible("“I'm in Turku that week.”")
    expect his.texts(css(".term:has(.badge) strong")) == ["Lines 21–25, Thu 18 Mar"]

    his.set_network(each(:ok, :lost_reply(1)))
    his.click("Accept lines 21–25")
    wait(45s)
    expect his.texts(css(".turn .rubric")) == ["Your lines 21–25"]
    expect his.texts(css(".ended span")) == ["Your lines 11–15 for Ann's 21–25: you accepted."]
    expect hers.texts(css(".turn .rubric")) == ["Your lines 11–15"]
    expect hers.texts(css(".ended span")) == ["Your lines 21–25 for Bo's 11–15: Bo accepted."]
  })
}

test "an offer is withdrawn, and the next is declined" with scenarios, test_tabs {
  play(() => {
    Offered { cast: Cast { ann, bo, .. }, anns, bos, .. } = ann_asks_bo()
    ann.open_tab("/").click("Withdraw the offer for lines 11–15")
    _ = ann.send(Server.swaps.offer(anns, bos, ""))
    tab = bo.open_tab("/")
    tab.click("Decline lines 21–25")
    expect tab.texts(css(".ended span")) == [
      "Your lines 11–15 for Ann's 21–25: you declined.",
      "Your lines 11–15 for Ann's 21–25: Ann withdrew the offer.",
    ]
    expect tab.count(css(".offer")) == 0 and holder_at(bo, 11) == "Bo"
  })
}

test "Bo accepts just as his lines are recorded as read, and is told why it failed"
    with scenarios, test_tabs {
  play(() => {
    Offered { cast: Cast { leader, bo, .. }, .. } = ann_asks_bo()
    skip_to("03-04T19:00")
    tab = bo.open_tab("/")
    tab.set_network(:late_request(2s))
    tab.click("Accept lines 21–25")
    record(leader, 4, 15)
    expect becomes_true(
      15s,
      () => tab.is_visible("The swap has failed. Lines 11–15 have been read."),
    )
    expect becomes_true(15s, () => tab.count(css(".offer")) == 0)
    expect tab.has_text(css(".ended"), "failed. Lines 11–15 have been read.")
  })
}

test "an offer that a record has failed can be withdrawn, and otherwise comes back with a correction"
    with scenarios, test_tabs {
  set_time_limit(2m)
  play(() => {
    Cast { leader, ann, bo, .. } = circle_with_evenings()
    id = ann.send(Server.swaps.offer(reserve(ann, 11), reserve(bo, 21), ""))
    skip_to("03-04T19:00")
    record(leader, 4, 12)
    (hers, his) = (ann.open_tab("/"), bo.open_tab("/"))
    for tab in [copy hers, copy his] {
      expect tab.has_text(css(".ended"), "failed. Lines 11–15 have been partly read.")
    }

    expect hers.texts(css(".ended button")) == ["Withdraw"] and his.count(css(".ended button")) == 0
    is_withdrawn = each(true, false)
    if is_withdrawn { hers.click("Withdraw the offer for lines 21–25") }
    _ = leader.send(Server.readings.correct(march(4), calls.Edit.of(12, 10)))
    wait(5s)
    if is_withdrawn {
      expect hers.texts(css(".ended span"))
        == ["Your lines 11–15 for Bo's 21–25: you withdrew the offer."]
      expect hers.count(css(".ended button")) == 0 and his.count(css(".offer")) == 0
      expect bo.send(Server.swaps.accept(id)) fails e and e.message.contains("been withdrawn")
    } else {
      expect hers.is_visible("You've asked Bo to swap") and his.is_visible("Ann asks you to swap")
    }
  })
}

test "only the latest five outcomes are shown" with scenarios {
  play(() => {
    Offered { cast: Cast { ann, bo, .. }, id, anns, bos } = ann_asks_bo()
    var ids: List<Text> = [id]
    for _ in 0..5 {
      ann.send(Server.swaps.withdraw(ids[0]))
      ids.insert(0, ann.send(Server.swaps.offer(anns, bos, "")))
    }

    bo.send(Server.swaps.decline(ids[0]))
    overview = ann.send(Server.home.overview()) else panic("there's no text")
    expect overview.offers.ended.map(outcome => outcome.id) == ids[..5]
  })
}

test "an older one is shown too while it may come back, but only to the one who made it"
    with scenarios {
  play(() => {
    Offered { cast: Cast { leader, ann, bo, .. }, id, .. } = ann_asks_bo()
    (anns, bos) = (reserve(ann, 41), reserve(bo, 51))
    for _ in 0..6 {
      ann.send(Server.swaps.withdraw(ann.send(Server.swaps.offer(anns, bos, ""))))
    }

    skip_to("03-04T19:00")
    record(leader, 4, 12)
    expect overview_of(ann).offers.ended[5..].map(it => (it.id, it.may_withdraw)) == [(id, true)]
    expect overview_of(bo).offers.ended.size == 5

    bo.send(Server.turns.give_back(turn_at(bo, 11)))
    expect overview_of(ann).offers.ended.size == 5
  })
}

type Stop = Int where 5 <= it <= 20

// Each member holds one passage. An answer is to the oldest offer that they have.
type Step =
  | offer(Who, to: Who)
  | offer_and_withdraw_five(Who, to: Who)
  | accept(Who)
  | decline(Who)
  | reserve_again(Who)

type Steps = List<Step> where it.size <= 8

// Many drawn steps are refused.
fn take_step(members: [TestClient], step: Step) fails CallError {
  match step {
    :offer(who, to) => _ = ask(members[Int(who)], members[Int(to)])
    :offer_and_withdraw_five(who, to) => for _ in 0..5 {
      members[Int(who)].send(Server.swaps.withdraw(ask(members[Int(who)], members[Int(to)])))
    }
    :accept(who) | :decline(who) => {
      open = overview_of(members[Int(who)]).offers.open
      id = open.first_where(it => not it.is_mine)?.id else return
      call = if step is :accept(_) { Server.swaps.accept(id) } else { Server.swaps.decline(id) }
      members[Int(who)].send(call)
    }
    :reserve_again(who) => {
      turn = overview_of(members[Int(who)]).mine.first() else return
      members[Int(who)].send(Server.turns.give_back(turn.number))
      _ = reserve(members[Int(who)], turn.passage.lines.first)
    }
  }
}

fn ask(asker: TestClient, asked: TestClient) -> Text {
  (mine, theirs) =
    (overview_of(asker).mine.first()?.number, overview_of(asked).mine.first()?.number)
  asker.send(Server.swaps.offer(mine else 0, theirs else 0, ""))
}

test "the offers that I'm shown a way to withdraw are just those of mine that an undo leaves open" (
  before: Steps,
  stop: Stop,
  after: Steps,
) with scenarios {
  set_time_limit(5m)
  play(() => {
    Cast { leader, ann, bo, cy } = circle_with_evenings()
    members = [ann, bo, cy]
    for i in 0..3 { _ = reserve(members[i], 6 + 10 * i) }
    skip_to("03-04T19:00")
    for i, steps in [[Step.offer(:ann, :bo), :offer(:cy, :ann)] + before, after] {
      if i == 1 { record(leader, 4, stop) }
      for step in steps {
        take_step(members, step) catch e { expect e.kind is :invalid }
      }
    }

    shown = members.map(member => overview_of(member).offers)
    leader.send(Server.readings.undo(march(4), calls.Seen.of(Span { first: 1, last: stop })))
    for i, offers in shown {
      with_buttons = offers.open.filter(it => it.is_mine).map(it => it.id)
        + offers.ended.filter(it => it.may_withdraw).map(it => it.id)
      open = overview_of(members[i]).offers.open.filter(it => it.is_mine).map(it => it.id)
      expect with_buttons.sorted() == open.sorted()
    }
  })
}

test "an offer is set aside with its text, and is good again when that's taken up" with scenarios {
  play(() => {
    Offered { cast: Cast { leader, bo, .. }, id, .. } = ann_asks_bo()
    add_aeneid(leader)
    expect bo.send(Server.home.overview())?.offers == Offers {}
    expect bo.send(Server.swaps.accept(id)) fails e
      and e.message.contains("isn't reading that text")
    leader.send(Server.texts.take_up(1))
    expect bo.send(Server.home.overview())?.offers.open.size == 1
    bo.send(Server.swaps.accept(id))
    expect holder_at(bo, 21) == "Bo"
  })
}

test "nobody else can tell what Ann has offered" with scenarios {
  set_time_limit(10m)
  two_worlds.run(play, worlds => {
    Cast { leader, ann, bo, cy } = circle_with_evenings()
    (first, second, bos) = (reserve(ann, 21), reserve(ann, 31), reserve(bo, 11))
    _ = reserve(cy, 41)
    away(bo, 11)
    skip_to("03-04T09:00")
    _ = worlds.secretly_either(
      owner: ann,
      outsiders: [copy leader, copy cy, anonymous()],
      () => ann.post_call(Server.swaps.offer(first, bos, "I'm in Turku.")),
      () => ann.post_call(Server.swaps.offer(second, bos, "I'm in Tartu.")),
    )
    for outsider in [anonymous(), cy, leader] { pry(outsider, 21) }
  })
}

test "nor that she has offered anything" with scenarios {
  set_time_limit(10m)
  two_worlds.run(play, worlds => {
    Cast { leader, ann, bo, cy } = circle_with_evenings()
    (anns, bos, _) = (reserve(ann, 21), reserve(bo, 11), reserve(cy, 41))
    away(cy, 25)
    away(bo, 11)
    skip_to("03-04T09:00")
    _ = worlds.secretly(
      owner: ann,
      outsiders: [copy leader, copy cy, anonymous()],
      () => ann.post_call(Server.swaps.offer(anns, bos, "I'm in Turku.")),
    )
    for outsider in [anonymous(), cy, leader] { pry(outsider, 21) }
  })
}
