import calls { Edit }
import test_tabs { BrowserTab, css }
import server/scenarios { TestClient, checkpoint, set_peer, wait }
import ./absences
import ./evenings { Series }
import ./fixtures {
  Cast, add_aeneid, away, circle_with_evenings, march, record, reserve, skip_to, slot_at, stand_in,
  turn_at, undo,
}
import ./mailbox { mail_to }
import ./main { play }
import ./people { id_of }
import ./programme
import ./readings
import ./situations { cy_for_bo, cy_for_bo_next_week }
import ./stand_ins
import ./swaps
import ./texts
import ./turns

// Everyone who is standing in, in all the running orders.
fn names_shown(member: TestClient) -> List<Text> {
  member.send(Server.programme.all()).coming
    .flat_map(agenda => agenda.slots.filter_map(slot => slot.stand_in?.name))
}

fn refusal(member: TestClient, day: Int, turn: Int) -> Text {
  member.send(Server.stand_ins.volunteer(march(day), turn)) catch e { return e.message }
  ""
}

test "only someone who'll be there stands in, for a passage that's due without its holder"
    with scenarios {
  play(() => {
    Cast { leader, ann, bo, cy } = circle_with_evenings()
    (bos, anns, later) = (reserve(bo, 1), reserve(ann, 6), reserve(bo, 11))
    away(bo, 4)
    expect refusal(cy, 4, anns) == "Ann will be there on Thursday 4 March."
    expect refusal(cy, 4, later)
      == "That passage isn't in the running order for Thursday 4 March now."
    expect refusal(cy, 5, bos).starts_with("There's no evening on Friday 5 March.")
    away(ann, 4)
    expect refusal(ann, 4, bos) == "You'll be away on Thursday 4 March."
    expect refusal(bo, 4, anns) == "You'll be away on Thursday 4 March."
    expect names_shown(cy).is_empty()

    // A second press of one's own changes nothing.
    expect stand_in(cy, 4, 1) == stand_in(cy, 4, 1)
    expect refusal(leader, 4, bos) == "Cy is already standing in."
    expect names_shown(ann) == ["Cy"]

    bo.send(Server.turns.give_back(later))
    expect refusal(cy, 11, later) == "That passage has changed hands since you saw it."
    add_aeneid(leader)
    expect refusal(cy, 4, anns) == "The circle isn't reading that text now."
  })
}

test "one can stand in until the day ends in Helsinki or is recorded, even for a begun passage"
    with scenarios {
  play(() => {
    Cast { leader, bo, cy, .. } = circle_with_evenings()
    (first, second) = (reserve(bo, 1), reserve(bo, 6))
    for day in [4, 11] { away(bo, day) }
    skip_to("03-04T21:50")  // 23:50 in Helsinki
    expect refusal(cy, 4, first) == ""
    if each(true, false) {
      skip_to("03-04T22:00")
      expect refusal(cy, 4, second) == "Thursday 4 March has already passed."
    }

    record(leader, 4, 7)
    expect refusal(cy, 4, second) != ""
    expect refusal(cy, 11, second) == ""
  })
}

test "only the stand-in or a leader ends it, and a stale screen can't remove the next one"
    with scenarios {
  play(() => {
    (Cast { leader, ann, bo, cy }, id) = cy_for_bo()
    for other in [copy ann, bo] {
      expect other.send(Server.stand_ins.end(id)) fails e and e.kind is :forbidden
    }

    cy.send(Server.stand_ins.end(id))
    _ = stand_in(ann, 4, 1)
    expect leader.send(Server.stand_ins.end(id)) fails e
      and e.message == "They're no longer standing in."
    expect names_shown(cy) == ["Ann"]
  })
}

type Ending =
  | holder_unticks
  | given_back
  | freed
  | holder_leaves
  | swapped
  | removed
  | called_off
  | set_aside
  | steps_down
  | ticks
  | leaves

// Ends what `cy_for_bo` began.
fn bring_about(cast: Cast, id: Str, ending: Ending) {
  Cast { leader, ann, bo, cy } = cast
  match ending {
    :holder_unticks => bo.send(Server.absences.set_away(march(4), false))
    :given_back => bo.send(Server.turns.give_back(turn_at(bo, 1)))
    :freed => leader.send(Server.turns.give_back(turn_at(bo, 1)))
    :holder_leaves => leader.send(Server.people.set_disabled(id_of(leader, "bo"), true))
    :swapped => {
      away(ann, 4)  // So the passage's new holder is away too.
      ann.send(
        Server.swaps.accept(bo.send(Server.swaps.offer(turn_at(bo, 1), turn_at(bo, 21), "")))
      )
    }
    :removed => leader.send(Server.stand_ins.end(id))
    :called_off => leader.send(Server.evenings.call_off(march(4)))
    :set_aside => add_aeneid(leader)
    :steps_down => cy.send(Server.stand_ins.end(id))
    :ticks => away(cy, 4)
    :leaves => leader.send(Server.people.set_disabled(id_of(leader, "cy"), true))
  }
}

test "standing in ends for good, even if things are put back as they were" with scenarios {
  set_time_limit(2m)
  ending = Ending.all[each(0..Ending.all.size)]
  play(() => {
    (cast, id) = cy_for_bo()
    Cast { leader, bo, cy, .. } = cast
    bring_about(cast, id, ending)
    expect names_shown(leader).is_empty()
    match ending {
      :holder_unticks => away(bo, 4)
      :given_back | :freed => _ = reserve(bo, 1)
      :called_off => _ = leader.send(Server.evenings.add(Series { first: march(4), count: 1 }))
      :set_aside => leader.send(Server.texts.take_up(1))
      :ticks => cy.send(Server.absences.set_away(march(4), false))
      :leaves => leader.send(Server.people.set_disabled(id_of(leader, "cy"), false))
      :holder_leaves => return
      :swapped | :removed | :steps_down => {}
    }

    expect names_shown(leader).is_empty()
    _ = stand_in(if ending is :swapped { leader } else { cast.ann }, 4, 1)
  })
}

test "nothing else ends it" with scenarios {
  play(() => {
    (Cast { leader, ann, bo, cy }, _) = cy_for_bo()
    for member in [copy bo, copy cy] { away(member, 11) }
    bo.send(Server.absences.set_away(march(11), false))
    away(ann, 4)
    bo.send(Server.turns.give_back(reserve(bo, 6)))
    ann.send(Server.swaps.decline(bo.send(Server.swaps.offer(turn_at(bo, 1), turn_at(bo, 21), ""))))
    leader.send(Server.evenings.call_off(march(11)))
    leader.send(Server.texts.take_up(1))
    leader.send(Server.people.set_disabled(id_of(leader, "ann"), true))
    scenarios.kill()
    scenarios.start([])
    expect names_shown(cy) == ["Cy"]
  })
}

// ## The mail

fn stand_downs(since: scenarios.Checkpoint) -> List<Text> {
  wait(20s)
  since.outgoing_calls("MAIL")
    .map(call => call.header("subject"))
    .filter(it => it.contains("standing in"))
}

test "the stand-in is mailed once if someone else ends it, and nobody else is" with scenarios {
  set_time_limit(2m)
  ending = Ending.all[each(0..Ending.all.size)]
  play(() => {
    (cast, id) = cy_for_bo()
    since = checkpoint()
    bring_about(cast, id, ending)
    if ending is :steps_down | :ticks | :leaves {
      expect mail_to("cy", since).is_empty() and since.outgoing_calls("MAIL").is_empty()
    } else {
      expect stand_downs(since)
        == ["You're no longer standing in for lines 1–5 on Thursday 4 March"]
      expect mail_to("cy", since) == [
        "You're no longer standing in for Bo on Thursday 4 March, in lines 1–5 of Aeneid I. You can see how things stand here: https://app.example",
      ]
    }
  })
}

test "nobody is mailed when it begins, or when a leader ends their own" with scenarios {
  play(() => {
    Cast { leader, bo, .. } = circle_with_evenings()
    since = checkpoint()
    _ = reserve(bo, 1)
    away(bo, 4)
    _ = stand_in(leader, 4, 1)
    leader.send(Server.evenings.call_off(march(4)))
    expect mail_to("leader", since).is_empty() and since.outgoing_calls("MAIL").is_empty()
  })
}

test "a stand-in is mailed on the day, but not once it's over or the card has gone" with scenarios {
  play(() => {
    (Cast { leader, bo, .. }, _) = cy_for_bo()
    skip_to("03-04T21:50")  // 23:50 in Helsinki
    by_then = each("nothing", "midnight", "record")
    if by_then == "midnight" { skip_to("03-04T22:00") }
    if by_then == "record" { record(leader, 4, 3) }
    since = checkpoint()
    bo.send(Server.turns.give_back(turn_at(bo, 1)))
    expect stand_downs(since).size == if by_then == "nothing" { 1 } else { 0 }
  })
}

test "a stand-in is mailed while the passage is unlikely to come up, but not once it's been read"
    with scenarios {
  play(() => {
    Cast { leader, bo, .. } = cy_for_bo_next_week()
    last_line = each(4, 14, 15)
    record(leader, 4, last_line)
    since = checkpoint()
    bo.send(Server.absences.set_away(march(11), false))
    expect stand_downs(since).size == if last_line < 15 { 1 } else { 0 }
  })
}

test "a mail that's held up is dropped if they're standing in again" with scenarios {
  play(() => {
    (cast, id) = cy_for_bo()
    set_peer("smtp", :down)
    bring_about(cast, id, :removed)
    is_cy = each(true, false)
    _ = stand_in(if is_cy { cast.cy } else { cast.ann }, 4, 1)
    since = checkpoint()
    set_peer("smtp", :ok)
    wait(2m)
    expect stand_downs(since).size == if is_cy { 0 } else { 1 }
  })
}

// ## The running order

fn badges_in(tab: BrowserTab) -> List<Text> { tab.texts(css(".order .badge")) }

const button = "Stand in for lines 1–5 on Thursday 4 March"

test "Cy stands in for Bo, and a leader who comes second is refused" with scenarios, test_tabs {
  play(() => {
    Cast { leader, ann, bo, cy } = circle_with_evenings()
    _ = (reserve(bo, 1), reserve(ann, 6))
    for member in [copy bo, copy ann] { away(member, 4) }
    screen = each("/", "/evenings")
    for member in [copy bo, copy ann] {
      expect member.open_tab(screen).count(css(".cover button")) == 0
    }

    (his, stale) = (cy.open_tab(screen), leader.open_tab(screen))
    expect badges_in(his) == ["Away", "Away"]
    stale.set_network(:offline)
    his.click(button)
    expect badges_in(his) == ["Cy for Bo", "Away"]
    expect his.texts(css(".cover button")) == ["Stand in"]

    stale.click(button)
    stale.set_network(:ok)
    expect test_tabs.becomes_true(30s, () => stale.is_visible("Cy is already standing in."))
    expect bo.open_tab("/").is_visible("You'll be away on Thursday 4 March.")
  })
}

test "a leader removes a stand-in, and nobody is asked once the day is over"
    with scenarios, test_tabs {
  play(() => {
    (Cast { leader, .. }, _) = cy_for_bo()
    is_over = each(false, true)
    if is_over { skip_to("03-05T09:00") }
    tab = leader.open_tab("/evenings")
    expect badges_in(tab) == ["Cy for Bo"]
    tab.click("Remove the stand-in for lines 1–5 on Thursday 4 March")
    tab.click("Remove")
    expect badges_in(tab) == ["Away"] and tab.is_visible(button) != is_over
  })
}

// ## The first screen

fn cards_of(member: TestClient) -> List<Text> {
  member.open_tab("/").texts(css(".standing-in .rubric, .standing-in hgroup > *"))
}

fn covers_of(member: TestClient) -> List<Text> { member.open_tab("/").texts(css(".turn .cover")) }

test "Cy gets a card and steps down, and Bo keeps his warning and suggestion"
    with scenarios, test_tabs {
  set_time_limit(2m)
  play(() => {
    (Cast { ann, bo, cy, .. }, _) = cy_for_bo()
    _ = reserve(bo, 6)
    expect cards_of(cy)
      == ["Standing in for Bo", "Lines 1–5 on Thursday 4 March", "That's in 3 days."]
    expect cards_of(ann).is_empty() and cards_of(bo).is_empty() and covers_of(ann).is_empty()
    bos = bo.open_tab("/")
    expect bos.texts(css(".turn:first-child .alert"))
      == ["You'll be away on Thursday 4 March.", "Cy will stand in on Thursday 4 March."]
    expect bos.count(css(".turn .cover")) == 1
    expect bos.texts(css(".remedy button")) == ["Ask Ann to swap", "Ask Ann to swap"]

    tab = cy.open_tab("/")
    expect not tab.is_visible("You have no lines coming up.")
    tab.click("Prepare lines 1–5")
    expect tab.texts(css("h1")) == ["Lines 1–5"]
    tab.back()
    tab.click("Step down from lines 1–5 on Thursday 4 March")
    expect tab.is_visible("You have no lines coming up.") and tab.is_visible(button)
    expect covers_of(bo).is_empty()
  })
}

test "the card goes when its evening is recorded, and returns when that's undone"
    with scenarios, test_tabs {
  play(() => {
    (Cast { leader, bo, cy, .. }, _) = cy_for_bo()
    skip_to("03-04T09:00")
    expect covers_of(bo) == ["Cy will stand in on Thursday 4 March."]
    record(leader, 4, 3)
    expect cards_of(cy).is_empty() and covers_of(bo).is_empty()
    expect slot_at(bo, 11, 1).lines.first == 4 and names_shown(bo).is_empty()
    skip_to("03-05T09:00")
    undo(leader, 4, 1, 3)
    expect cards_of(cy)[1..]
      == ["Lines 1–5 on Thursday 4 March", "The leader hasn't recorded that evening yet."]
    expect covers_of(bo).is_empty()
  })
}

test "the card stays while its passage is unlikely to come up, until it has been read to its end"
    with scenarios, test_tabs {
  play(() => {
    Cast { leader, cy, .. } = cy_for_bo_next_week()
    record(leader, 4, 4)
    expect cards_of(cy) == [
      "Standing in for Bo",
      "Lines 11–15 on Thursday 11 March",
      "Not likely to come up that evening.",
    ]
    _ = leader.send(Server.readings.correct(march(4), Edit.of(4, 15)))
    expect cards_of(cy).is_empty()
    _ = leader.send(Server.readings.correct(march(4), Edit.of(15, 14)))
    expect cards_of(cy)[1..] == ["Lines 11–15 on Thursday 11 March", "That's in 7 days."]
  })
}
