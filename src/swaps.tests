import tasks
import server/scenarios { TestClient, kill, start, wait }
import ./fixtures {
  Cast, HeadStart, circle_with_evenings, five_from, holder_at, march, record, reserve, skip_to,
  turn_at,
}
import ./main { play }
import ./people { id_of }
import ./readings
import ./situations { Offered, ann_asks_bo }
import ./turns

fn holders(member: TestClient) -> List<Text> { [holder_at(member, 11), holder_at(member, 21)] }

test "nothing changes hands until the one who was asked accepts, even after a crash"
    with scenarios {
  play(() => {
    Offered { cast: Cast { leader, ann, bo, cy }, id, .. } = ann_asks_bo()
    expect ann.send(Server.swaps.accept(id)) fails e and e.kind is :forbidden
    expect bo.send(Server.swaps.withdraw(id)) fails e and e.kind is :forbidden
    for outsider in [leader, copy cy] {
      expect outsider.send(Server.swaps.accept(id)) fails e and e.kind is :not_found
      expect outsider.send(Server.swaps.decline(id)) fails e and e.kind is :not_found
    }

    expect holders(cy) == ["Bo", "Ann"]
    kill()
    start([])
    bo.send(Server.swaps.accept(id))
    bo.send(Server.swaps.accept(id))  // as from a second tab
    expect holders(cy) == ["Ann", "Bo"]
    expect ann.send(Server.swaps.withdraw(id)) fails e
      and e.message == "That offer has already been accepted."
  })
}

test "an offer that's withdrawn or declined can't be accepted" with scenarios {
  play(() => {
    Offered { cast: Cast { ann, bo, .. }, id, anns, bos } = ann_asks_bo()
    ann.send(Server.swaps.withdraw(id))
    expect bo.send(Server.swaps.accept(id)) fails e and e.message.contains("been withdrawn")
    second = ann.send(Server.swaps.offer(anns, bos, ""))
    bo.send(Server.swaps.decline(second))
    expect bo.send(Server.swaps.accept(second)) fails e and e.message.contains("been declined")
    expect ann.send(Server.swaps.offer(anns, bos, "")) fails e
      and e.message.contains("Bo has declined")

    // Bo can still change his mind.
    ann.send(Server.swaps.accept(bo.send(Server.swaps.offer(bos, anns, ""))))
    expect holders(ann) == ["Ann", "Bo"]
  })
}

test "a swap that was declined isn't asked for again by giving a passage back and reserving it"
    with scenarios {
  play(() => {
    Offered { cast: Cast { ann, bo, cy, .. }, id, anns, bos } = ann_asks_bo()
    bo.send(Server.swaps.decline(id))
    (member, turn, first) = each((copy ann, anns, 21), (copy bo, bos, 11))
    member.send(Server.turns.give_back(turn))
    _ = reserve(member, first)
    expect ann.send(Server.swaps.offer(turn_at(ann, 21), turn_at(ann, 11), "")) fails e
      and e.message == "Bo has declined this swap."

    // Whoever holds his lines next can be asked.
    bo.send(Server.turns.give_back(turn_at(bo, 11)))
    _ = ann.send(Server.swaps.offer(turn_at(ann, 21), reserve(cy, 11), ""))
  })
}

test "an offer is of my own passage, for someone else's, and is made once" with scenarios {
  play(() => {
    Offered { cast: Cast { leader, ann, bo, .. }, anns, bos, .. } = ann_asks_bo()
    expect leader.send(Server.swaps.offer(anns, bos, "")) fails e and e.kind is :forbidden
    expect ann.send(Server.swaps.offer(anns, each(anns, reserve(ann, 31)), "")) fails e
      and e.message == "Both of those passages are yours."
    expect ann.send(Server.swaps.offer(anns, bos, "")) fails e
      and e.message.contains("already asked")
    expect bo.send(Server.swaps.offer(bos, anns, "")) fails e
      and e.message.contains("Just accept it")
  })
}

test "a swap fails once a line of either passage has been read, unless that was a slip"
    with scenarios {
  play(() => {
    Offered { cast: Cast { leader, ann, bo, .. }, id, anns, bos } = ann_asks_bo()
    (asked, offer) = if each(true, false) {
      (copy bo, id)
    } else {
      ann.send(Server.swaps.withdraw(id))
      (copy ann, bo.send(Server.swaps.offer(bos, anns, "")))
    }

    skip_to("03-05T09:00")
    record(leader, 4, 15)
    expect asked.send(Server.swaps.accept(offer)) fails e
      and e.message == "The swap has failed. Lines 11–15 have been read."
    _ = leader.send(Server.readings.correct(march(4), calls.Edit.of(15, 11)))
    expect asked.send(Server.swaps.accept(offer)) fails e and e.message.contains("partly read")
    expect holders(ann) == ["Bo", "Ann"]
    _ = leader.send(Server.readings.correct(march(4), calls.Edit.of(11, 10)))
    asked.send(Server.swaps.accept(offer))
    expect holders(ann) == ["Ann", "Bo"]
  })
}

test "a swap fails once either passage has changed hands, even if it has come back" with scenarios {
  play(() => {
    Offered { cast: Cast { ann, bo, .. }, id, anns, bos } = ann_asks_bo()
    (member, turn, first) = each((copy ann, anns, 21), (copy bo, bos, 11))
    member.send(Server.turns.give_back(turn))
    _ = reserve(member, first)
    expect bo.send(Server.swaps.accept(id)) fails e
      and e.message == "The swap has failed. {five_from(first).title()} have changed hands."
    expect holders(ann) == ["Bo", "Ann"]
  })
}

test "a swap fails if the member who offered it has left" with scenarios {
  play(() => {
    Offered { cast: Cast { leader, bo, .. }, id, .. } = ann_asks_bo()
    leader.send(Server.people.set_disabled(id_of(leader, "ann"), true))
    expect bo.send(Server.swaps.accept(id)) fails e and e.message.contains("changed hands")
  })
}

test "if two accept offers of one passage at once, just one of them gets it" (
  head_starts: [HeadStart; 2],
) with scenarios {
  set_time_limit(5m)
  play(() => {
    Offered { cast: Cast { ann, bo, cy, .. }, id, anns, .. } = ann_asks_bo()
    second = ann.send(Server.swaps.offer(anns, reserve(cy, 31), ""))
    answers = [(bo, id), (cy, second)]
    replies = simulate(only: [], () => {
      tasks.map_index(2, i => {
        wait(1ms * head_starts[i])
        answers[i].0.post_call(Server.swaps.accept(answers[i].1))
      })
    })

    (statuses, outcome) = (replies.map(it => it.status()), holders(ann) + [holder_at(ann, 31)])
    expect (statuses == [200, 400] and outcome == ["Ann", "Bo", "Cy"])
      or (statuses == [400, 200] and outcome == ["Bo", "Cy", "Ann"])
  })
}

test "both passages change hands or neither does, even if the server or its disk fails"
    with scenarios {
  play(() => {
    Offered { cast: Cast { ann, bo, .. }, id, .. } = ann_asks_bo()
    _ = simulate(() => bo.post_call(Server.swaps.accept(id)))
    expect holders(ann).sorted() == ["Ann", "Bo"]
    bo.send(Server.swaps.accept(id))
    expect holders(ann) == ["Ann", "Bo"]
  })
}
