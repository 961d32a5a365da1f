import calls
import server/scenarios { TestClient, checkpoint, kill, set_peer, start, wait }
import ../share/dates
import ./evenings { Series }
import ./fixtures {
  Cast, Who, add_aeneid, away, circle_with_evenings, march, overview_of, record, reserve, skip_to,
}
import ./mailbox { mail_to }
import ./main { play }
import ./people { id_of }
import ./situations { Offered, ann_asks_bo }
import ./swaps
import ./texts
import ./turns
import ./programme
import ./absences
import ./readings

test "a member is mailed once when their turn drifts onto an absence" with scenarios {
  play(() => {
    Cast { leader, ann, bo, .. } = circle_with_evenings()
    since = checkpoint()
    _ = (reserve(ann, 16), reserve(bo, 11))
    away(ann, 18)
    away(bo, 11)  // He does this to himself, and has seen the warning.
    skip_to("03-05T09:00")
    record(leader, 4, 7)
    leader.send(Server.evenings.call_off(march(25)))  // This leaves her where she was.
    [letter] = mail_to("ann", since) else panic("she should get just one")
    expect letter.contains("your lines 16–20 of Aeneid I on Thursday 18 March, when you'll be away")
    expect mail_to("bo", since).is_empty()
  })
}

test "calling an evening off warns those whom it moves onto an absence" with scenarios {
  play(() => {
    Cast { leader, ann, .. } = circle_with_evenings()
    _ = reserve(ann, 1)
    away(ann, 11)
    since = checkpoint()
    leader.send(Server.evenings.call_off(march(4)))
    expect mail_to("ann", since).map(it => it.contains("Thursday 11 March")) == [true]
  })
}

test "so does a change to the leader's guess" with scenarios {
  play(() => {
    Cast { leader, ann, .. } = circle_with_evenings()
    _ = reserve(ann, 6)
    away(ann, 11)
    since = checkpoint()
    _ = leader.send(Server.texts.set_expected_pace(1, calls.Edit.of(10, 5)))
    expect mail_to("ann", since).map(it => it.contains("Thursday 11 March")) == [true]
  })
}

test "a member who has been warned of one evening is warned of another" with scenarios {
  play(() => {
    Cast { leader, ann, .. } = circle_with_evenings()
    _ = reserve(ann, 11)
    for day in [11, 18] { away(ann, day) }
    since = checkpoint()
    leader.send(Server.evenings.call_off(march(4)))
    expect mail_to("ann", since).map(it => it.contains("Thursday 18 March")) == [true]
  })
}

test "a turn that now runs on into a second absence is mailed with that evening" with scenarios {
  play(() => {
    Cast { leader, ann, .. } = circle_with_evenings()
    _ = reserve(ann, 6)
    for day in [4, 11] { away(ann, day) }
    since = checkpoint()
    _ = leader.send(Server.texts.set_expected_pace(1, calls.Edit.of(10, 8)))
    expect mail_to("ann", since).map(it => it.contains("Thursday 4 March and Thursday 11 March"))
      == [true]
  })
}

test "a passage that drifts onto my absence while I'm asking for it is mailed once it's mine"
    with scenarios {
  play(() => {
    Offered { cast: Cast { leader, ann, bo, .. }, id, .. } = ann_asks_bo()
    away(ann, 18)
    leader.send(Server.evenings.call_off(march(4)))  // This moves Bo's lines to the 18th.
    since = checkpoint()
    bo.send(Server.swaps.accept(id))
    expect mail_to("ann", since)
      .any(it => it.contains("your lines 11–15 of Aeneid I on Thursday 18 March"))
  })
}

test "taking up an earlier text warns those whose turns in it fall on an absence" with scenarios {
  play(() => {
    Cast { leader, ann, .. } = circle_with_evenings()
    _ = reserve(ann, 1)
    add_aeneid(leader)
    away(ann, 4)
    since = checkpoint()
    leader.send(Server.texts.take_up(1))
    expect mail_to("ann", since).map(it => it.contains("Thursday 4 March")) == [true]
  })
}

test "someone who has left gets no mail" with scenarios {
  play(() => {
    Offered { cast: Cast { leader, bo, .. }, id, .. } = ann_asks_bo()
    leader.send(Server.people.set_disabled(id_of(leader, "ann"), true))
    since = checkpoint()
    bo.send(Server.swaps.decline(id))
    expect mail_to("ann", since).is_empty()
  })
}

test "an offer that fails before its mail can be sent isn't mailed" with scenarios {
  play(() => {
    Cast { ann, bo, .. } = circle_with_evenings()
    (anns, bos) = (reserve(ann, 21), reserve(bo, 11))
    set_peer("smtp", :down)
    _ = ann.send(Server.swaps.offer(anns, bos, ""))
    ann.send(Server.turns.give_back(anns))
    since = checkpoint()
    set_peer("smtp", :ok)
    wait(2m)
    expect mail_to("bo", since).is_empty()
  })
}

test "an offer and its answer are mailed to the other side alone" with scenarios {
  play(() => {
    Offered { cast: Cast { bo, .. }, id, .. } = ann_asks_bo()
    wait(20s)
    since = checkpoint()
    answer = each("accepted", "declined")
    bo.send(if answer == "accepted" { Server.swaps.accept(id) } else { Server.swaps.decline(id) })
    expect mail_to("ann", since)[0]
      .starts_with("Bo has {answer} your offer of lines 21–25 for lines 11–15.")
    expect since.outgoing_calls("MAIL").size == 1
  })
}

test "mail that's held up by an outage and a crash is sent later, if it's still true"
    with scenarios {
  play(() => {
    Cast { ann, bo, cy, .. } = circle_with_evenings()
    (anns, bos, cys) = (reserve(ann, 21), reserve(bo, 11), reserve(cy, 31))
    set_peer("smtp", :down)
    _ = ann.send(Server.swaps.offer(anns, bos, ""))
    ann.send(Server.swaps.withdraw(ann.send(Server.swaps.offer(anns, cys, ""))))
    kill()
    since = checkpoint()
    set_peer("smtp", :ok)
    start([])
    wait(2m)
    expect mail_to("bo", since)
        .map(it => it.starts_with("Ann offers you lines 21–25 for your lines 11–15."))
      == [true]
    expect mail_to("cy", since).is_empty()
  })
}

// ## Against the first screen

type Week = Int where 0 <= it <= 3
type Length = Int where 3 <= it <= 14

// A member offers their first turn, and accepts the oldest offer that they have.
type Step =
  | tick(Who, Week, is_away: Bool)
  | offer(Who, to: Who)
  | accept(Who)
  | guess(Length)
  | call_off(Week)
  | list(Week)
  | move(Week, to: Week)
  | move_to_april(Week)
  | record(Length)
  | undo

type Steps = List<Step> where 6 <= it.size <= 16

// Each warning on this member's first screen, as its lines and its evening.
fn warnings_of(member: TestClient) -> List<(Text, Text)> {
  overview_of(member).mine.flat_map(turn => {
    turn.passage.my_clashes.map(date => (turn.passage.lines.words(), dates.long(date)))
  })
}

// Many drawn steps are refused.
fn take_step(leader: TestClient, members: [TestClient], step: Step) {
  shown = leader.send(Server.programme.all())
  reply = match step {
    :tick(who, week, is_away) => {
      members[Int(who)].post_call(Server.absences.set_away(march(4 + 7 * week), is_away))
    }
    :offer(who, to) => {
      (mine, theirs) = (overview_of(members[Int(who)]).mine, overview_of(members[Int(to)]).mine)
      if mine.is_empty() or theirs.is_empty() { return }
      members[Int(who)].post_call(Server.swaps.offer(mine[0].number, theirs[0].number, ""))
    }
    :accept(who) => {
      open = overview_of(members[Int(who)]).offers.open
      offer = open.first_where(it => not it.is_mine) else return
      members[Int(who)].post_call(Server.swaps.accept(offer.id))
    }
    :guess(pace) => {
      was = shown.pace?.pace else never
      leader.post_call(Server.texts.set_expected_pace(1, calls.Edit.of(was, pace)))
    }
    :call_off(week) => leader.post_call(Server.evenings.call_off(march(4 + 7 * week)))
    :list(week) => {
      leader.post_call(Server.evenings.add(Series { first: march(4 + 7 * week), count: 1 }))
    }
    :move(week, to) => {
      leader.post_call(Server.evenings.move(march(4 + 7 * week), march(4 + 7 * to)))
    }
    :move_to_april(week) => {
      leader.post_call(Server.evenings.move(march(4 + 7 * week), Date {
        ..march(1 + week),
        month: 4,
      }))
    }
    :record(length) => leader.post_call(Server.readings.record(1, march(4), length))
    :undo => {
      evening = shown.past.first() else return
      leader.post_call(Server.readings.undo(evening.date, calls.Seen.of(evening.lines)))
    }
  }

  expect reply.status() < 500
}

test "a member is mailed each warning that someone else's doing brings, and no others" (
  steps: Steps,
) with scenarios {
  set_time_limit(5m)
  play(() => {
    Cast { leader, ann, bo, cy } = circle_with_evenings()
    members = [ann, bo, cy]
    for i in 0..3 {
      _ = reserve(members[i], 6 + 10 * i)
      away(members[i], 11)
    }

    skip_to("03-04T09:00")
    for step in [Step.offer(:ann, :bo), :offer(:cy, :ann)] + steps {
      (known, since) = (members.map(member => warnings_of(member)), checkpoint())
      take_step(leader, members, step)
      for who in Who.all {
        is_own = step is :tick(actor, _, _) | :accept(actor) and actor == who
        news =
          warnings_of(members[Int(who)]).filter(it => not is_own and not known[Int(who)].has(it))
        letters = mail_to(who.name, since).filter(it => it.contains("when you'll be away"))
        expect letters.is_empty() == news.is_empty()
        for (lines, evening) in news {
          expect letters.any(it => it.contains(lines) and it.contains(evening))
        }
      }
    }
  })
}
