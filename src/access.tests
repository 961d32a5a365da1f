import test_tabs { css }
import server/access_test { Customer }
import server/scenarios { TestClient, anonymous }
import server/two_worlds
import ../share/span { Span }
import ./account { joined, signed_in }
import ./main { play }
import ./people { id_of, invited }
import ./situations { Offered, ann_asks_bo }
import ./texts { NewText }
import ./evenings { Series }
import ./fixtures {
  Cast, add_aeneid, away, circle_with_evenings, march, move, pry, record, reserve, skip_to,
  stand_in, turn_at,
}
import ./absences
import ./turns
import ./swaps
import ./notes
import ./programme
import ./readings
import ./stand_ins

// This fails if a user can see or change what's another's, or use what's only for leaders. It finds
// each export by itself. What the whole circle shares is listed here.
test "each route keeps users apart" with scenarios {
  set_time_limit(5m)
  access_test.run(play_with_text, set_up_users, [
    :shared("/_calls/account/join"),
    :shared("/_calls/reset/*"),
    :shared("/_calls/reader/*"),
    :shared("/_calls/home/overview"),
    :shared("/_calls/study/passage"),
    :shared("/_calls/partners/for_turn"),
    :shared("/_calls/programme/*"),
    :shared_input("POST /_calls/absences/set_away", "date"),
    :shared_input("POST /_calls/notes/save", "line"),
    :shared("/_calls/turns/reserve"),
    :shared("/_calls/stand_ins/volunteer"),
  ])
}

// The test above lets a `:shared` route send anything. This one plays a scene twice, changing only
// a secret, and fails if any route then sends an outsider something different.
test "only a leader can tell what a member's email address is" with scenarios {
  set_time_limit(5m)
  two_worlds.run(play, worlds => {
    Cast { leader, bo, cy, .. } = circle_with_evenings()
    _ = (reserve(bo, 1), reserve(cy, 11))
    away(cy, 11)
    skip_to("03-04T09:00")
    _ = worlds.secretly_either(
      owner: leader,
      outsiders: [copy bo, anonymous()],
      () => leader.post_call(Server.people.invite("Dan", "dan@example.com")),
      () => leader.post_call(Server.people.invite("Dan", "don@example.com")),
    )
    for outsider in [anonymous(), bo] { pry(outsider, 1) }
  })
}

// The first test can't try these as a newcomer, since each of them only works once.
test "someone who is waiting can't touch a turn or a swap, and is told why" with scenarios {
  play(() => {
    Offered { id, anns, bos, .. } = ann_asks_bo()
    stranger = joined("mal")
    expect stranger.send(Server.swaps.offer(anns, bos, "")) fails e and e.code == "waiting"
    call = each(
      Server.swaps.accept(id),
      Server.swaps.decline(id),
      Server.swaps.withdraw(id),
      Server.turns.give_back(anns),
    )
    expect stranger.send(call) fails e and e.message == "The circle's leader hasn't let you in yet."
  })
}

test "a member who opens a leader's screen is told why they can't" with scenarios, test_tabs {
  play(() => {
    tab = invited("ann").0.open_tab(each("/people", "/text/new", "/text/divide"))
    expect tab.texts(css("h1")) == ["You don't have permission to do that."]
  })
}

// A route that's added later is refused too, unless it's listed after `except`.
const only_for_members = """
  /_calls/* except /_calls/account/* /_calls/reset/* /_calls/session /_calls/sign_out
  """

// This is called for each of two users, on one server. If the test can't make an export work, it
// prints a line to add here, and a release waits for that.
fn set_up_users(name: Str) -> Customer {
  (leader, (member, _)) = (signed_in("leader"), invited(name))
  (waiting, signed_out) = (joined("new-{name}"), joined("old-{name}"))
  expect signed_out.post("/_calls/sign_out", "").status() == 204
  (leaver, leaver_id) = invited("left-{name}", :leader)
  leader.send(Server.people.set_disabled(leaver_id, true))
  partner = invited("partner-{name}").0
  first = if name == access_test.names[0] { 11 } else { 31 }
  member.send(Server.absences.set_away(march(8), true))

  // A new text sets the first aside, and the calls below only work once that's taken up again.
  leader.send(Server.texts.add(NewText { title: "Carmen 85", latin: "Odi et amo" }))
  leader.send(Server.texts.take_up(1))
  pace = leader.send(Server.programme.all()).pace?.pace else panic("there's a text")
  _ = leader.send(Server.texts.set_expected_pace(1, calls.Edit.of(pace, pace + 1)))
  for is_break in [true, false] { leader.send(Server.texts.set_break(1, first + 12, is_break)) }
  leader.send(Server.people.invite("unsure-{name}", "unsure-{name}@example.com"))
  leader.send(Server.people.withdraw(id_of(leader, "unsure-{name}")))
  set_up_swaps(member, partner, first)
  member.send(Server.turns.give_back(reserve(member, first + 15)))
  set_up_stand_in(member, partner, if name == access_test.names[0] { 1 } else { 6 })
  _ = member.send(Server.notes.save(1, first, calls.Edit.of("", "What {name} makes of it")))
  move(leader, 22, 23)
  move(leader, 23, 22)
  record(leader, 1, 1)
  _ = leader.send(Server.readings.correct(march(1), calls.Edit.of(1, 2)))
  leader.send(Server.readings.undo(march(1), calls.Seen.of(Span { first: 1, last: 2 })))
  Customer {
    people: [member, partner],
    staff: [leader],
    staff_only: ["/_calls/people/*", "/_calls/texts/*", "/_calls/evenings/*", "/_calls/readings/*"],
    refused: [
      (signed_out, "/_calls/account/me"),
      (waiting, only_for_members),
      (leaver, only_for_members),
    ],
  }
}

// Both users are in one circle, so they share the text and the evenings.
fn play_with_text(scene: fn()) {
  play(() => {
    leader = signed_in("leader")
    add_aeneid(leader)
    _ = leader.send(Server.evenings.add(Series { first: march(1), count: 4 }))
    scene()
  })
}

// Sends each kind of answer once, and leaves an offer open.
fn set_up_swaps(member: TestClient, partner: TestClient, first: Int) {
  (mine, theirs) = (reserve(member, first), reserve(partner, first + 5))
  member.send(Server.swaps.withdraw(member.send(Server.swaps.offer(mine, theirs, ""))))
  partner.send(Server.swaps.decline(member.send(Server.swaps.offer(mine, theirs, ""))))
  member.send(Server.swaps.accept(partner.send(Server.swaps.offer(theirs, mine, ""))))
  _ = member.send(Server.swaps.offer(turn_at(member, first + 5), turn_at(member, first), "Back?"))
}

// Steps down once, and is left standing in.
fn set_up_stand_in(member: TestClient, partner: TestClient, first: Int) {
  _ = reserve(partner, first)
  away(partner, 1)
  member.send(Server.stand_ins.end(stand_in(member, 1, first)))
  _ = stand_in(member, 1, first)
}
