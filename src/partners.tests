import calls { Edit }
import test_tabs { css }
import server/scenarios { TestClient, wait }
import ./fixtures { Cast, away, circle_with_evenings, holder_at, record, reserve, skip_to }
import ./home
import ./main { play }
import ./absences
import ./texts

// The evenings are 4 March for lines 1 to 10, the 11th to line 20, the 18th to 30 and the 25th
// to 40.

fn suggested(member: TestClient) -> Text {
  overview = member.send(Server.home.overview()) else panic("there's no text")
  partner = overview.mine[0].suggestion else return ""
  "{partner.name} {partner.passage.lines.numbers()}"
}

test "the suggestion is the nearest turn that suits us both, unless another helps us both"
    with scenarios {
  play(() => {
    Cast { leader, ann, bo, cy } = circle_with_evenings()
    _ = (reserve(ann, 21), reserve(bo, 26), reserve(cy, 16), reserve(bo, 31), reserve(leader, 1))
    expect suggested(ann) == ""
    away(ann, 18)
    expect suggested(ann) == "Cy 16–20"
    away(cy, 18)
    expect suggested(ann) == "Bo 31–35"
    away(leader, 4)
    expect suggested(ann) == "Leader 1–5"
    for day in [4, 25] { away(ann, day) }
    expect suggested(ann) == ""
  })
}

test "a turn that's on an evening that has passed, or begun, isn't suggested" with scenarios {
  play(() => {
    Cast { leader, ann, bo, cy } = circle_with_evenings()
    _ = (reserve(ann, 11), reserve(bo, 6), reserve(cy, 56))
    away(ann, 18)
    away(ann, 11)
    expect suggested(ann) == "Bo 6–10"
    skip_to("03-05T09:00")
    expect suggested(ann) == "Cy 56–60"
    record(leader, 4, 6)
    ann.send(Server.absences.set_away(fixtures.march(11), false))
    expect suggested(ann) == "Cy 56–60"
  })
}

test "a turn with a date comes before a nearer one without" with scenarios {
  play(() => {
    Cast { ann, bo, cy, .. } = circle_with_evenings()
    _ = (reserve(ann, 36), reserve(bo, 41), reserve(cy, 1))
    away(ann, 25)
    expect suggested(ann) == "Cy 1–5"
  })
}

test "only its holder is told whom a turn could be swapped with" with scenarios {
  play(() => {
    Cast { leader, ann, bo, .. } = circle_with_evenings()
    (anns, _) = (reserve(ann, 21), reserve(bo, 16))
    expect ann.send(Server.partners.for_turn(anns)).map(partner => partner.name) == ["Bo"]
    expect each(leader, bo).send(Server.partners.for_turn(anns)).is_empty()
  })
}

test "Ann asks whoever is suggested, and when he declines, the next" with scenarios, test_tabs {
  play(() => {
    Cast { ann, bo, cy, .. } = circle_with_evenings()
    _ = (reserve(ann, 21), reserve(bo, 16), reserve(cy, 36))
    away(ann, 18)
    tab = ann.open_tab("/")
    expect tab.is_visible("Bo has lines 16–20 (Thu 11 Mar), and will be there for yours.")
    tab.click("Ask Bo to swap")
    expect tab.is_visible("You've asked Bo to swap") and not tab.is_visible("Ask Cy to swap")
    bo.open_tab("/").click("Decline lines 21–25")
    tab.reload()
    tab.click("Ask Cy to swap")
    cy.open_tab("/").click("Accept lines 21–25")
    tab.reload()
    expect tab.is_visible("Likely on Thursday 25 March") and tab.count(css(".clash")) == 0
    expect holder_at(ann, 21) == "Cy"
  })
}

test "Ann chooses a partner herself, and sees who'd be away" with scenarios, test_tabs {
  play(() => {
    Cast { leader, ann, bo, cy } = circle_with_evenings()
    _ = (reserve(ann, 21), reserve(bo, 1), reserve(cy, 11), reserve(leader, 36), reserve(ann, 41))
    away(ann, 4)
    away(cy, 18)
    tab = ann.open_tab("/")
    tab.click("Swap lines 21–25")
    expect tab.texts(css(".choice strong"))
      == ["Bo's lines 1–5", "Cy's lines 11–15", "Leader's lines 36–40"]
    expect tab.texts(css(".choice .badge")) == ["You're away", "Away for yours"]
    tab.click("Cy's lines 11–15")
    tab.type("A word to go with it, if you like", "I love Carthage.")
    tab.click("Ask")
    expect cy.open_tab("/").is_visible("“I love Carthage.”")
  })
}

test "with nobody to ask, the warning says what else to do" with scenarios, test_tabs {
  play(() => {
    ann = circle_with_evenings().ann
    _ = reserve(ann, 1)
    away(ann, 4)
    tab = ann.open_tab("/")
    expect tab.has_text(css(".turn"), "No swap would suit both sides")
    tab.click("Swap lines 1–5")
    expect tab.is_disabled("Ask")
  })
}

test "if my passage has been begun, the warning says to give the rest back"
    with scenarios, test_tabs {
  play(() => {
    Cast { leader, ann, bo, .. } = circle_with_evenings()
    _ = (reserve(ann, 6), reserve(bo, 21))
    away(ann, 11)
    skip_to("03-04T19:00")
    record(leader, 4, 7)
    expect ann.open_tab("/").texts(css(".remedy"))
      == ["A passage that's been begun can't be swapped, but you can give the rest back."]
  })
}

test "an offer from someone else doesn't hide my own suggestion" with scenarios, test_tabs {
  play(() => {
    Cast { ann, bo, cy, .. } = circle_with_evenings()
    (anns, bos, _) = (reserve(ann, 21), reserve(bo, 16), reserve(cy, 36))
    away(ann, 18)
    _ = bo.send(Server.swaps.offer(bos, anns, ""))
    tab = ann.open_tab("/")
    expect tab.is_visible("Bo asks you to swap") and tab.is_visible("Ask Cy to swap")
  })
}

test "my offer for an evening that I'll miss doesn't hide a swap that would help"
    with scenarios, test_tabs {
  play(() => {
    Cast { ann, bo, cy, .. } = circle_with_evenings()
    (anns, bos, _) = (reserve(ann, 11), reserve(bo, 16), reserve(cy, 21))
    _ = ann.send(Server.swaps.offer(anns, bos, ""))
    away(ann, 11)
    tab = ann.open_tab("/")
    expect tab.texts(css(".clash")) == ["You'll be away on Thursday 11 March."]
    tab.click("Ask Cy to swap")
    both: List<Text> = ["You've asked Bo to swap", "You've asked Cy to swap"]
    expect tab.texts(css(".offer h2")) == both and tab.count(css(".remedy")) == 0

    away(ann, 18)
    tab.reload()
    expect tab.has_text(css(".remedy"), "No swap would suit both sides just now.")
    expect tab.texts(css(".offer h2")) == both
  })
}

// Ann will miss her lines 21 to 25, and Bo his 11 to 15. Swapping them would suit both.
fn both_away() -> (Cast, Int, Int) {
  cast = circle_with_evenings()
  (anns, bos) = (reserve(cast.ann, 21), reserve(cast.bo, 11))
  away(cast.ann, 18)
  away(cast.bo, 11)
  (cast, anns, bos)
}

test "if Bo has already asked for the swap that would suit us both, I'm pointed to his offer"
    with scenarios, test_tabs {
  play(() => {
    (Cast { ann, bo, .. }, _, _) = both_away()
    bo.open_tab("/").click("Ask Ann to swap")
    expect ann.open_tab("/").texts(css(".remedy"))
      == ["Bo has offered you lines 11–15 (Thu 11 Mar) for these. You can accept that above."]
  })
}

type Stage = unasked | waiting | withdrawn | declined

test "whoever asked, I'm told that no swap would suit only if none would, or he has declined"
    with scenarios, test_tabs {
  set_time_limit(2m)
  (stage, did_ann_ask, would_suit) = (Stage.all[each(0..4)], each(true, false), each(true, false))
  play(() => {
    (Cast { ann, bo, .. }, anns, bos) = both_away()
    if not would_suit { away(ann, 11) }
    (asker, asked) = if did_ann_ask { (copy ann, bo) } else { (bo, copy ann) }
    (mine, theirs) = if did_ann_ask { (anns, bos) } else { (bos, anns) }
    if stage is not :unasked {
      id = asker.send(Server.swaps.offer(mine, theirs, ""))
      if stage is :withdrawn { asker.send(Server.swaps.withdraw(id)) }
      if stage is :declined { asked.send(Server.swaps.decline(id)) }
    }

    is_hopeless = not would_suit or (did_ann_ask and stage is :declined)
    expect ann.open_tab("/").has_text(css(".turn"), "No swap would suit") == is_hopeless
  })
}

// At most of these paces, some passages are on two evenings.
type Guess = Int where 6 <= it <= 12
type Nth = Int where 0 <= it <= 4
type Asks = List<Nth> where 1 <= it.size <= 3

// Ann holds lines 11 to 15, and Bo and Cy hold these passages by turns.
const others: List<Int> = [1, 6, 16, 21, 36]

test "my card's advice stays as it was until I've asked for lines that I won't miss" (
  pace: Guess,
  ticks: [Bool; 4],
  asks: Asks,
  offered_to_me: Nth?,
  has_first_passed: Bool,
) with scenarios, test_tabs {
  set_time_limit(2m)
  play(() => {
    Cast { leader, ann, bo, cy } = circle_with_evenings()
    _ = leader.send(Server.texts.set_expected_pace(1, Edit.of(10, pace)))
    (mine, holders) = (reserve(ann, 11), [bo, cy])
    theirs = List.filled_by(others.size, i => reserve(holders[i % 2], others[i]))
    if offered_to_me is some(i) {
      _ = holders[i % 2].send(Server.swaps.offer(theirs[i], mine, ""))
    }

    // She always misses the evening of line 15.
    weeks = [0, 1, 2, 3].filter(week => ticks[week] or week == 14 / pace)
    for week in weeks { away(ann, 4 + 7 * week) }
    if has_first_passed { skip_to("03-05T09:00") }
    missed = weeks.filter(week => week > 0 or not has_first_passed)

    tab = ann.open_tab("/")
    var advice = tab.texts(css(".remedy"))
    expect advice.size == 1
    for i in Set.of(asks) {
      if offered_to_me == i { continue }
      _ = ann.send(Server.swaps.offer(mine, theirs[i], ""))
      if [0, 1, 2, 3, 4].all(n => not missed.has((others[i] + n - 1) / pace)) { advice.clear() }
      wait(20s)
      expect tab.texts(css(".remedy")) == advice
    }
  })
}
