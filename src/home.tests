import test_tabs { css, open_tab }
import server/scenarios { becomes_true, checkpoint }
import ./account { sign_in_by_form, signed_in }
import ./fixtures {
  Cast, aeneid, away, circle_with_evenings, circle_with_text, march, passage_at, record, reserve,
  skip_to,
}
import ./mailbox { reminders_sent }
import ./main { play }

test "a slow evening moves my turn onto my absence, and I'm warned" with scenarios, test_tabs {
  play(() => {
    Cast { leader, ann, bo, .. } = circle_with_evenings()
    _ = (reserve(ann, 16), reserve(bo, 21))
    away(ann, 18)
    skip_to("03-04T19:00")
    tab = ann.open_tab("/")
    expect tab.texts(css(".turn h2")) == ["Likely on Thursday 11 March"]
    expect tab.is_visible("That's in 7 days.") and tab.count(css(".clash")) == 0

    record(leader, 4, 7)
    expect becomes_true(15s, () => tab.is_visible("You'll be away on Thursday 18 March."))
    expect tab.texts(css(".turn h2")) == ["Likely on Thursday 18 March"]
    expect tab.texts(css(".turn blockquote")) == ["posthabita coluisse Samo; hic illius arma,"]
    expect tab.is_visible("Aeneid I · 7 of 60 lines read")
    expect tab.texts(css(".next-evening h2")) == ["Thursday 11 March"]
    expect tab.texts(css(".next-evening .numbers")) == ["8–10", "11–14"]

    // Bo's lines begin on the evening that Ann will miss, which is no trouble to him.
    his = bo.open_tab("/")
    expect his.is_visible("That's in 2 weeks. It may run on to Thu 25 Mar.")
    expect his.count(css(".clash")) == 0
  })
}

test "my turns are in order, and say when they could come sooner" with scenarios, test_tabs {
  play(() => {
    Cast { leader, ann, .. } = circle_with_evenings()
    for first in [41, 1, 31, 16, 56] { _ = reserve(ann, first) }
    skip_to("03-11T09:00")
    record(leader, 4, 3)
    record(leader, 11, 18)  // The pace is 9, and the best is 15.
    tab = ann.open_tab("/")
    expect tab.texts(css(".turn h2")) == [
      "Continues on Thursday 18 March",
      "Likely on Thursday 25 March",
      "After the listed evenings",
      "After the listed evenings",
    ]
    expect tab.texts(css(".turn .forecast p"))[1..] == [
      "That's in 2 weeks. At our best recent pace, it could come on Thu 18 Mar.",
      "It will get a date when more evenings are listed. At our best recent pace, it could come on Thu 25 Mar.",
      "It will get a date when more evenings are listed.",
    ]
  })
}

test "a turn on an evening that has passed says so, and raises no alarm" with scenarios, test_tabs {
  play(() => {
    Cast { leader, ann, .. } = circle_with_evenings()
    _ = reserve(ann, 6)
    away(ann, 4)
    skip_to("03-05T09:00")
    tab = ann.open_tab("/")
    expect tab.is_visible("Was due on Thursday 4 March") and tab.count(css(".clash")) == 0
    expect tab.texts(css(".next-evening h2")) == ["Thursday 11 March"]
    expect not tab.is_visible("Record") and leader.open_tab("/").is_visible("Record")
  })
}

test "tonight is the next evening, and a turn tonight isn't overdue" with scenarios, test_tabs {
  play(() => {
    Cast { leader, ann, .. } = circle_with_evenings()
    _ = reserve(ann, 6)
    away(ann, 4)
    skip_to("03-04T19:00")
    expect leader.open_tab("/").is_visible("Where did you stop on Thursday 4 March?")
    tab = ann.open_tab("/")
    expect tab.texts(css(".turn h2")) == ["Likely on Thursday 4 March"]
    expect tab.is_visible("That's today.") and tab.is_visible("You'll be away on Thursday 4 March.")
    expect tab.texts(css(".next-evening h2")) == ["Thursday 4 March"]
  })
}

test "a turn isn't said to come sooner on an evening that has passed" with scenarios {
  play(() => {
    Cast { leader, ann, .. } = circle_with_evenings()
    skip_to("03-11T09:00")
    record(leader, 4, 3)
    record(leader, 11, 18)  // At the pace, the 18th ends at line 27, and at the best, at line 33.
    expect passage_at(ann, 31).as_early_as == march(18)
    skip_to("03-19T09:00")
    expect passage_at(ann, 31).as_early_as is none
  })
}

test "a passage that has been begun can be given back, but not swapped" with scenarios, test_tabs {
  play(() => {
    Cast { leader, ann, .. } = circle_with_evenings()
    _ = (reserve(ann, 6), reserve(ann, 11))
    skip_to("03-05T09:00")
    record(leader, 4, 7)
    tab = ann.open_tab("/")
    expect tab.is_visible("Give back lines 6–10") and not tab.is_visible("Swap lines 6–10")
    expect tab.is_visible("Swap lines 11–15")
  })
}

test "the ribbon shows whose each passage is, and how far we've read" with scenarios, test_tabs {
  play(() => {
    Cast { leader, ann, bo, .. } = circle_with_evenings()
    _ = (reserve(ann, 16), reserve(bo, 21))
    skip_to("03-05T09:00")
    record(leader, 4, 9)
    tab = ann.open_tab("/")
    expect tab.attribute(css(".ribbon .mine"), "title") == "Lines 16–20: Ann"
    expect tab.attribute(css(".ribbon .taken"), "title") == "Lines 21–25: Bo"
    expect tab.attribute(css(".ribbon .taken"), "style")?.contains("flex-grow: 5") == true
    expect tab.count(css(".ribbon .free")) == 10
    expect tab.attribute(css(".so-far"), "style")?.contains("width: 15") == true
  })
}

test "once the whole text has been read, the screens say so, and nobody is reminded"
    with scenarios, test_tabs {
  play(() => {
    Cast { leader, ann, .. } = circle_with_evenings()
    _ = reserve(ann, 56)
    skip_to("03-04T19:00")
    record(leader, 4, 60)
    (hers, leaders) = (ann.open_tab("/"), leader.open_tab("/"))
    for tab in [copy hers, copy leaders] {
      expect tab.is_visible("Finis. The circle has read the whole text.")
    }

    expect leaders.is_visible("Add the next text") and not hers.is_visible("Add the next text")
    hers.visit("/text")
    expect hers.is_visible("The whole text has been read. Euge!")
    since = checkpoint()
    skip_to("03-08T07:00")
    expect reminders_sent(since).is_empty()
  })
}

test "a new circle's first screen says what to do next" with scenarios, test_tabs {
  play(() => {
    expect signed_in("leader").open_tab("/").is_visible("Set up your circle")
    tab = circle_with_text().ann.open_tab("/")
    expect tab.is_visible("You have no lines coming up.") and tab.is_visible("No coming evenings")
  })
}

test "the example in README.md ends with a passage, its evening and a warning"
    with scenarios, test_tabs {
  set_time_limit(5m)
  play(() => {
    tab = open_tab("/")
    sign_in_by_form(tab, "leader", "a-password")
    tab.click("Paste a text")
    tab.type("Title", "Aeneid I")
    tab.type("Latin", aeneid)
    tab.type("Lines in a passage", "5")
    tab.type("Likely lines an evening", "10")
    presses: List<Str> = [
      "Start reading this text",
      "Evenings",
      "Add evenings",
      "Add",
      "Text",
      "Reserve lines 12–18",
      "Evenings",
      "I'll be away on Thursday 11 March",
      "My lines",
    ]
    for label in presses { tab.click(label) }
    expect tab.texts(css(".turn .rubric, .turn h2, .turn .clash"))
      == ["Your lines 12–18", "Likely on Thursday 11 March", "You'll be away on Thursday 11 March."]
  })
}
