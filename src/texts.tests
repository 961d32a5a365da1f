import test_tabs { css }
import server/scenarios
import ./account { signed_in }
import ./main { play }
import ./reader
import ./people { invited }
import ./fixtures { Cast, aeneid, circle_with_text, record, skip_to }
import ./situations { Offered, ann_asks_bo }
import ./swaps

test "a leader pastes a text, and members read it with its line numbers" with scenarios, test_tabs {
  play(() => {
    tab = signed_in("leader").open_tab("/text")
    tab.click("Add a text")
    tab.type("Title", "Aeneid I")
    tab.type("Latin", "Musa, mihi causas memora\n\nquidve dolens\ninsignem pietate virum   10")
    tab.type("First line's number", "8")
    tab.click("Start reading this text")

    member = invited("ann").0.open_tab("/text")
    expect member.texts(css("h1")) == ["Aeneid I"]
    expect member.texts(css(".line-number")) == ["8", "9", "10"]
    expect member.texts(css(".line [lang=la]"))
      == ["Musa, mihi causas memora", "quidve dolens", "insignem pietate virum"]
  })
}

test "a text with no lines, or with numbers that run too high, is refused" with scenarios {
  play(() => {
    leader = signed_in("leader")
    expect leader.send(Server.texts.add(NewText { title: "Blank", latin: "\n 5\n" })) fails e
      and e.message.contains("Paste the Latin")
    too_high = NewText { title: "Late", latin: "unus\nduo", first_line: 99_999 }
    expect leader.send(Server.texts.add(too_high)) fails e and e.message.contains("over 99,999")
    expect leader.send(Server.reader.whole_text()) is none
  })
}

test "a line that only looks blank isn't numbered" with scenarios {
  play(() => {
    leader = signed_in("leader")
    latin = "Arma virumque\n\u{200b}\nItaliam fato 5\u{200b}"
    leader.send(Server.texts.add(NewText { title: "Aeneid I", latin }))
    text = leader.send(Server.reader.whole_text()) else panic("it was added")
    expect text.passages.map(it => it.latin.map(line => "{line.number} {line.latin}").join("|"))
      == ["1 Arma virumque", "2 Italiam fato"]
  })
}

test "the first division ends with sentences, and the leader then moves a break"
    with scenarios, test_tabs {
  set_time_limit(2m)
  play(() => {
    leader = signed_in("leader")
    tab = leader.open_tab("/text/new")
    tab.type("Title", "Aeneid I")
    tab.type("Latin", aeneid)
    tab.type("Lines in a passage", "5")

    // They begin at 1, 8, 12, 19, 23, 29, 33, 39, 46, 50, 55 and 60.
    expect tab.texts(css("output")) == ["60 lines, in 12 passages"]
    tab.click("Start reading this text")
    expect tab.texts(css("h3"))[..3] == ["Lines 1–7", "Lines 8–11", "Lines 12–18"]

    tab.click("Begin a passage at line 5")
    tab.click("Join line 8 to the passage before")
    expect tab.texts(css("h3"))[..3] == ["Lines 1–4", "Lines 5–11", "Lines 12–18"]
  })
}

test "a break has to be inside the text that's being read" with scenarios {
  play(() => {
    leader = signed_in("leader")
    leader.send(Server.texts.add(NewText { title: "Aeneid I", latin: aeneid }))
    expect leader.send(Server.texts.set_break(1, each(1, 61), true)) fails e
      and e.message.contains("between two lines")
    leader.send(Server.texts.add(NewText { title: "Carmen 85", latin: "Odi et amo\nNescio" }))
    expect leader.send(Server.texts.set_break(1, 2, true)) fails e
      and e.message == "The circle isn't reading that text now."
  })
}

test "a leader corrects a misprint" with scenarios, test_tabs {
  play(() => {
    Cast { leader, ann, .. } = circle_with_text()
    tab = leader.open_tab("/text/divide")
    tab.click("Correct line 2")
    tab.type("Latin", "Italiam fato profugus Lavinaque venit")
    tab.click("Save")
    expect ann.send(Server.reader.line(1, 2)) == "Italiam fato profugus Lavinaque venit"
    expect ann.open_tab("/text/divide").count(css(".cuttable")) == 0
  })
}

test "a line can't be made blank or too long, or be corrected from a stale screen"
    with scenarios, test_tabs {
  play(() => {
    leader = circle_with_text().leader
    tab = leader.open_tab("/text/divide")
    tab.click("Correct line 2")
    tab.type("Latin", each(" ", "\u{200b}", "a".repeat(1_501)))
    tab.click("Save")
    expect tab.is_visible("Enter the line's Latin.")
    expect leader.send(Server.texts.correct_line(1, 2, Edit.of("", "virumque"))) fails e
      and e.code == "changed_elsewhere"
    expect leader.send(Server.reader.line(1, 2)) == aeneid.lines()[1]
    _ = leader.send(
      Server.texts.correct_line(1, 2, Edit.of(Text(aeneid.lines()[1]), "a".repeat(1_500)))
    )
  })
}

test "a text that's set aside has its own pace and turns, and is as it was when it's taken up"
    with scenarios, test_tabs {
  play(() => {
    Offered { cast: Cast { leader, ann, bo, .. }, id, .. } = ann_asks_bo()
    skip_to("03-05T09:00")
    expect leader.open_tab("/text/new").is_visible("Record Thursday 4 March")
    record(leader, 4, 7)
    leader.send(Server.texts.add(NewText { title: "Again", latin: aeneid, expected_pace: 20 }))
    hers = ann.open_tab("/")
    expect hers.is_visible("You have no lines coming up.")
      and hers.is_visible("20 lines an evening")
    expect bo.send(Server.swaps.accept(id)) fails e
      and e.message.contains("isn't reading that text")

    tab = leader.open_tab("/text/new")
    expect tab.texts(css(".shelf small")) == ["0 of 60 read", "7 of 60 read"]
    tab.click("Take up Aeneid I")
    hers.reload()
    expect hers.is_visible("Your lines 21–25") and hers.is_visible("7 lines an evening")
    expect leader.send(Server.texts.take_up(3)) fails e and e.kind is :not_found
  })
}
