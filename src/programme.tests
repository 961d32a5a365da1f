import test_tabs { BrowserTab, css }
import server/scenarios
import ./evenings { Series }
import ./fixtures { Cast, away, circle_with_evenings, march, passage_at, record, reserve, skip_to }
import ./main { play }
import ./texts { NewText }

fn forecast_in(tab: BrowserTab) -> List<Text> { tab.texts(css(".evening .forecast")) }

test "the evenings go by the leader's guess, and then by what was read" with scenarios, test_tabs {
  play(() => {
    leader = circle_with_evenings().leader
    tab = leader.open_tab("/evenings")
    expect forecast_in(tab) == ["Lines 1–10", "Lines 11–20", "Lines 21–30", "Lines 31–40"]
    expect tab.has_text(css(".ending"), "about 2 evenings more than are listed")
    tab.type("Your guess", "25")
    tab.click("Update")
    expect forecast_in(tab) == ["Lines 1–25", "Lines 26–50", "Lines 51–60"]
    expect tab.is_visible("The text should be finished on Thursday 18 March.")

    skip_to("03-05T09:00")
    record(leader, 4, 7)
    tab.reload()
    expect forecast_in(tab) == ["Lines 8–14", "Lines 15–21", "Lines 22–28"]
    expect tab.has_text(css(".ending"), "about 5 evenings more") and not tab.is_visible("Update")
    leader.send(Server.evenings.call_off(march(18)))
    tab.reload()
    expect tab.texts(css(".evening h3")) == ["Thursday 11 March", "Thursday 25 March"]
    expect forecast_in(tab) == ["Lines 8–14", "Lines 15–21"]
  })
}

test "only the last four evenings count towards the pace" with scenarios, test_tabs {
  play(() => {
    Cast { leader, ann, .. } = circle_with_evenings()
    _ = leader.send(Server.evenings.add(Series { first: march(2), count: 2 }))
    skip_to("03-18T09:00")
    for (day, line) in [(2, 20), (4, 24), (9, 32), (11, 38), (18, 42)] { record(leader, day, line) }
    tab = ann.open_tab("/evenings")
    expect tab.texts(css(".bars b")) == ["20", "4", "8", "6", "4"]
    expect tab.texts(css(".bars .recent small")) == ["4 Mar", "9 Mar", "11 Mar", "18 Mar"]
    expect tab.attribute(css(".bars li:nth-child(3) .bar"), "style")?.contains("25px") == true
    expect tab.is_visible("6 lines an evening") and forecast_in(tab) == ["Lines 43–48"]

    // The best of the four would reach line 50, and the first evening no longer counts.
    expect passage_at(ann, 51).as_early_as is none
  })
}

test "an evening lists its readers, and marks one who'll be away" with scenarios, test_tabs {
  play(() => {
    Cast { leader, ann, bo, .. } = circle_with_evenings()
    _ = (reserve(ann, 6), reserve(bo, 11))
    away(bo, 18)
    skip_to("03-05T09:00")
    record(leader, 4, 7)
    tab = ann.open_tab("/evenings")
    expect tab.texts(css(".order .numbers"))[..5] == ["8–10", "11–14", "15", "16–20", "21"]
    expect tab.texts(css(".order .holder-name")) == ["You", "Bo", "Bo"]
    expect tab.texts(css(".order li:has(.badge) .numbers")) == ["15"]
    expect bo.open_tab("/evenings").texts(css(".order li:has(.badge) .numbers")) == ["15"]
    expect tab.texts(css(".opening"))[0] == "Musa, mihi causas memora, quo numine laeso,"
  })
}

test "the text shows each passage's evening, and where each evening begins"
    with scenarios, test_tabs {
  play(() => {
    Cast { leader, ann, .. } = circle_with_evenings()
    _ = (reserve(ann, 1), reserve(ann, 21))
    away(ann, 25)
    skip_to("03-05T09:00")
    record(leader, 4, 7)
    tab = ann.open_tab("/text")
    expect tab.is_visible("7 of 60 lines read · 10 passages free")
    expect tab.texts(css(".when .dates"))[..6] == [
      "Continues Thu 11 Mar",
      "Thu 11 Mar and Thu 18 Mar",
      "Thu 18 Mar",
      "Thu 18 Mar and Thu 25 Mar",
      "Thu 25 Mar",
      "After the listed evenings",
    ]
    expect tab.texts(css(".evening-start + .line .line-number")) == ["8", "15", "22"]
    expect tab.texts(css(".passage:has(.badge) h3")) == ["Lines 21–25", "Lines 26–30"]
    expect tab.texts(css(".line.read .line-number")) == ["6", "7"]
    tab.click("Mine")
    expect tab.texts(css("h3")) == ["Lines 1–5", "Lines 21–25"]
    tab.click("Free")
    expect tab.count(css("h3")) == 10
    tab.click("All")
    expect tab.count(css("h3")) == 12 and not tab.is_visible("Give back lines 1–5")
    expect leader.open_tab("/text").texts(css(".passage:has(.badge) h3")) == ["Lines 21–25"]
  })
}

test "an evening that has passed keeps its lines until it's recorded or called off"
    with scenarios, test_tabs {
  play(() => {
    Cast { leader, ann, .. } = circle_with_evenings()
    skip_to("03-04T09:00")
    expect ann.open_tab("/text").texts(css(".when .dates"))[0] == "Thu 4 Mar"
    skip_to("03-05T09:00")
    expect ann.open_tab("/text").texts(css(".when .dates"))[0] == "Was due Thu 4 Mar"
    tab = ann.open_tab("/evenings")
    expect forecast_in(tab)[..2] == ["Lines 1–10", "Lines 11–20"]
    expect tab.is_visible("Waiting for the leader's record") and not tab.is_visible("Record")
    expect not tab.is_visible("I'll be away on Thursday 4 March")
    leader.send(Server.evenings.call_off(march(4)))
    tab.visit("/text")
    expect tab.texts(css(".when .dates"))[0] == "Thu 11 Mar"
  })
}

test "on an evening's own day, it can still be ticked, and only the latest record can be changed"
    with scenarios, test_tabs {
  play(() => {
    leader = circle_with_evenings().leader
    skip_to("03-18T09:00")
    for (day, line) in [(4, 10), (11, 20)] { record(leader, day, line) }
    tab = leader.open_tab("/evenings")
    tab.click("I'll be away on Thursday 18 March")
    expect tab.texts(css(".away")) == ["Away: Leader"]
    expect tab.texts(css(".past li:has(button) span")) == ["Aeneid I, lines 11–20"]
  })
}

test "a new text has a pace of its own, and past evenings keep their text's title" with scenarios {
  play(() => {
    leader = circle_with_evenings().leader
    skip_to("03-05T09:00")
    record(leader, 4, 7)
    leader.send(Server.texts.add(NewText { title: "Carmen 85", latin: "Odi", expected_pace: 2 }))
    shown = leader.send(Server.programme.all())
    expect shown.pace is some(report) and report.pace == 2 and report.bars.is_empty()
    expect shown.past.map(evening => evening.title) == ["Aeneid I"]
  })
}

test "an evening that's listed again stays as it is" with scenarios {
  play(() => {
    leader = circle_with_evenings().leader
    series = Series { first: march(25), count: 2, remark: "At six" }
    expect leader.send(Server.evenings.add(series)) == 1
    expect leader.send(Server.programme.all()).coming.map(evening => evening.remark)
      == ["", "", "", "", "At six"]
  })
}
