import test_tabs { css }
import server/scenarios
import ./account { signed_in }
import ./main { play }
import ./reader
import ./people { invited }

test "a leader pastes a text, and members read it with its line numbers" with scenarios, test_tabs {
  play(() => {
    tab = signed_in("leader").open_tab("/text")
    tab.click("Add a text")
    tab.type("Title", "Aeneid I")
    tab.type("Latin", "Musa, mihi causas memora\n\nquidve dolens\ninsignem pietate virum   10")
    tab.type("First line's number", "8")
    tab.click("Start reading this text")

    member = invited("ann").0.open_tab("/text")
    expect member.texts(css("h1")) == ["Aeneid I"]
    expect member.texts(css(".line-number")) == ["8", "9", "10"]
    expect member.texts(css(".line [lang=la]"))
      == ["Musa, mihi causas memora", "quidve dolens", "insignem pietate virum"]
  })
}

test "a text with no lines, or with numbers that run too high, is refused" with scenarios {
  play(() => {
    leader = signed_in("leader")
    expect leader.send(Server.texts.add(NewText { title: "Blank", latin: "\n 5\n" })) fails e
      and e.message.contains("Paste the Latin")
    too_high = NewText { title: "Late", latin: "unus\nduo", first_line: 99_999 }
    expect leader.send(Server.texts.add(too_high)) fails e and e.message.contains("over 99,999")
    expect leader.send(Server.reader.whole_text()) is none
  })
}
