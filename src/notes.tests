import test_tabs { css }
import server/scenarios { TestClient, anonymous }
import server/two_worlds
import ./fixtures { Cast, away, circle_with_evenings, pry, reserve, skip_to }
import ./main { play }
import ./swaps
import ./texts { NewText }

fn write(member: TestClient, line: Int, text: NoteText) {
  _ = member.send(Server.notes.save(1, line, Edit.of("", text)))
}

test "Ann prepares her passage, and Bo sees the Latin but not her notes" with scenarios, test_tabs {
  play(() => {
    Cast { ann, bo, .. } = circle_with_evenings()
    _ = reserve(ann, 11)
    tab = ann.open_tab("/")
    tab.click("Prepare lines 11–15")
    expect tab.texts(css(".line-number")) == ["11", "12", "13", "14", "15"]
    expect tab.texts(css(".when .dates")) == ["Thu 11 Mar"]
    tab.type("Your notes", "There was an ancient city")
    tab.click("Save")
    tab.click("On to lines 16–20")
    expect tab.value("Your notes") == ""
    tab.click("Back to lines 11–15")
    expect tab.value("Your notes") == "There was an ancient city"

    his = bo.open_tab("/text/1/13")
    expect his.texts(css("h1")) == ["Lines 11–15"] and his.value("Your notes") == ""
    his.visit("/text/1/61")
    expect his.is_visible("There's no such line.")
  })
}

test "a half-typed note survives a reload" with scenarios, test_tabs {
  play(() => {
    ann = circle_with_evenings().ann
    tab = ann.open_tab("/text/1/11")
    tab.type("Your notes", "There was an anc")
    tab.reload()
    expect tab.value("Your notes") == "There was an anc"
    expect ann.send(Server.notes.mine()).is_empty()
  })
}

test "notes outlast a new division and a new text, and a blank one goes" with scenarios, test_tabs {
  play(() => {
    Cast { leader, ann, .. } = circle_with_evenings()
    write(ann, 6, "and brought his gods")
    write(ann, 1, "Arms and the man")
    leader.send(Server.texts.set_break(1, 6, false))
    leader.send(Server.texts.add(NewText { title: "Carmen 85", latin: "Odi et amo" }))
    tab = ann.open_tab("/notes")
    expect tab.texts(css(".note")) == ["Arms and the man", "and brought his gods"]
    tab.click("Aeneid I, from line 6")
    expect tab.value("Your notes from line 6") == "and brought his gods"
    expect not tab.is_visible("Reserve")
    _ = ann.send(Server.notes.save(1, 1, Edit.of("Arms and the man", " ")))
    expect ann.send(Server.notes.mine()).map(entry => entry.line) == [6]
  })
}

test "a note from one device doesn't overwrite another's" with scenarios {
  play(() => {
    ann = circle_with_evenings().ann
    write(ann, 1, "Arms and the man")
    expect write(ann, 1, "Of arms I sing") fails e and e.code == "changed_elsewhere"
    expect write(ann, 61, "Beyond the end") fails e and e.kind is :not_found
  })
}

test "nobody else, not even a leader, can tell that Ann has a note" with scenarios {
  set_time_limit(10m)
  two_worlds.run(play, worlds => {
    Cast { leader, ann, bo, .. } = circle_with_evenings()
    (_, bos, leaders) = (reserve(ann, 1), reserve(bo, 11), reserve(leader, 21))
    away(ann, 4)
    skip_to("03-04T09:00")
    saving = Server.notes.save(1, 1, Edit.of("", "Arms and the man"))
    _ = worlds.secretly(
      owner: ann,
      outsiders: [copy leader, copy bo, anonymous()],
      () => ann.post_call(saving),
    )
    write(bo, 1, "I sing of warfare")
    leader.send(Server.swaps.accept(bo.send(Server.swaps.offer(bos, leaders, ""))))
    for outsider in [anonymous(), bo, leader] { pry(outsider, 1) }
  })
}
