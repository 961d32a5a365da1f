// What becomes of a note that has been typed and not saved.
import calls { Edit }
import test_tabs { BrowserTab, css, open_tab }
import server/scenarios { TestClient, anonymous, checkpoint, move_clock, wait }
import ../share/span { Span }
import ./account { mailed_code, sign_in_by_form }
import ./fixtures { Cast, aeneid_text, circle_with_evenings, circle_with_text }
import ./main { play }
import ./notes
import ./people { id_of }
import ./reset
import ./study
import ./texts { NewText }

const words = "There was an anc"

fn sign_out(tab: BrowserTab) {
  tab.click("Your account")
  tab.click("Sign out")
}

test "each passage has its own words back after other screens and a closed tab"
    with scenarios, test_tabs {
  play(() => {
    ann = circle_with_evenings().ann
    tab = ann.open_tab("/text/1/11")
    tab.type("Your notes", words)
    tab.click("On to lines 16–20")
    expect tab.value("Your notes") == ""
    tab.type("Your notes", "Here were her arms")
    tab.click("Evenings")
    tab.close()
    move_clock(each(1h, 24h))

    later = ann.open_tab("/text/1/11")
    expect later.value("Your notes") == words
    later.click("On to lines 16–20")
    expect later.value("Your notes") == "Here were her arms"
    expect ann.send(Server.notes.mine()).is_empty()
  })
}

test "the words are back if Ann only goes on and back again" with scenarios, test_tabs {
  play(() => {
    tab = circle_with_evenings().ann.open_tab("/text/1/11")
    tab.type("Your notes", words)
    tab.click("On to lines 16–20")
    tab.click("Back to lines 11–15")
    expect tab.value("Your notes") == words
  })
}

test "the words are back if Ann reserves, types and reloads" with scenarios, test_tabs {
  play(() => {
    tab = circle_with_evenings().ann.open_tab("/text/1/11")
    tab.click("Reserve lines 11–15")
    tab.type("Your notes", words)
    tab.reload()
    expect tab.value("Your notes") == words
  })
}

test "once Ann has signed out, neither Bo nor she finds her words" with scenarios, test_tabs {
  set_time_limit(2m)
  play(() => {
    tab = circle_with_evenings().ann.open_tab("/text/1/11")
    tab.type("Your notes", words)
    tab.click("Evenings")
    sign_out(tab)
    expect tab.stored_keys(:unsent).is_empty()
    sign_in_by_form(tab, "bo", "a-password")
    for address in ["/", "/text", "/text/1/11", "/evenings", "/notes", "/account"] {
      tab.visit(address)
      expect not tab.screen().contains(words)
    }

    sign_out(tab)
    sign_in_by_form(tab, "ann", "a-password")
    tab.visit("/text/1/11")
    expect tab.value("Your notes") == "" and not tab.screen().contains(words)
  })
}

test "signing out erases her words from any tab" with scenarios, test_tabs {
  set_time_limit(2m)
  play(() => {
    ann = circle_with_evenings().ann
    (other, tab) = (ann.open_tab("/"), ann.open_tab("/text/1/11"))
    tab.type("Your notes", words)
    place = each("this tab", "another tab", "after closing")
    if place == "after closing" { tab.close() }
    last = if place == "this tab" { tab } else { other }
    sign_out(last)
    sign_in_by_form(last, "ann", "a-password")
    last.visit("/text/1/11")
    expect not last.screen().contains(words)
  })
}

test "choosing a new password, which ends her session, doesn't erase her words"
    with scenarios, test_tabs {
  set_time_limit(2m)
  play(() => {
    (tab, since) = (circle_with_evenings().ann.open_tab("/text/1/11"), checkpoint())
    tab.type("Your notes", words)
    anonymous().send(Server.reset.send_link("ann@example.com"))
    tab.visit("/reset#{mailed_code("ann", since)}")
    tab.type("Password", "another-password")
    tab.click("Set password")
    tab.click("Sign in with it")
    sign_in_by_form(tab, "ann", "another-password")
    tab.visit("/text/1/11")
    expect tab.value("Your notes") == words
  })
}

test "words that a new division has put in the middle of a passage can be retyped and saved"
    with scenarios, test_tabs {
  play(() => {
    Cast { leader, ann, .. } = circle_with_evenings()
    tab = ann.open_tab("/text/1/11")
    tab.type("Your notes", words)
    tab.close()
    leader.send(Server.texts.set_break(1, 11, false))
    (later, field) = (ann.open_tab("/text/1/6"), "Your notes from line 11")
    expect later.value(field) == words
    for text in ["", "An old city stood"] { later.type(field, text) }
    later.click(css("form:last-of-type button", text: "Save"))
    expect ann.send(Server.notes.mine()).map(it => (it.line, it.text))
      == [(11, "An old city stood")]
  })
}

test "a note that was saved, and then changed on another device, leaves nothing unsaved"
    with scenarios, test_tabs {
  play(() => {
    ann = circle_with_evenings().ann
    tab = ann.open_tab("/text/1/11")
    tab.type("Your notes", words)
    tab.click("Save")
    tab.close()
    _ = ann.send(Server.notes.save(1, 11, Edit.of(words, "An old city stood")))
    later = ann.open_tab("/text/1/11")
    expect later.value("Your notes") == "An old city stood"
    expect not later.screen().contains(words) and not later.screen().contains("saved")
  })
}

test "the words stay with their text when another is added" with scenarios, test_tabs {
  play(() => {
    Cast { leader, ann, .. } = circle_with_evenings()
    tab = ann.open_tab("/text/1/11")
    tab.type("Your notes", words)
    tab.close()
    leader.send(Server.texts.add(NewText { ..aeneid_text(), title: "Second" }))
    later = ann.open_tab("/text/2/11")
    expect later.value("Your notes") == "" and not later.screen().contains(words)
    later.visit("/text/1/11")
    expect later.value("Your notes") == words
    later.click("Save")
    later.visit("/notes")
    expect later.is_visible("Aeneid I, from line 11") and later.texts(css(".note")) == [words]
  })
}

test "a second tab quotes the words, and takes them over if Ann continues there"
    with scenarios, test_tabs {
  play(() => {
    ann = circle_with_evenings().ann
    first = ann.open_tab("/text/1/11")
    first.type("Your notes", words)
    second = ann.open_tab("/text/1/11")
    expect second.value("Your notes") == "" and second.screen().contains(words)
    second.click("Continue here")
    expect second.value("Your notes") == words and first.value("Your notes") == ""
  })
}

test "the words are back, but don't overwrite a note that another device has saved since"
    with scenarios, test_tabs {
  play(() => {
    ann = circle_with_evenings().ann
    tab = ann.open_tab("/text/1/11")
    tab.type("Your notes", words)
    tab.close()
    _ = ann.send(Server.notes.save(1, 11, Edit.of("", "An old city stood")))
    later = ann.open_tab("/text/1/11")
    expect later.value("Your notes") == words
    later.click("Save")
    expect later.is_visible("Keep mine") and later.is_visible("Use theirs")
    expect ann.send(Server.notes.mine()).map(it => it.text) == ["An old city stood"]
  })
}

// ## Whatever happens meanwhile

// These are in three passages, until the leader divides them again.
type Line = Int where 6 <= it <= 20
type Hours = Int where 0 <= it <= 24

// None of these opens the menu or leaves the first screen, which would move every run to Chromium.
// So signing out has its own tests.
type Step =
  | write(Line)
  | open(Line)
  | save
  | go_on
  | see_evenings
  | reserve
  | reload
  | close_for(Hours)
  | divide(is_joined: Bool)
  | lose_session

type Steps = List<Step> where 4 <= it.size <= 12

// Ann's words, by line. `shown` is the line in her tab's address, if it's on a passage.
data Model { unsaved: Map<Int, Text> = Map(), saved: Map<Int, Text> = Map(), shown: Int? = none }

fn lines_with(leader: TestClient, line: Int) -> Span {
  leader.send(Server.study.passage(1, line)).lines
}

fn open(edit model: Model, tab: BrowserTab, line: Int) {
  tab.visit("/text/1/{line}")
  model.shown = line
}

fn check_fields(model: Model, tab: BrowserTab, lines: Span) {
  for line in lines.first..=lines.last {
    expected = model.unsaved.get(line) else model.saved.get(line) else ""
    if line == lines.first {
      expect tab.value("Your notes") == expected
    } else if expected != "" {
      expect tab.value("Your notes from line {line}") == expected
    }
  }
}

// Returns a new tab, in which `to` has signed in once `from`'s session has ended.
fn hand_over(leader: TestClient, tab: BrowserTab, from: Str, to: Str) -> BrowserTab {
  tab.close()
  id = id_of(leader, from)
  for is_disabled in [true, false] { leader.send(Server.people.set_disabled(id, is_disabled)) }
  next = open_tab("/notes")
  sign_in_by_form(next, to, "a-password")
  next
}

fn take_step(edit model: Model, edit tab: BrowserTab, leader: TestClient, step: Step, typed: Str) {
  match step {
    :write(line) => {
      open(edit model, tab, line)
      tab.type("Your notes", typed)
      model.unsaved[lines_with(leader, line).first] = typed
    }
    :open(line) => open(edit model, tab, line)
    :save => {
      first = lines_with(leader, model.shown else return).first
      model.saved[first] = model.unsaved.swap_remove(first) else return
      tab.click(css("form:first-of-type button", text: "Save"))
    }
    :go_on => {
      last = lines_with(leader, model.shown else return).last
      if last >= 20 { return }
      tab.click("On to {lines_with(leader, last + 1).words()}")
      model.shown = last + 1
    }
    :see_evenings => {
      tab.click("Evenings")
      model.shown = none
    }
    :reserve => {
      button: Text = "Reserve {lines_with(leader, model.shown else return).words()}"
      if tab.is_visible(button) { tab.click(button) }
    }
    :reload => tab.reload()
    :close_for(hours) => {
      address = tab.address()
      tab.close()
      move_clock(1h * hours)
      tab = open_tab(address)
    }
    :divide(is_joined) => {
      expect leader.post_call(Server.texts.set_break(1, 11, not is_joined)).status() < 500
      wait(20s)
    }
    :lose_session => {
      his = hand_over(leader, tab, from: "ann", to: "bo")
      for line in [6, 11, 16] {
        his.visit("/text/1/{line}")
        expect not his.screen().contains(words)
      }

      tab = hand_over(leader, his, from: "bo", to: "ann")
      model.shown = none
    }
  }
}

test "until Ann saves them, her words are in their field, and only for her" (steps: Steps)
    with scenarios, test_tabs {
  set_time_limit(5m)
  play(() => {
    leader = circle_with_text().leader
    var model = Model {}, tab = open_tab("/")
    sign_in_by_form(tab, "ann", "a-password")
    for i, step in [Step.write(11)] + steps + [Step.open(6), :open(11), :open(16)] {
      take_step(edit model, edit tab, leader, step, "{words} {i}")
      if model.shown is some(line) { check_fields(model, tab, lines_with(leader, line)) }
    }
  })
}
