// What becomes of a note that has been typed and not saved.
import calls { Edit }
import test_tabs { BrowserTab }
import server/scenarios { move_clock }
import ./account { sign_in_by_form }
import ./fixtures { circle_with_evenings }
import ./main { play }
import ./notes

const words = "There was an anc"

fn sign_out(tab: BrowserTab) {
  tab.click("Your account")
  tab.click("Sign out")
}

test "each passage has its own words back after other screens and a closed tab"
    with scenarios, test_tabs {
  play(() => {
    ann = circle_with_evenings().ann
    tab = ann.open_tab("/text/1/11")
    tab.type("Your notes", words)
    tab.click("On to lines 16–20")
    expect tab.value("Your notes") == ""
    tab.type("Your notes", "Here were her arms")
    tab.click("Evenings")
    tab.close()
    move_clock(each(1h, 24h))

    later = ann.open_tab("/text/1/11")
    expect later.value("Your notes") == words
    later.click("On to lines 16–20")
    expect later.value("Your notes") == "Here were her arms"
    expect ann.send(Server.notes.mine()).is_empty()
  })
}

test "the words are back if Ann only goes on and back again" with scenarios, test_tabs {
  play(() => {
    tab = circle_with_evenings().ann.open_tab("/text/1/11")
    tab.type("Your notes", words)
    tab.click("On to lines 16–20")
    tab.click("Back to lines 11–15")
    expect tab.value("Your notes") == words
  })
}

test "the words are back if Ann reserves, types and reloads" with scenarios, test_tabs {
  play(() => {
    tab = circle_with_evenings().ann.open_tab("/text/1/11")
    tab.click("Reserve lines 11–15")
    tab.type("Your notes", words)
    tab.reload()
    expect tab.value("Your notes") == words
  })
}

test "once Ann has signed out, neither Bo nor she finds her words" with scenarios, test_tabs {
  play(() => {
    tab = circle_with_evenings().ann.open_tab("/text/1/11")
    tab.type("Your notes", words)
    tab.click("Evenings")
    sign_out(tab)
    expect tab.stored_keys(:unsent).is_empty()
    sign_in_by_form(tab, "bo", "a-password")
    for address in ["/", "/text", "/text/1/11", "/evenings", "/notes", "/account"] {
      tab.visit(address)
      expect not tab.screen().contains(words)
    }

    sign_out(tab)
    sign_in_by_form(tab, "ann", "a-password")
    tab.visit("/text/1/11")
    expect tab.value("Your notes") == "" and not tab.screen().contains(words)
  })
}

test "a note that was saved, and then changed on another device, leaves nothing unsaved"
    with scenarios, test_tabs {
  play(() => {
    ann = circle_with_evenings().ann
    tab = ann.open_tab("/text/1/11")
    tab.type("Your notes", words)
    tab.click("Save")
    tab.close()
    _ = ann.send(Server.notes.save(1, 11, Edit.of(words, "An old city stood")))
    later = ann.open_tab("/text/1/11")
    expect later.value("Your notes") == "An old city stood"
    expect not later.screen().contains(words) and not later.screen().contains("saved")
  })
}
