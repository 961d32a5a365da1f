import test_tabs
import server/scenarios
import ./account { joined }
import ./fixtures { Cast, circle_with_evenings }
import ./main { play }
import ./reminders

const setting = "Remind me before each evening"

test "reminders are on at first, and Ann turns off only her own" with scenarios, test_tabs {
  play(() => {
    Cast { ann, bo, .. } = circle_with_evenings()
    tab = ann.open_tab("/account")
    for is_wanted in [false, true] {
      expect tab.is_checked(setting) != is_wanted
      tab.click(setting)
      tab.reload()
      expect tab.is_checked(setting) == is_wanted
      expect bo.send(Server.account.me()).wants_reminders == true
    }

    expect not joined("mal").open_tab("/account").is_visible(setting)
  })
}
