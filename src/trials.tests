import test_tabs { open_tab }
import server/scenarios
import ./main { play }
import ./setup/accounts { join_by_form }

test "a newcomer has no trials, and a sign-out clears every tab" with scenarios, test_tabs {
  play(() => {
    tab = open_tab("/")
    join_by_form(tab, "ann")
    expect tab.is_visible("No trials yet")
    open_tab("/").click("Sign out")
    expect tab.is_visible("Sign in") and not tab.is_visible("No trials yet")
  })
}
