// What becomes of work that's only on the device, when people come and go there.
import test_tabs { BrowserTab }
import server/scenarios { day, wait }
import ../account { sign_in_by_form }
import ../main { play }
import ../taking_part { Course }
import ./editor { field_of, type_layout }

with scenarios

const why = "Why this layout? (optional)"

fn sow_and_explain(tab: BrowserTab) {
  type_layout(tab, "abccba")
  tab.type(why, "Across the slope")
}

// A session lasts for 30 days.
fn outlast_the_session() {
  scenarios.move_clock(day * 31)
  wait(2s)
}

test "a trainee's unsent work is back when she signs in after her session has ended"
    with test_tabs {
  play(() => {
    course = Course()
    tab = course.trainee("ann").open_tab("/trials/{course.id}")
    sow_and_explain(tab)
    outlast_the_session()
    tab.reload()
    sign_in_by_form(tab, "ann", "a-password")
    expect field_of(tab) == "ABCCBA" and tab.value(why) == "Across the slope"
    expect tab.is_visible("Every variety has its share. It's ready to hand in.")
    tab.click("Trials")
    expect tab.is_visible("Waiting for your layout")
  })
}
