import test_tabs { css }
import server/scenarios
import ../../share/design { Design }
import ../../share/samples { in_blocks, terraced_design }
import ../main { play }
import ../setup/accounts { signed_in }
import ../setup/courses { course_on, newest_design }
import ../setup/tabs { type_layout }

with scenarios

fn strict_design() -> Design { Design { ..terraced_design(), requires_blocks: true } }

test "the box starts unticked, outlasts a reload, and is saved and copied with the design"
    with test_tabs {
  play(() => {
    officer = signed_in("admin")
    tab = officer.open_tab("/new")
    expect not tab.is_checked("Blocks required")
    for label in ["Fill in an example", "Save draft"] { tab.click(label) }
    expect not newest_design(officer).requires_blocks

    for label in ["Edit", "Blocks required"] { tab.click(label) }
    tab.reload()
    for label in ["Save draft", "Open to trainees", "Open it", "Make a copy", "Show me"] {
      tab.click(label)
    }

    expect tab.is_checked("Blocks required")
    tab.click("Save draft")
    expect newest_design(officer).requires_blocks
  })
}

test "a trainee is told that blocks are required, and can't hand in without them" with test_tabs {
  play(() => {
    course = course_on(strict_design())
    ann = course.trainee("ann")
    told = "This trial requires blocks, so put every plot in one."
    expect ann.send(course.handing_in(each("ABC CBA", "ABC CBA in ... ..."))) fails e
      and e.message == told

    tab = ann.open_tab("/trials/{course.id}")
    expect tab.has_text(css("hgroup"), "blocks required") and tab.is_visible(told)
    type_layout(tab, "abccba")
    expect tab.is_visible(told) and tab.is_disabled("Hand in")
    for label in ["Mark blocks", "Blocks along the rows", "Hand in"] { tab.click(label) }
    expect course.blocks_seen_by(ann) == [in_blocks("111 222")]
  })
}
