// Where a layout's blocks are shown.
import test_tabs { BrowserTab, css, role }
import server/scenarios
import ../../share/samples { crowded_design, terraced_design }
import ../../share/stage { Stage }
import ../main { play }
import ../setup/courses { course_on, revealed_tab }
import ../setup/tabs { blocks_of, check_nothing_is_covered }

with scenarios

// The sides of each plot that have an outline, by their initials.
fn outlines_of(tab: BrowserTab) -> List<Text> {
  List.filled_by(tab.count(css(".block-outline")), i => {
    classes = tab.attribute(css(".block-outline:nth-of-type({i + 1})"), "class") else ""
    ["north", "east", "south", "west"]
      .filter(side => classes.contains(side))
      .map(side => Text(side[..1]))
      .join("")
  })
}

test "a locked layout and its harvest both outline and number its blocks" with test_tabs {
  play(() => {
    course = course_on(terraced_design())
    tab = course.trainee("bo", "ABC CBA in 122 112").open_tab("/trials/{course.id}")
    course.move_to(:locked)
    if each(false, true) { course.move_to(:revealed) }
    tab.reload()
    expect blocks_of(tab) == "122112"
    expect outlines_of(tab) == ["new", "nsw", "ne", "sw", "nes", "esw"]
  })
}

test "the spreadsheet's last column has each plot's block, if there is one" with test_tabs {
  play(() => {
    course = course_on(terraced_design())
    _ = course.trainee("bo", "ABC CBA in 122 112")
    tab = revealed_tab(course, "ABC CBA")
    expect blocks_of(tab) == "......" and outlines_of(tab).is_empty()
    tab.click(role(:tab, "Group"))
    tab.click("Download every plot")
    lines = tab.downloads()[0].text().lines().map(line => line.replace("\"", ""))
    expect lines[2] == "bo,1,2,Birch,8.7,0.1,8.8,2"
    expect lines.map(line => Text(line.cut_last(',').1 else "missing")).join(" ")
      == "Block 1 2 2 1 1 2      "
  })
}

// These are 32 blocks of two plots, with the widest numbers where the clues are.
const dominoes = "wwvvuutt ssrrqqpp oonnmmll kkjjiihh ggffeedd ccbbaa99 88776655 44332211"

fn check_every_block_can_be_read(tab: BrowserTab) {
  numbers = tab.bounding_boxes(css(".plot .block-number"))
  expect numbers.size == 64 and numbers.all(it => it.height >= 11.0)
  for number in [1, 2, 3, 9, 64] { check_nothing_is_covered(tab, ".plot:nth-child({number})") }
  expect not tab.overflows_horizontally(css("html, main, .field-frame"))

  // Each outline lies round its own plot, even in a row that has grown.
  outlines = tab.bounding_boxes(css(".block-outline"))
  for i, plot in tab.bounding_boxes(css(".plot")) {
    expect (outlines[i].x + 2.0 - plot.x).abs() < 0.5 and (outlines[i].y + 2.0 - plot.y).abs() < 0.5
    expect (outlines[i].height - 4.0 - plot.height).abs() < 0.5
  }
}

test "32 blocks can be read on every map, even on a phone, and cover nothing" with test_tabs {
  set_time_limit(3m)
  play(() => {
    course = course_on(crowded_design())
    tab = course.trainee("ann", "{"AB".repeat(32)} in {dominoes}").open_tab("/trials/{course.id}")
    tab.set_reduced_motion(true)
    tab.click("Mark blocks")
    for stage in [Stage.open, :locked, :revealed] {
      if stage is not :open {
        course.move_to(stage)
        tab.reload()
      }

      for width in [390, 900, 1280] {
        tab.resize(width, 800)
        check_every_block_can_be_read(tab)
      }
    }
  })
}
