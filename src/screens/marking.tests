// Marking blocks in the editor.
import test_tabs { BrowserTab, css }
import server/scenarios
import ../../share/blocks { Block }
import ../../share/samples { crowded_design, in_blocks, sown, terraced_design }
import ../main { play }
import ../setup/courses { Course, course_on }
import ../setup/tabs { blocks_of, field_of, plot, type_layout }

with scenarios

fn editor_of(course: Course, handed_in: Str = "") -> BrowserTab {
  course.trainee("ann", handed_in).open_tab("/trials/{course.id}")
}

fn ground_of(tab: BrowserTab) -> Text { "{field_of(tab)} in {blocks_of(tab)}" }

fn choose_block(tab: BrowserTab, number: Int) {
  tab.click(css(".block-tray button:nth-child({number})"))
}

test "a trainee marks blocks by clicking, is told what's wrong, and hands them in" with test_tabs {
  play(() => {
    course = Course()
    ann = course.trainee("ann")
    tab = ann.open_tab("/trials/{course.id}")
    type_layout(tab, "abccba")
    tab.click("Mark blocks")
    for number in [0, 1, 3, 4] { tab.click(plot(number)) }
    expect tab.texts(css(".block-tray small")) == ["4/3", "0/3"] and tab.is_disabled("Hand in")
    expect tab.is_visible("Every plot needs a block, but row 1, column 3 has none.")

    choose_block(tab, 2)
    for number in [1, 2, 5] { tab.click(plot(number)) }
    expect tab.name_of(plot(5)) == "Row 2, column 3, block 2 (Slope): Alder"
    tab.click("Hand in")
    expect tab.has_text(css(".readiness"), "Handed in.")
    expect course.layouts_seen_by(ann) == [sown("ABC CBA")]
    expect course.blocks_seen_by(ann) == [in_blocks("122 112")]

    tab.click("Unmark")
    tab.click(plot(0))
    expect ground_of(tab) == "ABCCBA in .22112"
    tab.click("Back to what I handed in")
    expect ground_of(tab) == "ABCCBA in 122112"
  })
}

test "the keys mark blocks without sowing, and sow without marking" with test_tabs {
  play(() => {
    tab = editor_of(Course(), "ABC CBA")
    tab.click("Mark blocks")
    type_layout(tab, "1130a12")
    for key in ["up", "delete"] { tab.press(key) }
    expect ground_of(tab) == "ABCCBA in 1.12.."
    tab.press("ctrl+z")
    tab.click("Sow varieties")
    type_layout(tab, "2c")
    tab.press("delete")
    expect ground_of(tab) == "C.CCBA in 1112.."
  })
}

test "a number of two digits is typed as one step, and Space or Enter moves on" with test_tabs {
  play(() => {
    tab = editor_of(course_on(crowded_design()))
    tab.click("Mark blocks")
    tab.focus(plot(0))
    for key in ["1", "space", "1", "0", "enter", "3", "3", "right", "3", "2", "space"] {
      tab.press(key)
    }

    expect tab.texts(css(".plot .block-number")) == ["Block 1", "Block 10", "Block 3", "Block 32"]
    tab.press("ctrl+z")
    expect tab.texts(css(".plot .block-number")) == ["Block 1", "Block 10", "Block 3"]

    // The first digit changes nothing here, so the second begins the step.
    type_layout(tab, "12")
    tab.press("ctrl+z")
    expect tab.texts(css(".plot .block-number")) == ["Block 1", "Block 10", "Block 3"]
  })
}

test "a drag marks the plots that it crosses as one step, and a finger marks by tapping"
    with test_tabs {
  set_time_limit(120s)
  play(() => {
    tab = editor_of(Course(), "ABC CBA")
    tab.click("Mark blocks")
    tab.hover(plot(0))
    tab.pointer_down()
    tab.hover(plot(1))
    tab.pointer_up()
    tab.tap(plot(5))
    expect ground_of(tab) == "ABCCBA in 11...1"
    for _ in 0..2 { tab.click("Undo") }
    expect ground_of(tab) == "ABCCBA in ......" and tab.has_text(css(".readiness"), "Handed in.")
  })
}

test "the usual blocks can be taken, removed and undone, and none of that sows" with test_tabs {
  play(() => {
    tab = editor_of(Course())
    type_layout(tab, "ab")
    tab.click("Mark blocks")
    for (label, expected) in [
      ("Blocks along the rows", "111222"),
      ("Blocks down the columns", "122112"),
      ("Remove all blocks", "......"),
      ("Undo", "122112"),
      ("Undo", "111222"),
      ("Redo", "122112"),
    ] {
      tab.click(label)
      expect ground_of(tab) == "AB.... in {expected}"
    }
  })
}

test "lots are drawn within the blocks, which Undo and Start again keep" with test_tabs {
  play(() => {
    tab = editor_of(course_on(terraced_design()))
    for label in ["Mark blocks", "Blocks along the rows", "Sow varieties", plot(0)] {
      tab.click(label)
    }

    for _ in 0..10 {
      tab.click("Draw lots for the rest")
      field = field_of(tab)
      expect field[..3] is "ABC" | "ACB" and field.bytes[3..].sorted() == "ABC".bytes
      tab.click("Undo")
      expect ground_of(tab) == "A..... in 111222"
    }

    tab.click("Start again")
    expect ground_of(tab) == "...... in 111222"
  })
}

test "drawing lots sows nothing if the blocks are at fault, and says why" with test_tabs {
  (digits, reason) = each(
    ("111222", "Block 1 has Alder twice, in row 1, column 1 and in row 1, column 2."),
    ("122...", "Every plot needs a block, but row 2, column 1 has none."),
  )
  play(() => {
    tab = editor_of(course_on(terraced_design()))
    type_layout(tab, "aa")
    tab.click("Mark blocks")
    type_layout(tab, digits.replace(".", ""))
    tab.click("Draw lots for the rest")
    expect ground_of(tab) == "AA.... in {digits}" and tab.is_visible("No lots were drawn. {reason}")

    for label in ["Blocks along the rows", "Start again", "Draw lots for the rest"] {
      tab.click(label)
    }

    expect tab.is_enabled("Hand in") and not tab.screen().contains("No lots were drawn")
  })
}

test "a change to just the blocks outlasts a reload, and doesn't count at the lock" with test_tabs {
  play(() => {
    course = course_on(terraced_design())
    (tab, bo) = (editor_of(course, "ABC CBA in 111 222"), course.trainee("bo"))
    for label in ["Mark blocks", "Blocks down the columns"] { tab.click(label) }
    tab.reload()
    expect ground_of(tab) == "ABCCBA in 122112"
    expect tab.is_visible("These changes don't count until you hand them in.")
    expect course.blocks_seen_by(bo).is_empty() and course.blocks_seen_by(course.officer).is_empty()

    course.move_to(:locked)
    tab.reload()
    for viewer in [tab, bo.open_tab(tab.address()), course.officer.open_tab(tab.address())] {
      expect blocks_of(viewer) == "111222"
      expect not viewer.screen().lower_ascii().contains("worst case")
        and not viewer.screen().contains("of 200")
    }
  })
}

test "all 32 blocks of the largest field can be marked on a phone" with test_tabs {
  set_time_limit(3m)
  play(() => {
    course = course_on(crowded_design())
    ann = course.trainee("ann")
    tab = ann.open_tab("/trials/{course.id}")
    tab.resize(390, 800)
    tab.click("Mark blocks")

    // The tray and the field then both fit, and no plot is half under the bar at the bottom.
    tab.scroll_by(css("main"), 0.0, 300.0)
    for block in 1..=32 {
      tab.tap(css(".block-tray button:nth-child({block})"))
      for number in [2 * block - 2, 2 * block - 1] { tab.tap(plot(number)) }
    }

    expect not tab.overflows_horizontally(css("html, main"))
    for label in ["Draw lots for the rest", "Hand in"] { tab.click(label) }
    expect course.blocks_seen_by(ann) == [List<Block>.filled_by(64, number => number / 2 + 1)]
  })
}
