import test_tabs { css, role }
import server/scenarios { becomes_true, wait }
import ../../share/samples { sown, terraced_design }
import ../main { play }
import ../setup/courses { Course, course_on }
import ../setup/tabs { field_of, plot, type_layout, why }

with scenarios

test "a trainee sows the field, is told what's uneven, and hands it in" with test_tabs {
  play(() => {
    course = Course()
    ann = course.trainee("ann")
    tab = ann.open_tab("/trials/{course.id}")
    expect tab.is_visible("6 plots still to sow.") and tab.is_disabled("Hand in")
    for number in [0, 1, 5] { tab.click(plot(number)) }
    expect tab.texts(css(".seed-tray small")) == ["3/2", "0/2", "0/2"]
    expect tab.is_visible("Alder has 1 plot too many.") and tab.is_disabled("Hand in")

    tab.click(css(".seed-tray button", showing: "Birch"))
    for number in [1, 4] { tab.click(plot(number)) }
    expect tab.name_of(plot(5)) == "Row 2, column 3 (Slope): Alder"
    tab.click("Draw lots for the rest")
    tab.click("Hand in")
    expect tab.has_text(css(".readiness"), "Handed in.")
    expect course.layouts_seen_by(ann) == [sown("ABC CBA")]
  })
}

test "the keys sow and move, each step can be undone, and unsent work outlasts a reload"
    with test_tabs {
  play(() => {
    course = Course()
    tab = course.trainee("ann").open_tab("/trials/{course.id}")
    type_layout(tab, "abh")
    for key in ["down", "c", "up", "left", "delete"] { tab.press(key) }
    expect field_of(tab) == "A....C"
    for _ in 0..2 { tab.press("ctrl+z") }
    expect field_of(tab) == "AB...."
    tab.click("Redo")
    tab.type(why, "Opposite corners.")
    tab.reload()
    expect field_of(tab) == "AB...C" and tab.value(why) == "Opposite corners."
  })
}

test "a drag sows the plots that it crosses, as one step" with test_tabs {
  play(() => {
    course = Course()
    tab = course.trainee("ann").open_tab("/trials/{course.id}")
    tab.hover(plot(0))
    tab.pointer_down()
    tab.hover(plot(1))
    tab.pointer_up()
    tab.hover(plot(2))
    expect field_of(tab) == "AA...."
    tab.click("Undo")
    expect field_of(tab) == "......"
  })
}

test "changes don't count until they're handed in, and can be dropped" with test_tabs {
  play(() => {
    course = Course()
    tab = course.trainee("ann", "ABC ABC").open_tab("/trials/{course.id}")
    type_layout(tab, "cba")
    expect tab.is_visible("These changes don't count until you hand them in.")
    tab.click("Back to what I handed in")
    expect field_of(tab) == "ABCABC" and tab.has_text(css(".readiness"), "Handed in.")
  })
}

test "reasoning counts as a change, but Undo leaves it alone" with test_tabs {
  play(() => {
    course = course_on(terraced_design())
    ann = course.trainee("ann")
    ann.send(course.handing_in("ABC CBA", reasoning: "Across the slope"))
    tab = ann.open_tab("/trials/{course.id}")
    tab.type(why, "Along the slope")
    expect tab.is_visible("These changes don't count until you hand them in.")
    expect tab.is_disabled("Undo")

    type_layout(tab, "b")
    tab.type(why, "Both terraces")
    tab.click("Undo")
    expect field_of(tab) == "ABCCBA" and tab.value(why) == "Both terraces"
    tab.type(why, "Across the slope")
    expect tab.is_visible("Handed in. You can change it until the layouts are locked.")
    tab.click("Redo")
    expect field_of(tab) == "BBCCBA" and tab.value(why) == "Across the slope"
  })
}

test "lots keep a variety that has too many plots, and give the rest to the others" with test_tabs {
  play(() => {
    course = course_on(terraced_design())
    tab = course.trainee("bo").open_tab("/trials/{course.id}")
    type_layout(tab, "aaa")
    tab.click("Draw lots for the rest")
    expect field_of(tab) is "AAABBC" | "AAABCB" | "AAACBB" | "AAABCC" | "AAACBC" | "AAACCB"
    expect tab.is_visible("Alder has 1 plot too many.")
  })
}

test "a layout is handed in, whatever the network does" with test_tabs {
  play(() => {
    course = Course()
    ann = course.trainee("ann", "ABC ABC")
    tab = ann.open_tab("/trials/{course.id}")
    type_layout(tab, "cba")
    tab.set_network(each(:lost_request(1), :lost_reply(1), :repeat(5s)))
    tab.click("Hand in")
    wait(45s)
    expect tab.has_text(css(".readiness"), "Handed in.")
    expect course.layouts_seen_by(ann) == [sown("CBA ABC")]
  })
}

test "a trainee whose layout is overtaken by the lock is told so" with test_tabs {
  play(() => {
    course = Course()
    ann = course.trainee("ann", "ABC ABC")
    tab = ann.open_tab("/trials/{course.id}")
    type_layout(tab, "cba")
    tab.set_network(:late_request(1s))
    tab.click("Hand in")
    course.move_to(:locked)
    expect becomes_true(10s, () => tab.has_text(css("body"), "this one came too late"))
    expect course.layouts_seen_by(ann) == [sown("ABC ABC")]
  })
}

test "a layout from a second device isn't replaced without a second press" with test_tabs {
  play(() => {
    course = Course()
    ann = course.trainee("ann")
    laptop = ann.open_tab("/trials/{course.id}")
    type_layout(laptop, "aabbcc")
    ann.send(course.handing_in("ABC CBA"))
    wait(3s)
    laptop.click("Hand in")
    expect laptop.has_text(css("body"), "has changed since") and field_of(laptop) == "AABBCC"
    expect course.layouts_seen_by(ann) == [sown("ABC CBA")]
    laptop.click("Hand in")
    expect course.layouts_seen_by(ann) == [sown("AAB BCC")]
  })
}

test "a trainee who is locked out half way gets their work back when the trial reopens"
    with test_tabs {
  play(() => {
    course = Course()
    tab = course.trainee("ann").open_tab("/trials/{course.id}")
    type_layout(tab, "abc")
    course.move_to(:locked)
    expect becomes_true(5s, () => tab.has_text(css("main"), "locked before you handed one in"))
    course.officer.open_tab("/trials/{course.id}").click("Reopen")
    expect becomes_true(5s, () => field_of(tab) == "ABC...")
  })
}

test "going back to what was handed in asks before it drops new reasoning" with test_tabs {
  play(() => {
    course = Course()
    tab = course.trainee("ann", "ABC ABC").open_tab("/trials/{course.id}")
    tab.type(why, "Strips are easy.")
    tab.click("Back to what I handed in")
    expect tab.value(why) == "Strips are easy."
    tab.click("Drop it")
    expect tab.value(why) == "" and tab.has_text(css(".readiness"), "Handed in.")
  })
}

test "no button loses a trainee's work unless it asks first, or Undo brings it back"
    with test_tabs {
  set_time_limit(120s)
  play(() => {
    course = Course()
    tab = course.trainee("ann", "ABC ABC").open_tab("/trials/{course.id}")
    type_layout(tab, "cba")
    tab.press("delete")
    tab.type(why, "Both ends.")
    buttons = "main button:enabled:not(.plot)"
    label = each(tab.texts(css(buttons)))
    tab.click(css(buttons, text: label))
    if tab.is_visible(role(:dialog)) { tab.press("escape") }
    if field_of(tab) != "CBA.BC" {
      tab.click(if label == "Undo" { "Redo" } else { "Undo" })
    }

    expect field_of(tab) == "CBA.BC" and tab.value(why) == "Both ends."
  })
}
