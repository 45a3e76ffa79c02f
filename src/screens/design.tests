import test_tabs { BrowserTab, css, role }
import server/scenarios { TestClient, wait }
import ../../share/design { Design }
import ../../share/samples { sample_design, terraced_design }
import ../designs
import ../main { play }
import ../setup/accounts { joined, sign_in_by_form, signed_in }
import ../setup/courses { Course, design_to_copy, newest_design, Office }
import ../setup/tabs { fields_of, work_on }

with scenarios

fn type_sample_design(tab: BrowserTab) {
  tab.type("Title", "Long Acre")
  tab.type("Crop", "Winter wheat")
  tab.type("Briefing for trainees", "Mind the slope.")
  for (letter, name, true_yield) in [
    ("A", "Alder", "9"), ("B", "Birch", "8.5"), ("C", "Cedar", "7.0"), ("D", "Damson", "6"),
  ] {
    tab.type("Name of {letter}", name)
    tab.type("True yield of {letter}", true_yield)
  }

  tab.click("Add a clue")
  tab.type("Clue 1", "Slope")
  tab.type("Place of clue 1", "east edge")
  for plot, bonus in ["-1", "0", "0.8", "-0.6", "0.2", "1"] {
    tab.type("Bonus in row {plot / 3 + 1}, column {plot % 3 + 1}", bonus)
  }

  tab.type("Rows", "2")
  tab.type("Columns", "3")
}

test "an officer designs a trial, is told what doesn't work, and opens it" with test_tabs {
  play(() => {
    officer = signed_in("admin")
    tab = officer.open_tab("/")
    tab.click("New trial")
    type_sample_design(tab)
    tab.click("Save draft")
    expect tab.texts(css(".form-error")) == ["6 plots can't be shared equally among 4 varieties."]

    tab.click("Remove variety D")
    expect tab.is_visible("Each gets 2 of the 6 plots.")
    tab.click("Save draft")
    expect newest_design(officer) == sample_design()
    tab.click("Open to trainees")
    tab.click("Open it")
    expect tab.is_visible("Trainees join with this code") and not tab.is_visible("Edit")
  })
}

test "an officer saves the example, and then widens its field and refills the soil" with test_tabs {
  play(() => {
    officer = signed_in("admin")
    tab = officer.open_tab("/new")
    tab.click("Fill in an example")
    tab.click("Save draft")
    tab.click("Edit")
    tab.type("Columns", "8")
    expect tab.value("Bonus in row 4, column 8") == "0.0"
    tab.click("Fill from the clues")
    tab.click("Save draft")
    soil = newest_design(officer).soil
    expect soil[0][0] < 0 and soil[0][7] > 0
  })
}

test "a figure that's out of range is explained, and nothing is saved" with test_tabs {
  play(() => {
    tab = signed_in("admin").open_tab("/new")
    tab.click("Fill in an example")
    tab.type("True yield of B", "0")
    tab.click("Save draft")
    expect tab.is_visible("Enter a yield from 0.1 to 99.9.") and tab.address() == "/new"

    tab.type("True yield of B", "9")
    expect not tab.is_visible(css(".soil-help"))
    tab.type("Bonus in row 2, column 2", each("99", "0.25", ""))
    tab.click("Save draft")
    expect tab.is_visible(css(".soil-help")) and tab.address() == "/new"
  })
}

test "an officer copies a trial for another group" with test_tabs {
  play(() => {
    course = Course()
    tab = course.officer.open_tab("/trials/{course.id}")
    tab.click("Make a copy")
    tab.click("Show me")
    tab.type("Title", "Spring group")
    tab.click("Save draft")
    expect newest_design(course.officer) == Design { ..sample_design(), title: "Spring group" }
    expect design_to_copy(course.officer, course.id) == sample_design()
  })
}

test "a trainee isn't offered the form, and can't get the figures by copying a trial"
    with test_tabs {
  play(() => {
    course = Course()
    tab = course.trainee("ann").open_tab("/")
    expect not tab.is_visible("New trial")
    tab.visit("/new?like={course.id}")
    expect tab.is_visible("Only a trials officer can design a trial.")
    expect signed_in("admin").send(Server.designs.starting_point(course.id)) fails e
      and e.kind is :forbidden
  })
}

test "whoever may not design or copy a trial is told why, and can't tell what exists"
    with test_tabs {
  play(() => {
    Office { olive, pat, id, .. } = Office(design: terraced_design())
    (draft_id, admin) = (olive.send(Server.designs.create(terraced_design())), signed_in("admin"))
    expect joined("ann").open_tab("/new").texts(css("h1"))
      == ["Only a trials officer can design a trial."]

    unknown = "That trial has been deleted, or you haven't joined it."
    for like in [id, draft_id, "none"] {
      expect pat.open_tab("/new?like={like}").texts(css("h1")) == [unknown]
    }

    expect admin.open_tab("/new?like={draft_id}").texts(css("h1")) == [unknown]
    expect admin.open_tab("/new?like={id}").texts(css("h1"))
      == ["Only this trial's officer can do that."]
  })
}

test "a design that hasn't been saved outlasts a reload" with test_tabs {
  play(() => {
    officer = signed_in("admin")
    tab = officer.open_tab("/new")
    type_sample_design(tab)
    tab.click("Remove variety D")
    tab.reload()
    expect tab.value("Title") == "Long Acre"
    tab.click("Save draft")
    expect newest_design(officer) == sample_design()
  })
}

// Each way to come by the form: for a new trial, for a copy, and for editing a draft.
fn each_form(officer: TestClient) -> Text {
  id = officer.send(Server.designs.create(sample_design()))
  each("/new", "/new?like={id}", "/trials/{id}/edit")
}

type Interruption = reload | back | closed_tab

test "every design form comes back just as it was left" with test_tabs {
  set_time_limit(120s)
  interruption = each(Interruption.all)
  play(() => {
    officer = signed_in("admin")
    address = each_form(officer)
    var tab = officer.open_tab(address)
    work_on(tab)
    left = fields_of(tab)
    match interruption {
      :reload => tab.reload()
      :back => {
        tab.click("People")
        tab.back()
      }
      :closed_tab => {
        tab.close()
        tab = officer.open_tab(address)
      }
    }

    wait(2s)
    expect fields_of(tab) == left
  })
}

test "a design doesn't come back after Cancel or a sign-out" with test_tabs {
  set_time_limit(120s)
  label = each("Cancel", "Sign out")
  play(() => {
    officer = signed_in("admin")
    address = each_form(officer)
    tab = officer.open_tab(address)
    untouched = fields_of(tab)
    work_on(tab)
    tab.set_allowed(:dialogs, true)
    tab.click(label)
    tab.visit(address)
    if label == "Sign out" { sign_in_by_form(tab, "admin", "a-password") }
    expect fields_of(tab) == untouched and not tab.screen().contains("Top Field")
  })
}

test "a design that has been saved isn't offered again as a new one" with test_tabs {
  play(() => {
    tab = signed_in("admin").open_tab("/new")
    untouched = tab.screen()
    for label in ["Fill in an example", "Save draft", "Trials", "New trial"] { tab.click(label) }
    expect tab.screen() == untouched
  })
}

test "the example asks before it replaces an officer's own design" with test_tabs {
  play(() => {
    tab = signed_in("admin").open_tab("/new")
    tab.type("Title", "Top Field")
    if each(false, true) { tab.reload() }
    tab.click("Fill in an example")
    expect tab.value("Title") == "Top Field"
    tab.click("Replace it")
    expect tab.value("Title") == "Long Acre"
  })
}

test "no button loses an officer's work unless it asks first, or says what it drops"
    with test_tabs {
  set_time_limit(120s)
  play(() => {
    officer = signed_in("admin")
    tab = officer.open_tab(each_form(officer))
    work_on(tab)
    typed = fields_of(tab)
    says_what_it_drops: List<Text> = ["Cancel", "Fill from the clues"]
    buttons = "main button:not(.primary, [aria-label^=Remove])"
    for label in tab.texts(css(buttons)).filter(it => not says_what_it_drops.has(it)) {
      tab.click(css(buttons, text: label))
      if tab.is_visible(role(:dialog)) { tab.press("escape") }
      now = fields_of(tab)
      expect typed.all(line => now.has(line))
    }
  })
}
