// An officer's screen may be on a projector. So neither a stray click, nor a tab that she left open
// before the trial was opened or handed over, may show its figures.
import test_tabs { BrowserTab, css, role }
import server/scenarios { wait }
import ../../share/samples { sample_design, telltale_design }
import ../designs
import ../main { play }
import ../setup/accounts { signed_in }
import ../setup/courses {
  Course, course_on, design_to_copy, hand, move_on, no_longer_yours, Office,
}
import ../setup/tabs { shows_a_figure }

with scenarios

test "while a trial runs, its officer's screen shows the figures only when she asks twice"
    with test_tabs {
  play(() => {
    course = Course()
    tab = course.officer.open_tab("/trials/{course.id}")
    for _ in 0..2 {
      tab.click(role(:tab, "Figures"))
      expect not tab.is_visible("9.0 t/ha")
      tab.click("Show me")
      expect tab.is_visible("9.0 t/ha")
      tab.click(role(:tab, "Trainees"))
    }
  })
}

test "no one click or address shows a running trial's figures on its officer's screen"
    with test_tabs {
  set_time_limit(120s)
  is_locked = each(false, true)
  play(() => {
    course = course_on(telltale_design())
    officer = course.officer
    _ = course.trainee("ann")
    if is_locked { course.move_to(:locked) }

    path: Text = "/trials/{course.id}"
    for label in officer.open_tab(path).texts(css("main a, main button")) {
      tab = officer.open_tab(path)
      tab.click(css("main a, main button", text: label))
      expect not shows_a_figure(tab)
      tab.close()
      if is_locked and label == "Reopen" { course.move_to(:locked) }
    }

    for address in ["/", path, "{path}/edit", "/new", "/new?like={course.id}"] {
      expect not shows_a_figure(officer.open_tab(address))
    }

    asking = officer.open_tab(path)
    asking.click(role(:tab, "Figures"))
    asking.click("Show me")
    expect shows_a_figure(asking)
  })
}

test "a stray click on Make a copy doesn't show a running trial's figures" with test_tabs {
  play(() => {
    course = Course()
    tab = course.officer.open_tab("/trials/{course.id}")
    tab.click("Make a copy")
    expect not tab.is_visible("True yield of A")
    tab.click("Show me")
    expect tab.value("True yield of A") == "9.0"
  })
}

test "going back from a trial that has just been opened doesn't show its figures" with test_tabs {
  play(() => {
    officer = signed_in("admin")
    tab = officer.open_tab("/trials/{officer.send(Server.designs.create(sample_design()))}")
    for label in ["Edit", "Save draft", "Open to trainees", "Open it"] { tab.click(label) }
    tab.back()
    expect not tab.is_visible("True yield of A")
    expect tab.is_visible("This trial has been opened, so its design can't change.")
  })
}

test "an edit form stops showing the figures when its trial is opened in another tab"
    with test_tabs {
  play(() => {
    officer = signed_in("admin")
    id = officer.send(Server.designs.create(telltale_design()))
    tab = officer.open_tab("/trials/{id}/edit")
    tab.type("Bonus in row 1, column 1", "17.7")
    other = officer.open_tab("/trials/{id}")
    for label in ["Open to trainees", "Open it"] { other.click(label) }
    wait(5s)
    expect not shows_a_figure(tab)
    expect tab.is_visible("This trial has been opened, so its design can't change.")
    expect design_to_copy(officer, id) == telltale_design()

    tab.click("Go to the trial")
    expect tab.address() == "/trials/{id}" and not shows_a_figure(tab)
  })
}

test "an edit that's overtaken by the trial's opening can still be read" with test_tabs {
  play(() => {
    officer = signed_in("admin")
    id = officer.send(Server.designs.create(sample_design()))
    tab = officer.open_tab("/trials/{id}/edit")
    tab.type("Briefing for trainees", "Mind the gate.")
    move_on(officer, id, :open)
    wait(5s)
    expect tab.screen().contains("has been opened") and tab.screen().contains("Mind the gate.")
  })
}

test "the wording that wasn't saved can still be read there, and only that" with test_tabs {
  play(() => {
    officer = signed_in("admin")
    id = officer.send(Server.designs.create(telltale_design()))
    tab = officer.open_tab("/trials/{id}/edit")
    labels = ["Title", "Crop", "Briefing for trainees"]
    for label in labels { tab.type(label, "New words") }
    tab.type("True yield of B", "17.7")
    move_on(officer, id, :open)
    wait(5s)
    expect tab.is_visible("Your last changes weren't saved")
    expect tab.texts(css("blockquote")) == labels.map(it => "{it}: New words")
  })
}

test "an edit that was saved before the opening isn't said to be lost" with test_tabs {
  play(() => {
    officer = signed_in("admin")
    tab = officer.open_tab("/trials/{officer.send(Server.designs.create(sample_design()))}/edit")
    tab.type("Title", "Top Field")
    for label in ["Save draft", "Open to trainees", "Open it"] { tab.click(label) }
    tab.back()
    expect tab.is_visible("Go to the trial") and not tab.screen().contains("weren't saved")
  })
}

type Typing = nothing | a_bonus | new_rows | a_bonus_and_reload | a_bonus_in_another_tab

fn type_in(tab: BrowserTab, typing: Typing, other: BrowserTab) {
  match typing {
    :nothing => {}
    :a_bonus => tab.type("Bonus in row 1, column 1", "17.7")
    :new_rows => {
      tab.type("True yield of A", "17.7")
      tab.click("Add a variety")
      tab.type("Rows", "3")
    }
    :a_bonus_and_reload => {
      tab.type("Bonus in row 1, column 1", "17.7")
      tab.reload()
    }
    :a_bonus_in_another_tab => other.type("Bonus in row 1, column 1", "17.7")
  }
}

test "no form that's left open shows a figure once the trial is opened, even in a notice"
    with test_tabs {
  set_time_limit(120s)
  (is_copy, typing) = (each(false, true), each(Typing.all))
  play(() => {
    officer = signed_in("admin")
    id = officer.send(Server.designs.create(telltale_design()))
    address: Text = if is_copy { "/new?like={id}" } else { "/trials/{id}/edit" }
    (tab, other) = (officer.open_tab(address), officer.open_tab(address))
    type_in(tab, typing, other)
    expect shows_a_figure(tab)
    move_on(officer, id, :open)
    wait(5s)
    expect not shows_a_figure(tab) and not shows_a_figure(other)

    tab.click("People")
    expect not shows_a_figure(tab)
    tab.back()
    expect not shows_a_figure(tab)
    tab.reload()
    expect not shows_a_figure(tab)
  })
}

test "no part of a draft's own screen shows a figure once the trial is opened" with test_tabs {
  set_time_limit(120s)
  play(() => {
    officer = signed_in("admin")
    id = officer.send(Server.designs.create(telltale_design()))
    parts = officer.open_tab("/trials/{id}").texts(role(:tab))
    tabs = parts.map(_ => officer.open_tab("/trials/{id}"))
    for i, part in parts { tabs[i].click(role(:tab, part)) }
    expect tabs.any(tab => shows_a_figure(tab))
    move_on(officer, id, :open)
    wait(5s)
    expect not tabs.any(tab => shows_a_figure(tab))
  })
}

test "no tab that's left open shows a figure once the trial is handed over, even in a notice"
    with test_tabs {
  set_time_limit(3m)
  (name, typing) = (each("olive", "admin"), each(Typing.all))
  play(() => {
    _ = Office()
    officer = signed_in(name)
    id = officer.send(Server.designs.create(telltale_design()))
    tabs = ["/trials/{id}", "/trials/{id}/edit", "/new?like={id}"].map(it => officer.open_tab(it))
    tabs[0].click(role(:tab, "Figures"))
    for form in tabs[1..] { type_in(form, typing, officer.open_tab(form.address())) }
    expect tabs.all(tab => shows_a_figure(tab))
    hand(officer, id, "pat")
    wait(5s)
    for tab in tabs {
      expect tab.is_visible(no_longer_yours) and not shows_a_figure(tab)
      tab.click("People")
      expect not shows_a_figure(tab)
      tab.back()
      expect not shows_a_figure(tab)
      tab.reload()
      expect not shows_a_figure(tab)
    }
  })
}
