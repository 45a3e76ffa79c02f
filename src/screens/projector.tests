// A tab that an officer has left open may be on the projector when she opens the trial elsewhere.
import test_tabs { BrowserTab, css, role }
import server/scenarios { wait }
import ../../share/design { Design }
import ../../share/samples { sample_design }
import ../designs
import ../main { play }
import ../setup/accounts { signed_in }
import ../setup/courses { hand, move_on, no_longer_yours, Office }

with scenarios

// Any bonus, true yield or harvest of this design has one of `telltales` in it, as has the bonus
// that the tests type.
fn telltale_design() -> Design {
  var design = Design { ..sample_design(), soil: List.filled(2, List.filled(3, 13.3)) }
  for edit variety in design.varieties { variety.true_yield = 42.4 }
  design
}

const telltales = ["13.3", "42.4", "55.7", "17.7"]

fn shows_a_figure(tab: BrowserTab) -> Bool { telltales.any(it => tab.screen().contains(it)) }

test "an edit form stops showing the figures when its trial is opened in another tab"
    with test_tabs {
  play(() => {
    officer = signed_in("admin")
    id = officer.send(Server.designs.create(telltale_design()))
    tab = officer.open_tab("/trials/{id}/edit")
    tab.type("Bonus in row 1, column 1", "17.7")
    other = officer.open_tab("/trials/{id}")
    for label in ["Open to trainees", "Open it"] { other.click(label) }
    wait(5s)
    expect not shows_a_figure(tab)
    expect tab.is_visible("This trial has been opened, so its design can't change.")
    expect officer.send(Server.designs.starting_point(id))?.design == telltale_design()

    tab.click("Go to the trial")
    expect tab.address() == "/trials/{id}" and not shows_a_figure(tab)
  })
}

test "the wording that wasn't saved can still be read there, and only that" with test_tabs {
  play(() => {
    officer = signed_in("admin")
    id = officer.send(Server.designs.create(telltale_design()))
    tab = officer.open_tab("/trials/{id}/edit")
    labels = ["Title", "Crop", "Briefing for trainees"]
    for label in labels { tab.type(label, "New words") }
    tab.type("True yield of B", "17.7")
    move_on(officer, id, :open)
    wait(5s)
    expect tab.is_visible("Your last changes weren't saved")
    expect tab.texts(css("blockquote")) == labels.map(it => "{it}: New words")
  })
}

test "an edit that was saved before the opening isn't said to be lost" with test_tabs {
  play(() => {
    officer = signed_in("admin")
    tab = officer.open_tab("/trials/{officer.send(Server.designs.create(sample_design()))}/edit")
    tab.type("Title", "Top Field")
    for label in ["Save draft", "Open to trainees", "Open it"] { tab.click(label) }
    tab.back()
    expect tab.is_visible("Go to the trial") and not tab.screen().contains("weren't saved")
  })
}

type Typing = nothing | a_bonus | new_rows | a_bonus_and_reload | a_bonus_in_another_tab

fn type_in(tab: BrowserTab, typing: Typing, other: BrowserTab) {
  match typing {
    :nothing => {}
    :a_bonus => tab.type("Bonus in row 1, column 1", "17.7")
    :new_rows => {
      tab.type("True yield of A", "17.7")
      tab.click("Add a variety")
      tab.type("Rows", "3")
    }
    :a_bonus_and_reload => {
      tab.type("Bonus in row 1, column 1", "17.7")
      tab.reload()
    }
    :a_bonus_in_another_tab => other.type("Bonus in row 1, column 1", "17.7")
  }
}

test "no form that's left open shows a figure once the trial is opened, even in a notice"
    with test_tabs {
  set_time_limit(120s)
  (is_copy, typing) = (each(false, true), each(Typing.all))
  play(() => {
    officer = signed_in("admin")
    id = officer.send(Server.designs.create(telltale_design()))
    address: Text = if is_copy { "/new?like={id}" } else { "/trials/{id}/edit" }
    (tab, other) = (officer.open_tab(address), officer.open_tab(address))
    type_in(tab, typing, other)
    expect shows_a_figure(tab)
    move_on(officer, id, :open)
    wait(5s)
    expect not shows_a_figure(tab) and not shows_a_figure(other)

    tab.click("People")
    expect not shows_a_figure(tab)
    tab.back()
    expect not shows_a_figure(tab)
    tab.reload()
    expect not shows_a_figure(tab)
  })
}

test "no part of a draft's own screen shows a figure once the trial is opened" with test_tabs {
  set_time_limit(120s)
  play(() => {
    officer = signed_in("admin")
    id = officer.send(Server.designs.create(telltale_design()))
    parts = officer.open_tab("/trials/{id}").texts(role(:tab))
    tabs = parts.map(_ => officer.open_tab("/trials/{id}"))
    for i, part in parts { tabs[i].click(role(:tab, part)) }
    expect tabs.any(tab => shows_a_figure(tab))
    move_on(officer, id, :open)
    wait(5s)
    expect not tabs.any(tab => shows_a_figure(tab))
  })
}

test "no tab that's left open shows a figure once the trial is handed over, even in a notice"
    with test_tabs {
  set_time_limit(3m)
  (name, typing) = (each("olive", "admin"), each(Typing.all))
  play(() => {
    _ = Office()
    officer = signed_in(name)
    id = officer.send(Server.designs.create(telltale_design()))
    tabs = ["/trials/{id}", "/trials/{id}/edit", "/new?like={id}"].map(it => officer.open_tab(it))
    tabs[0].click(role(:tab, "Figures"))
    for form in tabs[1..] { type_in(form, typing, officer.open_tab(form.address())) }
    expect tabs.all(tab => shows_a_figure(tab))
    hand(officer, id, "pat")
    wait(5s)
    for tab in tabs {
      expect tab.is_visible(no_longer_yours) and not shows_a_figure(tab)
      tab.click("People")
      expect not shows_a_figure(tab)
      tab.back()
      expect not shows_a_figure(tab)
      tab.reload()
      expect not shows_a_figure(tab)
    }
  })
}
