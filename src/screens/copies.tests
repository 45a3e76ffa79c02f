// What becomes of an unsaved copy of a trial, when that trial goes.
import calls { Edit }
import test_tabs { BrowserTab, css }
import server/scenarios { wait }
import ../../share/design { Design }
import ../../share/samples { terraced_design }
import ../../share/stage { Stage }
import ../designs
import ../main { play }
import ../setup/accounts { outlast_the_session, sign_in_by_form, signed_in }
import ../setup/courses { hand, newest_design, no_longer_yours, Office }
import ../setup/tabs { fields_of, shows_a_figure, work_on }

with scenarios

fn corrected() -> Design {
  var design = Design { ..terraced_design(), title: "Corrected copy" }
  design.varieties[0].true_yield = 17.7
  design.soil[0][0] = 0.7
  design
}

fn correct_a_copy(office: Office) -> BrowserTab {
  tab = office.olive.open_tab("/trials/{office.id}")
  for label in ["Make a copy", "Show me"] { tab.click(label) }
  tab.type("Title", "Corrected copy")
  tab.type("True yield of A", "17.7")
  tab.type("Bonus in row 1, column 1", "0.7")
  tab
}

fn delete_in(tab: BrowserTab) {
  for label in ["Delete", "Delete it"] { tab.click(label) }
  wait(3s)
}

fn offered(tab: BrowserTab) -> List<Text> { tab.texts(css(".unsaved-copy b")) }

test "a copy's form stays when its trial is deleted in another tab, and can be saved"
    with test_tabs {
  play(() => {
    office = Office(design: terraced_design())
    tab = correct_a_copy(office)
    left = fields_of(tab)
    delete_in(office.olive.open_tab("/trials/{office.id}"))
    expect fields_of(tab) == left
    tab.reload()
    expect fields_of(tab) == left

    for label in ["Save draft", "Trials"] { tab.click(label) }
    expect tab.texts(css(".trial-card h2, .trial-card .badge")) == ["Corrected copy", "Draft"]
    expect newest_design(office.olive) == corrected() and offered(tab).is_empty()
  })
}

test "her list offers a copy that she left before deleting its trial, until she saves or cancels it"
    with test_tabs {
  ending = each("Save draft", "Cancel")
  play(() => {
    office = Office(design: terraced_design())
    tab = correct_a_copy(office)
    left = fields_of(tab)
    tab.back()
    delete_in(tab)
    expect offered(tab) == ["Corrected copy"] and not shows_a_figure(tab, terraced_design())
    tab.click("Carry on with Corrected copy")
    expect fields_of(tab) == left

    for label in [ending, "Trials"] { tab.click(label) }
    expect offered(tab).is_empty() and tab.is_visible("No trials yet") == (ending == "Cancel")
    tab.visit("/new?like={office.id}")
    expect tab.is_visible("That trial has been deleted, or you haven't joined it.")
  })
}

test "an unsaved copy goes if she signs out or a colleague signs in, and not if her session just ends"
    with test_tabs {
  set_time_limit(3m)
  (next, is_form_open) = (each("sign out", "pat", "olive"), each(false, true))
  play(() => {
    office = Office(design: terraced_design())
    (form, tab) = (correct_a_copy(office), office.olive.open_tab("/trials/{office.id}"))
    if not is_form_open { form.close() }
    delete_in(tab)
    if next == "sign out" { tab.click("Sign out") } else { outlast_the_session() }
    if next == "pat" {
      sign_in_by_form(tab, "pat", "a-password")
      wait(2s)
      expect offered(tab).is_empty()
      outlast_the_session()
    }

    sign_in_by_form(tab, "olive", "a-password")
    wait(2s)
    if next == "olive" {
      expect offered(tab) == ["Corrected copy"]
    } else {
      expect offered(tab).is_empty() and tab.stored_keys(:unsent).is_empty()
    }
  })
}

test "a copy isn't offered or shown while a colleague has its trial" with test_tabs {
  name = each("olive", "admin")
  play(() => {
    office = Office(design: terraced_design())
    if name == "admin" { hand(office.olive, office.id, "admin") }
    officer = signed_in(name)
    tab = correct_a_copy(Office { ..office, olive: officer })
    (left, list) = (fields_of(tab), officer.open_tab("/"))
    hand(officer, office.id, "pat")
    wait(3s)
    expect offered(list).is_empty() and not list.screen().contains(no_longer_yours)
    for _ in 0..2 {
      expect tab.is_visible(no_longer_yours) and not shows_a_figure(tab, terraced_design())
      expect not tab.is_visible("Save draft")
      tab.reload()
    }

    hand(office.pat, office.id, name)
    tab.reload()
    tab.click("Show me")
    expect fields_of(tab) == left
  })
}

test "deleting a trial doesn't lift the curtain from a copy of it" with test_tabs {
  play(() => {
    office = Office(design: terraced_design())
    tab = correct_a_copy(office)
    left = fields_of(tab)
    tab.reload()
    delete_in(office.olive.open_tab("/trials/{office.id}"))
    expect not shows_a_figure(tab, terraced_design())
    tab.click("Show me")
    expect fields_of(tab) == left
  })
}

test "a new design isn't offered as a copy, and nor is one whose trial is still there"
    with test_tabs {
  play(() => {
    tab = correct_a_copy(Office(design: terraced_design()))
    for label in ["Trials", "New trial", "Fill in an example", "Trials"] { tab.click(label) }
    expect offered(tab).is_empty()
  })
}

test "canceling a copy in one tab doesn't lose the changes in another" with test_tabs {
  play(() => {
    office = Office(design: terraced_design())
    tab = correct_a_copy(office)
    (left, other) = (fields_of(tab), office.olive.open_tab("/trials/{office.id}"))
    delete_in(other)
    for label in ["Carry on with Corrected copy", "Cancel"] { other.click(label) }
    expect offered(other) == ["Corrected copy"]
    tab.reload()
    expect fields_of(tab) == left
  })
}

test "a copy of a draft follows its edits until she changes it, and no further" with test_tabs {
  play(() => {
    Office { olive, id, .. } = Office(stage: :draft, design: terraced_design())
    tab = olive.open_tab("/new?like={id}")
    barley = Design { ..terraced_design(), crop: "Barley" }
    _ = olive.send(Server.designs.update(id, Edit.of(terraced_design(), barley)))
    wait(3s)
    tab.type("Title", "Corrected copy")
    _ = olive.send(Server.designs.update(id, Edit.of(barley, corrected())))
    wait(3s)
    delete_in(olive.open_tab("/trials/{id}"))
    tab.reload()
    tab.click("Save draft")
    expect newest_design(olive) == Design { ..barley, title: "Corrected copy" }
  })
}

test "a copy that was begun before originals were kept can still be saved" with test_tabs {
  play(() => {
    office = Office(design: terraced_design())
    tab = correct_a_copy(office)
    tab.back()
    tab.store(:unsent, "originals", none)
    delete_in(tab)
    for label in ["Carry on with Corrected copy", "Continue here", "Save draft"] {
      tab.click(label)
    }

    expect newest_design(office.olive) == corrected()
  })
}

type Change = nothing | a_bonus | every_control
type Whereabouts = at_the_form | elsewhere | tab_closed

test "whatever she has done to a copy, and wherever she is, deleting its trial loses none of it"
    with test_tabs {
  set_time_limit(5m)
  stage = each(Stage.draft, :locked)
  (change, whereabouts) = (each(Change.all), each(Whereabouts.all))
  play(() => {
    Office { olive, id, .. } = Office(stage: stage, design: terraced_design())
    var tab = olive.open_tab("/new?like={id}")
    if stage is :locked { tab.click("Show me") }
    match change {
      :nothing => {}
      :a_bonus => tab.type("Bonus in row 1, column 1", "0.7")
      :every_control => work_on(tab)
    }

    (left, title) = (fields_of(tab), tab.value("Title"))
    if whereabouts is :elsewhere { tab.click("People") }
    if whereabouts is :tab_closed { tab.close() }
    delete_in(olive.open_tab("/trials/{id}"))
    if whereabouts is :tab_closed { tab = olive.open_tab("/") }
    if whereabouts is not :at_the_form {
      tab.click("Trials")
      expect offered(tab) == [title] and not shows_a_figure(tab, terraced_design())
      tab.click("Carry on with {title}")
    }

    expect fields_of(tab) == left
    tab.reload()
    expect fields_of(tab) == left
  })
}
