// What becomes of an unsaved copy of a trial, when that trial goes.
import test_tabs { BrowserTab, css }
import server/scenarios { wait }
import ../../share/design { Design }
import ../../share/samples { terraced_design }
import ../../share/stage { Stage }
import ../handover { Office }
import ../main { play }
import ./design as design_tests { fields_of, newest_design, work_on }

with scenarios

fn terraces() -> Design { Design { ..terraced_design(), title: "Terraces" } }

fn corrected() -> Design {
  var design = Design { ..terraces(), title: "Corrected copy" }
  design.varieties[0].true_yield = 17.7
  design.soil[0][0] = 0.7
  design
}

fn correct_a_copy(office: Office) -> BrowserTab {
  tab = office.olive.open_tab("/trials/{office.id}")
  for label in ["Make a copy", "Show me"] { tab.click(label) }
  tab.type("Title", "Corrected copy")
  tab.type("True yield of A", "17.7")
  tab.type("Bonus in row 1, column 1", "0.7")
  tab
}

fn delete_in(tab: BrowserTab) {
  for label in ["Delete", "Delete it"] { tab.click(label) }
  wait(3s)
}

fn offered(tab: BrowserTab) -> List<Text> { tab.texts(css(".unsaved-copies li b")) }

fn shows_a_figure(tab: BrowserTab) -> Bool {
  ["17.7", "9.0", "8.7", "8.4", "0.7", "1.1"].any(it => tab.screen().contains(it))
}

test "a copy's form stays when its trial is deleted in another tab, and can be saved"
    with test_tabs {
  play(() => {
    office = Office(design: terraces())
    tab = correct_a_copy(office)
    left = fields_of(tab)
    delete_in(office.olive.open_tab("/trials/{office.id}"))
    expect fields_of(tab) == left
    tab.reload()
    expect fields_of(tab) == left

    for label in ["Save draft", "Trials"] { tab.click(label) }
    expect tab.texts(css(".trial-card h2, .trial-card .badge")) == ["Corrected copy", "Draft"]
    expect newest_design(office.olive) == corrected() and offered(tab).is_empty()
  })
}

test "her list offers a copy that she left before deleting its trial, until she saves or cancels it"
    with test_tabs {
  ending = each("Save draft", "Cancel")
  play(() => {
    office = Office(design: terraces())
    tab = correct_a_copy(office)
    left = fields_of(tab)
    tab.back()
    delete_in(tab)
    expect offered(tab) == ["Corrected copy"] and not shows_a_figure(tab)
    tab.click("Carry on with Corrected copy")
    expect fields_of(tab) == left

    for label in [ending, "Trials"] { tab.click(label) }
    expect offered(tab).is_empty() and tab.is_visible("No trials yet") == (ending == "Cancel")
    tab.visit("/new?like={office.id}")
    expect tab.is_visible("That trial has been deleted, or you haven't joined it.")
  })
}

type Change = nothing | a_bonus | every_control
type Whereabouts = at_the_form | elsewhere | tab_closed

test "whatever she has done to a copy, and wherever she is, deleting its trial loses none of it"
    with test_tabs {
  set_time_limit(5m)
  stage = each(Stage.draft, :locked)
  (change, whereabouts) = (each(Change.all), each(Whereabouts.all))
  play(() => {
    Office { olive, id, .. } = Office(stage: stage, design: terraces())
    var tab = olive.open_tab("/new?like={id}")
    if stage is :locked { tab.click("Show me") }
    match change {
      :nothing => {}
      :a_bonus => tab.type("Bonus in row 1, column 1", "0.7")
      :every_control => work_on(tab)
    }

    (left, title) = (fields_of(tab), tab.value("Title"))
    if whereabouts is :elsewhere { tab.click("People") }
    if whereabouts is :tab_closed { tab.close() }
    delete_in(olive.open_tab("/trials/{id}"))
    if whereabouts is :tab_closed { tab = olive.open_tab("/") }
    if whereabouts is not :at_the_form {
      tab.click("Trials")
      expect offered(tab) == [title] and not shows_a_figure(tab)
      tab.click("Carry on with {title}")
    }

    expect fields_of(tab) == left
    tab.reload()
    expect fields_of(tab) == left
  })
}
