import random { Rng }
import test_tabs { BrowserTab, css }
import server/scenarios
import ../../share/design { Design, VarietyDesign }
import ../../share/samples { sample_design }
import ../designs
import ../main { play }
import ../setup/accounts { signed_in }
import ../setup/courses { newest_design }

with scenarios

fn bonus_at(row: Int, column: Int) -> Text { "Bonus in row {row + 1}, column {column + 1}" }

fn soil_shown(tab: BrowserTab) -> List<List<Text>> {
  (rows, columns) = (side_of(tab, "Rows"), side_of(tab, "Columns"))
  expect tab.count(css(".plot input")) == rows * columns
  List.filled_by(rows, row => List.filled_by(columns, column => tab.value(bonus_at(row, column))))
}

fn side_of(tab: BrowserTab, label: Str) -> Int {
  tab.value(label).to_int() else panic("a side is a number")
}

fn three_rows() -> Design {
  Design {
    ..sample_design(),
    varieties: [
      VarietyDesign { name: "Avocet", true_yield: 9.0 },
      VarietyDesign { name: "Bunting", true_yield: 8.4 },
    ],
    soil: [[0.1, 0.2], [0.3, 0.4], [-0.5, -0.6]],
  }
}

test "a row that's cut off comes back with its bonuses, but isn't saved" with test_tabs {
  play(() => {
    officer = signed_in("admin")
    id = officer.send(Server.designs.create(three_rows()))
    tab = officer.open_tab(each("/new?like={id}", "/trials/{id}/edit"))
    for rows in ["2", "4"] { tab.type("Rows", rows) }
    expect soil_shown(tab) == [["0.1", "0.2"], ["0.3", "0.4"], ["-0.5", "-0.6"], ["0.0", "0.0"]]

    tab.type("Rows", "2")
    tab.click("Save draft")
    expect newest_design(officer) == Design { ..three_rows(), soil: [[0.1, 0.2], [0.3, 0.4]] }
  })
}

type Step = rows(Int) | columns(Int) | type_in_last_plot(Text) | fill_from_clues | fill_in_example

// Small sides keep the test quick, and make it likely that a plot comes and goes several times.
fn draw_step(edit rng: Rng) -> Step {
  match rng.below(16) {
    0..=4 => :rows(2 + rng.below(4))
    5..=9 => :columns(2 + rng.below(4))
    10..=12 => :type_in_last_plot("{rng.below(20)}.{rng.below(10)}")
    13 => :type_in_last_plot("not yet")
    14 => :fill_from_clues
    else => :fill_in_example
  }
}

// Takes these steps in a copy's form. After each, every plot has to show what it last held.
fn check_steps(steps: [Step]) {
  officer = signed_in("admin")
  tab = officer.open_tab("/new?like={officer.send(Server.designs.create(three_rows()))}")
  var last_held = plots_of(tab)
  for step in steps {
    match step {
      :rows(count) => tab.type("Rows", "{count}")
      :columns(count) => tab.type("Columns", "{count}")
      :type_in_last_plot(text) => {
        (row, column) = (side_of(tab, "Rows") - 1, side_of(tab, "Columns") - 1)
        tab.type(bonus_at(row, column), text)
        last_held[(row, column)] = text
      }
      :fill_from_clues => tab.click("Fill from the clues")
      :fill_in_example => {
        tab.click("Fill in an example")
        if tab.is_visible("Replace it") { tab.click("Replace it") }
      }
    }

    if step is :fill_from_clues | :fill_in_example { last_held = plots_of(tab) }
    for place, shown in plots_of(tab) { expect shown == (last_held.get(place) else "0.0") }
  }
}

fn plots_of(tab: BrowserTab) -> Map<(Int, Int), Text> {
  var plots = Map<(Int, Int), Text>()
  for row, bonuses in soil_shown(tab) {
    for column, bonus in bonuses { plots[(row, column)] = bonus }
  }

  plots
}

test "however the field is resized, each plot shows what it last held" with test_tabs {
  set_time_limit(120s)
  var rng = random.new(each(1..=4))
  steps = List.filled_by(30, _ => draw_step(edit rng))
  play(() => check_steps(steps))
}

test "filling forgets the plots that were cut off" with test_tabs {
  filling = each(Step.fill_from_clues, :fill_in_example)
  play(() => check_steps([:rows(5), :type_in_last_plot("0.7"), :rows(2), filling, :rows(5)]))
}

test "a plot that doesn't fit only stops the form while it's shown" with test_tabs {
  play(() => {
    officer = signed_in("admin")
    tab = officer.open_tab("/trials/{officer.send(Server.designs.create(three_rows()))}/edit")
    tab.type(bonus_at(2, 0), "99")
    for rows in ["2", "3"] { tab.type("Rows", rows) }
    tab.click("Save draft")
    expect tab.is_visible(css(".soil-help")) and newest_design(officer) == three_rows()

    tab.type("Rows", "2")
    tab.click("Save draft")
    expect newest_design(officer).soil == [[0.1, 0.2], [0.3, 0.4]]
  })
}

test "a plot that has come back outlasts a reload, and is saved" with test_tabs {
  play(() => {
    officer = signed_in("admin")
    tab = officer.open_tab("/trials/{officer.send(Server.designs.create(three_rows()))}/edit")
    tab.type(bonus_at(2, 0), "1.5")
    for rows in ["2", "3"] { tab.type("Rows", rows) }
    tab.reload()
    tab.click("Save draft")
    expect newest_design(officer).soil == [[0.1, 0.2], [0.3, 0.4], [1.5, -0.6]]
  })
}
