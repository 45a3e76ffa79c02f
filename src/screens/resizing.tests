import test_tabs { BrowserTab, css }
import server/scenarios
import ../../share/design { Design, VarietyDesign }
import ../../share/samples { sample_design }
import ../account { signed_in }
import ../designs
import ../main { play }
import ./design as design_tests { newest_design }

with scenarios

fn bonus_at(row: Int, column: Int) -> Text { "Bonus in row {row + 1}, column {column + 1}" }

fn soil_shown(tab: BrowserTab) -> List<List<Text>> {
  (rows, columns) = (side_of(tab, "Rows"), side_of(tab, "Columns"))
  expect tab.count(css(".plot input")) == rows * columns
  List.filled_by(rows, row => List.filled_by(columns, column => tab.value(bonus_at(row, column))))
}

fn side_of(tab: BrowserTab, label: Str) -> Int {
  tab.value(label).to_int() else panic("a side is a number")
}

fn three_rows() -> Design {
  Design {
    ..sample_design(),
    varieties: [
      VarietyDesign { name: "Avocet", true_yield: 9.0 },
      VarietyDesign { name: "Bunting", true_yield: 8.4 },
    ],
    soil: [[0.1, 0.2], [0.3, 0.4], [-0.5, -0.6]],
  }
}

test "a row that's cut off comes back with its bonuses, but isn't saved" with test_tabs {
  play(() => {
    officer = signed_in("admin")
    id = officer.send(Server.designs.create(three_rows()))
    tab = officer.open_tab(each("/new?like={id}", "/trials/{id}/edit"))
    for rows in ["2", "4"] { tab.type("Rows", rows) }
    expect soil_shown(tab) == [["0.1", "0.2"], ["0.3", "0.4"], ["-0.5", "-0.6"], ["0.0", "0.0"]]

    tab.type("Rows", "2")
    tab.click("Save draft")
    expect newest_design(officer) == Design { ..three_rows(), soil: [[0.1, 0.2], [0.3, 0.4]] }
  })
}
