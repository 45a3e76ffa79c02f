// What the reveal says of a layout's blocks.
import test_tabs { BrowserTab, css, role }
import server/scenarios
import ../../share/design { Design, VarietyDesign }
import ../../share/samples { terraced_design }
import ../main { play }
import ../taking_part { Course }
import ./clues { course_on }
import ./reveal { revealed_tab }

with scenarios

// A revealed trial, as each of its people sees it. Di has Bo's blocks, under other numbers.
data Room { officer: BrowserTab, ann: BrowserTab, bo: BrowserTab, cy: BrowserTab, di: BrowserTab }

fn Room.new() -> Room {
  course = course_on(terraced_design())
  ann = course.trainee("ann", "ABC CBA in 111 222")
  bo = course.trainee("bo", "ABC CBA in 122 112")
  di = course.trainee("di", "AAB BCC in 211 221")
  cy = revealed_tab(course, "ABC CBA")
  address = cy.address()
  Room {
    officer: course.olga.open_tab(address),
    ann: ann.open_tab(address),
    bo: bo.open_tab(address),
    cy,
    di: di.open_tab(address),
  }
}

// The worst case, how many draws got a pair wrong, and their average distortion.
fn with_blocks(tab: BrowserTab) -> List<Text> {
  tab.texts(css(".block-report tbody tr > :nth-child(2)"))
}

fn with_none(tab: BrowserTab) -> List<Text> {
  tab.texts(css(".block-report tbody tr > :nth-child(3)"))
}

fn method_record(tab: BrowserTab, label: Str) -> List<Text> {
  tab.click(role(:tab, "Methods"))
  row = tab.texts(css(".method b")).find(label) else return []
  tab.texts(css("tbody tr:nth-child({row + 1}) > :not(:first-child)"))
}

test "blocks change no harvest, and each set has its own worst case and record" with test_tabs {
  play(() => {
    Room { ann, bo, cy, .. } = Room()
    for tab in [ann, bo, cy] {
      expect tab.texts(css(".averages b")) == ["9.60", "9.30", "9.00"]
      expect tab.texts(css(".verdict h2, .verdict p"))
        == ["Every pair came out in the right order", "The soil was shared out perfectly evenly."]
    }

    expect with_blocks(ann)[..2] == ["0.20 t/ha", "0 of 200"] and with_none(ann)[0] == "1.10 t/ha"
    expect with_blocks(bo)[0] == "1.10 t/ha" and with_none(bo) == with_none(ann)
    expect with_blocks(bo)[1].strip_suffix(" of 200")?.to_int() is some(85..=137)
    expect not cy.is_visible(css(".block-report"))
    expect with_none(ann)[1..] == method_record(cy, "Completely random")
  })
}

test "the same blocks are judged alike, whoever looks and however they're numbered or sown"
    with test_tabs {
  play(() => {
    Room { officer, ann, bo, cy, di } = Room()
    expect di.is_visible("3 of 3 pairs came out in the wrong order")
    expect di.has_text(css(".verdict"), "Soil alone put 1.10 t/ha")
    expect with_blocks(di) == with_blocks(bo)
    officer.type("Layout by", "di")
    expect with_blocks(officer) == with_blocks(bo)
    expect method_record(cy, "Blocks down the columns") == with_blocks(bo)[1..]
    expect method_record(cy, "Blocks along the rows") == with_blocks(ann)[1..]
  })
}

test "a field that's one block has the same worst case with it as without" with test_tabs {
  play(() => {
    design = Design {
      ..terraced_design(),
      varieties: ["Alder", "Birch", "Cedar", "Damson"].map(name => VarietyDesign {
        name,
        true_yield: 9.0,
      }),
      soil: [[0.0, 0.8], [0.6, 1.4]],
    }

    tab = revealed_tab(course_on(design), "AB CD in 11 11")
    expect with_blocks(tab)[0] == "1.40 t/ha" and with_none(tab)[0] == "1.40 t/ha"
  })
}
