// What the reveal says of a layout's blocks.
import test_tabs { BrowserTab, css, role }
import server/scenarios
import ../../share/design { Design, VarietyDesign }
import ../../share/plan { SoilBonus }
import ../../share/samples { terraced_design }
import ../main { play }
import ../setup/courses { course_on, revealed_tab, Room }
import ../setup/tabs { blocks_of, plot }

with scenarios

// The worst case, how many draws got a pair wrong, and their average distortion.
fn with_blocks(tab: BrowserTab) -> List<Text> {
  tab.texts(css(".block-report tbody tr > :nth-child(2)"))
}

fn with_none(tab: BrowserTab) -> List<Text> {
  tab.texts(css(".block-report tbody tr > :nth-child(3)"))
}

fn method_record(tab: BrowserTab, label: Str) -> List<Text> {
  tab.click(role(:tab, "Methods"))
  row = tab.texts(css(".method b")).find(label) else return []
  tab.texts(css("tbody tr:nth-child({row + 1}) > :not(:first-child)"))
}

// The draws are seeded, so that a lesson's notes stay true from one release to the next.
test "each method has just this record on the terraced field" with test_tabs {
  play(() => {
    tab = revealed_tab(course_on(terraced_design()), "")
    for (label, count, distortion) in [
      ("Strips along the rows", 166, "1.00"),
      ("Strips down the columns", 0, "0.20"),
      ("Completely random", 103, "0.68"),
      ("Blocks along the rows", 0, "0.11"),
      ("Blocks down the columns", 104, "0.66"),
    ] {
      expect method_record(tab, label) == ["{count} of 200", "{distortion} t/ha"]
    }
  })
}

test "blocks of a trainee's own shape are judged, and come back with their layout" with test_tabs {
  play(() => {
    tab = revealed_tab(course_on(terraced_design()), "ABA CBC in 112 122")
    expect tab.texts(css(".averages b")) == ["9.10", "9.30", "9.50"]
    expect tab.is_visible("3 of 3 pairs came out in the wrong order")
    expect with_blocks(tab) == ["1.00 t/ha", "107 of 200", "0.63 t/ha"]
    expect with_none(tab) == ["1.10 t/ha", "103 of 200", "0.68 t/ha"]
    tab.click(role(:tab, "Group"))
    expect tab.texts(css("tbody td:last-child")) == ["107 of 200"]

    tab.click(role(:tab, "What if?"))
    for label in ["Strips down the columns", "Back to mine"] { tab.click(label) }
    expect tab.texts(css(".plot .stake")).join("") == "ABACBC" and blocks_of(tab) == "112122"
  })
}

test "blocks change no harvest, and each set has its own worst case and record" with test_tabs {
  play(() => {
    Room { ann, bo, cy, .. } = Room()
    for tab in [ann, bo, cy] {
      expect tab.texts(css(".averages b")) == ["9.60", "9.30", "9.00"]
      expect tab.texts(css(".verdict h2, .verdict p"))
        == ["Every pair came out in the right order", "The soil was shared out perfectly evenly."]
    }

    expect with_blocks(ann)[..2] == ["0.20 t/ha", "0 of 200"] and with_none(ann)[0] == "1.10 t/ha"
    expect with_blocks(bo)[0] == "1.10 t/ha" and with_none(bo) == with_none(ann)
    expect with_blocks(bo)[1].strip_suffix(" of 200")?.to_int() is some(85..=137)
    expect not cy.is_visible(css(".block-report"))
    expect with_none(ann)[1..] == method_record(cy, "Completely random")
  })
}

test "the same blocks are judged alike, whoever looks and however they're numbered or sown"
    with test_tabs {
  play(() => {
    Room { officer, ann, bo, cy, di } = Room()
    expect di.is_visible("3 of 3 pairs came out in the wrong order")
    expect di.has_text(css(".verdict"), "Soil alone put 1.10 t/ha")
    expect with_blocks(di) == with_blocks(bo)
    officer.type("Layout by", "di")
    expect with_blocks(officer) == with_blocks(bo)
    expect method_record(cy, "Blocks down the columns") == with_blocks(bo)[1..]
    expect method_record(cy, "Blocks along the rows") == with_blocks(ann)[1..]
  })
}

test "a field that's one block has the same worst case with it as without" with test_tabs {
  play(() => {
    design = Design {
      ..terraced_design(),
      varieties: ["Alder", "Birch", "Cedar", "Damson"].map(name => VarietyDesign {
        name,
        true_yield: 9.0,
      }),
      soil: [[0.0, 0.8], [0.6, 1.4]],
    }

    tab = revealed_tab(course_on(design), "AB CD in 11 11")
    expect with_blocks(tab)[0] == "1.40 t/ha" and with_none(tab)[0] == "1.40 t/ha"
  })
}

fn two_varieties_on(soil: List<List<SoilBonus>>) -> Design {
  varieties = [
    VarietyDesign { name: "Alder", true_yield: 9.0 },
    VarietyDesign { name: "Birch", true_yield: 8.7 },
  ]
  Design { ..terraced_design(), varieties, soil }
}

// Every layout of this field has a distortion of 0.075.
test "an average that's exactly a half is rounded upward, wherever it's shown" with test_tabs {
  play(() => {
    design = two_varieties_on([[0.3, 0.0, 0.0, 0.0], [0.0, 0.0, 0.0, 0.0]])
    tab = revealed_tab(course_on(design), "ABAB BABA in 1122 3344")
    expect with_blocks(tab)[2] == "0.08 t/ha" and with_none(tab)[2] == "0.08 t/ha"
    tab.click(role(:tab, "Methods"))
    expect tab.texts(css("tbody td:last-child")) == List.filled(6, "0.08 t/ha")
  })
}

// The two richer plots are side by side. Each variety has 32 plots, so no method averages over
// 0.01.
test "Methods sorts by the exact averages, even where they look the same" with test_tabs {
  play(() => {
    var soil: List<List<SoilBonus>> = List.filled(8, List.filled(8, 0.0))
    soil[0][3] = 0.1
    soil[0][4] = 0.1
    course = course_on(two_varieties_on(soil))
    tab = course.officer.open_tab("/trials/{course.id}")
    tab.click(role(:tab, "Methods"))
    tab.click("Show me")
    tab.click(css("th button", text: "Average distortion"))

    // Only strips down the columns always part the two, and only those along the rows never do.
    labels = tab.texts(css(".method b"))
    expect labels[0] == "Strips down the columns" and labels[4] == "Strips along the rows"
    expect tab.texts(css("tbody td:last-child"))[..4] == List.filled(4, "0.00 t/ha")
    tab.click(css("th button", text: "Average distortion"))
    expect tab.texts(css(".method b"))[4] == "Strips down the columns"
  })
}

test "the group's table sorts by the blocks' records, with no blocks last either way"
    with test_tabs {
  play(() => {
    Room { officer, bo, .. } = Room()
    bos = with_blocks(bo)[1]
    officer.click(role(:tab, "Group"))
    expect officer.texts(css("tbody .link")) == ["ann", "bo", "cy", "di"]
    for expected in [["0 of 200", bos, bos, "No blocks"], [bos, bos, "0 of 200", "No blocks"]] {
      officer.click(css("th button", text: "Wrong draws"))
      expect officer.texts(css("tbody td:last-child")) == expected
      expect officer.texts(css("tbody .link"))[3] == "cy"
    }
  })
}

test "the group's table has room for every column on a phone, a tablet or a laptop" with test_tabs {
  set_time_limit(120s)
  play(() => {
    tab = Room().di
    tab.click(role(:tab, "Group"))
    for width in [390, 768, 900, 1060, 1280] {
      tab.resize(width, 800)
      expect not tab.overflows_horizontally(css("html, main, :has(> table)"))
    }
  })
}

test "Methods has a row for a trainee's own blocks, only if she handed some in" with test_tabs {
  play(() => {
    Room { officer, ann, bo, cy, di } = Room()
    expect method_record(di, "Your blocks") == with_blocks(bo)[1..]
    expect method_record(di, "Your blocks") == method_record(di, "Blocks down the columns")

    // It stays hers while she's looking at someone else's harvest.
    ann.type("Layout by", "bo")
    expect method_record(ann, "Your blocks")[0] == "0 of 200"
    for tab in [officer, cy] {
      tab.type("Layout by", "bo")
      expect method_record(tab, "Your blocks").is_empty() and tab.count(css("tbody tr")) == 5
      tab.click(role(:tab, "What if?"))
      expect not tab.is_visible("Draw again within your blocks") and blocks_of(tab) == "......"
    }
  })
}

test "What if? shows her blocks only while the layout that she's trying fits them" with test_tabs {
  play(() => {
    tab = revealed_tab(course_on(terraced_design()), "ABC CBA in 111 222")
    tab.click(role(:tab, "What if?"))
    for number in [0, 1] { tab.click(plot(number)) }
    expect tab.texts(css(".plot .stake")).join("") == "BACCBA" and blocks_of(tab) == "111222"
    for target in ["Back to mine", plot(0), plot(3)] { tab.click(target) }
    expect blocks_of(tab) == "......" and tab.count(css(".block-outline")) == 0

    var drawn = Set<List<Text>>()
    for _ in 0..6 {
      tab.click("Draw again within your blocks")
      expect blocks_of(tab) == "111222"
      drawn.add(tab.texts(css(".plot .stake")))
    }

    expect drawn.size > 1
  })
}
