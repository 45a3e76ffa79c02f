import test_tabs { BrowserTab, css, role }
import server/scenarios
import ../../share/design { Design, VarietyDesign }
import ../../share/samples { sample_design }
import ../main { play }
import ../setup/courses { course_on }

with scenarios

// Reveals a trial in which each trainee is named after the layout that they handed in.
fn revealed_with(design: Design, layouts: [Str]) -> BrowserTab {
  course = course_on(design)
  for letters in layouts { _ = course.trainee(letters, letters) }
  course.lock_and_reveal()
  course.officer.open_tab("/trials/{course.id}")
}

test "the group's table tells a fair layout from a dead heat, and from a lucky one" with test_tabs {
  play(() => {
    design = Design {
      ..sample_design(),
      varieties: [
        VarietyDesign { name: "Avocet", true_yield: 9.0 },
        VarietyDesign { name: "Bunting", true_yield: 8.4 },
      ],
      soil: [[0.0, 0.8], [0.6, 1.4]],
    }

    tab = revealed_with(design, ["BABA", "ABAB", "AABB", "ABBA"])
    tab.click(role(:tab, "Group"))
    expect tab.is_visible("1 of 4 layouts put a pair in the wrong order")
    expect tab.texts(css("tbody tr")) == [
      "ABBA 0.00 t/ha 0 No blocks",
      "AABB 0.60 t/ha 0 Dead heat between Avocet and Bunting No blocks",
      "ABAB 0.80 t/ha 1 Bunting over Avocet No blocks",
      "BABA 0.80 t/ha 0 Lucky No blocks",
    ]
  })
}

test "each row of the group's table has every fault that its own harvest shows" with test_tabs {
  set_time_limit(120s)

  // Each variety is truly 0.5 better than the next, and each column is 0.5 richer than the last. So
  // these layouts have from no dead heats to three, with and without a wrong pair or luck.
  var design = Design { ..sample_design(), soil: List.filled(2, [0.0, 0.5, 1.0]) }
  design.varieties[2].true_yield = 8.0
  layouts = ["ABCABC", "ABCCBA", "CBACBA", "ABCACB", "ABCBAC", "ACBACB", "BACBAC", "CABCAB"]
  play(() => {
    tab = revealed_with(design, layouts)
    for letters in layouts {
      tab.click(role(:tab, "Group"))
      row = tab.texts(css("tbody tr", showing: letters)).join("")
      tab.click(role(:button, letters))
      expect row.contains("Lucky") == tab.has_text(css(".verdict"), "had some luck")
      for (better, worse) in [("Alder", "Birch"), ("Alder", "Cedar"), ("Birch", "Cedar")] {
        expect row.contains("{worse} over {better}")
          == tab.has_text(css(".pairs"), "{worse} beat {better}")
        expect row.contains("Dead heat between {better} and {worse}")
          == tab.has_text(css(".pairs"), "{worse} and {better} ran a dead heat")
      }
    }
  })
}
