import test_tabs { BrowserTab, css, role }
import server/scenarios
import ../../share/design { Design, VarietyDesign }
import ../../share/samples { sample_design }
import ../account { signed_in }
import ../main { play }
import ../running { opened_trial }
import ../taking_part { Course }

with scenarios

// Reveals a trial in which each trainee is named after the layout that they handed in.
fn revealed_with(design: Design, layouts: [Str]) -> BrowserTab {
  officer = signed_in("admin")
  course = Course { id: opened_trial(officer, design), olga: officer }
  for letters in layouts { _ = course.trainee(letters, letters) }
  course.move_to(:locked)
  course.move_to(:revealed)
  officer.open_tab("/trials/{course.id}")
}

test "the group's table tells a fair layout from a dead heat, and from a lucky one" with test_tabs {
  play(() => {
    design = Design {
      ..sample_design(),
      varieties: [
        VarietyDesign { name: "Avocet", true_yield: 9.0 },
        VarietyDesign { name: "Bunting", true_yield: 8.4 },
      ],
      soil: [[0.0, 0.8], [0.6, 1.4]],
    }

    tab = revealed_with(design, ["BABA", "ABAB", "AABB", "ABBA"])
    tab.click(role(:tab, "Group"))
    expect tab.is_visible("1 of 4 layouts put a pair in the wrong order")
    expect tab.texts(css("tbody tr")) == [
      "ABBA 0.00 t/ha 0",
      "AABB 0.60 t/ha 0 Dead heat between Avocet and Bunting",
      "ABAB 0.80 t/ha 1 Bunting over Avocet",
      "BABA 0.80 t/ha 0 Lucky",
    ]
  })
}
