// The answers here were worked out by hand, from the figures in share/samples.tests.
import test_tabs { css, role }
import server/scenarios { kill, start }
import ../../share/design { Design, VarietyDesign }
import ../../share/plan { SoilBonus, TrueYield }
import ../../share/samples { design_of_size, sample_design, strips }
import ../main { play }
import ../setup/courses { Course, course_on, revealed_tab }

with scenarios

test "the reveal shows a trainee their harvest, and the pair that it gets wrong" with test_tabs {
  play(() => {
    course = Course()
    _ = course.trainee("ann", "ABC CBA")
    tab = revealed_tab(course, "ABC ABC")
    expect tab.texts(css(".verdict h2, .verdict p")) == [
      "1 of 3 pairs came out in the wrong order",
      "Soil alone put 1.70 t/ha between the luckiest variety and the unluckiest.",
    ]
    expect tab.texts(css(".plot .stake")) == ["A", "B", "C", "A", "B", "C"]
    expect tab.texts(css(".figure")) == ["8.0", "8.5", "7.8", "8.4", "8.7", "8.0"]
    expect tab.texts(css(".bonus"))[..3] == ["soil −1.0", "soil 0.0", "soil +0.8"]
    expect tab.texts(css("tbody tr"))
      == ["A Alder 9.0 −0.80 8.20", "B Birch 8.5 +0.10 8.60", "C Cedar 7.0 +0.90 7.90"]
    expect tab.texts(css(".pairs b, .pairs p")) == [
      "Birch beat Alder by 0.40 t/ha",
      "Alder is truly 0.5 t/ha better, but Birch's soil was richer by 0.90 t/ha.",
    ]
  })
}

test "the chart joins each variety's true rank to its harvested one" with test_tabs {
  play(() => {
    tab = revealed_tab(Course(), "ABC ABC")
    expect tab.texts(css(".truly li")) == ["A Alder 9.0", "B Birch 8.5", "C Cedar 7.0"]
    expect tab.texts(css(".harvested li")) == ["B Birch 8.60", "A Alder 8.20", "C Cedar 7.90"]
    expect tab.attribute(css("path.variety-0"), "d") == "M0 5 C50 5 50 15 100 15"
    expect tab.attribute(css("path.variety-2"), "d") == "M0 25 C50 25 50 25 100 25"
  })
}

test "a fair layout is told apart from a lucky one, and from a dead heat" with test_tabs {
  play(() => {
    course = Course()
    _ = (course.trainee("ann", "CBA CBA"), course.trainee("bo", "CCA ABB"))
    tab = revealed_tab(course, "ABC CBA")
    expect tab.is_visible("Every pair came out in the right order")
    expect tab.has_text(css(".verdict"), "0.10 t/ha")
      and not tab.has_text(css(".verdict"), "some luck")
    expect tab.count(css(".pairs li")) == 0

    tab.type("Layout by", "ann")
    expect tab.is_visible("Every pair came out in the right order")
    expect tab.has_text(css(".verdict"), "this layout had some luck")

    tab.type("Layout by", "bo")
    expect tab.is_visible("1 of 3 pairs couldn't be told apart")
    expect tab.texts(css(".pairs b")) == ["Birch and Alder ran a dead heat"]
  })
}

// An open trial on the sample's field, with other true yields.
fn course_with(true_yields: [TrueYield]) -> Course {
  var design = sample_design()
  for i, true_yield in true_yields { design.varieties[i].true_yield = true_yield }
  course_on(design)
}

test "the headline counts neither a dead heat as wrong, nor equal varieties as a pair"
    with test_tabs {
  play(() => {
    tab = revealed_tab(course_with([9.4, 8.5, 8.5]), "ABC ABC")
    expect tab.is_visible("1 of 2 pairs came out in the wrong order")
    expect tab.texts(css(".pairs b"))
      == ["Cedar beat Alder by 0.80 t/ha", "Birch and Alder ran a dead heat"]
    tab.click(role(:tab, "Group"))
    expect tab.texts(css("tbody tr"))
      == ["cy (you) 1.70 t/ha 1 Cedar over Alder Dead heat between Alder and Birch No blocks"]
  })
}

test "varieties that are all equal are called neither right nor lucky" with test_tabs {
  play(() => {
    tab = revealed_tab(course_with([8.0, 8.0, 8.0]), "ABC ABC")
    expect tab.texts(css(".verdict h2, .verdict p")) == [
      "These varieties are all truly equal",
      "Soil alone put 1.70 t/ha between the luckiest variety and the unluckiest.",
    ]
  })
}

test "a revealed trial is still there after a restart, even if nobody handed in" with test_tabs {
  play(() => {
    letters = each("", "ABC ABC")
    tab = revealed_tab(Course(), letters)
    kill()
    start([])
    tab.reload()
    expect tab.is_visible(css(".verdict")) == not letters.is_empty()
    tab.click(role(:tab, "Figures"))
    expect tab.is_visible("9.0 t/ha")
  })
}

test "the group's table has the fairest layout first, and leads to each one's harvest"
    with test_tabs {
  play(() => {
    course = Course()
    _ = (course.trainee("ann", "ABC ABC"), course.trainee("bo"))
    tab = revealed_tab(course, "ABC CBA")
    tab.click(role(:tab, "Group"))
    expect tab.is_visible("1 of 2 layouts put a pair in the wrong order")
    expect tab.texts(css("tbody tr"))
      == ["cy (you) 0.10 t/ha 0 No blocks", "ann 1.70 t/ha 1 Birch over Alder No blocks"]
    expect tab.count(css("tbody tr:first-child rect.variety-2[x='0'][y='1']")) == 1
    expect tab.attribute(css("tbody tr:first-child .track span"), "style")?.contains("6%") == true

    tab.click("Download every plot")
    lines = tab.downloads()[0].text().lines().map(line => Text(line))
    expect lines.size == 13 and lines[4].replace("\"", "") == "ann,2,1,Alder,9.0,-0.6,8.4,"

    tab.click(role(:button, "ann"))
    expect tab.is_visible("Birch beat Alder by 0.40 t/ha")
  })
}

test "a lucky layout comes after a fairer one that got a pair wrong" with test_tabs {
  play(() => {
    course = Course()
    _ = (course.trainee("ann", "CBA CBA"), course.trainee("bo", "ABC CBA"))
    tab = revealed_tab(course, "ABC CAB")
    tab.click(role(:tab, "Group"))
    expect tab.texts(css("tbody tr")) == [
      "bo 0.10 t/ha 0 No blocks",
      "cy (you) 0.90 t/ha 1 Birch over Alder No blocks",
      "ann 1.70 t/ha 0 Lucky No blocks",
    ]
  })
}

// Birch is truly ahead by 3.2 over its 32 plots. The soil is level, apart from the first plots.
fn close_course(first_bonuses: [SoilBonus]) -> Course {
  var design = Design {
    ..sample_design(),
    varieties: [
      VarietyDesign { name: "Alder", true_yield: 8.0 },
      VarietyDesign { name: "Birch", true_yield: 8.1 },
    ],
    soil: List.filled(8, List.filled(8, 0.0)),
  }

  for column, bonus in first_bonuses { design.soil[0][column] = bonus }
  course_on(design)
}

test "a column is sorted on exact totals, even if its averages look the same" with test_tabs {
  play(() => {
    course = close_course([3.2, 0.1])
    _ = course.trainee("ann", "AB".repeat(32))
    tab = revealed_tab(course, "AABB".repeat(16))
    tab.click(css("th button", text: "Harvest"))
    expect tab.texts(css("tbody tr")) == ["B Birch 8.1 0.00 8.10", "A Alder 8.0 +0.10 8.10"]

    // The second press puts the largest first.
    tab.click(role(:tab, "Group"))
    for _ in 0..2 { tab.click(css("th button", text: "Distortion")) }
    expect tab.texts(css("tbody tr"))
      == ["cy (you) 0.10 t/ha 1 Alder over Birch No blocks", "ann 0.10 t/ha 0 No blocks"]
  })
}

test "a wrong pair is shown even if it's too close for two decimal places" with test_tabs {
  play(() => {
    tab = revealed_tab(close_course([3.3]), "AB".repeat(32))
    expect tab.is_visible("Alder beat Birch by less than 0.01 t/ha")
    tab.click(role(:tab, "Figures"))
    expect tab.texts(css(".true-yields li")) == ["B Birch 8.1 t/ha", "A Alder 8.0 t/ha"]
  })
}

test "a large group on the largest field can get every pair wrong" with test_tabs {
  set_time_limit(120s)
  play(() => {
    course = course_on(design_of_size(8, 8, 8))
    for number in 1..30 { _ = course.trainee("trainee{number}", strips) }
    tab = revealed_tab(course, strips)
    expect tab.is_visible("28 of 28 pairs came out in the wrong order")
    expect tab.count(css(".pairs li")) == 28 and tab.is_visible("Line 7 beat Line 0 by 6.30 t/ha")
    tab.click(role(:tab, "Group"))
    expect tab.is_visible("30 of 30 layouts put a pair in the wrong order")
      and tab.is_visible("1–25 of 30")
    tab.click(role(:tab, "Methods"))
    expect tab.has_text(css("tbody tr:first-child"), "200 of 200")
  })
}
