import calls { Edit }
import test_tabs { css, role }
import server/scenarios { wait }
import ../../share/samples { sample_design, terraced_design }
import ../designs
import ../main { play }
import ../setup/accounts { signed_in }
import ../setup/courses { Course, Office, revealed_tab }
import ../setup/tabs { plot }

with scenarios

test "swapping two plots mends a wrong pair, but not what was handed in" with test_tabs {
  play(() => {
    tab = revealed_tab(Course(), "ABC ABC")
    tab.click(role(:tab, "What if?"))
    expect tab.is_visible("Birch beat Alder by 0.40 t/ha")
    for number in [3, 5] { tab.click(plot(number)) }
    expect tab.is_visible("Every pair came out in the right order")
    expect tab.texts(css(".figure")) == ["8.0", "8.5", "7.8", "6.4", "8.7", "10.0"]

    tab.click(role(:tab, "Harvest"))
    expect tab.is_visible("Birch beat Alder by 0.40 t/ha")
  })
}

test "someone with no layout starts from the same strips as everyone else" with test_tabs {
  play(() => {
    office = Office(design: terraced_design())
    course = office.course(office.olive)
    cy = course.trainee("cy")
    course.move_to(:locked)
    expect cy.open_tab("/").texts(css(".progress-note")) == ["You didn't hand in a layout"]

    course.move_to(:revealed)
    for person in [copy office.olive, cy] {
      tab = person.open_tab("/trials/{course.id}")
      tab.click(role(:tab, "What if?"))
      expect tab.texts(css(".plot .stake")).join("") == "AABCCB"
      expect tab.texts(css(".averages b")) == ["9.05", "9.40", "9.45"]
      expect tab.is_visible("3 of 3 pairs came out in the wrong order")
    }
  })
}

test "an officer tries the usual methods on her draft" with test_tabs {
  play(() => {
    officer = signed_in("admin")
    tab = officer.open_tab("/trials/{officer.send(Server.designs.create(sample_design()))}")
    tab.click(role(:tab, "What if?"))
    tab.click("Strips down the columns")
    expect tab.has_text(css(".verdict"), "Soil alone put 1.70 t/ha")

    tab.click(role(:tab, "Methods"))
    cells = tab.texts(css("tbody tr:nth-child(2) :is(th, td)"))
    expect cells[0].starts_with("Strips down the columns") and cells[2] == "1.70 t/ha"

    // Four of the six ways to order those strips mislead.
    expect cells[1].strip_suffix(" of 200")?.to_int() is some(118..=148)
  })
}

test "the what-if field follows a draft that's widened in another tab" with test_tabs {
  play(() => {
    officer = signed_in("admin")
    id = officer.send(Server.designs.create(sample_design()))
    tab = officer.open_tab("/trials/{id}")
    tab.click(role(:tab, "What if?"))

    var wider = sample_design()
    for edit row in wider.soil { row.grow_by(3, 0.0) }
    _ = officer.send(Server.designs.update(id, Edit.of(sample_design(), wider)))
    wait(3s)
    expect tab.count(css("button.plot")) == 12
  })
}
