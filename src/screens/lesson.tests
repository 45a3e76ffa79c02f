// The lesson in README.md, step by step.
import test_tabs { BrowserTab, css, open_tab, role }
import server/scenarios { wait }
import ../main { play }
import ../setup/accounts { join_by_form, signed_in }
import ../setup/tabs { plot }

with scenarios

fn design_terraces(tab: BrowserTab) {
  tab.click("New trial")
  tab.type("Title", "Terraces")
  tab.type("Crop", "Winter wheat")
  tab.click("Remove variety D")
  for (letter, name, true_yield) in [
    ("A", "Alder", "9.0"), ("B", "Birch", "8.7"), ("C", "Cedar", "8.4"),
  ] {
    tab.type("Name of {letter}", name)
    tab.type("True yield of {letter}", true_yield)
  }

  tab.click("Add a clue")
  tab.type("Clue 1", "Slope")
  tab.type("Place of clue 1", "south edge")
  tab.type("Rows", "2")
  tab.type("Columns", "3")
  for i, bonus in ["0.0", "0.1", "0.2", "1.0", "1.1", "1.2"] {
    tab.type("Bonus in row {i / 3 + 1}, column {i % 3 + 1}", bonus)
  }

  tab.click("Save draft")
}

fn join_and_sow(tab: BrowserTab, name: Str, code: Str, letters: Str) {
  join_by_form(tab, name)
  tab.type("Trial code", code)
  tab.click("Join trial")
  tab.click(plot(0))
  for letter in letters.chars { tab.press("{letter}") }
}

test "the README's lesson gives the results that it shows" with test_tabs {
  set_time_limit(120s)
  play(() => {
    officer = signed_in("admin").open_tab("/")
    design_terraces(officer)
    for label in ["Open to trainees", "Open it"] { officer.click(label) }
    code = officer.texts(css(".code"))[0]

    trainee = open_tab("/", browser: "private")
    join_and_sow(trainee, "ann", code, "abccba")
    for label in ["Mark blocks", "Blocks along the rows", "Hand in", "Sign out"] {
      trainee.click(label)
    }

    join_and_sow(trainee, "bo", code, "abacbc")
    trainee.click("Hand in")
    for label in ["Lock the layouts", "Reveal the harvest", "Reveal it"] {
      wait(3s)
      officer.click(label)
    }

    expect officer.texts(css(".averages b")) == ["9.60", "9.30", "9.00"]
    expect officer.texts(css(".verdict h2, .verdict p"))
      == ["Every pair came out in the right order", "The soil was shared out perfectly evenly."]
    expect officer.texts(css(".block-report tbody tr"))[0] == "Worst case 0.20 t/ha 1.10 t/ha"

    officer.type("Layout by", "bo")
    expect officer.texts(css(".averages b")) == ["9.10", "9.30", "9.50"]
    expect officer.is_visible("3 of 3 pairs came out in the wrong order")
    expect officer.has_text(css(".verdict"), "Soil alone put 1.00 t/ha")

    officer.click(role(:tab, "Methods"))
    expect officer.texts(css(".method b"))[2..4] == ["Completely random", "Blocks along the rows"]
    expect officer.texts(css("tbody .bar"))[2..4] == ["103 of 200", "0 of 200"]
  })
}
