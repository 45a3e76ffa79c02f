import calls { Edit }
import test_tabs { BrowserTab, css, role }
import server/scenarios { becomes_true, wait }
import ../../share/samples { design_of_size, sample_design }
import ../../share/stage { Stage }
import ../designs
import ../main { play }
import ../setup/accounts { invited, joined, signed_in }
import ../setup/courses { Course, Office }
import ../setup/tabs { why }
import ../taking_part

with scenarios

test "a trainee joins by the code on the officer's screen, and she sees who has handed in"
    with test_tabs {
  play(() => {
    course = Course()
    olga = course.officer.open_tab("/trials/{course.id}")
    bo = joined("bo").open_tab("/")
    bo.type("Trial code", "WRONG")
    bo.click("Join trial")
    expect bo.is_visible("No opened trial has that code. Check it with your officer.")
    bo.type("Trial code", olga.texts(css(".code"))[0])
    bo.click("Join trial")
    expect bo.is_visible("Winter wheat · 3 varieties · 2 × 3 plots · run by olga")
    expect not bo.is_visible("Lock the layouts")

    ann = course.trainee("ann", "ABC CBA").open_tab("/")
    expect ann.texts(css(".progress-note")) == ["Your layout is in"]
    expect becomes_true(5s, () => olga.has_text(css(".controls"), "1 of 2 handed in."))
    expect olga.texts(css(".roster div, .roster .status"))
      == ["ann", "Handed in", "bo", "No layout yet"]
    for tab in [olga, bo] { tab.click("Trials") }
    expect olga.texts(css(".progress-note")) == ["1 of 2 handed in"]
    expect bo.texts(css(".progress-note")) == ["Waiting for your layout"]
  })
}

table officers_first_part(stage: Stage, has_layout: Bool) -> Str {
  :open     | _    => "Trainees"
  :locked   | _    => "Layouts"
  :revealed | true => "Harvest"
  _         | _    => "Field"
}

// Looks in every part of the trial's screen.
fn can_find(tab: BrowserTab, words: Str) -> Bool {
  if tab.screen().contains(words) { return true }
  for part in tab.texts(role(:tab)) {
    tab.click(role(:tab, part))
    if tab.screen().contains(words) { return true }
  }

  false
}

test "for as long as a code works, just those who run the trial can find it, and who has used it"
    with test_tabs {
  set_time_limit(3m)
  (stage, has_layout) = (each(Stage.open, :locked, :revealed), each(false, true))
  play(() => {
    course = Course()
    ann = course.trainee("ann", if has_layout { "ABC CBA" } else { "" })
    for next in Stage.all[2..Int(stage) + 1] { course.move_to(next) }
    (code, path) = (course.code(), Text("/trials/{course.id}"))
    (omar, _) = invited("omar", :officer, called: "Omar Late")
    _ = omar.send(Server.taking_part.join(code))

    for runner in [copy course.officer, signed_in("admin")] {
      tab = runner.open_tab(path)
      expect tab.texts(css("[role=tab][aria-selected=true]"))
        == [Text(officers_first_part(stage, has_layout))]
      expect can_find(tab, "{code[..4]}-{code[4..]}") and tab.has_text(css(".roster"), "Omar Late")
    }

    for trainee in [ann, omar] { expect not can_find(trainee.open_tab(path), code[..4]) }
  })
}

test "the link that an officer copies leads into her trial" with test_tabs {
  play(() => {
    course = Course()
    olga = course.officer.open_tab("/trials/{course.id}")
    olga.click("Copy a link")
    path: Text = "/join/{course.code()}"
    expect olga.copied() is some(link) and link.starts_with("http") and link.ends_with(path)
    ann = joined("ann").open_tab(path)
    ann.click("Join trial")
    expect ann.address() == "/trials/{course.id}"
  })
}

test "the field shows each clue where it lies" with test_tabs {
  play(() => {
    course = Course()
    tab = course.officer.open_tab("/trials/{course.id}")
    tab.click(role(:tab, "Field"))
    expect tab.texts(css(".clues b")) == ["Slope down to the east edge"]
    icons = List.filled_by(6, i => tab.count(css(".plot:nth-child({i + 1}) .clue-icon")))
    expect icons == [0, 0, 1, 0, 0, 1]
    expect tab.attribute(css(".plot:nth-child(3) .tint"), "style")?.contains("0.45") == true
    expect tab.is_visible("Varieties, with 2 plots each")
    expect tab.texts(css(".variety-name")) == ["A Alder", "B Birch", "C Cedar"]
  })
}

test "an officer is warned before locking someone out, and before the reveal" with test_tabs {
  play(() => {
    course = Course()
    _ = course.trainee("ann")
    tab = course.officer.open_tab("/trials/{course.id}")
    expect not tab.is_visible("Delete")
    tab.click("Lock the layouts")
    expect tab.is_visible("1 trainee has yet to hand one in.")
    tab.click("Lock anyway")
    wait(1s)
    tab.click("Reveal the harvest")
    expect tab.texts(css("[aria-current=step]")) == ["Locked"]
    tab.click("Reveal it")
    expect tab.texts(css("[aria-current=step]")) == ["Revealed"]
  })
}

// What NOTES.md lets an officer do with a trial of hers that nobody has joined.
fn her_choices(stage: Stage) -> List<Text> {
  at_any_stage: List<Text> = ["Delete", "Hand over", "Make a copy"]
  at_this_stage: List<Text> = match stage {
    :draft => ["Edit", "Open to trainees"]
    :open => ["Lock the layouts"]
    :locked => ["Reopen", "Reveal the harvest"]
    :revealed => []
  }

  at_any_stage + at_this_stage
}

test "at every stage, its officer has a button for all that she may do, even on a phone"
    with test_tabs {
  set_time_limit(120s)
  stage = each(Stage.all)
  play(() => {
    Office { olive, id, .. } = Office(stage: stage)
    tab = olive.open_tab("/trials/{id}")
    tab.resize(390, 800)
    buttons = css(".controls :is(a, button)")
    expect tab.texts(buttons) == her_choices(stage)
    expect tab.bounding_boxes(buttons).all(it => 0.0 <= it.x and it.x + it.width <= 390.0)
  })
}

test "an officer deletes a draft" with test_tabs {
  play(() => {
    (olga, _) = invited("olga", :officer)
    tab = olga.open_tab("/trials/{olga.send(Server.designs.create(sample_design()))}")
    tab.click("Delete")
    tab.click("Delete it")
    expect tab.address() == "/" and tab.is_visible("No trials yet")
  })
}

test "the lock shows a trainee everyone's layouts, and only the reveal shows the figures"
    with test_tabs {
  play(() => {
    course = Course()
    _ = course.trainee("bo", "AAB BCC")
    tab = course.trainee("ann", "ABC CBA").open_tab("/trials/{course.id}")
    tab.type(why, "Each gets both ends.")
    tab.click("Hand in")
    course.move_to(:locked)
    expect becomes_true(5s, () => tab.texts(css("h3")) == ["ann (you)", "bo"])
    expect tab.texts(css(".plots")) == ["A B C C B A", "A A B B C C"]
    expect tab.is_visible("Each gets both ends.")
      and not tab.received_text().contains("true_yields")

    course.move_to(:revealed)
    wait(3s)
    tab.click(role(:tab, "Figures"))
    expect tab.texts(css(".figure")) == ["−1.0", "0.0", "+0.8", "−0.6", "+0.2", "+1.0"]
    expect tab.texts(css(".plot:has(.rich)")) == ["+0.8", "+0.2", "+1.0"]
    expect tab.texts(css(".true-yields li"))
      == ["A Alder 9.0 t/ha", "B Birch 8.5 t/ha", "C Cedar 7.0 t/ha"]
    expect tab.received_text().contains("true_yields")
  })
}

// The sample is 2 by 3, with 3 varieties.
test "every tab of a draft that's edited elsewhere shows just what a new screen would"
    with test_tabs {
  set_time_limit(120s)
  (rows, columns, variety_count) = each((2, 3, 3), (3, 2, 3), (3, 3, 3), (2, 3, 2), (2, 2, 4))
  play(() => {
    officer = signed_in("admin")
    id = officer.send(Server.designs.create(sample_design()))
    parts = officer.open_tab("/trials/{id}").texts(role(:tab))
    tabs = parts.map(_ => officer.open_tab("/trials/{id}"))
    for i, part in parts { tabs[i].click(role(:tab, part)) }

    edited = design_of_size(rows, columns, variety_count)
    _ = officer.send(Server.designs.update(id, Edit.of(sample_design(), edited)))
    wait(5s)
    fresh = officer.open_tab("/trials/{id}")
    for i, part in parts {
      fresh.click(role(:tab, part))
      expect tabs[i].screen() == fresh.screen()
    }
  })
}
