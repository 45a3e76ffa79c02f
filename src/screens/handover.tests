import test_tabs { BrowserTab, css, role }
import server/scenarios { wait }
import ../../share/samples { terraced_design }
import ../designs
import ../main { play }
import ../people
import ../setup/accounts { account_id, invited, joined, signed_in }
import ../setup/courses { hand, ids_listed_for, move_on, no_longer_yours, Office, opened_trial }
import ../setup/tabs { field_of, fields_of, type_layout }
import ../taking_part
import ../trials

with scenarios

fn pick(tab: BrowserTab, name: Str) {
  tab.click("Hand over")
  tab.type("Colleague", name)
  tab.click(css("[role=option]", showing: "{name}@example.com"))
}

fn hand_over_in(tab: BrowserTab, name: Str) {
  pick(tab, name)
  tab.click("Hand it over")
}

fn is_run_by(tab: BrowserTab, name: Str) -> Bool {
  tab.texts(css("main > header p"))[0].ends_with(" · run by {name}")
}

test "a draft is handed over with its figures, and the copy that she saved stays hers"
    with test_tabs {
  play(() => {
    var design = terraced_design()
    design.requires_blocks = true
    Office { olive, pat, id, .. } = Office(stage: :draft, design: design)
    tab = olive.open_tab("/new?like={id}")
    tab.type("Title", "The copy")
    tab.click("Save draft")
    tab.visit("/trials/{id}/edit")
    her_form = fields_of(tab)
    tab.visit("/trials/{id}")
    hand_over_in(tab, "pat")
    expect tab.address() == "/" and tab.texts(css(".trial-card h2")) == ["The copy"]
    expect tab.is_visible("The trial has been handed over.")
    expect not tab.screen().contains(no_longer_yours)

    pats = pat.open_tab("/")
    expect pats.texts(css(".trial-card h2, .trial-card .badge")) == ["Terraces", "Draft"]
    pats.click("Terraces")
    expect is_run_by(pats, "Pat")
    pats.click("Edit")
    expect fields_of(pats) == her_form and pats.is_checked("Blocks required")
    pats.type("True yield of A", "9.5")
    for label in ["Save draft", "Open to trainees", "Open it"] { pats.click(label) }
    seen = pat.send(Server.trials.get(id))
    expect seen.summary.stage is :open and seen.figures?.true_yields[0] == 9.5
  })
}

test "a draft's own screen lets her copy it, so that she keeps its design" with test_tabs {
  play(() => {
    var design = terraced_design()
    design.requires_blocks = true
    Office { olive, id, .. } = Office(stage: :draft, design: design)
    tab = olive.open_tab("/trials/{id}/edit")
    her_form = fields_of(tab)
    tab.visit("/trials/{id}")
    tab.click("Make a copy")
    expect fields_of(tab) == her_form and tab.is_checked("Blocks required")
    tab.type("Title", "Terraces, mine")
    tab.click("Save draft")
    expect olive.send(Server.designs.get(id)) == design

    tab.visit("/trials/{id}")
    hand_over_in(tab, "pat")
    expect tab.texts(css(".trial-card h2")) == ["Terraces, mine"]
  })
}

test "trainees carry on through a handover, and the colleague finishes the lesson" with test_tabs {
  play(() => {
    office = Office(design: terraced_design())
    (course, path) = (office.course(office.olive), Text("/trials/{office.id}"))
    code = course.code()
    ann = course.trainee("ann", "ABC CBA in 111 222").open_tab(path)
    bo = course.trainee("bo").open_tab(path)
    type_layout(bo, "aabbcc")
    expect is_run_by(bo, "Olive")

    hand_over_in(office.olive.open_tab(path), "pat")
    wait(3s)
    expect is_run_by(ann, "Pat") and is_run_by(bo, "Pat") and field_of(bo) == "AABBCC"
    bo.reload()
    expect field_of(bo) == "AABBCC"
    bo.click("Hand in")
    expect joined("cy").send(Server.taking_part.join(code)) == office.id

    pat = office.pat.open_tab(path)
    expect pat.texts(css(".roster div, .roster .status"))
      == ["ann", "Handed in", "bo", "Handed in", "cy", "No layout yet"]
    pat.click(role(:tab, "Figures"))
    expect not pat.is_visible("9.0 t/ha")
    pat.click("Show me")
    expect pat.texts(css(".figure")) == ["0.0", "+0.1", "+0.2", "+1.0", "+1.1", "+1.2"]
    for label in ["Lock the layouts", "Lock anyway", "Reveal the harvest", "Reveal it"] {
      wait(1s)
      pat.click(label)
    }

    wait(3s)
    expect ann.texts(css(".averages b")) == ["9.60", "9.30", "9.00"]
    expect ann.texts(css(".block-report tbody tr > :nth-child(2)"))[0] == "0.20 t/ha"
  })
}

test "after the reveal, its new officer and an admin still have the code, and who has joined"
    with test_tabs {
  play(() => {
    office = Office(design: terraced_design())
    (course, path) = (office.course(office.olive), Text("/trials/{office.id}"))
    code = course.code()
    (ann, bo) = (course.trainee("ann", "ABC CBA"), course.trainee("bo"))
    course.lock_and_reveal()
    hand(office.olive, office.id, "pat")

    (pat, admin) = (office.pat.open_tab(path), signed_in("admin").open_tab(path))
    for tab in [pat, admin] {
      expect tab.texts(css("[role=tab][aria-selected=true]")) == ["Harvest"]
      tab.click(role(:tab, "Trainees"))
      expect tab.texts(css(".code")) == ["{code[..4]}-{code[4..]}"]
      tab.click("Copy a link")
      expect tab.copied() is some(link) and link.ends_with("/join/{code}")
      expect tab.texts(css(".roster div, .roster .status"))
        == ["ann", "Handed in", "bo", "No layout"]
    }

    cy = joined("cy").open_tab("/")
    cy.type("Trial code", pat.texts(css(".code"))[0])
    cy.click("Join trial")
    expect cy.texts(css(".averages b")) == ["9.60", "9.30", "9.00"]
    wait(3s)
    expect pat.texts(css(".roster div, .roster .status"))[4..] == ["cy", "No layout"]
    for tab in [ann.open_tab(path), bo.open_tab(path), cy] {
      expect not tab.is_visible(role(:tab, "Trainees")) and not tab.received_text().contains(code)
    }
  })
}

fn offered(tab: BrowserTab) -> List<Text> { tab.texts(css("[role=option] small")) }

test "she's offered just those who can take the trial, and may search or think better of it"
    with test_tabs {
  play(() => {
    (office, admin) = (Office(), signed_in("admin"))
    _ = joined("ann")
    admin.send(Server.people.set_disabled(account_id("quinn"), true))
    admin.send(Server.people.invite("Bea", "rae@example.com", :officer))
    _ = invited("sam", :officer).0.send(Server.taking_part.join(office.course(office.olive).code()))

    tab = office.olive.open_tab("/trials/{office.id}")
    tab.click("Hand over")
    expect offered(tab) == ["admin@example.com", "rae@example.com, invited", "pat@example.com"]
    for typed in ["bea", "rae@"] {
      tab.type("Colleague", typed)
      expect offered(tab) == ["rae@example.com, invited"]
    }

    tab.press("enter")
    expect tab.is_visible("Hand this trial over to Bea?")
    expect not tab.screen().contains("You had typed")
    tab.click(css("dialog.confirm button", text: "Cancel"))
    expect offered(tab).size == 1
    tab.click("Cancel")
    expect not tab.screen().contains("You had typed")
    expect not tab.is_visible(css("dialog")) and ids_listed_for(office.olive) == [office.id]
  })
}

test "an officer with no colleague is told so" with test_tabs {
  play(() => {
    admin = signed_in("admin")
    tab = admin.open_tab("/trials/{opened_trial(admin)}")
    tab.click("Hand over")
    expect tab.is_visible("No other officer or admin can take it.")
  })
}

test "only its officer has the button, at every stage" with test_tabs {
  play(() => {
    (Office { pat, .. }, admin) = (Office(), signed_in("admin"))
    id = admin.send(Server.designs.create(terraced_design()))
    expect admin.open_tab("/trials/{id}").is_visible("Hand over")
    move_on(admin, id, :open)
    tab = admin.open_tab("/trials/{id}")
    hand_over_in(tab, "pat")
    tab.click(css("a[href='/trials/{id}']"))
    pats = pat.open_tab("/trials/{id}")
    steps: List<List<Text>> = [["Lock the layouts"], ["Reveal the harvest", "Reveal it"], []]
    for labels in steps {
      wait(3s)
      expect pats.is_visible("Hand over")
      expect not ["Hand over", "Make a copy", "Delete"].any(it => tab.is_visible(it))
      for label in labels { tab.click(label) }
    }

    expect pats.texts(css("[aria-current=step]")) == ["Revealed"]
  })
}

test "she's told if her pick was made a trainee before she confirmed" with test_tabs {
  play(() => {
    Office { olive, id, .. } = Office()
    tab = olive.open_tab("/trials/{id}")
    pick(tab, "pat")
    signed_in("admin").send(Server.people.set_role(account_id("pat"), :trainee))
    wait(3s)
    tab.click("Hand it over")
    expect tab.screen().contains("That account is a trainee's") and is_run_by(tab, "Olive")
    expect not tab.screen().contains("You had typed")
    hand_over_in(tab, "quinn")
    expect ids_listed_for(olive).is_empty()
  })
}

test "a handover is refused if the trial changes while she's choosing or confirming"
    with test_tabs {
  has_picked = each(false, true)
  play(() => {
    Office { olive, id, .. } = Office()
    tab = olive.open_tab("/trials/{id}")
    if has_picked { pick(tab, "pat") } else { tab.click("Hand over") }
    move_on(signed_in("admin"), id, :locked)
    wait(3s)
    if not has_picked { tab.click(css("[role=option]", showing: "pat@example.com")) }
    tab.click("Hand it over")
    expect tab.screen().contains("changed") and ids_listed_for(olive) == [id]
    hand_over_in(tab, "pat")
    expect ids_listed_for(olive).is_empty()
  })
}

test "two colleagues with one name are told apart by their addresses, on a phone" with test_tabs {
  set_time_limit(120s)
  name = each(Text("Pat Lee"), "W".repeat(100))
  play(() => {
    Office { olive, id, .. } = Office()
    addresses = ["lee", "w".repeat(60)]
    lees = addresses.map(it => invited(it, :officer, called: name).0)
    tab = olive.open_tab("/trials/{id}")
    tab.resize(390, 800)
    tab.click("Hand over")
    expect not tab.overflows_horizontally(
      css("html, main, dialog[open], dialog[open] :is(div, ul)")
    )
    tab.type("Colleague", name)
    expect offered(tab) == addresses.map(it => "{it}@example.com")
    tab.click(css("[role=option]", showing: "w@example.com"))
    expect tab.has_text(css("dialog.confirm"), "{addresses[1]}@example.com")
    expect not tab.overflows_horizontally(css("html, dialog[open]"))
    tab.click("Hand it over")
    expect tab.address() == "/" and not tab.screen().contains("You had typed")
    expect lees.map(it => ids_listed_for(it).size) == [0, 1]
  })
}

test "a long list of colleagues scrolls by itself, and leaves Cancel in view" with test_tabs {
  set_time_limit(120s)
  play(() => {
    admin = signed_in("admin")
    for i in 0..20 {
      admin.send(Server.people.invite("Pat Lee", "lee{i}@example.com", :officer))
    }

    tab = admin.open_tab("/trials/{opened_trial(admin)}")
    tab.resize(390, 800)
    tab.click("Hand over")
    cancel = tab.bounding_box(role(:button, "Cancel"))
    expect offered(tab).size == 20 and cancel.y + cancel.height <= 800.0
  })
}

test "a tab that hasn't caught up can't edit, copy, run, delete or hand over the trial"
    with test_tabs {
  set_time_limit(120s)
  (address, label) = each(
    ("/trials/ID/edit", "Save draft"),
    ("/new?like=ID", "Save draft"),
    ("/trials/ID", "Open it"),
    ("/trials/ID", "Delete it"),
    ("/trials/ID", "Hand it over"),
  )
  play(() => {
    Office { olive, pat, quinn, id } = Office(stage: :draft)
    tab = olive.open_tab(address.replace("ID", id))
    match label {
      "Save draft" => tab.type("True yield of A", "17.7")
      "Open it" => tab.click("Open to trainees")
      "Delete it" => tab.click("Delete")
      else => pick(tab, "quinn")
    }

    tab.set_network(:offline)
    hand(olive, id, "pat")
    before = pat.send(Server.trials.get(id))
    tab.click(label)
    tab.set_network(:ok)
    wait(1m)
    expect tab.screen().contains(no_longer_yours) and not tab.screen().contains("17.7")
    expect pat.send(Server.trials.get(id)) == before
    expect ids_listed_for(olive).is_empty() and ids_listed_for(quinn).is_empty()
  })
}
