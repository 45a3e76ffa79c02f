// These use the widest words that are accepted, which have no space to break at.
import test_tabs { BrowserTab, css, role }
import server/scenarios { TestClient }
import ../../share/design { Design, VarietyDesign }
import ../../share/plan { Tonnes }
import ../../share/samples { sample_design, strips }
import ../../share/stage { Stage }
import ../designs
import ../main { play }
import ../running
import ../setup/accounts { invited, signed_in }
import ../setup/courses { as_seen_by, Course, course_on, revealed_tab }
import ../setup/tabs { type_layout }

with scenarios

const phone_width = 390

// Each variety is truly 0.1 worse than the last. Sown in `strips`, they make both wrong pairs and
// dead heats, and the widest figures that there can be.
fn long_named_design() -> Design {
  Design {
    ..sample_design(),
    crop: "W".repeat(30),
    varieties: List.filled_by(8, i => VarietyDesign {
      name: "{"W".repeat(29)}{i}",
      true_yield: Tonnes.units(999 - i),
    }),
    soil: List.filled_by(
      8,
      row => List.filled(8, if row == 0 { -20.0 } else if row == 1 { -19.9 } else { 20.0 }),
    ),
  }
}

// What's too wide for `main` is cut off, which counts too.
fn scrolls_sideways(tab: BrowserTab) -> Bool { tab.overflows_horizontally(css("html, main")) }

fn has_every_harvest_in_view(tab: BrowserTab) -> Bool {
  room = tab.bounding_box(css(".halves"))
  harvests = tab.bounding_boxes(css("tbody td:last-child b"))
  harvests.size == 8
    and harvests.all(it => it.x + it.width <= min(room.x + room.width + 0.5, F64(phone_width)))
}

test "long names neither make a phone scroll sideways, nor hide the Harvest column" with test_tabs {
  set_time_limit(120s)
  play(() => {
    tab = revealed_tab(course_on(long_named_design()), strips)
    tab.resize(phone_width, 800)
    expect not scrolls_sideways(tab)
    expect has_every_harvest_in_view(tab)
    tab.click("Trials")
    expect not scrolls_sideways(tab)
  })
}

// A name has to make room for these, each of which stays on one line.
const figures = ".rank-chart b, .true-yields b, .averages b, .seed-tray small"

fn check_every_part(tab: BrowserTab) {
  expect not scrolls_sideways(tab)
  if tab.is_visible(role(:tab)) { expect not tab.overflows_horizontally(css("[role=tablist]")) }
  for part in tab.texts(role(:tab)) {
    tab.click(role(:tab, part))
    if tab.is_visible("Show me") { tab.click("Show me") }
    expect not scrolls_sideways(tab)
    if part is "Harvest" | "What if?" { expect has_every_harvest_in_view(tab) }
    if tab.is_visible(css(figures)) {
      expect tab.bounding_boxes(css(figures)).all(it => it.height < 30.0)
    }

    // A table scrolls in a box of its own, which the page's width says nothing of.
    if tab.is_visible(css("table")) { expect not tab.overflows_horizontally(css(":has(> table)")) }
  }
}

fn phone_at(person: TestClient, address: Str) -> BrowserTab {
  tab = person.open_tab(address)
  tab.resize(phone_width, 800)
  tab
}

test "no screen scrolls sideways on a phone, with every text as wide as it may be" with test_tabs {
  set_time_limit(120s)
  stage = each(Stage.all)
  (name, note) = ("W".repeat(100), "W".repeat(600))
  design = Design { ..long_named_design(), title: "W".repeat(80), briefing: note }
  play(() => {
    (olga, _) = invited("olga", :officer, called: name)
    course = Course { id: olga.send(Server.designs.create(design)), officer: olga }
    var viewers: List<TestClient> = [copy olga]
    if stage is not :draft {
      course.move_to(:open)
      _ = course.trainee("namesake", strips, called: name)
      viewers.push(course.trainee("ann", called: name))
      viewers[1].send(course.handing_in("{strips} in {"12345678".repeat(8)}", reasoning: note))
    }

    if stage is :locked | :revealed { course.move_to(:locked) }
    if stage is :revealed { course.move_to(:revealed) }
    for person in viewers {
      tab = phone_at(person, "/")
      expect not scrolls_sideways(tab)
      tab.visit("/trials/{course.id}")
      check_every_part(tab)
    }

    for address in ["/trials/{course.id}/edit", "/new?like={course.id}", "/people", "/account"] {
      expect not scrolls_sideways(phone_at(olga, address))
    }
  })
}

test "a message that names a variety or a trial fits on a phone" with test_tabs {
  set_time_limit(120s)
  play(() => {
    course = course_on(Design { ..long_named_design(), title: "W".repeat(80) })
    asking = phone_at(course.officer, "/trials/{course.id}")
    asking.click("Delete")
    expect not asking.overflows_horizontally(css("html, dialog[open]"))

    sowing = phone_at(course.trainee("ann"), "/trials/{course.id}")
    type_layout(sowing, "a".repeat(9))
    expect sowing.has_text(css(".readiness"), "1 plot too many") and not scrolls_sideways(sowing)
    expect not sowing.overflows_horizontally(css(".readiness, .seed-tray button"))

    for label in ["Mark blocks", "Blocks along the rows", "Draw lots for the rest"] {
      sowing.click(label)
    }

    refusal = css("body :not(:has(*))", showing: "No lots were drawn")
    box = sowing.bounding_box(refusal)
    expect 0.0 <= box.x and box.x + box.width <= F64(phone_width)
    expect not scrolls_sideways(sowing) and not sowing.overflows_horizontally(refusal)
  })
}

test "the offer of an unsaved copy fits on a phone, though its title is too long to save"
    with test_tabs {
  set_time_limit(120s)
  play(() => {
    officer = signed_in("admin")
    id = officer.send(Server.designs.create(long_named_design()))
    tab = phone_at(officer, "/new?like={id}")
    tab.type("Title", "W".repeat(200))
    officer.send(Server.running.delete(as_seen_by(officer, id)))
    tab.click("Trials")
    expect tab.is_visible(css(".unsaved-copy a")) and not scrolls_sideways(tab)
  })
}

test "a name that can't be broken at all is cut off, and the figures stay in view" with test_tabs {
  set_time_limit(120s)
  joined_emoji = "\u{1f600}\u{200d}"
  var design = Design { ..long_named_design(), title: joined_emoji.repeat(40) }
  design.varieties[0].name = joined_emoji.repeat(15)
  play(() => {
    tab = revealed_tab(course_on(design), strips)
    tab.resize(phone_width, 800)
    expect has_every_harvest_in_view(tab) and not tab.overflows_horizontally(css("html"))
    tab.click("Trials")
    expect not tab.overflows_horizontally(css("html"))
  })
}
