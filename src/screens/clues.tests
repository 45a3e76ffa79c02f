import test_tabs { BoundingBox, BrowserTab, css, role }
import server/scenarios
import ../../share/design { Design }
import ../../share/field { Clue, Feature, Place }
import ../../share/samples { crowded_design, sample_design }
import ../designs
import ../main { play }
import ../setup/accounts { signed_in }
import ../setup/courses { course_on, revealed_tab }
import ../setup/tabs { check_nothing_is_covered }

with scenarios

// Which way one box's center lies from another's, as -1, 0 or 1 to the east and to the south.
fn bearing(from: BoundingBox, to: BoundingBox) -> (Int, Int) {
  (
    sign(to.x + to.width / 2.0 - from.x - from.width / 2.0),
    sign(to.y + to.height / 2.0 - from.y - from.height / 2.0),
  )
}

fn sign(pixels: F64) -> Int {
  if pixels > 0.5 { 1 } else if pixels < -0.5 { -1 } else { 0 }
}

// The way that each slope's icon points, as it's drawn.
fn pointing(tab: BrowserTab, within: Str) -> List<(Int, Int)> {
  icons = tab.bounding_boxes(css("{within} .clue-icon.feature-slope"))
  heads = tab.bounding_boxes(css("{within} .clue-icon.feature-slope .arrowhead"))
  List.filled_by(icons.size, i => bearing(icons[i], heads[i]))
}

// The features that have an icon on each plot.
fn icons_of(tab: BrowserTab) -> List<List<Feature>> {
  List.filled_by(tab.count(css(".plot")), i => Feature.all.filter(feature => {
    tab.count(css(".plot:nth-child({i + 1}) .clue-icon.feature-{feature.name}")) > 0
  }))
}

fn slope_and_wet_corner(foot: Place) -> Design {
  clues: List<Clue> = [
    Clue { feature: :slope, place: foot },
    Clue { feature: :wet, place: :north_west },
  ]
  Design { ..sample_design(), clues }
}

test "a slope's icon points to its foot, on the field and in the list of clues" with test_tabs {
  set_time_limit(120s)
  (foot, downhill) = each((Place.east, (1, 0)), (Place.south_west, (-1, 1)))
  play(() => {
    course = course_on(slope_and_wet_corner(foot))
    tab = course.trainee("ann").open_tab("/trials/{course.id}")
    expect pointing(tab, ".clues") == [downhill]
    expect pointing(tab, ".plots").all(it => it == downhill)
  })
}

test "the harvested field shows each clue where the sown field did" with test_tabs {
  play(() => {
    course = course_on(slope_and_wet_corner(:east))
    sown = icons_of(course.trainee("ann").open_tab("/trials/{course.id}"))
    expect sown == [[:wet], [:wet], [:slope], [:wet], [], [:slope]]
    tab = revealed_tab(course, "ABC ABC")
    expect icons_of(tab) == sown
    expect tab.texts(css(".clue-key li"))
      == ["Slope down to the east edge", "Wet ground in the north-west corner"]
    expect tab.texts(css(".figure")) == ["8.0", "8.5", "7.8", "8.4", "8.7", "8.0"]
  })
}

test "every slope's icon points from the field's middle to its foot, or is a dip there"
    with test_tabs {
  set_time_limit(120s)
  play(() => {
    officer = signed_in("admin")
    tab = officer.open_tab("/")
    for place in Place.all {
      design = Design {
        ..sample_design(),
        clues: [Clue { feature: :slope, place }],
        soil: List.filled(3, List.filled(3, 0.0)),
      }

      tab.visit("/trials/{officer.send(Server.designs.create(design))}")
      feet = tab.bounding_boxes(css(".plot:has(.clue-icon)"))
      downhill = bearing(tab.bounding_box(css(".plots")), feet[feet.size / 2])
      if downhill == (0, 0) {
        expect tab.count(css(".clue-icon .dip")) == 2 and tab.count(css(".arrowhead")) == 0
      } else {
        expect pointing(tab, "main") == List.filled(feet.size + 1, downhill)
      }
    }
  })
}

test "every map that has figures shows all the clues, and no icon covers anything" with test_tabs {
  set_time_limit(120s)
  play(() => {
    tab = revealed_tab(course_on(crowded_design()), "AB".repeat(32))
    tab.set_reduced_motion(true)
    for width in [390, 900, 1280] {
      tab.resize(width, 800)
      for part in ["Harvest", "What if?", "Figures"] {
        tab.click(role(:tab, part))
        expect tab.count(css(".plot .clue-icon")) == 6 + 5 + 5
        for number in [1, 2, 9] { check_nothing_is_covered(tab, ".plot:nth-child({number})") }
      }
    }
  })
}
