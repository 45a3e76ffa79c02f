import test_tabs { BoundingBox, BrowserTab, css }
import server/scenarios
import ../../share/design { Design }
import ../../share/field { Clue, Feature, Place }
import ../../share/samples { sample_design }
import ../account { signed_in }
import ../main { play }
import ../running { opened_trial }
import ../taking_part { Course }
import ./reveal { revealed_tab }

with scenarios

fn course_on(design: Design) -> Course {
  officer = signed_in("admin")
  Course { id: opened_trial(officer, design), olga: officer }
}

// Which way one box's center lies from another's, as -1, 0 or 1 to the east and to the south.
fn bearing(from: BoundingBox, to: BoundingBox) -> (Int, Int) {
  (
    sign(to.x + to.width / 2.0 - from.x - from.width / 2.0),
    sign(to.y + to.height / 2.0 - from.y - from.height / 2.0),
  )
}

fn sign(pixels: F64) -> Int {
  if pixels > 0.5 { 1 } else if pixels < -0.5 { -1 } else { 0 }
}

// The way that each slope's mark points, as it's drawn.
fn pointing(tab: BrowserTab, within: Str) -> List<(Int, Int)> {
  marks = tab.bounding_boxes(css("{within} .clue-icon.feature-slope"))
  heads = tab.bounding_boxes(css("{within} .clue-icon.feature-slope .arrowhead"))
  List.filled_by(marks.size, i => bearing(marks[i], heads[i]))
}

// The features that are marked on each plot.
fn marks_of(tab: BrowserTab) -> List<List<Feature>> {
  List.filled_by(tab.count(css(".plot")), i => Feature.all.filter(feature => {
    tab.count(css(".plot:nth-child({i + 1}) .clue-icon.feature-{feature.name}")) > 0
  }))
}

fn slope_and_wet_corner(foot: Place) -> Design {
  clues: List<Clue> = [
    Clue { feature: :slope, place: foot },
    Clue { feature: :wet, place: :north_west },
  ]
  Design { ..sample_design(), clues }
}

test "a slope's mark points to its foot, on the field and in the list of clues" with test_tabs {
  (foot, downhill) = each((Place.east, (1, 0)), (Place.south_west, (-1, 1)))
  play(() => {
    course = course_on(slope_and_wet_corner(foot))
    tab = course.trainee("ann").open_tab("/trials/{course.id}")
    expect pointing(tab, ".clues") == [downhill]
    expect pointing(tab, ".plots").all(it => it == downhill)
  })
}

test "the harvested field marks each clue where the sown field did" with test_tabs {
  play(() => {
    course = course_on(slope_and_wet_corner(:east))
    sown = marks_of(course.trainee("ann").open_tab("/trials/{course.id}"))
    expect sown == [[:wet], [:wet], [:slope], [:wet], [], [:slope]]
    tab = revealed_tab(course, "ABC ABC")
    expect marks_of(tab) == sown
    expect tab.texts(css(".figure")) == ["8.0", "8.5", "7.8", "8.4", "8.7", "8.0"]
  })
}
