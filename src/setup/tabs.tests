// What scenes do in a tab, and read back from it.
import test_tabs { BoundingBox, BrowserTab, css }
import ../../share/design { Design }
import ../../share/plan { Tonnes }
import ../../share/samples { telltale_design }

pub fn plot(number: Int) -> Text { css("#plot-{number}") }

// Types a layout, starting at the first plot.
pub fn type_layout(tab: BrowserTab, letters: Str) {
  tab.focus(plot(0))
  for letter in letters.chars { tab.press("{letter}") }
}

// The letters on the field, with a dot for each bare plot.
pub fn field_of(tab: BrowserTab) -> Text {
  tab.texts(css("button.plot"))
    .map(text => if text.bytes.last() is some('A'..='H') { text[text.size - 1..] } else { "." })
    .join("")
}

// The block numbers on the field, with a dot for each plot that has none.
pub fn blocks_of(tab: BrowserTab, within: Str = "main") -> Text {
  List
    .filled_by(tab.count(css("{within} .plot")), i => {
      numbers = tab.texts(css("{within} .plot:nth-child({i + 1}) .block-number"))
      numbers.first()?.replace("Block", "").replace(" ", "") else "."
    })
    .join("")
}

// The label of the editor's box for reasoning.
pub const why = "Why this layout? (optional)"

// What the design form's fields hold, without any message about them.
pub fn fields_of(tab: BrowserTab) -> List<Text> {
  tab.screen().lines().filter(line => line.contains("<")).map(line => Text(line))
}

// Uses each kind of control that the design form has.
pub fn work_on(tab: BrowserTab) {
  tab.type("Title", "Top Field")
  tab.type("True yield of A", "9.9")
  for label in ["Remove variety B", "Add a variety", "Add a clue"] { tab.click(label) }
  tab.type("Place of clue 1", "south edge")
  tab.type("Rows", "5")
  tab.click("Fill from the clues")
  tab.type("Bonus in row 5, column 1", "not yet")
}

// Whether any of this design's true yields, bonuses or harvests is on the screen, or one of the two
// figures that scenes type over them.
pub fn shows_a_figure(tab: BrowserTab, design: Design = telltale_design()) -> Bool {
  var figures: List<Tonnes> = [17.7, 0.7]
  for variety in design.varieties {
    for bonus in design.soil.flat_map(row => row) {
      figures.extend([variety.true_yield, bonus.abs(), variety.true_yield + bonus])
    }
  }

  screen = tab.screen()
  figures.any(figure => screen.contains("{figure}"))
}

// Each part of this plot lies inside it, and over no other.
pub fn check_nothing_is_covered(tab: BrowserTab, plot: Str) {
  outline = tab.bounding_box(css(plot))
  parts = ".clue-icon, .stake, .figure, .bonus, .block-number, .letter"
  boxes = tab.bounding_boxes(css("{plot} :is({parts})"))
  for i, box in boxes {
    expect is_inside(box, outline) and not boxes[..i].any(other => other.overlaps(box))
  }

  expect not tab.overflows_horizontally(css(plot))
}

fn is_inside(inner: BoundingBox, outer: BoundingBox) -> Bool {
  outer.x - 0.5 <= inner.x
    and outer.y - 0.5 <= inner.y
    and inner.x + inner.width <= outer.x + outer.width + 0.5
    and inner.y + inner.height <= outer.y + outer.height + 0.5
}
