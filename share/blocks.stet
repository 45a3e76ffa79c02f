// Blocks are groups of plots whose soil looks alike, each of which is sown with every variety.
//
// A layout's blocks are a list with a number for each plot, or an empty list if it has none.
// They're kept beside its Layout and not inside it, so that no Harvest can depend on them.
import ./field { Grid }
import ./layout { Layout }
import ./plan { Plan, Variety }

// The largest field has room for 32 blocks of two varieties.
pub type Block = Int where 1 <= it <= 32, "Number the blocks from 1 to 32."

pub type BlockFlaw =
  | required
  | wrong_size
  | unmarked(plot: Size)
  | skipped(block: Int)
  | misfit(block: Int, plots: Size)
  | in_pieces(block: Int, first: Size, cut_off: Size)
  | sown_twice(block: Int, variety: Variety, first: Size, second: Size)

// `marks` has the block that a trainee has put each plot in so far, if any.
pub fn has_any(marks: [Block?]) -> Bool { marks.any(mark => mark is not none) }

pub fn as_marks(blocks: [Block]) -> List<Block?> { blocks.map(block => some(block)) }

pub fn plots_in(blocks: [Block], block: Int) -> List<Size> {
  var plots = List<Size>()
  for plot in 0..blocks.size {
    if blocks[plot] == block { plots.push(plot) }
  }

  plots
}

// Returns the blocks of a layout that may have some bare plots, or fails with what's wrong with
// them.
pub fn accept(plan: Plan, sown: [Variety?], marks: [Block?]) -> List<Block> {
  require sown.size == plan.grid.plot_count()

  if not has_any(marks) {
    if plan.requires_blocks { fail BlockFlaw.required }
    return []
  }

  blocks = properly_marked(plan, marks)
  if first_repeat(blocks, sown) is some(flaw) { fail flaw }
  blocks
}

// Whether this layout could have been handed in with these blocks.
pub fn fit(plan: Plan, layout: Layout, blocks: [Block]) -> Bool {
  if not layout.fits(plan) { return false }
  _ = accept(plan, layout.as_sown(), as_marks(blocks)) catch _ { return false }
  true
}

fn properly_marked(plan: Plan, marks: [Block?]) -> List<Block> {
  if marks.size > plan.grid.plot_count() { fail BlockFlaw.wrong_size }
  var blocks = List<Block>()
  for plot in 0..plan.grid.plot_count() {
    some(some(block)) = marks.get(plot) else fail BlockFlaw.unmarked(plot)
    blocks.push(block)
  }

  for block in 1..=(blocks.max() else 0) {
    size = blocks.count(it => it == block)
    if size == 0 { fail BlockFlaw.skipped(block) }
    if size != plan.varieties.size { fail BlockFlaw.misfit(block, size) }
    plots = plots_in(blocks, block)
    if cut_off_plot(plan.grid, plots) is some(plot) {
      fail BlockFlaw.in_pieces(block, plots[0], plot)
    }
  }

  blocks
}

// Returns one of these plots that can't be reached from the first by crossing their sides.
fn cut_off_plot(grid: Grid, plots: [Size]) -> Size? {
  var reached: List<Size> = [try plots.first()]
  while plots.first_where(
    plot => not reached.has(plot) and reached.any(it => grid.share_a_side(it, plot))
  ) is some(next) {
    reached.push(next)
  }

  plots.first_where(plot => not reached.has(plot))
}

fn first_repeat(blocks: [Block], sown: [Variety?]) -> BlockFlaw? {
  require sown.size == blocks.size

  for second in 0..blocks.size {
    variety = sown[second] else continue
    for first in 0..second {
      if blocks[first] == blocks[second] and sown[first] == variety {
        return :sown_twice(blocks[second], variety, first, second)
      }
    }
  }

  none
}

pub fn BlockFlaw.explained(self, plan: Plan) -> Text {
  grid = plan.grid
  match self {
    :required => "This trial requires blocks, so put every plot in one."
    :wrong_size => "Mark only the field's {grid.plot_count()} plots."
    :unmarked(plot) => "Every plot needs a block, but {grid.place_of(plot)} has none."
    :skipped(block) => "Number the blocks from 1 with no gaps. There's no block {block}."
    :misfit(block, plots) => "Every block needs {plan.varieties.size} plots, one for each variety, but block {block} has {plots}."
    :in_pieces(block, first, cut_off) => "Block {block} isn't in one piece: {grid.place_of(cut_off)} is cut off from {grid.place_of(first)}. Plots join by their sides, and not by their corners."
    :sown_twice(block, variety, first, second) => "Block {block} has {plan.varieties[variety]} twice, in {grid.place_of(first)} and in {grid.place_of(second)}."
  }
}
