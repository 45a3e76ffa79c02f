// Blocks are groups of plots whose soil looks alike, each of which is sown with every variety.
//
// A layout's blocks are a list with a number for each plot, or an empty list if it has none.
// They're kept beside its Layout and not inside it, so that no Harvest can depend on them.
import ./field { Grid }
import ./layout { Layout }
import ./plan { Plan, Variety }

// The largest field has room for 32 blocks of two varieties.
pub type Block = Int where 1 <= it <= 32, "Number the blocks from 1 to 32."

pub type BlockFlaw =
  | required
  | wrong_size
  | unmarked(plot: Size)
  | skipped(block: Int)
  | misfit(block: Int, plots: Size)
  | in_pieces(block: Int, first: Size, cut_off: Size)
  | sown_twice(block: Int, variety: Variety, first: Size, second: Size)

// `marks` has the block that a trainee has put each plot in so far, if any.
pub fn has_any(marks: [Block?]) -> Bool { marks.any(mark => mark is not none) }

pub fn as_marks(blocks: [Block]) -> List<Block?> { blocks.map(block => some(block)) }

// The highest number, which is 0 if there are no blocks.
pub fn last_of(blocks: [Block]) -> Int { blocks.max() else 0 }

pub fn plots_in(blocks: [Block], block: Int) -> List<Size> {
  claim every plot: Size {
    result.has(plot) == (plot < blocks.size and blocks[plot] == block)
  }

  claim result.size == size_of(blocks, block) and result.all_distinct(plot => plot)

  var plots = List<Size>()
  for plot in 0..blocks.size {
    if blocks[plot] == block { plots.push(plot) }
  }

  plots
}

// Returns the blocks of a layout that may have some bare plots, or fails with what's wrong with
// them.
pub fn accept(plan: Plan, sown: [Variety?], marks: [Block?]) -> List<Block> {
  require sown.size == plan.grid.plot_count()
  claim succeeds
    == if has_any(marks) {
      marks.all(mark => mark is not none)
        and are_proper(plan, unwrapped(marks))
        and has_no_repeat(unwrapped(marks), sown)
    } else {
      not plan.requires_blocks
    }

  claim if succeeds {
    if has_any(marks) {
      as_marks(result) == marks and result == unwrapped(marks)
    } else {
      result.is_empty()
    }
  }

  if not has_any(marks) {
    if plan.requires_blocks { fail BlockFlaw.required }
    return []
  }

  blocks = fully_marked(plan.grid, marks)
  check_shapes(plan, blocks)
  if first_repeat(blocks, sown) is some(flaw) { fail flaw }
  blocks
}

spec fn unwrapped(marks: [Block?]) -> [Block] { marks.map(mark => mark else 1) }

// Each plot has a number, no number is skipped, and each block is in one piece of the right size.
pub spec fn are_proper(plan: Plan, blocks: [Block]) -> Bool {
  blocks.size == plan.grid.rows * plan.grid.columns and every block in blocks {
    every lower in 1..block { blocks.has(lower) }
      and size_of(blocks, block) == plan.varieties.size
      and is_in_one_piece(plan.grid, blocks, block)
  }
}

pub spec fn size_of(blocks: [Block], block: Int) -> Int { blocks.count(it => it == block) }

// Any fence that parts some of the block's plots from the others has to pass between two of them
// that share a side.
spec fn is_in_one_piece(grid: Grid, blocks: [Block], block: Int) -> Bool {
  every fenced: List<Size> {
    if is_closed(grid, blocks, block, fenced) {
      every a in 0..blocks.size {
        every b in 0..blocks.size {
          if blocks[a] == block and blocks[b] == block { fenced.has(a) == fenced.has(b) }
        }
      }
    }
  }
}

spec fn is_closed(grid: Grid, blocks: [Block], block: Int, fenced: [Size]) -> Bool {
  every a in 0..blocks.size {
    every b in 0..blocks.size {
      if blocks[a] == block and blocks[b] == block and grid.share_a_side(a, b) {
        fenced.has(a) == fenced.has(b)
      }
    }
  }
}

spec fn has_no_repeat(blocks: [Block], sown: [Variety?]) -> Bool {
  blocks.size == sown.size and every second in 0..blocks.size {
    every first in 0..second {
      blocks[first] != blocks[second] or sown[second] is none or sown[first] != sown[second]
    }
  }
}

// Each block has every variety, and has none twice.
pub spec fn has_each_once(plots: [Variety], variety_count: Int, blocks: [Block]) -> Bool {
  blocks.size == plots.size
    and every block in blocks {
      every variety in 0..variety_count {
        any plot in 0..blocks.size { blocks[plot] == block and plots[plot] == variety }
      }
    }
    and every a in 0..blocks.size {
      every b in 0..blocks.size { a == b or blocks[a] != blocks[b] or plots[a] != plots[b] }
    }
}

// Whether this layout could have been handed in with these blocks.
pub fn fit(plan: Plan, layout: Layout, blocks: [Block]) -> Bool {
  claim result
    == (layout.fits(plan)
      and if blocks.is_empty() {
        not plan.requires_blocks
      } else {
        are_proper(plan, blocks) and has_each_once(layout.plots, layout.variety_count, blocks)
      })

  if not layout.fits(plan) { return false }
  prove unwrapped(as_marks(blocks)) == blocks and has_any(as_marks(blocks)) == not blocks.is_empty()
  _ = accept(plan, layout.as_sown(), as_marks(blocks)) catch _ { return false }

  // A block with as many plots as there are varieties, and none twice, has them all.
  prove every block in blocks {
    every variety in 0..layout.variety_count {
      any plot in 0..blocks.size { blocks[plot] == block and layout.plots[plot] == variety }
    }
  } by {
    pigeonhole_in_range(
      plots_in(blocks, block),
      plot => layout.plots[plot],
      0,
      layout.variety_count,
    )
  }

  true
}

fn fully_marked(grid: Grid, marks: [Block?]) -> List<Block> {
  claim succeeds == (marks.size == grid.plot_count() and marks.all(mark => mark is not none))
  claim if succeeds { as_marks(result) == marks and result == unwrapped(marks) }

  if marks.size > grid.plot_count() { fail BlockFlaw.wrong_size }
  var blocks = List<Block>()
  for plot in 0..grid.plot_count() {
    some(some(block)) = marks.get(plot) else fail BlockFlaw.unmarked(plot)
    blocks.push(block)
  }

  blocks
}

fn check_shapes(plan: Plan, blocks: [Block]) {
  require blocks.size == plan.grid.plot_count()
  claim succeeds == are_proper(plan, blocks)

  for block in 1..=last_of(blocks) {
    invariant every earlier in 1..block {
      blocks.has(earlier)
        and size_of(blocks, earlier) == plan.varieties.size
        and is_in_one_piece(plan.grid, blocks, earlier)
    }

    size = blocks.count(it => it == block)
    prove size == size_of(blocks, block) and (size > 0) == blocks.has(block)
    if size == 0 { fail BlockFlaw.skipped(block) }
    if size != plan.varieties.size { fail BlockFlaw.misfit(block, size) }
    if cut_off_plot(plan.grid, blocks, block) is some(plot) {
      fail BlockFlaw.in_pieces(block, plots_in(blocks, block)[0], plot)
    }
  }
}

// Returns one of the block's plots that can't be reached from its first by crossing their sides.
fn cut_off_plot(grid: Grid, blocks: [Block], block: Int) -> Size? {
  claim (result is none) == is_in_one_piece(grid, blocks, block)

  plots = plots_in(blocks, block)
  var reached: List<Size> = [try plots.first()]
  while plots.first_where(
    plot => not reached.has(plot) and reached.any(it => grid.share_a_side(it, plot))
  ) is some(next) {
    invariant reached.has(plots[0]) and every plot in reached { plots.has(plot) }
    invariant every fenced: List<Size> {
      if is_closed(grid, blocks, block, fenced) {
        every plot in reached { fenced.has(plot) == fenced.has(plots[0]) }
      }
    }

    reached.push(next)
  }

  prove is_closed(grid, blocks, block, reached)
  plots.first_where(plot => not reached.has(plot))
}

fn first_repeat(blocks: [Block], sown: [Variety?]) -> BlockFlaw? {
  require sown.size == blocks.size
  claim (result is none) == has_no_repeat(blocks, sown)

  for second in 0..blocks.size {
    variety = sown[second] else continue
    for first in 0..second {
      if blocks[first] == blocks[second] and sown[first] == variety {
        return :sown_twice(blocks[second], variety, first, second)
      }
    }
  }

  none
}

pub fn BlockFlaw.explained(self, plan: Plan) -> Text {
  grid = plan.grid
  match self {
    :required => "This trial requires blocks, so put every plot in one."
    :wrong_size => "Mark only the field's {grid.plot_count()} plots."
    :unmarked(plot) => "Every plot needs a block, but {grid.place_of(plot)} has none."
    :skipped(block) => "Number the blocks from 1 with no gaps. There's no block {block}."
    :misfit(block, plots) => "Every block needs {plan.varieties.size} plots, one for each variety, but block {block} has {plots}."
    :in_pieces(block, first, cut_off) => "Block {block} isn't in one piece: {grid.place_of(cut_off)} is cut off from {grid.place_of(first)}. Plots join by their sides, and not by their corners."
    :sown_twice(block, variety, first, second) => "Block {block} has {plan.varieties[variety]} twice, in {grid.place_of(first)} and in {grid.place_of(second)}."
  }
}
