// The usual ways to lay out a trial, and how each would fare on a given field.
import random { Rng }
import ../../share/blocks { Block }
import ../../share/harvest { Average, Harvest }
import ../../share/layout { Layout }
import ../../share/plan { Figures, Plan, Tonnes, Variety }

pub table Method | label: Str                | how: Str {
  row_strips     | "Strips along the rows"   | "Each variety's plots lie together, west to east."
  column_strips  | "Strips down the columns" | "Each variety's plots lie together, north to south."
  lots           | "Completely random"       | "Lots are drawn for the whole field at once."
  row_blocks     | "Blocks along the rows"   | "Each run of plots, west to east, has every variety once."
  column_blocks  | "Blocks down the columns" | "Each run of plots, north to south, has every variety once."
}

// Returns one of the layouts that this method can give.
pub fn Method.draw(self, plan: Plan, edit rng: Rng) -> Layout {
  sown_in_steps(plan, @sowing_order(plan, edit rng), @steps(plan))
}

// The blocks that this method sows within, which are empty if it has none.
pub fn Method.blocks(self, plan: Plan) -> List<Block> {
  if self is not :row_blocks | :column_blocks { return [] }
  @steps(plan).map(step => step / plan.varieties.size + 1)
}

// For each plot, how many are sown before it.
fn Method.steps(self, plan: Plan) -> List<Int> {
  grid = plan.grid
  List.filled_by(grid.plot_count(), plot => {
    (row, column) = (grid.row_of(plot), grid.column_of(plot))
    if self is :column_strips | :column_blocks {
      drill_step(column, row, grid.rows)
    } else {
      drill_step(row, column, grid.columns)
    }
  })
}

// A seed drill turns round at the end of each pass, so plots that are sown in turn always touch.
fn drill_step(pass: Size, position: Size, pass_length: Size) -> Int {
  pass * pass_length + if pass % 2 == 0 { position } else { pass_length - 1 - position }
}

fn Method.sowing_order(self, plan: Plan, edit rng: Rng) -> List<Variety> {
  var varieties = plan.each_variety(), order = List<Variety>()
  if self is :row_strips | :column_strips {
    rng.shuffle(edit varieties)
    return varieties.flat_map(variety => List.filled(plan.plots_each(), variety))
  }

  for _ in 0..plan.plots_each() {
    rng.shuffle(edit varieties)
    order.extend(varieties)
  }

  if self is :lots { rng.shuffle(edit order) }
  order
}

// Returns one of the layouts in these blocks, each of which is equally likely.
pub fn draw_within(plan: Plan, blocks: [Block], edit rng: Rng) -> Layout {
  sown_in_steps(plan, Method.row_blocks.sowing_order(plan, edit rng), steps_within(blocks))
}

fn sown_in_steps(plan: Plan, order: [Variety], steps: [Int]) -> Layout {
  Layout { variety_count: plan.varieties.size, plots: steps.map(step => order[step]) }
}

// For each plot, how many are sown before it, if the blocks are sown one after another. They go in
// the order of their first plots, so it makes no difference how they're numbered.
fn steps_within(blocks: [Block]) -> List<Int> {
  in_turn = List
    .filled_by(blocks.size, plot => plot)
    .sorted_by(plot => blocks.find(blocks[plot]) else panic("a plot is in its own block"))
  var steps = List.filled(blocks.size, 0)
  for step, plot in in_turn { steps[plot] = step }
  steps
}

pub const tries = 200

// `misleading` counts the tries that put a pair in the wrong order. `total` adds up their
// distortions exactly, and `distortion` is the mean for each plot, rounded for showing.
pub data TrackRecord { misleading: Int, total: Tonnes, distortion: Average }

pub fn Method.track_record(self, plan: Plan, figures: Figures) -> TrackRecord {
  if self is :row_blocks | :column_blocks { return record_within(plan, figures, @blocks(plan)) }
  record_of(plan, figures, self, @steps(plan))
}

// It depends only on which plots share a block.
pub fn record_within(plan: Plan, figures: Figures, blocks: [Block]) -> TrackRecord {
  record_of(plan, figures, :row_blocks, steps_within(blocks))
}

// Each try draws a sowing order as `method` does, and sows it in these steps.
fn record_of(plan: Plan, figures: Figures, method: Method, steps: [Int]) -> TrackRecord {
  // The mean is the nearest hundredth, or the higher of two that are as near.
  spec plots = tries * (plan.grid.rows * plan.grid.columns / plan.varieties.size)
  claim -plots < 2 * (result.distortion.units * plots - result.total.units * 10) <= plots

  // The seed is fixed, so that everyone in the room sees the same numbers.
  var rng = random.new(1), misleading = 0, total: Tonnes = 0
  for _ in 0..tries {
    order = method.sowing_order(plan, edit rng)

    // allow(repeated-copy): a field has at most 64 plots.
    harvest = Harvest { figures, layout: sown_in_steps(plan, order, steps) }
    if not harvest.wrong_pairs().is_empty() { misleading += 1 }
    total += harvest.distortion()
  }

  distortion = Average.units(total.units * 10).div(tries * plan.plots_each(), :half_up)
  TrackRecord { misleading, total, distortion }
}
