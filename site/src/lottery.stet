// The ways to draw lots for a layout, and how each fares over many draws on a given field.
import random { Rng }
import ../../share/blocks { Block }
import ../../share/harvest { Average, Harvest }
import ../../share/layout { Layout }
import ../../share/plan { Figures, Plan, Tonnes, Variety }

// How the varieties are shuffled: each with all its plots together, all the plots at once, or in
// runs that have every variety once.
type Shuffle = by_variety | by_plot | by_block

// A draw shuffles the varieties into an order for sowing. `steps` says, for each plot, how many are
// sown before it.
pub type Lottery { shuffle: Shuffle, steps: List<Int> }

pub fn Lottery.in_strips(steps: [Int]) -> Lottery { Lottery { shuffle: :by_variety, steps } }

pub fn Lottery.over_the_field(steps: [Int]) -> Lottery { Lottery { shuffle: :by_plot, steps } }

// Each layout in these blocks is equally likely. They're sown one after another, in the order of
// their first plots, so it makes no difference how they're numbered.
pub fn Lottery.within(blocks: [Block]) -> Lottery {
  in_turn = List
    .filled_by(blocks.size, plot => plot)
    .sorted_by(plot => blocks.find(blocks[plot]) else panic("a plot is in its own block"))
  var steps = List.filled(blocks.size, 0)
  for step, plot in in_turn { steps[plot] = step }
  Lottery { shuffle: :by_block, steps }
}

pub fn Lottery.draw(self, plan: Plan, edit rng: Rng) -> Layout {
  order = @shuffle.sowing_order(plan, edit rng)
  Layout { variety_count: plan.varieties.size, plots: @steps.map(step => order[step]) }
}

fn Shuffle.sowing_order(self, plan: Plan, edit rng: Rng) -> List<Variety> {
  var varieties = plan.each_variety(), order = List<Variety>()
  if self is :by_variety {
    rng.shuffle(edit varieties)
    return varieties.flat_map(variety => List.filled(plan.plots_each(), variety))
  }

  for _ in 0..plan.plots_each() {
    rng.shuffle(edit varieties)
    order.extend(varieties)
  }

  if self is :by_plot { rng.shuffle(edit order) }
  order
}

pub const tries = 200

// `misleading` counts the tries that put a pair in the wrong order. `total` adds up their
// distortions exactly, and `distortion` is the mean for each plot, rounded for showing.
pub data TrackRecord { misleading: Int, total: Tonnes, distortion: Average }

pub fn Lottery.track_record(self, plan: Plan, figures: Figures) -> TrackRecord {
  // The mean is the nearest hundredth, or the higher of two that are as near.
  spec plots = tries * (plan.grid.rows * plan.grid.columns / plan.varieties.size)
  claim -plots < 2 * (result.distortion.units * plots - result.total.units * 10) <= plots

  // The seed is fixed, so that everyone in the room sees the same numbers.
  var rng = random.new(1), misleading = 0, total: Tonnes = 0
  for _ in 0..tries {
    // allow(repeated-copy): a field has at most 64 plots.
    harvest = Harvest { figures, layout: @draw(plan, edit rng) }
    if not harvest.wrong_pairs().is_empty() { misleading += 1 }
    total += harvest.distortion()
  }

  distortion = Average.units(total.units * 10).div(tries * plan.plots_each(), :half_up)
  TrackRecord { misleading, total, distortion }
}
