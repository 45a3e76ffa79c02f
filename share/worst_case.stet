// The most that the soil could distort a layout, with blocks or without. Like a Harvest's
// distortion, each of these is a total over one variety's plots.
import ./blocks { Block, fit, has_each_once, last_of, plots_in, size_of }
import ./harvest { Harvest }
import ./layout { Layout }
import ./plan { Figures, Plan, SoilBonus, Tonnes, Variety }

part proofs/worst_case

pub fn within(blocks: [Block], figures: Figures) -> Tonnes {
  spec count = figures.true_yields.size

  // No layout in these blocks has more distortion.
  claim if are_full_size(blocks, count) {
    every other: Harvest {
      if is_in(blocks, figures, other) and other.distortion() returns distortion {
        distortion <= result
      }
    }
  }

  // And one has just that much.
  claim if are_full_size(blocks, count) {
    any other: Harvest {
      is_in(blocks, figures, other) and other.distortion() == result
    }
  }

  plots = ranked_by_soil(blocks, figures.soil)
  worst = Harvest { figures, layout: Layout { variety_count: figures.true_yields.size, plots } }
  prove if are_full_size(blocks, count) { is_in(blocks, figures, worst) }
  prove every other: Harvest {
    if are_full_size(blocks, count) and is_in(blocks, figures, other) {
      every variety in 0..count {
        worst.soil_under(0) <= other.soil_under(variety) <= worst.soil_under(count - 1)
      }
    }
  } by {
    prove every variety in 0..count {
      worst.soil_under(0) <= other.soil_under(variety) <= worst.soil_under(count - 1)
    } by {
      poorer_in_each_block(blocks, worst, 0, other, variety)
      poorer_in_each_block(blocks, other, variety, worst, count - 1)
    }
  }

  worst.distortion()
}

// For any blocks that are accepted, the worst case is the greatest distortion of all the layouts
// that would be accepted with them.
pub proof fn it_covers_just_what_is_accepted(plan: Plan, blocks: [Block], harvest: Harvest) {
  require not blocks.is_empty() and fit(plan, harvest.layout, blocks)
  claim if within(blocks, harvest.figures) returns worst {
    harvest.distortion() <= worst and any other: Harvest {
      other.figures == harvest.figures
        and fit(plan, other.layout, blocks)
        and other.distortion() == worst
    }
  }
}

// Each block has a plot for each variety, as those that are accepted do.
spec fn are_full_size(blocks: [Block], variety_count: Int) -> Bool {
  every block in blocks { size_of(blocks, block) == variety_count }
}

spec fn is_in(blocks: [Block], figures: Figures, harvest: Harvest) -> Bool {
  harvest.figures == figures
    and has_each_once(harvest.layout.plots, harvest.layout.variety_count, blocks)
}

// Sows each block from its poorest plot to its richest, so that the first variety gets the worst
// of every block, and the last gets the best.
fn ranked_by_soil(blocks: [Block], soil: [SoilBonus]) -> List<Variety> {
  require soil.size == blocks.size
  claim result.size == blocks.size
  claim every block in blocks { is_ranked(blocks, soil, result, block) }

  var plots = List<Variety>.filled(blocks.size, 0)
  for block in 1..last_of(blocks) + 1 {
    invariant plots.size == blocks.size
    invariant every earlier in 1..block { is_ranked(blocks, soil, plots, earlier) }

    spec before = plots
    poorest_first = plots_in(blocks, block).sorted_by(plot => soil[plot])
    for variety, plot in poorest_first {
      invariant plots.size == blocks.size
      invariant every i in 0..variety { plots[poorest_first[i]] == i }
      invariant every other in 0..blocks.size {
        blocks[other] == block or plots[other] == before[other]
      }

      plots[plot] = variety
    }

    prove is_ranked(blocks, soil, plots, block)
  }

  plots
}

// At worst, one variety gets the field's richest plots, and another gets its poorest.
pub fn with_no_blocks(soil: [SoilBonus], plots_each: Size) -> Tonnes {
  poorest_first = soil.sorted()
  var total: Tonnes = 0
  for i in 0..plots_each { total += poorest_first[soil.size - 1 - i] - poorest_first[i] }
  total
}
