// The most that the soil could distort a layout, with blocks or without. Like a Harvest's
// distortion, each of these is a total over one variety's plots.
import ./blocks { Block, plots_in }
import ./plan { SoilBonus, Tonnes }

// At worst, one variety gets each block's richest plot, and another gets each block's poorest.
pub fn within(blocks: [Block], soil: [SoilBonus], block_count: Size) -> Tonnes {
  var total: Tonnes = 0
  for block in 1..=block_count {
    poorest_first = plots_in(blocks, block).sorted_by(plot => soil[plot])
    total += soil[poorest_first[poorest_first.size - 1]] - soil[poorest_first[0]]
  }

  total
}

// At worst, one variety gets the field's richest plots, and another gets its poorest.
pub fn with_no_blocks(soil: [SoilBonus], plots_each: Size) -> Tonnes {
  poorest_first = soil.sorted()
  var total: Tonnes = 0
  for i in 0..plots_each { total += poorest_first[soil.size - 1 - i] - poorest_first[i] }
  total
}
