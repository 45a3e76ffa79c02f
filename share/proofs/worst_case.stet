part of worst_case

// The block's plots have the first varieties, once each, and a later variety never has poorer soil.
spec fn is_ranked(blocks: [Block], soil: [SoilBonus], plots: [Variety], block: Int) -> Bool {
  soil.size == blocks.size
    and plots.size == blocks.size
    and every variety in 0..size_of(blocks, block) {
      any plot in 0..blocks.size { blocks[plot] == block and plots[plot] == variety }
    }
    and every a in 0..blocks.size {
      every b in 0..blocks.size {
        if a != b and blocks[a] == block and blocks[b] == block {
          plots[a] != plots[b] and (plots[a] > plots[b] or soil[a] <= soil[b])
        }
      }
    }
}

// What a plot adds to a variety's soil, if only the blocks up to `last` are counted.
spec fn soil_at(blocks: [Block], harvest: Harvest, variety: Int, last: Int, plot: Int) -> Int {
  if not (0 <= plot < blocks.size and plot < harvest.layout.plots.size) { return 0 }
  if blocks[plot] <= last and harvest.layout.plots[plot] == variety {
    harvest.figures.soil[plot].units
  } else {
    0
  }
}

spec fn soil_up_to(blocks: [Block], harvest: Harvest, variety: Int, last: Int) -> Int {
  range_list(0, blocks.size).sum(plot => soil_at(blocks, harvest, variety, last, plot))
}

spec fn is_poorer(blocks: [Block], poor: Harvest, a: Int, rich: Harvest, b: Int) -> Bool {
  is_in(blocks, poor.figures, poor)
    and is_in(blocks, poor.figures, rich)
    and 0 <= a < poor.layout.variety_count
    and 0 <= b < rich.layout.variety_count
    and every i in 0..blocks.size {
      every j in 0..blocks.size {
        if blocks[i] == blocks[j] and poor.layout.plots[i] == a and rich.layout.plots[j] == b {
          poor.figures.soil[i] <= poor.figures.soil[j]
        }
      }
    }
}

// If one variety's plot is never the richer in any block, nor is its soil over the whole field.
proof fn poorer_in_each_block(blocks: [Block], poor: Harvest, a: Int, rich: Harvest, b: Int) {
  require is_poorer(blocks, poor, a, rich, b)
  claim poor.soil_under(a) <= rich.soil_under(b)

  poorer_up_to(blocks, poor, a, rich, b, 32)
  prove soil_up_to(blocks, poor, a, 32) == poor.soil_under(a)
  prove soil_up_to(blocks, rich, b, 32) == rich.soil_under(b)
}

proof fn poorer_up_to(blocks: [Block], poor: Harvest, a: Int, rich: Harvest, b: Int, last: Int) {
  require is_poorer(blocks, poor, a, rich, b) and last >= 0
  decreases last
  claim soil_up_to(blocks, poor, a, last) <= soil_up_to(blocks, rich, b, last)

  if last == 0 { return }
  poorer_up_to(blocks, poor, a, rich, b, last - 1)
  if not blocks.any(block => block == last) {
    prove soil_up_to(blocks, poor, a, last) == soil_up_to(blocks, poor, a, last - 1)
    prove soil_up_to(blocks, rich, b, last) == soil_up_to(blocks, rich, b, last - 1)
    return
  }

  one_more_block(blocks, poor, a, last)
  one_more_block(blocks, rich, b, last)
}

// Each block adds the soil of its one plot of that variety.
proof fn one_more_block(blocks: [Block], harvest: Harvest, variety: Int, last: Int) {
  require is_in(blocks, harvest.figures, harvest)
  claim every plot in 0..blocks.size {
    if blocks[plot] == last and harvest.layout.plots[plot] == variety {
      soil_up_to(blocks, harvest, variety, last)
        == soil_up_to(blocks, harvest, variety, last - 1) + harvest.figures.soil[plot].units
    }
  } by {
    // The two sums differ only at that plot.
    sum_differs_at(
      range_list(0, blocks.size),
      plot,
      it => soil_at(blocks, harvest, variety, last, it),
      it => soil_at(blocks, harvest, variety, last - 1, it),
    )
  }
}
