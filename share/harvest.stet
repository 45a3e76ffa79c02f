// What a layout would have produced, and which varieties it would have put in the wrong order.
import ./layout { Layout }
import ./plan { Figures, Tonnes, Variety }

// A layout, grown on the soil that it was made for.
pub data Harvest { figures: Figures, layout: Layout }
  where figures.soil.size == layout.plots.size and figures.true_yields.size == layout.variety_count

// Two varieties, of which `better` has the higher true yield.
pub data Pair { better: Variety, worse: Variety }

// Tonnes per hectare for each plot, rounded for showing. No order is ever decided by one.
pub type Average = Decimal(2)

pub fn Harvest.plot_yield(self, plot: Size) -> Tonnes {
  require plot < @layout.plots.size
  claim result == @figures.true_yields[@layout.plots[plot]] + @figures.soil[plot]

  @figures.true_yields[@layout.plots[plot]] + @figures.soil[plot]
}

// What a variety's plots yield between them, in tenths of a tonne, just as the brief puts it.
spec fn Harvest.weighed(self, variety: Int) -> Int {
  range_list(0, @layout.plots.size).sum(plot => @weighed_from(plot, variety))
}

spec fn Harvest.weighed_from(self, plot: Int, variety: Int) -> Int {
  if @layout.plots[plot] != variety { return 0 }
  @figures.true_yields[variety].units + @figures.soil[plot].units
}

// Every variety has the same number of plots, so totals rank them just as exact averages would.
pub fn Harvest.total(self, variety: Variety) -> Tonnes {
  require variety < @layout.variety_count
  claim result.units == @weighed(variety)

  var total: Tonnes = 0
  for plot in 0..@layout.plots.size {
    if @layout.plots[plot] == variety { total += @plot_yield(plot) }
  }

  total
}

// The bonuses under a variety's plots, which are all that its total owes to the soil.
pub fn Harvest.soil_total(self, variety: Variety) -> Tonnes {
  require variety < @layout.variety_count
  claim result.units
    == @weighed(variety) - @figures.true_yields[variety].units * @layout.plots_each()

  var total: Tonnes = 0
  for plot, sown in @layout.plots {
    invariant total.units
        + @figures.true_yields[variety].units * @layout.plots[..plot].count(it => it == variety)
      == range_list(0, plot).sum(earlier => @weighed_from(earlier, variety))

    if sown == variety { total += @figures.soil[plot] }
  }

  prove @layout.plots.count(it => it == variety) == @layout.plots_each()
  total
}

// Every pair whose true yields differ, and so have an order to get right.
pub fn Harvest.pairs(self) -> List<Pair> {
  claim every pair: Pair { result.has(pair) == @is_truly_ordered(pair) }
  claim has_no_repeats(result)

  var pairs = List<Pair>()
  for better in 0..@layout.variety_count {
    invariant every pair: Pair {
      pairs.has(pair) == (@is_truly_ordered(pair) and pair.better < better)
    }

    for worse in 0..@layout.variety_count {
      invariant every pair: Pair {
        pairs.has(pair) == (@is_truly_ordered(pair) and (pair.better, pair.worse) < (better, worse))
      }

      if @figures.true_yields[better] > @figures.true_yields[worse] {
        pairs.push(Pair { better, worse })
      }
    }
  }

  pairs
}

spec fn Harvest.is_truly_ordered(self, pair: Pair) -> Bool {
  pair.better < @layout.variety_count
    and pair.worse < @layout.variety_count
    and @figures.true_yields[pair.better] > @figures.true_yields[pair.worse]
}

// No two varieties are listed together twice, either way round, so the list's size counts pairs.
spec fn has_no_repeats(pairs: [Pair]) -> Bool {
  pairs.all_distinct(pair => (min(pair.better, pair.worse), max(pair.better, pair.worse)))
}

// The pairs in which the worse variety harvests more.
pub fn Harvest.wrong_pairs(self) -> List<Pair> {
  claim every pair: Pair {
    result.has(pair) == (@is_truly_ordered(pair) and @weighed(pair.better) < @weighed(pair.worse))
  }

  claim has_no_repeats(result)

  @pairs().filter(pair => @total(pair.better) < @total(pair.worse))
}

// The pairs that truly differ, but harvest exactly the same.
pub fn Harvest.dead_heats(self) -> List<Pair> {
  claim every pair: Pair {
    result.has(pair) == (@is_truly_ordered(pair) and @weighed(pair.better) == @weighed(pair.worse))
  }

  claim has_no_repeats(result)

  @pairs().filter(pair => @total(pair.better) == @total(pair.worse))
}

// The headline can't say "4 of 3 pairs", and the list below it has each pair just once.
pub proof fn no_pair_is_counted_twice(harvest: Harvest) {
  claim has_no_repeats(harvest.wrong_pairs() + harvest.dead_heats())
  claim harvest.wrong_pairs().size + harvest.dead_heats().size <= harvest.pairs().size
}

// A trainee is never blamed for a pair unless they gave the worse variety the better soil.
pub proof fn only_soil_makes_a_pair_wrong(harvest: Harvest, pair: Pair) {
  claim if harvest.wrong_pairs().has(pair) {
    harvest.soil_total(pair.worse) > harvest.soil_total(pair.better)
  }
}

// How much more the soil gave the luckiest variety than the unluckiest, over all their plots.
pub fn Harvest.distortion(self) -> Tonnes {
  var least = @soil_total(0), most = @soil_total(0)
  for variety in 1..@layout.variety_count {
    least = min(least, @soil_total(variety))
    most = max(most, @soil_total(variety))
  }

  most - least
}

pub fn Harvest.true_gap(self, pair: Pair) -> Tonnes {
  @figures.true_yields[pair.better] - @figures.true_yields[pair.worse]
}

// Whether the same pattern gets some pair wrong, for some way of giving the varieties its places.
pub fn Harvest.could_mislead(self) -> Bool {
  distortion = @distortion()
  @pairs().any(pair => @true_gap(pair) * @layout.plots_each() < distortion)
}

// Shares a total out among one variety's plots. A half goes upward even if it's negative, so that a
// true yield and its rounded soil still add up to its rounded harvest.
pub fn Harvest.per_plot(self, total: Tonnes) -> Average {
  // It's the nearest hundredth, or the higher of two that are as near.
  spec share = @layout.plots.size / @layout.variety_count
  claim -share < 2 * (result.units * share - total.units * 10) <= share

  Average.units(total.units * 10)
    .div(@layout.plots_each(), if total < 0 { :half_down } else { :half_up })
}

// Someone who adds up a row of the varieties' table gets the harvest that it shows.
pub proof fn averages_add_up(harvest: Harvest, variety: Variety) {
  require variety < harvest.layout.variety_count
  claim harvest.per_plot(harvest.total(variety)).units
    == harvest.figures.true_yields[variety].units * 10
      + harvest.per_plot(harvest.soil_total(variety)).units
}

// Two totals may look the same once they're rounded, but the smaller never looks the larger.
pub proof fn rounding_reverses_no_order(harvest: Harvest, smaller: Tonnes, larger: Tonnes) {
  require smaller <= larger
  claim harvest.per_plot(smaller) <= harvest.per_plot(larger)
}
