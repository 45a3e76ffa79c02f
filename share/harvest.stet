// What a layout would have produced, and which varieties it would have put in the wrong order.
import ./layout { Layout }
import ./plan { Figures, Tonnes, Variety }

// A layout, grown on the soil that it was made for.
pub data Harvest { figures: Figures, layout: Layout }
  where figures.soil.size == layout.plots.size and figures.true_yields.size == layout.variety_count

// Two varieties, of which `better` has the higher true yield.
pub data Pair { better: Variety, worse: Variety }

// Tonnes per hectare for each plot, rounded for showing. No order is ever decided by one.
pub type Average = Decimal(2)

pub fn Harvest.plot_yield(self, plot: Size) -> Tonnes {
  require plot < @layout.plots.size
  claim result == @figures.true_yields[@layout.plots[plot]] + @figures.soil[plot]

  @figures.true_yields[@layout.plots[plot]] + @figures.soil[plot]
}

// What a variety's plots yield between them, in tenths of a tonne, just as the brief puts it.
spec fn Harvest.weighed(self, variety: Int) -> Int {
  range_list(0, @layout.plots.size).sum(plot => @weighed_from(plot, variety))
}

spec fn Harvest.weighed_from(self, plot: Int, variety: Int) -> Int {
  if @layout.plots[plot] != variety { return 0 }
  @figures.true_yields[variety].units + @figures.soil[plot].units
}

// Every variety has the same number of plots, so totals rank them just as exact averages would.
pub fn Harvest.total(self, variety: Variety) -> Tonnes {
  require variety < @layout.variety_count
  claim result.units == @weighed(variety)

  var total: Tonnes = 0
  for plot in 0..@layout.plots.size {
    if @layout.plots[plot] == variety { total += @plot_yield(plot) }
  }

  total
}

// The soil bonuses under a variety's plots, in tenths of a tonne.
pub spec fn Harvest.soil_under(self, variety: Int) -> Int {
  range_list(0, @layout.plots.size).sum(plot => @soil_from(plot, variety))
}

spec fn Harvest.soil_from(self, plot: Int, variety: Int) -> Int {
  if @layout.plots[plot] == variety { @figures.soil[plot].units } else { 0 }
}

// The bonuses under a variety's plots, which are all that its total owes to the soil.
pub fn Harvest.soil_total(self, variety: Variety) -> Tonnes {
  require variety < @layout.variety_count
  claim result.units == @soil_under(variety)
  claim result.units
    == @weighed(variety) - @figures.true_yields[variety].units * @layout.plots_each()

  var total: Tonnes = 0
  for plot, sown in @layout.plots {
    invariant total.units
        + @figures.true_yields[variety].units * @layout.plots[..plot].count(it => it == variety)
      == range_list(0, plot).sum(earlier => @weighed_from(earlier, variety))

    if sown == variety { total += @figures.soil[plot] }
  }

  prove @layout.plots.count(it => it == variety) == @layout.plots_each()
  total
}

// Every pair whose true yields differ, and so have an order to get right.
pub fn Harvest.pairs(self) -> List<Pair> {
  claim every pair: Pair { result.has(pair) == @is_truly_ordered(pair) }
  claim has_no_repeats(result)

  var pairs = List<Pair>()
  for better in 0..@layout.variety_count {
    invariant every pair: Pair {
      pairs.has(pair) == (@is_truly_ordered(pair) and pair.better < better)
    }

    for worse in 0..@layout.variety_count {
      invariant every pair: Pair {
        pairs.has(pair) == (@is_truly_ordered(pair) and (pair.better, pair.worse) < (better, worse))
      }

      if @figures.true_yields[better] > @figures.true_yields[worse] {
        pairs.push(Pair { better, worse })
      }
    }
  }

  pairs
}

spec fn Harvest.is_truly_ordered(self, pair: Pair) -> Bool {
  pair.better < @layout.variety_count
    and pair.worse < @layout.variety_count
    and @figures.true_yields[pair.better] > @figures.true_yields[pair.worse]
}

// No two varieties are listed together twice, either way round, so the list's size counts pairs.
spec fn has_no_repeats(pairs: [Pair]) -> Bool {
  pairs.all_distinct(pair => (min(pair.better, pair.worse), max(pair.better, pair.worse)))
}

// The pairs in which the worse variety harvests more.
pub fn Harvest.wrong_pairs(self) -> List<Pair> {
  claim every pair: Pair {
    result.has(pair) == (@is_truly_ordered(pair) and @weighed(pair.better) < @weighed(pair.worse))
  }

  claim has_no_repeats(result)

  @pairs().filter(pair => @total(pair.better) < @total(pair.worse))
}

// The pairs that truly differ, but harvest exactly the same.
pub fn Harvest.dead_heats(self) -> List<Pair> {
  claim every pair: Pair {
    result.has(pair) == (@is_truly_ordered(pair) and @weighed(pair.better) == @weighed(pair.worse))
  }

  claim has_no_repeats(result)

  @pairs().filter(pair => @total(pair.better) == @total(pair.worse))
}

// The headline can't say "4 of 3 pairs", and the list below it has each pair just once.
pub proof fn no_pair_is_counted_twice(harvest: Harvest) {
  claim has_no_repeats(harvest.wrong_pairs() + harvest.dead_heats())
  claim harvest.wrong_pairs().size + harvest.dead_heats().size <= harvest.pairs().size
}

// A trainee is never blamed for a pair unless they gave the worse variety the better soil.
pub proof fn only_soil_makes_a_pair_wrong(harvest: Harvest, pair: Pair) {
  claim if harvest.wrong_pairs().has(pair) {
    harvest.soil_total(pair.worse) > harvest.soil_total(pair.better)
  }
}

// How much more the soil gave the luckiest variety than the unluckiest, over all their plots.
pub fn Harvest.distortion(self) -> Tonnes {
  // No two varieties' soils differ by more, and some two differ by just that.
  spec count = @layout.variety_count
  claim every a in 0..count {
    every b in 0..count { @soil_under(a) - @soil_under(b) <= result.units }
  }

  claim any a in 0..count {
    any b in 0..count { @soil_under(a) - @soil_under(b) == result.units }
  }

  var least = @soil_total(0), most = @soil_total(0)
  for variety in 1..@layout.variety_count {
    least = min(least, @soil_total(variety))
    most = max(most, @soil_total(variety))
  }

  most - least
}

pub fn Harvest.true_gap(self, pair: Pair) -> Tonnes {
  @figures.true_yields[pair.better] - @figures.true_yields[pair.worse]
}

pub fn Harvest.has_every_pair_right(self) -> Bool {
  claim result == every pair: Pair {
    if @is_truly_ordered(pair) { @weighed(pair.better) > @weighed(pair.worse) }
  }

  @wrong_pairs().is_empty() and @dead_heats().is_empty()
}

// Whether every pair is right, though the same pattern gets one wrong for some other way of giving
// the varieties its places.
pub fn Harvest.is_lucky(self) -> Bool {
  claim result
    == (@has_every_pair_right() and any pair: Pair {
      @is_truly_ordered(pair) and @true_lead(pair) < @distortion().units
    })

  distortion = @distortion()
  @has_every_pair_right()
    and @pairs().any(pair => @true_gap(pair) * @layout.plots_each() < distortion)
}

// How far ahead the better variety's total would be on even soil, in tenths of a tonne.
spec fn Harvest.true_lead(self, pair: Pair) -> Int {
  (@figures.true_yields[pair.better].units - @figures.true_yields[pair.worse].units)
    * (@layout.plots.size / @layout.variety_count)
}

// A layout that's said to share out the soil evenly is never blamed for a pair, or called lucky.
pub proof fn even_shares_need_no_luck(harvest: Harvest) {
  claim if harvest.distortion() == 0 { harvest.has_every_pair_right() and not harvest.is_lucky() }

  prove every pair: Pair {
    if harvest.is_truly_ordered(pair) {
      harvest.true_lead(pair) > 0
        and harvest.weighed(pair.better) - harvest.weighed(pair.worse)
          == harvest.true_lead(pair)
            + harvest.soil_total(pair.better).units
            - harvest.soil_total(pair.worse).units
    }
  }
}

// If a layout is praised with no word of luck, then no pair would have come out wrong on any other
// two varieties' plots either.
pub proof fn luck_never_passes_for_fairness(harvest: Harvest, pair: Pair, a: Variety, b: Variety) {
  require a < harvest.layout.variety_count and b < harvest.layout.variety_count
  claim if harvest.has_every_pair_right()
      and not harvest.is_lucky()
      and harvest.is_truly_ordered(pair) {
    harvest.true_lead(pair) + harvest.soil_under(a) >= harvest.soil_under(b)
  }
}

// Shares a total out among one variety's plots. A half goes upward even if it's negative, so that a
// true yield and its rounded soil still add up to its rounded harvest.
pub fn Harvest.per_plot(self, total: Tonnes) -> Average {
  // It's the nearest hundredth, or the higher of two that are as near.
  spec share = @layout.plots.size / @layout.variety_count
  claim -share < 2 * (result.units * share - total.units * 10) <= share

  Average.units(total.units * 10)
    .div(@layout.plots_each(), if total < 0 { :half_down } else { :half_up })
}

// Someone who adds up a row of the varieties' table gets the harvest that it shows.
pub proof fn averages_add_up(harvest: Harvest, variety: Variety) {
  require variety < harvest.layout.variety_count
  claim harvest.per_plot(harvest.total(variety)).units
    == harvest.figures.true_yields[variety].units * 10
      + harvest.per_plot(harvest.soil_total(variety)).units
}

// Two totals may look the same once they're rounded, but the smaller never looks the larger.
pub proof fn rounding_reverses_no_order(harvest: Harvest, smaller: Tonnes, larger: Tonnes) {
  require smaller <= larger
  claim harvest.per_plot(smaller) <= harvest.per_plot(larger)
}
