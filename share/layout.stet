// Which variety is sown in each plot, and when that's acceptable.
import ./plan { Plan, Variety, VarietyCount }

// No Layout can be made, sent or saved unless its varieties have equal shares.
pub data Layout { variety_count: VarietyCount, plots: List<Variety> }
  where has_equal_shares(plots, variety_count)

pub fn has_equal_shares(plots: [Variety], variety_count: VarietyCount) -> Bool {
  claim result
    == (plots.size >= variety_count
      and every sown in plots { sown < variety_count }
      and every variety in 0..variety_count {
        plots.count(it => it == variety) == plots.size / variety_count
      })

  if plots.size < variety_count or plots.any(sown => sown >= variety_count) { return false }
  for variety in 0..variety_count {
    if plots.count(it => it == variety) != plots.size / variety_count { return false }
  }

  true
}

pub fn Layout.plots_each(self) -> Size {
  claim every variety in 0..@variety_count { @plots.count(it => it == variety) == result }

  @plots.size / @variety_count
}

pub fn Layout.fits(self, plan: Plan) -> Bool {
  @plots.size == plan.grid.plot_count() and @variety_count == plan.varieties.size
}

// Its plots, in the form that suits a layout with some bare ones.
pub fn Layout.as_sown(self) -> List<Variety?> { @plots.map(variety => some(variety)) }

pub fn Layout.swapped(self, first: Size, second: Size) -> Layout {
  var plots = copy @plots
  plots.swap(first, second)
  Layout { variety_count: @variety_count, plots }
}

pub type Flaw = wrong_size | unknown_variety | unequal_share(variety: Variety, plots: Size)

// Returns `plots` as a Layout for this plan, or fails with what's wrong with them.
pub fn accept(plan: Plan, plots: [Variety]) -> Layout {
  spec plot_count = plan.grid.rows * plan.grid.columns
  claim succeeds
    == (plots.size == plot_count
      and every sown in plots { sown < plan.varieties.size }
      and every variety in 0..plan.varieties.size {
        plots.count(it => it == variety) == plot_count / plan.varieties.size
      })

  claim if succeeds { result.plots == plots and result.fits(plan) }

  // No variety is ever given more ground than another.
  claim if succeeds {
    every a in 0..plan.varieties.size {
      every b in 0..plan.varieties.size { plots.count(it => it == a) == plots.count(it => it == b) }
    }
  }

  if plots.size != plan.grid.plot_count() { fail Flaw.wrong_size }
  if plots.any(sown => sown >= plan.varieties.size) { fail Flaw.unknown_variety }
  for variety in 0..plan.varieties.size {
    share = plots.count(it => it == variety)
    if share != plan.plots_each() { fail Flaw.unequal_share(variety, share) }
  }

  Layout { variety_count: plan.varieties.size, plots }
}

pub fn Flaw.explained(self, plan: Plan) -> Text {
  match self {
    :wrong_size => "Sow each of the field's {plan.grid.plot_count()} plots."
    :unknown_variety => "Sow only this trial's varieties."
    :unequal_share(variety, plots) => "Every variety needs {plan.plots_each().with_noun("plot", "plots")}, but {plan.varieties[variety]} has {plots}."
  }
}
