// A layout that's still being worked on, in which a plot may be bare.
import json { Json }
import random { Rng }
import ../../share/plan { Plan, Variety }

pub data Sowing { plots: List<Variety?>, reasoning: Text = "" }

pub Sowing is Json

pub fn Sowing.bare(plan: Plan) -> Sowing {
  Sowing { plots: List.filled(plan.grid.plot_count(), none) }
}

pub fn Sowing.share_of(self, variety: Variety) -> Size { @plots.count(sown => sown == variety) }

// What has to be done before this can be handed in, if anything. The server has the last word.
pub fn Sowing.to_do(self, plan: Plan) -> Text? {
  for variety, name in plan.varieties {
    extra = @share_of(variety) - plan.plots_each()
    if extra > 0 {
      return "{name} has {extra.with_noun("plot", "plots")} too many."
    }
  }

  bare = @plots.count(sown => sown is none)
  if bare > 0 { "{bare.with_noun("plot", "plots")} still to sow." } else { none }
}

// Draws lots for the bare plots, from the varieties that are short of their share.
pub fn Sowing.filled_at_random(self, plan: Plan, edit rng: Rng) -> List<Variety?> {
  var hat = List<Variety>()
  for variety in 0..plan.varieties.size {
    hat.grow_by(max(0, plan.plots_each() - @share_of(variety)), variety)
  }

  rng.shuffle(edit hat)
  @plots.map(sown => if sown is none { hat.pop() } else { sown })
}
