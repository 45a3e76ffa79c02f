// A layout that's still being worked on, in which a plot may be bare.
import json { Json }
import random { Rng }
import ../../share/blocks { Block }
import ../../share/plan { Plan, Variety }

// `marks` has each plot's block. It's empty while no plot has one, so that equal work compares
// equal.
pub data Sowing { plots: List<Variety?>, marks: List<Block?> = [], reasoning: Text = "" }

pub Sowing is Json

pub fn Sowing.bare(plan: Plan) -> Sowing {
  Sowing { plots: List.filled(plan.grid.plot_count(), none) }
}

pub fn Sowing.share_of(self, variety: Variety) -> Size { @plots.count(sown => sown == variety) }

pub fn Sowing.with_mark(self, plot: Size, block: Block?) -> Sowing {
  var marks = if @marks.is_empty() { List<Block?>.filled(@plots.size, none) } else { copy @marks }
  marks[plot] = block
  Sowing { ..self, marks: if blocks.has_any(marks) { marks } else { [] } }
}

// What has to be done before this can be handed in, if anything. The server has the last word.
pub fn Sowing.to_do(self, plan: Plan) -> Text? {
  _ = blocks.accept(plan, @plots, @marks) catch flaw { return flaw.explained(plan) }
  for variety, name in plan.varieties {
    extra = @share_of(variety) - plan.plots_each()
    if extra > 0 {
      return "{name} has {extra.with_noun("plot", "plots")} too many."
    }
  }

  bare = @plots.count(sown => sown is none)
  if bare > 0 { "{bare.with_noun("plot", "plots")} still to sow." } else { none }
}

// Draws lots for the bare plots, from the varieties that are short of their share. If any plot is
// marked, it does that within each block, or else fails with what's wrong with the blocks.
pub fn Sowing.filled_at_random(self, plan: Plan, edit rng: Rng) -> List<Variety?> {
  if blocks.has_any(@marks) {
    return @filled_within(plan, blocks.accept(plan, @plots, @marks), edit rng)
  }

  var hat = List<Variety>()
  for variety in 0..plan.varieties.size {
    hat.grow_by(max(0, plan.plots_each() - @share_of(variety)), variety)
  }

  rng.shuffle(edit hat)
  @plots.map(sown => if sown is none { hat.pop() } else { sown })
}

fn Sowing.filled_within(self, plan: Plan, its_blocks: [Block], edit rng: Rng) -> List<Variety?> {
  var filled = copy @plots
  for block in 1..=plan.plots_each() {
    plots = blocks.plots_in(its_blocks, block)
    var hat = plan.each_variety().filter(variety => not plots.any(plot => @plots[plot] == variety))
    rng.shuffle(edit hat)
    for plot in plots {
      if filled[plot] is none { filled[plot] = hat.pop() }
    }
  }

  filled
}
