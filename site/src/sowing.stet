// A layout that's still being worked on, in which a plot may be bare. share/work.stet has the
// shapes that it takes once it's handed in.
import calls
import json { Json }
import random { Rng }
import ../../share/blocks { as_marks, Block }
import ../../share/plan { Note, Plan, Variety }
import ../../share/work { Entry, Offer }

// `marks` has each plot's block. It's empty while no plot has one, so that equal work compares
// equal.
pub data Sowing { plots: List<Variety?>, marks: List<Block?> = [], reasoning: Text = "" }

pub Sowing is Json

pub fn Sowing.bare(plan: Plan) -> Sowing {
  Sowing { plots: List.filled(plan.grid.plot_count(), none) }
}

pub fn Sowing.from_entry(entry: Entry) -> Sowing {
  Sowing {
    plots: entry.layout.as_sown(),
    marks: as_marks(entry.blocks),
    reasoning: entry.reasoning,
  }
}

// Bare plots are left out, so the server refuses a sowing that has any.
pub fn Sowing.as_offer(self) -> Offer {
  reasoning = Note.of(@reasoning) else fail calls.invalid("Keep your reasoning to 600 characters.")
  Offer { plots: @plots.filter_map(it => it), reasoning, marks: @marks }
}

pub fn Sowing.share_of(self, variety: Variety) -> Size { @plots.count(sown => sown == variety) }

pub fn Sowing.with_variety(self, plot: Size, variety: Variety?) -> Sowing {
  var plots = copy @plots
  plots[plot] = variety
  Sowing { ..self, plots }
}

pub fn Sowing.with_mark(self, plot: Size, block: Block?) -> Sowing {
  var marks = if @marks.is_empty() { List<Block?>.filled(@plots.size, none) } else { copy @marks }
  marks[plot] = block
  Sowing { ..self, marks: if blocks.has_any(marks) { marks } else { [] } }
}

// What has to be done before this can be handed in, if anything. The server has the last word.
pub fn Sowing.to_do(self, plan: Plan) -> Text? {
  _ = blocks.accept(plan, @plots, @marks) catch flaw { return flaw.explained(plan) }
  for variety, name in plan.varieties {
    extra = @share_of(variety) - plan.plots_each()
    if extra > 0 {
      return "{name} has {extra.with_noun("plot", "plots")} too many."
    }
  }

  bare = @plots.count(sown => sown is none)
  if bare > 0 { "{bare.with_noun("plot", "plots")} still to sow." } else { none }
}

// Draws lots for the bare plots, from the varieties that are short of their share. If any plot is
// marked, it does that within each block, or else fails with what's wrong with the blocks.
pub fn Sowing.filled_at_random(self, plan: Plan, edit rng: Rng) -> List<Variety?> {
  if blocks.has_any(@marks) {
    return @filled_within(plan, blocks.accept(plan, @plots, @marks), edit rng)
  }

  var hat = List<Variety>()
  for variety in 0..plan.varieties.size {
    hat.grow_by(max(0, plan.plots_each() - @share_of(variety)), variety)
  }

  rng.shuffle(edit hat)
  @plots.map(sown => if sown is none { hat.pop() } else { sown })
}

fn Sowing.filled_within(self, plan: Plan, its_blocks: [Block], edit rng: Rng) -> List<Variety?> {
  var filled = copy @plots
  for block in 1..=plan.plots_each() {
    plots = blocks.plots_in(its_blocks, block)
    var hat = plan.each_variety().filter(variety => not plots.any(plot => @plots[plot] == variety))
    rng.shuffle(edit hat)
    for plot in plots {
      if filled[plot] is none { filled[plot] = hat.pop() }
    }
  }

  filled
}
