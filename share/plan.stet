// The two halves of a trial's design: the plan that trainees see, and the figures that they don't.
import json { Json }
import ./field { Clue, Grid }

pub const max_varieties = 8
pub const max_clues = 6

// A form shows the message that follows each `where`.
pub type Title = Text
  where not it.is_blank() and it.char_count() <= 80, "Enter a title of up to 80 characters."

pub type Name = Text
  where not it.is_blank() and it.char_count() <= 30, "Enter a name of up to 30 characters."

pub type Note = Text where it.char_count() <= 600, "Keep this to 600 characters."

// A variety is known by its position in the plan's list.
pub type Variety = Int where 0 <= it < max_varieties
pub type VarietyCount = Int where 2 <= it <= max_varieties

pub data Plan {
  title: Title,
  crop: Name,
  briefing: Note,
  grid: Grid,
  clues: List<Clue>,
  varieties: List<Name>,
  requires_blocks: Bool = false,
} where 2 <= varieties.size <= max_varieties and (grid.rows * grid.columns) % varieties.size == 0

pub fn Plan.each_variety(self) -> List<Variety> {
  List.filled_by(@varieties.size, variety => variety)
}

pub fn Plan.plots_each(self) -> Size { @grid.plot_count() / @varieties.size }

// Tonnes per hectare. These are decimals and not floats, so sums and comparisons are exact.
pub type Tonnes = Decimal(1)

pub type TrueYield = Tonnes where 0.1 <= it <= 99.9, "Enter a yield from 0.1 to 99.9."
pub type SoilBonus = Tonnes where -20.0 <= it <= 20.0, "Enter a bonus from -20 to 20."

// There's a true yield for each variety, and a soil bonus for each plot.
pub data Figures { true_yields: List<TrueYield>, soil: List<SoilBonus> }

pub fn Figures.fit(self, plan: Plan) -> Bool {
  @soil.size == plan.grid.rows * plan.grid.columns and @true_yields.size == plan.varieties.size
}

// Whoever may see a trial's figures is sent all of them.
pub Figures is Json
