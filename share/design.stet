// A trial as its officer writes it, with the plan and the figures side by side.
import calls
import unicode
import ./field { Clue, Grid, Side }
import ./plan { Figures, max_clues, max_varieties, Name, Note, Plan, SoilBonus, Title, TrueYield }

pub data VarietyDesign { name: Name, true_yield: TrueYield }

// `soil` has a list for each row, so it also gives the field's size.
pub data Design {
  title: Title,
  crop: Name,
  briefing: Note,
  clues: List<Clue>,
  varieties: List<VarietyDesign>,
  soil: List<List<SoilBonus>>,
}

pub fn Design.new(plan: Plan, figures: Figures) -> Design {
  Plan { title, crop, briefing, grid, clues, varieties: names } = plan
  varieties = List.filled_by(names.size, i => VarietyDesign {
    name: names[i],
    true_yield: figures.true_yields[i],
  })

  Design { title, crop, briefing, clues, varieties, soil: grid.in_rows(figures.soil) }
}

// Separates what trainees see from what they don't, or tells the officer what to put right.
pub fn Design.split(self) -> (Plan, Figures) {
  // Every plot gets a bonus, and every variety a true yield.
  claim if succeeds {
    result.1.soil.size == result.0.grid.rows * result.0.grid.columns
      and result.1.true_yields.size == result.0.varieties.size
  }

  // No layout can make a plot yield less than nothing.
  claim if succeeds {
    every true_yield in result.1.true_yields {
      every bonus in result.1.soil { true_yield + bonus >= 0 }
    }
  }

  grid = @grid() else fail calls.invalid("A field needs 2 to 8 rows, each with 2 to 8 plots.")
  if @clues.size > max_clues { fail calls.invalid("Give at most {max_clues} clues.") }
  @check_varieties(grid)

  figures = Figures {
    true_yields: @varieties.map(it => it.true_yield),
    soil: List.filled_by(grid.plot_count(), plot => @soil[grid.row_of(plot)][grid.column_of(plot)]),
  }

  check_nothing_is_negative(figures)
  varieties = @varieties.map(it => it.name)
  (
    Plan { title: @title, crop: @crop, briefing: @briefing, grid, clues: @clues, varieties },
    figures,
  )
}

fn Design.grid(self) -> Grid? {
  rows = try Side.of(@soil.size)
  columns = try Side.of(@soil[0].size)
  if @soil.all(row => row.size == columns) { Grid { rows, columns } } else { none }
}

fn Design.check_varieties(self, grid: Grid) {
  if not (2 <= @varieties.size <= max_varieties) {
    fail calls.invalid("A trial needs 2 to {max_varieties} varieties.")
  }

  if uneven_share(grid.plot_count(), @varieties.size) is some(reason) { fail calls.invalid(reason) }
  if Set.of(@varieties.map(it => unicode.name_key(it.name))).size < @varieties.size {
    fail calls.invalid("Give each variety a different name.")
  }
}

// Says why no layout of such a field could be accepted, if none could.
pub fn uneven_share(plot_count: Size, variety_count: Size) -> Text? {
  if variety_count > 0 and plot_count % variety_count == 0 { return none }
  "{plot_count} plots can't be shared equally among {variety_count} varieties."
}

fn check_nothing_is_negative(figures: Figures) {
  claim succeeds == every true_yield in figures.true_yields {
    every bonus in figures.soil { true_yield + bonus >= 0 }
  }

  for true_yield in figures.true_yields {
    if figures.soil.first_where(bonus => true_yield + bonus < 0) is some(bonus) {
      fail calls.invalid(
        "A true yield of {true_yield} on a soil bonus of {bonus} would harvest less than nothing."
      )
    }
  }
}
