// A trial as its officer writes it, with the plan and the figures side by side.
import calls
import json { Json }
import ./field { Clue, Grid, Side }
import ./name_matching { match_key }
import ./plan { Figures, max_clues, max_varieties, Name, Note, Plan, SoilBonus, Title, TrueYield }

pub data VarietyDesign { name: Name, true_yield: TrueYield }

// `soil` has a list for each row, so it also gives the field's size.
pub data Design {
  title: Title,
  crop: Name,
  briefing: Note,
  clues: List<Clue>,
  varieties: List<VarietyDesign>,
  soil: List<List<SoilBonus>>,
  requires_blocks: Bool = false,
}

// An unsaved copy keeps its original on the device.
pub Design is Json

pub fn Design.new(plan: Plan, figures: Figures) -> Design {
  require figures.fit(plan)
  claim never panics

  Plan { title, crop, briefing, grid, clues, varieties: names, requires_blocks } = plan
  varieties = List.filled_by(names.size, i => VarietyDesign {
    name: names[i],
    true_yield: figures.true_yields[i],
  })

  Design {
    title,
    crop,
    briefing,
    clues,
    varieties,
    soil: grid.in_rows(figures.soil),
    requires_blocks,
  }
}

// Separates what trainees see from what they don't, or tells the officer what to put right.
pub fn Design.split(self) -> (Plan, Figures) {
  claim never panics
  claim succeeds == @is_workable()

  // Every plot gets a bonus, and every variety a true yield.
  claim if succeeds {
    result.1.soil.size == result.0.grid.rows * result.0.grid.columns
      and result.1.true_yields.size == result.0.varieties.size
  }

  // The field has the shape that she drew, and each plot has the bonus in its row and column.
  claim if succeeds {
    result.0.grid.rows == @soil.size and every row in 0..@soil.size {
      @soil[row].size == result.0.grid.columns and every column in 0..@soil[row].size {
        result.1.soil[row * result.0.grid.columns + column] == @soil[row][column]
      }
    }
  }

  // Each variety keeps its place in her list, with its own name and its own true yield.
  claim if succeeds {
    result.0.varieties.size == @varieties.size and every i in 0..@varieties.size {
      result.0.varieties[i] == @varieties[i].name
        and result.1.true_yields[i] == @varieties[i].true_yield
    }
  }

  // Trainees get her own words and clues, and her choice about blocks.
  claim if succeeds {
    result.0.title == @title
      and result.0.crop == @crop
      and result.0.briefing == @briefing
      and result.0.clues == @clues
      and result.0.requires_blocks == @requires_blocks
  }

  // No layout can make a plot yield less than nothing.
  claim if succeeds {
    every true_yield in result.1.true_yields {
      every bonus in result.1.soil { true_yield + bonus >= 0 }
    }
  }

  grid = @grid() else fail calls.invalid("A field needs 2 to 8 rows, each with 2 to 8 plots.")
  if @clues.size > max_clues { fail calls.invalid("Give at most {max_clues} clues.") }
  @check_varieties(grid)

  figures = Figures {
    true_yields: @varieties.map(it => it.true_yield),
    soil: List.filled_by(grid.plot_count(), plot => @soil[grid.row_of(plot)][grid.column_of(plot)]),
  }

  prove every row in 0..grid.rows {
    every column in 0..grid.columns {
      figures.soil[row * grid.columns + column] == @soil[row][column]
    }
  }

  check_nothing_is_negative(figures)
  varieties = @varieties.map(it => it.name)
  (
    Plan {
      title: @title,
      crop: @crop,
      briefing: @briefing,
      grid,
      clues: @clues,
      varieties,
      requires_blocks: @requires_blocks,
    },
    figures,
  )
}

// An officer who edits or copies a trial starts from just the design that she saved.
pub proof fn a_design_reads_back(design: Design) {
  claim if design.split() returns (plan, figures) { Design(plan, figures) == design }
}

// The limits in NOTES.md, which are written out again so that a slip in the checks would show.
spec fn Design.is_workable(self) -> Bool {
  2 <= @soil.size <= 8
    and 2 <= @soil[0].size <= 8
    and every row in @soil { row.size == @soil[0].size }
    and @clues.size <= 6
    and 2 <= @varieties.size <= 8
    and (@soil.size * @soil[0].size) % @varieties.size == 0
    and @varieties.all_distinct(it => match_key(it.name))
    and every variety in @varieties {
      every row in @soil {
        every bonus in row { variety.true_yield + bonus >= 0 }
      }
    }
}

fn Design.grid(self) -> Grid? {
  rows = try Side.of(@soil.size)
  columns = try Side.of(@soil[0].size)
  if @soil.all(row => row.size == columns) { Grid { rows, columns } } else { none }
}

fn Design.check_varieties(self, grid: Grid) {
  if not (2 <= @varieties.size <= max_varieties) {
    fail calls.invalid("A trial needs 2 to {max_varieties} varieties.")
  }

  if uneven_share(grid.plot_count(), @varieties.size) is some(reason) { fail calls.invalid(reason) }
  if Set.of(@varieties.map(it => match_key(it.name))).size < @varieties.size {
    fail calls.invalid("Give each variety a different name.")
  }
}

// Says why no layout of such a field could be accepted, if none could.
pub fn uneven_share(plot_count: Size, variety_count: Size) -> Text? {
  if variety_count > 0 and plot_count % variety_count == 0 { return none }
  "{plot_count} plots can't be shared equally among {variety_count} varieties."
}

fn check_nothing_is_negative(figures: Figures) {
  claim succeeds == every true_yield in figures.true_yields {
    every bonus in figures.soil { true_yield + bonus >= 0 }
  }

  for true_yield in figures.true_yields {
    if figures.soil.first_where(bonus => true_yield + bonus < 0) is some(bonus) {
      fail calls.invalid(
        "A true yield of {true_yield} on a soil bonus of {bonus} would harvest less than nothing."
      )
    }
  }
}
