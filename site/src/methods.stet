// The usual ways to lay out a trial.
import ../../share/blocks { Block }
import ../../share/plan { Plan }
import ./lottery { Lottery }

pub table Method | label: Str                | how: Str {
  row_strips     | "Strips along the rows"   | "Each variety's plots lie together, west to east."
  column_strips  | "Strips down the columns" | "Each variety's plots lie together, north to south."
  lots           | "Completely random"       | "Lots are drawn for the whole field at once."
  row_blocks     | "Blocks along the rows"   | "Each run of plots, west to east, has every variety once."
  column_blocks  | "Blocks down the columns" | "Each run of plots, north to south, has every variety once."
}

pub fn Method.lottery(self, plan: Plan) -> Lottery {
  match self {
    :row_strips | :column_strips => Lottery.in_strips(@steps(plan))
    :lots => Lottery.over_the_field(@steps(plan))
    :row_blocks | :column_blocks => Lottery.within(@blocks(plan))
  }
}

// The blocks that this method sows within, which are empty if it has none.
pub fn Method.blocks(self, plan: Plan) -> List<Block> {
  if self is not :row_blocks | :column_blocks { return [] }
  @steps(plan).map(step => step / plan.varieties.size + 1)
}

// For each plot, how many are sown before it.
fn Method.steps(self, plan: Plan) -> List<Int> {
  grid = plan.grid
  List.filled_by(grid.plot_count(), plot => {
    (row, column) = (grid.row_of(plot), grid.column_of(plot))
    if self is :column_strips | :column_blocks {
      drill_step(column, row, grid.rows)
    } else {
      drill_step(row, column, grid.columns)
    }
  })
}

// A seed drill turns round at the end of each pass, so plots that are sown in turn always touch.
fn drill_step(pass: Size, position: Size, pass_length: Size) -> Int {
  pass * pass_length + if pass % 2 == 0 { position } else { pass_length - 1 - position }
}
