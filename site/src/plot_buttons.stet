// What the fields whose plots are buttons have in common. Such a field is one stop for the Tab key,
// and the arrows move within it.
import extra/data_table/cells { Cell }
import ../../share/blocks { Block }
import ../../share/field { Grid }
import ../../share/plan { Plan, Variety }
import ./field_map { clues_at }

// Each plot's button needs the id "plot-N".
pub helper plot_cursor(grid: Grid) {
  pub var plot: Size = 0

  pub fn follow(focused: Size) { @plot = focused }

  pub fn go_to(next: Size) {
    if next < grid.plot_count() { Window.focus("plot-{next}") }
  }

  pub fn press(key: KeyEvent) {
    move = cells.move_for(key.key, key.ctrl or key.meta, false) else return
    key.prevent_default()
    last = Cell { line: grid.rows - 1, column: grid.columns - 1 }
    next =
      Cell { line: grid.row_of(@plot), column: grid.column_of(@plot) }.after(move, last, grid.rows)
    go_to(next.line * grid.columns + next.column)
  }
}

// All that the map shows of a plot, for a screen reader.
pub fn plot_label(plan: Plan, plot: Size, sown: Variety?, block: Block?) -> Text {
  crop: Text = if sown is some(variety) { plan.varieties[variety] } else { "bare" }
  signs = clues_at(plan.grid, plan.clues, plot).map(clue => " ({clue.feature.label})").join("")
  in_block = block.map(number => ", block {number}") else ""
  "Row {plan.grid.row_of(plot) + 1}, column {plan.grid.column_of(plot) + 1}{in_block}{signs}: {crop}"
}
