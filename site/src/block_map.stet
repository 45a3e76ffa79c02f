// How blocks are drawn on a map of the field.
import ../../share/blocks { Block }
import ../../share/field { Grid }

// The block that a plot is in. `marks` may be empty.
pub fn mark_at(marks: [Block?], plot: Size) -> Block? { try marks.get(plot) }

pub view BlockNumber(block: Block?) {
  if block is some(number) {
    <span class="block-number"><span class="sr-only">"Block "</span>"{number}"</span>
  }
}

// These go after the plots, and are drawn behind them, so that they only show in the gaps.
pub view BlockOutlines(grid: Grid, marks: [Block?]) {
  for plot, mark in marks key plot {
    if mark is none { continue }
    (row, column) = (grid.row_of(plot), grid.column_of(plot))
    <span
      class="block-outline"
      class.north-edge={row == 0 or marks[plot - grid.columns] != mark}
      class.south-edge={row == grid.rows - 1 or marks[plot + grid.columns] != mark}
      class.west-edge={column == 0 or marks[plot - 1] != mark}
      class.east-edge={column == grid.columns - 1 or marks[plot + 1] != mark}
      style.grid-area="{row + 1} / {column + 1} / span 1 / span 1"
    ></span>
  }
}
