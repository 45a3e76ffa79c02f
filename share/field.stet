// A field's plots, and the clues that trainees can see on the ground.

pub const max_side = 8

pub type Side = Int where 2 <= it <= max_side, "Choose a number from 2 to 8."

// Plots are numbered from 0, a row at a time, starting at the north-west corner.
pub data Grid { rows: Side, columns: Side }

pub fn Grid.plot_count(self) -> Size { @rows * @columns }
pub fn Grid.row_of(self, plot: Size) -> Size { plot / @columns }
pub fn Grid.column_of(self, plot: Size) -> Size { plot % @columns }

pub fn Grid.place_of(self, plot: Size) -> Text {
  "row {@row_of(plot) + 1}, column {@column_of(plot) + 1}"
}

pub fn Grid.share_a_side(self, a: Size, b: Size) -> Bool {
  // They're next to each other in a row, or in a column.
  claim result
    == ((a / @columns == b / @columns and (a - b).abs() == 1) or (a - b).abs() == @columns)

  (@row_of(a) - @row_of(b)).abs() + (@column_of(a) - @column_of(b)).abs() == 1
}

// Maps and the spreadsheet place a plot by these two, so they have to undo its numbering.
pub proof fn a_plot_keeps_its_place(grid: Grid, row: Size, column: Size) {
  require row < grid.rows and column < grid.columns
  claim row * grid.columns + column < grid.plot_count()
  claim grid.row_of(row * grid.columns + column) == row
  claim grid.column_of(row * grid.columns + column) == column
}

// Cuts a list that has an item for each plot into one list for each row.
pub fn Grid.in_rows<T: Copy + Owned>(self, items: [T]) -> List<List<T>> {
  List.filled_by(
    @rows,
    row => List.filled_by(@columns, column => copy items[row * @columns + column]),
  )
}

// `eastward` and `southward` say which way a place lies from the middle of the field.
pub table Place | label: Str          | eastward: Int | southward: Int {
  north_west    | "north-west corner" | -1            | -1
  north         | "north edge"        | 0             | -1
  north_east    | "north-east corner" | 1             | -1
  west          | "west edge"         | -1            | 0
  middle        | "middle"            | 0             | 0
  east          | "east edge"         | 1             | 0
  south_west    | "south-west corner" | -1            | 1
  south         | "south edge"        | 0             | 1
  south_east    | "south-east corner" | 1             | 1
}

fn Place.is_edge(self) -> Bool { (@eastward == 0) != (@southward == 0) }

// `usual_effect` is 1 where a crop tends to do better, and -1 where it tends to do worse.
pub table Feature | label: Str         | usual_effect: Int | lore: Str {
  slope           | "Slope"            | 1                 | "Soil tends to be deeper at the foot of a slope."
  wet             | "Wet ground"       | -1                | "Roots struggle where water lies."
  shade           | "Shade from trees" | -1                | "Trees take light and water from the crop."
  stones          | "Stony ground"     | -1                | "Thin, stony soil dries out first."
  manure          | "Old manure heap"  | 1                 | "Nutrients linger for years."
  traffic         | "Tractor ruts"     | -1                | "Wheels pack the soil hard."
}

// For a slope, `place` is its foot.
pub data Clue { feature: Feature, place: Place }

pub fn Clue.description(self) -> Text {
  joining = if @feature is :slope { "down to" } else if @place.is_edge() { "along" } else { "in" }
  "{@feature.label} {joining} the {@place.label}"
}

// How strongly a clue bears on a plot, from 0 to 1. A slope runs across the whole field, while any
// other feature reaches only one plot beyond its place.
pub fn Clue.strength(self, grid: Grid, plot: Size) -> F64 {
  steps = @place.steps_to(grid, plot)
  if steps == 0 { return 1.0 }
  if @feature is not :slope {
    return if steps == 1 { 0.5 } else { 0.0 }
  }

  var farthest = steps
  for other in 0..grid.plot_count() { farthest = max(farthest, @place.steps_to(grid, other)) }
  1.0 - F64(steps) / F64(farthest)
}

// How many plots someone would cross to walk there, along the rows and columns.
fn Place.steps_to(self, grid: Grid, plot: Size) -> Int {
  steps_along(grid.rows, grid.row_of(plot), @southward, is_whole_side: @is_edge())
    + steps_along(grid.columns, grid.column_of(plot), @eastward, is_whole_side: @is_edge())
}

fn steps_along(side: Side, position: Size, direction: Int, is_whole_side: Bool) -> Int {
  if direction < 0 { return position }
  if direction > 0 { return side - 1 - position }
  if is_whole_side { 0 } else { (2 * position - (side - 1)).abs() / 2 }
}
