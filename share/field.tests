// A clue's strength on each plot of a field with 3 rows and 4 columns, in percent.
fn strengths(feature: Feature, place: Place) -> Text {
  (clue, grid) = (Clue { feature, place }, Grid { rows: 3, columns: 4 })
  percents = List.filled_by(12, plot => (clue.strength(grid, plot) * 100.0).to_fixed(0))
  List.filled_by(3, row => percents[row * 4..row * 4 + 4].join(" ")).join(" / ")
}

test "a slope runs across the whole field" {
  expect strengths(:slope, :south) == "0 0 0 0 / 50 50 50 50 / 100 100 100 100"
  expect strengths(:slope, :north_west) == "100 80 60 40 / 80 60 40 20 / 60 40 20 0"
}

test "any other feature reaches one plot beyond its place" {
  expect strengths(:wet, :north_east) == "0 0 50 100 / 0 0 0 50 / 0 0 0 0"
  expect strengths(:shade, :west) == "100 50 0 0 / 100 50 0 0 / 100 50 0 0"
  expect strengths(:manure, :middle) == "0 50 50 0 / 50 100 100 50 / 0 50 50 0"
}

test "every clue is at full strength somewhere, and never beyond it" (clue: Clue, grid: Grid) {
  all = List.filled_by(grid.plot_count(), plot => clue.strength(grid, plot))
  expect all.any(it => it == 1.0) and all.all(it => 0.0 <= it <= 1.0)
}

test "a clue reads as a phrase" {
  expect Clue { feature: :slope, place: :east }.description() == "Slope down to the east edge"
  expect Clue { feature: :wet, place: :north }.description() == "Wet ground along the north edge"
  expect Clue { feature: :stones, place: :middle }.description() == "Stony ground in the middle"
}
