test "the example can always be saved" (seed: u16) {
  var rng = random.new(seed)
  (plan, figures) = example(edit rng).split()
  expect plan.plots_each() == 6 and Set.of(figures.true_yields.map(it => it.units)).size == 4
}

test "suggested soil is richer at the foot of a slope, and poorer where it's wet" (
  grid: Grid,
  seed: u16,
) {
  var rng = random.new(seed)
  sloping = soil(grid, [Clue { feature: :slope, place: :south }], :clear, 9.0, edit rng)
  expect sloping[0].all(it => it < 0) and sloping[grid.rows - 1].all(it => it > 0)

  wet = soil(grid, [Clue { feature: :wet, place: :north_east }], :clear, 9.0, edit rng)
  expect wet[0][grid.columns - 1] < wet[grid.rows - 1][0]
}
