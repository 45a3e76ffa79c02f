import ../../share/field { Grid }
import ../../share/samples { in_blocks, sample_figures, sample_plan, terraced_figures }

test "every method gives an acceptable layout of every field, which fits its blocks" {
  (grid, variety_count) = (Grid { rows: each(2..=8), columns: each(2..=8) }, each(2..=8))
  if grid.plot_count() % variety_count != 0 { return }
  trial = Plan { ..sample_plan(), grid, varieties: List.filled(variety_count, "Any") }
  var rng = random.new(1)
  for method in Method.all {
    plots = method.draw(trial, edit rng).plots
    expect blocks.fit(trial, layout.accept(trial, plots), method.blocks(trial))
  }
}

test "the block methods' blocks follow a drill that turns at the end of each pass" {
  expect Method.all.map(it => it.blocks(sample_plan()).map(block => "{block}").join(""))
    == ["", "", "", "111222", "122112"]
}

test "on a square field, a strip has one variety, and a block has them all" (seed: u16) {
  square = Plan { ..sample_plan(), grid: Grid { rows: 3, columns: 3 } }
  (middle_row, middle_column) = ([3, 4, 5], [1, 4, 7])
  var rng = random.new(seed)
  for (method, line, expected) in [
    (Method.row_strips, middle_row, 1),
    (Method.column_strips, middle_column, 1),
    (Method.row_blocks, middle_row, 3),
    (Method.column_blocks, middle_column, 3),
  ] {
    plots = method.draw(square, edit rng).plots
    expect Set.of(line.map(plot => plots[plot])).size == expected
  }
}

// Four of the six ways to order the strips mislead: ABC, ACB, BAC and CAB.
test "strips down the sample's columns mislead about two times in three" {
  record = Method.column_strips.track_record(sample_plan(), sample_figures())
  expect 118 <= record.misleading <= 148 and record.distortion == 1.70
}

test "no method misleads on even soil" (method: Method) {
  even = Figures { ..sample_figures(), soil: List.filled(6, 0.3) }
  record = method.track_record(sample_plan(), even)
  expect record.misleading == 0 and record.distortion == 0.0
}

// Each should come up 500 times, give or take 22.
test "a draw within blocks gives each of their layouts about equally often" {
  (plan, its_blocks) = (sample_plan(), in_blocks("211 221"))
  var rng = random.new(1), counts = Map<List<Variety>, Int>()
  for _ in 0..18_000 {
    drawn = draw_within(plan, its_blocks, edit rng)
    expect blocks.fit(plan, drawn, its_blocks)
    counts.get_or_insert(drawn.plots, 0) += 1
  }

  expect counts.size == 36 and counts.all((_, count) => 420 <= count <= 580)
}

test "the same blocks have the same record, however they're numbered" (seed: u16) {
  plan = Plan { ..sample_plan(), grid: Grid { rows: 4, columns: 3 } }
  var rng = random.new(seed), numbers: List<Block> = [1, 2, 3, 4]
  rng.shuffle(edit numbers)
  figures = Figures {
    ..sample_figures(),
    soil: List.filled_by(12, _ => Tonnes.units(rng.below(30))),
  }

  for method in [Method.row_blocks, :column_blocks] {
    renumbered = method.blocks(plan).map(block => numbers[block - 1])
    expect record_within(plan, figures, renumbered) == method.track_record(plan, figures)
  }
}

// Over all of their 36 layouts, the rows average 0.117, and the columns 0.717, with 20 misleading.
test "the terraced field's blocks have about the records that all of their layouts do" {
  rows = record_within(sample_plan(), terraced_figures(), in_blocks("111 222"))
  expect rows.misleading == 0 and 0.10 <= rows.distortion <= 0.13
  columns = record_within(sample_plan(), terraced_figures(), in_blocks("122 112"))
  expect 85 <= columns.misleading <= 137 and 0.62 <= columns.distortion <= 0.82
}

// With one plot 0.5 richer, every layout's distortion is 0.125. With 0.4, half make a dead heat.
test "a record's average rounds a half upward, and a dead heat isn't wrong" {
  plan = Plan { ..sample_plan(), grid: Grid { rows: 2, columns: 4 }, varieties: ["Alder", "Birch"] }
  figures = Figures { true_yields: [8.1, 8.0], soil: [0.5, 0.0, 0.0, 0.0, 0.0, 0.0, 0.0, 0.0] }
  expect record_within(plan, figures, in_blocks("1122 3344")).distortion == 0.13
  level = Figures { ..figures, soil: [0.4, 0.0, 0.0, 0.0, 0.0, 0.0, 0.0, 0.0] }
  expect record_within(plan, level, in_blocks("1122 3344")).misleading == 0
}

// With just one plot richer, every layout's distortion is a quarter of that plot's bonus.
test "every method's average rounds a half upward" {
  (tenths, expected) = each((1, "0.03"), (2, "0.05"), (3, "0.08"), (7, "0.18"), (199, "4.98"))
  bonus = Tonnes.units(tenths)
  plan = Plan { ..sample_plan(), grid: Grid { rows: 2, columns: 4 }, varieties: ["Alder", "Birch"] }
  figures = Figures { true_yields: [9.0, 8.7], soil: [bonus, 0.0, 0.0, 0.0, 0.0, 0.0, 0.0, 0.0] }
  for method in Method.all {
    expect "{method.track_record(plan, figures).distortion}" == expected
  }
}
