import random
import ../../share/field { Grid }
import ../../share/layout
import ../../share/plan { Figures, Tonnes }
import ../../share/samples { sample_figures, sample_plan }

test "every method gives an acceptable layout of every field, which fits its blocks" {
  (grid, variety_count) = (Grid { rows: each(2..=8), columns: each(2..=8) }, each(2..=8))
  if grid.plot_count() % variety_count != 0 { return }
  trial = Plan { ..sample_plan(), grid, varieties: List.filled(variety_count, "Any") }
  var rng = random.new(1)
  for method in Method.all {
    plots = method.lottery(trial).draw(trial, edit rng).plots
    expect blocks.fit(trial, layout.accept(trial, plots), method.blocks(trial))
  }
}

test "the block methods' blocks follow a drill that turns at the end of each pass" {
  expect Method.all.map(it => it.blocks(sample_plan()).map(block => "{block}").join(""))
    == ["", "", "", "111222", "122112"]
}

test "on a square field, a strip has one variety, and a block has them all" (seed: u16) {
  square = Plan { ..sample_plan(), grid: Grid { rows: 3, columns: 3 } }
  (middle_row, middle_column) = ([3, 4, 5], [1, 4, 7])
  var rng = random.new(seed)
  for (method, line, expected) in [
    (Method.row_strips, middle_row, 1),
    (Method.column_strips, middle_column, 1),
    (Method.row_blocks, middle_row, 3),
    (Method.column_blocks, middle_column, 3),
  ] {
    plots = method.lottery(square).draw(square, edit rng).plots
    expect Set.of(line.map(plot => plots[plot])).size == expected
  }
}

// Four of the six ways to order the strips mislead: ABC, ACB, BAC and CAB.
test "strips down the sample's columns mislead about two times in three" {
  record = Method.column_strips.lottery(sample_plan()).track_record(sample_plan(), sample_figures())
  expect 118 <= record.misleading <= 148 and record.distortion == 1.70
}

test "no method misleads on even soil" (method: Method) {
  even = Figures { ..sample_figures(), soil: List.filled(6, 0.3) }
  record = method.lottery(sample_plan()).track_record(sample_plan(), even)
  expect record.misleading == 0 and record.distortion == 0.0
}

test "the same blocks have the same record, however they're numbered" (seed: u16) {
  plan = Plan { ..sample_plan(), grid: Grid { rows: 4, columns: 3 } }
  var rng = random.new(seed), numbers: List<Block> = [1, 2, 3, 4]
  rng.shuffle(edit numbers)
  figures = Figures {
    ..sample_figures(),
    soil: List.filled_by(12, _ => Tonnes.units(rng.below(30))),
  }

  for method in [Method.row_blocks, :column_blocks] {
    renumbered = method.blocks(plan).map(block => numbers[block - 1])
    expect Lottery.within(renumbered).track_record(plan, figures)
      == method.lottery(plan).track_record(plan, figures)
  }
}

// With just one plot richer, every layout's distortion is a quarter of that plot's bonus.
test "every method's average rounds a half upward" {
  (tenths, expected) = each((1, "0.03"), (2, "0.05"), (3, "0.08"), (7, "0.18"), (199, "4.98"))
  bonus = Tonnes.units(tenths)
  plan = Plan { ..sample_plan(), grid: Grid { rows: 2, columns: 4 }, varieties: ["Alder", "Birch"] }
  figures = Figures { true_yields: [9.0, 8.7], soil: [bonus, 0.0, 0.0, 0.0, 0.0, 0.0, 0.0, 0.0] }
  for method in Method.all {
    expect "{method.lottery(plan).track_record(plan, figures).distortion}" == expected
  }
}
