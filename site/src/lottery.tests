import ../../share/field { Grid }
import ../../share/samples { in_blocks, sample_plan, terraced_figures }

// Each should come up 500 times, give or take 22.
test "a draw within blocks gives each of their layouts about equally often" {
  (plan, its_blocks) = (sample_plan(), in_blocks("211 221"))
  lottery = Lottery.within(its_blocks)
  var rng = random.new(1), counts = Map<List<Variety>, Int>()
  for _ in 0..18_000 {
    drawn = lottery.draw(plan, edit rng)
    expect blocks.fit(plan, drawn, its_blocks)
    counts.get_or_insert(drawn.plots, 0) += 1
  }

  expect counts.size == 36 and counts.all((_, count) => 420 <= count <= 580)
}

// Over all of their 36 layouts, the rows average 0.117, and the columns 0.717, with 20 misleading.
test "the terraced field's blocks have about the records that all of their layouts do" {
  rows = Lottery.within(in_blocks("111 222")).track_record(sample_plan(), terraced_figures())
  expect rows.misleading == 0 and 0.10 <= rows.distortion <= 0.13
  columns = Lottery.within(in_blocks("122 112")).track_record(sample_plan(), terraced_figures())
  expect 85 <= columns.misleading <= 137 and 0.62 <= columns.distortion <= 0.82
}

// With one plot 0.5 richer, every layout's distortion is 0.125. With 0.4, half make a dead heat.
test "a record's average rounds a half upward, and a dead heat isn't wrong" {
  plan = Plan { ..sample_plan(), grid: Grid { rows: 2, columns: 4 }, varieties: ["Alder", "Birch"] }
  figures = Figures { true_yields: [8.1, 8.0], soil: [0.5, 0.0, 0.0, 0.0, 0.0, 0.0, 0.0, 0.0] }
  expect Lottery.within(in_blocks("1122 3344")).track_record(plan, figures).distortion == 0.13
  level = Figures { ..figures, soil: [0.4, 0.0, 0.0, 0.0, 0.0, 0.0, 0.0, 0.0] }
  expect Lottery.within(in_blocks("1122 3344")).track_record(plan, level).misleading == 0
}
