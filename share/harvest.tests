import random
import ./plan { SoilBonus, TrueYield, VarietyCount }
import ./samples { sample_figures, sample_layout, sown }

fn grown(letters: Str, figures: Figures = sample_figures()) -> Harvest {
  Harvest { figures, layout: sample_layout(letters) }
}

test "a plot yields its variety's true figure plus its soil bonus" {
  harvest = grown("ABC CBA")
  expect List.filled_by(6, plot => harvest.plot_yield(plot)) == [8.0, 8.5, 7.8, 6.4, 8.7, 10.0]
}

test "strips across the slope let the second best variety beat the best" {
  harvest = grown("ABC ABC")
  expect [harvest.total(0), harvest.total(1), harvest.total(2)] == [16.4, 17.2, 15.8]
  expect harvest.wrong_pairs() == [Pair { better: 0, worse: 1 }]
  expect harvest.per_plot(harvest.distortion()) == 1.70
}

test "a layout that shares out the slope gets every pair right" {
  harvest = grown("ABC CBA")
  expect harvest.wrong_pairs().is_empty() and harvest.dead_heats().is_empty()
  expect harvest.per_plot(harvest.distortion()) == 0.10
}

test "a lucky layout gets the order right, however much the soil distorts it" {
  harvest = grown("CBA CBA")
  expect harvest.wrong_pairs().is_empty() and harvest.per_plot(harvest.distortion()) == 1.70
}

// The strips' soils differ by 1.7 for each plot, and they favor the better varieties.
test "a layout is lucky only if its distortion is more than the closest pair's gap" {
  (best, is_lucky): (TrueYield, Bool) = each((9.6, true), (9.7, false), (8.0, false))
  harvest = grown("CBA CBA", Figures { ..sample_figures(), true_yields: [best, 8.0, 5.0] })
  expect harvest.has_every_pair_right() and harvest.is_lucky() == is_lucky
}

// With so few values, ties are common.
type Tenths = Int where 1 <= it <= 4

test "a layout is lucky just if it's right, and would be wrong with its varieties' places exchanged" (
  true_yields: [Tenths; 3],
  soil: [Tenths; 6],
  seed: u16,
) {
  figures = Figures {
    true_yields: true_yields.map(it => Tonnes.units(it)),
    soil: soil.map(it => Tonnes.units(it)),
  }

  var rng = random.new(seed), plots = sown("ABC ABC")
  rng.shuffle(edit plots)
  harvests = ["ABC", "ACB", "BAC", "BCA", "CAB", "CBA"].map(order => Harvest {
    figures,
    layout: Layout { variety_count: 3, plots: plots.map(variety => sown(order)[variety]) },
  })

  could_be_wrong = harvests.any(it => not it.wrong_pairs().is_empty())
  expect harvests[0].is_lucky() == (harvests[0].has_every_pair_right() and could_be_wrong)
}

test "equal harvests are a dead heat, and not a wrong order" {
  harvest = grown("ABC ABC", Figures { ..sample_figures(), true_yields: [9.4, 8.5, 7.0] })
  expect harvest.wrong_pairs().is_empty()
  expect harvest.dead_heats() == [Pair { better: 0, worse: 1 }]
}

test "varieties that are truly equal have no order to get wrong" {
  harvest = grown("ABC ABC", Figures { ..sample_figures(), true_yields: [8.0, 8.0, 8.0] })
  expect harvest.pairs().is_empty() and harvest.wrong_pairs().is_empty()
}

test "an order is decided on exact totals, even if the averages look the same" {
  var soil: List<SoilBonus> = List.filled(64, 0.0)
  soil[1] = 3.3
  layout = Layout { variety_count: 2, plots: List.filled_by(64, plot => plot % 2) }
  harvest = Harvest { figures: Figures { true_yields: [8.1, 8.0], soil }, layout }
  expect harvest.per_plot(harvest.total(0)) == harvest.per_plot(harvest.total(1))
  expect harvest.wrong_pairs() == [Pair { better: 0, worse: 1 }]
}

test "rounded averages still add up" {
  layout = Layout { variety_count: 2, plots: [0, 0, 0, 0, 1, 1, 1, 1] }
  var soil: List<SoilBonus> = List.filled(8, 0.0)
  soil[0] = -0.5
  harvest = Harvest { figures: Figures { true_yields: [9.0, 8.0], soil }, layout }
  expect harvest.per_plot(harvest.soil_total(0)) == -0.12
    and harvest.per_plot(harvest.total(0)) == 8.88
}

test "an average goes to the nearest hundredth, and a half goes upward" {
  (plots_each, total, average): (Int, Tonnes, Average) = each(
    (3, 0.1, 0.03),
    (3, 0.2, 0.07),
    (3, -0.1, -0.03),
    (3, -0.2, -0.07),
    (4, 0.1, 0.03),
    (4, -0.1, -0.02),
    (20, 0.1, 0.01),
    (20, -0.1, 0.00),
  )
  layout = Layout { variety_count: 2, plots: List.filled_by(2 * plots_each, plot => plot % 2) }
  figures = Figures { true_yields: [9.0, 8.0], soil: List.filled(2 * plots_each, 0.0) }
  expect Harvest { figures, layout }.per_plot(total) == average
}

test "even soil never distorts any layout" (
  variety_count: VarietyCount,
  bonus: SoilBonus,
  seed: u16,
) {
  var rng = random.new(seed)
  var plots: List<Variety> = List.filled_by(variety_count * 4, plot => plot % variety_count)
  rng.shuffle(edit plots)
  true_yields: List<TrueYield> =
    List.filled_by(variety_count, _ => Tonnes.units(1 + rng.below(999)))
  figures = Figures { true_yields, soil: List.filled(plots.size, bonus) }
  harvest = Harvest { figures, layout: Layout { variety_count, plots } }
  expect harvest.distortion() == 0 and harvest.soil_total(0) == bonus * 4
  expect harvest.wrong_pairs().is_empty() and harvest.dead_heats().is_empty()
}
