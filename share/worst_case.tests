import ./layout { has_equal_shares }
import ./plan { VarietyCount }
import ./samples { in_blocks, terraced_figures }

test "the worst cases of the terraced field, for two plots of each variety" {
  figures = terraced_figures()
  expect within(in_blocks("111 222"), figures) == 0.4
  expect within(in_blocks(each("122 112", "211 221")), figures) == 2.2
  expect with_no_blocks(figures.soil, 2) == 2.2
}

// Tries every way of sowing the field.
fn every_layout(plot_count: Size, variety_count: VarietyCount) -> List<Layout> {
  sowings = List.filled_by(variety_count.pow(plot_count), n => {
    List<Variety>.filled_by(plot_count, plot => n / variety_count.pow(plot) % variety_count)
  })

  sowings
    .filter(plots => has_equal_shares(plots, variety_count))
    .map(plots => Layout { variety_count, plots })
}

// With so few values, ties are common.
type Tenths = Int where -3 <= it <= 3

test "each worst case is the greatest distortion of all the layouts that it covers" (
  tenths: [Tenths; 8],
) {
  (digits, variety_count): (Str, VarietyCount) =
    each(("122 112", 3), ("1223 1443", 2), ("11 11", 4))
  blocks = in_blocks(digits)
  figures = Figures {
    true_yields: List.filled(variety_count, 5.0),
    soil: tenths[..blocks.size].map(it => Tonnes.units(it)),
  }

  harvests = every_layout(blocks.size, variety_count).map(layout => Harvest { figures, layout })
  in_the_blocks = harvests.filter(harvest => {
    Set.of(List.filled_by(blocks.size, plot => (blocks[plot], harvest.layout.plots[plot]))).size
      == blocks.size
  })

  plots_each = blocks.size / variety_count
  expect in_the_blocks.map(it => it.distortion()).max() == within(blocks, figures)
  expect harvests.map(it => it.distortion()).max() == with_no_blocks(figures.soil, plots_each)
}
