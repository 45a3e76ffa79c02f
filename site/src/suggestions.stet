// Starting points for an officer's design. Trainees can read this code, so no figure is fixed here.
import random { Rng }
import ../../share/design { Design, VarietyDesign }
import ../../share/field { Clue, Grid }
import ../../share/plan { Name, SoilBonus, Tonnes }

// `share` is roughly how much of the lowest true yield each clue adds or takes away.
pub table Unevenness | label: Str        | share: F64 {
  mild               | "Slightly uneven" | 0.06
  clear              | "Clearly uneven"  | 0.15
  severe             | "Very uneven"     | 0.25
}

// Soil that follows the clues, with some scatter that they don't explain. It averages about zero.
pub fn soil(
  grid: Grid,
  clues: [Clue],
  unevenness: Unevenness,
  lowest_yield: Tonnes,
  edit rng: Rng,
) -> List<List<SoilBonus>> {
  var effects = List.filled_by(grid.plot_count(), _ => (rng.float() - 0.5) * 0.3)
  for clue in clues {
    weight = F64(clue.feature.usual_effect) * (0.8 + rng.float() * 0.4)
    for plot in 0..effects.size { effects[plot] += weight * clue.strength(grid, plot) }
  }

  mean = effects.sum() / F64(effects.size)
  scale = unevenness.share * F64(lowest_yield.units)
  grid.in_rows(effects.map(effect => nearest_bonus((effect - mean) * scale)))
}

fn nearest_bonus(tenths: F64) -> SoilBonus {
  Tonnes.units(tenths.round().to_int_clamped(-200, 200))
}

// Four wheats whose true yields are close, on a slope with a wet corner and a line of trees.
pub fn example(edit rng: Rng) -> Design {
  clues: List<Clue> = [
    Clue { feature: :slope, place: :east },
    Clue { feature: :wet, place: :north_west },
    Clue { feature: :shade, place: :south },
  ]
  names: List<Name> = ["Avocet", "Bunting", "Curlew", "Dunlin"]
  var tenths = List.filled_by(names.size, i => 84 + 3 * i + rng.below(2))
  rng.shuffle(edit tenths)
  Design {
    title: "Long Acre",
    crop: "Winter wheat",
    briefing: "A grower wants to know which of these wheats to drill next autumn. Lay out a trial that she can trust.",
    varieties: List.filled_by(names.size, i => VarietyDesign {
      name: names[i],
      true_yield: Tonnes.units(tenths[i]),
    }),
    soil: soil(Grid { rows: 4, columns: 6 }, clues, :clear, 9.0, edit rng),
    clues,
  }
}
