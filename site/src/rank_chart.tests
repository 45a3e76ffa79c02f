import random
import ../../share/harvest { Pair }
import ../../share/plan { Figures, Tonnes }
import ../../share/samples { sample_layout, sample_plan }

fn is_ahead(order: [Variety], a: Variety, b: Variety) -> Bool {
  (order.find(a) else never) < (order.find(b) else never)
}

// The figures are close together, so that there are many ties.
test "two lines cross just when their pair is in the wrong order" (seed: u16) {
  var rng = random.new(seed)
  figures = Figures {
    true_yields: List.filled_by(3, _ => Tonnes.units(80 + rng.below(3))),
    soil: List.filled_by(6, _ => Tonnes.units(rng.below(4))),
  }

  harvest = Harvest { figures, layout: sample_layout("ABC ABC") }
  (truly, harvested) = (true_order(sample_plan(), harvest), harvest_order(sample_plan(), harvest))
  for better in 0..3 {
    for worse in 0..3 {
      lines_cross = is_ahead(truly, better, worse) and is_ahead(harvested, worse, better)
      expect lines_cross == harvest.wrong_pairs().has(Pair { better, worse })
    }
  }
}
