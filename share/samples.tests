// A trial that's small enough to work out by hand, which many tests share.
import ./blocks { Block }
import ./design { Design }
import ./field { Clue, Grid }
import ./layout { Layout }
import ./plan { Figures, Plan, Variety }

pub fn sample_plan() -> Plan {
  Plan {
    title: "Long Acre",
    crop: "Winter wheat",
    briefing: "Mind the slope.",
    grid: Grid { rows: 2, columns: 3 },
    clues: [Clue { feature: :slope, place: :east }],
    varieties: ["Alder", "Birch", "Cedar"],
  }
}

// Alder is truly the best, and the soil gets better toward the east:
//
//   -1.0   0.0   0.8
//   -0.6   0.2   1.0
pub fn sample_figures() -> Figures {
  Figures { true_yields: [9.0, 8.5, 7.0], soil: [-1.0, 0.0, 0.8, -0.6, 0.2, 1.0] }
}

pub fn sample_design() -> Design { Design(sample_plan(), sample_figures()) }

// Reads a layout that's written a row at a time, as in "ABC CBA".
pub fn sown(letters: Str) -> List<Variety> {
  letters.bytes.filter_map(letter => Variety.of(Int(letter) - 65))
}

pub fn sample_layout(letters: Str) -> Layout { Layout { variety_count: 3, plots: sown(letters) } }

// Reads blocks that are written a row at a time, as in "111 22.", where a dot is an unmarked plot.
pub fn marked(digits: Str) -> List<Block?> {
  digits.replace(" ", "").bytes.map(digit => Block.of(Int(digit) - 48))
}

pub fn in_blocks(digits: Str) -> List<Block> { marked(digits).filter_map(it => it) }
