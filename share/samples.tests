// A trial that's small enough to work out by hand, which many tests share.
import ./blocks { Block }
import ./design { Design }
import ./field { Clue, Grid }
import ./layout { Layout }
import ./plan { Figures, Plan, Variety }

pub fn sample_plan() -> Plan {
  Plan {
    title: "Long Acre",
    crop: "Winter wheat",
    briefing: "Mind the slope.",
    grid: Grid { rows: 2, columns: 3 },
    clues: [Clue { feature: :slope, place: :east }],
    varieties: ["Alder", "Birch", "Cedar"],
  }
}

// Alder is truly the best, and the soil gets better toward the east:
//
//   -1.0   0.0   0.8
//   -0.6   0.2   1.0
pub fn sample_figures() -> Figures {
  Figures { true_yields: [9.0, 8.5, 7.0], soil: [-1.0, 0.0, 0.8, -0.6, 0.2, 1.0] }
}

pub fn sample_design() -> Design { Design(sample_plan(), sample_figures()) }

// The same field, for tests of blocks. Its soil is much richer in the south:
//
//   0.0   0.1   0.2
//   1.0   1.1   1.2
pub fn terraced_figures() -> Figures {
  Figures { true_yields: [9.0, 8.7, 8.4], soil: [0.0, 0.1, 0.2, 1.0, 1.1, 1.2] }
}

pub fn terraced_design() -> Design { Design(sample_plan(), terraced_figures()) }

// Reads a layout that's written a row at a time, as in "ABC CBA".
pub fn sown(letters: Str) -> List<Variety> {
  letters.bytes.filter_map(letter => Variety.of(Int(letter) - 65))
}

pub fn sample_layout(letters: Str) -> Layout { Layout { variety_count: 3, plots: sown(letters) } }

// Reads blocks that are written a row at a time, as in "111 22.", where a dot is an unmarked plot.
// After 9 come a, b and so on.
pub fn marked(digits: Str) -> List<Block?> {
  digits.replace(" ", "").bytes.map(digit => Block.of(try digit.to_digit(36)))
}

pub fn in_blocks(digits: Str) -> List<Block> { marked(digits).filter_map(it => it) }
