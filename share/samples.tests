// The designs and layouts that tests share. The first two are small enough to work out by hand.
import ./blocks { Block }
import ./design { Design, VarietyDesign }
import ./field { Clue, Feature, Grid }
import ./layout { Layout }
import ./plan { Figures, Plan, Tonnes, Variety }

pub fn sample_plan() -> Plan {
  Plan {
    title: "Long Acre",
    crop: "Winter wheat",
    briefing: "Mind the slope.",
    grid: Grid { rows: 2, columns: 3 },
    clues: [Clue { feature: :slope, place: :east }],
    varieties: ["Alder", "Birch", "Cedar"],
  }
}

// Alder is truly the best, and the soil gets better toward the east:
//
//   -1.0   0.0   0.8
//   -0.6   0.2   1.0
pub fn sample_figures() -> Figures {
  Figures { true_yields: [9.0, 8.5, 7.0], soil: [-1.0, 0.0, 0.8, -0.6, 0.2, 1.0] }
}

pub fn sample_design() -> Design { Design(sample_plan(), sample_figures()) }

// The same field, for tests of blocks. Its soil is much richer in the south:
//
//   0.0   0.1   0.2
//   1.0   1.1   1.2
pub fn terraced_figures() -> Figures {
  Figures { true_yields: [9.0, 8.7, 8.4], soil: [0.0, 0.1, 0.2, 1.0, 1.1, 1.2] }
}

pub fn terraced_design() -> Design {
  Design(Plan { ..sample_plan(), title: "Terraces" }, terraced_figures())
}

// Each variety is truly 0.1 worse than the last. Each row's soil is 1.0 richer than the last, and
// each column's 0.1, so no two plots have the same bonus.
pub fn design_of_size(rows: Size, columns: Size, variety_count: Size) -> Design {
  Design {
    ..sample_design(),
    varieties: List.filled_by(variety_count, i => VarietyDesign {
      name: "Line {i}",
      true_yield: Tonnes.units(90 - i),
    }),
    soil: List.filled_by(rows, row => List.filled_by(columns, it => Tonnes.units(10 * row + it))),
  }
}

// No other number on a screen looks like one of its bonuses, true yields or harvests.
pub fn telltale_design() -> Design {
  var design = Design { ..sample_design(), soil: List.filled(2, List.filled(3, 13.3)) }
  for edit variety in design.varieties { variety.true_yield = 42.4 }
  design
}

// This has the smallest plots, the widest figures, and every clue on the first plot.
pub fn crowded_design() -> Design {
  var design = Design {
    ..sample_design(),
    clues: Feature.all.map(feature => Clue { feature, place: :north_west }),
    soil: List.filled_by(8, row => List.filled(8, if row == 1 { -20.0 } else { 20.0 })),
  }

  design.varieties.truncate(2)
  for edit variety in design.varieties { variety.true_yield = 99.9 }
  design
}

// Reads a layout that's written a row at a time, as in "ABC CBA".
pub fn sown(letters: Str) -> List<Variety> {
  letters.bytes.filter_map(letter => Variety.of(Int(letter) - 65))
}

pub fn sample_layout(letters: Str) -> Layout { Layout { variety_count: 3, plots: sown(letters) } }

// Reads blocks that are written a row at a time, as in "111 22.", where a dot is an unmarked plot.
// After 9 come a, b and so on.
pub fn marked(digits: Str) -> List<Block?> {
  digits.replace(" ", "").bytes.map(digit => Block.of(try digit.to_digit(36)))
}

pub fn in_blocks(digits: Str) -> List<Block> { marked(digits).filter_map(it => it) }

// A layout of the largest field, with a row for each of eight varieties.
pub const strips = "AAAAAAAA BBBBBBBB CCCCCCCC DDDDDDDD EEEEEEEE FFFFFFFF GGGGGGGG HHHHHHHH"
