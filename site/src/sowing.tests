import ../../share/layout
import ../../share/samples { sample_plan }

// There are 4,096 ways to sow some or all of the sample's six plots, and this gives the nth.
fn nth_sowing(n: Int) -> Sowing {
  digits = List.filled_by(6, plot => (n >> (2 * plot)) & 3)
  Sowing { plots: digits.map(digit => if digit < 3 { Variety.of(digit) } else { none }) }
}

test "the page calls a layout ready just when the server would accept it" {
  for n in 0..4096 {
    sowing = nth_sowing(n)
    is_refused = layout.accept(sample_plan(), sowing.plots.filter_map(it => it)) fails _
    expect (sowing.to_do(sample_plan()) is not none) == is_refused
  }
}

test "drawing lots keeps what's sown, and finishes any layout that can be finished" {
  var rng = random.new(1)
  for n in 0..4096 {
    begun = nth_sowing(n)
    filled = Sowing { plots: begun.filled_at_random(sample_plan(), edit rng) }
    for plot, sown in begun.plots { expect sown is none or filled.plots[plot] == sown }
    can_be_finished = List.filled_by(3, variety => begun.share_of(variety)).all(share => share <= 2)
    expect (filled.to_do(sample_plan()) is none) == can_be_finished
  }
}
