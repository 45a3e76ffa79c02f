import ../../share/layout
import ../../share/samples { marked, sample_layout, sample_plan }

// There are 4,096 ways to sow some or all of the sample's six plots, and this gives the nth.
fn nth_sowing(n: Int) -> Sowing {
  digits = List.filled_by(6, plot => (n >> (2 * plot)) & 3)
  Sowing { plots: digits.map(digit => if digit < 3 { Variety.of(digit) } else { none }) }
}

test "the page calls a layout ready just when the server would accept it" {
  for n in 0..4096 {
    sowing = nth_sowing(n)
    is_refused = layout.accept(sample_plan(), sowing.plots.filter_map(it => it)) fails _
    expect (sowing.to_do(sample_plan()) is not none) == is_refused
  }
}

test "drawing lots keeps what's sown, and finishes any layout that can be finished" {
  var rng = random.new(1)
  for n in 0..4096 {
    begun = nth_sowing(n)
    filled = Sowing { plots: begun.filled_at_random(sample_plan(), edit rng) }
    for plot, sown in begun.plots { expect sown is none or filled.plots[plot] == sown }
    can_be_finished = List.filled_by(3, variety => begun.share_of(variety)).all(share => share <= 2)
    expect (filled.to_do(sample_plan()) is none) == can_be_finished
  }
}

test "with blocks too, the page calls a layout ready just when the server would accept it" {
  marks = marked(each("111 222", "211 221", "112 221", "111 ..."))
  for n in 0..4096 {
    sowing = Sowing { ..nth_sowing(n), marks }
    is_refused = layout.accept(sample_plan(), sowing.plots.filter_map(it => it)) fails _
      or blocks.accept(sample_plan(), sowing.plots, marks) fails _
    expect (sowing.to_do(sample_plan()) is not none) == is_refused
  }
}

test "lots within blocks keep what's sown and finish the layout, unless a block has a repeat" {
  (digits, groups) = each(("111 222", [[0, 1, 2], [3, 4, 5]]), ("211 221", [[1, 2, 5], [0, 3, 4]]))
  var rng = random.new(1)
  for n in 0..4096 {
    begun = Sowing { ..nth_sowing(n), marks: marked(digits) }
    sown_in_each = groups.map(group => group.filter_map(plot => begun.plots[plot]))
    if sown_in_each.any(sown => Set.of(sown).size < sown.size) {
      expect begun.filled_at_random(sample_plan(), edit rng) fails blocks.BlockFlaw.sown_twice(
        _, _, _, _,
      )
      continue
    }

    filled = begun.filled_at_random(sample_plan(), edit rng)
    for plot, sown in begun.plots { expect sown is none or filled[plot] == sown }
    for group in groups {
      expect group.filter_map(plot => filled[plot]).sorted() == [0, 1, 2]
    }
  }
}

// Each should come up 1,000 times, give or take 30.
test "every way of completing the blocks is equally likely" {
  begun = Sowing { plots: [0, none, none, none, none, none], marks: marked("111 222") }
  var rng = random.new(1), counts = Map<List<Variety?>, Int>()
  for _ in 0..12_000 {
    counts.get_or_insert(begun.filled_at_random(sample_plan(), edit rng), 0) += 1
  }

  expect counts.size == 12
  for north in ["ABC", "ACB"] {
    for south in ["ABC", "ACB", "BAC", "BCA", "CAB", "CBA"] {
      expect counts.get(sample_layout(north + south).as_sown()) is some(900..=1100)
    }
  }
}

test "work that was stored before there were blocks is read as having none" {
  stored = json.decode_saved<Sowing>(`{"plots":[0,null,2,null,null,1],"reasoning":"Corners."}`)
  expect stored == Sowing { plots: [0, none, 2, none, none, 1], marks: [], reasoning: "Corners." }
}

test "taking off the last mark leaves no blocks" {
  bare = Sowing.bare(sample_plan())
  expect bare.with_mark(4, 2).marks == marked("... .2.")
  expect bare.with_mark(4, 2).with_mark(4, none) == bare
}
