import ./samples { in_blocks, marked, sample_plan, sown }

fn planted(letters: Str) -> List<Variety?> { sown(letters).map(it => some(it)) }

fn refusal(letters: Str, digits: Str) -> Text? {
  _ = accept(sample_plan(), planted(letters), marked(digits)) catch flaw {
    return flaw.explained(sample_plan())
  }

  none
}

test "blocks are accepted as they were marked, and a layout with no marks has none" {
  digits = each("111 222", "122 112", "211 221", "", "... ...")
  expect accept(sample_plan(), planted("ABC CBA"), marked(digits)) == in_blocks(digits)
}

test refusal {
  "AAB BCC", "111 222"   => "Block 1 has Alder twice, in row 1, column 1 and in row 1, column 2."
  "ABC ABC", "112 221"   => "Block 1 isn't in one piece: row 2, column 3 is cut off from row 1, column 1. Plots join by their sides, and not by their corners."
  "ABC CBA", "111 122"   => "Every block needs 3 plots, one for each variety, but block 1 has 4."
  "ABC CBA", "111 333"   => "Number the blocks from 1 with no gaps. There's no block 2."
  "ABC CBA", "222 333"   => "Number the blocks from 1 with no gaps. There's no block 1."
  "ABC CBA", "111 ..."   => "Every plot needs a block, but row 2, column 1 has none."
  "ABC CBA", "111"       => "Every plot needs a block, but row 2, column 1 has none."
  "ABC CBA", "111 222 3" => "Mark only the field's 6 plots."
}

test "a block doesn't run on from the end of one row to the start of the next" {
  plan = Plan { ..sample_plan(), varieties: ["Alder", "Birch"] }
  expect accept(plan, planted("ABA BAB"), marked("221 133")) fails BlockFlaw.in_pieces(1, 2, 3)
}

test "a block may wind back on itself, and go round another" {
  plan = Plan {
    ..sample_plan(),
    grid: Grid { rows: 4, columns: 4 },
    varieties: List.filled(8, "Any"),
  }

  expect accept(
    plan,
    List.filled(16, none),
    marked("1221 1221 1111 2222"),
  ) fails BlockFlaw.in_pieces(2, 1, 12)
  expect accept(plan, List.filled(16, none), marked("2222 1212 1212 1111")) succeeds
}

// Of all the ways to mark the sample's field, these are the three shapes that work, with either
// block first.
const proper_blocks: List<Text> = ["111222", "222111", "122112", "211221", "112122", "221211"]

test "of every way to mark the sample's field, just the proper blocks with no repeat are accepted" {
  letters = each("ABCCBA", "ABCABC", "AABBCC", "ABCBCA")
  for n in 1..4096 {
    digits = List.filled_by(6, plot => Text(".123"[(n >> (2 * plot)) & 3..][..1])).join("")
    pairs = Set.of(List.filled_by(6, plot => (digits[plot], letters[plot])))
    expect (refusal(letters, digits) is none) == (proper_blocks.has(digits) and pairs.size == 6)
  }
}
