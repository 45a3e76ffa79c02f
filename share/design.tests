import unicode
import ./samples { sample_design, sample_figures, sample_plan }

fn refusal(make_edit: fn(edit Design)) -> Text? {
  var design = sample_design()
  make_edit(edit design)
  _ = design.split() catch error { return error.message }
  none
}

test "a design splits into the plan and the figures that it was made from" {
  expect sample_design().soil == [[-1.0, 0.0, 0.8], [-0.6, 0.2, 1.0]]
  expect sample_design().split() == (sample_plan(), sample_figures())
}

test "a field has to be a small rectangle, with a few clues" {
  message = "A field needs 2 to 8 rows, each with 2 to 8 plots."
  expect refusal(it => it.soil.clear()) == message
  expect refusal(it => it.soil[1].push(0.0)) == message
  expect refusal(it => it.soil.grow_by(7, [0.0, 0.0, 0.0])) == message
  expect refusal(it => it.clues.grow_by(6, Clue { feature: :wet, place: :north }))
    == "Give at most 6 clues."
}

test "the varieties have to be told apart, and to share the plots equally" {
  expect refusal(it => it.varieties.truncate(each(0, 1))) == "A trial needs 2 to 8 varieties."
  expect refusal(it => it.varieties[1].name = " ALDER") == "Give each variety a different name."
  expect refusal(it => it.varieties.push(VarietyDesign { name: "Damson", true_yield: 5.0 }))
    == "6 plots can't be shared equally among 4 varieties."
}

type Disguise = capital | extra_space | other_space | unseen(u8)

const unseen_characters: List<Text> = [
  "\u{ad}",
  "\u{34f}",
  "\u{200b}",
  "\u{200d}",
  "\u{2060}",
  "\u{fe0f}",
  "\u{feff}",
]

// Each disguise is put on one of the name's characters, and changes nothing that a reader goes by.
fn disguised(name: Str, disguises: [(u8, Disguise)]) -> Text {
  var parts = List<Text>()
  for character in name.chars { parts.push("{character}") }
  for (at, disguise) in disguises {
    edit part = parts[Int(at) % parts.size]
    part = match disguise {
      :capital => unicode.upper(part)
      :extra_space => part.replace(" ", "  ")
      :other_space => part.replace(" ", "\u{a0}")
      :unseen(which) => "{part}{unseen_characters[Int(which) % unseen_characters.size]}"
    }
  }

  parts.join("")
}

test "no disguise gets a variety's name in twice" (disguises: [(u8, Disguise); 4]) {
  // The last has its accent as a character of its own.
  name = each("KWS Zyatt", " Zoë ", "Zoe\u{308}")
  (first, second) = each((0, 1), (2, 0))
  message = refusal(it => {
    it.varieties[first].name = name
    it.varieties[second].name = disguised(name, disguises)
  })

  expect message == "Give each variety a different name."
}

test "a plot may yield nothing, but not less" {
  expect refusal(it => it.soil[0][0] = -7.0) is none
  expect refusal(it => it.soil[0][0] = -7.1)
    == "A true yield of 7.0 on a soil bonus of -7.1 would harvest less than nothing."
}
