expect numbered([]) == []

expect numbered(["Ann Hale", "Bo Singh", "ann hale", "Ann Hale"])
  == ["Ann Hale", "Bo Singh", "ann hale (2)", "Ann Hale (3)"]

expect numbered(["Ann (3)", "Ann", "Ann", "Ann"]) == ["Ann (3)", "Ann", "Ann (2)", "Ann (4)"]
expect numbered(["Ann Hale", "AnnHale", "Anne Hale"]) == ["Ann Hale", "AnnHale", "Anne Hale"]

test "names that look alike match" {
  other = each("ZOË HALE", "Zoë  Hale", "Zoë\u{a0}Hale", "Zoe\u{308} Hale", "Zoë\u{200b} Hale")
  expect numbered(["Zoë Hale", other]) == ["Zoë Hale", "{other} (2)"]
  expect numbered(["Zoë Hale", " Zoë Hale "]) == ["Zoë Hale", "Zoë Hale (2)"]
}

test "nobody's own name passes for another's with its (you)" {
  expect numbered(["Ann", "Ann (you)"]) == ["Ann", "Ann (you) (2)"]
  expect numbered(["Ann (you)", "Ann"]) == ["Ann (you)", "Ann (2)"]
}

// These are few, so that most of those that are drawn match one another.
const pool: List<Text> = ["Ann", "ann", "Bo", "Ann (2)", "ANN  (3)", "Ann (2) (2)", "Ann (1)"]

// The owner's rule, word for word.
fn numbered_slowly(names: [Text]) -> List<Text> {
  var given = List<Text>()
  for name in names {
    tries = List.filled_by(names.size, i => if i == 0 { copy name } else { "{name} ({i + 1})" })
    first_new = tries.first_where(it => not given.any(earlier => plain(earlier) == plain(it)))
    given.push(first_new else panic("there are more tries than names given out"))
  }

  given
}

fn plain(name: Str) -> Text { name.lower_ascii().replace("  ", " ") }

test "each gets the lowest number that's new, and a later joiner changes none" (picks: List<u8>) {
  names = picks[..min(picks.size, 20)].map(pick => copy pool[Int(pick) % pool.size])
  given = numbered(names)
  expect given == numbered_slowly(names)
  for count in 0..names.size { expect numbered(names[..count]) == given[..count] }
}
