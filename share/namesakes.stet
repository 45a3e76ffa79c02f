// Telling apart the trainees in a trial who have the same name.
import unicode
import ./name_matching { match_key }

// How a trainee's name is shown to that trainee.
pub fn marked_as_you(name: Str) -> Text { "{name} (you)" }

// Takes the trainees' own names, in the order that they joined, and gives what to call each one.
pub fn numbered(names: [Text]) -> List<Text> {
  claim result.size == names.size
  claim result.all_distinct(match_key)

  // Nor does anyone find a second trainee under the name that they see as their own.
  claim every i in 0..result.size {
    every j in 0..result.size {
      i == j or match_key(marked_as_you(result[i])) != match_key(result[j])
    }
  }

  var given = List<Text>(), taken = Set<Text>()
  var last_numbers = Map<Text, Int>()  // so that each namesake needn't count up from 2 again
  for name in names {
    invariant every earlier in given {
      taken.has(match_key(earlier)) and taken.has(match_key(marked_as_you(earlier)))
    }

    edit number = last_numbers.get_or_insert(match_key(name), 1)
    var shown = copy name
    while taken.has(match_key(shown)) or taken.has(match_key(marked_as_you(shown))) {
      number += 1
      shown = "{unicode.trim(name)} ({number})"
    }

    taken.add(match_key(shown))
    taken.add(match_key(marked_as_you(shown)))
    given.push(shown)
  }

  given
}
