// The codes by which trainees join a trial.

// A code is read aloud or off a projector, so this leaves out 0, O, 1, I and L.
const alphabet = "23456789ABCDEFGHJKMNPQRSTUVWXYZ"

// That makes about 850 billion codes. Wrong guesses aren't limited, so a program could hit one in
// time.
const length = 8

pub fn draw() -> Text {
  List.filled_by(length, _ => "{Char(alphabet[Random.below(alphabet.size)])}").join("")
}

// People may type a code in lower case, or with a space or a hyphen in the middle.
pub fn tidy(typed: Str) -> Text { typed.trim().upper_ascii().replace(" ", "").replace("-", "") }
