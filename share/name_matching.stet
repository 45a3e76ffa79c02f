// When two names count as the same, whether they're trainees' or varieties'.
import unicode

// Two names match if they differ only in case, in extra spaces, or in characters that don't show.
pub fn match_key(name: Str) -> Text {
  // These go first, since one could keep an accent apart from its letter.
  showing = unicode.split_where(name, unicode.is_default_ignorable).join("")
  unicode.words(unicode.name_key(showing)).join(" ")
}
