// Which spellings are one name. Buildings and people match in the same way.
import unicode
import ./faithful

// Two names have the same key if they differ only in case, in the kind or number of spaces between
// words, or in invisible characters.
pub fn key(name: Str) -> Text {
  claim result == faithful.key_of(name)

  unicode.name_key(as_seen(name))
}

// The text without its invisible characters, and with one plain space between words. Buildings are
// written in this form. People's names aren't, since some scripts need those characters.
pub fn as_seen(text: Str) -> Text {
  var seen = "", is_after_space = false
  seen.reserve(text.size)
  for char in text.chars {
    if char.is_space() {
      is_after_space = true
    } else if not unicode.is_default_ignorable(char) {
      if is_after_space and not seen.is_empty() { seen.push(' ') }
      seen.push_char(char)
      is_after_space = false
    }
  }

  seen
}

pub fn is_blank(text: Str) -> Bool {
  text.chars.all(char => char.is_space() or unicode.is_default_ignorable(char))
}

test "what's seen is the visible words, and a text with none is blank" (drawn: List<u8>) {
  (shown, unseen) = (["a", "Å", " ", "\t", "\u{a0}", "\u{3000}"], ["", "\u{ad}", "\u{200b}"])
  text = drawn.map(n => "{shown[n % 6]}{unseen[n / 6 % 3]}").join("")
  words = unicode.words(drawn.map(n => shown[n % 6]).join("")).join(" ")
  expect as_seen(text) == words
  expect is_blank(text) == words.is_empty()
}
