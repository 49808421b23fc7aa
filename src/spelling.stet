// Says which spellings are one truck or one neighborhood.
import unicode

// Names have the same key if they differ only in case, spaces and hyphens. But a run of those
// between two digits is kept as one separator, or 1-12 and 11-2 would be the same.
pub fn key(name: Str) -> Text {
  var kept = "", follows_digit = false, follows_separator = false
  for char in unicode.name_key(name).chars {
    if is_separator(char) {
      follows_separator = true
      continue
    }

    is_digit = unicode.is_digit(char)
    if is_digit and follows_digit and follows_separator { kept.push('-') }
    kept.push_char(char)
    follows_digit = is_digit
    follows_separator = false
  }

  kept
}

// U+2010 and U+2011 are the hyphens that word processors write.
fn is_separator(char: Char) -> Bool { char.is_space() or char is '-' | '\u{2010}' | '\u{2011}' }

expect key("1-12") == key("1 12") and key("1-12") == key("1 - 12")
expect Set.of(["1-12", "11-2", "112"].map(name => key(name))).size == 3
expect key("T.1") != key("T1")
