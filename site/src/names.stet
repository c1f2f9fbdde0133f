// When two names that were typed are the same name.
import unicode

// Greek also ends its numerals with a mark like these, as in Α΄.
const apostrophes = "‘’ʼʹ´΄᾽᾿`"
const dashes = "‐‑–—−"

// Greek drops its accents in capitals, and few keyboards have its breathings, so neither counts.
pub fn is_same_name(one: Str, other: Str) -> Bool { key_of(one) == key_of(other) }

fn key_of(name: Str) -> Text {
  var plain = ""
  for character in unicode.nfd(name).chars {
    if apostrophes.contains("{character}") {
      plain.push('\'')
    } else if dashes.contains("{character}") {
      plain.push('-')
    } else if not is_accent(character) {
      plain.push_char(character)
    }
  }

  unicode.words(unicode.name_key(plain)).join(" ")
}

fn is_accent(character: Char) -> Bool { character is '\u{300}'..='\u{36f}' }
