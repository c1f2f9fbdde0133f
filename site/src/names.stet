// When two names that were typed are the same name.
import unicode

// Greek also ends its numerals with a mark like these, as in Α΄.
const apostrophes = "'‘’‛′＇ʹʻʼʽʾʿ"

// An accent or a breathing is often typed by itself before a Greek capital, as in ΄Α.
const lone_accents = "`^¨¯´¸\u{37a}\u{384}\u{1fbd}\u{1fbf}\u{1fc0}\u{1ffe}\u{ffe3}"
const dashes = "‐‑–—−"
const braille_blank = '\u{2800}'

// Greek drops its accents in capitals, and few keyboards have its breathings, so neither counts.
pub fn is_same_name(one: Str, other: Str) -> Bool { key_of(one) == key_of(other) }

// Nothing in it counts, so it's as good as empty.
pub fn is_blank_name(name: Str) -> Bool { key_of(name).is_empty() }

fn key_of(name: Str) -> Text {
  var plain = ""
  for character in unicode.nfd(name).chars {
    if dashes.contains("{character}") {
      plain.push('-')
    } else if counts(character) {
      plain.push_char(character)
    }
  }

  unicode.name_key(plain)
}

fn counts(character: Char) -> Bool {
  not (is_unseen(character) or is_accent(character) or apostrophes.contains("{character}"))
}

fn is_unseen(character: Char) -> Bool {
  character.is_space()
    or unicode.is_default_ignorable(character)
    or unicode.category(character) is :control | :format
    or character == braille_blank
}

// The marks of other scripts are left out, since many of them are vowels.
fn is_accent(character: Char) -> Bool {
  match character {
    // These sit on the letter before them. The last two are Church Slavonic's breathings.
    '\u{300}'..='\u{36f}' | '\u{1dc0}'..='\u{1dff}' | '\u{485}' | '\u{486}' => true

    // These stand by themselves.
    '\u{2c6}'..='\u{2cf}' | '\u{2d8}'..='\u{2dd}' => true
    else => lone_accents.contains("{character}")
  }
}
