// Which characters count in a name. Where they can, these go by Unicode's tables and not by a list.
fn characters_where(is_wanted: fn(Char) -> Bool) -> List<Char> {
  var found = List<Char>()
  for codes in [(0, 0x1ffff), (0xe0000, 0xe0fff)] {
    for code in codes.0..=codes.1 {
      if Char.of(code) is some(character) and is_wanted(character) { found.push(character) }
    }
  }

  found
}

// Unicode spells an accent or a breathing that stands alone as a space that carries it.
fn is_spelled_as_an_accent(character: Char) -> Bool {
  var parts = unicode.nfkd("{character}").chars.list()
  parts.retain(part => part != ' ')
  parts.all(part => part is '\u{300}'..='\u{36f}')
}

// The tables don't tell these from punctuation, letters or symbols.
const apostrophes_and_others = "'‘’‛′＇ʹʻʼʽʾʿ`^ˆˇˈˉˊ\u{02cb}\u{485}\u{486}\u{1dc0}\u{1dc4}\u{2800}"

fn should_not_count(character: Char) -> Bool {
  // An overline is punctuation, though it's spelled like an accent.
  is_punctuation = unicode.category(character).label.starts_with("P")
  character.is_space()
    or unicode.is_default_ignorable(character)
    or unicode.category(character) is :control | :format
    or (is_spelled_as_an_accent(character) and not is_punctuation)
    or apostrophes_and_others.contains("{character}")
}

test "no space, invisible character, accent, breathing or apostrophe counts, wherever it stands" {
  set_time_limit(120s)
  for character in characters_where(should_not_count) {
    expect is_blank_name("{character}")
    for name in [
      "{character}Αγ.Λουκάς",
      "Αγ.{character}Λουκ{character}άς",
      "Αγ.Λουκάς{character}",
    ] {
      expect is_same_name(name, "ΑΓ. ΛΟΥΚΑΣ")
    }
  }
}

test "every other letter, digit, sign and mark of punctuation counts, as does a vowel sign" {
  set_time_limit(120s)
  counted = characters_where(character => {
    kind = unicode.category(character).label
    is_plain = ["Lu", "Ll", "Lo", "Mc", "N", "P", "Sm", "Sc", "So"].any(it => kind.starts_with(it))
    is_plain and not should_not_count(character)
  })

  for character in counted + ['\u{375}', '\u{941}', '\u{3099}', 'ー'] {
    expect not is_same_name("Αγ.{character}Λουκάς", "Αγ.Λουκάς")
    expect not is_blank_name("{character}")
  }
}

type Stray = space | no_break_space | zero_width_space | acute | tonos | breathing | apostrophe

table typed(stray: Stray) -> Char {
  :space            => ' '
  :no_break_space   => '\u{a0}'
  :zero_width_space => '\u{200b}'
  :acute            => '\u{301}'
  :tonos            => '\u{384}'
  :breathing        => '\u{1fde}'
  :apostrophe       => '’'
}

test "any name stays the same, however many of those are typed into it" (
  name: Text,
  strays: List<(u8, Stray)>,
) {
  var characters = name.chars.list()
  for (at, stray) in strays { characters.insert(at % (characters.size + 1), typed(stray)) }
  expect is_same_name(name, characters.map(character => "{character}").join(""))
}
