import random

// Says whether suggesting the first name gets a warning about the second.
fn is_warned(shown: Str, other: Str) -> Bool { not sets([shown, other], [0]).is_empty() }

fn all_chars() -> List<Char> {
  List.filled_by(0x2_0000, code => u32(code)).filter_map(code => Char.of(code))
}

test "names look alike if they differ only in case, in every alphabet" {
  for char in all_chars().filter(char => unicode.is_upper(char) or unicode.is_lower(char)) {
    name = "{char}"
    for other in [unicode.upper(name), unicode.lower(name), unicode.lower_simple(name)] {
      expect is_warned(name, other) and is_warned("x{other}y", "x{name}y")
    }
  }

  expect is_warned("İncir", "incir") and is_warned("Ihlamur", "ıhlamur")
}

test "names look alike if they differ by any space, control or invisible character, anywhere" {
  name = each("mint", "мята", "e\u{301}\u{323}").char_list().map(char => "{char}")
  unseen = all_chars().filter(char => {
    char.is_space() or Int(char) is 0..=0x1f | 0x7f..=0x9f or unicode.is_default_ignorable(char)
  })

  for char in unseen {
    for at in 0..=name.size {
      expect is_warned(name.join(""), "{name[..at].join("")}{char}{name[at..].join("")}")
    }
  }
}

// Each Latin letter, and then the Greek and Cyrillic ones that README.md says count as it.
const drawn_alike = """
  A\u{391}\u{410} B\u{392}\u{412} C\u{421} E\u{395}\u{415} H\u{397}\u{41d} I\u{399}\u{406} J\u{408}
  K\u{39a}\u{41a} M\u{39c}\u{41c} N\u{39d} O\u{39f}\u{41e} P\u{3a1}\u{420} S\u{405} T\u{3a4}\u{422}
  X\u{3a7}\u{425} Y\u{3a5} Z\u{396} a\u{430} c\u{441} e\u{435} i\u{456} j\u{458} o\u{3bf}\u{43e}
  p\u{440} s\u{455} v\u{3bd} x\u{445} y\u{443}
  """

fn as_latin(letter: Char) -> Char {
  drawn_alike.words().first_where(word => word.contains("{letter}"))?.char_list()[0] else letter
}

fn are_twins(a: Char, b: Char) -> Bool {
  unicode.equals_no_case("{a}", "{b}") or unicode.equals_no_case("{as_latin(a)}", "{as_latin(b)}")
}

// The Latin, Greek and Cyrillic letters that have no accent.
fn alphabets() -> List<Char> {
  all_chars().filter(char => {
    Int(char) is 0x41..=0x7a | 0x391..=0x3c9 | 0x400..=0x45f
      and unicode.is_letter(char)
      and unicode.nfd("{char}") == "{char}"
  })
}

const letters = alphabets()

test "two letters look alike just if they differ in case, or count as the same Latin one" {
  for a in letters {
    for b in letters { expect is_warned("{a}ine", "{b}ine") == are_twins(a, b) }
  }
}

// The rule from before all of the above, whose pairs have to keep their warning.
fn former_look(name: Str) -> Text {
  seen = unicode.nfkd(name)
    .char_list()
    .filter(char => not unicode.is_default_ignorable(char))
    .map(char => "{as_latin(char)}")
  unicode.name_key(unicode.words(seen.join("")).join(" "))
}

test "any mix of letters, accents and spaces that former_look takes alike gets the warning" (
  seed: u64,
) {
  var rng = random.new(seed)
  kinds = ["iIİıІΙι", "nNΝνv", "ᾳᾼαßẞs", "\u{301}\u{307}\u{323}\u{345}\u{34f}´ \u{0}"]
  pool = (kinds[rng.below(3)] + kinds[3]).char_list()
  names = List.filled_by(300, _ => List.filled_by(4, _ => "{pool[rng.below(pool.size)]}").join(""))
  var first_by_look = Map<Text, Text>()
  for name in names {
    expect is_warned(name, first_by_look.get_or_insert(former_look(name), name))
  }
}

test "a suggested name shares a line with each look-alike, and no line repeats another" (
  seed: u64,
) {
  var rng = random.new(seed)
  (firsts, seconds) = ("nNΝνvV".char_list(), "mMМмΜμ".char_list())
  spelled = List.filled_by(
    12,
    _ => (firsts[rng.below(6)], ["", " ", "\u{0}"][rng.below(3)], seconds[rng.below(6)]),
  )
  parts = Set.of(spelled).keys()
  names = parts.map(((first, gap, second)) => "{first}{gap}{second}")
  shown = List<Size>.filled_by(rng.below(8), _ => rng.below(names.size))
  wanted = shown.map(own => {
    List<Size>
      .filled_by(names.size, i => i)
      .filter(i => are_twins(parts[own].0, parts[i].0) and are_twins(parts[own].2, parts[i].2))
      .map(i => copy names[i])
  })

  lines = sets(names, shown)
  for alike in wanted.filter(alike => alike.size > 1) {
    expect lines.any(line => Set.of(line).has_all(Set.of(alike)))
  }

  for line in lines {
    expect wanted.has(line) and line.size > 1
    expect lines.count(other => Set.of(other).has_all(Set.of(line))) == 1

    // A Greek nu links these, but they don't look alike.
    expect not (line.any(name => name.lower_ascii().starts_with("n"))
      and line.any(name => name.lower_ascii().starts_with("v")))
  }
}
