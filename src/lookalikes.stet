// Finds names that differ in ways that a reader would miss. They still count as different, so one
// may be suggested for a test that the other has had.
//
// Looking alike isn't transitive. Greek nu is drawn like N as a capital and like v otherwise, but n
// doesn't look like v. So no one key will do: names are gathered by a rough outline, and then
// compared letter by letter.
import parallel
import unicode

// Returns, for each of the `shown` names that has look-alikes, all of those and the name itself. A
// set that's part of another is left out.
pub fn sets(names: [Text], shown: [Size]) -> List<List<Text>> {
  outlines = parallel.map(names, name => outline_of(name))
  var by_outline = Map.of(shown, number => (outlines[number], List<Size>()))
  for number, outline in outlines {
    if edit by_outline.get(outline) is some(near) { near.push(number) }
  }

  var by_shown = Map<Size, List<Size>>()
  for own in Set.of(shown) {
    near = by_outline.get(outlines[own]) else panic("each shown name's outline is there")
    if near.size == 1 { continue }
    look = Look.of(names[own])
    by_shown[own] = near.filter(other => look.is_like(Look.of(names[other])))
  }

  Set.of(by_shown.values())
    .keys()
    .filter(alike => alike.size > 1 and not is_part_of_another(alike, by_shown))
    .map(alike => alike.map(number => copy names[number]))
}

// Any set that has all of these names belongs to one of them.
fn is_part_of_another(alike: [Size], by_shown: Map<Size, List<Size>>) -> Bool {
  alike.any(number => {
    by_shown.get(number) is some(other)
      and other.size > alike.size
      and alike.all(each => other.has(each))
  })
}

// A name's letters, and the same with Latin ones in place of their twins.
type Look { written: List<Char>, drawn: List<Char> } where written.size == drawn.size

fn Look.of(name: Str) -> Look {
  Look { written: letters_of(name, char => char), drawn: letters_of(name, drawn_as) }
}

// The two have to have the same outline.
fn Look.is_like(self, other: Look) -> Bool {
  for i, letter in @written {
    if letter != other.written[i] and @drawn[i] != other.drawn[i] { return false }
  }

  true
}

// Names that look alike have the same outline, and so do a few that don't.
fn outline_of(name: Str) -> Text {
  var outline = ""
  if name.is_ascii() {
    for byte in name.bytes {
      if byte is '!'..='~' { outline.push_char(family_of(Char(byte).lower_ascii())) }
    }
  } else {
    for letter in letters_of(name, char => char) { outline.push_char(family_of(letter)) }
  }

  outline
}

// Leaves out case, spaces, invisible characters and how a letter or a dash is encoded. Each letter
// goes through `redraw` while it still has its case.
fn letters_of(name: Str, redraw: fn(Char) -> Char) -> List<Char> {
  var seen = "", joined = "", letters = List<Char>()
  for char in unicode.nfkd(name).chars {
    if not unicode.is_default_ignorable(char) {
      seen.push_char(if is_dash(char) { '-' } else { redraw(char) })
    }
  }

  for char in unicode.name_key(seen).chars {
    if not char.is_space() and unicode.category(char) is not :control { joined.push_char(char) }
  }

  // Turkish pairs İ with i and I with ı, which `name_key` doesn't, so the dot can't count.
  for char in unicode.nfd(joined).chars {
    if char == '\u{307}' and letters.last() is some(last) and family_of(last) == 'i' { continue }
    letters.push(if char == 'ı' { 'i' } else { char })
  }

  letters
}

fn is_dash(char: Char) -> Bool {
  unicode.category(char) is :dash_punctuation or char == '\u{2212}'
}

// Returns one letter for all those that this small one is linked to, by case and by twins.
fn family_of(letter: Char) -> Char {
  if letter == 'v' { return 'n' }
  if Int(letter) < 128 { return letter }
  (latin_twin(unicode.upper_char(letter)) else drawn_as(letter)).lower_ascii()
}

// The Cyrillic and Greek letters that count as Latin ones, and those Latin ones. README.md lists
// them.
const cyrillic = ("АВЕКМНОРСТХІЈЅаеорсухіјѕ", "ABEKMHOPCTXIJSaeopcyxijs")
const greek = ("ΑΒΕΖΗΙΚΜΝΟΡΤΥΧον", "ABEZHIKMNOPTYXov")
const twins = (cyrillic.0 + greek.0).char_list()
const latin = (cyrillic.1 + greek.1).char_list()

fn latin_twin(char: Char) -> Char? { latin[try twins.find(char)] }

fn drawn_as(char: Char) -> Char { latin_twin(char) else char }
