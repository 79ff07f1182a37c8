// Finds names that differ in ways that a reader would miss. They still count as different, so one
// may be suggested for a test that the other has had.
import parallel
import unicode

// Returns each set of names that look alike and that has one of the `shown` ones.
pub fn sets(names: [Text], shown: [Size]) -> List<List<Text>> {
  looks = parallel.map(names, name => look_of(name))
  var by_look = Map.of(shown, number => (looks[number], List<Text>()))
  for number, look in looks {
    if edit by_look.get(look) is some(alike) { alike.push(names[number]) }
  }

  by_look.values().filter(alike => alike.size > 1)
}

// Leaves out case, spacing, invisible characters and how a letter or a dash is encoded.
fn look_of(name: Str) -> Text {
  if name.is_ascii() { return unicode.words(name).join(" ").lower_ascii() }
  var seen = ""
  for char in unicode.nfkd(name).chars {
    if not unicode.is_default_ignorable(char) { seen.push_char(ascii_twin(char) else char) }
  }

  unicode.name_key(unicode.words(seen).join(" "))
}

// The Cyrillic and Greek letters that are drawn like Latin ones, and those Latin ones.
const cyrillic = ("АВЕКМНОРСТХІЈЅаеорсухіјѕ", "ABEKMHOPCTXIJSaeopcyxijs")
const greek = ("ΑΒΕΖΗΙΚΜΝΟΡΤΥΧον", "ABEZHIKMNOPTYXov")
const twins = (cyrillic.0 + greek.0).char_list()
const latin = (cyrillic.1 + greek.1).char_list()

fn ascii_twin(char: Char) -> Char? {
  if unicode.category(char) is :dash_punctuation or char == '\u{2212}' { return '-' }
  latin[try twins.find(char)]
}
