// Reads stamps, perforations and watermarks as collectors write them, so that two spellings of the
// same thing compare as equal.
import unicode
import ./stamps { Demand, Finding }

pub type Feature = perforation | watermark

// The number of holes in two centimeters.
type Gauge = Decimal(2)

const fractions: List<(Text, Text)> = [
  ("¼", ".25"),
  ("½", ".5"),
  ("¾", ".75"),
  (" 1/4", ".25"),
  (" 1/2", ".5"),
  (" 3/4", ".75"),
]

// Puts the text on one line, with a single space between words and none at the ends. Invisible
// characters, which often come with pasted text, are left out.
pub fn tidy(text: Str) -> Text {
  visible = unicode.split_where(text, unicode.is_default_ignorable).join("")
  unicode.words(unicode.nfc(visible)).join(" ")
}

// Reads a cell of the inventory.
pub fn read_finding(feature: Feature, cell: Str) -> Finding {
  words = unicode.name_key(tidy(cell))
  if is_open(words) or is_doubtful(feature, words) {
    :unidentified
  } else {
    :identified(key(feature, words))
  }
}

// Reads a cell of the catalog. Returns none if it's a doubt, since no copy could be known to meet
// it.
pub fn read_demand(feature: Feature, cell: Str) -> Demand? {
  words = unicode.name_key(tidy(cell))
  if is_doubtful(feature, words) { return none }
  if is_open(words) { :whichever } else { :exactly(key(feature, words)) }
}

fn is_open(words: Str) -> Bool { words is "" | "any" }

// A perforation isn't known until every side of it is.
fn is_doubtful(feature: Feature, words: Str) -> Bool {
  if is_open(words) { return false }
  if has_doubt(words) { return true }
  feature is :perforation and sides(words).any(side => side == "any" or is_only_marks(side))
}

fn has_doubt(words: Str) -> Bool {
  is_only_marks(words)
    or words.chars.any(c => c is '?' | '？' | '¿' | '؟')
    or words.contains("unknown")
    or words.contains("unidentified")
}

// A dash could mean "none" as well as "not checked", and a ditto mark could mean anything.
fn is_only_marks(words: Str) -> Bool {
  not words.is_empty() and words.chars.all(c => {
    kind = unicode.category(c)
    c == ' ' or kind.label.starts_with("P") or kind is :math_symbol | :modifier_symbol
  })
}

fn sides(perforation: Str) -> List<Text> {
  perforation.replace("×", "x").split('x').map(side => copy side.trim().trim_prefix("perf "))
}

fn key(feature: Feature, words: Str) -> Text {
  match feature {
    :perforation => perforation_key(words)
    :watermark => if words is "unwatermarked" | "unwmk" { "none" } else { words }
  }
}

// What isn't a measurement, such as "rouletted 7", is compared as words.
fn perforation_key(words: Str) -> Text {
  var keys = List<Text>()
  for side in sides(words) { keys.push(side_key(side) else return words) }

  // Order matters: 14 x 15 is 14 along the top, and 15 x 14 is another variety.
  if keys.all(key => key == keys[0]) { keys.truncate(1) }
  keys.join("x")
}

fn side_key(side: Str) -> Text? {
  if side is "imperf" | "imperforate" | "none" { return "none" }
  (try read_gauge(side)).text().without_trailing_zeros()
}

fn read_gauge(side: Str) -> Gauge? {
  var digits = side.replace(",", ".")
  for (fraction, decimals) in fractions { digits = digits.replace(fraction, decimals) }
  Gauge.read(digits.replace(" .", "."))
}
