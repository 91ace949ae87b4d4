// Reads perforations and watermarks as collectors write them, so that two spellings of the same
// variety compare as equal.
import unicode
import ./cell_text { is_only_marks, tidy }
import ./stamps { Demand, Finding }

pub type Feature = perforation | watermark

// The number of holes in two centimeters.
type Gauge = Decimal(2)

const fractions: List<(Text, Text)> = [
  ("¼", ".25"),
  ("½", ".5"),
  ("¾", ".75"),
  (" 1/4", ".25"),
  (" 1/2", ".5"),
  (" 3/4", ".75"),
]

const perf_words: List<Text> = ["perf.", "perf", "p.", "p"]
const no_watermark_words: List<Text> = ["no watermark", "no wmk", "unwmk", "unwmkd"]

// Reads a cell of the inventory.
pub fn read_finding(feature: Feature, cell: Str) -> Finding {
  words = unicode.name_key(tidy(cell))
  if is_open(words) or is_doubtful(feature, words) {
    :unidentified
  } else {
    :identified(key(feature, words))
  }
}

// Reads a cell of the catalog. Returns none if it's a doubt, since no copy could be known to meet
// it.
pub fn read_demand(feature: Feature, cell: Str) -> Demand? {
  words = unicode.name_key(tidy(cell))
  if is_doubtful(feature, words) { return none }
  if is_open(words) { :whichever } else { :exactly(key(feature, words)) }
}

// Whether it's a variety that's compared as words, unlike gauges, "imperf" and "none".
pub fn is_words(feature: Feature, finding: Finding) -> Bool {
  :identified(key) = finding else return false
  match feature {
    :perforation => sides(key).any(side => side_key(side) is none)
    :watermark => key != "none"
  }
}

fn is_open(words: Str) -> Bool { words is "" | "any" }

// A perforation isn't known until every side of it is.
fn is_doubtful(feature: Feature, words: Str) -> Bool {
  if is_open(words) { return false }
  if words is "n/a" | "not checked" | "unchecked" or has_doubt(words) { return true }
  feature is :perforation and sides(words).any(side => {
    bare = without_perf(side)
    bare == "any" or is_only_marks(bare)
  })
}

fn has_doubt(words: Str) -> Bool {
  is_only_marks(words)
    or words.chars.any(c => c is '?' | '？' | '¿' | '؟')
    or words.contains("unknown")
    or words.contains("unidentified")
}

fn sides(perforation: Str) -> List<Text> {
  var found = List<Text>()
  for part in perforation.split_text("×") {
    var start = 0
    for at, byte in part.bytes {
      if byte == 'x' and is_times_sign(part[..at], part[at + 1..]) {
        found.push(part[start..at].trim())
        start = at + 1
      }
    }

    found.push(part[start..].trim())
  }

  found
}

// Whether the x between these texts parts two sides, unlike those of "bordeaux" and "(type x)". It
// may touch a letter if it also touches a side, as in "imperfx-" or "14xrouletted".
fn is_times_sign(before: Str, after: Str) -> Bool {
  next = after.chars.first() else ' '
  if unicode.category(next) is :close_punctuation { return false }
  if not is_letter(before.chars.next_back() else ' ') and not is_letter(next) { return true }

  (_, left) = unicode.split_suffix_where(before, is_in_term)
  (right, _) = unicode.split_prefix_where(after, is_in_term)
  without_perf(after).size < after.size
    or [left, right].any(term => term == "any" or side_key(term) is not none)
}

// An accent that's a character by itself counts too.
fn is_letter(c: Char) -> Bool {
  unicode.is_letter(c) or unicode.category(c) is :nonspacing_mark
}

// Whether it continues a term that's next to an x, such as "imperf." or "12½".
fn is_in_term(c: Char) -> Bool {
  c != 'x' and (is_letter(c) or c is '0'..='9' | '¼'..='¾' | '.')
}

// Only "perf " is dropped whatever follows it. The others need a number, or "pin 7" would be "in
// 7".
fn without_perf(side: Str) -> Str {
  for word in perf_words {
    rest = (side.strip_prefix(word) else continue).trim_start()
    if rest.chars.first() is some('0'..='9' | '¼'..='¾') { return rest }
  }

  side.trim_prefix("perf ")
}

fn key(feature: Feature, words: Str) -> Text {
  match feature {
    :perforation => perforation_key(words)
    :watermark => if is_no_watermark(words) { "none" } else { words }
  }
}

fn is_no_watermark(words: Str) -> Bool {
  words == "unwatermarked" or no_watermark_words.has(words.trim_suffix("."))
}

// What isn't a measurement, such as "rouletted 7", is compared as words, also on just one side.
fn perforation_key(words: Str) -> Text {
  var keys = List<Text>(), has_measurement = false
  for side in sides(words) {
    measurement = side_key(side)
    if measurement is not none { has_measurement = true }
    keys.push(measurement else side)
  }

  if not has_measurement { return words }

  // Order matters: 14 x 15 is 14 along the top, and 15 x 14 is another variety.
  if keys.all(key => key == keys[0]) { keys.truncate(1) }
  keys.join("x")
}

fn side_key(side: Str) -> Text? {
  bare = without_perf(side)
  if bare is "imperf" | "imperf." | "imperforate" | "none" { return "none" }
  (try read_gauge(bare)).text().without_trailing_zeros()
}

fn read_gauge(side: Str) -> Gauge? {
  var digits = without_hyphen(side).replace(",", ".")
  for (fraction, decimals) in fractions {
    if digits.strip_suffix(fraction) is some(whole) { digits = "{whole}{decimals}" }
  }

  // Gauge.read would also take a sign or an exponent.
  number = digits.replace(" .", ".")
  if number.bytes.all(byte => byte.is_digit() or byte == '.') { Gauge.read(number) } else { none }
}

// Turns "12-1/2" into "12 1/2".
fn without_hyphen(side: Str) -> Text {
  (whole, some(rest)) = side.cut('-') else return side
  is_fraction = fractions.any(((fraction, _)) => fraction.trim() == rest)
  if is_fraction and whole.parse_digits(10) is not none { "{whole} {rest}" } else { side }
}
