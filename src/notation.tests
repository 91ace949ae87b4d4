fn is_same(feature: Feature, owned: Str, listed: Str) -> Bool {
  read_finding(feature, owned) is :identified(found)
    and read_demand(feature, listed) == :exactly(found)
}

test "a perforation is the same however it's written" {
  expect is_same(:perforation, each("12½", "12 ½", "12 1/2", "12,5", "12.50", "Perf 12½"), "12.5")
  expect is_same(:perforation, each("14.0", "14x14", " 14 × 14 "), "14")
  expect is_same(:perforation, each("14¼ X 13¾", "14 1/4 x 13 3/4"), "14.25x13.75")
  expect is_same(:perforation, each("Imperforate", "none"), "imperf")
  expect is_same(:perforation, "Rouletted  7", "rouletted 7")
}

test "different perforations stay different" {
  expect not is_same(:perforation, "14x15", "15x14")
  expect not is_same(:perforation, each("14x15", "14¼", "14.001", "140", "14 vertical"), "14")
  expect not is_same(:perforation, "10", "1")
}

// Returns the ways to write a gauge of this many quarters.
fn spellings(quarters: Int) -> List<Text> {
  endings = match quarters % 4 {
    0 => "|.0|,00"
    1 => "¼| ¼|-¼| 1/4|-1/4|.25|,25"
    2 => "½| ½|-½| 1/2|-1/2|.5|,50"
    else => "¾| ¾|-¾| 3/4|-3/4|.75|,75"
  }

  starts = "|perf|Perf |PERF.|perf. |P|p |p.|P. ".split('|').list()
  starts.flat_map(start => endings.split('|').map(ending => "{start}{quarters / 4}{ending}"))
}

test "two gauges match just when they're the same number" {
  for owned in 36..68 {
    plain = spellings(owned)[0]
    for cell in spellings(owned) {
      expect is_same(:perforation, cell, plain) and is_same(:perforation, plain, cell)
    }

    for listed in 36..68 {
      expect is_same(:perforation, plain, spellings(listed)[0]) == (owned == listed)
    }
  }
}

// One side of a stamp: a gauge in quarters, or none if it's imperforate.
type Quarters = Int where 34 <= it <= 37
data Side { quarters: Quarters?, spelling: u8 }

fn Side.written(self) -> Text {
  ways = match @quarters {
    some(quarters) => spellings(quarters)
    none => "imperf|Imperf.|Imperforate|none".split('|').map(way => "{way}")
  }

  ways[Int(@spelling) % ways.size]
}

test "two perforations match just when both of their sides do" (
  owned: [Side; 2],
  other: [Side; 2],
) {
  times = each("x", " x ", " × ", " X ")
  cell = owned.map(side => side.written()).join(times)
  respelled = [0, 1].map(at => Side { ..other[at], quarters: owned[at].quarters })
  expect is_same(:perforation, cell, respelled.map(side => side.written()).join("x"))
  expect is_same(:perforation, cell, other.map(side => side.written()).join("x"))
    == (owned.map(side => side.quarters) == other.map(side => side.quarters))
  expect is_same(:perforation, cell, owned[0].written()) == (owned[0].quarters == owned[1].quarters)
}

test "a side may be respelled also when the other is in words" (side: Side, spelling: u8) {
  (one, other) = (side.written(), Side { ..side, spelling }.written())
  expect is_same(:perforation, "{one} x rouletted 7", "{other} x Rouletted 7")
  expect is_same(:perforation, "rouletted 7 x {one}", "rouletted 7 x {other}")
  expect not is_same(:perforation, "{one} x rouletted 7", "rouletted 7 x {other}")
  expect not is_same(:perforation, "{one} x rouletted 7½", "{other} x rouletted 7.5")
}

test "what only resembles a known spelling isn't guessed at" {
  expect not is_same(:perforation, each("pf 14", "perf p14", "p-14", "p+14", "p,14", "14p"), "14")
  expect not is_same(:perforation, each("12-1/20", "12-5", "12--1/2", "12-2/4"), "12.5")
  expect not is_same(:perforation, each("imp.", "imperf..", "p imperf", "unwmk"), "imperf")
  expect not is_same(:perforation, "pin 14", "in 14")
  expect not is_same(:watermark, each("no wm", "unwmk..", "none.", "imperf."), "none")
  expect not is_same(:watermark, each("P14", "14."), "14")
}

// Returns the gauge in hundredths, if the cell is a whole number and then just one fraction, just
// decimals, or nothing.
fn written_gauge(cell: Str) -> Int? {
  (digits, rest) = unicode.split_prefix_where(cell, c => c is '0'..='9')
  whole = 100 * (digits.to_int() else 0)
  for (sign, typed, value) in [("¼", "1/4", 25), ("½", "1/2", 50), ("¾", "3/4", 75)] {
    if rest == sign { return whole + value }
    is_spaced = [" {sign}", "-{sign}", " {typed}", "-{typed}"].has(rest)
    if is_spaced and not digits.is_empty() { return whole + value }
  }

  if rest.is_empty() {
    return if digits.is_empty() { none } else { whole }
  }

  point = rest.trim_prefix(" ")
  decimals = try (point.strip_prefix(".") else point.strip_prefix(","))
  if "{digits}{decimals}".parse_digits(10) is none { return none }
  places = decimals.pad_end(2, '0')
  if places[2..].bytes.all(byte => byte == '0') { whole + try places[..2].to_int() } else { none }
}

test "a side counts as a gauge just when it's written as one, and then as that one" {
  (before, after) = each(("", ""), ("Perf ", " x 14"), ("imperf x ", ""))
  pieces = "|12|0|5|.|,| |-|+|e|¼|½|1/2|3/4".split('|').list()
  pairs = pieces.flat_map(first => pieces.map(second => "{first}{second}"))
  typed = pairs.flat_map(first => pairs.map(second => tidy(first + second)))
  misread = typed.filter(side => {
    if side.is_empty() or is_only_marks(side) { return false }
    cell = "{before}{side}{after}"
    is_gauge = not is_words(:perforation, read_finding(:perforation, cell))
    number = written_gauge(side) else return is_gauge
    plain = "{number / 100}.{(number % 100).zero_pad(2)}"
    not (is_gauge and is_same(:perforation, cell, "{before}{plain}{after}"))
  })

  expect misread == []
}

const no_watermark: List<Text> = [
  "none",
  "Unwatermarked",
  "No watermark",
  "no watermark.",
  "NO WMK",
  "no wmk.",
  "unwmk",
  "Unwmk.",
  "unwmkd",
  "UNWMKD.",
]

test "having no watermark is the same however it's written" {
  expect is_same(:watermark, each(no_watermark), each(no_watermark))
}

test "a watermark ignores case and spacing, and having none is a variety" {
  expect is_same(:watermark, " crown\u{a0} ca", "Crown CA")
  expect is_same(:watermark, each("Unwatermarked", "unwmk"), "none")
  expect not is_same(:watermark, each("Crown CC", "Crown CA inverted"), "Crown CA")
  expect not is_same(:watermark, "", "none")
}

test "a blank is unidentified in the inventory, and accepts anything in the catalog" {
  feature = each(Feature.all)
  cell = each("", " ", "Any")
  expect read_finding(feature, cell) == :unidentified
  expect read_demand(feature, cell) == :whichever
}

test "a doubt or a guess is unidentified, and can't be demanded" {
  feature = each(Feature.all)
  cell = each("?", "Unknown", "unidentified", "-", "–", "—", "14?", "Crown CA (?)")
  expect read_finding(feature, cell) == :unidentified
  expect read_demand(feature, cell) is none
}

fn is_doubt(feature: Feature, cell: Str) -> Bool {
  read_finding(feature, cell) == :unidentified and read_demand(feature, cell) is none
}

test "a whole cell that says she hasn't looked names no variety" {
  feature = each(Feature.all)
  cell = each("n/a", "N/A", "not checked", " Not  Checked ", "unchecked", "UNCHECKED")
  expect is_doubt(feature, cell)
  expect is_same(feature, "Crow{cell}nchor", "Crow{cell}nchor")
}

test "marks alone never name a variety" (feature: Feature, first: u8, rest: List<u8>) {
  marks = "-‐‑‒–—―−_.…/\\*#~=+\"'“”„\u{2033}\u{3003}()".char_list()
  expect is_doubt(feature, ([first] + rest).map(at => "{marks[Int(at) % marks.size]}").join(""))
}

test "a doubt about any part of a variety is a doubt about the variety" {
  doubt = each("?", "？", "¿", "؟", "unknown", "Unidentified")
  known = each("14", "12½", "imperf", "Crown CA")
  cell = each("{known} {doubt}", "{doubt} {known}", "{known} ({doubt})", "perf {doubt}", "{doubt}.")
  expect is_doubt(each(Feature.all), cell)
}

test "a perforation isn't known until every side is" {
  open = each("?", "unknown", "any", "-", "--")
  known = each("14", "12½", "imperf")
  expect is_doubt(:perforation, each("{known} x {open}", "{open}×{known}", "perf {open}"))
}

test "an x still parts two sides if no space does" {
  times = each("x", "X", " x", "x ", "×")
  known =
    each("14", "12½", "12-1/2", "12,5", "P14", "p. 14", "Perf 14", "imperf", "Imperf.", "none")
  for open in ["-", "--", "any", "perf -", "perf any"] {
    expect is_doubt(:perforation, "{known}{times}{open}")
    expect is_doubt(:perforation, "{open}{times}{known}")
  }

  expect is_same(:perforation, "{known}{times}imperforate", "{known} x imperf")
  expect is_same(:perforation, "imperforate{times}{known}", "imperf x {known}")
  expect is_same(:perforation, "{known}xrouletted", "{known} x rouletted")
  expect is_same(:perforation, "roulettedx{known}", "rouletted x {known}")
}

// Words that have an x, and an x just before a closing bracket.
const with_x: List<Text> = [
  "Bordeaux",
  "IX",
  "XI",
  "XX",
  "XIX",
  "Xmas",
  "mixed",
  "manyx",
  "Télex",
  "ıx",
  "İX",
  "X)",
  "x]",
  "x}",
  "2x)",
  "X\u{ff09}",
]

// What may come before and after a word in a perforation.
const openings: List<Text> = ["", "(", "- ", "any ", "P11 ", "11 (Type ", "P14 x ", "- x ", "-×"]
const closings: List<Text> = ["", ")", ".", "-", " -", " any", " 12½", ") 11", " x 12½", " x any"]

test "in a word, or before a closing bracket, an x is a letter like any other" {
  (word, opening, closing) = (each(with_x), each(openings), each(closings))
  cell = "{opening}{word}{closing}"
  other_word = word.replace("x", "z").replace("X", "Z")
  other = "{opening}{other_word}{closing}"
  expect is_doubt(:perforation, cell) == is_doubt(:perforation, other)
  if is_doubt(:perforation, other) { return }

  expect is_words(:perforation, read_finding(:perforation, cell))
  expect not is_same(:perforation, cell, other)
  for (typed, retyped) in [("½", "½"), ("½", ".5"), ("P1", "1"), (" ", "")] {
    expect is_same(:perforation, cell, cell.replace(typed, retyped))
      == is_same(:perforation, other, other.replace(typed, retyped))
  }
}

test "words, numbers and pictures do name a variety" {
  cell = each("Crown", "Корона", "桜", "½", "2", "★", "£", "Multiple Crown - Script CA", "complex")
  expect is_same(each(Feature.all), cell, cell)
}

test "gauges, imperf and none aren't compared as words" (sides: [Side; 2]) {
  cell = each(sides[0].written(), sides.map(side => side.written()).join(" x "))
  expect not is_words(:perforation, read_finding(:perforation, cell))
  expect not is_words(:watermark, read_finding(:watermark, each(no_watermark)))
}

test "any other variety is compared as words" {
  feature = each(Feature.all)
  cell = each("Lg Crown", "rouletted 7", "14 x rouletted 7", "14 x", "P-14", "14.001", "complex")
  expect is_words(feature, read_finding(feature, cell))
  expect is_words(:watermark, read_finding(:watermark, each("14", "imperf")))
  expect not is_words(feature, :unidentified)
}

test "a variety that's written the same way in both files matches" (feature: Feature, cell: Text) {
  if read_demand(feature, cell) is some(:exactly(_)) { expect is_same(feature, cell, cell) }
}
