// Writes the want list: the sets in the catalog's order, each with the stamps that it lacks. Or
// writes the shopping list: what to buy from each dealer, and what each set gains by it.
import printf
import unicode
import ./album { Album }
import ./hints { Hints, are_worth_a_look }
import ./purchase { Item, Purchase, cost }
import ./stamps { Demand, Finding, Offer, Slot }
import ./summary { Section, Summary, Tally }

const headings: List<Text> = ["Stamp", "Description", "Perforation", "Watermark"]
const item_headings: List<Text> = ["Line", "Stamp", "Perforation", "Watermark", "Copies", "Each"]

pub fn want_list(album: Album) -> Text {
  wants = Summary.of_missing(album)
  var text = sections_text(wants, Hints(album), section => "missing {tally_text(section.tally)}")
  if album.slots.is_empty() {
    text.add("The catalog has no slots.\n")
  } else {
    text.add("In all: missing {tally_text(wants.tally)}\n")
  }

  printable(text)
}

pub fn shopping_list(purchase: Purchase) -> Text {
  if purchase.before.slots.is_empty() { return want_list(purchase.before) }
  items = purchase.items.sorted_by(item => item.offer.lot.entry.line)
  gains = Summary.of_gains(purchase)
  hints = Hints(purchase.before)
  var text = ""
  for dealer, offered in items.group_by(item => item.offer.dealer) {
    bought = offered.filter(item => item.copies > 0)
    if bought.is_empty() { continue }
    text.add("Buy from {dealer}: {cost(bought)}\n")
    for line in item_lines(bought) { text.add("  {line}\n") }
    text.add("\n")
  }

  text.add(sections_text(gains, hints, section => gains_text(section.shown, section.tally)))
  text.add(worth_a_look_text(items, purchase.before))
  text.add("{spending_text(purchase)}\n")
  text.add("In all: {gains_text(purchase.gained, gains.tally)}\n")
  printable(text)
}

// Each set gets its name and headline, and then a table of its stamps.
fn sections_text(summary: Summary, hints: Hints, headline: fn(Section) -> Text) -> Text {
  var text = ""
  for section in summary.sections {
    text.add("{section.set}: {headline(section)}\n")
    for line in stamp_lines(section.shown, hints) { text.add("  {line}\n") }
    text.add("\n")
  }

  text
}

fn printable(text: Str) -> Text {
  text.lines().map(line => "{printf.replace_control_chars(line)}\n").join("")
}

fn worth_a_look_text(items: [Item], album: Album) -> Text {
  is_worth_a_look = are_worth_a_look(items.map(item => item.offer.lot), album)
  var text = ""
  for at, item in items {
    if not is_worth_a_look[at] { continue }
    Offer { dealer, lot, price, .. } = item.offer
    text.add("Worth a look: line {lot.entry.line}, {lot.stamp} from {dealer} at {price}\n")
  }

  if text.is_empty() { text } else { "{text}\n" }
}

fn spending_text(purchase: Purchase) -> Text {
  if purchase.items.all(item => item.copies == 0) { return "Nothing to buy." }
  spend = "Spend {cost(purchase.items)}"
  if purchase.budget is some(budget) { "{spend} of {budget}" } else { spend }
}

fn gains_text(gained: [Slot], tally: Tally) -> Text {
  "gains {gained.size}, then missing {tally_text(tally)}"
}

// Returns, for example, "2 of 5 mandatory, 0 of 1 optional".
fn tally_text(tally: Tally) -> Text {
  var parts = List<Text>()
  for (count, kind) in [(tally.mandatory, "mandatory"), (tally.optional, "optional")] {
    if count.total > 0 { parts.push("{count.missing} of {count.total} {kind}") }
  }

  parts.join(", ")
}

// Returns a table of the stamps, with each one's hints below its row.
fn stamp_lines(shown: [Slot], hints: Hints) -> List<Text> {
  aligned = unicode.format_table([headings] + shown.map(cells), [])
  rows = aligned.lines()
  var lines: List<Text> = [rows[0]]
  for at, slot in shown {
    lines.push(rows[at + 1])
    for hint in hints.about(slot) { lines.push("    {hint}") }
  }

  lines
}

fn cells(slot: Slot) -> List<Text> {
  var row: List<Text> = [
    slot.stamp,
    slot.listing.description,
    demand_text(slot.perforation, slot.listing.spelling.perforation),
    demand_text(slot.watermark, slot.listing.spelling.watermark),
  ]

  if slot.is_optional { row.push("(optional)") }
  row
}

fn demand_text(demand: Demand, as_listed: Str) -> Str {
  if demand is :whichever { "any" } else { as_listed }
}

fn item_lines(bought: [Item]) -> List<Text> {
  aligned = unicode.format_table([item_headings] + bought.map(item_cells), [])
  aligned.lines().map(line => copy line)
}

fn item_cells(item: Item) -> List<Text> {
  offer = item.offer
  [
    "{offer.lot.entry.line}",
    offer.lot.stamp,
    finding_text(offer.lot.perforation, offer.lot.entry.spelling.perforation),
    finding_text(offer.lot.watermark, offer.lot.entry.spelling.watermark),
    "{item.copies}",
    "{offer.price}",
  ]
}

fn finding_text(finding: Finding, as_offered: Str) -> Str {
  if finding is :unidentified { "?" } else { as_offered }
}
