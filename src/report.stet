// Writes the want list: the sets in the catalog's order, each with the stamps that it lacks.
import printf
import unicode
import ./album { Album }
import ./hints { Hints }
import ./stamps { Demand, Slot }
import ./wants { Tally, Wants }

const headings: List<Text> = ["Stamp", "Description", "Perforation", "Watermark"]

pub fn want_list(album: Album) -> Text {
  wants = Wants(album)
  hints = Hints(album)
  var text = ""
  for section in wants.sections {
    text.add("{section.set}: missing {tally_text(section.tally)}\n")
    for line in stamp_lines(section.wanted, hints) { text.add("  {line}\n") }
    text.add("\n")
  }

  if album.slots.is_empty() {
    text.add("The catalog has no slots.\n")
  } else {
    text.add("In all: missing {tally_text(wants.tally)}\n")
  }

  text.lines().map(line => "{printf.replace_control_chars(line)}\n").join("")
}

// Returns, for example, "2 of 5 mandatory, 0 of 1 optional".
fn tally_text(tally: Tally) -> Text {
  var parts = List<Text>()
  for (count, kind) in [(tally.mandatory, "mandatory"), (tally.optional, "optional")] {
    if count.total > 0 { parts.push("{count.missing} of {count.total} {kind}") }
  }

  parts.join(", ")
}

// Returns a table of the stamps, with each one's hints below its row.
fn stamp_lines(wanted: [Slot], hints: Hints) -> List<Text> {
  aligned = unicode.format_table([headings] + wanted.map(cells), [])
  rows = aligned.lines()
  var lines: List<Text> = [rows[0]]
  for at, slot in wanted {
    lines.push(rows[at + 1])
    for hint in hints.about(slot) { lines.push("    {hint}") }
  }

  lines
}

fn cells(slot: Slot) -> List<Text> {
  var row: List<Text> = [
    slot.stamp,
    slot.listing.description,
    demand_text(slot.perforation, slot.listing.perforation),
    demand_text(slot.watermark, slot.listing.watermark),
  ]

  if slot.is_optional { row.push("(optional)") }
  row
}

fn demand_text(demand: Demand, as_listed: Str) -> Str {
  if demand is :whichever { "any" } else { as_listed }
}
