// Writes the want list: the sets in the catalog's order, each with the stamps that it lacks.
import printf
import unicode
import ./album { Album }
import ./hints { Hints }
import ./stamps { Demand, Slot }

const headings: List<Text> = ["Stamp", "Description", "Perforation", "Watermark"]

pub fn want_list(album: Album) -> Text {
  missing = album.missing()
  missing_by_set = by_set(missing)
  hints = Hints(album)
  var text = ""
  for set, slots in by_set(album.slots) {
    wanted = missing_by_set.get(set) else continue
    text.add("{set}: missing {tally(wanted, slots)}\n")
    for line in stamp_lines(wanted, hints) { text.add("  {line}\n") }
    text.add("\n")
  }

  if album.slots.is_empty() {
    text.add("The catalog has no slots.\n")
  } else {
    text.add("In all: missing {tally(missing, album.slots)}\n")
  }

  text.lines().map(line => "{printf.replace_control_chars(line)}\n").join("")
}

fn by_set(slots: [Slot]) -> Map<Text, List<Slot>> {
  slots.sorted_by(slot => slot.listing.line).group_by(slot => slot.listing.set)
}

// Returns, for example, "2 of 5 mandatory, 0 of 1 optional".
fn tally(missing: [Slot], slots: [Slot]) -> Text {
  var parts = List<Text>()
  for (is_optional, kind) in [(false, "mandatory"), (true, "optional")] {
    total = slots.count(slot => slot.is_optional == is_optional)
    lacking = missing.count(slot => slot.is_optional == is_optional)
    if total > 0 { parts.push("{lacking} of {total} {kind}") }
  }

  parts.join(", ")
}

// Returns a table of the stamps, with each one's hints below its row.
fn stamp_lines(wanted: [Slot], hints: Hints) -> List<Text> {
  aligned = unicode.format_table([headings] + wanted.map(cells), [])
  rows = aligned.lines()
  var lines: List<Text> = [rows[0]]
  for at, slot in wanted {
    lines.push(rows[at + 1])
    for hint in hints.about(slot) { lines.push("    {hint}") }
  }

  lines
}

fn cells(slot: Slot) -> List<Text> {
  var row: List<Text> = [
    slot.stamp,
    slot.listing.description,
    demand_text(slot.perforation, slot.listing.perforation),
    demand_text(slot.watermark, slot.listing.watermark),
  ]

  if slot.is_optional { row.push("(optional)") }
  row
}

fn demand_text(demand: Demand, as_listed: Str) -> Str {
  if demand is :whichever { "any" } else { as_listed }
}
