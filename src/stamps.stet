// What a collector owns or is offered, what a catalog asks for, and when the one fits the other.
import ./money { Amount }

// What she knows about a copy's perforation or watermark.
pub type Finding = unidentified | identified(Text)

// What a slot asks of a copy's perforation or watermark.
pub type Demand = whichever | exactly(Text)

// One line of the inventory or the offers: some copies that are all alike.
pub data Lot {
  stamp: Text,
  perforation: Finding,
  watermark: Finding,
  quantity: Size,
  entry: Entry = Entry {},
}

// Where its file has a lot, and in what words. None of this affects which slots it fits.
pub data Entry { line: Size = 0, spelling: Spelling = Spelling {} }

// A row's perforation and watermark as its file spells them, for showing to her.
pub data Spelling { perforation: Text = "", watermark: Text = "" }

// One line of the dealers' offers: a lot, of which she may buy any number of copies.
pub data Offer {
  dealer: Text,
  lot: Lot,
  price: Amount,  // For each copy.
}

// One line of the catalog: a place for a single copy.
pub data Slot {
  stamp: Text,
  perforation: Demand,
  watermark: Demand,
  is_optional: Bool = false,
  is_favorite: Bool = false,  // Whether its set has first pick of the copies.
  listing: Listing = Listing {},
}

// Where the catalog lists a slot, and in what words. None of this affects which copies fit.
pub data Listing {
  line: Size = 0,
  set: Text = "",
  description: Text = "",
  spelling: Spelling = Spelling {},
}

table Demand.is_met_by(self, finding: Finding) -> Bool {
  :whichever       | _                  => true
  :exactly(_)      | :unidentified      => false
  :exactly(wanted) | :identified(found) => found == wanted
}

pub fn Demand.could_be_met_by(self, finding: Finding) -> Bool {
  finding is :unidentified or @is_met_by(finding)
}

pub fn Lot.fits(self, slot: Slot) -> Bool {
  // A copy never stands in for another stamp or variety, or for one that it isn't known to be.
  claim if result { @stamp == slot.stamp }
  claim if result and slot.perforation is :exactly(wanted) { @perforation == :identified(wanted) }
  claim if result and slot.watermark is :exactly(wanted) { @watermark == :identified(wanted) }

  // Nothing else keeps it out of a slot.
  claim result
    or @stamp != slot.stamp
    or (slot.perforation is :exactly(wanted) and @perforation != :identified(wanted))
    or (slot.watermark is :exactly(wanted) and @watermark != :identified(wanted))

  @stamp == slot.stamp
    and slot.perforation.is_met_by(@perforation)
    and slot.watermark.is_met_by(@watermark)
}

// Whether these copies don't fit the slot yet, but might once she has identified them.
pub fn Lot.might_fit(self, slot: Slot) -> Bool {
  claim result == (not @fits(slot) and @at_best_for(slot).fits(slot))

  @stamp == slot.stamp
    and not @fits(slot)
    and slot.perforation.could_be_met_by(@perforation)
    and slot.watermark.could_be_met_by(@watermark)
}

// These copies, if all that's unidentified about them turned out to be what the slot demands.
pub spec fn Lot.at_best_for(self, slot: Slot) -> Lot {
  Lot {
    ..self,
    perforation: at_best(@perforation, slot.perforation),
    watermark: at_best(@watermark, slot.watermark),
  }
}

pub spec fn at_best(finding: Finding, demand: Demand) -> Finding {
  if finding is :unidentified and demand is :exactly(wanted) {
    :identified(wanted)
  } else {
    finding
  }
}
