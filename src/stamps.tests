fn lot(perforation: Finding, watermark: Finding) -> Lot {
  Lot { stamp: "GB 1", perforation, watermark, quantity: 1 }
}

fn slot(perforation: Demand, watermark: Demand) -> Slot {
  Slot { stamp: "GB 1", perforation, watermark }
}

test "a slot that accepts any variety takes any copy of its stamp, and no other stamp" {
  owned = lot(each(Finding.unidentified, :identified("14")), :unidentified)
  expect owned.fits(slot(:whichever, :whichever))
  expect not Lot { ..owned, stamp: "GB 2" }.fits(slot(:whichever, :whichever))
}

test "a slot that demands a variety takes only that one" {
  wanted = slot(:exactly("14"), :exactly("crown"))
  expect lot(:identified("14"), :identified("crown")).fits(wanted)
  expect not lot(:identified("16"), :identified("crown")).fits(wanted)
  expect not lot(:identified("14"), :identified("star")).fits(wanted)
}

test "a half-identified copy counts only for the half that's known" {
  owned = lot(:identified("14"), :unidentified)
  expect owned.fits(slot(:exactly("14"), :whichever))
  expect not owned.fits(slot(:exactly("14"), :exactly("crown")))
}

test "a copy might fit if nothing that's known of it rules that out" {
  wanted = slot(:exactly("14"), :exactly("crown"))
  expect lot(each(Finding.unidentified, :identified("14")), :unidentified).might_fit(wanted)
  expect not lot(:identified("16"), :unidentified).might_fit(wanted)
  expect not lot(:unidentified, :identified("star")).might_fit(wanted)
  expect not lot(:identified("14"), :identified("crown")).might_fit(wanted)
}
