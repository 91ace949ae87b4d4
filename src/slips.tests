import ./sample_files { catalog_headings, inventory_headings }
import ./sheets

test "a variety is unfamiliar if it's in words, and no slot demands it in that column" {
  owned = "1,14½,Star,1\n1,\"12,5\",?,1\n1,,Crown,1\n1,crown,no wmk,1\n1,Wavy,wavy,1"
  lots = sheets.read_inventory("{inventory_headings}{owned}")
  slots = sheets.read_catalog("{catalog_headings}A,2,,wavy,CROWN,")
  expect find_unfamiliar(lots, slots) == [
    Unfamiliar { in_watermark: true },
    Unfamiliar {},
    Unfamiliar {},
    Unfamiliar { in_perforation: true },
    Unfamiliar { in_watermark: true },
  ]
}
