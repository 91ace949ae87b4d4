// The want list, from the files to what's printed.
import server/scenarios
import ./main { Files, expect_list, expect_refusal }

// ---- Sets and totals

test "the missing stamps are listed set by set, in the catalog's order and words" with scenarios {
  listed = """
    Reds,GB 8,1d red,,,
    Blacks,GB 1,1d black,,,
    Blues,GB 2,2d blue,Imperf,Small Crown,yes
    reds,GB 9,½d red,14 x 13½,none,no
    Reds,GB 10,2d red,,,yes
    """
  list = """
    Reds: missing 2 of 2 mandatory, 0 of 1 optional
      Stamp  Description  Perforation  Watermark
      GB 8   1d red       any          any
      GB 9   ½d red       14 x 13½     none

    Blues: missing 1 of 1 optional
      Stamp  Description  Perforation  Watermark
      GB 2   2d blue      Imperf       Small Crown  (optional)

    In all: missing 2 of 3 mandatory, 1 of 2 optional
    """
  expect_list(Files("GB 1,,,1\nGB 10,,,1\nGB 99,,,1", listed), list)
}

test "rows of the same stamp add up, and a complete collection gets just the total" with scenarios {
  expect_list(
    Files("GB 1,,,1\nGB 1,,,1", "A,GB 1,,,,\nB,GB 1,,,,"),
    "In all: missing 0 of 2 mandatory",
  )
}

test "a set's slot competes by its own row, however early the set begins" with scenarios {
  listed = """
    Reds,GB 9,1d red,,,
    A,GB 1,1d black,,,
    B,GB 1,1d black,,,
    C,GB 1,1d black,,,
    D,GB 1,1d black,,,
    E,GB 1,1d black,,,
    REDS,GB 1,1d black,,,
    """
  list = """
    Reds: missing 2 of 2 mandatory
      Stamp  Description  Perforation  Watermark
      GB 9   1d red       any          any
      GB 1   1d black     any          any
          What you own of this is counted in: A; B; C; and 2 more

    In all: missing 2 of 7 mandatory
    """
  expect_list(Files("GB 1,14,Star,5", listed), list)
}

test "an empty catalog says so" with scenarios {
  expect_list(Files("GB 1,,,1", ""), "The catalog has no slots.")
}

// ---- What counts as the same

test "each file may have its own separator, line ends and order of columns" with scenarios {
  inventory = """
    \u{feff}Quantity;Notes;Watermark;Stamp;Perforation
    ;;;;
    1;"thin, cut
    bought 2019";Star;Côte 1;12,5

    1;;Star;gb  2;14

    """
  catalog = """
    Optional\tSet\tStamp\tDescription\tPerforation\tWatermark
    no\tA\tCôte 1\t1c, grey\t12½\tstar
    YES\tA\tGB\u{200b} 2\t2d, blue\tANY\t

    """
  list = """
    A: missing 0 of 1 mandatory, 1 of 1 optional
      Stamp  Description  Perforation  Watermark
      GB 2   2d, blue     any          any        (optional)
          Check the name: line 6 of your inventory has "gb 2".

    In all: missing 0 of 1 mandatory, 1 of 1 optional
    """
  expect_list(Files { inventory: inventory.replace("\n", "\r\n"), catalog }, list)
}

test "a stamp is the same whether its accent is typed as one character or two" with scenarios {
  owned = each("C\u{f4}te 1", "Co\u{302}te 1")
  listed = each("C\u{f4}te 1", "Co\u{302}te 1")
  expect_list(Files("{owned},,,1", "A,{listed},,,,"), "In all: missing 0 of 1 mandatory")
}

test "a stamp that was pasted with an invisible character is the same stamp" with scenarios {
  owned = "GB 1\u{200e},14,Star,1\nGB 2,14,\u{200b}Star,1"
  expect_list(Files(owned, "A,GB 1,,,,\nA,GB 2,,,Star,"), "In all: missing 0 of 2 mandatory")
}

test "the usual spellings of a variety are understood in both files" with scenarios {
  owned = """
    GB 1,Perf. 14,No wmk.,1
    GB 2,P12-1/2 x p. 14,Unwmkd,1
    GB 3,Imperf. x perf8½,no watermark,1
    GB 4,15 x 14,Crown/Anchor,1
    GB 5,Not checked,N/A,1
    GB 6,P15,unwmk.,1
    """
  listed = """
    A,GB 1,1d red,14,none,
    A,GB 2,2d blue,12½ x 14,unwatermarked,
    A,GB 3,3d rose,imperf x 8.5,none,
    A,GB 4,4d green,P15 x P14,crown/anchor,
    A,GB 5,5d black,14,Star,
    A,GB 6,6d lilac,Perf. 14,No watermark,
    """
  list = """
    A: missing 2 of 6 mandatory
      Stamp  Description  Perforation  Watermark
      GB 5   5d black     14           Star
          Check before buying: a copy that you haven't fully identified could be this.
      GB 6   6d lilac     Perf. 14     No watermark

    In all: missing 2 of 6 mandatory
    """
  expect_list(Files(owned, listed), list)
}

test "a coil stamp, which is perforated one way only, is the same however it's written"
    with scenarios {
  expect_list(
    Files("US 1,imperf x 8½,,1", "A,US 1,,Imperf × 8.5,,"),
    "In all: missing 0 of 1 mandatory",
  )
}

test "a perforation in words fills its slot, even if it has an x" with scenarios {
  inventory = """
    stamp,perforation,watermark,quantity,notes
    FR 46,rouletted (Bordeaux),none,1,\"Bought 2019
    used; thin\"
    US 9,11 (type ix),,1,\"\"\"\"
    US 10,11 (Type X),,1,
    GB 5,14x-,,1,
    GB 6,imperfx8½,,1,
    """
  listed = """
    A,FR 46,20c blue,rouletted (Bordeaux),,
    A,FR 46,20c blue,imperf,,
    A,US 9,1c blue,11 (Type IX),,
    A,US 10,3c red,11 (Type X),,
    A,GB 5,1d red,14 x 15,,
    A,GB 6,2d blue,imperf x 8.5,,
    """
  list = """
    A: missing 2 of 6 mandatory
      Stamp  Description  Perforation  Watermark
      FR 46  20c blue     imperf       any
      GB 5   1d red       14 x 15      any
          Check before buying: a copy that you haven't fully identified could be this.

    In all: missing 2 of 6 mandatory
    """
  expect_list(Files { ..Files("", listed), inventory }, list)
}

test "an oddly written perforation is a gauge, words or a doubt" with scenarios {
  owned = """
    US 1,+14,,1
    US 2,14.,,1
    US 3,P14xrouletted,,1
    US 4,Bordeaux 12½,,1
    US 5,14 × 14,,1
    US 6,any x 14,,1
    """
  listed = """
    A,US 1,1c,14,,
    A,US 2,2c,14,,
    A,US 3,3c,14 x rouletted,,
    A,US 4,4c,Bordeaux 12.5,,
    A,US 5,5c,14,,
    A,US 6,6c,14,,
    """
  list = """
    A: missing 3 of 6 mandatory
      Stamp  Description  Perforation    Watermark
      US 1   1c           14             any
          Check the spelling: line 2 of your inventory has "+14".
      US 4   4c           Bordeaux 12.5  any
          Check the spelling: line 5 of your inventory has "Bordeaux 12½".
      US 6   6c           14             any
          Check before buying: a copy that you haven't fully identified could be this.

    In all: missing 3 of 6 mandatory
    """
  expect_list(Files(owned, listed), list)
}

test "a mistyped fraction fills no slot, and gets a hint" with scenarios {
  owned = "US 3,12 1/20,,1\nUS 4,12 1/25,,1\nUS 5,12½0 x 14,,1\nUS 6,12 1/2 x 14,,1\n"
  listed = """
    A,US 3,1c blue,12.5,,
    A,US 4,2c red,12.55,,
    A,US 5,3c green,12½ x 14,,
    A,US 6,5c brown,12.5 x 14,,
    """
  list = """
    A: missing 3 of 4 mandatory
      Stamp  Description  Perforation  Watermark
      US 3   1c blue      12.5         any
          Check the spelling: line 2 of your inventory has "12 1/20".
      US 4   2c red       12.55        any
          Check the spelling: line 3 of your inventory has "12 1/25".
      US 5   3c green     12½ x 14     any
          Check the spelling: line 4 of your inventory has "12½0 x 14".

    In all: missing 3 of 4 mandatory
    """
  expect_list(Files(owned, listed), list)
}

test "a copy that's marked as not known never counts as a variety" with scenarios {
  list = """
    A: missing 1 of 1 mandatory
      Stamp  Description  Perforation  Watermark
      GB 1                14           any
          Check before buying: a copy that you haven't fully identified could be this.

    In all: missing 1 of 1 mandatory
    """
  expect_list(Files("GB 1,{each("--", "14 x unknown", "14？")},,1", "A,GB 1,,14,,"), list)

  // These are ditto marks as a spreadsheet saves them. One means Star, and the other Crown.
  expect_refusal(
    Files("GB 1,,Star,1\nGB 2,,\"\"\"\",1", "A,GB 1,,,Crown,\nA,GB 2,,,\"\"\"\","),
    "sets.csv, line 3: the watermark \"\"\" should be a variety, \"none\" or \"any\"",
  )
}

// ---- Hints

test "a missing stamp says where her own copy went, or that one needs identifying" with scenarios {
  listed = "A,GB 1,,,,\nB,GB 1,,,Star,\nB,GB 2,,,none,\nB,GB 3,,14,,"
  list = """
    A: missing 1 of 1 mandatory
      Stamp  Description  Perforation  Watermark
      GB 1                any          any
          What you own of this is counted in: B

    B: missing 2 of 3 mandatory
      Stamp  Description  Perforation  Watermark
      GB 2                any          none
          Check before buying: a copy that you haven't fully identified could be this.
      GB 3                14           any

    In all: missing 3 of 4 mandatory
    """
  expect_list(Files("GB 1,,Star,1\nGB 2,14,,1\nGB 3,,,0", listed), list)
}

test "a hint names only the sets whose copies fit, and at most three of them" with scenarios {
  listed = """
    Crowns,GB 1,,,Crown,
    Others,GB 2,,,Star,
    A,GB 1,,,Star,
    B,GB 1,,,Star,
    C,GB 1,,,Star,
    D,GB 1,,,Star,
    E,GB 1,,,Star,
    """
  list = """
    E: missing 1 of 1 mandatory
      Stamp  Description  Perforation  Watermark
      GB 1                any          Star
          What you own of this is counted in: A; B; C; and 1 more

    In all: missing 1 of 7 mandatory
    """
  expect_list(Files("GB 1,,Crown,1\nGB 2,,Star,1\nGB 1,14,Star,2\nGB 1,16,Star,2", listed), list)
}

test "a hint names a set once, as its heading does, however its rows spell it" with scenarios {
  listed = "Reds,GB 2,,,,\nREDS,GB 1,,,,\nreds,GB 1,,,,\nB,GB 1,,,,"
  list = """
    B: missing 1 of 1 mandatory
      Stamp  Description  Perforation  Watermark
      GB 1                any          any
          What you own of this is counted in: Reds

    In all: missing 1 of 4 mandatory
    """
  expect_list(Files("GB 1,,,2\nGB 2,,,1", listed), list)
}

test "a missing stamp points to the first row that nearly has its name" with scenarios {
  owned = """
    GB1,,,0
    gb 1,16,Star,1
    G.B.-1,,,1
    GB 12a,,,2
    U.S. 3,,,1
    US 3,,,1
    GB 22,,,1
    """
  listed = """
    A,GB 1,1d black,imperf,,
    A,GB 12a,1d red,,,
    A,GB 12A,1d orange,,,
    A,GB 2,2d blue,,,
    B,US 3,5c brown,,,
    C,US 3,5c brown,,,yes
    """
  list = """
    A: missing 3 of 4 mandatory
      Stamp   Description  Perforation  Watermark
      GB 1    1d black     imperf       any
          Check the name: line 3 of your inventory has "gb 1".
      GB 12A  1d orange    any          any
      GB 2    2d blue      any          any

    C: missing 1 of 1 optional
      Stamp  Description  Perforation  Watermark
      US 3   5c brown     any          any        (optional)
          What you own of this is counted in: B
          Check the name: line 6 of your inventory has "U.S. 3".

    In all: missing 3 of 5 mandatory, 1 of 1 optional
    """
  expect_list(Files(owned, listed), list)
}

test "a missing stamp points to the first row that may misspell its variety" with scenarios {
  owned = """
    GB 17,16,Lg Crown,1
    GB 17,14,Small Crown,1
    GB 17,14,Lg Crown,0
    GB 17,?,L. Crown,1
    US 9,rouletted 7½,Dbl USPS,1
    GB 20,15,none,1
    """
  listed = """
    A,GB 17,1d red,14,Large Crown,
    A,GB 2,2d blue,imperf,Small Crown,
    A,GB 20,2d blue,14,Large Crown,
    B,US 9,1c blue,rouletted 7.5,USPS,
    B,US 9,1c blue,12,,
    B,US 9,1c blue,any,USPS,yes
    """
  list = """
    A: missing 3 of 3 mandatory
      Stamp  Description  Perforation  Watermark
      GB 17  1d red       14           Large Crown
          Check the spelling: line 5 of your inventory has "L. Crown".
      GB 2   2d blue      imperf       Small Crown
      GB 20  2d blue      14           Large Crown

    B: missing 2 of 2 mandatory, 1 of 1 optional
      Stamp  Description  Perforation    Watermark
      US 9   1c blue      rouletted 7.5  USPS
          Check the spelling: line 6 of your inventory has "rouletted 7½".
      US 9   1c blue      12             any
          Check the spelling: line 6 of your inventory has "rouletted 7½".
      US 9   1c blue      any            USPS       (optional)
          Check the spelling: line 6 of your inventory has "Dbl USPS".

    In all: missing 5 of 5 mandatory, 1 of 1 optional
    """
  expect_list(Files(owned, listed), list)
}

test "a missing stamp may have all four hints, which come in a fixed order" with scenarios {
  owned = "GB 43,14,Lg Crown,1\ngb43,,,1\nGB 43,14,?,1\nGB 43,14,Large Crown,1"
  listed = "Reds,GB 43,1d rose-red,14,Large Crown,\nPlates,GB 43,1d rose-red,14,Large Crown,"
  list = """
    Plates: missing 1 of 1 mandatory
      Stamp  Description  Perforation  Watermark
      GB 43  1d rose-red  14           Large Crown
          What you own of this is counted in: Reds
          Check before buying: a copy that you haven't fully identified could be this.
          Check the name: line 3 of your inventory has "gb43".
          Check the spelling: line 2 of your inventory has "Lg Crown".

    In all: missing 1 of 2 mandatory
    """
  expect_list(Files(owned, listed), list)
}
