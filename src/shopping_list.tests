// What `--offers` prints, from the files to the list.
import server/scenarios
import ./main { Files, expect_list, expect_refusal }

// ---- The list

test "the shopping list has the dealers, the gains, what's worth a look and the totals"
    with scenarios {
  owned = """
    GB 1,imperf,Small Crown,1
    GB 17,16,Small Crown,1
    GB 43,14,Large Crown,2
    GB 48,14,?,1
    """
  listed = """
    One of each design,GB 1,1d black,,,
    One of each design,GB 17,1d red-brown,,,
    One of each design,GB 43,1d rose-red,,,
    One of each design,GB 48,½d rose-red,,,
    Perforated reds,GB 17,1d red-brown,16,Small Crown,
    Perforated reds,GB 43,1d rose-red,14,Large Crown,
    Perforated reds,GB 48,½d rose-red,14,Half Penny,
    Perforated reds,GB 43,1d rose-red,14,Large Crown inverted,yes
    First issue,GB 2,2d blue,imperf,Small Crown,
    """
  offered = """
    Adams,GB 1,imperf,Small Crown,3,45
    Baker,GB 48,Perf. 14,half penny,1,12.5
    Baker,GB 2,imperf,Small Crown,1,80
    ADAMS,GB 2,Imperf.,Small Crown,1,"75,25"
    Baker,GB 17,,not checked,4,2
    Cole,GB 17,16,Small Crown,1,9
    Cole,GB 43,14,,1,1.5
    """
  list = """
    Buy from Adams: 75.25
      Line  Stamp  Perforation  Watermark    Copies  Each
      5     GB 2   Imperf.      Small Crown  1       75.25

    Buy from Baker: 14.50
      Line  Stamp  Perforation  Watermark   Copies  Each
      3     GB 48  Perf. 14     half penny  1       12.50
      6     GB 17  ?            ?           1       2.00

    One of each design: gains 1, then missing 0 of 4 mandatory
      Stamp  Description   Perforation  Watermark
      GB 17  1d red-brown  any          any
          What you own of this is counted in: Perforated reds

    Perforated reds: gains 1, then missing 0 of 3 mandatory, 1 of 1 optional
      Stamp  Description  Perforation  Watermark
      GB 48  ½d rose-red  14           Half Penny
          Check before buying: a copy that you haven't fully identified could be this.

    First issue: gains 1, then missing 0 of 1 mandatory
      Stamp  Description  Perforation  Watermark
      GB 2   2d blue      imperf       Small Crown

    Worth a look: line 8, GB 43 from Cole at 1.50

    Spend 89.75
    In all: gains 3, then missing 0 of 8 mandatory, 1 of 1 optional
    """
  expect_list(Files(owned, listed, offered), list)
}

test "dealers come as they first appear, and at one price the earlier row is used up"
    with scenarios {
  owned = "FR 1,14,none,1"
  listed = """
    A,FR 1,10c,,,
    A,FR 1,10c,,,
    A,FR 1,10c,,,
    A,FR 1,10c,,,
    B,FR 2,15c,,,
    B,FR 3,20c,14,,yes
    """
  offered = """
    Cole,FR 2,14,none,0,0
    Adams,FR 1,14,none,2,5
    Cole,FR 1,13½,none,1000000000000,5.00
    Adams,FR 2,14,none,9,0
    Adams,FR 3,15,none,1,0
    """
  list = """
    Buy from Cole: 5.00
      Line  Stamp  Perforation  Watermark  Copies  Each
      4     FR 1   13½          none       1       5.00

    Buy from Adams: 10.00
      Line  Stamp  Perforation  Watermark  Copies  Each
      3     FR 1   14           none       2       5.00
      5     FR 2   14           none       1       0.00

    A: gains 3, then missing 0 of 4 mandatory
      Stamp  Description  Perforation  Watermark
      FR 1   10c          any          any
          What you own of this is counted in: A
      FR 1   10c          any          any
          What you own of this is counted in: A
      FR 1   10c          any          any
          What you own of this is counted in: A

    B: gains 1, then missing 0 of 1 mandatory, 1 of 1 optional
      Stamp  Description  Perforation  Watermark
      FR 2   15c          any          any

    Spend 15.00
    In all: gains 4, then missing 0 of 5 mandatory, 1 of 1 optional
    """
  expect_list(Files(owned, listed, offered), list)
}

test "a gained slot keeps its hints, so that she's warned of what she may own" with scenarios {
  owned = """
    gb 1,imperf,Large Crown,1
    GB 1,imperf,Lg Crown,1
    """
  listed = "A,GB 1,1d black,imperf,Large Crown,"
  offered = "Adams,GB 1,imperf,Large Crown,1,999999999.99"
  list = """
    Buy from Adams: 999999999.99
      Line  Stamp  Perforation  Watermark    Copies  Each
      2     GB 1   imperf       Large Crown  1       999999999.99

    A: gains 1, then missing 0 of 1 mandatory
      Stamp  Description  Perforation  Watermark
      GB 1   1d black     imperf       Large Crown
          Check the name: line 2 of your inventory has "gb 1".
          Check the spelling: line 3 of your inventory has "Lg Crown".

    Spend 999999999.99
    In all: gains 1, then missing 0 of 1 mandatory
    """
  expect_list(Files(owned, listed, offered), list)
}

test "an empty catalog says so, once the offers are accepted" with scenarios {
  owned = each("", "GB 1,,,1")
  expect_list(Files(owned, "", "Adams,GB 1,,,1,5"), "The catalog has no slots.", "--budget 5")
  expect_refusal(Files("", "", "Adams,GB 1,,,1,"), "offers.csv, line 2: the price is blank")
}

// ---- What's bought

test "she's told to buy the cheap variety that frees her own copy" with scenarios {
  owned = "GB 17,16,Large Crown,1"
  listed = """
    Perforations,GB 17,1d red,16,,
    Watermarks,GB 17,1d red,,Large Crown,
    Watermarks,GB 2,2d blue,,Small Crown,
    """
  offered = """
    Adams,GB 17,14,Large Crown,1,40
    Baker,GB 17,16,Small Crown,2,3
    Adams,GB 2,imperf,Small Crown,1,17.01
    """
  list = """
    Buy from Baker: 3.00
      Line  Stamp  Perforation  Watermark    Copies  Each
      3     GB 17  16           Small Crown  1       3.00

    Watermarks: gains 1, then missing 1 of 2 mandatory
      Stamp  Description  Perforation  Watermark
      GB 17  1d red       any          Large Crown
          What you own of this is counted in: Perforations

    Spend 3.00 of 20.00
    In all: gains 1, then missing 1 of 3 mandatory
    """
  expect_list(Files(owned, listed, offered), list, "--budget 20")
}

test "the budget goes to mandatory slots first, and may be spent to the last cent" with scenarios {
  owned = ""
  listed = """
    A,US 1,5c brown,,,
    A,US 2,10c black,,,
    A,US 3,1c blue,,,yes
    A,US 4,3c red,,,yes
    A,US 5,12c black,,,yes
    B,US 6,24c lilac,,,
    """
  offered = """
    Adams,US 4,15,none,1,0.2
    Adams,US 3,15,no wmk,1,0.10
    Adams,US 5,15,none,1,0.30
    Adams,US 2,imperf,none,1,6
    Adams,US 1,imperf,none,1,4
    Adams,US 6,15,none,1,7
    """
  list = """
    Buy from Adams: 10.30
      Line  Stamp  Perforation  Watermark  Copies  Each
      2     US 4   15           none       1       0.20
      3     US 3   15           no wmk     1       0.10
      5     US 2   imperf       none       1       6.00
      6     US 1   imperf       none       1       4.00

    A: gains 4, then missing 0 of 2 mandatory, 1 of 3 optional
      Stamp  Description  Perforation  Watermark
      US 1   5c brown     any          any
      US 2   10c black    any          any
      US 3   1c blue      any          any        (optional)
      US 4   3c red       any          any        (optional)

    Spend 10.30 of 10.30
    In all: gains 4, then missing 1 of 3 mandatory, 1 of 3 optional
    """
  expect_list(Files(owned, listed, offered), list, "--budget 10,3")
}

test "a purchase that's free is still a purchase, and no offers are none" with scenarios {
  expect Files("", "A,GB 1,,,,", "Adams,GB 1,,,1,0")
    .run("--budget 0").stdout
    .ends_with("\nSpend 0.00 of 0.00\nIn all: gains 1, then missing 0 of 1 mandatory\n")

  list = "Nothing to buy.\nIn all: gains 0, then missing 1 of 1 mandatory"
  expect_list(Files("", "A,GB 1,,,,", ""), list, each("", "--budget 5"))
}

test "a budget of 0 buys only what's free, from a dealer who may be called Ditto" with scenarios {
  listed = "B,GB 2,2d blue,,,\nA,GB 1,1d black,,,\nA,GB 1,1d black,14,,yes"
  offered = "DITTO,GB 2,,,1,0.01\nditto,GB 1,n/a,No Wmk.,3,0"
  list = """
    Buy from DITTO: 0.00
      Line  Stamp  Perforation  Watermark  Copies  Each
      3     GB 1   ?            No Wmk.    1       0.00

    A: gains 1, then missing 0 of 1 mandatory, 1 of 1 optional
      Stamp  Description  Perforation  Watermark
      GB 1   1d black     any          any

    Worth a look: line 3, GB 1 from DITTO at 0.00

    Spend 0.00 of 0.00
    In all: gains 1, then missing 1 of 2 mandatory, 1 of 1 optional
    """
  expect_list(Files("", listed, offered), list, "--budget 0")
}

// ---- What's worth a look

test "an offer that would get a hint in the inventory is worth a look, at any price"
    with scenarios {
  owned = "GB 5,14,Star,1"
  listed = """
    A,GB 1,1d black,imperf,Large Crown,
    A,GB 5,1s green,14,Star,
    """
  offered = """
    Adams,GB 1,imperf,Large Crown?,1,3
    Adams,gb-1,imperf,Large Crown,1,4
    Baker,GB 1,imperf,Lg Crown,1,900
    Baker,GB 1,14,,1,1
    Baker,GB 1,imperf,,0,1
    Baker,GB 5,14,,1,1
    Baker,GB 1,imperf,Large Crown,1,50.01
    Baker,FR 9,,,1,1
    """
  list = """
    Worth a look: line 2, GB 1 from Adams at 3.00
    Worth a look: line 3, gb-1 from Adams at 4.00
    Worth a look: line 4, GB 1 from Baker at 900.00

    Nothing to buy.
    In all: gains 0, then missing 1 of 2 mandatory
    """
  expect_list(Files(owned, listed, offered), list, "--budget 50")
}

test "every row that qualifies is worth a look, once, even if it's bought" with scenarios {
  listed = "A,GB 1,,,,\nA,GB 1,,14,,\nA,GB 1,,16,,yes"
  offered = "Adams,GB 1,,,1,2\nADAMS,GB 1,,,1,3\nBaker,gb1,,,1,4\nBaker,gb1,,,1,5\nCole,gb1,,,0,1"
  list = """
    Buy from Adams: 2.00
      Line  Stamp  Perforation  Watermark  Copies  Each
      2     GB 1   ?            ?          1       2.00

    A: gains 1, then missing 1 of 2 mandatory, 1 of 1 optional
      Stamp  Description  Perforation  Watermark
      GB 1                any          any

    Worth a look: line 2, GB 1 from Adams at 2.00
    Worth a look: line 3, GB 1 from Adams at 3.00
    Worth a look: line 4, gb1 from Baker at 4.00
    Worth a look: line 5, gb1 from Baker at 5.00

    Spend 2.00
    In all: gains 1, then missing 1 of 2 mandatory, 1 of 1 optional
    """
  expect_list(Files("", listed, offered), list)
}
