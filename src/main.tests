// These tests run the real main on a simulated machine.
import server/scenarios { CommandResult, run_command, start_command, write_file }

const inventory_headings = "stamp,perforation,watermark,quantity\n"
const catalog_headings = "set,stamp,description,perforation,watermark,optional\n"
const offer_headings = "dealer,stamp,perforation,watermark,quantity,price\n"

// Runs a test's commands on a machine that has these two files.
fn with_whole_files(inventory: Str, catalog: Str, scene: fn()) {
  scenarios.run(main, autostart: false, () => {
    write_file("mine.csv", inventory)
    write_file("sets.csv", catalog)
    scene()
  })
}

// The same, for files that have the usual headings and these rows.
fn with_files(owned: Str, listed: Str, scene: fn()) {
  with_whole_files("{inventory_headings}{owned}", "{catalog_headings}{listed}", scene)
}

fn expect_refusal(inventory: Str, catalog: Str, message: Str) {
  with_whole_files(inventory, catalog, () => {
    expect run_command("mine.csv sets.csv")
      == CommandResult { exit_code: 1, stderr: "wantlist: {message}\n" }
  })
}

fn expect_list(owned: Str, listed: Str, list: Str) {
  with_files(owned, listed, () => {
    expect run_command("mine.csv sets.csv") == CommandResult { stdout: "{list}\n" }
  })
}

test "the missing stamps are listed set by set, in the catalog's order and words" with scenarios {
  listed = """
    Reds,GB 8,1d red,,,
    Blacks,GB 1,1d black,,,
    Blues,GB 2,2d blue,Imperf,Small Crown,yes
    reds,GB 9,½d red,14 x 13½,none,no
    Reds,GB 10,2d red,,,yes
    """
  list = """
    Reds: missing 2 of 2 mandatory, 0 of 1 optional
      Stamp  Description  Perforation  Watermark
      GB 8   1d red       any          any
      GB 9   ½d red       14 x 13½     none

    Blues: missing 1 of 1 optional
      Stamp  Description  Perforation  Watermark
      GB 2   2d blue      Imperf       Small Crown  (optional)

    In all: missing 2 of 3 mandatory, 1 of 2 optional
    """
  expect_list("GB 1,,,1\nGB 10,,,1\nGB 99,,,1", listed, list)
}

test "a missing stamp says where her own copy went, or that one needs identifying" with scenarios {
  listed = "A,GB 1,,,,\nB,GB 1,,,Star,\nB,GB 2,,,none,\nB,GB 3,,14,,"
  list = """
    A: missing 1 of 1 mandatory
      Stamp  Description  Perforation  Watermark
      GB 1                any          any
          What you own of this is counted in: B

    B: missing 2 of 3 mandatory
      Stamp  Description  Perforation  Watermark
      GB 2                any          none
          Check before buying: a copy that you haven't fully identified could be this.
      GB 3                14           any

    In all: missing 3 of 4 mandatory
    """
  expect_list("GB 1,,Star,1\nGB 2,14,,1\nGB 3,,,0", listed, list)
}

test "a hint names only the sets whose copies fit, and at most three of them" with scenarios {
  listed = """
    Crowns,GB 1,,,Crown,
    Others,GB 2,,,Star,
    A,GB 1,,,Star,
    B,GB 1,,,Star,
    C,GB 1,,,Star,
    D,GB 1,,,Star,
    E,GB 1,,,Star,
    """
  list = """
    E: missing 1 of 1 mandatory
      Stamp  Description  Perforation  Watermark
      GB 1                any          Star
          What you own of this is counted in: A; B; C; and 1 more

    In all: missing 1 of 7 mandatory
    """
  expect_list("GB 1,,Crown,1\nGB 2,,Star,1\nGB 1,14,Star,2\nGB 1,16,Star,2", listed, list)
}

test "a hint names a set once, as its heading does, however its rows spell it" with scenarios {
  listed = "Reds,GB 2,,,,\nREDS,GB 1,,,,\nreds,GB 1,,,,\nB,GB 1,,,,"
  list = """
    B: missing 1 of 1 mandatory
      Stamp  Description  Perforation  Watermark
      GB 1                any          any
          What you own of this is counted in: Reds

    In all: missing 1 of 4 mandatory
    """
  expect_list("GB 1,,,2\nGB 2,,,1", listed, list)
}

test "rows of the same stamp add up, and a complete collection gets just the total" with scenarios {
  expect_list("GB 1,,,1\nGB 1,,,1", "A,GB 1,,,,\nB,GB 1,,,,", "In all: missing 0 of 2 mandatory")
}

test "a stamp is the same whether its accent is typed as one character or two" with scenarios {
  owned = each("C\u{f4}te 1", "Co\u{302}te 1")
  listed = each("C\u{f4}te 1", "Co\u{302}te 1")
  expect_list("{owned},,,1", "A,{listed},,,,", "In all: missing 0 of 1 mandatory")
}

test "a stamp that was pasted with an invisible character is the same stamp" with scenarios {
  owned = "GB 1\u{200e},14,Star,1\nGB 2,14,\u{200b}Star,1"
  expect_list(owned, "A,GB 1,,,,\nA,GB 2,,,Star,", "In all: missing 0 of 2 mandatory")
}

test "a copy that's marked as not known never counts as a variety" with scenarios {
  list = """
    A: missing 1 of 1 mandatory
      Stamp  Description  Perforation  Watermark
      GB 1                14           any
          Check before buying: a copy that you haven't fully identified could be this.

    In all: missing 1 of 1 mandatory
    """
  expect_list("GB 1,{each("--", "14 x unknown", "14？")},,1", "A,GB 1,,14,,", list)

  // These are ditto marks as a spreadsheet saves them. One means Star, and the other Crown.
  with_files("GB 1,,Star,1\nGB 2,,\"\"\"\",1", "A,GB 1,,,Crown,\nA,GB 2,,,\"\"\"\",", () => {
    expect run_command("mine.csv sets.csv").exit_code == 1
  })
}

test "a coil stamp, which is perforated one way only, is the same however it's written"
    with scenarios {
  expect_list("US 1,imperf x 8½,,1", "A,US 1,,Imperf × 8.5,,", "In all: missing 0 of 1 mandatory")
}

test "the usual spellings of a variety are understood in both files" with scenarios {
  owned = """
    GB 1,Perf. 14,No wmk.,1
    GB 2,P12-1/2 x p. 14,Unwmkd,1
    GB 3,Imperf. x perf8½,no watermark,1
    GB 4,15 x 14,Crown/Anchor,1
    GB 5,Not checked,N/A,1
    GB 6,P15,unwmk.,1
    """
  listed = """
    A,GB 1,1d red,14,none,
    A,GB 2,2d blue,12½ x 14,unwatermarked,
    A,GB 3,3d rose,imperf x 8.5,none,
    A,GB 4,4d green,P15 x P14,crown/anchor,
    A,GB 5,5d black,14,Star,
    A,GB 6,6d lilac,Perf. 14,No watermark,
    """
  list = """
    A: missing 2 of 6 mandatory
      Stamp  Description  Perforation  Watermark
      GB 5   5d black     14           Star
          Check before buying: a copy that you haven't fully identified could be this.
      GB 6   6d lilac     Perf. 14     No watermark

    In all: missing 2 of 6 mandatory
    """
  expect_list(owned, listed, list)
}

test "a perforation in words fills its slot, even if it has an x" with scenarios {
  inventory = """
    stamp,perforation,watermark,quantity,notes
    FR 46,rouletted (Bordeaux),none,1,\"Bought 2019
    used; thin\"
    US 9,11 (type ix),,1,\"\"\"\"
    US 10,11 (Type X),,1,
    GB 5,14x-,,1,
    GB 6,imperfx8½,,1,
    """
  listed = """
    A,FR 46,20c blue,rouletted (Bordeaux),,
    A,FR 46,20c blue,imperf,,
    A,US 9,1c blue,11 (Type IX),,
    A,US 10,3c red,11 (Type X),,
    A,GB 5,1d red,14 x 15,,
    A,GB 6,2d blue,imperf x 8.5,,
    """
  list = """
    A: missing 2 of 6 mandatory
      Stamp  Description  Perforation  Watermark
      FR 46  20c blue     imperf       any
      GB 5   1d red       14 x 15      any
          Check before buying: a copy that you haven't fully identified could be this.

    In all: missing 2 of 6 mandatory
    """
  with_whole_files(inventory, "{catalog_headings}{listed}", () => {
    expect run_command("mine.csv sets.csv") == CommandResult { stdout: "{list}\n" }
  })
}

test "a mistyped fraction fills no slot, and gets a hint" with scenarios {
  owned = "US 3,12 1/20,,1\nUS 4,12 1/25,,1\nUS 5,12½0 x 14,,1\nUS 6,12 1/2 x 14,,1\n"
  listed = """
    A,US 3,1c blue,12.5,,
    A,US 4,2c red,12.55,,
    A,US 5,3c green,12½ x 14,,
    A,US 6,5c brown,12.5 x 14,,
    """
  list = """
    A: missing 3 of 4 mandatory
      Stamp  Description  Perforation  Watermark
      US 3   1c blue      12.5         any
          Check the spelling: line 2 of your inventory has "12 1/20".
      US 4   2c red       12.55        any
          Check the spelling: line 3 of your inventory has "12 1/25".
      US 5   3c green     12½ x 14     any
          Check the spelling: line 4 of your inventory has "12½0 x 14".

    In all: missing 3 of 4 mandatory
    """
  expect_list(owned, listed, list)
}

test "a slot can't demand \"n/a\"" with scenarios {
  expect_refusal(
    "{inventory_headings}GB 4,14,n/a,1\n",
    "{catalog_headings}A,GB 3,3d rose,14,Star,\nA,GB 4,4d green,14,n/a,\n",
    "sets.csv, line 3: the watermark \"n/a\" should be a variety, \"none\" or \"any\"",
  )
}

test "a missing stamp points to the first row that nearly has its name" with scenarios {
  owned = """
    GB1,,,0
    gb 1,16,Star,1
    G.B.-1,,,1
    GB 12a,,,2
    U.S. 3,,,1
    US 3,,,1
    GB 22,,,1
    """
  listed = """
    A,GB 1,1d black,imperf,,
    A,GB 12a,1d red,,,
    A,GB 12A,1d orange,,,
    A,GB 2,2d blue,,,
    B,US 3,5c brown,,,
    C,US 3,5c brown,,,yes
    """
  list = """
    A: missing 3 of 4 mandatory
      Stamp   Description  Perforation  Watermark
      GB 1    1d black     imperf       any
          Check the name: line 3 of your inventory has "gb 1".
      GB 12A  1d orange    any          any
      GB 2    2d blue      any          any

    C: missing 1 of 1 optional
      Stamp  Description  Perforation  Watermark
      US 3   5c brown     any          any        (optional)
          What you own of this is counted in: B
          Check the name: line 6 of your inventory has "U.S. 3".

    In all: missing 3 of 5 mandatory, 1 of 1 optional
    """
  expect_list(owned, listed, list)
}

test "a missing stamp points to the first row that may misspell its variety" with scenarios {
  owned = """
    GB 17,16,Lg Crown,1
    GB 17,14,Small Crown,1
    GB 17,14,Lg Crown,0
    GB 17,?,L. Crown,1
    US 9,rouletted 7½,Dbl USPS,1
    GB 20,15,none,1
    """
  listed = """
    A,GB 17,1d red,14,Large Crown,
    A,GB 2,2d blue,imperf,Small Crown,
    A,GB 20,2d blue,14,Large Crown,
    B,US 9,1c blue,rouletted 7.5,USPS,
    B,US 9,1c blue,12,,
    B,US 9,1c blue,any,USPS,yes
    """
  list = """
    A: missing 3 of 3 mandatory
      Stamp  Description  Perforation  Watermark
      GB 17  1d red       14           Large Crown
          Check the spelling: line 5 of your inventory has "L. Crown".
      GB 2   2d blue      imperf       Small Crown
      GB 20  2d blue      14           Large Crown

    B: missing 2 of 2 mandatory, 1 of 1 optional
      Stamp  Description  Perforation    Watermark
      US 9   1c blue      rouletted 7.5  USPS
          Check the spelling: line 6 of your inventory has "rouletted 7½".
      US 9   1c blue      12             any
          Check the spelling: line 6 of your inventory has "rouletted 7½".
      US 9   1c blue      any            USPS       (optional)
          Check the spelling: line 6 of your inventory has "Dbl USPS".

    In all: missing 5 of 5 mandatory, 1 of 1 optional
    """
  expect_list(owned, listed, list)
}

test "a missing stamp may have all four hints, which come in a fixed order" with scenarios {
  owned = "GB 43,14,Lg Crown,1\ngb43,,,1\nGB 43,14,?,1\nGB 43,14,Large Crown,1"
  listed = "Reds,GB 43,1d rose-red,14,Large Crown,\nPlates,GB 43,1d rose-red,14,Large Crown,"
  list = """
    Plates: missing 1 of 1 mandatory
      Stamp  Description  Perforation  Watermark
      GB 43  1d rose-red  14           Large Crown
          What you own of this is counted in: Reds
          Check before buying: a copy that you haven't fully identified could be this.
          Check the name: line 3 of your inventory has "gb43".
          Check the spelling: line 2 of your inventory has "Lg Crown".

    In all: missing 1 of 2 mandatory
    """
  expect_list(owned, listed, list)
}

test "an empty catalog says so" with scenarios {
  expect_list("GB 1,,,1", "", "The catalog has no slots.")
}

test "a file can't send control codes to the terminal" with scenarios {
  with_files("", "A\u{1b}[2J,GB\u{7},\"two\nlines\",,,", () => {
    list = run_command("mine.csv sets.csv").stdout
    expect list.starts_with("A\u{fffd}[2J: ") and list.contains("GB\u{fffd}    two lines")
  })
}

test "a mistake in either file stops the list" with scenarios {
  with_files("GB 1,,,1\nGB 2,,,", "A,GB 1,,,,", () => {
    expect run_command("mine.csv sets.csv") == CommandResult {
      exit_code: 1,
      stderr: "wantlist: mine.csv, line 3: the quantity is blank\n",
    }
  })

  with_files("GB 1,,,1", "A,GB 2,,,,\n,GB 1,,,,", () => {
    expect run_command("mine.csv sets.csv")
      == CommandResult { exit_code: 1, stderr: "wantlist: sets.csv, line 3: the set is blank\n" }
  })
}

test "a ditto mark isn't taken for a stamp or a set" with scenarios {
  expect_refusal(
    "{inventory_headings}US 3,14,,1\n\"\"\"\",12,,1\n",
    "{catalog_headings}A,US 3,1c blue,14,,\nA,US 3,1c blue,12,,\n",
    "mine.csv, line 3: the stamp \"\"\" should be written out in full",
  )

  expect_refusal(
    "{inventory_headings}US 3,,,1\n",
    "{catalog_headings}A,US 3,1c blue,,,\nA,US 4,\u{3003},,,\n\u{3003},US 5,3c green,,,\n",
    "sets.csv, line 4: the set \"\u{3003}\" should be written out in full",
  )
}

test "two stray quotes don't hide a row, from a row or from the headings" with scenarios {
  catalog = "{catalog_headings}A,US 3,1c blue,,,\nA,US 4,2c red,,,\nA,US 5,3c green,,,\n"
  problem = "a quote joins this row to the ones below; remove it, or put its cell on one line"
  in_a_row = """
    stamp,perforation,watermark,quantity,notes
    US 3,,,1,\"wide margins
    US 4,,,1,mint
    US 5,,1,\"
    """
  in_the_headings = """
    stamp,quantity,perforation,watermark,\"notes
    US 4,1,14,Star,mint
    US 5,1,\",,
    """
  (inventory, line) = each((in_a_row, 2), (in_the_headings, 1))
  expect_refusal("{inventory}\n", catalog, "mine.csv, line {line}: {problem}")
}

test "a column with no heading is refused at the first row that has something in it"
    with scenarios {
  advice = "move it to a column that has one"
  expect_refusal(
    ",{inventory_headings}US,1,,,1\n",
    ",{catalog_headings}GB,A,1,1d black,,,\n",
    "mine.csv, line 2: \"US\" is in column 1, which has no heading; {advice}",
  )

  catalog = """
    set,stamp,description,perforation,watermark,optional,
    A,GB 1,1d black,,,,\u{20}
    A,GB 2,2d blue,,,,inverted
    A,GB 3,1d red,,,,used
    """
  expect_refusal(
    "stamp,perforation,watermark,quantity,\nGB 1,,,1,\n",
    catalog,
    "sets.csv, line 3: \"inverted\" is in column 7, which has no heading; {advice}",
  )
}

test "a file that can't be read, or a wrong command line, exits with 2" with scenarios {
  with_files("", "", () => {
    expect run_command("mine.csv lost.csv")
      == CommandResult { exit_code: 2, stderr: "wantlist: lost.csv: no such file or folder\n" }
    expect run_command("mine.csv").exit_code == 2
    expect run_command("--help").stdout.contains("usage")
  })
}

test "a file that isn't UTF-8 is refused, with the first line that isn't" with scenarios {
  with_files("", "A,GB 1,,,,", () => {
    // 0xbd is ½ in Windows-1252, which some spreadsheets save.
    write_file("mine.csv", concat([inventory_headings, "GB 1,12½,,1\nGB 2,12", [0xbd], ",,1\n"]))
    expect run_command("mine.csv sets.csv")
      == CommandResult { exit_code: 2, stderr: "wantlist: mine.csv, line 3: it isn't UTF-8 text\n" }
  })
}

test "a reader that goes away ends the tool with 141" with scenarios {
  with_files("", "A,GB 1,,,,", () => {
    process = start_command("mine.csv sets.csv")
    process.close_output()
    expect process.wait_for_exit(1m) == 141
  })
}

const shop = "mine.csv sets.csv --offers offers.csv"

fn with_offers(owned: Str, listed: Str, offered: Str, scene: fn()) {
  with_files(owned, listed, () => {
    write_file("offers.csv", "{offer_headings}{offered}")
    scene()
  })
}

fn expect_shopping(owned: Str, listed: Str, offered: Str, options: Str, list: Str) {
  with_offers(owned, listed, offered, () => {
    expect run_command("{shop} {options}".trim()) == CommandResult { stdout: "{list}\n" }
  })
}

test "she's told to buy the cheap variety that frees her own copy" with scenarios {
  owned = "GB 17,16,Large Crown,1"
  listed = """
    Perforations,GB 17,1d red,16,,
    Watermarks,GB 17,1d red,,Large Crown,
    Watermarks,GB 2,2d blue,,Small Crown,
    """
  offered = """
    Adams,GB 17,14,Large Crown,1,40
    Baker,GB 17,16,Small Crown,2,3
    Adams,GB 2,imperf,Small Crown,1,17.01
    """
  list = """
    Buy from Baker: 3.00
      Line  Stamp  Perforation  Watermark    Copies  Each
      3     GB 17  16           Small Crown  1       3.00

    Watermarks: gains 1, then missing 1 of 2 mandatory
      Stamp  Description  Perforation  Watermark
      GB 17  1d red       any          Large Crown
          What you own of this is counted in: Perforations

    Spend 3.00 of 20.00
    In all: gains 1, then missing 1 of 3 mandatory
    """
  expect_shopping(owned, listed, offered, "--budget 20", list)
}

test "the budget goes to mandatory slots first, and may be spent to the last cent" with scenarios {
  owned = ""
  listed = """
    A,US 1,5c brown,,,
    A,US 2,10c black,,,
    A,US 3,1c blue,,,yes
    A,US 4,3c red,,,yes
    A,US 5,12c black,,,yes
    B,US 6,24c lilac,,,
    """
  offered = """
    Adams,US 4,15,none,1,0.2
    Adams,US 3,15,no wmk,1,0.10
    Adams,US 5,15,none,1,0.30
    Adams,US 2,imperf,none,1,6
    Adams,US 1,imperf,none,1,4
    Adams,US 6,15,none,1,7
    """
  list = """
    Buy from Adams: 10.30
      Line  Stamp  Perforation  Watermark  Copies  Each
      2     US 4   15           none       1       0.20
      3     US 3   15           no wmk     1       0.10
      5     US 2   imperf       none       1       6.00
      6     US 1   imperf       none       1       4.00

    A: gains 4, then missing 0 of 2 mandatory, 1 of 3 optional
      Stamp  Description  Perforation  Watermark
      US 1   5c brown     any          any
      US 2   10c black    any          any
      US 3   1c blue      any          any        (optional)
      US 4   3c red       any          any        (optional)

    Spend 10.30 of 10.30
    In all: gains 4, then missing 1 of 3 mandatory, 1 of 3 optional
    """
  expect_shopping(owned, listed, offered, "--budget 10,3", list)
}

test "dealers come as they first appear, and at one price the earlier row is used up"
    with scenarios {
  owned = "FR 1,14,none,1"
  listed = """
    A,FR 1,10c,,,
    A,FR 1,10c,,,
    A,FR 1,10c,,,
    A,FR 1,10c,,,
    B,FR 2,15c,,,
    B,FR 3,20c,14,,yes
    """
  offered = """
    Cole,FR 2,14,none,0,0
    Adams,FR 1,14,none,2,5
    Cole,FR 1,13½,none,1000000000000,5.00
    Adams,FR 2,14,none,9,0
    Adams,FR 3,15,none,1,0
    """
  list = """
    Buy from Cole: 5.00
      Line  Stamp  Perforation  Watermark  Copies  Each
      4     FR 1   13½          none       1       5.00

    Buy from Adams: 10.00
      Line  Stamp  Perforation  Watermark  Copies  Each
      3     FR 1   14           none       2       5.00
      5     FR 2   14           none       1       0.00

    A: gains 3, then missing 0 of 4 mandatory
      Stamp  Description  Perforation  Watermark
      FR 1   10c          any          any
          What you own of this is counted in: A
      FR 1   10c          any          any
          What you own of this is counted in: A
      FR 1   10c          any          any
          What you own of this is counted in: A

    B: gains 1, then missing 0 of 1 mandatory, 1 of 1 optional
      Stamp  Description  Perforation  Watermark
      FR 2   15c          any          any

    Spend 15.00
    In all: gains 4, then missing 0 of 5 mandatory, 1 of 1 optional
    """
  expect_shopping(owned, listed, offered, "", list)
}

test "a gained slot keeps its hints, so that she's warned of what she may own" with scenarios {
  owned = """
    gb 1,imperf,Large Crown,1
    GB 1,imperf,Lg Crown,1
    """
  listed = "A,GB 1,1d black,imperf,Large Crown,"
  offered = "Adams,GB 1,imperf,Large Crown,1,999999999.99"
  list = """
    Buy from Adams: 999999999.99
      Line  Stamp  Perforation  Watermark    Copies  Each
      2     GB 1   imperf       Large Crown  1       999999999.99

    A: gains 1, then missing 0 of 1 mandatory
      Stamp  Description  Perforation  Watermark
      GB 1   1d black     imperf       Large Crown
          Check the name: line 2 of your inventory has "gb 1".
          Check the spelling: line 3 of your inventory has "Lg Crown".

    Spend 999999999.99
    In all: gains 1, then missing 0 of 1 mandatory
    """
  expect_shopping(owned, listed, offered, "", list)
}

test "the shopping list has the dealers, the gains, what's worth a look and the totals"
    with scenarios {
  owned = """
    GB 1,imperf,Small Crown,1
    GB 17,16,Small Crown,1
    GB 43,14,Large Crown,2
    GB 48,14,?,1
    """
  listed = """
    One of each design,GB 1,1d black,,,
    One of each design,GB 17,1d red-brown,,,
    One of each design,GB 43,1d rose-red,,,
    One of each design,GB 48,½d rose-red,,,
    Perforated reds,GB 17,1d red-brown,16,Small Crown,
    Perforated reds,GB 43,1d rose-red,14,Large Crown,
    Perforated reds,GB 48,½d rose-red,14,Half Penny,
    Perforated reds,GB 43,1d rose-red,14,Large Crown inverted,yes
    First issue,GB 2,2d blue,imperf,Small Crown,
    """
  offered = """
    Adams,GB 1,imperf,Small Crown,3,45
    Baker,GB 48,Perf. 14,half penny,1,12.5
    Baker,GB 2,imperf,Small Crown,1,80
    ADAMS,GB 2,Imperf.,Small Crown,1,"75,25"
    Baker,GB 17,,not checked,4,2
    Cole,GB 17,16,Small Crown,1,9
    Cole,GB 43,14,,1,1.5
    """
  list = """
    Buy from Adams: 75.25
      Line  Stamp  Perforation  Watermark    Copies  Each
      5     GB 2   Imperf.      Small Crown  1       75.25

    Buy from Baker: 14.50
      Line  Stamp  Perforation  Watermark   Copies  Each
      3     GB 48  Perf. 14     half penny  1       12.50
      6     GB 17  ?            ?           1       2.00

    One of each design: gains 1, then missing 0 of 4 mandatory
      Stamp  Description   Perforation  Watermark
      GB 17  1d red-brown  any          any
          What you own of this is counted in: Perforated reds

    Perforated reds: gains 1, then missing 0 of 3 mandatory, 1 of 1 optional
      Stamp  Description  Perforation  Watermark
      GB 48  ½d rose-red  14           Half Penny
          Check before buying: a copy that you haven't fully identified could be this.

    First issue: gains 1, then missing 0 of 1 mandatory
      Stamp  Description  Perforation  Watermark
      GB 2   2d blue      imperf       Small Crown

    Worth a look: line 8, GB 43 from Cole at 1.50

    Spend 89.75
    In all: gains 3, then missing 0 of 8 mandatory, 1 of 1 optional
    """
  expect_shopping(owned, listed, offered, "", list)
}

test "an offer that would get a hint in the inventory is worth a look, at any price"
    with scenarios {
  owned = "GB 5,14,Star,1"
  listed = """
    A,GB 1,1d black,imperf,Large Crown,
    A,GB 5,1s green,14,Star,
    """
  offered = """
    Adams,GB 1,imperf,Large Crown?,1,3
    Adams,gb-1,imperf,Large Crown,1,4
    Baker,GB 1,imperf,Lg Crown,1,900
    Baker,GB 1,14,,1,1
    Baker,GB 1,imperf,,0,1
    Baker,GB 5,14,,1,1
    Baker,GB 1,imperf,Large Crown,1,50.01
    Baker,FR 9,,,1,1
    """
  list = """
    Worth a look: line 2, GB 1 from Adams at 3.00
    Worth a look: line 3, gb-1 from Adams at 4.00
    Worth a look: line 4, GB 1 from Baker at 900.00

    Nothing to buy.
    In all: gains 0, then missing 1 of 2 mandatory
    """
  expect_shopping(owned, listed, offered, "--budget 50", list)
}

test "every row that qualifies is worth a look, once, even if it's bought" with scenarios {
  listed = "A,GB 1,,,,\nA,GB 1,,14,,\nA,GB 1,,16,,yes"
  offered = "Adams,GB 1,,,1,2\nADAMS,GB 1,,,1,3\nBaker,gb1,,,1,4\nBaker,gb1,,,1,5\nCole,gb1,,,0,1"
  list = """
    Buy from Adams: 2.00
      Line  Stamp  Perforation  Watermark  Copies  Each
      2     GB 1   ?            ?          1       2.00

    A: gains 1, then missing 1 of 2 mandatory, 1 of 1 optional
      Stamp  Description  Perforation  Watermark
      GB 1                any          any

    Worth a look: line 2, GB 1 from Adams at 2.00
    Worth a look: line 3, GB 1 from Adams at 3.00
    Worth a look: line 4, gb1 from Baker at 4.00
    Worth a look: line 5, gb1 from Baker at 5.00

    Spend 2.00
    In all: gains 1, then missing 1 of 2 mandatory, 1 of 1 optional
    """
  expect_shopping("", listed, offered, "", list)
}

test "a purchase that's free is still a purchase, and no offers are none" with scenarios {
  with_offers("", "A,GB 1,,,,", "Adams,GB 1,,,1,0", () => {
    expect run_command("{shop} --budget 0").stdout
      .ends_with("\nSpend 0.00 of 0.00\nIn all: gains 1, then missing 0 of 1 mandatory\n")
  })

  list = "Nothing to buy.\nIn all: gains 0, then missing 1 of 1 mandatory"
  expect_shopping("", "A,GB 1,,,,", "", each("", "--budget 5"), list)
}

test "an empty catalog says so, once the offers are accepted" with scenarios {
  owned = each("", "GB 1,,,1")
  expect_shopping(owned, "", "Adams,GB 1,,,1,5", "--budget 5", "The catalog has no slots.")
  with_offers("", "", "Adams,GB 1,,,1,", () => {
    expect run_command(shop) == CommandResult {
      exit_code: 1,
      stderr: "wantlist: offers.csv, line 2: the price is blank\n",
    }
  })
}

test "a mistake in the offers stops the list, even in a row that's of no use" with scenarios {
  with_offers("", "A,GB 1,1d black,,,", "Adams,GB 1,,,1,5\nAdams,FR 9,,,1,\"1,250\"", () => {
    problem =
      "the price \"1,250\" should be 1 to 9 digits and at most 2 decimals, such as 12 or 12.50"
    expect run_command(shop)
      == CommandResult { exit_code: 1, stderr: "wantlist: offers.csv, line 3: {problem}\n" }
  })
}

test "a ditto mark isn't taken for a dealer, even one who has no copies" with scenarios {
  listed = "A,US 3,1c blue,,,\nA,US 4,2c red,,,\nA,US 5,3c green,,,\n"
  with_offers("", listed, "Adams,US 3,,,1,1\n\"-\"\"-\",US 4,,,0,1\n", () => {
    problem = "the dealer \"-\"-\" should be written out in full"
    expect run_command(shop)
      == CommandResult { exit_code: 1, stderr: "wantlist: offers.csv, line 3: {problem}\n" }
  })
}

test "the offers are read last, and exit with 2 if they can't be" with scenarios {
  with_files("", ",GB 1,,,,", () => {
    expect run_command(shop)
      == CommandResult { exit_code: 1, stderr: "wantlist: sets.csv, line 2: the set is blank\n" }
  })

  with_files(each("", "GB 1,,,1"), "A,GB 1,,,,", () => {
    expect run_command(shop)
      == CommandResult { exit_code: 2, stderr: "wantlist: offers.csv: no such file or folder\n" }

    write_file("offers.csv", concat([offer_headings, "Adams,GB 1,,,1,", [0xa3], "5\n"]))
    expect run_command(shop) == CommandResult {
      exit_code: 2,
      stderr: "wantlist: offers.csv, line 2: it isn't UTF-8 text\n",
    }
  })
}

test "a wrong budget, or one without offers, is a wrong command line" with scenarios {
  with_offers("GB 1,,,", "A,GB 1,,,,", "", () => {
    alone = run_command("mine.csv sets.csv --budget 20")
    expect alone.exit_code == 2 and alone.stdout == "" and alone.stderr.contains("needs --offers")

    wrong = run_command("{shop} --budget={each("", "£5", "1,250", "-5", "5.", "1000000000")}")
    expect wrong.exit_code == 2 and wrong.stdout == "" and wrong.stderr.contains("--budget must be")
  })
}

test "a second file of offers or a second budget is refused, and not passed over" with scenarios {
  with_offers("", "A,GB 1,,,,", "Adams,GB 1,,,1,5", () => {
    twice = run_command("{shop} {each("--offers offers.csv", "--budget 1 --budget 9")}")
    expect twice.exit_code == 2 and twice.stdout == "" and twice.stderr.contains("given twice")
  })
}

test "the offers can't send control codes to the terminal" with scenarios {
  with_offers("", "A,GB 1,,,,", "A\u{1b}[2J,GB 1,,\"two\nlines\u{7}\",1,5", () => {
    list = run_command(shop).stdout
    expect list.starts_with("Buy from A\u{fffd}[2J: ") and list.contains("two lines\u{fffd}  1")
  })
}

fn expect_favorite(owned: Str, listed: Str, name: Str, list: Str) {
  with_files(owned, listed, () => {
    expect run_command("mine.csv sets.csv --favorite '{name}'")
      == CommandResult { stdout: "{list}\n" }
  })
}

test "the favorite wins a copy from a slot that demands more" with scenarios {
  owned = """
    GB 1,imperf,Small Crown,1
    GB 17,16,Small Crown,1
    """
  listed = """
    One of each design,GB 1,1d black,,,
    One of each design,GB 17,1d red-brown,,,
    Perforated reds,GB 17,1d red-brown,16,Small Crown,
    """
  list = """
    Perforated reds: missing 1 of 1 mandatory
      Stamp  Description   Perforation  Watermark
      GB 17  1d red-brown  16           Small Crown
          What you own of this is counted in: One of each design

    In all: missing 1 of 3 mandatory
    """
  expect_favorite(owned, listed, "One of each design", list)
}

test "the favorite wins a copy from an earlier row, in any letter case or spacing" with scenarios {
  owned = "GB 1,imperf,Small Crown,1"
  listed = """
    First issue,GB 1,1d black,,,
    Club display,GB 1,1d black,,,
    CLUB DISPLAY,GB 2,2d blue,,,
    """
  list = """
    First issue: missing 1 of 1 mandatory
      Stamp  Description  Perforation  Watermark
      GB 1   1d black     any          any
          What you own of this is counted in: Club display

    Club display: missing 1 of 2 mandatory
      Stamp  Description  Perforation  Watermark
      GB 2   2d blue      any          any

    In all: missing 2 of 3 mandatory
    """
  expect_favorite(owned, listed, " club  DISPLAY ", list)
}

test "the usual order decides within the favorite, and among the other sets" with scenarios {
  owned = """
    GB 17,16,Small Crown,1
    GB 43,14,Large Crown,1
    """
  listed = """
    Designs,GB 43,1d rose-red,,,
    Reds,GB 17,1d red-brown,16,Small Crown,
    Reds,GB 43,1d rose-red,14,,
    Display,GB 17,1d red-brown,,,
    Display,GB 17,1d red-brown,16,,
    """
  list = """
    Designs: missing 1 of 1 mandatory
      Stamp  Description  Perforation  Watermark
      GB 43  1d rose-red  any          any
          What you own of this is counted in: Reds

    Reds: missing 1 of 2 mandatory
      Stamp  Description   Perforation  Watermark
      GB 17  1d red-brown  16           Small Crown
          What you own of this is counted in: Display

    Display: missing 1 of 2 mandatory
      Stamp  Description   Perforation  Watermark
      GB 17  1d red-brown  any          any
          What you own of this is counted in: Display

    In all: missing 3 of 5 mandatory
    """
  expect_favorite(owned, listed, "Display", list)
}

test "the favorite wins among optional slots too" with scenarios {
  owned = "GB 43,14,Large Crown,1"
  listed = """
    Reds,GB 43,1d rose-red,14,Large Crown,yes
    Display,GB 43,1d rose-red,,,yes
    """
  list = """
    Reds: missing 1 of 1 optional
      Stamp  Description  Perforation  Watermark
      GB 43  1d rose-red  14           Large Crown  (optional)
          What you own of this is counted in: Display

    In all: missing 1 of 2 optional
    """
  expect_favorite(owned, listed, "Display", list)
}

test "the favorite has first pick of what's bought, but no money is steered to it" with scenarios {
  owned = ""
  listed = """
    Reds,GB 17,1d red-brown,16,Small Crown,
    Reds,GB 43,1d rose-red,,,
    Display,GB 17,1d red-brown,,,
    Display,GB 2,2d blue,,,
    """
  offered = """
    Adams,GB 2,imperf,Small Crown,1,4
    Adams,GB 17,16,Small Crown,1,3
    Adams,GB 43,14,Large Crown,1,2
    """
  list = """
    Buy from Adams: 5.00
      Line  Stamp  Perforation  Watermark    Copies  Each
      3     GB 17  16           Small Crown  1       3.00
      4     GB 43  14           Large Crown  1       2.00

    Reds: gains 1, then missing 1 of 2 mandatory
      Stamp  Description  Perforation  Watermark
      GB 43  1d rose-red  any          any

    Display: gains 1, then missing 1 of 2 mandatory
      Stamp  Description   Perforation  Watermark
      GB 17  1d red-brown  any          any

    Spend 5.00 of 8.00
    In all: gains 2, then missing 2 of 4 mandatory
    """
  expect_shopping(owned, listed, offered, "--favorite Display --budget 8", list)
}

test "today's want list, for the gains and what's worth a look, has the same favorite"
    with scenarios {
  owned = "GB 17,16,Small Crown,1"
  listed = """
    Reds,GB 17,1d red-brown,16,Small Crown,
    Display,GB 17,1d red-brown,,,
    """
  offered = """
    Baker,GB 17,14,Small Crown,1,2
    Baker,GB 17,16,,1,3
    """
  list = """
    Buy from Baker: 2.00
      Line  Stamp  Perforation  Watermark    Copies  Each
      2     GB 17  14           Small Crown  1       2.00

    Reds: gains 1, then missing 0 of 1 mandatory
      Stamp  Description   Perforation  Watermark
      GB 17  1d red-brown  16           Small Crown
          What you own of this is counted in: Display

    Worth a look: line 3, GB 17 from Baker at 3.00

    Spend 2.00
    In all: gains 1, then missing 0 of 2 mandatory
    """
  expect_shopping(owned, listed, offered, "--favorite Display", list)
}

test "another set's mandatory slot still beats the favorite's optional one" with scenarios {
  list = """
    Display: missing 1 of 1 optional
      Stamp  Description  Perforation  Watermark
      GB 1                14           Star       (optional)
          What you own of this is counted in: Reds

    In all: missing 0 of 1 mandatory, 1 of 1 optional
    """
  expect_favorite("GB 1,14,Star,1", "Display,GB 1,,14,Star,yes\nReds,GB 1,,,,", "Display", list)
}

test "the favorite's name is read as a cell of the catalog is" with scenarios {
  name = each("C\u{d4}TE 1", "co\u{302}te\u{a0}1", "\u{200e}C\u{f4}te\n\t1")
  list = """
    Cote 1: missing 1 of 1 mandatory
      Stamp  Description  Perforation  Watermark
      GB 1                any          any
          What you own of this is counted in: C\u{f4}te 1

    In all: missing 1 of 2 mandatory
    """
  expect_favorite("GB 1,,,1", "Cote 1,GB 1,,,,\n Co\u{302}te  1,GB 1,,,,", name, list)
}

fn expect_no_set(command: Str, name: Str) {
  expect run_command("{command} --favorite '{name}'")
    == CommandResult { exit_code: 2, stderr: "wantlist: sets.csv: no set named \"{name}\"\n" }
}

test "a favorite that's in no catalog row is refused, even if there are no rows" with scenarios {
  command = each("mine.csv sets.csv", shop)
  with_offers("GB 1,,,1", each("Club display,GB 1,1d black,,,", ""), "Adams,GB 1,,,1,5", () => {
    for name in ["Club", "Clubdisplay", " CLUB  ", "GB 1", "", "  "] {
      expect_no_set(command, name)
    }
  })
}

test "the favorite is looked for once every file has been accepted" with scenarios {
  offered = "Adams,GB 1,,,1,5\nAdams,GB 2,,,1,five"
  with_offers("GB 1,,,1", "Club display,GB 1,1d black,,,", offered, () => {
    refused = run_command("{shop} --favorite Club")
    expect refused.exit_code == 1 and refused.stdout == ""
    expect refused.stderr.starts_with("wantlist: offers.csv, line 3: ")
  })

  with_files("GB 1,,,", "", () => {
    expect run_command("mine.csv sets.csv --favorite ''") == CommandResult {
      exit_code: 1,
      stderr: "wantlist: mine.csv, line 2: the quantity is blank\n",
    }
  })
}

test "--help lists the favorite, and a second one is a wrong command line" with scenarios {
  with_files("", "A,GB 1,,,,\nB,GB 1,,,,", () => {
    expect run_command("--help").stdout.contains("--favorite SET")

    twice = run_command("mine.csv sets.csv --favorite A --favorite {each("A", "B")}")
    expect twice.exit_code == 2 and twice.stdout == "" and twice.stderr.contains("given twice")
  })
}

test "each file may have its own separator, line ends and order of columns" with scenarios {
  inventory = """
    \u{feff}Quantity;Notes;Watermark;Stamp;Perforation
    ;;;;
    1;"thin, cut
    bought 2019";Star;Côte 1;12,5

    1;;Star;gb  2;14

    """
  catalog = """
    Optional\tSet\tStamp\tDescription\tPerforation\tWatermark
    no\tA\tCôte 1\t1c, grey\t12½\tstar
    YES\tA\tGB\u{200b} 2\t2d, blue\tANY\t

    """
  list = """
    A: missing 0 of 1 mandatory, 1 of 1 optional
      Stamp  Description  Perforation  Watermark
      GB 2   2d, blue     any          any        (optional)
          Check the name: line 6 of your inventory has "gb 2".

    In all: missing 0 of 1 mandatory, 1 of 1 optional
    """
  with_whole_files(inventory.replace("\n", "\r\n"), catalog, () => {
    expect run_command("mine.csv sets.csv") == CommandResult { stdout: "{list}\n" }
  })
}

test "a set's slot competes by its own row, however early the set begins" with scenarios {
  listed = """
    Reds,GB 9,1d red,,,
    A,GB 1,1d black,,,
    B,GB 1,1d black,,,
    C,GB 1,1d black,,,
    D,GB 1,1d black,,,
    E,GB 1,1d black,,,
    REDS,GB 1,1d black,,,
    """
  list = """
    Reds: missing 2 of 2 mandatory
      Stamp  Description  Perforation  Watermark
      GB 9   1d red       any          any
      GB 1   1d black     any          any
          What you own of this is counted in: A; B; C; and 2 more

    In all: missing 2 of 7 mandatory
    """
  expect_list("GB 1,14,Star,5", listed, list)
}

test "an oddly written perforation is a gauge, words or a doubt" with scenarios {
  owned = """
    US 1,+14,,1
    US 2,14.,,1
    US 3,P14xrouletted,,1
    US 4,Bordeaux 12½,,1
    US 5,14 × 14,,1
    US 6,any x 14,,1
    """
  listed = """
    A,US 1,1c,14,,
    A,US 2,2c,14,,
    A,US 3,3c,14 x rouletted,,
    A,US 4,4c,Bordeaux 12.5,,
    A,US 5,5c,14,,
    A,US 6,6c,14,,
    """
  list = """
    A: missing 3 of 6 mandatory
      Stamp  Description  Perforation    Watermark
      US 1   1c           14             any
          Check the spelling: line 2 of your inventory has "+14".
      US 4   4c           Bordeaux 12.5  any
          Check the spelling: line 5 of your inventory has "Bordeaux 12½".
      US 6   6c           14             any
          Check before buying: a copy that you haven't fully identified could be this.

    In all: missing 3 of 6 mandatory
    """
  expect_list(owned, listed, list)
}

test "a budget of 0 buys only what's free, from a dealer who may be called Ditto" with scenarios {
  listed = "B,GB 2,2d blue,,,\nA,GB 1,1d black,,,\nA,GB 1,1d black,14,,yes"
  offered = "DITTO,GB 2,,,1,0.01\nditto,GB 1,n/a,No Wmk.,3,0"
  list = """
    Buy from DITTO: 0.00
      Line  Stamp  Perforation  Watermark  Copies  Each
      3     GB 1   ?            No Wmk.    1       0.00

    A: gains 1, then missing 0 of 1 mandatory, 1 of 1 optional
      Stamp  Description  Perforation  Watermark
      GB 1   1d black     any          any

    Worth a look: line 3, GB 1 from DITTO at 0.00

    Spend 0.00 of 0.00
    In all: gains 1, then missing 1 of 2 mandatory, 1 of 1 optional
    """
  expect_shopping("", listed, offered, "--budget 0", list)
}

test "a row with several mistakes is refused for its variety first" with scenarios {
  expect_refusal(
    inventory_headings,
    "{catalog_headings},GB 1,1d black,14?,,maybe\n",
    "sets.csv, line 2: the perforation \"14?\" should be a variety, \"none\" or \"any\"",
  )
}

test "the inventory's headings are refused before the catalog is read" with scenarios {
  advice = "the headings should be stamp, perforation, watermark, quantity and any notes"
  expect_refusal(
    "\ncountry,{inventory_headings}GB,1,,,1\n",
    "{catalog_headings},GB 1,,,,\n",
    "mine.csv, line 2: unknown column \"country\"; {advice}",
  )
}
