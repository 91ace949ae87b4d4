// What `--favorite` does, from the files to what's printed.
import server/scenarios
import ./main { Files, expect_list, expect_refusal }

// ---- First pick

test "the favorite wins a copy from a slot that demands more" with scenarios {
  owned = """
    GB 1,imperf,Small Crown,1
    GB 17,16,Small Crown,1
    """
  listed = """
    One of each design,GB 1,1d black,,,
    One of each design,GB 17,1d red-brown,,,
    Perforated reds,GB 17,1d red-brown,16,Small Crown,
    """
  list = """
    Perforated reds: missing 1 of 1 mandatory
      Stamp  Description   Perforation  Watermark
      GB 17  1d red-brown  16           Small Crown
          What you own of this is counted in: One of each design

    In all: missing 1 of 3 mandatory
    """
  expect_list(Files(owned, listed), list, "--favorite 'One of each design'")
}

test "the favorite wins a copy from an earlier row, in any letter case or spacing" with scenarios {
  owned = "GB 1,imperf,Small Crown,1"
  listed = """
    First issue,GB 1,1d black,,,
    Club display,GB 1,1d black,,,
    CLUB DISPLAY,GB 2,2d blue,,,
    """
  list = """
    First issue: missing 1 of 1 mandatory
      Stamp  Description  Perforation  Watermark
      GB 1   1d black     any          any
          What you own of this is counted in: Club display

    Club display: missing 1 of 2 mandatory
      Stamp  Description  Perforation  Watermark
      GB 2   2d blue      any          any

    In all: missing 2 of 3 mandatory
    """
  expect_list(Files(owned, listed), list, "--favorite ' club  DISPLAY '")
}

test "the usual order decides within the favorite, and among the other sets" with scenarios {
  owned = """
    GB 17,16,Small Crown,1
    GB 43,14,Large Crown,1
    """
  listed = """
    Designs,GB 43,1d rose-red,,,
    Reds,GB 17,1d red-brown,16,Small Crown,
    Reds,GB 43,1d rose-red,14,,
    Display,GB 17,1d red-brown,,,
    Display,GB 17,1d red-brown,16,,
    """
  list = """
    Designs: missing 1 of 1 mandatory
      Stamp  Description  Perforation  Watermark
      GB 43  1d rose-red  any          any
          What you own of this is counted in: Reds

    Reds: missing 1 of 2 mandatory
      Stamp  Description   Perforation  Watermark
      GB 17  1d red-brown  16           Small Crown
          What you own of this is counted in: Display

    Display: missing 1 of 2 mandatory
      Stamp  Description   Perforation  Watermark
      GB 17  1d red-brown  any          any
          What you own of this is counted in: Display

    In all: missing 3 of 5 mandatory
    """
  expect_list(Files(owned, listed), list, "--favorite 'Display'")
}

test "the favorite wins among optional slots too" with scenarios {
  owned = "GB 43,14,Large Crown,1"
  listed = """
    Reds,GB 43,1d rose-red,14,Large Crown,yes
    Display,GB 43,1d rose-red,,,yes
    """
  list = """
    Reds: missing 1 of 1 optional
      Stamp  Description  Perforation  Watermark
      GB 43  1d rose-red  14           Large Crown  (optional)
          What you own of this is counted in: Display

    In all: missing 1 of 2 optional
    """
  expect_list(Files(owned, listed), list, "--favorite 'Display'")
}

test "another set's mandatory slot still beats the favorite's optional one" with scenarios {
  list = """
    Display: missing 1 of 1 optional
      Stamp  Description  Perforation  Watermark
      GB 1                14           Star       (optional)
          What you own of this is counted in: Reds

    In all: missing 0 of 1 mandatory, 1 of 1 optional
    """
  expect_list(
    Files("GB 1,14,Star,1", "Display,GB 1,,14,Star,yes\nReds,GB 1,,,,"),
    list,
    "--favorite 'Display'",
  )
}

// ---- With offers

test "the favorite has first pick of what's bought, but no money is steered to it" with scenarios {
  owned = ""
  listed = """
    Reds,GB 17,1d red-brown,16,Small Crown,
    Reds,GB 43,1d rose-red,,,
    Display,GB 17,1d red-brown,,,
    Display,GB 2,2d blue,,,
    """
  offered = """
    Adams,GB 2,imperf,Small Crown,1,4
    Adams,GB 17,16,Small Crown,1,3
    Adams,GB 43,14,Large Crown,1,2
    """
  list = """
    Buy from Adams: 5.00
      Line  Stamp  Perforation  Watermark    Copies  Each
      3     GB 17  16           Small Crown  1       3.00
      4     GB 43  14           Large Crown  1       2.00

    Reds: gains 1, then missing 1 of 2 mandatory
      Stamp  Description  Perforation  Watermark
      GB 43  1d rose-red  any          any

    Display: gains 1, then missing 1 of 2 mandatory
      Stamp  Description   Perforation  Watermark
      GB 17  1d red-brown  any          any

    Spend 5.00 of 8.00
    In all: gains 2, then missing 2 of 4 mandatory
    """
  expect_list(Files(owned, listed, offered), list, "--favorite Display --budget 8")
}

test "today's want list, for the gains and what's worth a look, has the same favorite"
    with scenarios {
  owned = "GB 17,16,Small Crown,1"
  listed = """
    Reds,GB 17,1d red-brown,16,Small Crown,
    Display,GB 17,1d red-brown,,,
    """
  offered = """
    Baker,GB 17,14,Small Crown,1,2
    Baker,GB 17,16,,1,3
    """
  list = """
    Buy from Baker: 2.00
      Line  Stamp  Perforation  Watermark    Copies  Each
      2     GB 17  14           Small Crown  1       2.00

    Reds: gains 1, then missing 0 of 1 mandatory
      Stamp  Description   Perforation  Watermark
      GB 17  1d red-brown  16           Small Crown
          What you own of this is counted in: Display

    Worth a look: line 3, GB 17 from Baker at 3.00

    Spend 2.00
    In all: gains 1, then missing 0 of 2 mandatory
    """
  expect_list(Files(owned, listed, offered), list, "--favorite Display")
}

// ---- The set's name

test "the favorite's name is read as a cell of the catalog is" with scenarios {
  name = each("C\u{d4}TE 1", "co\u{302}te\u{a0}1", "\u{200e}C\u{f4}te\n\t1")
  list = """
    Cote 1: missing 1 of 1 mandatory
      Stamp  Description  Perforation  Watermark
      GB 1                any          any
          What you own of this is counted in: C\u{f4}te 1

    In all: missing 1 of 2 mandatory
    """
  expect_list(
    Files("GB 1,,,1", "Cote 1,GB 1,,,,\n Co\u{302}te  1,GB 1,,,,"),
    list,
    "--favorite '{name}'",
  )
}

test "a favorite that's in no catalog row is refused, even if there are no rows" with scenarios {
  offered = each(none, some("Adams,GB 1,,,1,5"))
  files = Files("GB 1,,,1", each("Club display,GB 1,1d black,,,", ""), offered)
  name = each("Club", "Clubdisplay", " CLUB  ", "GB 1", "", "  ")
  expect_refusal(files, "sets.csv: no set named \"{name}\"", "--favorite '{name}'", exit_code: 2)
}

test "the favorite is looked for once every file has been accepted" with scenarios {
  offered = "Adams,GB 1,,,1,5\nAdams,GB 2,,,1,five"
  refused = Files("GB 1,,,1", "Club display,GB 1,1d black,,,", offered).run("--favorite Club")
  expect refused.exit_code == 1 and refused.stdout == ""
  expect refused.stderr.starts_with("wantlist: offers.csv, line 3: ")

  expect_refusal(Files("GB 1,,,", ""), "mine.csv, line 2: the quantity is blank", "--favorite ''")
}
