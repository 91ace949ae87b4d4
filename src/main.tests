// Runs the real main on a simulated machine. This file has the helpers for that, and the tests of
// the command line and of refusals. The tests of what's printed are in want_list.tests,
// shopping_list.tests and favorites.tests.
import server/scenarios { CommandResult, run_command, start_command, write_file }
import ./sample_files { catalog_headings, inventory_headings, offer_headings }

// The whole text of mine.csv, sets.csv and perhaps offers.csv.
pub data Files { inventory: Text, catalog: Text, offers: Text? = none }

// Files that have the usual headings and these rows.
pub fn Files.new(owned: Str, listed: Str, offered: Str? = none) -> Files {
  Files {
    inventory: "{inventory_headings}{owned}",
    catalog: "{catalog_headings}{listed}",
    offers: offered.map(rows => "{offer_headings}{rows}"),
  }
}

// Runs a test's own commands on a machine that has these files.
fn Files.with_machine(self, scene: fn()) {
  scenarios.run(main, autostart: false, () => {
    write_file("mine.csv", @inventory)
    write_file("sets.csv", @catalog)
    if @offers is some(offers) { write_file("offers.csv", offers) }
    scene()
  })
}

// Runs the command on all of these files.
pub fn Files.run(self, options: Str = "") -> CommandResult {
  offers = if @offers is none { "" } else { " --offers offers.csv" }
  var outcome: CommandResult? = none
  @with_machine(() => {
    outcome = run_command("mine.csv sets.csv{offers} {options}".trim())
  })

  outcome else panic("the scene has run")
}

pub fn expect_list(files: Files, list: Str, options: Str = "") {
  expect files.run(options) == CommandResult { stdout: "{list}\n" }
}

pub fn expect_refusal(files: Files, message: Str, options: Str = "", exit_code: u8 = 1) {
  expect files.run(options) == refusal(message, exit_code)
}

fn refusal(message: Str, exit_code: u8) -> CommandResult {
  CommandResult { exit_code, stderr: "wantlist: {message}\n" }
}

// std/cli words these refusals, so only a part of the message is expected.
fn expect_wrong_options(files: Files, complaint: Str, options: Str) {
  outcome = files.run(options)
  expect outcome.exit_code == 2 and outcome.stdout == "" and outcome.stderr.contains(complaint)
}

// ---- The command line

test "a wrong budget, or one without offers, is a wrong command line" with scenarios {
  expect_wrong_options(Files("GB 1,,,", "A,GB 1,,,,"), "needs --offers", "--budget 20")

  budget = each("", "£5", "1,250", "-5", "5.", "1000000000")
  expect_wrong_options(Files("GB 1,,,", "A,GB 1,,,,", ""), "--budget must be", "--budget={budget}")
}

test "a second file of offers or a second budget is refused, and not passed over" with scenarios {
  options = each("--offers offers.csv", "--budget 1 --budget 9")
  expect_wrong_options(Files("", "A,GB 1,,,,", "Adams,GB 1,,,1,5"), "given twice", options)
}

test "--help lists the favorite, and a second one is a wrong command line" with scenarios {
  files = Files("", "A,GB 1,,,,\nB,GB 1,,,,")
  files.with_machine(() => {
    expect run_command("--help").stdout.contains("--favorite SET")
  })

  expect_wrong_options(files, "given twice", "--favorite A --favorite {each("A", "B")}")
}

// ---- Files that can't be read

test "a file that can't be read, or a wrong command line, exits with 2" with scenarios {
  Files("", "").with_machine(() => {
    expect run_command("mine.csv lost.csv") == refusal("lost.csv: no such file or folder", 2)
    expect run_command("mine.csv").exit_code == 2
    expect run_command("--help").stdout.contains("usage")
  })
}

test "a file that isn't UTF-8 is refused, with the first line that isn't" with scenarios {
  Files("", "A,GB 1,,,,").with_machine(() => {
    // 0xbd is ½ in Windows-1252, which some spreadsheets save.
    write_file("mine.csv", concat([inventory_headings, "GB 1,12½,,1\nGB 2,12", [0xbd], ",,1\n"]))
    expect run_command("mine.csv sets.csv") == refusal("mine.csv, line 3: it isn't UTF-8 text", 2)
  })
}

test "the offers are read last, and exit with 2 if they can't be" with scenarios {
  expect_refusal(
    Files("", ",GB 1,,,,"),
    "sets.csv, line 2: the set is blank",
    "--offers offers.csv",
  )

  Files(each("", "GB 1,,,1"), "A,GB 1,,,,").with_machine(() => {
    command = "mine.csv sets.csv --offers offers.csv"
    expect run_command(command) == refusal("offers.csv: no such file or folder", 2)

    write_file("offers.csv", concat([offer_headings, "Adams,GB 1,,,1,", [0xa3], "5\n"]))
    expect run_command(command) == refusal("offers.csv, line 2: it isn't UTF-8 text", 2)
  })
}

// ---- Mistakes in the files

test "a mistake in either file stops the list" with scenarios {
  expect_refusal(
    Files("GB 1,,,1\nGB 2,,,", "A,GB 1,,,,"),
    "mine.csv, line 3: the quantity is blank",
  )
  expect_refusal(Files("GB 1,,,1", "A,GB 2,,,,\n,GB 1,,,,"), "sets.csv, line 3: the set is blank")
}

test "a mistake in the offers stops the list, even in a row that's of no use" with scenarios {
  form = "1 to 9 digits and at most 2 decimals, such as 12 or 12.50"
  expect_refusal(
    Files("", "A,GB 1,1d black,,,", "Adams,GB 1,,,1,5\nAdams,FR 9,,,1,\"1,250\""),
    "offers.csv, line 3: the price \"1,250\" should be {form}",
  )
}

test "the inventory's headings are refused before the catalog is read" with scenarios {
  advice = "the headings should be stamp, perforation, watermark, quantity and any notes"
  expect_refusal(
    Files { ..Files("", ",GB 1,,,,\n"), inventory: "\ncountry,{inventory_headings}GB,1,,,1\n" },
    "mine.csv, line 2: unknown column \"country\"; {advice}",
  )
}

test "a row with several mistakes is refused for its variety first" with scenarios {
  expect_refusal(
    Files("", ",GB 1,1d black,14?,,maybe\n"),
    "sets.csv, line 2: the perforation \"14?\" should be a variety, \"none\" or \"any\"",
  )
}

test "a slot can't demand \"n/a\"" with scenarios {
  expect_refusal(
    Files("GB 4,14,n/a,1\n", "A,GB 3,3d rose,14,Star,\nA,GB 4,4d green,14,n/a,\n"),
    "sets.csv, line 3: the watermark \"n/a\" should be a variety, \"none\" or \"any\"",
  )
}

test "a ditto mark isn't taken for a stamp or a set" with scenarios {
  expect_refusal(
    Files("US 3,14,,1\n\"\"\"\",12,,1\n", "A,US 3,1c blue,14,,\nA,US 3,1c blue,12,,\n"),
    "mine.csv, line 3: the stamp \"\"\" should be written out in full",
  )

  listed = "A,US 3,1c blue,,,\nA,US 4,\u{3003},,,\n\u{3003},US 5,3c green,,,\n"
  expect_refusal(
    Files("US 3,,,1\n", listed),
    "sets.csv, line 4: the set \"\u{3003}\" should be written out in full",
  )
}

test "a ditto mark isn't taken for a dealer, even one who has no copies" with scenarios {
  listed = "A,US 3,1c blue,,,\nA,US 4,2c red,,,\nA,US 5,3c green,,,\n"
  expect_refusal(
    Files("", listed, "Adams,US 3,,,1,1\n\"-\"\"-\",US 4,,,0,1\n"),
    "offers.csv, line 3: the dealer \"-\"-\" should be written out in full",
  )
}

test "a column with no heading is refused at the first row that has something in it"
    with scenarios {
  advice = "move it to a column that has one"
  expect_refusal(
    Files {
      inventory: ",{inventory_headings}US,1,,,1\n",
      catalog: ",{catalog_headings}GB,A,1,1d black,,,\n",
    },
    "mine.csv, line 2: \"US\" is in column 1, which has no heading; {advice}",
  )

  catalog = """
    set,stamp,description,perforation,watermark,optional,
    A,GB 1,1d black,,,,\u{20}
    A,GB 2,2d blue,,,,inverted
    A,GB 3,1d red,,,,used
    """
  expect_refusal(
    Files { inventory: "stamp,perforation,watermark,quantity,\nGB 1,,,1,\n", catalog },
    "sets.csv, line 3: \"inverted\" is in column 7, which has no heading; {advice}",
  )
}

test "two stray quotes don't hide a row, from a row or from the headings" with scenarios {
  catalog = "{catalog_headings}A,US 3,1c blue,,,\nA,US 4,2c red,,,\nA,US 5,3c green,,,\n"
  problem = "a quote joins this row to the ones below; remove it, or put its cell on one line"
  in_a_row = """
    stamp,perforation,watermark,quantity,notes
    US 3,,,1,\"wide margins
    US 4,,,1,mint
    US 5,,1,\"
    """
  in_the_headings = """
    stamp,quantity,perforation,watermark,\"notes
    US 4,1,14,Star,mint
    US 5,1,\",,
    """
  (inventory, line) = each((in_a_row, 2), (in_the_headings, 1))
  expect_refusal(Files { inventory: "{inventory}\n", catalog }, "mine.csv, line {line}: {problem}")
}

// ---- The output

test "a file can't send control codes to the terminal" with scenarios {
  list = Files("", "A\u{1b}[2J,GB\u{7},\"two\nlines\",,,").run().stdout
  expect list.starts_with("A\u{fffd}[2J: ") and list.contains("GB\u{fffd}    two lines")
}

test "the offers can't send control codes to the terminal" with scenarios {
  list = Files("", "A,GB 1,,,,", "A\u{1b}[2J,GB 1,,\"two\nlines\u{7}\",1,5").run().stdout
  expect list.starts_with("Buy from A\u{fffd}[2J: ") and list.contains("two lines\u{fffd}  1")
}

test "a reader that goes away ends the tool with 141" with scenarios {
  Files("", "A,GB 1,,,,").with_machine(() => {
    process = start_command("mine.csv sets.csv")
    process.close_output()
    expect process.wait_for_exit(1m) == 141
  })
}
