// wantlist INVENTORY CATALOG [--favorite SET] [--offers OFFERS [--budget AMOUNT]]
import cli
import io
import system
import ./album { Album }
import ./favorites
import ./money { Amount }
import ./purchase { Purchase }
import ./report
import ./rows { Mistake }
import ./sheets

// Prints the stamps that a collection lacks, set by set, or what to buy from dealers' offers. The
// files are CSV, with these headings.
data Options {
  inventory: cli.File,  // stamp, perforation, watermark, quantity
  catalog: cli.File,    // set, stamp, description, perforation, watermark, optional
  favorite: Text?,      // the set that gets first pick of your copies
  offers: cli.File?,    // dealer, stamp, perforation, watermark, quantity, price
  budget: Budget?,      // the most to spend on the offers
} where budget is none or offers is not none, "--budget needs --offers"

Options is cli.Cli {
  inventory as "INVENTORY",
  catalog as "CATALOG",
  favorite as "--favorite SET",
  offers as "--offers OFFERS",
  budget as "--budget AMOUNT"
}

data Budget { amount: Amount }

Budget is Shown {
  fn text(self) -> Text { "{@amount}" }
}

Budget is FromText {
  misfit = "must be {money.amount_form}"
  fn read(text: Str) -> Budget? { Budget { amount: try money.read_amount(text) } }
}

data Failure { exit_code: u8, message: Text }

fn load<T: Owned>(file: cli.File, parse: fn(Str) -> T fails Mistake) -> T {
  contents = io.read(file.path()) catch e { fail Failure { exit_code: 2, message: e.unquoted() } }
  text = contents.utf8() else {
    line = first_garbled_line(contents)
    fail Failure { exit_code: 2, message: "{file.path()}, line {line}: it isn't UTF-8 text" }
  }

  parse(text) catch mistake {
    fail Failure { exit_code: 1, message: "{file.path()}, line {mistake.line}: {mistake.message}" }
  }
}

fn first_garbled_line(contents: [u8]) -> Int {
  readable = contents[..contents.find_invalid_utf8() else contents.size]
  readable.count(byte => byte == '\n') + 1
}

fn run(options: Options) {
  // Each reader is given the whole of its own file.
  claim before sheets.read_inventory(text) {
    any io.read(path, _) returned contents {
      path == options.inventory.path() and text.bytes == contents
    }
  }

  claim before sheets.read_catalog(text) {
    any io.read(path, _) returned contents {
      path == options.catalog.path() and text.bytes == contents
    }
  }

  claim before sheets.read_offers(text) {
    any io.read(path, _) returned contents {
      options.offers is some(file) and path == file.path() and text.bytes == contents
    }
  }

  // Nothing is printed until every file has been read without a mistake.
  claim before io.with_stdout(_) {
    sheets.read_inventory returned _
      and sheets.read_catalog returned _
      and (options.offers is none or sheets.read_offers returned _)
  }

  // And that's the only way that it prints.
  claim never uses Stdout except [io.with_stdout]

  // What's printed is the list for just what was read, and it's printed in full.
  claim if succeeds {
    any sheets.read_inventory(_) returned lots {
      any sheets.read_catalog(_) returned listed {
        favorites.with_favorite(listed, options.favorite) is some(slots)
          and if options.offers is none {
            io.printed() == report.want_list(Album(lots, slots)).bytes
          } else {
            any sheets.read_offers(_) returned offers {
              io.printed()
                == report.shopping_list(
                  Purchase(Album(lots, slots), offers, options.budget?.amount)
                ).bytes
            }
          }
      }
    }
  }

  lots = load(options.inventory, sheets.read_inventory)
  listed = load(options.catalog, sheets.read_catalog)
  offered = if options.offers is some(file) { some(load(file, sheets.read_offers)) } else { none }
  slots = favorites.with_favorite(listed, options.favorite) else {
    name = options.favorite else panic("only a name can fail to match")
    fail Failure { exit_code: 2, message: "{options.catalog.path()}: no set named \"{name}\"" }
  }

  text = if offered is some(offers) {
    report.shopping_list(Purchase(Album(lots, slots), offers, options.budget?.amount))
  } else {
    report.want_list(Album(lots, slots))
  }

  io.with_stdout(add => add(text)) catch e {
    fail Failure { exit_code: 3, message: "the list is incomplete: {e.text()}" }
  }
}

fn main() -> u8 {
  // Given a right command line, it exits with 0 just when the list was printed.
  claim cli.read called
  claim if cli.read returned _ { (result == 0) == (run returned _) }

  // A second --offers is refused, since one of the two files would go unread.
  options = cli.read<Options>("wantlist", reject_repeats: true) catch e { return cli.report(e) }
  run(options) catch failure {
    return io.report(failure.exit_code, "wantlist: {system.unquoted_line(failure.message)}")
  }

  0
}
