// wantlist INVENTORY CATALOG
import cli
import io
import system
import ./album { Album }
import ./report
import ./sheets

// Prints the stamps that a collection lacks, set by set. Both files are CSV, with these headings.
data Options {
  inventory: cli.File,  // stamp, perforation, watermark, quantity
  catalog: cli.File,    // set, stamp, description, perforation, watermark, optional
}

Options is cli.Cli { inventory as "INVENTORY", catalog as "CATALOG" }

data Failure { exit_code: u8, message: Text }

fn load<T: Owned>(file: cli.File, parse: fn(Str) -> T fails sheets.Mistake) -> T {
  contents = io.read(file.path()) catch e { fail Failure { exit_code: 2, message: e.unquoted() } }
  text = contents.utf8() else {
    line = first_garbled_line(contents)
    fail Failure { exit_code: 2, message: "{file.path()}, line {line}: it isn't UTF-8 text" }
  }

  parse(text) catch mistake {
    fail Failure { exit_code: 1, message: "{file.path()}, line {mistake.line}: {mistake.message}" }
  }
}

fn first_garbled_line(contents: [u8]) -> Int {
  readable = contents[..contents.find_invalid_utf8() else contents.size]
  readable.count(byte => byte == '\n') + 1
}

fn run(options: Options) {
  // Each reader is given the whole of its own file.
  claim before sheets.read_inventory(text) {
    any io.read(path, _) returned contents {
      path == options.inventory.path() and text.bytes == contents
    }
  }

  claim before sheets.read_catalog(text) {
    any io.read(path, _) returned contents {
      path == options.catalog.path() and text.bytes == contents
    }
  }

  // Nothing is printed until both files have been read without a mistake.
  claim before io.with_stdout(_) {
    sheets.read_inventory returned _ and sheets.read_catalog returned _
  }

  // And that's the only way that it prints.
  claim never uses Stdout except [io.with_stdout]

  // What's printed is the list for just what was read, and it's printed in full.
  claim if succeeds {
    any sheets.read_inventory(_) returned lots {
      any sheets.read_catalog(_) returned slots {
        io.printed() == report.want_list(Album(lots, slots)).bytes
      }
    }
  }

  lots = load(options.inventory, sheets.read_inventory)
  slots = load(options.catalog, sheets.read_catalog)
  text = report.want_list(Album(lots, slots))
  io.with_stdout(add => add(text)) catch e {
    fail Failure { exit_code: 3, message: "the list is incomplete: {e.text()}" }
  }
}

fn main() -> u8 {
  // Given two files, it exits with 0 just when their list was printed.
  claim cli.read called
  claim if cli.read returned _ { (result == 0) == (run returned _) }

  options = cli.read<Options>("wantlist") catch e { return cli.report(e) }
  run(options) catch failure {
    return io.report(failure.exit_code, "wantlist: {system.unquoted_line(failure.message)}")
  }

  0
}
