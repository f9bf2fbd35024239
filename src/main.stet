// road-costs SKETCH [--home NAME] [--payments FILE]
//
// Exits with 1 if the sketch or a payment is refused, 2 for a wrong command line or a file that
// can't be read, and 3 if output was lost.
import cli
import io
import ./accounts { Accounts, read_accounts }
import ./payments { read_ledger }
import ./settlement { Settlement, settle }
import ./sketch { Problem, plain_lines }
import ./statements { statement }
import ./summary { summary }

const program = "road-costs"

// Divides each repair bill in a sketch of a private road among the homes whose way out crosses the
// work. README.md says how to draw one. The smallest looks like this:
//
// [Gravel 0-500 $1,200.00]
// ENTRANCE-----200---------500...(Brook)
data Options {
  sketch: cli.FileOrDash,     // a text file, or - for standard input
  home: Text?,                // print only this household's statement
  payments: cli.FileOrDash?,  // settle up, counting these payments
}

Options is cli.Cli {
  sketch as "SKETCH", home as "--home NAME", payments as "--payments FILE"
}

fn stop(exit_code: u8, message: Str) -> u8 {
  io.print_error("{program}: {message}")
  exit_code
}

// Shows the line that the problem is on, and points at its place.
fn explain(problem: Problem, text: Str) -> Text {
  at = problem.at else return problem.message
  "{at.text()}: {problem.message}\n  {plain_lines(text)[at.row]}\n  {" ".repeat(at.column)}^"
}

// All that goes to standard output goes through here. Returns the exit code.
fn print_output(fill: fn(fn([u8]) fails io.Error) fails io.Error) -> u8 {
  io.with_stdout(print => fill(print)) catch e { return stop(3, "the output is incomplete: {e}") }

  0
}

fn print_help(lines: [LogLine]) -> u8 {
  print_output(print => for line in lines { print("{line.unquoted()}\n") })
}

// Each statement repeats the sketch, so they're printed one at a time and not gathered in memory.
fn print_report(accounts: Accounts, only_home: Size?, settlement: Settlement?) -> u8 {
  print_output(print => {
    if only_home is some(home) { return print(statement(accounts, home, settlement)) }
    print(summary(accounts, settlement))
    for home in 0..accounts.layout.road.homes.size {
      print("\n\n" + statement(accounts, home, settlement))
    }
  })
}

fn main() -> u8 {
  options = cli.read<Options>(program, prints_help: false) catch e {
    return if e.reason is :help { print_help(e.help) } else { cli.report(e) }
  }

  if options.payments is some(file) {
    // Only the last of two files would be read, and the other's payments would be lost.
    _ = cli.read<Options>(program, reject_repeats: true) catch e { return cli.report(e) }
    if file.path() is none and options.sketch.path() is none {
      return stop(2, "the sketch and the payments can't both come from standard input")
    }
  }

  bytes = io.reader_or_stdin(options.sketch.path()).read_all() catch e { return stop(2, "{e}") }
  text = bytes.utf8() else return stop(1, "the sketch has to be saved as plain text, in UTF-8")
  accounts = read_accounts(text) catch problem { return stop(1, explain(problem, text)) }

  var settlement: Settlement? = none
  if options.payments is some(file) {
    lines = io.reader_or_stdin(file.path()).read_all() catch e { return stop(2, "{e}") }
    ledger = read_ledger(lines, accounts) catch e {
      return stop(1, "payments line {e.number}: {e.message}")
    }

    settlement = settle(ledger)
  }

  var only_home: Size? = none
  if options.home is some(name) {
    homes = accounts.layout.road.homes
    only_home = accounts.layout.road.homes_by_name().find(name)
    if only_home is none {
      return stop(2, "no home is called {name}; there's {homes.map(home => home.name).join(", ")}")
    }
  }

  print_report(accounts, only_home, settlement)
}
