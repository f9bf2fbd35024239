// road-costs SKETCH [--home NAME] [--payments FILE]
//
// Exits with 1 if the sketch or a payment is refused, 2 for a wrong command line or a file that
// can't be read, and 3 if output was lost.
import cli
import io
import ./accounts { Accounts, read_accounts }
import ./payments { read_ledger }
import ./road { Road }
import ./settlement { Settlement, settle }
import ./sketch { Problem, plain_lines }
import ./statements { statement }
import ./summary { summary }

const program = "road-costs"

// Divides each repair bill in a sketch of a private road among the homes whose way out crosses the
// work. README.md says how to draw one. The smallest looks like this:
//
// [Gravel 0-500 $1,200.00]
// ENTRANCE-----200---------500...(Brook)
data Options {
  sketch: cli.FileOrDash,     // a text file, or - for standard input
  home: Text?,                // print only this household's statement
  payments: cli.FileOrDash?,  // settle up, counting these payments
}

Options is cli.Cli {
  sketch as "SKETCH", home as "--home NAME", payments as "--payments FILE"
}

// Why the command ends early.
data Stop { exit_code: u8, message: Text }

fn refused(message: Str) -> Stop { Stop { exit_code: 1, message } }
fn unusable(message: Str) -> Stop { Stop { exit_code: 2, message } }

// All that goes to standard output goes through here.
fn print_output(fill: fn(fn([u8]) fails io.Error) fails io.Error) {
  io.with_stdout(print => fill(print)) catch e {
    fail Stop { exit_code: 3, message: "the output is incomplete: {e}" }
  }
}

fn print_help(lines: [LogLine]) {
  print_output(print => for line in lines { print("{line.unquoted()}\n") })
}

// Each statement repeats the sketch, so they're printed one at a time and not gathered in memory.
fn print_report(accounts: Accounts, only_home: Size?, settlement: Settlement?) {
  print_output(print => {
    if only_home is some(home) { return print(statement(accounts, home, settlement)) }
    print(summary(accounts, settlement))
    for home in 0..accounts.layout.road.homes.size {
      print("\n\n" + statement(accounts, home, settlement))
    }
  })
}

fn check_options(options: Options) {
  payments = options.payments else return

  // Only the last of two files would be read, and the other's payments would be lost.
  _ = cli.read<Options>(program, reject_repeats: true)
  if payments.path() is none and options.sketch.path() is none {
    fail unusable("the sketch and the payments can't both come from standard input")
  }
}

fn read_file(file: cli.FileOrDash) -> List<u8> {
  io.reader_or_stdin(file.path()).read_all() catch e { fail unusable("{e}") }
}

// Shows the line that the problem is on, and points at its place.
fn explain(problem: Problem, text: Str) -> Text {
  at = problem.at else return problem.message
  "{at.text()}: {problem.message}\n  {plain_lines(text)[at.row]}\n  {" ".repeat(at.column)}^"
}

fn load_accounts(sketch: cli.FileOrDash) -> Accounts {
  bytes = read_file(sketch)
  text = bytes.utf8() else fail refused("the sketch has to be saved as plain text, in UTF-8")
  read_accounts(text) catch problem { fail refused(explain(problem, text)) }
}

fn settle_up(payments: cli.FileOrDash, accounts: Accounts) -> Settlement {
  bytes = read_file(payments)
  ledger = read_ledger(bytes, accounts) catch e {
    fail refused("payments line {e.number}: {e.message}")
  }

  settle(ledger)
}

fn chosen_home(name: Str, road: Road) -> Size {
  road.homes_by_name().find(name) else {
    choices = road.homes.map(home => home.name).join(", ")
    fail unusable("no home is called {name}; there's {choices}")
  }
}

// Problems are reported in the order of these steps.
fn run() {
  options = cli.read<Options>(program, prints_help: false) catch e {
    if e.reason is not :help { fail e }
    return print_help(e.help)
  }

  check_options(options)
  accounts = load_accounts(options.sketch)
  settlement = options.payments.map(file => settle_up(file, accounts))
  only_home = options.home.map(name => chosen_home(name, accounts.layout.road))
  print_report(accounts, only_home, settlement)
}

fn main() -> u8 {
  run() catch failure {
    match failure {
      cli.Error(e) => return cli.report(e)
      Stop(stop) => {
        io.print_error("{program}: {stop.message}")
        return stop.exit_code
      }
    }
  }

  0
}
