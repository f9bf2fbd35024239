// road-costs SKETCH
//
// Exits with 1 if the sketch is refused, 2 for a wrong command line or a file that can't be read,
// and 3 if output was lost.
import cli
import io
import ./accounts { read_accounts }
import ./sketch { Problem, plain_lines }
import ./summary { summary }

const program = "road-costs"

// Divides each repair bill in a sketch of a private road among the homes whose way out crosses the
// work. README.md says how to draw one. The smallest looks like this:
//
// [Gravel 0-500 $1,200.00]
// ENTRANCE-----200---------500...(Brook)
data Options {
  sketch: cli.FileOrDash,  // a text file, or - for standard input
}

Options is cli.Cli { sketch as "SKETCH" }

fn stop(exit_code: u8, message: Str) -> u8 {
  io.print_error("{program}: {message}")
  exit_code
}

// Shows the line that the problem is on, and points at its place.
fn explain(problem: Problem, text: Str) -> Text {
  at = problem.at else return problem.message
  "{at.text()}: {problem.message}\n  {plain_lines(text)[at.row]}\n  {" ".repeat(at.column)}^"
}

fn main() -> u8 {
  options = cli.read<Options>(program) catch e { return cli.report(e) }
  bytes = io.reader_or_stdin(options.sketch.path()).read_all() catch e { return stop(2, "{e}") }
  text = bytes.utf8() else return stop(1, "the sketch has to be saved as plain text, in UTF-8")
  accounts = read_accounts(text) catch problem { return stop(1, explain(problem, text)) }
  io.with_stdout(print => print(summary(accounts))) catch e {
    return stop(3, "the output is incomplete: {e}")
  }

  0
}
