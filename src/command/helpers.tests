// Helpers for the tests in this folder, which run the whole command. Each file has one subject.
import server/scenarios { CommandResult, run_command }
import ../main { with_tool }

const reports = embed "reports/"

// Reports that are too long to read inside a test are kept in files.
pub fn report(file_name: Str) -> Text {
  (_, bytes) = reports.first_where(it => it.0 == file_name) else panic("there's no such report")
  bytes.utf8_lossy()
}

// Draws a line of brackets above a road that Ames uses as far as 200, and Brook as far as 500.
pub fn above_lane(brackets: Str) -> Text {
  """
    {brackets}
    ENTRANCE------200------------------------------500...(Brook)
                   :
                 (Ames)

    """
}

// The message has to point at the place, whether or not one home's statement is asked for.
pub fn expect_sketch_refused(sketch: Str, message: Str, line: Size = 1, column: Size = 1) {
  stderr = """
    road-costs: line {line}, column {column}: {message}
      {sketch.lines()[line - 1]}
      {"^".pad_start(column)}

    """
  with_tool(
    () => for arguments in ["-", "- --home Ames", "- --home Diaz"] {
      expect run_command(arguments, input: sketch) == CommandResult { exit_code: 1, stderr }
    }
  )
}

pub const misplaced_except =
  "except and its homes go right after the bill's amount, as in [Snow 0-500 $600 except (Ames)]; "
    + `a repair's name can't hold the word "except"`
