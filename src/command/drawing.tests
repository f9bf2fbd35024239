// How the road is drawn and saved.
import server/scenarios { CommandResult, run_command }
import ../main { with_tool }
import ./helpers { expect_sketch_refused }

test "a marker that decreases stops the calculation, and is pointed at" with scenarios {
  stderr = """
    road-costs: line 2, column 16: marker 90 comes after 100, but distances can't decrease away from the entrance
      ENTRANCE--100--90..(Ames)
                     ^

    """
  with_tool(() => {
    expect run_command("-", input: "[Gravel 0-50 $10]\nENTRANCE--100--90..(Ames)\n")
      == CommandResult { exit_code: 1, stderr }
  })
}

test "a marker that decreases is refused on a branch with no home" with scenarios {
  input = """
    [Gravel 0-500 $600]
    ENTRANCE------200-----------500...(Brook)
                   |
                  150

    """
  message = "marker 150 comes after 200, but distances can't decrease away from the entrance"
  expect_sketch_refused(input, message, line: 4, column: 15)
}

test "a sketch may have a byte-order mark, CR LF, and a road that runs west" with scenarios {
  rows = [
    `                  [Oil 0-0.1 $1.01]`,
    `(Zoë)...0.1---0.1--------------------ENTRANCE...(Gate)`,
    `        /      :`,
    `       /     (Bo)`,
    `     0.3...(Lot [7])`,
  ]
  stdout = """
    Statement for Lot [7]
    =====================
    Your driveway meets the road at 0.3. Your way out is drawn with #.

                      [Oil 0-0.1 $1.01]
    (Zoë)...0.1###0.1####################ENTRANCE...(Gate)
            #      :
           #     (Bo)
         0.3###*Lot [7]*

    Oil, a bill of $1.01: you pay $0.33
      From   To  Length   Cost  Homes  Your share
         0  0.1     0.1  $1.01      3       $0.33

    You owe $0.33 in all.

    """
  with_tool(() => {
    expect run_command(`- --home "LOT [7]"`, input: "\u{feff}{rows.join("\r\n")}\r\n")
      == CommandResult { stdout }
  })
}
