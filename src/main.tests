// These tests run the real main on a simulated machine.
import server/scenarios { CommandResult, run_command, start_command, write_file }

const alder_lane: [u8] = embed "../examples/alder-lane.txt"
const alder_lane_report: [u8] = embed "../examples/alder-lane.out"

fn with_tool(scene: fn()) {
  scenarios.run(main, autostart: false, () => {
    write_file("lane.txt", alder_lane)
    scene()
  })
}

test "the example, from a file and from standard input" with scenarios {
  with_tool(() => {
    expected = CommandResult { stdout: alder_lane_report.utf8_lossy() }
    expect run_command("lane.txt") == expected
    expect run_command("-", input: alder_lane.utf8_lossy()) == expected
  })
}

test "--home prints one statement, whatever the case of the name" with scenarios {
  with_tool(() => {
    statements = alder_lane_report.utf8_lossy().split_text("\n\n\n").map(part => "{part}\n")
    expect statements[3].starts_with("Statement for Chen")
    expect run_command("lane.txt --home chen") == CommandResult { stdout: statements[3] }
    expect run_command("lane.txt --home Cheng") == CommandResult {
      exit_code: 2,
      stderr: "road-costs: no home is called Cheng; there's Ames, Brook, Chen, Evans, Diaz\n",
    }
  })
}

test "a marker that decreases stops the calculation, and is pointed at" with scenarios {
  stderr = """
    road-costs: line 2, column 16: marker 90 comes after 100, but distances can't decrease away from the entrance
      ENTRANCE--100--90..(Ames)
                     ^

    """
  with_tool(() => {
    expect run_command("-", input: "[Gravel 0-50 $10]\nENTRANCE--100--90..(Ames)\n")
      == CommandResult { exit_code: 1, stderr }
  })
}

// Draws a line of brackets above a road that Brook uses as far as 200, and Ames as far as 500.
fn above_lane(brackets: Str) -> Text {
  """
    {brackets}
    ENTRANCE----200--------------------------------500...(Ames)
                 :
              (Brook)

    """
}

// What the command gives for a name that's refused, in a bracket on the sketch's first line.
fn name_refusal(line: Str, column: Size) -> CommandResult {
  stderr = """
    road-costs: line 1, column {column}: a repair's name can't hold a $, or a digit, a hyphen and a digit in a row; each stretch needs its own bracket with the same name, with the amount in just one
      {line}
      {"^".pad_start(column)}

    """
  CommandResult { exit_code: 1, stderr }
}

test "a name that holds a stretch or an amount is refused, and is pointed at" with scenarios {
  line = " ".repeat(17) + each(
    "[Potholes 0-100, 300-500 $900]",
    "[Potholes 0-100 $200, 300-500 $700]",
    "[Gravel $300 0-500 $100]",
    "[Snow 2025-26 0-500 $400]",
  )
  with_tool(() => {
    expect run_command("-", input: above_lane(line)) == name_refusal(line, 18)
    expect run_command("- --home Ames", input: above_lane(line)) == name_refusal(line, 18)
  })
}

test "a second stretch is refused in a bracket that has no amount" with scenarios {
  line = "[Potholes 0-50 $900]   [Potholes 250-280 300-500]"
  input = "{line}\nENTRANCE-------------200---------------------------500...(Ames)\n"
  with_tool(() => {
    expect run_command("-", input: input) == name_refusal(line, 24)
  })
}

test "one bill covers two separate stretches, each in its own bracket" with scenarios {
  sketch = """
    [Potholes 0-100]   [Potholes 300-500 $900]
    ENTRANCE--------200--------------------------------------------500...(Ames)
                     :
                  (Brook)

    """
  stdout = """
    Potholes: $900.00
    =================
      From   To  Length     Cost  Shared by
         0  100     100  $300.00  Brook, Ames
       300  500     200  $600.00  Ames

      Home     Share
      Brook  $150.00
      Ames   $750.00

    All repairs: $900.00
    ====================
      Home      Owes
      Brook  $150.00
      Ames   $750.00


    Statement for Brook
    ===================
    Your driveway meets the road at 200. Your way out is drawn with #.

    [Potholes 0-100]   [Potholes 300-500 $900]
    ENTRANCE########200--------------------------------------------500...(Ames)
                     #
                  *Brook*

    Potholes, a bill of $900.00: you pay $150.00
      From   To  Length     Cost  Homes  Your share
         0  100     100  $300.00      2     $150.00

    You owe $150.00 in all.


    Statement for Ames
    ==================
    Your driveway meets the road at 500. Your way out is drawn with #.

    [Potholes 0-100]   [Potholes 300-500 $900]
    ENTRANCE########200############################################500###*Ames*
                     :
                  (Brook)

    Potholes, a bill of $900.00: you pay $750.00
      From   To  Length     Cost  Homes  Your share
         0  100     100  $300.00      2     $150.00
       300  500     200  $600.00      1     $600.00

    You owe $750.00 in all.

    """
  with_tool(() => {
    write_file("lane.txt", sketch)
    expect run_command("lane.txt") == CommandResult { stdout }
  })
}

test "other names may have digits and hyphens, and homes and notes aren't limited" with scenarios {
  sketch = """
    "2025-26, about $1,000"
                        [Snow 2025/26 0-500 $400]
                        [Route 9 3/4-inch re-gravel 100-300 $600.01]
    ENTRANCE--------200--------------------------------------------500...(Ames)
                     :
                  (Lots 3-5)

    """
  stdout = """
    Statement for Lots 3-5
    ======================
    Your driveway meets the road at 200. Your way out is drawn with #.

    "2025-26, about $1,000"
                        [Snow 2025/26 0-500 $400]
                        [Route 9 3/4-inch re-gravel 100-300 $600.01]
    ENTRANCE########200--------------------------------------------500...(Ames)
                     #
                  *Lots 3-5*

    Snow 2025/26, a bill of $400.00: you pay $80.00
      From   To  Length     Cost  Homes  Your share
         0  200     200  $160.00      2      $80.00

    Route 9 3/4-inch re-gravel, a bill of $600.01: you pay $150.01
      From   To  Length     Cost  Homes  Your share
       100  200     100  $300.01      2     $150.01

    You owe $230.01 in all.

    """
  with_tool(() => {
    expect run_command(`- --home "lots 3-5"`, input: sketch) == CommandResult { stdout }
  })
}

// What the command gives for a bracket on the sketch's second line that's too near Chen's home.
fn chen_refusal(sketch: [Str], column: Size) -> CommandResult {
  stderr = """
    road-costs: line 2, column {column}: this bracket is beside the driveway of (Chen), which isn't shared road; move it away
      {sketch[1]}
      {"^".pad_start(column)}

    """
  CommandResult { exit_code: 1, stderr }
}

const road_to_diaz = `ENTRANCE--200-------------------------------------600..(Diaz)`

test "a bracket beside a home on another branch is refused, and is pointed at" with scenarios {
  sketch: List<Str> = [
    road_to_diaz,
    each(
      `           |           [Culvert 300-400 $500]`,
      `           |           [Gravel 0-600 $900]`,
    ),
    each(
      `           +------400..........................(Chen)`,
      `           +------400..(Chen)`,
      `           +------700--------------------------(Chen)`,
    ),
  ]
  with_tool(() => {
    expect run_command("-", input: sketch.join("\n")) == chen_refusal(sketch, 24)
    expect run_command("- --home Diaz", input: sketch.join("\n")) == chen_refusal(sketch, 24)
  })
}

test "so is one that's a space from that home's name" with scenarios {
  sketch: List<Str> = [
    road_to_diaz,
    `           |             [Gravel 0-600 $900] (Chen)`,
    `           |                                 :`,
    `           |                                 :`,
    `           +--------------------------------700`,
  ]
  with_tool(() => {
    expect run_command("-", input: sketch.join("\n")) == chen_refusal(sketch, 26)
  })
}

test "so is one that's stacked on a bracket beside that home" with scenarios {
  sketch: List<Str> = [
    road_to_diaz,
    `           |           [Culvert 300-400 $500]`,
    `           |           [Ditch 200-300 $90]`,
    each(`           +------400..........................(Chen)`, `           +------400..(Chen)`),
  ]
  with_tool(() => {
    expect run_command("-", input: sketch.join("\n")) == chen_refusal(sketch, 24)
  })
}

test "a bracket that's a line away from a home on another branch is charged" with scenarios {
  sketch = """
    ENTRANCE--200-------------------------------------600..(Diaz)
               |           [Culvert 300-400 $500]
               |
               +------400..........................(Chen)

    """
  stdout = """
    Statement for Diaz
    ==================
    Your driveway meets the road at 600. Your way out is drawn with #.

    ENTRANCE##200#####################################600##*Diaz*
               |           [Culvert 300-400 $500]
               |
               +------400..........................(Chen)

    Culvert, a bill of $500.00: you pay $500.00
      From   To  Length     Cost  Homes  Your share
       300  400     100  $500.00      1     $500.00

    You owe $500.00 in all.

    """
  with_tool(() => {
    expect run_command("- --home Diaz", input: sketch) == CommandResult { stdout }
  })
}

test "no home past a fork is on another branch from work that ends there" with scenarios {
  sketch = """
    ENTRANCE--------------------------------200------600..(Diaz)
       [Gravel 0-200 $300]                   |
    (Chen)...........................400-----+

    """
  stdout = """
    Statement for Chen
    ==================
    Your driveway meets the road at 400. Your way out is drawn with #.

    ENTRANCE################################200------600..(Diaz)
       [Gravel 0-200 $300]                   #
    *Chen*###########################400######

    Gravel, a bill of $300.00: you pay $150.00
      From   To  Length     Cost  Homes  Your share
         0  200     200  $300.00      2     $150.00

    You owe $150.00 in all.

    """
  with_tool(() => {
    expect run_command("- --home Chen", input: sketch) == CommandResult { stdout }
  })
}

test "a bracket may be beside the name of a home on the way in, or along the work" with scenarios {
  sketch = """
            (Ames)
              :  [Gravel 0-500 $1,000]
    ENTRANCE-200----------------------------500---------------------------800..(Diaz)
                                             :  [Ditch 600-800 $90]
                                          (Brook)

    """
  stdout = """
    Statement for Brook
    ===================
    Your driveway meets the road at 500. Your way out is drawn with #.

            (Ames)
              :  [Gravel 0-500 $1,000]
    ENTRANCE#200############################500---------------------------800..(Diaz)
                                             #  [Ditch 600-800 $90]
                                          *Brook*

    Gravel, a bill of $1,000.00: you pay $433.33
      From   To  Length     Cost  Homes  Your share
         0  200     200  $400.00      3     $133.33
       200  500     300  $600.00      2     $300.00

    Ditch, a bill of $90.00: not on your way out

    You owe $433.33 in all.

    """
  with_tool(() => {
    expect run_command("- --home Brook", input: sketch) == CommandResult { stdout }
  })
}

test "input that isn't a sketch" with scenarios {
  with_tool(() => {
    write_file("photo", [u8(0xff), 0xd8])
    expect run_command("photo") == CommandResult {
      exit_code: 1,
      stderr: "road-costs: the sketch has to be saved as plain text, in UTF-8\n",
    }

    expect run_command("-", input: "") == CommandResult {
      exit_code: 1,
      stderr: "road-costs: write ENTRANCE where the road meets the public road\n",
    }

    expect run_command("x")
      == CommandResult { exit_code: 2, stderr: "road-costs: \"x\": no such file or folder\n" }
    expect run_command("").exit_code == 2
    expect run_command("--help").stdout.contains("ENTRANCE-----200")
  })
}

test "a reader that goes away ends the tool with 141" with scenarios {
  with_tool(() => {
    process = start_command(each("lane.txt", "--help"))
    process.close_output()
    expect process.wait_for_exit(1m) == 141
  })
}
