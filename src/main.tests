// These tests run the real main on a simulated machine.
import server/scenarios { CommandResult, run_command, start_command, write_file }

const alder_lane: [u8] = embed "../examples/alder-lane.txt"
const alder_lane_report: [u8] = embed "../examples/alder-lane.out"
const reports = embed "command/reports/"

// Reports that are too long to read inside a test are kept in files.
fn report(file_name: Str) -> Text {
  (_, bytes) = reports.first_where(it => it.0 == file_name) else panic("there's no such report")
  bytes.utf8_lossy()
}

fn with_tool(scene: fn()) {
  scenarios.run(main, autostart: false, () => {
    write_file("lane.txt", alder_lane)
    scene()
  })
}

// Draws a line of brackets above a road that Ames uses as far as 200, and Brook as far as 500.
fn above_lane(brackets: Str) -> Text {
  """
    {brackets}
    ENTRANCE------200------------------------------500...(Brook)
                   :
                 (Ames)

    """
}

// The message has to point at the place, whether or not one home's statement is asked for.
fn expect_sketch_refused(sketch: Str, message: Str, line: Size = 1, column: Size = 1) {
  stderr = """
    road-costs: line {line}, column {column}: {message}
      {sketch.lines()[line - 1]}
      {"^".pad_start(column)}

    """
  with_tool(
    () => for arguments in ["-", "- --home Ames", "- --home Diaz"] {
      expect run_command(arguments, input: sketch) == CommandResult { exit_code: 1, stderr }
    }
  )
}

const stretch_in_name =
  "a repair's name can't hold a $, or a digit, a hyphen and a digit in a row; "
    + "each stretch needs its own bracket with the same name, with the amount in just one"

const misplaced_except =
  "except and its homes go right after the bill's amount, as in [Snow 0-500 $600 except (Ames)]; "
    + `a repair's name can't hold the word "except"`

const near_chen =
  "this bracket is beside the driveway of (Chen), which isn't shared road; move it away"

const two_branches =
  "this bracket is beside two branches; move it away from the one that it isn't for"

test "the example, from a file and from standard input" with scenarios {
  with_tool(() => {
    expected = CommandResult { stdout: alder_lane_report.utf8_lossy() }
    expect run_command("lane.txt") == expected
    expect run_command("-", input: alder_lane.utf8_lossy()) == expected
  })
}

test "--home prints one statement, whatever the case of the name" with scenarios {
  with_tool(() => {
    statements = alder_lane_report.utf8_lossy().split_text("\n\n\n").map(part => "{part}\n")
    expect statements[3].starts_with("Statement for Chen")
    expect run_command("lane.txt --home chen") == CommandResult { stdout: statements[3] }
    expect run_command("lane.txt --home Cheng") == CommandResult {
      exit_code: 2,
      stderr: "road-costs: no home is called Cheng; there's Ames, Brook, Chen, Evans, Diaz\n",
    }
  })
}

test "a marker that decreases stops the calculation, and is pointed at" with scenarios {
  stderr = """
    road-costs: line 2, column 16: marker 90 comes after 100, but distances can't decrease away from the entrance
      ENTRANCE--100--90..(Ames)
                     ^

    """
  with_tool(() => {
    expect run_command("-", input: "[Gravel 0-50 $10]\nENTRANCE--100--90..(Ames)\n")
      == CommandResult { exit_code: 1, stderr }
  })
}

test "a name that holds a stretch or an amount is refused, and is pointed at" with scenarios {
  line = " ".repeat(17) + each(
    "[Potholes 0-100, 300-500 $900]",
    "[Potholes 0-100 $200, 300-500 $700]",
    "[Gravel $300 0-500 $100]",
    "[Snow 2025-26 0-500 $400]",
  )
  expect_sketch_refused(above_lane(line), stretch_in_name, column: 18)
}

test "a second stretch is refused in a bracket that has no amount" with scenarios {
  line = "[Potholes 0-50 $900]   [Potholes 250-280 300-500]"
  input = "{line}\nENTRANCE-------------200---------------------------500...(Ames)\n"
  expect_sketch_refused(input, stretch_in_name, column: 24)
}

test "one bill covers two separate stretches, each in its own bracket" with scenarios {
  sketch = """
    [Potholes 0-100]   [Potholes 300-500 $900]
    ENTRANCE--------200--------------------------------------------500...(Ames)
                     :
                  (Brook)

    """
  with_tool(() => {
    write_file("lane.txt", sketch)
    expect run_command("lane.txt") == CommandResult { stdout: report("separate-stretches.out") }
  })
}

test "a repair's name may have digits and hyphens; homes and notes have no limit" with scenarios {
  sketch = """
    "2025-26, about $1,000"
                        [Snow 2025/26 0-500 $400]
                        [Route 9 3/4-inch re-gravel 100-300 $600.01]
    ENTRANCE--------200--------------------------------------------500...(Ames)
                     :
                  (Lots 3-5)

    """
  stdout = """
    Statement for Lots 3-5
    ======================
    Your driveway meets the road at 200. Your way out is drawn with #.

    "2025-26, about $1,000"
                        [Snow 2025/26 0-500 $400]
                        [Route 9 3/4-inch re-gravel 100-300 $600.01]
    ENTRANCE########200--------------------------------------------500...(Ames)
                     #
                  *Lots 3-5*

    Snow 2025/26, a bill of $400.00: you pay $80.00
      From   To  Length     Cost  Homes  Your share
         0  200     200  $160.00      2      $80.00

    Route 9 3/4-inch re-gravel, a bill of $600.01: you pay $150.01
      From   To  Length     Cost  Homes  Your share
       100  200     100  $300.01      2     $150.01

    You owe $230.01 in all.

    """
  with_tool(() => {
    expect run_command(`- --home "lots 3-5"`, input: sketch) == CommandResult { stdout }
  })
}

const road_to_diaz = `ENTRANCE--200-------------------------------------600..(Diaz)`

test "a bracket beside a home on another branch is refused, and is pointed at" with scenarios {
  sketch: List<Str> = [
    road_to_diaz,
    each(
      `           |           [Culvert 300-400 $500]`,
      `           |           [Gravel 0-600 $900]`,
    ),
    each(
      `           +------400..........................(Chen)`,
      `           +------400..(Chen)`,
      `           +------700--------------------------(Chen)`,
    ),
  ]
  expect_sketch_refused(sketch.join("\n"), near_chen, line: 2, column: 24)
}

test "a bracket that's a space from a name on another branch is refused" with scenarios {
  sketch: List<Str> = [
    road_to_diaz,
    `           |             [Gravel 0-600 $900] (Chen)`,
    `           |                                 :`,
    `           |                                 :`,
    `           +--------------------------------700`,
  ]
  expect_sketch_refused(sketch.join("\n"), near_chen, line: 2, column: 26)
}

test "a bracket stacked on one beside another branch's home is refused" with scenarios {
  sketch: List<Str> = [
    road_to_diaz,
    `           |           [Culvert 300-400 $500]`,
    `           |           [Ditch 200-300 $90]`,
    each(`           +------400..........................(Chen)`, `           +------400..(Chen)`),
  ]
  expect_sketch_refused(sketch.join("\n"), near_chen, line: 2, column: 24)
}

test "a bracket that's a line away from a home on another branch is charged" with scenarios {
  sketch = """
    ENTRANCE--200-------------------------------------600..(Diaz)
               |           [Culvert 300-400 $500]
               |
               +------400..........................(Chen)

    """
  stdout = """
    Statement for Diaz
    ==================
    Your driveway meets the road at 600. Your way out is drawn with #.

    ENTRANCE##200#####################################600##*Diaz*
               |           [Culvert 300-400 $500]
               |
               +------400..........................(Chen)

    Culvert, a bill of $500.00: you pay $500.00
      From   To  Length     Cost  Homes  Your share
       300  400     100  $500.00      1     $500.00

    You owe $500.00 in all.

    """
  with_tool(() => {
    expect run_command("- --home Diaz", input: sketch) == CommandResult { stdout }
  })
}

test "no home past a fork is on another branch from work that ends there" with scenarios {
  sketch = """
    ENTRANCE--------------------------------200------600..(Diaz)
       [Gravel 0-200 $300]                   |
    (Chen)...........................400-----+

    """
  stdout = """
    Statement for Chen
    ==================
    Your driveway meets the road at 400. Your way out is drawn with #.

    ENTRANCE################################200------600..(Diaz)
       [Gravel 0-200 $300]                   #
    *Chen*###########################400######

    Gravel, a bill of $300.00: you pay $150.00
      From   To  Length     Cost  Homes  Your share
         0  200     200  $300.00      2     $150.00

    You owe $150.00 in all.

    """
  with_tool(() => {
    expect run_command("- --home Chen", input: sketch) == CommandResult { stdout }
  })
}

test "a bracket may be beside the name of a home on the way in, or along the work" with scenarios {
  sketch = """
            (Ames)
              :  [Gravel 0-500 $1,000]
    ENTRANCE-200----------------------------500---------------------------800..(Diaz)
                                             :  [Ditch 600-800 $90]
                                          (Brook)

    """
  stdout = """
    Statement for Brook
    ===================
    Your driveway meets the road at 500. Your way out is drawn with #.

            (Ames)
              :  [Gravel 0-500 $1,000]
    ENTRANCE#200############################500---------------------------800..(Diaz)
                                             #  [Ditch 600-800 $90]
                                          *Brook*

    Gravel, a bill of $1,000.00: you pay $433.33
      From   To  Length     Cost  Homes  Your share
         0  200     200  $400.00      3     $133.33
       200  500     300  $600.00      2     $300.00

    Ditch, a bill of $90.00: not on your way out

    You owe $433.33 in all.

    """
  with_tool(() => {
    expect run_command("- --home Brook", input: sketch) == CommandResult { stdout }
  })
}

test "a sketch that's missing, empty or not text is refused, and --help shows one" with scenarios {
  with_tool(() => {
    write_file("photo", [u8(0xff), 0xd8])
    expect run_command("photo") == CommandResult {
      exit_code: 1,
      stderr: "road-costs: the sketch has to be saved as plain text, in UTF-8\n",
    }

    expect run_command("-", input: "") == CommandResult {
      exit_code: 1,
      stderr: "road-costs: write ENTRANCE where the road meets the public road\n",
    }

    expect run_command("x")
      == CommandResult { exit_code: 2, stderr: "road-costs: \"x\": no such file or folder\n" }
    expect run_command("").exit_code == 2
    expect run_command("--help").stdout.contains("ENTRANCE-----200")
  })
}

test "a reader that goes away ends the tool with 141" with scenarios {
  with_tool(() => {
    process = start_command(each("lane.txt", "--help"))
    process.close_output()
    expect process.wait_for_exit(1m) == 141
  })
}

const alder_payments: [u8] = embed "../examples/alder-lane-payments.txt"
const alder_payments_report: [u8] = embed "../examples/alder-lane-payments.out"

test "the example with payments, when either file is standard input" with scenarios {
  with_tool(() => {
    write_file("paid.txt", alder_payments)
    expected = CommandResult { stdout: alder_payments_report.utf8_lossy() }
    expect run_command("lane.txt --payments paid.txt") == expected
    expect run_command("- --payments paid.txt", input: alder_lane.utf8_lossy()) == expected
    expect run_command("--payments - lane.txt", input: alder_payments.utf8_lossy()) == expected
  })
}

// Returns the report on lane.txt, with what payments add to it. `additions` has the end of the
// summary and then of each statement, with two blank lines between them.
fn report_with(additions: Str) -> CommandResult {
  endings = additions.split_text("\n\n\n")
  var parts = List<Text>()
  for at, part in run_command("lane.txt").stdout.split_text("\n\n\n") {
    kept = if at == 0 { "{part}\n\n" } else { Text(part.cut_text("You owe").0) }
    parts.push(kept + endings[at])
  }

  CommandResult { stdout: parts.join("\n\n\n") }
}

const short_lane = """
          [Ditch 0-100 $100.01]       [Plowing 0-300 $900]
  ENTRANCE-----------------------100-----------------------------300...(Diaz)
                                  :                               :
                                (Ames)                          (Cole)

  """

test "with no payments, the first of the largest shares pays each bill" with scenarios {
  input = ""
  with_tool(() => {
    write_file("lane.txt", short_lane)
    expect run_command("lane.txt --payments -", input: input)
      == report_with(report("nothing-paid.added"))
  })
}

test "once all is paid, nothing is left to pay" with scenarios {
  input = """
    "Winter"

    (diaz)   paid $450 for [PLOWING]
    (diaz)   paid $450 for [PLOWING]
      (Ames) paid $100.01 for [ditch]
    (COLE) paid $433.34 to (Diaz) "check 7, for (Diaz) $1"
    (Ames) paid $33.33 to (Diaz)
    """
  with_tool(() => {
    write_file("lane.txt", short_lane)
    expect run_command("lane.txt --payments -", input: input)
      == report_with(report("all-paid.added"))
  })
}

test "homes get back what they overpaid, or paid for others' repairs" with scenarios {
  input = """
    (Ames) paid $1,250 for [Culvert]
    (Chen) paid $4,400 for [Gravel]
    (Brook) paid $1,000 to (Chen)

    """
  with_tool(() => {
    expect run_command("lane.txt --payments -", input: input)
      == report_with(report("overpaid.added"))
  })
}

test "--home prints one statement with its payments" with scenarios {
  input = """
    (Ames) paid $160 to (Brook)
    (Chen) paid $860 to (Brook)
    (Diaz) paid $1,000 for [Gravel]

    """
  ending = """
    Your share is $760.00 in all.
      (Ames) paid $160.00 to (Brook)
      (Chen) paid $860.00 to (Brook)
    You still owe $1,780.00.
      (Brook) pays $1,780.00 to (Diaz)

    """
  with_tool(() => {
    before = run_command("lane.txt --home Brook").stdout
    expect run_command("lane.txt --payments - --home Brook", input: input)
      == CommandResult { stdout: before.replace("You owe $760.00 in all.\n", ending) }
  })
}

fn expect_payments_refused(payments: [Str], message: Str) {
  with_tool(() => {
    write_file("paid.txt", payments.map(line => "{line}\n").join(""))
    expected = CommandResult { exit_code: 1, stderr: "road-costs: {message}\n" }
    expect run_command("lane.txt --payments paid.txt") == expected
    expect run_command("lane.txt --payments paid.txt --home Ames") == expected
  })
}

test "a payment that takes a repair above its bill is refused" with scenarios {
  expect_payments_refused(
    [
      `"Culvert"`,
      `(Evans) paid $1,000 for [Culvert]`,
      "",
      `(Chen) paid $250.01 for [culvert]`,
      `(Fox) paid $5 to (Chen)`,
    ],
    "payments line 4: this takes the payments for [Culvert] above its bill of $1,250.00; "
      + "only $250.00 is left to pay",
  )
}

test "a second payment on a line isn't taken for part of a note" with scenarios {
  expect_payments_refused(
    [
      `(Ames) paid $160 to (Diaz)`,
      `(Brook) paid $760 to (Diaz) "May" (Chen) paid $860 to (Diaz) "June"`,
    ],
    "payments line 2: write one payment to a line, like (Ames) paid $160 to (Diaz) "
      + "or (Diaz) paid $4,400.00 for [Gravel] \"a note\"",
  )
}

test "a payment to a home that isn't in the sketch is refused" with scenarios {
  expect_payments_refused(
    [`(Diaz) paid $4,400 for [Gravel]`, `(Ames) paid $160 to (Diaz)`, `(Chen) paid $860 to (Dias)`],
    "payments line 3: the sketch has no home called (Dias)",
  )
}

test "a refused sketch is reported before its payments are read" with scenarios {
  with_tool(() => {
    write_file("bad.txt", "?")
    expect run_command("- --payments {each("bad.txt", "missing")}", input: "") == CommandResult {
      exit_code: 1,
      stderr: "road-costs: write ENTRANCE where the road meets the public road\n",
    }
  })
}

test "payments that can't be read exit with 2" with scenarios {
  with_tool(() => {
    expect run_command("lane.txt --payments x")
      == CommandResult { exit_code: 2, stderr: "road-costs: \"x\": no such file or folder\n" }
    expect run_command("- --payments -", input: alder_lane.utf8_lossy()) == CommandResult {
      exit_code: 2,
      stderr: "road-costs: the sketch and the payments can't both come from standard input\n",
    }
  })
}

test "a second file of payments is refused, and doesn't replace the first" with scenarios {
  with_tool(() => {
    write_file("paid.txt", alder_payments)
    expect run_command("lane.txt --payments paid.txt --payments -", input: "") == CommandResult {
      exit_code: 2,
      stderr: "road-costs: --payments was given twice (see --help)\n",
    }
  })
}

test "a home is excused from the plowing, and still pays for gravel" with scenarios {
  sketch = """
    [Gravel 0-500 $1,000]
    [Snow 0-500 $600 except (Ames)]
    ENTRANCE------200------------350-----------500...(Chen)
                   :              :
                 (Ames)        (Brook)

    """
  with_tool(() => {
    write_file("road.txt", sketch)
    expect run_command("road.txt") == CommandResult { stdout: report("excused-from-plowing.out") }
  })
}

test "homes are excused from a bill that covers two branches" with scenarios {
  sketch = """
                              [Snow 0-900 $1,100.03 except (lot 7) (AMES)]
    ENTRANCE----200------500----------------------------------------------------900...(Diaz)
                 :        |
              (Ames)      | [Snow 500-700]
                          |
                (Chen)...700...(Lot 7)
                          :
                       (Evans)

    """
  with_tool(() => {
    write_file("road.txt", sketch)
    expect run_command("road.txt")
      == CommandResult { stdout: report("excused-on-two-branches.out") }
  })
}

test "an excused home gets back what it paid the contractor" with scenarios {
  sketch = """
    [Ditch 0-200 $90]
    [Snow 0-500 $600.01 except (Ames)]
    ENTRANCE------200--------------------------500...(Chen)
                   :                            :
                (Brook)                       (Ames)

    """
  payments = """
    (Ames) paid $200 for [Snow] "deposit"
    (Brook) paid $90 for [Ditch]

    """
  with_tool(() => {
    write_file("road.txt", sketch)
    write_file("paid.txt", payments)
    expect run_command("road.txt --payments paid.txt")
      == CommandResult { stdout: report("excused-and-repaid.out") }
  })
}

test "a home is told that it's excused, even from work that isn't on its way out" with scenarios {
  sketch = """
                      [Snow 200-500 $300 except (Ames)  (ames)]
    ENTRANCE------200--------------------------------------------500...(Brook)
                   :
                 (Ames)

    """
  stdout = """
    Statement for Ames
    ==================
    Your driveway meets the road at 200. Your way out is drawn with #.

                      [Snow 200-500 $300 except (Ames)  (ames)]
    ENTRANCE######200--------------------------------------------500...(Brook)
                   #
                 *Ames*

    Snow, a bill of $300.00: you are excused

    You owe $0.00 in all.

    """
  with_tool(() => {
    write_file("road.txt", sketch)
    expect run_command("road.txt --home Ames") == CommandResult { stdout }
  })
}

test "excusing a home that isn't in the sketch is refused" with scenarios {
  sketch = above_lane("[Snow 0-500 $600 except (Ames) (Amos)]")
  expect_sketch_refused(sketch, "the sketch has no home called (Amos)")
}

test "except is refused with no home after it, or with anything else" with scenarios {
  sketch = above_lane(each("[Snow 0-500 $600 except]", "[Snow 0-500 $600 except (Ames) $50]"))
  expect_sketch_refused(
    sketch,
    "write one or more homes after except, and nothing else: except (Ames) (Chen)",
  )
}

test "except is refused in a repair's name, or with no amount before it" with scenarios {
  sketch = above_lane(each("[Snow except (Ames) 0-500 $600]", "[Snow 0-500 except (Ames)]"))
  expect_sketch_refused(sketch, misplaced_except)
}

test "a bracket between two branches is refused, whatever their distances there" with scenarios {
  sketch = [
    `ENTRANCE--500----------------------------------------900...(Diaz)`,
    `           |     [Culvert 700-800 $500]`,
    `           +-----------------------------600---------900...(Chen)`,
  ]
  expect_sketch_refused(sketch.join("\n"), two_branches, line: 2, column: 18)
}

test "a bracket beside another branch's marker is refused, far short of the work" with scenarios {
  sketch = [
    `ENTRANCE--500----------------------------------------900...(Diaz)`,
    `           |  [Culvert 700-800 $500]`,
    `           +--550`,
    `               |`,
    `              600-----900...(Chen)`,
  ]
  expect_sketch_refused(sketch.join("\n"), two_branches, line: 2, column: 15)
}

test "a bracket is refused if it would lead one in its stack to another branch" with scenarios {
  sketch = [
    `ENTRANCE--200---------------------------600..(Diaz)`,
    `           | [Gravel 650-700 $100]`,
    `           |   [Culvert 300-400 $500]`,
    `           |`,
    `          700..(Chen)`,
  ]
  expect_sketch_refused(sketch.join("\n"), two_branches, line: 2, column: 14)
}

test "a payment in quotes is refused, and isn't taken for a note" with scenarios {
  expect_payments_refused(
    [`"May"`, `(Ames) paid $160 to (Diaz)`, `"(Diaz) paid $4,400.00 for [Gravel]"`],
    "payments line 3: this payment is in quotes, like a note; take the quotes off",
  )
}

test "except is refused before the distances, however it's written" with scenarios {
  words = each("Except (Ames)", "except Ames", "except(Ames)", "(except Ames)", "(Except Ames)")
  sketch = above_lane("[Snow {words} 0-500 $600]")
  expect_sketch_refused(sketch, misplaced_except)
}

test "a space in a bracket's first distance is refused" with scenarios {
  sketch = [
    "[Culvert {each("1, 050", "1 050", "1, 150")}-1,200 $900]",
    `ENTRANCE---1,000-------1,200..(Brook)`,
    `             :`,
    `           (Ames)`,
  ]
  expect_sketch_refused(
    sketch.join("\n"),
    "look for a space in this bracket's first distance; a repair's name can't end in a digit and "
      + "a comma, and its first distance can't start with 0 and another digit",
  )
}

test "a name, a note or a bracket that only resembles a refused one is accepted" with scenarios {
  sketch = """
    "Plowed all winter, except in thaws"

    ENTRANCE----------------------------500-----------------------------900...(Diaz)
      [Exceptional washout 0.5-500 $300] |
                                         |       [Culvert 1 700-800 $500]
                                         +----600---------------------------900...(Chen)

    """
  payments = """
    "(Chen) paid late last year"
    "Bounced: (Chen) paid $150 to (Diaz)"
    (Diaz) paid $300 for [Exceptional washout] "(Diaz) paid $300 by check"

    """
  with_tool(() => {
    write_file("road.txt", sketch)
    write_file("paid.txt", payments)
    expect run_command("road.txt --payments paid.txt")
      == CommandResult { stdout: report("look-alikes.out") }
  })
}

test "a marker that decreases is refused on a branch with no home" with scenarios {
  input = """
    [Gravel 0-500 $600]
    ENTRANCE------200-----------500...(Brook)
                   |
                  150

    """
  message = "marker 150 comes after 200, but distances can't decrease away from the entrance"
  expect_sketch_refused(input, message, line: 4, column: 15)
}

test "a later bracket's missing amount is reported before a space in a distance" with scenarios {
  sketch = above_lane("[Culvert 1, 150-200 $900]   [Ditch 200-500]")
  expect_sketch_refused(sketch, "Ditch needs an amount, such as $1,200.00", column: 29)
}

test "a misplaced except and its homes are reported before backward distances" with scenarios {
  sketch = above_lane("[Snow except (Ames) 500-0 $600]")
  expect_sketch_refused(sketch, misplaced_except)
}

test "backward distances are reported before the word except in a name" with scenarios {
  sketch = above_lane("[Snow Except Ames 500-0 $600]")
  expect_sketch_refused(sketch, "a repair runs from a smaller distance to a larger one")
}

test "a refused payment is reported before an unknown name after --home" with scenarios {
  with_tool(() => {
    write_file("paid.txt", "(Ames) paid $120 to (Brook)\n(Brook) paid $5.5 for [Gravel]\n")
    expect run_command(
      "- --home Chen --payments paid.txt",
      input: above_lane("[Gravel 0-500 $600]"),
    )
      == CommandResult {
        exit_code: 1,
        stderr: "road-costs: payments line 2: can't read $5.5 as an amount, such as $1,200 or $85.50\n",
      }
  })
}

test "a sketch may have a byte-order mark, CR LF, and a road that runs west" with scenarios {
  rows = [
    `                  [Oil 0-0.1 $1.01]`,
    `(Zoë)...0.1---0.1--------------------ENTRANCE...(Gate)`,
    `        /      :`,
    `       /     (Bo)`,
    `     0.3...(Lot [7])`,
  ]
  stdout = """
    Statement for Lot [7]
    =====================
    Your driveway meets the road at 0.3. Your way out is drawn with #.

                      [Oil 0-0.1 $1.01]
    (Zoë)...0.1###0.1####################ENTRANCE...(Gate)
            #      :
           #     (Bo)
         0.3###*Lot [7]*

    Oil, a bill of $1.01: you pay $0.33
      From   To  Length   Cost  Homes  Your share
         0  0.1     0.1  $1.01      3       $0.33

    You owe $0.33 in all.

    """
  with_tool(() => {
    expect run_command(`- --home "LOT [7]"`, input: "\u{feff}{rows.join("\r\n")}\r\n")
      == CommandResult { stdout }
  })
}

test "without --payments, the last of two names after --home is used" with scenarios {
  sketch = """
    [Snow 0-300 $100 except (lot [7])]
    ENTRANCE------100------200------300...(Cole)
                   :        :        :
                 (Ames) (Lot [7])  (Diaz)

    """
  stdout = """
    Statement for Diaz
    ==================
    Your driveway meets the road at 300. Your way out is drawn with #.

    [Snow 0-300 $100 except (lot [7])]
    ENTRANCE######100######200######300...(Cole)
                   :        :        #
                 (Ames) (Lot [7])  *Diaz*

    Snow, a bill of $100.00: you pay $44.44
      From   To  Length    Cost  Homes  Your share
         0  100     100  $33.34      3      $11.11
       100  200     100  $33.33      2      $16.66
       200  300     100  $33.33      2      $16.67

    You owe $44.44 in all.

    """
  with_tool(() => {
    expect run_command("- --home Ames --home Diaz", input: sketch) == CommandResult { stdout }
  })
}

test "payments are counted when there are no repairs, even one of $0" with scenarios {
  sketch = """
    ENTRANCE---200---500...(Brook)
                :
              (Ames)

    """
  payments = """
    (Ames) paid $25 to (Brook) "toward next year"
    (Brook) paid $0 to (Ames)

    """
  with_tool(() => {
    write_file("road.txt", sketch)
    write_file("paid.txt", payments)
    expect run_command("road.txt --payments paid.txt")
      == CommandResult { stdout: report("no-repairs.out") }
  })
}
