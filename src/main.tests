// Runs the real main on a simulated machine, to test its options, files and exit codes. The tests
// in command/ run it in the same way, on each of the rules for sketches and payments.
import server/scenarios { CommandResult, run_command, start_command, write_file }

const alder_lane: [u8] = embed "../examples/alder-lane.txt"
const alder_lane_report: [u8] = embed "../examples/alder-lane.out"
const alder_payments: [u8] = embed "../examples/alder-lane-payments.txt"
const alder_payments_report: [u8] = embed "../examples/alder-lane-payments.out"

// The machine starts with the example in lane.txt.
pub fn with_tool(scene: fn()) {
  scenarios.run(main, autostart: false, () => {
    write_file("lane.txt", alder_lane)
    scene()
  })
}

test "the example, from a file and from standard input" with scenarios {
  with_tool(() => {
    expected = CommandResult { stdout: alder_lane_report.utf8_lossy() }
    expect run_command("lane.txt") == expected
    expect run_command("-", input: alder_lane.utf8_lossy()) == expected
  })
}

test "the example with payments, when either file is standard input" with scenarios {
  with_tool(() => {
    write_file("paid.txt", alder_payments)
    expected = CommandResult { stdout: alder_payments_report.utf8_lossy() }
    expect run_command("lane.txt --payments paid.txt") == expected
    expect run_command("- --payments paid.txt", input: alder_lane.utf8_lossy()) == expected
    expect run_command("--payments - lane.txt", input: alder_payments.utf8_lossy()) == expected
  })
}

test "--home prints one statement, whatever the case of the name" with scenarios {
  with_tool(() => {
    statements = alder_lane_report.utf8_lossy().split_text("\n\n\n").map(part => "{part}\n")
    expect statements[3].starts_with("Statement for Chen")
    expect run_command("lane.txt --home chen") == CommandResult { stdout: statements[3] }
    expect run_command("lane.txt --home Cheng") == CommandResult {
      exit_code: 2,
      stderr: "road-costs: no home is called Cheng; there's Ames, Brook, Chen, Evans, Diaz\n",
    }
  })
}

test "without --payments, the last of two names after --home is used" with scenarios {
  sketch = """
    [Snow 0-300 $100 except (lot [7])]
    ENTRANCE------100------200------300...(Cole)
                   :        :        :
                 (Ames) (Lot [7])  (Diaz)

    """
  stdout = """
    Statement for Diaz
    ==================
    Your driveway meets the road at 300. Your way out is drawn with #.

    [Snow 0-300 $100 except (lot [7])]
    ENTRANCE######100######200######300...(Cole)
                   :        :        #
                 (Ames) (Lot [7])  *Diaz*

    Snow, a bill of $100.00: you pay $44.44
      From   To  Length    Cost  Homes  Your share
         0  100     100  $33.34      3      $11.11
       100  200     100  $33.33      2      $16.66
       200  300     100  $33.33      2      $16.67

    You owe $44.44 in all.

    """
  with_tool(() => {
    expect run_command("- --home Ames --home Diaz", input: sketch) == CommandResult { stdout }
  })
}

test "a sketch that's missing, empty or not text is refused, and --help shows one" with scenarios {
  with_tool(() => {
    write_file("photo", [u8(0xff), 0xd8])
    expect run_command("photo") == CommandResult {
      exit_code: 1,
      stderr: "road-costs: the sketch has to be saved as plain text, in UTF-8\n",
    }

    expect run_command("-", input: "") == CommandResult {
      exit_code: 1,
      stderr: "road-costs: write ENTRANCE where the road meets the public road\n",
    }

    expect run_command("x")
      == CommandResult { exit_code: 2, stderr: "road-costs: \"x\": no such file or folder\n" }
    expect run_command("").exit_code == 2
    expect run_command("--help").stdout.contains("ENTRANCE-----200")
  })
}

test "payments that can't be read exit with 2" with scenarios {
  with_tool(() => {
    expect run_command("lane.txt --payments x")
      == CommandResult { exit_code: 2, stderr: "road-costs: \"x\": no such file or folder\n" }
    expect run_command("- --payments -", input: alder_lane.utf8_lossy()) == CommandResult {
      exit_code: 2,
      stderr: "road-costs: the sketch and the payments can't both come from standard input\n",
    }
  })
}

test "a second file of payments is refused, and doesn't replace the first" with scenarios {
  with_tool(() => {
    write_file("paid.txt", alder_payments)
    expect run_command("lane.txt --payments paid.txt --payments -", input: "") == CommandResult {
      exit_code: 2,
      stderr: "road-costs: --payments was given twice (see --help)\n",
    }
  })
}

test "a reader that goes away ends the tool with 141" with scenarios {
  with_tool(() => {
    process = start_command(each("lane.txt", "--help"))
    process.close_output()
    expect process.wait_for_exit(1m) == 141
  })
}
