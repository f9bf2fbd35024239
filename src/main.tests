// These tests run the real main on a simulated machine.
import server/scenarios { CommandResult, run_command, start_command, write_file }

const alder_lane: [u8] = embed "../examples/alder-lane.txt"
const alder_lane_report: [u8] = embed "../examples/alder-lane.out"

fn with_tool(scene: fn()) {
  scenarios.run(main, autostart: false, () => {
    write_file("lane.txt", alder_lane)
    scene()
  })
}

test "the example, from a file and from standard input" with scenarios {
  with_tool(() => {
    expected = CommandResult { stdout: alder_lane_report.utf8_lossy() }
    expect run_command("lane.txt") == expected
    expect run_command("-", input: alder_lane.utf8_lossy()) == expected
  })
}

test "--home prints one statement, whatever the case of the name" with scenarios {
  with_tool(() => {
    statements = alder_lane_report.utf8_lossy().split_text("\n\n\n").map(part => "{part}\n")
    expect statements[3].starts_with("Statement for Chen")
    expect run_command("lane.txt --home chen") == CommandResult { stdout: statements[3] }
    expect run_command("lane.txt --home Cheng") == CommandResult {
      exit_code: 2,
      stderr: "road-costs: no home is called Cheng; there's Ames, Brook, Chen, Evans, Diaz\n",
    }
  })
}

test "a marker that decreases stops the calculation, and is pointed at" with scenarios {
  stderr = """
    road-costs: line 2, column 16: marker 90 comes after 100, but distances can't decrease away from the entrance
      ENTRANCE--100--90..(Ames)
                     ^

    """
  with_tool(() => {
    expect run_command("-", input: "[Gravel 0-50 $10]\nENTRANCE--100--90..(Ames)\n")
      == CommandResult { exit_code: 1, stderr }
  })
}

test "input that isn't a sketch" with scenarios {
  with_tool(() => {
    write_file("photo", [u8(0xff), 0xd8])
    expect run_command("photo") == CommandResult {
      exit_code: 1,
      stderr: "road-costs: the sketch has to be saved as plain text, in UTF-8\n",
    }

    expect run_command("-", input: "") == CommandResult {
      exit_code: 1,
      stderr: "road-costs: write ENTRANCE where the road meets the public road\n",
    }

    expect run_command("x")
      == CommandResult { exit_code: 2, stderr: "road-costs: \"x\": no such file or folder\n" }
    expect run_command("").exit_code == 2
    expect run_command("--help").stdout.contains("ENTRANCE-----200")
  })
}

test "a reader that goes away ends the tool with 141" with scenarios {
  with_tool(() => {
    process = start_command("lane.txt")
    process.close_output()
    expect process.wait_for_exit(1m) == 141
  })
}
