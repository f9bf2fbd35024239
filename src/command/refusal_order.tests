// Which problem is reported, when there's more than one.
import server/scenarios { CommandResult, run_command, write_file }
import ../main { with_tool }
import ./helpers { above_lane, expect_sketch_refused, misplaced_except }

test "a misplaced except and its homes are reported before backward distances" with scenarios {
  sketch = above_lane("[Snow except (Ames) 500-0 $600]")
  expect_sketch_refused(sketch, misplaced_except)
}

test "backward distances are reported before the word except in a name" with scenarios {
  sketch = above_lane("[Snow Except Ames 500-0 $600]")
  expect_sketch_refused(sketch, "a repair runs from a smaller distance to a larger one")
}

test "a later bracket's missing amount is reported before a space in a distance" with scenarios {
  sketch = above_lane("[Culvert 1, 150-200 $900]   [Ditch 200-500]")
  expect_sketch_refused(sketch, "Ditch needs an amount, such as $1,200.00", column: 29)
}

test "a refused sketch is reported before its payments are read" with scenarios {
  with_tool(() => {
    write_file("bad.txt", "?")
    expect run_command("- --payments {each("bad.txt", "missing")}", input: "") == CommandResult {
      exit_code: 1,
      stderr: "road-costs: write ENTRANCE where the road meets the public road\n",
    }
  })
}

test "a refused payment is reported before an unknown name after --home" with scenarios {
  stderr = "road-costs: payments line 2: can't read $5.5 as an amount, such as $1,200 or $85.50\n"
  with_tool(() => {
    write_file("road.txt", above_lane("[Gravel 0-500 $600]"))
    write_file("paid.txt", "(Ames) paid $120 to (Brook)\n(Brook) paid $5.5 for [Gravel]\n")
    expect run_command("road.txt --home Chen --payments paid.txt")
      == CommandResult { exit_code: 1, stderr }
  })
}
