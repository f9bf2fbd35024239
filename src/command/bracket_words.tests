// A bracket's name and distances.
import server/scenarios { CommandResult, run_command, write_file }
import ../main { with_tool }
import ./helpers { above_lane, expect_sketch_refused, report }

const stretch_in_name =
  "a repair's name can't hold a $, or a digit, a hyphen and a digit in a row; "
    + "each stretch needs its own bracket with the same name, with the amount in just one"

test "a name that holds a stretch or an amount is refused, and is pointed at" with scenarios {
  line = " ".repeat(17) + each(
    "[Potholes 0-100, 300-500 $900]",
    "[Potholes 0-100 $200, 300-500 $700]",
    "[Gravel $300 0-500 $100]",
    "[Snow 2025-26 0-500 $400]",
  )
  expect_sketch_refused(above_lane(line), stretch_in_name, column: 18)
}

test "a second stretch is refused in a bracket that has no amount" with scenarios {
  line = "[Potholes 0-50 $900]   [Potholes 250-280 300-500]"
  input = "{line}\nENTRANCE-------------200---------------------------500...(Ames)\n"
  expect_sketch_refused(input, stretch_in_name, column: 24)
}

test "one bill covers two separate stretches, each in its own bracket" with scenarios {
  sketch = """
    [Potholes 0-100]   [Potholes 300-500 $900]
    ENTRANCE--------200--------------------------------------------500...(Ames)
                     :
                  (Brook)

    """
  with_tool(() => {
    write_file("lane.txt", sketch)
    expect run_command("lane.txt") == CommandResult { stdout: report("separate-stretches.out") }
  })
}

test "a repair's name may have digits and hyphens; homes and notes have no limit" with scenarios {
  sketch = """
    "2025-26, about $1,000"
                        [Snow 2025/26 0-500 $400]
                        [Route 9 3/4-inch re-gravel 100-300 $600.01]
    ENTRANCE--------200--------------------------------------------500...(Ames)
                     :
                  (Lots 3-5)

    """
  stdout = """
    Statement for Lots 3-5
    ======================
    Your driveway meets the road at 200. Your way out is drawn with #.

    "2025-26, about $1,000"
                        [Snow 2025/26 0-500 $400]
                        [Route 9 3/4-inch re-gravel 100-300 $600.01]
    ENTRANCE########200--------------------------------------------500...(Ames)
                     #
                  *Lots 3-5*

    Snow 2025/26, a bill of $400.00: you pay $80.00
      From   To  Length     Cost  Homes  Your share
         0  200     200  $160.00      2      $80.00

    Route 9 3/4-inch re-gravel, a bill of $600.01: you pay $150.01
      From   To  Length     Cost  Homes  Your share
       100  200     100  $300.01      2     $150.01

    You owe $230.01 in all.

    """
  with_tool(() => {
    expect run_command(`- --home "lots 3-5"`, input: sketch) == CommandResult { stdout }
  })
}

test "a space in a bracket's first distance is refused" with scenarios {
  sketch = [
    "[Culvert {each("1, 050", "1 050", "1, 150")}-1,200 $900]",
    `ENTRANCE---1,000-------1,200..(Brook)`,
    `             :`,
    `           (Ames)`,
  ]
  expect_sketch_refused(
    sketch.join("\n"),
    "look for a space in this bracket's first distance; a repair's name can't end in a digit and "
      + "a comma, and its first distance can't start with 0 and another digit",
  )
}

test "a name, a note or a bracket that only resembles a refused one is accepted" with scenarios {
  sketch = """
    "Plowed all winter, except in thaws"

    ENTRANCE----------------------------500-----------------------------900...(Diaz)
      [Exceptional washout 0.5-500 $300] |
                                         |       [Culvert 1 700-800 $500]
                                         +----600---------------------------900...(Chen)

    """
  payments = """
    "(Chen) paid late last year"
    "Bounced: (Chen) paid $150 to (Diaz)"
    (Diaz) paid $300 for [Exceptional washout] "(Diaz) paid $300 by check"

    """
  with_tool(() => {
    write_file("road.txt", sketch)
    write_file("paid.txt", payments)
    expect run_command("road.txt --payments paid.txt")
      == CommandResult { stdout: report("look-alikes.out") }
  })
}
