// Where a bracket may be drawn.
import server/scenarios { CommandResult, run_command }
import ../main { with_tool }
import ./helpers { expect_sketch_refused }

const two_branches =
  "this bracket is beside two branches; move it away from the one that it isn't for"

test "a bracket between two branches is refused, whatever their distances there" with scenarios {
  sketch = [
    `ENTRANCE--500----------------------------------------900...(Diaz)`,
    `           |     [Culvert 700-800 $500]`,
    `           +-----------------------------600---------900...(Chen)`,
  ]
  expect_sketch_refused(sketch.join("\n"), two_branches, line: 2, column: 18)
}

test "a bracket beside another branch's marker is refused, far short of the work" with scenarios {
  sketch = [
    `ENTRANCE--500----------------------------------------900...(Diaz)`,
    `           |  [Culvert 700-800 $500]`,
    `           +--550`,
    `               |`,
    `              600-----900...(Chen)`,
  ]
  expect_sketch_refused(sketch.join("\n"), two_branches, line: 2, column: 15)
}

test "a bracket is refused if it would lead one in its stack to another branch" with scenarios {
  sketch = [
    `ENTRANCE--200---------------------------600..(Diaz)`,
    `           | [Gravel 650-700 $100]`,
    `           |   [Culvert 300-400 $500]`,
    `           |`,
    `          700..(Chen)`,
  ]
  expect_sketch_refused(sketch.join("\n"), two_branches, line: 2, column: 14)
}

const near_chen =
  "this bracket is beside the driveway of (Chen), which isn't shared road; move it away"

const road_to_diaz = `ENTRANCE--200-------------------------------------600..(Diaz)`

test "a bracket beside a home on another branch is refused, and is pointed at" with scenarios {
  sketch: List<Str> = [
    road_to_diaz,
    each(
      `           |           [Culvert 300-400 $500]`,
      `           |           [Gravel 0-600 $900]`,
    ),
    each(
      `           +------400..........................(Chen)`,
      `           +------400..(Chen)`,
      `           +------700--------------------------(Chen)`,
    ),
  ]
  expect_sketch_refused(sketch.join("\n"), near_chen, line: 2, column: 24)
}

test "a bracket that's a space from a name on another branch is refused" with scenarios {
  sketch: List<Str> = [
    road_to_diaz,
    `           |             [Gravel 0-600 $900] (Chen)`,
    `           |                                 :`,
    `           |                                 :`,
    `           +--------------------------------700`,
  ]
  expect_sketch_refused(sketch.join("\n"), near_chen, line: 2, column: 26)
}

test "a bracket stacked on one beside another branch's home is refused" with scenarios {
  sketch: List<Str> = [
    road_to_diaz,
    `           |           [Culvert 300-400 $500]`,
    `           |           [Ditch 200-300 $90]`,
    each(`           +------400..........................(Chen)`, `           +------400..(Chen)`),
  ]
  expect_sketch_refused(sketch.join("\n"), near_chen, line: 2, column: 24)
}

test "a bracket that's a line away from a home on another branch is charged" with scenarios {
  sketch = """
    ENTRANCE--200-------------------------------------600..(Diaz)
               |           [Culvert 300-400 $500]
               |
               +------400..........................(Chen)

    """
  stdout = """
    Statement for Diaz
    ==================
    Your driveway meets the road at 600. Your way out is drawn with #.

    ENTRANCE##200#####################################600##*Diaz*
               |           [Culvert 300-400 $500]
               |
               +------400..........................(Chen)

    Culvert, a bill of $500.00: you pay $500.00
      From   To  Length     Cost  Homes  Your share
       300  400     100  $500.00      1     $500.00

    You owe $500.00 in all.

    """
  with_tool(() => {
    expect run_command("- --home Diaz", input: sketch) == CommandResult { stdout }
  })
}

test "no home past a fork is on another branch from work that ends there" with scenarios {
  sketch = """
    ENTRANCE--------------------------------200------600..(Diaz)
       [Gravel 0-200 $300]                   |
    (Chen)...........................400-----+

    """
  stdout = """
    Statement for Chen
    ==================
    Your driveway meets the road at 400. Your way out is drawn with #.

    ENTRANCE################################200------600..(Diaz)
       [Gravel 0-200 $300]                   #
    *Chen*###########################400######

    Gravel, a bill of $300.00: you pay $150.00
      From   To  Length     Cost  Homes  Your share
         0  200     200  $300.00      2     $150.00

    You owe $150.00 in all.

    """
  with_tool(() => {
    expect run_command("- --home Chen", input: sketch) == CommandResult { stdout }
  })
}

test "a bracket may be beside the name of a home on the way in, or along the work" with scenarios {
  sketch = """
            (Ames)
              :  [Gravel 0-500 $1,000]
    ENTRANCE-200----------------------------500---------------------------800..(Diaz)
                                             :  [Ditch 600-800 $90]
                                          (Brook)

    """
  stdout = """
    Statement for Brook
    ===================
    Your driveway meets the road at 500. Your way out is drawn with #.

            (Ames)
              :  [Gravel 0-500 $1,000]
    ENTRANCE#200############################500---------------------------800..(Diaz)
                                             #  [Ditch 600-800 $90]
                                          *Brook*

    Gravel, a bill of $1,000.00: you pay $433.33
      From   To  Length     Cost  Homes  Your share
         0  200     200  $400.00      3     $133.33
       200  500     300  $600.00      2     $300.00

    Ditch, a bill of $90.00: not on your way out

    You owe $433.33 in all.

    """
  with_tool(() => {
    expect run_command("- --home Brook", input: sketch) == CommandResult { stdout }
  })
}
