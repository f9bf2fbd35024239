// Excusing a home from a bill.
import server/scenarios { CommandResult, run_command, write_file }
import ../main { with_tool }
import ./helpers { above_lane, expect_sketch_refused, misplaced_except, report }

test "a home is excused from the plowing, and still pays for gravel" with scenarios {
  sketch = """
    [Gravel 0-500 $1,000]
    [Snow 0-500 $600 except (Ames)]
    ENTRANCE------200------------350-----------500...(Chen)
                   :              :
                 (Ames)        (Brook)

    """
  with_tool(() => {
    write_file("road.txt", sketch)
    expect run_command("road.txt") == CommandResult { stdout: report("excused-from-plowing.out") }
  })
}

test "homes are excused from a bill that covers two branches" with scenarios {
  sketch = """
                              [Snow 0-900 $1,100.03 except (lot 7) (AMES)]
    ENTRANCE----200------500----------------------------------------------------900...(Diaz)
                 :        |
              (Ames)      | [Snow 500-700]
                          |
                (Chen)...700...(Lot 7)
                          :
                       (Evans)

    """
  with_tool(() => {
    write_file("road.txt", sketch)
    expect run_command("road.txt")
      == CommandResult { stdout: report("excused-on-two-branches.out") }
  })
}

test "a home is told that it's excused, even from work that isn't on its way out" with scenarios {
  sketch = """
                      [Snow 200-500 $300 except (Ames)  (ames)]
    ENTRANCE------200--------------------------------------------500...(Brook)
                   :
                 (Ames)

    """
  stdout = """
    Statement for Ames
    ==================
    Your driveway meets the road at 200. Your way out is drawn with #.

                      [Snow 200-500 $300 except (Ames)  (ames)]
    ENTRANCE######200--------------------------------------------500...(Brook)
                   #
                 *Ames*

    Snow, a bill of $300.00: you are excused

    You owe $0.00 in all.

    """
  with_tool(() => {
    write_file("road.txt", sketch)
    expect run_command("road.txt --home Ames") == CommandResult { stdout }
  })
}

test "an excused home gets back what it paid the contractor" with scenarios {
  sketch = """
    [Ditch 0-200 $90]
    [Snow 0-500 $600.01 except (Ames)]
    ENTRANCE------200--------------------------500...(Chen)
                   :                            :
                (Brook)                       (Ames)

    """
  payments = """
    (Ames) paid $200 for [Snow] "deposit"
    (Brook) paid $90 for [Ditch]

    """
  with_tool(() => {
    write_file("road.txt", sketch)
    write_file("paid.txt", payments)
    expect run_command("road.txt --payments paid.txt")
      == CommandResult { stdout: report("excused-and-repaid.out") }
  })
}

test "excusing a home that isn't in the sketch is refused" with scenarios {
  sketch = above_lane("[Snow 0-500 $600 except (Ames) (Amos)]")
  expect_sketch_refused(sketch, "the sketch has no home called (Amos)")
}

test "except is refused with no home after it, or with anything else" with scenarios {
  sketch = above_lane(each("[Snow 0-500 $600 except]", "[Snow 0-500 $600 except (Ames) $50]"))
  expect_sketch_refused(
    sketch,
    "write one or more homes after except, and nothing else: except (Ames) (Chen)",
  )
}

test "except is refused in a repair's name, or with no amount before it" with scenarios {
  sketch = above_lane(each("[Snow except (Ames) 0-500 $600]", "[Snow 0-500 except (Ames)]"))
  expect_sketch_refused(sketch, misplaced_except)
}

test "except is refused before the distances, however it's written" with scenarios {
  words = each("Except (Ames)", "except Ames", "except(Ames)", "(except Ames)", "(Except Ames)")
  sketch = above_lane("[Snow {words} 0-500 $600]")
  expect_sketch_refused(sketch, misplaced_except)
}
