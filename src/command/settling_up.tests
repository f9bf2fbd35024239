// Payments, and what they add to the report.
import server/scenarios { CommandResult, run_command, write_file }
import ../main { with_tool }
import ../samples { ditch_and_plowing }
import ./helpers { report }

// Returns the report on lane.txt, with what payments add to it. `additions` has the end of the
// summary and then of each statement, with two blank lines between them, as a .added file does.
fn report_with(additions: Str) -> CommandResult {
  endings = additions.split_text("\n\n\n")
  var parts = List<Text>()
  for at, part in run_command("lane.txt").stdout.split_text("\n\n\n") {
    kept = if at == 0 { "{part}\n\n" } else { Text(part.cut_text("You owe").0) }
    parts.push(kept + endings[at])
  }

  CommandResult { stdout: parts.join("\n\n\n") }
}

test "with no payments, the first of the largest shares pays each bill" with scenarios {
  input = ""
  with_tool(() => {
    write_file("lane.txt", ditch_and_plowing)
    expect run_command("lane.txt --payments -", input: input)
      == report_with(report("nothing-paid.added"))
  })
}

test "once all is paid, nothing is left to pay" with scenarios {
  input = """
    "Winter"

    (diaz)   paid $450 for [PLOWING]
    (diaz)   paid $450 for [PLOWING]
      (Ames) paid $100.01 for [ditch]
    (COLE) paid $433.34 to (Diaz) "check 7, for (Diaz) $1"
    (Ames) paid $33.33 to (Diaz)
    """
  with_tool(() => {
    write_file("lane.txt", ditch_and_plowing)
    expect run_command("lane.txt --payments -", input: input)
      == report_with(report("all-paid.added"))
  })
}

test "homes get back what they overpaid, or paid for others' repairs" with scenarios {
  input = """
    (Ames) paid $1,250 for [Culvert]
    (Chen) paid $4,400 for [Gravel]
    (Brook) paid $1,000 to (Chen)

    """
  with_tool(() => {
    expect run_command("lane.txt --payments -", input: input)
      == report_with(report("overpaid.added"))
  })
}

test "payments are counted when there are no repairs, even one of $0" with scenarios {
  sketch = """
    ENTRANCE---200---500...(Brook)
                :
              (Ames)

    """
  payments = """
    (Ames) paid $25 to (Brook) "toward next year"
    (Brook) paid $0 to (Ames)

    """
  with_tool(() => {
    write_file("road.txt", sketch)
    write_file("paid.txt", payments)
    expect run_command("road.txt --payments paid.txt")
      == CommandResult { stdout: report("no-repairs.out") }
  })
}

test "--home prints one statement with its payments" with scenarios {
  input = """
    (Ames) paid $160 to (Brook)
    (Chen) paid $860 to (Brook)
    (Diaz) paid $1,000 for [Gravel]

    """
  ending = """
    Your share is $760.00 in all.
      (Ames) paid $160.00 to (Brook)
      (Chen) paid $860.00 to (Brook)
    You still owe $1,780.00.
      (Brook) pays $1,780.00 to (Diaz)

    """
  with_tool(() => {
    before = run_command("lane.txt --home Brook").stdout
    expect run_command("lane.txt --payments - --home Brook", input: input)
      == CommandResult { stdout: before.replace("You owe $760.00 in all.\n", ending) }
  })
}

fn expect_payments_refused(payments: [Str], message: Str) {
  with_tool(() => {
    write_file("paid.txt", payments.map(line => "{line}\n").join(""))
    expected = CommandResult { exit_code: 1, stderr: "road-costs: {message}\n" }
    expect run_command("lane.txt --payments paid.txt") == expected
    expect run_command("lane.txt --payments paid.txt --home Ames") == expected
  })
}

test "a payment that takes a repair above its bill is refused" with scenarios {
  expect_payments_refused(
    [
      `"Culvert"`,
      `(Evans) paid $1,000 for [Culvert]`,
      "",
      `(Chen) paid $250.01 for [culvert]`,
      `(Fox) paid $5 to (Chen)`,
    ],
    "payments line 4: this takes the payments for [Culvert] above its bill of $1,250.00; "
      + "only $250.00 is left to pay",
  )
}

test "a second payment on a line isn't taken for part of a note" with scenarios {
  expect_payments_refused(
    [
      `(Ames) paid $160 to (Diaz)`,
      `(Brook) paid $760 to (Diaz) "May" (Chen) paid $860 to (Diaz) "June"`,
    ],
    "payments line 2: write one payment to a line, like (Ames) paid $160 to (Diaz) "
      + "or (Diaz) paid $4,400.00 for [Gravel] \"a note\"",
  )
}

test "a payment to a home that isn't in the sketch is refused" with scenarios {
  expect_payments_refused(
    [`(Diaz) paid $4,400 for [Gravel]`, `(Ames) paid $160 to (Diaz)`, `(Chen) paid $860 to (Dias)`],
    "payments line 3: the sketch has no home called (Dias)",
  )
}

test "a payment in quotes is refused, and isn't taken for a note" with scenarios {
  expect_payments_refused(
    [`"May"`, `(Ames) paid $160 to (Diaz)`, `"(Diaz) paid $4,400.00 for [Gravel]"`],
    "payments line 3: this payment is in quotes, like a note; take the quotes off",
  )
}
