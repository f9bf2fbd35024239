import ./helpers { accounts_for, problem_text, totals }
import ./numbers { distance_text }

// Writes a bracket beside each branch of a fork. Returns what Ames, Chen and Diaz owe for each
// bill, or else the problem.
fn billed(main: Str, side: Str) -> Text {
  rows = [
    "                   {main}",
    `ENTRANCE--100--300------500--600`,
    `           :    |        :`,
    `        (Ames)  |      (Diaz)`,
    `                |`,
    "                | {side}",
    `               400..(Chen)`,
  ]
  accounts = accounts_for(rows) catch e { return problem_text(e) }
  accounts.bills.map(bill => "{bill.repair.name} {bill.owed}").join("; ")
}

test "bills with different names are divided separately, even on the same road" {
  expect billed("[Gravel 0-500 $1,500]", "[Ditch 200-400 $80]")
    == "Gravel [100.00, 400.00, 1000.00]; Ditch [0.00, 60.00, 20.00]"
}

test "brackets with the same name are one bill, and either can have the amount" {
  expect billed("[Gravel 100-500 $500]", "[gravel 300-400]") == "Gravel [0.00, 200.00, 300.00]"
  expect billed("[Gravel 100-500]", "[Gravel 300-400 $500]") == "Gravel [0.00, 200.00, 300.00]"
}

test "a sketch needn't have any repairs" { expect billed("", "") == "" }

test "a bill has just one amount" {
  expect billed("[Gravel 0-500]", "")
    == "line 1, column 20: Gravel needs an amount, such as $1,200.00"
  expect billed("[Gravel 0-500 $5]", "[Gravel 300-400 $5]")
    .starts_with("line 6, column 19: Gravel already has an amount, at line 1, column 20;")
}

test "a bill can't count the same road twice" {
  expect billed("[Gravel 0-500 $5]", "[Gravel 299-400]")
    == "line 6, column 19: some of this road is already in the bracket for Gravel at line 1, column 20"
}

test "work past the last driveway is refused" {
  expect billed("[Gravel 0-550 $5]", "")
    == "line 1, column 20: no home's way out crosses 500-550, so nobody can be charged for that part of Gravel"
}

test "a home is excused from all of a bill's brackets, and from no other bill" {
  expect billed("[Snow 0-500]", "[snow 300-400 $600 except ( AMES )]")
    == "Snow [0.00, 250.00, 350.00]"
  expect billed("[Gravel 0-500 $1,500]", "[Ditch 0-400 $80 except (Diaz)]")
    == "Gravel [100.00, 400.00, 1000.00]; Ditch [10.00, 70.00, 0.00]"
}

test "work that only excused homes lie beyond is refused, in whichever bracket it is" {
  expect billed("[Snow 0-500]", "[Snow 300-400 $5 except (Diaz)]")
    == "line 1, column 20: no home's way out crosses 300-500, so nobody can be charged for that part of Snow; "
      + "every home beyond it is excused, and so doesn't count"
  expect billed("[Snow 0-550]", "[Snow 300-400 $5 except (Ames)]")
    == "line 1, column 20: no home's way out crosses 500-550, so nobody can be charged for that part of Snow"
}

test "bills that are too large to add up are refused" {
  expect billed("[A 0-500 $92,233,720,368,547,758.07]", "[B 0-400 $0.01]")
    == "line 6, column 19: with this one, the bills are too large to add up"
}

test "a space is suspected just after a digit and a comma, or before a 0 and another digit" {
  (name, ends_in_digit_and_comma) = each(
    ("A 1,", true),
    ("9,", true),
    ("A1,050,", true),
    ("A", false),
    ("A 1", false),
    ("A,", false),
    (",", false),
    ("A 1 ,", false),
    ("A 1.", false),
    ("A 1, B", false),
  )
  from = each("0", "0.05", "10", "100", "00", "05", "050.5")
  answer = billed("", "[{name} {from}-{each("400", "0400")} $5{each("", " except (Diaz)")}]")
  if ends_in_digit_and_comma or from is "00" | "05" | "050.5" {
    expect answer.starts_with("line 6, column 19: look for a space")
  } else {
    expect answer.starts_with("{name} [")
  }
}

test "a bracket that's refused for anything else keeps that message, even with such a space" {
  (rest, message) = each(
    ("0-100, 300-400 $5", "a repair's name can't hold a $"),
    ("1, 400-300 $5", "a repair runs from a smaller distance"),
    ("1, 050-400 $5 except (Fox)", "the sketch has no home called (Fox)"),
    ("1, 050-200 $5", "this bracket says 50-200"),
    ("1 050-401 $5", "this repair runs to 401"),
    ("1 050-400", "A 1 needs an amount"),
    ("1, 050-400 $5 except (Chen)", "no home's way out crosses 300-400"),
  )
  expect billed("", "[A {rest}]").starts_with("line 6, column 19: {message}")
}

test "a marker may start with 0 and another digit" {
  expect totals(accounts_for(["[A 0-50 $5]", "ENTRANCE---------050..(Ames)"])) == "Ames 5.00"
}

type Part = nothing | word | stretch | amount

// Tries every order of up to four parts. No two of the stretches touch, so each is one piece.
test "every stretch and amount in a bracket is charged, or the sketch is refused" {
  parts = [each(Part.all), each(Part.all), each(Part.all), each(Part.all)].filter(
    part => part is not :nothing
  )
  separator = each(" ", ", ", ",", "/")
  var texts = List<Text>(), stretches = List<Text>(), dollars = 0
  for at, part in parts {
    start = 200 * at
    if part is :word { texts.push("Potholes") }
    if part is :stretch {
      texts.push("{start}-{start + 100}")
      stretches.push("{start}-{start + 100}")
    }

    if part is :amount {
      texts.push("${start + 1}")
      dollars += start + 1
    }
  }

  sketch = "         [{texts.join(separator)}]\nENTRANCE----------900..(Ames)"
  accounts = read_accounts(sketch) catch _ {
    // Refusing everything won't do: a name, a stretch and an amount make a sound bracket.
    expect separator != " " or parts != [:word, :stretch, :amount]
    return
  }

  charged = accounts.bills.flat_map(bill => bill.pieces.map(piece => piece.stretch))
  expect charged.map(it => "{distance_text(it.from)}-{distance_text(it.to)}") == stretches
  expect accounts.owed_by(0) == Usd.units(100 * dollars)
}

test "a cent that two branches tie for goes to the first home, whichever side it's drawn on" {
  (west, east) = each(("Ames", "Bell"), ("Bell", "Ames"))
  expect totals(accounts_for([
    `        [A 0-100]         [A 0-100 $100.01]`,
    "({west})..100------ENTRANCE-----------------100..({east})",
  ])) == "Ames 50.01, Bell 50.00"
}

test "in a tie between branches, a nearer driveway comes before an earlier name" {
  (west, east) = each(("(Ames)..300", "200..(Bell)"), ("(Bell)..200", "300..(Ames)"))
  expect totals(accounts_for([
    `        [A 0-100]         [A 0-100 $100.01]`,
    "{west}------ENTRANCE-----------------{east}",
  ])) == "Bell 50.01, Ames 50.00"
}

test "any home can be excused, and is matched as in payments" {
  (drawn, written) = each(
    ("Lot [7]", "lot [7]"),
    ("Lot 1-2", " LOT 1-2 "),
    (`$5 "Zoë"`, "$5 \"ZOE\u{308}\""),
    ("Mary  Ann", "Mary\u{a0} Ann"),
  )
  expect totals(accounts_for([
    "         [Snow 0-100 $50 except ({written})]",
    "ENTRANCE-----------------------------------------100--200..({drawn})",
    `                                                  :`,
    `                                               (Ames)`,
  ])) == "Ames 50.00, {drawn} 0.00"
}

test "the slips that a sketch can't settle are read as README.md says" {
  expect totals(accounts_for([
    `[Culvert 1 150-1,200 $900]`,
    `ENTRANCE---1,000-------1,200..(Brook)`,
    `             :`,
    `           (Ames)`,
  ])) == "Ames 364.29, Brook 535.71"
  expect totals(accounts_for([
    `    ENTRANCE`,
    `          | [Gravel 0-0.5 $1,000]`,
    `(Ames)....2`,
    `          |`,
    `(Brook)...5`,
  ])) == "Ames 500.00, Brook 500.00"
  expect totals(accounts_for([
    `ENTRANCE------------------------500----900..(Diaz)`,
    `         [Chen spur 0-200 $600] |`,
    `                               700..(Chen)`,
  ])) == "Chen 300.00, Diaz 300.00"
}
