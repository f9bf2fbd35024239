// Writes a bracket beside each branch of a fork. Returns what Ames, Chen and Diaz owe for each
// bill, or else the problem.
fn owed(main: Str, side: Str) -> Text {
  rows = [
    "                   {main}",
    `ENTRANCE--100--300------500--600`,
    `           :    |        :`,
    `        (Ames)  |      (Diaz)`,
    `                |`,
    "                | {side}",
    `               400..(Chen)`,
  ]
  accounts = read_accounts(rows.join("\n")) catch e { return "{e.at?.text() else ""}: {e.message}" }
  accounts.bills.map(bill => "{bill.repair.name} {bill.owed}").join("; ")
}

test "bills with different names are divided separately, even on the same road" {
  expect owed("[Gravel 0-500 $1,500]", "[Ditch 200-400 $80]")
    == "Gravel [100.00, 400.00, 1000.00]; Ditch [0.00, 60.00, 20.00]"
}

test "brackets with the same name are one bill, and either can have the amount" {
  expect owed("[Gravel 100-500 $500]", "[gravel 300-400]") == "Gravel [0.00, 200.00, 300.00]"
  expect owed("[Gravel 100-500]", "[Gravel 300-400 $500]") == "Gravel [0.00, 200.00, 300.00]"
}

test "a sketch needn't have any repairs" { expect owed("", "") == "" }

test "a bill has just one amount" {
  expect owed("[Gravel 0-500]", "")
    == "line 1, column 20: Gravel needs an amount, such as $1,200.00"
  expect owed("[Gravel 0-500 $5]", "[Gravel 300-400 $5]")
    .starts_with("line 6, column 19: Gravel already has an amount, at line 1, column 20;")
}

test "a bill can't count the same road twice" {
  expect owed("[Gravel 0-500 $5]", "[Gravel 299-400]")
    == "line 6, column 19: some of this road is already in the bracket for Gravel at line 1, column 20"
}

test "work past the last driveway is refused" {
  expect owed("[Gravel 0-550 $5]", "")
    == "line 1, column 20: no home's way out crosses 500-550, so nobody can be charged for that part of Gravel"
}

test "bills that are too large to add up are refused" {
  expect owed("[A 0-500 $92,233,720,368,547,758.07]", "[B 0-400 $0.01]")
    == "line 6, column 19: with this one, the bills are too large to add up"
}
