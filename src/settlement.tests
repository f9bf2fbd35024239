import ./accounts { read_accounts }
import ./ledger { Payee }
import ./payments { read_ledger }

const alder_lane: [u8] = embed "../examples/alder-lane.txt"
const homes: List<Text> = ["Ames", "Brook", "Chen", "Evans", "Diaz"]

fn alder_ledger(file: Str) -> Ledger { read_ledger(file, read_accounts(alder_lane.utf8_lossy())) }

fn remaining(lines: [Str]) -> List<Text> {
  settle(alder_ledger(lines.join("\n"))).remaining.map(payment => {
    to = match payment.to {
      :bill(bill) => Text(["Gravel", "Culvert"][bill])
      :home(home) => homes[home]
    }

    "{homes[payment.from]} {payment.amount} {to}"
  })
}

test "bills come first, and then the first home that owes pays the first that's owed" {
  expect remaining([]) == [
    "Diaz 4400.00 Gravel",
    "Evans 1250.00 Culvert",
    "Ames 160.00 Diaz",
    "Brook 760.00 Diaz",
    "Chen 860.00 Diaz",
    "Evans 860.00 Diaz",
  ]
}

test "a home gets back what it overpaid, or paid for a repair that it doesn't share" {
  expect remaining([
    "(Ames) paid $1,250 for [Culvert]",
    "(Chen) paid $4,400 for [Gravel]",
    "(Brook) paid $1,000 to (Chen)",
  ]) == ["Evans 1090.00 Ames", "Evans 240.00 Brook", "Evans 780.00 Chen", "Diaz 1760.00 Chen"]
}

test "the largest share pays the rest of a bill, whoever has paid the most of it" {
  expect remaining(["(Ames) paid $4,399.99 for [Gravel]"])[0] == "Diaz 0.01 Gravel"
}

type Five = Int where 0 <= it < 5
type Scale = cents | twenties | huge
data Attempt { from: Five, to: Five, is_for_bill: Bool, count: u8, scale: Scale }
type Attempts = List<Attempt> where it.size <= 8

// Twenties often leave a balance at just zero, and huge amounts reach the limit on sums.
fn ledger_after(attempts: [Attempt]) -> Ledger {
  var ledger = alder_ledger("")
  for attempt in attempts {
    amount = Usd.units(match attempt.scale {
      :cents => Int(attempt.count)
      :twenties => 2000 * Int(attempt.count)
      :huge => Int.max_value() - 2000 * Int(attempt.count)
    })

    to = if attempt.is_for_bill { Payee.bill(attempt.to % 2) } else { :home(attempt.to) }
    ledger.record(Payment { from: attempt.from, amount, to }) catch _ { continue }
  }

  ledger
}

test "once the list is paid, so is every bill, and each home is out its share" (
  attempts: Attempts,
) {
  ledger = ledger_after(attempts)
  var to_bills: List<i128> = [0, 0], out: List<i128> = [0, 0, 0, 0, 0]
  for payment in ledger.payments + settle(ledger).remaining {
    out[payment.from] += payment.amount.units
    match payment.to {
      :bill(bill) => to_bills[bill] += payment.amount.units
      :home(home) => out[home] -= payment.amount.units
    }
  }

  expect to_bills == [440_000, 125_000]
  expect out == [16_000, 76_000, 86_000, 211_000, 176_000]
}

test "the list can be paid in any order, and its other lines stay as they were" (
  attempts: Attempts,
  picks: [u8; 6],
) {
  var ledger = ledger_after(attempts)
  var list = settle(ledger).remaining
  for pick in picks {
    if list.is_empty() { break }
    ledger.record(list.remove(Int(pick) % list.size))
    expect settle(ledger).remaining == list
  }

  expect list.is_empty()
}
