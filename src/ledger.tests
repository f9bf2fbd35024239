import ./accounts { read_accounts }
import ./samples { ditch_and_plowing }

const ames = 0
const cole = 1
const diaz = 2
const ditch = 0
const plowing = 1
const most_dollars: Usd = 92_233_720_368_547_758.07

fn ledger_with(payments: [Payment]) -> Ledger {
  var ledger = Ledger(read_accounts(ditch_and_plowing))
  for payment in payments { ledger.record(payment) }
  ledger
}

fn paid(from: Size, amount: Usd, to: Payee) -> Payment { Payment { from, amount, to } }

test "a bill's payer is the first of the homes with the largest share" {
  expect ledger_with([]).invoices.map(invoice => invoice.payer) == [ames, cole]
}

test "a balance is the share, less what was paid, plus what was received" {
  ledger = ledger_with([paid(diaz, 900, :bill(plowing)), paid(ames, 200, :home(diaz))])
  expect ledger.homes == [
    Tally { share: 133.34, paid: 200 },
    Tally { share: 433.34 },
    Tally { share: 433.33, paid: 900, received: 200 },
  ]
  expect ledger.homes.map(home => home.balance()) == [-66.66, 433.34, -266.67]
  expect ledger.invoices.map(invoice => invoice.unpaid) == [100.01, 0]
}

test "a home can't pay itself" {
  expect ledger_with([paid(cole, each(0, 5), :home(cole))]) fails :to_itself
}

test "a bill can be paid to the cent, and no more" {
  first = paid(ames, 100, :bill(ditch))
  expect ledger_with([first, paid(cole, 0.01, :bill(ditch))]).invoices[ditch].unpaid == 0
  expect ledger_with([first, paid(cole, 0.02, :bill(ditch))]) fails :above_bill(0)
  expect ledger_with([first, paid(cole, most_dollars, :bill(ditch))]) fails :above_bill(0)
}

test "a payment is refused if what a home pays in all would be too large to add up" {
  // Diaz would have to pay this back, on top of a share.
  expect ledger_with([paid(ames, most_dollars - 433.33, :home(diaz))]).homes[diaz].balance()
    == most_dollars
  expect ledger_with([paid(ames, most_dollars - 433.32, :home(diaz))]) fails :too_large

  // Cole still has the plowing to pay.
  all_but_plowing = paid(cole, most_dollars - 900, :home(ames))
  expect ledger_with([all_but_plowing, paid(cole, 900, :bill(plowing))]).homes[cole].paid
    == most_dollars
  expect ledger_with([
    all_but_plowing,
    paid(cole, 0.01, each(:bill(ditch), :home(diaz))),
  ]) fails :too_large
}
