// Works out who still has to pay whom.
import ./ledger { Ledger, Payee, Payment }
import ./numbers { Usd }

// The payments that were made, and the list of those that remain.
pub type Settlement { pub readonly ledger: Ledger, pub readonly remaining: List<Payment> }

fn bill_payments(ledger: Ledger) -> List<Payment> {
  var payments = List<Payment>()
  for at, bill in ledger.bills {
    if bill.unpaid > 0 {
      payments.push(Payment { from: bill.payer, amount: bill.unpaid, to: :bill(at) })
    }
  }

  payments
}

fn balances_after_bills(ledger: Ledger) -> List<Usd> {
  List.filled_by(ledger.homes.size, home => {
    ledger.homes[home].share + ledger.homes[home].received - ledger.paid_with_bills(home)
  })
}

// The first home that owes pays the first that's owed. Fewer payments would sometimes do, but this
// way, making any one of them leaves the others as they were.
fn repayments(take balances: List<Usd>) -> List<Payment> {
  var payments = List<Payment>()
  while balances.find_where(balance => balance > 0) is some(from) {
    to = balances.find_where(balance => balance < 0) else panic("the balances add up to zero")
    amount = min(balances[from], -balances[to])
    balances[from] -= amount
    balances[to] += amount
    payments.push(Payment { from, amount, to: :home(to) })
  }

  payments
}

pub fn settle(take ledger: Ledger) -> Settlement {
  remaining = bill_payments(ledger) + repayments(balances_after_bills(ledger))
  Settlement { ledger, remaining }
}
