// Works out who still has to pay whom.
part paying_off

import ./ledger { Invoice, Ledger, Payment, cents_due, cents_out, cents_to_bill }
import ./numbers { Usd }

// The payments that were made, and the list of those that remain.
pub type Settlement { pub readonly ledger: Ledger, pub readonly remaining: List<Payment> }
  claim settles(@remaining, @ledger) and follows_the_rules(@remaining, @ledger)
  claim every payment in @remaining { @ledger.can_take(payment) }

// Once the list is paid, every bill is paid in full, and each home is out exactly its share.
spec fn settles(list: [Payment], ledger: Ledger) -> Bool {
  (every at, invoice in ledger.invoices {
    cents_to_bill(ledger.payments, at) + cents_to_bill(list, at) == invoice.amount.units
  })
    and every home, tally in ledger.homes {
      cents_out(ledger.payments, home) + cents_out(list, home) == tally.share.units
    }
}

// Bills come first, in their order. Among repayments, neither those who pay nor those who are paid
// ever go back to an earlier home, and no home is among both.
spec fn comes_before(first: Payment, second: Payment) -> Bool {
  match (first.to, second.to) {
    (:bill(a), :bill(b)) => a < b
    (:bill(_), :home(_)) => true
    (:home(_), :bill(_)) => false
    (:home(a), :home(b)) => first.from <= second.from
      and a <= b
      and (first.from < second.from or a < b)
      and first.from != b
      and second.from != a
  }
}

spec fn may_be_listed(payment: Payment, ledger: Ledger) -> Bool {
  payment.amount > 0 and payment.from < ledger.homes.size and match payment.to {
    :bill(bill) => bill < ledger.invoices.size and payment.from == ledger.invoices[bill].payer
    :home(home) => home < ledger.homes.size and home != payment.from
  }
}

spec fn is_in_order(list: [Payment]) -> Bool {
  every second in 0..list.size {
    every first in 0..second { comes_before(list[first], list[second]) }
  }
}

spec fn follows_the_rules(list: [Payment], ledger: Ledger) -> Bool {
  is_in_order(list) and every payment in list { may_be_listed(payment, ledger) }
}

fn bill_payments(ledger: Ledger) -> List<Payment> {
  claim every at, invoice in ledger.invoices { cents_to_bill(result, at) == invoice.unpaid.units }
  claim every home: Int { cents_out(result, home) == cents_due(ledger.invoices, home) }
  claim follows_the_rules(result, ledger) and every payment in result {
    payment.to is :bill(at) and payment.amount == ledger.invoices[at].unpaid
  }

  var payments = List<Payment>()
  for at, invoice in ledger.invoices {
    invariant every other, it in ledger.invoices {
      cents_to_bill(payments, other) == if other < at { it.unpaid.units } else { 0 }
    }

    invariant every home: Int {
      cents_out(payments, home) == cents_due(ledger.invoices[..at], home)
    }

    invariant follows_the_rules(payments, ledger)
    invariant every payment in payments {
      payment.to is :bill(done) and done < at and payment.amount == ledger.invoices[done].unpaid
    }

    if invoice.unpaid > 0 {
      payments.push(Payment { from: invoice.payer, amount: invoice.unpaid, to: :bill(at) })
    }
  }

  payments
}

// What's unpaid of the bills whose payers are among the first `count` homes.
spec fn cents_due_before(invoices: [Invoice], count: Int) -> Int {
  invoices.sum(invoice => if invoice.payer < count { invoice.unpaid.units } else { 0 })
}

fn balances_after_bills(ledger: Ledger) -> List<Usd> {
  claim result.size == ledger.homes.size
  claim every home, tally in ledger.homes {
    result[home].units
      == tally.share.units - cents_out(ledger.payments, home) - cents_due(ledger.invoices, home)
  }

  claim result.sum(balance => balance.units) == 0

  var balances = List<Usd>()
  for home, tally in ledger.homes {
    invariant balances.sum(balance => balance.units) + cents_due_before(ledger.invoices, home)
      == ledger.homes[..home].sum(it => it.share.units + it.received.units - it.paid.units)

    balances.push(tally.share + tally.received - ledger.paid_with_bills(home))
  }

  balances
}

spec fn is_repayment(payment: Payment, balances: [Usd]) -> Bool {
  payment.amount > 0
    and payment.to is :home(to)
    and payment.from < balances.size
    and to < balances.size
    and payment.amount.units <= min(balances[payment.from].units, -balances[to].units)
}

// The first home that owes pays the first that's owed. Fewer payments would sometimes do, but this
// way, making any one of them leaves the others as they were.
fn repayments(take balances: List<Usd>) -> List<Payment> {
  proved require balances.sum(balance => balance.units) == 0
  claim every home, balance in old balances { cents_out(result, home) == balance.units }
  claim every bill: Int { cents_to_bill(result, bill) == 0 }
  claim is_in_order(result) and every payment in result { is_repayment(payment, old balances) }

  var payments = List<Payment>()
  while balances.find_where(balance => balance > 0) is some(from) {
    invariant balances.sum(balance => balance.units) == 0
    invariant every home, balance in old balances {
      cents_out(payments, home) + balances[home].units == balance.units
    }

    invariant every home, balance in old balances {
      min(balance, 0) <= balances[home] <= max(balance, 0)
    }

    invariant every payment in payments {
      is_repayment(payment, old balances)
        and payment.to is :home(payee)
        and (balances[payment.from] == 0 or balances[payee] == 0)
        and (every home in 0..payment.from { balances[home] <= 0 })
        and every home in 0..payee { balances[home] >= 0 }
    }

    to = balances.find_where(balance => balance < 0) else panic("the balances add up to zero")
    amount = min(balances[from], -balances[to])
    balances[from] -= amount
    balances[to] += amount
    payments.push(Payment { from, amount, to: :home(to) })
  }

  payments
}

pub fn settle(take ledger: Ledger) -> Settlement {
  claim identical(result.ledger, old ledger)

  remaining = bill_payments(ledger) + repayments(balances_after_bills(ledger))
  Settlement { ledger, remaining }
}
