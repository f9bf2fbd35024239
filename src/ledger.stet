// Counts the payments that were made, for each home and each bill.
import ./accounts { Accounts, totals_add_up }
import ./numbers { Usd }

// Homes and bills go by their places in the order of the homes, and of the bills.
pub type Payee = bill(Size) | home(Size)

pub data Payment { from: Size, amount: Usd, to: Payee } where amount >= 0

pub fn Payment.involves(self, home: Size) -> Bool { @from == home or @to == :home(home) }

pub data Tally { share: Usd, paid: Usd = 0, received: Usd = 0 }

// Where a bill stands with its contractor. `payer` is the home that's asked for what's unpaid, so
// that the contractor gets one check.
pub data Invoice { amount: Usd, unpaid: Usd, payer: Size }

pub spec fn cents_paid_by(payments: [Payment], home: Int) -> Int {
  payments.sum(payment => if payment.from == home { payment.amount.units } else { 0 })
}

pub spec fn cents_to_home(payments: [Payment], home: Int) -> Int {
  payments.sum(payment => if payment.to is :home(to) and to == home {
    payment.amount.units
  } else {
    0
  })
}

pub spec fn cents_to_bill(payments: [Payment], bill: Int) -> Int {
  payments.sum(payment => if payment.to is :bill(to) and to == bill {
    payment.amount.units
  } else {
    0
  })
}

// What a home is out of pocket.
pub spec fn cents_out(payments: [Payment], home: Int) -> Int {
  cents_paid_by(payments, home) - cents_to_home(payments, home)
}

// What's unpaid of the bills that a home is the payer of.
pub spec fn cents_due(invoices: [Invoice], home: Int) -> Int {
  invoices.sum(invoice => if invoice.payer == home { invoice.unpaid.units } else { 0 })
}

pub type Ledger {
  pub readonly homes: List<Tally>,
  pub readonly invoices: List<Invoice>,
  pub readonly payments: List<Payment>,
}
  // Each payment is counted once, for those that it names, and no bill is overpaid.
  claim every home, tally in @homes {
    tally.paid.units == cents_paid_by(@payments, home)
      and tally.received.units == cents_to_home(@payments, home)
  }
  claim every at, invoice in @invoices {
    0 <= invoice.unpaid.units == invoice.amount.units - cents_to_bill(@payments, at)
      and invoice.payer < @homes.size
  }
  // The balances add up to what the contractors are still owed.
  claim @homes.sum(tally => tally.share.units + tally.received.units - tally.paid.units)
    == @invoices.sum(invoice => invoice.unpaid.units)
  // There's room for the payments that remain.
  claim every home, tally in @homes {
    tally.share.units + tally.received.units <= Int.max_value()
      and tally.paid.units + cents_due(@invoices, home) <= Int.max_value()
  }

pub type Refusal = to_itself | above_bill(Size) | too_large

// It's negative for a home that's owed money.
pub fn Tally.balance(self) -> Usd {
  claim result.units == @share.units - @paid.units + @received.units

  @share + @received - @paid
}

spec fn is_first_largest(shares: [Usd], home: Size) -> Bool {
  home < shares.size and every other, share in shares {
    if other < home { share < shares[home] } else { share <= shares[home] }
  }
}

fn largest_share(shares: [Usd]) -> Size {
  claim is_first_largest(shares, result)

  shares.find_max_by(share => share) else panic("a road has a home")
}

// The shares and the bills are the sketch's, and each bill's payer has its largest share.
pub spec fn Ledger.is_for(self, accounts: Accounts) -> Bool {
  @homes.size == accounts.layout.road.homes.size
    and @invoices.size == accounts.bills.size
    and (every home, tally in @homes { tally.share.units == accounts.cents_owed_by(home) })
    and every at, bill in accounts.bills {
      @invoices[at].amount == bill.repair.amount
        and is_first_largest(bill.owed, @invoices[at].payer)
    }
}

pub fn Ledger.new(accounts: Accounts) -> Ledger {
  claim result.is_for(accounts) and result.payments.is_empty()

  var homes = List<Tally>(), invoices = List<Invoice>()
  for home in 0..accounts.layout.road.homes.size {
    invariant homes.size == home
    invariant homes.sum(tally => tally.share.units + tally.received.units - tally.paid.units)
      == range_list(0, home).sum(done => accounts.cents_owed_by(done))

    homes.push(Tally { share: accounts.owed_by(home) })
  }

  for at, bill in accounts.bills {
    invariant invoices.size == at
    invariant invoices.sum(it => it.unpaid.units)
      == accounts.bills[..at].sum(it => it.repair.amount.units)

    amount = bill.repair.amount
    invoices.push(Invoice { amount, unpaid: amount, payer: largest_share(bill.owed) })
  }

  proof totals_add_up(accounts)
  Ledger { homes, invoices, payments: [] }
}

// What a home will have paid once it has also paid the rest of the bills that it's the payer of.
pub fn Ledger.paid_with_bills(self, home: Size) -> Usd {
  claim result.units == @homes[home].paid.units + cents_due(@invoices, home)

  @homes[home].paid
    + @invoices.sum(invoice => if invoice.payer == home { invoice.unpaid } else { Usd(0) })
}

// Whether every sum still fits in a Usd. This leaves room for the payments that remain, so that
// none of those can be refused when it's recorded.
fn Ledger.has_room_for(self, payment: Payment) -> Bool {
  match payment.to {
    :bill(bill) => if @invoices[bill].payer == payment.from { return true }
    :home(home) => {
      due = @homes[home].share + @homes[home].received
      if due.checked_add(payment.amount) is none { return false }
    }
  }

  @paid_with_bills(payment.from).checked_add(payment.amount) is not none
}

// The payment isn't from a home to itself, doesn't overpay a bill, and leaves room for the sums.
pub spec fn Ledger.can_take(self, payment: Payment) -> Bool {
  if payment.from >= @homes.size { return false }
  cents = payment.amount.units
  can_pay =
    @homes[payment.from].paid.units + cents_due(@invoices, payment.from) + cents <= Int.max_value()
  match payment.to {
    :bill(bill) => bill < @invoices.size
      and cents_to_bill(@payments, bill) + cents <= @invoices[bill].amount.units
      and (can_pay or @invoices[bill].payer == payment.from)
    :home(home) => home < @homes.size
      and home != payment.from
      and can_pay
      and @homes[home].share.units + @homes[home].received.units + cents <= Int.max_value()
  }
}

// The two differ only in their payments.
pub spec fn Ledger.has_terms_of(self, other: Ledger) -> Bool {
  @homes.size == other.homes.size
    and @invoices.size == other.invoices.size
    and (every home, tally in @homes { tally.share == other.homes[home].share })
    and every at, invoice in @invoices {
      invoice.amount == other.invoices[at].amount and invoice.payer == other.invoices[at].payer
    }
}

pub fn Ledger.record(edit self, payment: Payment) {
  claim succeeds == (old self).can_take(payment)
  claim @payments == if succeeds { old @payments + [payment] } else { old @payments }
  claim @has_terms_of(old self)

  match payment.to {
    :bill(bill) => if payment.amount > @invoices[bill].unpaid { fail Refusal.above_bill(bill) }
    :home(home) => if home == payment.from { fail Refusal.to_itself }
  }

  if not @has_room_for(payment) { fail Refusal.too_large }

  @homes[payment.from].paid += payment.amount
  match payment.to {
    :bill(bill) => @invoices[bill].unpaid -= payment.amount
    :home(home) => @homes[home].received += payment.amount
  }

  @payments.push(payment)
}
