// Counts the payments that were made, for each home and each bill.
import ./accounts { Accounts }
import ./numbers { Usd }

// Homes and bills go by their places in the order of the homes, and of the bills.
pub type Payee = bill(Size) | home(Size)

pub data Payment { from: Size, amount: Usd, to: Payee } where amount >= 0

pub fn Payment.names(self, home: Size) -> Bool { @from == home or @to == :home(home) }

pub data Tally { share: Usd, paid: Usd = 0, received: Usd = 0 }

// `payer` is the home that's asked for what's unpaid, so that the contractor gets one check.
pub data Invoice { amount: Usd, unpaid: Usd, payer: Size }

pub type Ledger {
  pub readonly homes: List<Tally>,
  pub readonly bills: List<Invoice>,
  pub readonly payments: List<Payment>,
}

pub type Refusal = to_itself | above_bill(Size) | too_large

// It's negative for a home that's owed money.
pub fn Tally.balance(self) -> Usd { @share + @received - @paid }

// A tie goes to the first home.
fn largest_share(shares: [Usd]) -> Size {
  shares.find_max_by(share => share) else panic("a road has a home")
}

pub fn Ledger.new(accounts: Accounts) -> Ledger {
  Ledger {
    homes: List.filled_by(accounts.layout.road.homes.size, home => Tally {
      share: accounts.owed_by(home),
    }),
    bills: accounts.bills.map(bill => Invoice {
      amount: bill.repair.amount,
      unpaid: bill.repair.amount,
      payer: largest_share(bill.owed),
    }),
    payments: [],
  }
}

// What a home will have paid once it has also paid the rest of the bills that it's the payer of.
pub fn Ledger.paid_with_bills(self, home: Size) -> Usd {
  @homes[home].paid + @bills.sum(bill => if bill.payer == home { bill.unpaid } else { Usd(0) })
}

// Whether every sum still fits in a Usd. This leaves room for the payments that remain, so that
// none of those can be refused when it's recorded.
fn Ledger.has_room_for(self, payment: Payment) -> Bool {
  match payment.to {
    :bill(bill) => if @bills[bill].payer == payment.from { return true }
    :home(home) => {
      due = @homes[home].share + @homes[home].received
      if due.checked_add(payment.amount) is none { return false }
    }
  }

  @paid_with_bills(payment.from).checked_add(payment.amount) is not none
}

pub fn Ledger.record(edit self, payment: Payment) {
  match payment.to {
    :bill(bill) => if payment.amount > @bills[bill].unpaid { fail Refusal.above_bill(bill) }
    :home(home) => if home == payment.from { fail Refusal.to_itself }
  }

  if not @has_room_for(payment) { fail Refusal.too_large }

  @homes[payment.from].paid += payment.amount
  match payment.to {
    :bill(bill) => @bills[bill].unpaid -= payment.amount
    :home(home) => @homes[home].received += payment.amount
  }

  @payments.push(payment)
}
