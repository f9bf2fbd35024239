// A household's statement: what it owes for each piece of each repair, and its route.
import ./accounts { Accounts }
import ./bills { Bill }
import ./formatting { heading, indented_table, payment_lines, piece_cells, piece_titles }
import ./numbers { Usd, distance_text, money_text }
import ./routes { highlighted }
import ./settlement { Settlement }

fn bill_section(bill: Bill, home: Size) -> Text {
  title = "{bill.repair.name}, a bill of {money_text(bill.repair.amount)}"
  if bill.repair.excused.has(home) { return "{title}: you are excused\n" }
  if not bill.is_shared_by(home) { return "{title}: not on your way out\n" }

  var rows: List<List<Text>> = [piece_titles + ["Homes", "Your share"]]
  for piece in bill.pieces {
    share = piece.shares[home] else continue
    rows.push(piece_cells(piece) + [piece.user_count().with_commas(), money_text(share)])
  }

  "{title}: you pay {money_text(bill.owed[home])}\n" + indented_table(rows, [:right; 6])
}

fn balance_line(balance: Usd) -> Text {
  if balance > 0 { return "You still owe {money_text(balance)}.\n" }
  if balance < 0 { return "You are owed {money_text(-balance)}.\n" }
  "Your balance is $0.00.\n"
}

fn payments_section(accounts: Accounts, settlement: Settlement, home: Size) -> Text {
  ledger = settlement.ledger
  [
    "Your share is {money_text(ledger.homes[home].share)} in all.\n",
    payment_lines(accounts, ledger.payments.filter(payment => payment.involves(home)), "paid"),
    balance_line(ledger.homes[home].balance()),
    payment_lines(accounts, settlement.remaining.filter(payment => payment.involves(home)), "pays"),
  ].join("")
}

pub fn statement(accounts: Accounts, home: Size, settlement: Settlement? = none) -> Text {
  road = accounts.layout.road
  driveway = distance_text(road.distance(road.homes[home].marker))
  var sections: List<Text> = [
    heading("Statement for {road.homes[home].name}")
      + "Your driveway meets the road at {driveway}. Your way out is drawn with #.\n",
    highlighted(accounts.sketch, accounts.layout, home),
  ]
  for bill in accounts.bills { sections.push(bill_section(bill, home)) }
  sections.push(match settlement {
    some(settled) => payments_section(accounts, settled, home)
    none => "You owe {money_text(accounts.owed_by(home))} in all.\n"
  })

  sections.join("\n")
}
