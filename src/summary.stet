// The overview for the whole road: how each bill is cut and shared, and what each home owes.
import ./accounts { Accounts }
import ./bills { Bill, Piece }
import ./formatting { heading, indented_table, payment_lines, piece_cells, piece_titles }
import ./numbers { money_text }
import ./road { Road }
import ./settlement { Settlement }

const most_names_listed = 5

// The names also tell apart two pieces that are at the same distances on different branches.
fn user_names(road: Road, piece: Piece) -> Text {
  var names = List<Str>()
  for at, home in road.homes {
    if piece.shares[at] is not none { names.push(home.name) }
  }

  listed = names.first_items(most_names_listed).join(", ")
  if names.size <= most_names_listed { return listed }
  "{listed} and {(names.size - most_names_listed).with_commas()} more"
}

fn bill_summary(road: Road, bill: Bill) -> Text {
  var pieces: List<List<Text>> = [piece_titles + ["Shared by"]]
  as_traced = bill.pieces.sorted_by(piece => (piece.stretch.from, piece.stretch.toward))
  for piece in as_traced { pieces.push(piece_cells(piece) + [user_names(road, piece)]) }

  var shares: List<List<Text>> = [["Home", "Share"]]
  for at, home in road.homes {
    if bill.is_shared_by(at) { shares.push([home.name, money_text(bill.owed[at])]) }
  }

  [
    heading("{bill.repair.name}: {money_text(bill.repair.amount)}"),
    indented_table(pieces, [:right, :right, :right, :right]),
    "\n",
    indented_table(shares, [:left, :right]),
  ].join("")
}

fn totals(accounts: Accounts) -> Text {
  var rows: List<List<Text>> = [["Home", "Owes"]]
  for at, home in accounts.layout.road.homes {
    rows.push([home.name, money_text(accounts.owed_by(at))])
  }

  heading("All repairs: {money_text(accounts.total)}") + indented_table(rows, [:left, :right])
}

fn settling_up(accounts: Accounts, settlement: Settlement) -> Text {
  var rows: List<List<Text>> = [["Home", "Share", "Paid", "Received", "Balance"]]
  for at, tally in settlement.ledger.homes {
    amounts = [tally.share, tally.paid, tally.received, tally.balance()]
    rows.push([accounts.layout.road.homes[at].name] + amounts.map(amount => money_text(amount)))
  }

  list = payment_lines(accounts, settlement.remaining, "pays")
  [
    heading("Settling up"),
    indented_table(rows, [:left, :right, :right, :right, :right]),
    "\n",
    if list.is_empty() { "  Nothing is left to pay.\n" } else { list },
  ].join("")
}

pub fn summary(accounts: Accounts, settlement: Settlement? = none) -> Text {
  var sections = accounts.bills.map(bill => bill_summary(accounts.layout.road, bill))
  sections.push(totals(accounts))
  if settlement is some(settled) { sections.push(settling_up(accounts, settled)) }
  sections.join("\n")
}
