// The headings, tables and lines of payments that the summary and the statements both print.
import unicode
import ./accounts { Accounts }
import ./bills { Piece }
import ./ledger { Payment }
import ./numbers { distance_text, money_text }

pub fn heading(title: Str) -> Text { "{title}\n{"=".repeat(unicode.display_width(title))}\n" }

pub fn indented_table(rows: [List<Text>], alignments: [unicode.Align]) -> Text {
  unicode.format_table(rows, alignments).lines().map(line => "  {line}\n").join("")
}

pub const piece_titles: List<Text> = ["From", "To", "Length", "Cost"]

pub fn piece_cells(piece: Piece) -> List<Text> {
  stretch = piece.stretch
  [
    distance_text(stretch.from),
    distance_text(stretch.to),
    distance_text(stretch.length()),
    money_text(piece.cost),
  ]
}

// With "paid" as the verb, each line can be copied into a file of payments.
pub fn payment_lines(accounts: Accounts, payments: [Payment], verb: Str) -> Text {
  homes = accounts.layout.road.homes
  var lines = ""
  for payment in payments {
    payee = match payment.to {
      :bill(bill) => "for [{accounts.bills[bill].repair.name}]"
      :home(home) => "to ({homes[home].name})"
    }

    lines.add("  ({homes[payment.from].name}) {verb} {money_text(payment.amount)} {payee}\n")
  }

  lines
}
