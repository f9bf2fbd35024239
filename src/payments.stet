// Reads a file of payments, with lines such as: (Ames) paid $160 to (Diaz) "check 1042"
import unicode
import ./accounts { Accounts }
import ./ledger { Ledger, Payee, Payment, Refusal }
import ./mistakes { Mistake, mistake }
import ./names { NameIndex, cut_home_name, home_called, repair_called }
import ./numbers { money_text, read_amount }
import ./sketch { plain_text }

// Why a file of payments is refused. Its lines count from 1.
pub data BadLine { number: Int, message: Text }

type Part = home(Text) | repair(Text) | note(Text) | word(Text)

data Names { homes: NameIndex, repairs: NameIndex }

fn wrong_form() -> Mistake {
  mistake(
    "write one payment to a line, like (Ames) paid $160 to (Diaz) "
      + "or (Diaz) paid $4,400.00 for [Gravel] \"a note\""
  )
}

// Returns the part that `text` starts with, and what follows it.
fn first_part(text: Str) -> (Part, Str)? {
  if text.starts_with("(") {
    (name, after) = try cut_home_name(text)
    return (:home(name), after)
  }

  if text.strip_prefix("[") is some(rest) {
    (name, after) = rest.cut(']')
    return (:repair(unicode.words(name).join(" ")), try after)
  }

  if text.strip_prefix("\"") is some(rest) {
    (note, after) = rest.cut('"')
    return (:note(note), try after)
  }

  (word, after) = unicode.split_prefix_where(text, char => not char.is_space())
  (:word(word), after)
}

fn begins_like_payment(note: Str) -> Bool {
  unspaced = unicode.words(plain_text(note)).join("")
  cut_home_name(unspaced) is some((_, rest)) and rest.starts_with("paid$")
}

// Returns the parts of a line, without any note at its end.
fn parts_of(line: Str) -> List<Part> {
  var parts = List<Part>(), rest = unicode.trim(line)
  while not rest.is_empty() {
    (part, after) = first_part(rest) else fail wrong_form()
    parts.push(part)
    rest = unicode.trim(after)
    if not rest.is_empty() and rest.size == after.size { fail wrong_form() }
  }

  // A spreadsheet puts quotes around a line that has a comma.
  if parts is [:note(note)] and begins_like_payment(note) {
    fail mistake("this payment is in quotes, like a note; take the quotes off")
  }

  if parts.last() is some(:note(_)) { parts.truncate(parts.size - 1) }
  parts
}

fn Names.new(accounts: Accounts) -> Names {
  repairs = NameIndex(accounts.bills.map(bill => bill.repair.name[..]))
  Names { homes: accounts.layout.road.homes_by_name(), repairs }
}

// Returns none for a line that's blank, or is only a note.
fn read_payment(line: [u8], names: Names) -> Payment? {
  text = line.utf8() else fail mistake("save the payments as plain text, in UTF-8")
  parts = parts_of(plain_text(text))
  if parts.is_empty() { return none }

  [:home(payer), :word("paid"), :word(dollars), :word(link), payee] = parts else fail wrong_form()
  from = home_called(payer, names.homes)
  amount = read_amount(dollars)
  to: Payee = match payee {
    :repair(name) if link == "for" => :bill(repair_called(name, names.repairs))
    :home(name) if link == "to" => :home(home_called(name, names.homes))
    else => fail wrong_form()
  }

  Payment { from, amount, to }
}

fn refusal_text(refusal: Refusal, accounts: Accounts, ledger: Ledger) -> Text {
  match refusal {
    :to_itself => "a home can't pay itself"
    :above_bill(bill) => {
      invoice = ledger.invoices[bill]
      "this takes the payments for [{accounts.bills[bill].repair.name}] above its bill of "
        + "{money_text(invoice.amount)}; only {money_text(invoice.unpaid)} is left to pay"
    }
    :too_large => "with this one, the payments are too large to add up"
  }
}

// Every line can be read, and the ledger has just the payments that they hold, in their order.
spec fn counts_all_of(ledger: Ledger, lines: [[u8]], names: Names) -> Bool {
  lines.all(line => read_payment(line, names) succeeds)
    and ledger.payments == lines.filter_map(line => read_payment(line, names) catch _ { none })
}

pub fn read_ledger(file: [u8], accounts: Accounts) -> Ledger {
  claim if succeeds { result.is_for(accounts) }
  claim if succeeds {
    counts_all_of(result, file.split('\n').list(), Names(accounts))
  }

  names = Names(accounts)
  lines = file.split('\n').list()
  var ledger = Ledger(accounts)
  for at, line in lines {
    number = at + 1
    read = read_payment(line, names) catch Mistake { message } { fail BadLine { number, message } }
    payment = read else continue
    ledger.record(payment) catch refusal {
      fail BadLine { number, message: refusal_text(refusal, accounts, ledger) }
    }
  }

  ledger
}
