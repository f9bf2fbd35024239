import ./accounts { read_accounts }
import ./helpers { slips_in }

const lane = """
         [Ditch 0-100 $100.01]    [3"  rock (to) 0-300 $900]
  ENTRANCE-----------------------100-----------------------------300...(Mary Ann [paid] "Zoë")
                                  :                               :
                                (Ames)                          (Cole)
  """

// Returns the payments that were counted, or else the first bad line.
fn counted(file: [u8]) -> Text {
  accounts = read_accounts(lane)
  ledger = read_ledger(file, accounts) catch e { return "line {e.number}: {e.message}" }
  ledger.payments.map(payment => "{payment.from} {payment.amount} {payment.to}").join("; ")
}

test "a payment is for a repair or to a neighbor, and two equal lines are two payments" {
  expect counted("(Cole) paid $50 for [Ditch]\n(Ames) paid $1,000.50 to (Cole)\n".repeat(2))
    == "1 50.00 bill(0); 0 1000.50 home(1); 1 50.00 bill(0); 0 1000.50 home(1)"
  expect counted("(Ames) paid $0 to (Cole)") == "0 0.00 home(1)"
}

test "spaces, blank lines, notes and what editors add are ignored" {
  expect counted(each("", "\n \n", "\u{feff}", `"Bounced: (Ames) paid $5 to (Cole)"`, `  ""  `))
    == ""
  before = each("", "\u{feff}", "  ", "\"May\"\r\n\r\n")
  space = each(" ", "   ", "\t", "\u{a0}")
  after = each("", " \r\n", ` "check 7, for (Cole) $1"`, "  \"[\" \n\"June\"")
  expect counted(before + ["(Ames)", "paid", "$5", "to", "(Cole)"].join(space) + after)
    == "0 5.00 home(1)"
}

test "names are read as in the sketch" {
  expect counted("( aMES ) paid $5 for [ DITCH ]") == "0 5.00 bill(0)"
  expect counted(`(Mary Ann [paid] "Zoë") paid $5 for [3" rock (to)] "x"`) == "2 5.00 bill(1)"
  expect counted("(Ames) paid $5 to (MARY\u{a0}ANN [PAID] \"ZOE\u{308}\")") == "0 5.00 home(2)"
  expect counted(`(Ames) paid $5 for [3"   rock  (to)]`) == "0 5.00 bill(1)"
}

test "a line in any other form is refused" {
  line = each(
    `Ames paid $5 to Cole`,
    `(Ames) paid $5`,
    `(Ames) paid to (Cole)`,
    `(Ames) pays $5 to (Cole)`,
    `(Ames) Paid $5 to (Cole)`,
    `(Ames)paid $5 to (Cole)`,
    `(Ames) paid $5 for (Cole)`,
    `(Ames) paid $5 to [Ditch]`,
    `[Ditch] paid $5 to (Cole)`,
    `(Ames) paid $5 $6 to (Cole)`,
    `(Ames) paid $5 to (Cole`,
    `(Ames) paid $5 for [Ditch`,
    `(Ames) paid $5 to (Cole).`,
    `(Ames) paid $5 to (Cole) "May`,
    `(Ames) paid $5 to (Cole) "May" "June"`,
    `(Ames) paid $5 "May" to (Cole)`,
    `"May" (Ames) paid $5 to (Cole)`,
    `"May" (Ames) paid $5 to (Cole) "June"`,
    `(Ames) paid $5 to (Cole) (Cole) paid $6 for [Ditch]`,
    `(Ames) paid $5 to (Cole) "May" (Cole) paid $6 for [Ditch] "June"`,
    "(Ames) paid $5 to (Cole)\r(Cole) paid $6 for [Ditch]",
  )
  expect counted(line).starts_with("line 1: write one payment to a line, like (Ames) paid $160")
}

test "an amount is read as in the sketch" {
  amount = each("5", "$5.5", "$1,50", "-$5", "$-5", "$99,999,999,999,999,999")
  expect counted("(Ames) paid {amount} to (Cole)")
    == "line 1: can't read {amount} as an amount, such as $1,200 or $85.50"
}

test counted {
  "(Fox) paid $5 to (Cole)"                => "line 1: the sketch has no home called (Fox)"
  "(Ames) paid $5 to (Ditch)"              => "line 1: the sketch has no home called (Ditch)"
  "(Ames) paid $5 for [Cole]"              => "line 1: the sketch has no repair called [Cole]"
  "\"May\"\n\n(Ames) paid $5 to (AMES)\n?" => "line 3: a home can't pay itself"
}

test "the first bad line is reported, whatever is wrong with later ones" {
  start = "(Ames) paid $100 for [Ditch]\n\n"
  expect counted(concat([start, "(Cole) paid $0.02 for [ditch]\n?\n", [u8(0xff)]]))
    == "line 3: this takes the payments for [Ditch] above its bill of $100.01; only $0.01 is left to pay"
  expect counted(concat([start, [u8(0xff)], "\n?"]))
    == "line 3: save the payments as plain text, in UTF-8"
  expect counted("(Ames) paid $50,000,000,000,000,000 to (Cole)\n".repeat(3))
    == "line 2: with this one, the payments are too large to add up"
}

test "after any slip, every amount is counted, or the file is refused" {
  file = "(Ames) paid $12 to (Cole) \"a\"\n\"b\"\n(Cole) paid $34 for [Ditch] \"c\"\n"
  accounts = read_accounts(lane)
  typed = each("", " ", "\n", "\r", "\"", "7", "x", "(", ")", "[", "]")
  for text in slips_in(file, typed) {
    ledger = read_ledger(text, accounts) catch _ { continue }
    written = text.split('$').list()[1..].map(rest => rest.words().first()?.to_int())
    expect ledger.payments.size == 2
    expect ledger.payments.map(payment => some(payment.amount.to_int(:down))) == written
  }
}

test "a payment that would be counted is never ignored for being in quotes" {
  start = each("", " ", "\u{feff}")
  payer = each("(Ames)", "( aMES )", `(Mary Ann [paid] "Zoë")`)
  space = each(" ", " \t", "\u{a0}", "\u{2003}")
  ending =
    each("$5 to (Cole)", "$1,000.50 to (Cole) ", `$5 for [3" rock (to)]`, `$5 for [Ditch] "a"`)
  line = start + [payer, "paid", ending].join(space)
  expect read_ledger(line, read_accounts(lane)).payments.size == 1

  // A spreadsheet doubles any quotes that are inside.
  quoted = "\"{line.replace("\"", each("\"", "\"\""))}\""
  expect counted("\"May\"\n{each("", "  ")}{quoted}{each("", " \r\n")}").starts_with("line 2: ")
}

test "a note alone is refused just if it begins with a name in parentheses, paid and a $" {
  words: List<Str> = ["", "(Fox)", "paid", "$", "x"]
  chosen = [each(words), each(words), each(words), each(words)].filter(word => word != "")
  note = "\"{chosen.join(each("", " "))}\""
  if chosen is ["(Fox)", "paid", "$", ..] {
    expect counted(note) == "line 1: this payment is in quotes, like a note; take the quotes off"
  } else {
    expect counted(note) == ""
  }

  expect counted("(Ames) paid $5 to (Cole) {note}") == "0 5.00 home(1)"
}
