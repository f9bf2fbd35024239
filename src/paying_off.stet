// Proves that recording one line of the list leaves its other lines as they were. Only one list can
// follow the rules and settle a ledger, and the other lines still do both.
part of settlement

// The list's totals say what its first line is.
proof fn first_line(list: [Payment], ledger: Ledger) {
  require follows_the_rules(list, ledger) and list.size > 0
  claim if list[0].to is :bill(bill) {
    cents_to_bill(list, bill) == list[0].amount.units
      and every earlier in 0..bill { cents_to_bill(list, earlier) == 0 }
  }

  claim if list[0].to is :home(to) {
    list[0].amount.units == min(cents_out(list, list[0].from), -cents_out(list, to))
      and (every bill: Int { cents_to_bill(list, bill) == 0 })
      and (every earlier in 0..list[0].from { cents_out(list, earlier) <= 0 })
      and every earlier in 0..to { cents_out(list, earlier) >= 0 }
  }
}

proof fn only_one_list(a: [Payment], b: [Payment], ledger: Ledger) {
  require follows_the_rules(a, ledger) and follows_the_rules(b, ledger)
  require every bill in 0..ledger.invoices.size { cents_to_bill(a, bill) == cents_to_bill(b, bill) }
  require every home in 0..ledger.homes.size { cents_out(a, home) == cents_out(b, home) }
  claim a == b
  decreases a.size

  if a.size > 0 { first_line(a, ledger) }
  if b.size > 0 { first_line(b, ledger) }
  if a.size > 0 {
    // The totals are the same, so the first lines are, and then so are the totals of the rest.
    prove b.size > 0 and a[0] == b[0]
    only_one_list(a[1..], b[1..], ledger)
  }
}

pub fn paying_a_line_leaves_the_rest(before: Settlement, line: Size) -> ProofOnly<Bool> {
  require line < before.remaining.size
  claim succeeds and result

  var ledger = before.ledger
  ledger.record(before.remaining[line])
  after = settle(ledger)
  spec rest = before.remaining.without(line)
  prove follows_the_rules(rest, after.ledger)
  prove settles(rest, after.ledger)
  proof only_one_list(after.remaining, rest, after.ledger)
  proof_only(after.remaining == rest)
}
