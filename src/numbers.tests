expect read_distance("0") == 0
expect read_distance("1,200") == 1200
expect read_distance("0.125") == 0.125
expect read_money("$1,200") == 1200
expect read_money("$85.50") == 85.50
expect distance_text(1200) == "1,200"
expect distance_text(0.25) == "0.25"
expect distance_text(0) == "0"
expect money_text(1200.5) == "$1,200.50"
expect money_text(-1980) == "-$1,980.00"
expect money_text(-0.01) == "-$0.01"

test "a distance that's doubtful or too large is refused" {
  text = each("", "1,5", "0,125", "1234,567", ".5", "5.", "1.2.3", "0.0001", "-1", "1e3", "12ft")
  expect read_distance(text) is none
  expect read_distance("9".repeat(16)) == none
}

test "an amount that's doubtful or too large is refused" {
  expect read_money(each("12", "$", "$1.5", "$1.200", "$12,50", "$-5", "$1e3")) is none
  expect read_money("$" + "9".repeat(17)) is none
}

test "what's printed reads back the same" (units: Size) {
  expect read_money(money_text(Usd.units(units))) == Usd.units(units)
  expect read_distance(distance_text(Distance.units(units))) == Distance.units(units)
}
