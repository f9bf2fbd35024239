import ./brackets { on_fork }

test "a bracket's wording" {
  expect read_wording("Route 9  gravel 0.5-1,200 $1,200.50")
    == Wording { name: "Route 9 gravel", from: 0.5, to: 1200, amount: 1200.50 }
  expect read_wording("Gravel 1-2") == Wording { name: "Gravel", from: 1, to: 2, amount: none }
}

test "wording that can't be read is refused" {
  bracket = each("[]", "[$5]", "[1-2 $5]", "[A $5]", "[A 1-2 5]", "[A 1-x $5]", "[A $5 1-2 x]")
  expect on_fork(bracket).starts_with("write a repair like this")
  expect on_fork("[A 1-2 $1.5]").starts_with("can't read $1.5 as an amount")
  expect on_fork(each("[A 2-1 $5]", "[A 2-2 $5]")).starts_with("a repair runs from a smaller")
}

test "a name is refused just when it has a $, or a digit, a hyphen and a digit in a row" {
  symbols: List<Str> = ["", "é", "0", "9", "-", "$", " "]
  name = each("", "A") + each(symbols) + each(symbols) + each(symbols) + each("", "Z")
  if name.is_blank() { return }

  is_barred = name.contains("$") or name.replace("9", "0").contains("0-0")
  answer = on_fork(beside: "[{name} 300-400{each("", " $5")}]")
  if is_barred {
    expect answer.starts_with("a repair's name can't hold")
  } else {
    expect answer == "{name.words().list().join(" ")} 300-400 toward 420"
  }
}

test "a name is refused even if its bracket is misplaced, or its distances are backward" {
  bracket = each("  [A 1-2 300-400]", "[A 1-2 0-300]", "[A 1-2 0-421]", "[A 1-2 400-300]")
  expect on_fork(beside: bracket).starts_with("a repair's name can't hold")
}

test "a stretch or an amount that's written another way is just part of the name" {
  name = "Potholes {each("0 to 100 and", "0 - 100", "200 dollars")}"
  expect on_fork(beside: "[{name} 300-400 $5]") == "{name} 300-400 toward 420"
}

test "a name may hold except just if a letter touches it, and no space and parenthesis follow" {
  letters: List<Str> = ["a", "é", "田"]
  others: List<Str> = ["", " A ", "7", "_", "(", "-", "—", " (north)"]
  (before, after) = (each(letters + others), each(letters + others))
  name = before + each("except", "EXCEPT") + after
  answer = on_fork(beside: "[{name} 300-400 $5{each("", " except (Diaz)")}]")
  if (letters.has(before) or letters.has(after)) and not name.contains("except (") {
    expect answer == "{name.trim()} 300-400 toward 420"
  } else {
    expect answer.starts_with("except and its homes go right after the bill's amount")
  }
}

test "a bracket may end with except and its homes, whatever their names hold" {
  name = each("Ames", "Mary  Ann", "Lot 1-2", "$5 except", "except", `"Zoë"`)
  space = each(" ", "   ", "\u{2003}")
  text = ["Snow (north)", "1-2", "$5", "except", "({name})", "( Chen )"].join(space)
  expect read_wording(text)
    == Wording { name: "Snow (north)", from: 1, to: 2, amount: 5, excused: [name, "Chen"] }
}

test "except is refused unless homes follow it, with spaces between, and nothing else" {
  ending = each(
    "",
    " Chen",
    " (Chen",
    " ((Chen))",
    " (Chen)(Diaz)",
    " (Chen), (Diaz)",
    " (Chen) and (Diaz)",
    " (Chen) except (Diaz)",
    ` (Chen) "away"`,
    " (Chen) $50",
    " (Chen) 0-100",
    " (Chen) 0-100 $50",
    " 0-100 $50",
  )
  expect on_fork(beside: "[A 300-400 $5 except{ending}]")
    .starts_with("write one or more homes after except")
}

test "except and its homes are refused anywhere but right after the amount" {
  bracket = each(
    "[A 300-400 except (Diaz)]",
    "[A 300-400 except (Diaz) $5]",
    "[A except (Diaz) 300-400]",
    "[A except   (north end) 300-400 $5]",
    "[except (Diaz) 300-400 $5]",
    "[A except (Diaz) 300-400 $5 except (Diaz)]",
    "[A 300-400 $5 all except (Diaz)]",
    "[A 300-400 $5except (Diaz)]",
  )
  expect on_fork(beside: bracket)
    .starts_with("except and its homes go right after the bill's amount")
}

test "homes after an amount are refused without a plain except" {
  ending = each("(Diaz)", "Except (Diaz)", "except(Diaz)", "excepting (Diaz)")
  expect on_fork(beside: "[A 300-400 $5 {ending}]").starts_with("write a repair like this")
}
