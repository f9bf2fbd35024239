// Makes every one-character slip in a sketch. None may quietly drop a home or a bill.
import ./accounts { read_accounts }
import ./helpers { slips_in, totals }
import ./numbers { distance_text }

const sketch = """
  (Gate)    (Ames)             [Snow 0-900 $90]
    :        :                 [Gravel 0-900 $4,400.25]
  ENTRANCE--200--500--650--------------------------------900..(Diaz)
                  |
                  | [Gravel 500-700]
                  |
        (Chen)...700
                   \\
                    +-----------------------950--+
                     [Culvert 820-840 $1,250]    |
                                              (Evans)
  """

// Adds up all that follows a $, without asking whether it's in a bracket.
fn cents_written(text: Str) -> Int {
  text.split('$').list()[1..].sum(rest => {
    number = rest[..rest.skip(0, ascii_set("0123456789,."))].replace(",", "")
    (dollars, cents) = number.cut('.')
    "{dollars}{cents else "00"}".to_int() else panic("an amount that was accepted is a number")
  })
}

test "after any slip, every home and every amount is counted, or the sketch is refused" {
  expect read_accounts(sketch).total == 5740.25
  typed = each("", " ", "\n", "-", "|", "+", ".", "7", "x", "$", "(", ")", "[", "]")
  for text in slips_in(sketch, typed) {
    accounts = read_accounts(text) catch _ { continue }
    homes = accounts.layout.road.homes.size
    expect homes == 5
    expect List.filled_by(homes, home => accounts.owed_by(home).units).sum() == cents_written(text)
  }
}

test "a slip in a line is refused, or else changes nothing that's owed" {
  before = read_accounts(sketch)
  symbol = each(" ", "-", "|", "/", "\\", ".", ":", "+")
  var is_in_label = false
  for at, byte in sketch.bytes {
    if byte is '(' | '[' { is_in_label = true }
    if byte is ')' | ']' { is_in_label = false }
    if is_in_label or not " -|/\\.:+".has(byte) { continue }

    after = read_accounts(sketch[..at] + symbol + sketch[at + 1..]) catch _ { continue }
    expect totals(after) == totals(before)
  }
}

test "after any slip in a bracket, its homes are still excused, or the sketch is refused" {
  bracket = "[Snow 0-500 $600 except (Ames) (Chen)]"
  road = """
    ENTRANCE------------------------------------------100------200--500..(Diaz)
                                                       :        :
                                                     (Ames)   (Chen)
    """
  expect totals(read_accounts("{bracket}\n{road}")) == "Ames 0.00, Chen 0.00, Diaz 600.00"
  typed = each("", " ", "\n", "\"", "7", "x", "$", "(", ")", "[", "]")
  for text in slips_in(bracket, typed) {
    accounts = read_accounts("{text}\n{road}") catch _ { continue }
    expect totals(accounts) == "Ames 0.00, Chen 0.00, Diaz {accounts.total}"
    expect accounts.total.units == cents_written(text)
  }
}

test "wherever except is in a bracket, the home after it is excused, or the sketch is refused" {
  word = each("except", "Except", "EXCEPT", "exCept")
  home = each(" (Ames)", "(Ames)", " Ames", ": Ames", "-Ames", "\u{2003}(Ames)", " for (Ames)")
  (before, after) = each(("", ""), ("(", ")"), ("all ", ","), ("\"", "\""), ("2", ""))
  var parts: List<Text> = ["Snow", "0-500", "$600"]
  parts.insert(each(0..=3), before + word + home + after)
  bracket = "[{parts.join(each(" ", ", ", "/"))}]"
  road = """
    ENTRANCE------------------------------------------100------500..(Diaz)
                                                       :
                                                     (Ames)
    """
  accounts = read_accounts("{bracket}\n{road}") catch _ {
    expect bracket != "[Snow 0-500 $600 except (Ames)]"
    return
  }

  expect totals(accounts) == "Ames 0.00, Diaz 600.00"
}

test "a space in a distance's thousands never moves the work, wherever the sketch can tell" {
  (thousands, separator) = (each("1", "20"), each(",", ", ", ",\u{a0} ", " ,", " "))
  fraction = each("", ".5")
  road = "ENTRANCE----------1,000----------30,000..(Diaz)"
  for rest in 0..1000 by 7 {
    // README.md gives this limit: [Culvert 1 150-1,200 $900] is a repair called "Culvert 1".
    if separator == " " and rest >= 100 { continue }

    written = "{thousands}{separator}{rest.zero_pad(3)}{fraction}"
    accounts = read_accounts("[Culvert {written}-25,000 $900]\n{road}") catch _ {
      expect separator != ","
      continue
    }

    start = distance_text(accounts.bills[0].repair.stretches[0].from)
    expect start == "{thousands},{rest.zero_pad(3)}{fraction}"
  }
}
