import ./helpers { problem_text }

fn meanings(text: Str) -> List<Meaning> { read_sketch(text).labels.map(label => label.meaning) }

fn refusal(text: Str) -> Text {
  _ = read_sketch(text) catch e { return problem_text(e) }
  "accepted"
}

test "each kind of label" {
  expect meanings(`Entrance--1,200.5...( Ann Lee ) [Gravel 0-9 $5] "Elm (north)"`)
    == [:entrance, :marker(1200.5), :home("Ann Lee"), :bracket("Gravel 0-9 $5"), :note]
}

test "a square bracket in an excused home's name doesn't end the bracket" {
  words = "A 0-9 $5 except (Bo) ({each("Lot [7]", "]", "[", "] [B 0-9 $6")})"
  expect meanings("[{words}] (Cy) [C 0-9]") == [:bracket(words), :home("Cy"), :bracket("C 0-9")]
}

test "a parenthesis that's left open doesn't hide the end of a bracket" {
  words = each("A (1 0-9 $5", "A 0-9 $5 except (Bo")
  expect meanings("[{words}]") == [:bracket(words)]
  expect meanings("[{words}] (Cy) [C 0-9]") == [:bracket(words), :home("Cy"), :bracket("C 0-9")]
  expect meanings("[A (1 0-9] [C 1) 0-9]") == [:bracket("A (1 0-9"), :bracket("C 1) 0-9")]
  expect refusal("[A 0-9 $5 except (Bo) [C 0-9]")
    == "line 1, column 1: this [ needs a ] after it, on the same line"
}

test "cells are found by row and column" {
  sketch = read_sketch("12-+\n   |")
  expect sketch.rows[0] == [:label(0), :label(0), :stroke(:dash), :corner]
  expect sketch.cell(Position { row: 1, column: 3 }) == :stroke(:bar)
  expect sketch.cell(Position { row: each(-1, 1, 2), column: each(-1, 4) }) == :blank
}

test "columns are counted as they look on the screen" {
  name = each("Anne", "Zoë.", "Zoe\u{308}.", "田中")
  expect read_sketch("({name})|").cell(Position { row: 0, column: 6 }) == :stroke(:bar)
}

test "what editors add unseen is ignored" {
  saved = "\u{feff}1\u{a0}2 \r\n3\r\n"
  expect plain_lines(saved) == ["1 2", "3"]
  expect read_sketch(saved) == read_sketch("1 2\n3")
}

test "what can't be read is refused, with its place" {
  expect refusal("\n (Ann  (Bo)") == "line 2, column 2: this ( needs a ) after it, on the same line"
  expect refusal("[Gravel") == "line 1, column 1: this [ needs a ] after it, on the same line"
  expect refusal("( )") == "line 1, column 1: this home needs a name"
  expect refusal("--1,5")
    == "line 1, column 3: can't read 1,5 as a distance, such as 1,200 or 0.125"
  expect refusal("120ft").starts_with(`line 1, column 4: can't read "ft"`)
  expect refusal("─").starts_with(`line 1, column 1: can't read "─"`)
  expect refusal("1\n\t|") == "line 2 has a tab; line things up with spaces"
  expect refusal("(A\u{1b}[2J)") == "line 1 has a control character"
}
