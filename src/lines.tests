import ./helpers { problem_text }
import ./sketch { read_sketch }

// Follows each line that leaves the entrance, and returns where they end, or the first problem.
fn ends(rows: [Str]) -> Text {
  sketch = read_sketch(rows.join("\n"))
  start = sketch.labels.first_where(label => label.meaning is :entrance) else panic("no entrance")
  lines = exits(sketch, start).map(exit => follow(sketch, exit)) catch e { return problem_text(e) }
  lines.map(line => sketch.labels[line.end].at).map(at => "{at.row},{at.column}").sorted().join(" ")
}

test "lines leave a label in all eight directions" {
  rows = [`1    2     3`, ` \   :    /`, `4.ENTRANCE-5`, ` /   |    \`, `6    7     8`]
  expect ends(rows) == "0,0 0,11 0,5 2,0 2,11 4,0 4,11 4,5"
}

test "a line turns at each +, and ignores a line that runs alongside" {
  rows = [`ENTRANCE--+`, `-------   |`, `   +------+`, `    \`, `    (Ann)`]
  expect ends(rows) == "4,4"
}

test "a line has to reach a marker or a home" {
  expect ends([each(`ENTRANCE-- 5`, `ENTRANCE-+ 5`, `ENTRANCE--"creek"--5`, `ENTRANCE--[a]`)])
    == "line 1, column 10: this line stops short of a distance marker or a home"
}

test "lines can't meet or fork without a distance" {
  expect ends([`ENTRANCE--|--5`]).starts_with("line 1, column 11: lines meet here")
  expect ends([`ENTRANCE--+--5`, `          |`, `          6`])
    .starts_with("line 1, column 11: a fork or a driveway needs its distance")
}
