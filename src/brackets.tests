import ./numbers { distance_text, span_text }
import ./sketch { read_sketch }
import ./trace { trace_road }

// Says where each bracket's work is, or else what the problem is.
fn located(rows: [Str]) -> Text {
  sketch = read_sketch(rows.join("\n"))
  layout = trace_road(sketch)
  brackets = read_brackets(sketch, layout) catch e { return e.message }
  places = brackets.map(bracket => {
    toward = distance_text(layout.road.distance(bracket.stretch.toward))
    "{bracket.name} {span_text(bracket.stretch.from, bracket.stretch.to)} toward {toward}"
  })

  places.join("; ")
}

// Writes one text above a forked road, one under its far branch, and one beside its side branch.
pub fn on_fork(above: Str = "", under: Str = "", beside: Str = "") -> Text {
  located([
    above,
    `ENTRANCE-------------300----------450----------600..(Diaz)`,
    "                      |{under}",
    `                      |`,
    "                      |{beside}",
    `                     420..(Chen)`,
  ])
}

test "the side that a bracket is on picks the branch" {
  expect on_fork(under: "   [A 100-400]") == "A 100-400 toward 450"
  expect on_fork(beside: each("[A 100-400]", " [A 100-400]")) == "A 100-400 toward 420"
  expect located([`ENTRANCE--+`, `          |`, `  [A 1-2] |`, `          9..(B)`])
    == "A 1-2 toward 9"
}

test "the work may go on past the markers that the bracket is between" {
  expect on_fork(under: "   [A 0-600]") == "A 0-600 toward 600"
  expect on_fork("         [A 0-300]") == "A 0-300 toward 300"
}

test "a long bracket may reach past a fork" {
  expect on_fork("            [Long name 0-300]") == "Long name 0-300 toward 300"
  expect on_fork("            [Long name 0-301]") == "Long name 0-301 toward 450"
}

test "brackets can be stacked" {
  expect on_fork("         [A 0-10]\n         [B 5-20]") == "A 0-10 toward 300; B 5-20 toward 300"
}

test "a bracket is refused unless its road is certain" {
  expect on_fork("         [A 0-400]").starts_with("the road forks at 300;")
  expect on_fork(under: " [A 300-400]").starts_with("this bracket is beside two branches")
  expect on_fork(beside: "  [A 300-400]").starts_with("put this bracket right beside the road")
  expect on_fork(beside: "[A 0-300]") == "this bracket says 0-300, but it's beside 300-420"
  expect on_fork(beside: "[A 0-421]") == "this repair runs to 421, but its branch ends at 420"
}

test "a bracket that's beside one branch's line and another's marker is refused" {
  expect located([
    `ENTRANCE--200-------------------------------600..(Diaz)`,
    `           |  [Culvert 300-400 $500]`,
    `           +--400..(Chen)`,
  ]).starts_with("this bracket is beside two branches")

  // The work may lie on either side of the marker.
  expect located([
    `ENTRANCE--200--+`,
    `           |   |`,
    `           |   +-------------------------600..(Diaz)`,
    "          400 [Culvert {each("380-400", "400-420")} $500]",
    `           |`,
    `          500..(Chen)`,
  ]).starts_with("this bracket is beside two branches")
}

test "a driveway isn't part of the road" {
  expect located([`             [A 0-5]`, `ENTRANCE--5-----------(B)`])
    .starts_with("put this bracket right beside the road")
}

test "a bracket that's beside both the road and a driveway is refused if it could mean either" {
  refusal = "this bracket is beside the driveway of (Brook), which isn't shared road; move it away"
  road = `ENTRANCE----------200-----------------500..(Ames)`
  home = `                (Brook)`
  expect located([
    road,
    each(`                   :[A 200-250]`, `                   : [A 0-201]`),
    home,
  ]) == refusal
  expect located([road, `         [A 0-250] :`, home]) == refusal
  expect located([
    `         [A 0-501]`,
    `ENTRANCE---500....(Brook)`,
    `            |`,
    `           600..(Ames)`,
  ]) == refusal
}

test "a bracket may reach the driveway of a home that lies beyond all of its work" {
  expect located([`         [Gravel 0-500]`, `ENTRANCE---500....(Brook)`])
    == "Gravel 0-500 toward 500"
  expect located([`ENTRANCE----------200`, `         [A 0-200] :`, `                (Brook)`])
    == "A 0-200 toward 200"
}

test "a bracket that's two spaces from a driveway isn't beside it" {
  rows = [`ENTRANCE--200-------------500..(Ames)`, `           :  [A 200-250]`, `        (Brook)`]
  expect located(rows) == "A 200-250 toward 500"
}

test "a branch with no length is still another branch, and a wide name counts to its end" {
  expect located([
    `ENTRANCE--200------------------------------600..(Diaz)`,
    `           |              [A 300-400]`,
    `          200........(陳家)`,
  ]).starts_with("this bracket is beside the driveway of (陳家)")
}

test "a home on another branch is named before one whose driveway the work runs past" {
  expect located([
    `ENTRANCE--200--------300---------------600..(Diaz)`,
    `           |          : [A 300-400] (Chen)`,
    `           |       (Brook)            :`,
    `           +-------------------------500`,
  ]).starts_with("this bracket is beside the driveway of (Chen)")
}

test "an excused home has to be in the sketch" {
  name = each("Dias", "Di az", "A", "")
  expect on_fork(beside: "[A 300-400 $5 except (Diaz) ({name})]")
    == "the sketch has no home called ({name})"
}

test "excusing a home doesn't let a bracket be beside its driveway" {
  expect located([
    `ENTRANCE----------200-----------------500..(Ames)`,
    `                   : [A 0-250 $5 except (Brook)]`,
    `                (Brook)`,
  ]).starts_with("this bracket is beside the driveway of (Brook)")
}
