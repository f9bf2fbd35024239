import ./helpers { problem_text }
import ./sketch { read_sketch }

// Returns each home with the markers on its way out, or else the problem.
fn traced(rows: [Str]) -> Text {
  road = trace_road(read_sketch(rows.join("\n"))).road catch e { return problem_text(e) }
  routes = road.homes.map(home => {
    var route = home.name, marker = home.marker
    while marker != entrance {
      route.add(" {distance_text(road.distance(marker))}")
      marker = road.previous(marker)
    }

    route
  })

  routes.join(", ")
}

test "homes are found on their branches, and put in order of distance and name" {
  rows = [
    `(Gate)     (Bo)           (Diaz)`,
    `  :         :              :`,
    `ENTRANCE---100---300-450--600`,
    `            :      \`,
    `          (Ames)    420-+`,
    `                        |`,
    `              (Chen)...420`,
  ]
  expect traced(rows) == "Gate, Ames 100, Bo 100, Chen 420 420 300 100, Diaz 600 450 300 100"
}

test "the road is traced from the entrance, whichever way it's drawn" {
  expect traced([`(A)..20--10--ENTRANCE--5..(B)`]) == "B 5, A 20 10"
}

test "a marker that decreases stops the tracing, even on a branch with no home" {
  expect traced([`(A)..10--20--ENTRANCE`])
    == "line 1, column 6: marker 10 comes after 20, but distances can't decrease away from the entrance"
  expect traced([`ENTRANCE--20--30..(A)`, `          |`, `          19.999`])
    .starts_with("line 3, column 11: marker 19.999 comes after 20")
  expect traced([`ENTRANCE--1--.5..(A)`]).starts_with("line 1, column 14: dots are for a driveway")
}

test "a road has one entrance and some homes" {
  expect traced([each("", "1..(A)")]).starts_with("write ENTRANCE")
  expect traced([`ENTRANCE--5--ENTRANCE`])
    .starts_with("line 1, column 14: this is a second ENTRANCE")
  expect traced([`ENTRANCE--5`]).starts_with("there are no homes")
}

test "a loop is refused" {
  expect traced([`ENTRANCE--5..(A)`, `   |      |`, `   +------+`])
    == "line 1, column 11: there are two ways from here to the entrance"
  expect traced([`ENTRANCE..(A)`, ` |  |`, ` +--+`])
    == "line 1, column 1: there are two ways from here to the entrance"
}

test "nothing that's drawn is left out" {
  expect traced([`ENTRANCE--5..(A) (B)`]) == "line 1, column 18: no line joins this to the entrance"
  expect traced([`ENTRANCE--5..(A)`, `7`]) == "line 2, column 1: no line joins this to the entrance"
  expect traced([`ENTRANCE--5..(A)`, `--`])
    == "line 2, column 1: this line isn't joined to the road"
}

test "a home has one driveway and a name of its own" {
  expect traced([`ENTRANCE--5..(A)..(B)`])
    .starts_with("line 1, column 17: this is a second line at (A)")
  expect traced([`(ann)..ENTRANCE--5..(Ann)`])
    == "line 1, column 21: the home at line 1, column 1 has the same name as this one"
}
