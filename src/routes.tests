import ./sketch { read_sketch }
import ./trace { trace_road }

const drawing = [
  `(Gate)     (田中) "Elm-Tree Lane"`,
  `  :         :`,
  `ENTRANCE---100---300---600..(Diaz)`,
  `                   \`,
  `      [Ditch 0-420] +--420`,
  `                        |`,
  `              ( Zoë )...+`,
]

fn route_of(name: Str) -> Text {
  sketch = read_sketch(drawing.join("\n"))
  layout = trace_road(sketch)
  home = layout.road.homes.find_where(it => it.name == name) else panic("no such home")
  highlighted(sketch, layout, home)
}

test "a route goes through bends and forks, and leaves the other branches alone" {
  expect route_of("Zoë").lines() == [
    `(Gate)     (田中) "Elm-Tree Lane"`,
    `  :         :`,
    `ENTRANCE###100###300---600..(Diaz)`,
    `                   #`,
    `      [Ditch 0-420] ###420`,
    `                        #`,
    `              * Zoë *####`,
  ]
}

test "a route stops at the home's own driveway" {
  expect route_of("田中").lines()[..3]
    == [`(Gate)     *田中* "Elm-Tree Lane"`, `  :         #`, `ENTRANCE###100---300---600..(Diaz)`]
  expect route_of("Gate").lines()[..3]
    == [`*Gate*     (田中) "Elm-Tree Lane"`, `  #         :`, `ENTRANCE---100---300---600..(Diaz)`]
}
