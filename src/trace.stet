// Traces the road in a sketch from its entrance.
import unicode
import ./lines { Line, exits, follow, is_place }
import ./numbers { distance_text }
import ./road { Road, entrance }
import ./sketch { Position, Problem, Sketch, problem }

// The road, and where each part of it is drawn.
pub data Layout {
  road: Road,
  lines: List<List<Position>>,       // For each marker, the cells of the line that leads up to it.
  driveways: List<Line>,             // One for each home.
  marker_of_label: Map<Size, Size>,  // By the index of the marker's label.
}

// A line, and the index of the label at its end that's nearer the entrance.
data Link { start: Size, line: Line }

fn find_entrance(sketch: Sketch) -> Size {
  first = sketch.labels.find_where(label => label.meaning is :entrance)
    else fail Problem { at: none, message: "write ENTRANCE where the road meets the public road" }
  if sketch.labels[first + 1..].first_where(label => label.meaning is :entrance) is some(second) {
    fail problem(second.at, "this is a second ENTRANCE, but a road can only have one")
  }

  first
}

// A home that was left out would raise its neighbors' shares, so all that's drawn has to be
// reached.
fn check_all_reached(sketch: Sketch, reached: Set<Size>, traced: Set<Position>) {
  for index, label in sketch.labels {
    if is_place(label.meaning) and not reached.has(index) {
      fail problem(label.at, "no line joins this to the entrance")
    }
  }

  for row, cells in sketch.rows {
    for column, cell in cells {
      at = Position { row, column }
      if cell is :stroke(_) | :corner and not traced.has(at) {
        fail problem(at, "this line isn't joined to the road")
      }
    }
  }
}

// Returns every line of the sketch, each of them after the one that leads to its start.
fn find_links(sketch: Sketch, origin: Size) -> List<Link> {
  var links = List<Link>(), reached = Set<Size>(), traced = Set<Position>(), waiting = Deque<Size>()
  reached.add(origin)
  waiting.push_back(origin)
  while waiting.pop_front() is some(start) {
    for exit in exits(sketch, sketch.labels[start]) {
      if traced.has(exit.at) { continue }
      if sketch.labels[start].meaning is :home(name) {
        fail problem(exit.at, "this is a second line at ({name}), but a home has just its driveway")
      }

      line = follow(sketch, exit)
      if not reached.add(line.end) {
        fail problem(sketch.labels[line.end].at, "there are two ways from here to the entrance")
      }

      traced.extend(line.cells)
      waiting.push_back(line.end)
      links.push(Link { start, line })
    }
  }

  check_all_reached(sketch, reached, traced)
  links
}

// Adds the marker that a line leads to, and returns its number.
fn Layout.add_marker(edit self, sketch: Sketch, previous: Size, line: Line) -> Size {
  // It goes on the road just as it's written, so one that decreases can't be mended or skipped.
  claim if succeeds {
    sketch.labels[line.end].meaning == :marker(@road.distance(result))
      and @road.previous(result) == previous
      and @road.distance(previous) <= @road.distance(result)
  }

  end = sketch.labels[line.end]
  :marker(distance) = end.meaning else panic("a line of road leads to a marker")

  // This also keeps ".5" from being read as a dot of road and then the distance 5.
  for at in line.cells {
    if sketch.cell(at) is :stroke(stroke) and stroke.is_dotted {
      fail problem(at, "dots are for a driveway, but these lead to a marker (write .5 as 0.5)")
    }
  }

  marker = @road.add_marker(previous, distance) catch _ {
    fail problem(
      end.at,
      "marker {distance_text(distance)} comes after {distance_text(@road.distance(previous))}, "
        + "but distances can't decrease away from the entrance",
    )
  }

  @lines.push(line.cells)
  marker
}

// A home that has been found, but isn't on the road yet.
data Driveway { name: Text, marker: Size, line: Line }

// Homes go in order of distance and then of name. That order settles who pays a leftover cent, so
// it mustn't depend on which way the road is drawn.
fn Layout.add_homes(edit self, sketch: Sketch, take driveways: List<Driveway>) {
  driveways.sort_by(it => (@road.distance(it.marker), unicode.name_key(it.name)))
  var places = Map<Text, Position>()
  for driveway in driveways {
    key = unicode.name_key(driveway.name)
    at = sketch.labels[driveway.line.end].at
    if places.get(key) is some(other) {
      fail problem(at, "the home at {other.text()} has the same name as this one")
    }

    places[key] = at
    @road.add_home(driveway.name, driveway.marker)
    @driveways.push(driveway.line)
  }
}

pub fn trace_road(sketch: Sketch) -> Layout {
  origin = find_entrance(sketch)
  var layout = Layout { road: Road(), lines: [[]], driveways: [], marker_of_label: Map() }
  var driveways = List<Driveway>()
  layout.marker_of_label[origin] = entrance
  for link in find_links(sketch, origin) {
    marker =
      layout.marker_of_label.get(link.start) else panic("a line's start is reached before it is")
    if sketch.labels[link.line.end].meaning is :home(name) {
      driveways.push(Driveway { name, marker, line: link.line })
    } else {
      added = layout.add_marker(sketch, marker, link.line)
      layout.marker_of_label[link.line.end] = added
    }
  }

  if driveways.is_empty() {
    fail Problem { at: none, message: "there are no homes; draw one like this: 120...(Name)" }
  }

  layout.add_homes(sketch, driveways)
  layout
}
