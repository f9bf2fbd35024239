// Redraws the sketch with one home's way out highlighted.
import ./road { entrance }
import ./sketch { Position, Sketch }
import ./trace { Layout }

spec fn is_drawn_on_way_out(layout: Layout, start: Size, at: Position) -> Bool {
  any marker in 1..layout.lines.size {
    layout.road.way_out_passes(start, marker) and layout.lines[marker].has(at)
  }
}

// Returns the cells of a home's driveway, and of the road from there to the entrance.
fn route_cells(layout: Layout, home: Size) -> Set<Position> {
  claim every at: Position {
    result.has(at)
      == (layout.driveways[home].cells.has(at)
        or is_drawn_on_way_out(layout, layout.road.homes[home].marker, at))
  }

  var cells = Set.of(layout.driveways[home].cells), marker = layout.road.homes[home].marker
  while marker != entrance {
    invariant every at: Position {
      (cells.has(at) or is_drawn_on_way_out(layout, marker, at))
        == (layout.driveways[home].cells.has(at)
          or is_drawn_on_way_out(layout, layout.road.homes[home].marker, at))
    }

    cells.extend(layout.lines[marker])
    marker = layout.road.previous(marker)
  }

  cells
}

// The route is drawn with #, and the home is *starred*. They aren't colored, so that they still
// show on paper and in an email.
pub fn highlighted(sketch: Sketch, layout: Layout, home: Size) -> Text {
  route = route_cells(layout, home)
  var drawing = ""
  for row, cells in sketch.rows {
    for column, cell in cells {
      at = Position { row, column }
      match cell {
        :blank => drawing.push(' ')
        :corner => drawing.push(if route.has(at) { '#' } else { '+' })
        :stroke(stroke) => drawing.push_char(if route.has(at) { '#' } else { Char(stroke.symbol) })
        :label(index) => {
          label = sketch.labels[index]
          if label.at != at { continue }
          is_home = index == layout.driveways[home].end
          drawing.add(if is_home { "*{label.text[1..label.text.size - 1]}*" } else { label.text })
        }
      }
    }

    drawing.push('\n')
  }

  drawing
}
