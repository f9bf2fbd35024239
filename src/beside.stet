// Finds what's drawn beside a bracket.
import ./sketch { Label, Position, Sketch }
import ./trace { Layout }

// A line is named by the marker that it leads up to, and a driveway or a name by its home.
pub data Beside {
  lines: List<Size> = [],
  markers: List<Size> = [],
  driveways: List<Size> = [],
  names: List<Size> = [],
}

type Feature = line(Size) | marker(Size) | driveway(Size) | name(Size)

// What each part of the drawing is. A label goes by its index, and a line by each of its cells.
pub type Features { by_label: Map<Size, Feature>, by_cell: Map<Position, Feature> }

pub fn Features.new(layout: Layout) -> Features {
  var by_label = Map<Size, Feature>(), by_cell = Map<Position, Feature>()
  for label, marker in layout.marker_of_label { by_label[label] = :marker(marker) }
  for marker, cells in layout.lines {
    for at in cells { by_cell[at] = :line(marker) }
  }

  for home, driveway in layout.driveways {
    by_label[driveway.end] = :name(home)
    for at in driveway.cells { by_cell[at] = :driveway(home) }
  }

  Features { by_label, by_cell }
}

fn Features.drawn_at(self, sketch: Sketch, at: Position) -> Feature? {
  if sketch.cell(at) is :label(index) { @by_label.get(index) } else { @by_cell.get(at) }
}

pub fn Features.beside(self, sketch: Sketch, bracket: Label) -> Beside {
  var beside = Beside {}
  for at in cells_alongside(sketch, bracket) {
    feature = @drawn_at(sketch, at) else continue
    match feature {
      :line(marker) => beside.lines.push(marker)
      :marker(marker) => beside.markers.push(marker)
      :driveway(home) => beside.driveways.push(home)
      :name(home) => beside.names.push(home)
    }
  }

  beside
}

fn is_bracket(sketch: Sketch, at: Position) -> Bool {
  sketch.cell(at) is :label(index) and sketch.labels[index].meaning is :bracket(_)
}

// Returns the cells just above and below a bracket, looking past any that are stacked with it, and
// those at either end, looking past one space.
fn cells_alongside(sketch: Sketch, bracket: Label) -> List<Position> {
  var cells = List<Position>()
  for direction in [-1, 1] {
    for start in bracket.positions() {
      var at = start
      while is_bracket(sketch, at) { at.row += direction }
      cells.push(at)
    }

    var side = bracket.at
    side.column += if direction < 0 { -1 } else { bracket.width }
    if sketch.cell(side) is :blank { side.column += direction }
    cells.push(side)
  }

  cells
}
