// Follows a drawn line from one label to the next.
import ./sketch { Axis, Label, Meaning, Position, Sketch, problem }

table Heading | rows: Int | columns: Int | axis: Axis {
  east        | 0         | 1            | :horizontal
  southeast   | 1         | 1            | :falling
  south       | 1         | 0            | :vertical
  southwest   | 1         | -1           | :rising
  west        | 0         | -1           | :horizontal
  northwest   | -1        | -1           | :falling
  north       | -1        | 0            | :vertical
  northeast   | -1        | 1            | :rising
}

// The first cell of a line that leaves a label or a corner, and the way that it goes.
pub type Exit { pub readonly at: Position, heading: Heading }

// `end` is the index of the label that the line leads to.
pub data Line { cells: List<Position>, end: Size }

fn step(from: Position, heading: Heading) -> Position {
  Position { row: from.row + heading.rows, column: from.column + heading.columns }
}

// A stroke only joins what it points at, so a line that runs alongside isn't an exit.
fn exits_from(sketch: Sketch, from: Position) -> List<Exit> {
  Heading.all
    .map(heading => Exit { at: step(from, heading), heading })
    .filter(exit => sketch.cell(exit.at) is :stroke(stroke) and stroke.axis == exit.heading.axis)
}

pub fn exits(sketch: Sketch, label: Label) -> List<Exit> {
  label.positions().flat_map(at => exits_from(sketch, at))
}

pub fn is_place(meaning: Meaning) -> Bool {
  match meaning {
    :entrance | :marker(_) | :home(_) => true
    :bracket(_) | :note => false
  }
}

fn turn(sketch: Sketch, corner: Position, came_from: Position) -> Heading {
  match exits_from(sketch, corner).filter(exit => exit.at != came_from) {
    [exit] => exit.heading
    [] => fail problem(corner, "this line stops short of a distance marker or a home")
    else => fail problem(corner, "a fork or a driveway needs its distance written in place of +")
  }
}

pub fn follow(sketch: Sketch, exit: Exit) -> Line {
  var cells: List<Position> = [exit.at], heading = exit.heading
  loop {
    last = cells[cells.size - 1]
    next = step(last, heading)
    match sketch.cell(next) {
      :label(end) if is_place(sketch.labels[end].meaning) => return Line { cells, end }
      :label(_) | :blank =>
        fail problem(last, "this line stops short of a distance marker or a home")
      :corner => heading = turn(sketch, next, last)
      :stroke(stroke) => if stroke.axis != heading.axis {
        fail problem(next, "lines meet here; draw a bend with +, and a fork with its distance")
      }
    }

    cells.push(next)
  }
}
