// Reads a bracket such as [Gravel 100-450 $1,200.00], and finds the road that it means. Its written
// distances say where the work starts and ends, and its place in the drawing only picks the branch.
import ./mistakes { Mistake, mistake }
import ./names { NameIndex, home_called }
import ./numbers { Distance, Usd, distance_text }
import ./pieces { Stretch }
import ./road { Point, Road, way_out_goes_on, way_out_splits }
import ./sketch { Label, Position, Sketch, problem }
import ./trace { Layout }
import ./wording { Wording, check_first_distance, read_wording }

// `excused` has the homes that follow `except`, by their places in the order of the homes.
pub data Bracket { at: Position, name: Text, amount: Usd?, stretch: Stretch, excused: List<Size> }

fn is_bracket(sketch: Sketch, at: Position) -> Bool {
  sketch.cell(at) is :label(index) and sketch.labels[index].meaning is :bracket(_)
}

// Returns the cells just above and below a bracket, looking past any that are stacked with it, and
// those at either end, looking past one space.
fn cells_alongside(sketch: Sketch, bracket: Label) -> List<Position> {
  var cells = List<Position>()
  for direction in [-1, 1] {
    for start in bracket.positions() {
      var at = start
      while is_bracket(sketch, at) { at.row += direction }
      cells.push(at)
    }

    var side = bracket.at
    side.column += if direction < 0 { -1 } else { bracket.width }
    if sketch.cell(side) is :blank { side.column += direction }
    cells.push(side)
  }

  cells
}

fn span_text(from: Distance, to: Distance) -> Text { "{distance_text(from)}-{distance_text(to)}" }

// Whether the work's distances take in some of the stretch that leads up to `marker`.
fn could_be_on(wording: Wording, road: Road, marker: Size) -> Bool {
  road.distance(road.previous(marker)) < wording.to and wording.from < road.distance(marker)
}

fn beside_two_branches() -> Mistake {
  mistake("this bracket is beside two branches; move it away from the one that it isn't for")
}

// Picks the farthest of the stretches alongside that the work is on. Each is named by the marker
// that it leads up to.
fn pick_branch(road: Road, alongside: [Size], wording: Wording) -> Size {
  [first, ..] = alongside
    else fail mistake("put this bracket right beside the road, between two distance markers")

  worked_on = alongside.filter(marker => could_be_on(wording, road, marker))
  farthest = worked_on.max() else {
    drawn = span_text(road.distance(road.previous(first)), road.distance(first))
    fail mistake("this bracket says {span_text(wording.from, wording.to)}, but it's beside {drawn}")
  }

  if worked_on.any(marker => road.parting(marker, farthest) != marker) {
    fail beside_two_branches()
  }

  farthest
}

// Goes outward from `start` to the first marker that's at or past the end of the work.
fn marker_past(road: Road, start: Size, end: Distance) -> Size {
  claim if succeeds { result < road.markers.size and end <= road.distance(result) }

  var marker = start
  while road.distance(marker) < end {
    here = distance_text(road.distance(marker))
    marker = match road.markers[marker].onward {
      [next] => next
      [] => fail mistake("this repair runs to {distance_text(end)}, but its branch ends at {here}")
      else =>
        fail mistake("the road forks at {here}; move this bracket beside the far end of the work")
    }
  }

  marker
}

// Whether someone who drives from `start` to the entrance crosses all of the work.
spec fn drives_over_all(road: Road, start: Size, work: Stretch) -> Bool {
  every point: Point {
    if work.covers(point, road) { road.way_out_crosses(start, point) }
  }
}

// Whether a marker is on the way in to the work, along it, or beyond all of it.
spec fn is_in_line_with(road: Road, marker: Size, work: Stretch) -> Bool {
  road.way_out_passes(work.toward, marker) or drives_over_all(road, marker, work)
}

proof fn driven_up_to_parting(road: Road, start: Size, work: Stretch) {
  require work.is_on(road) and start < road.markers.size
  claim drives_over_all(road, start, work)
    == (work.to <= road.distance(road.parting(start, work.toward)))

  parting = road.parting(start, work.toward)
  way_out_splits(road, work.toward, parting)
  way_out_splits(road, start, parting)
  if road.distance(parting) < work.to {
    missed = road.point_at(work.toward, max(work.from, road.distance(parting)))
    prove work.covers(missed, road) and not road.way_out_crosses(start, missed)
  }
}

// Whether the marker's way out parts from the work's road at a fork before the far end of the work.
fn is_on_other_branch(road: Road, marker: Size, work: Stretch) -> Bool {
  require work.is_on(road) and marker < road.markers.size
  claim result == not is_in_line_with(road, marker, work)
  claim drives_over_all(road, marker, work) == (not result and work.to <= road.distance(marker))

  parting = road.parting(marker, work.toward)
  proof driven_up_to_parting(road, marker, work)
  proof way_out_goes_on(road, marker, parting)
  parting != marker and road.distance(parting) < work.to
}

// A bracket beside another branch could mean that branch, whichever distances are written there.
// One that parts where the work has ended raises no doubt, so a long bracket can reach past a fork.
fn check_not_on_other_branch(road: Road, markers: [Size], work: Stretch) {
  require work.is_on(road)
  claim succeeds == markers.all(marker => is_in_line_with(road, marker, work))

  if markers.any(marker => is_on_other_branch(road, marker, work)) { fail beside_two_branches() }
}

// A bracket beside a home on another branch could mean that branch. A driveway leaves the road as a
// branch does, so work that runs past its marker could be on it. Work that ends by then can't be,
// which lets a long bracket reach past the end of its road.
fn check_clear_of_homes(road: Road, driveways: [Size], names: [Size], work: Stretch) {
  require work.is_on(road)
  claim succeeds
    == (driveways.all(home => drives_over_all(road, road.homes[home].marker, work))
      and not names.any(home => is_on_other_branch(road, road.homes[home].marker, work)))

  on_other_branch =
    (driveways + names).filter(home => is_on_other_branch(road, road.homes[home].marker, work))
  run_past = driveways.filter(home => road.distance(road.homes[home].marker) < work.to)
  if (on_other_branch + run_past).first() is some(home) {
    fail mistake(
      "this bracket is beside the driveway of ({road.homes[home].name}), "
        + "which isn't shared road; move it away"
    )
  }
}

// What's drawn beside a bracket. A line is named by the marker that it leads up to, and a driveway
// or a name by its home.
data Beside { lines: List<Size>, markers: List<Size>, driveways: List<Size>, names: List<Size> }

// Finds the road that a bracket means.
fn locate(road: Road, beside: Beside, wording: Wording) -> Stretch {
  claim if succeeds {
    result.is_on(road) and result.from == wording.from and result.to == wording.to
  }

  // A bracket beside another branch's line, marker or home is never charged to anyone.
  claim if succeeds {
    every marker in beside.lines + beside.markers { is_in_line_with(road, marker, result) }
  }

  claim if succeeds {
    every home in beside.driveways + beside.names {
      is_in_line_with(road, road.homes[home].marker, result)
    }
  }

  branch = pick_branch(road, beside.lines, wording)
  toward = marker_past(road, branch, wording.to)
  work = Stretch { from: wording.from, to: wording.to, toward }
  check_not_on_other_branch(road, beside.lines + beside.markers, work)
  check_clear_of_homes(road, beside.driveways, beside.names, work)
  work
}

fn read_bracket(text: Str, at: Position, beside: Beside, road: Road, homes: NameIndex) -> Bracket {
  claim if succeeds { result.stretch.is_on(road) }

  wording = read_wording(text)
  excused = wording.excused.map(name => home_called(name, homes))
  stretch = locate(road, beside, wording)
  Bracket { at, name: wording.name, amount: wording.amount, stretch, excused }
}

// Returns the sketch's brackets in reading order.
pub fn read_brackets(sketch: Sketch, layout: Layout) -> List<Bracket> {
  claim if succeeds {
    every bracket in result { bracket.stretch.is_on(layout.road) }
  }

  claim if succeeds {
    result.size == sketch.labels.count(label => label.meaning is :bracket(_))
  }

  var leads_to = Map<Position, Size>()
  for marker, cells in layout.stretches {
    for at in cells { leads_to[at] = marker }
  }

  var marker_at = Map<Position, Size>()
  for index, marker in layout.marker_of_label {
    for at in sketch.labels[index].positions() { marker_at[at] = marker }
  }

  var driveway_of = Map<Position, Size>(), name_of = Map<Position, Size>()
  for home, driveway in layout.driveways {
    for at in driveway.cells { driveway_of[at] = home }
    for at in sketch.labels[driveway.end].positions() { name_of[at] = home }
  }

  homes = layout.road.homes_by_name()
  var brackets = List<Bracket>()
  for label in sketch.labels {
    :bracket(text) = label.meaning else continue
    alongside = cells_alongside(sketch, label)
    beside = Beside {
      lines: alongside.filter_map(at => leads_to.get(at)),
      markers: alongside.filter_map(at => marker_at.get(at)),
      driveways: alongside.filter_map(at => driveway_of.get(at)),
      names: alongside.filter_map(at => name_of.get(at)),
    }

    bracket = read_bracket(text, label.at, beside, layout.road, homes) catch Mistake { message } {
      fail problem(label.at, message)
    }

    brackets.push(bracket)
  }

  brackets
}

pub fn check_first_distances(sketch: Sketch) {
  for label in sketch.labels {
    :bracket(text) = label.meaning else continue
    check_first_distance(text) catch Mistake { message } { fail problem(label.at, message) }
  }
}
