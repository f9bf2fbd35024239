// Reads a bracket such as [Gravel 100-450 $1,200.00], and finds the road that it means. Its written
// distances say where the work starts and ends, and its place in the drawing only picks the branch.
import unicode
import ./numbers { Distance, Usd, distance_text, read_distance, read_money }
import ./pieces { Stretch }
import ./road { Road }
import ./sketch { Label, Position, Problem, Sketch, problem }
import ./trace { Layout }

pub data Bracket { at: Position, name: Text, amount: Usd?, stretch: Stretch }

data Wording { name: Text, from: Distance, to: Distance, amount: Usd? }

// Only the end of a bracket is charged, so a stretch or an amount in its name would be left out.
fn may_hide_stretch_or_amount(name: Str) -> Bool {
  for at, byte in name.bytes {
    is_between_digits = name.get(at - 1) is some('0'..='9') and name.get(at + 1) is some('0'..='9')
    if byte == '$' or (byte == '-' and is_between_digits) { return true }
  }

  false
}

fn read_wording(text: Str, at: Position) -> Wording {
  var words = unicode.words(text), amount: Usd? = none
  if words.last() is some(last) and last.starts_with("$") {
    amount = read_money(last)
      else fail problem(at, "can't read {last} as an amount, such as $1,200 or $85.50")
    words.truncate(words.size - 1)
  }

  how_to_write = problem(at, "write a repair like this: [Gravel 100-450 $1,200.00]")
  (near, some(far)) = (words.pop() else "").cut('-') else fail how_to_write
  from = read_distance(near) else fail how_to_write
  to = read_distance(far) else fail how_to_write
  if words.is_empty() { fail how_to_write }

  name = words.join(" ")
  if may_hide_stretch_or_amount(name) {
    fail problem(
      at,
      "a repair's name can't hold a $, or a digit, a hyphen and a digit in a row; "
        + "each stretch needs its own bracket with the same name, with the amount in just one",
    )
  }

  if from >= to {
    fail problem(at, "a repair runs from a smaller distance to a larger one")
  }

  Wording { name, from, to, amount }
}

fn is_bracket(sketch: Sketch, at: Position) -> Bool {
  sketch.cell(at) is :label(index) and sketch.labels[index].meaning is :bracket(_)
}

// Returns the cells just above and below a bracket, looking past any that are stacked with it, and
// those at either end, looking past one space.
fn cells_alongside(sketch: Sketch, bracket: Label) -> List<Position> {
  var cells = List<Position>()
  for direction in [-1, 1] {
    for start in bracket.positions() {
      var at = start
      while is_bracket(sketch, at) { at.row += direction }
      cells.push(at)
    }

    var side = bracket.at
    side.column += if direction < 0 { -1 } else { bracket.width }
    if sketch.cell(side) is :blank { side.column += direction }
    cells.push(side)
  }

  cells
}

fn span_text(from: Distance, to: Distance) -> Text { "{distance_text(from)}-{distance_text(to)}" }

// Whether the work's distances take in some of the stretch that leads up to `marker`.
fn Wording.could_be_on(self, road: Road, marker: Size) -> Bool {
  road.distance(road.previous(marker)) < @to and @from < road.distance(marker)
}

fn beside_two_branches(at: Position) -> Problem {
  problem(at, "this bracket is beside two branches; move it away from the one that it isn't for")
}

// Picks the farthest of the stretches alongside that the work is on. Each is named by the marker
// that it leads up to.
fn pick_branch(road: Road, alongside: [Size], wording: Wording, at: Position) -> Size {
  [first, ..] = alongside
    else fail problem(at, "put this bracket right beside the road, between two distance markers")

  worked_on = alongside.filter(marker => wording.could_be_on(road, marker))
  farthest = worked_on.max() else {
    drawn = span_text(road.distance(road.previous(first)), road.distance(first))
    fail problem(
      at,
      "this bracket says {span_text(wording.from, wording.to)}, but it's beside {drawn}",
    )
  }

  if worked_on.any(marker => road.parting(marker, farthest) != marker) {
    fail beside_two_branches(at)
  }

  farthest
}

// Goes outward from `start` to the first marker that's at or past the end of the work.
fn marker_past(road: Road, start: Size, end: Distance, at: Position) -> Size {
  claim if succeeds { result < road.markers.size and end <= road.distance(result) }

  var marker = start
  while road.distance(marker) < end {
    here = distance_text(road.distance(marker))
    marker = match road.markers[marker].onward {
      [next] => next
      [] => fail problem(
        at,
        "this repair runs to {distance_text(end)}, but its branch ends at {here}",
      )
      else => fail problem(
        at,
        "the road forks at {here}; move this bracket beside the far end of the work",
      )
    }
  }

  marker
}

// A marker is part of its branch, so a bracket beside one could mean the road on either side of it.
// Those on the way in to `toward` raise no doubt, which lets a long bracket reach past a fork.
fn check_not_on_other_branch(
  road: Road,
  alongside: [Size],
  toward: Size,
  wording: Wording,
  at: Position,
) {
  for marker in alongside {
    if road.parting(marker, toward) == marker { continue }
    if wording.could_be_on(road, marker)
        or road.markers[marker].onward.any(next => wording.could_be_on(road, next)) {
      fail beside_two_branches(at)
    }
  }
}

// A driveway leaves the road as a branch does, so work that runs past its marker could be on it.
// Work that ends by then can't be, which lets a long bracket reach past the end of its road.
fn check_not_on_driveway(road: Road, alongside: [Size], wording: Wording, at: Position) {
  for index in alongside {
    home = road.homes[index]
    if road.distance(home.marker) < wording.to {
      fail problem(
        at,
        "this bracket is beside the driveway of ({home.name}), which isn't shared road; move it away",
      )
    }
  }
}

// Returns the sketch's brackets in reading order.
pub fn read_brackets(sketch: Sketch, layout: Layout) -> List<Bracket> {
  claim if succeeds {
    every bracket in result { bracket.stretch.is_on(layout.road) }
  }

  claim if succeeds {
    result.size == sketch.labels.count(label => label.meaning is :bracket(_))
  }

  var leads_to = Map<Position, Size>()
  for marker, cells in layout.stretches {
    for at in cells { leads_to[at] = marker }
  }

  var marker_at = Map<Position, Size>()
  for index, marker in layout.marker_of_label {
    for at in sketch.labels[index].positions() { marker_at[at] = marker }
  }

  var driveway_of = Map<Position, Size>()
  for home, driveway in layout.driveways {
    for at in driveway.cells { driveway_of[at] = home }
  }

  var brackets = List<Bracket>()
  for label in sketch.labels {
    :bracket(text) = label.meaning else continue
    wording = read_wording(text, label.at)
    alongside = cells_alongside(sketch, label)
    stretches = alongside.filter_map(at => leads_to.get(at))
    markers = alongside.filter_map(at => marker_at.get(at))
    homes = alongside.filter_map(at => driveway_of.get(at))
    branch = pick_branch(layout.road, stretches, wording, label.at)
    toward = marker_past(layout.road, branch, wording.to, label.at)
    check_not_on_other_branch(layout.road, markers, toward, wording, label.at)
    check_not_on_driveway(layout.road, homes, wording, label.at)
    stretch = Stretch { from: wording.from, to: wording.to, toward }
    brackets.push(Bracket { at: label.at, name: wording.name, amount: wording.amount, stretch })
  }

  brackets
}
