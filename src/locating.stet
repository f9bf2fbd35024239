// Finds the road that a bracket means. Its written distances say where the work starts and ends,
// and what's drawn beside it only picks the branch.
import ./beside { Beside }
import ./mistakes { Mistake, mistake }
import ./numbers { Distance, distance_text, span_text }
import ./pieces { Stretch }
import ./road { Point, Road, way_out_goes_on, way_out_splits }
import ./wording { Wording }

// Whether the work's distances take in some of the line that leads up to `marker`.
fn could_be_on(wording: Wording, road: Road, marker: Size) -> Bool {
  road.distance(road.previous(marker)) < wording.to and wording.from < road.distance(marker)
}

fn beside_two_branches() -> Mistake {
  mistake("this bracket is beside two branches; move it away from the one that it isn't for")
}

// Picks the farthest of the lines alongside that the work is on. Each is named by the marker
// that it leads up to.
fn pick_branch(road: Road, alongside: [Size], wording: Wording) -> Size {
  [first, ..] = alongside
    else fail mistake("put this bracket right beside the road, between two distance markers")

  worked_on = alongside.filter(marker => could_be_on(wording, road, marker))
  farthest = worked_on.max() else {
    drawn = span_text(road.distance(road.previous(first)), road.distance(first))
    fail mistake("this bracket says {span_text(wording.from, wording.to)}, but it's beside {drawn}")
  }

  if worked_on.any(marker => road.parting(marker, farthest) != marker) {
    fail beside_two_branches()
  }

  farthest
}

// Goes outward from `start` to the first marker that's at or past the end of the work.
fn marker_past(road: Road, start: Size, end: Distance) -> Size {
  claim if succeeds { result < road.markers.size and end <= road.distance(result) }

  var marker = start
  while road.distance(marker) < end {
    here = distance_text(road.distance(marker))
    marker = match road.markers[marker].onward {
      [next] => next
      [] => fail mistake("this repair runs to {distance_text(end)}, but its branch ends at {here}")
      else =>
        fail mistake("the road forks at {here}; move this bracket beside the far end of the work")
    }
  }

  marker
}

// Whether someone who drives from `start` to the entrance crosses all of the work.
spec fn drives_over_all(road: Road, start: Size, work: Stretch) -> Bool {
  every point: Point {
    if work.covers(point, road) { road.way_out_crosses(start, point) }
  }
}

// Whether a marker is on the way in to the work, along it, or beyond all of it.
spec fn is_in_line_with(road: Road, marker: Size, work: Stretch) -> Bool {
  road.way_out_passes(work.toward, marker) or drives_over_all(road, marker, work)
}

proof fn driven_up_to_parting(road: Road, start: Size, work: Stretch) {
  require work.is_on(road) and start < road.markers.size
  claim drives_over_all(road, start, work)
    == (work.to <= road.distance(road.parting(start, work.toward)))

  parting = road.parting(start, work.toward)
  way_out_splits(road, work.toward, parting)
  way_out_splits(road, start, parting)
  if road.distance(parting) < work.to {
    missed = road.point_at(work.toward, max(work.from, road.distance(parting)))
    prove work.covers(missed, road) and not road.way_out_crosses(start, missed)
  }
}

// Whether the marker's way out parts from the work's road at a fork before the far end of the work.
fn is_on_other_branch(road: Road, marker: Size, work: Stretch) -> Bool {
  require work.is_on(road) and marker < road.markers.size
  claim result == not is_in_line_with(road, marker, work)
  claim drives_over_all(road, marker, work) == (not result and work.to <= road.distance(marker))

  parting = road.parting(marker, work.toward)
  proof driven_up_to_parting(road, marker, work)
  proof way_out_goes_on(road, marker, parting)
  parting != marker and road.distance(parting) < work.to
}

// A bracket beside another branch could mean that branch, whichever distances are written there.
// One that parts where the work has ended raises no doubt, so a long bracket can reach past a fork.
fn check_not_on_other_branch(road: Road, markers: [Size], work: Stretch) {
  require work.is_on(road)
  claim succeeds == markers.all(marker => is_in_line_with(road, marker, work))

  if markers.any(marker => is_on_other_branch(road, marker, work)) { fail beside_two_branches() }
}

// A bracket beside a home on another branch could mean that branch. A driveway leaves the road as a
// branch does, so work that runs past its marker could be on it. Work that ends by then can't be,
// which lets a long bracket reach past the end of its road.
fn check_clear_of_homes(road: Road, driveways: [Size], names: [Size], work: Stretch) {
  require work.is_on(road)
  claim succeeds
    == (driveways.all(home => drives_over_all(road, road.homes[home].marker, work))
      and not names.any(home => is_on_other_branch(road, road.homes[home].marker, work)))

  on_other_branch =
    (driveways + names).filter(home => is_on_other_branch(road, road.homes[home].marker, work))
  run_past = driveways.filter(home => road.distance(road.homes[home].marker) < work.to)
  if (on_other_branch + run_past).first() is some(home) {
    fail mistake(
      "this bracket is beside the driveway of ({road.homes[home].name}), "
        + "which isn't shared road; move it away"
    )
  }
}

// A bracket with several mistakes is refused for the first that's checked here.
pub fn locate(road: Road, beside: Beside, wording: Wording) -> Stretch {
  claim if succeeds {
    result.is_on(road) and result.from == wording.from and result.to == wording.to
  }

  // A bracket beside another branch's line, marker or home is never charged to anyone.
  claim if succeeds {
    every marker in beside.lines + beside.markers { is_in_line_with(road, marker, result) }
  }

  claim if succeeds {
    every home in beside.driveways + beside.names {
      is_in_line_with(road, road.homes[home].marker, result)
    }
  }

  branch = pick_branch(road, beside.lines, wording)
  toward = marker_past(road, branch, wording.to)
  work = Stretch { from: wording.from, to: wording.to, toward }
  check_not_on_other_branch(road, beside.lines + beside.markers, work)
  check_clear_of_homes(road, beside.driveways, beside.names, work)
  work
}
