// Cuts repaired road into pieces, each of which is used by the same homes from end to end.
import ./numbers { Distance }
import ./road { Home, Point, Road, entrance, way_out_goes_on, way_out_is_one_path, way_out_splits }

// The road between two distances, on the way from the entrance to the marker `toward`.
pub data Stretch { from: Distance, to: Distance, toward: Size } where 0 <= from < to

pub fn Stretch.length(self) -> Distance { @to - @from }

pub fn Stretch.is_on(self, road: Road) -> Bool {
  @toward < road.markers.size and @to <= road.distance(@toward)
}

pub spec fn Stretch.covers(self, point: Point, road: Road) -> Bool {
  road.way_out_crosses(@toward, point) and @from <= point.distance < @to
}

pub spec fn times_covered(stretches: [Stretch], point: Point, road: Road) -> Int {
  stretches.count(stretch => stretch.covers(point, road))
}

// Whether no driveway or fork comes after the stretch's start and before the marker `toward`.
pub spec fn Stretch.is_unbroken(self, road: Road) -> Bool {
  every marker in 0..@toward {
    if road.way_out_passes(@toward, marker) and @from < road.distance(marker) {
      not road.has_driveway_or_fork(marker)
    }
  }
}

// Whether two stretches have some road in common. Meeting end to end doesn't count.
pub fn Stretch.overlaps(self, other: Stretch, road: Road) -> Bool {
  require @is_on(road) and other.is_on(road)
  claim result == any point: Point { @covers(point, road) and other.covers(point, road) }

  parting = road.parting(@toward, other.toward)
  start = max(@from, other.from)
  proof way_out_splits(road, parting, parting)
  prove if start < min(min(@to, other.to), road.distance(parting)) {
    @covers(road.point_at(parting, start), road)
      and other.covers(road.point_at(parting, start), road)
  }

  start < min(min(@to, other.to), road.distance(parting))
}

pub spec fn Stretch.is_part_of(self, whole: Stretch, road: Road) -> Bool {
  whole.from <= @from and @to <= whole.to and road.way_out_passes(whole.toward, @toward)
}

pub spec fn total_length(stretches: [Stretch]) -> Int {
  stretches.sum(stretch => stretch.to.units - stretch.from.units)
}

// Whoever drives over one point of an unbroken stretch has come from its `toward` or beyond.
pub proof fn unbroken_is_driven_whole(road: Road, stretch: Stretch, home: Home, marker: Size) {
  require stretch.is_on(road) and stretch.is_unbroken(road) and road.homes.has(home)
  require road.way_out_passes(stretch.toward, marker) and stretch.from < road.distance(marker)
  claim road.way_out_passes(home.marker, marker) == road.way_out_passes(home.marker, stretch.toward)
  decreases stretch.toward - marker

  if road.way_out_passes(home.marker, stretch.toward) {
    way_out_is_one_path(road, home.marker, stretch.toward, marker)
  } else if road.way_out_passes(home.marker, marker) {
    // There's no junction at the marker, so both ways go on to the same one.
    next = road.next_toward(stretch.toward, marker)
    prove road.next_toward(home.marker, marker) == next
    unbroken_is_driven_whole(road, stretch, home, next)
  }
}

// Cuts a stretch at every driveway and fork, and returns the pieces from the far end inward. The
// homes that use a piece are those beyond its `toward`.
pub fn cut(road: Road, whole: Stretch) -> List<Stretch> {
  require whole.is_on(road)
  claim every piece in result { piece.is_on(road) and piece.is_part_of(whole, road) }
  claim total_length(result) == whole.length().units

  // The pieces cover all of the stretch just once, and nothing else.
  claim every point: Point {
    times_covered(result, point, road) == Int(whole.covers(point, road))
  }

  // It's cut at every driveway and fork, and nowhere else.
  claim every piece in result { piece.is_unbroken(road) }
  claim every piece in result {
    piece.to == whole.to
      or (piece.to == road.distance(piece.toward) and road.has_driveway_or_fork(piece.toward))
  }

  var pieces = List<Stretch>(), far = whole.toward, near = whole.toward
  while near != entrance {
    invariant road.distance(near) <= road.distance(far)
    invariant total_length(pieces)
      == whole.to.units - road.distance(far).units.clamp(whole.from.units, whole.to.units)

    // The next piece runs from `far` in to `near`, and has met no junction yet.
    invariant road.way_out_passes(far, near)
    invariant far == whole.toward or far == entrance or road.has_driveway_or_fork(far)
    invariant every marker in near..far {
      if road.way_out_passes(far, marker) { not road.has_driveway_or_fork(marker) }
    }

    // All of the work beyond `far` is in the pieces already.
    invariant every point: Point {
      times_covered(pieces, point, road)
        == Int(whole.covers(point, road) and road.distance(far) <= point.distance)
    }

    proof way_out_goes_on(road, whole.toward, near)
    proof way_out_splits(road, whole.toward, far)
    prove every marker in 0..far {
      if road.way_out_passes(far, marker) { marker >= near or marker <= road.previous(near) }
    } by {
      way_out_is_one_path(road, far, near, marker)
    }

    near = road.previous(near)
    if near != entrance and not road.is_junction(near) { continue }

    prove every marker in 0..=near {
      if road.way_out_passes(far, marker) { road.distance(marker) <= road.distance(near) }
    } by {
      way_out_goes_on(road, near, marker)
    }

    from = max(whole.from, road.distance(near))
    to = min(whole.to, road.distance(far))
    if from < to { pieces.push(Stretch { from, to, toward: far }) }
    far = near
  }

  pieces
}
