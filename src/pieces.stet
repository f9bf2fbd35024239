// Cuts repaired road into pieces, each of which is used by the same homes from end to end.
import ./numbers { Distance }
import ./road { Road, entrance, way_out_goes_on }

// The road between two distances, on the way from the entrance to the marker `toward`.
pub data Stretch { from: Distance, to: Distance, toward: Size } where 0 <= from < to

pub fn Stretch.length(self) -> Distance { @to - @from }

pub fn Stretch.is_on(self, road: Road) -> Bool {
  @toward < road.markers.size and @to <= road.distance(@toward)
}

// Whether two stretches have some road in common. Meeting end to end doesn't count.
pub fn Stretch.overlaps(self, other: Stretch, road: Road) -> Bool {
  parting = road.distance(road.parting(@toward, other.toward))
  max(@from, other.from) < min(min(@to, other.to), parting)
}

pub spec fn Stretch.is_part_of(self, whole: Stretch, road: Road) -> Bool {
  whole.from <= @from and @to <= whole.to and road.way_out_passes(whole.toward, @toward)
}

spec fn total_length(stretches: [Stretch]) -> Int {
  stretches.sum(stretch => stretch.to.units - stretch.from.units)
}

// Cuts a stretch at every driveway and fork, and returns the pieces from the far end inward. The
// homes that use a piece are those beyond its `toward`.
pub fn cut(road: Road, whole: Stretch) -> List<Stretch> {
  require whole.is_on(road)
  claim every piece in result { piece.is_on(road) and piece.is_part_of(whole, road) }
  claim total_length(result) == whole.length().units

  var pieces = List<Stretch>(), far = whole.toward, near = whole.toward
  while near != entrance {
    invariant road.distance(near) <= road.distance(far)
    invariant road.way_out_passes(whole.toward, near) and road.way_out_passes(whole.toward, far)
    invariant total_length(pieces)
      == whole.to.units - road.distance(far).units.clamp(whole.from.units, whole.to.units)

    proof way_out_goes_on(road, whole.toward, near)

    near = road.previous(near)
    if near != entrance and not road.is_junction(near) { continue }

    from = max(whole.from, road.distance(near))
    to = min(whole.to, road.distance(far))
    if from < to { pieces.push(Stretch { from, to, toward: far }) }
    far = near
  }

  pieces
}
