// The road as a tree of distance markers, apart from how it's drawn.
import ./names { NameIndex }
import ./numbers { Distance }

// Markers are numbered from the entrance outward. A marker's number also stands for the line of
// road that leads up to it.
pub const entrance: Size = 0

pub data Marker {
  distance: Distance,
  previous: Size,           // The next marker on the way out. The entrance has itself here.
  onward: List<Size> = [],  // The first marker of each branch that goes on from here.
  has_driveway: Bool = false,
}

// A home, and the marker where its driveway meets the road.
pub data Home { name: Text, marker: Size }

pub type Road { pub readonly markers: List<Marker>, pub readonly homes: List<Home> }
  claim @markers.size > 0 and @markers[entrance].distance == 0 and @markers[entrance].previous == 0
  claim every home in @homes { home.marker < @markers.size }
  claim every at in 1..@markers.size { @markers[at].previous < at }
  // Distances never decrease away from the entrance.
  claim every at in 1..@markers.size {
    @markers[@markers[at].previous].distance <= @markers[at].distance
  }
  // `has_driveway` and `onward` only repeat what the homes and each `previous` say.
  claim every at, marker in @markers {
    marker.has_driveway == @homes.any(home => home.marker == at)
  }
  claim every at in 1..@markers.size { @markers[@markers[at].previous].onward.has(at) }
  claim every at, marker in @markers {
    every next in marker.onward { 0 < next < @markers.size and @markers[next].previous == at }
  }
  claim every marker in @markers { marker.onward.all_distinct(next => next) }

pub data DecreasingMarker {}

pub fn Road.new() -> Road {
  Road { markers: [Marker { distance: 0, previous: entrance }], homes: [] }
}

pub fn Road.distance(self, marker: Size) -> Distance {
  require marker < @markers.size
  claim never panics

  @markers[marker].distance
}

pub fn Road.previous(self, marker: Size) -> Size {
  require marker < @markers.size
  claim never panics

  @markers[marker].previous
}

// Adds a marker beyond `previous`, and returns its number.
pub fn Road.add_marker(edit self, previous: Size, distance: Distance) -> Size {
  require previous < @markers.size
  claim fails == (distance < (old self).distance(previous))
  claim if succeeds {
    @distance(result) == distance and @previous(result) == previous
  }

  // The road that was already there stays as it was.
  claim @homes == old @homes and @markers.size == old @markers.size + Int(succeeds)
  claim every at, marker in old @markers {
    @distance(at) == marker.distance and @previous(at) == marker.previous
  }

  if distance < @distance(previous) { fail DecreasingMarker {} }
  added = @markers.size
  @markers[previous].onward.push(added)
  @markers.push(Marker { distance, previous })
  added
}

pub fn Road.add_home(edit self, name: Str, marker: Size) {
  require marker < @markers.size
  claim @homes == old @homes + [Home { name, marker }] and @markers.size == old @markers.size
  claim every at, before in old @markers {
    @distance(at) == before.distance and @previous(at) == before.previous
  }

  @markers[marker].has_driveway = true
  @homes.push(Home { name, marker })
}

// Finds each home's place in the order of the homes.
pub fn Road.homes_by_name(self) -> NameIndex { NameIndex(@homes.map(home => home.name[..])) }

pub spec fn Road.has_driveway_or_fork(self, marker: Int) -> Bool {
  @homes.any(home => home.marker == marker) or any a in 1..@markers.size {
    any b in 1..@markers.size { a != b and @previous(a) == marker and @previous(b) == marker }
  }
}

pub fn Road.is_junction(self, marker: Size) -> Bool {
  claim result == @has_driveway_or_fork(marker)

  @markers[marker].has_driveway or @markers[marker].onward.size > 1
}

// Whether someone who drives from `start` to the entrance is ever at `marker`.
pub spec fn Road.way_out_passes(self, start: Int, marker: Int) -> Bool {
  claim if result { marker <= start }
  decreases max(start, 0)

  if start == marker { return true }
  0 < start < @markers.size and @way_out_passes(@previous(start), marker)
}

pub proof fn way_out_goes_on(road: Road, start: Size, marker: Size) {
  require start < road.markers.size and road.way_out_passes(start, marker)
  claim marker <= start and road.distance(marker) <= road.distance(start)
  claim road.way_out_passes(start, road.previous(marker))
  decreases start

  if start != marker { way_out_goes_on(road, road.previous(start), marker) }
}

// A way out is a single path, which passes its markers in descending order.
pub proof fn way_out_is_one_path(road: Road, start: Size, far: Size, near: Size) {
  require start < road.markers.size and road.way_out_passes(start, far)
  claim road.way_out_passes(far, near) == (road.way_out_passes(start, near) and near <= far)
  decreases start

  if start != far { way_out_is_one_path(road, road.previous(start), far, near) }
}

// The marker that comes just after `marker`, on the way in to `start`.
pub spec fn Road.next_toward(self, start: Size, marker: Size) -> Size {
  require start < @markers.size and start != marker and @way_out_passes(start, marker)
  claim marker < result <= start and @previous(result) == marker and @way_out_passes(start, result)
  decreases start

  if @previous(start) == marker { start } else { @next_toward(@previous(start), marker) }
}

// The smallest bit of road that a sketch can name. It's the thousandth of a unit that starts at
// `distance`, on the line that leads up to `marker`. Only claims use it.
pub data Point { marker: Size, distance: Distance }

pub spec fn Road.has_point(self, point: Point) -> Bool {
  if not (0 < point.marker < @markers.size) { return false }
  end = @markers[point.marker]
  @markers[end.previous].distance <= point.distance < end.distance
}

pub spec fn Road.way_out_crosses(self, start: Int, point: Point) -> Bool {
  @has_point(point) and @way_out_passes(start, point.marker)
}

// The point of a way out that's at a given distance.
pub spec fn Road.point_at(self, start: Size, distance: Distance) -> Point {
  require start < @markers.size and 0 <= distance < @distance(start)
  claim result.distance == distance and @way_out_crosses(start, result)
  decreases start

  if distance < @distance(@previous(start)) { return @point_at(@previous(start), distance) }
  Point { marker: start, distance }
}

// Of the points on a way out, those before one of its markers are the ones on that marker's.
pub proof fn way_out_splits(road: Road, start: Size, marker: Size) {
  require start < road.markers.size and road.way_out_passes(start, marker)
  claim every point: Point {
    road.way_out_crosses(marker, point)
      == (road.way_out_crosses(start, point) and point.distance < road.distance(marker))
  } by {
    way_out_is_one_path(road, start, marker, point.marker)
    if road.way_out_crosses(start, point) and marker < point.marker {
      way_out_goes_on(road, road.previous(point.marker), marker)
    }
  }
}

// Says for each home whether its way out passes this marker.
pub fn Road.homes_beyond(self, marker: Size) -> List<Bool> {
  claim result.size == @homes.size
  claim every at, home in @homes { result[at] == @way_out_passes(home.marker, marker) }

  var is_beyond = List<Bool>()
  for at, each_marker in @markers {
    invariant is_beyond.size == at
    invariant every done in 0..at { is_beyond[done] == @way_out_passes(done, marker) }

    is_beyond.push(at == marker or (at != entrance and is_beyond[each_marker.previous]))
  }

  @homes.map(home => is_beyond[home.marker])
}

// Returns for each marker the first of the homes beyond it, or the number of homes if it has none.
pub fn Road.first_homes(self) -> List<Size> {
  var first: List<Size> = List.filled(@markers.size, @homes.size)
  for at, home in reverse @homes { first[home.marker] = at }
  for at, marker in reverse @markers {
    first[marker.previous] = min(first[marker.previous], first[at])
  }

  first
}

// Returns the last marker that the ways in to `a` and to `b` have in common.
pub fn Road.parting(self, a: Size, b: Size) -> Size {
  require a < @markers.size and b < @markers.size
  claim result < @markers.size
  claim every marker in 0..@markers.size {
    @way_out_passes(result, marker) == (@way_out_passes(a, marker) and @way_out_passes(b, marker))
  }

  var left = a, right = b
  while left != right {
    invariant every marker in 0..@markers.size {
      (@way_out_passes(left, marker) and @way_out_passes(right, marker))
        == (@way_out_passes(a, marker) and @way_out_passes(b, marker))
    }

    if left > right { left = @previous(left) } else { right = @previous(right) }
  }

  left
}
