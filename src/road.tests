import ./samples { forked_road }

test "a marker may repeat the distance before it, but not fall below it" {
  var road = forked_road()
  expect road.add_marker(5, 419.999) fails DecreasingMarker {}
  expect road.add_marker(5, 420) == 6
}

test "the homes beyond a marker" {
  road = forked_road()
  expect road.homes_beyond(entrance) == [true, true, true]
  expect road.homes_beyond(1) == [true, true, true]
  expect road.homes_beyond(2) == [false, true, true]
  expect road.homes_beyond(3) == [false, false, true]
  expect road.homes_beyond(5) == [false, true, false]
}

test "the first home beyond each marker" {
  var road = forked_road()
  _ = road.add_marker(4, 700)
  road.add_home("Dunn", 4)
  expect road.first_homes() == [0, 0, 1, 2, 2, 1, 4]
}

test "driveways and forks are junctions, and a plain marker isn't" {
  road = forked_road()
  expect road.is_junction(1) and road.is_junction(2) and not road.is_junction(3)
}

test "where two routes part" {
  road = forked_road()
  expect road.parting(4, 5) == 2 and road.parting(5, 4) == 2
  expect road.parting(4, 1) == 1 and road.parting(3, 3) == 3
}
