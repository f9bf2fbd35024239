import ./samples { forked_road, stretch }

test "a stretch is cut at driveways and forks, but not at a plain marker" {
  expect cut(forked_road(), stretch(50, 500, 4))
    == [stretch(300, 500, 4), stretch(100, 300, 2), stretch(50, 100, 1)]
}

test "a stretch between two junctions stays whole" {
  expect cut(forked_road(), stretch(100, 300, 2)) == [stretch(100, 300, 2)]
  expect cut(forked_road(), stretch(110, 120, 5)) == [stretch(110, 120, 2)]
}

test "two markers at one distance leave no empty piece" {
  var road = forked_road()
  twin = road.add_marker(5, 420)
  end = road.add_marker(twin, 500)
  road.add_home("Eng", twin)
  expect cut(road, stretch(400, 500, end)) == [stretch(420, 500, end), stretch(400, 420, 5)]
}

test "stretches overlap only where they're on the same road" {
  road = forked_road()
  main = stretch(100, 600, 4)
  expect main.overlaps(stretch(299, 420, 5), road)
  expect not main.overlaps(stretch(300, 420, 5), road)
  expect not main.overlaps(stretch(0, 100, 1), road)
}
