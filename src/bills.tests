import ./numbers { Distance }
import ./samples { forked_road, stretch }

fn repair(amount: Usd, stretches: [Stretch], excused: [Size] = []) -> Repair {
  Repair { name: "Gravel", amount, stretches, excused }
}

test "each piece costs by its length, and is shared by the homes beyond it" {
  bill = divide(forked_road(), repair(600, [stretch(0, 600, 4)]))
  expect bill.pieces.map(piece => piece.cost) == [100, 200, 300]
  expect bill.pieces.map(piece => piece.user_count()) == [3, 2, 1]
  expect bill.owed == [33.34, 133.33, 433.33]
}

test "nobody pays for a branch that they don't use, or for road past their driveway" {
  expect divide(forked_road(), repair(90, [stretch(300, 420, 5)])).owed == [0, 90, 0]
  expect divide(forked_road(), repair(90, [stretch(100, 300, 2)])).owed == [0, 45, 45]
}

test "one bill can cover two branches" {
  bill = divide(forked_road(), repair(300, [stretch(200, 400, 3), stretch(300, 400, 5)]))
  expect bill.owed == [0, 150, 150]
}

test "a bill of one cent, of nothing, and of the largest amount" {
  whole = [stretch(0, 600, 4)]
  expect divide(forked_road(), repair(0.01, whole)).owed == [0, 0, 0.01]
  expect divide(forked_road(), repair(0, whole)).owed == [0, 0, 0]
  largest = Usd.units(Int.max_value())
  expect divide(forked_road(), repair(largest, whole)).owed.sum() == largest
}

test "branches whose lengths add up to more than the largest distance" {
  var road = Road()
  farthest = Distance.units(Int.max_value())
  for name in ["East", "West"] { road.add_home(name, road.add_marker(0, farthest)) }
  bill = divide(road, repair(10, [stretch(0, farthest, 1), stretch(0, farthest, 2)]))
  expect bill.owed == [5, 5]
}

test "work that no home lies beyond can't be divided" {
  var road = forked_road()
  end = road.add_marker(4, 700)
  expect divide(road, repair(100, [stretch(500, 650, end)])) fails Unused {
    stretch: Stretch { from: 600, to: 650, .. },
    reason: :no_home_beyond,
  }
}

test "an excused home pays nothing, and the rest share the same pieces" {
  bill = divide(forked_road(), repair(600.03, [stretch(0, 600, 4)], excused: [0]))
  expect bill.pieces.map(piece => piece.cost) == [100.01, 200.01, 300.01]
  expect bill.pieces.map(piece => piece.user_count()) == [2, 2, 1]
  expect bill.owed == [0, 150.01, 450.02]
  expect not bill.is_shared_by(0)
}

test "excusing a home twice, or one that has no share, moves no money" {
  work = [stretch(100, 300, 2)]
  expect divide(forked_road(), repair(90, work, excused: [1, 1])).owed == [0, 0, 90]
  expect divide(forked_road(), repair(90, work, excused: [0])).owed == [0, 45, 45]
}

test "work that only excused homes lie beyond can't be divided" {
  expect divide(forked_road(), repair(600, [stretch(0, 600, 4)], excused: [2])) fails Unused {
    stretch: Stretch { from: 300, to: 600, .. },
    reason: :all_excused,
  }
}
