test "only the users pay, and the first of them get the leftover cents" {
  var odd_cents = [0; 4]
  expect share_equally(1.01, [true, false, true, true], edit odd_cents) == [0.34, none, 0.34, 0.33]
  expect odd_cents == [1, 0, 1, 0]
}

test "the homes take turns to pay the leftover cent" {
  var odd_cents = [0; 3]
  expect share_equally(1, [true; 3], edit odd_cents) == [0.34, 0.33, 0.33]
  expect share_equally(1, [true; 3], edit odd_cents) == [0.33, 0.34, 0.33]
  expect share_equally(0.02, [true; 3], edit odd_cents) == [0.01, 0, 0.01]
}

test "the largest amount" {
  var odd_cents = [0; 1]
  largest = Usd.units(Int.max_value())
  expect share_equally(largest, [true], edit odd_cents) == [largest]
}
