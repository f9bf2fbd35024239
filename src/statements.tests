import ./helpers { accounts_for }

test "a statement lists the pieces that a home shares, and the bills that it has no part in" {
  rows = [
    `          [Gravel 0-1.5 $100]`,
    `ENTRANCE--0.5-----1-----1.5--2..(Diaz)`,
    `           :      :   [Ditch 1-2 $7]`,
    `        (Ames) (Brook)`,
  ]
  expect statement(accounts_for(rows), 1).lines() == [
    `Statement for Brook`,
    `===================`,
    `Your driveway meets the road at 1. Your way out is drawn with #.`,
    "",
    `          [Gravel 0-1.5 $100]`,
    `ENTRANCE##0.5#####1-----1.5--2..(Diaz)`,
    `           :      #   [Ditch 1-2 $7]`,
    `        (Ames) *Brook*`,
    "",
    `Gravel, a bill of $100.00: you pay $27.78`,
    `  From   To  Length    Cost  Homes  Your share`,
    `     0  0.5     0.5  $33.34      3      $11.11`,
    `   0.5    1     0.5  $33.33      2      $16.67`,
    "",
    `Ditch, a bill of $7.00: not on your way out`,
    "",
    `You owe $27.78 in all.`,
  ]
}
