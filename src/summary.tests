import ./helpers { accounts_for }

test "a long list of names is cut short" {
  rows = [
    `           (A) (B) (C) (D) (E) (F) (G)`,
    `            :   :   :   :   :   :   :`,
    `ENTRANCE----1---2---3---4---5---6---7`,
    `          [Gravel 0-3 $30]`,
  ]
  lines = summary(accounts_for(rows)).lines().map(line => Text(line))
  expect lines[3] == "     0   1       1  $10.00  A, B, C, D, E and 2 more"
  expect lines[5] == "     2   3       1  $10.00  C, D, E, F, G"
}
