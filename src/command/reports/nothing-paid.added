Settling up
===========
  Home    Share   Paid  Received  Balance
  Ames  $133.34  $0.00     $0.00  $133.34
  Cole  $433.34  $0.00     $0.00  $433.34
  Diaz  $433.33  $0.00     $0.00  $433.33

  (Ames) pays $100.01 for [Ditch]
  (Cole) pays $900.00 for [Plowing]
  (Ames) pays $33.33 to (Cole)
  (Diaz) pays $433.33 to (Cole)


Your share is $133.34 in all.
You still owe $133.34.
  (Ames) pays $100.01 for [Ditch]
  (Ames) pays $33.33 to (Cole)


Your share is $433.34 in all.
You still owe $433.34.
  (Cole) pays $900.00 for [Plowing]
  (Ames) pays $33.33 to (Cole)
  (Diaz) pays $433.33 to (Cole)


Your share is $433.33 in all.
You still owe $433.33.
  (Diaz) pays $433.33 to (Cole)
