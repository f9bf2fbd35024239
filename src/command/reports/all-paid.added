Settling up
===========
  Home    Share     Paid  Received  Balance
  Ames  $133.34  $133.34     $0.00    $0.00
  Cole  $433.34  $433.34     $0.00    $0.00
  Diaz  $433.33  $900.00   $466.67    $0.00

  Nothing is left to pay.


Your share is $133.34 in all.
  (Ames) paid $100.01 for [Ditch]
  (Ames) paid $33.33 to (Diaz)
Your balance is $0.00.


Your share is $433.34 in all.
  (Cole) paid $433.34 to (Diaz)
Your balance is $0.00.


Your share is $433.33 in all.
  (Diaz) paid $450.00 for [Plowing]
  (Diaz) paid $450.00 for [Plowing]
  (Cole) paid $433.34 to (Diaz)
  (Ames) paid $33.33 to (Diaz)
Your balance is $0.00.
