Settling up
===========
  Home       Share       Paid   Received     Balance
  Ames     $160.00  $1,250.00      $0.00  -$1,090.00
  Brook    $760.00  $1,000.00      $0.00    -$240.00
  Chen     $860.00  $4,400.00  $1,000.00  -$2,540.00
  Evans  $2,110.00      $0.00      $0.00   $2,110.00
  Diaz   $1,760.00      $0.00      $0.00   $1,760.00

  (Evans) pays $1,090.00 to (Ames)
  (Evans) pays $240.00 to (Brook)
  (Evans) pays $780.00 to (Chen)
  (Diaz) pays $1,760.00 to (Chen)


Your share is $160.00 in all.
  (Ames) paid $1,250.00 for [Culvert]
You are owed $1,090.00.
  (Evans) pays $1,090.00 to (Ames)


Your share is $760.00 in all.
  (Brook) paid $1,000.00 to (Chen)
You are owed $240.00.
  (Evans) pays $240.00 to (Brook)


Your share is $860.00 in all.
  (Chen) paid $4,400.00 for [Gravel]
  (Brook) paid $1,000.00 to (Chen)
You are owed $2,540.00.
  (Evans) pays $780.00 to (Chen)
  (Diaz) pays $1,760.00 to (Chen)


Your share is $2,110.00 in all.
You still owe $2,110.00.
  (Evans) pays $1,090.00 to (Ames)
  (Evans) pays $240.00 to (Brook)
  (Evans) pays $780.00 to (Chen)


Your share is $1,760.00 in all.
You still owe $1,760.00.
  (Diaz) pays $1,760.00 to (Chen)
