Gravel: $4,400.00
=================
  From   To  Length       Cost  Shared by
     0  200     200    $800.00  Ames, Brook, Chen, Evans, Diaz
   200  500     300  $1,200.00  Brook, Chen, Evans, Diaz
   500  700     200    $800.00  Chen, Evans
   500  650     150    $600.00  Brook, Diaz
   650  900     250  $1,000.00  Diaz

  Home       Share
  Ames     $160.00
  Brook    $760.00
  Chen     $860.00
  Evans    $860.00
  Diaz   $1,760.00

Culvert: $1,250.00
==================
  From   To  Length       Cost  Shared by
   820  840      20  $1,250.00  Evans

  Home       Share
  Evans  $1,250.00

All repairs: $5,650.00
======================
  Home        Owes
  Ames     $160.00
  Brook    $760.00
  Chen     $860.00
  Evans  $2,110.00
  Diaz   $1,760.00

Settling up
===========
  Home       Share       Paid  Received     Balance
  Ames     $160.00    $160.00     $0.00       $0.00
  Brook    $760.00      $0.00     $0.00     $760.00
  Chen     $860.00    $500.00     $0.00     $360.00
  Evans  $2,110.00    $500.00     $0.00   $1,610.00
  Diaz   $1,760.00  $4,400.00   $660.00  -$1,980.00

  (Evans) pays $750.00 for [Culvert]
  (Brook) pays $760.00 to (Diaz)
  (Chen) pays $360.00 to (Diaz)
  (Evans) pays $860.00 to (Diaz)


Statement for Ames
==================
Your driveway meets the road at 200. Your way out is drawn with #.

"Alder Lane, in feet"

           *Ames*         (Brook)                           (Diaz)
             #               :  [Gravel 0-900 $4,400.00]      :
ENTRANCE####200------500----650-------------800-------------1,100
                      |
                      | [Gravel 500-700]
                      |
            (Chen)...700
                       \
                        +-------------------------950...(Evans)
                         [Culvert 820-840 $1,250]

Gravel, a bill of $4,400.00: you pay $160.00
  From   To  Length     Cost  Homes  Your share
     0  200     200  $800.00      5     $160.00

Culvert, a bill of $1,250.00: not on your way out

Your share is $160.00 in all.
  (Ames) paid $160.00 to (Diaz)
Your balance is $0.00.


Statement for Brook
===================
Your driveway meets the road at 650. Your way out is drawn with #.

"Alder Lane, in feet"

           (Ames)         *Brook*                           (Diaz)
             :               #  [Gravel 0-900 $4,400.00]      :
ENTRANCE####200######500####650-------------800-------------1,100
                      |
                      | [Gravel 500-700]
                      |
            (Chen)...700
                       \
                        +-------------------------950...(Evans)
                         [Culvert 820-840 $1,250]

Gravel, a bill of $4,400.00: you pay $760.00
  From   To  Length       Cost  Homes  Your share
     0  200     200    $800.00      5     $160.00
   200  500     300  $1,200.00      4     $300.00
   500  650     150    $600.00      2     $300.00

Culvert, a bill of $1,250.00: not on your way out

Your share is $760.00 in all.
You still owe $760.00.
  (Brook) pays $760.00 to (Diaz)


Statement for Chen
==================
Your driveway meets the road at 700. Your way out is drawn with #.

"Alder Lane, in feet"

           (Ames)         (Brook)                           (Diaz)
             :               :  [Gravel 0-900 $4,400.00]      :
ENTRANCE####200######500----650-------------800-------------1,100
                      #
                      # [Gravel 500-700]
                      #
            *Chen*###700
                       \
                        +-------------------------950...(Evans)
                         [Culvert 820-840 $1,250]

Gravel, a bill of $4,400.00: you pay $860.00
  From   To  Length       Cost  Homes  Your share
     0  200     200    $800.00      5     $160.00
   200  500     300  $1,200.00      4     $300.00
   500  700     200    $800.00      2     $400.00

Culvert, a bill of $1,250.00: not on your way out

Your share is $860.00 in all.
  (Chen) paid $500.00 to (Diaz)
You still owe $360.00.
  (Chen) pays $360.00 to (Diaz)


Statement for Evans
===================
Your driveway meets the road at 950. Your way out is drawn with #.

"Alder Lane, in feet"

           (Ames)         (Brook)                           (Diaz)
             :               :  [Gravel 0-900 $4,400.00]      :
ENTRANCE####200######500----650-------------800-------------1,100
                      #
                      # [Gravel 500-700]
                      #
            (Chen)...700
                       #
                        ##########################950###*Evans*
                         [Culvert 820-840 $1,250]

Gravel, a bill of $4,400.00: you pay $860.00
  From   To  Length       Cost  Homes  Your share
     0  200     200    $800.00      5     $160.00
   200  500     300  $1,200.00      4     $300.00
   500  700     200    $800.00      2     $400.00

Culvert, a bill of $1,250.00: you pay $1,250.00
  From   To  Length       Cost  Homes  Your share
   820  840      20  $1,250.00      1   $1,250.00

Your share is $2,110.00 in all.
  (Evans) paid $500.00 for [Culvert]
You still owe $1,610.00.
  (Evans) pays $750.00 for [Culvert]
  (Evans) pays $860.00 to (Diaz)


Statement for Diaz
==================
Your driveway meets the road at 1,100. Your way out is drawn with #.

"Alder Lane, in feet"

           (Ames)         (Brook)                           *Diaz*
             :               :  [Gravel 0-900 $4,400.00]      #
ENTRANCE####200######500####650#############800#############1,100
                      |
                      | [Gravel 500-700]
                      |
            (Chen)...700
                       \
                        +-------------------------950...(Evans)
                         [Culvert 820-840 $1,250]

Gravel, a bill of $4,400.00: you pay $1,760.00
  From   To  Length       Cost  Homes  Your share
     0  200     200    $800.00      5     $160.00
   200  500     300  $1,200.00      4     $300.00
   500  650     150    $600.00      2     $300.00
   650  900     250  $1,000.00      1   $1,000.00

Culvert, a bill of $1,250.00: not on your way out

Your share is $1,760.00 in all.
  (Diaz) paid $4,400.00 for [Gravel]
  (Ames) paid $160.00 to (Diaz)
  (Chen) paid $500.00 to (Diaz)
You are owed $1,980.00.
  (Brook) pays $760.00 to (Diaz)
  (Chen) pays $360.00 to (Diaz)
  (Evans) pays $860.00 to (Diaz)
