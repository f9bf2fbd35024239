Gravel: $4,400.00
=================
  From   To  Length       Cost  Shared by
     0  200     200    $800.00  Ames, Brook, Chen, Evans, Diaz
   200  500     300  $1,200.00  Brook, Chen, Evans, Diaz
   500  700     200    $800.00  Chen, Evans
   500  650     150    $600.00  Brook, Diaz
   650  900     250  $1,000.00  Diaz

  Home       Share
  Ames     $160.00
  Brook    $760.00
  Chen     $860.00
  Evans    $860.00
  Diaz   $1,760.00

Culvert: $1,250.00
==================
  From   To  Length       Cost  Shared by
   820  840      20  $1,250.00  Evans

  Home       Share
  Evans  $1,250.00

All repairs: $5,650.00
======================
  Home        Owes
  Ames     $160.00
  Brook    $760.00
  Chen     $860.00
  Evans  $2,110.00
  Diaz   $1,760.00


Statement for Ames
==================
Your driveway meets the road at 200. Your way out is drawn with #.

"Alder Lane, in feet"

           *Ames*         (Brook)                           (Diaz)
             #               :  [Gravel 0-900 $4,400.00]      :
ENTRANCE####200------500----650-------------800-------------1,100
                      |
                      | [Gravel 500-700]
                      |
            (Chen)...700
                       \
                        +-------------------------950...(Evans)
                         [Culvert 820-840 $1,250]

Gravel, a bill of $4,400.00: you pay $160.00
  From   To  Length     Cost  Homes  Your share
     0  200     200  $800.00      5     $160.00

Culvert, a bill of $1,250.00: not on your way out

You owe $160.00 in all.


Statement for Brook
===================
Your driveway meets the road at 650. Your way out is drawn with #.

"Alder Lane, in feet"

           (Ames)         *Brook*                           (Diaz)
             :               #  [Gravel 0-900 $4,400.00]      :
ENTRANCE####200######500####650-------------800-------------1,100
                      |
                      | [Gravel 500-700]
                      |
            (Chen)...700
                       \
                        +-------------------------950...(Evans)
                         [Culvert 820-840 $1,250]

Gravel, a bill of $4,400.00: you pay $760.00
  From   To  Length       Cost  Homes  Your share
     0  200     200    $800.00      5     $160.00
   200  500     300  $1,200.00      4     $300.00
   500  650     150    $600.00      2     $300.00

Culvert, a bill of $1,250.00: not on your way out

You owe $760.00 in all.


Statement for Chen
==================
Your driveway meets the road at 700. Your way out is drawn with #.

"Alder Lane, in feet"

           (Ames)         (Brook)                           (Diaz)
             :               :  [Gravel 0-900 $4,400.00]      :
ENTRANCE####200######500----650-------------800-------------1,100
                      #
                      # [Gravel 500-700]
                      #
            *Chen*###700
                       \
                        +-------------------------950...(Evans)
                         [Culvert 820-840 $1,250]

Gravel, a bill of $4,400.00: you pay $860.00
  From   To  Length       Cost  Homes  Your share
     0  200     200    $800.00      5     $160.00
   200  500     300  $1,200.00      4     $300.00
   500  700     200    $800.00      2     $400.00

Culvert, a bill of $1,250.00: not on your way out

You owe $860.00 in all.


Statement for Evans
===================
Your driveway meets the road at 950. Your way out is drawn with #.

"Alder Lane, in feet"

           (Ames)         (Brook)                           (Diaz)
             :               :  [Gravel 0-900 $4,400.00]      :
ENTRANCE####200######500----650-------------800-------------1,100
                      #
                      # [Gravel 500-700]
                      #
            (Chen)...700
                       #
                        ##########################950###*Evans*
                         [Culvert 820-840 $1,250]

Gravel, a bill of $4,400.00: you pay $860.00
  From   To  Length       Cost  Homes  Your share
     0  200     200    $800.00      5     $160.00
   200  500     300  $1,200.00      4     $300.00
   500  700     200    $800.00      2     $400.00

Culvert, a bill of $1,250.00: you pay $1,250.00
  From   To  Length       Cost  Homes  Your share
   820  840      20  $1,250.00      1   $1,250.00

You owe $2,110.00 in all.


Statement for Diaz
==================
Your driveway meets the road at 1,100. Your way out is drawn with #.

"Alder Lane, in feet"

           (Ames)         (Brook)                           *Diaz*
             :               :  [Gravel 0-900 $4,400.00]      #
ENTRANCE####200######500####650#############800#############1,100
                      |
                      | [Gravel 500-700]
                      |
            (Chen)...700
                       \
                        +-------------------------950...(Evans)
                         [Culvert 820-840 $1,250]

Gravel, a bill of $4,400.00: you pay $1,760.00
  From   To  Length       Cost  Homes  Your share
     0  200     200    $800.00      5     $160.00
   200  500     300  $1,200.00      4     $300.00
   500  650     150    $600.00      2     $300.00
   650  900     250  $1,000.00      1   $1,000.00

Culvert, a bill of $1,250.00: not on your way out

You owe $1,760.00 in all.
