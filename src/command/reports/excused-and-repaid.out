Ditch: $90.00
=============
  From   To  Length    Cost  Shared by
     0  200     200  $90.00  Brook, Ames, Chen

  Home    Share
  Brook  $30.00
  Ames   $30.00
  Chen   $30.00

Snow: $600.01
=============
  From   To  Length     Cost  Shared by
     0  200     200  $240.00  Brook, Chen
   200  500     300  $360.01  Chen

  Home     Share
  Brook  $120.00
  Chen   $480.01

All repairs: $690.01
====================
  Home      Owes
  Brook  $150.00
  Ames    $30.00
  Chen   $510.01

Settling up
===========
  Home     Share     Paid  Received   Balance
  Brook  $150.00   $90.00     $0.00    $60.00
  Ames    $30.00  $200.00     $0.00  -$170.00
  Chen   $510.01    $0.00     $0.00   $510.01

  (Chen) pays $400.01 for [Snow]
  (Brook) pays $60.00 to (Ames)
  (Chen) pays $110.00 to (Ames)


Statement for Brook
===================
Your driveway meets the road at 200. Your way out is drawn with #.

[Ditch 0-200 $90]
[Snow 0-500 $600.01 except (Ames)]
ENTRANCE######200--------------------------500...(Chen)
               #                            :
            *Brook*                       (Ames)

Ditch, a bill of $90.00: you pay $30.00
  From   To  Length    Cost  Homes  Your share
     0  200     200  $90.00      3      $30.00

Snow, a bill of $600.01: you pay $120.00
  From   To  Length     Cost  Homes  Your share
     0  200     200  $240.00      2     $120.00

Your share is $150.00 in all.
  (Brook) paid $90.00 for [Ditch]
You still owe $60.00.
  (Brook) pays $60.00 to (Ames)


Statement for Ames
==================
Your driveway meets the road at 500. Your way out is drawn with #.

[Ditch 0-200 $90]
[Snow 0-500 $600.01 except (Ames)]
ENTRANCE######200##########################500...(Chen)
               :                            #
            (Brook)                       *Ames*

Ditch, a bill of $90.00: you pay $30.00
  From   To  Length    Cost  Homes  Your share
     0  200     200  $90.00      3      $30.00

Snow, a bill of $600.01: you are excused

Your share is $30.00 in all.
  (Ames) paid $200.00 for [Snow]
You are owed $170.00.
  (Brook) pays $60.00 to (Ames)
  (Chen) pays $110.00 to (Ames)


Statement for Chen
==================
Your driveway meets the road at 500. Your way out is drawn with #.

[Ditch 0-200 $90]
[Snow 0-500 $600.01 except (Ames)]
ENTRANCE######200##########################500###*Chen*
               :                            :
            (Brook)                       (Ames)

Ditch, a bill of $90.00: you pay $30.00
  From   To  Length    Cost  Homes  Your share
     0  200     200  $90.00      3      $30.00

Snow, a bill of $600.01: you pay $480.01
  From   To  Length     Cost  Homes  Your share
     0  200     200  $240.00      2     $120.00
   200  500     300  $360.01      1     $360.01

Your share is $510.01 in all.
You still owe $510.01.
  (Chen) pays $400.01 for [Snow]
  (Chen) pays $110.00 to (Ames)
