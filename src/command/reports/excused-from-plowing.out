Gravel: $1,000.00
=================
  From   To  Length     Cost  Shared by
     0  200     200  $400.00  Ames, Brook, Chen
   200  350     150  $300.00  Brook, Chen
   350  500     150  $300.00  Chen

  Home     Share
  Ames   $133.34
  Brook  $283.33
  Chen   $583.33

Snow: $600.00
=============
  From   To  Length     Cost  Shared by
     0  200     200  $240.00  Brook, Chen
   200  350     150  $180.00  Brook, Chen
   350  500     150  $180.00  Chen

  Home     Share
  Brook  $210.00
  Chen   $390.00

All repairs: $1,600.00
======================
  Home      Owes
  Ames   $133.34
  Brook  $493.33
  Chen   $973.33


Statement for Ames
==================
Your driveway meets the road at 200. Your way out is drawn with #.

[Gravel 0-500 $1,000]
[Snow 0-500 $600 except (Ames)]
ENTRANCE######200------------350-----------500...(Chen)
               #              :
             *Ames*        (Brook)

Gravel, a bill of $1,000.00: you pay $133.34
  From   To  Length     Cost  Homes  Your share
     0  200     200  $400.00      3     $133.34

Snow, a bill of $600.00: you are excused

You owe $133.34 in all.


Statement for Brook
===================
Your driveway meets the road at 350. Your way out is drawn with #.

[Gravel 0-500 $1,000]
[Snow 0-500 $600 except (Ames)]
ENTRANCE######200############350-----------500...(Chen)
               :              #
             (Ames)        *Brook*

Gravel, a bill of $1,000.00: you pay $283.33
  From   To  Length     Cost  Homes  Your share
     0  200     200  $400.00      3     $133.33
   200  350     150  $300.00      2     $150.00

Snow, a bill of $600.00: you pay $210.00
  From   To  Length     Cost  Homes  Your share
     0  200     200  $240.00      2     $120.00
   200  350     150  $180.00      2      $90.00

You owe $493.33 in all.


Statement for Chen
==================
Your driveway meets the road at 500. Your way out is drawn with #.

[Gravel 0-500 $1,000]
[Snow 0-500 $600 except (Ames)]
ENTRANCE######200############350###########500###*Chen*
               :              :
             (Ames)        (Brook)

Gravel, a bill of $1,000.00: you pay $583.33
  From   To  Length     Cost  Homes  Your share
     0  200     200  $400.00      3     $133.33
   200  350     150  $300.00      2     $150.00
   350  500     150  $300.00      1     $300.00

Snow, a bill of $600.00: you pay $390.00
  From   To  Length     Cost  Homes  Your share
     0  200     200  $240.00      2     $120.00
   200  350     150  $180.00      2      $90.00
   350  500     150  $180.00      1     $180.00

You owe $973.33 in all.
