Potholes: $900.00
=================
  From   To  Length     Cost  Shared by
     0  100     100  $300.00  Brook, Ames
   300  500     200  $600.00  Ames

  Home     Share
  Brook  $150.00
  Ames   $750.00

All repairs: $900.00
====================
  Home      Owes
  Brook  $150.00
  Ames   $750.00


Statement for Brook
===================
Your driveway meets the road at 200. Your way out is drawn with #.

[Potholes 0-100]   [Potholes 300-500 $900]
ENTRANCE########200--------------------------------------------500...(Ames)
                 #
              *Brook*

Potholes, a bill of $900.00: you pay $150.00
  From   To  Length     Cost  Homes  Your share
     0  100     100  $300.00      2     $150.00

You owe $150.00 in all.


Statement for Ames
==================
Your driveway meets the road at 500. Your way out is drawn with #.

[Potholes 0-100]   [Potholes 300-500 $900]
ENTRANCE########200############################################500###*Ames*
                 :
              (Brook)

Potholes, a bill of $900.00: you pay $750.00
  From   To  Length     Cost  Homes  Your share
     0  100     100  $300.00      2     $150.00
   300  500     200  $600.00      1     $600.00

You owe $750.00 in all.
