All repairs: $0.00
==================
  Home    Owes
  Ames   $0.00
  Brook  $0.00

Settling up
===========
  Home   Share    Paid  Received  Balance
  Ames   $0.00  $25.00     $0.00  -$25.00
  Brook  $0.00   $0.00    $25.00   $25.00

  (Brook) pays $25.00 to (Ames)


Statement for Ames
==================
Your driveway meets the road at 200. Your way out is drawn with #.

ENTRANCE###200---500...(Brook)
            #
          *Ames*

Your share is $0.00 in all.
  (Ames) paid $25.00 to (Brook)
  (Brook) paid $0.00 to (Ames)
You are owed $25.00.
  (Brook) pays $25.00 to (Ames)


Statement for Brook
===================
Your driveway meets the road at 500. Your way out is drawn with #.

ENTRANCE###200###500###*Brook*
            :
          (Ames)

Your share is $0.00 in all.
  (Ames) paid $25.00 to (Brook)
  (Brook) paid $0.00 to (Ames)
You still owe $25.00.
  (Brook) pays $25.00 to (Ames)
