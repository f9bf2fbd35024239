Exceptional washout: $300.00
============================
  From   To  Length     Cost  Shared by
   0.5  500   499.5  $300.00  Chen, Diaz

  Home    Share
  Chen  $150.00
  Diaz  $150.00

Culvert 1: $500.00
==================
  From   To  Length     Cost  Shared by
   700  800     100  $500.00  Chen

  Home    Share
  Chen  $500.00

All repairs: $800.00
====================
  Home     Owes
  Chen  $650.00
  Diaz  $150.00

Settling up
===========
  Home    Share     Paid  Received   Balance
  Chen  $650.00    $0.00     $0.00   $650.00
  Diaz  $150.00  $300.00     $0.00  -$150.00

  (Chen) pays $500.00 for [Culvert 1]
  (Chen) pays $150.00 to (Diaz)


Statement for Chen
==================
Your driveway meets the road at 900. Your way out is drawn with #.

"Plowed all winter, except in thaws"

ENTRANCE############################500-----------------------------900...(Diaz)
  [Exceptional washout 0.5-500 $300] #
                                     #       [Culvert 1 700-800 $500]
                                     #####600###########################900###*Chen*

Exceptional washout, a bill of $300.00: you pay $150.00
  From   To  Length     Cost  Homes  Your share
   0.5  500   499.5  $300.00      2     $150.00

Culvert 1, a bill of $500.00: you pay $500.00
  From   To  Length     Cost  Homes  Your share
   700  800     100  $500.00      1     $500.00

Your share is $650.00 in all.
You still owe $650.00.
  (Chen) pays $500.00 for [Culvert 1]
  (Chen) pays $150.00 to (Diaz)


Statement for Diaz
==================
Your driveway meets the road at 900. Your way out is drawn with #.

"Plowed all winter, except in thaws"

ENTRANCE############################500#############################900###*Diaz*
  [Exceptional washout 0.5-500 $300] |
                                     |       [Culvert 1 700-800 $500]
                                     +----600---------------------------900...(Chen)

Exceptional washout, a bill of $300.00: you pay $150.00
  From   To  Length     Cost  Homes  Your share
   0.5  500   499.5  $300.00      2     $150.00

Culvert 1, a bill of $500.00: not on your way out

Your share is $150.00 in all.
  (Diaz) paid $300.00 for [Exceptional washout]
You are owed $150.00.
  (Chen) pays $150.00 to (Diaz)
