Snow: $1,100.03
===============
  From   To  Length     Cost  Shared by
     0  200     200  $200.01  Chen, Evans, Diaz
   200  500     300  $300.01  Chen, Evans, Diaz
   500  700     200  $200.00  Chen, Evans
   500  900     400  $400.01  Diaz

  Home     Share
  Chen   $266.68
  Evans  $266.67
  Diaz   $566.68

All repairs: $1,100.03
======================
  Home      Owes
  Ames     $0.00
  Chen   $266.68
  Evans  $266.67
  Lot 7    $0.00
  Diaz   $566.68


Statement for Ames
==================
Your driveway meets the road at 200. Your way out is drawn with #.

                          [Snow 0-900 $1,100.03 except (lot 7) (AMES)]
ENTRANCE####200------500----------------------------------------------------900...(Diaz)
             #        |
          *Ames*      | [Snow 500-700]
                      |
            (Chen)...700...(Lot 7)
                      :
                   (Evans)

Snow, a bill of $1,100.03: you are excused

You owe $0.00 in all.


Statement for Chen
==================
Your driveway meets the road at 700. Your way out is drawn with #.

                          [Snow 0-900 $1,100.03 except (lot 7) (AMES)]
ENTRANCE####200######500----------------------------------------------------900...(Diaz)
             :        #
          (Ames)      # [Snow 500-700]
                      #
            *Chen*###700...(Lot 7)
                      :
                   (Evans)

Snow, a bill of $1,100.03: you pay $266.68
  From   To  Length     Cost  Homes  Your share
     0  200     200  $200.01      3      $66.67
   200  500     300  $300.01      3     $100.01
   500  700     200  $200.00      2     $100.00

You owe $266.68 in all.


Statement for Evans
===================
Your driveway meets the road at 700. Your way out is drawn with #.

                          [Snow 0-900 $1,100.03 except (lot 7) (AMES)]
ENTRANCE####200######500----------------------------------------------------900...(Diaz)
             :        #
          (Ames)      # [Snow 500-700]
                      #
            (Chen)...700...(Lot 7)
                      #
                   *Evans*

Snow, a bill of $1,100.03: you pay $266.67
  From   To  Length     Cost  Homes  Your share
     0  200     200  $200.01      3      $66.67
   200  500     300  $300.01      3     $100.00
   500  700     200  $200.00      2     $100.00

You owe $266.67 in all.


Statement for Lot 7
===================
Your driveway meets the road at 700. Your way out is drawn with #.

                          [Snow 0-900 $1,100.03 except (lot 7) (AMES)]
ENTRANCE####200######500----------------------------------------------------900...(Diaz)
             :        #
          (Ames)      # [Snow 500-700]
                      #
            (Chen)...700###*Lot 7*
                      :
                   (Evans)

Snow, a bill of $1,100.03: you are excused

You owe $0.00 in all.


Statement for Diaz
==================
Your driveway meets the road at 900. Your way out is drawn with #.

                          [Snow 0-900 $1,100.03 except (lot 7) (AMES)]
ENTRANCE####200######500####################################################900###*Diaz*
             :        |
          (Ames)      | [Snow 500-700]
                      |
            (Chen)...700...(Lot 7)
                      :
                   (Evans)

Snow, a bill of $1,100.03: you pay $566.68
  From   To  Length     Cost  Homes  Your share
     0  200     200  $200.01      3      $66.67
   200  500     300  $300.01      3     $100.00
   500  900     400  $400.01      1     $400.01

You owe $566.68 in all.
