Gravel: $4,400.00
=================
  From   To  Length       Cost  Shared by
     0  200     200    $800.00  Ames, Brook, Chen, Evans, Diaz
   200  500     300  $1,200.00  Brook, Chen, Evans, Diaz
   500  700     200    $800.00  Chen, Evans
   500  650     150    $600.00  Brook, Diaz
   650  900     250  $1,000.00  Diaz

  Home       Share
  Ames     $160.00
  Brook    $760.00
  Chen     $860.00
  Evans    $860.00
  Diaz   $1,760.00

Culvert: $1,250.00
==================
  From   To  Length       Cost  Shared by
   820  840      20  $1,250.00  Evans

  Home       Share
  Evans  $1,250.00

All repairs: $5,650.00
======================
  Home        Owes
  Ames     $160.00
  Brook    $760.00
  Chen     $860.00
  Evans  $2,110.00
  Diaz   $1,760.00
