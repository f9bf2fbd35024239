(Diaz) paid $4,400.00 for [Gravel]
(Evans) paid $500 for [Culvert] "deposit"
(Ames) paid $160 to (Diaz) "check 1042"
(Chen) paid $500 to (Diaz)
