"Alder Lane, in feet"

           (Ames)         (Brook)                           (Diaz)
             :               :  [Gravel 0-900 $4,400.00]      :
ENTRANCE----200------500----650-------------800-------------1,100
                      |
                      | [Gravel 500-700]
                      |
            (Chen)...700
                       \
                        +-------------------------950...(Evans)
                         [Culvert 820-840 $1,250]
