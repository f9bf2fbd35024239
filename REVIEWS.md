# Reviews

## 2027-01-07, at b5fd2f4: no bug found

### What I tried
- About 9,500 random sketches against a throwaway exact model. They had bends, all eight directions,
  several homes at a marker, repeated markers, bills with several brackets, `except`, and names like
  `(Lot [7])`, `(A$h)` and `(except)`. Every share, route and refusal agreed. The 4,900 that were
  accepted also got payments, had lines of the list recorded, and had slips made in them, with no
  wrong list and no panic. Another 1,000 were refused as too crowded, which the model didn't judge.
- Twenty ways to write a bracket, most with `except`. The largest amounts and distances. Wide names.
- Links, pipes, CR LF, UTF-16, a full disk, each file given twice over, the report fed back in, and
  both example files cut short at every byte.
- With `stet build`, 200 homes with 200 bills take 14 s, and 2,000 homes with 5 bills take 144 s. The
  owner has already accepted the time for thousands of homes.

### For the owner to decide
Each of these follows the rules as they're written, but could hurt someone. All but the fourth give
an answer with no warning.

1. **A payment in quotes isn't counted,** since it's a note. A spreadsheet that saves CSV puts quotes
   around a line with a comma, so it's the payments of $1,000 or more that would go missing. With
   examples/alder-lane.txt and this file, Ames's payment counts, and Diaz is told to pay the $4,400.00
   again. Should a note that reads as a whole payment be refused?

       "(Diaz) paid $4,400.00 for [Gravel]"
       (Ames) paid $160 to (Diaz)

2. **A misplaced `except` excuses nobody.** With Ames at 200 and Brook at 500, Ames is charged $120.00
   by `[Snow Except (Ames) 0-500 $600]`, and by the same with `except Ames`, `except(Ames)` or
   `(except Ames)`. Should the word `except`, in any case, be refused in a repair's name?
3. **A bracket that touches two branches can be charged to one.** Both branches here have a 700-800,
   but Chen's is past the marker 600, so Diaz pays all $500.00. Should it be refused?

       ENTRANCE--500----------------------------------------900...(Diaz)
                  |     [Culvert 700-800 $500]
                  +-----------------------------600---------900...(Chen)

4. **The last home on a road can't be excused from plowing that reaches it.** The sketch is refused,
   and shortening the bracket spreads the whole bill over the road that's left. This is the open
   question in NOTES.md.
5. **A marker with no 0 before its point can lose the point to a driveway.** In miles, these were
   meant as 0.2 and 0.5, so Ames should pay $200.00. They're read as 2 and 5, and Ames pays $500.00.
   `.5` is refused along the road, but here it looks just like a driveway to 5. Should README.md warn
   of it?

            ENTRANCE
                  | [Gravel 0-0.5 $1,000]
        (Ames)....2
                  |
       (Brook)....5

The owner has already settled three more, which still do as README.md says. `[My drive 0-50 $300]`
charges a neighbor $150.00. `[Potholes 0–100, 300-500 $900]`, with an en dash, leaves out the first
stretch. A loop that's closed by a `+` touching a marker isn't seen as a loop.

## 2027-01-07, at f7df991: no bug found

### What I tried
- Crowded sketches, which the last review's model didn't judge: about 37,000 random ones, with lines
  that touch or cross, repeated markers, wide names, and up to three brackets dropped anywhere near
  the road, often stacked. A throwaway model of the rules for "beside" agreed on which to refuse. In
  the 15,000 that were accepted, every route was right, and every total was within two cents a bill
  of the exact fraction. I wrote the model after reading the code, so they could share a misreading.
- The same sketches through the program as it was before `except` (cb44ae2). No report or exit code
  has changed.
- The earlier tickets' rules against the code, and excusing a home after it has paid.
- About 30 odd command lines in a release build: `--payments=FILE`, empty and repeated options, a
  closed standard input, a folder, swapped files, CR alone, and escape codes in a payment.
- Many bills. 30 homes with 500 bills take 0.5 s, and 5 homes with 5,000 take 2 s. 1,000 homes with 5
  bills take 5.5 s with either `stet build` or `stet release`, so the last review's slower times
  weren't down to the kind of build.

### For the owner to decide
These are besides the five above. Each follows the written rules, and gives no warning.

6. **A bracket can reach another branch through the one that it's stacked with.** Both of these are
   drawn along Chen's branch, but Diaz pays all $500.00 for the culvert. It's too far from Chen's road
   to be beside it, and it's beside Diaz's by way of the gravel, which is Chen's. It's refused if it's
   lined up with the gravel, or if the gravel isn't there. Should a bracket be refused if it only
   reaches its road through one for another branch?

       ENTRANCE--200---------------------------600..(Diaz)
                  | [Gravel 650-700 $100]
                  |   [Culvert 300-400 $500]
                  |
                 700..(Chen)

7. **A space in a bracket's first distance moves the start of the work.** This was meant as
   1,050-1,100, which is past Ames's driveway. It's read as a repair called "Culvert 1," from 50, and
   Ames pays $407.15 in place of nothing. `1 050-1,100` does the same. Should a distance with a
   leading zero, like `050`, be refused? That wouldn't catch `1, 150`, but refusing a name that ends
   in a digit and a comma would.

       [Culvert 1, 050-1,100 $900]
       ENTRANCE---1,000-------1,100..(Brook)
                    :
                  (Ames)

8. **A branch's work that's measured from its fork can be charged to the main road.** README.md says
   that distances count from the entrance, and beside the branch alone this slip is refused. Here the
   bracket is also under the main road, so Diaz pays $300.00 for work on Chen's branch. It's like the
   settled `[My drive 0-50 $300]`, but for a branch. Should it stand too?

       ENTRANCE------------------------500----900..(Diaz)
                [Chen spur 0-200 $600] |
                                       700..(Chen)
