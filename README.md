# Private Road Cost Sketch

`road-costs` reads a text sketch of a shared road, and divides each repair bill among the homes whose
way out crosses the work. It cuts a repair at driveways and forks, prices each piece by its length,
and shares the piece equally among the homes beyond it. Given the payments so far, it also says
[who still pays whom](#settling-up).

    stet release -o out/road-costs                      # builds it
    out/road-costs examples/alder-lane.txt              # a summary, then every statement
    out/road-costs examples/alder-lane.txt --home Chen  # one statement

That sketch is:

```text
"Alder Lane, in feet"

           (Ames)         (Brook)                           (Diaz)
             :               :  [Gravel 0-900 $4,400.00]      :
ENTRANCE----200------500----650-------------800-------------1,100
                      |
                      | [Gravel 500-700]
                      |
            (Chen)...700
                       \
                        +-------------------------950...(Evans)
                         [Culvert 820-840 $1,250]
```

And Chen's statement is:

```text
Statement for Chen
==================
Your driveway meets the road at 700. Your way out is drawn with #.

"Alder Lane, in feet"

           (Ames)         (Brook)                           (Diaz)
             :               :  [Gravel 0-900 $4,400.00]      :
ENTRANCE####200######500----650-------------800-------------1,100
                      #
                      # [Gravel 500-700]
                      #
            *Chen*###700
                       \
                        +-------------------------950...(Evans)
                         [Culvert 820-840 $1,250]

Gravel, a bill of $4,400.00: you pay $860.00
  From   To  Length       Cost  Homes  Your share
     0  200     200    $800.00      5     $160.00
   200  500     300  $1,200.00      4     $300.00
   500  700     200    $800.00      2     $400.00

Culvert, a bill of $1,250.00: not on your way out

You owe $860.00 in all.
```

[examples/alder-lane.out](examples/alder-lane.out) has the whole report. Give `-` as the file to read
standard input. The exit code is 1 if the sketch or a payment is refused, with a message that says
where and why, 2 for a wrong command line or a file that can't be read, and 3 if output was lost.

## Drawing a sketch

Use a fixed-width font, and spaces in place of tabs. Nothing has to be to scale, since only the
written distances count.

| Write | For |
|-|-|
| `ENTRANCE` | Where the road meets the public road, at distance 0. |
| `-` `\|` `/` `\` | The road. Put a `+` at each bend. |
| `500`, `1,100`, `0.25` | A marker in the road, with its distance from the entrance. Use one unit throughout. Every fork, driveway and dead end needs a marker. |
| `...` or `:` | A driveway, from a marker to a home. |
| `(Chen)` | A home. |
| `[Gravel 0-900 $4,400.00]` | A repair: its name, the distances that it runs between, and its bill. |
| `[Snow 0-900 $600 except (Ames) (Chen)]` | A repair that some homes are [excused from](#excusing-a-home). |
| `"Alder Lane"` | A note, which is ignored. |

- **A line joins only what it points at.** So a `+` isn't joined to a marker that it touches, and two
  diagonals that cross between characters don't meet.
- **Put a bracket right beside the road that it's about:** on the line above or below, or at most one
  space to the side. Brackets can be stacked, and each is then also beside what's straight above or
  below it, past the others. The work may start and end between markers.
- **Keep it away from any other branch:** its lines, its markers, and its homes' driveways and names.
  Otherwise it's refused, whatever its distances. Another branch is one that parts from the work's
  road at a fork before the far end of the work, so a long bracket may reach past a fork where the
  work has already ended.
- **Keep it away from any driveway that the work runs past,** or it's refused, since it could mean
  the driveway. Two spaces to the side is enough. It may be beside the name of a home whose driveway
  is on the way in to the work, or along it.
- **Distances always count from the entrance, and work on a home's own driveway doesn't belong in the
  sketch.** A bracket beside both the road and the driveway of a home that drives over all of its
  work is charged to the road. So `[My drive 0-50 $300]` there is charged as the road's first 50.
- **If the work goes past a fork,** put its bracket beside the branch where it ends.
- **If one bill covers several branches,** give each a bracket with the same name, and write the
  amount in just one. Start the extra brackets at their forks, so that no road is counted twice.
- **A repair's name can't hold a `$`, or a digit, a hyphen and a digit in a row.** The name is all
  that comes before the distances that end the bracket, or that come just before its amount. So
  `[Potholes 0-100, 300-500 $900]` is refused, and so is the name `Snow 2025-26`, but `Snow 2025/26`,
  `Route 9` and `3/4-inch re-gravel` are fine.
- **Nor can it hold the word `except`, in any case.** It's a word if no letter touches it, so
  `Exceptional washout` is fine. Homes' names and notes have neither limit.
- **Put no space in a distance.** A bracket is refused if its name ends in a digit and a comma, as in
  `[Culvert 1, 150-1,200 $900]`, or if its first distance starts with 0 and another digit, as in
  `[Culvert 1 050-1,100 $900]`.
- **Only a stretch written like `0-100` and an amount written like `$200` are recognized.** So
  `0 to 100`, `0 - 100` or `200 dollars` in a name is just part of the name, and isn't charged.
- **If one bill covers separate stretches of one road,** each needs its own bracket with the same
  name, with the amount in just one. Here Brook owes $150.00, and Ames owes $750.00:

```text
[Potholes 0-100]   [Potholes 300-500 $900]
ENTRANCE--------200--------------------------------------------500...(Ames)
                 :
              (Brook)
```

The calculation stops if a marker decreases away from the entrance, the road has a loop or a gap, a
home isn't joined to it, a bracket's road is uncertain, or no home lies beyond some of the work.

The sketch can't settle these slips, so they give no warning:

- `[Culvert 1 150-1,200 $900]` is a repair called "Culvert 1" that starts at 150.
- `(Ames)....2` is a driveway to 2, so write 0.2 with its 0.
- A branch's work that's measured from its fork is charged to the main road, if the bracket is beside
  both. With a fork at 500, `[Chen spur 0-200 $600]` there is charged as the main road's first 200.

## Excusing a home

A bracket may end, after its amount, with `except` and one or more homes, with spaces between. Here
Ames pays for gravel, but Brook pays $210.00 of the plowing and Chen pays $390.00:

```text
[Gravel 0-500 $1,000]
[Snow 0-500 $600 except (Ames)]
ENTRANCE------200------------350-----------500...(Chen)
               :              :
             (Ames)        (Brook)
```

Those homes are excused from that whole bill, including its other brackets. The bill has the same
pieces at the same costs, and the rest of the homes beyond each piece share it equally. An excused
home is left out of the bill's tables, and its statement says `Snow, a bill of $600.00: you are
excused`. It may still pay the contractor, and gets that back.

Names are matched as in payments. Naming a home twice, or one that wouldn't have shared the bill,
moves no money. The sketch is refused if:

- a named home isn't in the sketch;
- `except` is followed by no home, or by anything but homes;
- `except` and its homes aren't right after the amount;
- every home beyond some of the work is excused, since nobody else drives over it. So Chen can't be
  excused above, unless the plowing ends at 350.

## Settling up

    out/road-costs examples/alder-lane.txt --payments examples/alder-lane-payments.txt

`--payments FILE` also works with `--home`. FILE may be `-`, unless the sketch is. It has one payment
to a line, for a repair or to a neighbor:

```text
(Diaz) paid $4,400.00 for [Gravel]
(Evans) paid $500 for [Culvert] "deposit"
(Ames) paid $160 to (Diaz) "check 1042"
(Chen) paid $500 to (Diaz)
```

Names and amounts are read as in the sketch. Extra spaces between parts, blank lines, and a quoted
note after a payment or alone are ignored. Two equal lines are two payments, and the file may be
empty. A home may pay for a repair that it doesn't share, or overpay a neighbor, and gets that back.

A line is refused if it's in any other form, names a home or a repair that isn't in the sketch, is
from a home to itself, or takes a repair's payments above its bill. The message gives the first bad
line, as in `payments line 3`.

A spreadsheet puts quotes around a line that has a comma. So a note alone is refused if it begins
with a name in parentheses, `paid` and a `$`, ignoring spaces, as `"(Diaz) paid $4,400.00 for
[Gravel]"` does. Take the quotes off. `"Bounced: (Diaz) paid $5 to (Ames)"` is just a note.

A home's balance is its share of all repairs, less all that it paid, plus all that it received. The
summary ends with the balances, and a list of the payments that remain:

```text
Settling up
===========
  Home       Share       Paid  Received     Balance
  Ames     $160.00    $160.00     $0.00       $0.00
  Brook    $760.00      $0.00     $0.00     $760.00
  Chen     $860.00    $500.00     $0.00     $360.00
  Evans  $2,110.00    $500.00     $0.00   $1,610.00
  Diaz   $1,760.00  $4,400.00   $660.00  -$1,980.00

  (Evans) pays $750.00 for [Culvert]
  (Brook) pays $760.00 to (Diaz)
  (Chen) pays $360.00 to (Diaz)
  (Evans) pays $860.00 to (Diaz)
```

1. For each bill that isn't fully paid, in the bills' order, the home with the largest share of that
   bill pays the rest, so the contractor gets one check. A tie goes by the order of the homes.
2. With those counted as paid, the first home that owes pays the first home that's owed, as much as
   both balances allow, until all are zero.

To record a line of the list, add it to the file with `paid` in place of `pays`. Each statement ends
with the home's share, the payments that it made or received, its balance, and its lines of the list.
[examples/alder-lane-payments.out](examples/alder-lane-payments.out) has the whole report.

## What's proved, and what's tested

The proofs cover the calculation. Reading your files and printing the answer are only tested, so each
rule here is about the road, the brackets and the payments as the program read them. A *piece* is one
of the parts that a repair is cut into, and the *list* is the payments that remain.

Proved, for every sketch that's accepted:

- The households' shares add up to each bill, to the cent. Their totals add up to all the bills.
- No bracket is dropped once it's found in the drawing. Its stretch is in a bill, and the bills add up
  to the amounts in the brackets.
- A bill's pieces cover all of its work and nothing else, and no road is in it twice.
- No piece has a driveway or a fork inside it.
- Each piece's cost is less than a cent from its exact part of the bill, by length.
- A piece is shared by exactly the homes that drive over it and aren't excused from its bill, and each
  of them drives over all of it. So nobody else goes free, and nobody pays for road past their
  driveway or on a branch that they don't use.
- The shares of a piece are within a cent of each other, and a household owes only its shares.
- A bill excuses just the homes after `except` in its own brackets, and they owe nothing for it.
- Changing who's excused from one bill changes nobody's share of another, if the sketch is still
  accepted.
- No marker is less than the one before it.

Proved, for every file of payments that's accepted:

- No line that can't be read is skipped, and each payment is counted once, in the file's order. None
  changes anyone's share, and no bill is overpaid.
- Once the list is paid, every bill is paid in full, and each home is out exactly its share.
- The list starts with the unpaid bills, in their order. Each goes to the home with the largest share
  of it, or the first of those that tie. Then those who owe pay those who are owed, both in the order
  of the homes. No line is for $0.
- Any one line of the list is accepted as the next payment. It then leaves the list, and the other
  lines stay as they were.

Proved of one step alone, and not of the whole command:

- A marker is added to the road at its own distance, and is refused just when that's less than the
  one before it.
- A bracket is refused if any line, marker or home that was found beside it is on another branch.
- A bracket is refused for being beside a home in just two cases: the home is on another branch, or
  the bracket is beside its driveway and the home doesn't drive over all of the work.
- A bracket's stretch is cut only at driveways and forks.
- A bill's brackets are refused for overlapping only if they have some road in common.
- A bill is refused for having nobody to charge only if it has a piece with no home beyond it, apart
  from excused ones.
- A well-formed payment, with names from the sketch, is refused in just three cases: it's from a home
  to itself, takes a repair above its bill, or makes the payments too large to add up.
- The route that's picked for a home is its driveway and its way out, and nothing else.

Only tested:

- Reading the drawing: that every home, marker and bracket in it is found, that its lines are followed
  correctly, and that a sketch that can't be read in just one way is refused.
- That a repair is put on the right branch: which lines, markers and homes a bracket is beside, and
  which of those lines it means.
- Reading a bracket: its name and the limits on that, its distances, its amount and the homes after
  `except`. Also which brackets make one bill.
- Reading a line of payments: its form, its names and amount, and that it's only ignored if it's
  blank or a note, and not a payment in quotes. Also which line a refusal names, and that a line of
  the list reads back as the same payment.
- Who gets a leftover cent, that the way a road is drawn never moves one, and that excusing a home
  never moves one between pieces.
- That a sound sketch or file of payments is accepted.
- All that's printed, including the highlighted route.

Besides examples, the tests:

- Draw random roads in all eight directions, with up to three bills that each excuse up to three
  homes. They compare the summary and every statement with a model, to the cent, and the shares with
  a second model that follows each foot of the work. These roads have at most ten markers and one
  home at each, and every bracket is beside the stretch where its work ends.
- Take `except` off a bill on those roads, and check that its pieces and their costs stay the same,
  and so do the other bills.
- Put a bracket, and two that are stacked, at every place in one crowded sketch, and check that each
  is charged to the one branch that it's beside, or else is refused.
- Put a bracket at every place along a road with homes of every kind beside it, and check who pays,
  or which home it's refused for.
- Make one-character slips at every place in a sketch, and check that every home and amount is still
  counted, or else the sketch is refused. After one in a bracket with `except`, its homes have to
  stay excused.
- Put `except` and a home at every place in a bracket, in many spellings, and check that the home is
  excused, or else the sketch is refused.
- Put a space in the thousands of a bracket's first distance, and check that the work starts where it
  was meant to, or else the sketch is refused. That leaves out the likes of `1 150`.
- Fill a bracket with up to four words, stretches and amounts in every order, and check that each
  stretch and amount is charged, or else the sketch is refused.
- Add up to eight payments to those random roads, and compare what's printed or refused with a model.
- Pay off the list in random orders, including after payments that are as large as can be added up.
- Make one-character slips in a file of payments, and check that every amount is still counted, or
  else the file is refused.
- Put quotes around payments of each form, and check that they're refused.
- Send the report, one statement and the help to a full disk, and to a closed output.
- Run a road of 1,000 homes through the built program, excuse 500 of them from a bill, and settle up
  after 100,000 payments.

Overflow, indexes and what a function requires of its caller are checked at run time wherever the
compiler hasn't ruled out a mistake.
