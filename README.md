# Private Road Cost Sketch

`road-costs` is for neighbors who share a private road and its repair bills. You draw the road in a
text file, and it divides each bill among the homes whose way out crosses the work. It cuts a repair
at driveways and forks, prices each piece by its length, and shares the piece equally among the homes
beyond it. Given the payments so far, it also says [who still pays whom](#settling-up).

Run these commands in the project's folder:

    stet release -o out/road-costs                      # builds it
    out/road-costs examples/alder-lane.txt              # a summary, then every statement
    out/road-costs examples/alder-lane.txt --home Chen  # one statement

That sketch is:

```text
"Alder Lane, in feet"

           (Ames)         (Brook)                           (Diaz)
             :               :  [Gravel 0-900 $4,400.00]      :
ENTRANCE----200------500----650-------------800-------------1,100
                      |
                      | [Gravel 500-700]
                      |
            (Chen)...700
                       \
                        +-------------------------950...(Evans)
                         [Culvert 820-840 $1,250]
```

And Chen's statement is:

```text
Statement for Chen
==================
Your driveway meets the road at 700. Your way out is drawn with #.

"Alder Lane, in feet"

           (Ames)         (Brook)                           (Diaz)
             :               :  [Gravel 0-900 $4,400.00]      :
ENTRANCE####200######500----650-------------800-------------1,100
                      #
                      # [Gravel 500-700]
                      #
            *Chen*###700
                       \
                        +-------------------------950...(Evans)
                         [Culvert 820-840 $1,250]

Gravel, a bill of $4,400.00: you pay $860.00
  From   To  Length       Cost  Homes  Your share
     0  200     200    $800.00      5     $160.00
   200  500     300  $1,200.00      4     $300.00
   500  700     200    $800.00      2     $400.00

Culvert, a bill of $1,250.00: not on your way out

You owe $860.00 in all.
```

[examples/alder-lane.out](examples/alder-lane.out) has the whole report. Give `-` as the file to read
standard input.

## Drawing your first sketch

Use a fixed-width font, and spaces in place of tabs. Nothing has to be to scale, since only the
written distances count.

| Write | For |
|-|-|
| `ENTRANCE` | Where the road meets the public road, at distance 0. |
| `-` `\|` `/` `\` | The road. Put a `+` at each bend. |
| `500`, `1,100`, `0.25` | A marker in the road, with its distance from the entrance. Use one unit throughout. Every fork, driveway and dead end needs a marker. |
| `...` or `:` | A driveway, from a marker to a home. |
| `(Chen)` | A home. |
| `[Gravel 0-900 $4,400.00]` | A repair: its name, the distances that it runs between, and its bill. |
| `[Snow 0-900 $600 except (Ames) (Chen)]` | A repair that some homes are [excused from](#excusing-a-home). |
| `"Alder Lane"` | A note, which is ignored. |

Put each bracket right beside the road that it's about: on the line above or below, or at most one
space to the side. Keep it clear of other branches and of driveways. If the work goes past a fork, put
its bracket beside the branch where it ends. Brackets can be stacked.

A bracket's distances always count from the entrance, and may fall between markers. A repair needs a
length, so write a culvert as `250-251`, and it can't run past its branch's last marker. Work on a
home's own driveway doesn't belong in the sketch.

Amounts are in dollars, with two decimal places or none, and can't be negative. Distances have up to
three decimal places. A comma only separates thousands. Names are compared whatever their case, and
no two homes can have the same one.

If one bill covers several branches, or separate stretches of one road, give each its own bracket with
the same name, and write the amount in just one. Start a branch's bracket at its fork, so that no road
is counted twice. Here Brook owes $150.00, and Ames owes $750.00:

```text
[Potholes 0-100]   [Potholes 300-500 $900]
ENTRANCE--------200--------------------------------------------500...(Ames)
                 :
              (Brook)
```

## Excusing a home

A bracket may end, after its amount, with `except` and one or more homes, with spaces between. Here
Ames pays for gravel, but Brook pays $210.00 of the plowing and Chen pays $390.00:

```text
[Gravel 0-500 $1,000]
[Snow 0-500 $600 except (Ames)]
ENTRANCE------200------------350-----------500...(Chen)
               :              :
             (Ames)        (Brook)
```

Those homes are excused from that whole bill, including its other brackets. The bill has the same
pieces at the same costs, and the rest of the homes beyond each piece share it equally. An excused
home is left out of the bill's tables, and its statement says `Snow, a bill of $600.00: you are
excused`. It may still pay the contractor, and gets that back.

Naming a home twice, or one that wouldn't have shared the bill, moves no money. But someone has to pay
for every part of the work, so Chen can't be excused above, unless the plowing ends at 350.

## Settling up

Keep the payments in a second file, and name it after `--payments`:

    out/road-costs examples/alder-lane.txt --payments examples/alder-lane-payments.txt

This also works with `--home`. The file may be `-`, unless the sketch is. It has one payment to a
line, for a repair or to a neighbor:

```text
(Diaz) paid $4,400.00 for [Gravel]
(Evans) paid $500 for [Culvert] "deposit"
(Ames) paid $160 to (Diaz) "check 1042"
(Chen) paid $500 to (Diaz)
```

Names and amounts are read as in the sketch. Extra spaces between parts, blank lines, and a quoted
note after a payment or alone are ignored. Two equal lines are two payments, and the file may be
empty. A home may pay for a repair that it doesn't share, or overpay a neighbor, and gets that back.

A home's balance is its share of all repairs, less all that it paid, plus all that it received. The
summary ends with the balances, and a list of the payments that remain:

```text
Settling up
===========
  Home       Share       Paid  Received     Balance
  Ames     $160.00    $160.00     $0.00       $0.00
  Brook    $760.00      $0.00     $0.00     $760.00
  Chen     $860.00    $500.00     $0.00     $360.00
  Evans  $2,110.00    $500.00     $0.00   $1,610.00
  Diaz   $1,760.00  $4,400.00   $660.00  -$1,980.00

  (Evans) pays $750.00 for [Culvert]
  (Brook) pays $760.00 to (Diaz)
  (Chen) pays $360.00 to (Diaz)
  (Evans) pays $860.00 to (Diaz)
```

1. For each bill that isn't fully paid, in the bills' order, the home with the largest share of that
   bill pays the rest, so the contractor gets one check. A tie goes by the order of the homes.
2. With those counted as paid, the first home that owes pays the first home that's owed, as much as
   both balances allow, until all are zero.

The homes are in order of their driveways' distances, and then of their names. The bills are in the
order that you read them in the sketch.

To record a line of the list, add it to the file with `paid` in place of `pays`. Each statement ends
with the home's share, the payments that it made or received, its balance, and its lines of the list.
[examples/alder-lane-payments.out](examples/alder-lane-payments.out) has the whole report.

## When something is refused

If the sketch or a payment is refused, a message says where and why, and the exit code is 1. The code
is 2 for a wrong command line or a file that can't be read, and 3 if output was lost.

### The road

The calculation stops if a marker decreases away from the entrance, the road has a loop or a gap, a
home isn't joined to it, a bracket's road is uncertain, or no home lies beyond some of the work.

A line joins only what it points at. So a `+` isn't joined to a marker that it touches, and two
diagonals that cross between characters don't meet.

### Where a bracket is

A bracket is refused, whatever its distances, if it's beside another branch's lines or markers, or its
homes' driveways or names. Another branch is one that parts from the work's road at a fork before the
far end of the work, so a long bracket may reach past a fork where the work has already ended.

It's also refused beside a driveway that the work runs past, since it could mean the driveway. Two
spaces to the side is far enough away. It may be beside the name of a home whose driveway is on the
way in to the work, or along it.

Each bracket in a stack is also beside what's straight above or below it, past the others.

### A repair's name

The name is all that comes before the distances that end the bracket, or that come just before its
amount. It has these limits, which homes' names and notes don't have:

- It can't hold a `$`, or a digit, a hyphen and a digit in a row. So `[Potholes 0-100, 300-500 $900]`
  is refused, and so is the name `Snow 2025-26`, but `Snow 2025/26`, `Route 9` and
  `3/4-inch re-gravel` are fine.
- It can't hold the word `except`, in any case. It's a word if no letter touches it, so
  `Exceptional washout` is fine.
- It can't end in a digit and a comma, as in `[Culvert 1, 150-1,200 $900]`, since that looks like a
  space in a distance. For the same reason, the first distance can't start with 0 and another digit,
  as in `[Culvert 1 050-1,100 $900]`.

### Excused homes

`except` and its homes have to come right after the amount. It has to be followed by at least one
home and by nothing else, and each home has to be in the sketch. Names are matched as in payments. The
sketch is also refused if every home beyond some of the work is excused, since nobody else drives
over it.

### Payments

A line is refused if it's in any other form, names a home or a repair that isn't in the sketch, is
from a home to itself, or takes a repair's payments above its bill. The message gives the first bad
line, as in `payments line 3`.

A spreadsheet puts quotes around a line that has a comma. So a note alone is refused if it begins
with a name in parentheses, `paid` and a `$`, ignoring spaces, as `"(Diaz) paid $4,400.00 for
[Gravel]"` does. Take the quotes off. `"Bounced: (Diaz) paid $5 to (Ames)"` is just a note.

## Slips that give no warning

The sketch can't settle these, so they're charged as they're written:

- Only a stretch written like `0-100` and an amount written like `$200` are recognized. So `0 to 100`,
  `0 - 100` or `200 dollars` in a name is just part of the name, and isn't charged.
- `[Culvert 1 150-1,200 $900]` is a repair called "Culvert 1" that starts at 150, so put no space in
  a distance.
- `(Ames)....2` is a driveway to 2, so write 0.2 with its 0.
- A bracket beside both the road and the driveway of a home that drives over all of its work is
  charged to the road. So `[My drive 0-50 $300]` there is charged as the road's first 50.
- A branch's work that's measured from its fork is charged to the main road, if the bracket is beside
  both. With a fork at 500, `[Chen spur 0-200 $600]` there is charged as the main road's first 200.

## What's proved, and what's tested

The proofs cover the calculation. Reading your files and printing the answer are only tested, so each
rule here is about the road, the brackets and the payments as the program read them. A *piece* is one
of the parts that a repair is cut into, and the *list* is the payments that remain.

### Proved for every sketch that's accepted

**The money adds up.** The households' shares add up to each bill, to the cent, and their totals add up
to all the bills. Once a bracket is found in the drawing, its stretch is in a bill, and the bills add
up to the amounts in the brackets.

**The pieces are right.** No marker is less than the one before it. A bill's pieces cover all of its
work just once, and nothing else. No piece has a driveway or a fork inside it, and each costs less
than a cent from its exact part of the bill, by length.

**You pay only for road that you use.** A piece is shared by exactly the homes that drive over it and
aren't excused from its bill, and each of them drives over all of it. Their shares of it are within a
cent of each other, and a household owes only its shares.

**Excusing a home affects one bill.** A bill excuses just the homes after `except` in its own brackets,
and they owe nothing for it. Changing who's excused from it changes nobody's share of another, if the
sketch is still accepted.

### Proved for every file of payments that's accepted

**Every payment counts.** No line that can't be read is skipped, and each payment is counted once, in
the file's order. None changes anyone's share, and no bill is overpaid.

**The list settles everything.** Once it's paid, every bill is paid in full, and each home is out
exactly its share. It follows the two rules under [Settling up](#settling-up), and no line is for $0.
Any one line is accepted as the next payment, and then leaves the list with the others as they were.

### Proved of one step alone, and not of the whole command

A marker is added to the road at its own distance, and is refused just when that's less than the one
before it. A bracket's stretch is cut only at driveways and forks. The route that's picked for a home
is its driveway and its way out, and nothing else.

A bracket is refused if any line, marker or home that was found beside it is on another branch. It's
refused for a home just when that home is on another branch, or the bracket is beside its driveway and
the home doesn't drive over all of the work. A bill is refused for overlapping brackets only if they
have some road in common, and for having nobody to charge only if some piece has no home beyond it but
excused ones. A well-formed payment, with names from the sketch, is refused just when it's from a home
to itself, takes a repair above its bill, or makes the payments too large to add up.

### Only tested

All of the reading is only tested. That includes finding every home, marker and bracket, following the
lines, putting a repair on the right branch, reading a bracket's words and the limits on its name,
deciding which brackets make one bill, and telling a payment from a note. So is that a sound sketch or
file is accepted, that a sketch with two readings is refused, which line a refusal names, and that a
line of the list reads back as the same payment.

All that's printed is only tested, including the highlighted route. So is the order of the homes and of
the bills, who gets a leftover cent, that the way a road is drawn never moves one, and that excusing a
home never moves one between pieces.

Besides examples, the tests compare the reports for random roads with two independent models. Those
roads have at most ten markers with one home at each, three bills with three excused homes each, and
eight payments, and every bracket is beside the line where its work ends. Other tests put brackets at
every place in two crowded sketches, and make one-character slips throughout a sketch and a file of
payments. The scripts in test/ run the built program on 1,000 homes and 100,000 payments, and with a
full disk or a closed output.

Overflow, indexes and what a function requires of its caller are checked at run time wherever the
compiler hasn't ruled out a mistake.

## Working on the program

Check a change with `stet prove --thorough`, and then `stet test --thorough --scripts`.
[NOTES.md](NOTES.md) has the rules that must always hold, and the finer ones that this page leaves out.

`read_accounts` in src/accounts.stet is a good place to start reading, since it takes a sketch through
each step. A module's tests are beside it. The tests in src/main.tests and src/command run the whole
command, and those in the three files that end in `_model.tests` compare it with models.
