# Notes

## Open questions
None.

## Rules that must always hold
1. Our shares add up to each bill, to the cent.
2. I never pay for road beyond my own driveway.
3. I never pay for a branch that I don't use.
4. Everyone who drives over a piece of a repair pays the same for it, to within a cent. A home that's
   excused from the bill is away, so it doesn't count as driving over it.
5. If a distance marker decreases away from the entrance, nobody gets a statement.
6. A sketch that can't be read in just one way is refused. No home or bill is silently left out.
7. The route that's highlighted on my statement is my own way out, and nothing else.
8. Every stretch and amount that I write in a bracket, like `0-100` and `$200`, is charged, or the
   sketch is refused.
9. A bracket beside another branch's line, marker or home, or beside that home's driveway, is never
   charged to anyone.
10. Once the list of remaining payments is paid, every bill is paid in full, and each home is out
    exactly its share, to the cent.
11. When I record any one line of the list as paid, it leaves the list and the other lines stay as
    they were.
12. Every payment that I write is counted or refused, even if its line is in quotes, and none changes
    anyone's share.
13. My share of a bill that I'm excused from is nothing.
14. Excusing a home from one bill changes nobody's share of another.
15. If I write the word `except` in a bracket, the homes after it are excused, or the sketch is
    refused.

## Other rules
- A bill is rounded twice: into pieces, and then among each piece's homes. So every line of a
  statement is in whole cents, and a total may be a few cents from the exact fraction.
- Among pieces, leftover cents go to those that lost the most by rounding, and then to the one that
  starts nearest the entrance, and then to the one whose first home is first in the order of the
  homes. So the way that a road is drawn never moves a cent.
- Within a piece, leftover cents go to the homes that have paid the fewest on that bill, and then in
  the order of the homes.
- Homes are in order of their driveways' distances, and then of name. Bills are in reading order.
- The summary lists a bill's pieces by where they start. Those that start at one distance are in the
  order that they were traced in the drawing.
- Names of homes and repairs are compared whatever their case. Two homes can't have the same name.
- In the limits on a repair's name, a digit is 0 to 9 and a hyphen is `-`, as they are in distances.
- A bracket is only refused for a space in its first distance if nothing else is wrong with the sketch.
  Its second distance may start with 0 and another digit, and so may a marker.
- A marker may repeat the distance before it, which makes room to draw more driveways at one spot.
  A branch with no length is still another branch.
- A home whose driveway is at the start of a repair doesn't share it. One at its end does.
- A bracket means the road beside it that has some of its distances, and is refused if two branches
  do. A bracket has to be beside a line, and not only a marker.
- A bracket's road is found first, then other branches are looked for, and then homes. So one whose
  distances don't fit the road beside it is refused for that, even if it's beside another branch too.
  One that's beside two branches is refused for that, even if it's also beside a home.
- If a bracket is too near several homes, the message names one on another branch, if there is one.
  It says "driveway of" even if the bracket is only beside the name.
- A driveway may be drawn with solid lines, but the road can't be drawn with dots. Draw a shared
  driveway as a branch, with a marker.
- A repair needs a length, so write a culvert as `250-251`. It can't run past its branch's last
  marker.
- Amounts are in dollars, with two decimal places or none, and can't be negative. Distances have up
  to three decimal places. A comma only separates thousands.
- `except` is in lower case, with a space on each side. So `Except (` and `except(` are refused after
  an amount. A repair's name can't hold `except (`, even if a letter comes just before it.
- What's in parentheses after `except` is a home's name, even if it looks like a stretch or an amount,
  or holds a square bracket.
- An excused home still counts in where a bracket may be drawn, where a bill is cut, and which piece
  gets a leftover cent.
- A sketch with no repairs is accepted, and everyone owes $0.00. One with no homes is refused.
- A refused sketch prints its first problem, and nothing on standard output.
- A payment's parts need a space or a tab between them, and `paid`, `for` and `to` are in lower case.
  A line may have one note, at its end. A payment of $0 is counted.
- A note alone is refused for beginning like a payment whether or not its name is in the sketch, but
  only if its `paid` is in lower case. A payment in quotes that has more quotes inside is refused as
  a line in another form.
- Spaces around a name don't count in a payment or after `except`, as in the sketch. Extra spaces
  inside one count in a home's name, and not in a repair's.
- A line of payments that isn't UTF-8 is refused. So is one that would have a home pay more than
  $92,233,720,368,547,758.07 in all, counting the list, since that's too large to add up.
- With `--payments`, no option may be given twice, so that no file's payments are left out.
- Problems are reported in this order: the command line, the sketch, the payments, and then a name
  after `--home` that isn't in the sketch.
- If the reader of a pipe goes away, as with `| head`, the command ends quietly with 141.
