# Notes

## Rules that must always hold
1. Our shares add up to each bill, to the cent.
2. I never pay for road beyond my own driveway, or for a branch that I don't use.
3. Everyone who drives over a piece of a repair pays the same for it, to within a cent. A home that's
   excused from the bill is away, so it doesn't count as driving over it.
4. My share of a bill that I'm excused from is nothing, and excusing a home from one bill changes
   nobody's share of another.
5. If a distance marker decreases away from the entrance, nobody gets a statement.
6. A sketch that can't be read in just one way is refused. No home or bill is silently left out.
7. Unless the sketch is refused, every stretch and amount that I write in a bracket, like `0-100` and
   `$200`, is charged, and if I write the word `except` there, the homes after it are excused.
8. A bracket beside another branch's line, marker or home, or beside that home's driveway, is never
   charged to anyone.
9. The route that's highlighted on my statement is my own way out, and nothing else.
10. Every payment that I write is counted or refused, even if its line is in quotes, and none changes
    anyone's share.
11. Once the list of remaining payments is paid, every bill is paid in full, and each home is out
    exactly its share, to the cent.
12. When I record any one line of the list as paid, it leaves the list and the other lines stay as
    they were.

## Other rules

### Rounding
- A bill is rounded twice: into pieces, and then among each piece's homes. So every line of a
  statement is in whole cents, and a total may be a few cents from the exact fraction.
- Among pieces, leftover cents go to those that lost the most by rounding, and then to the one that
  starts nearest the entrance, and then to the one whose first home, excused or not, is first in the
  order of the homes.
- Within a piece, leftover cents go to the homes that have paid the fewest on that bill, and then in
  the order of the homes.

### The road
- A marker may repeat the distance before it, which makes room to draw more driveways at one spot.
  A branch with no length is still another branch.
- A driveway may be drawn with solid lines, but the road can't be drawn with dots. Draw a shared
  driveway as a branch, with a marker.
- A sketch with no repairs is accepted, and everyone owes $0.00. One with no homes is refused.

### Brackets
- A bracket means the road beside it that has some of its distances. It has to be beside a line, and
  not only a marker.
- A home whose driveway is at the start of a repair doesn't share it. One at its end does.
- In the limits on a repair's name, a digit is 0 to 9 and a hyphen is `-`, as they are in distances.
  A name can't hold `except (`, even if a letter comes just before it.
- After an amount, `except` is in lower case, with a space on each side. What's in parentheses after it
  is a home's name, even if it looks like a stretch or an amount, or holds a square bracket.
- Spaces around a name don't count, in the sketch or in a payment. Extra spaces inside one count in a
  home's name, and not in a repair's.

### Payments
- A payment's parts need a space or a tab between them, and `paid`, `for` and `to` are in lower case.
  A line may have one note, at its end. A payment of $0 is counted.
- A note alone is refused for beginning like a payment whether or not its name is in the sketch, but
  only if its `paid` is in lower case.
- A line of payments that isn't UTF-8 is refused. So is one that would have a home pay more than
  $92,233,720,368,547,758.07 in all, counting the list, since that's too large to add up.

### The command
- With `--payments`, no option may be given twice, so that no file's payments are left out. Without
  it, the last `--home` is used.
- The summary lists a bill's pieces by where they start. Those that start at one distance are in the
  order that they were traced in the drawing.
- If the reader of a pipe goes away, as with `| head`, the command ends quietly with 141.

### The order of refusals
Only the first problem is reported, and nothing goes to standard output. They're looked for in this
order:

1. The command line.
2. The sketch's characters and labels, and then its road.
3. Each bracket, in reading order:
   1. Its words: what follows `except`, an `except (` anywhere else, its amount, its form, a `$` or a
      stretch in its name, distances that don't increase, and the word `except` in its name.
   2. An excused home that isn't in the sketch.
   3. Its place: the road that it means, another branch's line or marker, and then a home. A home on
      another branch is named first. The message says "driveway of" even if the bracket is only beside
      the name.
4. Each bill: road that's counted twice, a second or missing amount, nobody to charge, and a total
   that's too large to add up.
5. A space in any bracket's first distance.
6. The payments.
7. A name after `--home` that isn't in the sketch.
