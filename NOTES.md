# Notes

## Open questions
- **Who pays for work that no home lies beyond,** such as a turnaround past the last driveway? The
  shares have to add up to the bill, but nobody may pay for road beyond their driveway, and both
  can't hold. The program stops and names the stretch, so that the neighbors decide.
- **What does a sketch look like?** SPEC.md gives no notation, so README.md sets one out.
- **How is a bill weighed?** SPEC.md doesn't say. A piece costs in proportion to its length, and the
  homes beyond it pay equal parts.

## Rules that must always hold
1. Our shares add up to each bill, to the cent.
2. I never pay for road beyond my own driveway.
3. I never pay for a branch that I don't use.
4. Everyone who drives over a piece of a repair pays the same for it, to within a cent.
5. If a distance marker decreases away from the entrance, nobody gets a statement.
6. A sketch that can't be read in just one way is refused. No home or bill is silently left out.
7. The route that's highlighted on my statement is my own way out, and nothing else.

## Other rules
- A bill is rounded twice: into pieces, and then among each piece's homes. So every line of a
  statement is in whole cents, and a total may be a few cents from the exact fraction.
- Among pieces, leftover cents go to those that lost the most by rounding, and then to the one that
  starts nearest the entrance.
- Within a piece, leftover cents go to the homes that have paid the fewest on that bill, and then in
  the order of the homes.
- Homes are in order of their driveways' distances, and then of name. Bills are in reading order.
- Names of homes and repairs are compared whatever their case. Two homes can't have the same name.
- A marker may repeat the distance before it, which makes room to draw more driveways at one spot.
- A home whose driveway is at the start of a repair doesn't share it. One at its end does.
- A driveway isn't shared road, so a bracket beside one is refused. It may be drawn with solid lines,
  but the road can't be drawn with dots. Draw a shared driveway as a branch, with a marker.
- A repair needs a length, so write a culvert as `250-251`. It can't run past its branch's last
  marker.
- Amounts are in dollars, with two decimal places or none, and can't be negative. Distances have up
  to three decimal places. A comma only separates thousands.
- A sketch with no repairs is accepted, and everyone owes $0.00. One with no homes is refused.
- A refused sketch prints its first problem, and nothing on standard output.
