# Notes

## Open questions
- **Who pays for work that no home lies beyond,** such as a turnaround past the last driveway? The
  shares have to add up to the bill, but nobody may pay for road beyond their driveway, and both
  can't hold. The program stops and names the stretch, so that the neighbors decide.
- **What does a sketch look like?** SPEC.md gives no notation, so README.md sets one out.
- **How is a bill weighed?** SPEC.md doesn't say. A piece costs in proportion to its length, and the
  homes beyond it pay equal parts.

## Rules that must always hold
1. Our shares add up to each bill, to the cent.
2. I never pay for road beyond my own driveway.
3. I never pay for a branch that I don't use.
4. Everyone who drives over a piece of a repair pays the same for it, to within a cent.
5. If a distance marker decreases away from the entrance, nobody gets a statement.
6. A sketch that can't be read in just one way is refused. No home or bill is silently left out.
7. The route that's highlighted on my statement is my own way out, and nothing else.
