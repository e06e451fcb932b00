# Notes

## Open questions
- The spec doesn't say whether the hexagon is regular. The tool takes one side, or three.

## Rules that must always hold
1. Every floor is covered exactly: no gap, no overlap, and no tile outside the walls.
2. Every tiling is as likely as any other, as far as the random numbers allow.
3. The lower stack never rises above the upper one.
4. Starting further back reuses exactly the same choices for the times already visited.
5. One seed gives one floor, whatever the number of threads.
6. A floor a few dozen tiles along each side takes seconds at most.
