# Notes

## Open questions
- SPEC.md says that a vine needs a *living* support, but not whether a tree can die. Here none does:
  a plant in the wrong light stalls, and the only supports are tall trees.
- It doesn't say what counts as a tree, or when one is rooted. Here everything in the tall and middle
  layers is a tree with a crown, and it's rooted once it has spent two seasons in the garden.

## Rules that must always hold
1. My vine always has a tree to climb, and never climbs higher than that tree.
2. Once my tree has rooted, it stays in its plot.
3. Light comes in whole units from the top down. Every crown shades its own plot and both neighbors,
   and nothing gets more light than what's above it.
4. The harvest that I'm shown is the harvest that I get.
5. A move costs me one move, and never loses a plant. One that's refused costs nothing.
6. The game ends after twelve seasons, and I get full marks just when every hope is met.
7. Every garden that I'm dealt can be won.
