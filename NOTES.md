# Notes

## Rules that must always hold
1. My vine always has a tree to climb, and never climbs higher than that tree.
2. Once my tree has rooted, it stays in its plot.
3. Light comes in whole units from the top down. Every crown shades its own plot and both neighbors,
   and nothing gets more light than what's above it.
4. The harvest that I'm shown is the harvest that I get.
5. A move costs me one move, and never loses a plant. One that's refused costs nothing.
6. The game ends after twelve seasons, and I get full marks just when every hope is met.
7. Every garden that I'm dealt can be won, and its number always gives me the same garden.
8. Undo takes back one of this season's moves. It never unroots a tree, takes back a harvest or gives
   me an extra move.
9. The harvest line is never cut short, and its numbers add up to what I gathered.
10. A seedling is marked too late just when it couldn't bear before the game ends, even in light that
    it likes.

## Other rules
- Seasons alternate between Yala, with a sun of 9, and Maha, with 8. Light never falls below 0.
- No tree dies: a plant in the wrong light only stalls. Any tall tree is a living support.
- Every plant of the tall and middle layers is a tree. It roots after two seasons in the garden.
- A vine has a place of its own under the tall tree's crown, with the middle layer's light. Vines and
  ground plants have no crown. A tall tree also shades a shorter tall tree in the next plot.
- A tree that's too short to bear casts half its shade, rounded up.
- A plant in light that it likes bears 2 baskets once it's ripe, and a vine its height less one. One
  unit off, it grows but bears half, rounded down. Further off, it neither grows nor bears.
- A season's harvest is gathered first, and then each plant grows by one, in that same light.
- Chili, turmeric, gotukola and ginger are cleared after four seasons. Nothing else can be removed.
- Each season brings three different seedlings and three moves. Neither carries over. The first brings
  a tall tree and pepper, and only the short-lived crops come too late to bear.
- A seedling that's too late may still be planted, for a move. The mark goes by the species and the
  season alone, so a vine isn't marked for want of a tree.
- A transplant keeps a plant's age. A tall sapling takes its vine along, and a vine that's moved to a
  shorter tree is cut back to its height.
- The season can't end while a plant is held, since the screen then previews a move that isn't made.
- A season's harvest takes one line of 78 columns, with the largest crops first and ties in the
  almanac's order. If they don't all fit, it names as many as fit with " and N more.", where N counts
  the other baskets. The results screen lists every crop.
- After e, the harvest stands in for the line about the cursor's spot until the next key, whichever
  that is. The sentence about the next season shows along with it.
- The household has two wishes to cook and two to share, for eight different crops, always with pepper.
  Each amount is nine tenths, rounded down, of what the built-in planner harvests from the same
  seedlings.
- A rare garden may be won by luck, and it isn't thrown out for that.
- A crop earns its share of 10 points, rounded down, and a whole wish 5 more. A surplus earns nothing.
- n deals a random garden from 1 to 9999, and never the one that's being left.
- A game isn't saved, so q asks first once play has begun. Ctrl-C leaves at once, with exit code 130.
- A window that's too small for the garden takes no moves, and the game waits until it's enlarged.
