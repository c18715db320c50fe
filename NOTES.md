# Notes

## Rules that must always hold
1. My vine always has a tree to climb, and never climbs higher than that tree.
2. Once my tree has rooted, it stays in its plot.
3. Light comes in whole units from the top down. Every crown shades its own plot and both neighbors,
   and nothing gets more light than what's above it.
4. The harvest that I'm shown is the harvest that I get.
5. A move, even a swap, costs me one move, and never loses a plant. One that's refused costs nothing.
6. The game ends after twelve seasons, and I get full marks just when every hope is met.
7. Every garden that I'm dealt can be won, and its number always gives me the same garden.
8. Undo takes back one of this season's moves. It never unroots a tree, takes back a harvest or gives
   me an extra move.
9. The harvest line is never cut short, and its numbers add up to what I gathered.
10. A seedling is marked too late just when it couldn't bear before the game ends, even in light that
    it likes.
11. What I see ahead, and the score that I'm told, are just what I get if I put down what I hold and
    then only end seasons.
12. Looking ahead never changes my game.
13. What I'm shown before a swap is just what I get.
14. Saying no to "Leave this garden?" gives me back my game just as it was, with what I hold, my look
    ahead and my undo.
15. A key pressed with Alt never changes my game or leaves it.
16. I can read every name and number on the wish list, each apart from the next, for any harvest that a
    game can give.

## Other rules
- Seasons alternate between Yala, with a sun of 9, and Maha, with 8. Light never falls below 0.
- No tree dies: a plant in the wrong light only stalls. Any tall tree is a living support.
- Every plant of the tall and middle layers is a tree. It roots after two seasons in the garden.
- A vine has a place of its own under the tall tree's crown, with the middle layer's light. Vines and
  ground plants have no crown. A tall tree also shades a shorter tall tree in the next plot.
- A tree that's too short to bear casts half its shade, rounded up.
- A plant in light that it likes bears 2 baskets once it's ripe, and a vine its height less one. One
  unit off, it grows but bears half, rounded down. Further off, it neither grows nor bears.
- A season's harvest is gathered first, and then each plant grows by one, in that same light.
- Chili, turmeric, gotukola and ginger are cleared after four seasons. Nothing else can be removed.
- Each season brings three different seedlings and three moves. Neither carries over. The first brings
  a tall tree and pepper, and only the short-lived crops come too late to bear.
- A seedling that's too late may still be planted, for a move. The mark goes by the species and the
  season alone, so a vine isn't marked for want of a tree.
- A transplant keeps a plant's age. A tall sapling takes its vine along, and a vine that's moved to a
  shorter tree is cut back to its height.
- The season can't end while a plant is held, since the screen then previews a move that isn't made.
- A season's harvest takes one line of 78 columns, with the largest crops first and ties in the
  almanac's order. If they don't all fit, it names as many as fit with " and N more.", where N counts
  the other baskets. The results screen lists every crop.
- After e, the harvest stands in for the line about the cursor's spot until the next key, whichever
  that is. The sentence about the next season shows along with it.
- The household has two wishes to cook and two to share, for eight different crops, always with pepper.
  Each amount is nine tenths, rounded down, of what the built-in planner harvests from the same
  seedlings. The planner never swaps, so each number keeps the hopes that it has always had.
- A rare garden may be won by luck, and it isn't thrown out for that.
- A crop earns its share of 10 points, rounded down, and a whole wish 5 more. A surplus earns nothing.
- g deals a random garden from 1 to 9999, and never the one that's being left. Like r, it works only
  in "Leave this garden?" and on the results screen. n only ever means no, in that dialog.
- A game isn't saved, so q asks first once play has begun. Ctrl-C leaves at once, with exit code 130.
- Alt-Esc and Ctrl-Alt-C are Alt keys like any other, so they do nothing. Two Escs count as Alt-Esc only
  if they arrive together, as a terminal sends it. Like any unused key, an Alt key clears the harvest line.
- A window that's too small for the garden takes no moves, and the game waits until it's enlarged.

### Swapping
- A lifted plant that's put down on another plant of its layer changes places with it. That's one move,
  even if the two are just alike, and one u takes it all back. A look treats it as the move being tried.
- Each of the two travels as in any transplant, so both tall saplings take their vines along, and either
  vine may be cut back.
- A rooted tree can't be swapped, by rule 2. Over one, a lifted sapling has a red cursor and "That tree
  has rooted, and can't be moved." The vine on a rooted tree can be swapped.
- Over a plant that it can swap with, the cursor is green, the screen shows the two swapped, and the
  line under the tray is "Enter swaps it with the pepper, as shown, and Esc puts it back."
- A seedling from the tray never swaps, so a taken spot refuses it. A lifted plant goes back on its own
  spot for free.

### Looking ahead
- f looks one season further, as far as season 12, and b one nearer, as far as the present. Either
  clears a refusal or another notice. At its limit, and on the results screen, it does nothing, like
  a key that isn't used.
- A look shows that season's picture, sun, grid, line about the spot and wish list, and its season,
  harvest and score in the header. "4 seasons ahead" replaces the game's name, in a color that stands
  out. The moves and the tray are the present's, so a look gives away no later seedlings.
- If the held plant can't go there now, a look shows the garden without that move. The red cursor, the
  line about the held plant and the refusal are the present's.
- During a look, the line under the tray tells how all twelve seasons would end, unless a refusal or
  another notice takes its place. With no move being tried, as when a lifted plant is over its own
  spot, it's "With no more moves, you'd score 54."
- With a move being tried, that line compares just that move with none: "You'd score 37, not 27" or
  "You'd still score 27". It then lists each wished-for crop whose total would change, even beyond its
  hope. The largest gain or loss comes first, and ties go in the almanac's order. If they don't all fit
  78 columns, it names as many as fit with " and others."
- Pointing, taking a seedling, putting a plant down or back, and undo act on the present garden, and
  keep the look. So does opening or closing a dialog.
- During a look with nothing held, Esc, Enter, Space and e only come back to the present.
- A replayed or new garden starts in the present.
- Looking or not, a seedling has ♥ if its crop is wished for and would end short of its hope with no
  more moves, unless it's too late. What's held doesn't count until it's put down.
