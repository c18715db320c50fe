# Notes

## Rules that must always hold
1. My vine always has a tree to climb, and never climbs higher than that tree.
2. Once my tree has rooted, it stays rooted in its plot, whatever I move, swap or undo.
3. Light comes in whole units from the top down. Every crown shades its own plot and both neighbors,
   and nothing gets more light than what's above it.
4. What I'm shown is just what I get, whether it's a harvest, a swap, a later season or the final
   score. What's ahead comes true if I put down what I hold and then only end seasons.
5. A move, even a swap, costs me one move, and never loses a plant. One that's refused costs nothing.
6. Undo takes back one of this season's moves. It never takes back a harvest or gives me an extra move.
7. The game ends after twelve seasons, and I get full marks just when every hope is met.
8. Every garden that I'm dealt can be won, and its number always gives me the same garden.
9. A seedling is marked too late just when it couldn't bear before the game ends, even in light that
   it likes.
10. I can read any harvest that a game can give. The harvest line is never cut short, and adds up to
    what I gathered. Every name and number on the wish list is whole, and apart from the next.
11. Looking ahead, pressing a key with Alt and saying no to "Leave this garden?" never change my game
    or leave it. After a no, I still have what I held, my look ahead and my undo.

## Other rules
These are the ones that neither SPEC.md nor README.md gives.

### The garden
- The seasons with a sun of 9 are called Yala, and those with 8 Maha.
- Every plant of the tall and middle layers is a tree, and any tall tree is a living support. Vines and
  ground plants have no crown.
- A vine has a place of its own under the tall tree's crown, with the middle layer's light.
- A plant in light that it likes bears 2 baskets once it's ripe, and a vine its height less one. One
  unit off, it grows but bears half, rounded down. Further off, it neither grows nor bears.
- A season's harvest is gathered first. Each plant then grows by one, up to its top, in that same light.
- A surplus of a crop earns nothing.
- The planner, whose harvest sets the hopes, never swaps. A garden that luck could win is still dealt.

### Moves
- A seedling that's too late may still be planted, for a move.
- A transplant keeps a plant's age.
- A lifted plant goes back for free, if it's put down on its own spot or a seedling is taken instead.
- A swap costs a move even if the two plants are just alike.
- Over a plant that it can swap with, a lifted plant has "Enter swaps it with the pepper, as shown, and
  Esc puts it back." under the tray. Over a rooted tree, it has "That tree has rooted, and can't be moved."
- A refusal or another notice stays under the tray until a key acts on the garden, the cursor, what's
  held or the look.

### The harvest line
- It takes one line of 78 columns, with the largest crops first and ties in the almanac's order. If they
  don't all fit, it names as many as fit with " and N more.", where N counts the other baskets.
- After e, it stands in for the line about the cursor's spot until the next key, even an unused or an
  Alt key. The sentence about the next season shows along with it.
- The results screen lists every crop, both of the last season and of the whole game.

### Looking ahead
- At its limit, and on the results screen, f or b is like a key that isn't used.
- A look shows that season's picture, sun, grid, line about the spot and wish list, and its season,
  harvest and score in the header. "4 seasons ahead" replaces the game's name. The moves and the tray
  are the present's, so a look gives away no later seedlings.
- If the held plant can't go there now, the red cursor, the line about that plant and the refusal are
  the present's. A refusal or another notice takes the forecast's place.
- With no move being tried, as when a lifted plant is over its own spot, the forecast is "With no more
  moves, you'd score 54."
- With a move being tried, it begins "You'd score 37, not 27" or "You'd still score 27". A crop's change
  is listed even beyond its hope, and ties go in the almanac's order. If they don't all fit 78 columns,
  it names as many as fit with " and others."
- Opening or closing a dialog keeps the look. A replayed or new garden starts in the present.

### Keys and the window
- r and g work only in "Leave this garden?" and on the results screen, and g picks its garden at random.
  n only ever means no, in that dialog.
- In the help, q closes it, as Esc does.
- A game isn't saved. Ctrl-C leaves at once, with exit code 130. In season 1, with every move undone,
  play hasn't begun, so q doesn't ask.
- Alt-Esc and Ctrl-Alt-C are Alt keys like any other. Two Escs count as Alt-Esc only if they arrive
  together, as a terminal sends it.
- A larger window has the screen in its middle. One that's too small takes no moves, and the game waits
  until it's enlarged.
