# Reviews

## 2027-01-07, after swapping (c044a53)
No bug was found.

Tried, with the built program on a terminal:
- 63 whole random games, of about 130,000 keys, against a separate model of the rules. They made over
  1,300 swaps, in all four layers, among looks, undos, refusals and dialogs. After each key, the header,
  grid, vines' heights, cursor, tray, both lines of text and the wish list's numbers were as the model
  said, and so was each final score.
- Gardens 0 to 9999. Each opened in under 50 ms, with eight different crops and pepper among them.
- The ticket's swaps, the largest garden number, and bad arguments.
- Windows from 0 by 0 to 300 by 100, shrinking one with a plant held during a look, and keys typed while
  it was too small.
- 3,000 keys at once, Esc run together with an arrow, pasted text, odd keys, and e past the last season.
- r and n from the dialog and the results, Ctrl-Z and fg, signals, a closed terminal, pipes and NO_COLOR.

Tried in `stet eval`: 100 blind games in each of gardens 1 to 300. One scored 100, in garden 113, so
winning by luck is as rare as NOTES.md says.

### For the owner to decide
- A game isn't saved, and one key can lose it by mistake. The dialog asks "Leave this garden?", and n,
  which a player may press for "no", means "new garden". In season 6 of garden 4, q and then n dealt
  another garden at once. u didn't bring the game back, and its number had left the screen, so a random
  garden couldn't even be replayed. The dialog does label the key, so this isn't counted as a bug.
  Should it be worded so that it isn't a yes-or-no question?
