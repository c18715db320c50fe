# Reviews

## 2027-01-07, after swapping (c044a53)
No bug was found.

Tried, with the built program on a terminal:
- 63 whole random games, of about 130,000 keys, against a separate model of the rules. They made over
  1,300 swaps, in all four layers, among looks, undos, refusals and dialogs. After each key, the header,
  grid, vines' heights, cursor, tray, both lines of text and the wish list's numbers were as the model
  said, and so was each final score.
- Gardens 0 to 9999. Each opened in under 50 ms, with eight different crops and pepper among them.
- The ticket's swaps, the largest garden number, and bad arguments.
- Windows from 0 by 0 to 300 by 100, shrinking one with a plant held during a look, and keys typed while
  it was too small.
- 3,000 keys at once, Esc run together with an arrow, pasted text, odd keys, and e past the last season.
- r and n from the dialog and the results, Ctrl-Z and fg, signals, a closed terminal, pipes and NO_COLOR.

Tried in `stet eval`: 100 blind games in each of gardens 1 to 300. One scored 100, in garden 113, so
winning by luck is as rare as NOTES.md says.

### For the owner to decide
- A game isn't saved, and one key can lose it by mistake. The dialog asks "Leave this garden?", and n,
  which a player may press for "no", means "new garden". In season 6 of garden 4, q and then n dealt
  another garden at once. u didn't bring the game back, and its number had left the screen, so a random
  garden couldn't even be replayed. The dialog does label the key, so this isn't counted as a bug.
  Should it be worded so that it isn't a yes-or-no question?

## 2027-01-07, a second look (0769a07)
No bug was found. The review above played at random and read the screen as text, so this one took
well-played games, the picture, the colors and the terminal.

Tried, with the built program on a terminal:
- The planner's winning game, typed key by key, in about 260 gardens, with the 20 largest hopes of
  gardens 1 to 9999 among them. Each scored 100. Also 180 games played for the most pepper or the most
  kinds of crop, which reached 144 pepper, and 14 crops on the results screen.
- In all of those, before and after each move and after each harvest, against a separate model: the
  picture's plants, heights and fruit, and the wish list's bars, ticks and numbers. The results named
  every crop with the right count, and no line was cut short.
- A third of them each in full color, 256 colors and 16. No character took the color of its background,
  and a level of light always had the same color in the grid.
- Keypad Enter, function keys of three terminals, mouse reports, a terminal's color reply, Sinhala,
  invalid UTF-8, Ctrl keys, and arrows that arrive in two pieces. Ctrl-L redraws the screen.
- In tmux: both pages of help at 80 by 24, the rules and the dialog at 40 by 10, game keys typed into
  the help, and help over the results. Quitting left the terminal's modes as they were.
- 500 random garden numbers of up to 14 digits, each open in about 30 ms or less. One of 18 digits is
  refused plainly. No two of gardens 1 to 9999 are alike.
- 160,000 keys in one run, in under 4 MB. The game uses no processor time while it waits.

### Small things, not counted as bugs
- When a pepper hope, its total and its harvest need all their digits, they touch the next crop's name.
  The planner's game in garden 2288 shows `103+23/132turmeric` in season 11. No digit is lost, and only
  109 of the 9999 gardens hope for 100 or more of a dish's first crop.
- A vine has its ♥ even with no tree to climb, as README.md's "taken to have a tree" allows. In garden
  2, after nine e's, the pepper has one in a bare garden. Planting it is refused, so it costs nothing.
- Shade goes by layer, as README.md says, even where the picture suggests otherwise. In garden 3, an
  areca of height 1 takes a unit of light from a cinnamon of height 3. The preview shows that first.

### For the owner to decide
- Alt and a letter count as Esc and then that letter, which src/main.stet chooses on purpose. So Alt-e,
  the Edit menu's key in some terminals, puts back a held plant and ends the season, for good. In garden
  4, 1 and then Alt-e went to season 2 with nothing planted. Should Alt keys be ignored, though an Esc
  with another key right behind it would then be lost?
