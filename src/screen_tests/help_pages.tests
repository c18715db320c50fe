// The rules and the almanac, as dialogs over the garden.
import ../species { Layer }
import ../testing/player { Player }

test "? turns between the rules and the almanac, which both fit the screen" {
  var player = Player.new()
  garden = player.press("")
  expect garden.contains("? help  q quit")
  rules = player.press("?")
  expect rules.contains("Grow what")
    and rules.contains("back to the garden")
    and not rules.contains("…")
  expect ["f looks a season further", "b looks one nearer", "♥ marks"].all(s => rules.contains(s))
  expect rules.contains("swap by putting a lifted plant") and rules.contains("e ends the season.")
  expect rules.starts_with("╭ How to play") and rules.trim().ends_with("╯")
  almanac = player.press("?")
  expect almanac.contains("jak       tall    ☼7-9   4         5     2·4·2")
  expect almanac.contains("back to the garden") and not almanac.contains("…")
  expect almanac.starts_with("╭ Almanac") and almanac.trim().ends_with("╯")
  expect player.press("1e\x1b") == garden
}

test "q closes either page of help, and neither quits nor asks" {
  var player = Player.new(garden: 4)
  player.plant(:coconut, 3)
  garden = player.press("")
  expect player.press(each("?q", "??q")) == garden and not player.session.has_quit()
}

test "a cacao that has never borne casts its whole shade, as the almanac says" {
  var player = Player.new()
  player.plant(:areca, 2)
  _ = player.press("e")
  player.plant(:areca, 3)
  player.plant(:cacao, 2)
  seen = player.read_after("e".repeat(5) + "\x1b")
  expect seen.header().contains("Season 7 of 12") and player.state.game.pantry.of(:cacao) == 0
  expect seen.lines[13].contains("█☼6 ▲▲    █") and seen.cell(2, :ground).light == 4
  expect seen.caption() == "cacao likes ☼3-4, height 3/3, shade 1·2·1, rooted"

  almanac = player.press("??")
  expect almanac.contains("until it's tall enough to bear") and not almanac.contains("a tree bears")
}
