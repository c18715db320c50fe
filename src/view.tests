import random
import ./plants { Plant, Plot, Spot, plot_count }
import ./testing/player { Player, down, keys_for, keys_to_carry, keys_to_reach, left, right, up }
import ./testing/reading { Hope, Reading, number_after }
import ./testing/true_screen { played_out, press_and_check }

test "the first screen is a bare garden in full sun" {
  var player = Player.new()
  screen = player.press("")
  expect screen.contains("Season 1 of 12") and screen.contains("Moves ●●●")
  expect screen.count("☼9") >= 28
}

test "arrows and hjkl move the cursor, which stops at the edges" {
  var player = Player.new()
  _ = player.press("{left}{down}j")
  expect player.state.cursor == Spot { plot: 2, layer: :middle }
  _ = player.press("{right}{up}")
  expect player.state.cursor == Spot { plot: 3, layer: :vine }
  _ = player.press("hhhhjjj")
  expect player.state.cursor == Spot { plot: 0, layer: :ground }
  _ = player.press("llllllllkkkk")
  expect player.state.cursor == Spot { plot: 6, layer: :tall }
}

test "a small window asks for more room, and q still quits" {
  var player = Player.new(each((79, 24), (80, 23)))
  expect player.press("").contains("needs a window of 80 by 24")
  _ = player.press("q")
  expect player.session.has_quit()
}

test "a held seedling is tried out on the screen, and costs a move only when it's put down" {
  var player = Player.new()
  bare = player.press("")
  tried = player.press("1")
  expect tried.contains("areca*") and tried.contains("☼8") and tried.contains("Moves ●●●")
  expect player.press("\x1b") == bare

  planted = player.press("1\r")
  expect planted.contains("areca*")
    and planted.contains("Moves ●●○")
    and planted.contains("1 planted")
  expect planted.contains(
    "areca likes ☼6-9, height 1/5, bears at 4, shade 1·1·1, roots in 2 seasons"
  )
  expect player.press("1").contains("That seedling is already planted.")
}

test "pepper is refused until it's under a tree" {
  var player = Player.new()
  expect player.press("1\r2l").contains("A vine needs a tall tree to climb.")
  expect player.press("\r").contains("Moves ●●○")
  expect player.press("h\r").contains("Moves ●○○")
}

test "a held plant keeps the cursor in its layer" {
  var player = Player.new()
  _ = player.press("2jj")
  expect player.state.cursor.layer is :vine
}

test "a transplant takes a move, and putting a plant back where it was takes none" {
  var player = Player.new()
  expect player.press("\r").contains("Nothing grows there.")
  expect player.press("1\r2\rk\r\r").contains("Moves ●○○")
  expect player.press("\rll\r").contains("Moves ○○○")
  expect player.state.game.garden.row[5].vine?.kind == :pepper
  expect player.press(each("3", "\r")).contains("No moves are left.")
  expect player.state.hand is :empty  // Or else the season couldn't end.
}

test "undo takes back this season's moves, one at a time" {
  var player = Player.new()
  start = player.state.game
  _ = player.press("1\r")
  after_one = player.state.game
  _ = player.press("2\r3u")
  expect player.state.game == after_one and player.state.hand is :empty
  expect player.press("uu").contains("No move has been made") and player.state.game == start
}

test "a tree that has rooted can't be lifted, and undo doesn't reach back past a harvest" {
  var player = Player.new()
  expect player.press("1\re{left}{right}").contains("roots in 1 season")
  expect player.press("u").contains("No move has been made")
  expect player.press("e\r").contains("That tree has rooted") and player.state.hand is :empty
}

test "a garden's solution, typed in, wins it" {
  var player = Player.new(garden: each(1, 2, 3)), screen = player.press("")
  for moves in copy player.state.puzzle.solution {
    screen = press_and_check(edit player, moves.map(keys_for).join("") + "e", screen)
  }

  expect screen.contains("You scored 100 out of 100.") and screen.count("✓") == 4
  expect not screen.contains("+")  // There's no thirteenth harvest to preview.
  _ = player.press("q")
  expect player.session.has_quit()
}

test "a window that has become too small takes no moves, and q still asks first" {
  var player = Player.new()
  screen = player.press("1\r")
  player.session.resize((60, 20))
  expect player.press("2\rueq").contains("Leave this garden?") and not player.session.has_quit()
  player.session.resize((width, height))
  expect player.press("\x1b") == screen
}

test "a whole screen, in the middle of a game, with a seedling held" {
  var player = Player.new()
  expect player.press("1\r2\r3l\reee1hhh\r2llllll\reee3\rel1h").lines() == [
    " Pepper Needs a Tree             Season 7 of 12  Moves ●●●  Harvest +6  Score 3",
    " Yala ☼9",
    "                                         ▀▄§▄▀",
    "                                          ●§●",
    "                         ▟●▙               §",
    "                          ┃                §",
    "                          ┃                §     Ψ         W                ♣",
    " #1      ▀▀▀▀▀▀▀▀▀▀▀▀▀▀▀▀▀▀▀▀▀▀▀▀▀▀▀▀▀▀▀▀▀▀▀▀▀▀▀▀▀▀▀▀▀▀▀▀▀▀▀▀▀▀▀▀▀▀▀▀▀▀▀▀▀▀▀▀▀▀",
    " tall                                  areca",
    "         ☼9        ☼9        ☼8        ☼9 ✓  +2  ☼8        ☼9        ☼9",
    " vine                                  pepper",
    "         ☼9        ☼9        ☼8        ☼7 ▲  +2  ☼8        ☼9        ☼9",
    " middle            cinnamon                                          coffee",
    "         ☼9        ☼9 ✓  +2  ☼8        ☼7        ☼8        ☼9        ☼9 ▲▲",
    " ground                                          cardamom █ginger   █",
    "         ☼8        ☼8        ☼7        ☼7        ☼8 ▲▲    █☼8 ▲▲    █☼8",
    " ginger likes ☼3-4, height 1/2, bears at 2, 4 seasons left",
    " Seedlings   1 ginger♥ ☼3-4    2 gotukola ☼4-5    3 banana ☼6-8",
    " This is how it would be. Enter puts it here, and Esc puts it back.",
    " cook  Ginger coffee        coffee   ····· 0/26       ginger   ····· 0/18",
    " cook  Black pepper curry   pepper   □···· 4+2/29     turmeric ····· 0/12",
    " share Betel for the elders areca    ····· 6+2/52     betel    ····· 0/50",
    " share Love cake next door  cinnamon □···· 2+2/14     cardamom ····· 0/14",
    " 1-3 take  ←↑↓→ aim  Enter lift/put  u undo  f ahead  e harvest  ? help  q quit",
  ]
}

test "the whole of the last screen" {
  var player = Player.new()
  expect player.press("1\r2\r" + "e".repeat(12)).lines() == [
    " Pepper Needs a Tree                                                   Score 10",
    "",
    "                                         ▀▄§▄▀",
    "                                          ●§●",
    "                                           §",
    "                                           §",
    "                                           §",
    " #1      ▀▀▀▀▀▀▀▀▀▀▀▀▀▀▀▀▀▀▀▀▀▀▀▀▀▀▀▀▀▀▀▀▀▀▀▀▀▀▀▀▀▀▀▀▀▀▀▀▀▀▀▀▀▀▀▀▀▀▀▀▀▀▀▀▀▀▀▀▀▀",
    " Twelve seasons have passed. You scored 10 out of 100.",
    " The neighbors kindly send over a curry.",
    "",
    " The last season gave 6 baskets: 4 pepper, 2 areca.",
    "",
    " In all, the garden gave 40 baskets: 22 pepper, 18 areca.",
    "",
    "",
    "",
    "",
    "",
    " cook  Ginger coffee        coffee   ····· 0/26       ginger   ····· 0/18",
    " cook  Black pepper curry   pepper   ■■■·· 22/29      turmeric ····· 0/12",
    " share Betel for the elders areca    ■···· 18/52      betel    ····· 0/50",
    " share Love cake next door  cinnamon ····· 0/14       cardamom ····· 0/14",
    " r replay this garden  g new garden  q quit",
  ]
}

test "whatever is typed, previews come true, rooted trees stay and the lines fit" (seed: u32) {
  set_time_limit(120s)
  keys = [
    "1", "2", "3", "1 ", "2 ", "3 ", " ", " ", "h", "hh", "l", "ll", "j", "k", "u", "\x1b", "e",
  ]
  var rng = random.new(seed)
  var player = Player.new(garden: seed), screen = player.press("")
  while not player.state.game.is_over() {
    before = player.state.game
    preview = number_after(screen, "Harvest +")
    expect reading.of(screen).grid_baskets().values().sum() == preview

    screen = press_and_check(edit player, keys[rng.below(keys.size)], screen)
    after = player.state.game
    has_ended = after.seasons_done != before.seasons_done
    expect after.pantry.total() == before.pantry.total() + if has_ended { preview } else { 0 }
    for plot, stack in before.garden.row {
      for tree in [stack.tall, stack.middle] {
        if tree is some(old_tree) and old_tree.age >= 2 {
          expect after.garden.row[plot].get(old_tree.kind.layer)?.kind == old_tree.kind
        }
      }
    }
  }
}

const first_garden = puzzle.deal(1)

test "a screen of any size can be drawn" (columns: u8, rows: u8) {
  var player = Player.resuming(App.new(first_garden), (Int(columns), Int(rows)))
  screen = player.press("1 ")
  if columns >= width and rows >= height {
    expect screen.contains("areca*") and screen.contains("q quit")
  }

  _ = player.press("?")
}
