// The layout of whole screens, in windows of any size. Each other subject has a file in
// screen_tests/, and the helpers that they share are in testing/.
import ./testing/player { Player }

test "the first screen is a bare garden in full sun" {
  var player = Player.new()
  screen = player.press("")
  expect screen.contains("Season 1 of 12") and screen.contains("Moves ●●●")
  expect screen.count("☼9") >= 28
}

test "a larger window has the same screen in its middle, with nothing around it" {
  var snug = Player.new(garden: 4), roomy = Player.new((100, 30), garden: 4)
  var expected = tui.Frame.new((100, 30))
  expected.put_frame(10, 3, snug.frame_after(""))
  expect roomy.frame_after("").runs() == expected.runs()
}

test "a small window asks for more room, and q still quits" {
  var player = Player.new(each((79, 24), (80, 23)))
  expect player.press("").contains("needs a window of 80 by 24")
  _ = player.press("q")
  expect player.session.has_quit()
}

test "a window that has become too small takes no moves, and q still asks first" {
  var player = Player.new()
  screen = player.press("1\r")
  player.session.resize((60, 20))
  expect player.press("2\rueq").contains("Leave this garden?") and not player.session.has_quit()
  player.session.resize((width, height))
  expect player.press("\x1b") == screen
}

test "a whole screen, in the middle of a game, with a seedling held" {
  var player = Player.new()
  expect player.press("1\r2\r3l\reee1hhh\r2llllll\reee3\rel1h").lines() == [
    " Pepper Needs a Tree             Season 7 of 12  Moves ●●●  Harvest +6  Score 3",
    " Yala ☼9",
    "                                         ▀▄§▄▀",
    "                                          ●§●",
    "                         ▟●▙               §",
    "                          ┃                §",
    "                          ┃                §     Ψ         W                ♣",
    " #1      ▀▀▀▀▀▀▀▀▀▀▀▀▀▀▀▀▀▀▀▀▀▀▀▀▀▀▀▀▀▀▀▀▀▀▀▀▀▀▀▀▀▀▀▀▀▀▀▀▀▀▀▀▀▀▀▀▀▀▀▀▀▀▀▀▀▀▀▀▀▀",
    " tall                                  areca",
    "         ☼9        ☼9        ☼8        ☼9 ✓  +2  ☼8        ☼9        ☼9",
    " vine                                  pepper",
    "         ☼9        ☼9        ☼8        ☼7 ▲  +2  ☼8        ☼9        ☼9",
    " middle            cinnamon                                          coffee",
    "         ☼9        ☼9 ✓  +2  ☼8        ☼7        ☼8        ☼9        ☼9 ▲▲",
    " ground                                          cardamom █ginger   █",
    "         ☼8        ☼8        ☼7        ☼7        ☼8 ▲▲    █☼8 ▲▲    █☼8",
    " ginger likes ☼3-4, height 1/2, bears at 2, 4 seasons left",
    " Seedlings   1 ginger♥ ☼3-4    2 gotukola ☼4-5    3 banana ☼6-8",
    " This is how it would be. Enter puts it here, and Esc puts it back.",
    " cook  Ginger coffee        coffee   ····· 0/26       ginger   ····· 0/18",
    " cook  Black pepper curry   pepper   □···· 4+2/29     turmeric ····· 0/12",
    " share Betel for the elders areca    ····· 6+2/52     betel    ····· 0/50",
    " share Love cake next door  cinnamon □···· 2+2/14     cardamom ····· 0/14",
    " 1-3 take  ←↑↓→ aim  Enter lift/put  u undo  f ahead  e harvest  ? help  q quit",
  ]
}

test "the whole of the last screen" {
  var player = Player.new()
  expect player.press("1\r2\r" + "e".repeat(12)).lines() == [
    " Pepper Needs a Tree                                                   Score 10",
    "",
    "                                         ▀▄§▄▀",
    "                                          ●§●",
    "                                           §",
    "                                           §",
    "                                           §",
    " #1      ▀▀▀▀▀▀▀▀▀▀▀▀▀▀▀▀▀▀▀▀▀▀▀▀▀▀▀▀▀▀▀▀▀▀▀▀▀▀▀▀▀▀▀▀▀▀▀▀▀▀▀▀▀▀▀▀▀▀▀▀▀▀▀▀▀▀▀▀▀▀",
    " Twelve seasons have passed. You scored 10 out of 100.",
    " The neighbors kindly send over a curry.",
    "",
    " The last season gave 6 baskets: 4 pepper, 2 areca.",
    "",
    " In all, the garden gave 40 baskets: 22 pepper, 18 areca.",
    "",
    "",
    "",
    "",
    "",
    " cook  Ginger coffee        coffee   ····· 0/26       ginger   ····· 0/18",
    " cook  Black pepper curry   pepper   ■■■·· 22/29      turmeric ····· 0/12",
    " share Betel for the elders areca    ■···· 18/52      betel    ····· 0/50",
    " share Love cake next door  cinnamon ····· 0/14       cardamom ····· 0/14",
    " r replay this garden  g new garden  q quit",
  ]
}

const first_garden = puzzle.deal(1)

test "a screen of any size can be drawn" (columns: u8, rows: u8) {
  var player = Player.resuming(App.new(first_garden), (Int(columns), Int(rows)))
  screen = player.press("1 ")
  if columns >= width and rows >= height {
    expect screen.contains("areca*") and screen.contains("q quit")
  }

  _ = player.press("?")
}
