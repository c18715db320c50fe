import random
import ./plants { Plant, Plot, Spot, plot_count }
import ./testing/player { Player, down, keys_for, keys_to_carry, keys_to_reach, left, right, up }
import ./testing/reading { Hope, Reading, number_after }
import ./testing/true_screen { played_out, press_and_check }
import ./species { Layer, Species }

test "the first screen is a bare garden in full sun" {
  var player = Player.new()
  screen = player.press("")
  expect screen.contains("Season 1 of 12") and screen.contains("Moves ●●●")
  expect screen.count("☼9") >= 28
}

test "arrows and hjkl move the cursor, which stops at the edges" {
  var player = Player.new()
  _ = player.press("{left}{down}j")
  expect player.state.cursor == Spot { plot: 2, layer: :middle }
  _ = player.press("{right}{up}")
  expect player.state.cursor == Spot { plot: 3, layer: :vine }
  _ = player.press("hhhhjjj")
  expect player.state.cursor == Spot { plot: 0, layer: :ground }
  _ = player.press("llllllllkkkk")
  expect player.state.cursor == Spot { plot: 6, layer: :tall }
}

test "a small window asks for more room, and q still quits" {
  var player = Player.new(each((79, 24), (80, 23)))
  expect player.press("").contains("needs a window of 80 by 24")
  _ = player.press("q")
  expect player.session.has_quit()
}

test "a held seedling is tried out on the screen, and costs a move only when it's put down" {
  var player = Player.new()
  bare = player.press("")
  tried = player.press("1")
  expect tried.contains("areca*") and tried.contains("☼8") and tried.contains("Moves ●●●")
  expect player.press("\x1b") == bare

  planted = player.press("1\r")
  expect planted.contains("areca*")
    and planted.contains("Moves ●●○")
    and planted.contains("1 planted")
  expect planted.contains(
    "areca likes ☼6-9, height 1/5, bears at 4, shade 1·1·1, roots in 2 seasons"
  )
  expect player.press("1").contains("That seedling is already planted.")
}

test "pepper is refused until it's under a tree" {
  var player = Player.new()
  expect player.press("1\r2l").contains("A vine needs a tall tree to climb.")
  expect player.press("\r").contains("Moves ●●○")
  expect player.press("h\r").contains("Moves ●○○")
}

test "a held plant keeps the cursor in its layer" {
  var player = Player.new()
  _ = player.press("2jj")
  expect player.state.cursor.layer is :vine
}

test "a transplant takes a move, and putting a plant back where it was takes none" {
  var player = Player.new()
  expect player.press("\r").contains("Nothing grows there.")
  expect player.press("1\r2\rk\r\r").contains("Moves ●○○")
  expect player.press("\rll\r").contains("Moves ○○○")
  expect player.state.game.garden.row[5].vine?.kind == :pepper
  expect player.press(each("3", "\r")).contains("No moves are left.")
  expect player.state.hand is :empty  // Or else the season couldn't end.
}

test "undo takes back this season's moves, one at a time" {
  var player = Player.new()
  start = player.state.game
  _ = player.press("1\r")
  after_one = player.state.game
  _ = player.press("2\r3u")
  expect player.state.game == after_one and player.state.hand is :empty
  expect player.press("uu").contains("No move has been made") and player.state.game == start
}

test "the harvest that's previewed is the one that's gathered" {
  var player = Player.new()
  preview = player.press("1\r2\reeeee")
  expect preview.contains("Season 6 of 12") and preview.contains("Harvest +5")
  expect preview.contains(" 1+3/") and preview.contains(" 4+2/")

  after = player.press("e")
  expect after.contains("You gathered 5 baskets: 3 pepper, 2 areca.")
  expect after.contains(" 4+2/") and after.contains(" 6+2/")
}

test "the season can't end while a plant is being tried out" {
  var player = Player.new()
  screen = player.press("1e")
  expect screen.contains("Put the plant down") and screen.contains("Season 1 of 12")
}

test "a tree that has rooted can't be lifted, and undo doesn't reach back past a harvest" {
  var player = Player.new()
  expect player.press("1\re{left}{right}").contains("roots in 1 season")
  expect player.press("u").contains("No move has been made")
  expect player.press("e\r").contains("That tree has rooted") and player.state.hand is :empty
}

test "the wish list shows what a held plant would do to each crop" {
  var player = Player.new()
  too_bright = player.read_after("1\r2\reeeel")
  expect too_bright.hope(1, 0) == Hope { crop: "pepper", stored: 0, coming: 1, amount: 29 }
  expect too_bright.status() == "Next season is Maha ☼8, with turmeric, cardamom and coconut."

  // A sapling in the next plot takes the one unit of light that the pepper has too much of.
  shaded = player.read_after("1")
  expect shaded.hope(1, 0) == Hope { crop: "pepper", stored: 0, coming: 2, amount: 29 }
  expect player.read_after("\re").hope(1, 0).stored == 2
}

test "a big harvest of pepper stays apart from the turmeric beside it" {
  var player = Player.new(garden: 2288)
  player.play_seasons([
    [(:coconut, 1), (:pepper, 1), (:areca, 2)],
    [(:pepper, 2)],
    [(:coconut, 3), (:pepper, 3)],
    [(:jak, 5), (:pepper, 5)],
    [(:coconut, 7), (:pepper, 7)],
  ])

  _ = player.press("eeee")
  for (when, pepper) in [
    ("Season 11 of 12", "102+20/132"),
    ("Season 12 of 12", "122+23/132"),
    ("You scored 30 out of 100.", "145/132"),
  ] {
    screen = player.press("e")
    row = screen.lines().first_where(line => line.contains("Black pepper curry")) else {
      panic("the household wishes for it")
    }

    expect screen.contains(when)
    expect row.contains(" {pepper} ") and row.contains(" turmeric ") and row.ends_with(" 0/7")
  }
}

test "a harvest that just fits is listed whole, along with the next season" {
  var player = Player.with_many_crops(season: 6)
  screen = player.press("e")
  expect screen.contains(
    "You gathered 17 baskets: 8 pepper, 3 coconut, 2 chili, 2 gotukola, 2 cardamom."
  )
  expect screen.contains("Next season is Maha ☼8, with vanilla, gotukola and cardamom.")
}

test "a longer harvest counts the baskets that it has no room to name" {
  var player = Player.with_many_crops(season: 7)
  screen = player.press("e")
  expect screen.contains(
    "You gathered 23 baskets: 10 pepper, 4 coconut, 2 areca, 2 coffee and 5 more."
  )
  expect screen.contains("Next season is Yala ☼9, with vanilla, turmeric and chili.")
  expect player.press(up).lines()[16] == " coffee likes ☼4-6, height 3/3, shade 1·1·1, rooted"
}

test "the eleventh harvest comes with word that this is the last season" {
  var player = Player.with_many_crops(season: 11)
  screen = player.press("e")
  expect screen.contains(
    "You gathered 21 baskets: 10 pepper, 4 coconut, 2 areca, 2 coffee and 3 more."
  )
  expect screen.contains("This is the last season.")
}

test "the spot's line is back after any key, even one that opens a dialog or does nothing" {
  var player = Player.new()
  expect player.read_after("1\re").caption() == "You gathered nothing."
  screen = player.press(each("{left}{right}", "\x1b", "u", "?\x1b", "q\x1b", "x"))
  expect reading.of(screen).caption().starts_with("areca likes ☼6-9, height 2/5")
  expect not screen.contains("You gathered")
}

test "the results name every crop" {
  var player = Player.with_many_crops(season: 12)
  last = player.state.game.preview()
  prose = player.press("ex").words().list().join(" ")
  (season, whole_game) = prose.cut_text("In all, the garden gave")
  for kind in Species.all {
    total = player.state.game.pantry.of(kind)
    expect season.contains(" {last.of(kind)} {kind}") == (last.of(kind) > 0)
    expect whole_game?.contains(" {total} {kind}") == (total > 0)
  }
}

test "the last season's tray marks the seedlings that are too late, and no others" {
  var player = Player.with_many_crops(season: 11)
  expect player.read_after("").tray()
    == " Seedlings   1 gotukola♥ ☼4-5    2 chili♥ ☼7-9    3 ginger ☼3-4"
  expect player.read_after("e").tray()
    == " Seedlings   1 chili too late    2 turmeric too late    3 gotukola♥ ☼4-5"
}

test "a seedling that's too late can still be planted, for a move" {
  var player = Player.new(garden: 3)
  expect player.read_after("e".repeat(9)).tray()
    == " Seedlings   1 cardamom♥ ☼1-3    2 cinnamon♥ ☼7-9    3 pepper♥ ☼4-6"
  expect player.read_after("ee").tray()
    == " Seedlings   1 ginger too late    2 chili too late    3 turmeric too late"

  planted = player.read_after("1\r")
  expect planted.cell(3, Int(Layer.ground)).name == "ginger"
  expect planted.header().contains("Moves ●●○") and planted.tray().contains("1 planted")
}

test "a garden's solution, typed in, wins it" {
  var player = Player.new(garden: each(1, 2, 3)), screen = player.press("")
  for moves in copy player.state.puzzle.solution {
    screen = press_and_check(edit player, moves.map(keys_for).join("") + "e", screen)
  }

  expect screen.contains("You scored 100 out of 100.") and screen.count("✓") == 4
  expect not screen.contains("+")  // There's no thirteenth harvest to preview.
  _ = player.press("q")
  expect player.session.has_quit()
}

test "a window that has become too small takes no moves, and q still asks first" {
  var player = Player.new()
  screen = player.press("1\r")
  player.session.resize((60, 20))
  expect player.press("2\rueq").contains("Leave this garden?") and not player.session.has_quit()
  player.session.resize((width, height))
  expect player.press("\x1b") == screen
}

test "a whole screen, in the middle of a game, with a seedling held" {
  var player = Player.new()
  expect player.press("1\r2\r3l\reee1hhh\r2llllll\reee3\rel1h").lines() == [
    " Pepper Needs a Tree             Season 7 of 12  Moves ●●●  Harvest +6  Score 3",
    " Yala ☼9",
    "                                         ▀▄§▄▀",
    "                                          ●§●",
    "                         ▟●▙               §",
    "                          ┃                §",
    "                          ┃                §     Ψ         W                ♣",
    " #1      ▀▀▀▀▀▀▀▀▀▀▀▀▀▀▀▀▀▀▀▀▀▀▀▀▀▀▀▀▀▀▀▀▀▀▀▀▀▀▀▀▀▀▀▀▀▀▀▀▀▀▀▀▀▀▀▀▀▀▀▀▀▀▀▀▀▀▀▀▀▀",
    " tall                                  areca",
    "         ☼9        ☼9        ☼8        ☼9 ✓  +2  ☼8        ☼9        ☼9",
    " vine                                  pepper",
    "         ☼9        ☼9        ☼8        ☼7 ▲  +2  ☼8        ☼9        ☼9",
    " middle            cinnamon                                          coffee",
    "         ☼9        ☼9 ✓  +2  ☼8        ☼7        ☼8        ☼9        ☼9 ▲▲",
    " ground                                          cardamom █ginger   █",
    "         ☼8        ☼8        ☼7        ☼7        ☼8 ▲▲    █☼8 ▲▲    █☼8",
    " ginger likes ☼3-4, height 1/2, bears at 2, 4 seasons left",
    " Seedlings   1 ginger♥ ☼3-4    2 gotukola ☼4-5    3 banana ☼6-8",
    " This is how it would be. Enter puts it here, and Esc puts it back.",
    " cook  Ginger coffee        coffee   ····· 0/26       ginger   ····· 0/18",
    " cook  Black pepper curry   pepper   □···· 4+2/29     turmeric ····· 0/12",
    " share Betel for the elders areca    ····· 6+2/52     betel    ····· 0/50",
    " share Love cake next door  cinnamon □···· 2+2/14     cardamom ····· 0/14",
    " 1-3 take  ←↑↓→ aim  Enter lift/put  u undo  f ahead  e harvest  ? help  q quit",
  ]
}

test "the whole of the last screen" {
  var player = Player.new()
  expect player.press("1\r2\r" + "e".repeat(12)).lines() == [
    " Pepper Needs a Tree                                                   Score 10",
    "",
    "                                         ▀▄§▄▀",
    "                                          ●§●",
    "                                           §",
    "                                           §",
    "                                           §",
    " #1      ▀▀▀▀▀▀▀▀▀▀▀▀▀▀▀▀▀▀▀▀▀▀▀▀▀▀▀▀▀▀▀▀▀▀▀▀▀▀▀▀▀▀▀▀▀▀▀▀▀▀▀▀▀▀▀▀▀▀▀▀▀▀▀▀▀▀▀▀▀▀",
    " Twelve seasons have passed. You scored 10 out of 100.",
    " The neighbors kindly send over a curry.",
    "",
    " The last season gave 6 baskets: 4 pepper, 2 areca.",
    "",
    " In all, the garden gave 40 baskets: 22 pepper, 18 areca.",
    "",
    "",
    "",
    "",
    "",
    " cook  Ginger coffee        coffee   ····· 0/26       ginger   ····· 0/18",
    " cook  Black pepper curry   pepper   ■■■·· 22/29      turmeric ····· 0/12",
    " share Betel for the elders areca    ■···· 18/52      betel    ····· 0/50",
    " share Love cake next door  cinnamon ····· 0/14       cardamom ····· 0/14",
    " r replay this garden  g new garden  q quit",
  ]
}

test "a seedling has a heart if its crop is wished for and would end short, looking or not" {
  look = each("", "fff")
  var fourth = Player.with_many_crops(season: 4), fifth = Player.with_many_crops(season: 5)
  expect fourth.read_after(look).tray()
    == " Seedlings   1 cardamom♥ ☼1-3    2 areca ☼6-9    3 clove ☼6-8"
  expect fifth.read_after(look).tray()
    == " Seedlings   1 coffee♥ ☼4-6    2 cacao ☼3-4    3 gotukola♥ ☼4-5"
  expect played_out(fifth.state.game).pantry.of(:cacao) == 9
}

test "a held plant changes no heart until it's put down" {
  var player = Player.with_many_crops(season: 5)
  expect player.read_after("kkk{keys_to_reach(2)}\rl" + each("", "f")).tray().contains("cacao ☼")
  expect player.read_after("\r").tray().contains("cacao♥ ☼")
  expect player.read_after("u").tray().contains("cacao ☼")
}

test "whatever is typed, previews come true, rooted trees stay and the lines fit" (seed: u32) {
  set_time_limit(120s)
  keys = [
    "1", "2", "3", "1 ", "2 ", "3 ", " ", " ", "h", "hh", "l", "ll", "j", "k", "u", "\x1b", "e",
  ]
  var rng = random.new(seed)
  var player = Player.new(garden: seed), screen = player.press("")
  while not player.state.game.is_over() {
    before = player.state.game
    preview = number_after(screen, "Harvest +")
    expect reading.of(screen).grid_baskets().values().sum() == preview

    screen = press_and_check(edit player, keys[rng.below(keys.size)], screen)
    after = player.state.game
    has_ended = after.seasons_done != before.seasons_done
    expect after.pantry.total() == before.pantry.total() + if has_ended { preview } else { 0 }
    for plot, stack in before.garden.row {
      for tree in [stack.tall, stack.middle] {
        if tree is some(old_tree) and old_tree.age >= 2 {
          expect after.garden.row[plot].get(old_tree.kind.layer)?.kind == old_tree.kind
        }
      }
    }
  }
}

const first_garden = puzzle.deal(1)

test "a screen of any size can be drawn" (columns: u8, rows: u8) {
  var player = Player.resuming(App.new(first_garden), (Int(columns), Int(rows)))
  screen = player.press("1 ")
  if columns >= width and rows >= height {
    expect screen.contains("areca*") and screen.contains("q quit")
  }

  _ = player.press("?")
}
