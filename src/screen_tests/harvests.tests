// The preview of a harvest, the line that tells of it, and the results.
import ../species { Species }
import ../testing/player { Player, height, left, right, up, width }
import ../testing/reading { Hope }

test "the harvest that's previewed is the one that's gathered" {
  var player = Player.new()
  preview = player.press("1\r2\reeeee")
  expect preview.contains("Season 6 of 12") and preview.contains("Harvest +5")
  expect preview.contains(" 1+3/") and preview.contains(" 4+2/")

  after = player.press("e")
  expect after.contains("You gathered 5 baskets: 3 pepper, 2 areca.")
  expect after.contains(" 4+2/") and after.contains(" 6+2/")
}

test "the season can't end while a plant is being tried out" {
  var player = Player.new()
  screen = player.press("1e")
  expect screen.contains("Put the plant down") and screen.contains("Season 1 of 12")
}

test "the wish list shows what a held plant would do to each crop" {
  var player = Player.new()
  too_bright = player.read_after("1\r2\reeeel")
  expect too_bright.hope(1, 0) == Hope { crop: "pepper", stored: 0, coming: 1, amount: 29 }
  expect too_bright.status() == "Next season is Maha ☼8, with turmeric, cardamom and coconut."

  // A sapling in the next plot takes the one unit of light that the pepper has too much of.
  shaded = player.read_after("1")
  expect shaded.hope(1, 0) == Hope { crop: "pepper", stored: 0, coming: 2, amount: 29 }
  expect player.read_after("\re").hope(1, 0).stored == 2
}

// Garden 2288 with five pepper vines, at the start of season 6.
fn Player.with_much_pepper() -> Player {
  var player = Player.new(garden: 2288)
  player.play_seasons([
    [(:coconut, 0), (:pepper, 0), (:areca, 1)],
    [(:pepper, 1)],
    [(:coconut, 2), (:pepper, 2)],
    [(:jak, 4), (:pepper, 4)],
    [(:coconut, 6), (:pepper, 6)],
  ])

  player
}

test "a big harvest of pepper stays apart from the turmeric beside it" {
  var player = Player.with_much_pepper()
  _ = player.press("eeee")
  for (when, pepper) in [
    ("Season 11 of 12", "102+20/132"),
    ("Season 12 of 12", "122+23/132"),
    ("You scored 30 out of 100.", "145/132"),
  ] {
    screen = player.press("e")
    row = screen.lines().first_where(line => line.contains("Black pepper curry")) else {
      panic("the household wishes for it")
    }

    expect screen.contains(when)
    expect row.contains(" {pepper} ") and row.contains(" turmeric ") and row.ends_with(" 0/7")
  }
}

test "a harvest that just fits is listed whole, along with the next season" {
  var player = Player.with_many_crops(season: 6)
  screen = player.press("e")
  expect screen.contains(
    "You gathered 17 baskets: 8 pepper, 3 coconut, 2 chili, 2 gotukola, 2 cardamom."
  )
  expect screen.contains("Next season is Maha ☼8, with vanilla, gotukola and cardamom.")
}

test "a longer harvest counts the baskets that it has no room to name" {
  var player = Player.with_many_crops(season: 7)
  screen = player.press("e")
  expect screen.contains(
    "You gathered 23 baskets: 10 pepper, 4 coconut, 2 areca, 2 coffee and 5 more."
  )
  expect screen.contains("Next season is Yala ☼9, with vanilla, turmeric and chili.")
  expect player.press(up).lines()[16] == " coffee likes ☼4-6, height 3/3, shade 1·1·1, rooted"
}

test "the eleventh harvest comes with word that this is the last season" {
  var player = Player.with_many_crops(season: 11)
  screen = player.press("e")
  expect screen.contains(
    "You gathered 21 baskets: 10 pepper, 4 coconut, 2 areca, 2 coffee and 3 more."
  )
  expect screen.contains("This is the last season.")
}

test "the spot's line is back after any key, even one that opens a dialog or does nothing" {
  var player = Player.new()
  expect player.read_after("1\re").caption() == "You gathered nothing."
  screen = player.press(each("{left}{right}", "\x1b", "u", "?\x1b", "q\x1b", "x"))
  expect reading.of(screen).caption().starts_with("areca likes ☼6-9, height 2/5")
  expect not screen.contains("You gathered")
}

test "a notice outlasts an unused key, though the harvest line doesn't" {
  var player = Player.new(garden: 4)
  player.plant(:coconut, 3)
  expect player.read_after("e").caption() == "You gathered nothing."

  seen = player.read_after("ux")
  expect seen.caption().starts_with("coconut likes ☼8-9, height 2/6")
  expect seen.status() == "No move has been made this season."
  expect player.read_after(right).status()
    == "Next season is Yala ☼9, with coconut, cacao and chili."
}

test "ending the season clears a notice" {
  var player = Player.new(garden: 4)
  seen = player.read_after("ue")
  expect seen.caption() == "You gathered nothing."
  expect seen.status() == "Next season is Yala ☼9, with coconut, cacao and chili."
}

test "the results name every crop" {
  var player = Player.with_many_crops(season: 12)
  last = player.state.game.preview()
  prose = player.press("ex").words().list().join(" ")
  (season, whole_game) = prose.cut_text("In all, the garden gave")
  for kind in Species.all {
    total = player.state.game.pantry.of(kind)
    expect season.contains(" {last.of(kind)} {kind}") == (last.of(kind) > 0)
    expect whole_game?.contains(" {total} {kind}") == (total > 0)
  }
}

test "a score of 30 is a little for the pot" {
  var player = Player.with_much_pepper()
  expect player.press("e".repeat(7))
    .contains("You scored 30 out of 100.\n There's a little for the pot, and not much to share.\n")
}

test "the results keep the last harvest through the help, and through a small window" {
  var player = Player.new(garden: 4)
  player.plant(:coconut, 3)
  player.plant(:pepper, 3)
  results = player.press("e".repeat(12))
  expect results.contains("You scored 7 out of 100.")
  expect results.contains("The last season gave 7 baskets: 5 pepper, 2 coconut.")
  expect player.press("?\x1b") == results

  player.session.resize((60, 20))
  expect player.press("").contains("needs a window")
  player.session.resize((width, height))
  expect player.press("") == results
}
