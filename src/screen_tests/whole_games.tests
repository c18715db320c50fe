// Whole games, from the first screen to the results.
import random
import ../testing/player { Player, keys_for, left, right }
import ../testing/reading { number_after }
import ../testing/true_screen { press_and_check }

test "the first game in README.md runs as shown" {
  var player = Player.new(garden: 4)
  first = player.press("")
  for (keys, says) in [
    ("1", "This is how it would be. Enter puts it here, and Esc puts it back."),
    ("\r", "Moves ●●○"),
    ("2{right}", "A vine needs a tall tree to climb."),
    ("{left}f", "You'd score 7, not 4: +25 pepper."),
    ("\rb", "Season 1 of 12  Moves ●○○"),
    ("e", "You gathered nothing."),
    ("eeee", "You gathered 3 baskets: 2 coconut, 1 pepper."),
    ("eeeeeee", "Twelve seasons have passed. You scored 7 out of 100."),
  ] {
    expect player.press(keys).contains(says)
  }

  expect player.press("r") == first
}

test "a garden's solution, typed in, wins it" {
  var player = Player.new(garden: each(1, 2, 3)), screen = player.press("")
  for moves in copy player.state.puzzle.solution {
    screen = press_and_check(edit player, moves.map(keys_for).join("") + "e", screen)
  }

  expect screen.contains("You scored 100 out of 100.") and screen.count("✓") == 4
  expect not screen.contains("+")  // There's no thirteenth harvest to preview.
  _ = player.press("q")
  expect player.session.has_quit()
}

test "whatever is typed, previews come true, rooted trees stay and the lines fit" (seed: u32) {
  set_time_limit(120s)
  keys = [
    "1", "2", "3", "1 ", "2 ", "3 ", " ", " ", "h", "hh", "l", "ll", "j", "k", "u", "\x1b", "e",
  ]
  var rng = random.new(seed)
  var player = Player.new(garden: seed), screen = player.press("")
  while not player.state.game.is_over() {
    before = player.state.game
    preview = number_after(screen, "Harvest +")
    expect reading.of(screen).grid_baskets().values().sum() == preview

    screen = press_and_check(edit player, keys[rng.below(keys.size)], screen)
    after = player.state.game
    has_ended = after.seasons_done != before.seasons_done
    expect after.pantry.total() == before.pantry.total() + if has_ended { preview } else { 0 }
    for plot, stack in before.garden.row {
      for tree in [stack.tall, stack.middle] {
        if tree is some(old_tree) and old_tree.age >= 2 {
          expect after.garden.row[plot].get(old_tree.kind.layer)?.kind == old_tree.kind
        }
      }
    }
  }
}
