// Leaving a garden, replaying it and dealing a new one.
import random
import ../app { App }
import ../puzzle
import ../testing/player { Player, down, keys_for, left, right, up }
import ../testing/reading { number_after }

test "q asks before it throws a game away" {
  var player = Player.new()
  planted = player.press("1\r")
  expect player.press("qe").contains("Leave this garden?") and not player.session.has_quit()
  expect player.press("\x1b") == planted
  _ = player.press("qq")
  expect player.session.has_quit()
}

test "with its only move undone, a game is as new, and q quits without asking" {
  var player = Player.new(garden: 4)
  player.plant(:coconut, 3)
  expect player.read_after("u").status()
    == "Pepper needs a tree. Press 1 to take one, or ? to read how to play."
  expect not player.press("1q").contains("Leave this garden?") and player.session.has_quit()
}

test "n in the leaving dialog means no, and keeps what's held, the look and undo" {
  var player = Player.new(garden: 4)
  player.plant(:coconut, 3)
  player.plant(:pepper, 3)
  _ = player.press("eeeee")
  player.plant(:gotukola, 3)
  cacao = player.state.game.tray.find(:cacao) else panic("season 6 brings cacao")
  seen = player.read_after("{cacao + 1}f")
  expect seen.title() == "1 season ahead" and seen.header().contains("Season 7 of 12  Moves ●●○")
  expect seen.status() == "You'd score 8, not 7: +4 gotukola."

  expect player.press("q").contains("Leave this garden?")
  expect player.read_after("n") == seen
  expect player.read_after("u").header().contains("Moves ●●●")
}

// A game that's under way, at any season, often with a plant held, a look and moves to undo.
fn Player.in_mid_game(seed: u32) -> Player {
  keys = ["1", "2", "3", " ", "h", "ll", "j", "k", "f", "ff"]
  var rng = random.new(seed), player = Player.new(garden: seed)
  for moves in copy player.state.puzzle.solution[..rng.between(1, 11)] {
    _ = player.press(moves.map(keys_for).join("") + "e")
  }

  for _ in 0..8 { _ = player.press(keys[rng.below(keys.size)]) }
  player
}

test "in the leaving dialog, no gives any game back, and only q, r and g give it up" (seed: u32) {
  set_time_limit(120s)
  var player = Player.in_mid_game(seed)
  (screen, before) = (player.press(""), player.state)
  for no in ["n", "\x1b"] {
    expect player.press("q").contains("Leave this garden?")
    expect player.press(no) == screen and player.state == before
  }

  (dialog, asking) = (player.press("q"), player.state)
  printable = List.filled_by(95, at => "{Char(u8(32 + at))}")
  for key in printable + ["\r", "\t", left, right, up, down] {
    if key is "n" | "q" | "r" | "g" { continue }
    expect player.press(key) == dialog and player.state == asking
  }

  expect not player.session.has_quit()
}

test "the leaving dialog can replay the garden, or deal another" {
  var player = Player.new()
  first = player.press("")
  expect player.press("1\req").contains("q quit  r replay it  g new garden  n/Esc keep playing")
  expect player.press("r") == first
  expect player.press("u").contains("No move has been made")

  Random.below.answer_next(41)
  _ = player.press("1\reqg")
  expect player.state == App.new(puzzle.deal(42))
}

test "after the last season, r replays the garden and g deals one" {
  var player = Player.new()
  first = player.press("")
  ending = player.press("e".repeat(12))
  expect ending.contains("You scored 0 out of 100.") and ending.contains("gave nothing.")
  expect player.press("e1 un") == ending
  expect player.press("r") == first

  Random.below.answer_next(41)
  expect player.press("e".repeat(12) + "g").contains("#42")
}

test "g doesn't deal garden 7 again when the draw gives 7, and r does" {
  var player = Player.new(garden: 7)
  first = player.press("")
  leave = each("e".repeat(12), "1\rq")
  expect player.press("{leave}r") == first

  Random.below.answer_next(6)
  _ = player.press("{leave}g")
  expect player.state.puzzle.number != 7 and not player.state.is_under_way()
}

test "r, g and n do nothing in the middle of a game" {
  var player = Player.new()
  screen = player.press("1\re{left}")
  expect player.press("rgn") == screen
}

test "g leaves garden 4 only once q has asked" {
  var player = Player.new(garden: 4)
  player.plant(:coconut, 3)
  screen = player.press("eg")
  expect screen.contains("Season 2 of 12") and number_after(screen, "#") == 4

  number = number_after(player.press("qg"), "#")
  expect 1 <= number <= 9999 and number != 4 and player.state == App.new(puzzle.deal(number))
}
