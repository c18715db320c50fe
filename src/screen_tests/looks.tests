// Looking ahead with f and b, and the forecast under the tray.
import random
import ../garden { Garden }
import ../species { Layer }
import ../testing/player { Player, keys_for, keys_to_reach }
import ../testing/reading { Hope }
import ../testing/true_look { expect_true_look }

// The garden with many crops in season 3, after that season's plantings.
fn Player.with_young_cacao() -> Player {
  var player = Player.with_many_crops(season: 3)
  player.plant(:cacao, 1)
  player.plant(:chili, 4)
  player
}

test "a look shows the held coconut grown, with the present's moves and tray" {
  var player = Player.new(garden: 4)
  tray = player.read_after("1").tray()
  seen = player.read_after("ffff")
  expect seen.title() == "4 seasons ahead" and seen.weather() == "Yala ☼9"
  expect seen.header().ends_with(" Season 5 of 12  Moves ●●●  Harvest +2  Score 0")
  expect seen.cell(3, :tall).name == "coconut"
  expect seen.facts(3, :tall) == "☼9 ✓ +2"
  expect seen.caption() == "coconut likes ☼8-9, height 5/6, shade 1·2·1, rooted"
  expect [2, 3, 4].map(plot => seen.cell(plot, :ground).light) == [8, 7, 8]
  expect seen.tray() == tray and seen.status() == "You'd score 4, not 0: +16 coconut."
}

test "Enter, e and u act on the present, or come back to it" {
  var player = Player.new(garden: 4)
  planted = player.read_after("1ffff\r")
  expect planted.title() == "4 seasons ahead" and planted.header().contains("Moves ●●○")
  expect planted.status() == "With no more moves, you'd score 4."

  present = player.read_after("\r")
  expect present.title() == "Pepper Needs a Tree" and player.state.hand is :empty
  expect present.header().contains("Season 1 of 12  Moves ●●○")
  expect present.cell(3, :tall).name == "coconut*"
  expect player.read_after("fe") == present

  undone = player.read_after("fu")
  expect undone.title() == "1 season ahead" and undone.header().contains("Moves ●●●")
  expect player.state.game.garden == Garden.new() and undone.cell(3, :tall).name == ""
  expect undone.status() == "With no more moves, you'd score 0."
}

test "with nothing held, Esc, Enter, Space and e only come back to the present" {
  var player = Player.new()
  (screen, before) = (player.press("1\r"), player.state)
  expect player.press("fff" + each("\x1b", "\r", " ", "e")) == screen and player.state == before
}

test "a held plant still stops the season from ending, and the look stays" {
  var player = Player.new()
  seen = player.read_after("1ffe")
  expect seen.status().starts_with("Put the plant down") and seen.title() == "2 seasons ahead"
  expect player.state.game.seasons_done == 0
}

test "a seedling slides along the plots in season 8" {
  var player = Player.with_young_cacao()
  far = player.read_after("1fffff{keys_to_reach(3)}")
  expect far.facts(1, :middle) == "☼5 ▲" and far.weather() == "Maha ☼8"
  expect far.header().ends_with(" Season 8 of 12  Moves ●○○  Harvest +16  Score 13")
  expect far.status() == "You'd score 29, not 27: +12 coconut."

  near = player.read_after("h")
  expect near.facts(1, :middle) == "☼4 ✓ +2"
  expect near.header().ends_with(" Harvest +18  Score 14")
  expect near.status() == "You'd score 37, not 27: +12 coconut, +7 cacao, +2 pepper."

  expect player.read_after("\x1b").title() == "5 seasons ahead" and player.state.hand is :empty
  expect player.read_after("\x1b").header().contains("Season 3 of 12")
}

test "a spot that's taken now is refused, even if it's free in the season that's shown" {
  var player = Player.with_many_crops(season: 4)
  (present, before) = (player.read_after("1{keys_to_reach(0)}"), player.state.game)
  frame = player.frame_after("ff")
  seen = reading.of(frame.text())
  expect seen.header().contains("Season 6 of 12") and reading.cursor_color(frame) == :red
  expect seen.cell(0, :ground).name == "" and seen.facts(0, :ground) == "☼4"
  expect seen.caption() == present.caption() and seen.caption().starts_with("cardamom likes")
  expect seen.status() == "Something already grows there."
  expect player.read_after("\r") == seen and player.state.game == before
}

test "a look stops at season 12 and at the present, and then comes true" {
  var player = Player.with_many_crops(season: 7)
  present = player.press("x")
  look = player.read_after("ffffff")
  expect look.title() == "5 seasons ahead"
  expect look.header().ends_with(" Season 12 of 12  Moves ●●●  Harvest +22  Score 48")
  expect look.hope(0, 0) == Hope { crop: "pepper", stored: 68, coming: 10, amount: 72 }
  expect look.status() == "With no more moves, you'd score 54."
  expect player.read_after("b").title() == "4 seasons ahead"
  expect player.press("bbbbb") == present

  last = player.read_after("eeeeex")
  expect last.garden_and_wishes() == look.garden_and_wishes() and player.read_after("f") == last

  results = player.press("e")
  expect results.contains("You scored 54 out of 100.") and player.press(each("f", "b")) == results
}

test "f and b clear a notice, except at their limits, where they do nothing" {
  var player = Player.new()
  notice = "No move has been made this season."
  expect player.read_after("ub").status() == notice
  expect player.read_after("f").status() == "With no more moves, you'd score 0."
  expect player.read_after("f".repeat(10) + "uf").status() == notice
  expect player.read_after("b").status() == "With no more moves, you'd score 0."
}

test "a dialog keeps the look, and takes no f or b" {
  var player = Player.new()
  look = player.press("1\rff")
  expect player.press(each("?", "??", "q") + each("", "f", "b") + "\x1b") == look
}

test "a replayed or new garden starts in the present" {
  var player = Player.new()
  Random.below.answer_next(41)
  seen = player.read_after("1\rffq" + each("r", "g"))
  expect seen.title() == "Pepper Needs a Tree" and seen.header().contains("Season 1 of 12")
}

test "a lifted coconut takes its pepper along, and the forecast names what fits" {
  var player = Player.with_young_cacao()
  expect player.read_after("kkk{keys_to_reach(1)}\rf").status()
    == "With no more moves, you'd score 27."
  expect player.read_after("ll").status()
    == "You'd score 20, not 27: -30 pepper, -3 gotukola, -2 cacao, +1 coconut."
  expect player.read_after("l").status()
    == "You'd score 19, not 27: -30 pepper, -3 gotukola, -2 cacao and others."
}

test "a move may change no crop, or two by as much, which go in the almanac's order" {
  var player = Player.with_many_crops(season: 4)
  expect player.read_after("1ff{keys_to_reach(2)}").status() == "You'd still score 27."
  expect player.read_after("\x1b\x1bkh\rfl").status()
    == "You'd score 25, not 27: -2 cacao, -2 gotukola."
}

test "a loss can come before a gain, and needn't change the score" {
  var player = Player.with_many_crops(season: 7)
  cacao = player.state.game.tray.find(:cacao) else panic("season 7 brings cacao")
  expect player.read_after("{cacao + 1}f{keys_to_reach(0)}").status()
    == "You'd score 52, not 54: -3 cardamom, +1 cacao."
  expect player.read_after("lll").status() == "You'd still score 54: -2 gotukola."
}

// Types the keys one at a time. `plain` is the same game, and gets only those that aren't about the
// look. Both begin and end in the present.
fn Player.press_and_compare(edit self, edit plain: Player, keys: Str) {
  var ahead = 0
  for key in "{keys}\x1b\x1b".chars {
    if key is 'f' | 'b' {
      furthest = max(11 - plain.state.game.seasons_done, 0)
      ahead = (ahead + if key == 'f' { 1 } else { -1 }).clamp(0, furthest)
    } else if ahead > 0 and plain.state.hand is :empty and key is '\x1b' | ' ' | 'e' {
      ahead = 0
    } else {
      _ = plain.press("{key}")
    }

    seen = @read_after("{key}")
    expect @state.game == plain.state.game
    expect @state.cursor == plain.state.cursor and @state.hand == plain.state.hand
    if ahead > 0 {
      expect_true_look(seen, plain.state, ahead, has_notice: @state.notice is not none)
    } else {
      expect seen.title() == "Pepper Needs a Tree"
    }
  }

  expect @state == plain.state
}

// Random moves leave a garden nearly bare, so each season's are undone, and the solution's are
// made.
test "whatever is typed, a look comes true, and the game is as if there'd been none" (seed: u32) {
  set_time_limit(120s)
  keys = ["1", "2", "3", " ", " ", "h", "hh", "l", "ll", "j", "k", "u", "\x1b", "e", "f", "b"]
  var rng = random.new(seed), looker = Player.new(garden: seed)
  var plain = Player.resuming(looker.state)
  for season, moves in copy looker.state.puzzle.solution {
    var typed = ["1", "2", "3", " "][rng.below(4)] + "f".repeat(rng.between(1, 12 - season))
    for _ in 0..4 { typed.add(keys[rng.below(keys.size)]) }
    looker.press_and_compare(edit plain, typed)

    // An e in the present may have ended the season early.
    if looker.state.game.seasons_done > season { continue }
    solution = "uuu{moves.map(keys_for).join("")}\x1be"
    expect looker.press(solution) == plain.press(solution)
  }
}
