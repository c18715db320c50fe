// Checks a look ahead against a second game, which gets there by ending seasons.
import ../app { App }
import ../game { Game }
import ../household
import ../species { Species }
import ./player { Player }
import ./reading { Reading, number_after }
import ./true_screen { hope_for, played_out }
import ../words

// `present` is the same game with no look. It puts down what it holds and ends seasons, to see
// whether the look comes true.
pub fn expect_true_look(seen: Reading, present: App, ahead: Int, has_notice: Bool) {
  var twin = Player.resuming(present)
  now = twin.read_after("x")
  if present.hand is not :empty { twin.state.use_hand() }
  (moved, is_refused) = (twin.state.game, twin.state.hand is not :empty)
  twin.state.put_back()
  for _ in 0..ahead { twin.state.end_season() }
  later = twin.read_after("x")

  expect seen.lines.all(line => not line.contains("…"))
  expect seen.garden_and_wishes() == later.garden_and_wishes() and seen.tray() == now.tray()
  expect seen.caption() == if is_refused { now.caption() } else { later.caption() }
  expect seen.title() == if ahead == 1 { "1 season ahead" } else { "{ahead} seasons ahead" }
  for lead in ["Season ", "Harvest +", "Score "] {
    expect number_after(seen.header(), lead) == number_after(later.header(), lead)
  }

  expect seen.header().count("●") == present.game.moves_left
  expect seen.status()
    == if has_notice {
      now.status()
    } else if is_refused {
      words.refusal(present.obstacle() else panic("Enter was refused"))
    } else {
      forecast_by_hand(present.puzzle.wishes, present.game, moved)
    }
}

// The line that a player would write after playing the game out with the move, and without it.
fn forecast_by_hand(wishes: household.Wishes, before: Game, after: Game) -> Text {
  (without, ending) = (played_out(before).pantry, played_out(after).pantry)
  (score, other) = (household.score(wishes, ending), household.score(wishes, without))
  if after.moves_left == before.moves_left { return "With no more moves, you'd score {score}." }

  var crops = List<Text>()
  for size in reverse 1..=max(ending.total(), without.total()) {
    for kind in Species.all {
      if hope_for(kind, wishes) is none { continue }
      if ending.of(kind) == without.of(kind) + size { crops.push("+{size} {kind}") }
      if ending.of(kind) == without.of(kind) - size { crops.push("-{size} {kind}") }
    }
  }

  start = if score == other {
    "You'd still score {score}"
  } else {
    "You'd score {score}, not {other}"
  }

  var line = "{start}."
  for count in 1..=crops.size {
    end = if count == crops.size { "." } else { " and others." }
    longer = "{start}: {crops[..count].join(", ")}{end}"
    if longer.size <= 78 { line = longer }
  }

  line
}
