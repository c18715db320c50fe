// Checks that a screen of the present tells the truth about the game behind it.
import ../app { App }
import ../game { Game }
import ../garden { Garden }
import ../harvest
import ../household
import ../light
import ../plants { Spot, plot_count }
import ../species { Layer, Species }
import ./gathered
import ./player { Player }
import ./reading { Hope, Reading, number_after }

// Types the keys one at a time. Each screen has to be true, and what it promises has to come true.
pub fn press_and_check(edit player: Player, keys: Str, screen: Str) -> Text {
  var now: Text = screen
  for key in keys.chars {
    (before, promised) = (player.state.game, reading.of(now))
    now = player.press("{key}")
    (after, seen) = (player.state.game, reading.of(now))
    expect_true_screen(seen, player.state)

    if key == ' ' and promised.status().ends_with("and Esc puts it back.") {
      expect player.state.hand is :empty
        and seen.garden_and_wishes() == promised.garden_and_wishes()
    }

    has_ended = after.seasons_done > before.seasons_done
    if has_ended and not after.is_over() {
      gathered.expect_true_line(seen.caption(), before.preview())
    } else {
      expect not now.contains("You gathered")
    }

    gains = if has_ended { promised.grid_baskets() } else { Map() }
    for kind in Species.all {
      expect after.pantry.of(kind) == before.pantry.of(kind) + (gains.get(kind.name) else 0)
    }
  }

  now
}

fn expect_true_screen(seen: Reading, state: App) {
  expect seen.lines.all(line => not line.contains("…"))
  now = state.game
  if now.is_over() {
    score = expect_true_wishes(seen, state, Map())
    expect seen.header().ends_with(" Score {score}")
    expect seen.lines[8].contains("You scored {score} out of 100.")
    return
  }

  season = now.seasons_done + 1
  moves = ["○○○", "●○○", "●●○", "●●●"][now.moves_left]
  coming = seen.grid_baskets()
  score = expect_true_wishes(seen, state, coming)
  expect seen.header().ends_with(
    " Season {season} of 12  Moves {moves}  Harvest +{coming.values().sum()}  Score {score}"
  )
  expect seen.weather() == weather_in(season)
  expect_true_grid(seen, state.shown().garden.row, state.cursor)
  expect_true_seedlings(seen, state, season)
}

fn weather_in(season: Int) -> Str {
  if season % 2 == 1 { "Yala ☼9" } else { "Maha ☼8" }
}

fn expect_true_grid(seen: Reading, row: plants.Row, cursor: Spot) {
  sun = number_after(seen.weather(), "☼")
  for plot in 0..plot_count {
    for layer in Layer.all {
      cell = seen.cell(plot, layer)
      expect cell.has_cursor == (cursor == Spot { plot, layer })
      expect cell.light == light.at(row, Spot { plot, layer }, sun)
      expect cell.name == match row[plot].get(layer) {
        some(plant) if layer is :tall | :middle and plant.age < 2 => "{plant.kind}*"
        some(plant) => "{plant.kind}"
        none => ""
      }
    }
  }
}

// The wish list has the puzzle's hopes, the pantry's baskets and the grid's +N for each crop.
// Returns the score that a player would work out from it.
fn expect_true_wishes(seen: Reading, state: App, coming: Map<Text, Int>) -> Int {
  var score = 0
  for row, wish in state.puzzle.wishes {
    var met = 0
    for at, need in wish.needs {
      hope = seen.hope(row, at)
      expect hope == Hope {
        crop: need.crop.name,
        stored: state.game.pantry.of(need.crop),
        coming: coming.get(need.crop.name) else 0,
        amount: need.amount,
      }

      score += min(10 * hope.stored / hope.amount, 10)
      if hope.stored >= hope.amount { met += 1 }
    }

    expect seen.wish_title(row) == wish.dish.title
    expect seen.wish_mark(row) == if met == 2 { "✓" } else if row < 2 { "cook" } else { "share" }
    if met == 2 { score += 5 }
  }

  score
}

fn expect_true_seedlings(seen: Reading, state: App, season: Int) {
  ending = played_out(state.game).pantry
  for at, kind in state.puzzle.nursery[season - 1] {
    is_short = hope_for(kind, state.puzzle.wishes) is some(hope) and ending.of(kind) < hope
    label = if state.game.tray[at] is none {
      "planted"
    } else if bears_if_pampered(kind, season) {
      "{kind}{if is_short { "♥" } else { "" }} ☼{kind.low}-{kind.high}"
    } else {
      "{kind} too late"
    }

    expect seen.tray().contains(" {at + 1} {label}")
  }

  if state.notice is not none or state.hand is not :empty or not state.is_under_way() { return }
  expect seen.status() == match state.puzzle.nursery.get(season) {
    some(next) =>
      "Next season is {weather_in(season + 1)}, with {next[0]}, {next[1]} and {next[2]}."
    none => "This is the last season."
  }
}

// Plants the seedling in this season, and keeps it in light that it likes until the game ends. A
// vine gets a grown tree to climb.
fn bears_if_pampered(kind: Species, season: Int) -> Bool {
  var trial = Garden.new(), sun = kind.low
  if kind.layer is :vine {
    trial.plant(:areca, 0) catch _ { panic("the plot is bare") }
    for _ in 1..Species.areca.top { trial.grow(9) }
    sun += Species.areca.shade
  }

  trial.plant(kind, 0) catch _ { panic("there's room for it") }
  for _ in season..=12 {
    if harvest.from_row(trial.row, sun).of(kind) > 0 { return true }
    trial.grow(sun)
  }

  false
}

// Ends this many seasons, one at a time.
fn played_on(take from: Game, seasons: Int) -> Game {
  var later = from
  for _ in 0..seasons {
    if later.is_over() { panic("there are only twelve seasons") }
    _ = later.end_season()
  }

  later
}

pub fn played_out(from: Game) -> Game { played_on(from, 12 - from.seasons_done) }

pub fn hope_for(crop: Species, wishes: household.Wishes) -> Int? {
  for wish in wishes {
    for need in wish.needs {
      if need.crop == crop { return need.amount }
    }
  }

  none
}
