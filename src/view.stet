// What the screen shows, and what each key does.
import extra/term_ui as ui
import extra/tui { Style }
import ./app { App, Popup }
import ./board
import ./game { Game, moves_per_season, season_count }
import ./help
import ./household
import ./picture
import ./puzzle
import ./wish_list
import ./words

const width = 80
const height = 24

// This runs again after every key, so the state changes only inside a handler.
pub fn show(edit state: App) {
  ui.with_size((columns, rows) => {
    if columns < width or rows < height {
      ui.text(
        "The garden needs a window of {width} by {height}. Enlarge this one, or press q to quit."
      )
    } else {
      ui.column(
        padding: ((columns - width) / 2, (rows - height) / 2),
        () => whole_screen(edit state),
      )
    }
  })

  if ui.is_pressed(:char('q')) {
    if state.is_under_way() { state.popup = :leaving } else { ui.quit() }
  }

  if ui.is_pressed(:char('?')) { state.popup = :rules }
  match state.popup {
    some(:leaving) => leaving_dialog(edit state)
    some(:rules) => help_dialog(edit state, "How to play", ("almanac", :almanac), help.show_rules)
    some(:almanac) => help_dialog(edit state, "Almanac", ("how to play", :rules), help.show_almanac)
    none => {}
  }
}

fn whole_screen(edit state: App) {
  shown = state.shown()
  header(state, shown)
  scenery(state, shown)
  if shown.is_over() { results(edit state) } else { season(edit state, shown) }
}

fn season(edit state: App, shown: Game) {
  // The harvest hides the line about the spot, so any key dismisses it, and then acts as usual.
  // Intercepting makes each key slower, so it's only done while there's a harvest to dismiss.
  if state.is_announcing_harvest {
    ui.intercept_keys(_ => {
      state.dismiss_harvest()
      false
    })
  }

  ui.canvas(height: :fixed(board.rows), (edit frame) => {
    board.draw(edit frame, shown.garden.row, shown.monsoon().sun)
    board.draw_cursor(edit frame, state.cursor, cursor_color(state))
  })

  ui.column(padding: (1, 0), () => {
    caption(state)
    tray(state)
    status_line(state)
  })

  wishes(state, shown)
  key_line([
    ("1-3", "take"),
    ("←↑↓→", "aim"),
    ("Enter", "lift/put"),
    ("u", "undo"),
    ("f", "ahead"),
    ("e", "harvest"),
    ("?", "help"),
    ("q", "quit"),
  ])

  cursor_keys(edit state)
  hand_keys(edit state)
  if ui.is_pressed(:char('f')) { state.look_further() }
  if ui.is_pressed(:char('b')) { state.look_nearer() }
  if ui.is_pressed(:char('e')) { state.end_season() }
}

// The caption, the tray and the status line.
const lines_under_grid = 3

fn results(edit state: App) {
  // The text takes the place of the grid and its lines, so that the wish list stays where it was.
  ui.column(height: :fixed(board.rows + lines_under_grid), padding: (1, 0), () => {
    ui.label(
      "Twelve seasons have passed. You scored {state.shown_score()} out of {household.full_marks}.",
      style: Style { bold: true },
    )
    ui.text(words.verdict(state.shown_score()), style: Style { color: :green })
    ui.label("")
    ui.text("The last season gave {words.listing(state.last_harvest)}")
    ui.label("")
    ui.text("In all, the garden gave {words.listing(state.game.pantry)}")
  })

  wishes(state, state.game)
  key_line([("r", "replay this garden"), ("g", "new garden"), ("q", "quit")])
  start_over_keys(edit state)
}

fn leaving_dialog(edit state: App) {
  ui.dialog("leave", "Leave this garden?", width: :fixed(60), () => {
    ui.text(" A game isn't saved.")
    key_line([("q", "quit"), ("r", "replay it"), ("g", "new garden"), ("n/Esc", "keep playing")])
    if ui.is_pressed(:char('q')) { ui.quit() }
    if ui.is_pressed(:char('n')) or ui.is_pressed(:escape) { state.popup = none }
    start_over_keys(edit state)
  })
}

fn help_dialog(edit state: App, title: Str, other: (Str, Popup), page: fn()) {
  ui.dialog(title, title, width: :fixed(width), () => {
    page()
    ui.label("")
    key_line([("?", other.0), ("Esc", "back to the garden")])
    if ui.is_pressed(:char('?')) { state.popup = other.1 }
    if ui.is_pressed(:escape) or ui.is_pressed(:char('q')) { state.popup = none }
  })
}

fn start_over_keys(edit state: App) {
  if ui.is_pressed(:char('r')) { state = App.new(state.puzzle) }
  if ui.is_pressed(:char('g')) { state = App.new(puzzle.deal_another(state.puzzle)) }
}

fn key_line(keys: [(Str, Str)]) {
  var runs = List<tui.Run>()
  for (key, action) in keys {
    runs.push(tui.Run { text: " {key}", style: Style { color: :cyan, bold: true } })
    runs.push(tui.Run { text: " {action} " })
  }

  ui.styled_text(runs, wraps: false)
}

fn wishes(state: App, shown: Game) {
  ui.canvas(height: :fixed(wish_list.rows), (edit frame) => {
    wish_list.draw(edit frame, state.puzzle.wishes, shown.pantry, shown.preview())
  })
}

fn scenery(state: App, shown: Game) {
  monsoon = shown.monsoon()
  ui.canvas(height: :fixed(picture.rows), (edit frame) => {
    picture.draw(edit frame, shown.garden.row, monsoon.sun)
    if not shown.is_over() {
      frame.put(1, 0, "{monsoon.title} ☼{monsoon.sun}", Style { color: :yellow, bold: true })
    }

    // A long number runs over the soil, where it hides no plant.
    frame.put(1, picture.rows - 1, "#{state.puzzle.number}", Style { dim: true })
  })
}

fn cursor_color(state: App) -> tui.Color {
  if state.hand is :empty { :cyan } else if state.obstacle() is none { :green } else { :red }
}

const notice_style = Style { color: :yellow, bold: true }

// A harvest goes here, which leaves the status line free to tell of the next season.
fn caption(state: App) {
  if state.is_announcing_harvest {
    ui.label(words.harvest_line(state.last_harvest), style: notice_style)
  } else {
    ui.label(words.about_spot(state.plant_in_focus(), state.cursor.layer))
  }
}

fn tray(state: App) {
  ui.row(gap: 2, () => {
    ui.label("Seedlings", style: Style { bold: true })
    for at in 0..game.tray_size {
      if state.game.tray[at] is some(kind) {
        is_held = state.hand == :seedling(at)
        hint = words.seedling_hint(kind, state.game)
        heart = if state.is_needed(kind) { "♥" } else { "" }
        ui.label(" {at + 1} {kind}{heart} {hint} ", style: Style { reverse: is_held })
      } else {
        ui.label(" {at + 1} planted ", style: Style { dim: true })
      }
    }
  })
}

fn status_line(state: App) {
  if state.notice is some(notice) {
    ui.label(words.notice(notice), style: notice_style)
  } else if state.obstacle() is some(reason) {
    ui.label(words.refusal(reason), style: Style { color: :yellow })
  } else if state.is_looking_ahead() {
    ui.label(words.forecast_line(state.forecast()), style: Style { color: :magenta, bold: true })
  } else if state.hand is not :empty {
    ui.label(words.offer(state.swap_partner()), style: Style { color: :green })
  } else if not state.is_under_way() {
    ui.label("Pepper needs a tree. Press 1 to take one, or ? to read how to play.", style: Style {
      color: :green,
    })
  } else {
    ui.label(words.outlook(state.game), style: Style { dim: true })
  }
}

// It's reversed, so that a look can't be taken for the present even on a screen with no colors.
const look_style = Style { color: :magenta, bold: true, reverse: true }

fn header(state: App, shown: Game) {
  now = state.game
  moves = "●".repeat(now.moves_left) + "○".repeat(moves_per_season - now.moves_left)
  ui.row(gap: 2, padding: (1, 0), () => {
    if state.is_looking_ahead() {
      ui.label("{words.seasons(state.seasons_ahead)} ahead", style: look_style)
    } else {
      ui.label("Pepper Needs a Tree", style: Style { color: :green, bold: true })
    }

    ui.spacer()
    if not now.is_over() {
      ui.label("Season {shown.seasons_done + 1} of {season_count}")
      ui.label("Moves {moves}")
      ui.label("Harvest +{shown.preview().total()}", style: Style { color: :yellow, bold: true })
    }

    ui.label("Score {state.shown_score()}")
  })
}

fn cursor_keys(edit state: App) {
  if ui.is_pressed(:left) or ui.is_pressed(:char('h')) { state.move_cursor(-1, 0) }
  if ui.is_pressed(:right) or ui.is_pressed(:char('l')) { state.move_cursor(1, 0) }
  if ui.is_pressed(:up) or ui.is_pressed(:char('k')) { state.move_cursor(0, -1) }
  if ui.is_pressed(:down) or ui.is_pressed(:char('j')) { state.move_cursor(0, 1) }
}

fn hand_keys(edit state: App) {
  for at, digit in ['1', '2', '3'] {
    if ui.is_pressed(:char(digit)) { state.take_seedling(at) }
  }

  if ui.is_pressed(:enter) or ui.is_pressed(:char(' ')) { state.use_hand() }
  if ui.is_pressed(:escape) { state.back_out() }
  if ui.is_pressed(:char('u')) { state.undo() }
}
