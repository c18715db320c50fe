// What the screen shows, and what each key does.
import extra/term_ui as ui
import extra/tui { Style }
import ./app { App }
import ./board
import ./game { Game, moves_per_season, season_count }

const width = 80
const height = 24

// This runs again after every key, so the state changes only inside a handler.
pub fn show(edit state: App) {
  ui.with_size((columns, rows) => {
    if columns < width or rows < height {
      ui.text(
        "The garden needs a window of {width} by {height}. Enlarge this one, or press q to quit."
      )
    } else {
      ui.column(
        padding: ((columns - width) / 2, (rows - height) / 2),
        () => garden_screen(edit state),
      )
    }
  })

  if ui.is_pressed(:char('q')) { ui.quit() }
}

fn garden_screen(edit state: App) {
  header(state)
  ui.canvas(height: :fixed(board.rows), (edit frame) => {
    board.draw(edit frame, state.game.garden.row, state.game.monsoon().sun)
    board.draw_cursor(edit frame, state.cursor, :cyan)
  })

  cursor_keys(edit state)
}

fn header(state: App) {
  now = state.game
  moves = "●".repeat(now.moves_left) + "○".repeat(moves_per_season - now.moves_left)
  ui.row(gap: 3, padding: (1, 0), () => {
    ui.label("Pepper Needs a Tree", style: Style { color: :green, bold: true })
    ui.label("Season {now.seasons_done + 1} of {season_count}")
    ui.label("Moves {moves}")
  })
}

fn cursor_keys(edit state: App) {
  if ui.is_pressed(:left) or ui.is_pressed(:char('h')) { state.move_cursor(-1, 0) }
  if ui.is_pressed(:right) or ui.is_pressed(:char('l')) { state.move_cursor(1, 0) }
  if ui.is_pressed(:up) or ui.is_pressed(:char('k')) { state.move_cursor(0, -1) }
  if ui.is_pressed(:down) or ui.is_pressed(:char('j')) { state.move_cursor(0, 1) }
}
