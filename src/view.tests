// A Session runs the view with no terminal.
import ./plants { Spot }
import ./puzzle

const left = "\x1b[D"
const down = "\x1b[B"

type Player { state: App, session: ui.Session }

fn Player.new(size: (Int, Int) = (width, height)) -> Player {
  Player { state: App.new(puzzle.deal(1)), session: ui.Session.new(size) }
}

// Returns the text on the screen after these keys.
fn Player.press(edit self, keys: Str) -> Text {
  @session.send_keys(keys, uses_alt: false)
  edit state = @state
  @session.render((edit provider) => with ui.View = edit provider { show(edit state) }).text()
}

test "the first screen is a bare garden in full sun" {
  var player = Player.new()
  screen = player.press("")
  expect screen.contains("Season 1 of 12") and screen.contains("Moves ●●●")
  expect screen.count("☼9") >= 28
}

test "arrows and hjkl move the cursor, which stops at the edges" {
  var player = Player.new()
  _ = player.press("{left}{down}j")
  expect player.state.cursor == Spot { plot: 2, layer: :middle }
  _ = player.press("hhhhjjj")
  expect player.state.cursor == Spot { plot: 0, layer: :ground }
  _ = player.press("llllllllkkkk")
  expect player.state.cursor == Spot { plot: 6, layer: :tall }
}

test "a small window asks for more room, and q still quits" {
  var player = Player.new(each((79, 24), (80, 23)))
  expect player.press("").contains("needs a window of 80 by 24")
  _ = player.press("q")
  expect player.session.has_quit()
}
