// A player for the tests of the screen. Its Session runs the view with no terminal.
// Plots count from 0 at the left, in every test as in the program.
import extra/term_ui as ui
import extra/tui
import ../app { App }
import ../game
import ../plants { PlotIndex, Spot }
import ../puzzle
import ../species { Layer, Species }
import ./contrast
import ./reading { Reading }
import ../view

// The smallest window that has room for the garden.
pub const width = 80
pub const height = 24

pub const left = "\x1b[D"
pub const right = "\x1b[C"
pub const up = "\x1b[A"
pub const down = "\x1b[B"

pub type Player { pub state: App, pub session: ui.Session }

pub fn Player.new(size: (Int, Int) = (width, height), garden: Size = 1) -> Player {
  Player.resuming(App.new(puzzle.deal(garden)), size)
}

pub fn Player.resuming(take state: App, size: (Int, Int) = (width, height)) -> Player {
  Player { state, session: ui.Session.new(size) }
}

// Returns the screen after these keys, none of whose text may be hidden by its colors. Each is a
// key of its own, even after Esc. Alt keys are tested in keyboard.tests.
pub fn Player.frame_after(edit self, keys: Str) -> tui.Frame {
  @session.send_keys(keys, uses_alt: false)
  edit state = @state
  frame = @session.render((edit provider) => with ui.View = edit provider { view.show(edit state) })
  expect contrast.hidden_text(frame) == []
  frame
}

pub fn Player.press(edit self, keys: Str) -> Text { @frame_after(keys).text() }

pub fn Player.read_after(edit self, keys: Str) -> Reading { reading.of(@press(keys)) }

// Points at a spot, and returns the line about it.
pub fn Player.caption_at(edit self, plot: PlotIndex, layer: Layer) -> Text {
  @read_after(keys_to_point(Spot { plot, layer })).caption()
}

// Plants this seedling from the tray.
pub fn Player.plant(edit self, kind: Species, plot: PlotIndex) {
  chosen = @state.game.tray.find(kind) else panic("the tray has no {kind}")
  _ = @press(keys_for(:plant(chosen, plot)))
  expect @state.game.tray[chosen] is none
}

// Plays a season for each list, by making its plantings and then ending the season.
pub fn Player.play_seasons(edit self, plantings: [List<(Species, PlotIndex)>]) {
  for seedlings in plantings {
    for (kind, plot) in seedlings { @plant(kind, plot) }
    _ = @press("e")
  }
}

// Garden 4 with many crops, at the start of this season.
pub fn Player.with_many_crops(season: Int) -> Player {
  plantings: List<List<(Species, PlotIndex)>> = [
    [(:coconut, 0), (:pepper, 0)],
    [(:coconut, 1), (:pepper, 1), (:gotukola, 0)],
    [(:cacao, 1), (:chili, 4)],
    [(:cardamom, 1), (:areca, 2)],
    [(:coffee, 2), (:gotukola, 2)],
  ]
  var player = Player.new(garden: 4)
  player.play_seasons(plantings.first_items(season - 1))
  _ = player.press("e".repeat(max(season - 1 - plantings.size, 0)))
  player
}

pub fn keys_to_reach(plot: PlotIndex) -> Text { "hhhhhh" + "l".repeat(plot) }

fn keys_to_point(spot: Spot) -> Text {
  "kkk{"j".repeat(Int(spot.layer))}{keys_to_reach(spot.plot)}"
}

// Lifts a plant, and holds it over a plot.
pub fn keys_to_carry(layer: Layer, from: PlotIndex, to: PlotIndex) -> Text {
  "{keys_to_point(Spot { plot: from, layer })} {keys_to_reach(to)}"
}

pub fn keys_for(move: game.Move) -> Text {
  match move {
    :plant(chosen, plot) => "{chosen + 1}{keys_to_reach(plot)} "
    :transplant(from, to) => "{keys_to_carry(from.layer, from.plot, to)} "
  }
}
