// The garden as a grid: a column for each plot, and two rows of text for each layer.
import extra/tui { Color, Frame, Style }
import ./harvest
import ./light
import ./plants { Plant, PlotIndex, Row, Spot, plot_count }
import ./species { Layer, Light }

pub const rows = 8
pub const plot_width = 10
const margin = 9

pub fn left_edge(plot: PlotIndex) -> Int { margin + plot * plot_width }

// Runs from slate blue in the deepest shade to pale gold in full sun. Black can be read on all of
// it, even with 16 colors, where a grayer shade would become bright black.
pub fn glow(level: Light) -> Color {
  :rgb(u8(93 + 18 * level), u8(125 + 13 * level), u8(151 + 3 * level))
}

// It's never bold, since many terminals paint bold black as gray.
const ink = Color.rgb(0, 0, 0)

// An arrow says that the light is too high or too low, and two say that the plant has stalled.
fn mood_mark(plant: Plant, level: Light) -> Text {
  arrow = if level > plant.kind.high { "▲" } else { "▼" }
  match plant.kind.mood(level) {
    :thriving => "✓"
    :coping => arrow
    :stalled => arrow.repeat(2)
  }
}

fn cell_lines(row: Row, spot: Spot, sun: Light) -> (Text, Text) {
  level = light.at(row, spot, sun)
  plant = row[spot.plot].get(spot.layer) else return ("", "☼{level}")
  is_movable_tree = spot.layer.holds_trees and not plant.is_rooted()
  baskets = harvest.from_spot(row, spot, sun)
  name = if is_movable_tree { "{plant.kind}*" } else { "{plant.kind}" }
  gain = if baskets > 0 { "+{baskets}" } else { "" }
  (name, "☼{level} {mood_mark(plant, level).pad_end(3)}{gain}")
}

pub fn draw(edit frame: Frame, row: Row, sun: Light) {
  for layer in Layer.all {
    top = 2 * Int(layer)
    frame.put(1, top, layer.name, Style {})
    for plot in 0..plot_count {
      spot = Spot { plot, layer }
      (name, facts) = cell_lines(row, spot, sun)
      style = Style { color: ink, background: glow(light.at(row, spot, sun)) }
      frame.put(left_edge(plot), top, name.pad_end(plot_width - 1), style)
      frame.put(left_edge(plot), top + 1, facts.pad_end(plot_width - 1), Style {
        ..style,
        underline: true,
      })
    }
  }
}

// The cursor stands in the gaps on both sides of a cell, so it hides nothing.
pub fn draw_cursor(edit frame: Frame, spot: Spot, color: Color) {
  for line in 0..2 {
    top = 2 * Int(spot.layer) + line
    frame.put(left_edge(spot.plot) - 1, top, "█", Style { color })
    frame.put(left_edge(spot.plot) + plot_width - 1, top, "█", Style { color })
  }
}
