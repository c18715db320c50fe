// The garden from the side, above the grid. Each row of text is one step of height.
import extra/tui { Color, Frame, Style }
import ./board
import ./harvest
import ./light
import ./plants { Plant, PlotIndex, Row, Spot, plot_count }
import ./species { Layer, Light, Species }

// Six heights, and the soil.
pub const rows = 7
const soil_row = rows - 1

// These are columns within a plot.
const trunk_column = 4
const small_tree_column = 7

const bark = Color.rgb(110, 72, 40)
const soil = Color.rgb(135, 75, 45)
const vine_leaf = Color.rgb(170, 255, 110)

// A crown's rows are centered on the trunk, from the top down, and an `o` is a fruit.
data Art { leaf: Color, fruit: Color, crown: List<Str> }

fn art_of(kind: Species) -> Art {
  dark = Color.rgb(20, 90, 45)
  mid = Color.rgb(40, 120, 45)
  pale = Color.rgb(75, 140, 30)
  red = Color.rgb(215, 35, 35)
  orange = Color.rgb(225, 110, 10)
  yellow = Color.rgb(250, 210, 40)
  (leaf, fruit, crown): (Color, Color, List<Str>) = match kind {
    :coconut => (pale, orange, ["▄▀▀▄█▄▀▀▄", " ▄▀o o▀▄ "])
    :jak => (dark, yellow, [" ▄█████▄ ", "██O███O██"])
    :areca => (mid, orange, ["▀▄█▄▀", "o o"])
    :clove => (dark, red, ["▄█▄", "▄O█O▄", "▀▀▀▀▀▀▀"])
    :cinnamon => (mid, orange, ["▟O▙"])
    :banana => (pale, orange, ["▀▄▀", "o  "])
    :coffee => (dark, red, ["▄█▄", "O█O"])
    :cacao => (dark, orange, ["███", "  o"])
    :betel | :pepper | :vanilla => (vine_leaf, red, ["§"])
    :chili => (mid, red, ["Y"])
    :turmeric => (mid, orange, ["V"])
    :gotukola => (mid, pale, ["♣"])
    :ginger => (dark, orange, ["W"])
    :cardamom => (dark, yellow, ["Ψ"])
  }

  Art { leaf, fruit, crown }
}

// One plot of the garden, and the light that falls on it.
type LitPlot { row: Row, plot: PlotIndex, sun: Light }

fn LitPlot.light_in(self, layer: Layer) -> Light {
  light.at(@row, Spot { plot: @plot, layer }, @sun)
}

fn LitPlot.is_bearing(self, layer: Layer) -> Bool {
  harvest.from_spot(@row, Spot { plot: @plot, layer }, @sun) > 0
}

// The air is as bright as the sun down to the highest treetop nearby.
fn LitPlot.air(self, height: Int) -> Color {
  if height == 1 { return board.glow(@light_in(:ground)) }
  nearby = @row[max(@plot - 1, 0)..min(@plot + 2, plot_count)]
  is_shaded = nearby.any(plot => plot.tall is some(tree) and tree.height > height)
  board.glow(if is_shaded { @light_in(:middle) } else { @sun })
}

fn LitPlot.put(
  self,
  edit frame: Frame,
  column: Int,
  height: Int,
  text: Str,
  color: Color,
  background: Color? = none,
) {
  style = Style { color, background: background else @air(height) }
  frame.put(board.left_edge(@plot) + column, soil_row - height, text, style)
}

// A small `o` hangs in the air, and a capital one among the leaves.
fn LitPlot.draw_crown(self, edit frame: Frame, tree: Plant, center: Int) {
  art = art_of(tree.kind)
  is_bearing = @is_bearing(tree.kind.layer)
  sapling = if tree.height == 1 { "♣" } else { "▄█▄" }
  crown: List<Str> = if tree.is_ripe() { art.crown } else { [sapling] }
  for depth, line in crown {
    height = tree.height - depth
    for at, char in line.char_list() {
      column = center - line.char_count() / 2 + at
      match char {
        'o' if is_bearing => @put(edit frame, column, height, "●", art.fruit)
        'O' if is_bearing => @put(edit frame, column, height, "●", art.fruit, art.leaf)
        'O' => @put(edit frame, column, height, "█", art.leaf)
        'o' | ' ' => {}
        else => @put(edit frame, column, height, "{char}", art.leaf)
      }
    }
  }
}

fn LitPlot.draw_tree(self, edit frame: Frame, tree: Plant, column: Int, trunk: Str) {
  for height in 1..tree.height { @put(edit frame, column, height, trunk, bark) }
  @draw_crown(edit frame, tree, column)
}

fn LitPlot.draw_ground_plant(self, edit frame: Frame, plant: Plant) {
  art = art_of(plant.kind)
  tuft = art.crown[0]
  @put(edit frame, 0, 1, tuft.repeat(if plant.is_ripe() { 3 } else { plant.height }), art.leaf)
  if @is_bearing(:ground) { @put(edit frame, 1, 1, "●", art.fruit) }
}

fn LitPlot.draw(self, edit frame: Frame) {
  for height in 1..rows {
    @put(edit frame, 0, height, " ".repeat(board.plot_width), bark)
  }

  frame.put(board.left_edge(@plot), soil_row, "▀".repeat(board.plot_width), Style { color: soil })

  here = @row[@plot]
  if here.tall is some(tree) { @draw_tree(edit frame, tree, trunk_column, "█") }
  if here.middle is some(tree) { @draw_tree(edit frame, tree, small_tree_column, "┃") }
  if here.ground is some(plant) { @draw_ground_plant(edit frame, plant) }
  if here.vine is some(vine) {
    art = art_of(vine.kind)
    for height in 1..=vine.height {
      @put(edit frame, trunk_column, height, art.crown[0], art.leaf, bark)
    }
  }
}

pub fn draw(edit frame: Frame, row: Row, sun: Light) {
  for plot in 0..plot_count { LitPlot { row, plot, sun }.draw(edit frame) }
}
