// How much of the sun reaches each layer of each plot.
import ./plants { Plant, PlotIndex, Row, Shade, Spot, plot_count }
import ./species { Layer, Light }

// Returns the crown in one layer of a plot. There's none beyond either end of the row.
fn crown_at(row: Row, plot: Int, layer: Layer) -> Plant? {
  if 0 <= plot < plot_count { row[plot].get(layer) } else { none }
}

fn shade_of(crown: Plant?) -> Shade {
  if crown is some(tree) { tree.shade() } else { Shade {} }
}

// Returns what's left of `light` below one layer's crowns.
fn below(row: Row, plot: PlotIndex, layer: Layer, light: Light) -> Light {
  own = shade_of(crown_at(row, plot, layer)).own
  left = shade_of(crown_at(row, plot - 1, layer)).side
  right = shade_of(crown_at(row, plot + 1, layer)).side
  max(light - own - left - right, 0)
}

// Returns the light that a neighboring tall tree takes from a treetop at this height.
fn overhang(neighbor: Plant?, height: Int) -> Light {
  if neighbor is some(tree) and tree.height > height { tree.shade().side } else { 0 }
}

// An empty tall layer gets the light that a seedling would have there.
fn at_treetop(row: Row, plot: PlotIndex, sun: Light) -> Light {
  height = row[plot].tall?.height else 1
  left = overhang(crown_at(row, plot - 1, :tall), height)
  right = overhang(crown_at(row, plot + 1, :tall), height)
  max(sun - left - right, 0)
}

pub fn at(row: Row, spot: Spot, sun: Light) -> Light {
  match spot.layer {
    :tall => at_treetop(row, spot.plot, sun)
    :vine | :middle => below(row, spot.plot, :tall, sun)
    :ground => below(row, spot.plot, :middle, below(row, spot.plot, :tall, sun))
  }
}

spec fn lit(row: Row, plot: PlotIndex, layer: Layer, sun: Light) -> Int {
  at(row, Spot { plot, layer }, sun)
}

// What the crown in one layer of a plot takes from a spot in that plot, or beside it.
spec fn taken(row: Row, spot: Spot, plot: Int, layer: Layer) -> Int {
  if plot < 0 or plot >= plot_count { return 0 }
  tree = row[plot].get(layer) else return 0
  is_above = match (layer, spot.layer) {
    (:tall, :tall) => tree.height > (row[spot.plot].tall?.height else 1)
    (:tall, _) | (:middle, :ground) => true
    else => false
  }

  if not is_above { return 0 }
  shade = if plot == spot.plot { tree.kind.shade } else { tree.kind.side }
  if tree.height < tree.kind.ripe { shade.ceil_div(2) } else { shade }
}

spec fn taken_nearby(row: Row, spot: Spot, layer: Layer) -> Int {
  taken(row, spot, spot.plot - 1, layer)
    + taken(row, spot, spot.plot, layer)
    + taken(row, spot, spot.plot + 1, layer)
}

// A spot gets the sun, less what each crown above it takes, and never less than 0.
pub proof fn is_sun_less_shade(row: Row, spot: Spot, sun: Light) {
  claim at(row, spot, sun)
    == max(sun - taken_nearby(row, spot, :tall) - taken_nearby(row, spot, :middle), 0)
}

// No layer is brighter than the sun, or than the layer above it.
pub proof fn fades_downward(row: Row, plot: PlotIndex, sun: Light) {
  claim sun >= lit(row, plot, :tall, sun) >= lit(row, plot, :vine, sun)
  claim lit(row, plot, :vine, sun) >= lit(row, plot, :middle, sun) >= lit(row, plot, :ground, sun)
}

spec fn is_near(a: Int, b: Int) -> Bool { a - 1 <= b <= a + 1 }

spec fn has_tree(crown: Plant?) -> Bool { crown is some(plant) and plant.kind.layer.holds_trees }

// Any crown, however young, dims the layer below it in its own plot and in both neighbors, unless
// there's no light left to take.
pub proof fn every_crown_shades(row: Row, plot: PlotIndex, near: PlotIndex, sun: Light) {
  require is_near(plot, near)

  claim if has_tree(row[plot].tall) and sun > 0 { lit(row, near, :middle, sun) < sun }
  claim if has_tree(row[plot].middle) and lit(row, near, :middle, sun) > 0 {
    lit(row, near, :ground, sun) < lit(row, near, :middle, sun)
  }
}

// Nothing further off than the next plot changes the light.
pub proof fn shade_is_local(a: Row, b: Row, spot: Spot, sun: Light) {
  require every plot in 0..plot_count {
    if is_near(plot, spot.plot) { a[plot] == b[plot] }
  }

  claim at(a, spot, sun) == at(b, spot, sun)
}
