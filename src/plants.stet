// One plant, and the plot that holds a stack of them.
import ./species { Height, Layer, Light, Species }

pub const seasons_to_root = 2

// `age` counts the seasons that it has spent in the garden, wherever it stood.
pub data Plant { kind: Species, height: Height = 1, age: Size = 0 }

pub fn Plant.is_rooted(self) -> Bool { @kind.layer.holds_trees and @age >= seasons_to_root }

pub fn Plant.is_ripe(self) -> Bool { @height >= @kind.ripe }

// The light that a crown takes from its own plot, and from each plot beside it.
pub data Shade { own: Light = 0, side: Light = 0 }

// A sapling casts half of its grown shade, rounded up.
pub fn Plant.shade(self) -> Shade {
  claim if @kind.layer.holds_trees { result.own >= result.side >= 1 }

  if @is_ripe() { return Shade { own: @kind.shade, side: @kind.side } }
  Shade { own: (@kind.shade + 1) / 2, side: (@kind.side + 1) / 2 }
}

pub data Plot {
  tall: Plant? = none,
  vine: Plant? = none,
  middle: Plant? = none,
  ground: Plant? = none,
}

pub fn Plot.get(self, layer: Layer) -> Plant? {
  match layer {
    :tall => @tall
    :vine => @vine
    :middle => @middle
    :ground => @ground
  }
}

pub fn Plot.set(edit self, layer: Layer, plant: Plant?) {
  match layer {
    :tall => @tall = plant
    :vine => @vine = plant
    :middle => @middle = plant
    :ground => @ground = plant
  }
}

pub const plot_count = 7
pub type PlotIndex = Int where 0 <= it < plot_count
pub type Row = [Plot; plot_count]

pub data Spot { plot: PlotIndex, layer: Layer }

test "a tree roots after two seasons, and a vine or a herb never does" {
  expect not Plant { kind: each(:jak, :coffee), age: 1 }.is_rooted()
  expect Plant { kind: each(:jak, :coffee), age: 2 }.is_rooted()
  expect not Plant { kind: each(:pepper, :cardamom), age: 11 }.is_rooted()
}

test "a sapling casts half the shade" {
  expect Plant { kind: :jak, height: 3 }.shade() == Shade { own: 2, side: 1 }
  expect Plant { kind: :jak, height: 4 }.shade() == Shade { own: 4, side: 2 }
  expect Plant { kind: :clove }.shade() == Shade { own: 2, side: 1 }
}
