// What the plants bear in one season.
import ./light
import ./plants { Plant, Row, Spot, plot_count }
import ./species { Layer, Light, Species }

const species_count = 16

// A number of baskets of each crop.
pub type Baskets { counts: [Size; species_count] }

pub fn Baskets.new() -> Baskets { Baskets { counts: [0; species_count] } }

pub fn Baskets.of(self, kind: Species) -> Size { @counts[Int(kind)] }

pub fn Baskets.total(self) -> Int { @counts.sum() }

pub fn Baskets.add(edit self, more: Baskets) {
  claim every kind: Species { @of(kind) == (old self).of(kind) + more.of(kind) }

  for at in 0..species_count { @counts[at] += more.counts[at] }
}

pub type Yield = Int where 0 <= it <= 5

// A vine bears more the higher it has climbed.
pub fn from_plant(plant: Plant, light_here: Light) -> Yield {
  // The light that a plant likes always pays, and a ripe plant that copes still gives something.
  claim (result > 0)
    == (plant.is_ripe() and plant.kind.low - 1 <= light_here <= plant.kind.high + 1)

  if not plant.is_ripe() { return 0 }
  best = if plant.kind.layer is :vine { plant.height - 1 } else { 2 }
  match plant.kind.mood(light_here) {
    :thriving => best
    :coping => best / 2
    :stalled => 0
  }
}

pub fn from_spot(row: Row, spot: Spot, sun: Light) -> Yield {
  plant = row[spot.plot].get(spot.layer) else return 0
  from_plant(plant, light.at(row, spot, sun))
}

pub fn from_row(row: Row, sun: Light) -> Baskets {
  var baskets = Baskets.new()
  for plot in 0..plot_count {
    for layer in Layer.all {
      plant = row[plot].get(layer) else continue
      baskets.counts[Int(plant.kind)] += from_spot(row, Spot { plot, layer }, sun)
    }
  }

  baskets
}
