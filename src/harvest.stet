// What the plants bear in one season.
import ./light
import ./plants { Plant, PlotIndex, Row, Spot, plot_count }
import ./species { Layer, Light, Species }

const species_count = 16

// A number of baskets of each crop.
pub type Baskets { counts: [Size; species_count] }

pub fn Baskets.new() -> Baskets {
  claim every kind: Species { result.of(kind) == 0 }

  Baskets { counts: [0; species_count] }
}

pub fn Baskets.of(self, kind: Species) -> Size { @counts[Int(kind)] }

pub fn Baskets.total(self) -> Int {
  claim result == Species.all.sum(kind => @of(kind))

  @counts.sum()
}

pub fn Baskets.add(edit self, more: Baskets) {
  claim every kind: Species { @of(kind) == (old self).of(kind) + more.of(kind) }

  for at in 0..species_count { @counts[at] += more.counts[at] }
}

pub type Yield = Int where 0 <= it <= 5

// A ripe plant bears 2 baskets, or a vine its height less one. One unit off, that's halved.
pub spec fn borne(plant: Plant, level: Int) -> Int {
  units_off = plant.kind.units_off(level)
  if plant.height < plant.kind.ripe or units_off > 1 { return 0 }
  full = if plant.kind.layer == :vine { plant.height - 1 } else { 2 }
  if units_off == 0 { full } else { full / 2 }
}

// What the plant in a spot bears of one crop.
spec fn borne_at(row: Row, spot: Spot, sun: Light, crop: Species) -> Int {
  opaque
  if row[spot.plot].get(spot.layer) is some(plant) and plant.kind == crop {
    borne(plant, light.at(row, spot, sun))
  } else {
    0
  }
}

spec fn borne_in_plot(row: Row, plot: PlotIndex, sun: Light, crop: Species) -> Int {
  opaque
  Layer.all.sum(layer => borne_at(row, Spot { plot, layer }, sun, crop))
}

// A vine bears more the higher it has climbed.
pub fn from_plant(plant: Plant, light_here: Light) -> Yield {
  claim result == borne(plant, light_here)

  // The light that a plant likes always pays, and a ripe plant that copes still gives something.
  claim (result > 0)
    == (plant.is_ripe() and plant.kind.low - 1 <= light_here <= plant.kind.high + 1)

  if not plant.is_ripe() { return 0 }
  best = if plant.kind.layer is :vine { plant.height - 1 } else { 2 }
  match plant.kind.mood(light_here) {
    :thriving => best
    :coping => best / 2
    :stalled => 0
  }
}

pub fn from_spot(row: Row, spot: Spot, sun: Light) -> Yield {
  plant = row[spot.plot].get(spot.layer) else return 0
  from_plant(plant, light.at(row, spot, sun))
}

pub fn from_row(row: Row, sun: Light) -> Baskets {
  // Each plant is counted once, toward its own crop.
  claim every crop: Species {
    result.of(crop) == range_list(0, plot_count).sum(plot => borne_in_plot(row, plot, sun, crop))
  }

  var baskets = Baskets.new()
  for plot in 0..plot_count {
    invariant every crop: Species {
      baskets.of(crop) == range_list(0, plot).sum(done => borne_in_plot(row, done, sun, crop))
    }

    spec before = baskets
    for at, layer in Layer.all {
      invariant every crop: Species {
        baskets.of(crop)
          == before.of(crop)
            + Layer.all[..at].sum(done => borne_at(row, Spot { plot, layer: done }, sun, crop))
      }

      plant = row[plot].get(layer) else continue
      baskets.counts[Int(plant.kind)] += from_spot(row, Spot { plot, layer }, sun)
    }

    prove every crop: Species {
      baskets.of(crop) == before.of(crop) + borne_in_plot(row, plot, sun, crop)
    }
  }

  baskets
}
