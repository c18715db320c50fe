// The row of plots, and the only ways in which it can change.
import ./light
import ./plants { Plant, Plot, PlotIndex, Row, Spot, plot_count }
import ./species { Layer, Light, Species }

pub type Garden { pub readonly row: Row }
  claim every plot in @row { is_layered(plot) and is_vine_supported(plot) }
  claim every method { keeps_rooted_trees(old @row, @row) }

spec fn is_layered(plot: Plot) -> Bool {
  every layer: Layer {
    if plot.get(layer) is some(plant) {
      plant.kind.layer == layer and plant.height <= plant.kind.top
    }
  }
}

spec fn is_vine_supported(plot: Plot) -> Bool {
  if plot.vine is some(vine) {
    plot.tall is some(tree) and vine.height <= tree.height
  } else {
    true
  }
}

spec fn stays_if_rooted(before: Plant?, after: Plant?) -> Bool {
  if before is some(tree) and tree.age >= 2 {
    after is some(same)
      and same.kind == tree.kind
      and same.height >= tree.height
      and same.age >= tree.age
  } else {
    true
  }
}

// Each tree that has had two seasons in the garden is still in its plot, and is no smaller.
pub spec fn keeps_rooted_trees(before: Row, after: Row) -> Bool {
  every plot in 0..plot_count {
    stays_if_rooted(before[plot].tall, after[plot].tall)
      and stays_if_rooted(before[plot].middle, after[plot].middle)
  }
}

pub table Refusal | message: Str {
  taken           | "Something already grows there."
  no_support      | "A vine needs a tall tree to climb."
  empty           | "Nothing grows there."
  rooted          | "That tree has rooted, and can't be moved."
}

pub fn Garden.new() -> Garden {
  claim every spot: Spot { result.get(spot) is none }

  Garden { row: [Plot {}; plot_count] }
}

pub fn Garden.get(self, spot: Spot) -> Plant? { @row[spot.plot].get(spot.layer) }

// Returns why nothing can be put in this spot, or none if it's ready for a plant.
pub fn Garden.refusal_to_fill(self, spot: Spot) -> Refusal? {
  if @get(spot) is not none { return :taken }
  if spot.layer is :vine and @row[spot.plot].tall is none { return :no_support }
  none
}

// Returns why this spot has nothing to dig up, or none if it has.
pub fn Garden.refusal_to_lift(self, spot: Spot) -> Refusal? {
  plant = @get(spot) else return :empty
  if plant.is_rooted() { :rooted } else { none }
}

pub spec fn has_room(plot: Plot, layer: Layer) -> Bool {
  plot.get(layer) is none and (layer != :vine or plot.tall is not none)
}

// A new seedling stands in the plot, and everything else is as it was.
pub spec fn has_planted(before: Garden, after: Garden, kind: Species, plot: PlotIndex) -> Bool {
  after.row[plot].get(kind.layer) == some(Plant { kind, height: 1, age: 0 }) and every spot: Spot {
    spot == Spot { plot, layer: kind.layer } or after.get(spot) == before.get(spot)
  }
}

pub fn Garden.plant(edit self, kind: Species, plot: PlotIndex) {
  claim succeeds == has_room((old @row)[plot], kind.layer)
  claim if fails { @row == old @row }
  claim if succeeds { has_planted(old self, self, kind, plot) }

  if @refusal_to_fill(Spot { plot, layer: kind.layer }) is some(reason) { fail reason }
  @row[plot].set(kind.layer, Plant { kind })
}

spec fn is_same_plant(before: Plant?, after: Plant?) -> Bool {
  match before {
    some(a) => after is some(b) and a.kind == b.kind and a.age == b.age
    none => after is none
  }
}

// The plant in this layer has this height, or if it's a vine, as much of it as its tree allows.
spec fn stands_at(plot: Plot, layer: Layer, height: Int) -> Bool {
  plant = plot.get(layer) else return false
  plant.height == if layer == :vine { min(height, plot.tall?.height else 0) } else { height }
}

spec fn is_carried(lifted: Layer, layer: Layer) -> Bool {
  layer == lifted or (lifted == :tall and layer == :vine)
}

// Whatever one plot had in this layer now stands in the other, with its age and its height.
spec fn has_arrived(source: Plot, target: Plot, layer: Layer) -> Bool {
  carried = source.get(layer)
  is_same_plant(carried, target.get(layer))
    and (carried is not some(plant) or stands_at(target, layer, plant.height))
}

// The two plots trade what's carried, which for one of them may be nothing. Everything else stays
// as it was.
pub spec fn has_transplanted(before: Garden, after: Garden, from: Spot, to: PlotIndex) -> Bool {
  every layer: Layer {
    if is_carried(from.layer, layer) {
      has_arrived(before.row[from.plot], after.row[to], layer)
        and has_arrived(before.row[to], after.row[from.plot], layer)
    }
  }
    and every spot: Spot {
      (is_carried(from.layer, spot.layer) and (spot.plot == from.plot or spot.plot == to))
        or after.get(spot) == before.get(spot)
    }
}

spec fn is_movable(plot: Plot, layer: Layer) -> Bool {
  plot.get(layer) is some(plant) and (layer is :vine | :ground or plant.age < 2)
}

// The plant can be dug up, and another plot has room for it, or a plant that can be dug up too.
pub spec fn can_transplant(row: Row, from: Spot, to: PlotIndex) -> Bool {
  to != from.plot
    and is_movable(row[from.plot], from.layer)
    and (has_room(row[to], from.layer) or is_movable(row[to], from.layer))
}

spec fn count_of(row: Row, kind: Species) -> Int {
  row.count(plot => plot.get(kind.layer)?.kind == kind)
}

// Moves a plant to the same layer of another plot, and swaps it with any plant that's there. A tall
// sapling takes its vine along, and a vine that's moved to a shorter tree is cut back to fit.
pub fn Garden.transplant(edit self, from: Spot, to: PlotIndex) {
  claim succeeds == can_transplant(old @row, from, to)
  claim if fails { @row == old @row }
  claim if succeeds { has_transplanted(old self, self, from, to) }

  // No plant is lost or doubled, even when the two that swap are of one kind.
  claim every kind: Species { count_of(@row, kind) == count_of(old @row, kind) }

  if @refusal_to_lift(from) is some(reason) { fail reason }

  // The other plant of a swap is dug up too, so it mustn't have rooted.
  onto = Spot { plot: to, layer: from.layer }
  is_swap = onto != from and @get(onto) is not none
  refusal = if is_swap { @refusal_to_lift(onto) } else { @refusal_to_fill(onto) }
  if refusal is some(reason) { fail reason }

  var source = copy @row[from.plot], target = copy @row[to]
  target.set(from.layer, @get(from))
  source.set(from.layer, @get(onto))
  if from.layer is :tall { swap(edit source.vine, edit target.vine) }

  @row[from.plot] = with_vine_cut_back(source)
  @row[to] = with_vine_cut_back(target)
}

fn with_vine_cut_back(plot: Plot) -> Plot {
  (some(vine), some(tree)) = (plot.vine, plot.tall) else return plot
  Plot { ..plot, vine: Plant { ..vine, height: min(vine.height, tree.height) } }
}

// Lets a season pass. Each plant grows by the light that it had when the season began.
pub fn Garden.grow(edit self, sun: Light) {
  claim has_grown(old @row, @row, sun)

  var next = copy @row
  for plot in 0..plot_count { next[plot] = grown_plot(@row, plot, sun) }
  @row = next
}

// The garden is one season on, in this sun. Nothing springs up by itself, and only a short-lived
// crop ever leaves.
pub spec fn has_grown(before: Row, after: Row, sun: Light) -> Bool {
  every plot in 0..plot_count { has_plot_grown(before, plot, after[plot], sun) }
}

spec fn has_plot_grown(row: Row, plot: PlotIndex, after: Plot, sun: Light) -> Bool {
  every layer: Layer {
    if row[plot].get(layer) is some(plant) and not is_spent(plant) {
      after.get(layer) is some(older)
        and older.kind == plant.kind
        and older.age == plant.age + 1
        and stands_at(after, layer, next_height(plant, light.at(row, Spot { plot, layer }, sun)))
    } else {
      after.get(layer) is none
    }
  }
}

// It's in the last of its four seasons.
spec fn is_spent(plant: Plant) -> Bool {
  plant.kind is :chili | :turmeric | :gotukola | :ginger and plant.age >= 3
}

pub spec fn next_height(plant: Plant, level: Int) -> Int {
  grows = plant.kind.units_off(level) <= 1 and plant.height < plant.kind.top
  plant.height + if grows { 1 } else { 0 }
}

fn grown_plot(row: Row, plot: PlotIndex, sun: Light) -> Plot {
  proved require is_layered(row[plot]) and is_vine_supported(row[plot])

  claim has_plot_grown(row, plot, result, sun)

  with_vine_cut_back(Plot {
    tall: grown_plant(row, Spot { plot, layer: :tall }, sun),
    vine: grown_plant(row, Spot { plot, layer: :vine }, sun),
    middle: grown_plant(row, Spot { plot, layer: :middle }, sun),
    ground: grown_plant(row, Spot { plot, layer: :ground }, sun),
  })
}

fn grown_plant(row: Row, spot: Spot, sun: Light) -> Plant? {
  plant = try row[spot.plot].get(spot.layer)
  age = plant.age + 1
  if plant.kind.lifespan() is some(seasons) and age >= seasons { return none }

  is_stalled = plant.kind.mood(light.at(row, spot, sun)) is :stalled
  height = if is_stalled { plant.height } else { min(plant.height + 1, plant.kind.top) }
  Plant { kind: plant.kind, height, age }
}
