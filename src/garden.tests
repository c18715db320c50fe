fn garden_with(plantings: [(PlotIndex, Plant)]) -> Garden {
  var row = [Plot {}; plot_count]
  for (plot, plant) in plantings { row[plot].set(plant.kind.layer, plant) }
  Garden { row }
}

test "pepper needs a tree, and a tall one" {
  var garden = Garden.new()
  expect garden.plant(:pepper, 2) fails :no_support
  garden.plant(:banana, 2)
  expect garden.plant(:pepper, 2) fails :no_support
  garden.plant(:areca, 2)
  garden.plant(:pepper, 2)
  expect garden.row[2].vine == Plant { kind: :pepper }
}

test "each layer of a plot holds one plant" {
  var garden = Garden.new()
  for kind in [Species.jak, :vanilla, :coffee, :cardamom] { garden.plant(kind, 6) }
  expect garden.plant(each(:clove, :betel, :cacao, :chili), 6) fails :taken
}

test "a sapling moves with its vine, and leaves the rest" {
  tree = Plant { kind: :areca, height: 2, age: 1 }
  vine = Plant { kind: :pepper, height: 2, age: 1 }
  herb = Plant { kind: :ginger }
  var garden = garden_with([(0, tree), (0, vine), (0, herb)])
  garden.transplant(Spot { plot: 0, layer: :tall }, 4)
  expect garden == garden_with([(4, tree), (4, vine), (0, herb)])
}

test "a rooted tree can't be moved, even if it never grew" {
  kind = each(Species.clove, :coffee)
  var garden = garden_with([(0, Plant { kind, age: 2 })])
  expect garden.transplant(Spot { plot: 0, layer: kind.layer }, 1) fails :rooted
}

test "a vine is cut back to a shorter tree, and can't go where there's none" {
  var garden = garden_with([
    (0, Plant { kind: :coconut, height: 6, age: 6 }),
    (0, Plant { kind: :pepper, height: 6, age: 6 }),
    (1, Plant { kind: :clove, height: 2, age: 1 }),
  ])
  vine = Spot { plot: 0, layer: :vine }
  expect garden.transplant(vine, 2) fails :no_support
  garden.transplant(vine, 1)
  expect garden.row[1].vine == Plant { kind: :pepper, height: 2, age: 6 }
}

test "a transplant needs a plant, and another plot" {
  var garden = garden_with([(3, Plant { kind: :chili })])
  expect garden.transplant(Spot { plot: 2, layer: :ground }, 4) fails :empty
  expect garden.transplant(Spot { plot: 3, layer: :ground }, 3) fails :taken
}
