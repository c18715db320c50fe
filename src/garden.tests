import ./testing/samples { row_with }

// A test may only start from a garden that keeps Garden's own claim.
fn garden_with(plantings: [(PlotIndex, Plant)]) -> Garden {
  require plantings.all(((_, plant)) => plant.height <= plant.kind.top)
  require row_with(plantings).all(plot => (plot.vine?.height else 0) <= (plot.tall?.height else 0))

  Garden { row: row_with(plantings) }
}

test "pepper needs a tree, and a tall one" {
  var garden = Garden.new()
  expect garden.plant(:pepper, 2) fails :no_support
  garden.plant(:banana, 2)
  expect garden.plant(:pepper, 2) fails :no_support
  garden.plant(:areca, 2)
  garden.plant(:pepper, 2)
  expect garden.row[2].vine == Plant { kind: :pepper }
}

test "each layer of a plot holds one plant" {
  var garden = Garden.new()
  for kind in [Species.jak, :vanilla, :coffee, :cardamom] { garden.plant(kind, 6) }
  expect garden.plant(each(:clove, :betel, :cacao, :chili), 6) fails :taken
}

test "a sapling moves with its vine, and leaves the rest" {
  tree = Plant { kind: :areca, height: 2, age: 1 }
  vine = Plant { kind: :pepper, height: 2, age: 1 }
  herb = Plant { kind: :ginger }
  var garden = garden_with([(0, tree), (0, vine), (0, herb)])
  garden.transplant(Spot { plot: 0, layer: :tall }, 4)
  expect garden == garden_with([(4, tree), (4, vine), (0, herb)])
}

test "a rooted tree can't be moved, even if it never grew" {
  kind = each(Species.clove, :coffee)
  var garden = garden_with([(0, Plant { kind, age: 2 })])
  expect garden.transplant(Spot { plot: 0, layer: kind.layer }, 1) fails :rooted
}

test "a vine is cut back to a shorter tree, and can't go where there's none" {
  var garden = garden_with([
    (0, Plant { kind: :coconut, height: 6, age: 6 }),
    (0, Plant { kind: :pepper, height: 6, age: 6 }),
    (1, Plant { kind: :clove, height: 2, age: 1 }),
  ])
  vine = Spot { plot: 0, layer: :vine }
  expect garden.transplant(vine, 2) fails :no_support
  garden.transplant(vine, 1)
  expect garden.row[1].vine == Plant { kind: :pepper, height: 2, age: 6 }
}

test "a transplant needs a plant, and another plot" {
  var garden = garden_with([(3, Plant { kind: :chili })])
  expect garden.transplant(Spot { plot: 2, layer: :ground }, 4) fails :empty
  expect garden.transplant(Spot { plot: 3, layer: :ground }, 3) fails :taken
}

test "two plants of any layer change places, and keep their ages and heights" {
  (one, other) = each(
    (Species.areca, Species.jak),
    (:pepper, :betel),
    (:coffee, :cacao),
    (:chili, :ginger),
    (:chili, :chili),
  )
  (older, younger) = (Plant { kind: one, height: 2, age: 1 }, Plant { kind: other })
  support = Plant { kind: :clove, height: 4, age: 5 }
  rest: List<(PlotIndex, Plant)> = if one.layer is :tall {
    []
  } else {
    [(1, support), (5, support)]
  }

  var garden = garden_with(rest + [(1, older), (5, younger)])
  (from, to) = each((1, 5), (5, 1))
  garden.transplant(Spot { plot: from, layer: one.layer }, to)
  expect garden == garden_with(rest + [(5, older), (1, younger)])
}

test "two saplings swap with their vines, and leave the rest" {
  (areca, pepper) = (Plant { kind: :areca, height: 2, age: 1 }, Plant { kind: :pepper, height: 2 })
  (jak, betel, herb) = (Plant { kind: :jak }, Plant { kind: :betel }, Plant { kind: :ginger })
  var garden = garden_with([(0, areca), (0, pepper), (0, herb), (4, jak), (4, betel)])
  garden.transplant(Spot { plot: 0, layer: :tall }, 4)
  expect garden == garden_with([(4, areca), (4, pepper), (0, herb), (0, jak), (0, betel)])
}

test "a swap cuts back the vine that lands on the shorter tree, whichever was lifted" {
  var garden = garden_with([
    (0, Plant { kind: :coconut, height: 6, age: 6 }),
    (0, Plant { kind: :pepper, height: 6, age: 6 }),
    (1, Plant { kind: :clove, height: 3, age: 2 }),
    (1, Plant { kind: :betel, height: 2, age: 1 }),
  ])
  from = each(0, 1)
  garden.transplant(Spot { plot: from, layer: :vine }, 1 - from)
  expect garden.row[0].vine == Plant { kind: :betel, height: 2, age: 1 }
  expect garden.row[1].vine == Plant { kind: :pepper, height: 3, age: 6 }
}

test "a rooted tree can't be swapped, from either side" {
  kind = each(Species.clove, :coffee)
  before = garden_with([(0, Plant { kind, age: 2 }), (1, Plant { kind, age: 1 })])
  var garden = copy before
  from = each(0, 1)
  expect garden.transplant(Spot { plot: from, layer: kind.layer }, 1 - from) fails :rooted
  expect garden == before
}

test "a plant grows one step a season up to its top, unless it's stalled" {
  var garden = Garden.new()
  garden.plant(:cinnamon, 0)
  garden.plant(:banana, 3)  // A sun of 9 is one too bright for it.
  garden.plant(:cacao, 6)
  for height in [2, 3, 3] {
    garden.grow(9)
    expect [0, 3, 6].map(plot => garden.row[plot].middle?.height else 0) == [height, height, 1]
  }
}

test "a vine keeps pace with its tree, and stops where the tree does" {
  var garden = Garden.new()
  garden.plant(:clove, 0)
  garden.plant(:pepper, 0)
  for height in [2, 3, 4, 4, 4] {
    garden.grow(8)
    expect garden.row[0].tall?.height == height and garden.row[0].vine?.height == height
  }
}

test "a vine in good light waits for a tree that has stalled" {
  var garden = garden_with([
    (0, Plant { kind: :jak, height: 5, age: 5 }),
    (1, Plant { kind: :coconut }),
    (1, Plant { kind: :pepper }),
  ])
  garden.grow(8)
  expect garden.row[1].tall?.height == 1 and garden.row[1].vine?.height == 1
}

test "ginger is cleared after four seasons, and cardamom stays" {
  var garden = Garden.new()
  garden.plant(:ginger, 0)
  garden.plant(:cardamom, 1)
  for _ in 0..3 { garden.grow(9) }
  expect garden.row[0].ground is not none
  garden.grow(9)
  expect garden.row[0].ground is none and garden.row[1].ground is not none
}
