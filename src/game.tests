import random
import ./species { Layer }

fn game_of(seedlings: [Species; tray_size]) -> Game { Game.new([seedlings; season_count]) }

test "a season has three moves, and each seedling is planted once" {
  var game = game_of([:areca, :pepper, :chili])
  expect game.play(:plant(1, 0)) fails :by_garden(:no_support)
  game.play(:plant(0, 0))
  expect game.play(:plant(0, 1)) fails :no_seedling
  game.play(:plant(1, 0))
  game.play(:transplant(Spot { plot: 0, layer: :tall }, 3))
  expect game.play(:plant(2, 0)) fails :no_moves

  _ = game.end_season()
  expect game.moves_left == 3 and game.tray == [some(Species.areca), :pepper, :chili]
}

test "a swap takes one move, even of two plants that are just alike" {
  var game = game_of([:chili, :chili, :areca])
  game.play(:plant(0, 0))
  game.play(:plant(1, 1))
  before = game.garden
  game.play(:transplant(Spot { plot: 0, layer: :ground }, 1))
  expect game.garden == before and game.moves_left == 0
}

test "pepper on an areca palm, through a whole game" {
  var game = game_of([:areca, :pepper, :chili]), peppers = List<Size>()
  game.play(:plant(0, 0))
  game.play(:plant(1, 0))
  while not game.is_over() { peppers.push(game.end_season().of(:pepper)) }

  // The vine stalls in both Yalas under the sapling, and later ones are a little too bright for it.
  expect peppers == [0, 0, 0, 0, 1, 3, 2, 4, 2, 4, 2, 4]
  expect game.pantry.of(:pepper) == 22 and game.pantry.of(:areca) == 18
  expect game.play(:plant(2, 1)) fails :game_over
  expect game.preview().total() == 0
}

test "waiting stops at the end of the game" {
  var game = game_of([:areca, :pepper, :chili])
  game.play(:plant(0, 0))
  game.play(:plant(1, 0))
  expect game.after_waiting(0) == game
  expect game.after_waiting(6).pantry.of(:pepper) == 4 and game.final_pantry().of(:pepper) == 22

  ended = game.after_waiting(each(12, 13))
  expect ended.is_over() and ended.after_waiting(1) == ended
}

// A slow, plain version of the rules as the help page gives them. It keeps a flat list of plants,
// and takes nothing from the game but the numbers in the table of species.
data ModelPlant { kind: Species, plot: Int, height: Int = 1, age: Int = 0 }

type Model { plants: List<ModelPlant> = [], used: List<Int> = [], moves: Int = 0, season: Int = 1 }

fn Model.find(self, plot: Int, layer: Layer) -> Size? {
  @plants.find_where(plant => plant.plot == plot and plant.kind.layer == layer)
}

fn Model.has_room(self, plot: Int, layer: Layer) -> Bool {
  @find(plot, layer) is none and (layer != :vine or @find(plot, :tall) is not none)
}

fn Model.has_rooted(self, plot: Int, layer: Layer) -> Bool {
  layer is :tall | :middle and @find(plot, layer) is some(at) and @plants[at].age >= 2
}

fn Model.light_on(self, plant: ModelPlant) -> Int {
  var level = if @season % 2 == 1 { 9 } else { 8 }
  for other in @plants {
    is_above = match (other.kind.layer, plant.kind.layer) {
      (:tall, :tall) => other.height > plant.height
      (:tall, _) | (:middle, :ground) => true
      else => false
    }

    if not is_above or (other.plot - plant.plot).abs() > 1 { continue }
    shade = if other.plot == plant.plot { other.kind.shade } else { other.kind.side }
    level -= if other.height < other.kind.ripe { shade.ceil_div(2) } else { shade }
  }

  max(level, 0)
}

fn Model.units_off(self, plant: ModelPlant) -> Int {
  level = @light_on(plant)
  max(max(plant.kind.low - level, level - plant.kind.high), 0)
}

fn Model.baskets(self, kind: Species) -> Int {
  @plants.filter(plant => plant.kind == kind and plant.height >= kind.ripe).sum(plant => {
    full = if kind.layer == :vine { plant.height - 1 } else { 2 }
    match @units_off(plant) {
      0 => full
      1 => full / 2
      else => 0
    }
  })
}

fn Model.trim_vines(edit self) {
  for at in 0..@plants.size {
    if @plants[at].kind.layer == :vine and @find(@plants[at].plot, :tall) is some(tree) {
      @plants[at].height = min(@plants[at].height, @plants[tree].height)
    }
  }
}

fn Model.play(edit self, move: Move, seedlings: [Species]) -> Bool {
  if @moves == 3 { return false }
  match move {
    :plant(chosen, plot) => {
      if @used.has(chosen) or not @has_room(plot, seedlings[chosen].layer) { return false }
      @plants.push(ModelPlant { kind: seedlings[chosen], plot })
      @used.push(chosen)
    }
    :transplant(from, to) => {
      if @find(from.plot, from.layer) is none or to == from.plot { return false }
      if @has_rooted(from.plot, from.layer) or @has_rooted(to, from.layer) { return false }
      if from.layer is :vine and @find(to, :tall) is none { return false }
      for edit plant in @plants {
        layer = plant.kind.layer
        if layer != from.layer and (from.layer, layer) is not (:tall, :vine) { continue }
        if plant.plot == from.plot {
          plant.plot = to
        } else if plant.plot == to {
          plant.plot = from.plot
        }
      }

      @trim_vines()
    }
  }

  @moves += 1
  true
}

fn Model.end_season(edit self) {
  @plants = @plants.map(plant => {
    grows = @units_off(plant) <= 1 and plant.height < plant.kind.top
    ModelPlant { ..plant, height: plant.height + if grows { 1 } else { 0 }, age: plant.age + 1 }
  })

  @plants.retain(
    plant => plant.age < 4 or plant.kind is not :chili | :turmeric | :gotukola | :ginger
  )
  @trim_vines()
  (@used, @moves, @season) = ([], 0, @season + 1)
}

fn plants_in(game: Game) -> List<ModelPlant> {
  var found = List<ModelPlant>()
  for plot, stack in game.garden.row {
    for layer in Layer.all {
      plant = stack.get(layer) else continue
      found.push(ModelPlant { kind: plant.kind, plot, height: plant.height, age: plant.age })
    }
  }

  found
}

fn random_move(edit rng: random.Rng) -> Move {
  to = rng.below(7)
  if rng.below(3) == 0 { return :plant(rng.below(3), to) }
  :transplant(Spot { plot: rng.below(7), layer: Layer.all[rng.below(4)] }, to)
}

// However long the game waits, it has the plants and the baskets that the model would have by then.
fn expect_same_future(game: Game, present: Model) {
  var model = copy present, totals = Species.all.map(kind => Int(game.pantry.of(kind)))
  for seasons in 1..=13 - present.season {
    for at, kind in Species.all { totals[at] += model.baskets(kind) }
    model.end_season()

    later = game.after_waiting(seasons)
    expect plants_in(later) == model.plants.sorted_by(plant => (plant.plot, Int(plant.kind.layer)))
    expect Species.all.map(kind => Int(later.pantry.of(kind))) == totals
  }

  expect Species.all.map(kind => Int(game.final_pantry().of(kind))) == totals
}

test "a whole game agrees with the plain model" (seed: u32) {
  var rng = random.new(seed), nursery: Nursery = [[Species.jak; tray_size]; season_count]
  for edit tray in nursery {
    for edit kind in tray { kind = Species.all[rng.below(Species.all.size)] }
  }

  var game = Game.new(nursery), model = Model {}
  for seedlings in nursery {
    for _ in 0..15 {
      move = random_move(edit rng)
      if model.play(move, seedlings) { game.play(move) } else { expect game.play(move) fails _ }
    }

    expect_same_future(game, model)
    gathered = game.end_season()
    for kind in Species.all { expect gathered.of(kind) == model.baskets(kind) }
    model.end_season()
    expect plants_in(game) == model.plants.sorted_by(plant => (plant.plot, Int(plant.kind.layer)))
  }

  expect game.is_over()
}
