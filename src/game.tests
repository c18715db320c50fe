fn game_of(seedlings: [Species; tray_size]) -> Game { Game.new([seedlings; season_count]) }

test "a season has three moves, and each seedling is planted once" {
  var game = game_of([:areca, :pepper, :chili])
  expect game.play(:plant(1, 0)) fails :by_garden(:no_support)
  game.play(:plant(0, 0))
  expect game.play(:plant(0, 1)) fails :no_seedling
  game.play(:plant(1, 0))
  game.play(:transplant(Spot { plot: 0, layer: :tall }, 3))
  expect game.play(:plant(2, 0)) fails :no_moves

  _ = game.end_season()
  expect game.moves_left == 3 and game.tray == [some(Species.areca), :pepper, :chili]
}

test "pepper on an areca palm, through a whole game" {
  var game = game_of([:areca, :pepper, :chili]), peppers = List<Size>()
  game.play(:plant(0, 0))
  game.play(:plant(1, 0))
  while not game.is_over() { peppers.push(game.end_season().of(:pepper)) }

  // The vine stalls in both Yalas under the sapling, and later ones are a little too bright for it.
  expect peppers == [0, 0, 0, 0, 1, 3, 2, 4, 2, 4, 2, 4]
  expect game.pantry.of(:pepper) == 22 and game.pantry.of(:areca) == 18
  expect game.play(:plant(2, 1)) fails :game_over
  expect game.preview().total() == 0
}
