import ./game { Game }
import ./plants { plot_count }

test "a number always deals the same garden, and the next deals another" {
  expect deal(7) == deal(7)
  expect deal(7).nursery != deal(8).nursery
}

test "a deal is a fair one" {
  puzzle = deal(each(0, 1, 2, 3, 9999, 1 << 56))
  crops = crops_of(puzzle.wishes.map(wish => wish.dish))
  expect crops.has(:pepper) and Set.of(crops).size == 8
  expect puzzle.wishes.map(wish => wish.dish.purpose) == [Purpose.cook, :cook, :share, :share]
  expect puzzle.nursery[0][0].layer is :tall and puzzle.nursery[0][1] is :pepper
  expect puzzle.nursery.all(tray => Set.of(tray).size == 3)
}

// Plants each seedling in a plot that's chosen blindly.
fn careless_score(puzzle: Puzzle, edit rng: Rng) -> Int {
  var state = Game.new(puzzle.nursery)
  while not state.is_over() {
    for _ in 0..30 {
      state.play(:plant(rng.below(tray_size), rng.below(plot_count))) catch _ {}
    }

    _ = state.end_season()
  }

  household.score(puzzle.wishes, state.pantry)
}

test "the solution wins, and careless planting doesn't come close" {
  var rng = random.new(1), total = 0
  for number in 1..=10 {
    puzzle = deal(number)
    pantry = planner.outcome(puzzle.nursery, puzzle.solution) else panic("it was refused")
    expect household.score(puzzle.wishes, pantry) == 100
    careless = careless_score(puzzle, edit rng)
    expect careless < 90
    total += careless
  }

  // Crops earn points in proportion, so anything that's planted earns some.
  expect total / 10 < 60
}
