import codec
import sha256
import ./game { Game }
import ./plants { plot_count }

test "a number always deals the same garden, and the next deals another" {
  expect deal(7) == deal(7)
  expect deal(7).nursery != deal(8).nursery
}

test "another garden is drawn for as long as the draw gives the one that's left" {
  (leaving, other) = each((7, 9999), (9999, 1))
  for drawn in [leaving, leaving, leaving, other] { Random.below.answer_next(drawn - 1) }
  expect deal_another(deal(leaving)) == deal(other)
}

// Returns all that a player gets from a deal: a line for each season, and then one for each wish.
fn description(puzzle: Puzzle) -> List<Text> {
  var lines: List<Text> = puzzle.nursery.map(tray => "{tray[0]} {tray[1]} {tray[2]}")
  for wish in puzzle.wishes {
    needs = wish.needs.map(need => "{need.amount} {need.crop}").join(", ")
    lines.push("{wish.dish.purpose} {wish.dish.title}: {needs}")
  }

  lines
}

// Players pass numbers on to each other. If this test or the next one fails, a number no longer
// gives the garden that it gave, so only update them for a change that's meant to do that.
test "garden 4 is the one that it has always been" {
  expect description(deal(4)) == [
    "coconut pepper cardamom",
    "pepper coconut gotukola",
    "coconut cacao chili",
    "cardamom areca clove",
    "coffee cacao gotukola",
    "cacao vanilla gotukola",
    "coconut cardamom cacao",
    "vanilla gotukola cardamom",
    "vanilla turmeric chili",
    "gotukola pepper ginger",
    "gotukola chili ginger",
    "chili turmeric gotukola",
    "cook Peppery rasam: 72 pepper, 10 chili",
    "cook Kola kenda: 36 coconut, 36 gotukola",
    "share School fair sweets: 8 cacao, 19 cardamom",
    "share Wedding iced coffee: 10 coffee, 9 vanilla",
  ]
}

test "so are the first forty gardens, the last random one and the very last" {
  var numbers: List<Size> = List.filled_by(40, number => number)
  numbers.extend([9999, 1 << 56])
  text = numbers.flat_map(number => description(deal(number))).join("\n")
  expect Dish.all.all(dish => text.contains(dish.title))
  expect codec.hex(sha256.sha256(text)[..8]) == "91f5e64a15266c85"
}

fn expect_fair(puzzle: Puzzle) {
  crops = crops_of(puzzle.wishes.map(wish => wish.dish))
  expect crops.has(:pepper) and Set.of(crops).size == 8
  expect puzzle.wishes.map(wish => wish.dish.purpose) == [Purpose.cook, :cook, :share, :share]
  expect puzzle.nursery[0][0].layer is :tall and puzzle.nursery[0][1] is :pepper
  expect puzzle.nursery.all(tray => Set.of(tray).size == 3)

  // A seedling that's planted at once, and never stalls, is this high at the last harvest.
  for season, tray in puzzle.nursery {
    height = 12 - season
    for kind in tray {
      expect height >= kind.ripe or kind is :chili | :turmeric | :ginger
    }
  }

  pantry = planner.outcome(puzzle.nursery, puzzle.solution)?.pantry else panic("it was refused")
  for wish in puzzle.wishes {
    expect wish.needs.map(need => need.crop) == [wish.dish.first, wish.dish.second]
    for need in wish.needs { expect need.amount == pantry.of(need.crop) * 9 / 10 }
  }
}

test "a deal is a fair one" { expect_fair(deal(each(0, 1, 2, 3, 9999, 1 << 56))) }

test "any number deals a fair garden, with that number on it" (number: Size) {
  puzzle = deal(number)
  expect puzzle.number == number
  expect_fair(puzzle)
}

// Plants each seedling in a plot that's chosen blindly.
fn careless_score(puzzle: Puzzle, edit rng: Rng) -> Int {
  var state = Game.new(puzzle.nursery)
  while not state.is_over() {
    for _ in 0..30 {
      state.play(:plant(rng.below(tray_size), rng.below(plot_count))) catch _ {}
    }

    _ = state.end_season()
  }

  household.score(puzzle.wishes, state.pantry)
}

test "the solution wins, and careless planting doesn't come close" {
  var rng = random.new(1), total = 0
  for number in 1..=10 {
    puzzle = deal(number)
    pantry = planner.outcome(puzzle.nursery, puzzle.solution)?.pantry else panic("it was refused")
    expect household.score(puzzle.wishes, pantry) == 100
    careless = careless_score(puzzle, edit rng)
    expect careless < 90
    total += careless
  }

  // Crops earn points in proportion, so anything that's planted earns some.
  expect total / 10 < 60
}
