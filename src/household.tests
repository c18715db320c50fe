import ./plants { Plant, Plot, plot_count }

// Returns a pantry with two baskets of each of these, as many times as it's listed.
fn pantry_with(crops: [Species]) -> Baskets {
  var pantry = Baskets.new()
  for kind in crops {
    var row = [Plot {}; plot_count]
    row[0].set(kind.layer, Plant { kind, height: kind.ripe })
    pantry.add(harvest.from_row(row, kind.low))
  }

  pantry
}

fn wish_for(dish: Dish, first: Amount, second: Amount) -> Wish {
  Wish {
    dish,
    needs: [Need { crop: dish.first, amount: first }, Need { crop: dish.second, amount: second }],
  }
}

test "a crop earns its share of 10 points, rounded down, and a whole wish 5 more" {
  sambol = wish_for(:pol_sambol, 3, 2)
  expect sambol.points(pantry_with([])) == 0
  expect sambol.points(pantry_with([:coconut])) == 6
  expect sambol.points(pantry_with([:coconut, :chili])) == 16
  expect sambol.points(pantry_with([:coconut, :coconut, :chili])) == 25
}

test "a glut of one crop doesn't make up for another" {
  expect wish_for(:pol_sambol, 2, 2).points(pantry_with([:chili, :chili, :chili, :jak])) == 10
}

test "the score adds up the four wishes" {
  wishes = [
    wish_for(:rasam, 2, 2),
    wish_for(:polos, 4, 4),
    wish_for(:wedding, 2, 2),
    wish_for(:betel_tray, 2, 2),
  ]
  expect score(wishes, pantry_with([:pepper, :chili, :jak, :coffee])) == 25 + 5 + 10
}

test "every species is wanted for some dish" {
  kind = each(Species.all)
  expect Dish.all.any(dish => dish.first == kind or dish.second == kind)
}
