import ./testing/samples { baskets_of }

fn wish_for(dish: Dish, first: Amount, second: Amount) -> Wish {
  Wish {
    dish,
    needs: [Need { crop: dish.first, amount: first }, Need { crop: dish.second, amount: second }],
  }
}

test "a crop earns its share of 10 points, rounded down, and a whole wish 5 more" {
  sambol = wish_for(:pol_sambol, 3, 2)
  expect sambol.points(baskets_of([])) == 0
  expect sambol.points(baskets_of([(:coconut, 2)])) == 6
  expect sambol.points(baskets_of([(:coconut, 2), (:chili, 2)])) == 16
  expect sambol.points(baskets_of([(:coconut, 4), (:chili, 2)])) == 25
}

test "a glut of one crop doesn't make up for another" {
  expect wish_for(:pol_sambol, 2, 2).points(baskets_of([(:chili, 6), (:jak, 2)])) == 10
}

test "the score adds up the four wishes" {
  wishes = [
    wish_for(:rasam, 2, 2),
    wish_for(:polos, 4, 4),
    wish_for(:wedding, 2, 2),
    wish_for(:betel_tray, 2, 2),
  ]
  pantry = baskets_of([(:pepper, 2), (:chili, 2), (:jak, 2), (:coffee, 2)])
  expect score(wishes, pantry) == 25 + 5 + 10
}

test "every species is wanted for some dish" {
  kind = each(Species.all)
  expect Dish.all.any(dish => dish.first == kind or dish.second == kind)
}
