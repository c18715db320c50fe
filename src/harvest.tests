import ./plants { Plot }

test "every species has a count of its own" { expect Species.all.size == species_count }

test "a ripe plant gives 2 in the light it likes, 1 just outside it, and else nothing" {
  coffee = Plant { kind: :coffee, height: 3 }
  expect [2, 3, 4, 6, 7, 8].map(level => from_plant(coffee, level)) == [0, 1, 2, 2, 1, 0]
  expect from_plant(Plant { kind: :coffee, height: 2 }, 5) == 0
}

test "a vine bears more as it climbs" {
  heights = [2, 3, 4, 5, 6]
  expect heights.map(height => from_plant(Plant { kind: :pepper, height }, 5)) == [0, 2, 3, 4, 5]
  expect heights.map(height => from_plant(Plant { kind: :pepper, height }, 7)) == [0, 1, 1, 2, 2]
}

test "a row's harvest adds up each crop" {
  var row = [Plot {}; plot_count]
  row[0] = Plot {
    tall: Plant { kind: :jak, height: 5 },
    vine: Plant { kind: :pepper, height: 4 },
    ground: Plant { kind: :turmeric, height: 2 },
  }

  row[2].ground = Plant { kind: :turmeric, height: 2 }

  // The light is 4 under the jak, and 8 in the open.
  baskets = from_row(row, 8)
  expect [Species.jak, :pepper, :turmeric].map(kind => baskets.of(kind)) == [2, 3, 2]
  expect baskets.total() == 7
}
