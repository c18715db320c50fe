import ./plants { Plot }

test "each cell shows its plant, its light, how that suits it and what it will bear" {
  var row = [Plot {}; plot_count], frame = Frame.new((39, rows))
  row[0] = Plot {
    tall: Plant { kind: :jak, height: 5, age: 5 },
    vine: Plant { kind: :pepper, height: 5, age: 5 },
    ground: Plant { kind: :chili, height: 2, age: 1 },
  }

  row[1] = Plot {
    middle: Plant { kind: :cinnamon, age: 1 },
    ground: Plant { kind: :ginger, height: 2, age: 1 },
  }

  draw(edit frame, row, 8)
  draw_cursor(edit frame, Spot { plot: 1, layer: :middle }, :cyan)
  expect frame.text().lines() == [
    " tall    jak",
    "         ☼8 ✓  +2  ☼6        ☼8",
    " vine    pepper",
    "         ☼4 ✓  +4  ☼6        ☼8",
    " middle           █cinnamon*█",
    "         ☼4       █☼6 ▼     █☼8",
    " ground  chili     ginger",
    "         ☼3 ▼▼     ☼5 ▲  +1  ☼7",
  ]
}
