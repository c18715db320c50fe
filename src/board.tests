import ./testing/contrast
import ./plants { Plot }

test "each cell shows its plant, its light, how that suits it and what it will bear" {
  var row = [Plot {}; plot_count], frame = Frame.new((39, rows))
  row[0] = Plot {
    tall: Plant { kind: :jak, height: 5, age: 5 },
    vine: Plant { kind: :pepper, height: 5, age: 5 },
    ground: Plant { kind: :chili, height: 2, age: 1 },
  }

  row[1] = Plot {
    middle: Plant { kind: :cinnamon, age: 1 },
    ground: Plant { kind: :ginger, height: 2, age: 1 },
  }

  draw(edit frame, row, 8)
  draw_cursor(edit frame, Spot { plot: 1, layer: :middle }, :cyan)
  expect frame.text().lines() == [
    " tall    jak",
    "         ☼8 ✓  +2  ☼6        ☼8",
    " vine    pepper",
    "         ☼4 ✓  +4  ☼6        ☼8",
    " middle           █cinnamon*█",
    "         ☼4       █☼6 ▼     █☼8",
    " ground  chili     ginger",
    "         ☼3 ▼▼     ☼5 ▲  +1  ☼7",
  ]
}

test "cardamom can be read with 16 colors, in the deep shade that it likes" {
  var row = [Plot {}; plot_count], frame = Frame.new((19, rows))
  row[0] = Plot {
    tall: Plant { kind: :jak, height: 5, age: 5 },
    middle: Plant { kind: :cacao, height: 3, age: 5 },
    ground: Plant { kind: :cardamom, height: 3, age: 5 },
  }

  draw(edit frame, row, 8)
  expect frame.text().lines()[6..] == [" ground  cardamom", "         ☼2 ✓  +2"]
  expect contrast.hidden_text(frame) == []
}
