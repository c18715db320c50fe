import ./plants { Plot }

test "a vine is drawn as high as it has climbed, and fruit only where there's a harvest" {
  var row = [Plot {}; plot_count], frame = Frame.new((29, rows))
  row[0] = Plot {
    tall: Plant { kind: :coconut, height: 6 },
    vine: Plant { kind: :pepper, height: 3 },
    middle: Plant { kind: :coffee, height: 3 },
    ground: Plant { kind: :chili, height: 2 },
  }

  row[1] = Plot { tall: Plant { kind: :jak, height: 2 }, middle: Plant { kind: :banana } }
  draw(edit frame, row, 9)
  expect frame.text().lines() == [
    "         ▄▀▀▄█▄▀▀▄",
    "          ▄▀●█●▀▄",
    "             █",
    "             § ▄█▄",
    "             § ●█●    ▄█▄",
    "         YYY §  ┃      █  ♣",
    "         ▀▀▀▀▀▀▀▀▀▀▀▀▀▀▀▀▀▀▀▀",
  ]
}

test "no crown hangs down into the soil" {
  kind = each(Species.all)
  expect art_of(kind).crown.size <= kind.ripe
}
