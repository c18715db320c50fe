import ./household { Dish, Wish }
import ./plants { Plant, Plot, plot_count }

// Returns this many baskets of chili, which a plant that's coping gives one at a time.
fn chilies(count: Size) -> Baskets {
  var row = [Plot {}; plot_count], baskets = Baskets.new()
  row[0].ground = Plant { kind: :chili, height: 2 }
  for _ in 0..count { baskets.add(harvest.from_row(row, 6)) }
  baskets
}

// Returns what's drawn for chili in the list's last column, where there's least room.
fn drawn(stored: Size, coming: Size, amount: household.Amount) -> Text {
  wish = Wish {
    dish: Dish.rasam,
    needs: [Need { crop: :pepper, amount }, Need { crop: :chili, amount }],
  }

  var frame = Frame.new((80, rows))
  draw(edit frame, [wish; rows], chilies(stored), chilies(coming))
  frame.text().lines()[0].cut_text("chili    ").1 else panic("chili isn't listed")
}

test drawn {
  0, 0, 12     => "······ 0/12"
  4, 4, 12     => "■■□□·· 4+4/12"
  11, 0, 12    => "■■■■■· 11/12"
  9, 2, 12     => "■■■■□· 9+2/12"
  9, 3, 12     => "■■■■□□ 9+3/12"
  12, 0, 12    => "■■■■■■ 12/12"
  30, 5, 12    => "■■■■■■ 30+5/12"
  385, 35, 420 => "■■■■■□ 385+35/420"
}
