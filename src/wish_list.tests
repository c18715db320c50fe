import ./game { season_count }
import ./household { Dish, Wish }
import ./plants { plot_count }
import ./species { Species }
import ./testing/samples { baskets_of }

fn row_for(dish: Dish, amount: household.Amount, pantry: Baskets, preview: Baskets) -> Text {
  needs = [Need { crop: dish.first, amount }, Need { crop: dish.second, amount }]
  var frame = Frame.new((80, rows))
  draw(edit frame, [Wish { dish, needs }; rows], pantry, preview)
  frame.text().lines()[0]
}

// Returns what's drawn for chili in the list's last column.
fn drawn(stored: Size, coming: Size, amount: household.Amount) -> Text {
  row = row_for(:rasam, amount, baskets_of([(:chili, stored)]), baskets_of([(:chili, coming)]))
  row.cut_text("chili    ").1 else panic("chili isn't listed")
}

test drawn {
  0, 0, 12     => "····· 0/12"
  4, 4, 12     => "■□□·· 4+4/12"
  11, 0, 12    => "■■■■· 11/12"
  9, 2, 12     => "■■■□· 9+2/12"
  9, 3, 12     => "■■■□□ 9+3/12"
  12, 0, 12    => "■■■■■ 12/12"
  30, 5, 12    => "■■■■■ 30+5/12"
  385, 35, 420 => "■■■■□ 385+35/420"
}

// No harvest is larger than the greatest yield from every plot, in every season.
const greatest_yield = 5
const most_in_a_season = greatest_yield * plot_count
const most_in_a_game = most_in_a_season * season_count

fn is_bar(word: Str) -> Bool { word.char_list().all(cell => cell is '■' | '□' | '·') }

// Returns where each of the two crops has its name, its bar and its numbers.
fn crop_columns(row: Str) -> List<Int> {
  var starts = List<Int>()
  cells = " {row}".char_list()
  for at in 1..cells.size {
    if cells[at - 1] == ' ' and cells[at] != ' ' { starts.push(at) }
  }

  copy starts.last_items(6)
}

test "every dish's names and numbers are whole, apart and lined up, however large the harvest" {
  expect harvest.Yield.of(greatest_yield + 1) is none
  (stored, coming) = (each(0, 10, most_in_a_game), each(0, 1, most_in_a_season))
  amount: household.Amount = each(1, 10, 999)
  pantry = baskets_of(Species.all.map(kind => (kind, stored)))
  preview = baskets_of(Species.all.map(kind => (kind, coming)))
  numbers = if coming > 0 { "{stored}+{coming}/{amount}" } else { "{stored}/{amount}" }
  bare_row = row_for(:rasam, 1, Baskets.new(), Baskets.new())

  for dish in Dish.all {
    row = row_for(dish, amount, pantry, preview)
    mark = if stored >= amount { "✓" } else { dish.purpose.name }
    expect row.words().filter(word => not is_bar(word)).join(" ")
      == "{mark} {dish.title} {dish.first} {numbers} {dish.second} {numbers}"
    expect crop_columns(row) == crop_columns(bare_row)
  }
}
