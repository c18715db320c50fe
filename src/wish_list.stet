// The household's wishes, one to a row, with how far each crop has come.
import extra/tui { Frame, Style }
import ./harvest { Baskets }
import ./household { Need, Wishes }

pub const rows = household.wish_count

// A row has a mark, the dish's title and its two crops. The mark and the title each have room for
// the longest that there is, and a space.
const mark_column = 1
const title_column = mark_column + "share ".size
const needs_column = title_column + "Betel for the elders ".size

const name_width = 9
const bar_width = 5

// Seven plots bear at most 35 baskets of a crop in a season, so no numbers are wider than these.
const numbers_width = " 420+35/999".size

// This ends with the space before the next crop's name.
const need_width = name_width + bar_width + numbers_width + 1

fn filled_cells(baskets: Size, need: Need) -> Int {
  bar_width * min(baskets, need.amount) / need.amount
}

// The bar is solid for what's in the pantry, and hollow for what this season will add.
fn draw_need(
  edit frame: Frame,
  column: Int,
  row: Int,
  need: Need,
  pantry: Baskets,
  preview: Baskets,
) {
  stored = pantry.of(need.crop)
  coming = preview.of(need.crop)
  solid = filled_cells(stored, need)
  hollow = filled_cells(stored + coming, need) - solid
  text = Style { color: if need.is_met(pantry) { :green } else { :usual } }

  frame.put(column, row, need.crop.name.pad_end(name_width), text)
  frame.append("■".repeat(solid), Style { color: :green })
  frame.append("□".repeat(hollow), Style { color: :yellow })
  frame.append("·".repeat(bar_width - solid - hollow), Style { dim: true })
  frame.append(" {stored}", text)
  if coming > 0 {
    frame.append("+{coming}", Style { color: :yellow, bold: true })
  }

  frame.append("/{need.amount}", text)
}

pub fn draw(edit frame: Frame, wishes: Wishes, pantry: Baskets, preview: Baskets) {
  for row, wish in wishes {
    is_met = wish.is_met(pantry)
    if is_met {
      frame.put(mark_column, row, "✓", Style { color: :green, bold: true })
    } else {
      frame.put(mark_column, row, wish.dish.purpose.name, Style { dim: true })
    }

    title_style = Style { color: if is_met { :green } else { :usual } }
    frame.put(title_column, row, wish.dish.title, title_style)
    for at, need in wish.needs {
      draw_need(edit frame, needs_column + need_width * at, row, need, pantry, preview)
    }
  }
}
