// Reads the numbers off a screen of 80 by 24, as a player would. It keeps its own account of where
// things are, and takes nothing from the game but the types that name a plot and a layer.
import extra/tui { Color, Frame, Style }
import ../plants { PlotIndex }
import ../species { Layer }

// One spot of the grid, such as "areca*" over "☼9 ✓  +2".
pub data Cell { name: Text, light: Int, baskets: Int, has_cursor: Bool }

// One crop of the wish list, such as "pepper   ■■□·· 16+2/29".
pub data Hope { crop: Text, stored: Int, coming: Int, amount: Int }

pub data Reading { lines: List<Text> }

pub fn of(screen: Str) -> Reading { Reading { lines: screen.lines().map(line => "{line}") } }

// Returns the number that follows a piece of text on the screen.
pub fn number_after(screen: Str, lead: Str) -> Int {
  rest = screen.cut_text(lead).1 else panic("the screen doesn't show {lead}")
  rest[..rest.skip(0, ascii_set("0123456789"))].to_int() else panic("no number follows {lead}")
}

// A gain of nothing isn't shown.
fn gain_in(text: Str) -> Int {
  if text.has('+') { number_after(text, "+") } else { 0 }
}

// Returns the text in some columns of a line, without the spaces around it.
fn Reading.part(self, line: Int, from: Int, width: Int) -> Text {
  var text = ""
  for char in @lines[line].pad_end(80).char_list()[from..from + width] { text.push_char(char) }
  text.trim()
}

pub fn Reading.header(self) -> Str { @lines[0] }

// This is the game's name, or how far ahead the player is looking.
pub fn Reading.title(self) -> Text { @part(0, 0, 21) }

pub fn Reading.weather(self) -> Text { @part(1, 0, 9) }

table first_line_of(layer: Layer) -> Int {
  :tall   => 8
  :vine   => 10
  :middle => 12
  :ground => 14
}

// Returns the line and the column where a cell of the grid begins.
fn corner_of(plot: PlotIndex, layer: Layer) -> (Int, Int) { (first_line_of(layer), 9 + 10 * plot) }

pub fn Reading.cell(self, plot: PlotIndex, layer: Layer) -> Cell {
  (line, from) = corner_of(plot, layer)
  facts = @part(line + 1, from, 9)
  has_cursor = @part(line, from - 1, 1) == "█" and @part(line, from + 9, 1) == "█"
  Cell {
    name: @part(line, from, 9),
    light: number_after(facts, "☼"),
    baskets: gain_in(facts),
    has_cursor,
  }
}

// Returns a cell's second line, such as "☼9 ✓ +2".
pub fn Reading.facts(self, plot: PlotIndex, layer: Layer) -> Text {
  (line, from) = corner_of(plot, layer)
  @part(line + 1, from, 9).words().list().join(" ")
}

// Returns both lines of a cell, such as "areca* ☼9 ✓ +2".
pub fn Reading.spot_text(self, plot: PlotIndex, layer: Layer) -> Text {
  "{@cell(plot, layer).name} {@facts(plot, layer)}".trim()
}

// Returns the +N of each crop's cells, added up.
pub fn Reading.grid_baskets(self) -> Map<Text, Int> {
  var baskets = Map<Text, Int>()
  for plot in 0..7 {
    for layer in Layer.all {
      cell = @cell(plot, layer)
      baskets.get_or_insert(cell.name.trim_suffix("*"), 0) += cell.baskets
    }
  }

  baskets
}

// This is about the spot under the cursor, or else the harvest that was just gathered.
pub fn Reading.caption(self) -> Str { @lines[16].trim() }

pub fn Reading.tray(self) -> Str { @lines[17] }

pub fn Reading.status(self) -> Str { @lines[18].trim() }

pub fn Reading.wish_mark(self, wish: Int) -> Text { @part(19 + wish, 0, 7) }

pub fn Reading.wish_title(self, wish: Int) -> Text { @part(19 + wish, 7, 21) }

pub fn Reading.hope(self, wish: Int, need: Int) -> Hope {
  (line, from) = (19 + wish, 28 + 26 * need)
  numbers = " " + @part(line, from + 14, 12)
  Hope {
    crop: @part(line, from, 9),
    stored: number_after(numbers, " "),
    coming: gain_in(numbers),
    amount: number_after(numbers, "/"),
  }
}

// Returns the picture, the grid and the wish list.
pub fn Reading.garden_and_wishes(self) -> List<Text> { @lines[1..16] + @lines[19..23] }

fn style_at(frame: Frame, line: Int, column: Int) -> Style {
  var end = 0
  for run in frame.runs()[line] {
    end += run.text.char_count()
    if column < end { return run.style }
  }

  panic("the line ends before column {column}")
}

// Returns the red, green and blue of a cell's background, added up. Its two lines have to agree.
pub fn paleness(frame: Frame, plot: PlotIndex, layer: Layer) -> Int {
  (line, from) = corner_of(plot, layer)
  background = style_at(frame, line, from).background
  expect style_at(frame, line + 1, from).background == background
  :rgb(red, green, blue) = background else panic("a cell has a background of its own")
  Int(red) + Int(green) + Int(blue)
}

// Returns the style of the game's name, or of what stands in its place.
pub fn title_style(frame: Frame) -> Style { style_at(frame, 0, 1) }

// Returns the color of the four blocks beside a cell of the grid.
pub fn cursor_color(frame: Frame) -> Color {
  blocks = frame.runs()[8..16].flat_map(line => line.filter(run => run.text.contains("█")))
  expect blocks.size == 4 and blocks.all(block => block.style == blocks[0].style)
  blocks[0].style.color
}
