// The colors of the light, the cursor and the title, and what can be seen with only 16.
import extra/tui { Style }
import ../board
import ../picture
import ../plants { Plant, Plot, plot_count }
import ../species { Layer, Species }
import ../testing/contrast
import ../testing/player { Player, height, keys_to_reach, width }
import ../testing/reading

test "the ground that a coconut shades is darker than the rest" {
  var player = Player.new(garden: 4)
  player.plant(:coconut, 3)
  frame = player.frame_after("")
  (shaded, open) = (each(2, 3, 4), each(0, 1, 5, 6))
  seen = reading.of(frame.text())
  expect seen.cell(shaded, :ground).light == 8 and seen.cell(open, :ground).light == 9
  expect reading.paleness(frame, shaded, :ground) < reading.paleness(frame, open, :ground)
}

test "of any two cells, the one with more light is paler" {
  // This has every light from 0 to 9, both in empty cells and behind plants.
  var row = [Plot {}; plot_count], cells = Set<(Int, Int)>()
  row[1] = Plot { tall: Plant { kind: :jak, height: 5 }, ground: Plant { kind: :cardamom } }
  row[2] = Plot { vine: Plant { kind: :pepper }, middle: Plant { kind: :cacao, height: 3 } }
  for sun in 0..=9 {
    var grid = tui.Frame.new((width, board.rows)), frame = tui.Frame.new((width, height))
    board.draw(edit grid, row, sun)
    frame.put_frame(0, 1 + picture.rows, grid)
    seen = reading.of(frame.text())
    for plot in 0..plot_count {
      for layer in Layer.all {
        cells.add((seen.cell(plot, layer).light, reading.paleness(frame, plot, layer)))
      }
    }
  }

  // Each light has just one shade.
  by_light = cells.keys().sorted()
  expect by_light.map(cell => cell.0) == List.filled_by(10, level => level)
  for level in 1..=9 { expect by_light[level - 1].1 < by_light[level].1 }
}

test "the cursor is green for a coconut, red for pepper with no tree, and else cyan" {
  var player = Player.new(garden: 4)
  expect reading.cursor_color(player.frame_after("1")) == :green
  expect reading.cursor_color(player.frame_after("2")) == :red
  expect reading.cursor_color(player.frame_after("\x1b")) == :cyan
}

test "in each plot, the cursor is green just when Enter would put the plant down" {
  var player = Player.with_many_crops(season: 6), colors = List<tui.Color>()

  // These take each seedling, and lift the gotukola of plot 2 and the pepper of plot 0.
  for pick_up in ["1", "2", "3", "jjj{keys_to_reach(2)} ", "jjjkk{keys_to_reach(0)} "] {
    for plot in 0..plot_count {
      color = reading.cursor_color(player.frame_after(pick_up + keys_to_reach(plot)))
      _ = player.press("\r")
      expect color == if player.state.hand is :empty { tui.Color.green } else { :red }
      colors.push_unique(color)
      _ = player.press("u")
    }
  }

  expect colors.size == 2
}

test "a look's title stands out from the game's name" {
  var player = Player.new()
  (name, look) = (player.frame_after(""), player.frame_after("f"))
  expect reading.title_style(name) == Style { color: :green, bold: true }
  expect reading.title_style(look) == Style { color: :magenta, bold: true, reverse: true }
}

test "every plant can be seen with 16 colors, at any height and in any light" {
  (kind, sun) = (each(Species.all), each(0..=9))
  var row = [Plot {}; plot_count], frame = tui.Frame.new((width, height))
  for grown in 1..=kind.top { row[grown].set(kind.layer, Plant { kind, height: grown }) }

  picture.draw(edit frame, row, sun)
  expect contrast.hidden_text(frame) == []
  board.draw(edit frame, row, sun)
  expect contrast.hidden_text(frame) == []
}
