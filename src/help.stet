// The two pages of help. Each fits in a dialog on a screen of 80 by 24.
import extra/term_ui as ui
import extra/tui { Style }
import ./plants { Shade }
import ./species { Species }
import ./words

const rules = """
  Grow what the household wishes for, in twelve seasons. Each brings three
  seedlings and three moves. Hold a plant over a plot to preview its move.

  MOVES    Plant, transplant, or swap by putting a lifted plant on another.
  LIGHT    The sun gives ☼9 in Yala and ☼8 in Maha. Each tree's crown takes
           light from the layers below it, in its own plot and the two beside
           it. A tall tree also shades a shorter one next door.
  GROWTH   ✓ It likes the light: it grows, and bears 2 baskets when it's ripe.
           ▲ ▼ One too bright or too dark: it grows, but bears half.
           ▲▲ ▼▼ Any further off: it neither grows nor bears.
  VINES    A vine needs a tall tree, and never climbs higher than that tree.
           In light that it likes, it bears one basket less than its height.
  ROOTS    A tree marked * can still be moved. After two seasons it's rooted,
           so think of the shade that it will cast when it's grown.
  HARVEST  e ends the season. Each +N is just what you'll gather then.
  SCORE    Each crop that's wished for earns up to 10 points, and each whole
           wish 5 more. Every garden can be played to 100.
           ♥ marks a seedling whose crop would end short with no more moves.
  AHEAD    f looks a season further, as if you put down what you hold and made
           no more moves. b looks one nearer, and Esc comes back.
  """

pub fn show_rules() { ui.text(rules) }

fn columns(cells: [Str]) -> Text {
  widths = [10, 8, 7, 10, 6, 7, 0]
  var line = ""
  for at, cell in cells { line.add(cell.pad_end(widths[at])) }
  line
}

fn entry(kind: Species) -> Text {
  shade = if kind.layer.holds_trees {
    words.crown(Shade { own: kind.shade, side: kind.side })
  } else {
    ""
  }

  remark = if kind.lifespan() is some(seasons) { "lasts {seasons} seasons" } else { "" }
  columns([
    kind.name,
    kind.layer.name,
    words.liking(kind),
    "{kind.ripe}",
    "{kind.top}",
    shade,
    remark,
  ])
}

pub fn show_almanac() {
  ui.label(columns(["Plant", "Layer", "Likes", "Bears at", "Top", "Shade"]), style: Style {
    bold: true,
  })

  for kind in Species.all {
    ui.label(entry(kind), style: Style {
      color: if kind.layer.holds_trees { :green } else { :usual },
    })
  }

  ui.label("A seedling starts at height 1, and grows by one a season.")
  ui.label("Shade is left·own plot·right.")
  ui.label("A tree casts half, rounded up, until it's tall enough to bear.")
}
