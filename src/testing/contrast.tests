// Finds text that a terminal with only 16 colors would paint in the color of its own background.
// A program gets those 16 if TERM is xterm, screen or linux.
import extra/tui { Color, Frame, Style }

// Returns the style that such a terminal is sent in place of this one.
fn as_sent(style: Style) -> Style {
  sent = tui.format_runs([tui.Run { text: "x", style }], :ansi16)
  codes = sent.strip_prefix("\x1b[") else return Style {}
  Style {}.after_codes(codes.cut('m').0)
}

// 8 to 15 are the bright forms of 0 to 7. The usual color is whatever the player has chosen.
fn number_of(color: Color) -> Int? {
  match color {
    :usual => none
    :black => 0
    :red => 1
    :green => 2
    :yellow => 3
    :blue => 4
    :magenta => 5
    :cyan => 6
    :white => 7
    :numbered(number) => Int(number)
    :rgb(_, _, _) => panic("only 16 colors are sent")
  }
}

// Many terminals paint bold text in the bright form of its color, and some have no bright
// backgrounds.
fn can_vanish(style: Style) -> Bool {
  sent = as_sent(style)
  (some(ink), some(paper)) = (number_of(sent.color), number_of(sent.background)) else return false
  inks = [ink, if sent.bold { ink % 8 + 8 } else { ink }]
  inks.has(paper) or inks.has(paper % 8)
}

pub fn hidden_text(frame: Frame) -> List<Text> {
  var hidden = List<Text>()
  for line in frame.runs() {
    for run in line {
      if not run.text.is_blank() and can_vanish(run.style) { hidden.push(run.text.trim()) }
    }
  }

  hidden
}
