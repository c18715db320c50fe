// A terminal sends Alt-Esc as Esc twice. It's the one Alt key that term_ui reads as plain keys.
import screen_io { ScreenIo }

const esc = "\x1b"

// Stands between the terminal and term_ui, and passes Alt-Esc on as Alt-x. It isn't dropped, since
// like any unused key it has to clear the harvest line. The game uses no Alt key, so x stands for
// any letter that can't begin a longer sequence after Esc, as O can.
pub data AltEscape {}

pub AltEscape is ScreenIo {
  forward size, palette, is_full_screen, hold, release, draw, write, wait_for_resize, suspend

  fn read(self, max_bytes: Size) -> ScreenIo.read {
    match ScreenIo.read(max_bytes) {
      :bytes(typed) => :bytes(with_alt_escape_renamed(typed))
      other => other
    }
  }
}

// Only the end counts, since two Escs with more behind them may be part of another Alt key, such as
// Alt and an arrow.
fn with_alt_escape_renamed(take typed: List<u8>) -> List<u8> {
  if not typed.ends_with("{esc}{esc}") { return typed }
  while typed.ends_with(esc) { _ = typed.pop() }
  concat([typed, "{esc}x"])
}
