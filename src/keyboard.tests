// Types into the real main on a simulated terminal, where the time between two bytes matters.
import extra/tui
import server/scenarios { HostProcess, start_command }
import ./main

const esc = "\x1b"

// A terminal that's running garden 4.
type Window { program: HostProcess, pane: tui.Pane, bytes_shown: Size = 0 }

fn Window.new() -> Window {
  program = start_command("--garden 4", has_terminal: true)
  scenarios.wait(1s)
  Window { program, pane: tui.Pane.new(80, 24, 0) }
}

// Sends each key's bytes together, with a pause after each key, and returns the screen.
fn Window.press(edit self, keys: [Str], pause: Duration = 200ms) -> Text {
  for key in keys {
    @program.type_text(key)
    scenarios.wait(pause)
  }

  output = @program.terminal_output()
  _ = @pane.push(output.bytes[@bytes_shown..])
  @bytes_shown = output.size
  @pane.frame(0).text()
}

fn alt(key: Str) -> Text { esc + key }

test "Alt-e leaves the coconut held, but Esc and then e end the season" with scenarios {
  scenarios.run(main.main, autostart: false, () => {
    var window = Window.new()
    held = window.press(["1"])
    expect held.contains("Season 1 of 12") and held.contains("Enter puts it here")
    expect window.press([alt("e")]) == held

    bare = window.press([esc, "e"])
    expect bare.contains("Season 2 of 12") and not bare.contains("coconut*")
  })
}

// Alt with each ASCII key, Esc and the Ctrl keys among them, and with some longer ones. A terminal
// sends Alt and an arrow in either of two ways.
fn alt_keys() -> List<Text> {
  var keys = List.filled_by(128, code => alt("{Char(u8(code))}"))
  for arrow in ["A", "B", "C", "D"] { keys.extend([alt("{esc}[{arrow}"), "{esc}[1;3{arrow}"]) }
  keypad_enter = "{esc}OM"
  keys + [alt(keypad_enter), alt("é")]
}

// The keys that reach each kind of screen. Most plant the coconut first, so that there's a game to
// lose and a move to undo.
table Screen | keys: Str      | shows: Str {
  untouched  | ""             | "Pepper needs a tree."
  planted    | "1\r"          | "Moves ●●○"
  holding    | "1\r2"         | "Enter puts it here"
  looking    | "1\rff"        | "2 seasons ahead"
  refused    | "1\r1"         | "already planted"
  harvested  | "1\re"         | "You gathered"
  rules      | "1\r?"         | "How to play"
  almanac    | "1\r??"        | "Almanac"
  leaving    | "1\rq"         | "Leave this garden?"
  results    | "eeeeeeeeeeee" | "g new garden"
}

test "on every screen, any key with Alt is like a key that isn't used" with scenarios {
  set_time_limit(120s)
  screen = each(Screen.all)
  scenarios.run(main.main, autostart: false, () => {
    var window = Window.new(), twin = Window.new()
    expect window.press([screen.keys]).contains(screen.shows)
    expected = twin.press([screen.keys, "x"])
    for key in alt_keys() {
      expect (key, window.press([key]), window.program.exit_code()) == (key, expected, none)
    }

    // These bring out what the screen didn't show: the garden behind a dialog, and undo.
    for key in [esc, "u"] { expect window.press([key]) == twin.press([key]) }
  })
}
