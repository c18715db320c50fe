// Types into the real main on a simulated terminal, where the time between two bytes matters.
import extra/tui
import server/scenarios { HostProcess, start_command }
import ./main

// A terminal that's running garden 4.
type Window { program: HostProcess, pane: tui.Pane, bytes_shown: Size = 0 }

fn Window.new() -> Window {
  program = start_command("--garden 4", has_terminal: true)
  scenarios.wait(1s)
  Window { program, pane: tui.Pane.new(80, 24, 0) }
}

// Sends each key's bytes together, with a pause after each key, and returns the screen.
fn Window.press(edit self, keys: [Str], pause: Duration = 200ms) -> Text {
  for key in keys {
    @program.type_text(key)
    scenarios.wait(pause)
  }

  output = @program.terminal_output()
  _ = @pane.push(output.bytes[@bytes_shown..])
  @bytes_shown = output.size
  @pane.frame(0).text()
}

fn alt(key: Str) -> Text { esc + key }

test "Alt-e leaves the coconut held, but Esc and then e end the season" with scenarios {
  scenarios.run(main.main, autostart: false, () => {
    var window = Window.new()
    held = window.press(["1"])
    expect held.contains("Season 1 of 12") and held.contains("Enter puts it here")
    expect window.press([alt("e")]) == held

    bare = window.press([esc, "e"])
    expect bare.contains("Season 2 of 12") and not bare.contains("coconut*")
  })
}

// Alt with each ASCII key, Esc and the Ctrl keys among them, and with some longer ones. A terminal
// sends Alt and an arrow in either of two ways.
fn alt_keys() -> List<Text> {
  var keys = List.filled_by(128, code => alt("{Char(u8(code))}"))
  for arrow in ["A", "B", "C", "D"] { keys.extend([alt("{esc}[{arrow}"), "{esc}[1;3{arrow}"]) }
  keypad_enter = "{esc}OM"
  keys + [alt(keypad_enter), alt("é")]
}

// The keys that reach each kind of screen. Most plant the coconut first, so that there's a game to
// lose and a move to undo.
table Screen | keys: Str      | shows: Str {
  untouched  | ""             | "Pepper needs a tree."
  planted    | "1\r"          | "Moves ●●○"
  holding    | "1\r2"         | "Enter puts it here"
  looking    | "1\rff"        | "2 seasons ahead"
  refused    | "1\r1"         | "already planted"
  harvested  | "1\re"         | "You gathered"
  rules      | "1\r?"         | "How to play"
  almanac    | "1\r??"        | "Almanac"
  leaving    | "1\rq"         | "Leave this garden?"
  results    | "eeeeeeeeeeee" | "g new garden"
}

test "on every screen, any key with Alt is like a key that isn't used" with scenarios {
  set_time_limit(120s)
  screen = each(Screen.all)
  scenarios.run(main.main, autostart: false, () => {
    var window = Window.new(), twin = Window.new()
    expect window.press([screen.keys]).contains(screen.shows)
    expected = twin.press([screen.keys, "x"])
    for key in alt_keys() {
      expect (key, window.press([key]), window.program.exit_code()) == (key, expected, none)
    }

    // These bring out what the screen didn't show: the garden behind a dialog, and undo.
    for key in [esc, "u"] { expect window.press([key]) == twin.press([key]) }
  })
}

test "Alt-q doesn't quit a window that's too small" with scenarios {
  scenarios.run(main.main, autostart: false, () => {
    var window = Window.new()
    window.program.resize(60, 20)
    expect window.press([alt("q")]).contains("needs a window")
      and window.program.exit_code() is none
  })
}

test "Esc and e are Alt-e up to a twentieth of a second apart, and two keys after" with scenarios {
  (gap, shows) = each((40ms, "Enter puts it here"), (60ms, "Season 2 of 12"))
  scenarios.run(main.main, autostart: false, () => {
    var window = Window.new()
    _ = window.press(["1"])
    _ = window.press([esc], pause: gap)
    expect window.press(["e"]).contains(shows)
  })
}

test "Esc, the arrows and Ctrl-C still act, even right after an Alt key" with scenarios {
  scenarios.run(main.main, autostart: false, () => {
    var window = Window.new()
    bare = window.press([])
    expect window.press(["1", alt("e") + esc]) == bare
    expect window.press([alt("e") + "{esc}[B"]).contains("Room for a vine")
    window.program.type_text(alt("e") + "\x03")
    expect window.program.wait_for_exit(1s) == 130
  })
}

fn passed_on(typed: Str) -> Text { with_alt_escape_renamed(copy typed.bytes).utf8_lossy() }

test passed_on {
  "1\x1b"            => "1\x1b"
  "1\x1b\x1b"        => "1\x1bx"
  "\x1b\x1b\x1b\x1b" => "\x1bx"
  "\x1b\x1b[A"       => "\x1b\x1b[A"
  "\x1b\x1be"        => "\x1b\x1be"
}
