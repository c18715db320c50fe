// Types into the real main on a simulated terminal, where the time between two bytes matters.
import extra/tui
import server/scenarios { HostProcess, start_command }
import ./main

const esc = "\x1b"

// A terminal that's running garden 4.
type Window { program: HostProcess, pane: tui.Pane, bytes_shown: Size = 0 }

fn Window.new() -> Window {
  program = start_command("--garden 4", has_terminal: true)
  scenarios.wait(1s)
  Window { program, pane: tui.Pane.new(80, 24, 0) }
}

// Sends each key's bytes together, with a pause after each key, and returns the screen.
fn Window.press(edit self, keys: [Str], pause: Duration = 200ms) -> Text {
  for key in keys {
    @program.type_text(key)
    scenarios.wait(pause)
  }

  output = @program.terminal_output()
  _ = @pane.push(output.bytes[@bytes_shown..])
  @bytes_shown = output.size
  @pane.frame(0).text()
}

fn alt(key: Str) -> Text { esc + key }

test "Alt-e leaves the coconut held, but Esc and then e end the season" with scenarios {
  scenarios.run(main.main, autostart: false, () => {
    var window = Window.new()
    held = window.press(["1"])
    expect held.contains("Season 1 of 12") and held.contains("Enter puts it here")
    expect window.press([alt("e")]) == held

    bare = window.press([esc, "e"])
    expect bare.contains("Season 2 of 12") and not bare.contains("coconut*")
  })
}
