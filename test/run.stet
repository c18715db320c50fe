// Types into the built program, PROGRAM, on a terminal of its own, and checks what it draws.
//
// It plays a random garden and a numbered one to their ends. Whole screens are tested with a
// ui.Session, in src/view.tests and src/screen_tests/.
import exec
import net
import settings
import tasks
import extra/tui

// Plays the program's output on `screen`, which is a terminal emulator, until that shows `text`.
fn wait_for(terminal: net.Conn, edit screen: tui.Pane, text: Str) {
  while not screen.frame(0).text().contains(text) {
    output = tasks.limit_waits(10s, () => terminal.next()) catch _ { none }
    _ = screen.push(output else panic("it didn't show {text}, but {screen.frame(0).text()}"))
  }
}

// Plays a short game, whose first screen has to show each of `opening`.
fn play(program: exec.Command, opening: [Str]) {
  options = exec.Start {
    input: :terminal,
    output: :terminal,
    rows: 24,
    columns: 80,
    input_permit: exec.any_input(),
  }

  :started(child) = exec.start(program, options) else panic("it didn't start")
  terminal = Exec.stream(child, :input) else panic("it has no terminal")
  var screen = tui.Pane.new(80, 24, 0)
  wait_for(terminal, edit screen, "Season 1 of 12")
  for text in opening { wait_for(terminal, edit screen, text) }

  // Every garden begins with a tall tree and a pepper vine.
  terminal.add("1\r2\r".bytes)
  wait_for(terminal, edit screen, "2 planted")

  // A look goes as far as the last season, and Esc comes back.
  terminal.add("f".repeat(12).bytes)
  wait_for(terminal, edit screen, "11 seasons ahead")
  wait_for(terminal, edit screen, "With no more moves, you'd score")
  terminal.add("\x1b".bytes)
  wait_for(terminal, edit screen, "Pepper Needs a Tree")

  // Alt-q opens no dialog, which would take the keys that follow.
  terminal.add("\x1bq".bytes)

  // The harvest shows along with the next season, until the next key.
  terminal.add("e".bytes)
  wait_for(terminal, edit screen, "You gathered nothing.")
  wait_for(terminal, edit screen, "Next season is Yala")
  terminal.add("x".bytes)
  wait_for(terminal, edit screen, "pepper likes")
  terminal.add("e".repeat(11).bytes)
  wait_for(terminal, edit screen, "Twelve seasons have passed")
  terminal.add("q".bytes)

  // Read to the end, since it can't end while the terminal's buffer is full.
  while tasks.limit_waits(10s, () => terminal.next()) is not none {}
  if not exec.wait_for_end(child) is :exited(0) { panic("it didn't end cleanly") }
}

fn main() {
  program = settings.path("PROGRAM") else panic("PROGRAM isn't set")
  play("{program}", [])

  // The built program deals the same garden 4 as src/puzzle.tests has.
  play("{program} --garden 4", [
    "1 coconut♥ ☼8-9    2 pepper♥ ☼4-6    3 cardamom♥ ☼1-3",
    "pepper   ····· 0/72       chili    ····· 0/10",
    "coconut  ····· 0/36       gotukola ····· 0/36",
    "cacao    ····· 0/8        cardamom ····· 0/19",
    "coffee   ····· 0/10       vanilla  ····· 0/9",
  ])
}
