// Starts the built program, PROGRAM, on a terminal of its own, for the scripts that play it.
import exec
import net
import settings
import tasks
import extra/tui

const columns = 80
const rows = 24

// A program that writes nothing for this long has hung.
const patience = 10s

pub type BuiltGame {
  child: exec.Child,
  terminal: net.ConnId,
  // A terminal emulator, on which the program's output is played.
  screen: tui.Pane = tui.Pane.new(columns, rows, 0),
  // The longest that any `press` has had to wait.
  pub readonly longest_wait: Duration = 0s,
}

// Returns once the menu is shown.
pub fn BuiltGame.start() -> BuiltGame {
  program = settings.program("PROGRAM") else panic("PROGRAM isn't set")
  options = exec.Start {
    input: :terminal,
    output: :terminal,
    rows,
    columns,
    input_permit: exec.any_input(),
  }

  :started(child) = exec.start(program, options) else panic("it didn't start")
  terminal = Exec.stream(child, :input) else panic("it has no terminal")
  var game = BuiltGame { child, terminal }
  game.wait_for(["Choose a house"])
  game
}

pub fn BuiltGame.shows(self, text: Str) -> Bool { @screen.frame(0).text().contains(text) }

// Waits until the screen shows any of the texts.
pub fn BuiltGame.wait_for(edit self, texts: [Str]) {
  while not texts.any(text => @shows(text)) {
    output = tasks.limit_waits(patience, () => @terminal.next()) catch _ { none }
    _ = @screen.push(output else panic("it didn't show {texts[0]}, but {@screen.frame(0).text()}"))
  }
}

// Presses the keys, and waits until the screen shows any of the texts.
pub fn BuiltGame.press(edit self, keys: Str, texts: [Str]) {
  start = Clock.monotonic()
  @terminal.add(keys.bytes)
  @wait_for(texts)
  @longest_wait = max(@longest_wait, Clock.monotonic() - start)
}

// Presses the keys, which have to end the program cleanly.
pub fn BuiltGame.quit_by(take self, keys: Str) {
  @terminal.add(keys.bytes)

  // Read to the end, since it can't end while the terminal's buffer is full.
  while tasks.limit_waits(patience, () => @terminal.next()) is not none {}
  if not exec.wait_for_end(@child) is :exited(0) { panic("it didn't end cleanly") }
}
