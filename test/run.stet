// Types into the built program, PROGRAM, on a terminal of its own, and checks what it draws.
//
// Keep this to one very short raid and its practices. Test whole screens with a ui.Session.
import exec
import net
import settings
import tasks
import extra/tui

// Plays the program's output on `screen`, which is a terminal emulator, until that shows `text`.
fn wait_for(terminal: net.Conn, edit screen: tui.Pane, text: Str) {
  while not screen.frame(0).text().contains(text) {
    output = tasks.limit_waits(10s, () => terminal.next()) catch _ { none }
    _ = screen.push(output else panic("it didn't show {text}, but {screen.frame(0).text()}"))
  }
}

fn main() {
  program = settings.program("PROGRAM") else panic("PROGRAM isn't set")
  options = exec.Start {
    input: :terminal,
    output: :terminal,
    rows: 24,
    columns: 80,
    input_permit: exec.any_input(),
  }

  :started(child) = exec.start(program, options) else panic("it didn't start")
  terminal = Exec.stream(child, :input) else panic("it has no terminal")
  var screen = tui.Pane.new(80, 24, 0)
  wait_for(terminal, edit screen, "Choose a house")
  terminal.add("\r".bytes)
  wait_for(terminal, edit screen, "[2 Trot]")
  terminal.add("3".bytes)
  wait_for(terminal, edit screen, "[3 Bound]")

  // A few steps in and back, in real time.
  terminal.add(" ".bytes)
  wait_for(terminal, edit screen, "2:59")
  terminal.add("t".bytes)
  wait_for(terminal, edit screen, "Space to go")
  terminal.add(" ".bytes)
  wait_for(terminal, edit screen, "Nothing missing")

  // A practice of the same way home, with a step back.
  terminal.add("hs".bytes)
  wait_for(terminal, edit screen, "Sniff: ")
  terminal.add(" ".bytes)
  wait_for(terminal, edit screen, "Last stride!")
  terminal.add("b".bytes)
  wait_for(terminal, edit screen, "Space to go")
  terminal.add(" ".bytes)
  wait_for(terminal, edit screen, "Practice: Nothing missing")
  wait_for(terminal, edit screen, "No slips")

  // Another, which leaves his trail and slips.
  terminal.add("h2\x1b[A ".bytes)
  wait_for(terminal, edit screen, "█-")
  wait_for(terminal, edit screen, " cost you ")

  // That report may be less than a second old, so this quits from the menu.
  terminal.add("mq".bytes)

  // Read to the end, since it can't end while the terminal's buffer is full.
  while tasks.limit_waits(10s, () => terminal.next()) is not none {}
  if not exec.wait_for_end(child) is :exited(0) { panic("it didn't end cleanly") }
}
