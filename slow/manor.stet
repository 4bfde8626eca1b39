// Plays the built program, PROGRAM, to the far end of the Manor and presses keys until the family
// is home, which is when the best way is worked out. No key may wait a quarter of a second.
//
// It takes two and a half minutes, so the gate doesn't run it:
//
//     stet build && PROGRAM=tmp/main stet run slow/manor.stet
import exec
import net
import settings
import tasks
import extra/tui

const dash = """
  bm2 bl3 tl2 bs2 ws3 bs2 bl3 bl2 bl2 bl1 bs1 bm2 bl1 bl2 bl1 bl1 bl1 wl2 wl3 wl3 tl3 ws2 ws1
  ws0 ws1 wl2 tl1 tl2 wl1 tl0
  """

type Game {
  terminal: net.ConnId,
  screen: tui.Pane = tui.Pane.new(80, 24, 0),
  longest: Duration = 0s,
}

fn Game.shows(self, text: Str) -> Bool { @screen.frame(0).text().contains(text) }

fn Game.wait_for(edit self, texts: [Str]) {
  while not texts.any(text => @shows(text)) {
    output = tasks.limit_waits(10s, () => @terminal.next()) catch _ { none }
    _ = @screen.push(output else panic("it didn't show {texts[0]}, but {@screen.frame(0).text()}"))
  }
}

// Presses the keys, and times how long the screen takes to show any of the texts.
fn Game.press(edit self, keys: Str, texts: [Str]) {
  start = Clock.monotonic()
  @terminal.add(keys.bytes)
  @wait_for(texts)
  @longest = max(@longest, Clock.monotonic() - start)
}

// Makes one stride on the way out, and sits.
fn Game.stride(edit self, word: Str, shift: Int) {
  gait = "wtb".find(word[0]) else panic("no such gait")
  length = "sml".find(word[1]) else panic("no such stride")
  steering = if shift < 0 { "\x1b[A" } else { "\x1b[B".repeat(shift) }
  @press("{gait + 1}\x1b[D\x1b[D{"\x1b[C".repeat(length)}{steering} ", ["●○○○"])
  @press(" ", ["Space to go"])
  @wait_for(["○○○○"])
}

fn main() {
  program = settings.program("PROGRAM") else panic("PROGRAM isn't set")
  options = exec.Start {
    input: :terminal,
    output: :terminal,
    rows: 24,
    columns: 80,
    input_permit: exec.any_input(),
  }

  :started(child) = exec.start(program, options) else panic("it didn't start")
  terminal = Exec.stream(child, :input) else panic("it has no terminal")
  var game = Game { terminal }
  game.wait_for(["Choose a house"])
  game.press("\x1b[A\r", ["Space to go"])

  var lane = 2
  for word in dash.words() {
    next_lane = word[2..].to_int() else panic("no such lane")
    game.stride(word, next_lane - lane)
    lane = next_lane
  }

  game.press("t", ["◄"])
  while not game.shows("Too late!") {
    game.press("1", ["[1 Walk]", "Too late!"])
    game.press("2", ["[2 Trot]", "Too late!"])
  }

  game.press("\r", ["Best way out from your turn: 120"])
  game.press("h", ["Best from here: 120"])
  game.press("s", ["Sniff: medium walk, one lane down"])
  game.press("p", ["Paused"])
  game.terminal.add("q".bytes)

  // Read to the end, since it can't end while the terminal's buffer is full.
  while tasks.limit_waits(10s, () => game.terminal.next()) is not none {}
  if not exec.wait_for_end(child) is :exited(0) { panic("it didn't end cleanly") }

  Console.print("The longest wait was {game.longest}.")
  if game.longest > 250ms { panic("a key was held up") }
}
