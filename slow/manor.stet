// Plays the built program, PROGRAM, to the far end of the Manor and presses keys until the family
// is home, which is when the best way is worked out. No key may wait a quarter of a second.
//
// It takes two and a half minutes, so the gate doesn't run it:
//
//     stet build && PROGRAM=tmp/main stet run slow/manor.stet
import /test/built_game { BuiltGame }

// This is `manor_dash` from src/routes.tests, which a script can't import.
const dash = """
  bm2 bl3 tl2 bs2 ws3 bs2 bl3 bl2 bl2 bl1 bs1 bm2 bl1 bl2 bl1 bl1 bl1 wl2 wl3 wl3 tl3 ws2 ws1
  ws0 ws1 wl2 tl1 tl2 wl1 tl0
  """

// Makes one stride on the way out, and sits.
fn make_stride(edit game: BuiltGame, word: Str, shift: Int) {
  gait = "wtb".find(word[0]) else panic("no such gait")
  length = "sml".find(word[1]) else panic("no such length")
  steering = if shift < 0 { "\x1b[A" } else { "\x1b[B".repeat(shift) }
  game.press("{gait + 1}\x1b[D\x1b[D{"\x1b[C".repeat(length)}{steering} ", ["●○○○"])
  game.press(" ", ["Space to go"])
  game.wait_for(["○○○○"])
}

fn main() {
  var game = BuiltGame.start()
  game.press("\x1b[A\r", ["Space to go"])

  var lane = 2
  for word in dash.words() {
    next_lane = word[2..].to_int() else panic("no such lane")
    make_stride(edit game, word, next_lane - lane)
    lane = next_lane
  }

  game.press("t", ["◄"])
  while not game.shows("Too late!") {
    game.press("1", ["[1 Walk]", "Too late!"])
    game.press("2", ["[2 Trot]", "Too late!"])
  }

  game.press("\r", ["Best way out from your turn: 120"])
  game.press("h", ["Best from here: 120"])
  game.press("s", ["Sniff: medium walk, one lane down"])
  game.press("p", ["Paused"])
  longest_wait = game.longest_wait
  game.quit_by("q")

  Console.print("The longest wait was {longest_wait}.")
  if longest_wait > 250ms { panic("a key was held up") }
}
