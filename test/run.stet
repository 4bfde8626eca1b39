// Types into the built program, and checks what it draws.
//
// Keep this to one very short raid and its practices. Test whole screens in src/screen_tests.
import ./built_game { BuiltGame }

fn main() {
  var game = BuiltGame.start()
  game.press("\r", ["[2 Trot]"])
  game.press("3", ["[3 Bound]"])

  // A few strides in and back, in real time.
  game.press(" ", ["2:59"])
  game.press("t", ["Space to go"])
  game.press(" ", ["Nothing missing"])

  // A practice of the same way home, with a step back.
  game.press("hs", ["Sniff: "])
  game.press(" ", ["Last stride!"])
  game.press("b", ["Space to go"])
  game.press(" ", ["Practice: Nothing missing"])
  game.wait_for(["No slips"])

  // Another, which leaves his trail and slips.
  game.press("h2\x1b[A ", ["█-"])
  game.wait_for([" cost you "])

  // That report may be less than a second old, so this quits from the menu.
  game.quit_by("mq")
}
