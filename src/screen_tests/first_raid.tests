// The first raid that README.md takes a newcomer through. Keep the two in step.
import ./player { Player }
import ./situations { at_the_door }

// The screen's column, counting from 1, where the map above the floor has this arrow.
fn Player.column_on_the_map(edit self, arrow: Char) -> Int? {
  at = try @line_with("┼").char_list().find(arrow)
  at + 1
}

test "with only Space and t, he trots to the toy train and comes home in his own prints" {
  var player = at_the_door()
  player.press(" ")
  player.wait_and_draw(10s)
  expect player.app.raid.edge == 8 * 8
  expect player.shows(["[2 Trot]", "● medium", "Prints 21 "])
  expect player.shows(["Only a bound clears the toy train.", "Space to go"])
  expect player.line_with("┼").count("┼") == 5 and player.column_on_the_map('►') == 35

  player.press("t")
  expect player.column_on_the_map('►') is none and player.column_on_the_map('◄') == 35
  expect player.shows(["Next stride: no new prints"])

  player.press(" ")
  player.wait_and_draw(15s)
  expect player.shows([
    "Nothing missing ☆☆☆",
    "LF 6, RF 5, LH 5, RH 5; 0 made on the way home",
    "Score   -21 ",
    "Best from your turn: -21 ",
    "You stepped back into 21 of your own prints.",
  ])
}
