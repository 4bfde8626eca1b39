// The family's count, and its report.
import /src/routes
import ./player { Player, left, right }
import ./situations { after_a_short_raid, at_the_door, in_the_pantry }

// He fetches the Cottage's first biscuit and retraces his strides. The family has yet to count.
fn home_with_a_biscuit() -> Player {
  way_in = "ws1 bm1 bl1 bl1 bl1 bl1 bl2 bm3 bl4 wl3 wl2 tl2"
  var player = at_the_door()
  player.run_and_sit("{way_in} turn {routes.reversed(way_in)}")
  player
}

test "the family counts the prints, and then gives its verdict" {
  var player = after_a_short_raid()
  expect player.screen().contains("0 prints so far")
  player.wait_and_draw(1s)
  screen = player.screen()
  expect screen.contains("Out with 2:55 to spare")
  expect screen.contains("Nothing missing ☆☆☆") and screen.contains("Score    -3")
  expect screen.contains("LF 1, RF 1, LH 1, RH 0; 0 made on the way home")
}

test "the family counts each print as it gets to it" {
  var player = in_the_pantry()
  while player.app.screen is :playing { player.app.advance() }

  var counts = List<Int>()
  while player.app.screen is :counting(_) {
    screen = player.screen()
    counts.push(
      [0, 1, 2, 3, 4, 5, 6].find_where(n => screen.contains(" {n} print")) else panic("no count")
    )
    player.app.advance()
  }

  // They take two tiles at a time, and the prints are in columns 2, 5, 6, 9, 10 and 13.
  expect counts == [0, 1, 1, 3, 3, 5, 5]
}

test "the count waits while the window is too small, and then goes on from where it was" {
  var player = home_with_a_biscuit()
  player.wait_and_draw(each(0s, 1s))
  picture = player.picture()
  player.session.resize((60, 20))
  expect player.screen().words().list().join(" ")
    == "Make the window at least 80 by 24 to play, or press q to quit."

  player.wait_and_draw(5s)
  player.session.resize((80, 24))
  expect player.picture() == picture and player.shows(["Who did THIS?"])
  player.wait_and_draw(5s)
  expect player.shows(["Bath time"])
}

test "a snack that wasn't worth its prints means a bath, and a raid's keys do nothing there" {
  var player = home_with_a_biscuit()
  _ = player.wait_for_report()
  expect player.shows([
    "Bath time ☆☆☆",
    "The trail leads straight to you, and the snacks weren't worth it.",
    "Snacks    5  biscuit ×1 ",
    "Prints  -40 ",
    "Score   -35 ",
  ])

  picture = player.picture()
  player.session.send_event(:key(:escape, :plain))
  expect player.picture() == picture
  for key in ["p", " ", "t", "1"] {
    player.press(key)
    player.wait_and_draw(100ms)
    expect player.picture() == picture
  }

  player.press("m")
  expect player.line_with("The Cottage").contains("best -35 ☆☆☆")
}

test "the report weighs the snacks against the prints, and gives the stars for that house's par" {
  (par, title) = each(
    (13, "The perfect crime ★★★"),
    (14, "They blame the cat ★★☆"),
    (27, "They blame the cat ★★☆"),
    (28, "Under suspicion ★☆☆"),
  )
  var player = in_the_pantry(par)
  expect player.screen().contains("Snacks 20   Prints 6")
  player.press("t ")
  player.wait_and_draw(4s)
  screen = player.screen()
  expect screen.contains(title)
  expect screen.contains("Snacks   20  biscuit ×2, cheese ×1 ")
  expect screen.contains("Prints   -7  LF 2, RF 2, LH 2, RH 1; 1 made on the way home")
  expect screen.contains("Score    13  par is {par}")
  expect screen.contains("You stepped back into 5 of your own prints.")
}

test "the report of a dog who is caught with snacks counts only his prints" {
  var player = in_the_pantry()
  player.wait_and_draw(8s)
  screen = player.screen()
  expect screen.contains("Caught in the act ☆☆☆")
  expect screen.contains("Snacks    0  biscuit ×2, cheese ×1 ")
  expect screen.contains("Prints   -6 ") and screen.contains("Score    -6 ")
}

test "a dog who is out on the grass keeps his snacks, though his stride isn't over" {
  var player = in_the_pantry()
  player.wait_and_draw(player.app.raid.time_left - 3100ms)

  // The second long bound starts four tiles from the door, and the time runs out as it lands.
  player.press("t3{left} ")
  player.wait_and_draw(3050ms)
  expect player.screen().contains("Out through the back door!")
  player.wait_and_draw(1s)
  expect player.screen().contains("Out with 0:00 to spare")
  expect player.screen().contains("Snacks   20 ")
}

test "the trail can be looked along, from the garden to the far wall" {
  var player = after_a_short_raid()
  player.press("\r{right.repeat(40)}")
  expect player.screen().contains("roast 30") and player.screen().contains("sausage 15")
  player.press(left.repeat(40))
  expect player.screen().contains("Mudroom")
}
