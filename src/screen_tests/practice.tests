// Starting a practice, its clock, its report, and where its keys work.
import /src/routes
import ./player { Player }
import ./situations { Stage, at_stage, at_the_door, practicing_the_dash }

const best_after_the_dash = "ws2 wl3 ws4 ts3 tm2 tl3 bm3 wl2 wl1 bl1 bl2 bl3 bl3 tl2 bl1 bl2 bm2"

test "h puts him back at the turn, where he can think for as long as he likes" {
  var player = practicing_the_dash()
  expect player.shows(["The Cottage   Practice", "Snacks 85   Prints 36   Family home in 2:40"])
  expect player.shows(["Best from here: 83 ", "s sniff  b back"])
  expect player.shows(["· 23  RF", "· 20  LH", "· 13  RH", "· 16", "Space to go"])
  raid = player.app.current_raid()
  expect raid.lane == 1 and raid.reused.is_empty() and raid.current_beat() is none

  picture = player.picture()
  player.fast_forward(5m)
  expect player.picture() == picture
}

test "the floor of a practice is just as it was at the turn, colors and all" {
  var real = at_the_door()
  real.run_nonstop(routes.cottage_dash)
  real.press("t")
  real.fast_forward(2s)

  // These are the map, the floor and the status line.
  var practice = practicing_the_dash()
  (top, practice_top) = (real.row_of("Family home"), practice.row_of("Family home"))
  expect practice.picture()[practice_top + 1..practice_top + 16]
    == real.picture()[top + 1..top + 16]
}

test "in practice, each stride takes its 1.6 seconds, and sitting between them takes none" {
  var player = practicing_the_dash()
  start = player.app.current_raid().time_left
  for count, word in ["ws2", "wl3", "ws4"] {
    player.run_nonstop(word)
    player.press(" ")
    player.fast_forward(1m)
    expect player.app.current_raid().time_left == start - 1600ms * (count + 1)
  }
}

test "in practice, a flash goes out after its beat, though the clock has stopped" {
  var player = practicing_the_dash()
  player.run_nonstop("ws2")
  player.press(" ")
  player.fast_forward(1950ms)
  expect player.app.current_raid().current_beat() is not none
  player.fast_forward(50ms)
  expect player.app.current_raid().current_beat() is none
}

test "a practice ends with the count and a report of its own, and sets no best score" {
  var player = practicing_the_dash()
  expect player.follow_his_nose(83) == best_after_the_dash
  player.fast_forward(1600ms)
  expect player.shows(["Practice", "prints so far"])
  _ = player.wait_for_report()
  expect player.shows([
    "Practice: The perfect crime ★★★",
    "Snacks  140 ",
    "Prints  -57 ",
    "Score    83 ",
  ])
  expect player.shows(["back into 19 of", "Your real raid scored 49.", "Best from your turn: 83"])
  player.press("m")
  expect player.shows(["par 55   best 49 "])
}

test "h starts a practice from any count or report, and starts it over from its pause" {
  var first = at_stage(:verdict)
  first.press("h")
  expect first.shows(["Practice", "Prints 3   Family home in 2:58", "Space to go"])

  var player = at_stage(each(Stage.count, :practice_pause, :practice_count, :practice_verdict))
  expect player.shows([" h practice"])
  player.press("h")
  expect player.picture() == first.picture()
}

test "r leaves a practice for a real raid" {
  var player = at_stage(each(Stage.practice_pause, :practice_count, :practice_verdict))
  expect player.shows([" r real raid"])
  player.press("r")
  var fresh = at_the_door()
  expect player.picture() == fresh.picture()
}

test "h does nothing in the menu, in a real raid or its pause, or while a practice is played" {
  var player = at_stage(each(Stage.verdict, :practice_pause))
  keys = each("m", "r t", "r tp", "h ")
  for key in keys.chars {
    player.press("{key}")
    player.fast_forward(500ms)
  }

  picture = player.picture()
  player.press("h")
  expect player.picture() == picture and not player.shows([" h "])
}

test "s, b and h change nothing on the way home in a real raid, or in its pause" {
  var player = at_the_door()
  player.run_nonstop("tm2 tm2 tm2")
  player.press("t")
  player.run_nonstop("tm2")
  player.fast_forward(1s)
  var twin = Player { app: player.app }
  pause = each("", "p")
  player.press("{pause}{each("s", "b", "h")}")
  _ = twin.screen()
  twin.press(pause)
  expect player.picture() == twin.picture()
  expect ["Best", "No way", "niff", " b back", "ractice"].all(text => not player.shows([text]))

  player.press(pause)
  twin.press(pause)
  expect player.picture() == twin.picture() and player.wait_for_report() == twin.wait_for_report()
}

test "s and b do nothing in a practice's pause, count or report" {
  var player = at_stage(each(Stage.practice_pause, :practice_count, :practice_verdict))
  var twin = Player { app: player.app }
  _ = twin.screen()
  player.press("bsp")
  twin.press("p")
  expect player.picture() == twin.picture()
}
