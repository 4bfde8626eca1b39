// The menu, and the best score that it keeps for each house.
import /src/routes
import ./player { Player, down, up }
import ./situations { after_a_late_turn, after_a_short_raid, at_the_door }

// What the menu gives as the best score in the Cottage, if anything.
fn Player.best_in_menu(edit self) -> Int? { @number_after("par 55   best ") }

// From the menu and back to it, by the same strides out and home.
fn Player.raid_and_retrace(edit self, route: Str) {
  @press("\r")
  @run_nonstop(route)
  @press("t")
  @run_nonstop(routes.reversed(route))
  _ = @wait_for_report()
  @press("m")
}

test "the menu lists each house, Space starts a raid in the chosen one, and it stays chosen" {
  var player = Player {}
  expect player.line_with("The Cottage").contains("5 rooms   3:00   par 55")
  expect player.line_with("The Terrace").contains("5 rooms   2:30   par 65")
  expect player.line_with("The Manor").contains("7 rooms   2:30   par 90")

  player.press("{down} ")
  expect player.shows(["The Terrace", "Family home in 2:30"])
  expect player.shows(["LF ██████████ 52  RF █████████· 46  LH ███████··· 36  RH ████████·· 41"])
  player.press("pm")
  expect player.shows(["Choose a house", "► The Terrace"]) and player.screen().count("►") == 1
}

test "the menu chooses a house, and remembers the best raid on each" {
  var player = after_a_short_raid()
  player.press("m")
  expect player.screen().contains("par 55   best -3")

  // One trot leaves no prints, which is better.
  player.raid_and_retrace("tm2")
  player.raid_and_retrace("tm2 tm2")
  expect player.screen().contains("par 55   best 0") and player.screen().count("best") == 1

  player.press("{down}{down}{down}{up}\r")
  expect player.screen().contains("The Manor") and player.screen().contains("2:30")
}

test "a best score belongs to its own house, and a worse raid leaves it alone" {
  var player = Player {}
  player.press("{down}\r ")
  player.wait_and_draw(1s)
  player.press("t ")
  player.wait_and_draw(3s)
  expect player.screen().contains("Score    -3")
  player.press("r ")
  player.wait_and_draw(2s)
  player.press("t ")
  player.wait_and_draw(5s)
  expect player.screen().contains("Score    -7")
  player.press("m")
  expect player.screen().contains("par 65   best -3 ") and player.screen().count("best") == 1
}

test "a dog who is caught loses his snacks, and sets no best score" {
  var player = at_the_door()
  player.press(" ")
  for _ in 0..4000 { player.app.advance() }
  screen = player.screen()
  expect screen.contains("Too late!") and screen.contains("Caught in the act")
  player.press("m")
  expect not player.screen().contains("best")
}

test "a raid with no stride has its report, but sets no best score" {
  var player = at_the_door()
  player.press(each("t", " t"))
  expect player.wait_for_report().contains("All that way, and not so much as a biscuit.")
  player.press("m")
  expect player.shows(["Choose a house"]) and player.best_in_menu() is none
  player.raid_and_retrace("tm2 tm2 tm2")
  expect player.best_in_menu() == -6
  player.raid_and_retrace("tm2")
  expect player.best_in_menu() == 0
}

test "a practice that gets out sets no best score for a raid that was caught" {
  var player = after_a_late_turn(routes.cottage_dash, 25s)
  player.press("h")
  expect player.follow_his_nose(67) == "ts2 tl3 tl2 tl3 bl3 wl2 wl1 bl1 bl2 bl3 bl3 tl2 bl1 bl2 bm2"
  _ = player.wait_for_report()
  expect player.shows(["Score    67 ", "Your real raid scored -36."])
  player.press("m")
  expect not player.screen().contains("best")
}
