// The keys of a raid, and capitals.
import extra/term_ui as ui
import /src/routes
import ./player { Player, down, left, right, up }
import ./situations { Stage, after_a_short_raid, at_stage, at_the_door }

// The lane that the markers are in, once these keys have been pressed.
fn Player.lane_after(edit self, keys: Str) -> Int {
  @press(keys)
  @app.current_raid().next_stride().lane
}

test "the keys choose the gait, the stride and the lane" {
  var player = at_the_door()
  player.press("1{right}{up}")
  stride = player.app.raid.next_stride()
  expect stride.pace.gait == :walk and stride.pace.length == :long and stride.lane == 1

  player.press("2{left}{left}{down}{down}")
  changed = player.app.raid.next_stride()
  expect changed.pace.gait == :trot and changed.pace.length == :short and changed.lane == 3
  player.press("3")
  expect player.app.raid.next_stride().pace.gait == :bound
}

test "the arrow that points ahead lengthens the stride, on the way home too" {
  var player = at_the_door()
  player.press(" ")
  player.wait_and_draw(1s)
  player.press("t{left}")
  expect player.app.raid.pace.length == :long
  player.press("{right}{right}")
  expect player.app.raid.pace.length == :short
}

test "he sits as he turns, and a second t does nothing" {
  var player = at_the_door()
  player.press(" ")
  player.wait_and_draw(2s)
  player.press("t")
  expect not player.app.raid.is_running
  player.press("{up} t")
  expect player.app.raid.is_running and player.app.raid.next_stride().lane == 1
}

test "after a swerve, one press of the opposite key changes lane, whether he sits or runs on" {
  is_sitting = each(true, false)
  var player = at_the_door()
  if is_sitting { player.run_and_sit("wl1") } else { player.run_nonstop("wl1") }
  expect player.lane_after(up) == 1
  expect player.lane_after(down) == 2

  if is_sitting { player.press(" ") }
  player.fast_forward(1200ms)
  expect player.app.raid.under_way.map(under_way => routes.word_for(under_way.stride)) == "wl2"
}

test "one press leaves a swerve by the bottom lane too, on the way home and in practice" {
  var player = at_the_door()
  player.run_nonstop("tm2 tm3 tm3")
  player.press("t")
  player.fast_forward(2s)
  if each(false, true) {
    _ = player.wait_for_report()
    player.press("h")
  }

  expect player.lane_after(down.repeat(3)) == 3
  expect player.lane_after(up) == 2
}

test "until the opposite key is pressed, he takes the outer lane with a stride that fits there" {
  var player = at_the_door()
  player.run_and_sit("wl1 wl1")
  expect player.lane_after("2{up}") == 1
  expect player.lane_after(left) == 0
  expect player.lane_after(down) == 1
}

test "r starts again with a clean floor" {
  var player = after_a_short_raid()
  player.press("r")
  expect player.screen().contains("Prints 0   Family home in 3:00")
}

test "with Caps Lock on, he turns, the game pauses and carries on, and a second Q quits" {
  var player = at_the_door()
  player.press(" ")
  player.wait_and_draw(1s)
  player.press("T")
  expect player.app.raid.heading == :home
  player.press("P")
  expect player.screen().contains("Paused")
  player.press("P")
  expect player.screen().contains("Mudroom")
  player.press("Q")
  expect player.screen().contains("Paused") and not player.session.has_quit()
  player.press("Q")
  expect player.session.has_quit()
}

test "from the pause or the verdict, R tries again and M goes to the menu" {
  (key, shown) = each(("R", "Prints 0   Family home in 3:00"), ("M", "Choose a house"))
  var player = at_stage(each(Stage.pause, :verdict))
  player.press(key)
  expect player.screen().contains(shown)
}

test "a capital does what its small letter does, on every screen and in a window that's too small" {
  (stage, size) = (each(Stage.all), each((80, 24), (40, 10)))
  app = at_stage(stage).app
  for letter in "abcdefghijklmnopqrstuvwxyz".chars {
    outcomes = ["{letter}", "{letter}".upper_ascii()].map(key => {
      var player = Player { app, session: ui.Session.new(size) }
      _ = player.screen()
      player.press(key)
      player.wait_and_draw(100ms)
      (key.lower_ascii(), player.screen(), player.session.has_quit())
    })

    expect outcomes[0] == outcomes[1]
  }
}
