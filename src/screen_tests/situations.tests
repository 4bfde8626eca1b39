// The situations that tests in more than one file start from.
import /src/app { App }
import /src/house { House }
import /src/raid { Raid }
import /src/routes
import /src/test_houses { one_room }
import /src/trail { Mud }
import ./player { Player, up }

// A real raid that's about to begin, in the Cottage.
pub fn at_the_door() -> Player {
  var player = Player {}
  player.press("\r")
  player
}

// The same, in a house that needn't be on the menu.
pub fn at_the_door_of(house: House) -> Player {
  Player { app: App { screen: :playing, raid: Raid.new(house) } }
}

// Two trots cover this room, and take snacks worth 20. One paw lands on the rug, and the right hind
// is clean after its first step.
pub fn in_the_pantry(par: Size = 10) -> Player {
  bare = "................\n"
  plan = bare.repeat(4) + "#...............\n" + "..b..b.....c....\n" + bare.repeat(5)
  mud = Mud { left_front: 20, right_front: 10, left_hind: 5, right_hind: 1 }
  var player = at_the_door_of(one_room(plan, mud, 10s, par))
  player.press(" ")
  player.wait_and_draw(2s)
  player.press(" ")
  player.wait_and_draw(1s)
  player
}

// Two trots into the mudroom, and the same two back. Five of the eight steps out land on rugs.
pub fn after_a_short_raid() -> Player {
  var player = at_the_door()
  player.press(" ")
  player.wait_and_draw(2s)
  player.press("t ")
  player.wait_and_draw(3700ms)
  player
}

pub const dash_reversed = routes.reversed(routes.cottage_dash)

// He dashes into the Cottage's kitchen, sits for 20 seconds, and retraces his strides.
pub fn after_the_dash() -> Player {
  var player = at_the_door()
  player.run_nonstop(routes.cottage_dash)
  player.press("t")
  player.fast_forward(21200ms)
  player.run_nonstop(dash_reversed)
  _ = player.wait_for_report()
  player
}

// He sits at the end of a route in the Cottage, turns with this much time left, and is caught.
pub fn after_a_late_turn(route: Str, time_left: Duration) -> Player {
  var player = at_the_door()
  player.run_nonstop(route)
  player.sit_until(time_left)
  player.press("t")
  _ = player.wait_for_report()
  player
}

// One trot out and the same one back, and then a practice.
pub fn practicing_one_trot() -> Player {
  var player = at_the_door()
  player.run_nonstop("tm2")
  player.press("t")
  player.run_nonstop("tm2")
  _ = player.wait_for_report()
  player.press("h")
  player
}

pub fn practicing_the_dash() -> Player {
  var player = after_the_dash()
  player.press("h")
  player
}

pub fn practicing_the_manor() -> Player {
  var player = Player {}
  player.press("{up}\r")
  player.run_nonstop(routes.manor_dash)
  player.press("t")
  expect player.wait_for_report().contains("Best way out from your turn: 120 ")
  player.press("h")
  player
}

// Each screen, in a real raid and in a practice.
pub type Stage =
  | menu
  | raid
  | pause
  | count
  | verdict
  | practice
  | practice_pause
  | practice_count
  | practice_verdict

pub fn at_stage(stage: Stage) -> Player {
  if stage is :menu { return Player {} }
  if stage is :practice | :practice_pause | :practice_count | :practice_verdict {
    var player = after_a_short_raid()
    player.press("h ")
    player.fast_forward(if stage is :practice | :practice_pause { 2s } else { 3250ms })
    _ = player.screen()
    if stage is :practice_pause { player.press("p") }
    if stage is :practice_verdict { player.press("\r") }
    return player
  }

  var player = if stage is :count | :verdict { after_a_short_raid() } else { at_the_door() }
  if stage is :raid | :pause {
    player.press(" ")
    player.wait_and_draw(1s)
  }

  if stage is :pause { player.press("p") }
  if stage is :verdict { player.press("\r") }
  player
}
