// When q quits, and when it doesn't.
import /src/raid as raids
import ./player { Pause, Player }
import ./situations { Stage, after_a_late_turn, at_stage, at_the_door, practicing_one_trot }

type End = caught | home | practice_caught | practice_home

// Returns just as the raid or the practice ends.
fn just_after_the_end(end: End) -> Player {
  var player = match end {
    :caught | :home => at_the_door()
    :practice_caught => after_a_late_turn("tm2 tm2 tm2", 3200ms)
    :practice_home => practicing_one_trot()
  }

  match end {
    :caught => {
      player.run_nonstop("tm2 tm2 tm2")
      player.press(" ")
    }
    :home => {
      player.run_nonstop("tm2")
      player.press("t")
      player.run_nonstop("tm2")
    }
    :practice_caught => player.press("h ")
    :practice_home => player.run_nonstop("tm2")
  }

  while player.app.screen is :playing { player.app.advance() }
  _ = player.screen()
  player
}

test "in a window that's too small, q pauses a raid or a practice at no cost, and then quits" {
  var player = at_stage(each(Stage.raid, :practice))
  player.session.resize((80, 10))
  expect player.shows(["Make the window", "press q twice to quit"])
  before = player.app.current_raid().time_left
  player.press("q")
  expect not player.session.has_quit() and player.app.current_raid().time_left == before
  expect player.shows(["press q to quit"])
  player.press("q")
  expect player.session.has_quit()
}

test "q does nothing just after the end, and quits once a second has passed" {
  key = each("q", "Q")
  var player = just_after_the_end(each(End.all))
  player.wait_and_draw(300ms)
  picture = player.picture()
  player.press(key)
  expect not player.session.has_quit() and player.picture() == picture
  player.wait_and_draw(1200ms)
  expect player.shows(["Score "])
  player.press(key)
  expect player.session.has_quit()
}

test "m works just after the end, and so does q in the menu" {
  var player = just_after_the_end(each(End.all))
  player.press("mq")
  expect player.session.has_quit()
}

type Stir = wait(u8) | flip(Pause) | enter | go_or_sit | turn | practice | again | menu

// The model is a stopwatch that starts at each end. q is tried on a copy, at every step and tick.
test "one q quits just from the menu, a pause, or a count or report after its first second" (
  stirs: [Stir; 12],
  ticks_left: u8,
) {
  // He has turned, and is about to be caught, so that raids and practices both end soon.
  var player = at_the_door()
  player.run_nonstop("tm2")
  player.sit_until(raids.tick * (1 + ticks_left % 16))
  player.press("t")

  var since_the_end = 0s
  for stir in stirs {
    match stir {
      :wait(_) => {}
      :flip(pause) => player.flip(pause)
      :enter => player.press("\r")
      :go_or_sit => player.press(" ")
      :turn => player.press("t")
      :practice => player.press("h")
      :again => player.press("r")
      :menu => player.press("m")
    }

    for tick in 0..=(if stir is :wait(ticks) { Int(ticks % 32) } else { 0 }) {
      if tick > 0 {
        if player.app.screen is :counting(_) | :judged(_) { since_the_end += raids.tick }
        player.wait_and_draw(raids.tick)
      }

      if player.app.screen is :playing { since_the_end = 0s }
      var twin = copy player
      twin.press(if tick % 2 == 0 { "q" } else { "Q" })
      expect twin.session.has_quit() == match player.app.screen {
        :menu | :paused => true
        :playing => false
        :counting(_) | :judged(_) => since_the_end >= 1s
      }
    }
  }
}
