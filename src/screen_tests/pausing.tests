// Pausing, by a key or by a window that's too small, and what it costs on the clock.
import ./player { Pause, Player }
import ./situations { at_stage, at_the_door, practicing_one_trot }

// Flips evenly for ten seconds, and returns how much the clock lost.
fn Player.hold(edit self, pause: Pause, per_second: Int) -> Duration {
  before = @app.current_raid().time_left
  for _ in 0..10 * per_second {
    @flip(pause)
    @wait_and_draw(1s / per_second)
  }

  before - @app.current_raid().time_left
}

test "a pause stops the clock and hides the floor" {
  var player = at_the_door()
  player.press(" ")
  player.wait_and_draw(1s)
  player.press(each("p", "q"))
  before = player.app.raid.time_left
  player.wait_and_draw(5s)
  expect player.app.raid.time_left == before and not player.session.has_quit()
  expect not player.screen().contains("Mudroom")
  player.press("p")
  player.wait_and_draw(1s)
  expect player.app.raid.time_left == before - 1s
}

test "a real raid's pause explains its own keys" {
  var player = at_stage(:pause)
  expect player.line_with("Paused").trim() == "Paused"
  expect player.shows([
    "Space  Go, or sit and think while the clock runs.",
    " t      Turn for home.",
  ])
  expect not player.shows(["Sniff"]) and not player.shows(["Step back"])
}

test "a practice's pause explains its own keys" {
  var player = at_stage(:practice_pause)
  expect player.line_with("Paused").trim() == "Practice: Paused"
  expect player.shows(["Space  Go, or sit and think. The clock only runs during strides."])
  expect player.shows([" s      Sniff out", " b      Step back"])
  expect not player.shows(["Turn for home"])
}

test "Esc pauses, and carries on" {
  var player = at_the_door()
  player.session.send_event(:key(:escape, :plain))
  expect player.screen().contains("Paused")
  player.session.send_event(:key(:escape, :plain))
  expect player.screen().contains("Mudroom")
}

test "the game waits while the window is too small" {
  var player = at_the_door()
  player.press(" ")
  player.wait_and_draw(1s)
  player.session.resize(each((79, 24), (80, 23), (0, 0)))
  _ = player.screen()
  before = player.app.raid.time_left
  player.wait_and_draw(5s)
  expect player.app.raid.time_left == before
  player.session.resize((200, 60))
  _ = player.screen()
  player.wait_and_draw(1s)
  expect player.app.raid.time_left == before - 1s
}

test "holding a pause key shows the floor for five seconds in ten, and the clock loses those" {
  (pause, per_second) = (each(Pause.all), each(25, 30, 40))
  var player = at_the_door()
  player.run_and_sit("tm2")
  pauses = 5 * per_second
  expect 4950ms <= player.hold(pause, per_second) <= 5s + 50ms * pauses
}

test "a pause of five minutes costs one tick at most" {
  pause = each(Pause.all)
  var player = at_the_door()
  player.run_and_sit("tm2")
  before = player.app.raid.time_left
  player.flip(pause)
  player.session.advance(5m)
  _ = player.screen()
  player.flip(pause)
  expect player.shows(["Mudroom"]) and before - player.app.raid.time_left <= 50ms
}

test "no pausing moves the clock before his first stride, or while he sits in practice" {
  var player = if each(false, true) { practicing_one_trot() } else { at_the_door() }
  picture = player.picture()
  expect player.hold(each(Pause.all), 30) == 0s and player.picture() == picture
}

test "a pause in the raid's last tick ends it" {
  pause = each(Pause.all)
  var player = at_the_door()
  player.run_nonstop("tm2")
  player.sit_until(50ms)
  player.flip(pause)
  if pause is :window { player.flip(pause) }
  expect player.shows(["Too late!", "Who did THIS?"])
}

test "a raid that was left for the menu stays as it is, whatever the window does" {
  var player = at_the_door()
  player.run_nonstop("tm2")
  player.sit_until(1s)
  player.press("pm")
  expect player.hold(:window, 30) == 0s and player.shows(["Choose a house"])
}

type Fidget = flip(Pause) | q | go_or_sit | nothing

// The model is a stopwatch that runs while the floor is on the screen, and a dog who is never
// paused.
test "however he pauses, the clock loses the time that the floor is shown, and the dog keeps step" (
  fidgets: [(Fidget, u8); 40],
) {
  var player = at_the_door()
  player.run_nonstop("wl2")
  var unpaused = copy player.app.raid, shown = 0s, pauses = 0
  start = unpaused.time_left
  for (fidget, ms) in fidgets {
    was_shown = player.shows(["Family home"])
    match fidget {
      :flip(pause) => player.flip(pause)
      :q => if was_shown { player.press("q") }
      :go_or_sit => if was_shown {
        player.press(" ")
        unpaused.go_or_sit()
      }
      :nothing => {}
    }

    time = Duration.from_ms(Int(ms))
    if player.shows(["Family home"]) { shown += time } else if was_shown { pauses += 1 }
    player.wait_and_draw(time)

    raid = player.app.raid
    expect shown - 50ms <= start - raid.time_left <= shown + 50ms * pauses
    while unpaused.time_left > raid.time_left { unpaused.advance() }
    expect (raid.edge, raid.under_way, raid.trail.mud)
      == (unpaused.edge, unpaused.under_way, unpaused.trail.mud)
  }
}
