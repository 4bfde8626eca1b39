// A Session runs the view with no terminal.
const up = "\x1b[A"
const right = "\x1b[C"
const left = "\x1b[D"

type Player { app: App = App.new(), session: ui.Session = ui.Session.new((80, 24)) }

fn Player.screen(edit self) -> Text {
  @session.render((edit provider) => with ui.View = edit provider { show(edit @app) }).text()
}

fn Player.press(edit self, keys: Str) {
  @session.send_keys(keys)
  _ = @screen()
}

fn Player.wait(edit self, time: Duration) {
  for _ in 0..time.ms() / raids.tick.ms() {
    @session.advance(raids.tick)
    _ = @screen()
  }
}

test "the keys choose the gait, the stride and the lane" {
  var player = Player {}
  player.press("1{right}{up}")
  move = player.app.raid.next_move()
  expect move.pace.gait == :walk and move.pace.stride == :long and move.lane == 1
}

test "the arrow that points ahead lengthens the stride, on the way home too" {
  var player = Player {}
  player.press(" ")
  player.wait(1s)
  player.press("t{left}")
  expect player.app.raid.pace.stride == :long
}

test "the floor shows each print, with its toes ahead" {
  var player = Player {}
  player.press("1{up} ")
  player.wait(1s)
  player.press(" ")
  player.wait(1s)
  expect player.screen().contains("●:●:") and player.screen().contains("Mudroom")
  expect player.screen().count("●:") == player.app.raid.trail.count()
}

test "the dashboard shows the clock, the count and each paw's mud" {
  var player = Player {}
  expect player.screen().contains("Prints 0   Family home in 3:00")
  player.press("1{up} ")
  player.wait(400ms)
  screen = player.screen()
  expect screen.contains("Prints 1") and screen.contains("[1 Walk]")
  expect screen.contains("LF ██████████ 40") and screen.contains("LH ████████·· 29")
}

test "the gait cards turn around with the dog" {
  var player = Player {}
  expect player.screen().contains("│ LHLF· · ") and player.screen().contains("→ long")
  player.press(" ")
  player.wait(1s)
  player.press("t")
  expect player.screen().contains("· · LFLH │") and player.screen().contains("← long")
}

test "markers are in capitals only where they would make a print" {
  var player = Player {}
  player.press("1")
  expect player.screen().contains("LHlf") and player.screen().contains("rhrf")
  expect player.screen().contains("Next stride: 1 new print ")
}

test "the status line says why the dog has stopped" {
  var player = Player {}
  player.press(" ")
  player.wait(12s)
  screen = player.screen()
  expect screen.contains("Only a bound clears the toy train.") and screen.contains("Space to go")
  expect screen.contains("><")
}

// Two trots into the mudroom, and the same two back. Five of the eight steps out land on rugs.
fn after_a_short_raid() -> Player {
  var player = Player {}
  player.press(" ")
  player.wait(2s)
  player.press("t ")
  player.wait(3700ms)
  player
}

test "the family counts the prints, and then gives its verdict" {
  var player = after_a_short_raid()
  expect player.screen().contains("0 prints so far")
  player.wait(1s)
  screen = player.screen()
  expect screen.contains("Nothing missing ☆☆☆") and screen.contains("Score    -3")
  expect screen.contains("LF 1, RF 1, LH 1, RH 0; 0 made on the way home")
}

test "r starts again with a clean floor" {
  var player = after_a_short_raid()
  player.press("r")
  expect player.screen().contains("Prints 0   Family home in 3:00")
}
