// What's shown on and around the floor during a raid.
import extra/tui { Run, Style }
import /src/test_houses { one_room, plan_of }
import ./player { up }
import ./situations { at_the_door, at_the_door_of, in_the_pantry }

test "the floor shows each print, with its toes ahead" {
  var player = at_the_door()
  player.press("1{up} ")
  player.wait_and_draw(1s)
  player.press(" ")
  player.wait_and_draw(1s)
  expect player.screen().contains("●:●:") and player.screen().contains("Mudroom")
  expect player.screen().count("●:") == player.app.raid.trail.count()
}

test "markers are in capitals only where they would make a print" {
  var player = at_the_door()
  player.press("1")
  expect player.screen().contains("LHlf") and player.screen().contains("rhrf")
  expect player.screen().contains("Next stride: 1 new print ")
}

test "the dashboard shows the clock, the count and each paw's mud" {
  var player = at_the_door()
  expect player.screen().contains("Prints 0   Family home in 3:00")
  player.press("1{up} ")
  player.wait_and_draw(400ms)
  screen = player.screen()
  expect screen.contains("Prints 1") and screen.contains("[1 Walk]")
  expect screen.contains("LF ██████████ 40") and screen.contains("LH ████████·· 29")
}

test "the clock is bold, and red as well for the last 20 seconds" {
  (time_left, text, color) = each(
    (21s, "Family home in 0:21", tui.Color.usual),
    (20050ms, "Family home in 0:21", tui.Color.usual),
    (20s, "Family home in 0:20", tui.Color.red),
    (50ms, "Family home in 0:01", tui.Color.red),
  )
  var player = at_the_door()
  player.run_and_sit("tm2")
  player.sit_until(time_left)
  header = player.picture()[player.row_of("Family home")]
  expect header.has(Run { text, style: Style { color, bold: true } })
}

test "each paw has its own mud bar, which says when it's clean" {
  var player = in_the_pantry()
  expect player.screen().contains("LF █████████· 18  RF ████······ 8   LH ██········ 3   RH clean")
  player.press("t ")
  player.wait_and_draw(2500ms)
  expect player.screen().contains("LH █········· 1   RH clean")
}

test "the gait cards turn around with the dog" {
  var player = at_the_door()
  expect player.screen().contains("│ LHLF· · ") and player.screen().contains("→ long")
  expect player.row_of("│ LHLF· · ") < player.row_of("│ · · RHRF")
  player.press(" ")
  player.wait_and_draw(1s)
  player.press("t")
  expect player.screen().contains("· · LFLH │") and player.screen().contains("← long")
  expect player.row_of("· · LFLH │") > player.row_of("RFRH· ·  │")
}

test "the status line says why the dog has stopped" {
  var player = at_the_door()
  player.press(" ")
  player.wait_and_draw(12s)
  screen = player.screen()
  expect screen.contains("Only a bound clears the toy train.") and screen.contains("Space to go")
  expect screen.contains("><")
}

test "the status line names what is in the way" {
  (symbol, key, reason) = each(
    ('T', "2", "The table is low."),
    ('C', "1", "Only a bound clears the cat."),
    (',', "3", "A bound would skid on the tiles."),
  )
  var player = at_the_door_of(one_room(plan_of(symbol, 20)))
  player.press("{key} ")
  player.wait_and_draw(1s)
  expect player.screen().contains(reason) and player.app.raid.edge == 0
}
