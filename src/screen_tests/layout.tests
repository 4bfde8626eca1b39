// Everything has to fit in the smallest window, which is 80 by 24.
import /src/test_houses { one_room, plan_with_row }
import ./situations { Stage, at_stage, at_the_door, at_the_door_of, practicing_the_manor }

test "every screen fits, whatever is pressed" (choices: List<(u8, u8)>) {
  var player = if each(false, true) { at_stage(:practice) } else { at_the_door() }
  for (key, ticks) in choices.first_items(30) {
    events = player.session.active_events()
    player.session.send_event(events[key % events.size])
    _ = player.screen()
    for _ in 0..ticks { player.app.advance() }
    expect not player.screen().contains("…")
  }
}

test "every screen of a practice fits in 24 rows, with the whole floor and its keys" {
  (stage, last_line) = each(
    (Stage.practice, "1 2 3 gait   ← → stride   ↑ ↓ lane   Space go/sit   p pause"),
    (Stage.practice_count, "Enter skip   h practice again   r real raid   m menu   q quit"),
    (
      Stage.practice_verdict,
      "← → look along the trail   h practice again   r real raid   m menu   q quit",
    ),
  )
  var player = at_stage(stage)
  lines = player.screen().lines()
  expect lines[0].contains("Practice")
    and lines[2].contains("Mudroom")
    and lines[14].ends_with("████")
  expect lines[23].trim() == last_line and not player.shows(["…"])
}

test "the longest hints fit beside the reminder to go" {
  var player = at_the_door()
  player.press(" ")
  player.wait_and_draw(12s)
  player.press("3")
  expect player.screen().contains("You'd hit the toy train. Change stride, or walk closer.")

  // A walk of four tiles ends at the train, which a bound then clears. He walks the rest.
  player.press("1 ")
  player.wait_and_draw(1s)
  player.press("3")
  player.wait_and_draw(1s)
  player.press("1")
  for _ in 0..600 { player.app.advance() }
  screen = player.screen()
  expect screen.contains("That's the far wall. Take a smaller step, or turn with t.")
  expect screen.contains("Space to go")
}

test "the longest forecast fits in 80 columns, with a promise and the reminder to go" {
  // A short trot home fits the prints of the last two walks, and ends on the roast that he passed.
  var player = at_the_door_of(one_room(plan_with_row(5, "...r............")))
  player.run_and_sit("ws1 ws1 ws2 ws2 turn")
  player.choose("ts2")
  expect player.line_with("Next stride").trim()
    == "○○○○  Next stride: all four in your own pawprints  Snacks +30      Space to go"
}

test "the longest sniff fits in 80 columns, beside its keys" {
  var player = practicing_the_manor()
  player.press("s")
  while not player.shows(["medium bound, one lane down"]) {
    player.run_nonstop(player.scent() else panic("he never makes that stride"))
    player.press("s")
  }

  expect player.line_with("Sniff")
    == " Best from here: 120  Sniff: medium bound, one lane down        s sniff  b back"
}
