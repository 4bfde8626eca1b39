// What a report says of the best that he could have scored from his turn.
import /src/raid as raids
import /src/routes { Order }
import ./player { Player }
import ./situations { after_a_late_turn, after_a_short_raid, after_the_dash, at_the_door }

type NoTurn = never_turns | turns_at_the_door | is_caught_in_his_last_stride | is_caught_as_it_ends

fn without_a_turn(how: NoTurn) -> Player {
  // The raid before this one had a turn, which has to be forgotten.
  var player = after_a_short_raid()
  player.press("r")
  if how is not :turns_at_the_door { player.run_nonstop("tm2") }
  if how is :is_caught_in_his_last_stride | :is_caught_as_it_ends {
    player.sit_until(if how is :is_caught_as_it_ends { 1250ms } else { 1s })
    player.run_nonstop("tm2")
  }

  player.press(if how is :never_turns { " " } else { "t" })
  _ = player.wait_for_report()
  player
}

test "the report gives the best from the turn, however long he sat after it" {
  var player = after_the_dash()
  expect player.line_with("Score")
    == "│ Score    49  par is 55                               Best from your turn: 83 │"
}

test "the best goes by the clock at the turn, even if he's caught later" {
  (route, time_left, score, best) = each(
    (routes.cottage_dash, 25s, -36, "Best way out from your turn: 67 "),
    ("tm2 tm2 tm2", 3600ms, -6, "Best way out from your turn: -6 "),
    ("tm2 tm2 tm2", 3550ms, -6, "Best way out from your turn: -7 "),
    ("tm2 tm2 tm2", 3200ms, -6, "Best way out from your turn: -8 "),
    ("tm2 tm2 tm2", 3150ms, -6, "No way out in time from your turn"),
  )
  var player = after_a_late_turn(route, time_left)
  expect player.screen().contains("Score  {"{score}".pad_start(4)} ")
    and player.screen().contains(best)
}

test "a turn in mid-stride counts from that stride's end, whether he then sits or runs on" {
  (time_left, best) = each((3600ms, -6), (3550ms, -7))
  var player = at_the_door()
  player.run_nonstop("tm2 tm2")
  player.sit_until(time_left + 1250ms)
  player.run_nonstop("tm2")
  player.fast_forward(each(0ms, 1150ms))
  player.press(each("t", "t "))
  player.fast_forward(2s)
  player.press("t")
  expect player.wait_for_report().contains("Best way out from your turn: {best} ")
}

test "the report of a raid without a turn says nothing about the best, and h does nothing" {
  var player = without_a_turn(each(NoTurn.all))
  screen = player.screen()
  expect not screen.contains("your turn") and not screen.contains("practice")
  player.press("h")
  expect player.screen() == screen
}

test "when he's caught, in a real raid or in practice, the report's best is the best way out" {
  caught = "│ Score    -6  par is 55                       Best way out from your turn: -8 │"
  var player = after_a_late_turn("tm2 tm2 tm2", 3200ms)
  expect player.line_with("Score") == caught and not player.shows(["…"])

  player.press("h ")
  expect player.wait_for_report().contains("Practice: Caught in the act")
  expect player.line_with("Score") == caught and not player.shows(["…"])

  player.press("h")
  _ = player.follow_his_nose(-8)
  _ = player.wait_for_report()
  expect player.shows(["Score    -8 ", "Best from your turn: -8 "])
}

test "no report calls a number the best if he scored more, and each names its number rightly" (
  ways_home: [List<Order>; 2],
  ticks_left: u8,
) {
  var player = at_the_door()
  player.run_nonstop("tm2 tm2 tm2")
  player.sit_until(3s + raids.tick * Int(ticks_left % 64))
  player.press("t")

  // The first is the real raid's, and the second a practice's. He then runs on as he is.
  for way in ways_home {
    for order in way.first_items(3) { player.run_nonstop(order.word()) }

    if not player.app.current_raid().is_running { player.press(" ") }
    is_caught = player.wait_for_report().contains("Caught in the act")
    score = player.number_after("Score ") else panic("there's no score")
    best = player.number_after("Best from your turn: ")
    if best is some(number) { expect number >= score }

    has_a_way_out = not player.shows(["No way out in time from your turn"])
    expect (best is not none) == (has_a_way_out and not is_caught)
    expect player.shows(["Best way out from your turn: "]) == (has_a_way_out and is_caught)
    player.press("h")
  }
}
