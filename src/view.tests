// These tests play the game by its keys, and read its screen.
import ./routes
import ./screen_tests/player { Player, Try, down, left, right, up }
import ./screen_tests/situations {
  Stage, after_a_late_turn, at_stage, at_the_door, practicing_the_dash, practicing_the_manor,
}

const best_after_the_dash = "ws2 wl3 ws4 ts3 tm2 tl3 bm3 wl2 wl1 bl1 bl2 bl3 bl3 tl2 bl1 bl2 bm2"

test "h puts him back at the turn, where he can think for as long as he likes" {
  var player = practicing_the_dash()
  expect player.shows(["The Cottage   Practice", "Snacks 85   Prints 36   Family home in 2:40"])
  expect player.shows(["Best from here: 83 ", "s sniff  b back"])
  expect player.shows(["· 23  RF", "· 20  LH", "· 13  RH", "· 16", "Space to go"])
  raid = player.app.current_raid()
  expect raid.lane == 1 and raid.reused.is_empty() and raid.current_beat() is none

  picture = player.picture()
  player.fast_forward(5m)
  expect player.picture() == picture
}

test "the floor of a practice is just as it was at the turn, colors and all" {
  var real = at_the_door()
  real.run_nonstop(routes.cottage_dash)
  real.press("t")
  real.fast_forward(2s)

  // These are the map, the floor and the status line.
  var practice = practicing_the_dash()
  (top, practice_top) = (real.row_of("Family home"), practice.row_of("Family home"))
  expect practice.picture()[practice_top + 1..practice_top + 16]
    == real.picture()[top + 1..top + 16]
}

test "in practice, each stride takes its 1.6 seconds, and sitting between them takes none" {
  var player = practicing_the_dash()
  start = player.app.current_raid().time_left
  for count, word in ["ws2", "wl3", "ws4"] {
    player.run_nonstop(word)
    player.press(" ")
    player.fast_forward(1m)
    expect player.app.current_raid().time_left == start - 1600ms * (count + 1)
  }
}

test "in practice, a flash goes out after its beat, though the clock has stopped" {
  var player = practicing_the_dash()
  player.run_nonstop("ws2")
  player.press(" ")
  player.fast_forward(1950ms)
  expect player.app.current_raid().current_beat() is not none
  player.fast_forward(50ms)
  expect player.app.current_raid().current_beat() is none
}

test "a practice ends with the count and a report of its own, and sets no best score" {
  var player = practicing_the_dash()
  expect player.follow_his_nose(83) == best_after_the_dash
  player.fast_forward(1600ms)
  expect player.shows(["Practice", "prints so far"])
  _ = player.wait_for_report()
  expect player.shows([
    "Practice: The perfect crime ★★★",
    "Snacks  140 ",
    "Prints  -57 ",
    "Score    83 ",
  ])
  expect player.shows(["back into 19 of", "Your real raid scored 49.", "Best from your turn: 83"])
  player.press("m")
  expect player.shows(["par 55   best 49 "])
}

test "with no way out in time, there's nothing to sniff, and running on gets him caught" {
  var player = after_a_late_turn("tm2 tm2 tm2", 3150ms)
  player.press("hs")
  expect player.shows(["No way out in time"]) and not player.shows(["Best"])
  expect player.scent() is none
  player.press(" ")
  _ = player.wait_for_report()
  expect player.shows(["Practice: Caught in the act", "No way out in time from your turn"])
}

test "h starts a practice from any count or report, and starts it over from its pause" {
  var first = at_stage(:verdict)
  first.press("h")
  expect first.shows(["Practice", "Prints 3   Family home in 2:58", "Space to go"])

  var player = at_stage(each(Stage.count, :practice_pause, :practice_count, :practice_verdict))
  expect player.shows([" h practice"])
  player.press("h")
  expect player.picture() == first.picture()
}

test "r leaves a practice for a real raid" {
  var player = at_stage(each(Stage.practice_pause, :practice_count, :practice_verdict))
  expect player.shows([" r real raid"])
  player.press("r")
  var fresh = at_the_door()
  expect player.picture() == fresh.picture()
}

test "h does nothing in the menu, in a real raid or its pause, or while a practice is played" {
  var player = at_stage(each(Stage.verdict, :practice_pause))
  keys = each("m", "r t", "r tp", "h ")
  for key in keys.chars {
    player.press("{key}")
    player.fast_forward(500ms)
  }

  picture = player.picture()
  player.press("h")
  expect player.picture() == picture and not player.shows([" h "])
}

test "a sniff chooses nothing, and stays until the next stride begins" {
  var player = practicing_the_dash()
  chosen = player.app.current_raid().next_move()
  player.press("s")
  expect player.shows(["Best from here: 83  Sniff: short walk, one lane down "])
  expect player.app.current_raid().next_move() == chosen
    and not player.app.current_raid().is_running

  player.press("3{up}pp")
  player.fast_forward(1m)
  expect player.shows(["Sniff: short walk, one lane down "])
  player.run_nonstop("ws2")
  expect player.scent() is none

  // One that's made in mid-stride outlasts that stride, if he sits.
  player.press("s ")
  player.fast_forward(1m)
  expect player.shows(["Sniff: long walk, one lane down "])
}

test "the best falls as soon as a poor stride begins, and the sniff goes on from there" {
  var player = practicing_the_dash()
  player.run_nonstop("wl1")
  player.press("s")
  expect player.app.current_raid().flight?.ticks == 0
  expect player.shows(["Best from here: 58  Sniff: short trot, one lane up "])
  _ = player.follow_his_nose(58)
  expect player.wait_for_report().contains("Score    58 ")
}

test "in practice too, the best way gets him out on the clock's last tick" {
  var player = after_a_late_turn("tm2 tm2 tm2", 3600ms)
  player.press("h")
  expect player.follow_his_nose(-6) == "bl3 tl2 bl2"
  expect player.wait_for_report().contains("Out with 0:00 to spare")
    and player.shows(["Score    -6 "])
}

test "a last stride that will be too late shows no way out as it begins" {
  var player = after_a_late_turn("tm2 tm2 tm2", 3600ms)
  player.press("h")
  player.run_nonstop("bl3 tl2 bm2")
  expect player.shows(["No way out in time", "Last stride!"])
}

test "in the Manor, following every sniff takes 27 strides and scores 120" {
  var player = practicing_the_manor()
  player.press("s")
  expect player.shows(["Sniff: medium walk, one lane down "])
  expect player.follow_his_nose(120).words().count() == 27
  _ = player.wait_for_report()
  expect player.shows(["Snacks  210 ", "Prints  -90 ", "Score   120 "])
}

test "b undoes the stride under way, and leaves nothing of it on the floor or in the report" {
  var player = practicing_the_dash()
  at_the_turn = player.picture()
  player.run_nonstop("wl1")
  player.fast_forward(800ms)
  player.press("s{up}")
  expect player.app.current_raid().reused.size == 2
  player.press("b")
  expect player.picture() == at_the_turn
  player.fast_forward(1m)
  expect player.picture() == at_the_turn

  var flawless = practicing_the_dash()
  expect player.follow_his_nose(83) == flawless.follow_his_nose(83)
  expect player.wait_for_report() == flawless.wait_for_report()
    and player.picture() == flawless.picture()
}

test "b steps back a stride at a time, puts the snacks back, and stops at the turn" {
  var player = practicing_the_dash()
  player.run_nonstop("ws2 wl3")
  player.press(" ")
  player.fast_forward(2s)
  expect player.shows(["Snacks 110   Prints 43   Family home in 2:37"])
    and not player.shows(["ham 20"])
  map = player.row_of("Family home") + 1
  (snacks_left, biscuits_left) =
    (player.screen().lines()[map].count("*"), player.screen().count("biscuit 5"))

  player.press("b")
  expect player.shows(["Snacks 85   Prints 39   Family home in 2:38", "ham 20"])
  expect player.screen().count("biscuit 5") == biscuits_left + 1
  expect player.screen().lines()[map].count("*") > snacks_left

  player.press("B")
  expect player.shows(["Snacks 85   Prints 36   Family home in 2:40"])
  player.press("s{down}")
  picture = player.picture()
  player.press("b")
  expect player.picture() == picture
}

test "b aims him straight ahead, and leaves the chosen gait and stride alone" {
  var player = practicing_the_dash()
  player.run_nonstop("ws2 wl3")
  player.press("2{right}{down}")
  expect routes.word_for(player.app.current_raid().next_move()) == "tm4"
  player.press("b")
  expect routes.word_for(player.app.current_raid().next_move()) == "tm2"
}

test "s, b and h change nothing on the way home in a real raid, or in its pause" {
  var player = at_the_door()
  player.run_nonstop("tm2 tm2 tm2")
  player.press("t")
  player.run_nonstop("tm2")
  player.fast_forward(1s)
  var twin = Player { app: player.app }
  pause = each("", "p")
  player.press("{pause}{each("s", "b", "h")}")
  _ = twin.screen()
  twin.press(pause)
  expect player.picture() == twin.picture()
  expect ["Best", "No way", "niff", " b back", "ractice"].all(text => not player.shows([text]))

  player.press(pause)
  twin.press(pause)
  expect player.picture() == twin.picture() and player.wait_for_report() == twin.wait_for_report()
}

test "s and b do nothing in a practice's pause, count or report" {
  var player = at_stage(each(Stage.practice_pause, :practice_count, :practice_verdict))
  var twin = Player { app: player.app }
  _ = twin.screen()
  player.press("bsp")
  twin.press("p")
  expect player.picture() == twin.picture()
}

// The screen once he has sat down, and then the report, after he has followed every sniff.
fn Player.sit_and_finish(edit self) -> List<List<Run>> {
  @fast_forward(2s)
  @press("s2{left}{left}{up}{up}")
  sitting = @picture()

  best = @app.practice?.best() else panic("there's plenty of time")
  _ = @follow_his_nose(best.score)
  expect @wait_for_report().contains("Score {"{best.score}".pad_start(5)} ")
  expect @shows(["Your real raid scored 49."]) and @app.best.get(0)?.score == 49
  sitting + @picture()
}

// The model is the list of strides that stand. A practice that made only those has to look the
// same.
test "whatever he undoes, the practice goes on as if he had never made it" (
  tries: [(Try, u8); 16],
) {
  set_time_limit(120s)
  var player = practicing_the_dash()
  var direct = Player { app: player.app }, kept = List<Text>()
  for (attempt, ticks) in tries {
    match attempt {
      :stride(order) => {
        from = player.app.current_raid().edge
        player.run_nonstop(order.word())
        raid = player.app.current_raid()
        if raid.edge != from {
          kept.push(routes.word_for(raid.flight?.move else panic("he isn't moving")))
          player.press(" ")
        }
      }
      :sniff => player.press("s")
      :step_back => {
        player.press("b")
        _ = kept.pop()
      }
      :start_over => if ticks % 4 == 0 {
        player.press("ph")
        kept.clear()
      }
    }

    player.fast_forward(raids.tick * Int(ticks % 48))
  }

  _ = direct.screen()
  direct.run_nonstop(kept.join(" "))
  if not kept.is_empty() { direct.press(" ") }
  expect player.sit_and_finish() == direct.sit_and_finish()
}
