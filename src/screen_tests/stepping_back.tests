// Undoing strides in practice.
import extra/tui { Run }
import /src/raid as raids
import /src/routes
import ./player { Player, Try, down, left, right, up }
import ./situations { practicing_the_dash }

test "b undoes the stride under way, and leaves nothing of it on the floor or in the report" {
  var player = practicing_the_dash()
  at_the_turn = player.picture()
  player.run_nonstop("wl1")
  player.fast_forward(800ms)
  player.press("s{up}")
  expect player.app.current_raid().reused.size == 2
  player.press("b")
  expect player.picture() == at_the_turn
  player.fast_forward(1m)
  expect player.picture() == at_the_turn

  var flawless = practicing_the_dash()
  expect player.follow_his_nose(83) == flawless.follow_his_nose(83)
  expect player.wait_for_report() == flawless.wait_for_report()
    and player.picture() == flawless.picture()
}

test "b steps back a stride at a time, puts the snacks back, and stops at the turn" {
  var player = practicing_the_dash()
  player.run_nonstop("ws2 wl3")
  player.press(" ")
  player.fast_forward(2s)
  expect player.shows(["Snacks 110   Prints 43   Family home in 2:37"])
    and not player.shows(["ham 20"])
  map = player.row_of("Family home") + 1
  (snacks_left, biscuits_left) =
    (player.screen().lines()[map].count("*"), player.screen().count("biscuit 5"))

  player.press("b")
  expect player.shows(["Snacks 85   Prints 39   Family home in 2:38", "ham 20"])
  expect player.screen().count("biscuit 5") == biscuits_left + 1
  expect player.screen().lines()[map].count("*") > snacks_left

  player.press("B")
  expect player.shows(["Snacks 85   Prints 36   Family home in 2:40"])
  player.press("s{down}")
  picture = player.picture()
  player.press("b")
  expect player.picture() == picture
}

test "b aims him straight ahead, and leaves the chosen gait and stride alone" {
  var player = practicing_the_dash()
  player.run_nonstop("ws2 wl3")
  player.press("2{right}{down}")
  expect routes.word_for(player.app.current_raid().next_stride()) == "tm4"
  player.press("b")
  expect routes.word_for(player.app.current_raid().next_stride()) == "tm2"
}

// The screen once he has sat down, and then the report, after he has followed every sniff.
fn Player.sit_and_finish(edit self) -> List<List<Run>> {
  @fast_forward(2s)
  @press("s2{left}{left}{up}{up}")
  sitting = @picture()

  best = @app.practice?.best_way() else panic("there's plenty of time")
  _ = @follow_his_nose(best.score)
  expect @wait_for_report().contains("Score {"{best.score}".pad_start(5)} ")
  expect @shows(["Your real raid scored 49."]) and @app.best_scores.get(0)?.score == 49
  sitting + @picture()
}

// The model is the list of strides that stand. A practice that made only those has to look the
// same.
test "whatever he undoes, the practice goes on as if he had never made it" (
  tries: [(Try, u8); 16],
) {
  set_time_limit(120s)
  var player = practicing_the_dash()
  var direct = Player { app: player.app }, kept = List<Text>()
  for (attempt, ticks) in tries {
    match attempt {
      :stride(order) => {
        from = player.app.current_raid().edge
        player.run_nonstop(order.word())
        raid = player.app.current_raid()
        if raid.edge != from {
          kept.push(routes.word_for(raid.under_way?.stride else panic("he isn't moving")))
          player.press(" ")
        }
      }
      :sniff => player.press("s")
      :step_back => {
        player.press("b")
        _ = kept.pop()
      }
      :start_over => if ticks % 4 == 0 {
        player.press("ph")
        kept.clear()
      }
    }

    player.fast_forward(raids.tick * Int(ticks % 48))
  }

  _ = direct.screen()
  direct.run_nonstop(kept.join(" "))
  if not kept.is_empty() { direct.press(" ") }
  expect player.sit_and_finish() == direct.sit_and_finish()
}
