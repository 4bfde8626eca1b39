// The slips of a practice, in the wall and in the report.
import /src/raid as raids
import /src/routes
import /src/scene
import ./player { Player, Try, left, right }
import ./situations {
  after_a_late_turn, at_the_door, dash_reversed, practicing_one_trot, practicing_the_dash,
}

// What's written in the wall below the floor, from left to right, as in "-25 under 147". The number
// is the tile that it ends with, which is found from a room's sign and not from the camera.
fn Player.wall(edit self) -> List<Text> {
  lines = @screen().lines().map(line => "{line}")
  top = (lines.find_where(line => line.contains("┼")) else panic("there's no map")) + 1
  door = @app.raid.house.signs
    .filter_map(sign => {
      (before, after) = lines[top].cut_text(" {sign.name} ")
      after.map(_ => before.char_count() - 2 * sign.x)
    })
    .first()

  var found = List<Text>(), word = ""
  for column, char in "{lines[top + scene.height - 1]} ".char_list() {
    if char is not '█' | ' ' | '"' | '\'' {
      word.push_char(char)
    } else if not word.is_empty() {
      end = column - (door else panic("no sign is in sight"))
      found.push("{word} under {F64(end) / 2.0 - 1.0}")
      word.clear()
    }
  }

  found
}

// This window is wide enough for a whole house.
const whole_house = (400, 24)

// All that's written in the wall, once the family has finished its count.
fn Player.whole_wall(edit self) -> List<Text> {
  _ = @wait_for_report()
  @session.resize(whole_house)
  @press(right.repeat(40))
  found = @wall()
  @session.resize((80, 24))
  found
}

test "nothing is written for a real raid's poor strides, or for following every sniff" {
  var player = at_the_door()
  player.run_nonstop(routes.cottage_dash)
  player.press("t")
  for word in dash_reversed.words() {
    player.run_nonstop(word)
    expect player.wall().is_empty()
  }

  player.fast_forward(2s)
  expect player.shows(["Who did THIS?"]) and player.wall().is_empty()
  expect player.whole_wall().is_empty() and player.shows(["Score    49 "])
  expect not player.shows(["slip"])
  player.press("h")
  _ = player.follow_his_nose(83)
  expect player.whole_wall().is_empty() and player.shows(["Score    83 ", "No slips"])
}

test "a slip is written under its stride before any paw lands, and is still there after a pause" {
  var player = practicing_the_dash()
  player.run_nonstop("wl1")
  expect player.app.current_raid().under_way?.ticks == 0 and player.wall() == ["-25 under 147"]
  player.press("p")
  expect not player.shows(["-25"])
  player.press("p")
  expect player.wall() == ["-25 under 147"]
  _ = player.follow_his_nose(58)
  expect player.whole_wall() == ["-25 under 147"] and player.shows(["Score    58 "])
  expect player.line_with("real raid scored")
    == "│ Your real raid scored 49.                                 1 slip cost you 25 │"
}

test "looking along the trail shows every slip, and the next raid or practice has a bare wall" {
  var player = practicing_the_dash()
  player.run_nonstop(dash_reversed)
  expect player.wait_for_report().contains("Score    49 ")
    and player.shows([" 3 slips cost you 34 "])
  player.press(left.repeat(40))
  expect player.wall().is_empty()
  player.press(right.repeat(40))
  expect player.wall() == ["-4 under 127", "-5 under 130", "-25 under 147"]

  player.press(each("h", "r", "m\r"))
  expect player.wall().is_empty()
  player.session.resize(whole_house)
  expect player.wall().is_empty()
}

test "nothing is written for a refused stride, or for one that keeps the best" {
  var player = practicing_the_dash()
  player.run_nonstop("bs1")
  expect player.shows(["A bound would skid"]) and player.wall().is_empty()
  player.run_nonstop("ws2 ts3")
  expect player.shows(["Best from here: 83 "]) and player.wall().is_empty()
  _ = player.follow_his_nose(83)
  expect player.wait_for_report().contains("No slips")
}

test "slips by the back door stay in the wall while the family counts" {
  var player = practicing_one_trot()
  expect player.shows(["Best from here: 0 "])
  for (best, wall) in [(-1, "-1 under 7"), (-1, "-1 under 7"), (-3, "-2 under 1, -1 under 7")] {
    player.run_nonstop("ws2")
    expect player.shows(["Best from here: {best} "]) and player.wall().join(", ") == wall
  }

  player.fast_forward(1600ms)
  expect player.shows(["Who did THIS?"]) and player.wall() == ["-2 under 1", "-1 under 7"]
  expect player.wait_for_report().contains(" 2 slips cost you 3 ")
}

test "the stride that leaves no way out is written as late, and nothing is written after it" {
  var player = after_a_late_turn("tm2 tm2 tm2", 3600ms)
  player.press("h")
  player.run_nonstop("bs3")
  expect player.wall() == ["-1 under 23"]
  player.run_nonstop("ws2")
  expect player.shows(["No way out in time"]) and player.wall() == ["late under 13"]
  player.run_nonstop("ws2")
  expect player.whole_wall() == ["late under 13", "-1 under 23"] and player.shows(["Caught"])
  expect player.shows([" 2 slips cost you the raid "]) and not player.shows(["…"])
}

test "nothing is written if there was no way out from the turn" {
  var player = after_a_late_turn("tm2 tm2 tm2", 3150ms)
  player.press("h ")
  expect player.whole_wall().is_empty() and player.shows(["No slips"])
}

test "a late stride from the doorway is written whole, though it sticks out over the garden" {
  var player = after_a_late_turn("wm2", 1750ms)
  player.press("h")
  player.run_nonstop("ws2 ws2")
  expect player.wall() == ["late under 0"]
  expect player.wait_for_report().contains(" 1 slip cost you the raid ")
}

test "a slip that b undoes leaves the wall and the report, and the earlier ones stay" {
  var player = after_a_late_turn("tm2 tm2 tm2", 3600ms)
  player.press("h")
  player.run_nonstop("bs3 ws2")
  player.fast_forward(each(0ms, 800ms))
  player.press("b")
  _ = player.follow_his_nose(-7)
  expect player.whole_wall() == ["-1 under 23"] and player.shows([" 1 slip cost you 1 "])
}

// The number after "Best from here:", if there's a way out in time.
fn Player.best_shown(edit self) -> Int? { @number_after("Best from here: ") }

// A stride as the player saw it begin: the column of its first tile, and the best before and after.
data Watched { x: Int, before: Int?, after: Int? }

// What the wall should say for it.
fn Watched.writing(self) -> Text? {
  match (@before, @after) {
    (some(_), none) => "late under {@x}"
    (some(before), some(after)) if after != before => "{after - before} under {@x}"
    else => none
  }
}

// Tries one stride and sits, and returns what he saw, unless it was refused.
fn Player.watch(edit self, word: Str) -> Watched? {
  (from, before) = (@app.current_raid().edge, @best_shown())
  @run_nonstop(word)
  raid = @app.current_raid()
  if raid.edge == from { return none }

  x = raid.under_way?.stride.x_of(1) else panic("he isn't moving")
  watched = Watched { x, before, after: @best_shown() }
  expect @wall().first_where(text => text.ends_with(" under {x}")) == watched.writing()
  @press(" ")
  watched
}

// The model is the strides that stand, with what the screen gave as the best around each.
test "the wall and the report have just the falls that he could have seen, on any clock" (
  tries: [(Try, u8); 12],
  ticks_lost: u8,
) {
  set_time_limit(120s)

  // With 24 seconds he has no stride to spare, so most slips are late.
  time_left = each(24s, 34s - raids.tick * Int(ticks_lost))
  var player = after_a_late_turn(routes.cottage_dash, time_left)
  player.press("h")
  player.session.resize(whole_house)
  at_the_turn = player.best_shown()
  var kept = List<Watched>()
  for (attempt, ticks) in tries {
    match attempt {
      :stride(order) => if player.watch(order.word()) is some(watched) { kept.push(watched) }
      :sniff => {
        player.press("s")
        if player.scent() is some(word) { kept.push(player.watch(word) else panic("it's barred")) }
      }
      :step_back => if ticks % 2 == 0 {
        player.press("b")
        _ = kept.pop()
      }
      :start_over => if ticks % 8 == 0 {
        player.press("ph")
        kept.clear()
      }
    }

    player.fast_forward(raids.tick * Int(ticks % 48))
  }

  // He makes no more slips. With no way out, any stride that's open will do until he's caught.
  at_the_end = player.best_shown()
  if at_the_end is some(best) {
    _ = player.follow_his_nose(best)
  } else {
    while player.app.screen is :playing { player.run_nonstop("bl2 bm2 bs2 ws2 ws1 ws3") }
  }

  written = kept.filter_map(watched => watched.writing()).reversed()
  expect player.whole_wall() == written

  // The costs account for all that he fell short of the best.
  count = if written.size == 1 { "1 slip" } else { "{written.size} slips" }
  summary = match (at_the_turn, at_the_end) {
    (some(_), none) => "{count} cost you the raid"
    (some(best), some(score)) if score != best => "{count} cost you {best - score}"
    else => "No slips"
  }

  expect player.shows([" {summary} │"])
}
