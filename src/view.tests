// These tests play the game by its keys, and read its screen.
import ./houses
import ./routes { Order }
import ./test_houses { one_room, plan_with_row }
import ./screen_tests/player { Player, Try, down, left, right, up }
import ./screen_tests/situations {
  Stage, after_a_late_turn, at_stage, at_the_door, at_the_door_of, dash_reversed,
  practicing_one_trot, practicing_the_dash, practicing_the_manor,
}

// He sits in lane 2 of the Cottage, before column 107. The first biscuit covers columns 114 to 118.
fn near_the_kitchen() -> Player {
  var player = at_the_door()
  player.run_and_sit("ws1 bm1 bl1 bl1 bl1 bl1 bl2 bm3 bl4 wl3 wl2")
  expect player.screen().contains("Snacks 0   Prints 36")
  player
}

// The amount after "Snacks +" on the screen, if there is one.
fn Player.promise(edit self) -> Int? { @number_after("Snacks +") }

// The screen's line along the middle of lane 2.
fn Player.middle_lane(edit self) -> Text { @screen().lines()[@row_of("Family home") + 8] }

test "a stride onto part of a snack's name takes it, and the next one finds nothing more" {
  var player = near_the_kitchen()
  expect player.middle_lane().count("biscuit 5") == 2
  player.run_and_sit("tl2")
  expect player.screen().contains("Snacks 5   Prints 40")
  expect player.middle_lane().count("biscuit 5") == 1
  player.run_and_sit("tl2")
  expect player.screen().contains("Snacks 5   Prints 44")
}

test "a snack begins on the first tile of its name" {
  (stride, snacks, names_left) = each(("tm2", 5, 1), ("ts2", 0, 2))
  var player = near_the_kitchen()
  player.run_and_sit(stride)
  expect player.screen().contains("Snacks {snacks} ")
  expect player.middle_lane().count("biscuit 5") == names_left
}

test "a snack ends on the last tile of its name, and can be taken from that end" {
  (route, counts) = each(
    ("ts2 wm1 ws2", "Snacks 5   Prints 48"),
    ("ts2 wl3 ws2", "Snacks 0   Prints 48"),
    ("ts2 wl3 ws2 turn wm2", "Snacks 5   Prints 49"),
  )
  var player = near_the_kitchen()
  player.run_and_sit(route)
  expect player.screen().contains(counts)
}

test "one stride can take two snacks" {
  var player = near_the_kitchen()
  player.run_and_sit("tl2 tl2 tl2 wl2")
  expect player.screen().contains("Snacks 10 ")
  player.run_and_sit("ts3")
  expect player.screen().contains("Snacks 35   Prints 54")
}

test "the status line promises the worth of the snacks that the next stride will take" {
  (route, stride, promise): (Str, Str, Int?) = each(
    ("", "tl2", some(5)),
    ("", "tm2", some(5)),
    ("", "ts2", none),
    ("tl2", "tl2", none),
    ("ts2 wl3 ws2 turn", "wm2", some(5)),
    ("tl2 tl2 tl2 wl2", "ts3", some(25)),
  )
  var player = near_the_kitchen()
  player.run_and_sit(route)
  player.choose(stride)
  expect player.promise() == promise
}

test "the promise stands beside the count of prints" {
  var player = near_the_kitchen()
  player.choose("tl2")
  expect player.screen().contains("Next stride: 4 new prints  Snacks +5 ")
}

test "a snack that the stride under way will take isn't promised again" {
  var player = near_the_kitchen()
  routes.run_nonstop(edit player.app.raid, "tl2")
  expect player.app.raid.flight?.ticks == 0
  if each(false, true) { player.press("t") }
  for _ in 0..24 {
    expect player.promise() is none
    player.app.advance()
  }
}

test "nothing is promised for a stride that's refused" {
  var player = near_the_kitchen()
  player.choose("bs2")
  expect player.screen().contains("A bound would skid") and player.promise() is none
}

test "nothing is promised beyond the stride that takes him out" {
  // The biscuit's name sticks out through the door, in a lane that he could shift to from the
  // grass.
  var player = at_the_door_of(one_room(plan_with_row(3, "b.....")))
  routes.run_nonstop(edit player.app.raid, "ws2 turn ws2")
  player.choose("ws1")
  expect player.screen().contains("Last stride!") and player.promise() is none
}

test "in any kitchen, each stride takes just the worth that was promised for it" (
  orders: List<(Order, u8)>,
  turn_at: u8,
) {
  (number, way_in) = each(
    (0, "bm2 bl2 bl1 tl2 bl3 bl3 bl2 bl1 wl1 wl2 bs3 ts2"),
    (1, "bl3 tl2 tl3 bm3 bl3 bm2 bs1 bs1 bl1 bm1 bs1 bl0 wm0 tl1"),
    (2, "bm2 bl3 tl2 bs2 ws3 bs2 bl3 bl2 bl2 bl1 bs1 bm2 bl1 bl2 bl1 bl1 bl1 wl2 wl3 wl3 tl3"),
  )
  var player = at_the_door_of(houses.all[number])
  routes.run_nonstop(edit player.app.raid, way_in)
  for at, (order, ticks) in orders.first_items(12) {
    // He chooses, and reads the promise, at any tick of the stride before.
    for _ in 0..ticks % 24 { player.app.advance() }
    if at == turn_at % 12 { player.app.raid.turn() }
    word = order.word()
    player.choose(word)
    promise = player.promise()

    before = routes.landed(player.app.raid)
    routes.run_nonstop(edit player.app.raid, word)
    taken = routes.landed(player.app.raid).loot_worth() - before.loot_worth()
    expect promise == if taken > 0 { some(taken) } else { none }
  }
}

test "after a refused stride in another lane, the promise is for the lane that he now aims at" {
  var player = at_the_door()
  player.run_and_sit("bm2 bl2 bl1 tl2 bl3 bl3 bl2 bl1 wl1 wl2 bs3 ts2 bs3")
  expect (player.app.raid.lane, player.app.raid.next_move().lane) == (2, 3)
  player.choose("wm1")
  expect player.app.raid.next_move().lane == 1 and player.promise() == 10
}

const best_after_the_dash = "ws2 wl3 ws4 ts3 tm2 tl3 bm3 wl2 wl1 bl1 bl2 bl3 bl3 tl2 bl1 bl2 bm2"

test "h puts him back at the turn, where he can think for as long as he likes" {
  var player = practicing_the_dash()
  expect player.shows(["The Cottage   Practice", "Snacks 85   Prints 36   Family home in 2:40"])
  expect player.shows(["Best from here: 83 ", "s sniff  b back"])
  expect player.shows(["· 23  RF", "· 20  LH", "· 13  RH", "· 16", "Space to go"])
  raid = player.app.current_raid()
  expect raid.lane == 1 and raid.reused.is_empty() and raid.current_beat() is none

  picture = player.picture()
  player.fast_forward(5m)
  expect player.picture() == picture
}

test "the floor of a practice is just as it was at the turn, colors and all" {
  var real = at_the_door()
  real.run_nonstop(routes.cottage_dash)
  real.press("t")
  real.fast_forward(2s)

  // These are the map, the floor and the status line.
  var practice = practicing_the_dash()
  (top, practice_top) = (real.row_of("Family home"), practice.row_of("Family home"))
  expect practice.picture()[practice_top + 1..practice_top + 16]
    == real.picture()[top + 1..top + 16]
}

test "in practice, each stride takes its 1.6 seconds, and sitting between them takes none" {
  var player = practicing_the_dash()
  start = player.app.current_raid().time_left
  for count, word in ["ws2", "wl3", "ws4"] {
    player.run_nonstop(word)
    player.press(" ")
    player.fast_forward(1m)
    expect player.app.current_raid().time_left == start - 1600ms * (count + 1)
  }
}

test "in practice, a flash goes out after its beat, though the clock has stopped" {
  var player = practicing_the_dash()
  player.run_nonstop("ws2")
  player.press(" ")
  player.fast_forward(1950ms)
  expect player.app.current_raid().current_beat() is not none
  player.fast_forward(50ms)
  expect player.app.current_raid().current_beat() is none
}

test "a practice ends with the count and a report of its own, and sets no best score" {
  var player = practicing_the_dash()
  expect player.follow_his_nose(83) == best_after_the_dash
  player.fast_forward(1600ms)
  expect player.shows(["Practice", "prints so far"])
  _ = player.wait_for_report()
  expect player.shows([
    "Practice: The perfect crime ★★★",
    "Snacks  140 ",
    "Prints  -57 ",
    "Score    83 ",
  ])
  expect player.shows(["back into 19 of", "Your real raid scored 49.", "Best from your turn: 83"])
  player.press("m")
  expect player.shows(["par 55   best 49 "])
}

test "with no way out in time, there's nothing to sniff, and running on gets him caught" {
  var player = after_a_late_turn("tm2 tm2 tm2", 3150ms)
  player.press("hs")
  expect player.shows(["No way out in time"]) and not player.shows(["Best"])
  expect player.scent() is none
  player.press(" ")
  _ = player.wait_for_report()
  expect player.shows(["Practice: Caught in the act", "No way out in time from your turn"])
}

test "h starts a practice from any count or report, and starts it over from its pause" {
  var first = at_stage(:verdict)
  first.press("h")
  expect first.shows(["Practice", "Prints 3   Family home in 2:58", "Space to go"])

  var player = at_stage(each(Stage.count, :practice_pause, :practice_count, :practice_verdict))
  expect player.shows([" h practice"])
  player.press("h")
  expect player.picture() == first.picture()
}

test "r leaves a practice for a real raid" {
  var player = at_stage(each(Stage.practice_pause, :practice_count, :practice_verdict))
  expect player.shows([" r real raid"])
  player.press("r")
  var fresh = at_the_door()
  expect player.picture() == fresh.picture()
}

test "h does nothing in the menu, in a real raid or its pause, or while a practice is played" {
  var player = at_stage(each(Stage.verdict, :practice_pause))
  keys = each("m", "r t", "r tp", "h ")
  for key in keys.chars {
    player.press("{key}")
    player.fast_forward(500ms)
  }

  picture = player.picture()
  player.press("h")
  expect player.picture() == picture and not player.shows([" h "])
}

test "a sniff chooses nothing, and stays until the next stride begins" {
  var player = practicing_the_dash()
  chosen = player.app.current_raid().next_move()
  player.press("s")
  expect player.shows(["Best from here: 83  Sniff: short walk, one lane down "])
  expect player.app.current_raid().next_move() == chosen
    and not player.app.current_raid().is_running

  player.press("3{up}pp")
  player.fast_forward(1m)
  expect player.shows(["Sniff: short walk, one lane down "])
  player.run_nonstop("ws2")
  expect player.scent() is none

  // One that's made in mid-stride outlasts that stride, if he sits.
  player.press("s ")
  player.fast_forward(1m)
  expect player.shows(["Sniff: long walk, one lane down "])
}

test "the best falls as soon as a poor stride begins, and the sniff goes on from there" {
  var player = practicing_the_dash()
  player.run_nonstop("wl1")
  player.press("s")
  expect player.app.current_raid().flight?.ticks == 0
  expect player.shows(["Best from here: 58  Sniff: short trot, one lane up "])
  _ = player.follow_his_nose(58)
  expect player.wait_for_report().contains("Score    58 ")
}

test "in practice too, the best way gets him out on the clock's last tick" {
  var player = after_a_late_turn("tm2 tm2 tm2", 3600ms)
  player.press("h")
  expect player.follow_his_nose(-6) == "bl3 tl2 bl2"
  expect player.wait_for_report().contains("Out with 0:00 to spare")
    and player.shows(["Score    -6 "])
}

test "a last stride that will be too late shows no way out as it begins" {
  var player = after_a_late_turn("tm2 tm2 tm2", 3600ms)
  player.press("h")
  player.run_nonstop("bl3 tl2 bm2")
  expect player.shows(["No way out in time", "Last stride!"])
}

test "in the Manor, following every sniff takes 27 strides and scores 120" {
  var player = practicing_the_manor()
  player.press("s")
  expect player.shows(["Sniff: medium walk, one lane down "])
  expect player.follow_his_nose(120).words().count() == 27
  _ = player.wait_for_report()
  expect player.shows(["Snacks  210 ", "Prints  -90 ", "Score   120 "])
}

test "b undoes the stride under way, and leaves nothing of it on the floor or in the report" {
  var player = practicing_the_dash()
  at_the_turn = player.picture()
  player.run_nonstop("wl1")
  player.fast_forward(800ms)
  player.press("s{up}")
  expect player.app.current_raid().reused.size == 2
  player.press("b")
  expect player.picture() == at_the_turn
  player.fast_forward(1m)
  expect player.picture() == at_the_turn

  var flawless = practicing_the_dash()
  expect player.follow_his_nose(83) == flawless.follow_his_nose(83)
  expect player.wait_for_report() == flawless.wait_for_report()
    and player.picture() == flawless.picture()
}

test "b steps back a stride at a time, puts the snacks back, and stops at the turn" {
  var player = practicing_the_dash()
  player.run_nonstop("ws2 wl3")
  player.press(" ")
  player.fast_forward(2s)
  expect player.shows(["Snacks 110   Prints 43   Family home in 2:37"])
    and not player.shows(["ham 20"])
  map = player.row_of("Family home") + 1
  (snacks_left, biscuits_left) =
    (player.screen().lines()[map].count("*"), player.screen().count("biscuit 5"))

  player.press("b")
  expect player.shows(["Snacks 85   Prints 39   Family home in 2:38", "ham 20"])
  expect player.screen().count("biscuit 5") == biscuits_left + 1
  expect player.screen().lines()[map].count("*") > snacks_left

  player.press("B")
  expect player.shows(["Snacks 85   Prints 36   Family home in 2:40"])
  player.press("s{down}")
  picture = player.picture()
  player.press("b")
  expect player.picture() == picture
}

test "b aims him straight ahead, and leaves the chosen gait and stride alone" {
  var player = practicing_the_dash()
  player.run_nonstop("ws2 wl3")
  player.press("2{right}{down}")
  expect routes.word_for(player.app.current_raid().next_move()) == "tm4"
  player.press("b")
  expect routes.word_for(player.app.current_raid().next_move()) == "tm2"
}

test "s, b and h change nothing on the way home in a real raid, or in its pause" {
  var player = at_the_door()
  player.run_nonstop("tm2 tm2 tm2")
  player.press("t")
  player.run_nonstop("tm2")
  player.fast_forward(1s)
  var twin = Player { app: player.app }
  pause = each("", "p")
  player.press("{pause}{each("s", "b", "h")}")
  _ = twin.screen()
  twin.press(pause)
  expect player.picture() == twin.picture()
  expect ["Best", "No way", "niff", " b back", "ractice"].all(text => not player.shows([text]))

  player.press(pause)
  twin.press(pause)
  expect player.picture() == twin.picture() and player.wait_for_report() == twin.wait_for_report()
}

test "s and b do nothing in a practice's pause, count or report" {
  var player = at_stage(each(Stage.practice_pause, :practice_count, :practice_verdict))
  var twin = Player { app: player.app }
  _ = twin.screen()
  player.press("bsp")
  twin.press("p")
  expect player.picture() == twin.picture()
}

// The screen once he has sat down, and then the report, after he has followed every sniff.
fn Player.sit_and_finish(edit self) -> List<List<Run>> {
  @fast_forward(2s)
  @press("s2{left}{left}{up}{up}")
  sitting = @picture()

  best = @app.practice?.best() else panic("there's plenty of time")
  _ = @follow_his_nose(best.score)
  expect @wait_for_report().contains("Score {"{best.score}".pad_start(5)} ")
  expect @shows(["Your real raid scored 49."]) and @app.best.get(0)?.score == 49
  sitting + @picture()
}

// The model is the list of strides that stand. A practice that made only those has to look the
// same.
test "whatever he undoes, the practice goes on as if he had never made it" (
  tries: [(Try, u8); 16],
) {
  set_time_limit(120s)
  var player = practicing_the_dash()
  var direct = Player { app: player.app }, kept = List<Text>()
  for (attempt, ticks) in tries {
    match attempt {
      :stride(order) => {
        from = player.app.current_raid().edge
        player.run_nonstop(order.word())
        raid = player.app.current_raid()
        if raid.edge != from {
          kept.push(routes.word_for(raid.flight?.move else panic("he isn't moving")))
          player.press(" ")
        }
      }
      :sniff => player.press("s")
      :step_back => {
        player.press("b")
        _ = kept.pop()
      }
      :start_over => if ticks % 4 == 0 {
        player.press("ph")
        kept.clear()
      }
    }

    player.fast_forward(raids.tick * Int(ticks % 48))
  }

  _ = direct.screen()
  direct.run_nonstop(kept.join(" "))
  if not kept.is_empty() { direct.press(" ") }
  expect player.sit_and_finish() == direct.sit_and_finish()
}

// What's written in the wall below the floor, from left to right, as in "-25 under 147". The number
// is the tile that it ends with, which is found from a room's sign and not from the camera.
fn Player.wall(edit self) -> List<Text> {
  lines = @screen().lines().map(line => "{line}")
  top = (lines.find_where(line => line.contains("┼")) else panic("there's no map")) + 1
  door = @app.raid.house.signs
    .filter_map(sign => {
      (before, after) = lines[top].cut_text(" {sign.name} ")
      after.map(_ => before.char_count() - 2 * sign.x)
    })
    .first()

  var found = List<Text>(), word = ""
  for column, char in "{lines[top + scene.height - 1]} ".char_list() {
    if char is not '█' | ' ' | '"' | '\'' {
      word.push_char(char)
    } else if not word.is_empty() {
      end = column - (door else panic("no sign is in sight"))
      found.push("{word} under {F64(end) / 2.0 - 1.0}")
      word.clear()
    }
  }

  found
}

// This window is wide enough for a whole house.
const whole_house = (400, 24)

// All that's written in the wall, once the family has finished its count.
fn Player.whole_wall(edit self) -> List<Text> {
  _ = @wait_for_report()
  @session.resize(whole_house)
  @press(right.repeat(40))
  found = @wall()
  @session.resize((80, 24))
  found
}

test "nothing is written for a real raid's poor strides, or for following every sniff" {
  var player = at_the_door()
  player.run_nonstop(routes.cottage_dash)
  player.press("t")
  for word in dash_reversed.words() {
    player.run_nonstop(word)
    expect player.wall().is_empty()
  }

  player.fast_forward(2s)
  expect player.shows(["Who did THIS?"]) and player.wall().is_empty()
  expect player.whole_wall().is_empty() and player.shows(["Score    49 "])
  expect not player.shows(["slip"])
  player.press("h")
  _ = player.follow_his_nose(83)
  expect player.whole_wall().is_empty() and player.shows(["Score    83 ", "No slips"])
}

test "a slip is written under its stride before any paw lands, and is still there after a pause" {
  var player = practicing_the_dash()
  player.run_nonstop("wl1")
  expect player.app.current_raid().flight?.ticks == 0 and player.wall() == ["-25 under 147"]
  player.press("p")
  expect not player.shows(["-25"])
  player.press("p")
  expect player.wall() == ["-25 under 147"]
  _ = player.follow_his_nose(58)
  expect player.whole_wall() == ["-25 under 147"] and player.shows(["Score    58 "])
  expect player.screen().lines()[player.row_of("real raid scored")]
    == "│ Your real raid scored 49.                                 1 slip cost you 25 │"
}

test "looking along the trail shows every slip, and the next raid or practice has a bare wall" {
  var player = practicing_the_dash()
  player.run_nonstop(dash_reversed)
  expect player.wait_for_report().contains("Score    49 ")
    and player.shows([" 3 slips cost you 34 "])
  player.press(left.repeat(40))
  expect player.wall().is_empty()
  player.press(right.repeat(40))
  expect player.wall() == ["-4 under 127", "-5 under 130", "-25 under 147"]

  player.press(each("h", "r", "m\r"))
  expect player.wall().is_empty()
  player.session.resize(whole_house)
  expect player.wall().is_empty()
}

test "nothing is written for a refused stride, or for one that keeps the best" {
  var player = practicing_the_dash()
  player.run_nonstop("bs1")
  expect player.shows(["A bound would skid"]) and player.wall().is_empty()
  player.run_nonstop("ws2 ts3")
  expect player.shows(["Best from here: 83 "]) and player.wall().is_empty()
  _ = player.follow_his_nose(83)
  expect player.wait_for_report().contains("No slips")
}

test "slips by the back door stay in the wall while the family counts" {
  var player = practicing_one_trot()
  expect player.shows(["Best from here: 0 "])
  for (best, wall) in [(-1, "-1 under 7"), (-1, "-1 under 7"), (-3, "-2 under 1, -1 under 7")] {
    player.run_nonstop("ws2")
    expect player.shows(["Best from here: {best} "]) and player.wall().join(", ") == wall
  }

  player.fast_forward(1600ms)
  expect player.shows(["Who did THIS?"]) and player.wall() == ["-2 under 1", "-1 under 7"]
  expect player.wait_for_report().contains(" 2 slips cost you 3 ")
}

test "the stride that leaves no way out is written as late, and nothing is written after it" {
  var player = after_a_late_turn("tm2 tm2 tm2", 3600ms)
  player.press("h")
  player.run_nonstop("bs3")
  expect player.wall() == ["-1 under 23"]
  player.run_nonstop("ws2")
  expect player.shows(["No way out in time"]) and player.wall() == ["late under 13"]
  player.run_nonstop("ws2")
  expect player.whole_wall() == ["late under 13", "-1 under 23"] and player.shows(["Caught"])
  expect player.shows([" 2 slips cost you the raid "]) and not player.shows(["…"])
}

test "nothing is written if there was no way out from the turn" {
  var player = after_a_late_turn("tm2 tm2 tm2", 3150ms)
  player.press("h ")
  expect player.whole_wall().is_empty() and player.shows(["No slips"])
}

test "a late stride from the doorway is written whole, though it sticks out over the garden" {
  var player = after_a_late_turn("wm2", 1750ms)
  player.press("h")
  player.run_nonstop("ws2 ws2")
  expect player.wall() == ["late under 0"]
  expect player.wait_for_report().contains(" 1 slip cost you the raid ")
}

test "a slip that b undoes leaves the wall and the report, and the earlier ones stay" {
  var player = after_a_late_turn("tm2 tm2 tm2", 3600ms)
  player.press("h")
  player.run_nonstop("bs3 ws2")
  player.fast_forward(each(0ms, 800ms))
  player.press("b")
  _ = player.follow_his_nose(-7)
  expect player.whole_wall() == ["-1 under 23"] and player.shows([" 1 slip cost you 1 "])
}

// The number after "Best from here:", if there's a way out in time.
fn Player.best_shown(edit self) -> Int? { @number_after("Best from here: ") }

// A stride as the player saw it begin: its first tile, and the best before and after.
data Watched { tile: Int, before: Int?, after: Int? }

// What the wall should say for it.
fn Watched.writing(self) -> Text? {
  match (@before, @after) {
    (some(_), none) => "late under {@tile}"
    (some(before), some(after)) if after != before => "{after - before} under {@tile}"
    else => none
  }
}

// Tries one stride and sits, and returns what he saw, unless it was refused.
fn Player.watch(edit self, word: Str) -> Watched? {
  (from, before) = (@app.current_raid().edge, @best_shown())
  @run_nonstop(word)
  raid = @app.current_raid()
  if raid.edge == from { return none }

  tile = raid.flight?.move.column(1) else panic("he isn't moving")
  watched = Watched { tile, before, after: @best_shown() }
  expect @wall().first_where(text => text.ends_with(" under {tile}")) == watched.writing()
  @press(" ")
  watched
}

// The model is the strides that stand, with what the screen gave as the best around each.
test "the wall and the report have just the falls that he could have seen, on any clock" (
  tries: [(Try, u8); 12],
  ticks_lost: u8,
) {
  set_time_limit(120s)

  // With 24 seconds he has no stride to spare, so most slips are late.
  time_left = each(24s, 34s - raids.tick * Int(ticks_lost))
  var player = after_a_late_turn(routes.cottage_dash, time_left)
  player.press("h")
  player.session.resize(whole_house)
  at_the_turn = player.best_shown()
  var kept = List<Watched>()
  for (attempt, ticks) in tries {
    match attempt {
      :stride(order) => if player.watch(order.word()) is some(watched) { kept.push(watched) }
      :sniff => {
        player.press("s")
        if player.scent() is some(word) { kept.push(player.watch(word) else panic("it's barred")) }
      }
      :step_back => if ticks % 2 == 0 {
        player.press("b")
        _ = kept.pop()
      }
      :start_over => if ticks % 8 == 0 {
        player.press("ph")
        kept.clear()
      }
    }

    player.fast_forward(raids.tick * Int(ticks % 48))
  }

  // He makes no more slips. With no way out, any stride that's open will do until he's caught.
  at_the_end = player.best_shown()
  if at_the_end is some(best) {
    _ = player.follow_his_nose(best)
  } else {
    while player.app.screen is :playing { player.run_nonstop("bl2 bm2 bs2 ws2 ws1 ws3") }
  }

  written = kept.filter_map(watched => watched.writing()).reversed()
  expect player.whole_wall() == written

  // The costs account for all that he fell short of the best.
  count = if written.size == 1 { "1 slip" } else { "{written.size} slips" }
  summary = match (at_the_turn, at_the_end) {
    (some(_), none) => "{count} cost you the raid"
    (some(best), some(score)) if score != best => "{count} cost you {best - score}"
    else => "No slips"
  }

  expect player.shows([" {summary} │"])
}
