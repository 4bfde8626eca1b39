// Taking snacks, and the status line's promise of them.
import /src/houses
import /src/routes { Order }
import /src/test_houses { one_room, plan_with_row }
import ./player { Player }
import ./situations { at_the_door, at_the_door_of }

// He sits in lane 2 of the Cottage, before column 107. The first biscuit covers columns 114 to 118.
fn near_the_kitchen() -> Player {
  var player = at_the_door()
  player.run_and_sit("ws1 bm1 bl1 bl1 bl1 bl1 bl2 bm3 bl4 wl3 wl2")
  expect player.screen().contains("Snacks 0   Prints 36")
  player
}

// The amount after "Snacks +" on the screen, if there is one.
fn Player.promise(edit self) -> Int? { @number_after("Snacks +") }

// The screen's line along the middle of lane 2.
fn Player.middle_lane(edit self) -> Text { @screen().lines()[@row_of("Family home") + 8] }

test "a stride onto part of a snack's name takes it, and the next one finds nothing more" {
  var player = near_the_kitchen()
  expect player.middle_lane().count("biscuit 5") == 2
  player.run_and_sit("tl2")
  expect player.screen().contains("Snacks 5   Prints 40")
  expect player.middle_lane().count("biscuit 5") == 1
  player.run_and_sit("tl2")
  expect player.screen().contains("Snacks 5   Prints 44")
}

test "a snack begins on the first tile of its name" {
  (word, snacks, names_left) = each(("tm2", 5, 1), ("ts2", 0, 2))
  var player = near_the_kitchen()
  player.run_and_sit(word)
  expect player.screen().contains("Snacks {snacks} ")
  expect player.middle_lane().count("biscuit 5") == names_left
}

test "a snack ends on the last tile of its name, and can be taken from that end" {
  (route, counts) = each(
    ("ts2 wm1 ws2", "Snacks 5   Prints 48"),
    ("ts2 wl3 ws2", "Snacks 0   Prints 48"),
    ("ts2 wl3 ws2 turn wm2", "Snacks 5   Prints 49"),
  )
  var player = near_the_kitchen()
  player.run_and_sit(route)
  expect player.screen().contains(counts)
}

test "one stride can take two snacks" {
  var player = near_the_kitchen()
  player.run_and_sit("tl2 tl2 tl2 wl2")
  expect player.screen().contains("Snacks 10 ")
  player.run_and_sit("ts3")
  expect player.screen().contains("Snacks 35   Prints 54")
}

test "the status line promises the worth of the snacks that the next stride will take" {
  (route, word, promise): (Str, Str, Int?) = each(
    ("", "tl2", some(5)),
    ("", "tm2", some(5)),
    ("", "ts2", none),
    ("tl2", "tl2", none),
    ("ts2 wl3 ws2 turn", "wm2", some(5)),
    ("tl2 tl2 tl2 wl2", "ts3", some(25)),
  )
  var player = near_the_kitchen()
  player.run_and_sit(route)
  player.choose(word)
  expect player.promise() == promise
}

test "the promise stands beside the count of prints" {
  var player = near_the_kitchen()
  player.choose("tl2")
  expect player.screen().contains("Next stride: 4 new prints  Snacks +5 ")
}

test "a snack that the stride under way will take isn't promised again" {
  var player = near_the_kitchen()
  routes.run_nonstop(edit player.app.raid, "tl2")
  expect player.app.raid.under_way?.ticks == 0
  if each(false, true) { player.press("t") }
  for _ in 0..24 {
    expect player.promise() is none
    player.app.advance()
  }
}

test "nothing is promised for a stride that's refused" {
  var player = near_the_kitchen()
  player.choose("bs2")
  expect player.screen().contains("A bound would skid") and player.promise() is none
}

test "nothing is promised beyond the stride that takes him out" {
  // The biscuit's name sticks out through the door, in a lane that he could shift to from the
  // grass.
  var player = at_the_door_of(one_room(plan_with_row(3, "b.....")))
  routes.run_nonstop(edit player.app.raid, "ws2 turn ws2")
  player.choose("ws1")
  expect player.screen().contains("Last stride!") and player.promise() is none
}

test "after a refused stride in another lane, the promise is for the lane that he now aims at" {
  var player = at_the_door()
  player.run_and_sit("bm2 bl2 bl1 tl2 bl3 bl3 bl2 bl1 wl1 wl2 bs3 ts2 bs3")
  expect (player.app.raid.lane, player.app.raid.next_stride().lane) == (2, 3)
  player.choose("wm1")
  expect player.app.raid.next_stride().lane == 1 and player.promise() == 10
}

test "in any kitchen, each stride takes just the worth that was promised for it" (
  orders: List<(Order, u8)>,
  turn_at: u8,
) {
  (number, way_in) = each(
    (0, "bm2 bl2 bl1 tl2 bl3 bl3 bl2 bl1 wl1 wl2 bs3 ts2"),
    (1, "bl3 tl2 tl3 bm3 bl3 bm2 bs1 bs1 bl1 bm1 bs1 bl0 wm0 tl1"),
    (2, "bm2 bl3 tl2 bs2 ws3 bs2 bl3 bl2 bl2 bl1 bs1 bm2 bl1 bl2 bl1 bl1 bl1 wl2 wl3 wl3 tl3"),
  )
  var player = at_the_door_of(houses.all[number])
  routes.run_nonstop(edit player.app.raid, way_in)
  for at, (order, ticks) in orders.first_items(12) {
    // He chooses, and reads the promise, at any tick of the stride before.
    for _ in 0..ticks % 24 { player.app.advance() }
    if at == turn_at % 12 { player.app.raid.turn() }
    word = order.word()
    player.choose(word)
    promise = player.promise()

    before = routes.seated(player.app.raid)
    routes.run_nonstop(edit player.app.raid, word)
    taken = routes.seated(player.app.raid).loot_worth() - before.loot_worth()
    expect promise == if taken > 0 { some(taken) } else { none }
  }
}
