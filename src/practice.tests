import ./houses
import ./routes

// A practice in the Cottage. He waits at the end of the route, if that leaves more than
// `time_left`.
fn practicing(route: Str, time_left: Duration = 1h) -> Practice {
  var raid = Raid.new(houses.cottage)
  routes.run_and_sit(edit raid, route)
  expect raid.has_begun  // Otherwise the clock would never run down.
  while raid.time_left > time_left { raid.advance() }
  raid.turn()
  Practice.new(Frozen.of(Guide.new(raid.at_rest())))
}

test "a stride that makes the best fall is a slip, at its first tile" {
  var practice = practicing("tm2")
  routes.run_nonstop(edit practice, "ws2 ws2 ws2")
  expect practice.slips() == [Slip { x: 7, cost: :points(1) }, Slip { x: 1, cost: :points(2) }]
}

test "a refused stride is no slip, and nor is one that keeps the best without being the sniff's" {
  var practice = practicing(routes.cottage_dash)
  routes.run_nonstop(edit practice, "bs1")
  expect practice.raid.under_way is none and practice.slips().is_empty()
  routes.run_nonstop(edit practice, "ws2")
  expect practice.best_way()?.next.map(stride => routes.word_for(stride)) == "wl3"
  routes.run_nonstop(edit practice, "ts3")
  expect practice.best_way()?.score == 83 and practice.slips().is_empty()
}

test "the stride that leaves no way out is late, and those after it aren't slips" {
  var practice = practicing("tm2 tm2 tm2", 3600ms)
  routes.run_nonstop(edit practice, "bs3 ws2 ws2")
  expect practice.raid.edge == 8
  expect practice.slips() == [Slip { x: 23, cost: :points(1) }, Slip { x: 13, cost: :late }]
}

test "stepping back takes a slip away with its stride, and he can make it again" {
  var practice = practicing("tm2 tm2 tm2", 3600ms)
  routes.run_nonstop(edit practice, "bs3 ws2 ws2")
  slips = practice.slips()
  for count in [2, 1, 0, 0] {
    practice.undo_stride()
    expect practice.slips() == slips[..count]
  }

  routes.run_nonstop(edit practice, "bs3 ws2")
  expect practice.slips() == slips
}
