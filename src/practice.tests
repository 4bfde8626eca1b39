import ./houses
import ./routes

// A practice in the Cottage. He waits at the end of the route, if that leaves more than
// `time_left`.
fn practicing(route: Str, time_left: Duration = 1h) -> Practice {
  var raid = Raid.new(houses.cottage)
  routes.finish(edit raid, route)
  while raid.time_left > time_left { raid.advance() }
  raid.turn()
  Practice.new(Frozen.of(Guide.new(raid.at_rest())))
}

// Runs without sitting, and returns as the last stride begins.
fn Practice.run(edit self, route: Str) {
  for word in route.words() {
    routes.choose(edit @raid, word)
    if not @raid.is_running { @raid.go_or_sit() }
    from = @raid.edge
    while @raid.edge == from and @raid.is_running and @raid.ending is none { @advance() }
  }
}

test "a stride that makes the best fall is a slip, at its first tile" {
  var practice = practicing("tm2")
  practice.run("ws2 ws2 ws2")
  expect practice.slips()
    == [Slip { tile: 7, cost: :points(1) }, Slip { tile: 1, cost: :points(2) }]
}

test "a refused stride is no slip, and nor is one that keeps the best without being the sniff's" {
  var practice = practicing(routes.cottage_dash)
  practice.run("bs1")
  expect practice.raid.flight is none and practice.slips().is_empty()
  practice.run("ws2")
  expect practice.best()?.next.map(move => routes.word_for(move)) == "wl3"
  practice.run("ts3")
  expect practice.best()?.score == 83 and practice.slips().is_empty()
}

test "the stride that leaves no way out is late, and those after it aren't slips" {
  var practice = practicing("tm2 tm2 tm2", 3600ms)
  practice.run("bs3 ws2 ws2")
  expect practice.raid.edge == 8
  expect practice.slips() == [Slip { tile: 23, cost: :points(1) }, Slip { tile: 13, cost: :late }]
}

test "stepping back takes a slip away with its stride, and he can make it again" {
  var practice = practicing("tm2 tm2 tm2", 3600ms)
  practice.run("bs3 ws2 ws2")
  slips = practice.slips()
  for count in [2, 1, 0, 0] {
    practice.step_back()
    expect practice.slips() == slips[..count]
  }

  practice.run("bs3 ws2")
  expect practice.slips() == slips
}
