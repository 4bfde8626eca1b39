import ./house { House }
import ./houses
import ./routes

test "the ranks begin at a profit, at half of par and at par" {
  ranks = [0, 1, 29, 30, 59, 60].map(score => judge(:got_home, 10 + score, 10, 60).rank)
  expect ranks == [:bath_time, :suspected, :suspected, :framed, :framed, :perfect]
  expect judge(:got_home, 0, 0, 60).rank == :hungry
  expect judge(:caught, 140, 9, 60) == Verdict { snacks: 140, prints: 9, score: -9, rank: :caught }
}

// Runs a route, and waits for the raid to end.
fn play(house: House, route: Str) -> Raid {
  var raid = Raid.new(house)
  routes.run_nonstop(edit raid, route)
  while raid.has_begun and raid.ending is none { raid.advance() }
  raid
}

// The routes and their counts come from a search that was written apart from the game.
test "the cottage's par can be beaten in time" {
  route = """
    bm2 bl2 bl1 tl2 bl3 bl3 bl2 bl1 wl1 wl2 bs3 ts2 tl1 ws0 wl1 ts0 wl1 turn
    ws2 wl3 wl4 ws3 wm2 tl3 ts2 bs3 wl2 wl1 bl1 bl2 bl3 bl3 tl2 ws1 bm1 ws2 bs3 ws2 wl1
    """
  expect of(play(houses.cottage, route))
    == Verdict { snacks: 140, prints: 57, score: 83, rank: :perfect }
}

test "the terrace's par can be beaten in time" {
  route = """
    bl3 tl2 tl3 bm3 bl3 bm2 bs1 bs1 bl1 bm1 bs1 bl0 wm0 tl1 wl2 wl3 ws4 ws3 wm2 tl3 ts2 wl3 turn
    ws2 ws1 tm0 tl0 ws1 wl2 wl3 wl2 tl1 wm0 bl0 bs1 bm1 bl1 bs1 bs1 bm2 bl3 bm3 tl3 tl2 bl3
    """
  expect of(play(houses.terrace, route))
    == Verdict { snacks: 160, prints: 71, score: 89, rank: :perfect }
}

test "the manor's par can be beaten in time" {
  route = """
    bm2 bl3 tl2 bs2 ws3 bs2 bl3 bl2 bl2 bl1 bs1 bm2 bl1 bl2 bl1 bl1 bl1 wl2 wl3 wl3 tl3 ws2 ws1
    ws0 ws1 wl2 tl1 tl2 wl1 tl0 turn ws1 tl2 wl3 tl4 tl4 tl4 tl3 bs3 wl3 wl2 bl1 bl1 bl1 bl2 bl1
    bm2 bs1 bl1 bl2 bl2 bs3 bs2 wl3 bs2 tl2 bl3 bs2 ts1
    """
  expect of(play(houses.manor, route))
    == Verdict { snacks: 210, prints: 91, score: 119, rank: :perfect }
}

test "a dog who stays in the house is caught" {
  expect of(Raid.new(houses.cottage)) is none
  expect of(play(houses.cottage, "tm2"))?.rank == :caught
}
