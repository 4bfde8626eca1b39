// These tests judge the guide by playing real raids, a tick at a time.
import ./house { House }
import ./houses
import ./routes { Order, all_paces }
import ./test_houses { LittleMud, mud_of, one_room }
import ./verdict

// The raid at the moment when his next stride could begin, which is what the guide goes by. If he's
// sitting, that's a tick from now, since getting up takes one.
fn Raid.when_ready(take self) -> Raid {
  if @under_way is none { @advance() }
  routes.seated(self)
}

// The raid one tick before its turn, so that he can still set off without sitting. He waits at the
// end of the route, if that leaves him more than `time_left`.
fn before_the_turn(house: House, route: Str, time_left: Duration = 1h) -> Raid {
  var raid = Raid.new(house)
  routes.run_nonstop(edit raid, "{route} turn")
  expect raid.has_begun  // Otherwise the clock would never run down.
  while raid.under_way is some(under_way) and under_way.ticks < 23 { raid.advance() }
  while raid.time_left > time_left + raids.tick { raid.advance() }
  raid
}

// The raid as the next stride begins, if he makes it.
fn Raid.then(take self, word: Str) -> Raid? {
  from = @edge
  routes.run_nonstop(edit self, word)
  if @edge != from { self } else { none }
}

// A way home, and what it really scored.
data Played { score: Int, words: List<Text> }

// Takes every stride that the guide gives. The best has to hold still all the way.
fn Guide.follow(self, take raid: Raid) -> Played? {
  promised = try @best_way_from(raid.when_ready())
  var words = List<Text>()
  loop {
    best = @best_way_from(raid.when_ready()) else panic("the way ran out of time")
    expect best.score == promised.score
    word = routes.word_for(best.next else break)
    raid = raid.then(word) else panic("he didn't make {word}")
    words.push(word)
  }

  result = verdict.of(routes.seated(raid)) else panic("he isn't home")
  expect result.rank != :caught and result.score == promised.score
  Played { score: result.score, words }
}

fn best_way_in_words(raid: Raid) -> Text {
  played = Guide.new(raid.when_ready()).follow(raid) else return "none"
  "{played.score} by {played.words.join(" ")}"
}

test "the best way from the Cottage's kitchen leaves the trail for more snacks" {
  expect best_way_in_words(before_the_turn(houses.cottage, routes.cottage_dash))
    == "83 by ws2 wl3 ws4 ts3 tm2 tl3 bm3 wl2 wl1 bl1 bl2 bl3 bl3 tl2 bl1 bl2 bm2"
}

test "with less time, the best way is shorter and scores less" {
  expect best_way_in_words(before_the_turn(houses.cottage, routes.cottage_dash, 25s))
    == "67 by ts2 tl3 tl2 tl3 bl3 wl2 wl1 bl1 bl2 bl3 bl3 tl2 bl1 bl2 bm2"
}

test "the best way may get out in mid-stride, on the clock's last tick" {
  (time_left, start) =
    each((3600ms, "-6 by bl3 tl2 bl2"), (3550ms, "-7 "), (3200ms, "-8 "), (3150ms, "none"))
  expect best_way_in_words(before_the_turn(houses.cottage, "tm2 tm2 tm2", time_left))
    .starts_with(start)
}

test "the best way from the far end of the Manor takes 27 strides" {
  raid = before_the_turn(houses.manor, routes.manor_dash)
  played = Guide.new(raid.when_ready()).follow(raid) else panic("there's no way")
  expect (played.score, played.words.size, played.words[0]) == (120, 27, "wm1")
}

// Every stride that the keys can choose from this lane.
fn words_from(lane: Lane) -> List<Text> {
  lanes = [lane - 1, lane, lane + 1].filter(other => 0 <= other <= 4)
  all_paces.flat_map(pace => lanes.map(other => Order { pace, lane: Lane(other) }.word()))
}

// How a way home from this lane ranks, with ties broken as NOTES.md says. The least is the best.
// The order of the gaits and the lengths is spelled out, so that it doesn't come from the guide's.
fn Played.rank(self, lane: Lane) -> (Int, Int, Int, Int, Int) {
  first = @words[0]
  gait = "wtb".find(first[0]) else panic("no such gait")
  length = "sml".find(first[1]) else panic("no such length")
  shift = [0, -1, 1].find(Int(first[2] - '0') - lane) else panic("no such lane")
  (-@score, @words.size, gait, length, shift)
}

// Plays each stride that he can make next, and has `rest_of` find the way on from there.
fn best_of_all_strides(raid: Raid, rest_of: fn(Raid) -> Played?) -> Played? {
  ways = words_from(raid.lane).filter_map(word => {
    next = try raid.then(word)
    taken = routes.word_for(try next.under_way?.stride)
    rest = try rest_of(next)
    some(Played { score: rest.score, words: [taken] + rest.words })
  })

  ways.min_by(way => way.rank(raid.lane))
}

// The slow model, which plays every way home to its end.
fn best_of_all_ways(raid: Raid) -> Played? {
  if not raid.has_no_stride_left() {
    return best_of_all_strides(raid, next => best_of_all_ways(next))
  }

  result = verdict.of(routes.seated(raid)) else panic("the raid isn't over")
  if result.rank is :caught { none } else { Played { score: result.score, words: [] } }
}

// A room of eleven columns, with snacks along the lanes, and rugs and obstacles anywhere.
fn closet(things: [(u8, u8, u8)], mud: [LittleMud; 4]) -> House {
  var plan = List.filled(11, List.filled(11, u8('.')))
  for (x, y, kind) in things {
    symbol = "bchrs###,TCP"[kind % 12]
    row = match symbol {
      'b' | 'c' | 'h' | 'r' | 's' => 2 * (y % 5) + 1
      'P' => 10 * (y % 2)
      else => y % 11
    }

    plan[row][x % 11] = symbol
  }

  one_room(plan.map(row => row.utf8_lossy()).join("\n"), mud_of(mud))
}

test "in a small house, the guide's way is the best of all ways, ties included" (
  things: [(u8, u8, u8); 10],
  mud: [LittleMud; 4],
  way_in: [Order; 3],
  ticks: u8,
) {
  set_time_limit(120s)
  route = way_in.map(order => order.word()).join(" ") + " ws2"
  var scout = Raid.new(closet(things, mud))
  routes.run_nonstop(edit scout, route)
  if not scout.has_begun { return }

  raid = before_the_turn(scout.house, route, raids.tick * (130 - Int(ticks % 130)))
  expect Guide.new(raid.when_ready()).follow(raid) == best_of_all_ways(raid)
}

test "a snack counts once, even if he leaves its lane and comes back to it" {
  // A roast and a sausage overlap in neighboring lanes, and short walks can cross each twice.
  house = closet([(u8(each(3..8)), 1, 3), (5, 2, 4)], [0, 0, 0, 0])
  raid = before_the_turn(house, each("bl3", "bm3", "bs3"))
  played = Guide.new(raid.when_ready()).follow(raid)
  expect played == best_of_all_ways(raid) and played?.score == 45
}

// Too many ways lead out of a real house to try them all. But if no first stride beats the guide
// anywhere, then no way does.
test "in a real house, wherever he strays, no stride leads to more than the guide's does" (
  straying: [Order; 6],
  ticks_lost: u8,
) {
  set_time_limit(120s)
  (number, way_in, time_left) = each(
    (0, routes.cottage_dash, 34s),
    (1, "bl3 tl2 tl3 bm3 bl3 bm2 bs1 bs1 bl1 bm1 bs1 bl0 wm0 tl1 wl2 wl3 ws4 ws3 wm2 tl3", 38s),
    (2, routes.manor_dash, 53s),
  )
  var raid = before_the_turn(houses.all[number], way_in, time_left - raids.tick * Int(ticks_lost))
  guide = Guide.new(raid.when_ready())
  for order in straying { raid = raid.then(order.word()) else continue }
  expect guide.follow(raid) == best_of_all_strides(raid, next => guide.follow(next))
}
