// What a way home is and what it scores, a stride at a time, and what makes one the best. None of
// this ever runs.
//
// A stride home takes 32 ticks. That's spelled out, and not taken from `ticks_per_stride_home`, so
// that a mistake in the code's number can't be in the claims too.
part of guide

spec fn all_treats(house: House) -> [Treat] {
  house.snacks.entry_list().map(entry => Treat { spot: entry.key, snack: entry.value })
}

// The snacks that are still on the floor.
spec fn treats_at(raid: Raid) -> [Treat] {
  all_treats(raid.house).filter(treat => not raid.loot.has(treat.spot))
}

spec fn end_of(stride: Stride) -> Int { stride.from - stride.pace.tiles() }

spec fn is_next(edge: Int, lane: Int, stride: Stride) -> Bool {
  stride.heading is :home and stride.from == edge and lane - 1 <= stride.lane <= lane + 1
}

spec fn can_make(turn: Raid, edge: Int, lane: Int, stride: Stride) -> Bool {
  is_next(edge, lane, stride) and stride.is_open(turn.house)
}

// Whether a route gets him out in time, after he has made this many strides since the turn.
spec fn leads_home(turn: Raid, edge: Int, lane: Int, strides: Int, route: [Stride]) -> Bool {
  stride = route.first() else return false
  ticks_left = turn.ticks_left() - 32 * strides
  can_make(turn, edge, lane, stride)
    and if end_of(stride) <= 0 {
      route.size == 1 and ticks_left > 0 and raids.is_out_after(stride, min(ticks_left, 32))
    } else {
      ticks_left > 32 and leads_home(turn, end_of(stride), stride.lane, strides + 1, route[1..])
    }
}

// Whether this paw will make a new print, if it's muddy.
spec fn lands_on_bare_floor(turn: Raid, stride: Stride, paw: Paw) -> Bool {
  any spot: Spot {
    stride.lands_on(paw, spot)
      and not turn.house.ground(spot).is_dark
      and not turn.trail.prints.has(spot)
  }
}

// How many prints a stride makes, after he has made this many since the turn.
spec fn prints_of(turn: Raid, strides: Int, stride: Stride) -> Int {
  Paw.all.count(paw => lands_on_bare_floor(turn, stride, paw) and turn.trail.mud.on(paw) > strides)
}

spec fn prints_by(turn: Raid, strides: Int, route: [Stride]) -> Int {
  stride = route.first() else return 0
  prints_of(turn, strides, stride) + prints_by(turn, strides + 1, route[1..])
}

spec fn passes_over(route: [Stride], treat: Treat) -> Bool {
  any stride in route { raids.crosses(stride, treat.spot, treat.snack) }
}

// A snack counts once, however many strides cross it.
spec fn worth_to(stop: Stop, route: [Stride], treat: Treat) -> Int {
  if passes_over(route, treat) and not stop.taken.has(treat) { treat.snack.worth } else { 0 }
}

// What a route adds to the score.
spec fn gain_by(turn: Raid, stop: Stop, route: [Stride]) -> Int {
  treats_at(turn).sum(treat => worth_to(stop, route, treat)) - prints_by(turn, stop.strides, route)
}

spec fn Way.is_real(self, turn: Raid, stop: Stop) -> Bool {
  leads_home(turn, stop.edge, stop.lane, stop.strides, @route)
    and @route[0] == @next
    and @route.size == @strides
    and @strides <= stop.edge <= Size.max_items()
    and gain_by(turn, stop, @route) == @gain
}

// Whether there is a way, and it scores more than this route, or as much in no more strides.
spec fn is_as_good(turn: Raid, stop: Stop, best: Way?, route: [Stride]) -> Bool {
  gain = gain_by(turn, stop, route)
  best is some(way) and (way.gain > gain or (way.gain == gain and way.strides <= route.size))
}

spec fn is_best(turn: Raid, stop: Stop, best: Way?) -> Bool {
  (if best is some(way) { way.is_real(turn, stop) } else { true }) and every route: [Stride] {
    if leads_home(turn, stop.edge, stop.lane, stop.strides, route) {
      is_as_good(turn, stop, best, route)
    }
  }
}

spec fn are_all_best(turn: Raid, ways: Map<Stop, Way?>) -> Bool {
  every stop, best in ways { is_best(turn, stop, best) }
}

// Whether no way home that begins with this stride is better.
spec fn beats_all_by(turn: Raid, stop: Stop, next: Stride, best: Way?) -> Bool {
  every route: [Stride] {
    if leads_home(turn, stop.edge, stop.lane, stop.strides, route) and route[0] == next {
      is_as_good(turn, stop, best, route)
    }
  }
}

spec fn lies_astride(treat: Treat, edge: Int) -> Bool {
  first = treat.spot.x - treat.snack.tiles / 2
  first < edge < first + treat.snack.tiles
}

spec fn Stop.is_sound(self) -> Bool {
  every treat in @taken { lies_astride(treat, @edge) }
}

spec fn OpenStride.is_right(self, turn: Raid) -> Bool {
  @marking == Paw.all.filter(paw => lands_on_bare_floor(turn, @stride, paw))
    and @crossed == treats_at(turn).filter(treat => raids.crosses(@stride, treat.spot, treat.snack))
    and @astride == treats_at(turn).filter(treat => lies_astride(treat, end_of(@stride)))
}

spec fn are_all_open_strides(turn: Raid, edge: Int, lane: Int, open_strides: [OpenStride]) -> Bool {
  every open in open_strides {
    open.is_right(turn) and can_make(turn, edge, lane, open.stride)
  }
    and every stride: Stride {
      if can_make(turn, edge, lane, stride) {
        any open in open_strides { open.stride == stride }
      }
    }
}

// A way home never reaches back past where it began.
proof fn stays_ahead(turn: Raid, edge: Int, lane: Int, strides: Int, route: [Stride]) {
  require leads_home(turn, edge, lane, strides, route)
  claim every stride in route { stride.heading is :home and stride.from <= edge }
}

// Whether a stride leads from one stop to the other.
spec fn comes_after(turn: Raid, stop: Stop, stride: Stride, after: Stop) -> Bool {
  after.edge == end_of(stride)
    and after.lane == stride.lane
    and after.strides == stop.strides + 1
    and every treat in treats_at(turn) {
      after.taken.has(treat)
        == (lies_astride(treat, after.edge)
          and (stop.taken.has(treat) or raids.crosses(stride, treat.spot, treat.snack)))
    }
}

// A stop forgets the snacks that are wholly behind him, and no later stride can cross those.
proof fn gains_add_up(turn: Raid, stop: Stop, after: Stop, route: [Stride]) {
  require stop.is_sound() and leads_home(turn, stop.edge, stop.lane, stop.strides, route)
  require comes_after(turn, stop, route[0], after) and after.edge > 0

  claim gain_by(turn, stop, route)
    == gain_by(turn, stop, [route[0]]) + gain_by(turn, after, route[1..])

  stays_ahead(turn, after.edge, after.lane, after.strides, route[1..])
  prove every treat in treats_at(turn) {
    worth_to(stop, route, treat)
      == worth_to(stop, [route[0]], treat) + worth_to(after, route[1..], treat)
  }
}

// The ways home that begin with a stride are just that stride and then a way home from its end.
proof fn ways_join(turn: Raid, stop: Stop, next: Stride, after: Stop) {
  require stop.is_sound() and can_make(turn, stop.edge, stop.lane, next)
  require comes_after(turn, stop, next, after) and after.edge > 0
  require turn.ticks_left() - 32 * stop.strides > 32

  claim every route: [Stride] {
    if route.size > 0 and route[0] == next {
      leads_home(turn, stop.edge, stop.lane, stop.strides, route)
        == leads_home(turn, after.edge, after.lane, after.strides, route[1..])
    }
  }

  claim every route: [Stride] {
    if leads_home(turn, stop.edge, stop.lane, stop.strides, route) and route[0] == next {
      gain_by(turn, stop, route) == gain_by(turn, stop, [next]) + gain_by(turn, after, route[1..])
    }
  } by {
    gains_add_up(turn, stop, after, route)
  }
}

// Whether a route gets him out in time, from where he is now.
spec fn is_way_home(raid: Raid, route: [Stride]) -> Bool {
  leads_home(raid, raid.edge, raid.lane, 0, route)
}

spec fn worth_by(raid: Raid, route: [Stride]) -> Int {
  treats_at(raid).sum(treat => if passes_over(route, treat) { treat.snack.worth } else { 0 })
}

// The final score by that route, going by the snacks, the prints and the mud as they are now.
spec fn score_by(raid: Raid, route: [Stride]) -> Int {
  snacks = raid.loot.values().sum(snack => snack.worth) + worth_by(raid, route)
  snacks - raid.trail.prints.size - prints_by(raid, 0, route)
}

// No way home scores more, and one that begins with the next stride scores just as much. There's no
// best only if there's no way.
spec fn is_best_from(raid: Raid, best: BestWay?) -> Bool {
  every route: [Stride] {
    if is_way_home(raid, route) { best is some(given) and score_by(raid, route) <= given.score }
  }
    and if best is some(given) {
      any route: [Stride] {
        is_way_home(raid, route) and given.next == route[0] and score_by(raid, route) == given.score
      }
    }
}

spec fn strides_since(turn: Raid, raid: Raid) -> Int {
  (turn.ticks_left() - raid.ticks_left()) / 32
}

// Whether he has spent all the time since the turn on whole strides, and the floor ahead of him is
// as it was.
spec fn goes_on_from(turn: Raid, raid: Raid) -> Bool {
  strides = strides_since(turn, raid)
  identical(raid.house, turn.house)
    and strides >= 0
    and raid.ticks_left() == turn.ticks_left() - 32 * strides
    and every paw: Paw {
      raid.trail.mud.on(paw) == max(turn.trail.mud.on(paw) - strides, 0)
    }
    and every spot: Spot {
      if spot.x < raid.edge { raid.trail.prints.has(spot) == turn.trail.prints.has(spot) }
    }
    and every spot, _ in turn.loot { raid.loot.has(spot) }
    and every treat in treats_at(turn) {
      if raid.loot.has(treat.spot) {
        raid.edge < treat.spot.x - treat.snack.tiles / 2 + treat.snack.tiles
      }
    }
}

// So the claim on `best_way_from` covers the report's best, which is from the turn.
pub proof fn the_turn_goes_on_from_itself(turn: Raid) { claim goes_on_from(turn, turn) }

spec fn is_stop_of(turn: Raid, raid: Raid, stop: Stop) -> Bool {
  stop.edge == raid.edge
    and stop.lane == raid.lane
    and stop.strides == strides_since(turn, raid)
    and every treat in treats_at(turn) {
      stop.taken.has(treat) == (lies_astride(treat, raid.edge) and raid.loot.has(treat.spot))
    }
}

proof fn same_ways(turn: Raid, raid: Raid, edge: Int, lane: Int, strides: Int, route: [Stride]) {
  require goes_on_from(turn, raid) and edge <= raid.edge and strides >= 0

  claim leads_home(raid, edge, lane, strides, route)
    == leads_home(turn, edge, lane, strides_since(turn, raid) + strides, route)
  claim if leads_home(raid, edge, lane, strides, route) {
    prints_by(raid, strides, route) == prints_by(turn, strides_since(turn, raid) + strides, route)
  }

  if route.first() is some(stride) and is_next(edge, lane, stride) {
    prove every paw: Paw {
      lands_on_bare_floor(raid, stride, paw) == lands_on_bare_floor(turn, stride, paw)
    }

    prove prints_of(raid, strides, stride)
      == prints_of(turn, strides_since(turn, raid) + strides, stride)
    same_ways(turn, raid, end_of(stride), stride.lane, strides + 1, route[1..])
  }
}

proof fn the_stop_has_all_that_matters(turn: Raid, raid: Raid, stop: Stop, route: [Stride]) {
  require goes_on_from(turn, raid) and is_stop_of(turn, raid, stop)

  claim is_way_home(raid, route) == leads_home(turn, stop.edge, stop.lane, stop.strides, route)
  claim if is_way_home(raid, route) {
    score_by(raid, route)
      == raid.loot.values().sum(snack => snack.worth)
        - raid.trail.prints.size
        + gain_by(turn, stop, route)
  }

  same_ways(turn, raid, raid.edge, raid.lane, 0, route)
  if is_way_home(raid, route) {
    stays_ahead(raid, raid.edge, raid.lane, 0, route)
    prove every treat in all_treats(turn.house) {
      (if raid.loot.has(treat.spot) or not passes_over(route, treat) {
        0
      } else {
        treat.snack.worth
      }) == if turn.loot.has(treat.spot) { 0 } else { worth_to(stop, route, treat) }
    }

    prove treats_at(turn).sum(treat => worth_to(stop, route, treat))
      == all_treats(turn.house)
        .sum(treat => if turn.loot.has(treat.spot) { 0 } else { worth_to(stop, route, treat) })
    prove all_treats(raid.house) == all_treats(turn.house)
    prove worth_by(raid, route)
      == all_treats(turn.house)
        .sum(treat => if raid.loot.has(treat.spot) or not passes_over(route, treat) {
          0
        } else {
          treat.snack.worth
        })
  }
}
