// The terms of a raid's claims, and the rules that each tick and key keeps. None of this ever runs.
//
// The times are spelled out here. A tick is 50ms, a beat is 6 ticks out and 8 home, and so a stride
// is 24 ticks out and 32 home. If the claims took those from `tick`, `ticks_per_beat` or
// `beats_per_stride`, a mistake there would change the code and its claims alike, and be proved.
part of raid

// How many ticks into the stride a paw comes down. A beat is 0.3 seconds out, and 0.4 home.
spec fn StrideUnderWay.landing_tick(self, paw: Paw) -> Int {
  @stride.pace.gait.beat_of(paw) * if @stride.heading is :out { 6 } else { 8 }
}

spec fn StrideUnderWay.is_on_its_last_tick(self) -> Bool {
  @ticks + 1 == if @stride.heading is :out { 24 } else { 32 }
}

// Whether the next tick is this paw's beat.
spec fn Raid.is_about_to_land(self, paw: Paw) -> Bool {
  @ending is none
    and @under_way is some(under_way)
    and under_way.ticks + 1 == under_way.landing_tick(paw)
}

// Whether the next tick brings this paw down, muddy, on that spot, and the mud will show there.
spec fn Raid.is_about_to_mark(self, paw: Paw, spot: Spot) -> Bool {
  @is_about_to_land(paw)
    and @under_way is some(under_way)
    and under_way.stride.muddies(paw, spot, @house, @trail)
}

// Whether this paw has yet to land in the stride that's under way.
spec fn Raid.is_in_the_air(self, paw: Paw) -> Bool {
  @under_way is some(under_way) and under_way.ticks < under_way.landing_tick(paw)
}

// Whether a stride began on the last tick.
spec fn Raid.has_just_left(self) -> Bool { @under_way is some(under_way) and under_way.ticks == 0 }

// A paw's mud, once the stride under way is over.
spec fn Raid.mud_to_come(self, paw: Paw) -> Int {
  max(@trail.mud.on(paw) - if @is_in_the_air(paw) { 1 } else { 0 }, 0)
}

// Whether a spot has a print, once the stride under way is over.
spec fn Raid.has_print_to_come(self, spot: Spot) -> Bool {
  @trail.prints.has(spot) or any paw: Paw {
    @is_in_the_air(paw)
      and @under_way is some(under_way)
      and under_way.stride.muddies(paw, spot, @house, @trail)
  }
}

// The lane that the markers are in, if this pace is chosen.
spec fn Raid.lane_shown(self, pace: Pace) -> Int {
  Stride { from: @edge, lane: @aim, heading: @heading, pace }.lane_taken(@house)
}

// Whether this lane is within one of his own, and he wouldn't swerve out of it at this pace.
spec fn Raid.can_take(self, lane: Int, pace: Pace) -> Bool {
  0 <= lane <= 4
    and (lane - @lane).abs() <= 1
    and Stride { from: @edge, lane, heading: @heading, pace }.lane_taken(@house) == lane
}

// A lane key asks for the lane beside the markers, where `way` is -1 for up and 1 for down. They go
// there at any pace that lets him take it, even one that's chosen later. Until then they stay.
spec fn the_markers_obey(before: Raid, after: Raid, way: Int) -> Bool {
  shown = before.lane_shown(before.pace)
  asked = shown + way
  after.lane_shown(after.pace) == (if before.can_take(asked, before.pace) { asked } else { shown })
    and every pace: Pace {
      if before.can_take(asked, pace) { after.lane_shown(pace) == asked }
    }
}

// Whether his next stride would be refused.
spec fn Raid.is_barred(self) -> Bool { @next_stride().refusal(@house) is not none }

// A tick leaves the player's choices alone, except to use up a shift, or sit where he's barred.
spec fn the_choices_stand(before: Raid, after: Raid) -> Bool {
  identical(after.house, before.house)
    and (after.heading, after.pace) == (before.heading, before.pace)
    and after.aim == (if after.has_just_left() { after.lane } else { before.aim })
    and (after.is_running == before.is_running
      or (not after.is_running and after.under_way is none and before.is_barred()))
}

// He goes just when he's told to and the way is open, and makes the stride that was shown.
spec fn he_goes_just_when_he_may(before: Raid, after: Raid) -> Bool {
  if after.has_just_left() {
    before.is_running
      and not before.has_no_stride_left()
      and after.under_way?.stride == before.next_stride()
      and not before.is_barred()
  } else if after.ending is none and after.under_way is none and before.is_running {
    before.is_barred()
  } else {
    true
  }
}

// All four paws leave the floor as a stride begins, and each is in the air until its own beat. No
// stride begins with a paw of the last one still to land.
spec fn each_paw_steps_once(before: Raid, after: Raid) -> Bool {
  every paw: Paw {
    stays_up = before.is_in_the_air(paw) and not before.is_about_to_land(paw)
    if after.has_just_left() {
      after.is_in_the_air(paw) and not stays_up
    } else {
      after.is_in_the_air(paw) == stays_up
    }
  }
}

// A paw loses one mud on its beat, and none between beats. A new print belongs to a paw that has
// just landed there, no such landing is missed, and the old prints stay as they were.
spec fn only_landings_change_the_trail(before: Raid, after: Raid) -> Bool {
  every paw: Paw {
    after.trail.mud.on(paw)
      == max(before.trail.mud.on(paw) - if before.is_about_to_land(paw) { 1 } else { 0 }, 0)
  }
    and every spot, print in after.trail.prints {
      before.trail.prints.has(spot) or before.is_about_to_mark(print.paw, spot)
    }
    and every paw: Paw, spot: Spot {
      if before.is_about_to_mark(paw, spot) { after.trail.prints.has(spot) }
    }
    and every spot, print in before.trail.prints { after.trail.prints.get(spot) == print }
}

// A stride takes its full time, unchanged, and nothing else moves him.
spec fn a_stride_runs_its_course(before: Raid, after: Raid) -> Bool {
  stays_put = (after.edge, after.lane) == (before.edge, before.lane)
  if before.under_way is some(under_way) and not under_way.is_on_its_last_tick() {
    stays_put
      and after.under_way is some(later)
      and later.stride == under_way.stride
      and later.ticks == under_way.ticks + 1
  } else if after.under_way is some(next) {
    next.ticks == 0 and (after.edge, after.lane) == (next.stride.end(), next.stride.lane)
  } else {
    stays_put
  }
}

// The forecast rests on the mud and the prints that are to come. They hold still until the next
// stride begins, and are just what that stride finds.
spec fn the_forecast_comes_true(before: Raid, after: Raid) -> Bool {
  if after.has_just_left() {
    every paw: Paw { after.trail.mud.on(paw) == before.mud_to_come(paw) } and every spot: Spot {
      after.trail.prints.has(spot) == before.has_print_to_come(spot)
    }
  } else {
    every paw: Paw { after.mud_to_come(paw) == before.mud_to_come(paw) } and every spot: Spot {
      after.has_print_to_come(spot) == before.has_print_to_come(spot)
    }
  }
}

// Whether a snack's name covers this tile, wholly or in part. `spot` is where the plan puts it.
spec fn is_under_name(tile: Spot, spot: Spot, snack: Snack) -> Bool {
  tile.y == spot.y and match snack {
    :biscuit | :cheese | :sausage => spot.x - 2 <= tile.x <= spot.x + 2
    :roast => spot.x - 2 <= tile.x <= spot.x + 1
    :ham => spot.x - 1 <= tile.x <= spot.x + 1
  }
}

// Whether the first `reach` tiles of a stride carry him onto any part of a snack's name.
spec fn comes_to(stride: Stride, reach: Int, spot: Spot, snack: Snack) -> Bool {
  any tile: Spot {
    is_under_name(tile, spot, snack) and stride.runs_over(tile) and stride.place_at(tile.x) <= reach
  }
}

// Whether a stride carries him over any part of a snack's name.
pub spec fn crosses(stride: Stride, spot: Spot, snack: Snack) -> Bool {
  any tile: Spot { is_under_name(tile, spot, snack) and stride.runs_over(tile) }
}

// He keeps each snack, takes only those that his stride crosses, and has all of those by its end.
spec fn he_takes_the_snacks_on_his_way(before: Raid, after: Raid) -> Bool {
  every spot, _ in before.loot { after.loot.has(spot) }
    and every spot, snack in after.loot {
      before.loot.has(spot)
        or (before.under_way is some(under_way) and crosses(under_way.stride, spot, snack))
    }
    and if before.under_way is some(under_way) and under_way.is_on_its_last_tick() {
      every spot, snack in before.house.snacks {
        if crosses(under_way.stride, spot, snack) { after.loot.has(spot) }
      }
    }
}

// The snack that he'll have from this spot, once the stride under way is over.
spec fn Raid.snack_to_come(self, spot: Spot) -> Snack? {
  snack = try @house.snacks.get(spot)
  if @loot.has(spot) or (@under_way is some(under_way) and crosses(under_way.stride, spot, snack)) {
    snack
  } else {
    none
  }
}

// The snack that he'll have from this spot, if he then makes one more stride.
spec fn Raid.snack_after(self, stride: Stride, spot: Spot) -> Snack? {
  snack = try @house.snacks.get(spot)
  if crosses(stride, spot, snack) { snack } else { @snack_to_come(spot) }
}

// The promise rests on the snacks that are to come. They hold still until the next stride begins,
// and are just what he has then. That stride adds those that it crosses.
spec fn the_snacks_to_come_are_settled(before: Raid, after: Raid) -> Bool {
  every spot: Spot {
    if after.has_just_left() and after.under_way is some(under_way) {
      after.loot.get(spot) == before.snack_to_come(spot)
        and after.snack_to_come(spot) == before.snack_after(under_way.stride, spot)
    } else {
      after.snack_to_come(spot) == before.snack_to_come(spot)
    }
  }
}

// Whether his shoulders are through the back door, and no paw has yet to land in the house, this
// many ticks into a stride.
pub spec fn is_out_after(stride: Stride, ticks: Int) -> Bool {
  stride.heading is :home and stride.pace.tiles() * ticks >= stride.from * 32 and every paw: Paw {
    if ticks < 8 * stride.pace.gait.beat_of(paw) { stride.pace.place_of(paw) > stride.from }
  }
}

spec fn Raid.has_left_the_house(self) -> Bool {
  under_way = @under_way else return @heading is :home and @edge <= 0
  is_out_after(under_way.stride, under_way.ticks)
}

// The clock runs from his first stride, and in practice only during strides. The raid ends when his
// last stride does, or when the time is up, and he's caught only if he's still in the house then.
spec fn the_clock_ends_the_raid(before: Raid, after: Raid) -> Bool {
  is_out = after.has_left_the_house()
  is_thinking = before.clock_waits_between_strides and before.under_way is none
  after.has_begun == (before.has_begun or after.has_just_left())
    and after.time_left
      == (if before.has_begun and not is_thinking {
        before.time_left - 50ms
      } else {
        before.time_left
      })
    and (after.ending == :got_home)
      == (is_out and (after.under_way is none or after.time_left <= 0s))
    and (after.ending == :caught) == (after.time_left <= 0s and not is_out)
}

// A dog who gets home in the middle of a stride is spared no print, and misses no snack.
spec fn getting_home_cuts_nothing_short(before: Raid, after: Raid) -> Bool {
  if after.ending == :got_home {
    every spot: Spot {
      after.has_print_to_come(spot) == after.trail.prints.has(spot)
    }
      and every spot, snack in before.house.snacks {
        every tile: Spot {
          if tile.x >= 0
              and is_under_name(tile, spot, snack)
              and before.under_way is some(under_way) {
            if under_way.stride.runs_over(tile) { after.loot.has(spot) }
          }
        }
      }
  }
}

// The order that he takes them in doesn't matter.
proof fn same_snacks_are_worth_the_same(one: Map<Spot, Snack>, other: Map<Spot, Snack>) {
  require every spot: Spot { one.get(spot) == other.get(spot) }
  claim worth_of(one) == worth_of(other)

  permutation_of_equal_maps(one, other)
}

// This needs only rules that `Raid.advance` claims, so it holds of every tick too. What his snacks
// will be worth grows only as a stride begins, and by just what was promised. By the end of a
// stride, he has all of that.
pub proof fn the_promised_worth_comes_true(before: Raid, after: Raid) {
  require the_choices_stand(before, after) and he_goes_just_when_he_may(before, after)
  require a_stride_runs_its_course(before, after) and he_takes_the_snacks_on_his_way(before, after)
  require the_snacks_to_come_are_settled(before, after)

  claim worth_of(after.loot_to_come())
    == worth_of(before.loot_to_come())
      + if after.has_just_left() { before.worth_ahead() } else { 0 }
  claim if after.under_way is none or after.has_just_left() {
    after.loot_worth() == worth_of(before.loot_to_come())
  }

  if after.has_just_left() {
    same_snacks_are_worth_the_same(after.loot_to_come(), before.loot_after_next_stride())
  } else {
    same_snacks_are_worth_the_same(after.loot_to_come(), before.loot_to_come())
  }

  if after.under_way is none or after.has_just_left() {
    same_snacks_are_worth_the_same(after.loot, before.loot_to_come())
  }
}
