// One raid on one house, from the back door to the kitchen and back, a tick at a time.
//
// The player's choices are always about the next stride. One that has begun is finished as it is.
part raid_rules

import ./gait { Pace, Paw, beats_per_stride }
import ./house { House, Lane, Snack, middle_lane, spine_row }
import ./stride { Landing, Stride }
import ./trail { Heading, Spot, Trail, mark_for }

pub const tick = 50ms

// He dashes out, and comes home a little more carefully.
table ticks_per_beat(heading: Heading) -> Int {
  :out  => 6
  :home => 8
}

// `ticks` is how many have passed since it began.
pub data StrideUnderWay { stride: Stride, ticks: Size = 0 }

pub fn StrideUnderWay.total_ticks(self) -> Int {
  ticks_per_beat(@stride.heading) * beats_per_stride
}

pub fn StrideUnderWay.beats_done(self) -> Int { @ticks / ticks_per_beat(@stride.heading) }

// How many tiles of the stride he has covered.
fn StrideUnderWay.reach(self) -> Int { @stride.pace.tiles() * @ticks / @total_ticks() }

// Whether he's through the back door already, with no paw still to land in the house.
fn StrideUnderWay.is_outside(self) -> Bool {
  @stride.heading is :home
    and @reach() >= @stride.from
    and Paw.all.all(
      paw => @stride.pace.gait.beat_of(paw) <= @beats_done() or @stride.spot_of(paw).x < 0
    )
}

pub const ticks_per_stride_home = ticks_per_beat(:home) * beats_per_stride

// Whether a stride home gets him out, if it begins with this many ticks on the clock.
pub fn gets_out(stride: Stride, ticks_left: Int) -> Bool {
  // raid_rules.stet says why the 32 is spelled out.
  claim result == (ticks_left > 0 and is_out_after(stride, min(ticks_left, 32)))

  ticks_left > 0
    and StrideUnderWay { stride, ticks: min(ticks_left, ticks_per_stride_home) }.is_outside()
}

// The paws that landed on one beat. It can outlast its stride, and counts its own ticks, since the
// clock needn't be running then.
pub data Beat { landings: List<Landing>, heading: Heading, ticks_left: Int }

pub type Ending = got_home | caught

pub type Raid {
  pub readonly house: Frozen<House>,
  pub readonly trail: Trail,
  pub readonly loot: Map<Spot, Snack> = Map(),
  // The prints that a muddy paw has landed in again.
  pub readonly reused: Set<Spot> = Set(),
  pub readonly time_left: Duration,
  pub readonly under_way: StrideUnderWay? = none,
  last_beat: Beat? = none,
  // Where the dog stands, or will once the stride under way is over.
  pub readonly edge: Int = 0,
  pub readonly lane: Lane = middle_lane,
  // The choices for the next stride.
  pub pace: Pace = Pace { gait: :trot, length: :medium },
  pub readonly heading: Heading = :out,
  pub readonly is_running: Bool = false,
  // The lane that was asked for, even if he'd swerve out of it at this pace.
  aim: Lane = middle_lane,
  // The clock waits for his first stride.
  pub readonly has_begun: Bool = false,
  // A practice asks for this, so that thinking is free.
  pub readonly clock_waits_between_strides: Bool = false,
  pub readonly ending: Ending? = none,
}
  // He only has snacks that were in the house, and each of them once.
  claim every spot, snack in @loot { @house.snacks.get(spot) == snack }
  claim if @under_way is some(under_way) {
    under_way.ticks < under_way.total_ticks() and @has_begun
  }
  claim (@aim - @lane).abs() <= 1
  // He only turns once.
  claim every method {
    if old @heading is :home { @heading is :home }
  }
  claim every method {
    @clock_waits_between_strides == old @clock_waits_between_strides
  }
  // The player's keys only make choices. Only `advance` acts on them.
  claim every pub method except [advance] {
    identical((@house, @trail, @loot), (old @house, old @trail, old @loot))
      and (@under_way, @edge, @lane) == (old @under_way, old @edge, old @lane)
      and (@time_left, @has_begun, @ending) == (old @time_left, old @has_begun, old @ending)
  }

pub fn Raid.new(house: House) -> Raid {
  claim identical(result.house, Frozen.of(house)) and result.time_left == house.time
  claim result.trail.mud == house.mud and result.trail.prints.is_empty() and result.loot.is_empty()
  claim result.edge == 0
    and result.under_way is none
    and not result.has_begun
    and not result.clock_waits_between_strides
    and result.ending is none

  Raid { house: Frozen.of(house), trail: Trail.new(house.mud), time_left: house.time }
}

pub fn Raid.for_practice(self) -> Raid { Raid { ..self, clock_waits_between_strides: true } }

fn worth_of(loot: Map<Spot, Snack>) -> Int { loot.values().sum(snack => snack.worth) }

// How many more ticks the clock can run for.
pub fn Raid.ticks_left(self) -> Int {
  claim 50_000 * (result - 1) < @time_left.micros() <= 50_000 * result

  @time_left.micros().ceil_div(tick.micros())
}

pub fn Raid.loot_worth(self) -> Int { worth_of(@loot) }

// The beat that's going on now, if there is one. The end of the raid cuts it short.
pub fn Raid.current_beat(self) -> Beat? {
  beat = try @last_beat
  if @ending is none and beat.ticks_left > 0 { beat } else { none }
}

// A lane key goes from the lane that the markers are in, and he can shift by one in each stride.
pub fn Raid.steer_up(edit self) {
  claim the_markers_obey(old self, self, -1)

  @aim = max(@next_stride().lane - 1, max(@lane - 1, 0))
}

pub fn Raid.steer_down(edit self) {
  claim the_markers_obey(old self, self, 1)

  @aim = min(@next_stride().lane + 1, min(@lane + 1, 4))
}

pub fn Raid.go_or_sit(edit self) { @is_running = not @is_running }

// He sits after turning, so that the player can line up the first stride home.
pub fn Raid.turn(edit self) {
  if @heading is :home { return }
  (@heading, @is_running, @aim) = (:home, false, @lane)
}

pub fn Raid.next_stride(self) -> Stride {
  claim (result.from, result.heading, result.pace) == (@edge, @heading, @pace)
  claim result.lane == @lane_shown(@pace) and (result.lane - @lane).abs() <= 1

  Stride { from: @edge, lane: @aim, heading: @heading, pace: @pace }.swerved(@house)
}

// Whether he's outside again, or will be once the stride under way is over.
pub fn Raid.has_no_stride_left(self) -> Bool { @heading is :home and @edge <= 0 }

pub fn Raid.is_outside(self) -> Bool {
  claim result == @has_left_the_house()

  under_way = @under_way else return @has_no_stride_left()
  under_way.is_outside()
}

// The raid as it will be if he sits down once the stride under way is over, with no flash left on
// the floor.
pub fn Raid.at_rest(self) -> Raid {
  var raid = Raid { ..self, is_running: false, aim: @lane }
  while raid.under_way is not none and raid.ending is none { raid.advance() }
  raid.last_beat = none
  raid
}

// The trail as it will be once the stride under way is over.
pub fn Raid.trail_to_come(self) -> Trail {
  claim every paw: Paw { result.mud.on(paw) == @mud_to_come(paw) }
  claim every spot: Spot { result.prints.has(spot) == @has_print_to_come(spot) }

  var trail = copy @trail
  if @under_way is some(under_way) {
    _ = under_way.stride.finish(under_way.beats_done(), @house, edit trail)
  }

  trail
}

// What each paw will do in the next stride, once the stride under way is over.
pub fn Raid.forecast(self) -> List<Landing> {
  claim every paw: Paw { result.count(landing => landing.paw == paw) == 1 }
  claim every landing in result {
    @next_stride().lands_on(landing.paw, landing.spot)
      and landing.mark == mark_for(
        @mud_to_come(landing.paw),
        @house.ground(landing.spot).is_dark,
        @has_print_to_come(landing.spot),
      )
  }

  var trail = @trail_to_come()
  @next_stride().finish(0, @house, edit trail)
}

// The snacks that he'll have once the stride under way is over.
fn Raid.loot_to_come(self) -> Map<Spot, Snack> {
  claim every spot: Spot { result.get(spot) == @snack_to_come(spot) }

  var loot = copy @loot
  if @under_way is some(under_way) {
    snap_up(edit loot, @house, under_way.stride, under_way.stride.pace.tiles())
  }

  loot
}

// The snacks that he'll have once the next stride is over too, if he makes one.
fn Raid.loot_after_next_stride(self) -> Map<Spot, Snack> {
  claim every spot: Spot {
    result.get(spot)
      == if not @has_no_stride_left() and @next_stride().refusal(@house) is none {
        @snack_after(@next_stride(), spot)
      } else {
        @snack_to_come(spot)
      }
  }

  var loot = @loot_to_come()
  next = @next_stride()
  if not @has_no_stride_left() and next.refusal(@house) is none {
    snap_up(edit loot, @house, next, next.pace.tiles())
  }

  loot
}

// What the next stride will add to the worth of his snacks.
pub fn Raid.worth_ahead(self) -> Int {
  worth_of(@loot_after_next_stride()) - worth_of(@loot_to_come())
}

// Lets one tick pass. The rules that it keeps are in raid_rules.stet. Each is claimed by itself,
// since the prover takes much longer over several at once.
pub fn Raid.advance(edit self) {
  spec is_live = old @ending is none
  claim if not is_live { identical(self, old self) }
  claim if is_live { the_choices_stand(old self, self) }
  claim if is_live { he_goes_just_when_he_may(old self, self) }
  claim if is_live { each_paw_steps_once(old self, self) }
  claim if is_live { only_landings_change_the_trail(old self, self) }
  claim if is_live { a_stride_runs_its_course(old self, self) }
  claim if is_live { the_forecast_comes_true(old self, self) }
  claim if is_live { he_takes_the_snacks_on_his_way(old self, self) }
  claim if is_live { the_snacks_to_come_are_settled(old self, self) }
  claim if is_live { the_clock_ends_the_raid(old self, self) }
  claim if is_live { getting_home_cuts_nothing_short(old self, self) }

  if @ending is not none { return }

  if @is_clock_running() { @time_left -= tick }
  if edit @last_beat is some(beat) and beat.ticks_left > 0 { beat.ticks_left -= 1 }
  @carry_on_the_stride()

  if @under_way is none and @has_no_stride_left() {
    @ending = :got_home
  } else if @time_left <= 0s {
    @ending = if @is_outside() { :got_home } else { :caught }
  } else if @under_way is none and @is_running {
    @begin_a_stride()
  }
}

fn Raid.is_clock_running(self) -> Bool {
  if @clock_waits_between_strides { @under_way is not none } else { @has_begun }
}

// He sits down in front of a stride that he can't make.
fn Raid.begin_a_stride(edit self) {
  stride = @next_stride()
  if stride.refusal(@house) is not none {
    @is_running = false
    return
  }

  @under_way = StrideUnderWay { stride }
  (@edge, @lane, @aim, @has_begun) = (stride.end(), stride.lane, stride.lane, true)
}

fn Raid.carry_on_the_stride(edit self) {
  edit under_way = @under_way else return
  stride = under_way.stride
  under_way.ticks += 1
  if under_way.ticks % ticks_per_beat(stride.heading) == 0 {
    landings = stride.land(under_way.beats_done(), @house, edit @trail)
    for landing in landings {
      if landing.mark is :reused { @reused.add(landing.spot) }
    }

    @last_beat = Beat {
      landings,
      heading: stride.heading,
      ticks_left: ticks_per_beat(stride.heading),
    }
  }

  snap_up(edit @loot, @house, stride, under_way.reach())
  if under_way.ticks >= under_way.total_ticks() { @under_way = none }
}

// He snaps up whatever his nose has reached, which is the first `reach` tiles of the stride.
fn snap_up(edit loot: Map<Spot, Snack>, house: House, stride: Stride, reach: Int) {
  proved require reach <= stride.pace.tiles()
  claim every spot: Spot {
    loot.get(spot)
      == if house.snacks.get(spot) is some(snack) and comes_to(stride, reach, spot, snack) {
        house.snacks.get(spot)
      } else {
        (old loot).get(spot)
      }
  }

  for spot, snack in house.snacks {
    if reaches(stride, reach, spot, snack) { loot[spot] = snack }
  }
}

// Whether any of a snack's tiles is among the first `reach` of the stride, in the middle of its
// lane.
pub fn reaches(stride: Stride, reach: Int, spot: Spot, snack: Snack) -> Bool {
  proved require reach <= stride.pace.tiles()
  claim result == comes_to(stride, reach, spot, snack)

  first = snack.first_column(spot)
  start = if stride.heading is :out { stride.from } else { stride.from - reach }
  tile = Spot { x: max(start, first), y: spine_row(stride.lane) }
  tile.y == spot.y and tile.x < min(start + reach, first + snack.tiles)
}
