// One raid on one house, from the back door to the kitchen and back, a tick at a time.
//
// The player's choices are always about the next move. One that has begun is finished as it is.
import ./gait { Pace, Paw, beats_per_stride }
import ./house { House, Lane, Snack, middle_lane, spine_row }
import ./move { Landing, Move }
import ./trail { Heading, Spot, Trail, mark_for }

pub const tick = 50ms

// He dashes out, and comes home a little more carefully.
table ticks_per_beat(heading: Heading) -> Int {
  :out  => 6
  :home => 8
}

// A move that's under way, and the paws that have landed so far.
pub data Flight { move: Move, ticks: Size = 0, landings: List<Landing> = [] }

pub fn Flight.total_ticks(self) -> Int { ticks_per_beat(@move.heading) * beats_per_stride }

pub fn Flight.beats_done(self) -> Int { @ticks / ticks_per_beat(@move.heading) }

// How many ticks into the flight a paw comes down. A beat is 0.3 seconds out, and 0.4 home.
spec fn Flight.landing_tick(self, paw: Paw) -> Int {
  @move.pace.gait.beat_of(paw) * if @move.heading is :out { 6 } else { 8 }
}

pub type Ending = got_home | caught

pub type Raid {
  pub readonly house: Frozen<House>,
  pub readonly trail: Trail,
  pub readonly loot: Map<Spot, Snack> = Map(),
  // The prints that a muddy paw has landed in again.
  pub readonly reused: Set<Spot> = Set(),
  pub readonly time_left: Duration,
  pub readonly flight: Flight? = none,
  // Where the dog stands, or will once the flight is over.
  pub readonly edge: Int = 0,
  pub readonly lane: Lane = middle_lane,
  // The choices for the next move.
  pub pace: Pace = Pace { gait: :trot, stride: :medium },
  pub readonly heading: Heading = :out,
  pub readonly is_running: Bool = false,
  aim: Lane = middle_lane,
  // The clock waits for his first move.
  pub readonly has_begun: Bool = false,
  pub readonly ending: Ending? = none,
}
  // He only has snacks that were in the house, and each of them once.
  claim every spot, snack in @loot { @house.snacks.get(spot) == snack }
  claim if @flight is some(flight) { flight.ticks < flight.total_ticks() and @has_begun }
  claim (@aim - @lane).abs() <= 1
  // He only turns once.
  claim every method {
    if old @heading is :home { @heading is :home }
  }
  // The player's keys only make choices. Only `advance` acts on them.
  claim every pub method except [advance] {
    identical((@house, @trail, @loot), (old @house, old @trail, old @loot))
      and (@flight, @edge, @lane) == (old @flight, old @edge, old @lane)
      and (@time_left, @has_begun, @ending) == (old @time_left, old @has_begun, old @ending)
  }

pub fn Raid.new(house: House) -> Raid {
  claim identical(result.house, Frozen.of(house)) and result.time_left == house.time
  claim result.trail.mud == house.mud and result.trail.prints.is_empty() and result.loot.is_empty()

  Raid { house: Frozen.of(house), trail: Trail.new(house.mud), time_left: house.time }
}

pub fn Raid.loot_worth(self) -> Int { @loot.values().sum(snack => snack.worth) }

// He can shift by one lane in each stride.
pub fn Raid.steer_up(edit self) {
  if @aim > 0 and @aim >= @lane { @aim -= 1 }
}

pub fn Raid.steer_down(edit self) {
  if @aim < 4 and @aim <= @lane { @aim += 1 }
}

pub fn Raid.go_or_sit(edit self) { @is_running = not @is_running }

// He sits after turning, so that the player can line up the first stride home.
pub fn Raid.turn(edit self) {
  if @heading is :home { return }
  (@heading, @is_running, @aim) = (:home, false, @lane)
}

pub fn Raid.next_move(self) -> Move {
  claim (result.from, result.heading, result.pace) == (@edge, @heading, @pace)
  claim (result.lane - @lane).abs() <= 1

  Move { from: @edge, lane: @aim, heading: @heading, pace: @pace }.swerved(@house)
}

// Whether he's outside again, or will be once the flight is over.
pub fn Raid.is_at_the_end(self) -> Bool { @heading is :home and @edge <= 0 }

// A paw's mud, once the flight is over.
spec fn Raid.mud_to_come(self, paw: Paw) -> Int {
  max(@trail.mud.on(paw) - if @is_in_the_air(paw) { 1 } else { 0 }, 0)
}

// Whether a spot has a print, once the flight is over.
spec fn Raid.has_print_to_come(self, spot: Spot) -> Bool {
  @trail.prints.has(spot) or any paw: Paw {
    @is_in_the_air(paw)
      and @flight is some(flight)
      and flight.move.muddies(paw, spot, @house, @trail)
  }
}

// The trail as it will be once the flight is over.
pub fn Raid.trail_to_come(self) -> Trail {
  claim every paw: Paw { result.mud.on(paw) == @mud_to_come(paw) }
  claim every spot: Spot { result.prints.has(spot) == @has_print_to_come(spot) }

  var trail = copy @trail
  if @flight is some(flight) {
    _ = flight.move.finish(flight.beats_done(), @house, edit trail)
  }

  trail
}

// What each paw will do in the next move, once the flight is over.
pub fn Raid.forecast(self) -> List<Landing> {
  claim every paw: Paw { result.count(landing => landing.paw == paw) == 1 }
  claim every landing in result {
    @next_move().lands_on(landing.paw, landing.spot)
      and landing.mark == mark_for(
        @mud_to_come(landing.paw),
        @house.ground(landing.spot).is_dark,
        @has_print_to_come(landing.spot),
      )
  }

  var trail = @trail_to_come()
  @next_move().finish(0, @house, edit trail)
}

// Whether the next tick is this paw's beat.
spec fn Raid.is_about_to_land(self, paw: Paw) -> Bool {
  @ending is none and @flight is some(flight) and flight.ticks + 1 == flight.landing_tick(paw)
}

// Whether the next tick brings this paw down, muddy, on that spot, and the mud will show there.
spec fn Raid.is_about_to_mark(self, paw: Paw, spot: Spot) -> Bool {
  @is_about_to_land(paw)
    and @flight is some(flight)
    and flight.move.muddies(paw, spot, @house, @trail)
}

// Whether this paw has yet to land in the stride that's under way.
spec fn Raid.is_in_the_air(self, paw: Paw) -> Bool {
  @flight is some(flight) and flight.ticks < flight.landing_tick(paw)
}

// Whether a stride began on the last tick.
spec fn Raid.has_just_left(self) -> Bool { @flight is some(flight) and flight.ticks == 0 }

// Lets one tick pass.
pub fn Raid.advance(edit self) {
  // Each paw steps just once in a stride: all four leave the floor as it begins, and each is in
  // the air until its own beat.
  claim every paw: Paw {
    if old @ending is none {
      @is_in_the_air(paw)
        == (@has_just_left()
          or ((old self).is_in_the_air(paw) and not (old self).is_about_to_land(paw)))
    }
  }

  claim every paw: Paw {
    if @has_just_left() and old @ending is none {
      (old self).is_in_the_air(paw) == (old self).is_about_to_land(paw)
    }
  }

  // A stride runs its full time, unchanged.
  claim if old @ending is none and old @flight is some(before) {
    if before.ticks + 1 < before.total_ticks() {
      @flight is some(after) and after.move == before.move and after.ticks == before.ticks + 1
    } else {
      @flight is none or @has_just_left()
    }
  }

  // So the forecast comes true. What's to come changes only as a stride begins, which is always
  // the next move, and an open one.
  claim if old @ending is none and @has_just_left() {
    @flight?.move == (old self).next_move() and (old self).next_move().refusal(@house) is none
  }

  claim every paw: Paw {
    @mud_to_come(paw) == max(
      (old self).mud_to_come(paw) - if old @ending is none and @has_just_left() { 1 } else { 0 },
      0,
    )
  }

  claim every spot: Spot {
    (old self).has_print_to_come(spot)
      == if old @ending is none and @has_just_left() {
        @trail.prints.has(spot)
      } else {
        @has_print_to_come(spot)
      }
  }

  // He runs on unless he sits or his way is barred, and only a stride moves him.
  claim if @ending is none and @flight is none and old @is_running {
    (old self).next_move().refusal(@house) is not none
  }

  claim if old @ending is none and @has_just_left() {
    old @is_running
      and @flight is some(flight)
      and (@edge, @lane) == (flight.move.end(), flight.move.lane)
  } else {
    (@edge, @lane) == (old @edge, old @lane)
  }

  // A paw loses one mud on its beat, and none between beats.
  claim every paw: Paw {
    @trail.mud.on(paw)
      == max((old @trail).mud.on(paw) - if (old self).is_about_to_land(paw) { 1 } else { 0 }, 0)
  }

  // A new print belongs to a paw that has just landed there, and no such landing is missed.
  claim every spot, print in @trail.prints {
    (old @trail).prints.has(spot) or (old self).is_about_to_mark(print.paw, spot)
  }

  claim every paw: Paw, spot: Spot {
    if (old self).is_about_to_mark(paw, spot) { @trail.prints.has(spot) }
  }

  claim every spot, print in (old @trail).prints { @trail.prints.get(spot) == print }

  // He keeps each snack, takes only those along his stride, and has them all by the end of it.
  claim every spot, _ in old @loot { @loot.has(spot) }
  claim every spot, _ in @loot {
    (old @loot).has(spot) or (old @flight is some(flight) and flight.move.runs_over(spot))
  }

  claim if old @ending is none
      and old @flight is some(flight)
      and flight.ticks + 1 == flight.total_ticks() {
    every spot, _ in @house.snacks {
      if flight.move.runs_over(spot) { @loot.has(spot) }
    }
  }

  // The clock runs from his first stride. The raid ends as soon as he's out or the time is up.
  claim if old @ending is none {
    @time_left == if old @has_begun { old @time_left - 50ms } else { old @time_left }
  }

  claim if old @ending is none {
    (@ending == :got_home) == (@heading is :home and @edge <= 0 and @flight is none)
  }

  claim if @ending == :caught and old @ending is none { @time_left <= 0s }
  claim if @time_left <= 0s { @ending is not none }
  claim if old @ending is not none { identical(self, old self) }
  claim identical(@house, old @house)

  if @ending is not none { return }

  if @has_begun { @time_left -= tick }
  @fly()

  if @flight is none and @is_at_the_end() {
    @ending = :got_home
  } else if @time_left <= 0s {
    @ending = :caught
  } else if @flight is none and @is_running {
    @take_off()
  }
}

// He sits down in front of a move that he can't make.
fn Raid.take_off(edit self) {
  move = @next_move()
  if move.refusal(@house) is not none {
    @is_running = false
    return
  }

  @flight = Flight { move }
  (@edge, @lane, @aim, @has_begun) = (move.end(), move.lane, move.lane, true)
}

fn Raid.fly(edit self) {
  edit flight = @flight else return
  move = flight.move
  flight.ticks += 1
  if flight.ticks % ticks_per_beat(move.heading) == 0 {
    for landing in move.land(flight.beats_done(), @house, edit @trail) {
      if landing.mark is :reused { @reused.add(landing.spot) }
      flight.landings.push(landing)
    }
  }

  snap_up(edit @loot, @house, move, move.pace.tiles() * flight.ticks / flight.total_ticks())
  if flight.ticks >= flight.total_ticks() { @flight = none }
}

// He snaps up whatever his nose has reached, which is the first `reach` tiles of the move.
fn snap_up(edit loot: Map<Spot, Snack>, house: House, move: Move, reach: Int) {
  proved require reach <= move.pace.tiles()
  claim every spot: Spot {
    loot.get(spot)
      == if move.runs_over(spot) and move.tile_at(spot.x) <= reach and house.snacks.has(spot) {
        house.snacks.get(spot)
      } else {
        (old loot).get(spot)
      }
  }

  for tile in 1..=reach {
    invariant every other: Spot {
      loot.get(other)
        == if move.runs_over(other) and move.tile_at(other.x) < tile and house.snacks.has(other) {
          house.snacks.get(other)
        } else {
          (old loot).get(other)
        }
    }

    spot = Spot { x: move.column(tile), y: spine_row(move.lane) }
    if house.snacks.get(spot) is some(snack) { loot[spot] = snack }
  }
}
