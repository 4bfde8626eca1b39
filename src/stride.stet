// One stride, placed on the floor of a house. Each of the four paws takes one step in it.
import ./gait { Gait, Pace, Paw, beats_per_stride }
import ./house { Ground, House, Lane, middle_lane, spine_row }
import ./trail { Heading, Mark, Spot, Trail, mark_for }

// `from` is the edge between two columns: a stride out starts in column `from`, and a stride home
// starts in the column before it.
pub data Stride { from: Int, lane: Lane, heading: Heading, pace: Pace }

// The house's column that has this place. A place is one of the stride's own tiles, counting from
// 1.
pub fn Stride.x_of(self, place: Int) -> Int {
  if @heading is :out { @from + place - 1 } else { @from - place }
}

// Which of the stride's places is in the house's column x.
pub spec fn Stride.place_at(self, x: Int) -> Int {
  if @heading is :out { x - @from + 1 } else { @from - x }
}

// The edge where the next stride starts.
pub fn Stride.end(self) -> Int {
  if @heading is :out { @from + @pace.tiles() } else { @from - @pace.tiles() }
}

pub fn Stride.leaves_the_house(self) -> Bool { @heading is :home and @end() <= 0 }

// The dog's left is up the screen on the way out, and down it on the way home.
pub spec fn Stride.lands_on(self, paw: Paw, spot: Spot) -> Bool {
  @place_at(spot.x) == @pace.place_of(paw)
    and spot.y == 2 * @lane + if paw.is_left == (@heading is :out) { 0 } else { 2 }
}

pub fn Stride.spot_of(self, paw: Paw) -> Spot {
  claim @lands_on(paw, result)

  side = if paw.is_left == (@heading is :out) { -1 } else { 1 }
  Spot { x: @x_of(@pace.place_of(paw)), y: spine_row(@lane) + side }
}

// The same stretch of floor at the same pace, the other way.
pub fn Stride.reversed(self) -> Stride {
  Stride { ..self, from: @end(), heading: if @heading is :out { :home } else { :out } }
}

pub type Refusal = no_room | must_walk | must_bound(Ground) | would_tread(Ground) | would_skid

// These name each ground, so that they don't share a slip in the `passage` column.
spec fn is_furniture(ground: Ground) -> Bool {
  ground is :wall | :sofa | :shelves | :counter | :plant
}

spec fn can_pass(gait: Gait, ground: Ground) -> Bool {
  match ground {
    :dining_table => gait is :walk
    :cat | :toy_train => gait is :bound
    else => true
  }
}

spec fn can_land(gait: Gait, ground: Ground) -> Bool {
  match ground {
    :cat | :toy_train => false
    :tiles => gait is not :bound
    else => true
  }
}

spec fn Stride.covers(self, x: Int) -> Bool { 1 <= @place_at(x) <= @pace.tiles() }

// Whether his nose and his spine pass over this spot.
pub spec fn Stride.runs_over(self, spot: Spot) -> Bool {
  @covers(spot.x) and spot.y == 2 * @lane + 1
}

// He's three tiles wide.
spec fn Stride.has_room(self, house: House) -> Bool {
  every spot: Spot {
    if @covers(spot.x) and 2 * @lane <= spot.y <= 2 * @lane + 2 {
      not is_furniture(house.ground(spot))
    }
  }
}

spec fn Stride.passes_safely(self, house: House) -> Bool {
  every spot: Spot {
    if @runs_over(spot) { can_pass(@pace.gait, house.ground(spot)) }
  }
}

spec fn Stride.lands_safely(self, house: House) -> Bool {
  every paw: Paw { can_land(@pace.gait, house.ground(@spot_of(paw))) }
}

pub spec fn Stride.is_open(self, house: House) -> Bool {
  @has_room(house) and @passes_safely(house) and @lands_safely(house)
}

// Why the dog won't make this stride, if he won't.
pub fn Stride.refusal(self, house: House) -> Refusal? {
  claim (result is none) == @is_open(house)

  if @is_obstructed(house) { return :no_room }

  for place in 1..=@pace.tiles() {
    // He can pass over all the places before this one.
    invariant every spot: Spot {
      if @runs_over(spot) and @place_at(spot.x) < place { can_pass(@pace.gait, house.ground(spot)) }
    }

    ground = house.ground(Spot { x: @x_of(place), y: spine_row(@lane) })
    if ground.passage is :low and @pace.gait is not :walk { return :must_walk }
    if ground.passage is :hurdle and @pace.gait is not :bound { return :must_bound(ground) }
  }

  for paw in Paw.all {
    ground = house.ground(@spot_of(paw))
    if ground.passage is :hurdle { return :would_tread(ground) }
    if ground.passage is :slippery and @pace.gait is :bound { return :would_skid }
  }

  none
}

fn Stride.is_obstructed(self, house: House) -> Bool {
  claim result == not @has_room(house)

  for place in 1..=@pace.tiles() {
    invariant every spot: Spot {
      if 1 <= @place_at(spot.x) < place and 2 * @lane <= spot.y <= 2 * @lane + 2 {
        not is_furniture(house.ground(spot))
      }
    }

    for y in spine_row(@lane) - 1..=spine_row(@lane) + 1 {
      if house.ground(Spot { x: @x_of(place), y }).passage is :solid { return true }
    }
  }

  false
}

// The lane that he really takes, if this stride is asked for.
pub spec fn Stride.lane_taken(self, house: House) -> Int {
  if not @has_room(house) and @lane == 0 {
    1
  } else if not @has_room(house) and @lane == 4 {
    3
  } else {
    @lane
  }
}

// The dog swerves by himself, if furniture or a doorpost stands in an outer lane.
pub fn Stride.swerved(self, house: House) -> Stride {
  claim result == Stride { ..self, lane: result.lane }
  claim result.lane == @lane_taken(house)

  if (@lane - middle_lane).abs() < 2 or not @is_obstructed(house) { return self }
  Stride { ..self, lane: if @lane < middle_lane { @lane + 1 } else { @lane - 1 } }
}

pub data Landing { paw: Paw, spot: Spot, mark: Mark }

// Puts down the paws that land on this beat.
pub fn Stride.land(self, beat: Int, house: House, edit trail: Trail) -> List<Landing> {
  // Only those paws lose mud.
  claim every paw: Paw {
    trail.mud.on(paw)
      == if @pace.gait.beat_of(paw) == beat {
        max((old trail).mud.on(paw) - 1, 0)
      } else {
        (old trail).mud.on(paw)
      }
  }

  // A print is either as it was, or was made by one of those paws, at its place and off the rugs.
  claim every spot: Spot {
    trail.prints.get(spot) == (old trail).prints.get(spot)
      or (not (old trail).prints.has(spot)
        and trail.prints.get(spot) is some(print)
        and @pace.gait.beat_of(print.paw) == beat
        and print.mud == (old trail).mud.on(print.paw)
        and @lands_on(print.paw, spot)
        and not house.ground(spot).is_dark)
  }

  // No muddy step is missed.
  claim every paw: Paw, spot: Spot {
    if @pace.gait.beat_of(paw) == beat and (old trail).mud.on(paw) > 0 and @lands_on(paw, spot) {
      house.ground(spot).is_dark or trail.prints.has(spot)
    }
  }

  // The result has each of those paws once, with what it did.
  claim every paw: Paw {
    result.count(landing => landing.paw == paw)
      == if @pace.gait.beat_of(paw) == beat { 1 } else { 0 }
  }

  claim every landing in result {
    @pace.gait.beat_of(landing.paw) == beat and @leads_to(landing, house, old trail)
  }

  var landings = List<Landing>()
  for paw in Paw.all {
    if @pace.gait.beat_of(paw) != beat { continue }
    spot = @spot_of(paw)
    mark = trail.step(paw, spot, @heading, house.ground(spot).is_dark)
    landings.push(Landing { paw, spot, mark })
  }

  landings
}

// Whether this paw would leave mud that shows on this spot.
pub spec fn Stride.muddies(self, paw: Paw, spot: Spot, house: House, trail: Trail) -> Bool {
  @lands_on(paw, spot) and trail.mud.on(paw) > 0 and not house.ground(spot).is_dark
}

// Whether a landing is right for this stride, if it's made on this trail.
pub spec fn Stride.leads_to(self, landing: Landing, house: House, trail: Trail) -> Bool {
  @lands_on(landing.paw, landing.spot)
    and landing.mark == mark_for(
      trail.mud.on(landing.paw),
      house.ground(landing.spot).is_dark,
      trail.prints.has(landing.spot),
    )
}

// Puts down the paws that land after the first `beats_done` beats.
pub fn Stride.finish(self, beats_done: Int, house: House, edit trail: Trail) -> List<Landing> {
  require 0 <= beats_done <= beats_per_stride
  claim every paw: Paw {
    trail.mud.on(paw)
      == max((old trail).mud.on(paw) - if @pace.gait.beat_of(paw) > beats_done { 1 } else { 0 }, 0)
  }

  claim every spot: Spot {
    trail.prints.has(spot)
      == ((old trail).prints.has(spot) or any paw: Paw {
        @pace.gait.beat_of(paw) > beats_done and @muddies(paw, spot, house, old trail)
      })
  }

  claim every paw: Paw {
    result.count(landing => landing.paw == paw)
      == if @pace.gait.beat_of(paw) > beats_done { 1 } else { 0 }
  }

  claim every landing in result { @leads_to(landing, house, old trail) }

  var landings = List<Landing>()
  for beat in beats_done + 1..=beats_per_stride {
    invariant every paw: Paw {
      trail.mud.on(paw) == max(
        (old trail).mud.on(paw) - if beats_done < @pace.gait.beat_of(paw) < beat { 1 } else { 0 },
        0,
      )
    }

    invariant every spot: Spot {
      trail.prints.has(spot)
        == ((old trail).prints.has(spot) or any paw: Paw {
          beats_done < @pace.gait.beat_of(paw) < beat and @muddies(paw, spot, house, old trail)
        })
    }

    invariant every paw: Paw {
      landings.count(landing => landing.paw == paw)
        == if beats_done < @pace.gait.beat_of(paw) < beat { 1 } else { 0 }
    }

    invariant every landing in landings { @leads_to(landing, house, old trail) }

    landings.append(@land(beat, house, edit trail))
  }

  landings
}

// The paw that lands in this one's print, when the dog comes back at the same pace.
spec fn twin(gait: Gait, paw: Paw) -> Paw {
  match paw {
    :left_front => if gait is :trot { :right_front } else { :right_hind }
    :right_front => if gait is :trot { :left_front } else { :left_hind }
    :left_hind => if gait is :trot { :right_hind } else { :right_front }
    :right_hind => if gait is :trot { :left_hind } else { :left_front }
  }
}

// Every pattern looks the same when it's turned around, which is what lets a trail be retraced.
pub proof fn reverse_lands_in_the_same_spots(stride: Stride, paw: Paw) {
  claim stride.reversed().spot_of(paw) == stride.spot_of(twin(stride.pace.gait, paw))
}

// Nothing in a house is one-way, so the way that he came is always open.
pub proof fn reverse_is_open_too(stride: Stride, back: Stride, house: House) {
  require back == stride.reversed()

  claim (back.refusal(house) is none) == (stride.refusal(house) is none)

  prove every paw: Paw {
    back.spot_of(paw) == stride.spot_of(twin(stride.pace.gait, paw))
  }
}
