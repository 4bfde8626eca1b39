// Works out the best way home from a raid's turn, and from wherever he can get to after it.
//
// Each stride home covers new columns, so it can only meet the prints that were there at the turn,
// and each takes the same time and the same mud. So many routes lead to the same `Stop`, and the
// best way on from there is worked out just once.
import ./gait { Gait, Pace, Paw, Stride }
import ./house { Lane, Snack }
import ./move { Move }
import ./raid as raids { Raid, homeward_stride }
import ./trail { Spot }

// Where he is between two strides, and all else that matters to the rest of the way. `strides`
// counts from the turn. `taken` has the snacks that he has taken since, if part of their names is
// still ahead, since a later stride may cross those again.
data Stop { edge: Int, lane: Lane, strides: Int, taken: List<Spot> }

// A way home: what it adds to the score, how many strides it takes, and the first of them.
data Way { gain: Int, strides: Int, next: Move }

fn Way.beats(self, other: Way) -> Bool {
  @gain > other.gain or (@gain == other.gain and @strides < other.strides)
}

// A stride that he can make. `marking` has the paws that will make a print if they're still muddy,
// `crossed` has the snacks on its way, and `astride` has those that lie on both sides of its end.
data Step { move: Move, marking: List<Paw>, crossed: List<(Spot, Snack)>, astride: List<Spot> }

// The snacks that he didn't have at the turn, and whose names lie on both sides of this edge.
fn snacks_astride(turn: Raid, edge: Int) -> List<Spot> {
  turn.house.snacks.filter_map((spot, snack) => {
    first = snack.first_column(spot)
    if first < edge < first + snack.tiles and not turn.loot.has(spot) { some(spot) } else { none }
  })
}

fn Step.new(turn: Raid, move: Move) -> Step {
  marking = Paw.all.filter(paw => {
    spot = move.spot_of(paw)
    not turn.house.ground(spot).is_dark and not turn.trail.prints.has(spot)
  })

  crossed = turn.house.snacks.filter_map((spot, snack) => {
    is_crossed = raids.reaches(move, move.pace.tiles(), spot, snack)
    if is_crossed and not turn.loot.has(spot) { some((spot, snack)) } else { none }
  })

  Step { move, marking, crossed, astride: snacks_astride(turn, move.end()) }
}

// The strides that he can make from here, in the order that breaks a tie. A swerve only leads to a
// lane that he could have chosen, so it adds none.
fn steps_from(turn: Raid, edge: Int, lane: Lane) -> List<Step> {
  var steps = List<Step>()
  for gait in Gait.all {
    for stride in Stride.all {
      for shift in [0, -1, 1] {
        next_lane = Lane.of(lane + shift) else continue
        move = Move { from: edge, lane: next_lane, heading: :home, pace: Pace { gait, stride } }
        if move.refusal(turn.house) is none { steps.push(Step(turn, move)) }
      }
    }
  }

  steps
}

// What this stride adds to the score.
fn Step.gain(self, turn: Raid, stop: Stop) -> Int {
  worth = @crossed.sum(((spot, snack)) => if stop.taken.has(spot) { 0 } else { snack.worth })
  worth - @marking.count(paw => turn.trail.mud.on(paw) > stop.strides)
}

fn Step.leads_to(self, stop: Stop) -> Stop {
  taken = @astride.filter(spot => stop.taken.has(spot) or @crossed.any(((at, _)) => at == spot))
  Stop { edge: @move.end(), lane: @move.lane, strides: stop.strides + 1, taken }
}

// `steps` is by edge, and then by lane.
data Course { turn: Raid, steps: List<List<List<Step>>> }

// The best way home from a stop, if any is in time. It's kept in `ways`, with those of all the
// stops that come after it.
fn Course.search(self, stop: Stop, edit ways: Map<Stop, Way?>) -> Way? {
  if ways.get(stop) is some(known) { return known }

  time_left = @turn.time_left - homeward_stride * stop.strides
  var best: Way? = none
  for step in @steps[stop.edge][stop.lane] {
    var way = Way { gain: step.gain(@turn, stop), strides: 1, next: step.move }
    if step.move.leaves_the_house() {
      if not raids.gets_out(step.move, time_left) { continue }
    } else {
      if time_left <= homeward_stride { continue }
      rest = @search(step.leads_to(stop), edit ways) else continue
      way.gain += rest.gain
      way.strides += rest.strides
    }

    if best is some(other) and not way.beats(other) { continue }
    best = way
  }

  ways[stop] = best
  best
}

// Where he is, in a raid that has gone on from the turn with no time spent sitting.
fn stop_of(turn: Raid, raid: Raid) -> Stop {
  Stop {
    edge: raid.edge,
    lane: raid.lane,
    strides: (turn.time_left - raid.time_left).ms() / homeward_stride.ms(),
    taken: snacks_astride(turn, raid.edge).filter(spot => raid.loot.has(spot)),
  }
}

pub type Guide { pub readonly turn: Raid, ways: Map<Stop, Way?> }

pub fn Guide.new(turn: Raid) -> Guide {
  require turn.flight is none and turn.ending is none and turn.edge > 0

  steps = List.filled_by(turn.edge + 1, edge => {
    List.filled_by(5, lane => steps_from(turn, edge, Lane(lane)))
  })

  var ways = Map<Stop, Way?>()
  _ = Course { turn, steps }.search(stop_of(turn, turn), edit ways)
  Guide { turn, ways }
}

// The final score by the best way home, and its next stride, unless he's out already.
pub data Best { score: Int, next: Move? }

// There's none if no way is in time. The raid has to be between two strides, or over, and to have
// spent no time sitting since the turn.
pub fn Guide.best_from(self, raid: Raid) -> Best? {
  so_far = raid.loot_worth() - raid.trail.count()
  match raid.ending {
    some(:caught) => none
    some(:got_home) => Best { score: so_far, next: none }
    none => {
      known = @ways.get(stop_of(@turn, raid)) else panic("he can't get here from the turn")
      way = try known
      Best { score: so_far + way.gain, next: way.next }
    }
  }
}
