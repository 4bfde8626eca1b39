// Works out the best way home from a raid's turn, and from wherever he can get to after it.
//
// Each stride home covers new columns, so it can only meet the prints that were there at the turn,
// and each takes the same time and the same mud. So many routes lead to the same `Stop`, and the
// best way on from there is worked out just once.
part guide_rules

import ./gait { Gait, Pace, Paw, StrideLength }
import ./house { House, Lane, Snack }
import ./raid as raids { Raid, ticks_per_stride_home }
import ./stride { Stride }
import ./trail { Spot }

// A snack in its place.
data Treat { spot: Spot, snack: Snack }

// Whether its name lies on both sides of this edge.
fn Treat.is_astride(self, edge: Int) -> Bool {
  claim result == lies_astride(self, edge)

  first = @snack.first_column(@spot)
  first < edge < first + @snack.tiles
}

fn Treat.is_crossed_by(self, stride: Stride) -> Bool {
  claim result == raids.crosses(stride, @spot, @snack)

  raids.reaches(stride, stride.pace.tiles(), @spot, @snack)
}

fn treats_left(turn: Raid) -> List<Treat> {
  claim result == treats_at(turn)

  treats =
    turn.house.snacks.entry_list().map(entry => Treat { spot: entry.key, snack: entry.value })
  treats.filter(treat => not turn.loot.has(treat.spot))
}

// Where he is between two strides, and all else that matters to the rest of the way. `strides`
// counts from the turn. `taken` has the snacks that he has taken since, if part of their names is
// still ahead, since a later stride may cross those again.
data Stop { edge: Int, lane: Lane, strides: Int, taken: List<Treat> }

// A way home: what it adds to the score, how many strides it takes, and the first of them.
// Only the proof keeps the whole route.
data Way { gain: Int, strides: Int, next: Stride, route: ProofOnly<List<Stride>> }

fn Way.beats(self, other: Way) -> Bool {
  @gain > other.gain or (@gain == other.gain and @strides < other.strides)
}

// A stride that he can make. `marking` has the paws that will make a print if they're still muddy,
// `crossed` has the snacks on its way, and `astride` has those that lie on both sides of its end.
data OpenStride { stride: Stride, marking: List<Paw>, crossed: List<Treat>, astride: List<Treat> }

fn would_mark(turn: Raid, stride: Stride, paw: Paw) -> Bool {
  claim result == lands_on_bare_floor(turn, stride, paw)

  spot = stride.spot_of(paw)
  not turn.house.ground(spot).is_dark and not turn.trail.prints.has(spot)
}

fn OpenStride.new(turn: Raid, treats: [Treat], stride: Stride) -> OpenStride {
  proved require treats == treats_at(turn) and stride.heading is :home
  claim result.stride == stride and result.is_right(turn)

  marking = Paw.all.filter(paw => would_mark(turn, stride, paw))
  crossed = treats.filter(treat => treat.is_crossed_by(stride))
  end = stride.end()
  astride = treats.filter(treat => treat.is_astride(end))
  prove marking == Paw.all.filter(paw => lands_on_bare_floor(turn, stride, paw))
  prove crossed == treats_at(turn).filter(treat => raids.crosses(stride, treat.spot, treat.snack))
  prove astride == treats_at(turn).filter(treat => lies_astride(treat, end_of(stride)))
  OpenStride { stride, marking, crossed, astride }
}

// What this stride adds to the score.
fn OpenStride.gain(self, turn: Raid, stop: Stop) -> Int {
  proved require @is_right(turn)
  claim result == gain_by(turn, stop, [@stride])

  worth = @crossed.sum(treat => if stop.taken.has(treat) { 0 } else { treat.snack.worth })
  prints = @marking.count(paw => turn.trail.mud.on(paw) > stop.strides)
  prove every treat: Treat {
    passes_over([@stride], treat) == raids.crosses(@stride, treat.spot, treat.snack)
  }

  prove worth == treats_at(turn).sum(treat => worth_to(stop, [@stride], treat))
  prove prints == prints_of(turn, stop.strides, @stride)
  worth - prints
}

fn OpenStride.leads_to(self, stop: Stop) -> Stop {
  taken = @astride.filter(treat => stop.taken.has(treat) or @crossed.has(treat))
  Stop { edge: @stride.end(), lane: @stride.lane, strides: stop.strides + 1, taken }
}

const paces = Gait.all.flat_map(gait => StrideLength.all.map(length => Pace { gait, length }))

// The strides that he can choose from here, in the order that breaks a tie. A swerve only leads to
// a lane that he could have chosen, so it adds none.
fn choices(edge: Int, lane: Lane) -> List<Stride> {
  claim every stride: Stride { result.has(stride) == is_next(edge, lane, stride) }

  var strides = List<Stride>()
  for at, pace in paces {
    invariant every stride: Stride {
      strides.has(stride) == (is_next(edge, lane, stride) and paces[..at].has(stride.pace))
    }

    straight = Stride { from: edge, lane, heading: :home, pace }
    strides.push(straight)
    if lane > 0 { strides.push(Stride { ..straight, lane: lane - 1 }) }
    if lane < 4 { strides.push(Stride { ..straight, lane: lane + 1 }) }
  }

  strides
}

fn open_strides_from(turn: Raid, edge: Int, lane: Lane) -> List<OpenStride> {
  claim are_all_open_strides(turn, edge, lane, result)

  treats = treats_left(turn)
  allowed = choices(edge, lane).filter(stride => stride.refusal(turn.house) is none)
  allowed.map(stride => OpenStride(turn, treats, stride))
}

// `open_strides` is by edge, and then by lane.
type Course { turn: Raid, open_strides: List<List<List<OpenStride>>> }
  claim every edge, by_lane in @open_strides {
    every lane, open_strides in by_lane { are_all_open_strides(@turn, edge, lane, open_strides) }
  }

fn Course.new(turn: Raid) -> Course {
  claim identical(result.turn, turn)

  open_strides = List.filled_by(turn.edge + 1, edge => {
    List.filled_by(5, lane => open_strides_from(turn, edge, Lane(lane)))
  })

  Course { turn, open_strides }
}

// The best way home from a stop, if any is in time. It's kept in `ways`, with those of all the
// stops that come after it.
fn Course.search(self, stop: Stop, edit ways: Map<Stop, Way?>) -> Way? {
  require stop.edge > 0
  proved require stop.is_sound() and are_all_best(@turn, ways)
  claim is_best(@turn, stop, result) and are_all_best(@turn, ways)

  if ways.get(stop) is some(known) { return known }

  var best: Way? = none
  open_strides = @open_strides[stop.edge][stop.lane]
  for at, open in open_strides {
    invariant are_all_best(@turn, ways)
    invariant if best is some(way) { way.is_real(@turn, stop) }
    invariant every done in open_strides[..at] { beats_all_by(@turn, stop, done.stride, best) }

    way = @search_by(open, stop, edit ways) else continue
    if best is some(other) and not way.beats(other) { continue }
    best = way
  }

  ways[stop] = best
  best
}

// The best of the ways home that begin with this stride, if any is in time.
fn Course.search_by(self, open: OpenStride, stop: Stop, edit ways: Map<Stop, Way?>) -> Way? {
  proved require stop.is_sound() and are_all_best(@turn, ways)
  proved require 0 < stop.edge < @open_strides.size
  proved require open.is_right(@turn) and can_make(@turn, stop.edge, stop.lane, open.stride)
  claim are_all_best(@turn, ways)
  claim if result is some(way) { way.is_real(@turn, stop) }
  claim beats_all_by(@turn, stop, open.stride, result)

  next = open.stride
  ticks_left = @turn.ticks_left() - ticks_per_stride_home * stop.strides
  if next.leaves_the_house() {
    if not raids.gets_out(next, ticks_left) { return none }
    return Way { gain: open.gain(@turn, stop), strides: 1, next, route: proof_only([next]) }
  }

  if ticks_left <= ticks_per_stride_home { return none }
  after = open.leads_to(stop)
  proof ways_join(@turn, stop, next, after)
  rest = try @search(after, edit ways)
  gain = open.gain(@turn, stop) + rest.gain
  spec route = [next] + rest.route
  prove route[0] == next and route[1..] == rest.route
  prove leads_home(@turn, stop.edge, stop.lane, stop.strides, route)
  prove gain_by(@turn, stop, route) == gain
  Way { gain, strides: 1 + rest.strides, next, route: proof_only(route) }
}

// Where he is, in a raid that has gone on from the turn with no time spent sitting.
fn stop_of(turn: Raid, raid: Raid) -> Stop {
  claim result.is_sound() and is_stop_of(turn, raid, result)

  Stop {
    edge: raid.edge,
    lane: raid.lane,
    strides: (turn.ticks_left() - raid.ticks_left()) / ticks_per_stride_home,
    taken: treats_left(turn)
      .filter(treat => treat.is_astride(raid.edge) and raid.loot.has(treat.spot)),
  }
}

pub type Guide { pub readonly turn: Raid, ways: Map<Stop, Way?> }
  claim are_all_best(@turn, @ways)

pub fn Guide.new(turn: Raid) -> Guide {
  require turn.under_way is none and turn.ending is none and turn.edge > 0
  claim identical(result.turn, turn)

  var ways = Map<Stop, Way?>()
  _ = Course(turn).search(stop_of(turn, turn), edit ways)
  Guide { turn, ways }
}

// The final score by the best way home, and its next stride, unless he's out already.
pub data BestWay { score: Int, next: Stride? }

// There's none if no way is in time. The raid has to be between two strides, or over, and to have
// spent no time sitting since the turn.
pub fn Guide.best_way_from(self, raid: Raid) -> BestWay? {
  claim if raid.ending is none and goes_on_from(@turn, raid) { is_best_from(raid, result) }

  so_far = raid.loot_worth() - raid.trail.count()
  match raid.ending {
    some(:caught) => none
    some(:got_home) => BestWay { score: so_far, next: none }
    none => {
      stop = stop_of(@turn, raid)
      prove every route: [Stride] {
        if goes_on_from(@turn, raid) {
          is_way_home(raid, route) == leads_home(@turn, stop.edge, stop.lane, stop.strides, route)
            and if is_way_home(raid, route) {
              score_by(raid, route) == so_far + gain_by(@turn, stop, route)
            }
        }
      } by {
        the_stop_has_all_that_matters(@turn, raid, stop, route)
      }

      known = @ways.get(stop) else panic("he can't get here from the turn")
      way = try known

      // This is the way that scores the best.
      prove if goes_on_from(@turn, raid) {
        is_way_home(raid, way.route) and score_by(raid, way.route) == so_far + way.gain
      }

      BestWay { score: so_far + way.gain, next: way.next }
    }
  }
}
