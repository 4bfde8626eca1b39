// A practice of the way home. It has a raid of its own, and leaves the real one alone.
import ./guide { BestWay, Guide }
import ./raid { Raid }
import ./stride { Stride }

pub type Practice {
  pub raid: Raid,
  guide: Frozen<Guide>,
  // The raid as it will be once the stride under way is made.
  rest: Frozen<Raid>,
  // The strides that stand, from the turn on.
  strides: List<BegunStride> = [],
  has_sniffed: Bool = false,
}

// What a slip takes off the best. One that leaves no way out in time has no number.
pub type Cost = points(Int) | late

// A stride that made the best fall. `x` is the column of its first tile.
pub data Slip { x: Int, cost: Cost }

// A stride that he has begun: the raid as it was before it, and its slip, if it's one.
data BegunStride { before: Frozen<Raid>, slip: Slip? }

// Whether he, the floor, the snacks and the clock are the same in both.
spec fn is_the_same_moment(one: Raid, other: Raid) -> Bool {
  identical(
    (one.house, one.trail, one.reused, one.loot),
    (other.house, other.trail, other.reused, other.loot),
  )
    and (one.edge, one.lane, one.under_way) == (other.edge, other.lane, other.under_way)
    and (one.time_left, one.ending) == (other.time_left, other.ending)
}

// Whether this is the right slip, or rightly none, for a stride home from `edge` that took the best
// from `was` to `now`.
spec fn is_the_fall(slip: Slip?, edge: Int, was: BestWay?, now: BestWay?) -> Bool {
  before = was else return slip is none
  given = slip else return now is some(after) and after.score >= before.score
  given.x == edge - 1 and match given.cost {
    :points(points) => points > 0 and now is some(after) and after.score == before.score - points
    :late => now is none
  }
}

// He sits at the turn.
pub fn Practice.new(guide: Frozen<Guide>) -> Practice {
  claim is_the_same_moment(result.raid, guide.turn) and result.raid.clock_waits_between_strides
  claim identical(result.rest.value, result.raid) and result.strides.is_empty()

  raid = guide.turn.for_practice()
  Practice { raid, guide, rest: Frozen.of(raid) }
}

// Lets one tick pass.
pub fn Practice.advance(edit self) {
  // Each stride saves one moment to go back to, and none that's saved is ever changed.
  claim if @raid.edge == old @raid.edge {
    identical((@strides, @rest), (old @strides, old @rest))
  } else {
    @strides.last() is some(begun)
      and identical(begun.before, old @rest)
      and identical(@strides, old @strides + [begun])
  }

  // The best changes only as a stride begins, and that stride's slip is just what it fell by.
  claim if @raid.edge == old @raid.edge {
    @best_way() == (old self).best_way()
  } else {
    @strides.last() is some(begun)
      and is_the_fall(begun.slip, (old @rest).edge, (old self).best_way(), @best_way())
  }

  edge = @raid.edge
  @raid.advance()
  if @raid.edge == edge { return }

  // A stride has begun.
  (before, was) = (@rest, @best_way())
  (@rest, @has_sniffed) = (Frozen.of(@raid.at_rest()), false)
  @strides.push(BegunStride { before, slip: slip_from(before.edge, was, @best_way()) })
}

// Undoes the stride under way, or else the last one. The player's gait and stride stay chosen.
pub fn Practice.undo_stride(edit self) {
  claim if (old @strides).last() is some(begun) {
    is_the_same_moment(@raid, begun.before)
      and identical(@rest, begun.before)
      and identical(@strides, (old @strides)[..(old @strides).size - 1])
  } else {
    identical(self, old self)
  }

  undone = @strides.pop() else return
  @rest = undone.before
  pace = @raid.pace
  (@raid, @has_sniffed) = (@rest.value, false)
  @raid.pace = pace
}

// This counts the stride under way as made. There's none if no way is in time.
pub fn Practice.best_way(self) -> BestWay? { @guide.best_way_from(@rest) }

// The slips among the strides that stand, in order. One that he undoes takes its slip with it.
pub fn Practice.slips(self) -> List<Slip> {
  claim every slip: Slip {
    result.has(slip) == @strides.any(begun => begun.slip == slip)
  }

  claim result.size == @strides.count(begun => begun.slip is not none)

  @strides.filter_map(begun => begun.slip)
}

// The slip, if it is one, of a stride home from `edge` that takes the best from `was` to `now`.
fn slip_from(edge: Int, was: BestWay?, now: BestWay?) -> Slip? {
  before = try was
  x = edge - 1
  after = now else return Slip { x, cost: :late }
  fall = before.score - after.score
  if fall > 0 { Slip { x, cost: :points(fall) } } else { none }
}

pub fn Practice.sniff(edit self) {
  // It chooses nothing for the player.
  claim identical(self, Practice { ..old self, has_sniffed: true })

  @has_sniffed = true
}

// The best next stride, if he has sniffed for it and there is one.
pub fn Practice.scent(self) -> Stride? {
  if @has_sniffed { @best_way()?.next } else { none }
}
