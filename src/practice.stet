// A practice of the way home. It has a raid of its own, and leaves the real one alone.
import ./guide { Best, Guide }
import ./move { Move }
import ./raid { Raid }

pub type Practice {
  pub raid: Raid,
  guide: Frozen<Guide>,
  // The raid as it will be once the stride under way is made.
  rest: Frozen<Raid>,
  // The raid as it was before each stride, from the turn on.
  earlier: List<Frozen<Raid>> = [],
  has_sniffed: Bool = false,
}

// What a slip takes off the best. One that leaves no way out in time has no number.
pub type Cost = points(Int) | late

// A stride that made the best fall. `tile` is the column of its first tile.
pub data Slip { tile: Int, cost: Cost }

// Whether he, the floor, the snacks and the clock are the same in both.
spec fn is_the_same_moment(one: Raid, other: Raid) -> Bool {
  identical(
    (one.house, one.trail, one.reused, one.loot),
    (other.house, other.trail, other.reused, other.loot),
  )
    and (one.edge, one.lane, one.flight) == (other.edge, other.lane, other.flight)
    and (one.time_left, one.ending) == (other.time_left, other.ending)
}

// He sits at the turn.
pub fn Practice.new(guide: Frozen<Guide>) -> Practice {
  claim is_the_same_moment(result.raid, guide.turn) and result.raid.is_practice
  claim identical(result.rest.value, result.raid) and result.earlier.is_empty()

  raid = guide.turn.for_practice()
  Practice { raid, guide, rest: Frozen.of(raid) }
}

// Lets one tick pass.
pub fn Practice.advance(edit self) {
  // Each stride saves one moment to go back to, and none that's saved is ever changed.
  claim if @raid.edge == old @raid.edge {
    identical((@earlier, @rest), (old @earlier, old @rest))
  } else {
    identical(@earlier, old @earlier + [old @rest])
  }

  edge = @raid.edge
  @raid.advance()
  if @raid.edge == edge { return }

  // A stride has begun.
  @earlier.push(@rest)
  (@rest, @has_sniffed) = (Frozen.of(@raid.at_rest()), false)
}

// Undoes the stride under way, or else the last one. The player's gait and stride stay chosen.
pub fn Practice.step_back(edit self) {
  claim if (old @earlier).last() is some(before) {
    is_the_same_moment(@raid, before)
      and identical(@rest, before)
      and identical(@earlier, (old @earlier)[..(old @earlier).size - 1])
  } else {
    identical(self, old self)
  }

  @rest = @earlier.pop() else return
  pace = @raid.pace
  (@raid, @has_sniffed) = (@rest.value, false)
  @raid.pace = pace
}

// This counts the stride under way as made. There's none if no way is in time.
pub fn Practice.best(self) -> Best? { @guide.best_from(@rest) }

// The slips among the strides that stand, in order. They're read from the moments that he can step
// back to, so a stride that he undoes takes its slip with it.
pub fn Practice.slips(self) -> List<Slip> {
  var slips = List<Slip>()
  for at, before in @earlier {
    after = @earlier.get(at + 1) else @rest
    if slip_between(@guide, before, after) is some(slip) { slips.push(slip) }
  }

  slips
}

// `before` and `after` are the raid at rest, on either side of one stride home.
fn slip_between(guide: Guide, before: Raid, after: Raid) -> Slip? {
  best = try guide.best_from(before)
  tile = before.edge - 1
  left = guide.best_from(after) else return Slip { tile, cost: :late }
  if left.score < best.score { Slip { tile, cost: :points(best.score - left.score) } } else { none }
}

pub fn Practice.sniff(edit self) {
  // It chooses nothing for the player.
  claim identical(self, Practice { ..old self, has_sniffed: true })

  @has_sniffed = true
}

// The best next stride, if he has sniffed for it and there is one.
pub fn Practice.scent(self) -> Move? {
  if @has_sniffed { @best()?.next } else { none }
}
