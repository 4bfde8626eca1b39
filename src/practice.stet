// A practice of the way home. It has a raid of its own, and leaves the real one alone.
import ./guide { Best, Guide }
import ./move { Move }
import ./raid { Raid }

pub type Practice {
  pub raid: Raid,
  guide: Frozen<Guide>,
  // The raid as it will be once the stride under way is made.
  rest: Frozen<Raid>,
  has_sniffed: Bool = false,
}

// He sits at the turn.
pub fn Practice.new(guide: Frozen<Guide>) -> Practice {
  raid = guide.turn.for_practice()
  Practice { raid, guide, rest: Frozen.of(raid) }
}

// Lets one tick pass.
pub fn Practice.advance(edit self) {
  edge = @raid.edge
  @raid.advance()
  if @raid.edge != edge { (@rest, @has_sniffed) = (Frozen.of(@raid.at_rest()), false) }
}

// This counts the stride under way as made. There's none if no way is in time.
pub fn Practice.best(self) -> Best? { @guide.best_from(@rest) }

pub fn Practice.sniff(edit self) { @has_sniffed = true }

// The best next stride, if he has sniffed for it and there is one.
pub fn Practice.scent(self) -> Move? {
  if @has_sniffed { @best()?.next } else { none }
}
