// A practice of the way home. It has a raid of its own, and leaves the real one alone.
import ./guide { Guide }
import ./raid { Raid }

pub type Practice { pub raid: Raid }

// He sits at the turn.
pub fn Practice.new(guide: Frozen<Guide>) -> Practice {
  Practice { raid: guide.turn.for_practice() }
}

// Lets one tick pass.
pub fn Practice.advance(edit self) { @raid.advance() }
