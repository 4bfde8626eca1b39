// What the family makes of it all.
import ./raid { Ending, Raid }

pub table Rank | stars: Int | title: Str           | remark: Str {
  caught       | 0          | "Caught in the act"  | "The key turns in the lock. They take back every last crumb."
  hungry       | 0          | "Nothing missing"    | "All that way, and not so much as a biscuit."
  bath_time    | 0          | "Bath time"          | "The trail leads straight to you, and the snacks weren't worth it."
  suspected    | 1          | "Under suspicion"    | "They give you a long look. You look at the ceiling."
  framed       | 2          | "They blame the cat" | "Those are very big paws for a cat, but who's measuring?"
  perfect      | 3          | "The perfect crime"  | "It seems that a dog came in, and never left. Good boy!"
}

// `snacks` is the worth of all that he took, even if he had to give it back.
pub data Verdict { snacks: Int, prints: Size, score: Int, rank: Rank }

pub fn judge(ending: Ending, snacks: Int, prints: Size, par: Int) -> Verdict {
  claim result.snacks == snacks and result.prints == prints
  claim result.score == if ending is :got_home { snacks - prints } else { -prints }
  claim if result.rank.stars > 0 { ending is :got_home and result.score > 0 }

  score = (if ending is :got_home { snacks } else { 0 }) - prints
  rank: Rank = if ending is :caught {
    :caught
  } else if snacks == 0 {
    :hungry
  } else if score <= 0 {
    :bath_time
  } else if score >= par {
    :perfect
  } else if score >= par / 2 {
    :framed
  } else {
    :suspected
  }

  Verdict { snacks, prints, score, rank }
}

spec fn worth_taken(raid: Raid) -> Int { raid.loot.values().sum(snack => snack.worth) }

// A profit earns one star, half of par, rounded down, earns two, and par earns three.
spec fn stars_for(score: Int, par: Int) -> Int {
  if score <= 0 { return 0 }
  1 + (if 2 * score + 1 >= par { 1 } else { 0 }) + (if score >= par { 1 } else { 0 })
}

// There's none until the raid is over.
pub fn of(raid: Raid) -> Verdict? {
  claim (result is none) == (raid.ending is none)
  claim if result is some(given) { given.prints == raid.trail.prints.size }
  claim if result is some(given) { given.snacks == worth_taken(raid) }
  claim if result is some(given) {
    given.score
      == (if raid.ending == :got_home { worth_taken(raid) } else { 0 }) - raid.trail.prints.size
  }

  claim if result is some(given) { given.rank.stars == stars_for(given.score, raid.house.par) }
  claim if result is some(given) { (given.rank is :caught) == (raid.ending == :caught) }

  judge(try raid.ending, raid.loot_worth(), raid.trail.count(), raid.house.par)
}

pub proof fn a_worse_raid_never_does_better(
  ending: Ending,
  snacks: Size,
  prints: Size,
  fewer_snacks: Size,
  more_prints: Size,
  par: Int,
) {
  require fewer_snacks <= snacks and more_prints >= prints

  claim judge(ending, fewer_snacks, more_prints, par).score
    <= judge(ending, snacks, prints, par).score
  claim judge(ending, fewer_snacks, more_prints, par).rank.stars
    <= judge(ending, snacks, prints, par).rank.stars
}
