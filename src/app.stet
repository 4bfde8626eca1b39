// The state of the interface. This module knows nothing about how it's drawn.
import ./guide { Guide }
import ./houses
import ./practice { Practice, Slip }
import ./raid { Raid }
import ./verdict { Verdict }

// How far across the screen the dog is kept, in percent, so that he can see what's ahead.
const lead_out = 20
const lead_home = 80
const pan_per_tick = 5

// How fast the family walks through the house, in tiles.
const inspected_per_tick = 2

pub type Screen =
  | menu
  | playing
  | paused
  | counting(Verdict)  // The family is following the trail from the back door.
  | judged(Verdict)

// What's known of the real raid's turn.
pub type Turn =
  | missing  // He has yet to turn, or this raid has no turn.
  | saved(Frozen<Raid>)  // The raid at its turn, which is known as soon as the player turns him.
  | worked_out(Frozen<Guide>)  // The raid is over, so the best ways home from there are known too.

pub data App {
  screen: Screen = :menu,
  house_number: Size = 0,
  // The real raid, which stays as it ended while he practices.
  raid: Raid,
  turn: Turn = :missing,
  practice: Practice? = none,
  lead: Int = lead_out,
  // The column of tiles that the family is looking at.
  inspected: Int = 0,
  // How long the program had been running when the last raid or practice ended.
  ended_at: Duration = 0s,
  // The best raid in which he made a stride and got home, by the house's number.
  best_scores: Map<Size, Verdict> = Map(),
}

// Whether the real raid is one that can set a best score: he made a stride, and got home.
spec fn App.can_set_a_best(self) -> Bool { @raid.has_begun and @raid.ending == :got_home }

pub fn App.new() -> App { App { raid: Raid.new(houses.all[0]) } }

// The list of houses wraps around.
pub fn App.choose_house(edit self, offset: Int) {
  @house_number = (@house_number + offset).floor_mod(houses.all.size)
}

pub fn App.start(edit self) {
  claim @practice is none

  (@screen, @lead, @inspected) = (:playing, lead_out, 0)
  @raid = Raid.new(houses.all[@house_number])
  (@turn, @practice) = (:missing, none)
}

// The best ways home, if the real raid is over and had a turn.
pub fn App.guide(self) -> Frozen<Guide>? {
  if @turn is :worked_out(guide) { guide } else { none }
}

// Starts a practice, or starts it over, if the real raid is over and had a turn.
pub fn App.start_practice(edit self) {
  claim identical((@raid, @best_scores, @turn), (old @raid, old @best_scores, old @turn))
  claim if @turn is :worked_out(guide) {
    @practice is some(practice) and identical(practice, Practice.new(guide))
  } else {
    identical(self, old self)
  }

  guide = @guide() else return
  (@screen, @lead, @inspected) = (:playing, lead_home, 0)
  @practice = Practice.new(guide)
}

pub fn App.is_practice(self) -> Bool { @practice is not none }

// The raid that's on the screen, and that the keys steer.
pub fn App.current_raid(self) -> edit Raid {
  if edit @practice is some(practice) { practice.raid } else { @raid }
}

// The slips that are on the screen.
pub fn App.slips(self) -> List<Slip> {
  // A real raid has none.
  claim if @practice is none { result.is_empty() }

  if @practice is some(practice) { practice.slips() } else { [] }
}

pub fn App.turn_for_home(edit self) {
  if @raid.heading is :home { return }
  @raid.turn()
  turn = @raid.at_rest()
  if turn.has_begun and turn.ending is none { @turn = :saved(Frozen.of(turn)) }
}

// Lets one tick pass.
pub fn App.advance(edit self) {
  // Practice never changes the real raid, or sets a best score.
  claim if old @practice is not none {
    @practice is not none
      and identical((@raid, @best_scores, @turn), (old @raid, old @best_scores, old @turn))
  }

  // A real raid stays real, through its count and its report.
  claim if old @practice is none { @practice is none }

  // There's no best to give away until the real raid is over.
  claim if old @turn is not :worked_out(_) and @raid.ending is none { @turn is not :worked_out(_) }

  // Being caught sets no best score, and nor does turning at the door.
  claim if not @can_set_a_best() { identical(@best_scores, old @best_scores) }

  match @screen {
    :playing => @play_a_tick()
    :counting(result) => @count_further(result)
    :menu | :paused | :judged(_) => {}
  }
}

// Play has just stopped. If a real raid's clock was running, the tick that was under way counts in
// full, or glimpses of the floor that are shorter than a tick would be free.
pub fn App.round_up_tick(edit self) {
  claim if old @practice is not none or not old @raid.has_begun { identical(self, old self) }
  claim identical(@practice, old @practice)
  claim if not @can_set_a_best() { identical(@best_scores, old @best_scores) }

  // Unless that tick ends the raid, a pause stays a pause, and gives no best away.
  claim if @raid.ending is none { identical((@screen, @turn), (old @screen, old @turn)) }

  if not @is_practice() and @raid.has_begun and @raid.ending is none { @play_a_tick() }
}

// Lets one tick pass in the raid or the practice, which may end it.
fn App.play_a_tick(edit self) {
  // His house's best becomes the higher of the two scores, and no other house's changes.
  claim if @practice is none and @can_set_a_best() {
    @screen is :counting(given)
      and given == verdict.of(@raid)
      and @best_scores.get(@house_number)?.score
        == max(given.score, (old @best_scores).get(@house_number)?.score else given.score)
  }

  claim every other: Size {
    if other != @house_number { @best_scores.get(other) == (old @best_scores).get(other) }
  }

  if edit @practice is some(practice) { practice.advance() } else { @raid.advance() }
  @pan()
  if verdict.of(@current_raid()) is some(result) { @finish(result) }
}

// Once he has turned, the view swings around to show the way home.
fn App.pan(edit self) {
  if @current_raid().heading is :home { @lead = min(@lead + pan_per_tick, lead_home) }
}

// A raid and a practice both end here.
fn App.finish(edit self, result: Verdict) {
  @screen = :counting(result)
  if @is_practice() { return }

  if @turn is :saved(turn) { @turn = :worked_out(Frozen.of(Guide.new(turn))) }
  @keep_if_best(result)
}

fn App.keep_if_best(edit self, result: Verdict) {
  if result.rank is :caught or not @raid.has_begun { return }
  if @best_scores.get(@house_number) is some(best) and best.score >= result.score { return }
  @best_scores[@house_number] = result
}

// The family walks on, and gives its verdict once it has seen every print.
fn App.count_further(edit self, result: Verdict) {
  @inspected += inspected_per_tick
  if @current_raid().trail.prints.all((spot, _) => spot.x <= @inspected) {
    @screen = :judged(result)
  }
}

// Moves the view along the trail, and stops at either end of the house.
pub fn App.look_along(edit self, tiles: Int) {
  @inspected = (@inspected + tiles).clamp(0, @raid.house.length())
}
