// The state of the interface. This module knows nothing about the screen.
import ./houses
import ./raid { Raid }

// How far across the screen the dog is kept, in percent, so that he can see what's ahead.
const lead_out = 20
const lead_home = 80
const pan_per_tick = 5

// How fast the family walks through the house, in tiles.
const inspected_per_tick = 2

pub data App {
  raid: Raid,
  lead: Int = lead_out,
  // Once the raid is over, the family follows the trail from the back door. `inspected` is the
  // column that they're looking at.
  is_counting: Bool = true,
  inspected: Int = 0,
}

pub fn App.new() -> App { App { raid: Raid.new(houses.cottage) } }

// Lets one tick pass.
pub fn App.advance(edit self) {
  if @raid.ending is none {
    @raid.advance()
    if @raid.heading is :home { @lead = min(@lead + pan_per_tick, lead_home) }
  } else if @is_counting {
    @inspected += inspected_per_tick
    @is_counting = @raid.trail.prints.any((spot, _) => spot.x > @inspected)
  }
}

// Moves the view along the trail, and stops at either end of the house.
pub fn App.look_along(edit self, tiles: Int) {
  @is_counting = false
  @inspected = (@inspected + tiles).clamp(0, @raid.house.length())
}
