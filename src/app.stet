// The state of the interface. This module knows nothing about the screen.
import ./houses
import ./raid { Raid }

// How far across the screen the dog is kept, in percent, so that he can see what's ahead.
const lead_out = 20
const lead_home = 80
const pan_per_tick = 5

pub data App { raid: Raid, lead: Int = lead_out }

pub fn App.new() -> App { App { raid: Raid.new(houses.cottage) } }

// Lets one tick pass.
pub fn App.advance(edit self) {
  @raid.advance()
  if @raid.heading is :home { @lead = min(@lead + pan_per_tick, lead_home) }
}
