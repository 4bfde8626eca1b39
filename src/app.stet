// The state of the interface. This module knows nothing about the screen.
import ./gait { Pace }

pub data App { pace: Pace = Pace { gait: :trot, stride: :medium } }

pub fn App.new() -> App { App {} }
