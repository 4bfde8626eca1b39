// Plays routes for the tests. Each word of a route is "turn" or a move: the first letters of its
// gait and its stride, and then its lane, from 0 at the top.
import ./gait { Gait, Pace, Stride }
import ./raid as raids { Raid }

// Makes the choices for one move, without telling him to go.
pub fn choose(edit raid: Raid, word: Str) {
  gait = Gait.all.first_where(gait => gait.name[0] == word[0]) else panic("no such gait")
  stride = Stride.all.first_where(stride => stride.name[0] == word[1]) else panic("no such stride")
  lane = word[2..].to_int() else panic("no such lane")
  raid.pace = Pace { gait, stride }

  // An earlier choice may have left him aiming either way, so this counts down from the top.
  for _ in 0..2 { raid.steer_up() }
  for _ in max(raid.lane - 1, 0)..lane { raid.steer_down() }
}

// Runs without stopping but to turn, and returns as the last move begins.
pub fn run(edit raid: Raid, route: Str) {
  for word in route.words() {
    if word == "turn" {
      raid.turn()
      continue
    }

    choose(edit raid, word)
    if not raid.is_running { raid.go_or_sit() }

    from = raid.edge
    while raid.edge == from and raid.is_running and raid.ending is none { raid.advance() }
  }
}

// Runs the whole route, and sits.
pub fn finish(edit raid: Raid, route: Str) {
  run(edit raid, route)
  if raid.is_running { raid.go_or_sit() }
  while raid.flight is not none and raid.ending is none { raid.advance() }
}
