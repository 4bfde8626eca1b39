// Plays routes for the tests. Each word of a route is "turn" or a move: the first letters of its
// gait and its stride, and then its lane, from 0 at the top.
import ./gait { Gait, Pace, Stride }
import ./move { Move }
import ./raid as raids { Raid }

// Quick ways into the kitchens of the Cottage and the Manor.
pub const cottage_dash = "bm2 bl2 bl1 tl2 bl3 bl3 bl2 bl1 wl1 wl2 bs3 ts2 tl1 ws0 wl1 ts0 wl1"
pub const manor_dash = """
  bm2 bl3 tl2 bs2 ws3 bs2 bl3 bl2 bl2 bl1 bs1 bm2 bl1 bl2 bl1 bl1 bl1 wl2 wl3 wl3 tl3 ws2 ws1
  ws0 ws1 wl2 tl1 tl2 wl1 tl0
  """

pub fn word_for(move: Move) -> Text {
  "{move.pace.gait.name[..1]}{move.pace.stride.name[..1]}{move.lane}"
}

// Makes the choices for one move, without telling him to go.
pub fn choose(edit raid: Raid, word: Str) {
  gait = Gait.all.first_where(gait => gait.name[0] == word[0]) else panic("no such gait")
  stride = Stride.all.first_where(stride => stride.name[0] == word[1]) else panic("no such stride")
  lane = word[2..].to_int() else panic("no such lane")
  raid.pace = Pace { gait, stride }

  // An earlier choice may have left the markers two lanes away.
  for _ in 0..2 {
    shown = raid.next_move().lane
    if lane < shown { raid.steer_up() }
    if lane > shown { raid.steer_down() }
  }
}

// Runs without stopping but to turn, and returns as the last move begins.
pub fn run(edit raid: Raid, route: Str) {
  for word in route.words() {
    if word == "turn" {
      raid.turn()
      continue
    }

    choose(edit raid, word)
    if not raid.is_running { raid.go_or_sit() }

    from = raid.edge
    while raid.edge == from and raid.is_running and raid.ending is none { raid.advance() }
  }
}

// Runs the whole route, and sits.
pub fn finish(edit raid: Raid, route: Str) {
  run(edit raid, route)
  if raid.is_running { raid.go_or_sit() }
  while raid.flight is not none and raid.ending is none { raid.advance() }
}
