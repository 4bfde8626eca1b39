// Times the search for the best way home, as it's built, from the farthest turn in every house.
//
// slow/manor.stet measures what a player feels, through the whole program.
import /src/gait { Gait, Pace, StrideLength }
import /src/guide { Guide }
import /src/house { House }
import /src/houses
import /src/raid { Raid }

const allowed = 250ms

// The raid as one more stride begins, if he makes it.
fn after(take raid: Raid, pace: Pace, shift: Int) -> Raid? {
  raid.pace = pace
  if shift < 0 { raid.steer_up() }
  if shift > 0 { raid.steer_down() }
  if raid.next_stride().refusal(raid.house) is not none { return none }

  from = raid.edge
  while raid.edge == from { raid.advance() }
  raid
}

// He turns at the far wall, in as few strides as he can, which leaves the most ways home.
fn farthest_turn(house: House) -> Raid {
  var start = Raid.new(house)
  start.go_or_sit()
  var queue: List<Raid> = [start], seen = Set<(Int, Int)>(), at = 0
  while queue[at].edge < house.length() {
    for gait in Gait.all {
      for length in StrideLength.all {
        for shift in -1..=1 {
          next = after(queue[at], Pace { gait, length }, shift) else continue
          if seen.has((next.edge, next.lane)) { continue }
          seen.add((next.edge, next.lane))
          queue.push(next)
        }
      }
    }

    at += 1
  }

  var turn = copy queue[at]
  turn.turn()
  turn.at_rest()
}

fn main() {
  for house in houses.all {
    turn = farthest_turn(house)

    // The quickest of three is the one that other programs disturbed least.
    times = [1, 2, 3].map(_ => {
      start = Clock.monotonic()
      if Guide.new(turn).best_way_from(turn) is none { panic("there's no way out of {house.name}") }
      Clock.monotonic() - start
    })

    time = times.min() else panic("it wasn't timed")
    Console.print("{house.name}: {time}")
    if time > allowed { panic("the best way out of {house.name} took {time}") }
  }
}
