import ./gait { StrideLength }
import ./houses { cottage }

fn out(from: Int, lane: Lane, gait: Gait, length: StrideLength = :short) -> Stride {
  Stride { from, lane, heading: :out, pace: Pace { gait, length } }
}

test "left and right change sides on the way home" {
  stride = out(10, 2, :trot)
  expect stride.spot_of(:left_hind) == Spot { x: 11, y: 4 }
  expect stride.spot_of(:right_hind) == Spot { x: 15, y: 6 }
  expect stride.end() == 17
  expect stride.reversed().spot_of(:left_hind) == Spot { x: 15, y: 6 }
  expect stride.reversed().end() == 10
}

test "only a bound clears the toy train, and only if no paw lands on it" {
  // The train is in column 68.
  expect out(65, 2, :walk).refusal(cottage) is none
  expect out(66, 2, :walk).refusal(cottage) == :must_bound(:toy_train)
  expect out(66, 2, :trot).refusal(cottage) == :must_bound(:toy_train)
  expect out(66, 2, :bound).refusal(cottage) is none
  expect out(63, 2, :bound).refusal(cottage) == :would_tread(:toy_train)
  expect out(63, 2, :bound, :medium).refusal(cottage) is none
}

test "only a bound clears a cat, and the next lane goes past it" {
  // The cat lies along lane 1, in columns 42 to 44.
  expect out(39, 1, :walk).refusal(cottage) is none
  for from in 40..=44 {
    for stride in [out(from, 1, :walk), out(from, 1, :trot)] {
      expect stride.refusal(cottage) == :must_bound(:cat)
      expect stride.reversed().refusal(cottage) == :must_bound(:cat)
    }

    expect out(from, 1, :bound).refusal(cottage) is none
    expect out(from, 2, :trot).refusal(cottage) is none
  }

  expect out(45, 1, :walk).refusal(cottage) is none
}

test "the dog walks under the table, or goes around it" {
  expect out(90, 2, :trot).refusal(cottage) == :must_walk
  expect out(90, 2, :bound).refusal(cottage) == :must_walk
  expect out(90, 2, :walk).refusal(cottage) is none
  expect out(90, 0, :trot).refusal(cottage) == :no_room
  expect out(88, 4, :trot).refusal(cottage) is none
}

test "a bound would skid on the kitchen tiles" {
  expect out(111, 2, :bound).refusal(cottage) == :would_skid
  expect out(111, 2, :trot).refusal(cottage) is none
}

test "the dog swerves through a doorway, but can't pass the far wall" {
  expect out(19, 0, :walk).swerved(cottage).lane == 1
  expect out(19, 4, :walk).swerved(cottage).lane == 3
  expect out(22, 0, :walk).swerved(cottage).lane == 0
  expect out(cottage.length() - 3, 2, :walk).refusal(cottage) is none
  expect out(cottage.length() - 2, 2, :walk).refusal(cottage) == :no_room
}

// Every stride goes forward, so one open stride from each place is enough to get him to either end.
test "the dog is never stuck, wherever he stands" {
  place = houses.all[each(0..houses.all.size)]
  heading = each(Heading.out, Heading.home)
  lane = Lane(each(0..5))
  last = if heading is :out { place.length() - Gait.walk.shortest } else { place.length() }
  for from in 0..=last {
    can_go_on = Gait.all.any(gait => StrideLength.all.any(length => {
      Stride { from, lane, heading, pace: Pace { gait, length } }.swerved(place).refusal(place)
        is none
    }))

    expect (from, can_go_on) == (from, true)
  }
}

test "a stride that's open one way is open the other way" {
  place = houses.all[each(0..houses.all.size)]
  (gait, length) = (each(Gait.all), each(StrideLength.all))
  for from in 0..place.length() {
    for lane in 0..=4 {
      stride = out(from, lane, gait, length)
      expect (stride.refusal(place) is none) == (stride.reversed().refusal(place) is none)
    }
  }
}
