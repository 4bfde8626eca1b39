import ./test_houses { even_mud }

const here = Spot { x: 0, y: 0 }
const there = Spot { x: 1, y: 0 }

fn muddy(amount: Size) -> Trail { Trail.new(even_mud(amount)) }

test "a paw prints until its own mud runs out" {
  var trail = muddy(2)
  expect trail.step(:left_hind, here, :out, false) == :new_print
  expect trail.step(:left_hind, there, :out, false) == :new_print
  expect trail.step(:left_hind, Spot { x: 2, y: 0 }, :out, false) == :clean
  expect trail.mud == Mud { left_front: 2, right_front: 2, left_hind: 0, right_hind: 2 }
  expect trail.count() == 2
}

test "any paw can reuse a print, which costs mud and adds nothing" {
  var trail = muddy(5)
  _ = trail.step(:left_front, here, :out, false)
  expect trail.step(:right_hind, here, :home, false) == :reused
  expect trail.count() == 1 and trail.mud.right_hind == 4
  expect trail.prints.get(here) == Print { paw: :left_front, mud: 5, heading: :out }
}

test "a dark spot takes mud and shows nothing" {
  var trail = muddy(5)
  expect trail.step(:right_front, here, :out, true) == :hidden
  expect trail.count() == 0 and trail.mud.right_front == 4
}
