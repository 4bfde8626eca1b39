import ./house as plans
import ./trail { Spot }

test "rooms are joined by doorways, between the garden and the far wall" {
  expect cottage.signs.map(sign => sign.x) == [1, 22, 55, 82, 111]
  expect cottage.ground(Spot { x: -1, y: 5 }) == :garden
  expect cottage.ground(Spot { x: 1, y: 5 }) == :rug
  expect cottage.ground(Spot { x: 21, y: 1 }) == :wall
  expect cottage.ground(Spot { x: 21, y: 2 }) == :boards
  expect cottage.ground(Spot { x: cottage.length(), y: 5 }) == :wall
  expect cottage.snacks.get(Spot { x: 146, y: 3 }) == :roast
}

test "nothing solid stands in the three inner lanes" {
  house = all[each(0..all.size)]
  for x in 0..house.length() {
    for y in 2..=8 { expect house.ground(Spot { x, y }).passage != :solid }
  }
}

test "every snack is in the kitchen, on a row that the dog's nose can follow" {
  house = all[each(0..all.size)]
  for spot, _ in house.snacks {
    expect spot.x >= house.signs[house.signs.size - 1].x
    expect [0, 1, 2, 3, 4].any(lane => spot.y == plans.spine_row(lane))
  }
}

test "a snack under a table leaves no hole in it" {
  under_table = terrace.snacks.filter_map((spot, snack) => {
    if terrace.ground(spot) is :dining_table { some(snack) } else { none }
  })

  expect under_table == [:ham]
}
