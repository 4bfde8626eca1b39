// A house is a row of rooms that runs from the back door, at x = 0, to the kitchen.
import ./trail { Mud, Spot }

pub const rows = 11

// The dog keeps to a lane. His spine is on an odd row, and his paws are on the rows beside it, so
// neighboring lanes share a track of prints.
pub type Lane = Int where 0 <= it <= 4
pub const middle_lane: Lane = 2

pub fn spine_row(lane: Lane) -> Int { 2 * lane + 1 }

// How the dog gets across some ground. Solid things stand only in the outer lanes, so he can always
// swerve past them.
pub type Passage = open | slippery | low | hurdle | solid

// `symbol` stands for the ground in a room's plan. Mud doesn't show on ground that's dark.
pub table Ground | symbol: Char | passage: Passage | is_dark: Bool {
  garden         | '"'          | :open            | true
  boards         | '.'          | :open            | false
  rug            | '#'          | :open            | true
  tiles          | ','          | :slippery        | false
  dining_table   | 'T'          | :low             | false
  toy_train      | '='          | :hurdle          | false
  cat            | 'C'          | :hurdle          | false
  wall           | 'W'          | :solid           | false
  sofa           | 'S'          | :solid           | false
  shelves        | 'B'          | :solid           | false
  counter        | 'K'          | :solid           | false
  plant          | 'P'          | :solid           | false
}

claim every ground: Ground { ground.is_dark == (ground is :rug | :garden) }

// A snack lies on all the `tiles` that its name covers, wholly or in part. A plan gives only the
// middle one, which is the same ground as the tile before it.
pub table Snack | symbol: Char | worth: Size | tiles: Int {
  biscuit       | 'b'          | 5           | 5
  cheese        | 'c'          | 10          | 5
  sausage       | 's'          | 15          | 5
  ham           | 'h'          | 20          | 3
  roast         | 'r'          | 30          | 4
}

// Where a snack begins, if the plan puts it at `spot`.
pub fn Snack.first_column(self, spot: Spot) -> Int { spot.x - @tiles / 2 }

// Each line of `plan` is a row of tiles.
pub data Room { name: Text, plan: Text }

// A room's name, and the column where it starts.
pub data Sign { name: Text, x: Int }

pub type House {
  pub readonly name: Text,
  // The mud that the dog brings in, and how long he has.
  pub readonly mud: Mud,
  pub readonly time: Duration,
  // The score that earns three stars.
  pub readonly par: Size,
  pub readonly snacks: Map<Spot, Snack> = Map(),
  pub readonly signs: List<Sign> = [],
  columns: List<List<Ground>> = [],
}

// Joins the rooms, with a doorway before each. It panics at a mistake in a plan, which stops the
// build, since houses are constants.
pub fn House.new(name: Str, mud: Mud, time: Duration, par: Size, rooms: [Room]) -> House {
  var house = House { name, mud, time, par }
  for room in rooms { house.add_room(room) }
  house
}

fn House.add_room(edit self, room: Room) {
  @columns.push(List.filled_by(rows, y => if 2 <= y < rows - 2 { Ground.boards } else { :wall }))
  @signs.push(Sign { name: room.name, x: @columns.size })

  lines = room.plan.lines().map(line => line.char_list())
  if lines.size != rows or lines.any(line => line.size != lines[0].size) {
    panic("the plan of {room.name} isn't a rectangle of {rows} rows")
  }

  for x in 0..lines[0].size {
    var column = List<Ground>()
    for y, line in lines {
      if Snack.all.first_where(snack => snack.symbol == line[x]) is some(snack) {
        @snacks[Spot { x: @columns.size, y }] = snack
        column.push(@columns[@columns.size - 1][y])
      } else {
        ground = Ground.all.first_where(ground => ground.symbol == line[x])
        column.push(ground else panic("the plan of {room.name} has an unknown symbol"))
      }
    }

    @columns.push(column)
  }
}

pub fn House.length(self) -> Size { @columns.size }

// The garden lies outside the back door, and all else outside the rooms is wall.
pub fn House.ground(self, spot: Spot) -> Ground {
  if spot.x < 0 { return :garden }
  column = @columns.get(spot.x) else return :wall
  column.get(spot.y) else :wall
}
