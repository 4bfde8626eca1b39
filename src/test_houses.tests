// Small houses for the tests, and the mud to bring into them.
import ./house { House, Room, rows }
import ./houses { cottage }
import ./trail { Mud }

// `name` is on the room's sign.
pub fn one_room(
  take plan: Text,
  mud: Mud = cottage.mud,
  time: Duration = 1m,
  par: Size = 10,
  name: Str = "Room",
) -> House {
  House.new("Test", mud, time, par, [Room { name, plan }])
}

// The plan of a room that has the same ground all over.
pub fn plan_of(symbol: Char, length: Size) -> Text { "{"{symbol}".repeat(length)}\n".repeat(rows) }

// The plan of a room of bare boards, but for one row.
pub fn plan_with_row(y: Size, row: Str) -> Text {
  bare = "{".".repeat(row.size)}\n"
  "{bare.repeat(y)}{row}\n{bare.repeat(rows - y - 1)}"
}

pub fn even_mud(amount: Size) -> Mud {
  Mud { left_front: amount, right_front: amount, left_hind: amount, right_hind: amount }
}

// So little that a paw runs clean within a few strides.
pub type LittleMud = Int where 0 <= it <= 6

pub fn mud_of(amounts: [LittleMud; 4]) -> Mud {
  [left_front, right_front, left_hind, right_hind] = amounts
  Mud { left_front, right_front, left_hind, right_hind }
}
