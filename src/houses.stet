// The houses that the dog can raid. He's been digging, so his front paws are the muddiest.
import ./house { House }
import ./rooms
import ./trail { Mud }

pub const cottage = House.new(
  "The Cottage",
  Mud { left_front: 40, right_front: 37, left_hind: 30, right_hind: 33 },
  time: 3m,
  par: 55,
  rooms: [rooms.mudroom, rooms.hall, rooms.playroom, rooms.dining_room, rooms.kitchen],
)

pub const all: List<House> = [cottage]
