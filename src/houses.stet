// The houses that the dog can raid. He's been digging, so his front paws are the muddiest.
import ./house { House }
import ./rooms
import ./trail { Mud }

pub const cottage = House.new(
  "The Cottage",
  Mud { left_front: 40, right_front: 37, left_hind: 30, right_hind: 33 },
  time: 3m,
  par: 55,
  rooms: [rooms.mudroom, rooms.hall, rooms.playroom, rooms.dining_room, rooms.kitchen],
)

pub const terrace = House.new(
  "The Terrace",
  Mud { left_front: 52, right_front: 46, left_hind: 36, right_hind: 41 },
  time: 150s,
  par: 65,
  rooms: [rooms.laundry, rooms.living_room, rooms.hall, rooms.nursery, rooms.galley],
)

pub const manor = House.new(
  "The Manor",
  Mud { left_front: 66, right_front: 72, left_hind: 58, right_hind: 52 },
  time: 150s,
  par: 90,
  rooms: [
    rooms.mudroom,
    rooms.gallery,
    rooms.library,
    rooms.nursery,
    rooms.living_room,
    rooms.dining_room,
    rooms.great_kitchen,
  ],
)

pub const all: List<House> = [cottage, terrace, manor]
