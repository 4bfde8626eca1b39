// The plans of the rooms. `Ground` and `Snack` in house.stet say what each symbol means.
import ./house { Room }

pub const mudroom = Room {
  name: "Mudroom",
  plan: """
    ..BBBBBBB........PP.
    ..BBBBBBB........PP.
    ....................
    ....................
    ######..............
    ######..............
    ######.....########.
    ...........########.
    ...........########.
    .BBBB...............
    .BBBB...............
    """,
}

pub const hall = Room {
  name: "Hall",
  plan: """
    .............BBBBB.....PP.......
    .......................PP.......
    ...############.................
    ...############.....CCC.........
    ...############.................
    ................................
    ................................
    ................................
    .....................#########..
    .....BBBBBBB.........#########..
    .....BBBBBBB.........#########..
    """,
}

pub const playroom = Room {
  name: "Playroom",
  plan: """
    ..BBBBBBB....=............
    ..BBBBBBB....=............
    .............=....#######.
    .............=....#######.
    .............=....#######.
    .............=............
    .########....=............
    .########....=............
    .########....=............
    .########....=...SSSSSSSS.
    .########....=...SSSSSSSS.
    """,
}

pub const dining_room = Room {
  name: "Dining room",
  plan: """
    .........BBBBBBBBBBBB.......
    ............................
    .#######..TTTTTTTTTT........
    .#######..TTTTTTTTTT........
    .#######..TTTTTTTTTT........
    ..........TTTTTTTTTT........
    ..........TTTTTTTTTT.######.
    ..........TTTTTTTTTT.######.
    ..........TTTTTTTTTT.######.
    ............................
    .................PP.........
    """,
}

pub const kitchen = Room {
  name: "Kitchen",
  plan: """
    KKKKKKKKKKKKKK,,,,,,,,,,,,,,,,,,,,,,,,
    KKKKKKKKKKKKKK,,,,s,,,,,,,,,,,,s,,,,,,
    ,,,,,,,,,,,,,,########,,,,,,,,,,,,,,,,
    ,,,,,,,,,,c,,,########,,c,,,,,,,,,,r,,
    ,,,,,,,,,,,,,,########,,,,,,,,,,,,,,,,
    ,,,,,b,,,,,,,,,,,,b,,,,,,,,,,,,,,,,,,,
    ,,,,,,,,,,,,,,,,,,,,,,,,,,,,,,,,,,,,,,
    ,,,,,,,,,,,c,,,,,,,,,,,,,,,,,,h,,,,b,,
    ,,,,,,,,,,,,,,,,,,,,,,,,,,,,,,,,,,,,,,
    ,,,KKKKKKKKKKKKKKKK,,,,,s,,,,,,,,,,,,,
    ,,,KKKKKKKKKKKKKKKK,,,,,,,,,,KKKKKKKKK
    """,
}
