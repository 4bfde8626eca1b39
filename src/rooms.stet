// The plans of the rooms. `Ground` and `Snack` in house.stet say what each symbol means.
import ./house { Room }

pub const mudroom = Room {
  name: "Mudroom",
  plan: """
    ..BBBBBBB........PP.
    ..BBBBBBB........PP.
    ....................
    ....................
    ######..............
    ######..............
    ######.....########.
    ...........########.
    ...........########.
    .BBBB...............
    .BBBB...............
    """,
}

pub const hall = Room {
  name: "Hall",
  plan: """
    .............BBBBB.....PP.......
    .......................PP.......
    ...############.................
    ...############.....CCC.........
    ...############.................
    ................................
    ................................
    ................................
    .....................#########..
    .....BBBBBBB.........#########..
    .....BBBBBBB.........#########..
    """,
}

pub const playroom = Room {
  name: "Playroom",
  plan: """
    ..BBBBBBB....=............
    ..BBBBBBB....=............
    .............=....#######.
    .............=....#######.
    .............=....#######.
    .............=............
    .########....=............
    .########....=............
    .########....=............
    .########....=...SSSSSSSS.
    .########....=...SSSSSSSS.
    """,
}

pub const dining_room = Room {
  name: "Dining room",
  plan: """
    .........BBBBBBBBBBBB.......
    ............................
    .#######..TTTTTTTTTT........
    .#######..TTTTTTTTTT........
    .#######..TTTTTTTTTT........
    ..........TTTTTTTTTT........
    ..........TTTTTTTTTT.######.
    ..........TTTTTTTTTT.######.
    ..........TTTTTTTTTT.######.
    ............................
    .................PP.........
    """,
}

pub const kitchen = Room {
  name: "Kitchen",
  plan: """
    KKKKKKKKKKKKKK,,,,,,,,,,,,,,,,,,,,,,,,
    KKKKKKKKKKKKKK,,,,s,,,,,,,,,,,,s,,,,,,
    ,,,,,,,,,,,,,,########,,,,,,,,,,,,,,,,
    ,,,,,,,,,,c,,,########,,c,,,,,,,,,,r,,
    ,,,,,,,,,,,,,,########,,,,,,,,,,,,,,,,
    ,,,,,b,,,,,,,,,,,,b,,,,,,,,,,,,,,,,,,,
    ,,,,,,,,,,,,,,,,,,,,,,,,,,,,,,,,,,,,,,
    ,,,,,,,,,,,c,,,,,,,,,,,,,,,,,,h,,,,b,,
    ,,,,,,,,,,,,,,,,,,,,,,,,,,,,,,,,,,,,,,
    ,,,KKKKKKKKKKKKKKKK,,,,,s,,,,,,,,,,,,,
    ,,,KKKKKKKKKKKKKKKK,,,,,,,,,,KKKKKKKKK
    """,
}

pub const laundry = Room {
  name: "Laundry",
  plan: """
    ,,KKKKKKKKKKK,,,,,,,,,
    ,,KKKKKKKKKKK,,,,,,,,,
    ,,,,,,,,,,,,,,######,,
    ,,,,,,,,,,,,,,######,,
    ,,,,,,,,,,,,,,######,,
    ,,,,,,,,,,,,,,,,,,,,,,
    ,,,######,,,,,,,,,,,,,
    ,,,######,,,,,,,,,,,,,
    ,,,######,,,,,,,,,,,,,
    ,,,,,,,,,,,,,,KKKKKK,,
    ,,,,,,,,,,,,,,KKKKKK,,
    """,
}

pub const living_room = Room {
  name: "Living room",
  plan: """
    ...SSSSSSSSSSS.............##########.PP
    ...SSSSSSSSSSS......CCC....##########...
    ...........................##########...
    ...........................##########...
    .................TTTTTT....##########...
    .................TTTTTT.................
    ...##########....TTTTTT.................
    ...##########...........................
    ...##########...........................
    ...##########......CCC.....SSSSSSSSSSS..
    ...##########..............SSSSSSSSSSS..
    """,
}

pub const nursery = Room {
  name: "Nursery",
  plan: """
    .BBBBBB..=.................=...######.
    .BBBBBB..=.................=...######.
    .........=...#####.........=...######.
    .........=...#####.........=..........
    .........=...#####.........=..........
    .........=.................=..........
    .........=.........#####...=..........
    .........=.........#####...=..........
    .........=.........#####...=..........
    .........=.................=...BBBBBB.
    .........=....SSSSSSSSS....=...BBBBBB.
    """,
}

pub const galley = Room {
  name: "Kitchen",
  plan: """
    KKKKKKKKKKKKKKKKKKKK,,,,,,,,,,,,,,,,,,,,,,,,,,
    KKKKKKKKKKKKKKKKKKKK,,,,s,,,,,,,,c,,,,,h,,,,,,
    ,,,,,,,,,,,,,,,,,,,,,,,,,,,,,,#######,,,,,,,,,
    ,,,,c,,,,,,,,,,,,,,,,,,,,,,,,,#######,,,,,,,,,
    ,,,,,,,,,,,,,,,,,,,,,TTTTTT,,,#######,,,,,,,,,
    ,,,,,,,,b,,,,,,,,,,,,TThTTT,,,,,,,,,,,,,c,,,,,
    ,,,,,#######,,,,,,,,,TTTTTT,,,,,,,,,,,,,,,,,,,
    ,,,,,#######,,c,,,,,,,,,,,,,,,,,,s,,,,,,,,,r,,
    ,,,,,#######,,,,,,,,,,,,,,,,,,,,,,,,,,,,,,,,,,
    KKKKKKKKKKKK,,,s,,,,,,,,,,,,b,,,,,,,,,,,,,,,,,
    KKKKKKKKKKKK,,,,,,,,,,,,,,,,,,,,,,,,KKKKKKKKKK
    """,
}

pub const library = Room {
  name: "Library",
  plan: """
    BBBBBBBBBBBBBBBBBBBBBBBBBBBBBBBBBBBB
    BBBBBBBBBBBBBBBBBBBBBBBBBBBBBBBBBBBB
    ........TTTTTT......................
    ........TTTTTT......................
    ........TTTTTT...............######.
    ..................CCC........######.
    ..#####......................######.
    ..#####............CCC..............
    ..#####................######.......
    BBBBBBBBBBBBBBB........######.......
    BBBBBBBBBBBBBBB........######..SSSSS
    """,
}

pub const gallery = Room {
  name: "Gallery",
  plan: """
    ,,,PP,#####,,,,,PP,,,,,,,,,,,PP,,,
    ,,,PP,#####,,,,,PP,,,,,,,,,,,PP,,,
    ,,,,,,#####,,,,,,,,,,,,,,,,,,,,,,,
    ,,,,,,,,,,,,,,,,,,,,,,,,,,,,,,,,,,
    ,,,,,,,,,,,,####,,,,,,,,,,,#####,,
    ,,,,,,,,,,,,####,,,,,,,,,,,#####,,
    ,,,,,,,,,,,,####,,,,,,,,,,,#####,,
    ,,,,,,,,,,,,,,,,,,,,,,,,,,,,,,,,,,
    ,,,,,,,,,,,,,,,,,,,,#####,,,,,,,,,
    ,,,PP,,,,,,,,,,,PP,,#####,,,,PP,,,
    ,,,PP,,,,,,,,,,,PP,,#####,,,,PP,,,
    """,
}

pub const great_kitchen = Room {
  name: "Great kitchen",
  plan: """
    KKKKKKKKKKK,,,,,,,,,,,,,,,KKKKKKKKKK,,,,,,,,,,,,,,,,,,,,
    KKKKKKKKKKK,,s,,,,,,,,,,,,KKKKKKKKKK,,,,,,,,,,,,h,,,,,,,
    ,,,,,######,,,,,,,,,,,,,,,,,,,,,,,,,,,TTTTTT,,,,,,,,,,,,
    ,,,,b######,,,,,,,,,,,,,c,,,,,,,,,,,,,TTTrTT,,,,,,,,,h,,
    ,,,,,######,,,,TTTTTTT,,,,,,,,,,,,,,,,TTTTTT,,,,,,,,,,,,
    ,,,,,,,,,,,,,,,TTThTTT,,,,,,,,,,,s,,,,,,,,,,,,,,,s,,,,,,
    ,,,,,,,,,,,,,,,TTTTTTT,,,,#######,,,,,,,,,,,,,,,,,,,,,,,
    ,,,,c,,,,,,,,,,,,,,,,,,,,,#######,,,,,,,,c,,,,,,,,,,,,,,
    ,,,,,,,,,,,,,,,,,,,,,,,,,,#######,,,,,,,,,,,,,,,,,,,,,,,
    KKKKKKKKK,,,c,,,,,,,,s,,,,,,,,h,,,,,,,KKKKKKKKKK,,,,,r,,
    KKKKKKKKK,,,,,,,,,,,,,,,,,,,,,,,,,,,,,KKKKKKKKKK,,,,,,,,
    """,
}
