// The gaits: where and when each paw lands within one stride.

pub table Paw | label: Str | is_left: Bool {
  left_front  | "LF"       | true
  right_front | "RF"       | false
  left_hind   | "LH"       | true
  right_hind  | "RH"       | false
}

// `shortest` is how many tiles the gait's short stride covers.
pub table Gait | title: Str | shortest: Int {
  walk         | "Walk"     | 3
  trot         | "Trot"     | 7
  bound        | "Bound"    | 10
}

pub table StrideLength | extra_tiles: Int {
  short                | 0
  medium               | 1
  long                 | 2
}

pub table StrideLength.longer(self) -> StrideLength {
  :short => :medium
  else   => :long
}

pub table StrideLength.shorter(self) -> StrideLength {
  :long => :medium
  else  => :short
}

// Every stride takes four beats, whatever the gait.
pub const beats_per_stride = 4

// A walk has four separate footfalls. A trot lands in diagonal pairs. A bound lands on the front
// paws, and then swings the hind paws past them.
pub table Gait.beat_of(self, paw: Paw) -> Int {
  :walk  | :left_hind                  => 1
  :walk  | :left_front                 => 2
  :walk  | :right_hind                 => 3
  :walk  | :right_front                => 4
  :trot  | :left_hind or :right_front  => 1
  :trot  | :left_front or :right_hind  => 3
  :bound | :left_front or :right_front => 2
  :bound | :left_hind or :right_hind   => 3
}

// No paw's beat falls outside the stride.
claim every gait: Gait, paw: Paw { 1 <= gait.beat_of(paw) <= beats_per_stride }

spec fn is_front(paw: Paw) -> Bool { paw is :left_front | :right_front }

spec fn is_diagonal(one: Paw, other: Paw) -> Bool {
  one.is_left != other.is_left and is_front(one) != is_front(other)
}

// Which paws land together is what makes each gait the one that it's named for.
claim every gait: Gait, one: Paw, other: Paw {
  (gait.beat_of(one) == gait.beat_of(other)) == match gait {
    :walk => one == other
    :trot => one == other or is_diagonal(one, other)
    :bound => is_front(one) == is_front(other)
  }
}

// How a stride is made. With a starting edge and a lane, that settles where each paw lands.
pub data Pace { gait: Gait, length: StrideLength }

pub fn Pace.tiles(self) -> Int { @gait.shortest + @length.extra_tiles }

// The place where a paw lands. A place is one of the stride's own tiles, counting from 1. The gait
// fixes the first two footfalls, and a longer stride pushes the other two ahead.
pub fn Pace.place_of(self, paw: Paw) -> Int {
  claim 1 <= result <= @tiles()

  extra = @length.extra_tiles
  match (@gait, paw) {
    (:walk, :left_hind) => 1
    (:walk, :left_front) => 2
    (:walk, :right_hind) => 2 + extra
    (:walk, :right_front) => 3 + extra
    (:trot, :left_hind) => 2
    (:trot, :right_front) => 3
    (:trot, :left_front) => 5 + extra
    (:trot, :right_hind) => 6 + extra
    (:bound, :left_front | :right_front) => 5
    (:bound, :left_hind | :right_hind) => 6 + extra
  }
}

// A paw that lands later never lands behind one that's already down.
claim every pace: Pace, one: Paw, other: Paw {
  if pace.gait.beat_of(one) < pace.gait.beat_of(other) {
    pace.place_of(one) <= pace.place_of(other)
  }
}

// One side of the pattern, tile by tile, with the paw that lands on each.
pub fn Pace.track(self, is_left: Bool) -> List<Paw?> {
  List.filled_by(@tiles(), at => {
    Paw.all.first_where(paw => paw.is_left == is_left and @place_of(paw) == at + 1)
  })
}
