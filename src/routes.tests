// Plays routes for the tests. Each word of a route is "turn" or a stride: the first letters of its
// gait and its length, and then its lane, from 0 at the top.
import ./gait { Gait, Pace, StrideLength }
import ./house { Lane }
import ./practice { Practice }
import ./raid as raids { Raid }
import ./stride { Stride }

// Quick ways into the kitchens of the Cottage and the Manor.
pub const cottage_dash = "bm2 bl2 bl1 tl2 bl3 bl3 bl2 bl1 wl1 wl2 bs3 ts2 tl1 ws0 wl1 ts0 wl1"
pub const manor_dash = """
  bm2 bl3 tl2 bs2 ws3 bs2 bl3 bl2 bl2 bl1 bs1 bm2 bl1 bl2 bl1 bl1 bl1 wl2 wl3 wl3 tl3 ws2 ws1
  ws0 ws1 wl2 tl1 tl2 wl1 tl0
  """

// From the shortest to the longest.
pub const all_paces =
  Gait.all.flat_map(gait => StrideLength.all.map(length => Pace { gait, length }))

// What one word of a route asks for.
pub data Order { pace: Pace, lane: Lane }

pub fn Order.word(self) -> Text { "{@pace.gait.name[..1]}{@pace.length.name[..1]}{@lane}" }

pub fn Order.from_word(word: Str) -> Order {
  lane = Lane(word[2..].to_int() else panic("no such lane"))
  orders = all_paces.map(pace => Order { pace, lane })
  orders.first_where(order => order.word() == word) else panic("no such pace")
}

pub fn word_for(stride: Stride) -> Text { Order { pace: stride.pace, lane: stride.lane }.word() }

// The same strides, in the opposite order.
pub fn reversed(route: Str) -> Text { route.words().list().reversed().join(" ") }

// One press of a lane key, or none.
pub type Steer = up | straight | down

pub fn Steer.apply(self, edit raid: Raid) {
  match self {
    :up => raid.steer_up()
    :straight => {}
    :down => raid.steer_down()
  }
}

// Makes the choices for one stride, without telling him to go.
pub fn choose(edit raid: Raid, word: Str) {
  order = Order.from_word(word)
  raid.pace = order.pace

  // An earlier choice may have left the markers two lanes away.
  for _ in 0..2 {
    shown = raid.next_stride().lane
    if order.lane < shown { raid.steer_up() }
    if order.lane > shown { raid.steer_down() }
  }
}

// Anything that a route can be played in: a raid, or something that holds one and has more to do at
// each key or tick.
pub trait Game {
  steered(self) -> read Raid
  choose(edit self, word: Str)
  go_or_sit(edit self)
  turn(edit self)
  tick(edit self)
}

pub Raid is Game {
  fn steered(self) -> read Raid { self }
  fn choose(edit self, word: Str) { choose(edit self, word) }
  fn go_or_sit(edit self) { @go_or_sit() }
  fn turn(edit self) { @turn() }
  fn tick(edit self) { @advance() }
}

pub Practice is Game {
  fn steered(self) -> read Raid { @raid }
  fn choose(edit self, word: Str) { choose(edit @raid, word) }
  fn go_or_sit(edit self) { @raid.go_or_sit() }
  fn turn(edit self) { @raid.turn() }
  fn tick(edit self) { @advance() }
}

// Runs without sitting but to turn, and returns as the last stride begins. He skips a stride that's
// refused.
pub fn run_nonstop(edit game: any Game, route: Str) {
  for word in route.words() {
    if word == "turn" {
      game.turn()
      continue
    }

    game.choose(word)
    if not game.steered().is_running { game.go_or_sit() }

    from = game.steered().edge
    while is_about_to_leave(game.steered(), from) { game.tick() }
  }
}

fn is_about_to_leave(raid: Raid, edge: Int) -> Bool {
  raid.edge == edge and raid.is_running and raid.ending is none
}

// Lets him finish the stride under way, and sit. This is the tests' own way of doing that, since
// they check the game's, which is `Raid.at_rest`.
pub fn sit_down(edit game: any Game) {
  if game.steered().is_running { game.go_or_sit() }
  while game.steered().under_way is not none and game.steered().ending is none { game.tick() }
}

// The raid as it will be once he has done so.
pub fn seated(take raid: Raid) -> Raid {
  sit_down(edit raid)
  raid
}

pub fn run_and_sit(edit game: any Game, route: Str) {
  run_nonstop(edit game, route)
  sit_down(edit game)
}
