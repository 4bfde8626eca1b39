// The markers have to tell the player the truth. So these tests read the whole game's screen cell
// by cell, play on, and compare. They never ask for the forecast, and find tiles without the
// camera.
import colors { ColorSupport }
import extra/term_ui as ui
import ./app { App }
import ./gait { Gait, Pace, StrideLength }
import ./houses
import ./practice { Cost }
import ./routes { Game, Order, Steer, all_paces }
import ./test_houses { even_mud, one_room, plan_of }
import ./trail { Mud }
import ./view

const workshop_plan = """
  .............BBBB.......................
  .............BBBB.......................
  ........................................
  ........................CCC.............
  ###.......................TTT...........
  ###......b................TTT......,,,,,
  #####...#######...........TTT......,,,,,
  ........#######....................,,,,,
  ........#######....................,,,,,
  ...................SSSS.................
  ...................SSSS.................
  """

const muddy = even_mud(30)
const drying = Mud { left_front: 5, right_front: 3, left_hind: 1, right_hind: 2 }

fn workshop(mud: Mud, time: Duration = 1h) -> House {
  one_room(workshop_plan, mud, time, name: "Workshop")
}

fn in_the_workshop(mud: Mud) -> App { App { screen: :playing, raid: Raid.new(workshop(mud)) } }

fn App.wait(edit self, ticks: Int) {
  for _ in 0..ticks { @advance() }
}

type Cell { char: Char, style: Style }

fn cells_of(frame: Frame) -> List<List<Cell>> {
  frame.runs().map(runs => {
    runs.flat_map(run => run.text.char_list().map(char => Cell { char, style: run.style }))
  })
}

// `door` is the screen's column of the first tile, and `status` is the line below the floor.
type Picture { floor: List<List<Cell>>, door: Int, status: List<Cell> }

// This is wide enough to show the sign and all that's ahead of the dog, wherever he is.
const window_width = 160

fn App.picture(edit self) -> Picture {
  var session = ui.Session.new((window_width, 24))
  frame = session.render((edit provider) => with ui.View = edit provider { view.show(edit self) })
  rows = cells_of(frame)

  // The sign hangs above the first row, and has a space and a doorway before it.
  wall = rows.find_where(row => row.any(cell => cell.char == 'W')) else panic("there's no sign")
  sign = rows[wall].find_where(cell => cell.char == 'W') else panic("there's no sign")
  Picture {
    floor: copy rows[wall + 1..wall + 1 + plans.rows],
    door: sign - 3,
    status: rows[wall + height],
  }
}

fn Picture.tile(self, spot: Spot) -> Text {
  column = @door + 2 * spot.x
  "{@floor[spot.y][column].char}{@floor[spot.y][column + 1].char}"
}

fn Picture.cell(self, spot: Spot) -> Cell { @floor[spot.y][@door + 2 * spot.x] }

// What a player would call the color.
fn hue(color: Color) -> Str {
  :rgb(red, green, blue) = color else return "other"
  if max(red, max(green, blue)) - min(red, min(green, blue)) < 20 { return "gray" }
  if green > red and green > blue { return "green" }
  if blue > red and blue > green { return "blue" }
  if green < red / 4 { "red" } else { "brown" }
}

// Each marker on the floor, as in "LF brown at 3,4".
fn Picture.markers(self) -> List<Text> {
  var found = List<Text>()
  for y, row in @floor {
    for column in 0..row.size - 1 {
      text = "{row[column].char}{row[column + 1].char}"
      if ["lf", "rf", "lh", "rh", "><"].has(text.lower_ascii()) {
        found.push("{text} {hue(row[column].style.background)} at {F64(column - @door) / 2.0},{y}")
      }
    }
  }

  found.sorted()
}

fn Picture.rings(self) -> List<Text> {
  var found = List<Text>()
  for y, row in @floor {
    for column, cell in row {
      if cell.char is '○' | '◉' {
        found.push("{cell.char} {hue(cell.style.color)} at {F64(column - @door) / 2.0},{y}")
      }
    }
  }

  found.sorted()
}

// The status line, without the beats before it or the reminder after it.
fn Picture.advice(self) -> Text {
  line = @status.map(cell => "{cell.char}").join("")
  line.replace("●", "").replace("○", "").replace("Space to go", "").trim()
}

// The raid after one more stride, and that stride, or none if he doesn't make one.
fn Raid.after_a_stride(self) -> (Raid, Stride)? {
  var later = routes.seated(self)
  later.go_or_sit()
  later.advance()
  stride = try later.under_way?.stride
  (routes.seated(later), stride)
}

// The markers that would have told the truth, judging by what the next stride really does.
fn true_markers(raid: Raid) -> List<Text> {
  before = routes.seated(raid)
  (after, stride) = before.after_a_stride() else {
    if before.ending is not none { return [] }

    // The view ends two tiles into the far wall, and so do the crosses.
    spots = Paw.all.map(paw => before.next_stride().spot_of(paw))
    shown = spots.filter(spot => spot.x < raid.house.length() + 2)
    return shown.map(spot => ">< gray at {spot.x},{spot.y}").sorted()
  }

  Paw.all
    .map(paw => {
      spot = stride.spot_of(paw)
      had_print = before.trail.prints.has(spot)
      look = if after.trail.prints.has(spot) and not had_print {
        "{paw.label} {if stride.heading is :out { "brown" } else { "red" }}"
      } else if had_print and before.trail.mud.on(paw) > 0 {
        "{paw.label.lower_ascii()} green"
      } else {
        "{paw.label.lower_ascii()} blue"
      }

      "{look} at {spot.x},{spot.y}"
    })
    .sorted()
}

// The rings that would have told the truth, judging by the second stride if he just runs on.
fn true_rings(raid: Raid) -> List<Text> {
  (before, _) = raid.after_a_stride() else return []
  (_, stride) = before.after_a_stride() else return []
  rings = Paw.all.map(paw => {
    spot = stride.spot_of(paw)
    "{if before.trail.prints.has(spot) { "◉ green" } else { "○ gray" }} at {spot.x},{spot.y}"
  })

  rings.sorted()
}

// Whether he's drawn past the back door, with all his steps in the house behind him.
fn Raid.is_in_the_garden(self) -> Bool {
  under_way = @under_way else return @edge <= 0
  indoors = Paw.all.filter(paw => under_way.stride.spot_of(paw).x >= 0)
  dog_column(self) <= 0
    and indoors.all(paw => under_way.ticks >= 8 * under_way.stride.pace.gait.beat_of(paw))
}

// What the status line should say, or none if it should be giving a reason to stop.
fn true_advice(raid: Raid) -> Text? {
  before = routes.seated(raid)
  if before.ending is not none {
    return if raid.is_in_the_garden() { "Out through the back door!" } else { "Last stride!" }
  }

  (after, stride) = try before.after_a_stride()
  is_retraced = Paw.all.all(
    paw => before.trail.prints.has(stride.spot_of(paw)) and before.trail.mud.on(paw) > 0
  )
  prints = match after.trail.count() - before.trail.count() {
    0 => if is_retraced {
      "Next stride: all four in your own pawprints"
    } else {
      "Next stride: no new prints"
    }
    1 => "Next stride: 1 new print"
    added => "Next stride: {added} new prints"
  }

  taken = after.loot_worth() - before.loot_worth()
  if taken > 0 { "{prints}  Snacks +{taken}" } else { prints }
}

// Each print is on its own tile, unless a marker or a ring covers it. Nothing else looks like one,
// but for the flash of a paw that has just landed.
fn Picture.expect_the_prints(self, raid: Raid) {
  for y in 0..plans.rows by 2 {
    for x in 0..min(raid.house.length(), (window_width - @door) / 2) {
      spot = Spot { x, y }
      tile = @tile(spot)
      is_covered =
        ["lf", "rf", "lh", "rh", "><", "◉", "○"].any(mark => tile.lower_ascii().starts_with(mark))
      if is_covered { continue }

      heading = if raid.current_beat() is some(beat)
          and beat.landings.any(landing => landing.spot == spot) {
        some(beat.heading)
      } else {
        raid.trail.prints.get(spot)?.heading
      }

      expect (spot, tile == "●:", tile == ":●") == (spot, heading == :out, heading == :home)
    }
  }
}

fn App.expect_the_truth(edit self) {
  picture = @picture()
  expect picture.markers() == true_markers(@raid)
  expect picture.rings() == true_rings(@raid)
  picture.expect_the_prints(@raid)
  if true_advice(@raid) is some(advice) {
    expect picture.advice() == advice
  } else {
    expect not picture.advice().is_empty() and not picture.advice().contains("Next stride")
    expect not picture.advice().contains("Snacks")
  }
}

test "a marker stands on the very tile where its print appears" {
  var app = in_the_workshop(muddy)
  before = app.picture()
  expect before.markers()
    == ["LF brown at 5,4", "RH brown at 6,6", "lh blue at 1,4", "rf blue at 2,6"]
  expect [1, 2, 3].map(x => before.tile(Spot { x, y: 4 })) == ["lh", "░░", "░░"]

  app.raid.go_or_sit()
  app.wait(1)
  app.raid.go_or_sit()
  app.wait(24)
  after = app.picture()
  expect after.tile(Spot { x: 5, y: 4 }) == "●:" and after.tile(Spot { x: 6, y: 6 }) == "●:"
  expect after.tile(Spot { x: 1, y: 4 }) == "░░"
}

test "on the way home, a marker is green in a print, red on bare floor and blue on a rug" {
  var app = in_the_workshop(muddy)
  app.raid.go_or_sit()
  app.wait(1)
  app.raid.turn()
  app.wait(24)
  expect app.picture().markers()
    == ["lf blue at 2,6", "lh green at 6,6", "rf green at 5,4", "rh blue at 1,4"]

  app.raid.pace.gait = :walk
  expect app.picture().markers()
    == ["LH red at 7,6", "RF red at 4,4", "lf green at 6,6", "rh green at 5,4"]
}

test "the rings show the stride after the next" {
  var app = in_the_workshop(muddy)
  expect app.picture().rings()
    == ["○ gray at 10,6", "○ gray at 13,4", "○ gray at 14,6", "○ gray at 9,4"]
}

test "there are no rings in the garden, since the stride before them ends the raid" {
  var app = in_the_workshop(muddy)
  app.raid.go_or_sit()
  app.wait(1)
  app.raid.turn()
  app.wait(24)
  picture = app.picture()
  expect picture.markers().size == 4 and picture.rings() == []
}

test "a ring counts on a print that the stride under way has yet to make" {
  var app = in_the_workshop(muddy)
  app.raid.pace = Pace { gait: :bound, length: :long }
  app.raid.go_or_sit()
  app.wait(1)
  app.raid.turn()
  app.raid.pace = Pace { gait: :walk, length: :short }
  expect app.raid.trail.count() == 0
  expect app.picture().rings()
    == ["◉ green at 7,4", "◉ green at 7,6", "○ gray at 6,4", "○ gray at 8,6"]
}

test "the status line says 'all four' only if all four paws land in prints" {
  // The walk ends on bare boards, or with all but one paw on a rug.
  (strides, in_prints, advice) =
    each((3, 4, "all four in your own pawprints"), (2, 1, "no new prints"))
  var app = in_the_workshop(muddy)
  app.raid.pace = Pace { gait: :walk, length: :short }
  app.raid.go_or_sit()
  app.wait(24 * strides)
  app.raid.turn()
  picture = app.picture()
  expect picture.markers().count(marker => marker.contains("green")) == in_prints
  expect picture.advice() == "Next stride: {advice}"
}

test "the dog sits in his lane, just behind the next stride, and the snack that he took is gone" {
  var app = in_the_workshop(muddy)
  before = app.picture()
  expect [8, 9, 10, 11].map(x => before.tile(Spot { x, y: 5 })).join("") == "biscuit "
  expect before.tile(Spot { x: 0, y: 5 }) == "█●"

  app.raid.go_or_sit()
  app.wait(25)
  app.raid.steer_up()
  app.wait(24)
  app.raid.go_or_sit()
  app.wait(24)
  after = app.picture()
  expect app.raid.edge == 24 and after.tile(Spot { x: 24, y: 3 }) == "█●"
  expect after.tile(Spot { x: 9, y: 5 }) == "  "
}

test "a snack that he stops just short of is still in sight, before and after he turns" {
  // A medium trot covers columns 0 to 7, and the biscuit begins in column 8.
  var app = in_the_workshop(muddy)
  app.raid.go_or_sit()
  app.wait(24)
  app.raid.go_or_sit()
  app.wait(1)
  if each(false, true) { app.raid.turn() }
  picture = app.picture()
  expect app.raid.edge == 8 and app.raid.loot.is_empty()
  expect [8, 9, 10, 11].map(x => picture.tile(Spot { x, y: 5 })).join("") == "biscuit "
}

test "a print turns green only if it's reused, and red only if it's made on the way home" {
  // The left hind is clean after one step. It leaves a gap at 9,4, and comes home by 6,6.
  var app = in_the_workshop(Mud { ..muddy, left_hind: 1 })
  app.raid.go_or_sit()
  app.wait(25)
  app.raid.turn()
  app.wait(24)
  app.raid.go_or_sit()
  app.wait(65)
  picture = app.picture()
  hues = app.raid.trail.prints.map((spot, _) => {
    "{hue(picture.floor[spot.y][picture.door + 2 * spot.x].style.color)} at {spot.x},{spot.y}"
  })

  expect hues == ["green at 5,4", "brown at 6,6", "green at 13,4", "red at 9,4"]
}

// The floor from twelve tiles outside the back door to 32 inside it.
fn floor_by_the_door(raid: Raid) -> Picture {
  var frame = Frame.new((88, height))
  draw(edit frame, raid, Camera { left: -24 })
  Picture { floor: copy cells_of(frame)[1..=plans.rows], door: 24, status: [] }
}

// Each flash on the floor, as in "brown at 3,4". It's a print in white, on its marker's color.
fn Picture.flashes(self) -> List<Text> {
  var found = List<Text>()
  for y, row in @floor {
    for column, cell in row {
      // A ring may cover the first cell of the two.
      if (column - @door) % 2 != 0 and cell.char is '●' | ':' and cell.style.color == white {
        found.push("{hue(cell.style.background)} at {(column - @door).floor_div(2)},{y}")
      }
    }
  }

  found.sorted()
}

test "a walk's four paws flash in turn, each for 0.3 seconds, though he sits after it" {
  var raid = Raid.new(houses.cottage)
  routes.run_nonstop(edit raid, "tm2 tm2 tm2 wm2")
  raid.go_or_sit()
  for flash in ["", "brown at 24,4", "blue at 25,4", "brown at 26,6", "brown at 27,6", ""] {
    for _ in 0..6 {
      expect floor_by_the_door(raid).flashes().join(", ") == flash
      raid.advance()
    }
  }

  // The left front landed on a rug.
  picture = floor_by_the_door(raid)
  expect [(24, 4), (25, 4), (26, 6), (27, 6)].map(((x, y)) => picture.tile(Spot { x, y }) == "●:")
    == [true, false, true, true]
}

// A flash that should show while the clock reads `from` or less, but more than `until`.
type Due { spot: Spot, color: Str, heading: Heading, from: Duration, until: Duration }

// Looks at the floor after every tick. It works out the flashes that are due from the markers that
// it saw just before each stride.
type Watcher { raid: Raid, due: List<Due> = [] }

fn Watcher.advance(edit self) {
  before = copy @raid
  @raid.advance()
  if @raid.under_way is some(under_way) and under_way.ticks == 0 {
    marked = floor_by_the_door(before)
    beat = if under_way.stride.heading is :out { 300ms } else { 400ms }
    for paw in Paw.all {
      spot = under_way.stride.spot_of(paw)
      from = @raid.time_left - beat * under_way.stride.pace.gait.beat_of(paw)
      color = hue(marked.cell(spot).style.background)
      @due.push(Due { spot, color, heading: under_way.stride.heading, from, until: from - beat })
    }
  }

  picture = floor_by_the_door(@raid)
  shown = @due.filter(due => {
    is_marked = ["lf", "rf", "lh", "rh", "><"].has(picture.tile(due.spot).lower_ascii())
    @raid.ending is none and due.until < @raid.time_left <= due.from and not is_marked
  })

  expect picture.flashes() == shown.map(due => "{due.color} at {due.spot.x},{due.spot.y}").sorted()

  // A flash has its toes ahead, as the paw had when it landed.
  for due in shown {
    expect picture.tile(due.spot).ends_with(":") == (due.heading is :out)
  }
}

Watcher is Game {
  fn steered(self) -> read Raid { @raid }
  fn choose(edit self, word: Str) { routes.choose(edit @raid, word) }
  fn go_or_sit(edit self) { @raid.go_or_sit() }
  fn tick(edit self) { @advance() }

  // At the same pace, the markers would cover every flash.
  fn turn(edit self) {
    @raid.turn()
    @raid.pace = Pace { gait: :bound, length: :long }
  }
}

// Plays a route, and watches until he has sat down and the last flash has gone out.
fn Watcher.watch(edit self, route: Str) {
  routes.run_nonstop(edit self, route)
  if @raid.is_running { @raid.go_or_sit() }
  for _ in 0..42 { @advance() }
}

test "every landing flashes in its marker's color for one beat, whatever he does next" {
  word = Order { pace: each(all_paces), lane: 2 }.word()
  var watcher = Watcher { raid: Raid.new(workshop(each(muddy, drying))) }
  watcher.watch(each("{word} {word}", "{word} turn", "{word} {word} turn ws2 {word}"))
}

test "no flash is left for the family, whenever the time runs out" {
  var watcher = Watcher { raid: Raid.new(workshop(muddy, 50ms * each(1..=32))) }
  watcher.watch(each("wm2", "tm2", "bm2"))
  expect watcher.raid.ending == :caught
}

test "a marker is drawn over a flash" {
  var raid = Raid.new(houses.cottage)
  routes.run_nonstop(edit raid, "tm2 tm2 tm2 {each("ws2", "ts2", "bs2")} turn")
  for _ in 0..30 {
    raid.advance()
    expect floor_by_the_door(raid).markers() == true_markers(raid)
  }
}

// What a terminal with this palette is sent for the color.
fn code_of(color: Color, palette: ColorSupport) -> Text {
  tui.format_runs([tui.Run { text: "x", style: Style { color } }], palette)
}

fn Cell.is_visible(self, palette: ColorSupport) -> Bool {
  code_of(@style.color, palette) != code_of(@style.background, palette)
}

test "the dog shows against the floorboards on a terminal with 16 colors" {
  var app = in_the_workshop(muddy)
  picture = app.picture()
  head_on_the_boards = picture.floor[5][picture.door]
  expect head_on_the_boards.char == '█' and head_on_the_boards.is_visible(:ansi16)
}

type PrintKind = outward | reused | homeward

// Each print's kind, and its style on the screen.
fn prints_by_the_door(raid: Raid) -> List<(PrintKind, Style)> {
  picture = floor_by_the_door(raid)
  var prints = List<(PrintKind, Style)>()
  for spot, print in raid.trail.prints {
    expect picture.tile(spot) == print_glyph(print.heading)
    kind: PrintKind = if raid.reused.has(spot) {
      :reused
    } else if print.heading is :out {
      :outward
    } else {
      :homeward
    }

    prints.push((kind, picture.cell(spot).style))
  }

  prints
}

test "with 16 colors, outward, reused and homeward prints each have a color of their own" {
  var raid = Raid.new(houses.cottage)
  routes.run_and_sit(edit raid, "tm2 tm2 tm2 turn ts2")

  // This moves the markers and the rings off the trail.
  routes.choose(edit raid, "ws3")
  prints = prints_by_the_door(raid)
  expect PrintKind.all.map(kind => prints.count(print => print.0 == kind)) == [4, 2, 1]
  for (kind, style) in prints {
    for (other_kind, other) in prints {
      expect kind == other_kind or code_of(style.color, :ansi16) != code_of(other.color, :ansi16)
    }
  }
}

// The colors that text in this style may come out in. Many terminals with 16 brighten what's bold.
fn inks_of(style: Style, palette: ColorSupport) -> List<Text> {
  code = code_of(style.color, palette)
  if style.bold and palette is :ansi16 { [code, code.replace("[0;3", "[0;9")] } else { [code] }
}

test "no two kinds of print share a color, or have the ground's, with any mud in any palette" {
  var prints = List<(PrintKind, Style)>()
  for ground in Ground.all.filter(ground => ground.passage is :open | :slippery | :low) {
    for amount in 1..=100 {
      // He's caught as he sits, which takes the markers away.
      var raid = Raid.new(one_room(plan_of(ground.symbol, 20), even_mud(amount), 9s))
      routes.run_nonstop(edit raid, "wl2 wl2 wl1 turn wl1 wm1")
      raid.go_or_sit()
      while raid.ending is none { raid.advance() }
      for print in prints_by_the_door(raid) { prints.push_unique(print) }
    }
  }

  expect PrintKind.all.all(kind => prints.any(print => print.0 == kind))
  palette = each(ColorSupport.ansi16, :ansi256, :true_color)
  for (kind, style) in prints {
    inks = inks_of(style, palette)
    expect not inks.has(code_of(style.background, palette))
    for (other_kind, other) in prints {
      expect kind == other_kind or not inks_of(other, palette).any(ink => inks.has(ink))
    }
  }
}

// Takes him along one lane to the far wall and back, at the first of these paces that's open.
// Returns the raid as it is late in each stride.
fn tour(house: House, lane: Int, paces: [Pace]) -> List<Raid> {
  var raid = Raid.new(house), sights = List<Raid>()
  while raid.ending is none {
    if lane < raid.lane { raid.steer_up() }
    if lane > raid.lane { raid.steer_down() }
    for pace in paces {
      raid.pace = pace
      if raid.next_stride().refusal(house) is none { break }
    }

    if raid.next_stride().refusal(house) is not none { raid.turn() }
    if not raid.is_running { raid.go_or_sit() }
    raid.advance()
    raid.go_or_sit()
    for _ in 0..20 { raid.advance() }
    sights.push(raid)
    routes.sit_down(edit raid)
  }

  sights
}

// The cells that differ from the bare house around the dog.
fn cells_over_the_floor(raid: Raid) -> List<Cell> {
  camera = Camera { left: dog_column(raid) - 40 }
  var bare = Frame.new((80, height)), drawn = Frame.new((80, height))
  draw_house(edit bare, raid.house, camera)
  draw(edit drawn, raid, camera)

  floor = cells_of(bare)
  var cells = List<Cell>()
  for y, row in cells_of(drawn) {
    for x, cell in row {
      if cell != floor[y][x] and cell.char != ' ' { cells.push(cell) }
    }
  }

  cells
}

// Short strides wear the prints pale, and long ones get him home from every house.
test "whatever is drawn over the floor shows against it, in every palette" {
  var cells = List<Cell>()
  house = houses.all[each(0..houses.all.size)]
  for raid in tour(house, each(0..5), each(all_paces, all_paces.reversed())) {
    for cell in cells_over_the_floor(raid) { cells.push_unique(cell) }
  }

  for palette in [ColorSupport.ansi16, :ansi256, :true_color] {
    expect (palette, cells.filter(cell => not cell.is_visible(palette))) == (palette, [])
  }
}

test "each snack is shown whole until he takes it, and never after" {
  house = houses.all[each(0..houses.all.size)]
  for raid in tour(house, each(0..5), each(all_paces, all_paces.reversed())) {
    for spot, snack in house.snacks {
      // This shows the snack's tile, and two on each side of it.
      var frame = Frame.new((10, height))
      draw(edit frame, raid, Camera { left: 2 * (spot.x - 2) })
      is_shown = frame.text().lines()[spot.y + 1].contains("{snack.name} {snack.worth}")
      expect (spot, is_shown) == (spot, not raid.loot.has(spot))
    }
  }
}

// The long bound reaches farthest.
test "all four markers stay in view in the smallest window" {
  hall = one_room(plan_of('.', 80), muddy, 1h)
  var app = App { screen: :playing, raid: Raid.new(hall) }, session = ui.Session.new((80, 24))
  app.raid.pace = Pace { gait: :bound, length: :long }
  for ticks in [4 * 24, 3 * 32] {
    app.raid.go_or_sit()
    for _ in 0..ticks {
      app.advance()
      frame =
        session.render((edit provider) => with ui.View = edit provider { view.show(edit app) })
      floor = frame.text().lines()[..2 + height].join("").lower_ascii()
      expect ["lf", "rf", "lh", "rh"].all(label => floor.contains(label))
    }

    // The view takes 0.6 seconds to swing around.
    app.raid.turn()
    app.wait(12)
  }
}

// He turns as the second stride begins, halfway through it, or as it ends.
test "the screen tells the truth after a turn from any pace to any other" {
  (mud, ticks) = (each(muddy, drying), each(25, 38, 48))
  var app = in_the_workshop(mud)
  app.raid.pace = Pace { gait: each(Gait.all), length: each(StrideLength.all) }
  app.raid.go_or_sit()
  app.wait(ticks)
  app.expect_the_truth()
  app.raid.turn()
  for gait in Gait.all {
    for length in StrideLength.all {
      app.raid.pace = Pace { gait, length }
      app.expect_the_truth()
    }
  }
}

test "the status line says that he's out only once he is" {
  var app = in_the_workshop(muddy)
  app.raid.pace = Pace { gait: :walk, length: :short }
  app.raid.go_or_sit()
  app.wait(1)
  app.raid.turn()
  app.raid.pace = Pace { gait: each(Gait.all), length: each(StrideLength.all) }
  app.raid.go_or_sit()
  app.wait(24)
  while app.screen is :playing {
    app.expect_the_truth()
    app.advance()
  }
}

// The player chooses each pace and steers, and then lets him run for some ticks.
test "the screen tells the truth throughout a raid" (
  out: List<(Pace, Steer, u8)>,
  home: List<(Pace, Steer, u8)>,
  is_drying: Bool,
) {
  var app = in_the_workshop(if is_drying { drying } else { muddy })
  for choices in [out, home] {
    for (pace, steer, ticks) in choices.first_items(8) {
      app.raid.pace = pace
      steer.apply(edit app.raid)
      if not app.raid.is_running { app.raid.go_or_sit() }
      app.wait(1 + ticks % 40)
      if app.screen is not :playing {
        expect app.picture().markers() == [] and app.picture().rings() == []
        return
      }

      app.expect_the_truth()
    }

    app.raid.turn()
  }
}

test "a slip can be read against the wall with any colors, or none, even by the garden" {
  (cost, text) = each((Cost.points(1), "-1"), (Cost.points(125), "-125"), (Cost.late, "late"))
  (x, camera) = (each(0, 1, 7), Camera { left: -24 })
  var frame = Frame.new((88, height))
  draw(edit frame, Raid.new(houses.cottage), camera)
  wall = cells_of(frame)[height - 1][24]
  draw_slips(edit frame, houses.cottage, [Slip { x, cost }], camera)

  // Without colors, only the characters are left.
  end = 24 + 2 * (x + 1)
  written = cells_of(frame)[height - 1][end - text.size..end]
  expect written.map(cell => "{cell.char}").join("") == text
  for palette in [ColorSupport.ansi16, :ansi256, :true_color] {
    for cell in written {
      expect cell.style.background == wall.style.background
      expect not inks_of(cell.style, palette).has(code_of(wall.style.background, palette))
    }
  }
}
