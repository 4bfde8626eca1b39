import extra/tui { Frame }
import ./gait { Gait, Paw, StrideLength }
import ./houses { cottage }
import ./routes { Steer }
import ./scene
import ./test_houses { LittleMud, even_mud, mud_of, one_room, plan_with_row }
import ./trail { Mud }

// One room of bare boards, but for a rug and two snacks in the middle lane.
fn test_house(mud: Size = 50, time: Duration = 1m) -> House {
  bare = "........................\n"
  rug = "...............######...\n"
  plan = bare.repeat(4) + rug + "....b......c...######...\n" + rug + bare.repeat(4)
  one_room(plan, even_mud(mud), time)
}

fn Raid.wait(edit self, time: Duration) {
  for _ in 0..time.ms() / tick.ms() { @advance() }
}

// Makes one stride from a standstill, and sits again.
fn Raid.make(edit self, gait: Gait, length: StrideLength) {
  @pace = Pace { gait, length }
  @go_or_sit()
  @advance()
  routes.sit_down(edit self)
}

test "a walk puts its paws down one at a time" {
  var raid = Raid.new(test_house())
  raid.pace = Pace { gait: :walk, length: :medium }
  raid.go_or_sit()
  raid.advance()
  for count, paw in [Paw.left_hind, :left_front, :right_hind, :right_front] {
    expect raid.trail.count() == count and raid.trail.mud.on(paw) == 50
    raid.wait(300ms)
    expect raid.trail.mud.on(paw) == 49
  }

  expect raid.trail.prints.map((spot, print) => (spot.x, spot.y, print.paw.label))
    == [(0, 4, "LH"), (1, 4, "LF"), (2, 6, "RH"), (3, 6, "RF")]
}

// Makes one stride from a standstill, and says how many milliseconds into it each paw lost mud, and
// when it ended.
fn Raid.time_a_stride(edit self, gait: Gait, length: StrideLength) -> Text {
  @pace = Pace { gait, length }
  @go_or_sit()
  @advance()
  @go_or_sit()

  var events = List<Text>(), elapsed = 0s
  while @under_way is not none and @ending is none {
    mud = @trail.mud
    @advance()
    elapsed += tick
    paws = Paw.all.filter(paw => @trail.mud.on(paw) != mud.on(paw)).map(paw => paw.label)
    if not paws.is_empty() { events.push("{paws.join("+")} {elapsed.ms()}") }
  }

  "{events.join(", ")}, end {elapsed.ms()}"
}

test "each gait keeps its own rhythm, out and home, whatever the stride" {
  (gait, out, home) = each(
    (
      Gait.walk,
      "LH 300, LF 600, RH 900, RF 1200, end 1200",
      "LH 400, LF 800, RH 1200, RF 1600, end 1600",
    ),
    (Gait.trot, "RF+LH 300, LF+RH 900, end 1200", "RF+LH 400, LF+RH 1200, end 1600"),
    (Gait.bound, "LF+RF 600, LH+RH 900, end 1200", "LF+RF 800, LH+RH 1200, end 1600"),
  )
  length = each(StrideLength.all)
  var raid = Raid.new(test_house())
  expect raid.time_a_stride(gait, length) == out
  raid.turn()
  expect raid.time_a_stride(gait, length) == home
}

test "a change of gait waits for the next stride" {
  var raid = Raid.new(test_house())
  raid.go_or_sit()
  raid.wait(200ms)
  raid.pace.gait = :bound
  expect raid.under_way?.stride.pace.gait == :trot and raid.edge == 8
  raid.wait(1200ms)
  expect raid.under_way?.stride.pace.gait == :bound and raid.edge == 19
}

test "he shifts by one lane in a stride, however often he's steered" {
  var raid = Raid.new(test_house())
  for _ in 0..3 { raid.steer_up() }
  expect raid.next_stride().lane == 1
  for _ in 0..5 { raid.steer_down() }
  expect raid.next_stride().lane == 3
}

test "the rug takes no prints, and clean paws leave none" {
  var raid = Raid.new(test_house())
  for _ in 0..2 { raid.make(:trot, :short) }
  raid.make(:bound, :short)
  expect raid.trail.count() == 8 and raid.trail.mud.left_front == 47

  var nearly_clean = Raid.new(test_house(mud: 1))
  for _ in 0..2 { nearly_clean.make(:trot, :short) }
  expect nearly_clean.trail.count() == 4
}

test "the same strides lead home without a print, and others don't" {
  var raid = Raid.new(test_house())
  raid.make(:walk, :long)
  raid.make(:trot, :medium)
  raid.turn()

  var careless = copy raid
  raid.make(:trot, :medium)
  raid.make(:walk, :long)
  expect raid.ending == :got_home and raid.trail.count() == 8

  careless.make(:bound, :short)
  careless.make(:bound, :short)
  expect careless.ending == :got_home and careless.trail.count() == 11
}

test "a snack is taken once, and only from his own lane" {
  var raid = Raid.new(test_house())
  raid.make(:trot, :medium)
  raid.steer_up()
  raid.make(:trot, :medium)
  expect raid.loot.values() == [:biscuit]
  raid.turn()
  raid.steer_down()
  for _ in 0..2 { raid.make(:trot, :medium) }
  expect raid.loot.values() == [:biscuit, :cheese]
}

test "a snack is taken as his nose reaches it" {
  // The biscuit begins on the fourth tile of eight.
  var raid = Raid.new(test_house())
  raid.go_or_sit()
  raid.advance()
  raid.wait(550ms)
  expect raid.loot.is_empty()
  raid.advance()
  expect raid.loot.values() == [:biscuit]
}

// The columns of tiles that a snack's name is drawn on in lane 2, wholly or in part.
fn columns_under_name(raid: Raid, snack: Snack) -> List<Int> {
  var frame = Frame.new((2 * raid.house.length(), scene.height))
  scene.draw(edit frame, raid, scene.Camera { left: 0 })
  name = "{snack.name} {snack.worth}"
  (before, some(_)) = frame.text().lines()[6].cut_text(name) else panic("{name} isn't shown")
  List.filled_by(name.size, cell => (before.char_count() + cell) / 2)
}

test "a stride takes a snack just when it carries him over part of the name that's drawn" {
  snack = each(Snack.all)
  plan = plan_with_row(5, "{".".repeat(24)}{snack.symbol}{".".repeat(24)}")
  var start = Raid.new(one_room(plan))
  columns = columns_under_name(start, snack)

  (start.heading, start.lane) = (each(Heading.all), Lane(each(1, 2, 3)))
  start.aim = start.lane
  pace = Pace { gait: each(Gait.all), length: each(StrideLength.all) }
  for from in 10..=38 {
    var raid = copy start
    raid.edge = from
    raid.make(pace.gait, pace.length)
    is_crossed =
      raid.lane == 2 and columns.any(x => min(from, raid.edge) <= x < max(from, raid.edge))
    expect (from, raid.loot_worth()) == (from, if is_crossed { snack.worth } else { 0 })
  }
}

test "he sits down in front of what he can't cross" {
  var raid = Raid.new(cottage)
  raid.go_or_sit()
  raid.wait(30s)
  expect raid.edge == 64 and not raid.is_running
  expect raid.next_stride().refusal(cottage) == :must_bound(:toy_train)
}

test "the clock starts with his first stride, and runs while he sits" {
  var raid = Raid.new(test_house())
  raid.wait(5m)
  expect raid.time_left == 1m
  raid.make(:walk, :short)
  raid.wait(58750ms)
  expect raid.ending is none
  raid.advance()
  expect raid.ending == :caught and raid.time_left == 0s
}

test "getting out on the last tick is in time" {
  (time, ending) = each((2850ms, Ending.got_home), (2800ms, Ending.caught))
  var raid = Raid.new(test_house(time: time))
  raid.make(:walk, :short)
  raid.turn()
  raid.make(:walk, :short)
  expect raid.ending == ending
}

test "if the time runs out in the last stride, he's caught only if he's still in the house" {
  pace = Pace { gait: each(Gait.all), length: each(StrideLength.all) }
  for from in 1..=pace.tiles() {
    for ticks in 1..=32 {
      var raid = Raid.new(test_house(time: tick * ticks))
      (raid.edge, raid.heading, raid.pace) = (from, :home, pace)
      raid.make(pace.gait, pace.length)

      // The floor is bare, so each paw that lands in the house makes a print.
      prints_due = Paw.all.count(paw => pace.place_of(paw) <= from)
      is_out = scene.dog_column(raid) <= 0 and raid.trail.count() == prints_due
      expect (from, ticks, raid.ending == :got_home) == (from, ticks, is_out)
    }
  }
}

test "a paw that ran clean leaves a gap in the trail, which a muddier paw can mark" {
  var raid = Raid.new(test_house())
  raid.trail = Trail.new(Mud { left_front: 9, right_front: 9, left_hind: 0, right_hind: 9 })
  raid.make(:walk, :medium)
  expect raid.trail.count() == 3
  raid.turn()
  raid.make(:walk, :medium)
  expect raid.trail.count() == 4 and raid.trail.prints.get(Spot { x: 0, y: 4 })?.paw == :right_front
}

test "retracing a trail marks only the gaps that a clean paw left" (
  choices: List<(Pace, Steer)>,
  little_mud: [LittleMud; 4]?,
) {
  var raid = Raid.new(houses.all[each(0..houses.all.size)])
  var strides = List<Stride>()
  var gaps = Set<Spot>()

  // With the house's own mud, only a very long trail would have a gap.
  if little_mud is some(amounts) { raid.trail = Trail.new(mud_of(amounts)) }

  for (pace, steer) in choices.first_items(35) {
    steer.apply(edit raid)
    raid.pace = pace
    (stride, mud) = (raid.next_stride(), raid.trail.mud)
    raid.make(pace.gait, pace.length)
    if raid.edge == stride.from { continue }

    strides.push(stride)
    for paw in Paw.all {
      if mud.on(paw) == 0 { gaps.add(stride.spot_of(paw)) }
    }
  }

  raid.turn()
  for stride in strides.reversed() {
    if stride.lane < raid.lane { raid.steer_up() }
    if stride.lane > raid.lane { raid.steer_down() }
    raid.make(stride.pace.gait, stride.pace.length)
  }

  raid.advance()
  expect raid.ending == :got_home
  expect raid.trail.prints.all((spot, print) => print.heading is :out or gaps.has(spot))
}

type Input = gait(Gait) | length(StrideLength) | steer_up | steer_down | go_or_sit | turn | wait(u8)

fn Raid.apply(edit self, input: Input) {
  match input {
    :gait(gait) => @pace.gait = gait
    :length(length) => @pace.length = length
    :steer_up => @steer_up()
    :steer_down => @steer_down()
    :go_or_sit => @go_or_sit()
    :turn => @turn()
    :wait(ticks) => @wait(tick * Int(ticks))
  }
}

test "the forecast comes true, whenever it's made" (inputs: List<Input>, mud: u8, ticks: u8) {
  var raid = Raid.new(test_house(mud: Size(mud % 8), time: 1h))
  raid.go_or_sit()
  raid.wait(tick * Int(ticks % 50))
  for input in inputs.first_items(40) { raid.apply(input) }
  if raid.has_no_stride_left() or raid.next_stride().refusal(raid.house) is not none { return }

  forecast = raid.forecast()
  routes.sit_down(edit raid)

  before = raid.trail
  raid.make(raid.pace.gait, raid.pace.length)
  expect forecast.size == 4
  expect raid.trail.prints.keys()[before.count()..]
    == forecast.filter(landing => landing.mark is :new_print).map(landing => landing.spot)
  for landing in forecast {
    expect (landing.mark is :clean) == (before.mud.on(landing.paw) == 0)
    if landing.mark is :reused { expect raid.reused.has(landing.spot) }
  }
}

test "a forecast after a turn in midair counts on prints that aren't made yet" {
  var raid = Raid.new(test_house())
  raid.go_or_sit()
  raid.advance()
  raid.turn()
  expect raid.trail.count() == 0 and raid.forecast().all(landing => landing.mark is :reused)
}
