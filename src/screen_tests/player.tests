// The tests in this folder play the whole game by its keys, and read its screen. They do so through
// a Player, who has the game in a window with no terminal.
import extra/term_ui as ui
import extra/tui { Run }
import /src/app { App }
import /src/gait { Gait, Pace, StrideLength }
import /src/house { Lane }
import /src/raid as raids { Raid }
import /src/routes { Game, Order }
import /src/view

pub const up = "\x1b[A"
pub const down = "\x1b[B"
pub const right = "\x1b[C"
pub const left = "\x1b[D"

pub data Player { app: App = App.new(), session: ui.Session = ui.Session.new((80, 24)) }

// Reading the screen

pub fn Player.screen(edit self) -> Text {
  @session.render((edit provider) => with ui.View = edit provider { view.show(edit @app) }).text()
}

// The whole screen, with its colors.
pub fn Player.picture(edit self) -> List<List<Run>> {
  @session.render((edit provider) => with ui.View = edit provider { view.show(edit @app) }).runs()
}

// Whether all of these are on the screen.
pub fn Player.shows(edit self, texts: [Str]) -> Bool {
  screen = @screen()
  texts.all(text => screen.contains(text))
}

pub fn Player.row_of(edit self, text: Str) -> Int {
  @screen().lines().find_where(line => line.contains(text)) else panic("{text} isn't shown")
}

// The first line of the screen that has this text.
pub fn Player.line_with(edit self, text: Str) -> Text { @screen().lines()[@row_of(text)] }

// The number after these words on the screen, if they're there.
pub fn Player.number_after(edit self, words: Str) -> Int? {
  (_, rest) = @screen().cut_text(words)
  (try rest).words().first()?.to_int() else panic("there's no number")
}

// The stride that's shown after "Sniff:", as a word of a route.
pub fn Player.scent(edit self) -> Text? {
  (_, rest) = @screen().cut_text("Sniff: ")
  lane = Int(@app.current_raid().lane)
  (length, gait, next_lane) = match (try rest).words().list()[..] {
    [length, gait, "same", "lane", ..] => (length, gait, lane)
    [length, gait, "one", "lane", "up", ..] => (length, gait, lane - 1)
    [length, gait, "one", "lane", "down", ..] => (length, gait, lane + 1)
    else => panic("that's no stride")
  }

  pace = Pace {
    gait: Gait.from_name(gait.trim_suffix(",")) else panic("that's no gait"),
    length: StrideLength.from_name(length) else panic("that's no length"),
  }

  Order { pace, lane: Lane(next_lane) }.word()
}

// Pressing keys

pub fn Player.press(edit self, keys: Str) {
  @session.send_keys(keys)
  _ = @screen()
}

// The ways to stop play, other than q.
pub type Pause = p | escape | window

// Hides the floor in this way, or brings it back.
pub fn Player.flip(edit self, pause: Pause) {
  match pause {
    :p => @session.send_keys("p")
    :escape => @session.send_event(:key(:escape, :plain))
    :window => @session.resize(if @shows(["Make the window"]) { (80, 24) } else { (40, 10) })
  }

  _ = @screen()
}

// Waiting

// Lets time pass as it does for a real player: the view's timers run, and every tick is drawn.
pub fn Player.wait_and_draw(edit self, time: Duration) {
  var rest = time
  while rest > 0s {
    @session.advance(min(rest, raids.tick))
    _ = @screen()
    rest -= raids.tick
  }
}

// Lets the game's ticks pass without the view, which is much quicker. The view's timers stand
// still.
pub fn Player.fast_forward(edit self, time: Duration) {
  for _ in 0..time.ms() / raids.tick.ms() { @app.advance() }
}

// Sits down, and stays until the clock reads `time_left`.
pub fn Player.sit_until(edit self, time_left: Duration) {
  if @app.raid.is_running { @press(" ") }
  @fast_forward(@app.raid.time_left - time_left)
}

// Touches no key until the family has finished its count, and returns the screen.
pub fn Player.wait_for_report(edit self) -> Text {
  @fast_forward(4m)
  expect @app.screen is :judged(_)
  @screen()
}

// Playing routes

pub Player is Game {
  fn steered(self) -> read Raid { @app.current_raid() }
  fn choose(edit self, word: Str) { routes.choose(edit @app.current_raid(), word) }
  fn go_or_sit(edit self) { @press(" ") }
  fn turn(edit self) { @press("t") }
  fn tick(edit self) { @app.advance() }
}

// Plays a route in the raid or the practice, and returns as its last stride begins.
pub fn Player.run_nonstop(edit self, route: Str) { routes.run_nonstop(edit self, route) }

// Plays a route in the raid or the practice, and returns once its last stride is over.
pub fn Player.run_and_sit(edit self, route: Str) { routes.run_and_sit(edit self, route) }

// Makes every stride that he sniffs, and returns the route as the last one begins. The screen has
// to give the same best all the way.
pub fn Player.follow_his_nose(edit self, best: Int) -> Text {
  var words = List<Text>()
  loop {
    @press("s")
    expect @shows(["Best from here: {best} "])
    word = @scent() else return words.join(" ")
    @run_nonstop(word)
    expect @scent() is none
    words.push(word)
  }
}

// What a generated practice does next.
pub type Try = stride(Order) | sniff | step_back | start_over
